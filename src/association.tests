import /share/hex { hex }

const logical_names = "A1 09 06 07 60 85 74 05 08 01 01"
const proposed_terms = "BE 10 04 0E 01 00 00 00 06 5F 1F 04 00 00 10 10 FF FF"

const accepted = """
  61 29 A1 09 06 07 60 85 74 05 08 01 01 A2 03 02 01 00 A3 05 A1 03 02 01 00
  BE 10 04 0E 08 00 06 5F 1F 04 00 00 50 1F 01 F4 00 07
  """

expect request(none) == hex("60 1D {logical_names} {proposed_terms}")

expect request("12345678") == hex("""
  60 36 {logical_names} 8A 02 07 80 8B 07 60 85 74 05 08 02 01
  AC 0A 80 08 31 32 33 34 35 36 37 38 {proposed_terms}
  """)

test "a meter's acceptance is understood, but no part of one is" {
  whole = hex(accepted)
  check_response(whole)
  expect check_response(whole[..each(0..whole.size)]) fails :malformed(_)
}

test "a refusal gives the meter's reason" {
  wrong_password = hex("61 17 {logical_names} A2 03 02 01 01 A3 05 A1 03 02 01 0D")
  expect check_response(wrong_password) fails :association_refused(13)
}

test "an association with short names, or without GET, is no use" {
  expect check_response(hex(accepted.replace("08 01 01", "08 01 02"))) fails :wrong_terms
  expect check_response(hex(accepted.replace("00 50 1F", "00 50 0F"))) fails :wrong_terms
}

import /share/hex { hex }

expect request(1, Attribute { class: 7, name: [1, 0, 99, 1, 0, 255], index: 2 })
  == hex("C0 01 C1 00 07 01 00 63 01 00 FF 02 00")

expect request_next(1, 258) == hex("C0 02 C1 00 00 01 02")

test "a reply is a whole value or a numbered block" {
  expect parse_response(1, hex("C4 01 C1 00 11 07")) == :whole([0x11, 7])
  expect parse_response(1, hex("C4 02 81 00 00000001 00 02 01 02"))
    == :part(Block { number: 1, is_last: false, bytes: [1, 2] })
  expect parse_response(1, hex("C4 02 C1 FF 00000102 00 00"))
    == :part(Block { number: 258, is_last: true, bytes: [] })
}

test "a last block that holds an error isn't the end of a value" {
  expect parse_response(1, hex("C4 02 C1 01 00000002 01 0F")) fails :access_refused(15)
}

test "a refusal is reported" {
  expect parse_response(1, hex("C4 01 C1 01 04")) fails :access_refused(4)
  expect parse_response(1, hex("D8 01 02")) fails :exception
}

test "a block of the wrong size, or for another request, is refused" {
  for text in [
    "C4 02 C1 00 00000001 00 03 01 02",
    "C4 02 C1 00 00000001 00 01 01 02",
    "C4 02 C2 00 00000001 00 02 01 02",
    "C4 03 C1 01 00 11 07",
  ] {
    expect parse_response(1, hex(text)) fails :malformed(_)
  }
}

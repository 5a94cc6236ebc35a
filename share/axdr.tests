import ./hex { hex }

fn integer_of(text: Str) -> Int {
  bytes = hex(text)
  var input = cursor.new(bytes)
  value = integer(edit input)
  end(input)
  value
}

fn skip_all(bytes: [u8]) {
  var input = cursor.new(bytes)
  skip(edit input)
  end(input)
}

test "integers of every width are read with their signs" {
  for (text, value) in [
    ("0F FD", -3),
    ("11 FD", 253),
    ("16 1E", 30),
    ("10 FF C4", -60),
    ("12 FF C4", 65_476),
    ("05 80 00 00 00", -2_147_483_648),
    ("06 FF FF FF FF", 4_294_967_295),
    ("14 80 00 00 00 00 00 00 00", Int.min_value()),
    ("15 7F FF FF FF FF FF FF FF", Int.max_value()),
  ] {
    expect integer_of(text) == value
  }
}

test "an integer that's too large, cut short or something else is refused" {
  expect integer_of("15 80 00 00 00 00 00 00 00") fails Mismatch {}
  expect integer_of("17 3F 80 00 00") fails Mismatch {}
  expect integer_of("06 00 00") fails cursor.Error { .. }
}

test "a length reads back" (size: u32) {
  var bytes = List<u8>()
  put_length(edit bytes, size)
  var input = cursor.new(bytes)
  expect length(edit input) == size and input.is_at_end()
}

test "a long length says how many bytes it takes" {
  expect tagged(9, List.filled(127, u8(0)))[..2] == hex("09 7F")
  expect tagged(9, List.filled(128, u8(0)))[..3] == hex("09 81 80")
  expect tagged(9, List.filled(256, u8(0)))[..4] == hex("09 82 01 00")
}

test "skipping passes over exactly one value" {
  skip_all(hex("02 05  00  04 0A FF C0  01 02 03 01 17 3F800000  0A 02 68 69  1A 07EB0106FF"))
  skip_all(hex("{"01 01".repeat(10_000)} 00"))
  expect skip_all(hex("00 00")) fails Mismatch {}
  expect skip_all(hex("01 84 FF FF FF FF 00")) fails Mismatch {}
  expect skip_all(hex("13 11 01 07")) fails Mismatch {}
}

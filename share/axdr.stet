// A-XDR, the encoding of COSEM's values (IEC 62056-6-2). Values are read one at a time from a
// cursor, so reading allocates nothing, whatever sizes the input claims to have.
must only panic explicitly

import cursor { Cursor }

// The input isn't the kind of value that was asked for.
pub data Mismatch {}

const null_tag = 0
const array_tag = 1
const structure_tag = 2
const bit_string_tag = 4
const octet_string_tag = 9
const visible_string_tag = 10
const utf8_string_tag = 12
const date_time_tag = 25

pub table Integer      | tag: u8 | size: Int | is_signed: Bool {
  double_long          | 5       | 4         | true
  double_long_unsigned | 6       | 4         | false
  integer              | 15      | 1         | true
  long                 | 16      | 2         | true
  unsigned             | 17      | 1         | false
  long_unsigned        | 18      | 2         | false
  long64               | 20      | 8         | true
  long64_unsigned      | 21      | 8         | false
  enumerated           | 22      | 1         | false
}

// The size of each kind of value that has no length in front of it.
table fixed_size(tag: u8) -> Int? {
  0                         => 0
  3 or 13 or 15 or 17 or 22 => 1
  16 or 18                  => 2
  5 or 6 or 23 or 27        => 4
  26                        => 5
  20 or 21 or 24            => 8
  25                        => 12
  else                      => none
}

// ## Reading

// BER writes its lengths in the same way.
pub fn length(edit input: Cursor) -> u32 {
  first = input.u8()
  match first {
    0..=0x7f => first
    0x81 => input.u8()
    0x82 => input.be16()
    0x83 => input.be24()
    0x84 => input.be32()
    else => fail Mismatch {}
  }
}

// Reads a length, and then that many bytes.
pub fn counted_bytes(edit input: Cursor) -> [u8] {
  size = length(edit input)
  input.bytes(size)
}

// Reads bytes that have to be exactly these.
pub fn literal(edit input: Cursor, expected: [u8]) {
  if input.bytes(expected.size) != expected { fail Mismatch {} }
}

pub fn end(input: Cursor) {
  if not input.is_at_end() { fail Mismatch {} }
}

// Returns the number of items, which follow.
pub fn array(edit input: Cursor) -> u32 {
  literal(edit input, [array_tag])
  length(edit input)
}

// Reads the start of a structure that has to have this many fields.
pub fn structure(edit input: Cursor, fields: Int) {
  literal(edit input, [structure_tag])
  if length(edit input) != fields { fail Mismatch {} }
}

// Reads a null if that's what comes next.
pub fn eat_null(edit input: Cursor) -> Bool {
  if input.rest.first() is not some(axdr.null_tag) { return false }
  _ = input.u8()
  true
}

// Reads an integer of any width.
pub fn integer(edit input: Cursor) -> Int {
  kind = integer_kind(edit input)
  value_of(kind, input.bytes(kind.size)) else fail Mismatch {}
}

// Reads an integer that a meter has measured. Returns none if it's too large for an Int, or if it's
// the mark for a bad value, which is an unsigned integer of 16 bits or more with every bit set.
pub fn measurement(edit input: Cursor) -> Int? {
  kind = integer_kind(edit input)
  bytes = input.bytes(kind.size)
  if not kind.is_signed and kind.size >= 2 and bytes.all(byte => byte == 0xff) { return none }
  value_of(kind, bytes)
}

fn integer_kind(edit input: Cursor) -> Integer {
  tag = input.u8()
  Integer.all.first_where(kind => kind.tag == tag) else fail Mismatch {}
}

fn value_of(kind: Integer, bytes: [u8]) -> Int? {
  var value = 0
  for index, byte in bytes {
    digit = if index == 0 and kind.is_signed and byte >= 0x80 { Int(byte) - 256 } else { Int(byte) }
    value = try value.checked_mul(256)?.checked_add(digit)
  }

  value
}

// Reads the bytes of a string or of a date and time, which meters use interchangeably.
pub fn octets(edit input: Cursor) -> [u8] {
  match input.u8() {
    axdr.octet_string_tag | axdr.visible_string_tag => counted_bytes(edit input)
    axdr.date_time_tag => input.bytes(12)
    else => fail Mismatch {}
  }
}

// Passes over one value of any kind but a compact array, however deeply it's nested.
pub fn skip(edit input: Cursor) {
  var values_left = 1
  while values_left > 0 {
    if values_left > input.remaining() { fail Mismatch {} }
    values_left -= 1
    tag = input.u8()
    match tag {
      axdr.array_tag | axdr.structure_tag => values_left += length(edit input)
      axdr.octet_string_tag | axdr.visible_string_tag | axdr.utf8_string_tag =>
        _ = counted_bytes(edit input)
      axdr.bit_string_tag => {
        bits = Int(length(edit input))
        _ = input.bytes(bits.ceil_div(8))
      }
      else => _ = input.bytes(fixed_size(tag) else fail Mismatch {})
    }
  }
}

// ## Writing

pub fn put_length(edit out: List<u8>, size: Size) {
  if size < 0x80 {
    out.push(u8(size))
  } else if u8.of(size) is some(small) {
    out.extend([0x81, small])
  } else if u16.of(size) is some(medium) {
    out.push(0x82)
    out.put_be16(medium)
  } else {
    out.push(0x84)
    out.put_be32(u32.of(size) else panic("no value is as large as 4 GiB"))
  }
}

// Returns a tag, a length and the contents, as in a BER field or an A-XDR string.
pub fn tagged(tag: u8, contents: [u8]) -> List<u8> {
  var out: List<u8> = [tag]
  put_length(edit out, contents.size)
  out.extend(contents)
  out
}

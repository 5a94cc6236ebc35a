// Why a meter couldn't be read. Staff and the log see its text.
import cursor
import /share/axdr

pub type Fault =
  | malformed(part: Text)
  | association_refused(diagnostic: u8)
  | wrong_terms
  | exception
  | access_refused(code: u8)
  | wrong_block(expected: Int, received: u32)
  | too_long

pub Fault is Shown {
  fn text(self) -> Text {
    match self {
      :malformed(part) => "the meter's {part} is malformed, or in a form that isn't supported"
      :association_refused(diagnostic) =>
        "the meter refused the association (diagnostic {diagnostic})"
      :wrong_terms => "the meter doesn't offer GET with logical names and no ciphering"
      :exception => "the meter couldn't serve a request"
      :access_refused(code) => "the meter refused a read (data-access-result {code})"
      :wrong_block(expected, received) => "block {received} arrived in place of block {expected}"
      :too_long => "the meter's reply is too long"
    }
  }
}

// Has `decode` read all of the bytes, and blames the named part if they aren't what it expects.
pub fn decode_all<T: Owned>(
  part: Str,
  bytes: [u8],
  decode: fn(edit cursor.Cursor) -> T fails Fault | cursor.Error | axdr.Mismatch,
) -> T fails Fault {
  var input = cursor.new(bytes)
  {
    value = decode(edit input)
    axdr.end(input)
    value
  } catch e {
    match e {
      Fault(fault) => fail fault
      cursor.Error(_) | axdr.Mismatch(_) => fail Fault.malformed(part)
    }
  }
}

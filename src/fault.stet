// Why a meter couldn't be read. Staff and the log see its text.
import cursor
import server/listener
import /share/axdr

pub type Fault =
  | cut_off(listener.EndReason)
  | not_dlms
  | wrong_address
  | malformed(part: Text)
  | association_refused(diagnostic: u8)
  | wrong_terms
  | exception
  | access_refused(code: u8)
  | wrong_block(expected: Int, received: u32)
  | too_long
  | unsupported(what: Text)
  | bad_row(number: Int, part: Text)
  | too_many_meters
  | history_full

pub Fault is Shown {
  fn text(self) -> Text {
    match self {
      :cut_off(:idle) => "the meter didn't answer in time"
      :cut_off(:closed) => "the meter hung up"
      :cut_off(reason) => "the call was cut off: {reason}"
      :not_dlms => "the caller isn't speaking DLMS over TCP"
      :wrong_address => "a reply had the wrong addresses"
      :malformed(part) => "the meter's {part} is malformed, or in a form that isn't supported"
      :association_refused(diagnostic) =>
        "the meter refused the association (diagnostic {diagnostic})"
      :wrong_terms => "the meter doesn't offer GET with logical names and no ciphering"
      :exception => "the meter couldn't serve a request"
      :access_refused(code) => "the meter refused a read (data-access-result {code})"
      :wrong_block(expected, received) => "block {received} arrived in place of block {expected}"
      :too_long => "the meter's reply is too long"
      :unsupported(what) => "{what} isn't supported"
      :bad_row(number, part) => "row {number} of the load profile has no usable {part}"
      :too_many_meters => "there's no room for another meter"
      :history_full => "there's no room for more of this meter's readings"
    }
  }
}

// Has `decode` read all of the bytes, and blames the named part if they aren't what it expects.
pub fn decode_all<T: Owned>(
  part: Str,
  bytes: [u8],
  decode: fn(edit cursor.Cursor) -> T fails Fault | cursor.Error | axdr.Mismatch,
) -> T fails Fault {
  var input = cursor.new(bytes)
  {
    value = decode(edit input)
    axdr.end(input)
    value
  } catch e {
    match e {
      Fault(fault) => fail fault
      cursor.Error(_) | axdr.Mismatch(_) => fail Fault.malformed(part)
    }
  }
}

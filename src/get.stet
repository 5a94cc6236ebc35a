// The messages of the GET service, which reads one attribute of an object (IEC 62056-5-3).
must only panic explicitly

import cursor
import /share/axdr
import ./blocks { Block }
import ./fault { decode_all, Fault }

const request_tag = 0xc0
const response_tag = 0xc4
const exception_tag = 0xd8
const service_error_tag = 0x0e
const normal = 1
const in_blocks = 2

// A reply repeats its request's ID, which is in the low four bits of this byte.
pub type InvokeId = u8 where it <= 15
const confirmed_and_urgent = 0xc0

// `name` is the object's OBIS code.
pub data Attribute { class: u16, name: [u8; 6], index: u8 }

pub type Response = whole(List<u8>) | part(Block)

pub fn request(id: InvokeId, attribute: Attribute) -> List<u8> {
  var apdu: List<u8> = [request_tag, normal, confirmed_and_urgent | id]
  apdu.put_be16(attribute.class)
  apdu.extend(attribute.name)
  apdu.extend([attribute.index, 0])  // The 0 asks for the whole value, and not a selection.
  apdu
}

// Confirms a block, and asks for the one after it.
pub fn request_next(id: InvokeId, received: u32) -> List<u8> {
  var apdu: List<u8> = [request_tag, in_blocks, confirmed_and_urgent | id]
  apdu.put_be32(received)
  apdu
}

pub fn parse_response(id: InvokeId, apdu: [u8]) -> Response fails Fault {
  decode_all("GET response", apdu, input => {
    tag = input.u8()
    if tag == exception_tag or tag == service_error_tag { fail Fault.exception }
    form = input.u8()
    if tag != response_tag or (input.u8() & 0x0f) != id { fail axdr.Mismatch {} }
    if form == normal {
      check_result(edit input)
      return Response.whole(input.bytes(input.remaining()))
    }

    if form != in_blocks { fail axdr.Mismatch {} }
    is_last = input.u8() != 0
    number = input.be32()
    check_result(edit input)
    Response.part(Block { number, is_last, bytes: axdr.counted_bytes(edit input) })
  })
}

// A result is either data, which follows, or the code for why there's none.
fn check_result(edit input: cursor.Cursor) {
  match input.u8() {
    0 => {}
    1 => fail Fault.access_refused(input.u8())
    else => fail axdr.Mismatch {}
  }
}

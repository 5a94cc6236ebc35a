// The messages that open and release an association (IEC 62056-5-3). Their fields are in BER, and
// the xDLMS terms inside them are in A-XDR.
must only panic explicitly

import cursor { Cursor }
import /share/axdr { tagged }
import ./fault { decode_all, Fault }

const request_tag = 0x60
const response_tag = 0x61
const context_tag = 0xa1
const result_tag = 0xa2
const diagnostic_tag = 0xa3
const user_information_tag = 0xbe

// The context's object identifier: objects have logical names, and nothing is ciphered.
const context: [u8] = [0x06, 0x07, 0x60, 0x85, 0x74, 0x05, 0x08, 0x01, 0x01]

// Two fields, which say that there's authentication and that it's by a password.
const low_level_security: [u8] = [
  0x8a, 0x02, 0x07, 0x80, 0x8b, 0x07, 0x60, 0x85, 0x74, 0x05, 0x08, 0x02, 0x01,
]

const version_and_conformance_header: [u8] = [0x06, 0x5f, 0x1f, 0x04, 0x00]
const can_get = 0x00_0010
const can_get_in_blocks = 0x00_1000

pub const release_request: [u8] = [0x62, 0x03, 0x80, 0x01, 0x00]

// Returns an AARQ, which proposes GET with block transfer, and messages of any size.
pub fn request(password: Str?) -> List<u8> {
  var fields = tagged(context_tag, context)
  if password is some(text) {
    fields.extend(low_level_security)
    fields.append(tagged(0xac, tagged(0x80, text)))
  }

  var terms: List<u8> = [0x01, 0x00, 0x00, 0x00]  // An InitiateRequest with no optional parts.
  terms.extend(version_and_conformance_header)
  terms.extend(u32(can_get | can_get_in_blocks).be_bytes()[1..])
  terms.put_be16(0xffff)
  fields.append(tagged(user_information_tag, tagged(0x04, terms)))
  tagged(request_tag, fields)
}

// Fails unless this is an AARE that accepts the association on terms that we can use.
pub fn check_response(apdu: [u8]) fails Fault {
  decode_all("association response", apdu, input => {
    axdr.literal(edit input, [response_tag])
    fields = read_fields(axdr.counted_bytes(edit input))
    [0x02, 0x01, result] = field(fields, result_tag) else fail axdr.Mismatch {}
    if result != 0 {
      [_, 0x03, 0x02, 0x01, diagnostic] = field(fields, diagnostic_tag) else fail axdr.Mismatch {}
      fail Fault.association_refused(diagnostic)
    }

    if field(fields, context_tag) != context { fail Fault.wrong_terms }
    if (conformance(field(fields, user_information_tag)) & can_get) == 0 { fail Fault.wrong_terms }
  })
}

fn read_fields(bytes: [u8]) -> Map<u8, List<u8>> {
  var input = cursor.new(bytes), fields = Map<u8, List<u8>>()
  while not input.is_at_end() {
    tag = input.u8()
    if fields.has(tag) { fail axdr.Mismatch {} }
    fields[tag] = axdr.counted_bytes(edit input)
  }

  fields
}

fn field(fields: Map<u8, List<u8>>, tag: u8) -> [u8] { fields.get(tag) else fail axdr.Mismatch {} }

// Reads an InitiateResponse, and returns its bits for the services that the meter agreed to.
fn conformance(user_information: [u8]) -> u32 {
  var outer = cursor.new(user_information)
  axdr.literal(edit outer, [0x04])
  var terms = cursor.new(axdr.counted_bytes(edit outer))
  axdr.literal(edit terms, [0x08])
  has_quality_of_service = terms.u8() != 0
  if has_quality_of_service { _ = terms.u8() }
  axdr.literal(edit terms, version_and_conformance_header)
  bits = terms.be24()
  _ = terms.be16()  // This is the largest message that the meter takes. Ours are all tiny.
  axdr.literal(edit terms, [0x00, 0x07])  // This stands for logical names.
  bits
}

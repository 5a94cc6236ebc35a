// The wrapper that carries each DLMS message over TCP (IEC 62056-47).
must only panic explicitly

import server/listener { Connection }

const version = 1

// The address of the logical device that every meter has.
pub const management_device = 1

pub type Apdu = List<u8> where it.size <= 0xffff
pub data Frame { source: u16, destination: u16, apdu: Apdu }

// The peer is speaking some other protocol.
pub data NotDlms {}

pub fn Frame.bytes(self) -> List<u8> {
  var out = List<u8>()
  for field in [version, @source, @destination, u16(@apdu.size)] { out.put_be16(field) }
  out.extend(@apdu)
  out
}

pub fn receive(edit connection: Connection) -> Frame {
  if receive_field(edit connection) != version { fail NotDlms {} }
  source = receive_field(edit connection)
  destination = receive_field(edit connection)
  size = receive_field(edit connection)
  Frame { source, destination, apdu: connection.read_exact(size) }
}

fn receive_field(edit connection: Connection) -> u16 {
  connection.read_exact(2).be16(0) else panic("two bytes were read")
}

import codec

// Reads bytes as the standard prints them, such as "C0 01 C1".
pub fn hex(text: Str) -> List<u8> {
  codec.from_hex(text.replace(" ", "").replace("\n", "")) else panic("that isn't hexadecimal")
}

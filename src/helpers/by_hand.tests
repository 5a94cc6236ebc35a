// Plays a meter byte by byte. The messages are written out by hand, and share nothing with the
// server's or the simulated meter's, so that a slip in either shows up.
import codec
import time
import server/scenarios { checkpoint, close, connect_to, write_bytes }
import /share/axdr
import /share/hex { hex }
import ./server { meter_port }

pub const accepted = """
  61 29 A1 09 06 07 60 85 74 05 08 01 01 A2 03 02 01 00 A3 05 A1 03 02 01 00
  BE 10 04 0E 08 00 06 5F 1F 04 00 00 50 1F 01 F4 00 07
  """

pub const get_name = "C0 01 C1 0001 00002A0000FF 02 00"

pub const release = "62 03 80 01 00"

pub fn framed(addresses: Str, apdu: Str) -> List<u8> {
  hex("0001 {addresses} {hex(apdu).size.hex(4)} {apdu}")
}

pub fn from_meter(apdu: Str) -> List<u8> { framed("0001 0010", apdu) }

pub fn to_meter(apdu: Str) -> List<u8> { framed("0010 0001", apdu) }

// Connects, and returns the server's first message.
pub fn dial(line: Str = "meter") -> List<u8> {
  connect_to(line, meter_port)
  write_bytes(line, [], 1s).bytes()
}

// Sends a reply, and checks the request that follows it.
pub fn answer(reply: Str, next_request: Str, line: Str = "meter") {
  expect write_bytes(line, from_meter(reply), 1s).bytes() == to_meter(next_request)
}

// Sends these bytes, and checks that the server hangs up and logs why.
pub fn expect_hang_up(bytes: [u8], reason: Str) {
  since = checkpoint()
  reply = write_bytes("meter", bytes, 5s)
  expect reply.bytes().is_empty() and reply.is_closed()
  expect since.was_logged(reason)
}

// Answers the requests for the columns, the unit and the period, up to the one for the rows.
pub fn describe_profile(
  line: Str = "meter",
  scaler: i8 = -1,
  period: Duration = 30m,
  energy_class: Str = "0003",
) {
  columns = """
    01 02
    02 04 12 0008 09 06 0000010000FF 0F 02 12 0000
    02 04 12 {energy_class} 09 06 0100011D00FF 0F 02 12 0000
    """
  answer("C4 01 C2 00 {columns}", "C0 01 C3 {energy_class} 0100011D00FF 03 00", line)
  scaler_byte = Int(u8.wrap(scaler)).hex(2)
  answer("C4 01 C3 00 02 02 0F {scaler_byte} 16 1E", "C0 01 C4 0007 0100630100FF 04 00", line)
  answer("C4 01 C4 00 06 {period.seconds().hex(8)}", "C0 01 C5 0007 0100630100FF 02 00", line)
}

// Dials as the meter A, and answers up to the request for its rows.
pub fn begin_call(line: Str, scaler: i8 = -1, period: Duration = 30m) {
  _ = dial(line)
  answer(accepted, get_name, line)
  answer("C4 01 C1 00 09 01 41", "C0 01 C2 0007 0100630100FF 03 00", line)
  describe_profile(line, scaler, period)
}

// ## Tables in blocks

// Each piece is one row of 1 Wh, whose time follows from the row before. So the last three would
// decode in any order, or with one in place of another, and only their numbers give that away.
pub const pieces: [Str] = [
  "01 04  02 02 09 0C 07EB 01 06 03 0A 00 00 00 0000 00 11 0A",
  "02 02 00 11 0A",
  "02 02 00 11 0A",
  "02 02 00 11 0A",
]

pub fn block(number: Int, is_last: Bool, bytes: [u8]) -> List<u8> {
  from_meter("C4 02 C5 0{Int(is_last)} {number.hex(8)} {codec.hex(axdr.tagged(0, bytes))}")
}

// Calls as the meter A, and sends these blocks of its rows. Every block but the final one has to be
// confirmed. Returns whether the server then released the association, and didn't just hang up.
pub fn call_with(blocks: [List<u8>], scaler: i8 = -1, period: Duration = 30m) -> Bool {
  begin_call("meter", scaler, period)
  for index, bytes in blocks[..blocks.size - 1] {
    expect write_bytes("meter", bytes, 1s).bytes() == to_meter("C0 02 C5 {(index + 1).hex(8)}")
  }

  reply = write_bytes("meter", blocks[blocks.size - 1], 5s)
  is_released = reply.bytes() == to_meter(release)
  expect is_released or (reply.bytes().is_empty() and reply.is_closed())
  close("meter")
  is_released
}

pub fn numbered(numbers: [Int]) -> List<List<u8>> {
  numbers.map(number => block(number, number == 4, hex(pieces[(number - 1).clamp(0, 3)])))
}

// ## Tables of quarter hours

pub const unspecified = "09 0C FFFF FF FF FF FF FF FF FF 8000 FF"

// The time that's this many quarters of an hour into 2027.
pub fn quarter(count: Int) -> Text {
  moment = Moment.from_seconds(1_798_761_600) + 15m * count
  (date, clock) = (time.date(moment), time.time_of_day(moment))
  fields = [date.month, date.day, 0xff, clock.hour, clock.minute].map(field => u8(field))
  "09 0C 07EB {codec.hex(fields)} 00 00 0000 00"
}

pub fn row(end: Str, energy: Str = "06 00000064") -> Text { "02 02 {end} {energy}" }

// Returns a row of 100 Wh for each of these quarters, and for each 0, one whose time is
// unspecified.
pub fn rows_at(quarters: [Int]) -> List<Text> {
  quarters.map(count => row(if count == 0 { unspecified } else { quarter(count) }))
}

pub fn counting(first: Int, last: Int) -> List<Int> {
  List.filled_by(last - first + 1, i => first + i)
}

pub fn buffer_of(rows: [Text]) -> List<u8> { hex("01 82 {rows.size.hex(4)} {rows.join(" ")}") }

// Calls with a table of quarter hours. Returns whether the meter was released.
pub fn send_table(rows: [Text], scaler: i8 = 0) -> Bool {
  whole = buffer_of(rows)
  blocks = List.filled_by(whole.size.ceil_div(10_000), index => {
    rest = whole[index * 10_000..]
    block(index + 1, rest.size <= 10_000, rest.first_items(10_000))
  })

  call_with(blocks, scaler, period: 15m)
}

// ## Tables in one reply

// Returns a reply with a row of 1 Wh for each of these half hours of a day.
pub fn half_hour_reply(half_hours: [Int]) -> Text {
  rows = half_hours.map(half => {
    "02 02 09 0C 07EB 01 06 03 {(half / 2).hex(2)} {(half % 2 * 30).hex(2)} 00 00 0000 00 11 0A"
  })

  "C4 01 C5 00 01 {rows.size.hex(2)} {rows.join(" ")}"
}

pub fn finish_call(line: Str, half_hours: [Int]) {
  answer(half_hour_reply(half_hours), release, line)
  close(line)
}

// These tests play a meter byte by byte, with messages that are written out by hand.
import server/scenarios { checkpoint, connect_to, start, wait, write_bytes }
import /share/hex { hex }
import ./scenes { ann, meter_port, with_server }

with scenarios

const accepted = """
  61 29 A1 09 06 07 60 85 74 05 08 01 01 A2 03 02 01 00 A3 05 A1 03 02 01 00
  BE 10 04 0E 08 00 06 5F 1F 04 00 00 50 1F 01 F4 00 07
  """

const get_name = "C0 01 C1 0001 00002A0000FF 02 00"
const release = "62 03 80 01 00"

fn framed(addresses: Str, apdu: Str) -> List<u8> {
  hex("0001 {addresses} {hex(apdu).size.hex(4)} {apdu}")
}

fn from_meter(apdu: Str) -> List<u8> { framed("0001 0010", apdu) }
fn to_meter(apdu: Str) -> List<u8> { framed("0010 0001", apdu) }

// Connects, and returns the server's first message.
fn dial() -> List<u8> {
  connect_to("meter", meter_port)
  write_bytes("meter", [], 1s).bytes()
}

// Sends a reply, and checks the request that follows it.
fn answer(reply: Str, next_request: Str) {
  expect write_bytes("meter", from_meter(reply), 1s).bytes() == to_meter(next_request)
}

// Sends these bytes, and checks that the server hangs up and logs why.
fn expect_hang_up(bytes: [u8], reason: Str) {
  since = checkpoint()
  reply = write_bytes("meter", bytes, 5s)
  expect reply.bytes().is_empty() and reply.is_closed()
  expect since.was_logged(reason)
}

test "a whole call, in which the name and the load profile come in blocks" {
  with_server(() => {
    expect dial().starts_with(hex("0001 0010 0001 001F 60 1D"))
    answer(accepted, get_name)
    answer("C4 02 C1 00 00000001 00 03 09 04 41", "C0 02 C1 00000001")
    answer("C4 02 C1 01 00000002 00 03 42 43 31", "C0 01 C2 0007 0100630100FF 03 00")
    columns = """
      01 02
      02 04 12 0008 09 06 0000010000FF 0F 02 12 0000
      02 04 12 0003 09 06 0100011D00FF 0F 02 12 0000
      """
    answer("C4 01 C2 00 {columns}", "C0 01 C3 0003 0100011D00FF 03 00")
    answer("C4 01 C3 00 02 02 0F FF 16 1E", "C0 01 C4 0007 0100630100FF 04 00")
    answer("C4 01 C4 00 06 00000708", "C0 01 C5 0007 0100630100FF 02 00")
    answer("C4 02 C5 00 00000001 00 0A 01 02 02 02 09 0C 07EB 01 06", "C0 02 C5 00000001")
    answer("C4 02 C5 01 00000002 00 11 03 0A 00 00 00 FFC4 00 12 04D2 02 02 00 12 0001", release)

    listing = ann().get("/meters")
    expect listing.text_at("meters.0.name") == "ABC1"
    expect listing.json_at("meters.0.energy_wh") == "123.500"
  })
}

test "a notification is passed over, and a frame may arrive a byte at a time" {
  with_server(() => {
    _ = dial()
    var received = List<u8>()
    for byte in from_meter("0F 00000001 00 09 01 41") + from_meter(accepted) {
      received.extend(write_bytes("meter", [byte], 200ms).bytes())
    }

    expect received == to_meter(get_name)
  })
}

test "a whole value can't take the place of the remaining blocks" {
  with_server(() => {
    _ = dial()
    answer(accepted, get_name)
    answer("C4 02 C1 00 00000001 00 03 09 04 41", "C0 02 C1 00000001")
    expect_hang_up(from_meter("C4 01 C1 00 09 01 41"), "series of blocks")
  })
}

test "a caller that isn't a willing meter is dropped" {
  with_server(() => {
    _ = dial()
    match each(0..3) {
      0 => expect_hang_up("SSH-2.0-OpenSSH\r\n", "speaking DLMS")
      1 => expect_hang_up(framed("0001 0020", accepted), "wrong addresses")
      else =>
        expect_hang_up(from_meter(accepted.replace("A2 03 02 01 00", "A2 03 02 01 01")), "refused")
    }

    expect ann().get("/meters").int_at("meters.size") == 0
  })
}

test "a meter has a minute to answer, however many notifications it sends" {
  with_server(() => {
    _ = dial()
    notification = if each(false, true) { from_meter("0F 00000001 00 00") } else { [] }
    for _ in 0..5 {
      expect not write_bytes("meter", notification, 10s).is_closed()
    }

    expect write_bytes("meter", notification, 15s).is_closed()
  })
}

test "the password goes to the meter, and not to the log" {
  with_server(() => {
    since = checkpoint()
    start(["METER_PASSWORD=open-sesame"])
    expect dial().contains("open-sesame")
    wait(2m)
    expect since.was_logged("answer in time") and not since.was_logged("open-sesame")
  })
}

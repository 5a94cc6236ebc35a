// What the server sends to a caller, what it takes from one, and how long it waits.
import server/scenarios { checkpoint, send_sigterm, start, wait, write_bytes }
import /share/hex { hex }
import ../helpers/by_hand {
  accepted, answer, describe_profile, dial, expect_hang_up, framed, from_meter, get_name, quarter,
  release, row, to_meter,
}
import ../helpers/desk { held_by }
import ../helpers/server { addresses, ann, meter_port, with_server }

with scenarios

test "a whole call, in which the name and the load profile come in blocks" {
  with_server(() => {
    expect dial().starts_with(hex("0001 0010 0001 001F 60 1D"))
    answer(accepted, get_name)
    answer("C4 02 C1 00 00000001 00 03 09 04 41", "C0 02 C1 00000001")
    answer("C4 02 C1 01 00000002 00 03 42 43 31", "C0 01 C2 0007 0100630100FF 03 00")
    describe_profile()
    answer("C4 02 C5 00 00000001 00 0A 01 02 02 02 09 0C 07EB 01 06", "C0 02 C5 00000001")
    answer("C4 02 C5 01 00000002 00 11 03 0A 00 00 00 FFC4 00 12 04D2 02 02 00 12 0001", release)

    listing = ann().get("/meters")
    expect listing.text_at("meters.0.name") == "ABC1"
    expect listing.json_at("meters.0.energy_wh") == "123.500"
  })
}

test "the server calls from address 16, unless it's given another" {
  with_server(() => {
    expect dial().starts_with(hex("0001 0010 0001"))
    start(addresses + ["--client-address=32"])
    expect dial("again").starts_with(hex("0001 0020 0001"))
  })
}

test "the energy may be in an extended register" {
  with_server(() => {
    _ = dial()
    answer(accepted, get_name)
    answer("C4 01 C1 00 09 01 46", "C0 01 C2 0007 0100630100FF 03 00")
    describe_profile(scaler: 0, period: 15m, energy_class: "0004")
    rows = [row(quarter(1), "06 00000064"), row(quarter(2), "06 000000C8")]
    answer("C4 01 C5 00 01 02 {rows.join(" ")}", release)
    expect held_by("F") == "complete: 2 readings, 300 Wh, 0 skipped"
  })
}

test "a notification is passed over, and a frame may arrive a byte at a time" {
  with_server(() => {
    _ = dial()
    var received = List<u8>()
    for byte in from_meter("0F 00000001 00 09 01 41") + from_meter(accepted) {
      received.extend(write_bytes("meter", [byte], 200ms).bytes())
    }

    expect received == to_meter(get_name)
  })
}

test "a caller that isn't a willing meter is dropped" {
  with_server(() => {
    _ = dial()
    match each(0..3) {
      0 => expect_hang_up("SSH-2.0-OpenSSH\r\n", "speaking DLMS")
      1 => expect_hang_up(framed("0001 0020", accepted), "wrong addresses")
      else =>
        expect_hang_up(from_meter(accepted.replace("A2 03 02 01 00", "A2 03 02 01 01")), "refused")
    }

    expect ann().get("/meters").int_at("meters.size") == 0
  })
}

test "a meter has a minute to answer, however many notifications it sends" {
  with_server(() => {
    _ = dial()
    notification = if each(false, true) { from_meter("0F 00000001 00 00") } else { [] }
    for _ in 0..5 {
      expect not write_bytes("meter", notification, 10s).is_closed()
    }

    expect write_bytes("meter", notification, 15s).is_closed()
  })
}

test "the password goes to the meter, and not to the log" {
  with_server(() => {
    since = checkpoint()
    start(["METER_PASSWORD=open-sesame"])
    expect dial().contains("open-sesame")
    wait(2m)
    expect since.was_logged("answer in time") and not since.was_logged("open-sesame")
  })
}

test "a shutdown doesn't wait long for a silent meter" {
  with_server(() => {
    scenarios.connect_to("meter", meter_port)
    _ = scenarios.write_bytes("meter", [], 1s)
    since = checkpoint()
    send_sigterm()
    expect since.exit_codes() == [0] and checkpoint().at - since.at <= 5_000
  })
}

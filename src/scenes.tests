// Helpers for the tests that run the real main on a simulated network, disk and clock.
import json
import time
import server/scenarios { as_user, close, connect_to, Reply, TestClient, write_bytes }
import /share/wrapper { Frame }
import ./main
import ./meter/device { Association, Device }
import ./meter/main as meter
import ./meter/recording { Row }

const ann_token = "0123456789abcdef0123456789abcdef"
const bob_token = "fedcba9876543210fedcba9876543210"

pub const meter_port = 4059

pub fn with_server(scene: fn()) {
  scenarios.run(
    main.main,
    settings: [
      "--meters=127.0.0.1:{meter_port}",
      "--staff=127.0.0.1:8090",
      "STAFF_TOKENS=ann:{ann_token},bob:{bob_token}",
    ],
    other_programs: _ => meter.main(),
    scene,
  )
}

// Two members of the billing staff.
pub fn ann() -> TestClient {
  as_user("ann").with_header("authorization", "Bearer {ann_token}")
}

pub fn bob() -> TestClient {
  as_user("bob").with_header("authorization", "Bearer {bob_token}")
}

// Has the simulated meter make one call.
pub fn call(arguments: Str) -> scenarios.CommandResult {
  scenarios.run_command("--to 127.0.0.1:{meter_port} {arguments}", program: "meter")
}

// ## Tables that are written out row by row

// Turns "00:15" into that time on 1 January 2027.
pub fn at(clock: Str) -> Moment {
  time.parse("2027-01-01T{clock}:00Z") else panic("it's a time")
}

// Returns the rows that end at each quarter of an hour from `first` to `last`.
pub fn rows(first: Str, last: Str, watt_hours: u32 = 100) -> List<Row> {
  List.filled_by((at(last) - at(first)) / 15m + 1, i => Row {
    end: at(first) + 15m * i,
    watt_hours,
  })
}

pub fn send_rows(name: Str, table: [Row]) {
  send_rows_after(name, table, () => {})
}

// Makes a whole call, and runs `meanwhile` once the server has asked for the table.
pub fn send_rows_after(name: Str, table: [Row], meanwhile: fn()) {
  caller = Device {
    name,
    rows: table,
    block_size: 65_000,
    compresses: false,
    lost_block: none,
    final_block: none,
  }

  connect_to(name, meter_port)
  var association = Association(), request = write_bytes(name, [], 1s).bytes()
  for asked_for in ["association", "name", "columns", "unit", "period", "table"] {
    if asked_for == "table" { meanwhile() }
    :reply(apdu) = association.answer(caller, request[8..]) else panic("the call goes on")
    request = write_bytes(name, Frame { source: 1, destination: 16, apdu }.bytes(), 1s).bytes()
  }

  expect association.answer(caller, request[8..]) is :released(_)
  close(name)
}

// `action` is the end of the path, such as "C/flags/3/accept".
pub fn post_note(client: TestClient, action: Str, note: Str = "Looked into") -> Reply {
  client.post("/meters/{action}", json.object().put("note", note).finish())
}

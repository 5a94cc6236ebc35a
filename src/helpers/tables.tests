// Calls from a meter whose table is written out row by row.
import time
import server/scenarios { close, connect_to, write_bytes }
import /share/wrapper { Frame }
import ../meter/device { Association, Device }
import ../meter/recording { Row }
import ./server { meter_port, with_server }

pub const bad: u32 = 4_294_967_295  // This energy is a meter's mark for a bad row.

// Turns "00:15" into that time on 1 January 2027.
pub fn at(clock: Str) -> Moment {
  time.parse("2027-01-01T{clock}:00Z") else panic("it's a time")
}

// Returns the rows that end at each quarter of an hour from `first` to `last`.
pub fn rows(first: Str, last: Str, watt_hours: u32 = 100) -> List<Row> {
  List.filled_by((at(last) - at(first)) / 15m + 1, i => Row {
    end: at(first) + 15m * i,
    watt_hours,
  })
}

// Returns rows that end at each quarter of an hour from `first` on, with these watt-hours.
pub fn rows_from(first: Str, energies: [u32]) -> List<Row> {
  List.filled_by(energies.size, i => Row { end: at(first) + 15m * i, watt_hours: energies[i] })
}

// Returns four rows, from 00:15 to 01:00, that come to 1,000 Wh.
pub fn usual_table() -> List<Row> { rows_from("00:15", [100, 200, 300, 400]) }

pub fn send_rows(name: Str, table: [Row]) {
  send_rows_after(name, table, () => {})
}

// Makes a whole call, and runs `meanwhile` once the server has asked for the table.
pub fn send_rows_after(name: Str, table: [Row], meanwhile: fn()) {
  caller = Device {
    name,
    rows: table,
    block_size: 65_000,
    compresses: false,
    lost_block: none,
    final_block: none,
  }

  connect_to(name, meter_port)
  var association = Association(), request = write_bytes(name, [], 1s).bytes()
  for asked_for in ["association", "name", "columns", "unit", "period", "table"] {
    if asked_for == "table" { meanwhile() }
    :reply(apdu) = association.answer(caller, request[8..]) else panic("the call goes on")
    request = write_bytes(name, Frame { source: 1, destination: 16, apdu }.bytes(), 1s).bytes()
  }

  expect association.answer(caller, request[8..]) is :released(_)
  close(name)
}

// Starts the server with one meter, C, whose flag 3 is a gap from 00:30 to 01:00.
pub fn with_a_gap(scene: fn()) {
  with_server(() => {
    send_rows("C", rows("00:15", "00:30") + rows("01:15", "02:00"))
    scene()
  })
}

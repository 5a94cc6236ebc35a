// The COSEM objects that are read from a meter, and what their values mean (IEC 62056-6-2).
must only panic explicitly

import cursor { Cursor }
import time
import /share/axdr
import ./fault { decode_all, Fault }
import ./get { Attribute }
import ./readings { Energy, MeterName, Period, Profile, Row, WattHours }

pub const max_rows = 200_000

pub const device_name = Attribute { class: 1, name: [0, 0, 42, 0, 0, 255], index: 2 }

const load_profile: [u8; 6] = [1, 0, 99, 1, 0, 255]
pub const buffer = Attribute { class: 7, name: load_profile, index: 2 }
pub const capture_objects = Attribute { class: 7, name: load_profile, index: 3 }
pub const capture_period = Attribute { class: 7, name: load_profile, index: 4 }

const clock_time = Attribute { class: 8, name: [0, 0, 1, 0, 0, 255], index: 2 }

// The active energy that was imported in one interval, from a register or an extended register.
const interval_energy: [u8; 6] = [1, 0, 1, 29, 0, 255]

const watt_hours_unit = 30

// Where a row's values are, and where to find the energy's scaler and unit.
pub data Columns { count: Size, time: Size, energy: Size, scaler_unit: Attribute }

// A register counts in units of ten to this power.
pub type Scaler = Int where -3 <= it <= 6

pub data Layout { columns: Columns, scaler: Scaler, period: Period }

// ## What the profile holds

pub fn decode_name(value: [u8]) -> MeterName fails Fault {
  decode_all("logical device name", value, input => {
    readings.meter_name(axdr.octets(edit input)) else fail axdr.Mismatch {}
  })
}

pub fn decode_columns(value: [u8]) -> Columns fails Fault {
  decode_all("list of capture objects", value, input => {
    var columns = List<Attribute>()
    for _ in 0..axdr.array(edit input) { columns.push(read_capture_object(edit input)) }

    time_column = columns.find(clock_time) else fail Fault.unsupported("a profile with no clock")
    energy = columns.find_where(is_interval_energy)
      else fail Fault.unsupported("a profile without interval energy (1-0:1.29.0.255)")
    scaler_unit = Attribute { ..columns[energy], index: 3 }
    Columns { count: columns.size, time: time_column, energy, scaler_unit }
  })
}

fn read_capture_object(edit input: Cursor) -> Attribute {
  axdr.structure(edit input, 4)
  class = u16.of(axdr.integer(edit input)) else fail axdr.Mismatch {}
  [a, b, c, d, e, f] = axdr.octets(edit input) else fail axdr.Mismatch {}
  index = i8.of(axdr.integer(edit input)) else fail axdr.Mismatch {}
  _ = axdr.integer(edit input)  // This picks one element of a value, and ours have no elements.

  // A maker's own attributes have negative indexes, which a request sends as the same byte.
  Attribute { class, name: [a, b, c, d, e, f], index: u8.wrap(index) }
}

fn is_interval_energy(column: Attribute) -> Bool {
  column.class is 3 | 4 and column.name == interval_energy and column.index == 2
}

pub fn decode_scaler(value: [u8]) -> Scaler fails Fault {
  decode_all("scaler and unit", value, input => {
    axdr.structure(edit input, 2)
    scaler = axdr.integer(edit input)
    unit = axdr.integer(edit input)
    if unit != watt_hours_unit { fail Fault.unsupported("energy in unit {unit}") }
    Scaler.of(scaler) else fail Fault.unsupported("a scaler of {scaler}")
  })
}

pub fn decode_period(value: [u8]) -> Period fails Fault {
  decode_all("capture period", value, input => {
    seconds = axdr.integer(edit input)
    Period.of(Duration.from_seconds(seconds))
      else fail Fault.unsupported("a capture period of {seconds} seconds")
  })
}

// ## Its rows

// Fails unless the value has exactly as many rows as it says, or if it has only unusable ones.
pub fn decode_buffer(value: [u8], layout: Layout) -> Profile fails Fault {
  claim if succeeds { result.period == layout.period }
  claim if succeeds {
    any axdr.array returned count { result.rows.size == count }
  }

  claim if succeeds {
    result.rows.is_empty() or result.rows.any(row => row.end is not none and row.energy is not none)
  }

  profile = decode_all("load profile", value, input => {
    count = axdr.array(edit input)
    if count > max_rows { fail Fault.too_long }
    var rows = List<Row>(), row = Row {}
    for _ in 0..count {
      row = read_row(edit input, layout, previous: row)
      rows.push(row)
    }

    Profile { period: layout.period, rows }
  })

  if profile.rows.all(row => row.reading() is none) and profile.first_skipped() is some(fault) {
    fail fault
  }

  profile
}

// To save space, a meter may send a null for a time that's one period after the previous row's, and
// for a value that's the same as the previous row's.
fn read_row(edit input: Cursor, layout: Layout, previous: Row) -> Row {
  var row = Row {}
  axdr.structure(edit input, layout.columns.count)
  for column in 0..layout.columns.count {
    if column == layout.columns.time {
      end = if axdr.eat_null(edit input) {
        previous.end.map(moment => moment + layout.period)
      } else {
        decode_date_time(axdr.octets(edit input))
      }

      if end is some(moment) and is_printable(moment) { row.end = moment }
    } else if column == layout.columns.energy {
      row.energy = if axdr.eat_null(edit input) {
        previous.energy
      } else {
        scaled(axdr.measurement(edit input), layout.scaler)
      }
    } else {
      axdr.skip(edit input)
    }
  }

  row
}

// Staff are shown both ends of an interval, with years of four digits.
fn is_printable(end: Moment) -> Bool {
  time.min_millis <= (end - 24h).ms() and end.ms() <= time.max_millis
}

fn scaled(count: Int?, scaler: Scaler) -> Energy? {
  Energy.of(WattHours.units(try count?.checked_mul(Int(10).pow(scaler + 3))))
}

// A meter sends its local time, and the minutes to add to get UTC. If it leaves those unspecified,
// its local time is taken as UTC.
fn decode_date_time(bytes: [u8]) -> Moment? {
  [_, _, month, day, _weekday, hour, minute, second, _hundredths, _, _, _status] =
    bytes else return none
  date = try time.Date.of(try bytes.be16(0), month, day)
  local = date.at(try time.TimeOfDay.of(hour, minute, if second == 0xff { 0 } else { second }))
  deviation = Int(i16.wrap(try bytes.be16(9)))
  if deviation == -0x8000 { return local }
  if deviation.abs() > 14 * 60 { return none }
  local + 1m * deviation
}

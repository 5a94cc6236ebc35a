// What a meter is called, and what it reports.
must only panic explicitly

import ./fault { Fault }

pub type WattHours = Decimal(3)

// No meter passes a gigawatt-hour in one interval, and this limit keeps every total in range.
pub type Energy = WattHours where 0 <= it <= 1_000_000_000

// The length of an interval.
pub type Period = Duration where 1s <= it <= 24h

// A usable row of a load profile. `end` is when the interval ended, by the meter's clock.
pub data Reading { end: Moment, energy: Energy }
pub Reading is Ordered

// A stored reading, with the meter's capture period at the time that it was first fetched.
pub data Interval { reading: Reading, period: Period }

pub fn Interval.start(self) -> Moment { @reading.end - @period }

// A row as the meter sent it. A value is none if it's unusable.
pub data Row { end: Moment? = none, energy: Energy? = none }

// Returns none if the row is skipped, for having no usable time or energy.
pub fn Row.reading(self) -> Reading? { Reading { end: try @end, energy: try @energy } }

// A meter's whole table at one time, in the order that it was recorded.
pub data Profile { period: Period, rows: List<Row> }

// Returns each row's reading, and none in the place of one that's skipped.
pub fn Profile.readings(self) -> List<Reading?> { @rows.map(row => row.reading()) }

pub fn Profile.count_skipped(self) -> Size { @rows.count(row => row.reading() is none) }

// Says which row was skipped first, and what it lacks.
pub fn Profile.first_skipped(self) -> Fault? {
  // There's a reason to show exactly when a row was skipped.
  claim (result is none) == @rows.all(row => row.end is not none and row.energy is not none)

  at = try @rows.find_where(row => row.reading() is none)
  Fault.bad_row(at + 1, if @rows[at].end is none { "time" } else { "energy" })
}

// Returns the rows that weren't skipped.
pub fn usable(rows: [Reading?]) -> List<Reading> { rows.filter_map(row => row) }

const max_device_name_size = 16  // This is the standard's limit.

const plain = ascii_set_where(c => c is 'A'..='Z' | 'a'..='z' | '0'..='9' | '-' | '_')

pub type MeterName = Text where it.size > 0 and it.bytes.all(c => plain.has(c) or c == '~')

// A logical device name can have any bytes. Those that don't suit a URL are written as `~` and two
// hexadecimal digits, so different meters still get different names.
pub fn meter_name(device_name: [u8]) -> MeterName? {
  if device_name.size > max_device_name_size { return none }
  var name = ""
  for byte in device_name {
    name.add(if plain.has(byte) { "{Char(byte)}" } else { "~{Int(byte).hex(2)}" })
  }

  MeterName.of(name)
}

// Returns the name without the spaces and zero bytes at its end.
pub fn unpadded(name: Str) -> Str {
  claim name.starts_with(result)

  var rest = name
  while (rest.strip_suffix("~20") else rest.strip_suffix("~00")) is some(shorter) { rest = shorter }
  rest
}

expect unpadded("~20A~201~20~00~20") == "~20A~201"
expect meter_name("SIM-0001") == "SIM-0001"
expect meter_name(['A', 0, '/', '~', 0xff]) == "A~00~2f~7e~ff"
expect meter_name("") is none
expect meter_name("x".repeat(17)) is none

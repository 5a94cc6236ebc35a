import codec
import /share/hex { hex }

const clock_column = "02 04 12 0008 09 06 0000010000FF 0F 02 12 0000"
const status_column = "02 04 12 0001 09 06 0000600A01FF 0F 02 12 0000"
const energy_column = "02 04 12 0003 09 06 0100011D00FF 0F 02 12 0000"

// 10:15 on 6 January 2027, one hour ahead of UTC.
const quarter_past_ten = "09 0C 07EB 01 06 03 0A 0F 00 00 FFC4 00"

// Reads a buffer whose columns are a time, a status and an energy.
fn decoded(buffer_text: Str, scaler: Scaler = 0) -> Profile {
  columns = decode_columns(hex("01 03 {clock_column} {status_column} {energy_column}"))
  decode_buffer(hex(buffer_text), Layout { columns, scaler, period: 15m })
}

fn usable_rows(buffer_text: Str, scaler: Scaler = 0) -> List<Text> {
  readings.usable(decoded(buffer_text, scaler).readings()).map(row => "{row.end} {row.energy}")
}

fn time_of(text: Str) -> Text? { decode_date_time(hex(text)).map(moment => "{moment}") }

test "the columns may be in any order" {
  columns = decode_columns(hex("01 03 {energy_column} {status_column} {clock_column}"))
  expect (columns.count, columns.time, columns.energy) == (3, 2, 0)
  expect columns.scaler_unit == Attribute { class: 3, name: [1, 0, 1, 29, 0, 255], index: 3 }
}

test "a running total isn't mistaken for the energy of one interval" {
  total_column = energy_column.replace("011D00", "010800")
  expect decode_columns(hex("01 02 {clock_column} {total_column}")) fails :unsupported(_)
  expect decode_columns(hex("01 01 {energy_column}")) fails :unsupported(_)
}

expect decode_scaler(hex("02 02 0F FF 16 1E")) == -1
expect decode_scaler(hex("02 02 0F 00 16 1B")) fails :unsupported("energy in unit 27")
expect decode_scaler(hex("02 02 0F FC 16 1E")) fails :unsupported("a scaler of -4")

expect decode_period(hex("06 00000384")) == 15m
expect decode_period(hex("06 00000000")) fails :unsupported(_)

test "a time is converted to UTC if the meter says how" {
  expect time_of("07EB 01 06 03 0A 0F 00 00 FFC4 00") == "2027-01-06T09:15:00.000Z"
  expect time_of("07EB 01 06 FF 17 00 FF FF 012C FF") == "2027-01-07T04:00:00.000Z"
  expect time_of("07EB 01 06 03 0A 0F 00 00 8000 80") == "2027-01-06T10:15:00.000Z"
}

test "the hour that repeats when summer time ends is a different hour in UTC" {
  expect time_of("07EA 0A 19 07 02 1E 00 00 FF88 80") == "2026-10-25T00:30:00.000Z"
  expect time_of("07EA 0A 19 07 02 1E 00 00 FFC4 00") == "2026-10-25T01:30:00.000Z"
}

test "a time that isn't one isn't guessed" {
  for text in [
    "FFFF FF FF FF FF FF FF FF 8000 FF",
    "07EB 02 1D FF 00 00 00 00 0000 00",
    "07EB 01 06 FF 18 00 00 00 0000 00",
    "07EB 01 06 FF 00 00 00 00 0400 00",
    "07EB 01 06",
  ] {
    expect time_of(text) is none
  }
}

test "energy is scaled exactly" {
  one_row = "01 01 02 03 {quarter_past_ten} 11 00 06 000004D2"
  expect usable_rows(one_row, scaler: -3) == ["2027-01-06T09:15:00.000Z 1.234"]
  expect usable_rows(one_row, scaler: 3) == ["2027-01-06T09:15:00.000Z 1234000.000"]
  expect usable_rows(one_row, scaler: 6) fails :bad_row(1, "energy")
}

test "a null stands for what follows from the previous row" {
  expect usable_rows(
    "01 03  02 03 {quarter_past_ten} 11 00 11 07  02 03 00 00 11 08  02 03 00 00 00"
  )
    == [
      "2027-01-06T09:15:00.000Z 7.000",
      "2027-01-06T09:30:00.000Z 8.000",
      "2027-01-06T09:45:00.000Z 8.000",
    ]
}

test "a table with no usable row is refused" {
  expect usable_rows("01 01 02 03 00 11 00 11 07") fails :bad_row(1, "time")
  expect usable_rows("01 01 02 03 {quarter_past_ten} 11 00 00") fails :bad_row(1, "energy")
  expect usable_rows("01 01 02 03 {quarter_past_ten} 11 00 0F FF") fails :bad_row(1, "energy")
}

test "an energy of all ones is skipped, even in 64 bits" {
  expect usable_rows("01 02 02 03 {quarter_past_ten} 00 15 FFFFFFFFFFFFFFFF  02 03 00 00 11 07")
    == ["2027-01-06T09:30:00.000Z 7.000"]
}

// A byte that's none has every bit set, which random bytes would seldom have in a row.
test "an integer of any type, value and scaler is an energy, unless it's out of range or a mark" (
  bytes: [u8?; 8],
  scaler: Scaler,
) {
  kind = each(axdr.Integer.all)
  digits = bytes[..kind.size].map(byte => byte else 0xff)
  energy = "{Int(kind.tag).hex(2)} {codec.hex(digits)}"
  profile = decoded("01 02 02 03 {quarter_past_ten} 00 11 07  02 03 00 00 {energy}", scaler)
  number = concat([List.filled(8 - kind.size, u8(0)), digits]).be64(0) else panic("eight bytes")
  thousandths = i128(number) * Int(10).pow(scaler + 3)
  is_negative = kind.is_signed and digits[0] >= 0x80
  is_mark = codec.hex(digits) is "ffff" | "ffffffff" | "ffffffffffffffff"
  is_usable = thousandths <= 1_000_000_000_000 and not is_negative and not is_mark
  expect (profile.rows[1].reading() is not none) == is_usable
  if profile.rows[1].reading() is some(reading) { expect reading.energy.units == thousandths }
}

test "a null time that's past the year 9999 is skipped" {
  end_of_time = "09 0C 270F 0C 1F FF 17 2D 00 00 0000 00"
  expect usable_rows("01 02 02 03 {end_of_time} 00 11 07  02 03 00 00 00")
    == ["9999-12-31T23:45:00.000Z 7.000"]
}

test "a buffer has to have exactly the rows that it says" {
  row = "02 03 {quarter_past_ten} 11 00 11 07"
  expect usable_rows("01 00") == []
  expect usable_rows("01 02 {row}") fails :malformed(_)
  expect usable_rows("01 01 {row} {row}") fails :malformed(_)
  expect usable_rows("01 01 02 02 {quarter_past_ten} 11 07") fails :malformed(_)
  expect usable_rows("01 83 030D41 {row}") fails :too_long
}

test "a damaged buffer is read or refused, and never panics" (changes: List<(u8, u8)>) {
  columns = decode_columns(hex("01 03 {clock_column} {status_column} {energy_column}"))
  var bytes = hex("01 02  02 03 {quarter_past_ten} 04 08 00 15 0000000000000007  02 03 00 00 00")
  for (at, byte) in changes { bytes[Int(at) % bytes.size] = byte }
  _ = decode_buffer(bytes, Layout { columns, scaler: 6, period: 24h }) catch _ { return }
}

// ## Generated tables

type Minute = Int where 0 <= it < 28 * 24 * 60
type Deviation = Int where -840 <= it <= 840
type Count = Int where 0 <= it <= 1_000

// A row's local time is a minute of February 2027. A part that's none is sent as a null.
data SentRow { time: (Minute, Deviation)?, count: Count? }

fn time_text(minute: Minute, deviation: Deviation) -> Text {
  clock = [minute / 1_440 + 1, 0xff, minute / 60 % 24, minute % 60].map(field => u8(field))
  "09 0C 07EB 02 {codec.hex(clock)} 00 00 {deviation.floor_mod(0x1_0000).hex(4)} 00"
}

test "each row is read as it was sent, and no table that's cut short is read at all" (
  first: (Minute, Deviation, Count),
  later: List<SentRow>,
  scaler: Scaler,
  period: Period,
  is_time_first: Bool,
  cut: u16,
) {
  february = Moment.from_seconds(1_801_440_000)
  milliwatt_hours = [
    1, 10, 100, 1_000, 10_000, 100_000, 1_000_000, 10_000_000, 100_000_000, 1_000_000_000,
  ][scaler + 3]
  sent = [SentRow { time: (first.0, first.1), count: first.2 }] + later
  var text = "01 82 {sent.size.hex(4)}", expected = List<Row>(), end = february, count = 0
  for row in sent {
    time_part = row.time.map(((minute, deviation)) => time_text(minute, deviation)) else "00"
    energy_part = row.count.map(value => "12 {value.hex(4)}") else "00"
    (left, right) = if is_time_first { (time_part, energy_part) } else { (energy_part, time_part) }
    text.add("02 03 {left} 11 00 {right}")

    end = row.time.map(((minute, deviation)) => february + 1m * (minute + deviation))
      else (end + period)
    count = row.count else count
    expected.push(Row { end, energy: WattHours.units(count * milliwatt_hours) })
  }

  (left, right) = if is_time_first {
    (clock_column, energy_column)
  } else {
    (energy_column, clock_column)
  }

  layout = Layout {
    columns: decode_columns(hex("01 03 {left} {status_column} {right}")),
    scaler,
    period,
  }

  bytes = hex(text)
  expect decode_buffer(bytes, layout) == Profile { period, rows: expected }
  expect decode_buffer(bytes[..Int(cut) % bytes.size], layout) fails :malformed(_)
}

// A value is sent in full, as a null, or as one of several that can't be used.
type Cell = good(Count) | null | bad(u8)

const bad_times: [Str] = [
  "09 0C FFFF FF FF FF FF FF FF FF 8000 FF",
  "09 0C 07EB 02 1D FF 00 00 00 00 0000 00",
  "09 0C 0000 01 01 FF 17 3B 00 00 0000 00",  // It's too early to show, but a period later isn't.
  "09 00",
]

const bad_energies: [Str] = [
  "06 FFFFFFFF",
  "12 FFFF",
  "06 3B9ACA01",
  "0F FF",
  "14 7FFFFFFFFFFFFFFF",
]

fn Cell.text(self, good: fn(Count) -> Text, bad: [Str]) -> Text {
  match self {
    :good(number) => good(number)
    :null => "00"
    :bad(kind) => bad[Int(kind) % bad.size]
  }
}

// Returns the good value that the last cell goes back to, and how many rows back that is.
fn source_of(cells: [Cell]) -> (Count, Int)? {
  at = try cells.find_last_where(cell => cell is not :null)
  if cells[at] is :good(number) { (number, cells.size - 1 - at) } else { none }
}

test "whichever rows are bad, just the others are read, and the table fails only if none is left" (
  earlier: List<(Cell, Cell)>,
  last: (Cell, Cell),
) {
  sent = earlier + [last]
  (times, energies) = (sent.map(cells => cells.0), sent.map(cells => cells.1))
  var text = "01 82 {sent.size.hex(4)}", expected = List<Text>(), reasons = List<Text>()
  var ends = List<Moment>()
  for at in 0..sent.size {
    text.add("02 03 {times[at].text(minute => time_text(minute, 0), bad_times)} 11 00")
    text.add(energies[at].text(count => "12 {count.hex(4)}", bad_energies))
    if source_of(times[..at + 1]) is some((minute, back)) {
      ends.push(Moment.from_seconds(1_801_440_000) + 1m * minute + 15m * back)
    }

    match (source_of(times[..at + 1]), source_of(energies[..at + 1])) {
      (none, _) => reasons.push("row {at + 1} of the load profile has no usable time")
      (_, none) => reasons.push("row {at + 1} of the load profile has no usable energy")
      (some((minute, back)), some((count, _))) =>
        expected.push("{Moment.from_seconds(1_801_440_000) + 1m * minute + 15m * back} {count}.000")
    }
  }

  if expected.is_empty() {
    expect usable_rows(text) fails :bad_row(1, part)
      and part == if times[0] is :good(_) { "energy" } else { "time" }
  } else {
    expect usable_rows(text) == expected
    expect decoded(text).first_skipped().map(fault => "{fault}") == reasons.first()
    expect decoded(text).rows.filter_map(row => row.end) == ends
  }
}

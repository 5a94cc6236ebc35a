// Makes up a household's readings. The same settings always give the same readings, so running the
// simulator again is like a real meter calling again.
import random
import sha256
import time

pub const period = 15m

// The meter's clock is moved by `by` once it has recorded `after` readings.
pub data ClockChange { after: Size, by: Duration }

pub data Row { end: Moment, watt_hours: u32 }

// What a quarter of an hour typically uses at each hour of the day, in watt-hours.
const daily_shape: [u32; 24] = [
  45, 40, 40, 40, 40, 55, 110, 180, 150, 95, 85, 90,
  120, 100, 85, 90, 130, 220, 290, 260, 210, 160, 105, 60,
]

// Returns the first `count` readings that the meter ever recorded.
pub fn record(name: Str, start: Moment, count: Size, changes: [ClockChange]) -> List<Row> {
  var noise = random.new(u64(sha256.sha256(name).be32(0) else panic("a hash has 32 bytes")))
  var rows = List<Row>(), true_time = start, clock = start
  for recorded in 0..count {
    for change in changes {
      if change.after == recorded { clock += change.by }
    }

    typical = daily_shape[time.time_of_day(true_time).hour]
    true_time += period
    clock += period
    rows.push(Row { end: clock, watt_hours: typical + u32(noise.below(40)) })
  }

  rows
}

test "a clock change moves the later times, and leaves the energy alone" {
  start = Moment.epoch()
  steady = record("A", start, 3, [])
  changed = record("A", start, 4, [ClockChange { after: 2, by: -30m }])
  expect changed.map(row => row.end - start) == [15m, 30m, 15m, 30m]
  expect changed[..3].map(row => row.watt_hours) == steady.map(row => row.watt_hours)
}

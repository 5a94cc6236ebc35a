// Made-up values, for the tests that call a module directly.
import ../readings { Interval, Period, Profile, Reading, Row }

pub fn minute(number: Int) -> Moment { Moment.epoch() + 1m * number }

// Returns a stored reading of 1 Wh that ends at this minute.
pub fn interval_to(end: Int, period: Period = 15m) -> Interval {
  Interval { reading: Reading { end: minute(end), energy: 1 }, period }
}

// A row that's none has no usable time.
pub fn profile_of(rows: [Reading?], period: Period = 15m) -> Profile {
  Profile { period, rows: rows.map(row => Row { end: row?.end, energy: row?.energy }) }
}

// Compares a table with the previous one, when rows have been skipped. That serves two jobs:
// - to limit how much of the table may have been fetched before (merge_memory.stet)
// - to find where the previous table ended, and so what it had for a row that's gone bad since
//   (merge_mending.stet)
//
// A row can be bad in one call and good in another. The readings around it then close up in just
// one of the two tables, which can make them line up in the wrong place. So here the tables are
// compared with their skipped rows in place, and a skipped row could be any reading.
must only panic explicitly

import ./readings { Reading, usable }

// Only this many of the previous table's last rows are compared, which bounds the work and the size
// of a meter's entry. More could only rule out more places, so no value risks a double count.
pub const max_compared = 100

// Returns how many of a table's first readings the previous table could have reached. `previous` is
// that one's last `max_compared` rows, or all of them if it had fewer.
pub fn count_reached(previous: [Reading?], rows: [Reading?]) -> Size {
  claim result == reached(previous, rows)

  // If that's the whole of the previous table, then this one can't have begun any earlier.
  most = if previous.size < max_compared { min(previous.size, rows.size) } else { rows.size }
  usable(rows[..last_end(previous, rows, most)]).size
}

// Returns a limit on how many of a table's first rows an older one had. `previous` is the last of
// that one's `size` rows.
pub fn most_shared(previous: [Reading?], size: Size, rows: [Reading?]) -> Size {
  claim result <= rows.size
  claim every end in result + 1..=size { not fits_before(previous, rows, end) }

  most = min(size, rows.size)
  if previous.size != size { return most }

  // Under a steady load, the last rows alone would also fit the second pass of a long overlap.
  first = rows.find_where(row => row is not none) else return most
  earliest = previous.find_where(row => row is none or row == rows[first]) else size
  min(most, first + size - earliest)
}

// Returns how many of a table's first rows the previous one could have had, up to `most`. That's
// none if the two only agree there in the last `max_compared`.
pub fn count_shared(previous: [Reading?], rows: [Reading?], most: Size) -> Size? {
  require most <= rows.size
  claim if result is some(count) {
    fits_before(previous, rows, count)
      and every end in count + 1..=most { not fits_before(previous, rows, end) }
  }

  end = last_end(previous.last_items(max_compared), rows, most)
  if could_end_at(previous, rows, end) { end } else { none }
}

// Whether the table could be an older one, whose last row is among the previous table's.
pub fn could_end_inside(previous: [Reading?], rows: [Reading?]) -> Bool {
  claim result == any end in 1..previous.size { fits_before(rows, previous, end) }

  for end in 1..previous.size {
    if could_end_at(rows, previous, end) { return true }
  }

  false
}

// Returns what the previous table had for this table's row `at`, if it ended just before `end`.
pub fn row_at(previous: [Reading?], end: Size, at: Size) -> Reading? {
  claim result == earlier_row(previous, end, at)

  if 0 < end - at <= previous.size { previous[previous.size - (end - at)] } else { none }
}

fn last_end(previous: [Reading?], rows: [Reading?], most: Size) -> Size {
  require most <= rows.size
  claim result == last_fit(previous, rows, most)

  var end = most
  while not could_end_at(previous, rows, end) { end -= 1 }

  end
}

fn could_end_at(previous: [Reading?], rows: [Reading?], end: Size) -> Bool {
  require end <= rows.size
  claim result == fits_before(previous, rows, end)

  for back in 1..=min(previous.size, end) {
    (was, now) = (previous[previous.size - back], rows[end - back])
    if was is not none and now is not none and was != now { return false }
  }

  true
}

// ## The terms of the claims

// The rows that weren't skipped.
pub spec fn usable_in(rows: [Reading?]) -> [Reading] { rows.filter_map(row => row) }

// Whether the previous table's last rows could be the same ones as this table's rows before `end`.
pub spec fn fits_before(previous: [Reading?], rows: [Reading?], end: Int) -> Bool {
  0 <= end <= rows.size and every back in 1..=min(previous.size, end) {
    previous[previous.size - back] is not some(was)
      or rows[end - back] is not some(now)
      or was == now
  }
}

// What the previous table had for this table's row `at`, if it ended just before `end`.
pub spec fn earlier_row(previous: [Reading?], end: Int, at: Int) -> Reading? {
  if 0 < end - at <= previous.size { previous[previous.size - (end - at)] } else { none }
}

// The last place that fits, up to `most`.
pub spec fn last_fit(previous: [Reading?], rows: [Reading?], most: Int) -> Int {
  claim 0 <= result <= rows.size
  claim every end in result + 1..=most { not fits_before(previous, rows, end) }

  if most <= 0 { return 0 }
  if fits_before(previous, rows, most) { most } else { last_fit(previous, rows, most - 1) }
}

pub spec fn reached(previous: [Reading?], rows: [Reading?]) -> Int {
  most = if previous.size < max_compared { min(previous.size, rows.size) } else { rows.size }
  usable_in(rows[..last_fit(previous, rows, most)]).size
}

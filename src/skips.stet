// Works out how much of a table may have been fetched before, when rows have been skipped.
//
// A row can be bad in one call and good in another. The readings around it then close up in just
// one of the two tables, which can make them line up in the wrong place. So here the tables are
// compared with their skipped rows in place, and a skipped row could be any reading.
must only panic explicitly

import ./readings { Reading, usable }

// Only this many of the previous table's last rows are compared, which bounds the work and the size
// of a meter's entry. More could only rule out more places, so no value risks a double count.
pub const max_compared = 100

// Returns what the next call needs to know of a table. If no row was skipped that's nothing, since
// the stored readings then show how it ended.
pub fn last_rows_of(rows: [Reading?]) -> List<Reading?> {
  claim result == remembered(rows)

  if rows.has(none) { rows.last_items(max_compared) } else { [] }
}

// Returns how many of a table's first readings the previous table could have reached, or 0 if
// neither has a skipped row.
pub fn count_doubtful(stored: [Reading], last_rows: [Reading?], rows: [Reading?]) -> Size {
  claim result == doubtful(stored, last_rows, rows)

  if last_rows.is_empty() and not rows.has(none) { return 0 }
  previous: List<Reading?> = if last_rows.is_empty() {
    stored.last_items(max_compared).map(reading => some(reading))
  } else {
    copy last_rows
  }

  // If that's the whole of the previous table, then this one can't have begun any earlier.
  var end = if previous.size < max_compared { min(previous.size, rows.size) } else { rows.size }
  spec most = end
  while not could_end_at(previous, rows, end) {
    invariant 0 <= end <= most and reach(previous, rows, end) == reach(previous, rows, most)

    end -= 1
  }

  usable(rows[..end]).size
}

fn could_end_at(previous: [Reading?], rows: [Reading?], end: Size) -> Bool {
  require end <= rows.size
  claim result == fits_before(previous, rows, end)

  for back in 1..=min(previous.size, end) {
    (was, now) = (previous[previous.size - back], rows[end - back])
    if was is not none and now is not none and was != now { return false }
  }

  true
}

// ## The terms of the claims

pub spec fn kept(rows: [Reading?]) -> [Reading] { rows.filter_map(row => row) }

pub spec fn remembered(rows: [Reading?]) -> [Reading?] {
  if rows.has(none) { rows.last_items(max_compared) } else { [] }
}

// Whether the previous table's last rows could be the same ones as this table's rows before `end`.
pub spec fn fits_before(previous: [Reading?], rows: [Reading?], end: Int) -> Bool {
  0 <= end <= rows.size and every back in 1..=min(previous.size, end) {
    previous[previous.size - back] is not some(was)
      or rows[end - back] is not some(now)
      or was == now
  }
}

// The last such place, up to `most`.
pub spec fn reach(previous: [Reading?], rows: [Reading?], most: Int) -> Int {
  claim 0 <= result <= rows.size
  claim every end in result + 1..=most { not fits_before(previous, rows, end) }

  if most <= 0 { return 0 }
  if fits_before(previous, rows, most) { most } else { reach(previous, rows, most - 1) }
}

pub spec fn previous_rows(stored: [Reading], last_rows: [Reading?]) -> [Reading?] {
  if last_rows.is_empty() {
    stored.last_items(max_compared).map(row => some(row))
  } else {
    last_rows
  }
}

pub spec fn doubtful(stored: [Reading], last_rows: [Reading?], rows: [Reading?]) -> Int {
  if last_rows.is_empty() and not rows.has(none) { return 0 }
  previous = previous_rows(stored, last_rows)
  most = if previous.size < max_compared { min(previous.size, rows.size) } else { rows.size }
  kept(rows[..reach(previous, rows, most)]).size
}

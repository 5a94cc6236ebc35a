// What the merge remembers of a meter from one call to the next, beside its readings. The previous
// table is the last one that added any.
part of merge

pub data Memory {
  // The stored readings from here on are the run. They're known to be in the order that they were
  // recorded, with none left out but skipped rows.
  ordered_from: Size = 0,

  // The previous table's last rows. It's empty if the stored readings end just as that table did.
  last_rows: List<Reading?> = [],

  // How many rows the previous table had, or 0 if it may not have been the newest.
  last_size: Size = 0,
}

// Returns a table's `last_rows`. `is_whole` is whether the stored readings end with all of its own.
fn last_rows_of(rows: [Reading?], is_whole: Bool) -> List<Reading?> {
  claim result == remembered(rows, is_whole)

  if rows.has(none) or not is_whole { rows.last_items(max_compared) } else { [] }
}

// Returns how the previous table ended. If the stored readings show that, it's the last `count` of
// them, which may reach back past that table's start.
fn Memory.previous_rows(self, stored: [Reading], count: Size) -> List<Reading?> {
  claim result == previous_rows(stored_with(stored, self), count)

  if @last_rows.is_empty() {
    stored.last_items(count).map(reading => some(reading))
  } else {
    @last_rows
  }
}

// Returns how many of a table's first readings may have been fetched before. That's 0 if this one
// has no skipped row and the stored readings end as the previous one did, since lining up is then
// exact.
fn Memory.count_doubtful(self, stored: [Reading], rows: [Reading?]) -> Size {
  claim result == doubtful(stored_with(stored, self), rows)

  if @last_rows.is_empty() and not rows.has(none) { return 0 }

  // This is only a limit, so it needn't know where the previous table began, as `mend` must. Where
  // that table really ends in this one, no reading from before its start is compared.
  skips.count_reached(@previous_rows(stored, max_compared), rows)
}

// ## The terms of the claims

// A meter's readings and its Memory. The fields are written out again because a proof's lists and
// numbers have no limits, and a Memory's have.
pub spec data Stored {
  readings: List<Reading>,
  ordered_from: Int,
  last_rows: List<Reading?>,
  last_size: Int,
}

pub spec fn stored_with(readings: [Reading], memory: Memory) -> Stored {
  Stored {
    readings,
    ordered_from: memory.ordered_from,
    last_rows: memory.last_rows,
    last_size: memory.last_size,
  }
}

spec fn remembered(rows: [Reading?], is_whole: Bool) -> [Reading?] {
  if rows.has(none) or not is_whole { rows.last_items(max_compared) } else { [] }
}

spec fn previous_rows(before: Stored, count: Int) -> [Reading?] {
  if not before.last_rows.is_empty() { return before.last_rows }
  before.readings.last_items(max(count, 0)).map(reading => some(reading))
}

spec fn doubtful(before: Stored, rows: [Reading?]) -> Int {
  if before.last_rows.is_empty() and not rows.has(none) { return 0 }
  skips.reached(previous_rows(before, max_compared), rows)
}

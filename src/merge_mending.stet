// Puts stored readings back in place of the rows that have gone bad since, so that their table is
// merged as it would have been with those rows good.
//
// The table is laid over the previous one as far as that could reach, so its later rows aren't the
// previous table's, wherever it really belongs. A reading that's put back may let one of those be
// told from its twin, but is never added itself. A table that has nothing new isn't mended, since
// it may be an old one again, which only fits there by its twins.
part of merge

// `rows` is the table's first rows, which the previous table may have had too, with that table's
// readings in place of those that are skipped. `readings` is what they're all taken to be.
pub data Mending { rows: List<Reading?>, readings: List<Reading> }

// Returns none if no skipped row is a stored reading, if the other rows leave that in doubt, or if
// they're all stored.
fn mend(stored: [Reading], memory: Memory, rows: [Reading?], is_overtaken: Bool) -> Mending? {
  spec before = stored_with(stored, memory)
  claim if result is some(mending) { is_safe(mending, before, rows, is_overtaken) }

  if not rows.has(none) { return none }

  // Readings are copied from these rows, so they have to be the previous table's own. If calls
  // overlapped, either table may be the newer. Each place where this one could end is then tried
  // too, so only the last rows are compared.
  is_newer = not is_overtaken and memory.last_size > 0
  size = if is_newer { memory.last_size } else { min(memory.last_size, max_compared) }
  previous = memory.previous_rows(stored, size)

  // Find where the previous table ended. That takes a row that's usable in both.
  if not is_newer and skips.could_end_inside(previous, rows) { return none }
  most = if is_newer { skips.most_shared(previous, memory.last_size, rows) } else { rows.size }
  seen = try skips.count_shared(previous, rows, most)
  were = List.filled_by(seen, at => skips.row_at(previous, seen, at))
  if not have_a_usable_row_in_common(rows[..seen], were) { return none }

  filled = List.filled_by(seen, at => rows[at] else were[at])
  run = if is_newer and memory.ordered_from < stored.size {
    stored[memory.ordered_from..]
  } else {
    []
  }

  (good, readings) = (usable(rows[..seen]), with_those_between(filled, run))
  if readings.size == good.size { return none }

  // A row that was skipped before, and is usable now, could be the very one that's being put back.
  if not adds_only(stored, readings, good) { return none }
  if not is_newer and not adds_only(usable(previous), readings, good) { return none }

  // Never counting energy twice outranks keeping a twin.
  news = without(usable(rows), stored)
  if news.is_empty() { return none }

  prove not holds_all(stored, usable_in(rows)) by { prove copies(news, news[0]) > 0 }
  prove previous == rows_to_mend_from(before, is_overtaken)
  prove holds_all(usable_in(filled), good) by { bad_rows_add_nothing(filled, rows[..seen]) }
  Mending { rows: filled, readings }
}

fn have_a_usable_row_in_common(rows: [Reading?], were: [Reading?]) -> Bool {
  require rows.size == were.size
  claim result == any at in 0..rows.size { rows[at] is not none and rows[at] == were[at] }

  for at, row in rows {
    if row is not none and row == were[at] { return true }
  }

  false
}

// Returns the readings of rows that end where the stored run does. The previous table can't say
// what a row was if it was bad there too, or was too far back, but the run has it in its place.
fn with_those_between(rows: [Reading?], run: [Reading]) -> List<Reading> {
  claim holds_all(result, usable_in(rows))
  claim result == usable_in(rows) or ends_with(run, result)

  good = usable(rows)
  first = rows.find_where(row => row is not none) else return good
  longest = run.last_items(rows.size - first)
  if longest.size <= good.size { return good }

  start = longest[..longest.size - good.size + 1].find_last_where(it => it == rows[first])
    else return good
  between = longest[start..]
  if between.size > good.size and without(good, between).is_empty() { between } else { good }
}

// Whether `mended` has nothing more than `known` does, apart from what `good` has.
fn adds_only(known: [Reading], mended: [Reading], good: [Reading]) -> Bool {
  claim if result { is_within(mended, known, good) }

  without(mended, known) == without(good, known)
}

// ## The terms of the claims

// Whether the table is known to be no older than the previous one.
spec fn is_newer(before: Stored, is_overtaken: Bool) -> Bool {
  not is_overtaken and before.last_size > 0
}

spec fn rows_to_mend_from(before: Stored, is_overtaken: Bool) -> [Reading?] {
  most = if is_newer(before, is_overtaken) { before.last_size } else { max_compared }
  previous_rows(before, min(before.last_size, most))
}

// What the proofs rely on. Their claims hold of any mending that meets this.
spec fn is_safe(mending: Mending, before: Stored, rows: [Reading?], is_overtaken: Bool) -> Bool {
  (previous, seen) = (rows_to_mend_from(before, is_overtaken), mending.rows.size)
  if not rows.has(none) or not skips.fits_before(previous, rows, seen) { return false }
  (stored, good) = (before.readings, usable_in(rows[..seen]))

  // The tables have a usable row in common there, and the previous one can't reach any further.
  is_placed = (any at in 0..seen {
    rows[at] is not none and rows[at] == earlier_row(previous, seen, at)
  })
    and if is_newer(before, is_overtaken) {
      every end in seen + 1..=before.last_size { not skips.fits_before(previous, rows, end) }
    } else {
      (every end in seen + 1..=rows.size { not skips.fits_before(previous, rows, end) })
        and every end in 1..previous.size { not skips.fits_before(rows, previous, end) }
    }

  is_filled = every at in 0..seen {
    mending.rows[at] == (rows[at] else earlier_row(previous, seen, at))
  }

  is_end_of_run = is_newer(before, is_overtaken)
    and 0 <= before.ordered_from < stored.size
    and ends_with(stored[before.ordered_from..], mending.readings)

  not holds_all(stored, usable_in(rows))
    and is_placed
    and is_filled
    and (mending.readings == usable_in(mending.rows) or is_end_of_run)
    and holds_all(mending.readings, good)
    and is_within(mending.readings, stored, good)
    and (is_newer(before, is_overtaken) or is_within(mending.readings, usable_in(previous), good))
}

// Whether each reading is there no more often than in one of the other two lists.
spec fn is_within(readings: [Reading], one: [Reading], other: [Reading]) -> Bool {
  every reading: Reading {
    copies(readings, reading) <= max(copies(one, reading), copies(other, reading))
  }
}

spec fn ends_with(readings: [Reading], last: [Reading]) -> Bool {
  last.size <= readings.size and readings[readings.size - last.size..] == last
}

// What merging comes to over a series of calls, measured against what the meter really recorded.
// The server never sees that record, but only the part of it that the meter holds at each call.
part of merge

// At this call, the meter's table was `record[first..end]`, and it arrived as `rows`, in which any
// of them may be skipped. Calls are listed in the order that they're saved, and the first
// `saved_before` of them had been saved when this one began.
pub spec data Call { first: Int, end: Int, rows: List<Reading?>, saved_before: Int }

spec fn is_part(record: [Reading], call: Call) -> Bool {
  call.first == call.end - call.rows.size and ends_at(record, call.rows, call.end)
}

// Whether these are the record's rows just before `end`, apart from those that are skipped.
spec fn ends_at(record: [Reading], rows: [Reading?], end: Int) -> Bool {
  rows.size <= end <= record.size
    and every at, row in rows { row is none or row == record[end - rows.size + at] }
}

// What's stored once these calls have been saved, one after another.
spec fn after_calls(record: [Reading], calls: [Call]) -> Stored {
  claim 0 <= result.ordered_from <= result.readings.size

  call = calls.last() else return Stored { readings: [], ordered_from: 0, last_rows: [] }
  earlier = calls[..calls.size - 1]
  before = after_calls(record, earlier)
  if not is_part(record, call) { return before }
  at_start = after_calls(record, earlier.first_items(max(call.saved_before, 0)))
  merged(before, call.rows, at_start.readings.size)
}

// Whether any readings were stored between the start of a call and its save.
spec fn is_overtaken(record: [Reading], earlier: [Call], call: Call) -> Bool {
  at_start = after_calls(record, earlier.first_items(max(call.saved_before, 0)))
  at_start.readings.size != after_calls(record, earlier).readings.size
}

// ## A meter that adds rows at the end, and drops them from the start

// **No reading is stored more often than the meter recorded it,** however its clock was set,
// however alike its rows are, however long it was out of touch, however its calls overlap, and
// whichever rows are skipped at each.
pub proof fn none_is_billed_twice(record: [Reading], calls: [Call]) {
  require are_possible(record, calls)
  claim holds_all(record, after_calls(record, calls).readings)

  calls_keep_up(record, calls, Call {
    first: record.size,
    end: record.size,
    rows: [],
    saved_before: 0,
  })
}

// Neither end of the meter's table ever moves back. So a call's table is at least as new as those
// that were saved before it began, but it may be older than one that was saved since.
spec fn are_possible(record: [Reading], calls: [Call]) -> Bool {
  every index, call in calls {
    is_part(record, call)
      and 0 <= call.saved_before <= index
      and is_newest(call, calls[..call.saved_before])
  }
}

spec fn is_newest(call: Call, others: [Call]) -> Bool {
  every other in others { other.first <= call.first and other.end <= call.end }
}

// Where the newest table that had something new ended.
spec fn seen_after(record: [Reading], calls: [Call]) -> Int {
  call = calls.last() else return 0
  earlier = calls[..calls.size - 1]
  has_news =
    is_part(record, call) and not holds_all(after_calls(record, earlier).readings, kept(call.rows))
  seen = seen_after(record, earlier)
  if not has_news { return seen }
  if is_overtaken(record, earlier, call) { max(seen, call.end) } else { call.end }
}

// All that's stored is from the record's first `seen` rows. And unless the next table is to be
// compared with all of it, it ends with those of them that the meter hasn't dropped, or else
// `last_rows` shows how they end.
spec fn keeps_up(record: [Reading], stored: Stored, dropped: Int, seen: Int) -> Bool {
  (size, held) = (stored.readings.size, seen - dropped)
  0 <= dropped
    and 0 <= seen <= record.size
    and holds_all(record[..seen], stored.readings)
    and (stored.ordered_from == size
      or held <= 0
      or if stored.last_rows.is_empty() {
        held <= size and stored.readings[size - held..] == record[dropped..seen]
      } else {
        ends_at(record, stored.last_rows, seen)
          and stored.last_rows.size >= min(held, skips.max_compared)
      })
}

// `next` is any call that begins once these have been saved.
proof fn calls_keep_up(record: [Reading], calls: [Call], next: Call) {
  require are_possible(record, calls), is_part(record, next), is_newest(next, calls)
  decreases calls.size
  claim seen_after(record, calls) <= next.end
  claim keeps_up(record, after_calls(record, calls), next.first, seen_after(record, calls))

  if calls.last() is some(call) {
    earlier = calls[..calls.size - 1]
    calls_keep_up(record, earlier, next)
    (before, seen) = (after_calls(record, earlier), seen_after(record, earlier))
    if not holds_all(before.readings, kept(call.rows)) {
      if is_overtaken(record, earlier, call) {
        surplus_is_recorded(record, before.readings, call, seen)
      } else {
        // It's as if the calls that were saved during this one had never been made.
        only_news_counts(record, earlier, call.saved_before)
        calls_keep_up(record, earlier[..call.saved_before], call)
        call_adds_none_twice(record, before, call, seen)
      }
    }
  }
}

// Calls that add no reading change nothing else either.
proof fn only_news_counts(record: [Reading], calls: [Call], count: Int) {
  require 0 <= count <= calls.size

  spec before = after_calls(record, calls[..count])
  spec after = after_calls(record, calls)
  claim before.readings.size <= after.readings.size
  claim if before.readings.size == after.readings.size {
    before == after and seen_after(record, calls[..count]) == seen_after(record, calls)
  }

  if count < calls.size {
    (earlier, call) = (calls[..calls.size - 1], calls[calls.size - 1])
    only_news_counts(record, earlier, count)
    stored = after_calls(record, earlier)
    if is_part(record, call) and not holds_all(stored.readings, kept(call.rows)) {
      at_start = after_calls(record, earlier.first_items(max(call.saved_before, 0)))
      news_adds_a_reading(stored, call.rows, at_start.readings.size)
    }
  }
}

proof fn news_adds_a_reading(stored: Stored, rows: [Reading?], stored_before: Int) {
  require not holds_all(stored.readings, kept(rows)), stored.ordered_from >= 0

  spec table = kept(rows)
  spec after = merged(stored, rows, stored_before)
  claim after.readings.size > stored.readings.size and holds_all(after.readings, table)

  (readings, at) = (stored.readings, first_fit(stored.readings, table, 0))
  fit_reaches_the_end(readings, table)
  (shared, run_start) = (readings.size - at, min(stored.ordered_from, at))
  prove readings == readings[..run_start] + readings[run_start..at] + table[..shared]
  prove table == table[..shared] + table[shared..]
  prove holds_all(after.readings, table)
}

proof fn surplus_is_recorded(record: [Reading], stored: [Reading], call: Call, seen: Int) {
  require is_part(record, call), 0 <= seen <= record.size, holds_all(record[..seen], stored)
  claim holds_all(record[..max(seen, call.end)], stored + unknown(kept(call.rows), stored))

  end = max(seen, call.end)
  kept_rows_are_recorded(record, call.rows, call.end)
  prove record[..end] == record[..call.first] + record[call.first..call.end] + record[call.end..end]
}

proof fn call_adds_none_twice(record: [Reading], before: Stored, call: Call, seen: Int) {
  require is_part(record, call), seen <= call.end, keeps_up(record, before, call.first, seen)
  require not holds_all(before.readings, kept(call.rows))
  claim holds_all(record[..call.end], merged(before, call.rows, before.readings.size).readings)

  (stored, table) = (before.readings, kept(call.rows))
  at = first_fit(stored, table, 0)
  fit_reaches_the_end(stored, table)
  shared = stored.size - at
  kept_rows_are_recorded(record, call.rows, call.end)
  prove record[..call.end] == record[..seen] + record[seen..call.end]
  prove table == table[..shared] + table[shared..]
  if shared < doubtful(stored, before.last_rows, call.rows) {
    surplus_is_recorded(record, stored, call, seen)
  } else if before.ordered_from == stored.size {
    // That comes to comparing the table with all of the stored readings.
    surplus_is_recorded(record, stored, call, seen)
    prove stored == stored[..at] + table[..shared]
    added = unknown(table[shared..], stored[..at])
    prove holds_all(unknown(table, stored), added)
  } else if seen <= call.first {
    prove record[seen..call.end] == record[seen..call.first] + record[call.first..call.end]
  } else {
    // The rows that were seen before are all in the part that lines up.
    held = seen - call.first
    seen_rows_are_shared(record, before, call, seen)
    prove call.rows == call.rows[..held] + call.rows[held..]
    (old_part, new_part) = (kept(call.rows[..held]), kept(call.rows[held..]))
    prove table == old_part + new_part

    // So the rest of it has never been seen.
    kept_rows_are_recorded(record, call.rows[held..], call.end)
    prove new_part == table[old_part.size..shared] + table[shared..]
  }
}

proof fn seen_rows_are_shared(record: [Reading], before: Stored, call: Call, seen: Int) {
  require is_part(record, call), call.first < seen <= call.end
  require keeps_up(record, before, call.first, seen), before.ordered_from != before.readings.size

  spec stored = before.readings
  spec held = seen - call.first
  claim kept(call.rows[..held]).size <= max(
    stored.size - first_fit(stored, kept(call.rows), 0),
    doubtful(stored, before.last_rows, call.rows),
  )

  if before.last_rows.is_empty() and not call.rows.has(none) {
    // The table lines up in its true place, if not before.
    kept_rows_are_recorded(record, call.rows, call.end)
    prove lines_up(stored, stored.size - held, kept(call.rows))
  } else {
    // The previous table's true end is among the places where it could have ended.
    previous = skips.previous_rows(stored, before.last_rows)
    prove skips.fits_before(previous, call.rows, held)
  }
}

// ## Calls that are saved in any order

// **If no two of a meter's rows are equal, none is stored twice,** whichever parts of its record
// arrive, in whatever order, and whichever rows are skipped.
pub proof fn distinct_rows_are_stored_once(record: [Reading], calls: [Call]) {
  require has_no_twins(record)
  claim has_no_twins(after_calls(record, calls).readings)

  calls_keep_a_run(record, calls)
}

spec fn has_no_twins(readings: [Reading]) -> Bool {
  every reading: Reading { copies(readings, reading) <= 1 }
}

spec fn place(record: [Reading], reading: Reading) -> Int { record.find(reading) else -1 }

// Whether these readings are in the order that they were recorded.
spec fn is_run(record: [Reading], readings: [Reading]) -> Bool {
  every later in 0..readings.size {
    every earlier in 0..later {
      place(record, readings[earlier]) < place(record, readings[later])
    }
  }
}

proof fn calls_keep_a_run(record: [Reading], calls: [Call]) {
  require has_no_twins(record)

  spec after = after_calls(record, calls)
  claim has_no_twins(after.readings) and is_run(record, after.readings[after.ordered_from..])

  if calls.last() is some(call) {
    earlier = calls[..calls.size - 1]
    calls_keep_a_run(record, earlier)
    before = after_calls(record, earlier)
    if is_part(record, call) and not holds_all(before.readings, kept(call.rows)) {
      kept_rows_are_recorded(record, call.rows, call.end)
      kept_rows_are_a_run(record, call.rows, call.end)
      at_start = after_calls(record, earlier.first_items(max(call.saved_before, 0)))
      call_keeps_a_run(record, before, call.rows, at_start.readings.size)
    }
  }
}

proof fn call_keeps_a_run(record: [Reading], before: Stored, rows: [Reading?], stored_before: Int) {
  require 0 <= before.ordered_from <= before.readings.size
  require has_no_twins(before.readings), is_run(record, before.readings[before.ordered_from..])
  require has_no_twins(kept(rows)), is_run(record, kept(rows))
  require not holds_all(before.readings, kept(rows))

  spec after = merged(before, rows, stored_before)
  claim has_no_twins(after.readings)
  claim is_run(record, after.readings[after.ordered_from..])

  (stored, table) = (before.readings, kept(rows))
  at = first_fit(stored, table, 0)
  fit_reaches_the_end(stored, table)
  shared = stored.size - at
  run_start = if shared == 0 { at } else { min(before.ordered_from, at) }
  (run, rest) = (stored[run_start..], table[shared..])

  // The run ends with the last row that lines up, and the rest of the table was recorded after it.
  prove every one in run {
    every other in rest { place(record, one) < place(record, other) }
  }

  prove is_run(record, run + rest)
  prove every reading: Reading { copies(run, reading) == 0 or copies(rest, reading) == 0 }
  prove stored == stored[..run_start] + run
  prove table == table[..shared] + rest
}

// ## The everyday call

// **Just the new rows are added, in order, twins and all.** `record` is the readings since the
// stored readings' last break, and `older` is what was stored before that. No other call stores any
// readings during this one.
pub proof fn new_rows_follow_on(
  older: [Reading],
  record: [Reading],
  seen: Int,
  last_rows: [Reading?],
  call: Call,
  anchor: Int,
) {
  require 0 <= call.first <= anchor < seen <= call.end <= record.size
  require kept(call.rows) == record[call.first..call.end]

  // No skipped row leaves any new one in doubt. That always holds if none is skipped.
  require doubtful(older + record[..seen], last_rows, call.rows) <= seen - call.first

  // The table has something new, and also a stored row that's unlike any other, to fix its place.
  require not holds_all(older + record[..seen], record[call.first..call.end])
  require copies(older + record, record[anchor]) == 1

  // A twin of an older reading would be taken for a repeat.
  require every row in record[seen..call.end] { not older.has(row) }

  spec before = Stored { readings: older + record[..seen], ordered_from: older.size, last_rows }
  spec after = merged(before, call.rows, older.size + seen)
  claim after.readings == older + record[..call.end] and after.ordered_from == older.size

  (stored, table) = (older + record[..seen], record[call.first..call.end])
  at = first_fit(stored, table, 0)
  prove lines_up(stored, older.size + call.first, table)

  // If the table lined up any earlier, the anchor would have a twin.
  equal_rows_are_twins(older + record, at + anchor - call.first, older.size + anchor)
  prove at == older.size + call.first
  strangers_are_kept(record[seen..call.end], older)
}

// ## Lemmas

// A table that has something new can't fit inside the stored readings.
proof fn fit_reaches_the_end(stored: [Reading], table: [Reading]) {
  require not holds_all(stored, table)

  spec at = first_fit(stored, table, 0)
  claim stored.size - at < table.size and stored[at..] == table[..stored.size - at]
}

proof fn equal_rows_are_twins(record: [Reading], one: Int, other: Int) {
  require 0 <= one < record.size, 0 <= other < record.size, record[one] == record[other]
  claim one == other or copies(record, record[one]) >= 2
}

proof fn strangers_are_kept(rows: [Reading], known: [Reading]) {
  require every row in rows { not known.has(row) }
  claim unknown(rows, known) == rows

  if rows.size > 0 { strangers_are_kept(rows[..rows.size - 1], known) }
}

proof fn kept_rows_are_recorded(record: [Reading], rows: [Reading?], end: Int) {
  require ends_at(record, rows, end)
  claim holds_all(record[end - rows.size..end], kept(rows))
  claim if not rows.has(none) { kept(rows) == record[end - rows.size..end] }

  if rows.size > 0 {
    kept_rows_are_recorded(record, rows[..rows.size - 1], end - 1)
  }
}

proof fn kept_rows_are_a_run(record: [Reading], rows: [Reading?], end: Int) {
  require has_no_twins(record), ends_at(record, rows, end)
  claim is_run(record, kept(rows)) and every reading in kept(rows) { place(record, reading) < end }

  if rows.size > 0 {
    kept_rows_are_a_run(record, rows[..rows.size - 1], end - 1)
    equal_rows_are_twins(record, place(record, record[end - 1]), end - 1)
  }
}

// What merging comes to over a series of calls, measured against what the meter really recorded.
// The server never sees that record, but only the part of it that the meter holds at each call.
part of merge

// At this call, the meter's table was `record[first..end]`, and it arrived as `rows`, in which any
// of them may be skipped. Calls are listed in the order that they're saved, and the first
// `saved_before` of them had been saved when this one began. `mending` is used if it's allowed.
pub spec data Call {
  first: Int,
  end: Int,
  rows: List<Reading?>,
  saved_before: Int,
  mending: Mending?,
}

spec fn is_part(record: [Reading], call: Call) -> Bool {
  call.first == call.end - call.rows.size and ends_at(record, call.rows, call.end)
}

// Whether these are the record's rows just before `end`, apart from those that are skipped.
spec fn ends_at(record: [Reading], rows: [Reading?], end: Int) -> Bool {
  rows.size <= end <= record.size
    and every at, row in rows { row is none or row == record[end - rows.size + at] }
}

// What's stored once these calls have been saved, one after another.
spec fn after_calls(record: [Reading], calls: [Call]) -> Stored {
  claim 0 <= result.ordered_from <= result.readings.size

  call = calls.last()
    else return Stored { readings: [], ordered_from: 0, last_rows: [], last_size: 0 }
  earlier = calls[..calls.size - 1]
  before = after_calls(record, earlier)
  if not is_part(record, call) { return before }
  at_start = after_calls(record, earlier.first_items(max(call.saved_before, 0))).readings.size
  merged(before, call.rows, at_start, mending_of(before, call, at_start))
}

spec fn mending_of(before: Stored, call: Call, stored_before: Int) -> Mending? {
  if allows(before, call.rows, stored_before, call.mending) { call.mending } else { none }
}

// How many readings were stored when a call began.
spec fn stored_at_start(record: [Reading], earlier: [Call], call: Call) -> Int {
  after_calls(record, earlier.first_items(max(call.saved_before, 0))).readings.size
}

// Whether any readings were stored between the start of a call and its save.
spec fn is_overtaken(record: [Reading], earlier: [Call], call: Call) -> Bool {
  stored_at_start(record, earlier, call) != after_calls(record, earlier).readings.size
}

spec fn has_news(record: [Reading], earlier: [Call], call: Call) -> Bool {
  before = after_calls(record, earlier)
  mending = mending_of(before, call, stored_at_start(record, earlier, call))
  is_part(record, call) and not holds_all(before.readings, taken_readings(call.rows, mending))
}

// Where the last table that had something new ended.
spec fn ended_after(record: [Reading], calls: [Call]) -> Int {
  call = calls.last() else return 0
  earlier = calls[..calls.size - 1]
  if has_news(record, earlier, call) { call.end } else { ended_after(record, earlier) }
}

// Whether what's kept of the previous table is the record's rows just before `end`.
spec fn remembers(record: [Reading], stored: Stored, end: Int) -> Bool {
  (size, last_size) = (stored.readings.size, stored.last_size)
  0 <= last_size <= end <= record.size
    and if stored.last_rows.is_empty() {
      last_size <= size and stored.readings[size - last_size..] == record[end - last_size..end]
    } else {
      ends_at(record, stored.last_rows, end)
    }
}

proof fn calls_are_remembered(record: [Reading], calls: [Call]) {
  claim remembers(record, after_calls(record, calls), ended_after(record, calls))

  if calls.last() is some(call) {
    earlier = calls[..calls.size - 1]
    calls_are_remembered(record, earlier)
    if has_news(record, earlier, call) {
      (before, at_start) = (after_calls(record, earlier), stored_at_start(record, earlier, call))
      call_is_remembered(record, before, call, at_start, mending_of(before, call, at_start))
    }
  }
}

proof fn call_is_remembered(
  record: [Reading],
  before: Stored,
  call: Call,
  stored_before: Int,
  mending: Mending?,
) {
  require is_part(record, call), allows(before, call.rows, stored_before, mending)
  require not holds_all(before.readings, taken_readings(call.rows, mending))
  claim remembers(record, merged(before, call.rows, stored_before, mending), call.end)

  fit_reaches_the_end(before.readings, taken_readings(call.rows, mending))
  usable_rows_are_recorded(record, call.rows, call.end)
}

proof fn previous_rows_are_recorded(
  record: [Reading],
  stored: Stored,
  end: Int,
  is_overtaken: Bool,
) {
  require remembers(record, stored, end)
  claim ends_at(record, rows_to_mend_from(stored, is_overtaken), end)
}

// ## A meter that adds rows at the end, and drops them from the start

// **No reading is stored more often than the meter recorded it,** however its clock was set,
// however alike its rows are, however long it was out of touch, however its calls overlap, and
// whichever rows are skipped at each.
pub proof fn none_is_billed_twice(record: [Reading], calls: [Call]) {
  require are_possible(record, calls)
  claim holds_all(record, after_calls(record, calls).readings)

  calls_keep_up(record, calls, Call {
    first: record.size,
    end: record.size,
    rows: [],
    saved_before: 0,
    mending: none,
  })
}

// Neither end of the meter's table ever moves back. So a call's table is at least as new as those
// that were saved before it began, but it may be older than one that was saved since.
spec fn are_possible(record: [Reading], calls: [Call]) -> Bool {
  every index, call in calls {
    is_part(record, call)
      and 0 <= call.saved_before <= index
      and is_newest(call, calls[..call.saved_before])
  }
}

spec fn is_newest(call: Call, others: [Call]) -> Bool {
  every other in others { other.first <= call.first and other.end <= call.end }
}

// Where the newest table that had something new ended.
spec fn seen_after(record: [Reading], calls: [Call]) -> Int {
  call = calls.last() else return 0
  earlier = calls[..calls.size - 1]
  seen = seen_after(record, earlier)
  if not has_news(record, earlier, call) { return seen }
  if is_overtaken(record, earlier, call) { max(seen, call.end) } else { call.end }
}

// All that's stored is from the record's first `seen` rows. And unless the next table is to be
// compared with all of it, it ends with those of them that the meter hasn't dropped, or else
// `last_rows` shows how they end.
spec fn keeps_up(record: [Reading], stored: Stored, dropped: Int, seen: Int) -> Bool {
  (size, held) = (stored.readings.size, seen - dropped)
  0 <= dropped
    and 0 <= seen <= record.size
    and holds_all(record[..seen], stored.readings)
    and (stored.ordered_from == size
      or held <= 0
      or if stored.last_rows.is_empty() {
        held <= size and stored.readings[size - held..] == record[dropped..seen]
      } else {
        ends_at(record, stored.last_rows, seen) and stored.last_rows.size >= min(held, max_compared)
      })
}

// The previous table ended within those rows. Unless it may not have been the newest, it ended with
// them, and had all of them that the meter hasn't dropped.
spec fn ended_within(stored: Stored, dropped: Int, seen: Int, ended: Int) -> Bool {
  ended <= seen
    and (stored.last_size == 0 or (ended == seen and seen - dropped <= stored.last_size))
    and (stored.last_size > 0 or stored.ordered_from == stored.readings.size)
}

// `next` is any call that begins once these have been saved.
proof fn calls_keep_up(record: [Reading], calls: [Call], next: Call) {
  require are_possible(record, calls), is_part(record, next), is_newest(next, calls)
  decreases calls.size

  spec after = after_calls(record, calls)
  claim seen_after(record, calls) <= next.end
  claim keeps_up(record, after, next.first, seen_after(record, calls))
  claim ended_within(after, next.first, seen_after(record, calls), ended_after(record, calls))

  if calls.last() is some(call) {
    earlier = calls[..calls.size - 1]
    calls_keep_up(record, earlier, next)
    if has_news(record, earlier, call) {
      (before, at_start) = (after_calls(record, earlier), stored_at_start(record, earlier, call))
      (seen, ended) = (seen_after(record, earlier), ended_after(record, earlier))
      mending = mending_of(before, call, at_start)
      calls_are_remembered(record, earlier)
      if is_overtaken(record, earlier, call) {
        surplus_is_recorded(record, before, call, at_start, mending, seen, ended)
      } else {
        // It's as if the calls that were saved during this one had never been made.
        only_news_counts(record, earlier, call.saved_before)
        calls_keep_up(record, earlier[..call.saved_before], call)
        call_adds_none_twice(record, before, call, mending, seen, ended)
      }
    }
  }
}

// Calls that add no reading change nothing else either.
proof fn only_news_counts(record: [Reading], calls: [Call], count: Int) {
  require 0 <= count <= calls.size

  spec before = after_calls(record, calls[..count])
  spec after = after_calls(record, calls)
  claim before.readings.size <= after.readings.size
  claim if before.readings.size == after.readings.size {
    before == after
      and seen_after(record, calls[..count]) == seen_after(record, calls)
      and ended_after(record, calls[..count]) == ended_after(record, calls)
  }

  if count < calls.size {
    (earlier, call) = (calls[..calls.size - 1], calls[calls.size - 1])
    only_news_counts(record, earlier, count)
    if has_news(record, earlier, call) {
      (stored, at_start) = (after_calls(record, earlier), stored_at_start(record, earlier, call))
      news_adds_a_reading(stored, call.rows, at_start, mending_of(stored, call, at_start))
    }
  }
}

proof fn news_adds_a_reading(
  stored: Stored,
  rows: [Reading?],
  stored_before: Int,
  mending: Mending?,
) {
  spec table = taken_readings(rows, mending)

  require not holds_all(stored.readings, table), stored.ordered_from >= 0

  spec after = merged(stored, rows, stored_before, mending)
  claim after.readings.size > stored.readings.size and holds_all(after.readings, table)

  (readings, at) = (stored.readings, first_fit(stored.readings, table, 0))
  fit_reaches_the_end(readings, table)
  (shared, run_start) = (readings.size - at, min(stored.ordered_from, at))
  prove readings == readings[..run_start] + readings[run_start..at] + table[..shared]
  prove table == table[..shared] + table[shared..]
  prove holds_all(after.readings, table)
}

// Comparing a table with all of the stored readings adds none twice, even if it's been mended.
proof fn surplus_is_recorded(
  record: [Reading],
  before: Stored,
  call: Call,
  stored_before: Int,
  mending: Mending?,
  seen: Int,
  ended: Int,
) {
  require is_part(record, call), allows(before, call.rows, stored_before, mending)
  require remembers(record, before, ended), ended <= seen <= record.size
  require holds_all(record[..seen], before.readings)

  spec is_overtaken = stored_before != before.readings.size

  require is_overtaken or (seen <= call.end and ended_within(before, call.first, seen, ended))

  spec table = taken_readings(call.rows, mending)
  spec end = max(seen, call.end)
  claim holds_all(record[..end], before.readings + unknown(table, before.readings))

  if mending is some(first) {
    if is_newer(before, is_overtaken) {
      newer_table_is_recorded(record, before, call, first, seen)
    } else {
      any_table_is_recorded(record, before, call, first, is_overtaken, ended)
      parts_are_held(record, 0, max(ended, call.end), end)
    }
  } else {
    usable_rows_are_recorded(record, call.rows, call.end)
    parts_are_held(record, call.first, call.end, end)
  }
}

// What a newer table's first rows are taken for was all recorded before its other rows.
proof fn newer_table_is_recorded(
  record: [Reading],
  before: Stored,
  call: Call,
  mending: Mending,
  seen: Int,
) {
  require is_part(record, call), is_safe(mending, before, call.rows, false), before.last_size > 0
  require remembers(record, before, seen), seen <= call.end, seen - call.first <= before.last_size
  require holds_all(record[..seen], before.readings)

  spec count = mending.rows.size
  claim seen <= call.first + count <= call.end
  claim holds_all(record[..call.end], taken_readings(call.rows, mending))

  true_end_fits(record, rows_to_mend_from(before, false), seen, call.rows, call.end)
  rest_is_recorded(record, call, count, mending.readings, before.readings)
}

// If it may be the older, then either that's so of it too, or it has none of the previous rows.
proof fn any_table_is_recorded(
  record: [Reading],
  before: Stored,
  call: Call,
  mending: Mending,
  is_overtaken: Bool,
  ended: Int,
) {
  require is_part(record, call), is_safe(mending, before, call.rows, is_overtaken)
  require not is_newer(before, is_overtaken), remembers(record, before, ended)
  claim holds_all(record[..max(ended, call.end)], taken_readings(call.rows, mending))

  (previous, count) = (rows_to_mend_from(before, is_overtaken), mending.rows.size)
  usable_rows_are_recorded(record, previous, ended)
  began = ended - previous.size
  if ended <= call.end {
    true_end_fits(record, previous, ended, call.rows, call.end)
    rest_is_recorded(record, call, count, mending.readings, usable_in(previous))
  } else {
    true_end_fits(record, call.rows, call.end, previous, ended)

    // It doesn't end inside the previous table, so it ends before that begins.
    prove call.end <= began
    usable_rows_are_recorded(record, call.rows, call.end)
    parts_are_held(record, call.first, call.end, began)
    prove record[..ended] == record[..began] + record[began..ended]
  }
}

proof fn rest_is_recorded(
  record: [Reading],
  call: Call,
  count: Int,
  readings: [Reading],
  known: [Reading],
) {
  require is_part(record, call), 0 <= count <= call.rows.size
  require holds_all(record[..call.first + count], known)
  require is_within(readings, known, usable_in(call.rows[..count]))
  claim holds_all(record[..call.end], readings + usable_in(call.rows[count..]))

  middle = call.first + count
  usable_rows_are_recorded(record, call.rows[..count], middle)
  usable_rows_are_recorded(record, call.rows[count..], call.end)
}

proof fn call_adds_none_twice(
  record: [Reading],
  before: Stored,
  call: Call,
  mending: Mending?,
  seen: Int,
  ended: Int,
) {
  require is_part(record, call), seen <= call.end, keeps_up(record, before, call.first, seen)
  require remembers(record, before, ended), ended_within(before, call.first, seen, ended)

  spec stored = before.readings
  spec table = taken_readings(call.rows, mending)

  require allows(before, call.rows, stored.size, mending), not holds_all(stored, table)

  claim holds_all(record[..call.end], merged(before, call.rows, stored.size, mending).readings)

  at = first_fit(stored, table, 0)
  fit_reaches_the_end(stored, table)
  shared = stored.size - at
  usable_rows_are_recorded(record, call.rows, call.end)
  prove record[..call.end] == record[..seen] + record[seen..call.end]
  prove table == table[..shared] + table[shared..]
  if shared < in_doubt(before, call.rows, mending) {
    surplus_is_recorded(record, before, call, stored.size, mending, seen, ended)
  } else if before.ordered_from == stored.size {
    // That comes to comparing the table with all of the stored readings.
    surplus_is_recorded(record, before, call, stored.size, mending, seen, ended)
    prove stored == stored[..at] + table[..shared]
    added = unknown(table[shared..], stored[..at])
    prove holds_all(unknown(table, stored), added)
  } else if mending is some(first) {
    // The rows that were seen before are all among those that were mended.
    newer_table_is_recorded(record, before, call, first, seen)
    (middle, new_part) = (call.first + first.rows.size, usable_in(call.rows[first.rows.size..]))
    usable_rows_are_recorded(record, call.rows[first.rows.size..], call.end)
    prove record[seen..call.end] == record[seen..middle] + record[middle..call.end]
    prove new_part == table[first.readings.size..shared] + table[shared..]
    prove holds_all(record[seen..call.end], table[shared..])
  } else if seen <= call.first {
    prove record[seen..call.end] == record[seen..call.first] + record[call.first..call.end]
  } else {
    // The rows that were seen before are all in the part that lines up.
    held = seen - call.first
    seen_rows_are_shared(record, before, call, seen)
    (old_part, new_part) = (usable_in(call.rows[..held]), usable_in(call.rows[held..]))
    prove table == old_part + new_part

    // So the rest of it has never been seen.
    usable_rows_are_recorded(record, call.rows[held..], call.end)
    prove new_part == table[old_part.size..shared] + table[shared..]
  }
}

proof fn seen_rows_are_shared(record: [Reading], before: Stored, call: Call, seen: Int) {
  require is_part(record, call), call.first < seen <= call.end
  require keeps_up(record, before, call.first, seen), before.ordered_from != before.readings.size

  spec stored = before.readings
  spec held = seen - call.first
  claim usable_in(call.rows[..held]).size
    <= max(stored.size - first_fit(stored, usable_in(call.rows), 0), doubtful(before, call.rows))

  if before.last_rows.is_empty() and not call.rows.has(none) {
    // The table lines up in its true place, if not before.
    prove lines_up(stored, stored.size - held, usable_in(call.rows))
  } else {
    // The previous table's true end is among the places where it could have ended.
    previous = previous_rows(before, max_compared)
    prove skips.fits_before(previous, call.rows, held)
  }
}

// ## Calls that are saved in any order

// **If no two of a meter's rows are equal, none is stored twice,** whichever parts of its record
// arrive, in whatever order, and whichever rows are skipped.
pub proof fn distinct_rows_are_stored_once(record: [Reading], calls: [Call]) {
  require has_no_twins(record)
  claim has_no_twins(after_calls(record, calls).readings)

  calls_keep_a_run(record, calls)
}

spec fn has_no_twins(readings: [Reading]) -> Bool {
  every reading: Reading { copies(readings, reading) <= 1 }
}

spec fn place(record: [Reading], reading: Reading) -> Int { record.find(reading) else -1 }

// Whether these readings are in the order that they were recorded.
spec fn is_run(record: [Reading], readings: [Reading]) -> Bool {
  every later in 0..readings.size {
    every earlier in 0..later {
      place(record, readings[earlier]) < place(record, readings[later])
    }
  }
}

// Whether no reading is stored twice, and the run is in order and was recorded before `end`.
spec fn has_a_run(record: [Reading], stored: Stored, end: Int) -> Bool {
  0 <= stored.ordered_from <= stored.readings.size
    and has_no_twins(stored.readings)
    and is_run_before(record, stored.readings[stored.ordered_from..], end)
}

spec fn is_run_before(record: [Reading], readings: [Reading], end: Int) -> Bool {
  is_run(record, readings) and every reading in readings { place(record, reading) < end }
}

proof fn calls_keep_a_run(record: [Reading], calls: [Call]) {
  require has_no_twins(record)
  claim has_a_run(record, after_calls(record, calls), ended_after(record, calls))

  if calls.last() is some(call) {
    earlier = calls[..calls.size - 1]
    calls_keep_a_run(record, earlier)
    if has_news(record, earlier, call) {
      (before, at_start) = (after_calls(record, earlier), stored_at_start(record, earlier, call))
      mending = mending_of(before, call, at_start)
      if mending is some(first) {
        calls_are_remembered(record, earlier)
        ended = ended_after(record, earlier)
        mended_table_is_a_run(
          record,
          before,
          call,
          first,
          is_overtaken(record, earlier, call),
          ended,
        )
      } else {
        usable_rows_are_a_run(record, call.rows, call.end)
      }

      call_keeps_a_run(record, before, call, at_start, mending, ended_after(record, earlier))
    }
  }
}

// With no twins, a usable row that both tables have shows where the previous one really ended.
proof fn mended_table_is_a_run(
  record: [Reading],
  before: Stored,
  call: Call,
  mending: Mending,
  is_overtaken: Bool,
  ended: Int,
) {
  require has_no_twins(record),
    is_part(record, call),
    is_safe(mending, before, call.rows, is_overtaken)
  require remembers(record, before, ended), has_a_run(record, before, ended)
  claim is_run_before(record, taken_readings(call.rows, mending), call.end)

  (previous, count) = (rows_to_mend_from(before, is_overtaken), mending.rows.size)
  previous_rows_are_recorded(record, before, ended, is_overtaken)
  prove every at in 0..count {
    if call.rows[at] is not none and call.rows[at] == earlier_row(previous, count, at) {
      call.first + count == ended
    }
  }

  usable_rows_are_a_run(record, mending.rows, ended)
  usable_rows_are_a_run(record, call.rows[count..], call.end)
}

proof fn call_keeps_a_run(
  record: [Reading],
  before: Stored,
  call: Call,
  stored_before: Int,
  mending: Mending?,
  ended: Int,
) {
  spec table = taken_readings(call.rows, mending)

  require has_a_run(record, before, ended), is_run_before(record, table, call.end)
  require not holds_all(before.readings, table)

  claim has_a_run(record, merged(before, call.rows, stored_before, mending), call.end)

  stored = before.readings
  runs_have_no_twins(record, table)
  at = first_fit(stored, table, 0)
  fit_reaches_the_end(stored, table)
  shared = stored.size - at
  run_start = if shared == 0 { at } else { min(before.ordered_from, at) }
  (run, rest) = (stored[run_start..], table[shared..])

  // The run ends with the last row that lines up, and the rest of the table was recorded after it.
  prove every one in run {
    every other in rest { place(record, one) < place(record, other) }
  }

  prove is_run_before(record, run + rest, call.end)
  prove every reading: Reading { copies(run, reading) == 0 or copies(rest, reading) == 0 }
}

// ## The everyday call

// **Just the new rows are added, in order, twins and all.** `record` is the readings since the
// stored readings' last break, and `older` is what was stored before that. No other call stores any
// readings during this one.
pub proof fn new_rows_follow_on(
  before: Stored,
  older: [Reading],
  record: [Reading],
  seen: Int,
  call: Call,
  anchor: Int,
) {
  require 0 <= call.first <= anchor < seen <= call.end <= record.size
  require before.readings == older + record[..seen], before.ordered_from == older.size

  // The table has those readings, as usable rows or as stored ones that were put back.
  require taken_readings(call.rows, call.mending) == record[call.first..call.end]

  // No skipped row leaves any new one in doubt.
  require in_doubt(before, call.rows, call.mending) <= seen - call.first

  // The table has something new, and also a stored row that's unlike any other, to fix its place.
  require not holds_all(older + record[..seen], record[call.first..call.end])
  require copies(older + record, record[anchor]) == 1

  // A twin of an older reading would be taken for a repeat.
  require every row in record[seen..call.end] { not older.has(row) }

  spec after = merged(before, call.rows, older.size + seen, call.mending)
  claim after.readings == older + record[..call.end] and after.ordered_from == older.size

  (stored, table) = (older + record[..seen], record[call.first..call.end])
  at = first_fit(stored, table, 0)
  prove lines_up(stored, older.size + call.first, table)

  equal_rows_are_twins(older + record, at + anchor - call.first, older.size + anchor)

  // If the table lined up any earlier, the anchor would have a twin.
  prove at == older.size + call.first
  strangers_are_kept(record[seen..call.end], older)
}

// ## Lemmas

// A table that has something new can't fit inside the stored readings.
proof fn fit_reaches_the_end(stored: [Reading], table: [Reading]) {
  require not holds_all(stored, table)

  spec at = first_fit(stored, table, 0)
  claim stored.size - at < table.size and stored[at..] == table[..stored.size - at]
}

proof fn parts_are_held(record: [Reading], from: Int, to: Int, end: Int) {
  require 0 <= from <= to <= end <= record.size
  claim holds_all(record[..end], record[from..to])
}

// Where one table really ends inside another, it fits.
proof fn true_end_fits(
  record: [Reading],
  previous: [Reading?],
  ended: Int,
  rows: [Reading?],
  end: Int,
) {
  require ends_at(record, previous, ended), ends_at(record, rows, end), ended <= end
  claim ended <= end - rows.size or skips.fits_before(previous, rows, rows.size - (end - ended))
}

proof fn runs_have_no_twins(record: [Reading], readings: [Reading]) {
  require is_run(record, readings)
  claim has_no_twins(readings)

  if readings.size > 0 { runs_have_no_twins(record, readings[..readings.size - 1]) }
}

proof fn equal_rows_are_twins(record: [Reading], one: Int, other: Int) {
  require 0 <= one < record.size, 0 <= other < record.size, record[one] == record[other]
  claim one == other or copies(record, record[one]) >= 2
}

proof fn strangers_are_kept(rows: [Reading], known: [Reading]) {
  require every row in rows { not known.has(row) }
  claim unknown(rows, known) == rows

  if rows.size > 0 { strangers_are_kept(rows[..rows.size - 1], known) }
}

proof fn usable_rows_are_recorded(record: [Reading], rows: [Reading?], end: Int) {
  require ends_at(record, rows, end)
  claim holds_all(record[end - rows.size..end], usable_in(rows))
  claim if not rows.has(none) { usable_in(rows) == record[end - rows.size..end] }

  if rows.size > 0 {
    usable_rows_are_recorded(record, rows[..rows.size - 1], end - 1)
  }
}

proof fn usable_rows_are_a_run(record: [Reading], rows: [Reading?], end: Int) {
  require has_no_twins(record), ends_at(record, rows, end)
  claim is_run(record, usable_in(rows))
  claim every reading in usable_in(rows) { end - rows.size <= place(record, reading) < end }

  if rows.size > 0 {
    usable_rows_are_a_run(record, rows[..rows.size - 1], end - 1)
    equal_rows_are_twins(record, place(record, record[end - 1]), end - 1)
  }
}

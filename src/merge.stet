// Decides which rows of a meter's table are new.
//
// Rows have no numbers, and after a clock is set back, a new row can equal an old one. So equal
// rows are counted: a table with two of them has one more than a store with one. That alone would
// lose a new row whose twin the meter has since dropped to make room. So if a table has something
// new, and lines up with the end of the stored readings, its remaining rows aren't compared with
// those that are known to have been recorded earlier. That's only known of readings that were
// stored before the table was asked for. If a meter's calls overlap, the later save may have the
// older table. And where rows were skipped, it's only known if the previous table can't have
// reached any further into this one (skips.stet).
must only panic explicitly

part merge_series

import ./alignment { first_fit, lines_up }
import ./readings { Reading, usable }
import ./skips { doubtful, kept, remembered }

// The stored readings from `ordered_from` on are known to be in the order that they were recorded,
// with none left out but skipped rows. `last_rows` is how the last table that added any readings
// ended, if it had a skipped row.
pub data Additions { readings: List<Reading>, ordered_from: Size, last_rows: List<Reading?> }

pub spec fn copies(readings: [Reading], reading: Reading) -> Int {
  readings.count(each_one => each_one == reading)
}

// Whether every row is stored, as many times as the table has it.
spec fn holds_all(stored: [Reading], table: [Reading]) -> Bool {
  every reading: Reading { copies(stored, reading) >= copies(table, reading) }
}

// The rows, in their order, without the earliest one for each equal reading in `known`.
spec fn unknown(rows: [Reading], known: [Reading]) -> [Reading] {
  claim result.size <= rows.size
  claim if result.size == rows.size { result == rows }
  claim every reading: Reading {
    copies(result, reading) == max(copies(rows, reading) - copies(known, reading), 0)
  }

  last = rows.last() else return []
  earlier = rows[..rows.size - 1]
  unknown(earlier, known) + if copies(earlier, last) >= copies(known, last) { [last] } else { [] }
}

pub spec data Stored { readings: List<Reading>, ordered_from: Int, last_rows: List<Reading?> }

// What's stored after a table is merged. `stored_before` is how many readings were stored when its
// call began.
pub spec fn merged(before: Stored, rows: [Reading?], stored_before: Int) -> Stored {
  (stored, table, last_rows) = (before.readings, kept(rows), remembered(rows))
  if holds_all(stored, table) { return before }
  at = first_fit(stored, table, 0)
  shared = min(stored.size - at, table.size)
  if stored_before != stored.size or shared < doubtful(stored, before.last_rows, rows) {
    readings = stored + unknown(table, stored)
    return Stored { readings, ordered_from: readings.size, last_rows }
  }

  rest = table[shared..]
  run_start = if at == stored.size { at } else { max(min(before.ordered_from, at), 0) }
  added = unknown(rest, stored[..run_start])
  Stored {
    readings: stored + added,
    ordered_from: if added.size == rest.size { run_start } else { stored.size + added.size },
    last_rows,
  }
}

pub fn additions(
  stored: [Reading],
  ordered_from: Size,
  last_rows: [Reading?],
  rows: [Reading?],
  stored_before: Size,
) -> Additions {
  // This says exactly which rows are added, and in what order. merge_series.stet has what that
  // means for a meter's calls.
  spec before = Stored { readings: stored, ordered_from, last_rows }
  spec after = merged(before, rows, stored_before)
  claim stored + result.readings == after.readings
  claim result.ordered_from == after.ordered_from and result.last_rows == after.last_rows

  // **Nothing is lost.**
  claim holds_all(stored + result.readings, kept(rows))

  // **Nothing is invented,** and a skipped row adds nothing.
  claim holds_all(kept(rows), result.readings)

  // **Nothing is counted twice.** Readings that are all stored add nothing, in whatever order.
  claim if holds_all(stored, kept(rows)) { result.readings.is_empty() }

  // If a table lines up with the stored readings, only the rows that reach past them can be added.
  claim every at in 0..=stored.size {
    if lines_up(stored, at, kept(rows)) {
      holds_all(kept(rows)[min(stored.size - at, kept(rows).size)..], result.readings)
    }
  } by {
    if lines_up(stored, at, kept(rows)) {
      only_the_rest_is_added(before, rows, stored_before, at)
      prove result.readings == after.readings[stored.size..]
    }
  }

  // If it doesn't, a row is only added if the table has it more often than the store does.
  claim if every at in 0..stored.size { not lines_up(stored, at, kept(rows)) } {
    every reading: Reading {
      copies(result.readings, reading)
        == max(copies(kept(rows), reading) - copies(stored, reading), 0)
    }
  }

  table = usable(rows)
  surplus = without(table, stored)
  if surplus.is_empty() { return Additions { readings: [], ordered_from, last_rows } }
  prove copies(surplus, surplus[0]) > 0

  // If another call has stored readings in the meantime, we can't tell which table is the newer.
  // And skipped rows may leave it open where the new rows start.
  at = alignment.find(stored, table)
  shared = min(stored.size - at, table.size)
  prove at == first_fit(stored, table, 0)
  proof fit_reaches_the_end(stored, table)
  if stored_before != stored.size or shared < skips.count_doubtful(stored, last_rows, rows) {
    return Additions {
      readings: surplus,
      ordered_from: stored.size + surplus.size,
      last_rows: skips.last_rows_of(rows),
    }
  }

  compared = if shared == 0 { stored.size } else { min(ordered_from, at) }
  readings = if shared == 0 { surplus } else { without(table[shared..], stored[..compared]) }
  prove holds_all(stored + readings, table) by {
    prove stored == stored[..compared] + stored[compared..at] + table[..shared]
    prove table == table[..shared] + table[shared..]
  }

  // If a row was left out, the stored readings no longer end as this table does. The next table
  // could then line up in the wrong place, so it has to be compared with all of them.
  is_whole = shared + readings.size == table.size
  Additions {
    readings,
    ordered_from: if is_whole { compared } else { stored.size + readings.size },
    last_rows: skips.last_rows_of(rows),
  }
}

// **Fetching a table again adds nothing,** whatever else has been stored in between, and even if
// more of its rows have gone bad.
pub proof fn second_fetch_adds_nothing(
  before: Stored,
  rows: [Reading?],
  stored_before: Size,
  later: Stored,
  later_rows: [Reading?],
  later_stored_before: Size,
) {
  require merged(before, rows, stored_before).readings.is_prefix_of(later.readings)
  require before.ordered_from >= 0
  require later_rows.size == rows.size,
    every at, row in later_rows { row is none or row == rows[at] }
  claim merged(later, later_rows, later_stored_before) == later

  bad_rows_add_nothing(rows, later_rows)
  if not holds_all(before.readings, kept(rows)) { news_adds_a_reading(before, rows, stored_before) }
  prove holds_all(later.readings, kept(later_rows))
}

proof fn bad_rows_add_nothing(rows: [Reading?], worse: [Reading?]) {
  require worse.size == rows.size, every at, row in worse { row is none or row == rows[at] }
  claim holds_all(kept(rows), kept(worse))

  if rows.size > 0 {
    bad_rows_add_nothing(rows[..rows.size - 1], worse[..rows.size - 1])
  }
}

proof fn only_the_rest_is_added(before: Stored, rows: [Reading?], stored_before: Int, at: Int) {
  require lines_up(before.readings, at, kept(rows))

  spec stored = before.readings
  spec table = kept(rows)
  spec shared = min(stored.size - at, table.size)
  claim holds_all(table[shared..], merged(before, rows, stored_before).readings[stored.size..])

  surplus_is_past(stored, at, table)
  most_shared = min(stored.size - first_fit(stored, table, 0), table.size)
  prove table[shared..] == table[shared..most_shared] + table[most_shared..]
}

proof fn surplus_is_past(stored: [Reading], at: Int, table: [Reading]) {
  require lines_up(stored, at, table)

  spec shared = min(stored.size - at, table.size)
  claim holds_all(table[shared..], unknown(table, stored))

  prove stored == stored[..at] + table[..shared] + stored[at + shared..]
}

// Leaves out one row for each equal reading in `known`, and keeps the rest in order.
fn without(rows: [Reading], known: [Reading]) -> List<Reading> {
  claim result == unknown(rows, known)

  // Only these rows are counted, since `known` can be many years long.
  var unmatched = Map<Reading, Int>()
  for row in rows { unmatched[row] = 0 }
  for at, reading in known {
    invariant every row: Reading {
      unmatched.get(row) == if rows.has(row) { some(copies(known[..at], row)) } else { none }
    }

    if unmatched.has(reading) { unmatched.increment(reading) }
  }

  var kept = List<Reading>()
  for at, row in rows {
    invariant kept == unknown(rows[..at], known)
    invariant every reading: Reading {
      surplus = copies(rows[..at], reading) - copies(known, reading)
      copies(kept, reading) == max(surplus, 0)
        and unmatched.get(reading) == if rows.has(reading) { some(max(-surplus, 0)) } else { none }
    }

    count = unmatched.get(row) else panic("every row has a count")
    if count > 0 { unmatched[row] = count - 1 } else { kept.push(row) }
  }

  kept
}

// Decides which rows of a meter's table are new.
//
// Rows have no numbers, and after a clock is set back, a new row can equal an old one. So equal
// rows are counted: a table with two of them has one more than a store with one. That alone would
// lose a new row whose twin the meter has since dropped to make room. So if a table has something
// new, and lines up with the end of the stored readings, its remaining rows aren't compared with
// those that are known to have been recorded earlier. That's only known of readings that were
// stored before the table was asked for. If a meter's calls overlap, the later save may have the
// older table.
must only panic explicitly

part merge_series

import ./alignment { first_fit, lines_up }
import ./readings { Reading }

// The stored readings from `ordered_from` on are known to be in the order that they were recorded,
// with none left out.
pub data Additions { readings: List<Reading>, ordered_from: Size }

pub spec fn copies(readings: [Reading], reading: Reading) -> Int {
  readings.count(each_one => each_one == reading)
}

// Whether every row is stored, as many times as the table has it.
spec fn holds_all(stored: [Reading], table: [Reading]) -> Bool {
  every reading: Reading { copies(stored, reading) >= copies(table, reading) }
}

// The rows, in their order, without the earliest one for each equal reading in `known`.
spec fn unknown(rows: [Reading], known: [Reading]) -> [Reading] {
  claim result.size <= rows.size
  claim if result.size == rows.size { result == rows }
  claim every reading: Reading {
    copies(result, reading) == max(copies(rows, reading) - copies(known, reading), 0)
  }

  last = rows.last() else return []
  earlier = rows[..rows.size - 1]
  unknown(earlier, known) + if copies(earlier, last) >= copies(known, last) { [last] } else { [] }
}

pub spec data Stored { readings: List<Reading>, ordered_from: Int }

// What's stored after a table is merged. `stored_before` is how many readings were stored when its
// call began.
pub spec fn merged(
  stored: [Reading],
  ordered_from: Int,
  table: [Reading],
  stored_before: Int,
) -> Stored {
  if holds_all(stored, table) { return Stored { readings: stored, ordered_from } }
  if stored_before != stored.size {
    readings = stored + unknown(table, stored)
    return Stored { readings, ordered_from: readings.size }
  }

  at = first_fit(stored, table, 0)
  rest = table[min(stored.size - at, table.size)..]
  run_start = if at == stored.size { at } else { max(min(ordered_from, at), 0) }
  added = unknown(rest, stored[..run_start])
  Stored {
    readings: stored + added,
    ordered_from: if added.size == rest.size { run_start } else { stored.size + added.size },
  }
}

pub fn additions(
  stored: [Reading],
  ordered_from: Size,
  table: [Reading],
  stored_before: Size,
) -> Additions {
  // This says exactly which rows are added, and in what order. merge_series.stet has what that
  // means for a meter's calls.
  claim stored + result.readings == merged(stored, ordered_from, table, stored_before).readings
  claim result.ordered_from == merged(stored, ordered_from, table, stored_before).ordered_from

  // **Nothing is lost.**
  claim holds_all(stored + result.readings, table)

  // **Nothing is invented.**
  claim holds_all(table, result.readings)

  // **Nothing is counted twice.** Readings that are all stored add nothing, in whatever order.
  claim if holds_all(stored, table) { result.readings.is_empty() }

  // If a table lines up with the stored readings, only the rows that reach past them can be added.
  claim every at in 0..=stored.size {
    if lines_up(stored, at, table) {
      holds_all(table[min(stored.size - at, table.size)..], result.readings)
    }
  } by {
    if stored_before != stored.size and lines_up(stored, at, table) {
      surplus_is_past(stored, at, table)
    }
  }

  // If it doesn't, a row is only added if the table has it more often than the store does.
  claim if every at in 0..stored.size { not lines_up(stored, at, table) } {
    every reading: Reading {
      copies(result.readings, reading) == max(copies(table, reading) - copies(stored, reading), 0)
    }
  }

  surplus = without(table, stored)
  if surplus.is_empty() { return Additions { readings: [], ordered_from } }
  prove copies(surplus, surplus[0]) > 0

  // If another call has stored readings in the meantime, we can't tell which table is the newer.
  if stored_before != stored.size {
    return Additions { readings: surplus, ordered_from: stored.size + surplus.size }
  }

  at = alignment.find(stored, table)
  shared = min(stored.size - at, table.size)
  compared = if shared == 0 { stored.size } else { min(ordered_from, at) }
  readings = if shared == 0 { surplus } else { without(table[shared..], stored[..compared]) }
  prove holds_all(stored + readings, table) by {
    prove stored == stored[..compared] + stored[compared..at] + table[..shared]
    prove table == table[..shared] + table[shared..]
  }

  // If a row was left out, the stored readings no longer end as this table does. The next table
  // could then line up in the wrong place, so it has to be compared with all of them.
  is_whole = shared + readings.size == table.size
  Additions {
    readings,
    ordered_from: if is_whole { compared } else { stored.size + readings.size },
  }
}

// **Fetching a table again adds nothing,** whatever else has been stored in between.
pub proof fn second_fetch_adds_nothing(
  stored: [Reading],
  ordered_from: Size,
  table: [Reading],
  stored_before: Size,
  later: [Reading],
  later_ordered_from: Size,
  later_stored_before: Size,
) {
  claim {
    afterward = stored + additions(stored, ordered_from, table, stored_before).readings
    if afterward.size <= later.size and later[..afterward.size] == afterward {
      additions(later, later_ordered_from, table, later_stored_before).readings.is_empty()
    }
  }
}

proof fn surplus_is_past(stored: [Reading], at: Int, table: [Reading]) {
  require lines_up(stored, at, table)

  spec shared = min(stored.size - at, table.size)
  claim holds_all(table[shared..], unknown(table, stored))

  prove stored == stored[..at] + table[..shared] + stored[at + shared..]
}

// Leaves out one row for each equal reading in `known`, and keeps the rest in order.
fn without(rows: [Reading], known: [Reading]) -> List<Reading> {
  claim result == unknown(rows, known)

  // Only these rows are counted, since `known` can be many years long.
  var unmatched = Map<Reading, Int>()
  for row in rows { unmatched[row] = 0 }
  for at, reading in known {
    invariant every row: Reading {
      unmatched.get(row) == if rows.has(row) { some(copies(known[..at], row)) } else { none }
    }

    if unmatched.has(reading) { unmatched.increment(reading) }
  }

  var kept = List<Reading>()
  for at, row in rows {
    invariant kept == unknown(rows[..at], known)
    invariant every reading: Reading {
      surplus = copies(rows[..at], reading) - copies(known, reading)
      copies(kept, reading) == max(surplus, 0)
        and unmatched.get(reading) == if rows.has(reading) { some(max(-surplus, 0)) } else { none }
    }

    count = unmatched.get(row) else panic("every row has a count")
    if count > 0 { unmatched[row] = count - 1 } else { kept.push(row) }
  }

  kept
}

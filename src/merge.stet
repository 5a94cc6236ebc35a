// Decides which rows of a meter's table are new.
//
// Rows have no numbers, and after a clock is set back, a new row can equal an old one. So equal
// rows are counted: a table with two of them has one more than a store with one. That alone would
// lose a new row whose twin the meter has since dropped to make room. So if the table lines up with
// the end of the stored readings, its remaining rows aren't compared with those that are known to
// have been recorded earlier.
must only panic explicitly

import ./alignment { lines_up }
import ./readings { Reading }

// The stored readings from `ordered_from` on are known to be in the order that they were recorded,
// and to be the meter's latest of those that are stored.
pub data Additions { readings: List<Reading>, ordered_from: Size }

pub spec fn copies(readings: [Reading], reading: Reading) -> Int {
  readings.count(each_one => each_one == reading)
}

pub fn additions(stored: [Reading], ordered_from: Size, table: [Reading]) -> Additions {
  // **Nothing is lost.** Every row is stored afterward, as many times as the table has it.
  claim every reading: Reading {
    copies(stored, reading) + copies(result.readings, reading) >= copies(table, reading)
  }

  // **Nothing is invented.**
  claim every reading: Reading { copies(result.readings, reading) <= copies(table, reading) }

  // **Nothing is counted twice.** The rows that line up with stored readings are never added.
  claim every at in 0..=stored.size {
    if lines_up(stored, at, table) {
      result.readings.size <= max(at + table.size - stored.size, 0)
    }
  }

  // If none line up, or the stored order can't be trusted, a row is only added if the table has it
  // more often than the store does.
  spec only_counts = ordered_from >= stored.size
    or every at in 0..stored.size { not lines_up(stored, at, table) }
  claim if only_counts {
    every reading: Reading {
      copies(result.readings, reading) == max(copies(table, reading) - copies(stored, reading), 0)
    }
  }

  // The order is only trusted if the whole table is now at the end of the stored readings.
  claim if result.readings.is_empty() {
    result.ordered_from == ordered_from
  } else {
    size = stored.size + result.readings.size
    result.ordered_from == size or lines_up(stored + result.readings, size - table.size, table)
  }

  at = alignment.find(stored, table)
  shared = min(stored.size - at, table.size)
  rest = table[shared..]
  may_repeat = if shared > 0 { stored[..min(ordered_from, at)] } else { stored }
  added = without(rest, may_repeat)
  Additions {
    ordered_from: if added.is_empty() {
      ordered_from
    } else if added.size < rest.size {
      stored.size + added.size  // The new rows were mixed in with old ones.
    } else if shared == 0 {
      stored.size  // Nothing links the new rows to the old ones.
    } else {
      ordered_from
    },
    readings: added,
  }
}

// **Fetching a table again adds nothing,** whatever the table is and whatever was stored.
pub proof fn second_fetch_adds_nothing(
  stored: [Reading],
  ordered_from: Size,
  table: [Reading],
  afterward: [Reading],
) {
  claim {
    first = additions(stored, ordered_from, table)
    if afterward == stored + first.readings {
      additions(afterward, first.ordered_from, table).readings.is_empty()
    }
  }

  first = additions(stored, ordered_from, table)
  if afterward != stored + first.readings { return }
  second = additions(afterward, first.ordered_from, table).readings
  if first.readings.is_empty() {
    prove afterward == stored
  } else if first.ordered_from == afterward.size {
    prove every reading: Reading { copies(afterward, reading) >= copies(table, reading) }
    if second.first() is some(reading) { prove copies(second, reading) > 0 }
  } else {
    prove lines_up(afterward, afterward.size - table.size, table)
  }
}

// Leaves out one row for each equal reading in `known`, and keeps the rest in order.
fn without(rows: [Reading], known: [Reading]) -> List<Reading> {
  claim every reading: Reading {
    copies(result, reading) == max(copies(rows, reading) - copies(known, reading), 0)
  }

  claim result.size <= rows.size
  claim if result.size == rows.size { result == rows }

  // Only these rows are counted, since `known` can be many years long.
  var unmatched = Map<Reading, Int>()
  for row in rows { unmatched[row] = 0 }
  for at, reading in known {
    invariant every row: Reading {
      unmatched.get(row) == if rows.has(row) { some(copies(known[..at], row)) } else { none }
    }

    if unmatched.has(reading) { unmatched.increment(reading) }
  }

  var kept = List<Reading>()
  for at, row in rows {
    invariant every reading: Reading {
      surplus = copies(rows[..at], reading) - copies(known, reading)
      copies(kept, reading) == max(surplus, 0)
        and unmatched.get(reading) == if rows.has(reading) { some(max(-surplus, 0)) } else { none }
    }

    count = unmatched.get(row) else panic("every row has a count")
    if count > 0 { unmatched[row] = count - 1 } else { kept.push(row) }
  }

  kept
}

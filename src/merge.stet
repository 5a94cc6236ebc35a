// Decides which rows of a meter's table are new.
//
// Rows have no numbers, and after a clock is set back, a new row can equal an old one. So equal
// rows are counted: a table with two of them has one more than a store with one. That alone would
// lose a new row whose twin the meter has since dropped to make room. So if a table has something
// new, and lines up with the end of the stored readings, its remaining rows aren't compared with
// those that are known to have been recorded earlier. That's only known of readings that were
// stored before the table was asked for. If a meter's calls overlap, the later save may have the
// older table. And where rows were skipped, it's only known if the previous table can't have
// reached any further into this one (merge_memory.stet). A skipped row that's known to be a stored
// reading is taken for that reading, but only if a usable row is new (merge_mending.stet).
must only panic explicitly

part merge_memory, merge_mending, merge_series

import ./alignment { first_fit, lines_up }
import ./readings { Reading, usable }
import ./skips { earlier_row, max_compared, usable_in }

pub data Additions {
  readings: List<Reading>,
  memory: Memory,     // for the meter's next call
  mending: Mending?,  // what skipped rows were taken for, which the claims speak of
}

pub spec fn copies(readings: [Reading], reading: Reading) -> Int {
  readings.count(each_one => each_one == reading)
}

// Whether every row is stored, as many times as the table has it.
pub spec fn holds_all(stored: [Reading], table: [Reading]) -> Bool {
  every reading: Reading { copies(stored, reading) >= copies(table, reading) }
}

// The rows, in their order, without the earliest one for each equal reading in `known`.
spec fn unknown(rows: [Reading], known: [Reading]) -> [Reading] {
  claim result.size <= rows.size
  claim if result.size == rows.size { result == rows }
  claim every reading: Reading {
    copies(result, reading) == max(copies(rows, reading) - copies(known, reading), 0)
  }

  last = rows.last() else return []
  earlier = rows[..rows.size - 1]
  unknown(earlier, known) + if copies(earlier, last) >= copies(known, last) { [last] } else { [] }
}

// The readings that a table is taken to have.
spec fn taken_readings(rows: [Reading?], mending: Mending?) -> [Reading] {
  if mending is some(first) and first.rows.size <= rows.size {
    first.readings + usable_in(rows[first.rows.size..])
  } else {
    usable_in(rows)
  }
}

// How many of those the previous table could have reached.
spec fn in_doubt(before: Stored, rows: [Reading?], mending: Mending?) -> Int {
  if mending is some(first) { first.readings.size } else { doubtful(before, rows) }
}

// Whether a table may be merged with this mending, which it always may with none.
pub spec fn allows(
  before: Stored,
  rows: [Reading?],
  stored_before: Int,
  mending: Mending?,
) -> Bool {
  mending is not some(first) or is_safe(first, before, rows, stored_before != before.readings.size)
}

// What's stored after a table is merged. `stored_before` is how many readings were stored when its
// call began.
pub spec fn merged(
  before: Stored,
  rows: [Reading?],
  stored_before: Int,
  mending: Mending?,
) -> Stored {
  (stored, table) = (before.readings, taken_readings(rows, mending))
  if holds_all(stored, table) { return before }
  at = first_fit(stored, table, 0)
  shared = min(stored.size - at, table.size)
  if stored_before != stored.size or shared < in_doubt(before, rows, mending) {
    readings = stored + unknown(table, stored)
    return Stored {
      readings,
      ordered_from: readings.size,
      last_rows: remembered(rows, false),
      last_size: if stored_before != stored.size { 0 } else { rows.size },
    }
  }

  rest = table[shared..]
  run_start = if at == stored.size { at } else { max(min(before.ordered_from, at), 0) }
  added = unknown(rest, stored[..run_start])
  Stored {
    readings: stored + added,
    ordered_from: if added.size == rest.size { run_start } else { stored.size + added.size },
    last_rows: remembered(rows, added.size == rest.size),
    last_size: rows.size,
  }
}

pub fn additions(
  stored: [Reading],
  memory: Memory,
  rows: [Reading?],
  stored_before: Size,
) -> Additions {
  // This says exactly which rows are added, and in what order, given the mending.
  // merge_series.stet has what that means for a meter's calls.
  spec before = stored_with(stored, memory)
  claim allows(before, rows, stored_before, result.mending)
  claim merged(before, rows, stored_before, result.mending)
    == stored_with(stored + result.readings, result.memory)

  // **Nothing is lost.**
  claim holds_all(stored + result.readings, usable_in(rows))

  // **Nothing is invented,** and a skipped row adds nothing.
  claim holds_all(usable_in(rows), result.readings)

  // **Nothing is counted twice.** Usable rows that are all stored add nothing, in whatever order,
  // and whatever the skipped rows may have been.
  claim if holds_all(stored, usable_in(rows)) { result.readings.is_empty() }

  // If a table lines up with the stored readings, only the rows that reach past them can be added.
  claim every at in 0..=stored.size {
    table = taken_readings(rows, result.mending)
    if lines_up(stored, at, table) {
      holds_all(table[min(stored.size - at, table.size)..], result.readings)
    }
  } by {
    if lines_up(stored, at, taken_readings(rows, result.mending)) {
      only_the_rest_is_added(before, rows, stored_before, result.mending, at)
      prove result.readings
        == merged(before, rows, stored_before, result.mending).readings[stored.size..]
    }
  }

  // If it doesn't, a row is only added if the table has it more often than the store does.
  claim {
    table = taken_readings(rows, result.mending)
    if every at in 0..stored.size { not lines_up(stored, at, table) } {
      every reading: Reading {
        copies(result.readings, reading) == max(copies(table, reading) - copies(stored, reading), 0)
      }
    }
  }

  // If another call has stored readings in the meantime, we can't tell which table is the newer.
  is_overtaken = stored_before != stored.size
  mending = mend(stored, memory, rows, is_overtaken)
  table = if mending is some(first) {
    first.readings + usable(rows[first.rows.size..])
  } else {
    usable(rows)
  }

  prove holds_all(table, usable_in(rows))
      and holds_all(usable_in(rows), unknown(table, stored)) by {
    if mending is some(first) {
      prove rows == rows[..first.rows.size] + rows[first.rows.size..]
    }
  }

  surplus = without(table, stored)
  if surplus.is_empty() { return Additions { readings: [], memory, mending } }

  prove copies(surplus, surplus[0]) > 0

  // Skipped rows may also leave it open where the new rows start.
  at = alignment.find(stored, table)
  shared = min(stored.size - at, table.size)
  prove at == first_fit(stored, table, 0)
  proof fit_reaches_the_end(stored, table)
  doubt = mending?.readings.size else memory.count_doubtful(stored, rows)
  if is_overtaken or shared < doubt {
    return Additions {
      readings: surplus,
      memory: Memory {
        ordered_from: stored.size + surplus.size,
        last_rows: last_rows_of(rows, is_whole: false),
        last_size: if is_overtaken { 0 } else { rows.size },
      },
      mending,
    }
  }

  compared = if shared == 0 { stored.size } else { min(memory.ordered_from, at) }
  readings = if shared == 0 { surplus } else { without(table[shared..], stored[..compared]) }
  prove holds_all(stored + readings, table) by {
    prove stored == stored[..compared] + stored[compared..at] + table[..shared]
    prove table == table[..shared] + table[shared..]
  }

  prove holds_all(usable_in(rows), readings) by {
    if mending is some(first) {
      prove usable_in(rows)
        == usable_in(rows[..first.rows.size]) + usable_in(rows[first.rows.size..])
      prove usable_in(rows[first.rows.size..]) == table[doubt..shared] + table[shared..]
    }
  }

  // If a row was left out, the stored readings no longer end as this table does. The next table
  // could then line up in the wrong place, so it has to be compared with all of them.
  is_whole = shared + readings.size == table.size
  Additions {
    readings,
    memory: Memory {
      ordered_from: if is_whole { compared } else { stored.size + readings.size },
      last_rows: last_rows_of(rows, is_whole),
      last_size: rows.size,
    },
    mending,
  }
}

// **Fetching a table again adds nothing,** whatever else has been stored in between, whichever of
// its rows have gone bad, and whatever those are taken for.
pub proof fn second_fetch_adds_nothing(
  before: Stored,
  rows: [Reading?],
  stored_before: Size,
  mending: Mending?,
  later: Stored,
  later_rows: [Reading?],
  later_stored_before: Size,
  later_mending: Mending?,
) {
  require allows(before, rows, stored_before, mending), before.ordered_from >= 0
  require merged(before, rows, stored_before, mending).readings.is_prefix_of(later.readings)
  require is_no_better(later_rows, rows)
  require allows(later, later_rows, later_stored_before, later_mending)
  claim merged(later, later_rows, later_stored_before, later_mending) == later

  bad_rows_add_nothing(rows, later_rows)
  if not holds_all(before.readings, taken_readings(rows, mending)) {
    news_adds_a_reading(before, rows, stored_before, mending)
  }

  prove holds_all(later.readings, usable_in(later_rows))
}

// Whether these are the same rows, apart from any more that are skipped.
spec fn is_no_better(worse: [Reading?], rows: [Reading?]) -> Bool {
  worse.size == rows.size and every at, row in worse { row is none or row == rows[at] }
}

proof fn bad_rows_add_nothing(rows: [Reading?], worse: [Reading?]) {
  require is_no_better(worse, rows)
  claim holds_all(usable_in(rows), usable_in(worse))

  if rows.size > 0 {
    bad_rows_add_nothing(rows[..rows.size - 1], worse[..rows.size - 1])
  }
}

proof fn only_the_rest_is_added(
  before: Stored,
  rows: [Reading?],
  stored_before: Int,
  mending: Mending?,
  at: Int,
) {
  require lines_up(before.readings, at, taken_readings(rows, mending))

  spec stored = before.readings
  spec table = taken_readings(rows, mending)
  spec shared = min(stored.size - at, table.size)
  claim holds_all(
    table[shared..],
    merged(before, rows, stored_before, mending).readings[stored.size..],
  )

  surplus_is_past(stored, at, table)
  most_shared = min(stored.size - first_fit(stored, table, 0), table.size)
  prove table[shared..] == table[shared..most_shared] + table[most_shared..]
}

proof fn surplus_is_past(stored: [Reading], at: Int, table: [Reading]) {
  require lines_up(stored, at, table)

  spec shared = min(stored.size - at, table.size)
  claim holds_all(table[shared..], unknown(table, stored))

  prove stored == stored[..at] + table[..shared] + stored[at + shared..]
}

// Leaves out one row for each equal reading in `known`, and keeps the rest in order.
fn without(rows: [Reading], known: [Reading]) -> List<Reading> {
  claim result == unknown(rows, known)

  var unmatched = count_copies(rows, known)
  var kept = List<Reading>()
  for at, row in rows {
    invariant kept == unknown(rows[..at], known)
    invariant every reading: Reading {
      surplus = copies(rows[..at], reading) - copies(known, reading)
      copies(kept, reading) == max(surplus, 0)
        and unmatched.get(reading) == if rows.has(reading) { some(max(-surplus, 0)) } else { none }
    }

    count = unmatched.get(row) else panic("every row has a count")
    if count > 0 { unmatched[row] = count - 1 } else { kept.push(row) }
  }

  kept
}

// Returns how often `known` has each of these rows. It counts no others, since it can be many years
// long.
fn count_copies(rows: [Reading], known: [Reading]) -> Map<Reading, Int> {
  claim every row: Reading {
    result.get(row) == if rows.has(row) { some(copies(known, row)) } else { none }
  }

  var counts = Map<Reading, Int>()
  for row in rows { counts[row] = 0 }
  for reading in known {
    if counts.has(reading) { counts.increment(reading) }
  }

  counts
}

// Finds where a meter's table lines up with the readings that are stored. This is the search of
// Knuth, Morris and Pratt, since a meter whose clock is stuck sends thousands of equal rows, and a
// plain search would compare them all at every position.
must only panic explicitly

import ./readings { Reading }

// Whether the table, laid over the stored readings from `at` on, equals them for as far as both go.
pub spec fn lines_up(stored: [Reading], at: Int, table: [Reading]) -> Bool {
  shared = min(stored.size - at, table.size)
  0 <= at <= stored.size and stored[at..at + shared] == table[..shared]
}

// The first position from `from` on at which the table lines up. That's the end of the stored
// readings if there's no other.
pub spec fn first_fit(stored: [Reading], table: [Reading], from: Int) -> Int {
  require 0 <= from <= stored.size
  decreases stored.size - from
  claim from <= result <= stored.size and lines_up(stored, result, table)
  claim every at in from..result { not lines_up(stored, at, table) }

  if from == stored.size or lines_up(stored, from, table) { return from }
  first_fit(stored, table, from + 1)
}

// Returns the first position at which the table lines up.
pub fn find(stored: [Reading], table: [Reading]) -> Size {
  claim result <= stored.size and lines_up(stored, result, table)
  claim every at in 0..result { not lines_up(stored, at, table) }

  if table.is_empty() { return 0 }
  fallbacks = fallbacks_of(table)
  var matched = 0
  for end in 0..stored.size {
    // `matched` is the longest match that ends here, and the whole table hasn't matched yet.
    invariant 0 <= matched < table.size and matches_up_to(stored, end, table, matched)
    invariant every size in matched + 1..table.size { not matches_up_to(stored, end, table, size) }
    invariant every earlier in 0..=end { not matches_up_to(stored, earlier, table, table.size) }

    prove every size in matched + 2..=table.size {
      not matches_up_to(stored, end + 1, table, size)
    } by {
      match_grows(stored, end, table, size - 1)
    }

    matched = match_one_more(stored, end, table, fallbacks, matched)
    if matched == table.size { return end + 1 - matched }
  }

  prove every at in 0..stored.size - matched { not lines_up(stored, at, table) } by {
    shared = min(stored.size - at, table.size)
    prove not matches_up_to(stored, at + shared, table, shared)
  }

  stored.size - matched
}

// Whether the `size` rows before `end` are the table's first rows.
spec fn matches_up_to(rows: [Reading], end: Int, table: [Reading], size: Int) -> Bool {
  0 <= size <= end <= rows.size and size <= table.size and rows[end - size..end] == table[..size]
}

// Whether `fallback` is the longest match that's left when one of `size` rows can't go on.
spec fn is_fallback(table: [Reading], size: Int, fallback: Int) -> Bool {
  0 <= fallback < size
    and matches_up_to(table, size, table, fallback)
    and every longer in fallback + 1..size { not matches_up_to(table, size, table, longer) }
}

// Returns the fallback for each size of match.
fn fallbacks_of(table: [Reading]) -> List<Size> {
  proved require table.size > 0
  claim result.size == table.size + 1
  claim every size in 1..result.size { is_fallback(table, size, result[size]) }

  var fallbacks: List<Size> = [0, 0]
  for end in 1..table.size {
    invariant fallbacks.size == end + 1
    invariant every size in 1..fallbacks.size { is_fallback(table, size, fallbacks[size]) }

    prove every size in fallbacks[end] + 2..=end {
      not matches_up_to(table, end + 1, table, size)
    } by {
      match_grows(table, end, table, size - 1)
    }

    fallbacks.push(match_one_more(table, end, table, fallbacks, fallbacks[end]))
  }

  fallbacks
}

// Given a match that ends before `rows[end]`, returns the longest that takes in that row too.
fn match_one_more(
  rows: [Reading],
  end: Size,
  table: [Reading],
  fallbacks: [Size],
  matched: Size,
) -> Size {
  proved require end < rows.size and matched < table.size and matched < fallbacks.size
  proved require matches_up_to(rows, end, table, matched)
  proved require every size in 1..fallbacks.size { is_fallback(table, size, fallbacks[size]) }
  claim result <= matched + 1 and matches_up_to(rows, end + 1, table, result)
  claim every size in result + 1..matched + 2 { not matches_up_to(rows, end + 1, table, size) }

  var kept = matched
  while table[kept] != rows[end] {
    if kept == 0 { return 0 }
    prove every size in fallbacks[kept] + 2..=kept {
      not matches_up_to(rows, end + 1, table, size)
    } by {
      matches_nest(rows, end, table, kept, size - 1)
    }

    kept = fallbacks[kept]
  }

  kept + 1
}

proof fn match_grows(rows: [Reading], end: Int, table: [Reading], size: Int) {
  require 0 <= end < rows.size, 0 <= size < table.size
  claim matches_up_to(rows, end + 1, table, size + 1)
    == (matches_up_to(rows, end, table, size) and rows[end] == table[size])
}

// The shorter matches that end where a long one does depend only on the table.
proof fn matches_nest(rows: [Reading], end: Int, table: [Reading], long: Int, short: Int) {
  require matches_up_to(rows, end, table, long), 0 <= short <= long
  claim matches_up_to(rows, end, table, short) == matches_up_to(table, long, table, short)
}

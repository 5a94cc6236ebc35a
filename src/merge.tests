import random

// A word such as "3b" is a reading at the third quarter of an hour, whose energy is the letter's.
fn readings_of(text: Str) -> List<Reading> {
  text.words().map(word => Reading {
    end: Moment.epoch() + 15m * (word[..word.size - 1].to_int() else panic("a time")),
    energy: readings.WattHours(Int(word[word.size - 1])),
  })
}

// An "x" is a skipped row.
fn rows_of(text: Str) -> List<Reading?> {
  text.words().map(word => if word == "x" { none } else { some(readings_of(word)[0]) })
}

type Store { readings: List<Reading> = [], memory: Memory = Memory {} }

// Makes a call that overlaps no other.
fn Store.fetch(edit self, table: [Reading]) { @save(table, stored_before: @readings.size) }
fn Store.fetch_rows(edit self, rows: [Reading?]) { @save_rows(rows, stored_before: @readings.size) }

fn Store.save(edit self, table: [Reading], stored_before: Size) {
  @save_rows(table.map(reading => some(reading)), stored_before)
}

fn Store.save_rows(edit self, rows: [Reading?], stored_before: Size) {
  found = additions(@readings, @memory, rows, stored_before)
  @readings.extend(found.readings)
  @memory = found.memory
}

fn stored_after(tables: [Str]) -> List<Reading> {
  var store = Store {}
  for table in tables { store.fetch_rows(rows_of(table)) }
  store.readings
}

test "a table that's fetched again adds only its new rows" {
  expect stored_after(["1a 2b", "1a 2b", "", "1a 2b 3c", "2b 3c 4d", "1a 2b"])
    == readings_of("1a 2b 3c 4d")
}

test "rows that repeat after the clock is set back are kept, even with the same energy" {
  expect stored_after(["1a 2a", "1a 2a 1b 2a", "1a 2a 1b 2a"]) == readings_of("1a 2a 1b 2a")
  expect stored_after(["1a", "1a 1a", "1a 1a", "1a 1a 1a"]) == readings_of("1a 1a 1a")
}

test "a repeated row is kept after the meter has dropped its twin" {
  expect stored_after(["1a 2a 3a", "3a 2a 3a", "2a 3a 4a"]) == readings_of("1a 2a 3a 2a 3a 4a")
}

test "that still works once the meter has been out of touch for longer than its memory" {
  expect stored_after(["1a", "5a 6a 7a", "7a 6a 7a"]) == readings_of("1a 5a 6a 7a 6a 7a")
}

test "a meter that overwrites rows when it's set back loses none, and repeats none" {
  expect stored_after(["1a 2a 3a", "1a 2b", "1a 2b 3b", "2b 3b 4b"])
    == readings_of("1a 2a 3a 2b 3b 4b")
}

test "one altered row doesn't make the rows after it new" {
  expect stored_after(["1a 2a 3a", "1a 2b 3a", "2b 3a 4a"]) == readings_of("1a 2a 3a 2b 4a")
}

test "tables that arrive out of order add each row once" {
  expect stored_after(["4a 5a", "1a 2a", "1a 2a 3a 4a 5a 6a"]) == readings_of("4a 5a 1a 2a 3a 6a")
}

type Small = Int where 0 <= it <= 7

test "whichever parts of a meter's record arrive, in any order, each row is stored once" (
  windows: List<(Small, Small)>,
) {
  // The clock was set back twice, but no two rows are equal.
  record = readings_of("1a 2a 3a 2b 3b 4a 1b 2c 3c 4b 5a 6a 7a 8a")
  var store = Store {}, seen = Set<Reading>()
  for (first, size) in windows {
    store.fetch(record[first..first + size])
    seen.extend(record[first..first + size])
  }

  expect store.readings.sorted() == seen.keys().sorted()
}

// The meter records one interval, and may first have its clock moved, or afterward be read.
data Step { moved_by: Small?, uses_more: Bool, is_read: Bool }

// Returns a reading for each step. Every third is unlike any other, and the rest often have twins.
fn record_of(steps: [Step]) -> List<Reading> {
  var record = List<Reading>(), clock = Moment.epoch()
  for index, step in steps {
    if step.moved_by is some(quarters) { clock += 15m * (quarters - 5) }
    clock += 15m
    energy = if index % 3 == 0 { 10 + index } else if step.uses_more { 1 } else { 0 }
    record.push(Reading { end: clock, energy: readings.WattHours(energy) })
  }

  record
}

test "a meter that's read before its memory fills has its exact record stored" (steps: List<Step>) {
  // Each table has a stored row that's unlike any other, which fixes its place.
  (whole, capacity) = (record_of(steps), 6)
  var store = Store {}
  for index, step in steps {
    record = whole[..index + 1]
    if step.is_read or record.size - store.readings.size == 3 {
      (table, before) = (record.last_items(capacity), copy store.readings)
      store.fetch(table)

      // A table of nothing but twins could be a repeat, so its rows wait for a later call.
      has_news = table.any(row => table.count(it => it == row) > before.count(it => it == row))
      expect store.readings == if has_news { record } else { before[..] }
    }
  }
}

// "No table adds anything again", below, draws five tables of one to five rows. This adds empty and
// long tables, longer series of them, and rows that differ only in their energy.
test "no table adds anything the second time, however long it is" (
  tables: List<List<(Bool, Bool)>>,
) {
  var store = Store {}
  for bits in tables {
    table = bits.map(((is_later, uses_more)) => Reading {
      end: Moment.epoch() + if is_later { 15m } else { 0m },
      energy: if uses_more { 1 } else { 0 },
    })

    store.fetch(table)
    once = copy store
    store.fetch(table)
    expect store == once
  }
}

test "the same readings in another order add nothing" {
  expect stored_after(["1a 2a 3a", each("3a 2a 1a", "3a 1a 2a", "2a 3a 1a")])
    == readings_of("1a 2a 3a")
}

test "a row that was left out as a repeat doesn't make the rows around it new again" {
  // The second table's 1a is taken for the stored one. The third then seems to follow on from the
  // last 2a, though it only has one more row than the second.
  expect stored_after(["1a", "2a 1a 2a", "2a 1a 2a 3a"]) == readings_of("1a 2a 2a 3a")
  expect stored_after(["1a", "5a 6a", "6a 1a 7a 6a", "6a 1a 7a 6a 8a"])
    == readings_of("1a 5a 6a 7a 6a 8a")
}

test "twins are kept again once a whole table has lined up after that" {
  expect stored_after(["1a 2a 3a", "1a 2b", "2b 3b", "3b 2b 4a"])
    == readings_of("1a 2a 3a 2b 3b 2b 4a")
}

// Returns every record that has five rows of three kinds.
fn small_records() -> List<List<Reading>> {
  kinds = readings_of("1a 2a 3a")
  List.filled_by(Int(3).pow(5), digits => {
    List.filled_by(5, place => kinds[digits / Int(3).pow(place) % 3])
  })
}

// Tries every series of calls in which neither end of the table moves back.
fn expect_none_twice(record: [Reading], store: Store, dropped: Size, recorded: Size, calls: Size) {
  expect store.readings.all(row => {
    store.readings.count(it => it == row) <= record[..recorded].count(it => it == row)
  })

  if calls == 0 { return }
  for first in dropped..record.size {
    for end in max(recorded, first + 1)..=record.size {
      var next = copy store
      next.fetch(record[first..end])
      expect_none_twice(record, next, first, end, calls - 1)
    }
  }
}

test "however its rows repeat, no reading is stored more often than the meter recorded it" {
  for record in small_records() { expect_none_twice(record, Store {}, 0, 0, 3) }
}

// Returns each part of a record that could be a meter's table, as its two ends.
fn parts_of(record: [Reading]) -> List<(Size, Size)> {
  var parts = List<(Size, Size)>()
  for first in 0..record.size {
    for end in first + 1..=record.size { parts.push((first, end)) }
  }

  parts
}

test "that holds if two calls overlap, whichever has the newer table" {
  for record in small_records() {
    for (first, end) in parts_of(record) {
      for (other_first, other_end) in parts_of(record) {
        var store = Store {}
        store.save(record[first..end], stored_before: 0)
        store.save(record[other_first..other_end], stored_before: 0)
        expect_none_twice(record, store, max(first, other_first), max(end, other_end), 1)
      }
    }
  }
}

// ## Skipped rows

test "a row that's good in only some calls is stored once, and so are the rows around it" {
  for (tables, stored) in [
    (["1a x 3a", "1a 2a 3a 4a", "1a x 3a 4a 5a"], "1a 3a 2a 4a 5a"),
    (["1a 2a 1a", "1a x 1a 3a"], "1a 2a 1a 3a"),
    (["1a 2a 1a", "1a 2a x 3a"], "1a 2a 1a 3a"),
    (["1a x 1a", "1a 2a 1a 3a"], "1a 1a 2a 3a"),
    (["x 2a 1a", "1a 2a 1a 3a"], "2a 1a 1a 3a"),
    (["1a x 1a", "x x 1a", "1a 2a 1a 3a"], "1a 1a 2a 3a"),
  ] {
    expect stored_after(tables) == readings_of(stored)
  }
}

test "a bad row doesn't lose a repeated row whose twin the meter has dropped" {
  for (tables, stored) in [
    (["1a 2a 3a", "3a 2a 3a x 5a"], "1a 2a 3a 2a 3a 5a"),
    (["1a 2a 3a", "x 3a 2a 3a"], "1a 2a 3a 2a 3a"),
    (["1a 2a 3a", "3a x 2a 3a"], "1a 2a 3a 2a 3a"),
    (["1a 2a x 4a", "4a 2a 3a 4a"], "1a 2a 4a 2a 3a 4a"),
    (["1a 2a x 4a", "2a x 4a 1a 2a"], "1a 2a 4a 1a 2a"),
    (["1a 2a 3a x", "3a x 2a 3a"], "1a 2a 3a 2a 3a"),
  ] {
    expect stored_after(tables) == readings_of(stored)
  }
}

test "in a long table too, a bad row neither loses a twin nor doubles a reading" {
  count = each(99, 100, 101, 250)
  middle = List.filled_by(count - 2, at => "{at + 2}a").join(" ")
  expect stored_after(["1a {middle} 1a", "1a x {middle.trim_prefix("2a ")} 1a 0a"]).size
    == count + 1
  expect stored_after(["1a x {middle} 1a", "1a 0b {middle} 1a 0a"]).size == count + 2
  expect stored_after(["1a x {middle} 0a", "x {middle} 0a x 1a 2a"]).size == count + 2
}

test "a meter with rows that are always bad has just its other rows stored, twins and all" (
  steps: List<(Step, Bool)>,
) {
  // The row after each one that's unlike any other may be bad.
  whole = record_of(steps.map(it => it.0))
  var record = List<Reading?>(), store = Store {}
  for index, (step, is_bad) in steps {
    record.push(if is_bad and index % 3 == 1 { none } else { some(whole[index]) })
    if index % 3 == 0 {
      store.fetch_rows(record.last_items(if step.is_read { 6 } else { 9 }))
      expect store.readings == usable(record)
    }
  }
}

// ## Stored rows that go bad

// Returns the table with each row skipped whose bit is set in `bad`.
fn with_bad_rows(table: [Reading], bad: Int) -> List<Reading?> {
  List.filled_by(table.size, at => if ((bad >> at) & 1) == 0 { some(table[at]) } else { none })
}

// Whether the table has a usable row more often than the store does.
fn Store.lacks_any(self, rows: [Reading?]) -> Bool {
  usable(rows).any(row => rows.count(it => it == row) > @readings.count(it => it == row))
}

test "beside a stored row that's unlike any other, bad rows make no difference if a row is new" {
  kinds = readings_of("1a 2a")
  for digits in 0..32 {
    var record = List.filled_by(5, place => kinds[(digits >> place) & 1])
    for anchor in 0..5 {
      record.insert(anchor, readings_of("9z")[0])
      for (first, end) in parts_of(record) {
        if first > anchor { continue }
        for seen in anchor + 1..=end {
          var before = Store {}
          before.fetch(record[..seen])
          var good = copy before
          good.fetch(record[first..end])
          for bad in 0..1 << (seen - first) {
            rows = with_bad_rows(record[first..end], bad)
            if rows[anchor - first] is none { continue }
            var store = copy before
            store.fetch_rows(rows)
            expect store.readings
              == if before.lacks_any(rows) { good.readings } else { before.readings }
          }
        }
      }

      _ = record.remove(anchor)
    }
  }
}

// A row that isn't always bad is good until it's stored, and then bad in the calls that are set.
type Health = always_bad | bad_in(calls: u8)

test "a meter whose stored rows go bad, for good or for a while, still has its exact record stored" (
  steps: List<(Step, Health)>,
) {
  // A row that's unlike any other is always good.
  whole = record_of(steps.map(it => it.0))
  var record = List<Reading?>(), store = Store {}
  for index, (step, health) in steps {
    record.push(if health is :always_bad and index % 3 == 1 { none } else { some(whole[index]) })
    if index % 3 != 0 { continue }

    var rows = copy record
    for at in 0..index - 2 {
      if at % 3 != 0 and steps[at].1 is :bad_in(calls) and ((calls >> (index / 3 % 8)) & 1) == 1 {
        rows[at] = none
      }
    }

    store.fetch_rows(rows.last_items(if step.is_read { 6 } else { 9 }))
    expect store.readings == usable(record)
  }
}

test "a row that's gone bad is known wherever it is in a long table, and while it stays bad" {
  // The load is steady, and the clock is set back from row 300 to row 50.
  first_pass = readings_of(List.filled_by(300, at => "{at + 1}a").join(" "))
  record = first_pass + first_pass[49..] + readings_of("301a")
  (from, to) = each((100, 101), (150, 151), (299, 300), (110, 300))
  bad_calls: List<Int> = each([1], [0, 1])
  var store = Store {}
  store.fetch(first_pass)
  for call, end in [if bad_calls.size == 2 { 301 } else { 300 }, record.size] {
    rows = List.filled_by(end - 99, at => {
      if bad_calls.has(call) and from <= 99 + at < to { none } else { some(record[99 + at]) }
    })

    store.fetch_rows(rows)
  }

  expect store.readings == record
}

test "twins that are both stored can take turns to be bad" {
  expect stored_after(["0a 1a 2a", "0a x 2a 1a 3a", "1a 2a x 3a 0a 4a"])
    == readings_of("0a 1a 2a 1a 3a 0a 4a")
}

test "a row that's gone bad is known after a break in the run too" {
  expect stored_after(["1a x 3a", "1a 2a 3a 4a", "1a 2a 3a x 4a 5a"])
    == readings_of("1a 3a 2a 4a 4a 5a")
}

test "it's known in a call that another overtakes, or in the next one" {
  var store = Store {}
  store.fetch(readings_of("1a 2a 3a"))
  store.save(readings_of("1a 2a 3a 4a"), stored_before: each(0, 3))
  store.save_rows(rows_of("1a 2a 3a x 4a 5a"), stored_before: each(0, 4))
  expect store.readings == readings_of("1a 2a 3a 4a 4a 5a")
}

test "a twin is a repeat where the other rows leave doubt about a bad one" {
  for (tables, stored) in [
    (["1a 2a 3a 4a", "x 4a 5a"], "1a 2a 3a 4a 5a"),
    (["1a 2a 3a 4a", "x x x x 4a 5a"], "1a 2a 3a 4a 5a"),
    (["1a 2a 3a x 4a", "1a 2a 3a x 4a 5a"], "1a 2a 3a 4a 5a"),
    (["1a x 2a", "1a 2a x 3a"], "1a 2a 3a"),
  ] {
    expect stored_after(tables) == readings_of(stored)
  }
}

test "an old table that's fetched again adds nothing, though its bad rows could be later readings" {
  expect stored_after(["3a x x 4a", "4a 5a", "3a x x 4a"]) == readings_of("3a 4a 5a")
  expect stored_after(["1a 2a 3a 4a 3a", "1a 2a 3a 4a 3a 4a", "x x 3a x 3a"])
    == readings_of("1a 2a 3a 4a 3a 4a")
}

// This tries every small case, where "no table adds anything again" draws some.
test "the first of two tables adds nothing when it's fetched again, whichever rows are bad" {
  for record in small_records() {
    for (first, end) in parts_of(record) {
      for (later_first, later_end) in parts_of(record) {
        if later_first < first or later_end < end { continue }
        var before = Store {}
        before.fetch(record[first..end])
        before.fetch(record[later_first..later_end])
        for bad in 1..1 << (end - first) {
          var store = copy before
          store.fetch_rows(with_bad_rows(record[first..end], bad))
          expect store.readings == before.readings
        }
      }
    }
  }
}

// ## Tables that have nothing new

test "usable rows that are all stored add nothing, though one could be a bad row's twin" {
  expect stored_after(["2a 1a", "x 1a 2a"]) == readings_of("2a 1a")
  expect stored_after(["3a 1a 2a", "4a 2a 1a", "x 1a 2a"]) == readings_of("3a 1a 2a 4a")
}

test "such a twin is added by a later table that has something new, unless that leaves doubt" {
  expect stored_after(["1a 2a", "1a x 2a", "1a x 2a 3a"]) == readings_of("1a 2a 2a 3a")
  expect stored_after(["1a 2a", "1a x 2a", "x 2a 3a"]) == readings_of("1a 2a 3a")
}

// Returns up to five rows of any kinds, in any order. Few are skipped, so that tables often share
// several rows.
fn any_table(edit rng: random.Rng) -> List<Reading?> {
  kinds = rows_of("1a 2a 3a 4a 5a x")
  List.filled_by(1 + rng.below(5), _ => kinds[rng.below(kinds.size)])
}

// One call in four began before anything was stored.
fn Store.save_at_random(edit self, rows: [Reading?], edit rng: random.Rng) {
  @save_rows(rows, stored_before: if rng.below(4) == 0 { 0 } else { @readings.size })
}

test "no table adds anything again, whatever was stored since and whichever rows have gone bad" (
  seed: u64,
) {
  var rng = random.new(seed), store = Store {}, tables = List<List<Reading?>>()
  for _ in 0..5 {
    tables.push(any_table(edit rng))
    store.save_at_random(tables[tables.size - 1], edit rng)
    for table in tables {
      for bad in 0..1 << table.size {
        rows =
          List.filled_by(table.size, at => if ((bad >> at) & 1) == 0 { table[at] } else { none })
        var again = copy store
        again.save_at_random(rows, edit rng)
        expect again == store
      }
    }
  }
}

test "a table adds readings just if it has a usable row more often than the store does" (
  seed: u64,
) {
  var rng = random.new(seed), store = Store {}
  for _ in 0..10 {
    (rows, before) = (any_table(edit rng), copy store)
    store.save_at_random(rows, edit rng)
    expect (store.readings != before.readings) == before.lacks_any(rows)
  }
}

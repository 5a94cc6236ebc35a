import bytes
import /share/hex { hex }
import ./helpers/samples { profile_of }

const now = Moment.epoch()

fn first_readings(count: Size) -> Profile {
  profile_of(List.filled_by(count, i => some(Reading { end: now + 15m * i, energy: 2 })))
}

// Makes a call that overlaps no other.
fn State.fetch(edit self, name: MeterName, profile: Profile) -> Receipt {
  call = @begin_call(name)
  @record_transfer(call, profile, now)
}

test "a history reads back in order, wherever the pages end" {
  var state = State {}
  for count in [0, 1, 255, 256, 257, 1_000, 1_024] {
    _ = state.fetch("A", first_readings(count))
    _ = state.fetch("AB", first_readings(3))
    expect state.history("A").intervals.map(interval => interval.reading)
      == usable(first_readings(count).readings())
    expect state.meters.get("A") is some(meter)
      and meter.readings == count
      and meter.energy == WattHours(2 * count)
  }
}

test "a new capture period doesn't make the old rows new, or change them" {
  var state = State {}
  _ = state.fetch("A", first_readings(2))
  expect state.fetch("A", Profile { ..first_readings(3), period: 5m }).readings == 1
  expect state.history("A").intervals.map(interval => interval.period) == [15m, 15m, 5m]
}

// Returns whether the rules allow this edit of a State in which A has two readings.
fn is_allowed(make_edit: fn(edit State) fails Fault, user: Str = "") -> Bool {
  var before = State {}
  _ = before.fetch("A", first_readings(2))
  var after = copy before, tx = saved_state.fake_tx(user, now)
  make_edit(edit after)
  saved_state.run_rules(before, after, edit tx)
  tx.broken_rule is none
}

test "the rules let a history grow, and refuse any other change to it" {
  expect is_allowed(state => { _ = state.fetch("A", first_readings(3)) })
  expect not is_allowed(state => state.pages.remove(("A", 0)))
  expect not is_allowed(state => {
    _ = state.pages.update(("A", 0), page => page.intervals.truncate(1))
  })

  expect not is_allowed(state => {
    _ = state.pages.update(("A", 0), page => page.intervals.reverse())
  })

  expect not is_allowed(state => state.meters.remove("A"))
}

// ## Entries that earlier builds saved

fn ending_at(quarters: [Int]) -> Profile {
  profile_of(quarters.map(quarter => some(Reading { end: now + 15m * quarter, energy: 2 })))
}

test "an old entry keeps its totals, and its wrong ordered_from bills nothing twice" {
  // The tables [1] and [2 1 2] left this history, and an entry that says its last two are a run.
  var state = State {}
  _ = state.fetch("A", ending_at([1, 2, 2]))
  saved = hex("87012d784c9659266b59793b9f4be60141781a40420f001970170301")
  meter = bytes.read_row<Meter>(saved) else panic("an old entry can be read")
  expect (meter.last_call, meter.fault, meter.last_complete) == (now + 1s, "x", now)
  expect (meter.readings, meter.flags) == (3, 1) and meter.energy == 6
  expect meter.skipped_rows == 0 and meter.first_skipped is none

  state.meters.put("A", meter)
  expect state.fetch("A", ending_at([2, 1, 2, 3])).readings == 1
}

type Quarter = Int where 0 <= it <= 2

test "whatever an old entry says is in order, the next table adds only what isn't stored" (
  stored: List<Quarter>,
  ordered_from: u8,
  table: List<Quarter>,
) {
  var state = State {}, saved = List<u8>()
  _ = state.fetch("A", ending_at(stored.map(quarter => Int(quarter))))
  entry = MeterV1 {
    last_call: now,
    readings: stored.size,
    ordered_from: Int(ordered_from) % (stored.size + 1),
  }

  bytes.write_row(entry, edit saved)
  state.meters.put("A", bytes.read_row<Meter>(saved) else panic("an old entry can be read"))
  _ = state.fetch("A", ending_at(table.map(quarter => Int(quarter))))
  for quarter in 0..=2 {
    expect state.history("A").intervals
        .count(interval => interval.reading.end == now + 15m * quarter)
      == max(stored.count(it => it == quarter), table.count(it => it == quarter))
  }
}

fn as_version_2(meter: Meter) -> MeterV2 {
  MeterV2 {
    last_call: meter.last_call,
    last_call_number: meter.last_call_number,
    fault: meter.fault,
    last_complete: meter.last_complete,
    readings: meter.readings,
    energy: meter.energy,
    flags: meter.flags,
    accepted_flags: meter.accepted_flags,
    skipped_rows: meter.skipped_rows,
    first_skipped: meter.first_skipped,
    ordered_from: meter.memory.ordered_from,
    last_rows: meter.memory.last_rows,
    last_size: meter.memory.last_size,
  }
}

fn upgraded(entry: MeterV2) -> Meter {
  var saved = List<u8>()
  bytes.write_row(entry, edit saved)
  bytes.read_row<Meter>(saved) else panic("an old entry can be read")
}

test "an entry of version 2 keeps all that it had" (meter: Meter) {
  expect upgraded(as_version_2(meter)) == meter
}

test "an entry with no last_size gets the most that it could be" {
  (ordered_from, rows_kept, most) =
    each((500, 0, 0), (500, 7, 0), (200, 0, 300), (200, 99, 99), (200, 100, 200_000))
  last_rows = first_readings(rows_kept).readings()
  entry = MeterV2 { last_call: now, readings: 500, ordered_from, last_rows }
  expect upgraded(entry).memory == merge.Memory { ordered_from, last_rows, last_size: most }
}

test "an entry with no last_size still has a row that goes bad known, and none counted twice" {
  (first, later, count) = each(
    ([1, 2, 3, 4], [1, 2, 3, 0, 4, 5], 6),
    ([1, 0, 3, 4], [1, 0, 3, 0, 4, 5], 5),
    ([1, 2, 0, 4], [1, 2, 0, 4, 5, 6], 5),
  )

  var state = State {}
  for quarters in [first[..], later[..]] {
    rows = ending_at(quarters).readings().map(row => if row?.end == now { none } else { row })
    _ = state.fetch("A", profile_of(rows))
    meter = state.meters.get("A") else panic("it has called")
    state.meters.put("A", upgraded(MeterV2 { ..as_version_2(meter), last_size: none }))
  }

  expect state.history("A").intervals.size == count
}

// ## Skipped rows

// What a meter recorded before one call, how many rows it then dropped, and which of the others
// were bad that time.
data Visit { recorded: List<Quarter>, dropped: Quarter, bad: u16 }

test "whichever rows are bad at each call, no reading is lost or stored more often than recorded" (
  visits: List<Visit>,
) {
  var state = State {}, record = List<Reading>(), first = 0
  for visit in visits {
    record.extend(usable(ending_at(visit.recorded.first_items(3).map(it => Int(it))).readings()))
    first = min(first + visit.dropped, record.size)
    rows = List.filled_by(record.size - first, at => {
      if ((visit.bad >> (at % 16)) & 1) == 0 { some(record[first + at]) } else { none }
    })

    _ = state.fetch("A", profile_of(rows))
    intervals = state.history("A").intervals
    for reading in usable(ending_at([0, 1, 2]).readings()) {
      stored = intervals.count(interval => interval.reading == reading)
      expect rows.count(row => row == reading) <= stored <= record.count(it => it == reading)
    }
  }
}

// ## Padded names

const stems: [Str] = ["", "A", "A 1", "A0", " A", "A~20"]

type Stem = Int where 0 <= it < 6
type Turn = begin(Stem, padding: List<Bool>) | save(which: u8) | fail(which: u8)

fn name_of(text: Str) -> MeterName { readings.meter_name(text) else panic("it's a name") }

test "however names are padded and calls overlap, each meter is listed once, with each reading once" (
  turns: List<Turn>,
) {
  // A meter's table gains a row at each turn. `ended` has its first name and its longest table.
  var state = State {}, open = List<(Stem, MeterName, Size, Call)>()
  var ended = Map<Int, (MeterName, Size)>()
  for number, turn in turns {
    match turn {
      :begin(stem, padding) => {
        ending = padding.first_items(3).map(is_space => if is_space { " " } else { "\u{0}" })
        name = readings.meter_name(stems[stem] + ending.join("")) else continue
        open.push((stem, name, number, state.begin_call(name)))
      }
      :save(which) | :fail(which) => {
        if open.is_empty() { continue }
        (stem, name, size, call) = open.remove(Int(which) % open.size)
        edit entry = ended.get_or_insert(stem, (name, 0))
        if turn is :save(_) {
          _ = state.record_transfer(call, first_readings(size), now)
          entry.1 = max(entry.1, size)
        } else {
          state.record_fault(call, :history_full, now)
        }
      }
    }

    listed = state.meters.all().to_list().map(((name, meter)) => (name, meter.readings))
    expect listed == ended.values().sorted()
  }
}

test "meters that an earlier build held apart stay apart, and a new spelling is the first of them" {
  var state = State {}
  for name in ["A ", "A\u{0}1", "A\u{0} "] {
    state.meters.put(name_of(name), Meter { last_call: now })
  }

  _ = state.fetch(name_of("A "), first_readings(1))
  _ = state.fetch(name_of(each("A", "A  ")), first_readings(2))
  expect state.meters.all().map(row => "{row.key()} {row.value().readings}")
    == ["A~001 0", "A~00~20 2", "A~20 1"]
}

// ## Decisions on flags

fn by_ann(state: decisions.FlagState) -> Decision {
  Decision { state, by: "ann", at: now, note: "Power cut" }
}

test "just the flags that are listed can be accepted, wherever the pages end" {
  var state = State {}
  jumps_at = [1, 255, 256, 257, 511]
  _ = state.fetch("A", ending_at(List.filled_by(512, i => i + jumps_at.count(at => at <= i))))
  var accepted = List<Flag>()
  for position in 0..800 {
    flag = state.decide("A", position, by_ann(:accepted)) catch :no_such_flag { continue }
    accepted.push(flag)
  }

  expect accepted.size == 5 and accepted == flags.find(state.history("A").intervals)
  expect state.decide("B", 1, by_ann(:accepted)) fails :no_such_flag
}

test "a set-back's flag keeps its number and its decision as readings and set-backs are added" {
  var state = State {}
  for quarters in [[1, 2, 3, 4], [2, 1]] { _ = state.fetch("A", ending_at(quarters)) }
  accepted = state.decide("A", first_set_back, by_ann(:accepted))
  expect state.decide("A", first_set_back + 1, by_ann(:accepted)) fails :no_such_flag

  expect state.fetch("A", ending_at([3, 2, 9])) == Receipt { readings: 1, flags: 2 }
  listed = flags.all(state.history("A"))
  expect listed.map(flag => flag.position) == [4, first_set_back, first_set_back + 1]
  expect listed.filter(flag => state.decision("A", flag) is not none) == [accepted]
}

type Position = Int where 0 <= it <= 3
type Action = record(Quarter) | fail_a_call | decide(Position, decisions.FlagState)

test "a decision stays with its own flag, and changes nothing else" (steps: List<(Bool, Action)>) {
  // `undecided` gets the same calls, and none of the decisions.
  var state = State {}, undecided = State {}, latest = Map<(Text, Int), Decision>()
  names: [MeterName] = ["A", "AB"]
  for number, (is_first, action) in steps {
    name = if is_first { names[0] } else { names[1] }
    match action {
      :record(quarter) => {
        rows = state.history(name).intervals.map(it => some(it.reading))
          + ending_at([quarter]).readings()
        _ = state.fetch(name, profile_of(rows))
        _ = undecided.fetch(name, profile_of(rows))
      }
      :fail_a_call => {
        state.record_fault(state.begin_call(name), :history_full, now)
        undecided.record_fault(undecided.begin_call(name), :history_full, now)
      }
      :decide(position, wanted) => {
        decision = Decision { ..by_ann(wanted), at: now + 1s * number }
        if not flags.find(state.history(name).intervals).any(flag => flag.position == position) {
          expect state.decide(name, position, decision) fails :no_such_flag
        } else if (latest.get((name, position))?.state else :open) == wanted {
          expect state.decide(name, position, decision) fails :already_in_that_state
        } else {
          expect state.decide(name, position, decision).position == position
          latest[(name, position)] = decision
        }
      }
    }

    for shown in names {
      meter = state.meters.get(shown) else continue
      expect undecided.meters.get(shown) == Meter { ..meter, accepted_flags: 0 }
      expect undecided.history(shown) == state.history(shown)
      found = flags.find(state.history(shown).intervals)
      expect found.all(flag => state.decision(shown, flag) == latest.get((shown, flag.position)))
      expect meter.accepted_flags
        == found.count(flag => latest.get((shown, flag.position))?.state == :accepted)
    }
  }
}

test "the rules refuse a decision that's made by nobody, or under another's name" {
  (user, by) = (each("", "ann", "bob"), each("", "ann"))
  decision = Decision { ..by_ann(:accepted), by }
  expect is_allowed(state => state.decisions.put(("A", 1), decision), user)
    == (user == "ann" and by == "ann")
}

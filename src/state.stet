// The stored data, and the rules that every change to it has to follow.
part state_decisions

import server/saved_state
import server/store
import ./decisions { Decision, state_after }
import ./fault { Fault }
import ./flags { first_set_back, Flag, SetBack }
import ./merge
import ./objects
import ./readings { Interval, MeterName, Period, Profile, Reading, unpadded, usable, WattHours }
import ./set_backs
import ./skips

const max_meters = 100_000
const max_history = 2_000_000  // For one meter. It's 57 years of quarter hours.
const page_size = 256

// Of the calls that have ended, a meter's last is the one that began last.
pub data Meter {
  last_call: Moment,  // when it ended
  last_call_number: Int = 0,
  fault: Text? = none,            // why the last call failed, if it did
  last_complete: Moment? = none,  // when its whole table was last stored
  readings: Size = 0,
  energy: WattHours = 0,
  flags: Size = 0,
  accepted_flags: Size = 0,
  skipped_rows: Size = 0,       // in the table that was last saved
  first_skipped: Text? = none,  // why the first of those was skipped
  ordered_from: Size = 0,       // For these three, see merge.Memory.
  last_rows: List<Reading?> = [],
  last_size: Size? = none,
}

pub Meter is store.Row {
  version = 2

  // Version 1's ordered_from can be too early, so none of its readings are taken to be in order.
  fn upgrade(take old: MeterV1) -> Meter {
    _ = old.ordered_from
    Meter {
      last_call: old.last_call,
      fault: old.fault,
      last_complete: old.last_complete,
      readings: old.readings,
      energy: old.energy,
      flags: old.flags,
      ordered_from: old.readings,
    }
  }
}

data MeterV1 {
  last_call: Moment,
  fault: Text? = none,
  last_complete: Moment? = none,
  readings: Size = 0,
  energy: WattHours = 0,
  flags: Size = 0,
  ordered_from: Size = 0,
}

pub MeterV1 is store.Row

// A meter's history is kept in pages, numbered from 0, so that reading it takes few rows however
// often the meter calls. Only the last page has room.
data Page { intervals: List<Interval> }

// A meter's set-backs that have flags of their own, in the order that they were found.
data SetBacks { found: List<SetBack> }

pub type State {
  pub readonly meters: store.Table<MeterName, Meter> = store.Table(max_rows: max_meters),
  pages: store.Table<(MeterName, Int), Page, store.OnDisk> = store.Table(),
  set_backs: store.Table<MeterName, SetBacks, store.OnDisk> = store.Table(),
  calls_begun: Int = 0,

  // The latest decision on each flag, by its position. A meter's history and its set-backs only
  // grow, so a position never comes to mean another flag.
  decisions: store.Table<(MeterName, Int), Decision, store.OnDisk> = store.Table(),
}

pub State is store.Tables

pub const database = saved_state.Database<State>.new()

pub State is saved_state.Stored {
  // This runs after every change, and nothing is saved if a rule is broken.
  fn rules(before: State, after: State, edit tx: saved_state.Tx) {
    meters_stay = after.meters.all_changes(before.meters, (_, _, meter) => meter is not none)
    kept_meters_stay = tx.keeps_rule("a meter is never forgotten", meters_stay)
    proved require kept_meters_stay

    pages_only_grow = after.pages.all_changes(before.pages, (_, old_page, new_page) => {
      was = old_page else return true
      new_page is some(page) and page.intervals.first_items(was.intervals.size) == was.intervals
    })

    kept_pages_only_grow =
      tx.keeps_rule("a stored reading is never changed or removed", pages_only_grow)
    proved require kept_pages_only_grow

    // A meter's call has no user.
    staff_decide = after.decisions.all_changes(before.decisions, (_, _, latest) => {
      latest is some(decision) and decision.by == tx.user_id and tx.user_id != ""
    })

    tx.guard_rule("only staff change a flag's state, under their own name", staff_decide)

    // These are proved of every change, and never run.
    if not tx.skips_proof {
      proved require if before.is_valid() { after.is_valid() }
      proved require if before.is_valid() { after.keeps_histories(before) }
      proved require after.calls_begun >= before.calls_begun
      proved require if before.is_valid() and before.decisions_are_valid() {
        after.decisions_are_valid()
      }

      // **A change that no member of staff makes, such as a meter's call, decides nothing.**
      proved require if tx.user_id == "" { identical(after.decisions, before.decisions) }
    }
  }
}

pub proof fn new_state_is_valid() { claim State {}.is_valid() and State {}.decisions_are_valid() }

// Returns all of a meter's readings, in the order that they were stored.
pub fn State.history(self, name: MeterName) -> List<Interval> {
  claim if @is_sound(name) { result == @saved_history(name) }

  var history = List<Interval>()
  spec var done = 0
  for row in @pages.all().under(name) {
    invariant if @is_sound(name) { history == joined(@pages, name, done) }
    invariant if @is_sound(name) {
      every key: (MeterName, Int) {
        _rest.rows_left().has(key)
          == (key.0 == name and key.1 >= done and @pages.row(key) is not none)
      }
    }

    prove if @is_sound(name) { @pages.row((name, done)) is not none }
    history.extend(row.value().intervals)
    spec done += 1
  }

  prove if @is_sound(name) { @pages.row((name, done)) is none }
  prove if @is_sound(name) { history == @saved_history(name) } by {
    pages_join_up(@pages, name, @saved_history(name), done)
  }

  history
}

pub fn State.set_backs_of(self, name: MeterName) -> List<SetBack> {
  claim result == @saved_set_backs(name)

  row = @set_backs.get(name) else return []
  row.found
}

// Returns the name under which a caller's meter is listed, or would be. That can change during its
// call, if the meter is new and another of its calls ends first.
fn State.listed_name(self, given: MeterName) -> MeterName {
  claim unpadded(result) == unpadded(given)
  claim result == given or (@meters.row(given) is none and @meters.row(result) is not none)

  // **A caller is only taken for a new meter if no known one has its name, however padded.**
  claim if @meters.row(result) is none {
    every known: MeterName {
      @meters.row(known) is none or unpadded(known) != unpadded(given)
    }
  }

  if @meters.has(given) { return given }
  stem = unpadded(given)
  for row in @meters.all().with_prefix(stem) {
    if unpadded(row.key()) == stem { return row.key() }
  }

  given
}

// A call that's under way. Only begin_call makes one.
pub type Call {
  pub readonly name: MeterName,  // as the caller gave it
  number: Int,                   // higher than that of any call that began earlier
  stored_before: Size,           // how many readings the meter had when the call began
}

// This has to come before the meter is asked for its table.
pub fn State.begin_call(edit self, name: MeterName) -> Call {
  claim result.name == name and result.number == old @calls_begun + 1
  claim {
    listed = (old self).listed_name(name)
    if @is_sound(listed) { result.stored_before == @saved_history(listed).size }
  }

  claim identical(self, State { ..old self, calls_begun: result.number })

  stored_before = @meters.get(@listed_name(name))?.readings else 0
  @calls_begun += 1
  Call { name, number: @calls_begun, stored_before }
}

// How many readings and flags a transfer added.
pub data Receipt { readings: Size, flags: Int }

pub fn State.record_transfer(edit self, call: Call, profile: Profile, now: Moment) -> Receipt {
  spec listed = (old self).listed_name(call.name)
  spec was = (old self).saved_history(listed)
  spec was_sound = (old self).is_sound(listed)
  spec had = (old self).stored(listed)

  // The history is the old one and then the merge's additions, and the meter's entry adds it up.
  claim if succeeds and was_sound {
    is_extension(@saved_history(listed), was, profile.period)
      and @is_sound(listed)
      and any mending: merge.Mending? {
        merge.allows(had, profile.rows, call.stored_before, mending)
          and @stored(listed) == merge.merged(had, profile.rows, call.stored_before, mending)
      }
  }

  // **A table whose usable rows are all stored is saved, and adds no reading and no energy.**
  claim if was_sound and merge.holds_all(had.readings, skips.usable_in(profile.rows)) {
    if (old @meters).row(listed) is some(entry) {
      succeeds
        and @saved_history(listed) == was
        and @meters.row(listed) is some(meter)
        and meter.energy == entry.energy
    }
  }

  claim if succeeds {
    entry = (old @meters).row(listed) else Meter { last_call: now }
    @meters.row(listed) is some(meter)
      and shows_last_call(meter, entry, call, now, has_failed: false)
      and meter.last_complete == now
  }

  // **Each row either goes to the merge as a reading, or is counted as skipped.**
  claim if succeeds {
    @meters.row(listed) is some(meter)
      and usable(profile.rows).size + meter.skipped_rows == profile.rows.size
      and meter.first_skipped == profile.first_skipped
  }

  // **Each set-back that the table shows is inside overlap flags,** whatever became of its rows.
  claim if succeeds and was_sound {
    set_backs.are_flagged(profile, @saved_history(listed), @saved_set_backs(listed))
  }

  // A transfer is only refused for lack of room, and that changes nothing.
  claim if succeeds {
    (old self).has_room_for(listed)
  } else if was_sound and (old self).has_room_for(listed) {
    any mending: merge.Mending? {
      merge.allows(had, profile.rows, call.stored_before, mending)
        and merge.merged(had, profile.rows, call.stored_before, mending).readings.size > 2_000_000
    }
  }

  claim if fails { identical(self, old self) }
  claim @differs_only_for(old self, listed) and only_grew(old @pages, @pages)
  claim if (old self).is_valid() { @is_valid() and @keeps_histories(old self) } by {
    if succeeds { others_stay_valid(old self, self, listed) }
  }

  claim @keeps_decisions(old self)
  claim if (old self).is_valid() and (old self).decisions_are_valid() {
    @decisions_are_valid()
  } by {
    decisions_stay_valid(old self, self)
  }

  name = @listed_name(call.name)
  before = @meter_or_new(name, now)
  var history = @history(name)
  stored = history.map(interval => interval.reading)
  added = merge.additions(stored, before.memory(), profile.rows, call.stored_before)
  if stored.size + added.readings.size > max_history { fail Fault.history_full }
  prove if was_sound { history == was and stored == without_periods(was) }
  for at, reading in added.readings {
    invariant if was_sound { is_extension(history, was, profile.period) }
    invariant without_periods(history) == stored + added.readings[..at]

    history.push(Interval { reading, period: profile.period })
  }

  @append(name, stored.size, history[stored.size..])
  known = @set_backs_of(name)
  found = set_backs.unflagged(profile, history, known)
  if not found.is_empty() { @set_backs.put(name, SetBacks { found: known + found }) }

  after = Meter {
    ..before.after_call(call, none, now),
    last_complete: now,
    readings: history.size,
    energy: history.sum(interval => interval.reading.energy),
    flags: flags.find(history).size + known.size + found.size,
    skipped_rows: profile.rows.count(row => row is none),
    first_skipped: profile.first_skipped,
    ordered_from: added.memory.ordered_from,
    last_rows: added.memory.last_rows,
    last_size: added.memory.last_size,
  }

  @meters.put(name, after)
  prove if was_sound { @saved_history(name) == history } by {
    prove history == was + history[stored.size..]
    pages_join_up(@pages, name, history, history.size.ceil_div(page_size))
  }

  Receipt { readings: added.readings.size, flags: after.flags - before.flags }
}

pub fn State.record_fault(edit self, call: Call, fault: Fault, now: Moment) {
  spec listed = (old self).listed_name(call.name)

  // Only the time and the outcome of the meter's last call can change.
  claim identical(@pages, old @pages) and identical(@set_backs, old @set_backs)
  claim @differs_only_for(old self, listed)
  claim if succeeds {
    was = (old @meters).row(listed) else Meter { last_call: now }
    @meters.row(listed) is some(meter)
      and shows_last_call(meter, was, call, now, has_failed: true)
      and meter == Meter {
        ..was,
        last_call: meter.last_call,
        last_call_number: meter.last_call_number,
        fault: meter.fault,
      }
  }

  claim if (old self).is_valid() { @is_valid() and @keeps_histories(old self) }
  claim @keeps_decisions(old self)
  claim if (old self).is_valid() and (old self).decisions_are_valid() {
    @decisions_are_valid()
  } by {
    decisions_stay_valid(old self, self)
  }

  claim succeeds == (old self).has_room_for(listed)
  claim if fails { identical(self, old self) }

  name = @listed_name(call.name)
  @meters.put(name, @meter_or_new(name, now).after_call(call, "{fault}", now))
}

fn Meter.memory(self) -> merge.Memory {
  merge.Memory { ordered_from: @ordered_from, last_rows: @last_rows, last_size: @last_table_size() }
}

// Earlier builds didn't save this, so for their entries it's the most that it could be. If the run
// is unbroken, then the last table was the newest, and its readings are all in the run.
fn Meter.last_table_size(self) -> Size {
  if @last_size is some(size) { return size }
  if @ordered_from >= @readings { return 0 }
  if @last_rows.is_empty() { return @readings - @ordered_from }
  if @last_rows.size < skips.max_compared { @last_rows.size } else { objects.max_rows }
}

// A meter whose link drops may dial again before its first call has timed out.
fn Meter.after_call(self, call: Call, fault: Text?, now: Moment) -> Meter {
  if call.number < @last_call_number { return self }
  Meter { ..self, last_call: now, last_call_number: call.number, fault }
}

fn State.meter_or_new(self, name: MeterName, now: Moment) -> Meter {
  if @meters.get(name) is some(meter) { return meter }
  if @meters.size() >= max_meters { fail Fault.too_many_meters }
  Meter { last_call: now }
}

fn State.append(edit self, name: MeterName, stored: Size, intervals: [Interval]) {
  spec was = (old self).saved_history(name)
  spec was_sound = are_pages_of(old @pages, name, was) and stored == was.size
  claim if was_sound { are_pages_of(@pages, name, was + intervals) }
  claim identical(@meters, old @meters) and @differs_only_for(old self, name)
  claim only_grew(old @pages, @pages) and identical(@decisions, old @decisions)
  claim identical(@set_backs, old @set_backs)

  var done = 0
  while done < intervals.size {
    invariant if was_sound { are_pages_of(@pages, name, was + intervals[..done]) }

    key = (name, (stored + done) / page_size)
    var page = @pages.get(key) else Page { intervals: [] }
    part = intervals[done..].first_items(page_size - page.intervals.size)
    page.intervals.extend(part)
    @pages.put(key, page)
    done += part.size
  }
}

// ## Decisions on flags

pub fn State.decision(self, name: MeterName, flag: Flag) -> Decision? {
  @decisions.get((name, flag.position))
}

// Returns the positions of a meter's accepted flags.
pub fn State.accepted_flags(self, name: MeterName) -> Set<Int> {
  claim every position: Int {
    result.has(position) == is_accepted(@decisions, name, position)
  }

  var positions = Set<Int>()
  for row in @decisions.all().under(name) {
    invariant every position: Int {
      positions.has(position)
        == (is_accepted(@decisions, name, position) and not _rest.rows_left().has((name, position)))
    }

    if row.value().state == :accepted { positions.add(row.key().1) }
  }

  positions
}

pub type Refusal = no_such_flag | already_in_that_state

// Accepts or reopens the flag at `position`, and returns that flag.
pub fn State.decide(edit self, name: MeterName, position: Size, decision: Decision) -> Flag {
  require decision.by != ""

  spec is_a_change = is_accepted(old @decisions, name, position) != (decision.state == :accepted)

  // Any flag can be put in its other state, and anything else is refused.
  claim if (old self).is_sound(name) {
    succeeds == (is_a_change and (old self).has_flag(name, position))
      and if succeeds {
        result.position == position and (old self).is_exact(name, result)
      }
  }

  // **A decision changes no reading, no total and no other flag.**
  claim if succeeds {
    @decisions.row((name, position)) == decision
  } else {
    identical(self, old self)
  }

  claim every key: (MeterName, Int) {
    key == (name, position) or @decisions.row(key) == (old @decisions).row(key)
  }

  claim identical(@pages, old @pages) and identical(@set_backs, old @set_backs)
  claim @differs_only_for(old self, name)
  claim if (old @meters).row(name) is some(was) {
    @meters.row(name) is some(meter)
      and meter == Meter { ..was, accepted_flags: meter.accepted_flags }
  }

  claim if (old self).is_valid() { @is_valid() and @keeps_histories(old self) }
  claim if (old self).is_valid() and (old self).decisions_are_valid() {
    @decisions_are_valid()
  } by {
    if succeeds { one_decision_counts_once(old self, self, name, position) }
  }

  var meter = @meters.get(name) else fail Refusal.no_such_flag
  flag = @flag_at(name, position) else fail Refusal.no_such_flag
  if state_after(@decision(name, flag)) == decision.state { fail Refusal.already_in_that_state }

  match decision.state {
    :accepted => meter.accepted_flags += 1
    :open => meter.accepted_flags -= 1
  }

  @meters.put(name, meter)
  @decisions.put((name, position), decision)
  flag
}

// This doesn't read the whole history, since meters' saves wait while a decision is made.
fn State.flag_at(self, name: MeterName, position: Size) -> Flag? {
  if position >= first_set_back {
    index = position - first_set_back
    return @set_backs_of(name).get(index)?.flag(index)
  }

  if position == 0 { return none }
  flags.between(try @interval_at(name, position - 1), try @interval_at(name, position), position)
}

fn State.interval_at(self, name: MeterName, position: Size) -> Interval? {
  claim if @is_sound(name) { result == @saved_history(name).get(position) }

  page = try @pages.get((name, position / page_size))
  page.intervals.get(position % page_size)
}

// ## The terms of the claims

type Pages = store.Table<(MeterName, Int), Page, store.OnDisk>

// The readings in a meter's first pages.
spec fn joined(pages: Pages, name: MeterName, count: Int) -> [Interval] {
  if count <= 0 or count > 1 << 60 { return [] }
  joined(pages, name, count - 1)
    + if pages.row((name, count - 1)) is some(page) { page.intervals } else { [] }
}

// The readings in as many pages as the meter's count calls for.
pub spec fn State.saved_history(self, name: MeterName) -> [Interval] {
  meter = @meters.row(name) else return []
  joined(@pages, name, meter.readings.ceil_div(page_size))
}

pub spec fn State.saved_set_backs(self, name: MeterName) -> [SetBack] {
  if @set_backs.row(name) is some(row) { row.found } else { [] }
}

// Whether a meter's pages are just this history, cut into full pages and one more for the rest.
spec fn are_pages_of(pages: Pages, name: MeterName, history: [Interval]) -> Bool {
  every number: Int {
    first = number * page_size
    if pages.row((name, number)) is some(page) {
      0 <= first < history.size
        and page.intervals == history[first..min(first + page_size, history.size)]
    } else {
      not (0 <= first < history.size)
    }
  }
}

// Whether a meter's pages hold its history and nothing else, and its entry adds that history up
// and counts its flags.
pub spec fn State.is_sound(self, name: MeterName) -> Bool {
  history = @saved_history(name)
  are_pages_of(@pages, name, history)
    and if @meters.row(name) is some(meter) {
      meter.readings == history.size <= 2_000_000
        and meter.energy == history.sum(interval => interval.reading.energy)
        and meter.flags == flags.jumps(history) + @saved_set_backs(name).size
    } else {
      @saved_set_backs(name).is_empty()
    }
}

pub spec fn State.is_valid(self) -> Bool {
  every name: MeterName { @is_sound(name) }
}

// Whether each meter's history begins with the one that it had, and so do its set-backs.
spec fn State.keeps_histories(self, was: State) -> Bool {
  every name: MeterName {
    was.saved_history(name).is_prefix_of(@saved_history(name))
      and was.saved_set_backs(name).is_prefix_of(@saved_set_backs(name))
  }
}

// Whether an entry shows how this call ended, or else still shows one that began after it.
spec fn shows_last_call(
  meter: Meter,
  was: Meter,
  call: Call,
  now: Moment,
  has_failed: Bool,
) -> Bool {
  meter.last_call_number == max(was.last_call_number, call.number)
    and if meter.last_call_number == call.number {
      meter.last_call == now and (meter.fault is not none) == has_failed
    } else {
      meter.last_call == was.last_call and meter.fault == was.fault
    }
}

spec fn without_periods(history: [Interval]) -> [Reading] {
  history.map(interval => interval.reading)
}

// What the merge knows of a meter.
spec fn State.stored(self, name: MeterName) -> merge.Stored {
  readings = without_periods(@saved_history(name))
  meter = @meters.row(name) else Meter { last_call: Moment.epoch() }
  merge.stored_with(readings, meter.memory())
}

spec fn State.has_room_for(self, name: MeterName) -> Bool {
  @meters.row(name) is not none or @meters.count_in(:all) < 100_000
}

// Whether a history is an earlier one, followed by readings that have this period.
spec fn is_extension(history: [Interval], earlier: [Interval], period: Period) -> Bool {
  earlier.is_prefix_of(history)
    and every interval in history[earlier.size..] { interval.period == period }
}

spec fn only_grew(before: Pages, after: Pages) -> Bool {
  every key: (MeterName, Int) {
    if before.row(key) is some(was) {
      after.row(key) is some(page) and was.intervals.is_prefix_of(page.intervals)
    }
  }
}

// Whether every other meter has the entry, the set-backs and the pages that it had.
spec fn State.differs_only_for(self, was: State, name: MeterName) -> Bool {
  (every other: MeterName { other == name or @meters.row(other) == was.meters.row(other) })
    and (every other: MeterName {
      other == name or @set_backs.row(other) == was.set_backs.row(other)
    })
    and every key: (MeterName, Int) { key.0 == name or @pages.row(key) == was.pages.row(key) }
}

proof fn pages_join_up(pages: Pages, name: MeterName, history: [Interval], count: Int) {
  require are_pages_of(pages, name, history), 0 <= count <= 1 << 60
  claim joined(pages, name, count) == history[..min(count * page_size, history.size)]

  if count > 0 { pages_join_up(pages, name, history, count - 1) }
}

// **A change for one meter leaves every other's history alone.**
proof fn others_stay_valid(before: State, after: State, name: MeterName) {
  require before.is_valid(), after.differs_only_for(before, name)
  claim every other: MeterName {
    if other != name {
      after.saved_history(other) == before.saved_history(other) and after.is_sound(other)
    }
  } by {
    history = before.saved_history(other)
    pages_join_up(after.pages, other, history, history.size.ceil_div(page_size))
  }
}

// Staff's decisions on flags.
part of state

pub fn State.decision(self, name: MeterName, flag: Flag) -> Decision? {
  @decisions.get((name, flag.position))
}

// Returns the positions of a meter's accepted flags.
pub fn State.accepted_flags(self, name: MeterName) -> Set<Int> {
  claim every position: Int {
    result.has(position) == is_accepted(@decisions, name, position)
  }

  var positions = Set<Int>()
  for row in @decisions.all().under(name) {
    invariant every position: Int {
      positions.has(position)
        == (is_accepted(@decisions, name, position) and not _rest.rows_left().has((name, position)))
    }

    if row.value().state == :accepted { positions.add(row.key().1) }
  }

  positions
}

pub type Refusal = no_such_flag | already_in_that_state

// Accepts or reopens the flag at `position`, and returns that flag.
pub fn State.decide(edit self, name: MeterName, position: Size, decision: Decision) -> Flag {
  require decision.by != ""

  spec is_a_change = is_accepted(old @decisions, name, position) != (decision.state == :accepted)

  // Any flag can be put in its other state, and anything else is refused.
  claim if (old self).is_sound(name) {
    succeeds == (is_a_change and (old self).has_flag(name, position))
      and if succeeds {
        result.position == position and (old self).is_exact(name, result)
      }
  }

  // **A decision changes no reading, no total and no other flag.**
  claim if succeeds {
    @decisions.row((name, position)) == decision
  } else {
    identical(self, old self)
  }

  claim every key: (MeterName, Int) {
    key == (name, position) or @decisions.row(key) == (old @decisions).row(key)
  }

  claim identical(@pages, old @pages) and identical(@set_backs, old @set_backs)
  claim @differs_only_for(old self, name)
  claim if (old @meters).row(name) is some(was) {
    @meters.row(name) is some(meter)
      and meter == Meter { ..was, accepted_flags: meter.accepted_flags }
  }

  claim if (old self).is_valid() { @is_valid() and @keeps_histories(old self) }
  claim if (old self).is_valid() and (old self).decisions_are_valid() {
    @decisions_are_valid()
  } by {
    if succeeds { one_decision_counts_once(old self, self, name, position) }
  }

  var meter = @meters.get(name) else fail Refusal.no_such_flag
  flag = @flag_at(name, position) else fail Refusal.no_such_flag
  if state_after(@decision(name, flag)) == decision.state { fail Refusal.already_in_that_state }

  match decision.state {
    :accepted => meter.accepted_flags += 1
    :open => meter.accepted_flags -= 1
  }

  @meters.put(name, meter)
  @decisions.put((name, position), decision)
  flag
}

// This doesn't read the whole history, since meters' saves wait while a decision is made.
fn State.flag_at(self, name: MeterName, position: Size) -> Flag? {
  if position >= first_set_back {
    index = position - first_set_back
    return @set_backs_of(name).get(index)?.flag(index)
  }

  if position == 0 { return none }
  flags.between(try @interval_at(name, position - 1), try @interval_at(name, position), position)
}

// ## The terms of the claims

type Decisions = store.Table<(MeterName, Int), Decision, store.OnDisk>

spec fn is_accepted(decided: Decisions, name: MeterName, position: Int) -> Bool {
  decided.row((name, position)) is some(decision) and decision.state == :accepted
}

// How many of a meter's first positions have an accepted flag.
spec fn count_accepted(decided: Decisions, name: MeterName, size: Int) -> Int {
  if size <= 0 or size > 1 << 60 { return 0 }
  count_accepted(decided, name, size - 1) + Int(is_accepted(decided, name, size - 1))
}

// A position that's past those of all of a meter's flags.
spec fn State.end_of_flags(self, name: MeterName) -> Int {
  first_set_back + @saved_set_backs(name).size
}

spec fn State.has_flag(self, name: MeterName, position: Int) -> Bool {
  intervals = @saved_intervals(name)
  first_set_back <= position < @end_of_flags(name)
    or (1 <= position < intervals.size and flags.jump_before(intervals, position) != 0s)
}

// Whether the flag is of just the time of the set-back or the jump at its position.
spec fn State.is_exact(self, name: MeterName, flag: Flag) -> Bool {
  flags.is_exact(@saved_intervals(name), flag) or flags.is_set_back(@saved_set_backs(name), flag)
}

// Whether each decision is on a flag that exists, so that a new flag has none, and each meter's
// entry counts its accepted flags.
spec fn State.decisions_are_valid(self) -> Bool {
  (every key: (MeterName, Int) { @decisions.row(key) is none or @has_flag(key.0, key.1) })
    and every name: MeterName { @counts_accepted(name) }
}

spec fn State.counts_accepted(self, name: MeterName) -> Bool {
  meter = @meters.row(name) else return true
  meter.accepted_flags == count_accepted(@decisions, name, @end_of_flags(name))
}

spec fn State.keeps_decisions(self, was: State) -> Bool {
  identical(@decisions, was.decisions) and every name: MeterName {
    (@meters.row(name)?.accepted_flags else 0) == (was.meters.row(name)?.accepted_flags else 0)
  }
}

// **A decision stays with its own flag as the history grows.**
proof fn decisions_stay_valid(before: State, after: State) {
  require before.is_valid(), before.decisions_are_valid()
  require after.is_valid(), after.keeps_histories(before), after.keeps_decisions(before)
  claim after.decisions_are_valid()

  // No decision is on a flag that's new, or on a new meter's, so the counts stay as they were.
  prove every name: MeterName { after.counts_accepted(name) }
}

proof fn one_decision_counts_once(before: State, after: State, name: MeterName, position: Size) {
  require every key: (MeterName, Int) {
    key == (name, position) or after.decisions.row(key) == before.decisions.row(key)
  }

  claim every other: MeterName {
    size = before.end_of_flags(other)
    differs_by_one_flag(before.decisions, after.decisions, other, position, size)
  }
}

spec fn differs_by_one_flag(
  before: Decisions,
  after: Decisions,
  name: MeterName,
  position: Size,
  size: Int,
) -> Bool {
  change = Int(is_accepted(after, name, position)) - Int(is_accepted(before, name, position))
  count_accepted(after, name, size)
    == count_accepted(before, name, size) + if position < size { change } else { 0 }
}

// The terms and lemmas for state.stet's claims about decisions on flags.
part of state

type Decisions = store.Table<(MeterName, Int), Decision, store.OnDisk>

spec fn is_accepted(decided: Decisions, name: MeterName, position: Int) -> Bool {
  decided.row((name, position)) is some(decision) and decision.state == :accepted
}

// How many of a meter's first positions have an accepted flag.
spec fn count_accepted(decided: Decisions, name: MeterName, size: Int) -> Int {
  if size <= 0 or size > 1 << 60 { return 0 }
  count_accepted(decided, name, size - 1) + Int(is_accepted(decided, name, size - 1))
}

// A position that's past those of all of a meter's flags.
spec fn State.end_of_flags(self, name: MeterName) -> Int {
  first_set_back + @saved_set_backs(name).size
}

spec fn State.has_flag(self, name: MeterName, position: Int) -> Bool {
  history = @saved_history(name)
  first_set_back <= position < @end_of_flags(name)
    or (1 <= position < history.size and flags.jump_before(history, position) != 0s)
}

// Whether the flag is of just the time of the set-back or the jump at its position.
spec fn State.is_exact(self, name: MeterName, flag: Flag) -> Bool {
  flags.is_exact(@saved_history(name), flag) or flags.is_set_back(@saved_set_backs(name), flag)
}

// Whether each decision is on a flag that exists, so that a new flag has none, and each meter's
// entry counts its accepted flags.
spec fn State.decisions_are_valid(self) -> Bool {
  (every key: (MeterName, Int) { @decisions.row(key) is none or @has_flag(key.0, key.1) })
    and every name: MeterName { @counts_accepted(name) }
}

spec fn State.counts_accepted(self, name: MeterName) -> Bool {
  meter = @meters.row(name) else return true
  meter.accepted_flags == count_accepted(@decisions, name, @end_of_flags(name))
}

spec fn State.keeps_decisions(self, was: State) -> Bool {
  identical(@decisions, was.decisions) and every name: MeterName {
    (@meters.row(name)?.accepted_flags else 0) == (was.meters.row(name)?.accepted_flags else 0)
  }
}

// **A decision stays with its own flag as the history grows.**
proof fn decisions_stay_valid(before: State, after: State) {
  require before.is_valid(), before.decisions_are_valid()
  require after.is_valid(), after.keeps_histories(before), after.keeps_decisions(before)
  claim after.decisions_are_valid()

  // No decision is on a flag that's new, or on a new meter's, so the counts stay as they were.
  prove every name: MeterName { after.counts_accepted(name) }
}

proof fn one_decision_counts_once(before: State, after: State, name: MeterName, position: Size) {
  require every key: (MeterName, Int) {
    key == (name, position) or after.decisions.row(key) == before.decisions.row(key)
  }

  claim every other: MeterName {
    size = before.end_of_flags(other)
    differs_by_one_flag(before.decisions, after.decisions, other, position, size)
  }
}

spec fn differs_by_one_flag(
  before: Decisions,
  after: Decisions,
  name: MeterName,
  position: Size,
  size: Int,
) -> Bool {
  change = Int(is_accepted(after, name, position)) - Int(is_accepted(before, name, position))
  count_accepted(after, name, size)
    == count_accepted(before, name, size) + if position < size { change } else { 0 }
}

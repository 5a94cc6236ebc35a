// The terms and lemmas for state.stet's claims about decisions on flags.
part of state

type Decisions = store.Table<(MeterName, Int), Decision, store.OnDisk>

spec fn is_accepted(decided: Decisions, name: MeterName, position: Int) -> Bool {
  decided.row((name, position)) is some(decision) and decision.state == :accepted
}

// How many of a meter's first readings have an accepted flag.
spec fn count_accepted(decided: Decisions, name: MeterName, size: Int) -> Int {
  if size <= 0 or size > 1 << 60 { return 0 }
  count_accepted(decided, name, size - 1) + Int(is_accepted(decided, name, size - 1))
}

spec fn has_flag(history: [Interval], position: Int) -> Bool {
  1 <= position < history.size and flags.jump_before(history, position) != 0s
}

// Whether each decision is on a flag that exists, so that a new flag has none, and each meter's
// entry counts its accepted flags.
spec fn State.decisions_are_valid(self) -> Bool {
  (every key: (MeterName, Int) {
    @decisions.row(key) is none or has_flag(@saved_history(key.0), key.1)
  }) and every name: MeterName { @counts_accepted(name) }
}

spec fn State.counts_accepted(self, name: MeterName) -> Bool {
  meter = @meters.row(name) else return true
  meter.accepted_flags == count_accepted(@decisions, name, meter.readings)
}

spec fn State.keeps_decisions(self, was: State) -> Bool {
  identical(@decisions, was.decisions) and every name: MeterName {
    (@meters.row(name)?.accepted_flags else 0) == (was.meters.row(name)?.accepted_flags else 0)
  }
}

// **A decision stays with its own flag as the history grows.**
proof fn decisions_stay_valid(before: State, after: State) {
  require before.is_valid(), before.decisions_are_valid()
  require after.is_valid(), after.keeps_histories(before), after.keeps_decisions(before)
  claim after.decisions_are_valid()

  prove every name: MeterName { after.counts_accepted(name) } by {
    new_flags_are_open(
      before.decisions,
      name,
      before.saved_history(name).size,
      after.saved_history(name).size,
    )
  }
}

proof fn new_flags_are_open(decided: Decisions, name: MeterName, old_size: Int, size: Int) {
  require 0 <= old_size <= size <= 1 << 60
  require every position in old_size..size { decided.row((name, position)) is none }
  claim count_accepted(decided, name, size) == count_accepted(decided, name, old_size)

  if size > old_size { new_flags_are_open(decided, name, old_size, size - 1) }
}

proof fn one_decision_counts_once(before: State, after: State, name: MeterName, position: Size) {
  require every key: (MeterName, Int) {
    key == (name, position) or after.decisions.row(key) == before.decisions.row(key)
  }

  claim every other: MeterName {
    size = before.meters.row(other)?.readings else 0
    differs_by_one_flag(before.decisions, after.decisions, other, position, size)
  }
}

spec fn differs_by_one_flag(
  before: Decisions,
  after: Decisions,
  name: MeterName,
  position: Size,
  size: Int,
) -> Bool {
  change = Int(is_accepted(after, name, position)) - Int(is_accepted(before, name, position))
  count_accepted(after, name, size)
    == count_accepted(before, name, size) + if position < size { change } else { 0 }
}

// Finds the set-backs that a table shows and the stored readings don't, because the rows that show
// them were skipped or taken for repeats.
must only panic explicitly

import sorted { SortedMap }
import ./flags { is_overlapped, SetBack }
import ./readings { Interval, Period, Profile, Reading, TimedRow }

// Returns the table's set-backs that need flags of their own. `history` includes what the table
// added, and `known` is the set-backs that already have such flags.
pub fn unflagged(profile: Profile, history: [Interval], known: [SetBack]) -> List<SetBack> {
  claim are_flagged(profile, history, known + result)

  shown = shown_by(profile, history)
  if shown.is_empty() { return [] }

  var flagged = Times {}
  for flag in flags.all(history, known) {
    if flag.kind == :overlap { flagged.add(flag.from, flag.to) }
  }

  var found = List<SetBack>()
  for at, set_back in shown {
    invariant every moment: Moment {
      if flagged.has(moment) { is_overlapped(history, known + found, moment) }
    }

    invariant every done in shown[..at] { is_inside(done.from, done.to, history, known + found) }

    if flagged.has_all(set_back.from, set_back.to) { continue }
    flagged.add(set_back.from, set_back.to)
    found.push(set_back)
  }

  found
}

fn shown_by(profile: Profile, history: [Interval]) -> List<SetBack> {
  claim every at in 1..profile.timed_rows.size {
    (earlier, row) = (profile.timed_rows[at - 1], profile.timed_rows[at])
    if row.end <= earlier.end {
      any set_back in result {
        set_back.from == row.end - length_of(row, history, profile.period)
          and set_back.to == earlier.end
      }
    }
  }

  rows = profile.timed_rows
  var steps_back = List<Size>()
  for at in 1..rows.size {
    invariant every done in 1..at {
      if rows[done].end <= rows[done - 1].end { steps_back.has(done) }
    }

    if rows[at].end <= rows[at - 1].end { steps_back.push(at) }
  }

  if steps_back.is_empty() { return [] }

  // A stored reading keeps its length, even if the capture period has changed since.
  var lengths = Map.of(steps_back, at => (rows[at], profile.period))
  for done, interval in history {
    invariant every at in steps_back {
      lengths.get(rows[at]) == length_of(rows[at], history[..done], profile.period)
    }

    row = TimedRow { end: interval.reading.end, energy: interval.reading.energy }
    if edit lengths.get(row) is some(length) { length = interval.period }
  }

  shown = steps_back.map(at => {
    length = lengths.get(rows[at]) else panic("every row has a length")
    SetBack { from: rows[at].end - length, to: rows[at - 1].end }
  })

  prove every index, at in steps_back {
    shown[index].from == rows[at].end - length_of(rows[at], history, profile.period)
      and shown[index].to == rows[at - 1].end
  }

  shown
}

// A set of times, as the start and end of each of its stretches. No two of those touch.
type Times { stretches: SortedMap<Moment, Moment> = SortedMap.new() }

fn Times.has_all(self, from: Moment, to: Moment) -> Bool {
  claim if result and @stretches.is_valid() {
    every moment: Moment {
      if from <= moment < to { @has(moment) }
    }
  }

  @last_starting_by(from) is some((_, end)) and to <= end
}

fn Times.add(edit self, from: Moment, to: Moment) {
  proved require @stretches.is_valid()
  claim @stretches.is_valid()
  claim every moment: Moment {
    if @has(moment) { (old self).has(moment) or from <= moment < to }
  }

  var start = from, end = to
  while @last_starting_by(end) is some((other_start, other_end)) and start <= other_end {
    invariant every moment: Moment {
      if @has(moment) or start <= moment < end { (old self).has(moment) or from <= moment < to }
    }

    _ = @stretches.remove(other_start)
    (start, end) = (min(start, other_start), max(end, other_end))
  }

  _ = @stretches.put(start, end)
}

fn Times.last_starting_by(self, time: Moment) -> (Moment, Moment)? {
  claim if result is some((start, end)) and @stretches.is_valid() {
    start <= time
      and any entry in @stretches.entries() { entry.key == start and entry.value == end }
  }

  for entry in @stretches.iter().at_most(time).descending() { return (entry.key, entry.value) }
  none
}

// ## The terms of the claims

// Whether each time that the table goes back over is inside overlap flags.
pub spec fn are_flagged(profile: Profile, history: [Interval], set_backs: [SetBack]) -> Bool {
  every at in 1..profile.timed_rows.size {
    (earlier, row) = (profile.timed_rows[at - 1], profile.timed_rows[at])
    if row.end <= earlier.end {
      is_inside(row.end - length_of(row, history, profile.period), earlier.end, history, set_backs)
    }
  }
}

spec fn is_inside(from: Moment, to: Moment, history: [Interval], set_backs: [SetBack]) -> Bool {
  every moment: Moment {
    if from <= moment < to { is_overlapped(history, set_backs, moment) }
  }
}

// The length of the last stored reading that the row equals, or else the table's capture period.
spec fn length_of(row: TimedRow, history: [Interval], period: Period) -> Duration {
  claim 1s <= result <= 24h

  last = history.last() else return period
  if last.reading.end == row.end and row.energy == last.reading.energy { return last.period }
  length_of(row, history[..history.size - 1], period)
}

spec fn Times.has(self, moment: Moment) -> Bool {
  any entry in @stretches.entries() { entry.key <= moment < entry.value }
}

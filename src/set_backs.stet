// Finds the set-backs that a table shows and the stored readings don't, because the rows that show
// them were skipped or taken for repeats.
must only panic explicitly

import sorted { SortedMap }
import ./flags { History, is_overlapped, SetBack }
import ./readings { Interval, Period, Profile, Row }

// Returns the table's set-backs that need flags of their own. `history` includes the readings
// that the table added.
pub fn unflagged(profile: Profile, history: History) -> List<SetBack> {
  claim are_flagged(profile, history.intervals, history.set_backs + result)

  (intervals, known) = (history.intervals, history.set_backs)
  shown = shown_by(profile, intervals)
  if shown.is_empty() { return [] }

  var flagged = Times {}
  for flag in flags.all(history) {
    if flag.kind == :overlap { flagged.add(flag.from, flag.to) }
  }

  var found = List<SetBack>()
  for at, set_back in shown {
    invariant every moment: Moment {
      if flagged.has(moment) { is_overlapped(intervals, known + found, moment) }
    }

    invariant every done in shown[..at] { is_inside(done.from, done.to, intervals, known + found) }

    if flagged.has_all(set_back.from, set_back.to) { continue }
    flagged.add(set_back.from, set_back.to)
    found.push(set_back)
  }

  found
}

fn shown_by(profile: Profile, intervals: [Interval]) -> List<SetBack> {
  claim every at, row in profile.rows {
    if row.end is some(end) and last_time(profile.rows[..at]) is some(earlier) and end <= earlier {
      any set_back in result {
        set_back.from == end - length_of(row, intervals, profile.period) and set_back.to == earlier
      }
    }
  }

  steps = steps_back(profile.rows)
  if steps.is_empty() { return [] }

  // A stored reading keeps its length, even if the capture period has changed since.
  var lengths = Map.of(steps, step => (step.row, profile.period))
  for done, interval in intervals {
    invariant every step in steps {
      lengths.get(step.row) == length_of(step.row, intervals[..done], profile.period)
    }

    row = Row { end: interval.reading.end, energy: interval.reading.energy }
    if edit lengths.get(row) is some(length) { length = interval.period }
  }

  shown = steps.map(step => {
    length = lengths.get(step.row) else panic("every row has a length")
    SetBack { from: step.end - length, to: step.earlier }
  })

  prove every index, step in steps {
    shown[index].from == step.end - length_of(step.row, intervals, profile.period)
      and shown[index].to == step.earlier
  }

  shown
}

// This row ends at `end`, and the last one before it that has a usable time ends no sooner.
data StepBack { row: Row, end: Moment, earlier: Moment }

fn steps_back(rows: [Row]) -> List<StepBack> {
  claim every at, row in rows {
    if row.end is some(end) and last_time(rows[..at]) is some(earlier) and end <= earlier {
      result.has(StepBack { row, end, earlier })
    }
  }

  var steps = List<StepBack>(), previous: Moment? = none
  for at, row in rows {
    invariant previous == last_time(rows[..at])

    end = row.end else continue
    if previous is some(earlier) and end <= earlier { steps.push(StepBack { row, end, earlier }) }
    previous = end
  }

  steps
}

// A set of times, as the start and end of each of its stretches. No two of those touch.
type Times { stretches: SortedMap<Moment, Moment> = SortedMap.new() }

fn Times.has_all(self, from: Moment, to: Moment) -> Bool {
  claim if result and @stretches.is_valid() {
    every moment: Moment {
      if from <= moment < to { @has(moment) }
    }
  }

  @last_starting_by(from) is some((_, end)) and to <= end
}

fn Times.add(edit self, from: Moment, to: Moment) {
  proved require @stretches.is_valid()
  claim @stretches.is_valid()
  claim every moment: Moment {
    if @has(moment) { (old self).has(moment) or from <= moment < to }
  }

  var start = from, end = to
  while @last_starting_by(end) is some((other_start, other_end)) and start <= other_end {
    invariant every moment: Moment {
      if @has(moment) or start <= moment < end { (old self).has(moment) or from <= moment < to }
    }

    _ = @stretches.remove(other_start)
    (start, end) = (min(start, other_start), max(end, other_end))
  }

  _ = @stretches.put(start, end)
}

fn Times.last_starting_by(self, time: Moment) -> (Moment, Moment)? {
  claim if result is some((start, end)) and @stretches.is_valid() {
    start <= time
      and any entry in @stretches.entries() { entry.key == start and entry.value == end }
  }

  for entry in @stretches.iter().at_most(time).descending() { return (entry.key, entry.value) }
  none
}

// ## The terms of the claims

// Whether each time that the table goes back over is inside overlap flags.
pub spec fn are_flagged(profile: Profile, intervals: [Interval], set_backs: [SetBack]) -> Bool {
  every at, row in profile.rows {
    if row.end is some(end) and last_time(profile.rows[..at]) is some(earlier) and end <= earlier {
      is_inside(end - length_of(row, intervals, profile.period), earlier, intervals, set_backs)
    }
  }
}

// The end of the last row that has a usable time, even if that row is skipped.
spec fn last_time(rows: [Row]) -> Moment? {
  last = rows.last() else return none
  last.end else last_time(rows[..rows.size - 1])
}

spec fn is_inside(from: Moment, to: Moment, intervals: [Interval], set_backs: [SetBack]) -> Bool {
  every moment: Moment {
    if from <= moment < to { is_overlapped(intervals, set_backs, moment) }
  }
}

// The length of the last stored reading that the row equals, or else the table's capture period.
spec fn length_of(row: Row, intervals: [Interval], period: Period) -> Duration {
  claim 1s <= result <= 24h

  last = intervals.last() else return period
  if row.end == last.reading.end and row.energy == last.reading.energy { return last.period }
  length_of(row, intervals[..intervals.size - 1], period)
}

spec fn Times.has(self, moment: Moment) -> Bool {
  any entry in @stretches.entries() { entry.key <= moment < entry.value }
}

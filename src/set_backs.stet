// Finds the set-backs that a table shows and the stored readings don't, because the rows that show
// them were skipped or taken for repeats.
must only panic explicitly

import sorted { SortedMap }
import ./flags { SetBack }
import ./readings { Interval, Period, Profile, Reading, TimedRow }

// Returns the table's set-backs that need flags of their own. `history` includes what the table
// added, and `known` is the set-backs that already have such flags.
pub fn unflagged(profile: Profile, history: [Interval], known: [SetBack]) -> List<SetBack> {
  shown = shown_by(profile, history)
  if shown.is_empty() { return [] }

  var flagged = Times {}
  for flag in flags.all(history, known) {
    if flag.kind == :overlap { flagged.add(flag.from, flag.to) }
  }

  var found = List<SetBack>()
  for set_back in shown {
    if flagged.has_all(set_back.from, set_back.to) { continue }
    flagged.add(set_back.from, set_back.to)
    found.push(set_back)
  }

  found
}

fn shown_by(profile: Profile, history: [Interval]) -> List<SetBack> {
  rows = profile.timed_rows
  var steps_back = List<Size>()
  for at in 1..rows.size {
    if rows[at].end <= rows[at - 1].end { steps_back.push(at) }
  }

  if steps_back.is_empty() { return [] }

  // A stored reading keeps its length, even if the capture period has changed since.
  var lengths = Map.of(steps_back, at => (rows[at], profile.period))
  for interval in history {
    row = TimedRow { end: interval.reading.end, energy: interval.reading.energy }
    if edit lengths.get(row) is some(length) { length = interval.period }
  }

  steps_back.map(at => {
    length = lengths.get(rows[at]) else panic("every row has a length")
    SetBack { from: rows[at].end - length, to: rows[at - 1].end }
  })
}

// A set of times, as the start and end of each of its stretches. No two of those touch.
type Times { stretches: SortedMap<Moment, Moment> = SortedMap.new() }

fn Times.has_all(self, from: Moment, to: Moment) -> Bool {
  @last_starting_by(from) is some((_, end)) and to <= end
}

fn Times.add(edit self, from: Moment, to: Moment) {
  var start = from, end = to
  while @last_starting_by(end) is some((other_start, other_end)) and start <= other_end {
    _ = @stretches.remove(other_start)
    (start, end) = (min(start, other_start), max(end, other_end))
  }

  _ = @stretches.put(start, end)
}

fn Times.last_starting_by(self, time: Moment) -> (Moment, Moment)? {
  for entry in @stretches.iter().at_most(time).descending() { return (entry.key, entry.value) }
  none
}

// Finds the gaps and overlaps in a meter's history. It goes by the timestamps alone, since meters
// differ in whether and how they report that their clock was set.
must only panic explicitly

import ./readings { Interval }

pub type Kind = gap | overlap

// The time from `from` to `to` was skipped or repeated, just before the reading at `position`. The
// flag of a SetBack has no reading, and its position is past that of any reading.
pub data Flag { kind: Kind, position: Size, from: Moment, to: Moment }

// Time that a table went back over, where the stored readings don't show it (set_backs.stet).
pub data SetBack { from: Moment, to: Moment }

// All that's been stored from a meter's tables: its readings in the order that they were stored,
// and the set-backs that have flags of their own, in the order that they were found.
pub data History { intervals: List<Interval>, set_backs: List<SetBack> = [] }

// The position of a meter's first SetBack. Decisions are saved by position, so this can't change.
pub const first_set_back = 1_000_000_000

pub spec fn is_flagged(flags: [Flag], kind: Kind, moment: Moment) -> Bool {
  any flag in flags { flag.kind == kind and flag.from <= moment < flag.to }
}

// How long after the previous reading's end this one starts. It's negative if it starts earlier.
pub spec fn jump_before(intervals: [Interval], position: Int) -> Duration {
  require 1 <= position < intervals.size

  intervals[position].reading.end - intervals[position].period - intervals[position - 1].reading.end
}

// Whether the flag is of just the time that was skipped or repeated before its reading.
pub spec fn is_exact(intervals: [Interval], flag: Flag) -> Bool {
  if not (1 <= flag.position < intervals.size) { return false }
  (ended, jump) = (intervals[flag.position - 1].reading.end, jump_before(intervals, flag.position))
  match flag.kind {
    :gap => jump > 0s and flag.from == ended and flag.to - flag.from == jump
    :overlap => jump < 0s and flag.to == ended and flag.from - flag.to == jump
  }
}

// Whether the flag is that of one of these set-backs.
pub spec fn is_set_back(set_backs: [SetBack], flag: Flag) -> Bool {
  set_backs.get(flag.position - first_set_back) is some(set_back)
    and flag.kind == :overlap
    and flag.from == set_back.from
    and flag.to == set_back.to
}

// Whether the readings or the set-backs go back over this moment.
pub spec fn is_overlapped(intervals: [Interval], set_backs: [SetBack], moment: Moment) -> Bool {
  (any position in 1..intervals.size {
    intervals[position].reading.end - intervals[position].period
      <= moment
      < intervals[position - 1].reading.end
  }) or any set_back in set_backs { set_back.from <= moment < set_back.to }
}

// How many readings don't start where the previous one ended.
pub spec fn jumps(intervals: [Interval]) -> Int {
  range_list(1, intervals.size).count(position => jump_before(intervals, position) != 0s)
}

// Whether the flags are in the order of their readings, with at most one for each.
pub spec fn are_in_order(flags: [Flag]) -> Bool {
  every later in 0..flags.size {
    every earlier in 0..later { flags[earlier].position < flags[later].position }
  }
}

// Returns the flags of a meter's readings, and then those of its set-backs.
pub fn all(history: History) -> List<Flag> {
  claim result.size == find(history.intervals).size + history.set_backs.size
    and find(history.intervals).is_prefix_of(result)
  claim every index, flag in result[find(history.intervals).size..] {
    flag.position == first_set_back + index and is_set_back(history.set_backs, flag)
  }

  // Paging relies on this.
  claim if history.intervals.size <= first_set_back { are_in_order(result) }

  find(history.intervals)
    + List.filled_by(history.set_backs.size, index => history.set_backs[index].flag(index))
}

// Returns the flag of the meter's set-back that has this index.
pub fn SetBack.flag(self, index: Size) -> Flag {
  proved require index <= 1 << 48

  Flag { kind: :overlap, position: first_set_back + index, from: @from, to: @to }
}

pub fn find(intervals: [Interval]) -> List<Flag> {
  // Each reading that doesn't start where the previous one ended has a flag, and no other does.
  claim every position in 1..intervals.size {
    if jump_before(intervals, position) != 0s {
      any flag in result { flag.position == position }
    }
  }

  claim every flag in result { is_exact(intervals, flag) }
  claim result.size == jumps(intervals)

  // Paging relies on this.
  claim are_in_order(result)

  var flags = List<Flag>()
  for position in 1..intervals.size {
    if between(intervals[position - 1], intervals[position], position) is some(flag) {
      flags.push(flag)
    }
  }

  flags
}

// Returns the flag, if any, of the reading `next`, which is stored at `position`.
pub fn between(previous: Interval, next: Interval, position: Size) -> Flag? {
  (expected, actual) = (previous.reading.end, next.start())
  if actual > expected {
    return Flag { kind: :gap, position, from: expected, to: actual }
  }

  if actual < expected {
    return Flag { kind: :overlap, position, from: actual, to: expected }
  }

  none
}

// ## What staff rely on

pub spec fn covers(interval: Interval, moment: Moment) -> Bool {
  interval.reading.end - interval.period <= moment < interval.reading.end
}

// **No time is billed twice without a flag,** however far apart the two readings are.
pub proof fn every_overlap_is_flagged(
  intervals: [Interval],
  first: Int,
  second: Int,
  moment: Moment,
) {
  require 0 <= first < second < intervals.size
  require covers(intervals[first], moment), covers(intervals[second], moment)
  claim is_flagged(find(intervals), :overlap, moment)

  going_back_is_flagged(intervals, first, second, moment)
}

// **No time goes unbilled without a flag,** if one reading is before it and a later one is after
// it.
pub proof fn every_gap_is_flagged(intervals: [Interval], first: Int, second: Int, moment: Moment) {
  require 0 <= first < second < intervals.size
  require intervals[first].reading.end <= moment < intervals[second].start()
  require every interval in intervals { not covers(interval, moment) }
  claim is_flagged(find(intervals), :gap, moment)

  if intervals[second - 1].reading.end > moment {
    every_gap_is_flagged(intervals, first, second - 1, moment)
  }
}

// **The overlap flags that staff see cover just the time that was gone back over.**
pub proof fn overlaps_are_listed(history: History, moment: Moment) {
  claim is_flagged(all(history), :overlap, moment)
    == is_overlapped(history.intervals, history.set_backs, moment)
}

proof fn going_back_is_flagged(intervals: [Interval], first: Int, second: Int, moment: Moment) {
  require 0 <= first < second < intervals.size
  require intervals[second].start() <= moment < intervals[first].reading.end
  claim is_flagged(find(intervals), :overlap, moment)

  if intervals[second - 1].reading.end <= moment {
    going_back_is_flagged(intervals, first, second - 1, moment)
  }
}

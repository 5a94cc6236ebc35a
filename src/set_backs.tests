import ./helpers/samples { interval_to, minute, profile_of }

// Each row has 1 Wh, and ends at one of these minutes.
fn table_of(ends: [Int], period: Period) -> Profile {
  profile_of(ends.map(end => some(interval_to(end).reading)), period)
}

test "a row that starts early, but ends later than the one before it, is no set-back" {
  expect unflagged(table_of([15, 16], 15m), History { intervals: [] }) == []
}

test "a new capture period doesn't flag a stored set-back again" {
  intervals = [15, 30, 15].map(end => interval_to(end, 15m))
  expect unflagged(table_of([15, 30, 15], 30m), History { intervals }) == []
  expect unflagged(table_of([15, 30, 10], 30m), History { intervals })
    == [SetBack { from: minute(-20), to: minute(30) }]
}

type Minute = Int where 0 <= it <= 30
type Length = Int where 1 <= it <= 3
type Jump = Int where -3 <= it <= 6

// Clocks that mostly run forward leave room between their set-backs.
fn ends_after(start: Minute, jumps: [Jump]) -> List<Int> {
  List.filled_by(jumps.size, at => start + jumps[..at].sum())
}

test "a set-back gets a flag just if one of its minutes is in no overlap flag" (
  stored_ends: (Minute, List<Jump>),
  earlier: List<(Minute, Length)>,
  table_ends: (Minute, List<Jump>),
  length: Length,
) {
  intervals = ends_after(stored_ends.0, stored_ends.1).map(end => interval_to(end, 1m * length))
  known = earlier.map(((from, size)) => SetBack { from: minute(from), to: minute(from + size) })
  ends = ends_after(table_ends.0, table_ends.1)

  var expected = List<SetBack>()
  for at in 1..ends.size {
    if ends[at] > ends[at - 1] { continue }
    overlaps = flags.all(History { intervals, set_backs: known + expected })
      .filter(flag => flag.kind == :overlap)
    from = ends[at] - length
    minutes = List.filled_by(ends[at - 1] - from, i => minute(from + i))
    if not minutes.all(time => overlaps.any(flag => flag.from <= time < flag.to)) {
      expected.push(SetBack { from: minute(from), to: minute(ends[at - 1]) })
    }
  }

  expect unflagged(table_of(ends, 1m * length), History { intervals, set_backs: known }) == expected
}

import ./helpers/samples { interval_to }

// Describes the flags of readings that end at these minutes.
fn flags_of(ends: [Int]) -> List<Text> {
  find(ends.map(end => interval_to(end))).map(flag => {
    "{flag.kind.name} {flag.from.seconds() / 60} to {flag.to.seconds() / 60} at {flag.position}"
  })
}

expect flags_of([]) == []
expect flags_of([15]) == []
expect flags_of([15, 30, 45]) == []
expect flags_of([15, 90, 105]) == ["gap 15 to 75 at 1"]
expect flags_of([15, 30, 45, 30, 45]) == ["overlap 15 to 45 at 3"]
expect flags_of([15, 15]) == ["overlap 0 to 15 at 1"]

test "a change of less than one interval is flagged" {
  expect flags_of([15, 31, 45]) == ["gap 15 to 16 at 1", "overlap 30 to 31 at 2"]
}

test "one wild timestamp is flagged on both sides, and doesn't taint later readings" {
  expect flags_of([15, 9_000_000, 45, 60])
    == ["gap 15 to 8999985 at 1", "overlap 30 to 9000000 at 2"]
}

test "each reading is judged by its own period" {
  expect find([interval_to(15), interval_to(45, 30m), interval_to(50, 5m)]) == []
}

// With so few different readings, there are many partial matches.
fn two_kinds(bits: [Bool]) -> List<Reading> {
  bits.map(bit => Reading { end: Moment.epoch(), energy: if bit { 1 } else { 0 } })
}

fn find_slowly(stored: [Reading], table: [Reading]) -> Int {
  for at in 0..stored.size {
    shared = min(stored.size - at, table.size)
    if stored[at..at + shared] == table[..shared] { return at }
  }

  stored.size
}

test "the search agrees with a plain one" (stored: List<Bool>, table: List<Bool>) {
  expect find(two_kinds(stored), two_kinds(table))
    == find_slowly(two_kinds(stored), two_kinds(table))
}

test "a long run of equal rows doesn't make it slow" {
  stored = two_kinds(List.filled(200_000, false))
  table = two_kinds(List.filled(50_000, false) + [true])
  expect find(stored, table) == 150_000
}

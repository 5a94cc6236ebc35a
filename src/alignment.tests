// With so few different readings, there are many partial matches.
fn rows(bits: [Bool]) -> List<Reading> {
  bits.map(bit => Reading { end: Moment.epoch(), energy: if bit { 1 } else { 0 } })
}

fn find_slowly(stored: [Reading], table: [Reading]) -> Int {
  for at in 0..stored.size {
    shared = min(stored.size - at, table.size)
    if stored[at..at + shared] == table[..shared] { return at }
  }

  stored.size
}

test "the search agrees with a plain one" (stored: List<Bool>, table: List<Bool>) {
  expect find(rows(stored), rows(table)) == find_slowly(rows(stored), rows(table))
}

test "a long run of equal rows doesn't make it slow" {
  stored = rows(List.filled(200_000, false))
  table = rows(List.filled(50_000, false) + [true])
  expect find(stored, table) == 150_000
}

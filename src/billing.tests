fn minute(number: Int) -> Moment { Moment.epoch() + 1m * number }

// A reading of 1 Wh, in minutes.
data Stretch { start: Int, end: Int }

fn summary_of(stretches: [Stretch], accepted: [Int], from: Int, to: Int) -> Summary {
  history = stretches.map(it => Interval {
    reading: readings.Reading { end: minute(it.end), energy: 1 },
    period: 1m * (it.end - it.start),
  })

  summarize(history, Set.of(accepted), BillingPeriod { from: minute(from), to: minute(to) })
}

fn stretches_of(pairs: [(Int, Int)]) -> List<Stretch> {
  pairs.map(((start, end)) => Stretch { start, end })
}

test "time that's covered twice makes up for none that's missing" {
  expect summary_of(stretches_of([(0, 15), (0, 15), (30, 45)]), [], 0, 45).missing == 15m
}

test "a gap that's filled later isn't missing, though it's still flagged" {
  summary = summary_of(stretches_of([(0, 15), (30, 45), (15, 30), (45, 60)]), [], 0, 60)
  expect (summary.status, summary.missing, summary.open_flags) == (:flagged, 0s, 3)
}

test "a short reading inside a long one doesn't uncover the rest of it" {
  expect summary_of(stretches_of([(0, 60), (10, 15), (50, 55)]), [], 5, 70).missing == 10m
}

// ## A slow model, from the ticket's words

fn modeled(stretches: [Stretch], accepted: [Int], from: Int, to: Int) -> Summary {
  minutes = List.filled_by(to - from, i => from + i)
  var open_flags = 0
  for position in 1..stretches.size {
    (ended, began) = (stretches[position - 1].end, stretches[position].start)
    is_listed = minutes.any(at => min(ended, began) <= at < max(ended, began))
    if is_listed and not accepted.has(position) { open_flags += 1 }
  }

  applying: List<(Status, Bool)> = [
    (:waiting, stretches.is_empty() or stretches[stretches.size - 1].end < to),
    (:flagged, open_flags > 0),
    (:partial, stretches.all(it => it.start > from)),
  ]

  count = stretches.count(it => from < it.end <= to)
  Summary {
    status: applying.first_where(it => it.1).map(it => it.0) else :ready,
    readings: count,
    energy: WattHours(count),
    missing: 1m * minutes.count(at => not stretches.any(it => it.start <= at < it.end)),
    open_flags,
  }
}

test "every small history agrees with the model, in every period" {
  var choices = List<Stretch>()
  for start in 0..4 {
    for end in start + 1..=4 { choices.push(Stretch { start, end }) }
  }

  var histories: List<List<Stretch>> = [[]]
  for _ in 0..each(0..=3) {
    histories = histories.flat_map(history => choices.map(next => history + [next]))
  }

  accepted: List<Int> = each([], [1], [2], [1, 2])
  for history in histories {
    for from in -1..5 {
      for to in from + 1..=5 {
        expect summary_of(history, accepted, from, to) == modeled(history, accepted, from, to)
      }
    }
  }
}

type Jump = Int where -6 <= it <= 4
type Length = Int where 1 <= it <= 4

// The next reading, and whether staff accept its flag if it has one.
data Step { jump: Jump?, length: Length, is_accepted: Bool }

test "a longer history agrees with the model too" (steps: List<Step>, first: u8, length: u8) {
  var history = List<Stretch>(), accepted = List<Int>()
  for position, step in steps {
    start = (history.last()?.end else 0) + (step.jump else 0)
    history.push(Stretch { start, end: start + step.length })
    if step.is_accepted { accepted.push(position) }
  }

  from = Int(first) % 20 - 4
  to = from + 1 + Int(length) % 20
  expect summary_of(history, accepted, from, to) == modeled(history, accepted, from, to)
}

import ./helpers/samples { minute }

// A reading, in minutes.
data Stretch { start: Int, end: Int, energy: readings.Energy = 300 }

fn summary_of(
  stretches: [Stretch],
  accepted: [Int],
  from: Int,
  to: Int,
  set_backs: [(Int, Int)] = [],
) -> Summary {
  intervals = stretches.map(it => Interval {
    reading: readings.Reading { end: minute(it.end), energy: it.energy },
    period: 1m * (it.end - it.start),
  })

  flagged = set_backs.map(((start, end)) => flags.SetBack { from: minute(start), to: minute(end) })
  period = BillingPeriod { from: minute(from), to: minute(to) }
  summarize(History { intervals, set_backs: flagged }, Set.of(accepted), period)
}

fn stretches_of(pairs: [(Int, Int)]) -> List<Stretch> {
  pairs.map(((start, end)) => Stretch { start, end })
}

test "time that's covered twice makes up for none that's missing" {
  expect summary_of(stretches_of([(0, 15), (0, 15), (30, 45)]), [], 0, 45).missing == 15m
}

test "a gap that's filled later isn't missing, though it's still flagged" {
  summary = summary_of(stretches_of([(0, 15), (30, 45), (15, 30), (45, 60)]), [], 0, 60)
  expect (summary.status, summary.missing, summary.open_flags) == (:flagged, 0s, 3)
}

test "a short reading inside a long one doesn't uncover the rest of it" {
  expect summary_of(stretches_of([(0, 60), (10, 15), (50, 55)]), [], 5, 70).missing == 10m
}

// Returns the whole kWh from one minute to another, of a meter that has a reading each minute.
fn kwh_of(energies: [readings.Energy], from: Int, to: Int) -> Int {
  history =
    List.filled_by(energies.size, i => Stretch { start: i, end: i + 1, energy: energies[i] })
  summary_of(history, [], from, to).energy_kwh
}

test "what's rounded up in one period isn't billed again in the next" {
  expect (kwh_of([1_500, 1_500], 0, 1), kwh_of([1_500, 1_500], 1, 2)) == (2, 1)
  expect kwh_of([1_500, 1_500], 0, 2) == 3
}

test "what's rounded down is billed once it comes to half a kWh" {
  expect List.filled_by(5, i => kwh_of([400, 400, 400, 400, 400], i, i + 1)) == [0, 1, 0, 1, 0]
  expect (kwh_of([499.999, 0.001], 0, 1), kwh_of([499.999, 0.001], 1, 2)) == (0, 1)
}

test "a period of whole kWh, or of no readings, takes nothing from earlier ones" {
  earlier: readings.Energy = each(0, 499.999, 500, 999.999)
  expect kwh_of([earlier, 8_000], 1, 2) == 8 and kwh_of([earlier, 8_000], 2, 3) == 0
}

// ## A slow model, which goes minute by minute and shares no code with billing.stet

fn modeled(
  stretches: [Stretch],
  accepted: [Int],
  from: Int,
  to: Int,
  set_backs: [(Int, Int)] = [],
) -> Summary {
  minutes = List.filled_by(to - from, i => from + i)
  var open_flags = 0
  for position in 1..stretches.size {
    (ended, began) = (stretches[position - 1].end, stretches[position].start)
    is_listed = minutes.any(at => min(ended, began) <= at < max(ended, began))
    if is_listed and not accepted.has(position) { open_flags += 1 }
  }

  for index, (start, end) in set_backs {
    is_listed = minutes.any(at => start <= at < end)
    if is_listed and not accepted.has(1_000_000_000 + index) { open_flags += 1 }
  }

  applying: List<(Status, Bool)> = [
    (:waiting, stretches.is_empty() or stretches[stretches.size - 1].end < to),
    (:flagged, open_flags > 0),
    (:partial, stretches.all(it => it.start > from)),
  ]

  // The nth kWh is billed in the period in which the meter's total reaches n - 1/2 kWh.
  var total: WattHours = 0, next_half: WattHours = 500, energy_kwh = 0
  for stretch in stretches.sorted_by(it => it.end) {
    total += stretch.energy
    while total >= next_half {
      next_half += 1_000
      if from < stretch.end <= to { energy_kwh += 1 }
    }
  }

  billed = stretches.filter(it => from < it.end <= to)
  Summary {
    status: applying.first_where(it => it.1).map(it => it.0) else :ready,
    readings: billed.size,
    energy: billed.sum(it => WattHours(it.energy)),
    energy_kwh,
    missing: 1m * minutes.count(at => not stretches.any(it => it.start <= at < it.end)),
    open_flags,
  }
}

test "every small history agrees with the model, in every period" {
  var choices = List<Stretch>()
  for start in 0..4 {
    for end in start + 1..=4 { choices.push(Stretch { start, end }) }
  }

  var histories: List<List<Stretch>> = [[]]
  for _ in 0..each(0..=3) {
    histories = histories.flat_map(history => choices.map(next => history + [next]))
  }

  accepted: List<Int> = each([], [1], [2], [1, 2])
  for history in histories {
    for from in -1..5 {
      for to in from + 1..=5 {
        expect summary_of(history, accepted, from, to) == modeled(history, accepted, from, to)
      }
    }
  }
}

type Jump = Int where -6 <= it <= 4
type Length = Int where 1 <= it <= 4
type SmallEnergy = WattHours where 0 <= it <= 2_500

// The next reading, and whether staff accept its flag if it has one.
data Step { jump: Jump?, length: Length, energy: SmallEnergy, is_accepted: Bool }

test "a longer history agrees with the model too" (
  steps: List<Step>,
  hidden: List<(u8, Length, Bool)>,
  first: u8,
  length: u8,
) {
  var history = List<Stretch>(), accepted = List<Int>()
  for position, step in steps {
    start = (history.last()?.end else 0) + (step.jump else 0)
    history.push(Stretch { start, end: start + step.length, energy: step.energy })
    if step.is_accepted { accepted.push(position) }
  }

  var set_backs = List<(Int, Int)>()
  for index, (start, size, is_accepted) in hidden {
    set_backs.push((Int(start) % 60, Int(start) % 60 + size))
    if is_accepted { accepted.push(1_000_000_000 + index) }
  }

  from = Int(first) % 20 - 4
  to = from + 1 + Int(length) % 20
  expect summary_of(history, accepted, from, to, set_backs)
    == modeled(history, accepted, from, to, set_backs)
}

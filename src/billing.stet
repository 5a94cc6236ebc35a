// Works out whether a meter can be billed for a period.
import ./flags { History }
import ./readings { Interval, WattHours }
import ./reports { Span }

pub data BillingPeriod { from: Moment, to: Moment } where from < to

pub fn BillingPeriod.span(self) -> Span { Span { from: @from, to: @to } }

pub type Status = waiting | flagged | partial | ready

pub data Summary {
  status: Status,
  readings: Size,
  energy: WattHours,
  energy_kwh: Int,
  missing: Duration,
  open_flags: Size,
}

// `accepted` has the positions of the flags that staff have accepted.
pub fn summarize(history: History, accepted: Set<Int>, period: BillingPeriod) -> Summary {
  // The count and the total are those of the readings that end in the period.
  claim result.readings == history.intervals.count(interval => is_billed(period, interval))
  claim result.energy == history.intervals.sum(interval => billed_energy(period, interval))
  claim result.missing.micros()
    == uncovered(history.intervals, period.from.micros(), period.to.micros())
  claim result.open_flags == flags.all(history).count(
    flag => flag.from < period.to and period.from < flag.to and not accepted.has(flag.position)
  )

  // The whole kWh are what the period adds to the meter's running total, once that's rounded.
  claim result.energy_kwh
    == rounded_kwh(running_total(history.intervals, period.to))
      - rounded_kwh(running_total(history.intervals, period.from))

  // They're never negative, and are less than 1 kWh from the exact total.
  claim result.energy_kwh >= 0
  claim -1_000_000 < result.energy_kwh * 1_000_000 - result.energy.units < 1_000_000

  spec has_caught_up = history.intervals.size > 0
    and history.intervals[history.intervals.size - 1].reading.end >= period.to
  spec began_late = every interval in history.intervals {
    interval.reading.end - interval.period > period.from
  }

  claim match result.status {
    :waiting => not has_caught_up
    :flagged => has_caught_up and result.open_flags > 0
    :partial => has_caught_up and result.open_flags == 0 and began_late
    :ready => has_caught_up and result.open_flags == 0 and not began_late
  }

  span = period.span()
  open_flags =
    flags.all(history).count(flag => span.touches(flag) and not accepted.has(flag.position))
  energy = energy_in(history.intervals, span)
  earlier = energy_in(history.intervals, Span { from: none, to: period.from })
  Summary {
    status: status_of(history.intervals, open_flags, period),
    readings: history.intervals.count(interval => span.has_end(interval.reading.end)),
    energy,
    energy_kwh: whole_kwh(energy, earlier),
    missing: missing_time(history.intervals, period),
    open_flags,
  }
}

fn energy_in(intervals: [Interval], span: Span) -> WattHours {
  intervals.sum(interval => if span.has_end(interval.reading.end) {
    interval.reading.energy
  } else {
    0
  })
}

// Periods that were each rounded by themselves wouldn't add up. So this rounds the meter's running
// total at each end of the period, where `earlier` is the total at its start.
fn whole_kwh(energy: WattHours, earlier: WattHours) -> Int {
  nearest_kwh(earlier + energy) - nearest_kwh(earlier)
}

const one_kwh: WattHours = 1_000

// A half rounds up.
fn nearest_kwh(energy: WattHours) -> Int { (energy.units + one_kwh.units / 2) / one_kwh.units }

fn status_of(intervals: [Interval], open_flags: Size, period: BillingPeriod) -> Status {
  // This goes by the last reading and not the latest, which could have a wild timestamp.
  last = intervals.last() else return :waiting
  if last.reading.end < period.to { return :waiting }
  if open_flags > 0 { return :flagged }
  if intervals.any(interval => interval.start() <= period.from) { :ready } else { :partial }
}

// Returns how much of the period no reading covers.
fn missing_time(intervals: [Interval], period: BillingPeriod) -> Duration {
  claim result.micros() == uncovered(intervals, period.from.micros(), period.to.micros())

  var inside = intervals.filter(
    interval => interval.start() < period.to and period.from < interval.reading.end
  )
  inside.sort_by_int(interval => interval.start().micros())

  var missing = 0s, reached = period.from
  for at, interval in inside {
    invariant missing.micros() == uncovered(intervals, period.from.micros(), reached.micros())
    invariant every done in inside[..at] { min(done.reading.end, period.to) <= reached }

    spec start = max(reached, interval.start())
    spec end = max(reached, min(interval.reading.end, period.to))

    proof extend_uncovered(intervals, period.from.micros(), reached.micros(), start.micros())
    proof extend_covered(intervals, interval, period.from.micros(), start.micros(), end.micros())
    if interval.start() > reached { missing += interval.start() - reached }
    reached = max(reached, min(interval.reading.end, period.to))
  }

  proof extend_uncovered(intervals, period.from.micros(), reached.micros(), period.to.micros())
  missing + (period.to - reached)
}

// ## What staff rely on

// **A meter is only ready if each moment is covered by exactly one reading, or is inside a flag
// that staff have accepted.**
pub proof fn ready_time_is_accounted_for(
  history: History,
  accepted: Set<Int>,
  period: BillingPeriod,
  moment: Moment,
) {
  require period.from <= moment < period.to
  claim if summarize(history, accepted, period).status == :ready {
    history.intervals.count(interval => flags.covers(interval, moment)) == 1
      or any flag in flags.all(history) {
        flag.from <= moment < flag.to and accepted.has(flag.position)
      }
  }

  intervals = history.intervals
  if intervals.find_where(interval => flags.covers(interval, moment)) is some(first) {
    if intervals.find_last_where(interval => flags.covers(interval, moment)) is some(last)
        and first < last {
      flags.every_overlap_is_flagged(intervals, first, last, moment)
    } else {
      count_differs_at(intervals, first, interval => flags.covers(interval, moment), _ => false)
    }
  } else if intervals.find_where(interval => interval.start() <= period.from) is some(early) {
    if intervals[intervals.size - 1].reading.end >= period.to {
      flags.every_gap_is_flagged(intervals, early, intervals.size - 1, moment)
    }
  }
}

// **A meter isn't ready if its clock went back over any of the period,** unless staff have accepted
// a flag for that time.
pub proof fn ready_time_has_no_open_overlap(
  history: History,
  accepted: Set<Int>,
  period: BillingPeriod,
  moment: Moment,
) {
  require period.from <= moment < period.to,
    flags.is_overlapped(history.intervals, history.set_backs, moment)
  claim if summarize(history, accepted, period).status == :ready {
    any flag in flags.all(history) {
      flag.from <= moment < flag.to and accepted.has(flag.position)
    }
  }

  flags.overlaps_are_listed(history, moment)
}

// **A row has the count and the total that the meter's readings give for that period.**
pub proof fn row_agrees_with_readings(
  history: History,
  accepted: Set<Int>,
  period: BillingPeriod,
  size: Size,
) {
  claim {
    row = summarize(history, accepted, period)
    page = reports.reading_page(history, Span { from: period.from, to: period.to }, 0, size)
    row.readings == page.count and row.energy == page.energy_wh
  }
}

// **The rows of two periods that meet add up to the row of both.**
pub proof fn periods_add_up(
  history: History,
  accepted: Set<Int>,
  from: Moment,
  middle: Moment,
  to: Moment,
) {
  require from < middle < to
  claim {
    first = summarize(history, accepted, BillingPeriod { from, to: middle })
    second = summarize(history, accepted, BillingPeriod { from: middle, to })
    both = summarize(history, accepted, BillingPeriod { from, to })
    first.readings + second.readings == both.readings
      and first.energy + second.energy == both.energy
      and first.energy_kwh + second.energy_kwh == both.energy_kwh
      and first.missing + second.missing == both.missing
  }

  energy_adds_up(history.intervals, from, middle, to)
  uncovered_adds_up(history.intervals, from.micros(), middle.micros(), to.micros())
}

// ## The terms of the claims

spec fn is_billed(period: BillingPeriod, interval: Interval) -> Bool {
  period.from < interval.reading.end <= period.to
}

spec fn billed_energy(period: BillingPeriod, interval: Interval) -> WattHours {
  if is_billed(period, interval) { interval.reading.energy } else { 0 }
}

proof fn energy_adds_up(intervals: [Interval], from: Moment, middle: Moment, to: Moment) {
  require from < middle < to
  claim intervals.sum(interval => billed_energy(BillingPeriod { from, to: middle }, interval))
      + intervals.sum(interval => billed_energy(BillingPeriod { from: middle, to }, interval))
    == intervals.sum(interval => billed_energy(BillingPeriod { from, to }, interval))
}

// Returns the thousandths of a watt-hour in the readings that end by this time.
spec fn running_total(intervals: [Interval], time: Moment) -> Int {
  intervals.sum(interval => if interval.reading.end <= time {
    interval.reading.energy.units
  } else {
    0
  })
}

spec fn rounded_kwh(thousandths: Int) -> Int {
  thousandths.floor_div(1_000_000) + if thousandths.floor_mod(1_000_000) >= 500_000 { 1 } else { 0 }
}

// From here on, times are in microseconds.
spec fn includes(interval: Interval, time: Int) -> Bool {
  (interval.reading.end - interval.period).micros() <= time < interval.reading.end.micros()
}

// Counts the microseconds that no reading covers, one by one.
spec fn uncovered(intervals: [Interval], from: Int, to: Int) -> Int {
  claim 0 <= result <= max(to - from, 0)
  decreases max(to - from, 0)

  if to <= from { return 0 }
  is_covered = any interval in intervals { includes(interval, to - 1) }
  uncovered(intervals, from, to - 1) + if is_covered { 0 } else { 1 }
}

proof fn uncovered_adds_up(intervals: [Interval], from: Int, middle: Int, to: Int) {
  require from <= middle <= to
  claim uncovered(intervals, from, middle) + uncovered(intervals, middle, to)
    == uncovered(intervals, from, to)
  decreases to - middle

  if to > middle { uncovered_adds_up(intervals, from, middle, to - 1) }
}

proof fn extend_uncovered(intervals: [Interval], from: Int, middle: Int, to: Int) {
  require from <= middle <= to
  require middle == to or every interval in intervals {
    interval.reading.end.micros() <= middle or to <= interval.start().micros()
  }

  claim uncovered(intervals, from, to) == uncovered(intervals, from, middle) + (to - middle)
  decreases to - middle

  if to > middle { extend_uncovered(intervals, from, middle, to - 1) }
}

proof fn extend_covered(
  intervals: [Interval],
  interval: Interval,
  from: Int,
  middle: Int,
  to: Int,
) {
  require from <= middle <= to, intervals.has(interval)
  require middle == to or (includes(interval, middle) and includes(interval, to - 1))
  claim uncovered(intervals, from, to) == uncovered(intervals, from, middle)
  decreases to - middle

  if to > middle { extend_covered(intervals, interval, from, middle, to - 1) }
}

// Works out whether a meter can be billed for a period.
import ./flags
import ./readings { Interval, WattHours }
import ./reports { Span }

pub data BillingPeriod { from: Moment, to: Moment } where from < to

pub fn BillingPeriod.span(self) -> Span { Span { from: @from, to: @to } }

pub type Status = waiting | flagged | partial | ready

pub data Summary {
  status: Status,
  readings: Size,
  energy: WattHours,
  missing: Duration,
  open_flags: Size,
}

// `accepted` has the positions of the flags that staff have accepted.
pub fn summarize(history: [Interval], accepted: Set<Int>, period: BillingPeriod) -> Summary {
  span = period.span()
  open_flags =
    flags.find(history).count(flag => span.touches(flag) and not accepted.has(flag.position))
  Summary {
    status: status_of(history, open_flags, period),
    readings: history.count(interval => span.has_end(interval.reading.end)),
    energy: history.sum(interval => if span.has_end(interval.reading.end) {
      interval.reading.energy
    } else {
      0
    }),
    missing: missing_time(history, period),
    open_flags,
  }
}

fn status_of(history: [Interval], open_flags: Size, period: BillingPeriod) -> Status {
  // This goes by the last reading and not the latest, which could have a wild timestamp.
  last = history.last() else return :waiting
  if last.reading.end < period.to { return :waiting }
  if open_flags > 0 { return :flagged }
  if history.any(interval => interval.start() <= period.from) { :ready } else { :partial }
}

// Returns how much of the period no reading covers.
fn missing_time(history: [Interval], period: BillingPeriod) -> Duration {
  var inside =
    history.filter(interval => interval.start() < period.to and period.from < interval.reading.end)
  inside.sort_by_int(interval => interval.start().micros())

  var missing = 0s, reached = period.from
  for interval in inside {
    if interval.start() > reached { missing += interval.start() - reached }
    reached = max(reached, min(interval.reading.end, period.to))
  }

  missing + (period.to - reached)
}

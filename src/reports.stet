// What staff are shown of one meter, for a billing period or for all time.
import json { Json }
import ./decisions { Decision, FlagState, state_after }
import ./flags { Flag, History }
import ./readings { Interval, WattHours }

// Either end may be left open.
pub data Span { from: Moment?, to: Moment? }

// A reading belongs to the span in which its interval ends, so spans that meet share no reading.
pub fn Span.has_end(self, end: Moment) -> Bool {
  (@from is not some(from) or from < end) and (@to is not some(to) or end <= to)
}

// **Billing periods that meet bill each reading once,** in one or the other. `totals_add_up` would
// hold just as well if a period had its start and not its end. This says which, and says it of the
// very test that billing.stet uses too.
pub proof fn periods_split_readings(from: Moment, middle: Moment, to: Moment, end: Moment) {
  require from <= middle <= to

  spec in_first = Span { from, to: middle }.has_end(end)
  spec in_second = Span { from: middle, to }.has_end(end)
  claim not (in_first and in_second)
  claim (in_first or in_second) == (from < end <= to)
}

pub fn Span.touches(self, flag: Flag) -> Bool {
  (@from is not some(from) or from < flag.to) and (@to is not some(to) or flag.from < to)
}

// Readings are numbered from 1, in the order that they were stored.
pub data ReadingView is Json { number: Size, start: Moment, end: Moment, energy_wh: WattHours }
pub data DecisionView is Json { by: Text, at: Moment, note: Text }

pub data FlagView is Json {
  kind: flags.Kind,
  from: Moment,
  to: Moment,
  before_reading: Size,  // the flag's number, even if it has no reading
  state: FlagState,
  decision: DecisionView?,
}

// The first three fields are about the whole span, and not just this page.
pub data ReadingPage is Json {
  count: Size,
  energy_wh: WattHours,
  flags: Size,
  readings: List<ReadingView>,
  next: Size?,
}

pub data FlagPage { flags: List<Flag>, next: Size? }

// `after` is 0 for the first page, and then the previous page's `next`.
pub fn reading_page(history: History, span: Span, after: Size, page_size: Size) -> ReadingPage {
  // Every page has the count, the total and the count of flags of the whole span.
  claim result.count == history.intervals.count(interval => is_billed(span, interval))
  claim result.energy_wh == history.intervals.sum(interval => billed_energy(span, interval))
  claim result.flags == flags.all(history).count(flag => is_shown(span, flag))

  // It lists readings of the span, as they're stored, in order and once each.
  claim every view in result.readings {
    view.number > after
      and shows(view, history.intervals)
      and is_billed(span, history.intervals[view.number - 1])
  }

  claim are_in_order(result.readings.map(view => Int(view.number)))

  // It leaves out none before where the next page starts, and only a full page has a next.
  claim if page_size > 0 {
    every position, interval in history.intervals {
      if after <= position < (result.next else history.intervals.size)
          and is_billed(span, interval) {
        any view in result.readings { view.number == position + 1 }
      }
    }
  }

  claim result.readings.size <= page_size
  claim if result.next is some(next) {
    result.readings.size == page_size and result.readings.last()?.number == next
  }

  var page = ReadingPage {
    count: 0,
    energy_wh: 0,
    flags: flags_in(history, span).size,
    readings: [],
    next: none,
  }

  for position, interval in history.intervals {
    invariant if page_size > 0 {
      every earlier in after..min(position, page.next else position) {
        if is_billed(span, history.intervals[earlier]) {
          any view in page.readings { view.number == earlier + 1 }
        }
      }
    }

    if not span.has_end(interval.reading.end) { continue }
    page.count += 1
    page.energy_wh += interval.reading.energy
    if position < after { continue }
    if page.readings.size == page_size {
      page.next = page.readings.last()?.number
      continue
    }

    page.readings.push(ReadingView {
      number: position + 1,
      start: interval.start(),
      end: interval.reading.end,
      energy_wh: interval.reading.energy,
    })
  }

  page
}

pub fn flag_page(history: History, span: Span, after: Size, page_size: Size) -> FlagPage {
  require history.intervals.size <= flags.first_set_back

  // It lists flags that touch the span, as they were found, in order and once each.
  claim every flag in result.flags {
    flag.position >= after and flags.all(history).has(flag) and is_shown(span, flag)
  }

  claim flags.are_in_order(result.flags)

  // It leaves out none before where the next page starts, and only a full page has a next.
  claim if page_size > 0 {
    every flag in flags.all(history) {
      is_on_later_page = result.next is some(next) and flag.position >= next
      if flag.position >= after and not is_on_later_page and is_shown(span, flag) {
        result.flags.has(flag)
      }
    }
  }

  claim result.flags.size <= page_size
  claim if result.next is some(next) {
    result.flags.size == page_size
      and result.flags.last() is some(last)
      and last.position + 1 == next
  }

  remaining = flags_in(history, span).filter(flag => flag.position >= after)
  listed = remaining.first_items(page_size)
  FlagPage {
    next: if remaining.size > page_size and listed.last() is some(last) {
      last.position + 1
    } else {
      none
    },
    flags: listed,
  }
}

pub fn flag_view(flag: Flag, latest: Decision?) -> FlagView {
  claim shows_flag(result, flag)
  claim (result.state == :accepted) == (latest?.state == :accepted)

  FlagView {
    kind: flag.kind,
    from: flag.from,
    to: flag.to,
    before_reading: flag.position + 1,
    state: state_after(latest),
    decision: latest.map(it => DecisionView { by: it.by, at: it.at, note: it.note }),
  }
}

fn flags_in(history: History, span: Span) -> List<Flag> {
  flags.all(history).filter(flag => span.touches(flag))
}

// ## What staff rely on

// **The bills for two periods that meet add up to the bill for both.**
pub proof fn totals_add_up(
  history: History,
  from: Moment?,
  middle: Moment,
  to: Moment?,
  size: Size,
) {
  require (from else middle) <= middle <= (to else middle)
  claim {
    first = reading_page(history, Span { from, to: middle }, 0, size)
    second = reading_page(history, Span { from: middle, to }, 0, size)
    both = reading_page(history, Span { from, to }, 0, size)
    first.count + second.count == both.count
      and first.energy_wh + second.energy_wh == both.energy_wh
  }
}

// **A period never looks clean if any of its time is flagged,** even if the flag's reading is in
// another period.
pub proof fn flagged_time_is_shown(history: History, span: Span, moment: Moment, size: Size) {
  require (span.from else moment) <= moment, span.to is not some(to) or moment < to
  claim every flag in flags.all(history) {
    if flag.from <= moment < flag.to {
      is_shown(span, flag) and reading_page(history, span, 0, size).flags > 0
    }
  }
}

// ## The terms of the claims

spec fn is_billed(span: Span, interval: Interval) -> Bool {
  is_too_early = span.from is some(from) and interval.reading.end <= from
  is_too_late = span.to is some(to) and interval.reading.end > to
  not is_too_early and not is_too_late
}

spec fn billed_energy(span: Span, interval: Interval) -> WattHours {
  if is_billed(span, interval) { interval.reading.energy } else { 0 }
}

spec fn is_shown(span: Span, flag: Flag) -> Bool {
  is_too_early = span.from is some(from) and flag.to <= from
  is_too_late = span.to is some(to) and flag.from >= to
  not is_too_early and not is_too_late
}

spec fn shows(view: ReadingView, intervals: [Interval]) -> Bool {
  intervals.get(view.number - 1) is some(interval)
    and view.start == interval.reading.end - interval.period
    and view.end == interval.reading.end
    and view.energy_wh == interval.reading.energy
}

spec fn shows_flag(view: FlagView, flag: Flag) -> Bool {
  view.before_reading == flag.position + 1
    and view.kind == flag.kind
    and view.from == flag.from
    and view.to == flag.to
}

spec fn are_in_order(numbers: [Int]) -> Bool {
  every later in 0..numbers.size {
    every earlier in 0..later { numbers[earlier] < numbers[later] }
  }
}

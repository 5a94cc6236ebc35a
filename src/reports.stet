// What staff are shown of one meter, for a billing period or for all time.
import json { Json }
import ./flags { Flag }
import ./readings { Interval, WattHours }

// Either end may be left open.
pub data Span { from: Moment?, to: Moment? }

// A reading belongs to the span in which its interval ends, so spans that meet share no reading.
pub fn Span.has_end(self, end: Moment) -> Bool {
  (@from is not some(from) or from < end) and (@to is not some(to) or end <= to)
}

// **Billing periods that meet bill each reading once,** in one or the other.
pub proof fn periods_split_readings(from: Moment, middle: Moment, to: Moment, end: Moment) {
  require from <= middle <= to

  spec in_first = Span { from, to: middle }.has_end(end)
  spec in_second = Span { from: middle, to }.has_end(end)
  claim not (in_first and in_second)
  claim (in_first or in_second) == (from < end <= to)
}

fn Span.touches(self, flag: Flag) -> Bool {
  (@from is not some(from) or from < flag.to) and (@to is not some(to) or flag.from < to)
}

// Readings are numbered from 1, in the order that they were stored.
pub data ReadingView is Json { number: Size, start: Moment, end: Moment, energy_wh: WattHours }
pub data FlagView is Json { kind: flags.Kind, from: Moment, to: Moment, before_reading: Size }

// The first three fields are about the whole span, and not just this page.
pub data ReadingPage is Json {
  count: Size,
  energy_wh: WattHours,
  flags: Size,
  readings: List<ReadingView>,
  next: Size?,
}

pub data FlagPage is Json { flags: List<FlagView>, next: Size? }

// `after` is 0 for the first page, and then the previous page's `next`.
pub fn reading_page(history: [Interval], span: Span, after: Size, page_size: Size) -> ReadingPage {
  var page = ReadingPage {
    count: 0,
    energy_wh: 0,
    flags: flags_in(history, span).size,
    readings: [],
    next: none,
  }

  for position, interval in history {
    if not span.has_end(interval.reading.end) { continue }
    page.count += 1
    page.energy_wh += interval.reading.energy
    if position < after { continue }
    if page.readings.size == page_size {
      page.next = page.readings.last()?.number
      continue
    }

    page.readings.push(ReadingView {
      number: position + 1,
      start: interval.start(),
      end: interval.reading.end,
      energy_wh: interval.reading.energy,
    })
  }

  page
}

pub fn flag_page(history: [Interval], span: Span, after: Size, page_size: Size) -> FlagPage {
  remaining = flags_in(history, span).filter(flag => flag.position >= after)
  views = remaining.first_items(page_size).map(flag => FlagView {
    kind: flag.kind,
    from: flag.from,
    to: flag.to,
    before_reading: flag.position + 1,
  })

  FlagPage {
    next: if remaining.size > page_size { views.last()?.before_reading } else { none },
    flags: views,
  }
}

fn flags_in(history: [Interval], span: Span) -> List<Flag> {
  flags.find(history).filter(flag => span.touches(flag))
}

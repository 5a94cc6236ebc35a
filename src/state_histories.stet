// Each meter's stored readings and set-backs, which only grow.
part of state

const page_size = 256

// A meter's readings are kept in pages, numbered from 0, so that reading them takes few rows
// however often the meter calls. Only the last page has room.
data Page { intervals: List<Interval> }

// A meter's set-backs that have flags of their own, in the order that they were found.
data SetBacks { found: List<SetBack> }

pub fn State.history(self, name: MeterName) -> History {
  claim if @is_sound(name) { result.intervals == @saved_intervals(name) }
  claim result.set_backs == @saved_set_backs(name)

  History { intervals: @intervals_of(name), set_backs: @set_backs_of(name) }
}

fn State.intervals_of(self, name: MeterName) -> List<Interval> {
  claim if @is_sound(name) { result == @saved_intervals(name) }

  var intervals = List<Interval>()
  spec var done = 0
  for row in @pages.all().under(name) {
    invariant if @is_sound(name) { intervals == joined(@pages, name, done) }
    invariant if @is_sound(name) {
      every key: (MeterName, Int) {
        _rest.rows_left().has(key)
          == (key.0 == name and key.1 >= done and @pages.row(key) is not none)
      }
    }

    prove if @is_sound(name) { @pages.row((name, done)) is not none }
    intervals.extend(row.value().intervals)
    spec done += 1
  }

  prove if @is_sound(name) { @pages.row((name, done)) is none }
  prove if @is_sound(name) { intervals == @saved_intervals(name) } by {
    pages_join_up(@pages, name, @saved_intervals(name), done)
  }

  intervals
}

fn State.set_backs_of(self, name: MeterName) -> List<SetBack> {
  claim result == @saved_set_backs(name)

  row = @set_backs.get(name) else return []
  row.found
}

fn State.interval_at(self, name: MeterName, position: Size) -> Interval? {
  claim if @is_sound(name) { result == @saved_intervals(name).get(position) }

  page = try @pages.get((name, position / page_size))
  page.intervals.get(position % page_size)
}

// Adds readings to a meter's pages, and to `history`, which is what those hold.
fn State.add_readings(
  edit self,
  name: MeterName,
  edit history: History,
  readings: [Reading],
  period: Period,
) {
  spec was = (old history).intervals
  claim is_extension(history.intervals, was, period)
  claim without_periods(history.intervals) == without_periods(was) + readings
  claim history.set_backs == (old history).set_backs
  claim if was == (old self).saved_intervals(name) and are_pages_of(old @pages, name, was) {
    are_pages_of(@pages, name, history.intervals)
  }

  claim identical(self, State { ..old self, pages: @pages })
  claim @differs_only_for(old self, name) and only_grew(old @pages, @pages)

  stored = history.intervals.size
  for reading in readings { history.intervals.push(Interval { reading, period }) }

  @append(name, stored, history.intervals[stored..])
}

// Adds set-backs to those that are saved for a meter, and to `history`, which has those.
fn State.add_set_backs(edit self, name: MeterName, edit history: History, found: [SetBack]) {
  if found.is_empty() { return }
  history.set_backs.extend(found)
  @set_backs.put(name, SetBacks { found: history.set_backs })
}

fn State.append(edit self, name: MeterName, stored: Size, intervals: [Interval]) {
  spec was = (old self).saved_intervals(name)
  spec was_sound = are_pages_of(old @pages, name, was) and stored == was.size
  claim if was_sound { are_pages_of(@pages, name, was + intervals) }
  claim identical(@meters, old @meters) and @differs_only_for(old self, name)
  claim only_grew(old @pages, @pages) and identical(@decisions, old @decisions)
  claim identical(@set_backs, old @set_backs)

  var done = 0
  while done < intervals.size {
    invariant if was_sound { are_pages_of(@pages, name, was + intervals[..done]) }

    key = (name, (stored + done) / page_size)
    var page = @pages.get(key) else Page { intervals: [] }
    part = intervals[done..].first_items(page_size - page.intervals.size)
    page.intervals.extend(part)
    @pages.put(key, page)
    done += part.size
  }
}

// ## The terms of the claims

type Pages = store.Table<(MeterName, Int), Page, store.OnDisk>

// The readings in a meter's first pages.
spec fn joined(pages: Pages, name: MeterName, count: Int) -> [Interval] {
  if count <= 0 or count > 1 << 60 { return [] }
  joined(pages, name, count - 1)
    + if pages.row((name, count - 1)) is some(page) { page.intervals } else { [] }
}

// The readings in as many pages as the meter's count calls for.
pub spec fn State.saved_intervals(self, name: MeterName) -> [Interval] {
  meter = @meters.row(name) else return []
  joined(@pages, name, meter.readings.ceil_div(page_size))
}

pub spec fn State.saved_set_backs(self, name: MeterName) -> [SetBack] {
  if @set_backs.row(name) is some(row) { row.found } else { [] }
}

// Whether a meter's pages are just these readings, cut into full pages and one more for the rest.
spec fn are_pages_of(pages: Pages, name: MeterName, intervals: [Interval]) -> Bool {
  every number: Int {
    first = number * page_size
    if pages.row((name, number)) is some(page) {
      0 <= first < intervals.size
        and page.intervals == intervals[first..min(first + page_size, intervals.size)]
    } else {
      not (0 <= first < intervals.size)
    }
  }
}

spec fn without_periods(intervals: [Interval]) -> [Reading] {
  intervals.map(interval => interval.reading)
}

// Whether these are the earlier readings, followed by readings that have this period.
spec fn is_extension(intervals: [Interval], earlier: [Interval], period: Period) -> Bool {
  earlier.is_prefix_of(intervals)
    and every interval in intervals[earlier.size..] { interval.period == period }
}

spec fn only_grew(before: Pages, after: Pages) -> Bool {
  every key: (MeterName, Int) {
    if before.row(key) is some(was) {
      after.row(key) is some(page) and was.intervals.is_prefix_of(page.intervals)
    }
  }
}

proof fn pages_join_up(pages: Pages, name: MeterName, intervals: [Interval], count: Int) {
  require are_pages_of(pages, name, intervals), 0 <= count <= 1 << 60
  claim joined(pages, name, count) == intervals[..min(count * page_size, intervals.size)]

  if count > 0 { pages_join_up(pages, name, intervals, count - 1) }
}

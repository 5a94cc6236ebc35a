// The stored data, and the rules that every change to it has to follow.
import server/saved_state
import server/store
import ./fault { Fault }
import ./flags
import ./merge
import ./readings { Interval, MeterName, Profile, WattHours }

const max_meters = 100_000
const max_history = 2_000_000  // For one meter. It's 57 years of quarter hours.
const page_size = 256

pub data Meter {
  last_call: Moment,
  fault: Text? = none,            // why the last call failed, if it did
  last_complete: Moment? = none,  // when its whole table was last stored
  readings: Size = 0,
  energy: WattHours = 0,
  flags: Size = 0,
  ordered_from: Size = 0,  // See merge.Additions.
}

// A meter's history is kept in pages, numbered from 0, so that reading it takes few rows however
// often the meter calls. Only the last page has room.
data Page { intervals: List<Interval> }

pub type State {
  pub readonly meters: store.Table<MeterName, Meter> = store.Table(max_rows: max_meters),
  pages: store.Table<(MeterName, Int), Page, store.OnDisk> = store.Table(),
}

pub State is store.Tables

pub const database = saved_state.Database<State>.new()

pub State is saved_state.Stored {
  // This runs after every change, and nothing is saved if a rule is broken.
  fn rules(before: State, after: State, edit tx: saved_state.Tx) {
    meters_stay = after.meters.all_changes(before.meters, (_, _, meter) => meter is not none)
    tx.guard_rule("a meter is never forgotten", meters_stay)

    pages_only_grow = after.pages.all_changes(before.pages, (_, old_page, new_page) => {
      was = old_page else return true
      new_page is some(page) and page.intervals.first_items(was.intervals.size) == was.intervals
    })

    tx.guard_rule("a stored reading is never changed or removed", pages_only_grow)
  }
}

// Returns all of a meter's readings, in the order that they were stored.
pub fn State.history(self, name: MeterName) -> List<Interval> {
  var history = List<Interval>()
  for row in @pages.all().under(name) { history.extend(row.value().intervals) }
  history
}

// How many readings and flags a transfer added.
pub data Receipt { readings: Size, flags: Int }

pub fn State.record_transfer(edit self, name: MeterName, profile: Profile, now: Moment) -> Receipt {
  before = @meter_or_new(name, now)
  var history = @history(name)
  stored = history.map(interval => interval.reading)
  added = merge.additions(stored, before.ordered_from, profile.readings)
  if stored.size + added.readings.size > max_history { fail Fault.history_full }
  for reading in added.readings { history.push(Interval { reading, period: profile.period }) }

  @append(name, stored.size, history[stored.size..])
  after = Meter {
    last_call: now,
    last_complete: now,
    readings: history.size,
    energy: history.sum(interval => interval.reading.energy),
    flags: flags.find(history).size,
    ordered_from: added.ordered_from,
  }

  @meters.put(name, after)
  Receipt { readings: added.readings.size, flags: after.flags - before.flags }
}

pub fn State.record_fault(edit self, name: MeterName, fault: Fault, now: Moment) {
  @meters.put(name, Meter { ..@meter_or_new(name, now), last_call: now, fault: "{fault}" })
}

fn State.meter_or_new(self, name: MeterName, now: Moment) -> Meter {
  if @meters.get(name) is some(meter) { return meter }
  if @meters.size() >= max_meters { fail Fault.too_many_meters }
  Meter { last_call: now }
}

fn State.append(edit self, name: MeterName, stored: Size, intervals: [Interval]) {
  var done = 0
  while done < intervals.size {
    key = (name, (stored + done) / page_size)
    var page = @pages.get(key) else Page { intervals: [] }
    part = intervals[done..].first_items(page_size - page.intervals.size)
    page.intervals.extend(part)
    @pages.put(key, page)
    done += part.size
  }
}

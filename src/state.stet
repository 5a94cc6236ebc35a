// The stored data, and the rules that every change to it has to follow. Each part has one kind of
// data or change, with the terms of its claims.
part state_calls, state_decisions, state_histories, state_meters, state_upgrades

import server/saved_state
import server/store
import ./decisions { Decision, state_after }
import ./fault { Fault }
import ./flags { first_set_back, Flag, History, SetBack }
import ./merge
import ./readings { Interval, MeterName, Period, Profile, Reading, unpadded, usable, WattHours }
import ./set_backs
import ./skips

pub type State {
  pub readonly meters: store.Table<MeterName, Meter> = store.Table(max_rows: max_meters),
  pages: store.Table<(MeterName, Int), Page, store.OnDisk> = store.Table(),
  set_backs: store.Table<MeterName, SetBacks, store.OnDisk> = store.Table(),
  calls_begun: Int = 0,

  // The latest decision on each flag, by its position. A meter's readings and its set-backs only
  // grow, so a position never comes to mean another flag.
  decisions: store.Table<(MeterName, Int), Decision, store.OnDisk> = store.Table(),
}

pub State is store.Tables

pub const database = saved_state.Database<State>.new()

pub State is saved_state.Stored {
  // This runs after every change, and nothing is saved if a rule is broken.
  fn rules(before: State, after: State, edit tx: saved_state.Tx) {
    meters_stay = after.meters.all_changes(before.meters, (_, _, meter) => meter is not none)
    kept_meters_stay = tx.keeps_rule("a meter is never forgotten", meters_stay)
    proved require kept_meters_stay

    pages_only_grow = after.pages.all_changes(before.pages, (_, old_page, new_page) => {
      was = old_page else return true
      new_page is some(page) and page.intervals.first_items(was.intervals.size) == was.intervals
    })

    kept_pages_only_grow =
      tx.keeps_rule("a stored reading is never changed or removed", pages_only_grow)
    proved require kept_pages_only_grow

    // A meter's call has no user.
    staff_decide = after.decisions.all_changes(before.decisions, (_, _, latest) => {
      latest is some(decision) and decision.by == tx.user_id and tx.user_id != ""
    })

    tx.guard_rule("only staff change a flag's state, under their own name", staff_decide)

    // These are proved of every change, and never run.
    if not tx.skips_proof {
      proved require if before.is_valid() { after.is_valid() }
      proved require if before.is_valid() { after.keeps_histories(before) }
      proved require after.calls_begun >= before.calls_begun
      proved require if before.is_valid() and before.decisions_are_valid() {
        after.decisions_are_valid()
      }

      // **A change that no member of staff makes, such as a meter's call, decides nothing.**
      proved require if tx.user_id == "" { identical(after.decisions, before.decisions) }
    }
  }
}

pub proof fn new_state_is_valid() { claim State {}.is_valid() and State {}.decisions_are_valid() }

// ## The terms of the claims

// Whether a meter's pages hold its readings and nothing else, and its entry adds those up
// and counts its flags.
pub spec fn State.is_sound(self, name: MeterName) -> Bool {
  intervals = @saved_intervals(name)
  are_pages_of(@pages, name, intervals)
    and if @meters.row(name) is some(meter) {
      meter.readings == intervals.size <= 2_000_000
        and meter.energy == intervals.sum(interval => interval.reading.energy)
        and meter.flags == flags.jumps(intervals) + @saved_set_backs(name).size
    } else {
      @saved_set_backs(name).is_empty()
    }
}

pub spec fn State.is_valid(self) -> Bool {
  every name: MeterName { @is_sound(name) }
}

// Whether each meter's readings begin with those that it had, and so do its set-backs.
spec fn State.keeps_histories(self, was: State) -> Bool {
  every name: MeterName {
    was.saved_intervals(name).is_prefix_of(@saved_intervals(name))
      and was.saved_set_backs(name).is_prefix_of(@saved_set_backs(name))
  }
}

// Whether every other meter has the entry, the set-backs and the pages that it had.
spec fn State.differs_only_for(self, was: State, name: MeterName) -> Bool {
  (every other: MeterName { other == name or @meters.row(other) == was.meters.row(other) })
    and (every other: MeterName {
      other == name or @set_backs.row(other) == was.set_backs.row(other)
    })
    and every key: (MeterName, Int) { key.0 == name or @pages.row(key) == was.pages.row(key) }
}

// **A change for one meter leaves every other's history alone.**
proof fn others_stay_valid(before: State, after: State, name: MeterName) {
  require before.is_valid(), after.differs_only_for(before, name)
  claim every other: MeterName {
    if other != name {
      after.saved_intervals(other) == before.saved_intervals(other) and after.is_sound(other)
    }
  } by {
    intervals = before.saved_intervals(other)
    pages_join_up(after.pages, other, intervals, intervals.size.ceil_div(page_size))
  }
}

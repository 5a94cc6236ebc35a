// The stored data, and the rules that every change to it has to follow.
import server/saved_state
import server/store
import ./fault { Fault }
import ./readings { MeterName }

const max_meters = 100_000

pub data Meter { last_call: Moment }

pub type State {
  pub readonly meters: store.Table<MeterName, Meter> = store.Table(max_rows: max_meters),
}

pub State is store.Tables

pub const database = saved_state.Database<State>.new()

pub State is saved_state.Stored {
  // This runs after every change, and nothing is saved if a rule is broken.
  fn rules(before: State, after: State, edit tx: saved_state.Tx) {
    meters_stay = after.meters.all_changes(before.meters, (_, _, meter) => meter is not none)
    tx.guard_rule("a meter is never forgotten", meters_stay)
  }
}

pub fn State.record_call(edit self, name: MeterName, now: Moment) fails Fault {
  if not @meters.has(name) and @meters.size() >= max_meters { fail Fault.too_many_meters }
  @meters.put(name, Meter { last_call: now })
}

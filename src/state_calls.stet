// What a meter's call changes, as it begins and as it ends.
part of state

const max_history = 2_000_000  // For one meter. It's 57 years of quarter hours.

// A call that's under way. Only begin_call makes one.
pub type Call {
  pub readonly name: MeterName,  // as the caller gave it
  number: Int,                   // higher than that of any call that began earlier
  stored_before: Size,           // how many readings the meter had when the call began
}

// This has to come before the meter is asked for its table.
pub fn State.begin_call(edit self, name: MeterName) -> Call {
  claim result.name == name and result.number == old @calls_begun + 1
  claim {
    listed = (old self).listed_name(name)
    if @is_sound(listed) { result.stored_before == @saved_intervals(listed).size }
  }

  claim identical(self, State { ..old self, calls_begun: result.number })

  stored_before = @meters.get(@listed_name(name))?.readings else 0
  @calls_begun += 1
  Call { name, number: @calls_begun, stored_before }
}

// How many readings and flags a transfer added.
pub data Receipt { readings: Size, flags: Int }

pub fn State.record_transfer(edit self, call: Call, profile: Profile, now: Moment) -> Receipt {
  spec listed = (old self).listed_name(call.name)
  spec was = (old self).saved_intervals(listed)
  spec was_sound = (old self).is_sound(listed)
  spec had = (old self).stored(listed)

  // The readings are the old ones and then the merge's additions, and the meter's entry adds them
  // up.
  claim if succeeds and was_sound {
    is_extension(@saved_intervals(listed), was, profile.period)
      and @is_sound(listed)
      and any mending: merge.Mending? {
        merge.allows(had, profile.readings(), call.stored_before, mending)
          and @stored(listed) == merge.merged(had, profile.readings(), call.stored_before, mending)
      }
  }

  // **A table whose usable rows are all stored is saved, and adds no reading and no energy.**
  claim if was_sound and merge.holds_all(had.readings, skips.usable_in(profile.readings())) {
    if (old @meters).row(listed) is some(entry) {
      succeeds
        and @saved_intervals(listed) == was
        and @meters.row(listed) is some(meter)
        and meter.energy == entry.energy
    }
  }

  claim if succeeds {
    entry = (old @meters).row(listed) else Meter { last_call: now }
    @meters.row(listed) is some(meter)
      and shows_last_call(meter, entry, call, now, has_failed: false)
      and meter.last_complete == now
  }

  // **Each row either goes to the merge as a reading, or is counted as skipped.**
  claim if succeeds {
    @meters.row(listed) is some(meter)
      and usable(profile.readings()).size + meter.skipped_rows == profile.rows.size
      and meter.first_skipped == profile.first_skipped().map(fault => "{fault}")
  }

  // **Each set-back that the table shows is inside overlap flags,** whatever became of its rows.
  claim if succeeds and was_sound {
    set_backs.are_flagged(profile, @saved_intervals(listed), @saved_set_backs(listed))
  }

  // A transfer is only refused for lack of room, and that changes nothing.
  claim if succeeds {
    (old self).has_room_for(listed)
  } else if was_sound and (old self).has_room_for(listed) {
    any mending: merge.Mending? {
      merge.allows(had, profile.readings(), call.stored_before, mending)
        and merge.merged(had, profile.readings(), call.stored_before, mending).readings.size
          > 2_000_000
    }
  }

  claim if fails { identical(self, old self) }
  claim @differs_only_for(old self, listed) and only_grew(old @pages, @pages)
  claim if (old self).is_valid() { @is_valid() and @keeps_histories(old self) } by {
    if succeeds { others_stay_valid(old self, self, listed) }
  }

  claim @keeps_decisions(old self)
  claim if (old self).is_valid() and (old self).decisions_are_valid() {
    @decisions_are_valid()
  } by {
    decisions_stay_valid(old self, self)
  }

  name = @listed_name(call.name)
  before = @meter_or_new(name, now)
  var history = @history(name)
  stored = history.intervals.map(interval => interval.reading)
  prove if was_sound { history.intervals == was and stored == without_periods(was) }
  added = merge.additions(stored, before.memory, profile.readings(), call.stored_before)
  if stored.size + added.readings.size > max_history { fail Fault.history_full }

  @add_readings(name, edit history, added.readings, profile.period)
  @add_set_backs(name, edit history, set_backs.unflagged(profile, history))
  after = before.after_call(call, none, now).after_transfer(profile, history, added.memory, now)
  @meters.put(name, after)
  prove if was_sound { @saved_intervals(name) == history.intervals } by {
    pages_join_up(@pages, name, history.intervals, history.intervals.size.ceil_div(page_size))
  }

  Receipt { readings: added.readings.size, flags: after.flags - before.flags }
}

pub fn State.record_fault(edit self, call: Call, fault: Fault, now: Moment) {
  spec listed = (old self).listed_name(call.name)

  // Only the time and the outcome of the meter's last call can change.
  claim identical(@pages, old @pages) and identical(@set_backs, old @set_backs)
  claim @differs_only_for(old self, listed)
  claim if succeeds {
    was = (old @meters).row(listed) else Meter { last_call: now }
    @meters.row(listed) is some(meter)
      and shows_last_call(meter, was, call, now, has_failed: true)
      and meter == Meter {
        ..was,
        last_call: meter.last_call,
        last_call_number: meter.last_call_number,
        fault: meter.fault,
      }
  }

  claim if (old self).is_valid() { @is_valid() and @keeps_histories(old self) }
  claim @keeps_decisions(old self)
  claim if (old self).is_valid() and (old self).decisions_are_valid() {
    @decisions_are_valid()
  } by {
    decisions_stay_valid(old self, self)
  }

  claim succeeds == (old self).has_room_for(listed)
  claim if fails { identical(self, old self) }

  name = @listed_name(call.name)
  @meters.put(name, @meter_or_new(name, now).after_call(call, "{fault}", now))
}

// A meter whose link drops may dial again before its first call has timed out.
fn Meter.after_call(self, call: Call, fault: Text?, now: Moment) -> Meter {
  if call.number < @last_call_number { return self }
  Meter { ..self, last_call: now, last_call_number: call.number, fault }
}

// `history` includes what the table added.
fn Meter.after_transfer(
  self,
  profile: Profile,
  history: History,
  take memory: merge.Memory,
  now: Moment,
) -> Meter {
  Meter {
    ..self,
    last_complete: now,
    readings: history.intervals.size,
    energy: history.intervals.sum(interval => interval.reading.energy),
    flags: flags.find(history.intervals).size + history.set_backs.size,
    skipped_rows: profile.count_skipped(),
    first_skipped: profile.first_skipped().map(fault => "{fault}"),
    memory,
  }
}

// ## The terms of the claims

// Whether an entry shows how this call ended, or else still shows one that began after it.
spec fn shows_last_call(
  meter: Meter,
  was: Meter,
  call: Call,
  now: Moment,
  has_failed: Bool,
) -> Bool {
  meter.last_call_number == max(was.last_call_number, call.number)
    and if meter.last_call_number == call.number {
      meter.last_call == now and (meter.fault is not none) == has_failed
    } else {
      meter.last_call == was.last_call and meter.fault == was.fault
    }
}

// What the merge knows of a meter.
spec fn State.stored(self, name: MeterName) -> merge.Stored {
  readings = without_periods(@saved_intervals(name))
  meter = @meters.row(name) else Meter { last_call: Moment.epoch() }
  merge.stored_with(readings, meter.memory)
}

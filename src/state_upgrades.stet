// Reads the entries that earlier builds saved. Each is upgraded as it's read, a version at a time.
part of state

pub Meter is store.Row {
  version = 3

  fn upgrade(take old: MeterV2) -> Meter {
    last_size = old.last_size else old.guess_last_size()
    Meter {
      last_call: old.last_call,
      last_call_number: old.last_call_number,
      fault: old.fault,
      last_complete: old.last_complete,
      readings: old.readings,
      energy: old.energy,
      flags: old.flags,
      accepted_flags: old.accepted_flags,
      skipped_rows: old.skipped_rows,
      first_skipped: old.first_skipped,
      memory: merge.Memory { ordered_from: old.ordered_from, last_rows: old.last_rows, last_size },
    }
  }
}

data MeterV2 {
  last_call: Moment,
  last_call_number: Int = 0,
  fault: Text? = none,
  last_complete: Moment? = none,
  readings: Size = 0,
  energy: WattHours = 0,
  flags: Size = 0,
  accepted_flags: Size = 0,
  skipped_rows: Size = 0,
  first_skipped: Text? = none,
  ordered_from: Size = 0,
  last_rows: List<Reading?> = [],
  last_size: Size? = none,  // The first builds of this version didn't save it.
}

// Returns the most rows that the previous table could have had. With too few, the merge would
// overlook places where that table could have ended, and might count a reading twice. The limits
// here are those of the builds that saved such entries, so they don't change with today's.
fn MeterV2.guess_last_size(self) -> Size {
  // The run is broken, perhaps by calls that overlapped, so the table may not have been the newest.
  if @ordered_from >= @readings { return 0 }

  // It had no skipped row and the run ends with it, so it was no longer than the run.
  if @last_rows.is_empty() { return @readings - @ordered_from }

  // Up to 100 of its rows were kept, so fewer than that are all of it.
  if @last_rows.size < 100 { return @last_rows.size }

  // Nothing shows how long it was, but no table could be longer than this.
  200_000
}

pub MeterV2 is store.Row {
  version = 2

  // Version 1's ordered_from can be too early, so none of its readings are taken to be in order.
  fn upgrade(take old: MeterV1) -> MeterV2 {
    _ = old.ordered_from
    MeterV2 {
      last_call: old.last_call,
      fault: old.fault,
      last_complete: old.last_complete,
      readings: old.readings,
      energy: old.energy,
      flags: old.flags,
      ordered_from: old.readings,
    }
  }
}

data MeterV1 {
  last_call: Moment,
  fault: Text? = none,
  last_complete: Moment? = none,
  readings: Size = 0,
  energy: WattHours = 0,
  flags: Size = 0,
  ordered_from: Size = 0,
}

pub MeterV1 is store.Row

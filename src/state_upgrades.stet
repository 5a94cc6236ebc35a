// Reads the entries that earlier builds saved.
part of state

pub Meter is store.Row {
  version = 2

  // Version 1's ordered_from can be too early, so none of its readings are taken to be in order.
  fn upgrade(take old: MeterV1) -> Meter {
    _ = old.ordered_from
    Meter {
      last_call: old.last_call,
      fault: old.fault,
      last_complete: old.last_complete,
      readings: old.readings,
      energy: old.energy,
      flags: old.flags,
      ordered_from: old.readings,
    }
  }
}

data MeterV1 {
  last_call: Moment,
  fault: Text? = none,
  last_complete: Moment? = none,
  readings: Size = 0,
  energy: WattHours = 0,
  flags: Size = 0,
  ordered_from: Size = 0,
}

pub MeterV1 is store.Row

// Earlier builds didn't save this, so for their entries it's the most that it could be. If the run
// is unbroken, then the last table was the newest, and its readings are all in the run.
fn Meter.last_table_size(self) -> Size {
  if @last_size is some(size) { return size }
  if @ordered_from >= @readings { return 0 }
  if @last_rows.is_empty() { return @readings - @ordered_from }
  if @last_rows.size < skips.max_compared { @last_rows.size } else { objects.max_rows }
}

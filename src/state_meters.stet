// Each meter's entry, and the name that it's listed under.
part of state

const max_meters = 100_000

// Of the calls that have ended, a meter's last is the one that began last.
pub data Meter {
  last_call: Moment,  // when it ended
  last_call_number: Int = 0,
  fault: Text? = none,            // why the last call failed, if it did
  last_complete: Moment? = none,  // when its whole table was last stored
  readings: Size = 0,
  energy: WattHours = 0,
  flags: Size = 0,
  accepted_flags: Size = 0,
  skipped_rows: Size = 0,       // in the table that was last saved
  first_skipped: Text? = none,  // why the first of those was skipped
  memory: merge.Memory = merge.Memory {},
}

// Returns the name under which a caller's meter is listed, or would be. That can change during its
// call, if the meter is new and another of its calls ends first.
fn State.listed_name(self, given: MeterName) -> MeterName {
  claim unpadded(result) == unpadded(given)
  claim result == given or (@meters.row(given) is none and @meters.row(result) is not none)

  // **A caller is only taken for a new meter if no known one has its name, however padded.**
  claim if @meters.row(result) is none {
    every known: MeterName {
      @meters.row(known) is none or unpadded(known) != unpadded(given)
    }
  }

  if @meters.has(given) { return given }
  stem = unpadded(given)
  for row in @meters.all().with_prefix(stem) {
    if unpadded(row.key()) == stem { return row.key() }
  }

  given
}

fn State.meter_or_new(self, name: MeterName, now: Moment) -> Meter {
  if @meters.get(name) is some(meter) { return meter }
  if @meters.size() >= max_meters { fail Fault.too_many_meters }
  Meter { last_call: now }
}

// ## The terms of the claims

spec fn State.has_room_for(self, name: MeterName) -> Bool {
  @meters.row(name) is not none or @meters.count_in(:all) < 100_000
}

// What staff decide about a flag, once they've looked into it.

pub type FlagState = open | accepted

pub type Note = Text where it.char_count() <= 200 and not it.is_blank()

// `state` is what the flag was set to, and `by` is the name of the member of staff.
pub data Decision { state: FlagState, by: Text, at: Moment, note: Note }

// A flag is open until staff decide otherwise.
pub fn state_after(latest: Decision?) -> FlagState { latest?.state else :open }

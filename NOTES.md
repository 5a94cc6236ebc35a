# Notes

## Rules that must always hold
1. A transfer with a missing block is never stored as complete.
2. A table whose usable rows are all stored, at least as many times as it has them, adds no reading and no energy, however its meter's name is padded. So fetching a table again adds nothing, whatever has been stored since and whichever of its rows have gone bad. An older table that comes back with something new isn't covered, and README.md has that limit.
3. Every row of a complete transfer is either kept as a reading, even if the clock gave it the time of another, or counted as skipped.
4. No reading is invented, a skipped row never adds energy, and a stored reading is never changed or removed.
5. Every gap and every overlap in a meter's timestamps is flagged for billing staff. A set-back that a saved table's times show is inside overlap flags, whatever becomes of its rows.
6. Only billing staff can see readings.
7. A total is only ever given for the period that was asked for.
8. A meter is `ready` only if every moment of the period is covered by exactly one reading, or lies inside a flag that staff have accepted.
9. A meter's counts, totals and missing time for two periods that meet add up to those of their joint span.
10. Only staff change a flag's state, and doing so changes no reading, no total and no other flag.
11. `energy_kwh` is a whole number, is never negative, and is less than 1 kWh from its row's `energy_wh`.
12. The same readings and the same period always give the same `energy_kwh`.
13. Following cursors never lists a meter twice.

## Other rules
README.md has the limits that follow from these.
- A table has nothing new if each of its usable rows is already stored, at least as many times as the table has it. It then adds no reading, whatever its skipped rows once were, since rule 2 outranks keeping a twin. It's still saved: the call is `complete`, its skipped rows are counted, and its set-backs are flagged.
- A twin that can't be told from a repeat is a repeat, in overlapping calls too. Twins are two real readings with the same time and energy, as after a clock is set back. Both are kept if one table has both, or if a table that has something new shows the second following on from the stored readings, and those run unbroken from the first. That run is broken by:
  - a table that doesn't line up with the stored readings, or a row that's left out as a repeat
  - a call that adds readings after another has done so during it, since either may have the older table
  - a table whose new rows could start later than they seem to, if a skipped row of it or of the previous table could be any reading. That's judged by the previous table's last 100 rows. A skipped row doesn't otherwise break the run, unless it's a stored reading and there's doubt which.
- In a table that has something new, a skipped row is taken for a stored reading if the rows around it leave no doubt which, and its table then adds what it would have with that row good. It's still counted as skipped. Its own time and energy aren't looked at. There's doubt, so that a twin is a repeat, if:
  - the table has no usable row in common with the previous one, which is the last that added readings, when it's laid as far along that one as it fits
  - the row's twin has never been stored, and is usable now among the rows that were fetched before
  - calls overlapped, and the table could also end inside the previous one
  - the row was bad in the previous table too, or is before that table's last 100 rows, and it isn't in an unbroken run after a usable row. Rows that far back are still known if the previous table had no skipped row and ended the run, and no calls overlapped.
- Both passes of an overlap count, as do altered or restamped rows, under their flag.
- A reading's length is the capture period when it was first fetched.
- The meters' port is always private, so there are no quotas.
- A UTC offset points the way that the standard says: it's added to local time, so Central European Time is -60.
- A failed transfer stores no readings, and isn't retried until the meter calls again. A block that's repeated or out of order fails it too.
- The server releases the association only once the readings are on disk.
- A call that fails before the meter gives its name is only logged. One that's ended by a shutdown, a crash or a lack of memory or disk may leave the meter's entry as it was, so `last_complete` is what says how fresh its readings are.
- If a meter's calls overlap, its last call is the one that began last, of those that have ended. An earlier one that ends later can still store readings and move `last_complete`, but its failure is only logged.
- A row with no usable time or no usable energy is skipped, and the others are stored and flagged as usual. A table that has rows, but no usable one, fails. So does a row of the wrong shape, or a value of the wrong type.
- A row that's skipped in one call and usable in a later one is stored then, after the newer readings. So its gap flag stays, it gets an overlap flag, and the next reading may get a false gap flag. One that's stored and later goes bad stays stored, and is counted as skipped too.
- A skipped row leaves a gap flag only if there's a reading on each side of it.
- `skipped_rows` and `first_skipped` are those of the table that was last saved, even if it added nothing, or its call began before another's. A failed call changes neither. A row that lacks both values is said to have no usable time.
- A null follows from the previous row's time or energy, even if that row was skipped for its other value. A null is unusable after an unusable value, or in the first row.
- A row's time is the end of its interval, and a table is taken to be oldest first. Hundredths of a second are ignored.
- Times are shown in UTC. If a meter gives no offset, its local time is taken as UTC, so its changes to and from summer time are flagged.
- There's no tolerance: a reading that's off by a second is flagged. So are readings that a meter missed in a power cut or dropped before it called. A flag is never removed, even if it's accepted.
- A table shows a set-back where a row that has a usable time ends no later than the last such row before it. The time from its start to that row's end gets a flag of its own, unless overlap flags already cover all of it, open or accepted. A row that equals a stored reading has that reading's length. Any other clock change is seen only between two stored readings.
- A set-back's own flag is of all of that time, and stays if a reading that's stored later is flagged for it too. A meter's are numbered from 1,000,000,001 as they're found, and are listed after its other flags.
- Energy is exact to a thousandth of a watt-hour, and is from 0 to 1 GWh in an interval. Any other integer is unusable, however large. So is an unsigned one of 16, 32 or 64 bits with every bit set, at any scaler, since that's a meter's mark for a bad row. The register has to count in Wh with a scaler from -3 to 6. A capture period is from a second to a day.
- A meter is known by its logical device name. Any byte but a letter, a digit, `-` or `_` is shown as `~` and two hexadecimal digits.
- A caller whose exact name is unknown, but differs from a known meter's only in spaces or zero bytes at the end, is that meter. If several match, as in an earlier build's data folder, it's the first that `/meters` lists. A meter keeps the name of its first call to end, and staff's routes take only that spelling. Padding counts toward a name's 16 bytes.
- A meter has a minute for each reply, five minutes to give its name, and an hour for its load profile.
- An earlier build's data folder opens, and going back then takes a backup. One that had no `skipped_rows` has 0. One from before version 2 of a meter's entry is upgraded as it's read, which breaks each meter's run. Readings that an earlier build stored twice stay, under an overlap flag. So does a mark for a bad row that it stored, with no flag. A set-back that it didn't flag is flagged if a table shows it again.
- A cursor has to be exactly a `next` that `/meters` or `/billing` gave. Either route takes the other's.
- A query name that a route doesn't take, or a bad note, gets its 400 even if the meter or the flag is unknown.
- A page has 1,000 meters, or 10,000 readings or flags. A billing run's ends early if its meters would hold over 2,000,000 readings, counting those that `status` leaves out. Each page shows the store as it was when that page was asked for.
- A meter's billing status is the first that applies of `waiting` (no readings, or the one stored last ends before `to`), `flagged` (an open flag touches the period), `partial` (no reading starts at or before `from`) and `ready`. How its last call ended makes no difference.
- `missing_seconds` is exact, so it may have a fraction if `from` or `to` has one. Time that's covered twice makes up for none that's missing.
- `energy_kwh` is the meter's running total at `to`, rounded to whole kWh, less its running total at `from`, rounded likewise. A half rounds up. A running total is the energy of all the readings that end by that time, whenever they were stored. So the readings in rule 12 include those before the period, and one of those that's stored late can move a period's `energy_kwh` by 1.
- The totals in rule 9 are `energy_wh` and `energy_kwh`, and its count is that of readings. A flag that touches two periods is in the `open_flags` of both.
- Every flag starts open, even in an earlier build's data folder, or for the same time as an accepted one. Any member of staff may accept or reopen it, for every period that it touches. Only the latest decision is kept.
- A note's 1 to 200 characters are Unicode code points. Unicode's spaces and zero-width characters count as white space.

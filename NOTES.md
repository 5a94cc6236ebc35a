# Notes
README.md says what a skipped row, a set-back, a twin and a repeat are.

## Rules that must always hold
1. A transfer with a missing block is never stored as complete.
2. A table whose usable rows are all stored, at least as many times as it has them, adds no reading and no energy, however its meter's name is padded. That outranks keeping a twin. So fetching a table again adds nothing, whatever has been stored since and whichever of its rows have gone bad. An older table that comes back with something new isn't covered, and README.md has that limit.
3. Every row of a complete transfer is either kept as a reading, even if the clock gave it the time of another, or counted as skipped.
4. No reading is invented, a skipped row never adds energy, and a stored reading is never changed or removed.
5. Every gap and every overlap in a meter's timestamps is flagged for billing staff, and no flag is ever removed. A set-back that a saved table's times show is inside overlap flags, whatever becomes of its rows.
6. Only billing staff can see readings.
7. A total is only ever given for the period that was asked for.
8. A meter is `ready` only if every moment of the period is covered by exactly one reading, or lies inside a flag that staff have accepted.
9. A meter's count of readings, `energy_wh`, `energy_kwh` and missing time for two periods that meet add up to those of their joint span.
10. Only staff change a flag's state, and doing so changes no reading, no total and no other flag.
11. `energy_kwh` is a whole number, is never negative, and is less than 1 kWh from its row's `energy_wh`.
12. The same readings, including those before the period, and the same period always give the same `energy_kwh`, whenever those readings were stored.
13. Following cursors never lists a meter twice.

## Other rules
### Calls
- A meter has a minute for each reply, five minutes to give its name, and an hour for its load profile.
- A failed transfer stores no readings, and isn't retried until the meter calls again. A block that's repeated or out of order fails it too. A table with nothing new doesn't, and is saved like any other.
- A call that's ended by a shutdown, a crash or a lack of memory or disk may leave the meter's entry as it was.
- If a meter's calls overlap, its last call is the one that began last, of those that have ended. An earlier one that ends later can still save its table, and so move `last_complete` and `skipped_rows`, but its failure is only logged.
- A meter is known by its logical device name, of up to 16 bytes with any padding. Any byte but a letter, a digit, `-` or `_` is shown as `~` and two hexadecimal digits.
- A meter keeps the name of its first call to end, and staff's routes take only that spelling. A caller goes to the meter with its exact name, or else to the first in `/meters` that differs only in padding.

### Rows
- A row's time is the end of its interval, without hundredths of a second. Times are shown in UTC. If a meter gives no offset, its local time is taken as UTC, so its changes to and from summer time are flagged.
- Energy is exact to a thousandth of a watt-hour, and is from 0 to 1 GWh in an interval. Any other integer is unusable, and so is a mark for a bad row at any scaler. The register has to count in Wh with a scaler from -3 to 6. A capture period is from a second to a day.
- A null follows from the previous row's time or energy, even if that row was skipped for its other value. A null is unusable after an unusable value, or in the first row.
- A table fails if it has rows but no usable one, a row of the wrong shape, or a value of the wrong type.
- A row that lacks both values is said to have no usable time. A stored row that goes bad is counted as skipped too.
- A row that's skipped in one call and usable in a later one is stored then, after the newer readings. So its gap flag stays, it gets an overlap flag, and the next reading may get a false gap flag.

### Twins
- Both twins are kept if one table has both, or if a table that has something new shows the second following on from the stored readings, and those run unbroken from the first. That run is broken by:
  - a table that doesn't line up with the stored readings, or a row that's left out as a repeat
  - a call that adds readings after another has done so during it, since either may have the older table
  - a table whose new rows could start later than they seem to, if a skipped row of it or of the previous table could be any reading. That's judged by the previous table's last 100 rows. A skipped row doesn't otherwise break the run, unless it's a stored reading and there's doubt which.
- In a table that has something new, a skipped row is taken for a stored reading if the rows around it leave no doubt which, and its table then adds what it would have with that row good. Its own time and energy aren't looked at. There's doubt, so that a twin is a repeat, if:
  - the table has no usable row in common with the previous one, which is the last that added readings, when it's laid as far along that one as it fits
  - the row's twin has never been stored, and is usable now among the rows that were fetched before
  - calls overlapped, and the table could also end inside the previous one
  - the row was bad in the previous table too, or is before that table's last 100 rows, and it isn't in an unbroken run after a usable row. Rows that far back are still known if the previous table had no skipped row and ended the run, and no calls overlapped.

### Flags
- Readings that were skipped, missed in a power cut or dropped before a call leave a gap flag too, but only if there's a reading on each side.
- A set-back goes from its row's start to the earlier row's end, and a row that equals a stored reading has that reading's length. All of that time gets a flag of its own, unless overlap flags already cover it, open or accepted. Such flags are numbered as they're found, and are listed after the meter's others. Any other clock change is seen only between two stored readings.
- Every flag starts open, even for the same time as an accepted one. Any member of staff may accept or reopen it, and only the latest decision is kept.
- A note's characters are Unicode code points, and it can't be all white space. Unicode's spaces and zero-width characters count as that.

### Queries
- A cursor has to be empty, or exactly a `next` that `/meters` or `/billing` gave. Either route takes the other's.
- A query name that a route doesn't take, or a bad note, gets its 400 even if the meter or the flag is unknown.
- A page has 1,000 meters, or 10,000 readings or flags. A billing run's ends early if its meters would hold over 2,000,000 readings, counting those that `status` leaves out. Each page shows the store as it was when that page was asked for.
- `missing_seconds` is exact, so it may have a fraction if `from` or `to` has one.

### Earlier builds' data
- An earlier build's data folder opens, and going back to that build then takes a backup. If it had no `skipped_rows` or no decisions, those start at 0 and its flags are open. If it's from before version 2 of a meter's entry, each meter's run is broken.
- Readings that an earlier build stored twice stay, under an overlap flag. A mark for a bad row that it stored has no flag. A set-back that it didn't flag is flagged if a table shows it again.

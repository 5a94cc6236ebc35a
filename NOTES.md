# Notes

## Open questions
- **When are two rows the same reading?** A load profile has no row numbers, and after a clock is set back, two real readings can have the same time and even the same energy. Both are kept if one table has both, or if a table that has something new shows the second following on from the stored readings, and those run unbroken from the first. A table that doesn't line up with them breaks that run. So does a row that's left out as a repeat, and a call that adds readings after another has done so during it, since either may have the older table. So does a table that the previous one could have reached further into, if a skipped row in either could be any reading. That's judged by the previous table's last 100 rows. Otherwise the second can't be told from a repeat, and we take it as one, since billing twice is the worse harm. That only arises if the meter dropped the first before we saw the second. If a whole repeated stretch is lost that way, as when a meter with a steady load clears its table as it's set back, there's no flag either. Only the meter's status bits or its event log could show that.
- **Is overlapping energy billed?** Both readings of a repeated interval are energy that was used, so totals count both, and the overlap is flagged for staff to judge. A meter that alters an old row looks the same, so both of its values count, with an overlap flag, and a false gap flag before the next reading. If it restamps all of its rows, as by showing them in summer time with no offset, its whole table can count twice, under one flag.
- **Will the meters' port always be private?** Nothing proves who a caller is, and there are no quotas. A stranger could store false readings, or use up the room for meters, and neither can be undone. Each save reads the meter's whole history, so calls under the name of a long one also hold up other meters, by about 0.3 s each at the limit.
- **Which way does a meter's UTC offset point?** We add it to local time, as the standard says, so Central European Time is -60. Some makers use the opposite sign, which would shift their readings.

## Rules that must always hold
1. A transfer with a missing block is never stored as complete.
2. Nobody is billed twice for a reading that was fetched twice.
3. Every reading of a complete transfer is kept, even if the clock gave it the time of another.
4. No reading is invented, and a stored one is never changed or removed.
5. Every gap and every overlap in a meter's timestamps is flagged for billing staff.
6. Only billing staff can see readings.
7. A total is only ever given for the period that was asked for.

## Other rules
- A failed transfer stores no readings, and isn't retried until the meter calls again. A block that's repeated or out of order fails it too.
- The server releases the association only once the readings are on disk.
- A call that fails before the meter gives its name is only logged. One that's ended by a shutdown, a crash or a lack of memory or disk may leave the meter's entry as it was, so `last_complete` is what says how fresh its readings are.
- If a meter's calls overlap, its last call is the one that began last, of those that have ended. An earlier one that ends later can still store readings and move `last_complete`, but its failure is only logged.
- A row with no usable time or no usable energy is skipped, and the others are stored and flagged as usual. A table that has rows, but no usable one, fails. So does a row of the wrong shape, or a value of the wrong type.
- `skipped_rows` and `first_skipped` are those of the table that was last saved, even if it added nothing, or its call began before another's. A failed call changes neither. A row that lacks both values is said to have no usable time.
- A null follows from the previous row's time or energy, even if that row was skipped for its other value. A null is unusable after an unusable value, or in the first row.
- A row's time is the end of its interval, and a table is taken to be oldest first. Hundredths of a second are ignored.
- A reading's length is the capture period when it was first fetched. If that's changed, rows that weren't yet fetched get the wrong start, and false flags.
- Times are shown in UTC. If a meter gives no offset, its local time is taken as UTC, so its changes to and from summer time are flagged.
- There's no tolerance: a reading that's off by a second is flagged. So are readings that a meter missed in a power cut or dropped before it called. A flag is never cleared.
- A clock change is seen only between two readings, so one before a meter's first stored reading isn't flagged.
- Energy is exact to a thousandth of a watt-hour, and is from 0 to 1 GWh in an interval. Any other integer is unusable, however large. The register has to count in Wh with a scaler from -3 to 6. A capture period is from a second to a day.
- A meter is known by its logical device name. Any byte but a letter, a digit, `-` or `_` is shown as `~` and two hexadecimal digits.
- A meter has a minute for each reply, five minutes to give its name, and an hour for its load profile.
- A reply may have 16 MiB, 100,000 blocks and 200,000 rows, skipped ones included. There's room for 100,000 meters, with 2,000,000 readings each.
- A data folder from before version 2 of a meter's entry is upgraded as it's read, which breaks each meter's run. Going back then takes a backup. Readings that an earlier build stored twice stay, under an overlap flag.
- A page has 1,000 meters, or 10,000 readings or flags.

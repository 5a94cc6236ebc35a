# Reviews

## 2027-01-06, at df25320
One bug, which is rare but loses a reading. Times are UTC on 2027-01-01. A row is named by its end, lasts 15 minutes and has 100 Wh, except where stated. A "bad" energy is 4,294,967,295, so its row is skipped.

### Bug: a stored row that goes bad makes the server lose a new, good reading
**Input.** A meter calls twice. In between, its clock is set back, it drops its two oldest rows, and one row that's already stored goes bad.
1. (00:15, 100), (00:30, 200), (00:45, 300), (01:00, 400), (01:15, 500), (01:30, 600)
2. (00:45, 300), (01:00, bad), (01:15, 500), (01:30, 600), **(00:30, 200)**, (00:45, 50)

**Right answer.** 8 readings, 2,350 Wh, and an overlap from 00:15 to 01:30. The row in bold can be told from a repeat, since it follows three stored rows that are unlike any other and are in their places. SPEC.md has every reading kept. NOTES.md says that a skipped row breaks the run only if it leaves in doubt where the new rows start, and README.md says that twins are kept where bad rows leave no doubt. The program does give that answer if the 01:00 row is good in both calls, and it keeps the twin if that row is bad in both.

**What it did.** 7 readings, 2,150 Wh, and an overlap from only 00:30. The call is `complete`, with `skipped_rows` 1. The row in bold is neither stored nor counted as skipped, and calling again with one more row doesn't bring it back. It's the same if the 01:00 row has an unspecified time.

**It can hide the clock change too.** A meter sends (00:15, 100), (00:30, 200), (00:45, 300), (01:00, 400). Then it sends the first three again, followed by (01:00, bad), **(01:00, 400)**, (01:15, 500). From 00:00 to 01:15 it should be `flagged`, with 6 readings and 1,900 Wh, as it is if no row goes bad. It's `ready`, with 5 readings, 1,500 Wh and no flag.

### For the owner to decide
Each of these was seen, could hurt a user, and may be what's wanted.
1. **A set-back that a table plainly shows can go unflagged.** A meter sends 00:15 to 02:00. Then it sends 01:45, 02:00, 00:45, 01:00, and then 00:45 to 02:30. It recorded 16 readings, but has 10 and no flag, and is `ready` for 00:00 to 02:00. The second table goes back in time, but is ignored because each of its rows equals a stored one. NOTES.md allows that, and SPEC.md doesn't. It takes a steady load, and a set-back that's longer than the meter's table.
2. **So can a set-back among skipped rows.** 00:15 to 01:00, (00:45, bad), (01:00, bad), then 01:15 to 02:00 is `ready`, with no flag and no missing time, though half an hour's energy is unknown. Only `skipped_rows` hints at it. That isn't in the billing run, and goes back to 0 once the meter drops those rows.
3. **A value that marks a bad row can be billed.** Rows of 100, 4,294,967,295 and 100 at scaler -1 are `ready`, with 429,497 kWh. At scaler -3 they're 4,295 kWh, and a 16-bit 65,535 is billed too. A value of all ones is only skipped if it comes to more than 1 GWh. Rows whose clock status says "invalid" are also `ready`, since status bits are ignored.
4. **A new capture period re-times rows whose times are null.** A table of 00:15 and seven null times has 828 Wh. The same bytes again, with a period of 30 minutes, leave 15 readings and 1,556 Wh, under an overlap flag. If it's first fetched after the change, 00:00 to 02:00 is `ready` with 406 Wh and no flag. README.md's limit only warns of wrong starts and false flags. A new scaler counts a table twice as well. Both need a meter that keeps its old rows unchanged through such a change.
5. **A bad `cursor` starts the billing run again, with status 200.** That goes for one that's cut short, one in quotes, a meter's name, and `null`. A script with that slip gets the first page's meters twice. Every other bad value that I tried in a query got a 400.
6. **`energy_kwh` isn't the period's own total, rounded,** which is the open question in NOTES.md. With rows of 499, 1 and 999 Wh, the period of 1 Wh has 1 kWh, and that of 999 Wh has 0. A period of 1,500 Wh went from 2 kWh to 1 when a skipped row from before it was read later, so an invoice that's been sent can stop matching the run.
7. **An accepted gap makes future months `ready`.** A meter's last row is dated 2029, and staff accept its flag. February 2027 is then `ready` with 0 kWh, before the meter has sent any of it.

The limits that the owner has already settled are as README.md describes. Altered and restamped rows count twice under a flag. A changed capture period gives false flags, and an offset of the opposite sign shifts the readings. A stranger on the meters' port is sent the password, and can add 1 GWh to a meter that's then `ready`.

### Also tried on the built server, with no fault found
- 1,500 random meters with clock changes, dropped rows, nulls, bad rows and lost blocks, against a separate model. Nothing was stored twice. Three lost twins, all with bad rows, which led to the bug above. The flags, and all 37,500 billing rows after random decisions and a restart, agreed with the stored readings.
- Blocks that are repeated, swapped or marked last too early, calls that overlap, a change to summer time with an offset, and slow calls of up to six and a half minutes.
- Odd meter names, times, query names, flag numbers and notes, repeated idempotency keys, and requests with no token.
- 900 meters that each finish sending a year at the same moment, and 12 billing runs at once. 100,000 meters, 2,000,000 readings of 1 GWh, and one more of each. 200,000 rows from a stuck clock.
- Twelve kills during overlapping calls, a second server on the same folder, and each data file cut short, altered or removed. The server either had all of its readings or refused to start.

## 2027-01-06, a second review, at 161b834
No new bug. The code is the same, so the bug above still stands. Rows are written as above.

### For the owner to decide
Each of these was seen and could hurt a user, but NOTES.md allows it.
1. **A twin is lost if its table shares no row with the previous one,** though no row is bad and none was missed. That can be any call of a meter that clears its table once it's been read.
   - A meter sends (00:15, 100), (00:30, 200), (00:45, 300), (01:00, 400). Then it sends (01:15, 500), (00:45, 30), **(01:00, 400)**, (01:15, 50), (01:30, 60).
   - It recorded 9 readings and 2,040 Wh, but has 8 and 1,640 Wh. Beside the overlap, there's a false gap from 00:45 to 01:00. The row in bold isn't stored or counted as skipped, and another call doesn't bring it back. All is right if the second table also starts with the first one's last row.
   - If the second table is (01:15, 500), (00:45, 300), (01:00, 400), (01:30, 600), then neither of its two clock changes is flagged. The meter is `ready` from 00:00 to 01:30, with 2,100 Wh for 2,800.
   - The owner settled this as it's built, as a twin that "can't be told from a repeat". But these can be, since they follow a row that was never seen before.
2. **A table that isn't oldest first is stored as `complete`.** The standard allows other orders, and the server doesn't ask which one a meter uses.
   - Sent newest first, 01:00 down to 00:15 has the right total. But every reading after the first has a false overlap, and the meter is `waiting` from 00:00 to 01:00.
   - If its last three times are null, they're counted forward. So it's `ready` from 01:00 to 01:45, with no flag, on energy from before 01:00. The next table, with one new row in front, counts all four again, under an overlap.
   - A meter that writes over its oldest row in place can be counted twice too. The first table of item 1, and then the same with (01:00, 400) as its first row, leaves 7 readings and 1,900 Wh for 5 and 1,400, under an overlap.
3. **Staff aren't told of a refused password.** A known meter that refuses the association stays `complete`, with no `fault`, and only its times grow old. A meter that never gets as far as a usable name, as with one of 17 bytes, is in neither `/meters` nor the billing run. Only the log tells of either, with no name or address.
4. **Padding makes another meter.** The same four rows under `PAD`, then with a zero byte after that name, and then with a space, give three `ready` billing rows, each with the whole energy. It takes a meter that changes how it pads its name.
5. **A second of jitter makes thousands of flags.** A meter that stamps every other row a second late has 2,975 open flags in January, and each takes its own post and note.
6. **One mended row takes back `ready` from later periods.** A meter sends 00:15 to 02:00 with 00:30 bad, and is `ready` from 01:00 to 02:00. Once that row can be read, the period is `waiting`, and after the next new row it's `flagged` twice. Its own readings never changed.

### Also tried on the built server, with no fault found
- 46,046 series of two to four tables, from meters with a steady load, up to seven rows and up to two clock changes. Nothing was stored twice. Twins were lost only in series where a table had no row of a new time, or didn't line up, which led to item 1.
- 40,000 calls with bytes changed, added or cut, in every kind of reply, with no panic. A call cut off at each byte, sent a byte at a time, or sent all at once with notifications between its blocks. Notifications in place of a reply. The edges of dates, offsets and capture periods.
- Folders of 1,500 meters from the builds at 79f0f16, d3336a3 and a648c55, and one that went through all three. Each opened and took more calls with nothing lost or doubled, and the older build then refused it.
- Writes that fail and then work again, and SIGTERM and SIGINT during calls. Just the meters that were released had their readings. A data folder that's reached by a link works, and one that's removed, moved or replaced while in use soon has its saves refused.
- 10,000 meters that finish sending a month at once, and 5,000 with a year. With too little memory or too few file descriptors, some calls were dropped whole, and the rest were stored.
- 150 meters that call daily for a year, with bad rows. 1,998,000 readings at random times, which were billed in 0.6 seconds. Two staff racing to accept each of 35,039 flags. A billing run over 5,016 odd names, with a restart and a new meter between pages.
- Odd tokens, passwords and options of the simulated meter. A password of 70,000 bytes panics each call, but nobody would have one.

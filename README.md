# Meter load profile reader
Electricity meters dial in to this TCP server. It takes the client's role in DLMS/COSEM (IEC 62056), fetches each meter's load profile, stores the readings that are new, skips the rows that have no usable time or energy, and flags the gaps and overlaps that clock changes leave. Over HTTP, billing staff see the results, find which meters are ready to bill, and accept the flags that they've looked into. A simulated meter with made-up readings comes with it.

## Try it
Build both programs, and start the server:

    stet build && stet build src/meter/main.stet
    export TOKEN=$(od -An -N16 -tx1 /dev/urandom | tr -d ' ')
    STAFF_TOKENS=ann:$TOKEN tmp/main --meters 127.0.0.1:4059 --staff 127.0.0.1:8080 --data data &

Have a meter call three times. The second call loses a block, so it stores nothing. The third brings two days of readings, in which the clock was set back an hour and later forward by half an hour.

    tmp/meter --to 127.0.0.1:4059 --readings 96
    tmp/meter --to 127.0.0.1:4059 --readings 100 --lose-block 2
    tmp/meter --to 127.0.0.1:4059 --readings 192 --set-clock 120=-60 --set-clock 150=30

    curl -H "Authorization: Bearer $TOKEN" 127.0.0.1:8080/meters
    curl -H "Authorization: Bearer $TOKEN" 127.0.0.1:8080/meters/SIM-0001/flags
    curl -H "Authorization: Bearer $TOKEN" '127.0.0.1:8080/meters/SIM-0001/readings?from=2027-01-02T05:00:00Z&to=2027-01-02T05:15:00Z'

`--help` lists each program's options. STAFF_TOKENS is a list of `name:token` pairs, separated by commas. For meters that need a password, set METER_PASSWORD, and give the client's address with `--client-address`.

**Keep the meters' port on a private network.** Without ciphering, nothing proves who a caller is. Anyone who can reach that port is sent the password, and can store readings under any name. Staff's port is plain HTTP, so put it behind a TLS proxy if other machines use it.

## What staff see
| GET | JSON |
|-|-|
| `/meters` | Each meter's count of readings, total energy, count of `flags` and of `open_flags`, how its last call ended and why, and when it last completed one. `skipped_rows` is how many rows of the table that was last saved had no usable time or energy, and `first_skipped` names the first. Pass `next` as `?cursor=` for more. Any other cursor gets a 400, unless it's empty |
| `/meters/NAME` | The same for one meter |
| `/meters/NAME/readings` | The readings in the order that they were stored, with their count, total energy and count of flags |
| `/meters/NAME/flags` | Each `gap` or `overlap`: the time that was skipped or repeated, its number (`before_reading`), its `state`, and any latest `decision`. The number is that of the reading that follows it, or from 1,000,000,001 up for a set-back that only skipped or repeated rows show |

The last two take a billing period as `?from=` and `?to=`, and `next` as `?after=` for more. A reading is in the period if it ends after `from` and no later than `to`. Leaving either out leaves that end open. A `from` or `to` with no value gets a 400 that names it, and so does any query name that the route doesn't take. Names are case-sensitive.

## A month's end
With the server above, have a meter send all of January, less half an hour. Then make the billing run:

    tmp/meter --to 127.0.0.1:4059 --name HOUSE-7 --readings 2976 --set-clock 1000=30
    curl -H "Authorization: Bearer $TOKEN" '127.0.0.1:8080/billing?from=2027-01-01T00:00:00Z&to=2027-02-01T00:00:00Z'

Both times are required. Each meter's row has its `readings`, `energy_wh` and `energy_kwh` for the period, the `missing_seconds` that no reading covers, its `open_flags` in the period, and the first `status` that applies:

| Status | Meaning |
|-|-|
| `waiting` | It has no readings, or the one that was stored last ends before `to` |
| `flagged` | An open flag touches the period |
| `partial` | None of its readings starts at or before `from`, as with a newly fitted meter |
| `ready` | It can be billed |

Add `&status=flagged` for just those rows. Pass `next` as `&cursor=` until a page has no `next`, since one may be short or empty before the run ends. A damaged cursor gets a 400.

`energy_wh` is exact, and `energy_kwh` is the same energy in whole kWh, as a JSON integer for invoices. It's the meter's running total at `to`, rounded, less its running total at `from`, rounded. A half rounds up. So what one month rounds off carries into the next, and the months add up to the year: two months of 1,500 Wh are 2 kWh and then 1. A row can therefore be 1 kWh above or below what rounding its `energy_wh` by hand gives, but it's always less than 1 kWh from `energy_wh` itself.

SIM-0001 is `waiting`, and HOUSE-7 is `flagged`, with 405 kWh and 1,800 seconds missing. Look at its flag, and accept it by its `before_reading`, with a note of 1 to 200 characters:

    curl -H "Authorization: Bearer $TOKEN" '127.0.0.1:8080/meters/HOUSE-7/flags?from=2027-01-01T00:00:00Z&to=2027-02-01T00:00:00Z'
    curl -H "Authorization: Bearer $TOKEN" -d '{"note": "Power cut"}' 127.0.0.1:8080/meters/HOUSE-7/flags/1001/accept

The flag's `state` is now `accepted`, and its `decision` has `by`, `at` and `note`. The same run gives HOUSE-7 as `ready`, with the same total and missing time. Posting a note to `/meters/HOUSE-7/flags/1001/reopen` makes the flag `open` again. Either gets 409 if the flag is already in that state.

## How much of the standard
It has the TCP wrapper, associations with logical names and no authentication or a password, and GET with block transfer. It reads the logical device name (0-0:42.0.0.255) and load profile 1 (1-0:99.1.0.255), from which it takes the clock and the imported active energy per interval (1-0:1.29.0.255). Those columns may be in any order, and may use nulls to save space.

It leaves out HDLC, short names, high-level security, ciphering, general block transfer, compact arrays, SET and ACTION (so it never sets a clock), and profiles that only have running totals. It ignores pushed notifications, status bits and the other columns, such as exported energy. It doesn't use selective access, on purpose: asking for rows by time would miss those recorded after a clock was set back. It has only met the simulated meter and hand-written messages, and no real meter.

## Limits
- **Size.** A reply may have 16 MiB, 100,000 blocks and 200,000 rows, skipped ones included. The whole table is always fetched, so a meter that holds more can't be read, and staff are told why. There's room for 100,000 meters, with 2,000,000 readings each.
- **Twins.** Rows have no IDs, so a new reading with the same time and energy as a stored one is taken for a repeat if it can't be told from one, in overlapping calls too. That only arises if the table that has the second lacks the first, because it was dropped or skipped. Such a twin is always lost if its table shares no row with the previous one, as when a meter clears its table once it's read. A stored row that goes bad is known by the rows around it, and NOTES.md says when those leave doubt. A lost twin isn't counted as skipped.
- **Twins of bad rows.** A table adds no reading if each of its usable rows is already stored, at least as many times as the table has it. So where its only new rows are twins of rows that have gone bad, they're taken for repeats, though a set-back that it shows is flagged. A later table that has something else new still adds them, if its rows leave no doubt. That raises their period's total, and can flag the same overlap a second time.
- **Older tables with something new.** If a meter goes back to an older table, and a row that was skipped in it is usable now, that table can look like the newest. A stored reading in it can then be taken for a twin and count twice, under an overlap flag, since a meter that really recorded that twin could send the same rows. These three tables, in which each row is its end and its Wh, store the 4,000 Wh twice:
  1. (00:15, 100), (00:30, 200), (00:45, 300), (01:00, 4,000), (01:15, bad)
  2. (01:00, 4,000), (01:15, bad), (01:30, 600), (00:45, 300)
  3. (00:15, bad), (00:30, bad), (00:45, 300), (01:00, 4,000), (01:15, 500)
- **Set-backs.** A set-back's flag doesn't bring back the energy of its skipped rows or lost twins. One that leaves no trace in the stored readings has no flag if it falls between two tables, is among rows with no usable time, or is shorter than an interval.
- **Marks for bad rows.** An unsigned energy of 16, 32 or 64 bits with every bit set is skipped, even if it's a real 65,535. Any other mark that's in range is billed, as is a row whose status says that it's invalid, and a mark that an earlier build stored.
- **Names.** Two meters whose names differ only in spaces or zero bytes at the end are taken for one. Those that an earlier build held apart stay apart, and are both billed.
- **Order of rows.** A table is taken to be oldest first. One that isn't is still `complete`, with false flags, and can have wrong times or count twice.
- **Late and jittery rows.** A skipped row that's read later can take `ready` back from later periods. A meter whose stamps are a second off gets a flag each time, which may be thousands in a month, each to be accepted by itself.
- **Refused passwords.** A call that ends before the meter gives a usable name is only logged, with no name. A known meter then still shows `complete`, so watch `last_complete`.
- **Overlaps.** Totals count both passes of an overlap, under its flag. A row that the meter alters looks the same, so both of its values count, with an overlap flag, and a false gap flag before the next reading. If a meter restamps all of its rows, as by showing them in summer time with no offset, its whole table can count twice, under one flag.
- **Accepted flags.** A flag is accepted for every period that it touches. One wild timestamp leaves flags that span years, so a meter can be `ready` with time missing inside them, even for a month that it hasn't sent yet. An accepted overlap still bills both passes.
- **Whole kWh.** A reading that's stored late, with a time before a period, changes the running total. So it can move that period's `energy_kwh` by 1, though its `energy_wh` stays the same.
- **Billing runs.** A run reads every meter's whole history, which takes about 4 seconds for each 1,000 meters with a year of quarter hours. Meters can call meanwhile.
- **Capture period.** A reading's length is the capture period when it was first fetched. If that's changed, rows that weren't yet fetched get the wrong start, and false flags. Rows whose times are null get other times, so they can count twice, or be billed in the wrong period with no flag. A new scaler counts a table twice too.
- **No quotas.** The meters' port has to be private. A stranger there could store false readings, or use up the room for meters, and neither can be undone. Each save reads the meter's whole history, so calls under the name of a long one also hold up other meters, by about half a second each at the limit.
- **UTC offsets.** An offset is added to local time, as the standard says. Some makers use the opposite sign, which would shift their readings.

## How sure it is
The numbers are those of the rules in NOTES.md. `stet prove --list-claims` prints the claims themselves. They're about calls that return, and they take the store's word for its tables and for when a change is on disk.

In all of them, a reading is known only by its time and energy. So a row counts again if it comes back with another time or energy. That happens if the meter alters it, if the scaler changes, or if its time is null and the capture period changes.

**Proved,** for every input:
- **Whole transfers (1).** The server uses a meter's reply only if it came in one piece, or in every block from the first to the one marked last. It's then exactly their bytes, in order. Any such series of blocks is put together if it's within the size limits. A call saves only the table that it read from such a reply, for the meter that the caller named, and releases the meter only after that. The table has as many rows as it says, skipped ones included, and isn't all skipped rows. (src/blocks.stet, src/client.stet, src/collect.stet, src/objects.stet)
- **Every row kept, and none invented (3, 4).** Once a table is saved, each of its usable rows is stored at least as many times as the table has it. Only its usable rows are added, in the table's order. A new row can still be lost if it has a stored twin, which is a reading with the same time and energy. "The everyday call" says when it's sure to be kept. (src/merge.stet)
- **Nothing twice (2).** Fetching a table again adds no reading, whatever has been stored since, whichever of its rows have gone bad, and however the calls overlap. It isn't the same table if a row that was skipped is usable now. Any table from a known meter whose usable rows are all stored, at least as many times as it has them, is saved and adds no reading or energy. If a meter only adds rows at the end and drops them from the start, then no reading is stored more often than the meter recorded it, however its calls overlap, and whichever rows are skipped at each. If it has no twins, that holds of its tables in any order. (src/merge.stet, src/merge_series.stet, src/state.stet)
- **Padded names (2).** A call goes to the meter that has its exact name, or else to one whose name is the same without padding. It only makes a new meter if there's neither. What counts as padding, and which of several it is, are only tested. (src/state.stet)
- **The everyday call (2, 3).** If a table starts among the stored readings and goes on past them, just its new rows are added, in order, twins included. That's proved when all of these hold (src/merge_series.stet):
  - The readings stored since the last break are just the usable rows that the meter recorded, and the table starts among those. NOTES.md says what makes a break.
  - No row has become usable since it was last fetched, each that has gone bad is taken for the reading that it was, and no skipped row leaves in doubt where the new rows start.
  - The table has some usable row more often than the store does, and has a stored row with no twin.
  - No new row has a twin from before the break.
  - No other call stores readings for that meter during this one.
- **What's saved (3, 4).** Saving a table puts its new readings after the meter's old ones, and they read back that way. `skipped_rows` counts just its unusable rows. A save is only refused for lack of room, which changes nothing. A failed call changes only the time and outcome of that meter's last call. No call replaces the outcome of one that began after it, or changes another meter. (src/state.stet)
- **Every change to the store (4),** including any that's added later, keeps each stored reading and each set-back's flag, and leaves each meter's count, energy and count of flags in agreement with those. That holds of a new store, and so of all that follow from it.
- **Flags (5).** A stored reading is flagged exactly when it doesn't start where the previously stored one ended. It has one flag, of just the time from the one to the other, and flags are in the order of their readings. Any time that two readings cover is inside an overlap flag. Any time that none covers is inside a gap flag, if it's after one reading and before another that was stored later. (src/flags.stet)
- **Set-backs (5).** Once a table is saved, wherever one of its rows with a usable time ends no later than the one before, the time from its start to that one's end is inside overlap flags. A meter isn't `ready` for any of that time unless staff have accepted a flag for it. That no flag is added where none is needed is only tested. (src/set_backs.stet, src/state.stet, src/billing.stet)
- **Billing periods (2, 5).** A period's count and total are those of the readings that end in it, so those of two periods that meet add up to those of their joint span. It counts and lists every flag that touches it, and no other. A page of readings or flags is in order, and skips and repeats none up to where the next one starts. (src/reports.stet)
- **Billing rows (8, 9).** Given a meter's history, its set-backs and its accepted flags, its row has the count and total that its readings give, exactly the time that no reading covers, the count of open flags that touch the period, and the status in the table above. If it's `ready`, every moment is covered by exactly one reading or is inside an accepted flag. The counts of readings, totals and missing time of two periods that meet add up. (src/billing.stet)
- **Whole kWh (9, 11, 12).** A row's `energy_kwh` is the difference of the two rounded running totals, so it depends only on the period and the meter's readings, including those before the period. It's never negative, is less than 1 kWh from the row's exact total, and adds up for two periods that meet. Putting it in the JSON is only tested. (src/billing.stet)
- **Decisions (10).** A decision succeeds just if the flag exists and is in the other state. It changes only that flag's decision and its meter's count of accepted flags, and a refusal changes nothing. A change to the store that has no signed-in user, such as a meter's call, changes no decision. Every change keeps each decision on a flag that exists, so a new flag is open, and keeps each meter's count of accepted flags right. (src/state.stet)
- **Queries (7).** No route reads or changes the store until the names in its query have passed a check. The rest of rule 7 is only tested: what that check refuses, and that the period which is totaled is the one in the query. (src/main.stet)

**Enforced by the compiler (6, 13):** every HTTP route needs a sign-in. Only those routes read the store, apart from the changes that a call makes, and only they decide on a flag. A page of meters is only made by the function that checks its cursor.

**Also checked on every save:** a stored reading is never changed or removed, a meter is never forgotten, and a decision bears the name of the signed-in user.

**Only tested:**
- Reading frames, block numbers, names, times, units and energy from a meter's bytes. That includes refusing a block that's marked as the last too early, which shows only as a value that's cut short.
- Which rows are unusable, which of those have a usable time, what a null stands for, and the words for the first skipped row.
- That a stored row that goes bad is taken for the right reading, and that twins are still kept in other tables with bad rows, where those leave no doubt.
- That a good call gets as far as being saved, and that a failed one is reported to staff.
- Which queries the routes refuse, what they pass to the proved reports, the JSON that they send, and the list of meters.
- That a post to `accept` or `reopen` makes that decision, on the flag that it names.
- Which cursors are refused, that a billing run's pages have each meter once, its filter by status, and which notes are refused.
- Decisions that race with each other or with a call, or meet a crash, which are simulated, and opening earlier builds' data folders (test/old_data.py).
- Checking staff's tokens, and that no HTTP reply to an outsider, and nothing that a caller is sent, depends on the stored readings. The exception is that a caller isn't released if there's no room for its readings.
- Whole calls that overlap, and that a transfer is stored whole or not at all through crashes, power cuts and disk faults. Those are simulated.
- Meters that overwrite or alter their rows, and histories that an earlier build began, beyond what's proved of any table.
- A year of five-minute rows, the largest reply and history, 1,001 meters, a year of the largest readings, and the largest tables of set-backs and bad rows, which the scripts in test/ run through the built programs.

# Meter load profile reader
This server collects electricity meters' readings for a utility's billing staff. A meter dials in over TCP, and the server uses DLMS/COSEM (IEC 62056) to fetch its load profile, which is its *table* of the energy used in each interval. The server stores the readings that are new, and *flags* the gaps and overlaps that clock changes leave. Staff then use HTTP to look into the flags, and to see which meters are ready to bill. A simulated meter with made-up readings comes with it.

## From a call to a bill
Build the server and the simulated meter. Start the server on a new data folder, and wait until it prints that it's ready.

    $ stet build && stet build src/meter/main.stet
    $ TOKEN=$(od -An -N16 -tx1 /dev/urandom | tr -d ' ')
    $ STAFF_TOKENS=ann:$TOKEN tmp/main --meters 127.0.0.1:4059 --staff 127.0.0.1:8080 --data data 2>server.log &
    meters can dial 127.0.0.1:4059
    ready 8080

Have a meter call with a month of quarter hours, during which its clock was set forward by 30 minutes.

    $ tmp/meter --to 127.0.0.1:4059 --name HOUSE-7 --readings 2976 --set-clock 1000=30
    HOUSE-7 holds 2976 readings, of 405598 Wh in all

Make January's billing run. The meter's last two readings fall in February, and its row is `flagged`.

    $ ask() { curl -s -w '\n' -H "Authorization: Bearer $TOKEN" "127.0.0.1:8080$@"; }
    $ JANUARY='from=2027-01-01T00:00:00Z&to=2027-02-01T00:00:00Z'
    $ ask "/billing?$JANUARY"
    {"meters":[{"name":"HOUSE-7","status":"flagged","readings":2974,"energy_wh":405443.000,"energy_kwh":405,"missing_seconds":1800,"open_flags":1}]}

Look at the flag, and accept it by its number, which is `before_reading`. Your decision will show its own time.

    $ ask "/meters/HOUSE-7/flags?$JANUARY"
    {"flags":[{"kind":"gap","from":"2027-01-11T10:00:00.000Z","to":"2027-01-11T10:30:00.000Z","before_reading":1001,"state":"open"}]}
    $ ask /meters/HOUSE-7/flags/1001/accept -d '{"note": "Clock corrected"}'
    {"kind":"gap","from":"2027-01-11T10:00:00.000Z","to":"2027-01-11T10:30:00.000Z","before_reading":1001,"state":"accepted","decision":{"by":"ann","at":"2027-01-07T08:15:34.942Z","note":"Clock corrected"}}

The same run now gives the meter as `ready`, with 405 kWh to bill.

    $ ask "/billing?$JANUARY"
    {"meters":[{"name":"HOUSE-7","status":"ready","readings":2974,"energy_wh":405443.000,"energy_kwh":405,"missing_seconds":1800,"open_flags":0}]}

**Keep the meters' port on a private network.** Nothing proves who a caller is, and there are no quotas. Anyone who can reach that port is sent the meters' password. They can also store false readings under any name, or use up the room for meters, and neither can be undone. Staff's port is plain HTTP, so put it behind a TLS proxy if other machines use it.

`--help` lists each program's options. STAFF_TOKENS is a list of `name:token` pairs, separated by commas. For meters that need a password, set METER_PASSWORD, and give the client's address with `--client-address`.

## Three terms
- A row is **skipped** if it has no usable time or energy. The table's other rows are still stored.
- A **set-back** is a place in a table where the times go backward, as when the clock is set back. A row there ends no later than the last row before it that has a usable time.
- **Twins** are two real readings with the same time and energy, which a set-back can produce. Rows have no IDs, so a twin can look just like a *repeat*, which is a stored reading that's fetched again.

## What staff can ask
| Route | What it does |
|-|-|
| `GET /billing?from=…&to=…` | Gives each meter's row for that period. Both times are required. Add `&status=flagged`, say, for just those rows. |
| `GET /meters`, `GET /meters/NAME` | Gives a meter's totals, its counts of flags, how its last call ended and why, and when it last completed one. `skipped_rows` counts those of the table that was last saved, and `first_skipped` names the first. |
| `GET /meters/NAME/readings` | Lists the readings in the order that they were stored, with their count, total energy and count of flags. |
| `GET /meters/NAME/flags` | Lists each `gap` and `overlap`, with its state and latest decision. A flag has the number of the reading after it, or one from 1,000,000,001 up for a set-back that only skipped or repeated rows show. |
| `POST /meters/NAME/flags/NUMBER/accept`, `…/reopen` | Changes a flag's state, with a note of 1 to 200 characters. It gets 409 if the flag is already in that state. |

Readings and flags take `from` and `to` too, and either may be left out. A reading is in a period if it ends after `from` and no later than `to`. If a page has a `next`, pass it as `after` for more readings or flags, or as `cursor` for more meters. A billing page may be short or empty before the run ends. A damaged cursor, an empty `from` or `to`, or a query name that the route doesn't take gets a 400 that names it. Names are case-sensitive.

A billing row has the first status that applies:

| Status | Meaning |
|-|-|
| `waiting` | The meter has no readings, or the one that was stored last ends before `to`. |
| `flagged` | An open flag touches the period. |
| `partial` | No reading starts at or before `from`, as with a newly fitted meter. |
| `ready` | It can be billed. |

In a row, `open_flags` counts those that touch the period, and `missing_seconds` is the time that no reading covers. `energy_wh` is exact, and `energy_kwh` is a whole number for invoices. That's the meter's running total at `to`, rounded, less its running total at `from`, rounded, where a half rounds up. So the months add up to the year: two months of 1,500 Wh are 2 kWh and then 1.

## Limits
Most users will meet these.
- **Only part of the standard is here.** The server has the TCP wrapper, associations with logical names and no authentication or a password, and GET with block transfer. It reads the logical device name (0-0:42.0.0.255), and from load profile 1 (1-0:99.1.0.255) it reads the clock and the imported active energy per interval (1-0:1.29.0.255). Those columns may be in any order, and may use nulls. It has never met a real meter.
- **The rest is left out.** That's HDLC, short names, high-level security, ciphering, general block transfer, compact arrays, SET and ACTION (so it never sets a clock), and profiles that only have running totals. It ignores pushed notifications, status bits and other columns, such as exported energy. It doesn't ask for rows by time, since that would miss those recorded after a set-back.
- **Overlaps are billed in full.** Totals count both passes of an overlap, even once its flag is accepted. A row that the meter alters looks the same, so both of its values count, with an overlap flag and a false gap flag. If a meter restamps all of its rows, as for summer time with no offset, its whole table can count twice, under one flag.
- **Flags have no tolerance.** A meter whose stamps are a second off may get thousands in a month, each to be accepted by itself.
- **A flag is accepted for every period that it touches.** One wild timestamp leaves flags that span years. So a meter can be `ready` with time missing inside them, even for a month that it hasn't sent yet.
- **A late reading changes later periods.** A skipped row that's read later can take `ready` back from them. It also changes the running total, so it can move their `energy_kwh` by 1.
- **A refused password is only logged,** with no name, as is any call that ends before the meter gives a usable one. A known meter then still shows `complete`, so watch `last_complete`.
- **A UTC offset is added to local time,** as the standard says, so Central European Time is -60. Some makers use the opposite sign, which would shift their readings.
- **Only one mark for a bad row is known.** An unsigned energy of 16, 32 or 64 bits with every bit set is skipped, even if it's a real 65,535. Any other mark that's in range is billed. So is a row whose status says that it's invalid, and a mark that an earlier build stored.
- **Long histories are slow.** A billing run takes about 4 seconds for each 1,000 meters with a year of quarter hours, though meters can call meanwhile. Each save reads its meter's whole history, which holds up other meters for about half a second at the largest size.
- **Sizes are limited.** A reply may have 16 MiB, 100,000 blocks and 200,000 rows, skipped ones included. The whole table is always fetched, so a meter that holds more can't be read, and staff are told why. There's room for 100,000 meters, with 2,000,000 readings each.

These take a meter that's been reconfigured, or that behaves oddly.
- **A reading's length is the capture period when it was first fetched.** If that's changed, rows that weren't yet fetched get the wrong start, and false flags. Rows whose times are null get other times, so they can count twice, or be billed in the wrong period with no flag. A new scaler counts a table twice too.
- **Some set-backs have no flag.** One that leaves no trace in the stored readings is missed if it falls between two tables, is among rows with no usable time, or is shorter than an interval. And a flag doesn't bring back the energy of skipped rows or lost twins.
- **A twin that can't be told from a repeat is lost,** and isn't counted as skipped. That only arises if its table lacks the first twin, because that was dropped or skipped. It's then always lost if the table shares no row with the previous one, as when a meter clears its table once it's read. NOTES.md gives the other cases, which include overlapping calls.
- **A twin of a row that's gone bad has to wait.** If a table has nothing else new, it adds no reading, though its set-backs are flagged. A later table with something else new adds the twin, if its rows leave no doubt. That raises the period's total, and can flag the same overlap a second time.
- **An older table with something new can count a reading twice.** If a meter goes back to an older table, and a row that was skipped in it is usable now, that table can look like the newest. A stored reading in it can then be taken for a twin, under an overlap flag, since a meter that really recorded that twin could send the same rows. These three tables, in which each row is its end and its Wh, store the 4,000 Wh twice:
  1. (00:15, 100), (00:30, 200), (00:45, 300), (01:00, 4,000), (01:15, bad)
  2. (01:00, 4,000), (01:15, bad), (01:30, 600), (00:45, 300)
  3. (00:15, bad), (00:30, bad), (00:45, 300), (01:00, 4,000), (01:15, 500)
- **A table is taken to be oldest first.** One that isn't is still `complete`, with false flags, and can have wrong times or count twice.
- **Names that differ only in spaces or zero bytes at the end are one meter's.** Meters that an earlier build held apart stay apart, and are both billed.

## What's proved
These hold for every input. They're about calls that return, and they take the store's word for its tables and for when a change is on disk. A reading is known only by its time and energy, so a row that comes back with either changed is another reading. The numbers are those of the rules in NOTES.md, and `stet prove --list-claims` prints the claims themselves.

- **A transfer is whole (1).** A reply is only used if it came in one piece, or in every block from the first to the last. Any such reply is put together if it's within the limits. A call saves just the table that it read, for the meter that the caller named, and releases the meter only once that's on disk.
- **Nothing is invented, and every usable row is stored (3, 4),** at least as many times as its table has it. The other rows are counted as skipped. That a new twin is kept too is only proved of a table that follows on from the stored readings and leaves no doubt (`new_rows_follow_on` in src/merge_series.stet).
- **A repeat adds nothing (2).** A table adds no reading if its usable rows are all stored, as many times as it has them. So fetching one again adds nothing, unless a skipped row has become usable. If a meter only adds rows at the end and drops them from the start, no reading is stored more often than it was recorded, however calls overlap and whichever rows are skipped. If it has no twins, that holds of its tables in any order. Padding a known name never makes a new meter.
- **What's stored stays (4).** No change to the store alters or removes a reading or a set-back's flag, and each meter's totals agree with those. That's proved of a store that began empty. A call changes no other meter, and a failed one changes only the time and outcome of its meter's last call.
- **Gaps and overlaps are flagged (5).** A reading is flagged exactly when it doesn't start where the previously stored one ended. Any time that two readings cover, or that a saved table's set-back goes over, is inside an overlap flag. Any time that none covers is inside a gap flag, if it's after one reading and before another that was stored later.
- **Billing rows are right (8, 9, 11, 12),** given a meter's history and its accepted flags. A row has the count, totals, missing time, open flags and status that are described above. If it's `ready`, every moment is covered by exactly one reading or is inside an accepted flag. Periods that meet add up, and `energy_kwh` is never negative and is less than 1 kWh from `energy_wh`. A page of readings or flags skips and repeats none of its period's, up to where the next page starts.
- **A decision changes only its own flag (10),** and its meter's count of open ones. It succeeds just if the flag exists and is in the other state. A meter's call decides nothing, and a new flag is open.
- **No route uses the store before it has checked its query's names (7).**

The compiler also enforces that every route needs a sign-in, that only those routes decide on flags or read the store (apart from a call's own changes), and that only the function that checks a cursor makes a page of meters (6, 13). Every save checks that a decision bears the name of the signed-in user.

## What's only tested
- Decoding a meter's frames, names, times, units, energies and nulls is only tested, as is which rows are unusable. So is refusing a block that's marked as the last too early.
- So is the finer work of merging: that a row that's gone bad is taken for the right reading, that twins are kept beside bad rows, that no set-back gets a needless flag, and what counts as a name's padding. That includes meters that overwrite or alter their rows.
- So is what the routes do around the proved parts: checking tokens, refusing queries, cursors and notes, passing on the right period and flag, listing each meter once, filtering by status, and writing the JSON.
- Tests check that nothing that an outsider or a caller is sent depends on the stored readings, except that a caller isn't released if there's no room for its own.
- Simulations check that a good call is saved and a failed one is reported, and that calls and decisions hold up through races, crashes, power cuts and disk faults.
- The scripts in test/ run the built programs on the largest tables and histories, on 1,001 meters, and on data folders that earlier builds wrote.

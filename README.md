# Meter load profile reader
Electricity meters dial in to this TCP server. It takes the client's role in DLMS/COSEM (IEC 62056), fetches each meter's load profile, stores the readings that are new, and flags the gaps and overlaps that clock changes leave. Billing staff see the results over HTTP. A simulated meter with made-up readings comes with it.

## Try it
Build both programs, and start the server:

    stet build && stet build src/meter/main.stet
    export TOKEN=$(od -An -N16 -tx1 /dev/urandom | tr -d ' ')
    STAFF_TOKENS=ann:$TOKEN tmp/main --meters 127.0.0.1:4059 --staff 127.0.0.1:8080 --data data &

Have a meter call three times. The second call loses a block, so it stores nothing. The third brings two days of readings, in which the clock was set back an hour and later forward by half an hour.

    tmp/meter --to 127.0.0.1:4059 --readings 96
    tmp/meter --to 127.0.0.1:4059 --readings 100 --lose-block 2
    tmp/meter --to 127.0.0.1:4059 --readings 192 --set-clock 120=-60 --set-clock 150=30

    curl -H "Authorization: Bearer $TOKEN" 127.0.0.1:8080/meters
    curl -H "Authorization: Bearer $TOKEN" 127.0.0.1:8080/meters/SIM-0001/flags
    curl -H "Authorization: Bearer $TOKEN" '127.0.0.1:8080/meters/SIM-0001/readings?from=2027-01-02T05:00:00Z&to=2027-01-02T05:15:00Z'

`--help` lists each program's options. STAFF_TOKENS is a list of `name:token` pairs, separated by commas. For meters that need a password, set METER_PASSWORD, and give the client's address with `--client-address`.

**Keep the meters' port on a private network.** Without ciphering, nothing proves who a caller is. Anyone who can reach that port is sent the password, and can store readings under any name. Staff's port is plain HTTP, so put it behind a TLS proxy if other machines use it.

## What staff see
| GET | JSON |
|-|-|
| `/meters` | Each meter's count of readings, total energy and count of flags, how its last call ended and why, and when it last completed one. Pass `next` as `?cursor=` for more |
| `/meters/NAME` | The same for one meter |
| `/meters/NAME/readings` | The readings in the order that they were stored, with their count, total energy and count of flags |
| `/meters/NAME/flags` | Each `gap` or `overlap`: the time that was skipped or repeated, and the number of the reading that follows it |

The last two take a billing period as `?from=` and `?to=`, and `next` as `?after=` for more. A reading is in the period if it ends after `from` and no later than `to`.

## How much of the standard
It has the TCP wrapper, associations with logical names and no authentication or a password, and GET with block transfer. It reads the logical device name (0-0:42.0.0.255) and load profile 1 (1-0:99.1.0.255), from which it takes the clock and the imported active energy per interval (1-0:1.29.0.255). Those columns may be in any order, and may use nulls to save space.

It leaves out HDLC, short names, high-level security, ciphering, general block transfer, compact arrays, SET and ACTION (so it never sets a clock), and profiles that only have running totals. It ignores pushed notifications, status bits and the other columns, such as exported energy. It doesn't use selective access, on purpose: asking for rows by time would miss those recorded after a clock was set back. It has only met the simulated meter and hand-written messages, and no real meter.

## How sure it is
**Proved,** for every input:
- Reassembly gives a reply only once it has every block from the first to the one marked last, and the reply is exactly their bytes in order. It accepts any such series within the size limits. (src/blocks.stet)
- Merging a table leaves every row of it stored, as many times as the table has it, and adds nothing that the table doesn't have. (src/merge.stet)
- A table whose readings are all stored adds nothing, so no table adds anything when it's fetched again. When a longer table lines up with the stored readings, only its rows that reach past them can be added.
- A reading is flagged exactly when it doesn't start where the previous one ended. Any time that two readings cover is inside an overlap flag. Any time that none covers, between one reading and a later one, is inside a gap flag. (src/flags.stet)
- Two billing periods that meet have each reading of their joint span in exactly one of them. (src/reports.stet)

**Checked on every save:** a stored reading is never changed or removed.

**Only tested:** everything that joins those up. That includes decoding messages, times and units, feeding blocks to reassembly, saving what a merge returns, the totals, and staff's sign-in. So is keeping a new reading whose exact twin the meter has already dropped. Simulations test overlapping calls, and that a transfer is stored whole or not at all through crashes, power cuts and disk faults. test/run.py runs the built programs at the largest table and history, and with 1,001 meters.

NOTES.md has the open questions and the smaller rules.

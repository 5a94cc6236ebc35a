#!/usr/bin/env python3
"""Sends the largest tables, with as many set-backs and bad rows as they can have, to the built server."""
import random

from harness import BAD, Server, billing_run, entry, every_page, post_note, row_of, run_checks, send_table, table_with


def send(name, rows):
    assert send_table(name, table_with([row_of(end, energy) for end, energy in rows]), period=1)
    return entry(name, "readings", "skipped_rows", "flags")


def most_set_backs():
    """Every other row is bad and ends with the one before it, and no two of those set-backs touch."""
    ends = range(2, 200_001, 2)
    for _ in range(2):
        assert send("BACK", [(end, energy) for end in ends for energy in (1, BAD)]) == (100_000, 100_000, 199_999)

    numbers = [flag["before_reading"] for flag in every_page("BACK", "flags")]
    assert numbers == [*range(2, 100_001), *range(1_000_000_001, 1_000_100_001)]

    assert post_note(f"/meters/BACK/flags/{numbers[-1]}/accept", "Looked into")["state"] == "accepted"
    assert billing_run("from=2027-01-01T00:00:00Z&to=2027-02-01T00:00:00Z", ("open_flags",)) == [(199_998,)]


def most_bad_rows():
    """Half of the stored rows go bad, and then the clock is set back by 1,000 rows."""
    first_pass = [(end, 1) for end in range(1, 199_000)]
    assert send("WORN", first_pass) == (198_999, 0, 0)

    draw = random.Random(1)
    worn = [(end, BAD if end > 1 and draw.random() < 0.5 else 1) for end, _ in first_pass]
    for _ in range(2):
        readings, _, flags = send("WORN", worn + first_pass[-1_000:] + [(199_000, 1)])
        assert (readings, flags) == (200_000, 1)


def nothing_new():
    """The last 1,000 stored rows go bad, and their twins follow. Those wait for a row that's new."""
    first_pass = [(end, 1) for end in range(1, 199_000)]
    assert send("SAME", first_pass) == (198_999, 0, 0)

    table = first_pass[:-1_000] + [(end, BAD) for end, _ in first_pass[-1_000:]] + first_pass[-1_000:]
    assert send("SAME", table) == (198_999, 1_000, 1)
    assert send("SAME", table + [(199_000, 1)]) == (200_000, 1_000, 2)


def stuck_clock():
    assert send("STUCK", [(1, 1)] * 100_000) == (100_000, 0, 99_999)
    for _ in range(2):
        assert send("STUCK", [(1, 1), (1, BAD)] * 50_000 + [(1, 1)] * 99_999 + [(2, 1)]) == (200_000, 50_000, 199_998)


with Server():
    run_checks(most_set_backs, most_bad_rows, nothing_new, stuck_clock)

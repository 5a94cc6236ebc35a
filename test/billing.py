#!/usr/bin/env python3
"""Makes billing runs on the built server, over many meters and over the longest histories."""
import random
from concurrent.futures import ThreadPoolExecutor

from harness import Server, billing_run, get, post_note, row_of, run_checks, send_table, table_with

JANUARY = "from=2027-01-01T00:00:00Z&to=2027-02-01T00:00:00Z"


def many_years():
    names = [f"M{i:04}" for i in range(1_001)]
    year = table_with([row_of(900 * (i + 1), 100) for i in range(35_040)])
    with ThreadPoolExecutor(8) as pool:
        assert all(pool.map(lambda name: send_table(name, table_with([])), names))
        assert billing_run(JANUARY) == [(name, "waiting", 0, 0, 31 * 86_400, 0) for name in names]
        assert all(pool.map(lambda name: send_table(name, year, period=900), names))

        # A meter keeps calling for as long as these take.
        runs = [pool.submit(billing_run, query) for query in (JANUARY, f"{JANUARY}&status=waiting")]
        while not all(each.done() for each in runs):
            assert send_table("M0500", year, period=900)

    assert runs[0].result() == [(name, "ready", 2_976, 297_600, 0, 0) for name in names]
    assert runs[1].result() == []


def most_flags():
    """A full history covers every other second, in no order, so each reading but its first is flagged."""
    ends = list(range(2, 4_000_001, 2))
    random.Random(1).shuffle(ends)
    for at in range(0, len(ends), 200_000):
        assert send_table("LONG", table_with([row_of(end, 1) for end in ends[at : at + 200_000]]), period=1)

    assert post_note("/meters/LONG/flags/2000000/accept", "🔌" * 200)["state"] == "accepted"
    assert get("/meters/LONG/flags?after=1999999")["flags"][0]["decision"]["note"] == "🔌" * 200
    assert len(get("/meters/LONG/flags")["flags"]) == 10_000
    assert get("/meters/LONG")["open_flags"] == 1_999_998

    rows = billing_run("from=2027-01-01T00:00:00Z&to=2027-03-01T00:00:00Z")
    assert rows[0] == ("LONG", "waiting", 2_000_000, 2_000_000, 59 * 86_400 - 2_000_000, 1_999_998)
    assert len(rows) == 1_002


with Server():
    run_checks(many_years, most_flags)

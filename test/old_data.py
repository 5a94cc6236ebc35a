#!/usr/bin/env python3
"""Opens data folders that earlier builds wrote."""
import shutil
import tarfile
from pathlib import Path

from harness import BAD, Server, billing_run, entry, get, post_note, row_of, run_checks, send_table, table_with

PERIOD = "from=2027-01-01T00:00:00Z&to=2027-01-01T02:00:00Z"


def before_decisions():
    """Flags couldn't be accepted yet. C has a gap from 00:30 to 01:00, and D an overlap of the same time."""
    assert [meter["open_flags"] for meter in get("/meters")["meters"]] == [1, 1]
    assert billing_run(PERIOD) == [("C", "flagged", 6, 600, 1800, 1), ("D", "flagged", 10, 700, 0, 1)]
    assert billing_run(PERIOD, ("name", "energy_kwh")) == [("C", 1), ("D", 1)]

    for flag in ("C/flags/3", "D/flags/5"):
        assert post_note(f"/meters/{flag}/accept", "Looked into")["state"] == "accepted"
    assert billing_run(PERIOD) == [("C", "ready", 6, 600, 1800, 0), ("D", "ready", 10, 700, 0, 0)]


def entries():
    fields = ("readings", "energy_wh", "skipped_rows", "flags", "open_flags")
    return {meter["name"]: entry(meter["name"], *fields) for meter in get("/meters")["meters"]}


def send_quarters(name, quarters, bad_at=None, scaler=0):
    rows = [row_of(900 * quarter, BAD if at == bad_at else 100) for at, quarter in enumerate(quarters)]
    assert send_table(name, table_with(rows), period=900, scaler=scaler)


def before_set_backs():
    """G has a mark for a bad row stored, H an accepted gap, and PAD two spellings."""
    expected = {
        "G": (3, 429_496_749.5, 0, 0, 0),
        "H": (2, 200, 0, 1, 0),
        "PAD": (4, 400, 0, 0, 0),
        "PAD~00": (4, 400, 0, 0, 0),
    }
    assert entries() == expected
    [gap] = get("/meters/H/flags")["flags"]
    assert (gap["before_reading"], gap["state"], gap["decision"]["note"]) == (2, "accepted", "Power cut")

    send_quarters("G", [1, 2, 3, 4], bad_at=1, scaler=-1)
    send_quarters("PAD\0", [1, 2, 3, 4, 5])
    expected |= {"G": (4, 429_496_759.5, 1, 0, 0), "PAD~00": (5, 500, 0, 0, 0)}
    assert entries() == expected

    # An old meter gets a set-back's flag beside its own, and keeps the twin of a row that goes bad.
    send_quarters("H", [1, 3, 3], bad_at=2)
    send_quarters("PAD ", [1, 2, 3, 4, 4, 5], bad_at=3)
    assert entries() == expected | {"H": (2, 200, 1, 2, 1), "PAD": (6, 600, 1, 1, 1)}
    assert get("/meters/H/flags")["flags"][0] == gap


def before_memory():
    """Version 2 of a meter's entry had the merge's memory as three fields. Each meter here needs one."""
    assert entries() == {
        "RUN": (3, 300, 0, 0, 0),  # It sent the quarters 1, 2, 3.
        "BREAK": (3, 300, 0, 2, 2),  # It sent 1, and then 2, 1, 2, whose 1 was left out as a repeat.
        "ROWS": (2, 200, 1, 2, 2),  # It sent 1, a bad row, 1.
        "SIZE": (4, 400, 0, 0, 0),  # It sent 1, 2, 3, 4.
    }

    send_quarters("RUN", [3, 2, 3, 4])
    send_quarters("BREAK", [2, 1, 2, 3])
    send_quarters("ROWS", [1, 2, 1, 3])
    send_quarters("SIZE", [1, 2, 3, 4, 4, 5], bad_at=3)
    assert {name: held[0] for name, held in entries().items()} == {"RUN": 6, "BREAK": 4, "ROWS": 4, "SIZE": 6}


for check in (before_decisions, before_set_backs, before_memory):
    with tarfile.open(Path(__file__).with_name(f"{check.__name__.replace('_', '-')}.tar.gz")) as archive:
        archive.extractall("data")

    with Server():
        run_checks(check)
    shutil.rmtree("data")

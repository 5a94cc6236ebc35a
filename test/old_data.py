#!/usr/bin/env python3
"""Opens data folders that earlier builds wrote."""
import shutil
import tarfile
from pathlib import Path

from harness import BAD, Server, billing_run, entry, get, post_note, row_of, run_checks, send_table, table_with

PERIOD = "from=2027-01-01T00:00:00Z&to=2027-01-01T02:00:00Z"


def before_decisions():
    """Flags couldn't be accepted yet. C has a gap from 00:30 to 01:00, and D an overlap of the same time."""
    assert [meter["open_flags"] for meter in get("/meters")["meters"]] == [1, 1]
    assert billing_run(PERIOD) == [("C", "flagged", 6, 600, 1800, 1), ("D", "flagged", 10, 700, 0, 1)]
    assert billing_run(PERIOD, ("name", "energy_kwh")) == [("C", 1), ("D", 1)]

    for flag in ("C/flags/3", "D/flags/5"):
        assert post_note(f"/meters/{flag}/accept", "Looked into")["state"] == "accepted"
    assert billing_run(PERIOD) == [("C", "ready", 6, 600, 1800, 0), ("D", "ready", 10, 700, 0, 0)]


def entries():
    fields = ("readings", "energy_wh", "skipped_rows", "flags", "open_flags")
    return {meter["name"]: entry(meter["name"], *fields) for meter in get("/meters")["meters"]}


def send_quarters(name, quarters, bad_at=None, scaler=0):
    rows = [row_of(900 * quarter, BAD if at == bad_at else 100) for at, quarter in enumerate(quarters)]
    assert send_table(name, table_with(rows), period=900, scaler=scaler)


def before_set_backs():
    """G has a mark for a bad row stored, H an accepted gap, and PAD two spellings."""
    expected = {
        "G": (3, 429_496_749.5, 0, 0, 0),
        "H": (2, 200, 0, 1, 0),
        "PAD": (4, 400, 0, 0, 0),
        "PAD~00": (4, 400, 0, 0, 0),
    }
    assert entries() == expected
    [gap] = get("/meters/H/flags")["flags"]
    assert (gap["before_reading"], gap["state"], gap["decision"]["note"]) == (2, "accepted", "Power cut")

    send_quarters("G", [1, 2, 3, 4], bad_at=1, scaler=-1)
    send_quarters("PAD\0", [1, 2, 3, 4, 5])
    expected |= {"G": (4, 429_496_759.5, 1, 0, 0), "PAD~00": (5, 500, 0, 0, 0)}
    assert entries() == expected

    # An old meter gets a set-back's flag beside its own, and keeps the twin of a row that goes bad.
    send_quarters("H", [1, 3, 3], bad_at=2)
    send_quarters("PAD ", [1, 2, 3, 4, 4, 5], bad_at=3)
    assert entries() == expected | {"H": (2, 200, 1, 2, 1), "PAD": (6, 600, 1, 1, 1)}
    assert get("/meters/H/flags")["flags"][0] == gap


for check in (before_decisions, before_set_backs):
    with tarfile.open(Path(__file__).with_name(f"{check.__name__.replace('_', '-')}.tar.gz")) as archive:
        archive.extractall("data")

    with Server():
        run_checks(check)
    shutil.rmtree("data")

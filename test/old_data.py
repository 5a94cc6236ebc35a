#!/usr/bin/env python3
"""Opens a data folder that was written by the last build in which flags couldn't be accepted.

C has a gap from 00:30 to 01:00, and D an overlap of the same time.
"""
import tarfile
from pathlib import Path

from harness import billing_run, get, post_note, start_server

PERIOD = "from=2027-01-01T00:00:00Z&to=2027-01-01T02:00:00Z"

with tarfile.open(Path(__file__).with_name("before-decisions.tar.gz")) as archive:
    archive.extractall("data")

server = start_server()
try:
    assert [meter["open_flags"] for meter in get("/meters")["meters"]] == [1, 1]
    assert billing_run(PERIOD) == [("C", "flagged", 6, 600, 1800, 1), ("D", "flagged", 10, 700, 0, 1)]
    assert billing_run(PERIOD, ("name", "energy_kwh")) == [("C", 1), ("D", 1)]

    for flag in ("C/flags/3", "D/flags/5"):
        assert post_note(f"/meters/{flag}/accept", "Looked into")["state"] == "accepted"
    assert billing_run(PERIOD) == [("C", "ready", 6, 600, 1800, 0), ("D", "ready", 10, 700, 0, 0)]
finally:
    server.kill()

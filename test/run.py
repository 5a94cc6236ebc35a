#!/usr/bin/env python3
"""Runs the built server and simulated meter at the largest sizes, and with many meters at once."""
from concurrent.futures import ThreadPoolExecutor

from harness import Server, call, entry, every_page, five_minute_table, get, run_checks, send_table

TOTALS = ("readings", "energy_wh", "flags")


def year_of_five_minutes():
    for _ in range(2):
        assert send_table("Y", five_minute_table(105_120)), get("/meters/Y")
        assert get("/meters/Y")["last_outcome"] == "complete"
        assert entry("Y", *TOTALS) == (105_120, 1_051_200, 0)


def limits_of_a_reply():
    """A table is stored if it has up to 200,000 rows and 16 MiB, and if not, none of it is."""
    for count in (1_000, 200_000, 200_001):
        plain = len(five_minute_table(count))
        for size in (plain, 16 << 20, (16 << 20) + 1):
            name, fits = f"{count}-{size}", count <= 200_000 and size <= 16 << 20
            assert send_table(name, five_minute_table(count, padding=size - plain)) == fits, name
            assert entry(name, *TOTALS) == ((count, 10 * count, 0) if fits else (0, 0, 0))
            assert get(f"/meters/{name}").get("fault") == (None if fits else "the meter's reply is too long")


def largest_table():
    arguments = "--readings 200000 --capacity 200000 --set-clock 50000=-60"
    energy = call("LARGE", f"{arguments} --block-size 47")  # That's nearly 100,000 blocks.
    call("LARGE", f"{arguments} --block-size 65000")
    assert entry("LARGE", *TOTALS) == (200_000, energy, 1)

    readings = every_page("LARGE", "readings")
    assert len(readings) == 200_000 and sum(row["energy_wh"] for row in readings) == energy

    call("LARGE", "--readings 200001 --capacity 200001 --block-size 65000", exit_code=1)
    assert get("/meters/LARGE")["last_outcome"] == "failed"
    assert entry("LARGE", *TOTALS) == (200_000, energy, 1)


def history_fills_up():
    arguments = "--capacity 200000 --block-size 65000 --compress"
    energy = sum(call("OLD", f"--readings {200_000 * i} {arguments}") for i in range(1, 11))
    call("OLD", f"--readings 2000000 {arguments}")
    call("OLD", f"--readings 2000001 {arguments}", exit_code=1)
    assert entry("OLD", *TOTALS) == (2_000_000, energy, 0)
    assert get("/meters/OLD/readings?after=1999999")["energy_wh"] == energy
    assert get("/meters/OLD/flags")["flags"] == []


def many_meters():
    names = [f"M{i:04}" for i in range(1_001)]
    with ThreadPoolExecutor(100) as pool:
        held = dict(zip(names, pool.map(lambda name: call(name, "--readings 96"), names)))

    first = get("/meters")
    listed = first["meters"] + get(f"/meters?cursor={first['next']}")["meters"]
    assert {meter["name"]: meter["energy_wh"] for meter in listed if meter["name"] in held} == held


with Server() as server:
    run_checks(limits_of_a_reply, year_of_five_minutes, largest_table, history_fills_up, many_meters)

    before = get("/meters/LARGE/readings")
    server.crash_and_restart()
    assert get("/meters/LARGE/readings") == before

    server.process.terminate()
    assert server.process.wait(timeout=30) == 0

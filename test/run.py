#!/usr/bin/env python3
"""Runs the built server and simulated meter at the largest sizes, and with many meters at once."""
import time
from concurrent.futures import ThreadPoolExecutor

from harness import call, get, send_table, start_server, table_of


def summary(name):
    meter = get(f"/meters/{name}")
    return meter["readings"], meter["energy_wh"], meter["flags"]


def year_of_five_minutes():
    for _ in range(2):
        assert send_table("Y", table_of(105_120)), get("/meters/Y")
        assert get("/meters/Y")["last_outcome"] == "complete"
        assert summary("Y") == (105_120, 1_051_200, 0)


def limits_of_a_reply():
    """A table is stored if it has up to 200,000 rows and 16 MiB, and if not, none of it is."""
    for count in (1_000, 200_000, 200_001):
        plain = len(table_of(count))
        for size in (plain, 16 << 20, (16 << 20) + 1):
            name, fits = f"{count}-{size}", count <= 200_000 and size <= 16 << 20
            assert send_table(name, table_of(count, padding=size - plain)) == fits, name
            assert summary(name) == ((count, 10 * count, 0) if fits else (0, 0, 0))
            assert get(f"/meters/{name}").get("fault") == (None if fits else "the meter's reply is too long")


def largest_table():
    arguments = "--readings 200000 --capacity 200000 --set-clock 50000=-60"
    energy = call("LARGE", f"{arguments} --block-size 47")  # That's nearly 100,000 blocks.
    call("LARGE", f"{arguments} --block-size 65000")
    assert summary("LARGE") == (200_000, energy, 1)

    readings, after = [], 0
    while after is not None:
        page = get(f"/meters/LARGE/readings?after={after}")
        readings += page["readings"]
        after = page.get("next")
    assert len(readings) == 200_000 and sum(row["energy_wh"] for row in readings) == energy

    call("LARGE", "--readings 200001 --capacity 200001 --block-size 65000", exit_code=1)
    assert get("/meters/LARGE")["last_outcome"] == "failed"
    assert summary("LARGE") == (200_000, energy, 1)


def longest_history():
    arguments = "--capacity 200000 --block-size 65000 --compress"
    energy = sum(call("OLD", f"--readings {200_000 * i} {arguments}") for i in range(1, 11))
    call("OLD", f"--readings 2000000 {arguments}")
    call("OLD", f"--readings 2000001 {arguments}", exit_code=1)
    assert summary("OLD") == (2_000_000, energy, 0)
    assert get("/meters/OLD/readings?after=1999999")["energy_wh"] == energy
    assert get("/meters/OLD/flags")["flags"] == []


def many_meters():
    names = [f"M{i:04}" for i in range(1_001)]
    with ThreadPoolExecutor(100) as pool:
        held = dict(zip(names, pool.map(lambda name: call(name, "--readings 96"), names)))

    first = get("/meters")
    listed = first["meters"] + get(f"/meters?cursor={first['next']}")["meters"]
    assert {meter["name"]: meter["energy_wh"] for meter in listed if meter["name"] in held} == held


server = start_server()
try:
    for check in (limits_of_a_reply, year_of_five_minutes, largest_table, longest_history, many_meters):
        began = time.monotonic()
        check()
        print(f"{check.__name__}: {time.monotonic() - began:.1f} s", flush=True)

    before = get("/meters/LARGE/readings")
    server.kill()
    server.wait()
    server = start_server()
    assert get("/meters/LARGE/readings") == before

    server.terminate()
    assert server.wait(timeout=30) == 0
finally:
    server.kill()

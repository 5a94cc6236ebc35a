#!/usr/bin/env python3
"""Runs the built server and simulated meter at the largest sizes, and with many meters at once."""
import json
import os
import subprocess
import time
import urllib.request
from concurrent.futures import ThreadPoolExecutor

TOKEN = "0123456789abcdef0123456789abcdef"
STAFF = f"127.0.0.1:{os.environ['PORT']}"
METERS = f"127.0.0.1:{int(os.environ['PORT']) + 1}"


def start_server():
    server = subprocess.Popen(
        [os.environ["PROGRAM"], "--meters", METERS, "--staff", STAFF],
        env={**os.environ, "STAFF_TOKENS": f"ann:{TOKEN}"},
        stdout=subprocess.PIPE,
    )
    for _ in ("meters", "staff"):
        assert server.stdout.readline(), "the server didn't start"
    return server


def get(path):
    request = urllib.request.Request(f"http://{STAFF}{path}", headers={"Authorization": f"Bearer {TOKEN}"})
    with urllib.request.urlopen(request, timeout=60) as response:
        return json.load(response)


def call(name, arguments, exit_code=0):
    """Has a meter call, and returns the watt-hours that it holds."""
    command = [f"{os.environ['BIN']}/meter", "--to", METERS, "--name", name, *arguments.split()]
    result = subprocess.run(command, capture_output=True, text=True, timeout=120)
    assert result.returncode == exit_code, result
    return int(result.stdout.split()[5])


def summary(name):
    meter = get(f"/meters/{name}")
    return meter["readings"], meter["energy_wh"], meter["flags"]


def largest_table():
    arguments = "--readings 100000 --capacity 100000 --set-clock 50000=-60"
    energy = call("LARGE", f"{arguments} --block-size 24")  # That's nearly 100,000 blocks.
    call("LARGE", f"{arguments} --block-size 65000")
    assert summary("LARGE") == (100_000, energy, 1)

    readings, after = [], 0
    while after is not None:
        page = get(f"/meters/LARGE/readings?after={after}")
        readings += page["readings"]
        after = page.get("next")
    assert len(readings) == 100_000 and sum(row["energy_wh"] for row in readings) == energy

    call("LARGE", "--readings 100001 --capacity 100001 --block-size 65000", exit_code=1)
    assert get("/meters/LARGE")["last_outcome"] == "failed"
    assert summary("LARGE") == (100_000, energy, 1)


def longest_history():
    arguments = "--capacity 100000 --block-size 65000 --compress"
    energy = sum(call("OLD", f"--readings {100_000 * i} {arguments}") for i in range(1, 21))
    call("OLD", f"--readings 2000000 {arguments}")
    call("OLD", f"--readings 2000001 {arguments}", exit_code=1)
    assert summary("OLD") == (2_000_000, energy, 0)
    assert get("/meters/OLD/readings?after=1999999")["energy_wh"] == energy
    assert get("/meters/OLD/flags")["flags"] == []


def many_meters():
    names = [f"M{i:04}" for i in range(1_001)]
    with ThreadPoolExecutor(100) as pool:
        held = dict(zip(names, pool.map(lambda name: call(name, "--readings 96"), names)))

    first = get("/meters")
    listed = first["meters"] + get(f"/meters?cursor={first['next']}")["meters"]
    assert {meter["name"]: meter["energy_wh"] for meter in listed if meter["name"] in held} == held


server = start_server()
try:
    for check in (largest_table, longest_history, many_meters):
        began = time.monotonic()
        check()
        print(f"{check.__name__}: {time.monotonic() - began:.1f} s", flush=True)

    before = get("/meters/LARGE/readings")
    server.kill()
    server.wait()
    server = start_server()
    assert get("/meters/LARGE/readings") == before

    server.terminate()
    assert server.wait(timeout=30) == 0
finally:
    server.kill()

#!/usr/bin/env python3
"""Runs the built server and simulated meter at the largest sizes, and with many meters at once."""
import json
import os
import socket
import struct
import subprocess
import time
import urllib.request
from concurrent.futures import ThreadPoolExecutor

TOKEN = "0123456789abcdef0123456789abcdef"
STAFF = f"127.0.0.1:{os.environ['PORT']}"
METERS = f"127.0.0.1:{int(os.environ['PORT']) + 1}"


def start_server():
    server = subprocess.Popen(
        [os.environ["PROGRAM"], "--meters", METERS, "--staff", STAFF],
        env={**os.environ, "STAFF_TOKENS": f"ann:{TOKEN}"},
        stdout=subprocess.PIPE,
    )
    for _ in ("meters", "staff"):
        assert server.stdout.readline(), "the server didn't start"
    return server


def get(path):
    request = urllib.request.Request(f"http://{STAFF}{path}", headers={"Authorization": f"Bearer {TOKEN}"})
    with urllib.request.urlopen(request, timeout=60) as response:
        return json.load(response)


def call(name, arguments, exit_code=0):
    """Has a meter call, and returns the watt-hours that it holds."""
    command = [f"{os.environ['BIN']}/meter", "--to", METERS, "--name", name, *arguments.split()]
    result = subprocess.run(command, capture_output=True, text=True, timeout=120)
    assert result.returncode == exit_code, result
    return int(result.stdout.split()[5])


def table_of(count, padding=0):
    """Returns rows of 10 Wh, five minutes apart, which share this many more bytes in a third column."""
    rows = []
    for index in range(count):
        end = time.gmtime(1_798_761_600 + 300 * (index + 1))
        extra = padding // count + (index < padding % count)
        clock = struct.pack(">HBBBBBB4x", *end[:3], 0xFF, *end[3:6])
        rows.append(b"\2\3\x09\x0c" + clock + b"\x11\x0a\x09\x82" + struct.pack(">H", extra) + bytes(extra))
    return b"\1\x84" + struct.pack(">I", count) + b"".join(rows)


def send_table(name, table, block_size=60_000):
    """Plays a meter with a table that the simulated one can't have. Returns whether it was released."""
    accepted = "6129A109060760857405080101A203020100A305A103020100BE10040E0800065F1F040000501F01F40007"
    columns = "0103" + "".join(
        f"020412{kind}0906{code}FF0F02120000"
        for kind, code in [("0008", "0000010000"), ("0003", "0100011D00"), ("0001", "0000600A01")]
    )
    values = [f"09{len(name):02X}{name.encode().hex()}", columns, "02020F00161E", "060000012C"]
    replies = [bytes.fromhex(accepted)]
    replies += [bytes.fromhex(f"C401C{number}00{value}") for number, value in enumerate(values, 1)]
    for number, at in enumerate(range(0, len(table), block_size), 1):
        piece, is_last = table[at : at + block_size], at + block_size >= len(table)
        replies.append(b"\xc4\2\xc5" + struct.pack(">?IxBH", is_last, number, 0x82, len(piece)) + piece)

    with socket.create_connection(METERS.split(":"), timeout=60) as line, line.makefile("rb") as received:
        for reply in replies:
            if not (header := received.read(8)):
                return False
            received.read(int.from_bytes(header[6:], "big"))
            line.sendall(struct.pack(">4H", 1, 1, 16, len(reply)) + reply)
        return received.read(13)[8:] == bytes.fromhex("6203800100")


def summary(name):
    meter = get(f"/meters/{name}")
    return meter["readings"], meter["energy_wh"], meter["flags"]


def year_of_five_minutes():
    for _ in range(2):
        assert send_table("Y", table_of(105_120)), get("/meters/Y")
        assert get("/meters/Y")["last_outcome"] == "complete"
        assert summary("Y") == (105_120, 1_051_200, 0)


def limits_of_a_reply():
    """A table is stored if it has up to 200,000 rows and 16 MiB, and if not, none of it is."""
    for count in (1_000, 200_000, 200_001):
        plain = len(table_of(count))
        for size in (plain, 16 << 20, (16 << 20) + 1):
            name, fits = f"{count}-{size}", count <= 200_000 and size <= 16 << 20
            assert send_table(name, table_of(count, padding=size - plain)) == fits, name
            assert summary(name) == ((count, 10 * count, 0) if fits else (0, 0, 0))
            assert get(f"/meters/{name}").get("fault") == (None if fits else "the meter's reply is too long")


def largest_table():
    arguments = "--readings 200000 --capacity 200000 --set-clock 50000=-60"
    energy = call("LARGE", f"{arguments} --block-size 47")  # That's nearly 100,000 blocks.
    call("LARGE", f"{arguments} --block-size 65000")
    assert summary("LARGE") == (200_000, energy, 1)

    readings, after = [], 0
    while after is not None:
        page = get(f"/meters/LARGE/readings?after={after}")
        readings += page["readings"]
        after = page.get("next")
    assert len(readings) == 200_000 and sum(row["energy_wh"] for row in readings) == energy

    call("LARGE", "--readings 200001 --capacity 200001 --block-size 65000", exit_code=1)
    assert get("/meters/LARGE")["last_outcome"] == "failed"
    assert summary("LARGE") == (200_000, energy, 1)


def longest_history():
    arguments = "--capacity 200000 --block-size 65000 --compress"
    energy = sum(call("OLD", f"--readings {200_000 * i} {arguments}") for i in range(1, 11))
    call("OLD", f"--readings 2000000 {arguments}")
    call("OLD", f"--readings 2000001 {arguments}", exit_code=1)
    assert summary("OLD") == (2_000_000, energy, 0)
    assert get("/meters/OLD/readings?after=1999999")["energy_wh"] == energy
    assert get("/meters/OLD/flags")["flags"] == []


def many_meters():
    names = [f"M{i:04}" for i in range(1_001)]
    with ThreadPoolExecutor(100) as pool:
        held = dict(zip(names, pool.map(lambda name: call(name, "--readings 96"), names)))

    first = get("/meters")
    listed = first["meters"] + get(f"/meters?cursor={first['next']}")["meters"]
    assert {meter["name"]: meter["energy_wh"] for meter in listed if meter["name"] in held} == held


server = start_server()
try:
    for check in (limits_of_a_reply, year_of_five_minutes, largest_table, longest_history, many_meters):
        began = time.monotonic()
        check()
        print(f"{check.__name__}: {time.monotonic() - began:.1f} s", flush=True)

    before = get("/meters/LARGE/readings")
    server.kill()
    server.wait()
    server = start_server()
    assert get("/meters/LARGE/readings") == before

    server.terminate()
    assert server.wait(timeout=30) == 0
finally:
    server.kill()

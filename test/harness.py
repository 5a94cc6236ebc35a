"""What the scripts share, to run the built server and to call it as staff and as meters."""
import json
import os
import socket
import struct
import subprocess
import time
import urllib.request

TOKEN = "0123456789abcdef0123456789abcdef"
STAFF = f"127.0.0.1:{os.environ['PORT']}"
METERS = f"127.0.0.1:{int(os.environ['PORT']) + 1}"
BAD = 4_294_967_295  # This energy is a meter's mark for a bad row.


class Server:
    """Runs the built server, on the folder `data`, for as long as a `with` block lasts."""

    def __enter__(self):
        self.start()
        return self

    def __exit__(self, *_):
        self.kill()

    def start(self):
        self.process = subprocess.Popen(
            [os.environ["PROGRAM"], "--meters", METERS, "--staff", STAFF],
            env={**os.environ, "STAFF_TOKENS": f"ann:{TOKEN}"},
            stdout=subprocess.PIPE,
        )
        for _ in ("meters", "staff"):
            assert self.process.stdout.readline(), "the server didn't start"

    def kill(self):
        self.process.kill()
        self.process.wait()

    def crash_and_restart(self):
        self.kill()
        self.start()


def run_checks(*checks):
    for check in checks:
        began = time.monotonic()
        check()
        print(f"{check.__name__}: {time.monotonic() - began:.1f} s", flush=True)


def ask(path, body):
    request = urllib.request.Request(f"http://{STAFF}{path}", body, {"Authorization": f"Bearer {TOKEN}"})
    with urllib.request.urlopen(request, timeout=60) as response:
        return json.load(response)


def get(path):
    return ask(path, None)


def post_note(path, note):
    return ask(path, json.dumps({"note": note}).encode())


def entry(name, *fields):
    """Returns these fields of a meter's entry."""
    meter = get(f"/meters/{name}")
    return tuple(meter[field] for field in fields)


def every_page(name, kind):
    """Follows `next` to the end, and returns all of a meter's "readings" or "flags"."""
    items, after = [], 0
    while after is not None:
        page = get(f"/meters/{name}/{kind}?after={after}")
        items += page[kind]
        after = page.get("next")
    return items


def billing_run(query, fields=("name", "status", "readings", "energy_wh", "missing_seconds", "open_flags")):
    """Follows `next` to the end, and returns each row as a tuple."""
    rows, cursor = [], ""
    while cursor is not None:
        page = get(f"/billing?{query}&cursor={cursor}")
        assert len(page["meters"]) <= 1_000
        rows += [tuple(row[field] for field in fields) for row in page["meters"]]
        cursor = page.get("next")
    return rows


def call(name, arguments, exit_code=0):
    """Has a meter call, and returns the watt-hours that it holds."""
    command = [f"{os.environ['BIN']}/meter", "--to", METERS, "--name", name, *arguments.split()]
    result = subprocess.run(command, capture_output=True, text=True, timeout=120)
    assert result.returncode == exit_code, result
    return int(result.stdout.split()[5])


def row_of(seconds, energy, padding=0):
    """Returns a row that ends this long into 2027, with some bytes in a third column."""
    end = time.gmtime(1_798_761_600 + seconds)
    clock = struct.pack(">HBBBBBB4x", *end[:3], 0xFF, *end[3:6])
    value = struct.pack(">BB", 0x11, energy) if energy < 256 else struct.pack(">BI", 0x06, energy)
    return b"\2\3\x09\x0c" + clock + value + struct.pack(">BBH", 0x09, 0x82, padding) + bytes(padding)


def table_with(rows):
    return b"\1\x84" + struct.pack(">I", len(rows)) + b"".join(rows)


def five_minute_table(count, padding=0):
    """Returns rows of 10 Wh, five minutes apart, which share this many more bytes in a third column."""
    extra = [padding // count + (index < padding % count) for index in range(count)]
    return table_with([row_of(300 * (index + 1), 10, extra[index]) for index in range(count)])


def send_table(name, table, block_size=60_000, period=300, scaler=0):
    """Plays a meter with a table that the simulated one can't have. Returns whether it was released."""
    accepted = "6129A109060760857405080101A203020100A305A103020100BE10040E0800065F1F040000501F01F40007"
    columns = "0103" + "".join(
        f"020412{kind}0906{code}FF0F02120000"
        for kind, code in [("0008", "0000010000"), ("0003", "0100011D00"), ("0001", "0000600A01")]
    )
    values = [f"09{len(name):02X}{name.encode().hex()}", columns, f"02020F{scaler & 0xFF:02X}161E", f"06{period:08X}"]
    replies = [bytes.fromhex(accepted)]
    replies += [bytes.fromhex(f"C401C{number}00{value}") for number, value in enumerate(values, 1)]
    for number, at in enumerate(range(0, len(table), block_size), 1):
        piece, is_last = table[at : at + block_size], at + block_size >= len(table)
        replies.append(b"\xc4\2\xc5" + struct.pack(">?IxBH", is_last, number, 0x82, len(piece)) + piece)

    with socket.create_connection(METERS.split(":"), timeout=60) as line, line.makefile("rb") as received:
        for reply in replies:
            if not (header := received.read(8)):
                return False
            received.read(int.from_bytes(header[6:], "big"))
            line.sendall(struct.pack(">4H", 1, 1, 16, len(reply)) + reply)
        return received.read(13)[8:] == bytes.fromhex("6203800100")

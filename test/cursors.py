#!/usr/bin/env python3
"""Follows real and damaged cursors over 1,001 meters, on the built server."""
import json
from concurrent.futures import ThreadPoolExecutor
from urllib.error import HTTPError
from urllib.request import urlopen

from harness import STAFF, Server, get, send_table, table_with

LISTINGS = ["/meters?", "/billing?from=2027-01-01T00:00:00Z&to=2027-01-01T00:30:00Z&"]


def refusal(fetch, path):
    try:
        fetch(path)
    except HTTPError as error:
        return error.code, json.load(error).get("field")


def as_stranger(path):
    urlopen(f"http://{STAFF}{path}", timeout=60)


def names_on(path):
    page = get(path)
    return [meter["name"] for meter in page["meters"]], page.get("next")


def expect_last_page(cursors):
    """Each route takes its own cursor, and the other's."""
    for listing in LISTINGS:
        for cursor in cursors:
            assert names_on(f"{listing}cursor={cursor}") == (["M1000"], None)


with Server() as server:
    with ThreadPoolExecutor(8) as pool:
        assert all(pool.map(lambda number: send_table(f"M{number:04}", table_with([])), range(1_001)))

    cursors = {listing: get(listing)["next"] for listing in LISTINGS}
    for listing, cursor in cursors.items():
        for damaged in (cursor[:-1], f"{cursor}0", f"%22{cursor}%22", "zz", "null", "M0999"):
            assert refusal(get, f"{listing}cursor={damaged}") == (400, "cursor"), damaged
            assert refusal(as_stranger, f"{listing}cursor={damaged}")[0] == 401

    expect_last_page(cursors.values())
    server.crash_and_restart()
    expect_last_page(cursors.values())

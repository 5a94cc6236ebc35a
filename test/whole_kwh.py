#!/usr/bin/env python3
"""Bills the finest and the largest energies in whole kWh, on the built server."""
from harness import Server, billing_run, row_of, run_checks, send_table, table_with

FIELDS = ("status", "energy_wh", "energy_kwh")


def around_a_half():
    for number, milliwatt_hours in enumerate([499_999, 500_000, 1_499_999, 1_500_000, 2_500_000]):
        assert send_table(f"M{number}", table_with([row_of(900, milliwatt_hours)]), period=900, scaler=-3)

    assert billing_run("from=2027-01-01T00:00:00Z&to=2027-01-01T00:15:00Z", FIELDS) == [
        ("ready", 499.999, 0),
        ("ready", 500, 1),
        ("ready", 1_499.999, 1),
        ("ready", 1_500, 2),
        ("ready", 2_500, 3),
    ]


def largest_year():
    assert send_table("E", table_with([row_of(900 * (i + 1), 10**9) for i in range(35_040)]), period=900)

    row = billing_run("from=2027-01-01T00:00:00Z&to=2027-02-01T00:00:00Z", FIELDS)[0]
    assert row == ("ready", 2_976_000_000_000, 2_976_000_000)
    assert type(row[2]) is int  # It would be a float if it had a decimal point or an exponent.


with Server():
    run_checks(around_a_half, largest_year)

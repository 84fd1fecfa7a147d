#!/usr/bin/env python3
"""Checks full-size decks in which a sheet has 160,000 rows for one prefix, with $PROGRAM."""
import os
import subprocess
import time

from deck import exchanges, rate_header, write


def run(*options, limit=None):
    return subprocess.run(
        [os.environ["PROGRAM"], "customer.csv", "alpha.csv", "--routes", "routes.csv",
         "--date", "2027-01-08", *options],
        capture_output=True, text=True, timeout=limit)


def sold(at): return f"0.02{at % 1000:03},6/6"
def bought(at): return f"0.01{at % 1000:03},6/6"
def routed(at): return "blocked" if at % 1000 == 0 else "alpha"


SHEETS = {
    "customer": (rate_header, sold),
    "alpha": (rate_header, bought),
    "routes": ("prefix,suppliers,effective", routed),
}


def write_sound(name):
    header, terms = SHEETS[name]
    write(name, header, [f"{prefix},{terms(1)},2026-01-01" for prefix in [*exchanges, 1]])


# The limit goes by how long this machine takes with the right prefixes.
for name in SHEETS:
    write_sound(name)
start = time.monotonic()
assert run().returncode == 0
limit = 10 * (time.monotonic() - start)

# Each sheet in turn repeats 1, on one date and then on several that are out of order.
for name, (header, terms) in SHEETS.items():
    for dates in [["2026-01-01"], ["2026-03-01", "2026-01-01", "2026-02-01"]]:
        row_dates = [dates[at % len(dates)] for at in range(len(exchanges))]
        write(name, header, [f"1,{terms(at)},{date}" for at, date in enumerate(row_dates)])
        checked = run("--csv", limit=limit)
        places = " ".join(
            f"{name}.csv:{at + 2}" for at, date in enumerate(row_dates) if date == dates[0])
        assert checked.returncode == 1, (name, dates, checked.stderr)
        assert checked.stdout.splitlines()[1:] == [
            f"conflict,1,,{dates[0]},,1,2027-01-08,,,,,{places}"], (name, dates)

    # Rows that agree are no conflict, so they're repriced too.
    write(name, header, [f"1,{terms(1)},2026-01-01"] * len(exchanges))
    repriced = run("--reprice", limit=limit)
    summary = "ratecheck: repriced from 2027-01-15: 0 new rows, 0 problems left.\n"
    assert (repriced.returncode, repriced.stderr) == (0, summary), (name, repriced.stderr)
    write_sound(name)

#!/usr/bin/env python3
"""Checks full-size decks in which a sheet has 160,000 rows for one prefix, with $PROGRAM."""
from deck import RATE_HEADER, ROUTE_HEADER, exchanges, write
from program import expect_repriced, run


def sold(at): return f"0.02{at % 1000:03},6/6"
def bought(at): return f"0.01{at % 1000:03},6/6"
def routed(at): return "blocked" if at % 1000 == 0 else "alpha"


SHEETS = {
    "customer": (RATE_HEADER, sold),
    "alpha": (RATE_HEADER, bought),
    "routes": (ROUTE_HEADER, routed),
}


def write_sound(name):
    header, terms = SHEETS[name]
    write(name, header, [f"{prefix},{terms(1)},2026-01-01" for prefix in [*exchanges, 1]])


# The limit goes by how long this machine takes with the right prefixes.
for name in SHEETS:
    write_sound(name)
sound = run(["alpha"])
assert sound.returncode == 0
limit = 10 * sound.seconds

# Each sheet in turn repeats 1, on one date and then on several that are out of order.
for name, (header, terms) in SHEETS.items():
    for dates in [["2026-01-01"], ["2026-03-01", "2026-01-01", "2026-02-01"]]:
        row_dates = [dates[at % len(dates)] for at in range(len(exchanges))]
        write(name, header, [f"1,{terms(at)},{date}" for at, date in enumerate(row_dates)])
        checked = run(["alpha"], "--csv", limit=limit)
        places = " ".join(
            f"{name}.csv:{at + 2}" for at, date in enumerate(row_dates) if date == dates[0])
        assert checked.returncode == 1, (name, dates, checked.stderr)
        assert checked.stdout.splitlines()[1:] == [
            f"conflict,1,,{dates[0]},,1,2027-01-08,,,,,{places}"], (name, dates)

    # Rows that agree are no conflict, so they're repriced too.
    write(name, header, [f"1,{terms(1)},2026-01-01"] * len(exchanges))
    expect_repriced(run(["alpha"], "--reprice", limit=limit), 0)
    write_sound(name)

#!/usr/bin/env python3
"""Checks a full-size deck with $PROGRAM."""
import csv

from deck import RATE_HEADER, ROUTE_HEADER, SUPPLIERS, exchanges, pockets, write, write_deck
from program import expect_ending, run

write_deck()
checked = run(SUPPLIERS, "--csv")
print(f"checked in {checked.seconds:.1f} s")
expect_ending(checked, 1, "")

found = [(row["problem"], row["prefix"], row["supplier"], row["from"])
         for row in csv.DictReader(checked.stdout.splitlines())]
planted = [("below_cost", prefix, supplier, "2027-06-01") for prefix, supplier in pockets.items()]
assert found == [("no_route", "53", "", "2027-03-01"), *sorted(planted)], found[:5]

# A supplier raises every exchange, and dates none of it.
write("routes", ROUTE_HEADER, ["*,alpha,2026-01-01"])
write("alpha", RATE_HEADER, [
    "*,0.005,6/6,2026-01-01",
    *(f"{exchange},0.01,6/6,2027-01-09" for exchange in exchanges),
])
warning = ("ratecheck: alpha.csv has 160,000 undated rows whose notice couldn't be checked, "
           "starting at line 3. Fill in the announced column.\n")
expect_ending(run(["alpha"]), 0, warning)

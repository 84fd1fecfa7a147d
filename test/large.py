#!/usr/bin/env python3
"""Checks a full-size deck with $PROGRAM."""
import csv
import os
import subprocess
import time

from deck import SUPPLIERS, exchanges, pockets, rate_header, write

start = time.monotonic()
run = subprocess.run(
    [os.environ["PROGRAM"], "customer.csv", *(f"{supplier}.csv" for supplier in SUPPLIERS),
     "--routes", "routes.csv", "--date", "2027-01-08", "--csv"],
    capture_output=True, text=True)
print(f"checked in {time.monotonic() - start:.1f} s")
assert (run.returncode, run.stderr) == (1, ""), (run.returncode, run.stderr)

found = [(row["problem"], row["prefix"], row["supplier"], row["from"])
         for row in csv.DictReader(run.stdout.splitlines())]
planted = [("below_cost", prefix, supplier, "2027-06-01") for prefix, supplier in pockets.items()]
assert found == [("no_route", "53", "", "2027-03-01"), *sorted(planted)], found[:5]

# A supplier raises every exchange, and dates none of it.
write("routes", "prefix,suppliers,effective", ["*,alpha,2026-01-01"])
write("alpha", rate_header, [
    "*,0.005,6/6,2026-01-01",
    *(f"{exchange},0.01,6/6,2027-01-09" for exchange in exchanges),
])
run = subprocess.run(
    [os.environ["PROGRAM"], "customer.csv", "alpha.csv", "--routes", "routes.csv",
     "--date", "2027-01-08"],
    capture_output=True, text=True)
warning = ("ratecheck: alpha.csv has 160,000 undated rows whose notice couldn't be checked, "
           "starting at line 3. Fill in the announced column.\n")
assert (run.returncode, run.stderr) == (0, warning), (run.returncode, run.stderr)

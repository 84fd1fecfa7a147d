#!/usr/bin/env python3
"""Reprices a full-size deck with $PROGRAM."""
import csv
import os
import subprocess
import time

from deck import SUPPLIERS, exchanges, pockets

# With this markup, every exchange needs a new row, and so does each pocket.
start = time.monotonic()
run = subprocess.run(
    [os.environ["PROGRAM"], "customer.csv", *(f"{supplier}.csv" for supplier in SUPPLIERS),
     "--routes", "routes.csv", "--date", "2027-01-08", "--reprice", "--markup", "1000"],
    capture_output=True, text=True)
print(f"repriced in {time.monotonic() - start:.1f} s")
added = [row for row in csv.DictReader(run.stdout.splitlines()) if row["note"] == "repriced"]
summary = f"ratecheck: repriced from 2027-01-15: {len(added):,} new rows, 0 problems left.\n"
assert (run.returncode, run.stderr) == (0, summary), (run.returncode, run.stderr)
assert {row["prefix"] for row in added} == {"53", *exchanges, *pockets}
assert all(row["rate"] == "2.7500" for row in added if row["prefix"] in pockets)

#!/usr/bin/env python3
"""Reprices a full-size deck in three decimals with $PROGRAM, though its costs have six."""
import csv
import os
import re
import subprocess
import time

from deck import SUPPLIERS, exchanges, pockets

start = time.monotonic()
run = subprocess.run(
    [os.environ["PROGRAM"], "customer.csv", *(f"{supplier}.csv" for supplier in SUPPLIERS),
     "--routes", "routes.csv", "--date", "2027-01-08", "--reprice", "--markup", "999.99",
     "--decimals", "3"],
    capture_output=True, text=True)
print(f"repriced in {time.monotonic() - start:.1f} s")
rows = list(csv.DictReader(run.stdout.splitlines()))
added = [row for row in rows if row["note"] == "repriced"]
summary = f"ratecheck: repriced from 2027-01-15: {len(added):,} new rows, 0 problems left.\n"
assert (run.returncode, run.stderr) == (0, summary), (run.returncode, run.stderr)
assert all(re.fullmatch(r"\d+\.\d{3}|blocked|removed", row["rate"]) for row in rows)
assert {row["prefix"] for row in added} == {"53", *exchanges, *pockets}

# A pocket needs 2.749975.
assert all(row["rate"] == "2.750" for row in added if row["prefix"] in pockets)

#!/usr/bin/env python3
"""Reprices a full-size deck with $PROGRAM."""
import csv

from deck import SUPPLIERS, exchanges, pockets, write_deck
from program import expect_repriced, run

# With this markup, every exchange needs a new row, and so does each pocket.
write_deck()
repriced = run(SUPPLIERS, "--reprice", "--markup", "1000")
print(f"repriced in {repriced.seconds:.1f} s")
added = [row for row in csv.DictReader(repriced.stdout.splitlines()) if row["note"] == "repriced"]
expect_repriced(repriced, len(added))
assert {row["prefix"] for row in added} == {"53", *exchanges, *pockets}
assert all(row["rate"] == "2.7500" for row in added if row["prefix"] in pockets)

#!/usr/bin/env python3
"""Reprices a full-size deck in three decimals with $PROGRAM, though its costs have six."""
import csv
import re

from deck import SUPPLIERS, exchanges, pockets, write_deck
from program import expect_repriced, run

write_deck()
repriced = run(SUPPLIERS, "--reprice", "--markup", "999.99", "--decimals", "3")
print(f"repriced in {repriced.seconds:.1f} s")
rows = list(csv.DictReader(repriced.stdout.splitlines()))
added = [row for row in rows if row["note"] == "repriced"]
expect_repriced(repriced, len(added))
assert all(re.fullmatch(r"\d+\.\d{3}|blocked|removed", row["rate"]) for row in rows)
assert {row["prefix"] for row in added} == {"53", *exchanges, *pockets}

# A pocket needs 2.749975.
assert all(row["rate"] == "2.750" for row in added if row["prefix"] in pockets)

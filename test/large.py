#!/usr/bin/env python3
"""Runs $PROGRAM on sheets the size of a North American rate deck, with problems planted in them."""
import csv
import os
import random
import subprocess
import time

SUPPLIERS = ["alpha", "beta", "gamma", "delta"]
random.seed(1)


def write(name, header, rows):
    with open(f"{name}.csv", "w") as file:
        file.write("\n".join([header, *rows]) + "\n")


def some_date():
    return f"{random.choice([2026, 2027])}-{random.randint(2, 12):02}-{random.randint(1, 28):02}"


exchanges = [f"1{number}" for number in random.sample(range(200_000, 1_000_000), 160_000)]
pockets = {f"{exchange}55": random.choice(SUPPLIERS) for exchange in exchanges[:500]}
rate_header = "prefix,rate,increment,effective"

write("customer", rate_header, [
    "53,0.8,60/60,2027-03-01",
    *(f"{exchange},0.02,6/6,2026-01-01" for exchange in exchanges),
])
write("routes", "prefix,suppliers,effective", [f"1,{' > '.join(SUPPLIERS)},2026-01-01"])
for supplier in SUPPLIERS:
    write(supplier, rate_header, [
        *(f"1,0.01,6/6,2026-{month:02}-01" for month in range(1, 13)),
        *(f"{exchange},0.00{random.randint(1000, 9999)},{random.choice(['1/1', '6/6'])},{some_date()}"
          for exchange in exchanges),
        *(f"{prefix},0.25,6/6,2027-06-01" for prefix, owner in pockets.items() if owner == supplier),
    ])

start = time.monotonic()
run = subprocess.run(
    [os.environ["PROGRAM"], "customer.csv", *(f"{supplier}.csv" for supplier in SUPPLIERS),
     "--routes", "routes.csv", "--date", "2027-01-08", "--csv"],
    capture_output=True, text=True)
print(f"checked in {time.monotonic() - start:.1f} s")
assert (run.returncode, run.stderr) == (1, ""), (run.returncode, run.stderr)

found = [(row["problem"], row["prefix"], row["supplier"], row["from"])
         for row in csv.DictReader(run.stdout.splitlines())]
planted = [("below_cost", prefix, supplier, "2027-06-01") for prefix, supplier in pockets.items()]
assert found == [("no_route", "53", "", "2027-03-01"), *sorted(planted)], found[:5]

# With this markup, every exchange needs a new row, and so does each pocket.
start = time.monotonic()
run = subprocess.run(
    [os.environ["PROGRAM"], "customer.csv", *(f"{supplier}.csv" for supplier in SUPPLIERS),
     "--routes", "routes.csv", "--date", "2027-01-08", "--reprice", "--markup", "1000"],
    capture_output=True, text=True)
print(f"repriced in {time.monotonic() - start:.1f} s")
added = [row for row in csv.DictReader(run.stdout.splitlines()) if row["note"] == "repriced"]
summary = f"ratecheck: repriced from 2027-01-15: {len(added):,} new rows, 0 problems left.\n"
assert (run.returncode, run.stderr) == (0, summary), (run.returncode, run.stderr)
assert {row["prefix"] for row in added} == {"53", *exchanges, *pockets}
assert all(row["rate"] == "2.7500" for row in added if row["prefix"] in pockets)

# A supplier raises every exchange, and dates none of it.
write("routes", "prefix,suppliers,effective", ["*,alpha,2026-01-01"])
write("alpha", rate_header, [
    "*,0.005,6/6,2026-01-01",
    *(f"{exchange},0.01,6/6,2027-01-09" for exchange in exchanges),
])
run = subprocess.run(
    [os.environ["PROGRAM"], "customer.csv", "alpha.csv", "--routes", "routes.csv",
     "--date", "2027-01-08"],
    capture_output=True, text=True)
warning = ("ratecheck: alpha.csv has 160,000 undated rows whose notice couldn't be checked, "
           "starting at line 3. Fill in the announced column.\n")
assert (run.returncode, run.stderr) == (0, warning), (run.returncode, run.stderr)

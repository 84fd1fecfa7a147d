#!/usr/bin/env python3
"""Checks full-size decks in which a sheet has 160,000 rows for one prefix, with $PROGRAM."""
import os
import subprocess
import time

from deck import exchanges, rate_header, write


def run(*options, limit=None):
    return subprocess.run(
        [os.environ["PROGRAM"], "customer.csv", "alpha.csv", "--routes", "routes.csv",
         "--date", "2027-01-08", *options],
        capture_output=True, text=True, timeout=limit)


# The limit goes by how long this machine takes with the right prefixes.
write("routes", "prefix,suppliers,effective", ["*,alpha,2026-01-01"])
write("alpha", rate_header, [f"{exchange},0.01,6/6,2026-01-01" for exchange in exchanges])
write("customer", rate_header, [f"{exchange},0.02,6/6,2026-01-01" for exchange in exchanges])
start = time.monotonic()
assert run().returncode == 0
limit = 15 * (time.monotonic() - start)

write("alpha", rate_header, [f"1,0.00{exchange[1:]},6/6,2026-01-01" for exchange in exchanges])
checked = run("--csv", limit=limit)
places = " ".join(f"alpha.csv:{at + 2}" for at in range(len(exchanges)))
assert (checked.returncode, checked.stderr) == (1, ""), (checked.returncode, checked.stderr)
assert checked.stdout.splitlines()[1:] == [f"conflict,1,,2026-01-01,,1,2027-01-08,,,,,{places}"]

"""Runs the built program, $PROGRAM, on the sheets in the current folder."""
import os
import subprocess
import time


def run(suppliers, *options, limit=None):
    """Returns the finished process, with how long it took as `seconds`."""
    start = time.monotonic()
    finished = subprocess.run(
        [os.environ["PROGRAM"], "customer.csv", *(f"{supplier}.csv" for supplier in suppliers),
         "--routes", "routes.csv", "--date", "2027-01-08", *options],
        capture_output=True, text=True, timeout=limit)
    finished.seconds = time.monotonic() - start
    return finished


def expect_ending(finished, exit_code, stderr):
    ending = (finished.returncode, finished.stderr)
    assert ending == (exit_code, stderr), (finished.args, *ending)


def expect_repriced(finished, new_rows):
    """Expects a repricing that added this many rows, with no warnings and no problems left."""
    summary = f"ratecheck: repriced from 2027-01-15: {new_rows:,} new rows, 0 problems left.\n"
    expect_ending(finished, 0, summary)

#!/bin/sh
# Runs the built program, $PROGRAM, on the sheets in example/. It starts in an empty folder.
set -eu

example=$(dirname "$0")/../example
cp "$example"/*.csv .

# Checks the example with these options, saves what's printed in out and err, and tests the code.
expect_exit() {
  expected_code=$1
  shift
  code=0
  "$PROGRAM" customer.csv alpha.csv beta.csv --routes routes.csv --date 2027-01-08 "$@" \
    > out 2> err || code=$?
  if [ "$code" != "$expected_code" ]; then
    echo "$*: expected exit code $expected_code, but got $code: $(cat err)"
    exit 1
  fi
}

expect_exit 1
diff "$example/report.txt" out

expect_exit 1 --csv
diff "$example/report.csv" out

expect_exit 2 missing.csv
grep -q 'no such file or folder' err

expect_exit 2 --reprice
grep -q "customer.csv:10: can't reprice" err

grep -v '^49,Germany,0.0140' "$example/customer.csv" > customer.csv
expect_exit 1 --reprice --markup 10
diff "$example/repriced.csv" out

# A report that's lost mustn't look like one that was written.
if [ -w /dev/full ]; then
  ln -sf /dev/full out
  expect_exit 3
  grep -q 'the report is incomplete' err
  expect_exit 3 --reprice
  grep -q 'the sheet is incomplete' err
fi

#!/bin/sh
# Runs the built program, $PROGRAM, on the sheets in example/. It starts in an empty folder.
set -eu

example=$(dirname "$0")/../example
cp "$example"/*.csv .

# Takes the exit code to expect, the customer's sheet and any other arguments. It saves what's
# printed in out and err.
expect_exit() {
  expected_code=$1
  customer=$2
  shift 2
  code=0
  "$PROGRAM" "$customer" alpha.csv beta.csv --routes routes.csv --date 2027-01-08 "$@" \
    > out 2> err || code=$?
  if [ "$code" != "$expected_code" ]; then
    echo "$customer $*: expected exit code $expected_code, but got $code: $(cat err)"
    exit 1
  fi
}

expect_exit 1 customer.csv
diff "$example/report.txt" out

expect_exit 1 customer.csv --csv
diff "$example/report.csv" out

expect_exit 2 customer.csv missing.csv
grep -q 'no such file or folder' err

expect_exit 2 customer.csv --reprice
grep -q "customer.csv:10: can't reprice" err

grep -v '^49,Germany,0.0140' customer.csv | diff - settled.csv
expect_exit 1 settled.csv --reprice --markup 10
diff "$example/repriced.csv" out
grep -q 'repriced from 2027-01-15: 3 new rows, 2 problems left' err

expect_exit 2 settled.csv --reprice --markup 10 --decimals 2
grep -q "settled.csv:2: can't reprice, since this rate has more decimals" err

# A report that's lost mustn't look like one that was written.
if [ -w /dev/full ]; then
  ln -sf /dev/full out
  expect_exit 3 settled.csv
  grep -q 'the report is incomplete' err
  expect_exit 3 settled.csv --reprice
  grep -q 'the sheet is incomplete' err
fi

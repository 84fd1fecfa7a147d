# ratecheck
A wholesale carrier prices calls by the first digits of the number, and each of its suppliers
divides those digits differently. So a rate sheet that looks sound can lose money on a few numbers,
or on a later date.

ratecheck is a command that checks the sheet that you propose to send a customer against your
suppliers' sheets and your routes. It finds ranges of numbers that are sold below cost or without a
route, prices that rise with too little notice, and rows that conflict, and it says when each
problem begins. It can also [reprice the sheet](#repricing), so that it covers its costs.

## Checking a sheet
These commands, run from the top of the project, build the program and check the example sheets:

    stet build -o tmp/ratecheck
    cd example
    ../tmp/ratecheck customer.csv alpha.csv beta.csv --routes routes.csv --date 2027-01-08

That prints [example/report.txt](example/report.txt), in which one of the findings is:

    Below cost from 2027-02-01: 4470
      A 60 s call to 4470... on 2027-02-01 loses 0.3200 with alpha.
      earns 0.0300: 60 s at 0.0300/min 60/60 for 447 UK mobile (customer.csv:6)
      costs 0.3500: 60 s at 0.3500/min 60/60 for 4470 UK personal numbers (alpha.csv:7)
      This is an expensive pocket beneath 447.

Any number that starts with the digits before `...` shows the problem. Amounts are exact, and one
that ends in `...` repeats its last digit forever. The exit code is 0 for no problems, 1 for some,
2 for input that can't be used, and 3 if the report couldn't be written.

| Option | What it does |
|-|-|
| `--date 2027-01-08` | This is the day of the check, on which the sheet is sent. It's today in UTC unless you give it. Problems that are over by then are left out. |
| `--lengths 30,60-180` | These are the sample calls to price, in seconds. The first that shows a problem is its example. The default, `60,1-3600`, is every length up to an hour. |
| `--notice-days 7` | This is how many days of notice a rise needs. The default is 7. |
| `--cuts-need-notice` | Cuts need that notice too. Without this option they need none. |
| `--csv` | This prints a row for each finding in place of the report, as in [example/report.csv](example/report.csv). |
| `--reprice` | This prints the customer's sheet, corrected, in place of the report. It can't be used with `--csv`. |
| `--markup 2.5` | With `--reprice`, this is the percentage that each call has to earn over its cost. It runs from 0, the default, to 1000, with up to two decimals. |
| `--decimals 3` | With `--reprice`, this is how many decimals every rate on the new sheet has, from 2 to 8. |

In the CSV, `charge` is what the call earns, or its new price, and `compared_with` is its cost, or
its old price. Both are cut off after 13 places. `charge` is for the call on `date`. That's the
finding's first day that isn't past, or for short notice the day of the change, even if that's past.

## The sheets
Each sheet is a CSV file with a header row, and all prices are in one currency. The first file is
the customer's sheet, and has to hold the rows that are in force as well as the proposed ones. Each
other file is a supplier's, so alpha.csv is the supplier alpha.

| Column | In | What it holds |
|-|-|-|
| `prefix` | all | Digits, with or without a `+`, or `*` for every number. |
| `effective` | all | The row's first day, as 2027-02-01. It holds until the prefix's next row. |
| `rate` | rate sheets | The price of a minute, with up to 8 decimals. |
| `increment` | rate sheets | `30/6` bills 30 seconds at least, and then steps of 6. `60` is `60/60`. |
| `announced` | rate sheets, optional | The day that notice of the row was given. |
| `suppliers` | routes | The suppliers that a call may take, in order, as `alpha > beta`. |
| `destination`, `note` | all, optional | A name to show in the report, and anything else. |

On every sheet, the longest matching prefix that's in force on the date decides. In place of a rate
or suppliers, `blocked` offers those numbers nothing, and `removed` hands them back to a shorter
prefix. [NOTES.md](NOTES.md) has the finer rules.

A sheet with no rows is refused, so a supplier that offers nothing has to say so, as by blocking
`*`.

## Warnings
A warning says what the check had to pass over, so read any that you get, even if the report says
"No problems." They go to standard error, and don't change the exit code. There are five kinds,
which come in this order. In the first two, a row is *undated* if it has no `announced` date, and a
date is *within the notice period* if it's fewer than `--notice-days` days before or after the day
of the check.

**A prefix has no earlier price.** A sheet that leaves out the rows in force can make a rise look
like a first price. So this warning counts each prefix that an undated row first puts on sale within
the notice period, or whose first price would be short notice if it were a rise:

    ratecheck: notice wasn't checked for 1 prefix with no earlier price in alpha.csv. Add the rows that are in force, if there are any.

**A rise is undated.** An undated row can't show that it had its notice. It's counted if it raises a
price within the notice period, and that isn't reported as short notice:

    ratecheck: alpha.csv has 2 undated rows whose notice couldn't be checked, starting at line 5. Fill in the announced column.

**A conflict has been settled.** A conflict isn't reported once a later row has replaced its rows,
but a rise may still be measured from one of them:

    ratecheck: left out 1 conflict that later rows have settled. An old price may come from one, and --date 2026-01-01 shows them all.

**A supplier matches nothing.** Prefixes are read as they're written, so `0044` isn't `44`. A
supplier gets this warning if it's on the route of numbers that you sell, on days from the check on,
but has neither a price nor a block for any such number on such a day:

    ratecheck: beta.csv has no row for any number that you sell and route to it. Check how its prefixes are written.

**A cell has several lines.** Stray quotes, such as ditto marks, make one cell of all that lies
between them, and a row that's hidden there isn't checked. Real notes can run over lines too, so any
sheet that isn't refused, routes included, gets a count of its cells that hold an LF or a CR:

    ratecheck: alpha.csv has 1 cell of several lines, starting at line 2. Check that no row is hidden between quotes.

## Repricing
A sheet can't be repriced while the check reports a conflict, since the program can't tell which row
you meant. The example's customer.csv has two prices for 49 on one day, so
[example/settled.csv](example/settled.csv) is a copy that keeps only the dearer one. Run this in the
example folder to reprice that copy with a markup of 10%:

    ../tmp/ratecheck settled.csv alpha.csv beta.csv --routes routes.csv --date 2027-01-08 --reprice --markup 10

It prints [example/repriced.csv](example/repriced.csv). Any warnings about the given sheets go to
standard error, and then this summary does:

    ratecheck: repriced from 2027-01-15: 3 new rows, 2 problems left.

The start is the day of the check plus `--notice-days`, and no price changes before it. From then
on:
- What you don't sell stays unsold, and what you sell with no route comes off sale.
- A price stays if every sample call earns its cost plus the markup, with every supplier on the
  route that carries it, fallbacks included.
- Any other price takes the longer increment of the suppliers with which it fell short, and then a
  higher rate if it still needs one.

New rows have the note `repriced`. The sheet's `announced` dates take it to be sent on the day of
the check. [NOTES.md](NOTES.md) says just which rows are added, and how they're written.

A higher rate is the lowest of four decimals that earns enough. With `--decimals N` it's the lowest
of N decimals, and every rate on the sheet is written with exactly that many, so 0.02 is `0.020`
with `--decimals 3`. The suppliers' rates are still read in full. Your own rates are never rounded,
since that would change your prices. If the new sheet would keep one that needs more than N
decimals, even in a row that's history, the repricing is refused and names each such row. Adding
`--decimals 2` to the command above gives several lines, of which the first is:

    ratecheck: settled.csv:2: can't reprice, since this rate has more decimals than --decimals allows

The problems left are those that a check of the new sheet would report, with the same day, lengths
and notice, so run that check to see them. They can only be of three kinds:
- A loss or a missing route before the start, which is over by then.
- Short notice of one of your own changes that takes effect before the start.
- Short notice on a supplier's sheet, whatever its date.

The exit code is 1 if any are left, and otherwise 0. It's 2, and no sheet is printed, if the input
can't be used, the check reports a conflict on any sheet, a rate or the start wouldn't fit on a
sheet, or a rate needs more decimals than `--decimals` allows. It's 3 if the sheet couldn't be
written.

## Limits
These can surprise you when you check a sheet:
- A comma in `--lengths` always separates two entries, so `--lengths 1-3,600` means 1 to 3 and 600.
  For every call up to an hour, write `1-3600`.
- A supplier's short notice has a blank `supplier` in the CSV. Only `rows` shows whose it is.
- Leaving out a row in force can make a rise look like a cut from a shorter prefix's price. If a
  sheet has `*` at 9 and a new row for 44 at 0.5, but not 44's old row, there's no finding and no
  warning.
- An undated rise that's backdated by the whole notice period or more is taken as history.
- One match is enough to silence the warning that a supplier matches nothing, so a sheet in which
  only some prefixes are wrong doesn't get it.
- A file that's cut off but still well formed is read as it stands, even if a last rate of `0.5` has
  become `0.`.

These can surprise you when you reprice one:
- If a supplier's file has lost rows, the numbers that nobody else carries come off sale. The
  summary only counts the new rows, so look at those that are `blocked` or `removed`.
- A repriced sheet damages destinations and notes that aren't UTF-8, with no warning. `Côte` in
  Latin-1 gets U+FFFD for its `ô`.
- It doesn't guard against formulas either, so a name such as `=1+1` goes out as it came.
- `--decimals 3` can refuse a sheet that a plain `--reprice` printed, since that raises rates to
  four decimals. You have to change such rates by hand.

## Speed and memory
These times depend on the machine.
- Checking five sheets of 160,000 rows takes 4 to 11 seconds and 270 MB. Undated rows within the
  notice period add about a fifth to the time, or two thirds if the period takes in every row.
- Repricing those sheets takes up to half as long again, and 400 MB with 310,000 new rows.
- Findings are held in memory, and a million of them take about 1.5 GB.
- Each change to a short prefix is tried on every longer one beneath it, so 100 changes to come
  above 160,000 prefixes take 7 to 15 seconds to check, and three or four times as long to reprice.
  If each of those changes is a loss, the check can grow to 45 seconds, or to 1.3 GB.
- Past changes are slow too, if many losses last through them. With 160,000 losses beneath a route
  that has changed daily for two years, the check takes 70 to 100 seconds.
- Rows that repeat a prefix and a date are one change, so 160,000 of them take a second or two.
  Spread over 600 dates they take about 17 seconds, or a minute if half of those are still to come.

## What's proved, and what's tested
The compiler proves these rules for any sheets once they've been read, any day of the check and any
sample calls:
- A call is billed for the shortest length that its increment allows and that covers it. Its charge
  is exactly that length times the rate, and can't overflow.
- Looking up a number on a date gives the latest row of the longest matching prefix that's in force.
- Every loss and missing route that's found is real, for each number in its range on each of its
  days. The rows that it names are the ones that apply, and a supplier is called a fallback just
  when an earlier one on the route carries the number.
- Each number that starts with a finding's example is in its range, and the example's date is one of
  its days. On that date, each number in the range has the price that a loss is said to earn, or
  that a short notice is said to change to.
- For every number and every date from the day of the check on, each supplier on the route with
  which a sample call loses is found, and so is a number that's sold with nobody to carry it.
- Every short notice that's found is a real rise for each number in its range, announced too late.
  None is missed on the day that it's announced or while its notice is still unserved, whatever rows
  bring it about, on the customer's sheet or a supplier's. A row with no `announced` date gives no
  finding of its own, unless it's a customer's and isn't yet past.
- The warning of undated rows counts just those that raise a number's price on their own first day,
  within the notice period. It leaves out a rise that's found as short notice.
- Each number that an undated row first puts on sale within those days has a prefix that's counted
  for the warning of no earlier price, and that goes on sale with it. A prefix with a row of its own
  on that day is counted itself.
- Every conflict that's found is real, and has all the rows for its prefix and day. None is missed,
  but one that a later row has already replaced is counted for a warning instead.
- The suppliers that are found to match nothing are just those that are on the route of a number
  that's sold, from the day of the check on, and have no price or block for any such number then.

With `--cuts-need-notice`, what's said of rises goes for cuts too.

All but the first two are claims on `check` and `settled_conflicts` in
[src/findings.stet](src/findings.stet), in the terms of [src/rules.stet](src/rules.stet), and on
`unchecked_lines`, `unchecked_prefixes` and `suppliers` in [src/warnings/](src/warnings). The proofs
have these limits:
- They begin with the rows that were read, and end before anything is printed. A row that's missing
  from a file, or misread, is beyond them.
- "Every number" is one that's dialed in full, so that no sheet has a longer prefix that starts with
  it.
- They're about a check that finishes, and don't rule out a crash or running out of memory.

Within those same limits, these rules are proved of a repricing that isn't refused. N is what
`--decimals` gives, or 4.
- No sheet has a conflict, unless a later row has settled it.
- The start is the day of the check plus the notice, and every price before it is as it was.
- From the start on, a number is on sale on just the days when your sheet sells it and a supplier on
  its route carries it.
- On those days, every sample call earns its cost plus the markup, with each such supplier. A price
  that already did is unchanged.
- A rate that's changed is the lowest of N decimals that earns enough with its increment.
- No change of price from the start on has short notice, if the sheet is sent on the day of the
  check.
- With `--decimals`, no rate on the new sheet needs more than N decimals.

Two more rules are proved of working out one price and of writing one rate. That every row of the
printed sheet follows them is only tested:
- A price that falls short takes the longest first period and the longest step, among its own and
  those of the suppliers with which it fell short. It keeps its rate if that's then enough.
- With `--decimals`, a rate is written with exactly N decimals, and isn't rounded.

These claims are on `corrected` in [src/reprice.stet](src/reprice.stet), `covering_tariff` in
[src/markup.stet](src/markup.stet) and `fixed_rate_text` in [src/tariff.stet](src/tariff.stet).

Two things are checked each time that the program runs:
- Each sheet has a row. It's proved that no report or sheet is printed unless they all do.
- Each supplier on a route has a sheet. Reading the routes refuses one that doesn't, and the
  check would stop if it met one.

The rest is only tested:
- The report and the CSV are tested on generated sheets. A plain checker prices each printed number
  afresh, and has to give that very row and paragraph.
- That checker also tests that a finding begins on its problem's first day and isn't split or
  repeated, the day that a short notice ends, and that the call shown is the first sample that would
  do. The order of findings and the joining of prefixes into ranges have their own tests.
- It also tests that each rate sheet gets its warning of undated rows, with the right count and
  first line, what else the warning of no earlier price counts, and that each unmatched supplier's
  warning is printed.
- Tests put quotes and line breaks in every part of a sheet. A row that's hidden between quotes has
  to get a refusal or a warning, and the warning has to have the right count and line.
- A repricing of generated sheets has to match a plain repricer's, with and without `--decimals`.
  That tests which rows it adds and keeps, their dates, destinations and notes, and how they're
  printed. A check of the new sheet has to find as many problems as were said to be left, of just
  the kinds above. Tests also cover that a repricing isn't refused without a reason, and which rows
  a refusal names.
- Other tests cover reading the files and options, refusing bad rows, writing amounts, the counts,
  wording and order of the warnings, and the exit codes.
- Scripts run the built program on the examples above and on decks of 160,000 rows.

## Finding your way in the code
[src/main.stet](src/main.stet) reads the files and prints. The check is in
[src/findings.stet](src/findings.stet), the warnings are in [src/warnings.stet](src/warnings.stet),
and repricing is in [src/reprice.stet](src/reprice.stet). A comment such as "Rule 8" refers to
[NOTES.md](NOTES.md).

Each module's tests are beside it, and those in src/command/ run the whole command. The plain
checker and repricer that they compare it with are src/model.tests and src/repricer.tests. The
scripts in test/ run the built program. A change has to pass these two commands:

    stet prove --thorough
    stet test --thorough --scripts

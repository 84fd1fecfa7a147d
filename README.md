# ratecheck
Checks a wholesale carrier's proposed rate sheet against its suppliers' sheets and its routes. It
finds number ranges that are sold below cost, sold without a route or repriced with too little
notice, and rows that conflict, and says when each problem begins.

    stet build -o tmp/ratecheck
    cd example
    ../tmp/ratecheck customer.csv alpha.csv beta.csv --routes routes.csv --date 2027-01-08

That prints [example/report.txt](example/report.txt), in which one of the findings is:

    Below cost from 2027-02-01: 4470
      A 60 s call to 4470... on 2027-02-01 loses 0.3200 with alpha.
      earns 0.0300: 60 s at 0.0300/min 60/60 for 447 UK mobile (customer.csv:6)
      costs 0.3500: 60 s at 0.3500/min 60/60 for 4470 UK personal numbers (alpha.csv:7)
      This is an expensive pocket beneath 447.

Any number that starts with the digits before `...` shows the problem. Amounts are exact, and one
that ends in `...` repeats its last digit forever. The exit code is 0 for no problems, 1 for some,
2 for input that can't be used, and 3 if the report couldn't be written.

| Option | What it sets |
|-|-|
| `--date 2027-01-08` | The day of the check, on which the sheet is sent. It's today in UTC if not given. Problems that are over by then are left out. |
| `--lengths 30,60-180` | The calls to price, in seconds. The first that shows a problem is its example. The default, `60,1-3600`, is every length up to an hour. |
| `--notice-days 7` | The notice that a rise needs. |
| `--cuts-need-notice` | Cuts need that notice too. |
| `--csv` | Prints a row for each finding, as in [example/report.csv](example/report.csv). `charge` is what the call earns, or its new price, and `compared_with` is its cost, or its old price. Both are cut off after 13 places. |

## The sheets
Each is a CSV file with a header row, and all prices are in one currency. The first file is the
customer's sheet, and has to hold the rows that are in force as well as the proposed ones. Each
other file is a supplier's, so alpha.csv is the supplier alpha.

| Column | In | What it holds |
|-|-|-|
| `prefix` | all | Digits, with or without a `+`, or `*` for every number. |
| `effective` | all | The row's first day, as 2027-02-01. It holds until the prefix's next row. |
| `rate` | rate sheets | The price of a minute, with up to 8 decimals. |
| `increment` | rate sheets | `30/6` bills 30 seconds at least, and then steps of 6. `60` is `60/60`. |
| `announced` | rate sheets, optional | The day that notice of the row was given. |
| `suppliers` | routes | The suppliers that a call may take, in order, as `alpha > beta`. |
| `destination`, `note` | all, optional | A name to show in the report, and anything else. |

On every sheet, the longest matching prefix that's in force on the date decides. In place of a rate
or suppliers, `blocked` offers those numbers nothing, and `removed` hands them back to a shorter
prefix. [NOTES.md](NOTES.md) has the finer rules, and the questions that the spec left open.

## What's proved, and what's tested
Proved, for every input:
- A call is billed for the shortest length that its increment allows and that covers it. Its charge
  is exactly that length times the rate, and can't overflow.
- Looking up a number on a date gives the latest row of the longest matching prefix that's in force.
- For any one number and date, each loss that's found is a sample call that costs more than it earns
  with a supplier on the route, and every supplier with which a sample call loses is found.
- For any one number and date on which it's sold, it's found to have no route just when no supplier
  on its route offers it.

Only tested:
- Choosing the prefixes and dates to ask about, gathering the answers into ranges with their dates
  and examples, and finding rises with short notice. These are compared with a plain checker on
  generated sheets.
- Reading the files, conflicts, notice of cuts, and writing the report and its amounts.
- Size: five sheets of 160,000 rows take about 4 seconds and 270 MB. Findings are held in memory,
  and a million of them take about 1.5 GB.

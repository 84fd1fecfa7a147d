# Reviews

## 2027-01-08, a second look after `--decimals`
Two bugs found. Neither gives a wrong price or hides a loss.

Tried, with the built program, where the review below didn't look:
- Each warning against NOTES.md, on dated and undated rows around the day of the check.
- 2,000 random sets of sheets, each written twice with shuffled rows and columns, and with odd text
  in its names and notes. The findings, the rows that they name and the repriced sheets agreed. Each
  repriced sheet was checked and repriced again 1, 3, 7 and 13 days later, and stayed right.
- Other spellings of rates and options, mixed line endings, control characters, and closed outputs.
- Many rows for one prefix, a long history of routes, 1,000 listed call lengths, 15-digit prefixes,
  prefixes nested 1,000 deep, a route for every prefix, and a deck whose rows are all bad.

### Bugs
The day of the check is 2027-01-08. Rate sheets have the header `prefix,rate,increment,effective`.

1. **A sheet with no earlier prices gets no warning if its rows are undated.**

       customer.csv   44,0.02,60,2026-01-01
       alpha.csv      44,0.015,60,2027-01-09
       beta.csv       44,0.01,60,2026-01-01
       routes.csv     44,alpha > beta,2026-01-01

   - Right answer: "notice wasn't checked for 1 prefix with no earlier price in alpha.csv" on
     standard error. NOTES.md promises that warning "if prefixes go on sale within the notice period
     and their sheet has no earlier price for them", "for the customer and for each supplier". It
     makes no exception for undated rows. A supplier's notice often has just the new rates and no
     `announced` column, and this one could be a rise at a day's notice.
   - What it did: "No problems.", exit code 0, and nothing on standard error. `--reprice` gives no
     warning either. Yet alpha.csv gets a warning if the row is announced on 2027-01-08, or if last
     year's row of 0.01 is added. Only the sheet that says the least passes in silence.
   - The same goes for a backdated customer's sheet. With both suppliers as beta.csv above, and
     `44,0.09,60,2027-01-07` as the customer's only row, there's no warning. From 2027-01-08 there is.
2. **A deck that repeats one prefix takes four minutes to report one conflict.** You sell 160,000
   seven-digit prefixes beneath 1, at `0.02,6/6,2020-01-01`, and route `*` to alpha. alpha's deck gave
   the country code and the area code in two columns, and the wrong one was headed `prefix`. So it has
   160,000 rows such as `1,0.004321,6/6,2026-01-01`, with assorted rates and one date.
   - Right answer: that conflict, in seconds. README.md gives 4 to 11 s for five sheets of this size,
     and no price here ever changes. With the right prefixes the check takes 1.4 s.
   - What it did: it printed the conflict after 229 s. With 4,000 and 16,000 such rows it took 5 and
     23 s. `--reprice` names the same conflict in 0.2 s.

### For the owner to decide
The seven gaps in the review below are still open. These are new, worst first.

1. **`--lengths 1-3,600` tries four calls, and the report reads as if it tried an hour's.** It means
   1 to 3, and 600. You sell 44 at 0.02 with 60/1, and buy it at 0.015 with 60/60. The answer is "with
   calls of 1-3,600 s" and "No problems.", though a 61 s call loses. The report writes its own counts
   with such commas. Should it put a space after each comma in the list?
2. **Past changes are slow too, if a loss lasts through them.** The last review's gap 7 needs many
   changes to come, but history will do. You sell 160,000 prefixes beneath 1 at 0.005, and alpha has
   charged 0.01 for each since 2020. The route for 1 has changed daily for two years, always with
   alpha first. The check takes 103 s, against 2 s without that history, or 3 s without the losses.
3. **Ditto marks can hide a whole row, if a lone CR ends the line between them.** Take the last
   review's gap 1, with `UK,` and the destination column left out, and a CR in place of the LF after
   the first quote. No row is a cell short, and the answer is "No problems." It takes a file with
   mixed line endings, since a lone CR outside quotes is refused.
4. **In the CSV, a supplier's short notice has a blank `supplier`.** With alpha's 44 rising on
   2027-01-09, announced on 2027-01-07, only `rows` shows whose it is. A filter on alpha misses it.

## 2027-01-08, after `--decimals`
No bug found.

Tried, with the built program:
- 8,000 random sets of sheets, against a checker and repricer written for this review. They mixed
  every `--decimals` with markups, notice periods, odd increments, blocks and removals. Every loss,
  missing route, short notice, new price and count agreed, and repricing twice changed nothing.
- Odd and extreme rates, dates, increments and options. A byte-order mark, UTF-16, Latin-1, each line
  ending, ditto marks, a sheet pasted twice, a link, a full disk, and a repriced sheet piped back in.
- The full-size deck (9 s to check, 13 s to reprice), a million prefixes, 50 suppliers, 160,000
  conflicts, every call length, and long histories.

### For the owner to decide
These follow README.md or NOTES.md, or need unlikely input, but could hurt. Worst first. The day of
the check is 2027-01-08, and unless it says otherwise, you sell 44 at 0.02 and route it to alpha.

1. **Ditto marks can still hide a row, if that row is also a cell short.** With this as alpha.csv,
   the answer is "No problems.", though 447 loses 0.48 a minute, and `--reprice` adds no row. The
   second row is read as part of a note. Without the quotes it's refused, as rule 7 asks. Should a
   cell of several lines get a warning, or be refused sooner?

       prefix,rate,increment,effective,destination,note
       44,0.01,60,2026-01-01,UK,"
       447,0.5,60,2026-01-01,"

2. **`--decimals 3` refuses a sheet that plain `--reprice` printed.** A cost of 0.00121 raises 0.001
   to 0.0013, and `--decimals 3` then refuses that row. It also refuses 0.0125 in a row that was
   replaced a year ago, and 0.0095 in force, though the repricing would raise it to 0.010. So a sheet
   in four decimals, as in the ticket, still has to be gone through by hand, and its old prices
   changed. This is the open question in NOTES.md.
3. **A supplier's file that's cut short is believed.** If its last cell is a rate of 0.5 for 447,
   cut to `0.`, the answer is "No problems." If it lacks its row for 53, which you sell from next
   month, `--reprice` blocks 53 and exits with 0. Standard error just says "1 new row". Should it say
   how many ranges came off sale?
4. **A fallback whose prefixes match nothing is passed over in silence.** With `alpha > beta`, and
   beta charging 0.5 for `0044`, the answer is "No problems." Should a supplier that carries none of
   its route's numbers get a warning?
5. **Some rises pass with no finding and no warning.** One is an undated rise to 0.05 that's
   backdated to 2027-01-01. Another is 44 at 0.5 from tomorrow, on a sheet that leaves out 44's row in
   force but has `*` at 9, so that it looks like a cut.
6. **Repricing damages names that aren't UTF-8, with no warning.** `Côte` in Latin-1 has U+FFFD for
   its `ô` on the sheet that's sent to the customer. A name such as `=1+1` goes out as a formula.
7. **Many changes above many prefixes are slow if each is a loss.** You sell 1 at 0.005, on the route
   `alpha > beta`. alpha has a row for 1 on each of N days to come, at 0.01 or more, and beta has
   160,000 cheap prefixes beneath it. For N of 50, 100 and 200, the check takes 18, 46 and 140 s,
   against 7, 15 and 24 s with no losses. If the 160,000 are alpha's own, 100 changes take 1.3 GB.
   README.md gave about 7 s for 100 changes. So many to come are unlikely, unless `--date` is long
   past.

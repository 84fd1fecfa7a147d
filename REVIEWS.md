# Reviews

## 2027-01-08, after `--decimals`
No bug found.

Tried, with the built program:
- 8,000 random sets of sheets, against a checker and repricer written for this review. They mixed
  every `--decimals` with markups, notice periods, odd increments, blocks and removals. Every loss,
  missing route, short notice, new price and count agreed, and repricing twice changed nothing.
- Odd and extreme rates, dates, increments and options. A byte-order mark, UTF-16, Latin-1, each line
  ending, ditto marks, a sheet pasted twice, a link, a full disk, and a repriced sheet piped back in.
- The full-size deck (9 s to check, 13 s to reprice), a million prefixes, 50 suppliers, 160,000
  conflicts, every call length, and long histories.

### For the owner to decide
These follow README.md or NOTES.md, or need unlikely input, but could hurt. Worst first. The day of
the check is 2027-01-08, and unless it says otherwise, you sell 44 at 0.02 and route it to alpha.

1. **Ditto marks can still hide a row, if that row is also a cell short.** With this as alpha.csv,
   the answer is "No problems.", though 447 loses 0.48 a minute, and `--reprice` adds no row. The
   second row is read as part of a note. Without the quotes it's refused, as rule 7 asks. Should a
   cell of several lines get a warning, or be refused sooner?

       prefix,rate,increment,effective,destination,note
       44,0.01,60,2026-01-01,UK,"
       447,0.5,60,2026-01-01,"

2. **`--decimals 3` refuses a sheet that plain `--reprice` printed.** A cost of 0.00121 raises 0.001
   to 0.0013, and `--decimals 3` then refuses that row. It also refuses 0.0125 in a row that was
   replaced a year ago, and 0.0095 in force, though the repricing would raise it to 0.010. So a sheet
   in four decimals, as in the ticket, still has to be gone through by hand, and its old prices
   changed. This is the open question in NOTES.md.
3. **A supplier's file that's cut short is believed.** If its last cell is a rate of 0.5 for 447,
   cut to `0.`, the answer is "No problems." If it lacks its row for 53, which you sell from next
   month, `--reprice` blocks 53 and exits with 0. Standard error just says "1 new row". Should it say
   how many ranges came off sale?
4. **A fallback whose prefixes match nothing is passed over in silence.** With `alpha > beta`, and
   beta charging 0.5 for `0044`, the answer is "No problems." Should a supplier that carries none of
   its route's numbers get a warning?
5. **Some rises pass with no finding and no warning.** One is an undated rise to 0.05 that's
   backdated to 2027-01-01. Another is 44 at 0.5 from tomorrow, on a sheet that leaves out 44's row in
   force but has `*` at 9, so that it looks like a cut.
6. **Repricing damages names that aren't UTF-8, with no warning.** `Côte` in Latin-1 has U+FFFD for
   its `ô` on the sheet that's sent to the customer. A name such as `=1+1` goes out as a formula.
7. **Many changes above many prefixes are slow if each is a loss.** You sell 1 at 0.005, on the route
   `alpha > beta`. alpha has a row for 1 on each of N days to come, at 0.01 or more, and beta has
   160,000 cheap prefixes beneath it. For N of 50, 100 and 200, the check takes 18, 46 and 140 s,
   against 7, 15 and 24 s with no losses. If the 160,000 are alpha's own, 100 changes take 1.3 GB.
   README.md gave about 7 s for 100 changes. So many to come are unlikely, unless `--date` is long
   past.

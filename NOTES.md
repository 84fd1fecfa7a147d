# Notes
These are the rules that must always hold, and the finer ones that SPEC.md and README.md don't give.
A date is *within the notice period* if it's fewer than `--notice-days` days before or after the day
of the check.

## Rules that must always hold
1. A number is priced by the longest matching prefix that's in force on the date, on every sheet.
2. A call is billed for its length rounded up to the billing increment. Its charge is never rounded,
   and is exact to a sixtieth of a millionth of a cent.
3. Every loss that I'm shown is real: that prefix, date and call length cost more than they earn.
4. No loss is missed, however deep its prefix or far off its date, if a sample call would show it.
5. I'm told of every number that I sell and that no supplier on its route will carry.
6. I'm told of every rise that comes with too little notice, even one that's hidden in a new
   prefix, a removed prefix or a new increment.
7. A row that can't be read, that contradicts another or that's hidden between quotes is never
   passed over in silence.
8. If an undated row takes effect within the notice period, each rise that it brings on that day is
   reported or counted in a warning, and I'm warned of each prefix that it first puts on sale.
9. A sheet with no rows never passes.
10. From its start on, a repriced sheet sells nothing without a route or for less than cost plus
    markup on a sample call, and no change of its prices has short notice.
11. On a repriced sheet, every price before the start is as it was. So is each later one that has a
    route and already earns enough. Nothing that I didn't sell goes on sale.
12. With `--decimals N`, every rate on a printed sheet has exactly N decimals.
13. A rate that repricing raises is the lowest of N decimals that earns enough. N is 4 without
    `--decimals`.
14. A routed supplier whose sheet matches nothing never passes in silence.
15. A CSV row's `charge` is what that call comes to on its `date`.

## Other rules
### Reading the sheets
- Cells may be separated by commas, semicolons, tabs or bars, and a file needs no final line break.
  Bytes that aren't UTF-8 are shown as U+FFFD in a destination.
- A bad row, an unknown column, or a route that names a supplier with no sheet stops the check. The
  refusal names every bad row of the first bad file, but stops at a quote that's out of place.
- Increments and call lengths run from 1 to 4,294,967,295 seconds. The increment of a blocked or
  removed row isn't read.
- A row whose cells are all blank is skipped. A sheet with no other rows beneath a sound header is
  refused at the header's line, even if it's the routes. A `blocked` or `removed` row is a row, and
  a bad one gets just its own message.
- If a row's cells with an LF take in as many separators as a row has, the sheet is refused, since
  stray quotes could be hiding a row. A lone CR doesn't add to the line numbers.

### Findings
- A call that earns exactly what it costs isn't a loss.
- A call can fall back on any supplier on its route, so a loss on a fallback is reported too. A
  supplier that has no price for the number is passed over, which is no problem if another has one.
- Numbers are taken to be longer than any prefix, so 44 has no numbers of its own if 440 to 449 are
  all listed.
- A finding is about particular rows. When one of them is replaced, the finding ends, and another
  begins if the problem remains. One that's under way shows the day on which it began.
- Rows conflict if they have one prefix and effective date, and differ in rate, increment, suppliers
  or date of announcement. The other checks use the last of them in the file.
- The report shows the first ten exceptions to a range, and the CSV has them all.

### Notice
- A rise is any change that makes a sample call to a number dearer than at its last price on the
  same sheet, even if the number was blocked in between. A first price and a withdrawal need no
  notice.
- Notice counts calendar days, from the latest announcement of the row that sets the new price and
  of the removal of any longer prefix, even a removal that removes nothing. Short notice is reported
  until the period has been served, and at least on the day that it's announced.
- A customer row with no `announced` date that takes effect on or after the day of the check is
  announced on that day. An earlier one, or a supplier's undated row, gives no finding of its own.

### Warnings
- In both of rule 8's warnings, a row gives a number its price if it sets that price or removes a
  longer prefix. Only the row's own date counts, and not a later change to its price, as when a
  cheaper, longer prefix is removed the next day with good notice.
- The warning of undated rows counts a row once, however many ranges it raises, if any of those
  rises isn't reported as short notice. With `--cuts-need-notice`, a cut counts too.
- The warning of no earlier price counts listed prefixes. One with no row of its own on its first
  day on sale counts only if an undated row puts it on sale, and not beside a shorter one that goes
  on sale with it. So 44, and a 441 whose first row comes later, count as one prefix.
- The warning of cells of several lines counts those in the header and in blank rows too, and a line
  break at either end of a cell.

### Repricing
- Each number and day is priced from the sheets that were given, so a price comes back down, and a
  number goes back on sale, when its cost or its route allows.
- New rows are worked out for all the sheets' prefixes, routes included, in text order with `*`
  first, and for each one's days from the start. A prefix with no numbers of its own is skipped.
- A row is added only where the sheet so far would treat the prefix's own numbers wrongly, and it
  replaces any given rows for that prefix and day. It's `removed` if that would do and the given
  sheet has no price or block in force for that very prefix. Otherwise it's the price, or `blocked`.
- A new row's destination is that of the given row that decides its numbers that day, if any.
- The day of the check is the `announced` date of each new row, of each given row that was announced
  later, and of each undated one that isn't yet past.
- Rows are sorted by prefix, then by effective date, and then in the order given. Prefixes have no
  `+`, and destinations and notes have no spaces around them. Without `--decimals`, rates have four
  decimals, or more where needed. Increments are written as `60/60`, and are blank for `blocked` and
  `removed`.
- If a row's cells of several lines hold so many commas that the check would refuse the new sheet,
  their line breaks become spaces. Only a sheet with another separator can have such a row.
- A refusal for conflicts names each one's first row, in the report's order. A conflict that's
  settled doesn't stop the repricing, and its rows are kept.
- A refusal for `--decimals` comes only if there's no other reason to refuse. It names each row of
  mine once, in the file's order, whether the new sheet would have its rate in that row or in a new
  one. Zeros at a rate's end don't count.
- A start after 9999-12-31 doesn't fit on a sheet. Nor does a raised rate above 92233720368.54775807
  cut off after rule 13's N decimals.
- A refusal comes without the warnings about the given sheets.

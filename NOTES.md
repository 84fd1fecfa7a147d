# Notes

## Open questions about the spec
- If an undated row first puts 44 on sale, and 441's own first row comes a day later, is that one
  prefix with no earlier price, or two? For now it's one, as it is for dated rows, since 441's row has
  44's price before it. The warning appears either way.

## Rules that must always hold
1. A number is priced by the longest matching prefix that's in force on the date, on every sheet.
2. A call is billed for its length rounded up to the billing increment, and its charge is exact.
3. Every loss that I'm shown is real: that prefix, date and call length cost more than they earn.
4. No loss is missed, however deep its prefix or far off its date, if a sample call would show it.
5. I'm told of every number that I sell and that no supplier on its route will carry.
6. I'm told of every rise that comes with too little notice, even one that's hidden in a new
   prefix, a removed prefix or a new increment.
7. A row that can't be read, or that contradicts another, is never passed over in silence.
8. Every rise by an undated row on its own date, fewer than the notice period's days from the day of
   the check, is either reported or counted in a warning.
9. A sheet with no rows never passes.
10. From its start on, a repriced sheet sells nothing without a route or for less than cost plus
    markup on a sample call, and no change of its prices has short notice.
11. On a repriced sheet, every price before the start is as it was. So is each later one that has a
    route and already earns enough. Nothing that I didn't sell goes on sale.
12. With `--decimals N`, every rate on a printed sheet has exactly N decimals.
13. A rate that repricing raises is the lowest of N decimals that earns enough. N is 4 without
    `--decimals`.
14. A routed supplier whose sheet matches nothing never passes in silence.
15. A row that's hidden between quotes never passes in silence.
16. I'm warned of every prefix that an undated row first puts on sale within the notice period.
17. A CSV row's `charge` is what that call comes to on its `date`.

## Other rules
- A call that earns exactly what it costs isn't a loss. Calls of no length aren't priced.
- Charges are never rounded. They're exact to a sixtieth of a millionth of a cent.
- A call can fall back on any supplier on its route, so a loss on a fallback is reported too.
- A supplier that has no price for a number is passed over, which is no problem if another on the
  route has one.
- Rule 14's warning goes by the numbers that are sold and routed to the supplier on the same day,
  from the check on. A `removed` row is no match, and a supplier with no such numbers gets no warning.
- Numbers are taken to be longer than any prefix, so 44 has no numbers of its own if 440 to 449 are
  all listed.
- A finding is about particular rows. When one of them is replaced, the finding ends, and another
  begins if the problem remains. One that's under way shows the day on which it began.
- A rise is any change that makes a sample call to a number dearer than at its last price, even if
  the number was blocked in between. A first price and a withdrawal need no notice.
- Rises need 7 days of notice and cuts none, unless the options say otherwise. The old price comes
  from the same sheet as the new one.
- Notice counts calendar days, from the latest announcement of the row that sets the new price and
  of the removal of any longer prefix. Short notice is reported until the period has been served,
  and at least on the day that it's announced.
- A `removed` row that removes nothing still restarts the notice.
- A customer row with no `announced` date that takes effect on or after the day of the check is
  announced on that day. An earlier one, or a supplier's undated row, gives no finding of its own.
- Rule 8's warning counts a row if a number's price rises on the row's own date, the row sets that
  price or removes a longer prefix, and that number's change isn't reported as short notice. A row
  counts once, however many ranges it reprices. With `--cuts-need-notice` a cut counts too, and with
  `--notice-days 0` no row does.
- An undated row counts only for a rise on its own date, and not for a later one to its price, as
  when a cheaper, longer prefix is removed the next day with good notice.
- The warning of no earlier price counts a listed prefix if an undated row sets its first price, or
  removes a longer prefix to give it one, fewer than the notice period's days from the day of the
  check. It also counts one whose own row gives it a first price that, as a rise, would be reported
  as short notice.
- A prefix with no row of its own on its first day on sale isn't counted beside a shorter one that
  goes on sale with it.
- Rows conflict if they have one prefix and effective date, and differ in rate, increment, suppliers
  or date of announcement. The other checks use the last of them in the file.
- Conflicts that later rows have replaced by the day of the check are counted in a warning on
  standard error, which gives a `--date` that shows them. It doesn't change the exit code.
- A bad row, an unknown column, or a route that names a supplier with no sheet stops the check.
  Increments and call lengths run from 1 to 4,294,967,295 seconds.
- A sheet with a sound header and only blank rows beneath it is refused at the header's line, even
  if it's the routes. A `blocked` or `removed` row is a row. A bad one gets just its own message.
- A file needs no final line break.
- A refusal names every bad row of the first bad file, but stops at a quote that's out of place.
- A row whose cells are all blank is skipped. The increment of a blocked or removed row isn't read.
- A quoted cell may run over several lines. If a row's cells with an LF take in as many separators
  as a row has, the sheet is refused, since stray quotes such as ditto marks could be hiding a row.
- The warning of cells of several lines counts those in the header and in blank rows too, and a line
  break at either end of a cell. A lone CR doesn't add to the line numbers.
- Cells may be separated by commas, semicolons, tabs or bars. Bytes that aren't UTF-8 are shown as
  U+FFFD in a destination.
- The report shows the first ten exceptions to a range, and the CSV has them all.

## Other rules of `--reprice`
- Each number and day is priced from the sheets that were given, so a price comes back down, and a
  number goes back on sale, when its cost or its route allows.
- A price that falls short takes the longest first period and the longest step among its own and
  those of the suppliers with which it fell short. Its rate stays if that's now enough with every
  supplier, and else becomes the lowest rate that is, as in rule 13.
- New rows are worked out for all the sheets' prefixes, routes included, in text order with `*`
  first, and for each one's days from the start. A prefix with no numbers of its own is skipped.
- A row is added only where the sheet so far would treat the prefix's own numbers wrongly, and it
  replaces any given rows for that prefix and day. It's `removed` if that would do and the given
  sheet has no price or block in force for that very prefix. Otherwise it's the price, or `blocked`.
- A new row's note is `repriced`. Its destination is that of the given row that decides its numbers
  that day, if any.
- The day of the check is the `announced` date of each new row, of each given row that was announced
  later, and of each undated one that isn't yet past.
- Rows are sorted by prefix, then by effective date, and then in the order given. Prefixes have no
  `+`. Without `--decimals`, rates have four decimals, or more where needed. Increments are written
  as `60/60`, and are blank for `blocked` and `removed`.
- With `--decimals N`, a rate of mine that needs more than N stops the repricing if the new sheet
  would have it, in its own row or a new one, even in history. It's never rounded. Each such row is
  named once, in the file's order, unless there's another reason to refuse. Zeros at a rate's end
  don't count.
- Destinations and notes are written as they were read: without spaces around them, with U+FFFD for
  bytes that aren't UTF-8, and with no mark before a cell that a spreadsheet would run as a formula.
- If a row's cells of several lines hold so many commas that the check would refuse the new sheet,
  their line breaks become spaces. Only a sheet with another separator can have such a row.
- A conflict that the check reports, on any sheet, stops the repricing, and each one's first row is
  named in the report's order. One that's settled doesn't, and its rows are kept.
- A start after 9999-12-31, or a rate above 92233720368.5477, doesn't fit on a sheet and is refused.
  With `--decimals N`, the highest rate is 92233720368.54775807 cut off after N decimals.
- A refusal comes without the warnings about the given sheets.

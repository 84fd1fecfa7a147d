# Notes

## Open questions about the spec
- **Should an undated row count for a rise that comes after its own date?** Say that a supplier's
  undated row gives 44 a first price tomorrow, and a cheaper 447 is removed the day after, with good
  notice. 447 then rises to that price. Here there's no warning, since a row counts only for a rise
  on its own effective date.

## Rules that must always hold
1. A number is priced by the longest matching prefix that's in force on the date, on every sheet.
2. A call is billed for its length rounded up to the billing increment, and its charge is exact.
3. Every loss that I'm shown is real: that prefix, date and call length cost more than they earn.
4. No loss is missed, however deep its prefix or far off its date, if a sample call would show it.
5. I'm told of every number that I sell and that no supplier on its route will carry.
6. I'm told of every rise that comes with too little notice, even one that's hidden in a new
   prefix, a removed prefix or a new increment.
7. A row that can't be read, or that contradicts another, is never passed over in silence.
8. Every rise by an undated row, fewer than the notice period's days from the day of the check, is
   either reported or counted in a warning.
9. A sheet with no rows never passes.

## Other rules
- A call that earns exactly what it costs isn't a loss. Calls of no length aren't priced.
- Charges are never rounded. They're exact to a sixtieth of a millionth of a cent.
- A call can fall back on any supplier on its route, so a loss on a fallback is reported too.
- A supplier that has no price for a number is passed over, which is no problem if another on the
  route has one.
- Numbers are taken to be longer than any prefix, so 44 has no numbers of its own if 440 to 449 are
  all listed.
- A finding is about particular rows. When one of them is replaced, the finding ends, and another
  begins if the problem remains. One that's under way shows the day on which it began.
- A rise is any change that makes a sample call to a number dearer than at its last price, even if
  the number was blocked in between. A first price and a withdrawal need no notice.
- Rises need 7 days of notice and cuts none, unless the options say otherwise. The old price comes
  from the same sheet as the new one.
- Notice counts calendar days, from the latest announcement of the row that sets the new price and
  of the removal of any longer prefix. Short notice is reported until the period has been served,
  and at least on the day that it's announced.
- A `removed` row that removes nothing still restarts the notice.
- A customer row with no `announced` date that takes effect on or after the day of the check is
  announced on that day. An earlier one, or a supplier's undated row, gives no finding of its own.
- Rule 8's warning counts a row if a number's price rises on the row's own date, the row sets that
  price or removes a longer prefix, and that number's change isn't reported as short notice. A row
  counts once, however many ranges it reprices. With `--cuts-need-notice` a cut counts too, and with
  `--notice-days 0` no row does.
- If prefixes go on sale within the notice period and their sheet has no earlier price for them, a
  warning on standard error counts them, for the customer and for each supplier. It doesn't change
  the exit code.
- Rows conflict if they have one prefix and effective date, and differ in rate, increment, suppliers
  or date of announcement. The other checks use the last of them in the file.
- Conflicts that later rows have replaced by the day of the check are counted in a warning on
  standard error, which gives a `--date` that shows them. It doesn't change the exit code.
- A bad row, an unknown column, or a route that names a supplier with no sheet stops the check.
  Increments and call lengths run from 1 to 4,294,967,295 seconds.
- A sheet with a sound header and only blank rows beneath it is refused at the header's line, even
  if it's the routes. A `blocked` or `removed` row is a row. A bad one gets just its own message.
- A file needs no final line break.
- A refusal names every bad row of the first bad file, but stops at a quote that's out of place.
- A row whose cells are all blank is skipped. The increment of a blocked or removed row isn't read.
- A quoted cell may run over several lines, unless that takes in as many separators as a row has.
  Then the sheet is refused, since stray quotes such as ditto marks could be hiding a row.
- Cells may be separated by commas, semicolons, tabs or bars. Bytes that aren't UTF-8 are shown as
  U+FFFD in a destination.
- The report shows the first ten exceptions to a range, and the CSV has them all.

# Notes

## Open questions about the spec
- **Which repricing needs notice, and how much?** The spec gives no period and no direction. Rises
  need 7 days, which `--notice-days` changes. Cuts need none, unless `--cuts-need-notice` is given.
- **Where does the old price come from?** The spec has one customer sheet, so it has to hold the
  rows that are in force as well as the proposed ones. A row with no `announced` date that took
  effect before the day of the check is taken as history, so a backdated rise needs that date.
- **What is a configured route?** Here it's a sheet of prefixes, each with its suppliers in order.
  A call can fall back on any of them, so a loss on a fallback is reported too.
- **Which fraction of a cent?** A sixtieth of a millionth, so that no charge is ever rounded. A
  billing system that rounds each call to four or five places can differ by that rounding.

## Rules that must always hold
1. A number is priced by the longest matching prefix that's in force on the date, on every sheet.
2. A call is billed for its length rounded up to the billing increment, and its charge is exact.
3. Every loss that I'm shown is real: that prefix, date and call length cost more than they earn.
4. No loss is missed, however deep its prefix or far off its date, if a sample call would show it.
5. I'm told of every number that I sell and that no supplier on its route will carry.
6. I'm told of every rise that comes with too little notice, even one that's hidden in a new
   prefix, a removed prefix or a new increment.
7. A row that can't be read, or that contradicts another, is never passed over in silence.

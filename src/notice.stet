// Finds the changes of price that come too soon after they were announced. It compares what a
// number is charged, and not rows, so a rise can't hide in a new prefix or a new increment.
import time { Date }
import ./carrier { Price, price }
import ./samples { Samples }
import ./sheet { Prefix, Row, Sheet }
import ./tariff { Seconds, Tariff }

pub type Days = Int where 0 <= it

// If `sent` is given, a row that takes effect on or after it, with no date of its own, is announced
// then. Any other row with no date is taken to have had its notice.
pub data NoticeRule { days: Days, covers_cuts: Bool, sent: Date? = none }

// The charge for a call of `length` changes on `effective`.
pub data Repricing {
  before: Price,
  after: Price,
  announced: Date,
  effective: Date,
  length: Seconds,
}

pub fn NoticeRule.early_repricings(
  self,
  rates: Sheet<Tariff>,
  number: Prefix,
  samples: Samples,
) -> List<Repricing> {
  // The last price outlives a gap, or blocking a prefix for a day would hide a rise.
  var found = List<Repricing>(), last_price: Price? = none
  for effective in rates.change_dates(number) {
    after = price(rates, number, effective) else continue
    if last_price is some(before)
        and @late_announcement(rates, number, effective, after) is some(announced)
        and @repriced_call(before.tariff, after.tariff, samples) is some(length) {
      found.push(Repricing { before, after, announced, effective, length })
    }

    last_price = after
  }

  found
}

// Counts the prefixes that go on sale too soon for a change of price, with no earlier price to
// compare. They're either new destinations or a sign that the sheet leaves out the rows in force.
pub fn NoticeRule.count_early_starts(self, rates: Sheet<Tariff>, today: Date) -> Int {
  rates.prefixes().count(prefix => {
    for effective in rates.change_dates(prefix) {
      first = price(rates, prefix, effective) else continue
      if first.row.prefix != prefix { return false }
      announced = @late_announcement(rates, prefix, effective, first) else return false
      return time.days_between(announced, today) < @days
    }

    false
  })
}

// The first day on which a change may take effect, or none if that's past the calendar's end.
pub fn NoticeRule.served_on(self, announced: Date) -> Date? { announced.plus_days(@days) }

// Returns when a number's price was announced, if that was too late for `effective`. A price is
// only known once its row is, and the removal of each longer prefix too.
fn NoticeRule.late_announcement(
  self,
  rates: Sheet<Tariff>,
  number: Prefix,
  effective: Date,
  after: Price,
) -> Date? {
  var dates = List<Date>()
  for size in after.row.prefix.size..=number.size {
    row = rates.latest(number[..size], effective) else continue
    if @announcement(row) is some(date) { dates.push(date) }
  }

  announced = try dates.max()
  if time.days_between(announced, effective) < @days { announced } else { none }
}

fn NoticeRule.announcement(self, row: Row<Tariff>) -> Date? {
  row.announced else if @sent is some(sent) and row.effective >= sent { sent } else { none }
}

fn NoticeRule.repriced_call(self, before: Tariff, after: Tariff, samples: Samples) -> Seconds? {
  samples.dearer_call(after, than: before)
    else if @covers_cuts { samples.dearer_call(before, than: after) } else { none }
}

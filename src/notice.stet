// Finds the changes of price that come too soon after they were announced. It compares what a
// number is charged, and not rows, so a rise can't hide in a new prefix or a new increment.
part proofs/notice

import time { Date }
import ./carrier { Price, price, tariff_on }
import ./samples { Samples }
import ./sheet { Prefix, Row, Sheet, is_rising }
import ./tariff { Seconds, Tariff }

pub type Days = Int where 0 <= it

// If `sent` is given, a row that takes effect on or after it, with no date of its own, is announced
// then. Any other row with no date is never late, and is left to `unchecked_lines`.
pub data NoticeRule { days: Days, covers_cuts: Bool, sent: Date? = none }

// The charge for a call of `length` changes on `effective`, too soon after it was announced.
pub data ShortNotice {
  before: Price,
  after: Price,
  announced: Date,
  effective: Date,
  length: Seconds,
}

// A change of price as the claims describe it. Rows don't come into it, apart from their dates of
// announcement.
pub spec data PriceChange { last_sold: Date, effective: Date, announced: Date, length: Seconds }

// Whether the number does have this change, it needs notice, and that came too late.
pub spec fn PriceChange.has_short_notice(
  self,
  rule: NoticeRule,
  rates: Sheet<Tariff>,
  number: Prefix,
  samples: Samples,
) -> Bool {
  opaque
  samples.has(@length)
    and rule.needs_notice(rates, number, @last_sold, @effective, @length)
    and rule.announces(rates, number, @effective, @announced)
    and time.epoch_day(@effective) < time.epoch_day(@announced) + rule.days
}

// A change that's only now being announced can still be put right, whatever the notice period.
pub spec fn PriceChange.is_open(self, rule: NoticeRule, today: Date) -> Bool {
  today <= @announced or time.epoch_day(today) < time.epoch_day(@announced) + rule.days
}

// Whether a call's charge rises from its last price on `effective`, or falls if that counts.
spec fn NoticeRule.needs_notice(
  self,
  rates: Sheet<Tariff>,
  number: Prefix,
  last_sold: Date,
  effective: Date,
  length: Seconds,
) -> Bool {
  tariff_on(rates, number, last_sold) is some(before)
    and tariff_on(rates, number, effective) is some(after)
    and keeps_its_price(rates, number, last_sold, effective)
    and (after.charge(length) > before.charge(length)
      or @covers_cuts and after.charge(length) < before.charge(length))
}

// Whether the number has no other price after `from` and before `until`. It may be off sale.
spec fn keeps_its_price(rates: Sheet<Tariff>, number: Prefix, from: Date, until: Date) -> Bool {
  from < until and every date: Date {
    if from < date < until {
      tariff_on(rates, number, date) is none
        or tariff_on(rates, number, date) == tariff_on(rates, number, from)
    }
  }
}

// Whether the number's price on `date` rests on a row that was announced on `announced`: the one
// that sets it, or the removal of a longer prefix.
spec fn NoticeRule.announces(
  self,
  rates: Sheet<Tariff>,
  number: Prefix,
  date: Date,
  announced: Date,
) -> Bool {
  rates.lookup(number, date) is some(deciding) and any size in deciding.prefix.size..=number.size {
    @is_announced(rates.latest(number[..size], date), announced)
  }
}

spec fn NoticeRule.is_announced(self, latest: Row<Tariff>?, on: Date) -> Bool {
  latest is some(row)
    and (row.announced == on or row.announced is none and @sent == on and row.effective >= on)
}

// Whether all that the short notice says is true of the number.
pub spec fn ShortNotice.is_real(
  self,
  rule: NoticeRule,
  rates: Sheet<Tariff>,
  number: Prefix,
  samples: Samples,
) -> Bool {
  opaque
  @after.applies(rates, number, @effective) and any last_sold: Date {
    @before.applies(rates, number, last_sold)
      and PriceChange {
        last_sold,
        effective: @effective,
        announced: @announced,
        length: @length,
      }.has_short_notice(rule, rates, number, samples)
  }
}

pub spec fn ShortNotice.reports(self, change: PriceChange) -> Bool {
  @effective == change.effective and @announced >= change.announced
}

// Whether any sample call to the number has a change on `effective` that needs notice.
spec fn NoticeRule.needs_notice_on(
  self,
  rates: Sheet<Tariff>,
  number: Prefix,
  effective: Date,
  samples: Samples,
) -> Bool {
  opaque
  any last_sold: Date {
    any length: Seconds {
      samples.has(length) and @needs_notice(rates, number, last_sold, effective, length)
    }
  }
}

// Whether, on its first day, the row sets the number's price or removes a longer prefix.
spec fn is_behind_price(row: Row<Tariff>, rates: Sheet<Tariff>, number: Prefix) -> Bool {
  opaque
  rates.lookup(number, row.effective) is some(deciding)
    and any size in deciding.prefix.size..=number.size {
      rates.latest(number[..size], row.effective) == row
    }
}

// Whether it's an undated row within the notice period of today, whose change to the number's price
// needs notice and isn't reported as short.
spec fn NoticeRule.is_unchecked(
  self,
  row: Row<Tariff>,
  rates: Sheet<Tariff>,
  number: Prefix,
  samples: Samples,
  today: Date,
) -> Bool {
  row.announced is none
    and -@days < time.epoch_day(row.effective) - time.epoch_day(today) < @days
    and @needs_notice_on(rates, number, row.effective, samples)
    and is_behind_price(row, rates, number)
    and not @is_short(rates, number, row.effective, samples, today)
}

pub spec fn NoticeRule.leaves_unchecked(
  self,
  line: Size,
  rates: Sheet<Tariff>,
  number: Prefix,
  samples: Samples,
  today: Date,
) -> Bool {
  opaque
  any row: Row<Tariff> {
    row.line == line and @is_unchecked(row, rates, number, samples, today)
  }
}

spec fn is_first_day(day: Date, rates: Sheet<Tariff>, number: Prefix) -> Bool {
  tariff_on(rates, number, day) is not none and every earlier: Date {
    if earlier < day { tariff_on(rates, number, earlier) is none }
  }
}

// Whether an undated row first puts the number on sale on `day`, within the notice period of today.
spec fn NoticeRule.starts_undated(
  self,
  rates: Sheet<Tariff>,
  number: Prefix,
  day: Date,
  today: Date,
) -> Bool {
  opaque
  is_first_day(day, rates, number)
    and -@days < time.epoch_day(day) - time.epoch_day(today) < @days
    and any row: Row<Tariff> {
      row.effective == day and row.announced is none and is_behind_price(row, rates, number)
    }
}

// Whether the number has short notice of a change on `effective` that's still to be reported.
spec fn NoticeRule.is_short(
  self,
  rates: Sheet<Tariff>,
  number: Prefix,
  effective: Date,
  samples: Samples,
  today: Date,
) -> Bool {
  opaque
  any change: PriceChange {
    change.effective == effective
      and change.has_short_notice(self, rates, number, samples)
      and change.is_open(self, today)
  }
}

pub fn NoticeRule.short_notices(
  self,
  rates: Sheet<Tariff>,
  number: Prefix,
  samples: Samples,
) -> List<ShortNotice> {
  claim every short in result { short.is_real(self, rates, number, samples) }
  claim every change: PriceChange {
    if change.has_short_notice(self, rates, number, samples) {
      any short in result { short.reports(change) }
    }
  }

  var found = List<ShortNotice>()
  dates = rates.change_dates(number)
  for at, effective in dates {
    invariant every change: PriceChange {
      if change.has_short_notice(self, rates, number, samples)
          and dates[..at].has(change.effective) {
        any short in found { short.reports(change) }
      }
    }

    // On the first date, there's no earlier price to change.
    prove every day: Date { day >= dates[0] or rates.lookup(number, day) is none }
    if at == 0 { continue }

    after = price(rates, number, effective) else continue
    if @late_announcement(rates, number, effective, after) is some(announced)
        and price_before(rates, number, dates, at) is some(before)
        and @call_needing_notice(before.tariff, after.tariff, samples) is some(length) {
      found.push(ShortNotice { before, after, announced, effective, length })
    }
  }

  proof prices_change_with_rows(self, rates, number, dates, samples)
  found
}

// The lines of the undated rows within the notice period of today, on either side, whose change to
// the number's price needs notice. A change that's reported as short notice is left out.
pub fn NoticeRule.unchecked_lines(
  self,
  rates: Sheet<Tariff>,
  number: Prefix,
  samples: Samples,
  today: Date,
) -> List<Size> {
  claim every line: Size {
    result.has(line) == @leaves_unchecked(line, rates, number, samples, today)
  }

  var lines = List<Size>()
  dates = rates.change_dates(number)
  for at, effective in dates {
    invariant every line in lines { @leaves_unchecked(line, rates, number, samples, today) }
    invariant every row: Row<Tariff> {
      if dates[..at].has(row.effective) and @is_unchecked(row, rates, number, samples, today) {
        lines.has(row.line)
      }
    }

    if @is_near(effective, today)
        and @has_unreported_change(rates, number, dates, at, samples, today) {
      lines.append(undated_rows(rates, number, effective).map(row => row.line))
    }
  }

  prove every row: Row<Tariff> {
    if is_behind_price(row, rates, number) { dates.has(row.effective) }
  }

  lines
}

// Whether the number has a change on `dates[at]` that needs notice, and isn't reported as short.
fn NoticeRule.has_unreported_change(
  self,
  rates: Sheet<Tariff>,
  number: Prefix,
  dates: [Date],
  at: Size,
  samples: Samples,
  today: Date,
) -> Bool {
  proved require is_rising(dates), rates.changes_only_on(dates, number), at < dates.size

  claim result
    == (@needs_notice_on(rates, number, dates[at], samples)
      and not @is_short(rates, number, dates[at], samples, today))

  after = price(rates, number, dates[at]) else return false
  before = price_before(rates, number, dates, at) else return false
  if @call_needing_notice(before.tariff, after.tariff, samples) is none { return false }
  announced = @late_announcement(rates, number, dates[at], after) else return true

  prove every last_sold: Date {
    every length: Seconds {
      if samples.has(length) and @needs_notice(rates, number, last_sold, dates[at], length) {
        PriceChange { last_sold, effective: dates[at], announced, length }.has_short_notice(
          self, rates, number, samples,
        )
      }
    }
  }

  not @is_open(announced, today)
}

// The undated rows that take effect on this day, and give the number its price.
fn undated_rows(rates: Sheet<Tariff>, number: Prefix, effective: Date) -> List<Row<Tariff>> {
  claim every row: Row<Tariff> {
    result.has(row)
      == (row.effective == effective
        and row.announced is none
        and is_behind_price(row, rates, number))
  }

  deciding = rates.lookup(number, effective) else return []
  var rows = List<Row<Tariff>>()
  for size in deciding.prefix.size..number.size + 1 {
    invariant every row in rows {
      row.effective == effective and row.announced is none and is_behind_price(row, rates, number)
    }

    invariant every done in deciding.prefix.size..size {
      if rates.latest(number[..done], effective) is some(row)
          and row.effective == effective
          and row.announced is none {
        rows.has(row)
      }
    }

    row = rates.latest(number[..size], effective) else continue
    if row.effective == effective and row.announced is none { rows.push(row) }
  }

  rows
}

// The price that the number last had before `dates[at]`. It outlives a gap, or blocking a prefix
// for a day would hide a rise.
fn price_before(rates: Sheet<Tariff>, number: Prefix, dates: [Date], at: Size) -> Price? {
  proved require is_rising(dates), rates.changes_only_on(dates, number), at < dates.size

  claim is_last_price(result, rates, number, dates[at])

  for earlier in reverse 0..at {
    invariant every day: Date {
      if dates[earlier] <= day < dates[at] { tariff_on(rates, number, day) is none }
    }

    proof price_stands(rates, number, dates, earlier)
    if price(rates, number, dates[earlier]) is some(last) { return last }
  }

  none
}

// The prefixes that go on sale with no earlier price to compare, either too soon for a change of
// price or by an undated row within the notice period of today. They're either new destinations or
// a sign that the sheet leaves out the rows in force.
pub fn NoticeRule.unchecked_first_prices(self, rates: Sheet<Tariff>, today: Date) -> List<Prefix> {
  // Rule 8. Each such number has a prefix here that goes on sale with it.
  claim every number: Prefix {
    every day: Date {
      if @starts_undated(rates, number, day, today) {
        any prefix in result {
          number.starts_with(prefix) and is_first_day(day, rates, prefix)
        }
      }
    }
  } by {
    some_prefix_leads(self, rates, number, day, today)
  }

  // A prefix with a row of its own that day is here itself.
  claim every prefix: Prefix {
    every day: Date {
      if @starts_undated(rates, prefix, day, today)
          and rates.latest(prefix, day)?.effective == day {
        result.has(prefix)
      }
    }
  } by {
    prove if rates.latest(prefix, day)?.effective == day {
      rates.lists(prefix) and leads(prefix, rates, day)
    }
  }

  rates.prefixes().filter(prefix => @has_unchecked_first_price(rates, prefix, today))
}

fn NoticeRule.has_unchecked_first_price(
  self,
  rates: Sheet<Tariff>,
  prefix: Prefix,
  today: Date,
) -> Bool {
  claim every day: Date {
    if @starts_undated(rates, prefix, day, today) and leads(prefix, rates, day) { result }
  }

  (start, first) = first_price(rates, prefix) else return false
  is_undated = @is_near(start, today) and not undated_rows(rates, prefix, start).is_empty()

  // With no row of its own that day, it isn't counted beside a shorter prefix that starts then.
  if rates.latest(prefix, start)?.effective != start {
    return is_undated and first_price(rates, prefix[..prefix.size - 1])?.0 != start
  }

  is_undated
    or @late_announcement(rates, prefix, start, first) is some(announced)
      and @is_open(announced, today)
}

// The day on which the number first goes on sale, and its price then.
fn first_price(rates: Sheet<Tariff>, number: Prefix) -> (Date, Price)? {
  claim if result is some((day, first)) {
    is_first_day(day, rates, number) and first.applies(rates, number, day)
  }

  claim if result is none {
    every day: Date { tariff_on(rates, number, day) is none }
  }

  dates = rates.change_dates(number)
  proof sale_starts_with_a_row(rates, number, dates)
  for at, date in dates {
    invariant every done in dates[..at] { tariff_on(rates, number, done) is none }

    if price(rates, number, date) is some(first) { return (date, first) }
  }

  none
}

// The day on which a short notice stops being reported, or none if that's past the calendar's end.
pub fn NoticeRule.closes_on(self, announced: Date) -> Date? {
  claim every date: Date {
    (result is some(closes) and closes <= date)
      == (announced < date and time.epoch_day(announced) + @days <= time.epoch_day(date))
  }

  announced.plus_days(max(@days, 1))
}

// Whether the date is within the notice period of today, on either side.
pub fn NoticeRule.is_near(self, date: Date, today: Date) -> Bool {
  time.days_between(today, date).abs() < @days
}

fn NoticeRule.is_open(self, announced: Date, today: Date) -> Bool {
  closes = @closes_on(announced) else return true
  today < closes
}

// Returns when a number's price was announced, if that was too late for `effective`. A price is
// only known once its row is, and the removal of each longer prefix too.
fn NoticeRule.late_announcement(
  self,
  rates: Sheet<Tariff>,
  number: Prefix,
  effective: Date,
  after: Price,
) -> Date? {
  proved require after.applies(rates, number, effective)

  claim if result is some(date) {
    @announces(rates, number, effective, date)
      and time.epoch_day(effective) < time.epoch_day(date) + @days
  }

  claim every date: Date {
    if @announces(rates, number, effective, date)
        and time.epoch_day(effective) < time.epoch_day(date) + @days {
      result is some(latest) and latest >= date
    }
  }

  var dates = List<Date>()
  for size in after.row.prefix.size..number.size + 1 {
    invariant every date in dates { @announces(rates, number, effective, date) }
    invariant every done in after.row.prefix.size..size {
      every date: Date {
        if @is_announced(rates.latest(number[..done], effective), date) { dates.has(date) }
      }
    }

    row = rates.latest(number[..size], effective) else continue
    if @announcement(row) is some(date) { dates.push(date) }
  }

  announced = try dates.max()

  if time.days_between(announced, effective) < @days { announced } else { none }
}

fn NoticeRule.announcement(self, row: Row<Tariff>) -> Date? {
  row.announced else if @sent is some(sent) and row.effective >= sent { sent } else { none }
}

fn NoticeRule.call_needing_notice(
  self,
  before: Tariff,
  after: Tariff,
  samples: Samples,
) -> Seconds? {
  samples.dearer_call(after, than: before)
    else if @covers_cuts { samples.dearer_call(before, than: after) } else { none }
}

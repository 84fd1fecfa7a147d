// Finds the changes of price that come too soon after they were announced. It compares what a
// number is charged, and not rows, so a rise can't hide in a new prefix or a new increment.
part proofs/notice

import time { Date }
import ./carrier { Price, price, tariff_on }
import ./samples { Samples }
import ./sheet { Prefix, Row, Sheet, is_rising }
import ./tariff { Seconds, Tariff }

pub type Days = Int where 0 <= it

// If `sent` is given, a row that takes effect on or after it, with no date of its own, is announced
// then. Any other row with no date is never late, and is left to warnings/undated.stet.
pub data NoticeRule { days: Days, covers_cuts: Bool, sent: Date? = none }

// The charge for a call of `length` changes on `effective`, too soon after it was announced.
pub data ShortNotice {
  before: Price,
  after: Price,
  announced: Date,
  effective: Date,
  length: Seconds,
}

// A change of price as the claims describe it. Rows don't come into it, apart from their dates of
// announcement.
pub spec data PriceChange { last_sold: Date, effective: Date, announced: Date, length: Seconds }

// Whether the number does have this change, it needs notice, and that came too late.
pub spec fn PriceChange.has_short_notice(
  self,
  rule: NoticeRule,
  rates: Sheet<Tariff>,
  number: Prefix,
  samples: Samples,
) -> Bool {
  opaque
  samples.has(@length)
    and rule.needs_notice(rates, number, @last_sold, @effective, @length)
    and rule.announces(rates, number, @effective, @announced)
    and time.epoch_day(@effective) < time.epoch_day(@announced) + rule.days
}

// A change that's only now being announced can still be put right, whatever the notice period.
pub spec fn PriceChange.is_open(self, rule: NoticeRule, today: Date) -> Bool {
  today <= @announced or time.epoch_day(today) < time.epoch_day(@announced) + rule.days
}

// Whether a call's charge rises from its last price on `effective`, or falls if that counts.
pub spec fn NoticeRule.needs_notice(
  self,
  rates: Sheet<Tariff>,
  number: Prefix,
  last_sold: Date,
  effective: Date,
  length: Seconds,
) -> Bool {
  tariff_on(rates, number, last_sold) is some(before)
    and tariff_on(rates, number, effective) is some(after)
    and keeps_its_price(rates, number, last_sold, effective)
    and (after.charge(length) > before.charge(length)
      or @covers_cuts and after.charge(length) < before.charge(length))
}

// Whether the number has no other price after `from` and before `until`. It may be off sale.
spec fn keeps_its_price(rates: Sheet<Tariff>, number: Prefix, from: Date, until: Date) -> Bool {
  from < until and every date: Date {
    if from < date < until {
      tariff_on(rates, number, date) is none
        or tariff_on(rates, number, date) == tariff_on(rates, number, from)
    }
  }
}

// Whether the number's price on `date` rests on a row that was announced on `announced`: the one
// that sets it, or the removal of a longer prefix.
spec fn NoticeRule.announces(
  self,
  rates: Sheet<Tariff>,
  number: Prefix,
  date: Date,
  announced: Date,
) -> Bool {
  rates.lookup(number, date) is some(deciding) and any size in deciding.prefix.size..=number.size {
    @is_announced(rates.latest(number[..size], date), announced)
  }
}

spec fn NoticeRule.is_announced(self, latest: Row<Tariff>?, on: Date) -> Bool {
  latest is some(row)
    and (row.announced == on or row.announced is none and @sent == on and row.effective >= on)
}

// Whether all that the short notice says is true of the number.
pub spec fn ShortNotice.is_real(
  self,
  rule: NoticeRule,
  rates: Sheet<Tariff>,
  number: Prefix,
  samples: Samples,
) -> Bool {
  opaque
  @after.applies(rates, number, @effective) and any last_sold: Date {
    @before.applies(rates, number, last_sold)
      and PriceChange {
        last_sold,
        effective: @effective,
        announced: @announced,
        length: @length,
      }.has_short_notice(rule, rates, number, samples)
  }
}

pub spec fn ShortNotice.reports(self, change: PriceChange) -> Bool {
  @effective == change.effective and @announced >= change.announced
}

pub fn NoticeRule.short_notices(
  self,
  rates: Sheet<Tariff>,
  number: Prefix,
  samples: Samples,
) -> List<ShortNotice> {
  claim every short in result { short.is_real(self, rates, number, samples) }
  claim every change: PriceChange {
    if change.has_short_notice(self, rates, number, samples) {
      any short in result { short.reports(change) }
    }
  }

  var found = List<ShortNotice>()
  dates = rates.change_dates(number)
  for at, effective in dates {
    invariant every change: PriceChange {
      if change.has_short_notice(self, rates, number, samples)
          and dates[..at].has(change.effective) {
        any short in found { short.reports(change) }
      }
    }

    // On the first date, there's no earlier price to change.
    prove every day: Date { day >= dates[0] or rates.lookup(number, day) is none }
    if at == 0 { continue }

    after = price(rates, number, effective) else continue
    if @late_announcement(rates, number, effective, after) is some(announced)
        and price_before(rates, number, dates, at) is some(before)
        and @call_needing_notice(before.tariff, after.tariff, samples) is some(length) {
      found.push(ShortNotice { before, after, announced, effective, length })
    }
  }

  proof prices_change_with_rows(self, rates, number, dates, samples)
  found
}

// The price that the number last had before `dates[at]`. It outlives a gap, or blocking a prefix
// for a day would hide a rise.
pub fn price_before(rates: Sheet<Tariff>, number: Prefix, dates: [Date], at: Size) -> Price? {
  proved require is_rising(dates), rates.changes_only_on(dates, number), at < dates.size

  claim is_last_price(result, rates, number, dates[at])

  for earlier in reverse 0..at {
    invariant every day: Date {
      if dates[earlier] <= day < dates[at] { tariff_on(rates, number, day) is none }
    }

    proof price_stands(rates, number, dates, earlier)
    if price(rates, number, dates[earlier]) is some(last) { return last }
  }

  none
}

// The day on which a short notice stops being reported, or none if that's past the calendar's end.
pub fn NoticeRule.closes_on(self, announced: Date) -> Date? {
  claim every date: Date {
    (result is some(closes) and closes <= date)
      == (announced < date and time.epoch_day(announced) + @days <= time.epoch_day(date))
  }

  announced.plus_days(max(@days, 1))
}

// Whether the date is within the notice period of today, on either side.
pub fn NoticeRule.is_near(self, date: Date, today: Date) -> Bool {
  time.days_between(today, date).abs() < @days
}

pub fn NoticeRule.is_open(self, announced: Date, today: Date) -> Bool {
  closes = @closes_on(announced) else return true
  today < closes
}

// Returns when a number's price was announced, if that was too late for `effective`. A price is
// only known once its row is, and the removal of each longer prefix too.
pub fn NoticeRule.late_announcement(
  self,
  rates: Sheet<Tariff>,
  number: Prefix,
  effective: Date,
  after: Price,
) -> Date? {
  proved require after.applies(rates, number, effective)

  claim if result is some(date) {
    @announces(rates, number, effective, date)
      and time.epoch_day(effective) < time.epoch_day(date) + @days
  }

  claim every date: Date {
    if @announces(rates, number, effective, date)
        and time.epoch_day(effective) < time.epoch_day(date) + @days {
      result is some(latest) and latest >= date
    }
  }

  var dates = List<Date>()
  for size in after.row.prefix.size..number.size + 1 {
    invariant every date in dates { @announces(rates, number, effective, date) }
    invariant every done in after.row.prefix.size..size {
      every date: Date {
        if @is_announced(rates.latest(number[..done], effective), date) { dates.has(date) }
      }
    }

    row = rates.latest(number[..size], effective) else continue
    if @announcement(row) is some(date) { dates.push(date) }
  }

  announced = try dates.max()

  if time.days_between(announced, effective) < @days { announced } else { none }
}

fn NoticeRule.announcement(self, row: Row<Tariff>) -> Date? {
  row.announced else if @sent is some(sent) and row.effective >= sent { sent } else { none }
}

// A sample call that rises, or that falls if cuts need notice.
pub fn NoticeRule.call_needing_notice(
  self,
  before: Tariff,
  after: Tariff,
  samples: Samples,
) -> Seconds? {
  samples.dearer_call(after, than: before)
    else if @covers_cuts { samples.dearer_call(before, than: after) } else { none }
}

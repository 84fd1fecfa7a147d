// Why comparing prices on the days that rows take effect finds every change of price.
part of notice

// Whether `last` is the price that the number last had before `date`, if it ever had one.
spec fn is_last_price(last: Price?, rates: Sheet<Tariff>, number: Prefix, date: Date) -> Bool {
  (every from: Date {
    if tariff_on(rates, number, from) is some(tariff)
        and keeps_its_price(rates, number, from, date) {
      last?.tariff == tariff
    }
  })
    and (last is none or any from: Date {
      last is some(was)
        and was.applies(rates, number, from)
        and keeps_its_price(rates, number, from, date)
    })
}

proof fn price_stands(rates: Sheet<Tariff>, number: Prefix, dates: [Date], at: Size) {
  require is_rising(dates), rates.changes_only_on(dates, number), at + 1 < dates.size

  claim every day: Date {
    if dates[at] <= day < dates[at + 1] {
      rates.lookup(number, day) == rates.lookup(number, dates[at])
    }
  } by {
    sheet.holds_until_next_change(rates, number, dates, dates[at], day)
  }
}

proof fn prices_change_with_rows(
  rule: NoticeRule,
  rates: Sheet<Tariff>,
  number: Prefix,
  dates: [Date],
  samples: Samples,
) {
  require is_rising(dates), rates.changes_only_on(dates, number)

  claim every change: PriceChange {
    if change.has_short_notice(rule, rates, number, samples) { dates.has(change.effective) }
  } by {
    price_changes_with_a_row(rates, number, dates, change.last_sold, change.effective)
  }
}

proof fn price_changes_with_a_row(
  rates: Sheet<Tariff>,
  number: Prefix,
  dates: [Date],
  from: Date,
  to: Date,
) {
  require is_rising(dates), rates.changes_only_on(dates, number)
  require keeps_its_price(rates, number, from, to), tariff_on(rates, number, to) is not none

  claim dates.has(to) or tariff_on(rates, number, to) == tariff_on(rates, number, from)

  if dates.last_where(date => from < date <= to) is some(last) {
    sheet.holds_until_next_change(rates, number, dates, last, to)
  } else {
    sheet.holds_until_next_change(rates, number, dates, from, to)
  }
}

// A prefix stands for all the numbers that no longer one matches.
pub proof fn prefix_has_the_same_changes(
  rule: NoticeRule,
  rates: Sheet<Tariff>,
  prefix: Prefix,
  number: Prefix,
  samples: Samples,
) {
  require rates.stops_at(prefix, number)

  claim every change: PriceChange {
    change.has_short_notice(rule, rates, number, samples)
      == change.has_short_notice(rule, rates, prefix, samples)
  }

  claim every short: ShortNotice {
    if short.is_real(rule, rates, prefix, samples) { short.is_real(rule, rates, number, samples) }
  }

  prove every date: Date { rates.lookup(number, date) == rates.lookup(prefix, date) } by {
    sheet.prefix_decides(rates, prefix, number, date)
  }

  prove every date: Date {
    every announced: Date {
      rule.announces(rates, number, date, announced)
        == rule.announces(rates, prefix, date, announced)
    }
  }
}

// If no row is announced after today, every change from a notice period later has its notice.
pub proof fn short_notices_come_soon(
  rule: NoticeRule,
  rates: Sheet<Tariff>,
  samples: Samples,
  today: Date,
) {
  require rule.sent == today, rates.is_announced_by(today)

  claim every number: Prefix {
    every change: PriceChange {
      if change.has_short_notice(rule, rates, number, samples) {
        time.epoch_day(change.effective) < time.epoch_day(today) + rule.days
      }
    }
  }
}

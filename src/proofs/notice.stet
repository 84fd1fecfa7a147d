// Why comparing prices on the days that rows take effect finds every change of price.
part of notice

// Whether `last` is the price that the number last had before `date`, if it ever had one.
spec fn is_last_price(last: Price?, rates: Sheet<Tariff>, number: Prefix, date: Date) -> Bool {
  (every from: Date {
    if tariff_on(rates, number, from) is some(tariff)
        and keeps_its_price(rates, number, from, date) {
      last?.tariff == tariff
    }
  })
    and (last is none or any from: Date {
      last is some(was)
        and was.applies(rates, number, from)
        and keeps_its_price(rates, number, from, date)
    })
}

proof fn price_stands(rates: Sheet<Tariff>, number: Prefix, dates: [Date], at: Size) {
  require is_rising(dates), rates.changes_only_on(dates, number), at + 1 < dates.size

  claim every day: Date {
    if dates[at] <= day < dates[at + 1] {
      rates.lookup(number, day) == rates.lookup(number, dates[at])
    }
  } by {
    sheet.holds_until_next_change(rates, number, dates, dates[at], day)
  }
}

proof fn prices_change_with_rows(
  rule: NoticeRule,
  rates: Sheet<Tariff>,
  number: Prefix,
  dates: [Date],
  samples: Samples,
) {
  require is_rising(dates), rates.changes_only_on(dates, number)

  claim every change: PriceChange {
    if change.has_short_notice(rule, rates, number, samples) { dates.has(change.effective) }
  } by {
    price_changes_with_a_row(rates, number, dates, change.last_sold, change.effective)
  }
}

proof fn price_changes_with_a_row(
  rates: Sheet<Tariff>,
  number: Prefix,
  dates: [Date],
  from: Date,
  to: Date,
) {
  require is_rising(dates), rates.changes_only_on(dates, number)
  require keeps_its_price(rates, number, from, to), tariff_on(rates, number, to) is not none

  claim dates.has(to) or tariff_on(rates, number, to) == tariff_on(rates, number, from)

  if dates.last_where(date => from < date <= to) is some(last) {
    sheet.holds_until_next_change(rates, number, dates, last, to)
  } else {
    sheet.holds_until_next_change(rates, number, dates, from, to)
  }
}

// A prefix stands for all the numbers that no longer one matches.
pub proof fn prefix_has_the_same_changes(
  rule: NoticeRule,
  rates: Sheet<Tariff>,
  prefix: Prefix,
  number: Prefix,
  samples: Samples,
) {
  require rates.stops_at(prefix, number)

  claim every change: PriceChange {
    change.has_short_notice(rule, rates, number, samples)
      == change.has_short_notice(rule, rates, prefix, samples)
  }

  claim every short: ShortNotice {
    if short.is_real(rule, rates, prefix, samples) { short.is_real(rule, rates, number, samples) }
  }

  prove every date: Date { rates.lookup(number, date) == rates.lookup(prefix, date) } by {
    sheet.prefix_decides(rates, prefix, number, date)
  }

  prove every date: Date {
    every announced: Date {
      rule.announces(rates, number, date, announced)
        == rule.announces(rates, prefix, date, announced)
    }
  }
}

pub proof fn prefix_has_the_same_unchecked_lines(
  rule: NoticeRule,
  rates: Sheet<Tariff>,
  prefix: Prefix,
  number: Prefix,
  samples: Samples,
  today: Date,
) {
  require rates.stops_at(prefix, number)

  claim every line: Size {
    rule.leaves_unchecked(line, rates, number, samples, today)
      == rule.leaves_unchecked(line, rates, prefix, samples, today)
  }

  prefix_has_the_same_changes(rule, rates, prefix, number, samples)
  prove every date: Date {
    rule.is_short(rates, number, date, samples, today)
      == rule.is_short(rates, prefix, date, samples, today)
  }

  prove every date: Date { rates.lookup(number, date) == rates.lookup(prefix, date) } by {
    sheet.prefix_decides(rates, prefix, number, date)
  }

  prove every row: Row<Tariff> {
    is_behind_price(row, rates, number) == is_behind_price(row, rates, prefix)
  }

  prove every from: Date {
    every to: Date {
      every length: Seconds {
        rule.needs_notice(rates, number, from, to, length)
          == rule.needs_notice(rates, prefix, from, to, length)
      }
    }
  }

  prove every date: Date {
    rule.needs_notice_on(rates, number, date, samples)
      == rule.needs_notice_on(rates, prefix, date, samples)
  }
}

proof fn sale_starts_with_a_row(rates: Sheet<Tariff>, number: Prefix, dates: [Date]) {
  require rates.changes_only_on(dates, number)

  claim every day: Date {
    if tariff_on(rates, number, day) is not none {
      any date in dates { date <= day and tariff_on(rates, number, date) is not none }
    }
  } by {
    if dates.filter(date => date <= day).max() is some(last) {
      sheet.holds_until_next_change(rates, number, dates, last, day)
    }
  }
}

// Whether the prefix doesn't just go on sale with a shorter one that day.
spec fn leads(prefix: Prefix, rates: Sheet<Tariff>, day: Date) -> Bool {
  rates.latest(prefix, day)?.effective == day
    or not prefix.is_empty() and not is_first_day(day, rates, prefix[..prefix.size - 1])
}

proof fn some_prefix_leads(
  rule: NoticeRule,
  rates: Sheet<Tariff>,
  number: Prefix,
  day: Date,
  today: Date,
) {
  claim if rule.starts_undated(rates, number, day, today) {
    any prefix: Prefix {
      number.starts_with(prefix)
        and rates.lists(prefix)
        and rule.starts_undated(rates, prefix, day, today)
        and leads(prefix, rates, day)
    }
  }

  if rule.starts_undated(rates, number, day, today)
      and rates.latest(number, day)?.effective != day {
    shorter: Prefix = number[..number.size - 1]
    prove every size in 0..=shorter.size { shorter[..size] == number[..size] }
    if is_first_day(day, rates, shorter) {
      prove rates.lookup(number, day) == rates.lookup(shorter, day)
      prove rule.starts_undated(rates, shorter, day, today)
      some_prefix_leads(rule, rates, shorter, day, today)
    } else if not rates.lists(number) {
      prove every date: Date { rates.lookup(number, date) == rates.lookup(shorter, date) }
    }
  }
}

// If no row is announced after today, every change from a notice period later has its notice.
pub proof fn short_notices_come_soon(
  rule: NoticeRule,
  rates: Sheet<Tariff>,
  samples: Samples,
  today: Date,
) {
  require rule.sent == today, rates.is_announced_by(today)

  claim every number: Prefix {
    every change: PriceChange {
      if change.has_short_notice(rule, rates, number, samples) {
        time.epoch_day(change.effective) < time.epoch_day(today) + rule.days
      }
    }
  }
}

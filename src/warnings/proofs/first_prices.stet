// Why each number that goes on sale has a listed prefix that goes on sale with it.
part of first_prices

proof fn sale_starts_with_a_row(rates: Sheet<Tariff>, number: Prefix, dates: [Date]) {
  require rates.changes_only_on(dates, number)

  claim every day: Date {
    if tariff_on(rates, number, day) is not none {
      any date in dates { date <= day and tariff_on(rates, number, date) is not none }
    }
  } by {
    if dates.filter(date => date <= day).max() is some(last) {
      sheet.holds_until_next_change(rates, number, dates, last, day)
    }
  }
}

// Whether the prefix doesn't just go on sale with a shorter one that day.
spec fn leads(prefix: Prefix, rates: Sheet<Tariff>, day: Date) -> Bool {
  rates.latest(prefix, day)?.effective == day
    or not prefix.is_empty() and not is_first_day(day, rates, prefix[..prefix.size - 1])
}

proof fn some_prefix_leads(
  rule: NoticeRule,
  rates: Sheet<Tariff>,
  number: Prefix,
  day: Date,
  today: Date,
) {
  claim if starts_undated(rule, rates, number, day, today) {
    any prefix: Prefix {
      number.starts_with(prefix)
        and rates.lists(prefix)
        and starts_undated(rule, rates, prefix, day, today)
        and leads(prefix, rates, day)
    }
  }

  if starts_undated(rule, rates, number, day, today)
      and rates.latest(number, day)?.effective != day {
    shorter: Prefix = number[..number.size - 1]
    prove every size in 0..=shorter.size { shorter[..size] == number[..size] }
    if is_first_day(day, rates, shorter) {
      prove rates.lookup(number, day) == rates.lookup(shorter, day)
      prove starts_undated(rule, rates, shorter, day, today)
      some_prefix_leads(rule, rates, shorter, day, today)
    } else if not rates.lists(number) {
      prove every date: Date { rates.lookup(number, date) == rates.lookup(shorter, date) }
    }
  }
}

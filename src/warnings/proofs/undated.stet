// Why the listed prefixes have the same unchecked rows as all the numbers beneath them.
part of undated

proof fn prefix_has_the_same_unchecked_lines(
  rule: NoticeRule,
  rates: Sheet<Tariff>,
  prefix: Prefix,
  number: Prefix,
  samples: Samples,
  today: Date,
) {
  require rates.stops_at(prefix, number)

  claim every line: Size {
    leaves_unchecked(rule, line, rates, number, samples, today)
      == leaves_unchecked(rule, line, rates, prefix, samples, today)
  }

  notice.prefix_has_the_same_changes(rule, rates, prefix, number, samples)
  prove every date: Date {
    is_short(rule, rates, number, date, samples, today)
      == is_short(rule, rates, prefix, date, samples, today)
  }

  prove every date: Date { rates.lookup(number, date) == rates.lookup(prefix, date) } by {
    sheet.prefix_decides(rates, prefix, number, date)
  }

  prove every row: Row<Tariff> {
    is_behind_price(row, rates, number) == is_behind_price(row, rates, prefix)
  }

  prove every from: Date {
    every to: Date {
      every length: Seconds {
        rule.needs_notice(rates, number, from, to, length)
          == rule.needs_notice(rates, prefix, from, to, length)
      }
    }
  }

  prove every date: Date {
    needs_notice_on(rule, rates, number, date, samples)
      == needs_notice_on(rule, rates, prefix, date, samples)
  }
}

proof fn listed_have_the_unchecked_lines(
  listed: [Prefix],
  rates: Sheet<Tariff>,
  rule: NoticeRule,
  settings: Settings,
) {
  require every each: Prefix { listed.has(each) == rates.lists(each) }

  claim every prefix in listed {
    every number: Prefix {
      if is_longest(listed, prefix, number) {
        every line: Size {
          leaves_unchecked(rule, line, rates, number, settings.samples, settings.today)
            == leaves_unchecked(rule, line, rates, prefix, settings.samples, settings.today)
        }
      }
    }
  } by {
    prefix_has_the_same_unchecked_lines(
      rule, rates, prefix, number, settings.samples, settings.today,
    )
  }

  claim every number: Prefix {
    every line: Size {
      if leaves_unchecked(rule, line, rates, number, settings.samples, settings.today) {
        any prefix in listed { is_longest(listed, prefix, number) }
      }
    }
  } by {
    ranges.there_is_a_longest(listed, number)
  }

  claim every number: Prefix {
    if rates.is_whole(number) { ranges.is_whole(listed, number) }
  }
}

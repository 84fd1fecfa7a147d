// Finds the undated rows that change a price close to the day of the check. Their sheet can't say
// whether they had their notice, so they neither pass nor fail.
part proofs/undated

import time { Date }
import ../carrier { price }
import ../findings { Settings }
import ../notice { NoticeRule, PriceChange, price_before }
import ../ranges { is_longest }
import ../samples { Samples }
import ../sheet { Prefix, Row, Sheet, is_rising }
import ../tariff { Seconds, Tariff }

// Whether any sample call to the number has a change on `effective` that needs notice.
spec fn needs_notice_on(
  rule: NoticeRule,
  rates: Sheet<Tariff>,
  number: Prefix,
  effective: Date,
  samples: Samples,
) -> Bool {
  opaque
  any last_sold: Date {
    any length: Seconds {
      samples.has(length) and rule.needs_notice(rates, number, last_sold, effective, length)
    }
  }
}

// Whether the number has short notice of a change on `effective` that's still to be reported.
spec fn is_short(
  rule: NoticeRule,
  rates: Sheet<Tariff>,
  number: Prefix,
  effective: Date,
  samples: Samples,
  today: Date,
) -> Bool {
  opaque
  any change: PriceChange {
    change.effective == effective
      and change.has_short_notice(rule, rates, number, samples)
      and change.is_open(rule, today)
  }
}

// Whether, on its first day, the row sets the number's price or removes a longer prefix.
pub spec fn is_behind_price(row: Row<Tariff>, rates: Sheet<Tariff>, number: Prefix) -> Bool {
  opaque
  rates.lookup(number, row.effective) is some(deciding)
    and any size in deciding.prefix.size..=number.size {
      rates.latest(number[..size], row.effective) == row
    }
}

// Whether it's an undated row within the notice period of today, whose change to the number's price
// needs notice and isn't reported as short.
spec fn is_unchecked(
  rule: NoticeRule,
  row: Row<Tariff>,
  rates: Sheet<Tariff>,
  number: Prefix,
  samples: Samples,
  today: Date,
) -> Bool {
  row.announced is none
    and -rule.days < time.epoch_day(row.effective) - time.epoch_day(today) < rule.days
    and needs_notice_on(rule, rates, number, row.effective, samples)
    and is_behind_price(row, rates, number)
    and not is_short(rule, rates, number, row.effective, samples, today)
}

spec fn leaves_unchecked(
  rule: NoticeRule,
  line: Size,
  rates: Sheet<Tariff>,
  number: Prefix,
  samples: Samples,
  today: Date,
) -> Bool {
  opaque
  any row: Row<Tariff> {
    row.line == line and is_unchecked(rule, row, rates, number, samples, today)
  }
}

spec fn is_unchecked_beneath(
  example: Prefix,
  line: Size,
  rates: Sheet<Tariff>,
  rule: NoticeRule,
  settings: Settings,
) -> Bool {
  every number: Prefix {
    if number.starts_with(example) {
      leaves_unchecked(rule, line, rates, number, settings.samples, settings.today)
    }
  }
}

// The lines of a sheet's undated rows whose notice the check can't judge. The walk leaves out a row
// that changes no number's price, since longer prefixes take them all.
pub fn unchecked_lines(rates: Sheet<Tariff>, rule: NoticeRule, settings: Settings) -> Set<Size> {
  // Rule 8. The claims on `findings.check` say that the changes that are left out here are
  // reported.
  claim every number: Prefix {
    every line: Size {
      if rates.is_whole(number)
          and leaves_unchecked(rule, line, rates, number, settings.samples, settings.today) {
        result.has(line)
      }
    }
  }

  // Each row that's counted changes the price of all the numbers that start with some digits.
  claim every line in result {
    any example: Prefix { is_unchecked_beneath(example, line, rates, rule, settings) }
  }

  if not rates.any_row(
    row => row.announced is none and rule.is_near(row.effective, settings.today)
  ) {
    return Set()
  }

  prefixes = rates.prefixes()
  spec listed = prefixes
  found = ranges.walk(prefixes, number => {
    lines_for_number(rule, rates, number, settings.samples, settings.today)
  })

  proof listed_have_the_unchecked_lines(listed, rates, rule, settings)
  prove every (range, line) in found {
    is_unchecked_beneath(range.example, line, rates, rule, settings)
  }

  prove every prefix in listed {
    every number: Prefix {
      every line: Size {
        if is_longest(listed, prefix, number)
            and ranges.is_whole(listed, number)
            and leaves_unchecked(rule, line, rates, prefix, settings.samples, settings.today) {
          any (_, its) in found { its == line }
        }
      }
    }
  }

  Set.of(found.map(((_, line)) => line))
}

// The lines of the undated rows within the notice period of today, on either side, whose change to
// the number's price needs notice. A change that's reported as short notice is left out.
fn lines_for_number(
  rule: NoticeRule,
  rates: Sheet<Tariff>,
  number: Prefix,
  samples: Samples,
  today: Date,
) -> List<Size> {
  claim every line: Size {
    result.has(line) == leaves_unchecked(rule, line, rates, number, samples, today)
  }

  var lines = List<Size>()
  dates = rates.change_dates(number)
  for at, effective in dates {
    invariant every line in lines { leaves_unchecked(rule, line, rates, number, samples, today) }
    invariant every row: Row<Tariff> {
      if dates[..at].has(row.effective) and is_unchecked(rule, row, rates, number, samples, today) {
        lines.has(row.line)
      }
    }

    if rule.is_near(effective, today)
        and has_unreported_change(rule, rates, number, dates, at, samples, today) {
      lines.append(undated_rows(rates, number, effective).map(row => row.line))
    }
  }

  prove every row: Row<Tariff> {
    if is_behind_price(row, rates, number) { dates.has(row.effective) }
  }

  lines
}

// Whether the number has a change on `dates[at]` that needs notice, and isn't reported as short.
fn has_unreported_change(
  rule: NoticeRule,
  rates: Sheet<Tariff>,
  number: Prefix,
  dates: [Date],
  at: Size,
  samples: Samples,
  today: Date,
) -> Bool {
  proved require is_rising(dates), rates.changes_only_on(dates, number), at < dates.size

  claim result
    == (needs_notice_on(rule, rates, number, dates[at], samples)
      and not is_short(rule, rates, number, dates[at], samples, today))

  after = price(rates, number, dates[at]) else return false
  before = price_before(rates, number, dates, at) else return false
  if rule.call_needing_notice(before.tariff, after.tariff, samples) is none { return false }
  announced = rule.late_announcement(rates, number, dates[at], after) else return true

  prove every last_sold: Date {
    every length: Seconds {
      if samples.has(length) and rule.needs_notice(rates, number, last_sold, dates[at], length) {
        PriceChange { last_sold, effective: dates[at], announced, length }.has_short_notice(
          rule, rates, number, samples,
        )
      }
    }
  }

  not rule.is_open(announced, today)
}

// The undated rows that take effect on this day, and give the number its price.
pub fn undated_rows(rates: Sheet<Tariff>, number: Prefix, effective: Date) -> List<Row<Tariff>> {
  claim every row: Row<Tariff> {
    result.has(row)
      == (row.effective == effective
        and row.announced is none
        and is_behind_price(row, rates, number))
  }

  deciding = rates.lookup(number, effective) else return []
  var rows = List<Row<Tariff>>()
  for size in deciding.prefix.size..number.size + 1 {
    invariant every row in rows {
      row.effective == effective and row.announced is none and is_behind_price(row, rates, number)
    }

    invariant every done in deciding.prefix.size..size {
      if rates.latest(number[..done], effective) is some(row)
          and row.effective == effective
          and row.announced is none {
        rows.has(row)
      }
    }

    row = rates.latest(number[..size], effective) else continue
    if row.effective == effective and row.announced is none { rows.push(row) }
  }

  rows
}

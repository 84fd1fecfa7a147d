// Finds the first prices whose notice can't be checked, since there's no earlier price to compare.
// A sheet of nothing but new rows would otherwise pass the check of notice in silence.
part proofs/first_prices

import time { Date }
import ../carrier { Price, price, tariff_on }
import ../notice { NoticeRule }
import ../sheet { Prefix, Row, Sheet }
import ../tariff { Tariff }
import ./undated { is_behind_price, undated_rows }

spec fn is_first_day(day: Date, rates: Sheet<Tariff>, number: Prefix) -> Bool {
  tariff_on(rates, number, day) is not none and every earlier: Date {
    if earlier < day { tariff_on(rates, number, earlier) is none }
  }
}

// Whether an undated row first puts the number on sale on `day`, within the notice period of today.
spec fn starts_undated(
  rule: NoticeRule,
  rates: Sheet<Tariff>,
  number: Prefix,
  day: Date,
  today: Date,
) -> Bool {
  opaque
  is_first_day(day, rates, number)
    and -rule.days < time.epoch_day(day) - time.epoch_day(today) < rule.days
    and any row: Row<Tariff> {
      row.effective == day and row.announced is none and is_behind_price(row, rates, number)
    }
}

// The prefixes that go on sale with no earlier price to compare, either too soon for a change of
// price or by an undated row within the notice period of today. They're either new destinations or
// a sign that the sheet leaves out the rows in force.
pub fn unchecked_prefixes(rates: Sheet<Tariff>, rule: NoticeRule, today: Date) -> List<Prefix> {
  // Rule 8. Each such number has a prefix here that goes on sale with it.
  claim every number: Prefix {
    every day: Date {
      if starts_undated(rule, rates, number, day, today) {
        any prefix in result {
          number.starts_with(prefix) and is_first_day(day, rates, prefix)
        }
      }
    }
  } by {
    some_prefix_leads(rule, rates, number, day, today)
  }

  // A prefix with a row of its own that day is here itself.
  claim every prefix: Prefix {
    every day: Date {
      if starts_undated(rule, rates, prefix, day, today)
          and rates.latest(prefix, day)?.effective == day {
        result.has(prefix)
      }
    }
  } by {
    prove if rates.latest(prefix, day)?.effective == day {
      rates.lists(prefix) and leads(prefix, rates, day)
    }
  }

  rates.prefixes().filter(prefix => is_unchecked(rule, rates, prefix, today))
}

fn is_unchecked(rule: NoticeRule, rates: Sheet<Tariff>, prefix: Prefix, today: Date) -> Bool {
  claim every day: Date {
    if starts_undated(rule, rates, prefix, day, today) and leads(prefix, rates, day) { result }
  }

  (start, first) = first_price(rates, prefix) else return false
  is_undated = rule.is_near(start, today) and not undated_rows(rates, prefix, start).is_empty()

  // With no row of its own that day, it isn't counted beside a shorter prefix that starts then.
  if rates.latest(prefix, start)?.effective != start {
    return is_undated and first_price(rates, prefix[..prefix.size - 1])?.0 != start
  }

  is_undated
    or rule.late_announcement(rates, prefix, start, first) is some(announced)
      and rule.is_open(announced, today)
}

// The day on which the number first goes on sale, and its price then.
fn first_price(rates: Sheet<Tariff>, number: Prefix) -> (Date, Price)? {
  claim if result is some((day, first)) {
    is_first_day(day, rates, number) and first.applies(rates, number, day)
  }

  claim if result is none {
    every day: Date { tariff_on(rates, number, day) is none }
  }

  dates = rates.change_dates(number)
  proof sale_starts_with_a_row(rates, number, dates)
  for at, date in dates {
    invariant every done in dates[..at] { tariff_on(rates, number, done) is none }

    if price(rates, number, date) is some(first) { return (date, first) }
  }

  none
}

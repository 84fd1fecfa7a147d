// Why a row for each listed prefix and day of change is enough for every number and date.
part of reprice

proof fn sending_changes_no_price(rates: Sheet<Tariff>, given: Sheet<Tariff>, today: Date) {
  require every prefix: Text {
    are_sent(rates.history(prefix), given.history(prefix), today)
  }

  claim rates.is_announced_by(today)
  claim every number: Prefix {
    every date: Date {
      tariff_on(rates, number, date) == tariff_on(given, number, date)
    }
  }

  prove every prefix: Text {
    every date: Date {
      rates.latest(prefix, date)?.terms == given.latest(prefix, date)?.terms
    }
  }
}

// Whether its prefix would have this price on its first day, once it was added to `rates`.
spec fn would_give(row: Row<Tariff>, rates: Sheet<Tariff>, price: Tariff?) -> Bool {
  match row.terms {
    :offered(tariff) => price == tariff
    :blocked => price is none
    :removed => if row.prefix.is_empty() {
      price is none
    } else {
      price == tariff_on(rates, row.prefix[..row.prefix.size - 1], row.effective)
    }
  }
}

// Whether all that's new is for this prefix, from this day on, and announced by today.
spec fn changes_only(
  prefix: Prefix,
  from: Date,
  rates: Sheet<Tariff>,
  before: Sheet<Tariff>,
  today: Date,
) -> Bool {
  (every number: Prefix {
    every date: Date {
      if date < from or not number.starts_with(prefix) {
        tariff_on(rates, number, date) == tariff_on(before, number, date)
      }
    }
  })
    and (every other: Prefix {
      other == prefix or before.lists(other) or not rates.lists(other)
    })
    and (rates.is_announced_by(today) or not before.is_announced_by(today))
}

proof fn row_has_its_effect(
  rates: Sheet<Tariff>,
  before: Sheet<Tariff>,
  row: Row<Tariff>,
  price: Tariff?,
  today: Date,
) {
  require would_give(row, before, price), row.announced == today
  require rates.latest(row.prefix, row.effective) == row
  require every prefix: Text {
    every date: Date {
      if prefix != row.prefix or date < row.effective {
        rates.latest(prefix, date) == before.latest(prefix, date)
      }
    }
  }

  require every prefix: Text {
    every each in rates.history(prefix) { each == row or before.history(prefix).has(each) }
  }

  claim tariff_on(rates, row.prefix, row.effective) == price
  claim changes_only(row.prefix, row.effective, rates, before, today)

  prove every number: Prefix {
    every date: Date {
      if date < row.effective or not number.starts_with(row.prefix) {
        rates.lookup(number, date) == before.lookup(number, date)
      }
    }
  } by {
    // Each of the number's prefixes has the row that it had.
    prove every size in 0..=number.size {
      rates.latest(number[..size], date) == before.latest(number[..size], date)
    }
  }

  // A listed prefix has a first row, which is either the new one or was there before.
  prove every other: Prefix {
    other == row.prefix or before.lists(other) or not rates.lists(other)
  } by {
    if rates.history(other).first() is some(first) {
      prove first.prefix == other and rates.history(other).has(first)
    }
  }

  if not row.prefix.is_empty() {
    spec shorter: Prefix = row.prefix[..row.prefix.size - 1]
    prove every size in 0..=shorter.size { shorter[..size] == row.prefix[..size] }
    prove if row.terms is :removed {
      rates.lookup(row.prefix, row.effective) == rates.lookup(shorter, row.effective)
    }
  }
}

proof fn alike_are_due_the_same(
  price: Tariff?,
  carrier: Carrier,
  number: Prefix,
  date: Date,
  other: Prefix,
  other_date: Date,
  target: Target,
) {
  require are_alike(carrier, number, date, other, other_date)
  require is_due(price, carrier, number, date, target)

  claim is_due(price, carrier, other, other_date, target)

  prove every supplier: Text {
    carrier.cost(supplier, number, date) == carrier.cost(supplier, other, other_date)
  }
}

proof fn right_days_are_enough(
  start: Date,
  rates: Sheet<Tariff>,
  carrier: Carrier,
  number: Prefix,
  days: [Date],
  changes: [Date],
  target: Target,
) {
  require are_days_from(start, days, changes)
  require carrier.changes_only_on(changes, number), rates.changes_only_on(changes + [start], number)
  require every date in days {
    is_due(tariff_on(rates, number, date), carrier, number, date, target)
  }

  claim is_right_from(start, rates, carrier, number, target)

  // Each day has the rows of the last one that was tried.
  prove every day: Date {
    if day >= start {
      days.has(last_by(days, day))
        and rates.lookup(number, last_by(days, day)) == rates.lookup(number, day)
        and are_alike(carrier, number, last_by(days, day), number, day)
    }
  } by {
    no_change_since_last_day(start, days, changes, day)
    sheet.holds_until_next_change(rates, number, changes + [start], last_by(days, day), day)
    alike_until_next_change(carrier, number, changes, last_by(days, day), day)
  }

  prove every day: Date {
    if day >= start {
      is_due(tariff_on(rates, number, day), carrier, number, day, target)
    }
  } by {
    spec last = last_by(days, day)
    spec price = tariff_on(rates, number, last)
    alike_are_due_the_same(price, carrier, number, last, number, day, target)
  }
}

proof fn listed_stand_for_all(
  start: Date,
  rates: Sheet<Tariff>,
  carrier: Carrier,
  listed: [Prefix],
  done: [Prefix],
  target: Target,
) {
  require every each: Prefix { listed.has(each) == carrier.lists(each) }
  require every each: Prefix {
    if rates.lists(each) { carrier.lists(each) }
  }

  require every prefix in done { is_right_from(start, rates, carrier, prefix, target) }

  require every prefix in listed {
    if ranges.has_whole_number(listed, prefix) { done.has(prefix) }
  }

  claim every number: Prefix {
    if carrier.is_whole(number) { is_right_from(start, rates, carrier, number, target) }
  }

  prove every number: Prefix {
    every date: Date {
      if carrier.is_whole(number) and date >= start {
        is_due(tariff_on(rates, number, date), carrier, number, date, target)
      }
    }
  } by {
    ranges.there_is_a_longest(listed, number)
    if listed.first_where(each => ranges.is_longest(listed, each, number)) is some(prefix) {
      prove ranges.is_whole(listed, number)
      sheet.prefix_decides(rates, prefix, number, date)
      longest_is_alike(carrier, listed, prefix, number, date)
      alike_are_due_the_same(
        tariff_on(rates, prefix, date),
        carrier,
        prefix,
        date,
        number,
        date,
        target,
      )
    }
  }
}

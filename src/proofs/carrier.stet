// When one number and date stands for another, on all of a carrier's sheets.
part of carrier

// Whether the same rows decide both numbers on their dates, on every sheet.
pub spec fn are_alike(
  carrier: Carrier,
  number: Prefix,
  date: Date,
  other: Prefix,
  other_date: Date,
) -> Bool {
  carrier.customer.lookup(number, date) == carrier.customer.lookup(other, other_date)
    and carrier.routes.lookup(number, date) == carrier.routes.lookup(other, other_date)
    and every _, rates in carrier.suppliers {
      rates.lookup(number, date) == rates.lookup(other, other_date)
    }
}

pub proof fn alike_until_next_change(
  carrier: Carrier,
  number: Prefix,
  dates: [Date],
  from: Date,
  to: Date,
) {
  require carrier.changes_only_on(dates, number)
  require from <= to, every date in dates { date <= from or date > to }

  claim are_alike(carrier, number, from, number, to)

  sheet.holds_until_next_change(carrier.customer, number, dates, from, to)
  sheet.holds_until_next_change(carrier.routes, number, dates, from, to)
  prove every _, rates in carrier.suppliers {
    rates.lookup(number, from) == rates.lookup(number, to)
  } by {
    sheet.holds_until_next_change(rates, number, dates, from, to)
  }
}

pub proof fn longest_is_alike(
  carrier: Carrier,
  listed: [Prefix],
  prefix: Prefix,
  number: Prefix,
  date: Date,
) {
  require every each: Prefix { listed.has(each) == carrier.lists(each) }
  require is_longest(listed, prefix, number)

  claim are_alike(carrier, prefix, date, number, date)

  sheet.prefix_decides(carrier.customer, prefix, number, date)
  sheet.prefix_decides(carrier.routes, prefix, number, date)
  prove every _, rates in carrier.suppliers {
    rates.lookup(number, date) == rates.lookup(prefix, date)
  } by {
    sheet.prefix_decides(rates, prefix, number, date)
  }
}

// Finds the suppliers whose sheets say nothing of the numbers that are sent to them. Such a
// supplier is passed over for every number, so none of its prices is checked.
part proofs/unmatched

import time { Date }
import ../carrier { Carrier, are_alike, longest_is_alike, offer, tariff_on }
import ../days { days_from, days_stand_for_all, last_by }
import ../ranges
import ../sheet { Prefix }

// Whether the number is sold on the date, with the supplier on its route.
spec fn sends(carrier: Carrier, supplier: Text, number: Prefix, date: Date) -> Bool {
  tariff_on(carrier.customer, number, date) is not none
    and carrier.is_on_route(supplier, number, date)
}

spec fn is_sent(carrier: Carrier, supplier: Text, number: Prefix, today: Date) -> Bool {
  opaque
  any date: Date { date >= today and sends(carrier, supplier, number, date) }
}

spec fn is_match(carrier: Carrier, supplier: Text, number: Prefix, today: Date) -> Bool {
  opaque
  carrier.suppliers.get(supplier) is some(rates) and any date: Date {
    date >= today
      and sends(carrier, supplier, number, date)
      and rates.lookup(number, date) is not none
  }
}

spec fn is_unmatched(carrier: Carrier, supplier: Text, today: Date) -> Bool {
  (any number: Prefix {
    carrier.is_whole(number) and is_sent(carrier, supplier, number, today)
  })
    and every number: Prefix {
      if carrier.is_whole(number) { not is_match(carrier, supplier, number, today) }
    }
}

// The suppliers that are on the route of a number that's sold, on some day from today on, and have
// neither a price nor a block for any such number on such a day.
pub fn suppliers(carrier: Carrier, today: Date) -> List<Text> {
  // Rule 14.
  claim every name: Text {
    result.has(name) == (carrier.suppliers.has(name) and is_unmatched(carrier, name, today))
  }

  listed = carrier.prefixes()
  spec all_listed = listed
  prefixes = ranges.with_own_numbers(listed)
  proof listed_stand_for_all(carrier, all_listed, prefixes, today)

  names = carrier.suppliers.keys()
  var sent_to = Set<Text>(), matched = Set<Text>()
  for at, prefix in prefixes {
    invariant every name: Text {
      sent_to.has(name) == any done in prefixes[..at] { is_sent(carrier, name, done, today) }
    }

    invariant every name: Text {
      matched.has(name) == any done in prefixes[..at] { is_match(carrier, name, done, today) }
    }

    if names.all(name => matched.has(name)) { return [] }
    routed = ever_on_route(carrier, prefix, today)
    spec (sent_before, matched_before) = (sent_to, matched)
    for index, supplier in routed {
      invariant every name: Text {
        sent_to.has(name)
          == (sent_before.has(name)
            or routed[..index].has(name) and is_sent(carrier, name, prefix, today))
      }

      invariant every name: Text {
        matched.has(name)
          == (matched_before.has(name)
            or routed[..index].has(name) and is_match(carrier, name, prefix, today))
      }

      if not sent_to.has(supplier) and not days_sent(carrier, supplier, prefix, today).is_empty() {
        sent_to.add(supplier)
      }

      if not matched.has(supplier) and has_row_when_sent(carrier, supplier, prefix, today) {
        matched.add(supplier)
      }
    }
  }

  names.filter(name => sent_to.has(name) and not matched.has(name))
}

// The suppliers that are on the number's route on any day from today on.
fn ever_on_route(carrier: Carrier, number: Prefix, today: Date) -> List<Text> {
  claim every name: Text {
    every date: Date {
      if date >= today and carrier.is_on_route(name, number, date) { result.has(name) }
    }
  }

  var found = List<Text>()
  changes = carrier.routes.change_dates(number)
  spec all_changes = changes
  days = days_from(today, changes)
  proof days_stand_for_all(today, days, all_changes, carrier.routes, number)
  for at, date in days {
    invariant every name: Text {
      every done in days[..at] {
        if carrier.is_on_route(name, number, done) { found.has(name) }
      }
    }

    for supplier in carrier.route(number, date) { found.push_unique(supplier) }
  }

  found
}

fn has_row_when_sent(carrier: Carrier, supplier: Text, number: Prefix, today: Date) -> Bool {
  claim result == is_match(carrier, supplier, number, today)

  rates = carrier.supplier_sheet(supplier)

  // A small supplier has no row at all for most numbers, which is quick to see.
  if rates.change_dates(number).is_empty() { return false }
  days_sent(carrier, supplier, number, today).any(date => rates.lookup(number, date) is not none)
}

// The days on which the number is sold with the supplier on its route, among today and the later
// ones on which that or the supplier's row could change.
fn days_sent(carrier: Carrier, supplier: Text, number: Prefix, today: Date) -> List<Date> {
  claim result.is_empty() == not is_sent(carrier, supplier, number, today)
  claim every day in result { day >= today and sends(carrier, supplier, number, day) }
  claim every date: Date {
    if date >= today and sends(carrier, supplier, number, date) {
      carrier.suppliers.get(supplier) is some(rates)
        and any day in result { rates.lookup(number, day) == rates.lookup(number, date) }
    }
  }

  changes = carrier.customer.change_dates(number)
    + carrier.routes.change_dates(number)
    + carrier.supplier_sheet(supplier).change_dates(number)
  spec all_changes = changes
  days = days_from(today, changes)
  proof days_stand_for_all(today, days, all_changes, carrier.customer, number)
  proof days_stand_for_all(today, days, all_changes, carrier.routes, number)
  proof days_stand_for_all(today, days, all_changes, carrier.supplier_sheet(supplier), number)
  prove every date: Date {
    if date >= today and sends(carrier, supplier, number, date) {
      sends(carrier, supplier, number, last_by(days, date))
    }
  }

  sent = days.filter(date => {
    carrier.route(number, date).has(supplier) and offer(carrier.customer, number, date) is not none
  })

  prove every date: Date {
    if date >= today and sends(carrier, supplier, number, date) { sent.has(last_by(days, date)) }
  }

  prove if sent.is_empty() { not is_sent(carrier, supplier, number, today) } by {
    unfold is_sent(carrier, supplier, number, today)
  }

  sent
}

// Finds the suppliers whose sheets say nothing of the numbers that are sent to them. Such a
// supplier is passed over for every number, so none of its prices is checked.
import time { Date }
import ./carrier { Carrier, offer }
import ./ranges
import ./sheet { Prefix, Route, Sheet }

// The suppliers that are on the route of a number that's sold, on some day from today on, and have
// neither a price nor a block for any such number on such a day.
pub fn suppliers(carrier: Carrier, today: Date) -> List<Text> {
  names = carrier.suppliers.keys()
  var sent_to = Set<Text>(), matched = Set<Text>()
  for prefix in ranges.with_own_numbers(carrier.prefixes()) {
    if names.all(name => matched.has(name)) { return [] }
    for supplier in on_route(carrier.routes, prefix, today) {
      if not sent_to.has(supplier) and not days_sent(carrier, supplier, prefix, today).is_empty() {
        sent_to.add(supplier)
      }

      if not matched.has(supplier) and has_row_when_sent(carrier, supplier, prefix, today) {
        matched.add(supplier)
      }
    }
  }

  names.filter(name => sent_to.has(name) and not matched.has(name))
}

// The suppliers that are on the number's route on any day from today on.
fn on_route(routes: Sheet<Route>, number: Prefix, today: Date) -> List<Text> {
  var found = List<Text>()
  for date in days_from(today, routes.change_dates(number)) {
    row = routes.lookup(number, date) else continue
    :offered(route) = row.terms else continue
    for supplier in route { found.push_unique(supplier) }
  }

  found
}

fn has_row_when_sent(carrier: Carrier, supplier: Text, number: Prefix, today: Date) -> Bool {
  rates = carrier.supplier_sheet(supplier)

  // A small supplier has no row at all for most numbers, which is quick to see.
  if rates.change_dates(number).is_empty() { return false }
  days_sent(carrier, supplier, number, today).any(date => rates.lookup(number, date) is not none)
}

// The days on which the number is sold with the supplier on its route, among today and the later
// ones on which that or the supplier's row could change.
fn days_sent(carrier: Carrier, supplier: Text, number: Prefix, today: Date) -> List<Date> {
  changes = carrier.customer.change_dates(number)
    + carrier.routes.change_dates(number)
    + carrier.supplier_sheet(supplier).change_dates(number)
  days_from(today, changes).filter(date => {
    carrier.routes.lookup(number, date) is some(row)
      and row.terms is :offered(route)
      and route.has(supplier)
      and offer(carrier.customer, number, date) is not none
  })
}

fn days_from(today: Date, take changes: List<Date>) -> List<Date> {
  changes.retain(date => date > today)
  changes.push(today)
  changes
}

// Sets what a call earns against what it costs on its route, for one number on one date.
part proofs/carrier

import time { Date }
import ./ranges { is_longest }
import ./samples { Samples }
import ./sheet { Prefix, Route, Row, Sheet, is_rising }
import ./tariff { Seconds, Tariff }

// Every supplier that `routes` names has to be in `suppliers`.
pub data Carrier {
  customer: Sheet<Tariff>,
  routes: Sheet<Route>,
  suppliers: Map<Text, Sheet<Tariff>>,
}

// A tariff, with the row that offers it and the name of that row's sheet.
pub data Price { tariff: Tariff, row: Row<Tariff>, sheet: Text }

// A call of `length` costs more than it earns. It's a fallback if an earlier supplier on the route
// also carries the number.
pub data Loss { sold: Price, supplier: Text, bought: Price, is_fallback: Bool, length: Seconds }

// `route` is the row that matched, if any did.
pub data NoRoute { sold: Price, route: Row<Route>? }

pub type Verdict = not_sold | no_route(NoRoute) | carried(losses: List<Loss>)

pub fn price(rates: Sheet<Tariff>, number: Prefix, date: Date) -> Price? {
  claim result?.tariff == tariff_on(rates, number, date)
  claim if result is some(found) { found.applies(rates, number, date) }

  row = try rates.lookup(number, date)
  if row.terms is :offered(tariff) { Price { tariff, row, sheet: rates.name } } else { none }
}

// The same without the row, which would have to be copied.
pub fn offer(rates: Sheet<Tariff>, number: Prefix, date: Date) -> Tariff? {
  claim result == tariff_on(rates, number, date)

  row = try rates.lookup(number, date)
  if row.terms is :offered(tariff) { tariff } else { none }
}

// Whether this is the sheet's price for the number on the date, with the row that sets it.
pub spec fn Price.applies(self, rates: Sheet<Tariff>, number: Prefix, date: Date) -> Bool {
  rates.lookup(number, date) == @row and @row.terms == :offered(@tariff) and @sheet == rates.name
}

pub spec fn tariff_on(rates: Sheet<Tariff>, number: Prefix, date: Date) -> Tariff? {
  if rates.lookup(number, date) is some(row) and row.terms is :offered(tariff) {
    tariff
  } else {
    none
  }
}

pub spec fn Carrier.is_on_route(self, supplier: Text, number: Prefix, date: Date) -> Bool {
  @routes.lookup(number, date)?.terms is some(:offered(route)) and route.has(supplier)
}

// The suppliers that a call to the number may be sent to, with the first choice first.
pub fn Carrier.route(self, number: Prefix, date: Date) -> [Text] {
  claim every supplier: Text { result.has(supplier) == @is_on_route(supplier, number, date) }

  suppliers_of(@routes.lookup(number, date))
}

// A route that's missing or blocked has no suppliers.
fn suppliers_of(row: read Row<Route>?) -> [Text] {
  if row is some(found) and found.terms is :offered(route) { route } else { [] }
}

// What the supplier charges for the number, if it's on the number's route and will carry it.
pub spec fn Carrier.cost(self, supplier: Text, number: Prefix, date: Date) -> Tariff? {
  if @is_on_route(supplier, number, date) {
    tariff_on(try @suppliers.get(supplier), number, date)
  } else {
    none
  }
}

pub spec fn Carrier.loses(
  self,
  supplier: Text,
  number: Prefix,
  date: Date,
  length: Seconds,
) -> Bool {
  tariff_on(@customer, number, date) is some(sold)
    and @cost(supplier, number, date) is some(bought)
    and bought.charge(length) > sold.charge(length)
}

pub spec fn Carrier.lacks_route(self, number: Prefix, date: Date) -> Bool {
  tariff_on(@customer, number, date) is not none
    and every supplier: Text { @cost(supplier, number, date) is none }
}

// Whether all that the loss says is true of the number on the date.
pub spec fn Loss.is_real(self, carrier: Carrier, number: Prefix, date: Date) -> Bool {
  @bought.tariff.charge(@length) > @sold.tariff.charge(@length)
    and @sold.applies(carrier.customer, number, date)
    and carrier.suppliers.get(@supplier) is some(rates)
    and @bought.applies(rates, number, date)
    and carrier.routes.lookup(number, date)?.terms is some(:offered(route))
    and any at, name in route {
      name == @supplier
        and @is_fallback
          == any earlier in route[..at] { carrier.cost(earlier, number, date) is not none }
    }
}

pub spec fn NoRoute.is_real(self, carrier: Carrier, number: Prefix, date: Date) -> Bool {
  carrier.lacks_route(number, date)
    and @sold.applies(carrier.customer, number, date)
    and @route == carrier.routes.lookup(number, date)
}

pub fn Carrier.judge(self, number: Prefix, date: Date, samples: Samples) -> Verdict {
  claim (result is :not_sold) == (tariff_on(@customer, number, date) is none)

  // A number that's sold has no route just when nobody will carry it.
  claim if result is :no_route(gap) { gap.is_real(self, number, date) }
  claim if result is :carried(_) {
    any supplier: Text { @cost(supplier, number, date) is not none }
  }

  // Every loss is real, and is on a sample call.
  claim if result is :carried(losses) {
    every loss in losses {
      loss.is_real(self, number, date) and samples.has(loss.length)
    }
  }

  // No sample call loses money unreported.
  claim every supplier: Text {
    every length: Seconds {
      if samples.has(length) and @loses(supplier, number, date, length) {
        result is :carried(losses) and any loss in losses { loss.supplier == supplier }
      }
    }
  }

  sold = price(@customer, number, date) else return :not_sold
  row = @routes.lookup(number, date)
  route = suppliers_of(row)

  var losses = List<Loss>(), is_carried = false
  for at, supplier in route {
    invariant is_carried == any tried in route[..at] { @cost(tried, number, date) is not none }
    invariant every loss in losses { loss.is_real(self, number, date) }
    invariant every tried in route[..at] {
      every length: Seconds {
        if samples.has(length) and @loses(tried, number, date, length) {
          any loss in losses { loss.supplier == tried }
        }
      }
    }

    bought = price(@supplier_sheet(supplier), number, date) else continue
    if samples.dearer_call(bought.tariff, than: sold.tariff) is some(length) {
      losses.push(Loss { sold, supplier, bought, is_fallback: is_carried, length })
    }

    is_carried = true
  }

  if is_carried { :carried(losses) } else { :no_route(NoRoute { sold, route: row }) }
}

// What each supplier on the number's route charges for it, if it will carry it.
pub fn Carrier.costs(self, number: Prefix, date: Date) -> List<Tariff> {
  claim every bought in result {
    any supplier: Text { @cost(supplier, number, date) == bought }
  }

  claim every supplier: Text {
    if @cost(supplier, number, date) is some(bought) { result.has(bought) }
  }

  @route(number, date).filter_map(supplier => offer(@supplier_sheet(supplier), number, date))
}

pub fn Carrier.supplier_sheet(self, supplier: Str) -> read Sheet<Tariff> {
  @suppliers.get(supplier) else panic("routes are only read if their suppliers are known")
}

pub spec fn Carrier.changes_only_on(self, dates: [Date], number: Prefix) -> Bool {
  @customer.changes_only_on(dates, number)
    and @routes.changes_only_on(dates, number)
    and every _, rates in @suppliers { rates.changes_only_on(dates, number) }
}

// Every date on which the verdict on a number could change, in order.
pub fn Carrier.change_dates(self, number: Prefix) -> List<Date> {
  claim is_rising(result), @changes_only_on(result, number)

  var dates = @customer.change_dates(number) + @routes.change_dates(number)
  for _, rates in @suppliers { dates.append(rates.change_dates(number)) }
  dates.sort()
  dates.dedup()
  dates
}

pub spec fn Carrier.has_no_empty_sheet(self) -> Bool {
  @customer.has_rows() and @routes.has_rows() and every _, rates in @suppliers { rates.has_rows() }
}

pub spec fn Carrier.lists(self, prefix: Prefix) -> Bool {
  @customer.lists(prefix)
    or @routes.lists(prefix)
    or any _, rates in @suppliers { rates.lists(prefix) }
}

// Every sheet's prefixes, with repeats.
pub fn Carrier.prefixes(self) -> List<Prefix> {
  claim every prefix: Prefix { result.has(prefix) == @lists(prefix) }

  var prefixes = @customer.prefixes() + @routes.prefixes()
  for _, rates in @suppliers { prefixes.append(rates.prefixes()) }
  prefixes
}

// Whether the number is long enough that no sheet has a prefix that goes on from it.
pub spec fn Carrier.is_whole(self, number: Prefix) -> Bool {
  every prefix: Prefix {
    if @lists(prefix) and prefix.starts_with(number) { prefix == number }
  }
}

// Corrects the customer's sheet, so that it covers its costs once the notice has been served.
import time { Date }
import ./carrier { Carrier, offer }
import ./findings { Finding, Settings }
import ./markup { Markup, covering_tariff }
import ./ranges
import ./sheet { Prefix, Row, Sheet, Terms }
import ./tariff { Tariff }

// No price on `rates` differs from the given sheet's before `start`.
pub data Repriced { rates: Sheet<Tariff>, start: Date, new_rows: Int }

pub type Refusal =
  | conflicts(List<Finding>)
  | start_too_late
  | rate_too_high(prefix: Prefix, date: Date)

pub fn corrected(carrier: Carrier, settings: Settings, markup: Markup) -> Repriced {
  conflicts = findings.open_conflicts(carrier, settings.today)
  if not conflicts.is_empty() { fail Refusal.conflicts(conflicts) }

  start = settings.today.plus_days(settings.notice.days) else fail Refusal.start_too_late
  var rates = carrier.customer, new_rows = 0
  rates.send_on(settings.today)

  // A prefix sorts before those that go on from it, so a row never upsets one that's been done.
  for prefix in ranges.with_own_numbers(carrier.prefixes()) {
    for date in days_to_try(carrier, rates, prefix, start) {
      due = due_tariff(carrier, prefix, date, settings, markup)
      if offer(rates, prefix, date) == due { continue }

      rates.replace(new_row(carrier.customer, rates, prefix, date, due, settings.today))
      new_rows += 1
    }
  }

  Repriced { rates, start, new_rows }
}

// The start, and each later day on which the price that's due or the one on `rates` could change.
fn days_to_try(carrier: Carrier, rates: Sheet<Tariff>, prefix: Prefix, start: Date) -> List<Date> {
  var dates = carrier.change_dates(prefix) + rates.change_dates(prefix)
  dates.retain(date => date > start)
  dates.push(start)
  dates.sort()
  dates.dedup()
  dates
}

// What the number has to be sold at, going by the given sheets, or none if it's to be off sale.
fn due_tariff(
  carrier: Carrier,
  number: Prefix,
  date: Date,
  settings: Settings,
  markup: Markup,
) -> Tariff? {
  sold = try offer(carrier.customer, number, date)
  costs = carrier.costs(number, date)
  if costs.is_empty() { return none }

  covering_tariff(sold, costs, settings.samples, markup) catch _ {
    fail Refusal.rate_too_high(number, date)
  }
}

// The row that gives the prefix's own numbers what's due on `rates`, the sheet so far.
fn new_row(
  given: Sheet<Tariff>,
  rates: Sheet<Tariff>,
  prefix: Prefix,
  date: Date,
  due: Tariff?,
  today: Date,
) -> Row<Tariff> {
  deciding = given.lookup(prefix, date)
  inherited = if prefix.is_empty() { none } else { offer(rates, prefix[..prefix.size - 1], date) }
  terms: Terms<Tariff> = if inherited == due and deciding?.prefix != prefix {
    :removed
  } else if due is some(tariff) {
    :offered(tariff)
  } else {
    :blocked
  }

  Row {
    prefix,
    effective: date,
    terms,
    announced: today,
    destination: deciding?.destination else "",
    note: "repriced",
    line: 0,  // It isn't in any file yet.
  }
}

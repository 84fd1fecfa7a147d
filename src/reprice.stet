// Corrects the customer's sheet, so that it covers its costs once the notice has been served.
part proofs/reprice

import time { Date }
import ./carrier { Carrier, alike_until_next_change, are_alike, longest_is_alike, offer, tariff_on }
import ./days { are_days_from, days_from, last_by, no_change_since_last_day }
import ./findings { Settings }
import ./markup { Markup, Target, covering_tariff, earns_enough }
import ./notice { PriceChange }
import ./precision { lines_with_more_decimals, sheet_fits_in }
import ./ranges
import ./sheet { Place, Prefix, Row, Sheet, Terms, are_sent, prefix_text }
import ./tariff { Decimals, Rate, Tariff, fits_in }

// No price on `rates` differs from the given sheet's before `start`.
pub data Repriced { rates: Sheet<Tariff>, start: Date, new_rows: Int }

pub type Refusal =
  | conflicts(first_rows: List<Place>)
  | start_too_late
  | rate_too_high(prefix: Prefix, date: Date)
  | too_many_decimals(sheet: Text, lines: List<Size>)

pub fn Refusal.messages(self) -> List<Text> {
  match self {
    :conflicts(first_rows) =>
      first_rows.map(place => "{place}: can't reprice until this conflict is settled")
    :start_too_late => ["can't reprice, since --notice-days puts the start after 9999-12-31"]
    :rate_too_high(prefix, date) => [
      "can't reprice {prefix_text(prefix)} from {date}, since its rate wouldn't fit on a sheet",
    ]
    :too_many_decimals(name, lines) => lines.map(line => {
      "{name}:{line}: can't reprice, since this rate has more decimals than --decimals allows"
    })
  }
}

const usual_decimals = 4

// Whether the number may have this price on the date, going by the given sheets. It's on sale just
// if it was sold and has a route. It then earns enough, and is as it was if that did. Its rate
// is as it was too, or else the lowest of the target's decimals that earns enough.
spec fn is_due(
  price: Tariff?,
  carrier: Carrier,
  number: Prefix,
  date: Date,
  target: Target,
) -> Bool {
  opaque
  sold = tariff_on(carrier.customer, number, date) else return price is none
  if carrier.lacks_route(number, date) { return price is none }
  price is some(tariff)
    and covers_route(tariff, carrier, number, date, target)
    and (tariff == sold or not covers_route(sold, carrier, number, date, target))
    and (tariff.per_minute == sold.per_minute or is_lowest(tariff, carrier, number, date, target))
}

// Whether its rate has the target's decimals, and no lower one that has would do with its
// increment.
spec fn is_lowest(
  tariff: Tariff,
  carrier: Carrier,
  number: Prefix,
  date: Date,
  target: Target,
) -> Bool {
  fits_in(tariff.per_minute, target.raised_decimals) and every lower: Rate {
    if lower < tariff.per_minute and fits_in(lower, target.raised_decimals) {
      not covers_route(Tariff { ..tariff, per_minute: lower }, carrier, number, date, target)
    }
  }
}

spec fn covers_route(
  sold: Tariff,
  carrier: Carrier,
  number: Prefix,
  date: Date,
  target: Target,
) -> Bool {
  every supplier: Text {
    if carrier.cost(supplier, number, date) is some(bought) { earns_enough(sold, bought, target) }
  }
}

spec fn is_same_before(start: Date, rates: Sheet<Tariff>, given: Sheet<Tariff>) -> Bool {
  every number: Prefix {
    every date: Date {
      if date < start {
        tariff_on(rates, number, date) == tariff_on(given, number, date)
      }
    }
  }
}

spec fn is_right_from(
  start: Date,
  rates: Sheet<Tariff>,
  carrier: Carrier,
  number: Prefix,
  target: Target,
) -> Bool {
  every date: Date {
    if date >= start {
      is_due(tariff_on(rates, number, date), carrier, number, date, target)
    }
  }
}

// If there's a limit, no rate on the new sheet needs more decimals than that. Otherwise a raised
// rate has the usual number, and a given one may have any.
pub fn corrected(
  carrier: Carrier,
  settings: Settings,
  markup: Markup,
  decimal_limit: Decimals?,
) -> Repriced {
  claim if succeeds {
    time.epoch_day(result.start) == time.epoch_day(settings.today) + settings.notice.days
  }

  // Rules 10, 11 and 13.
  claim if succeeds { is_same_before(result.start, result.rates, carrier.customer) }
  claim if succeeds {
    every number: Prefix {
      if carrier.is_whole(number) {
        is_right_from(result.start, result.rates, carrier, number, Target {
          samples: settings.samples,
          markup,
          raised_decimals: decimal_limit else 4,
        })
      }
    }
  }

  claim if succeeds {
    every number: Prefix {
      every change: PriceChange {
        if change.has_short_notice(
          settings.customer_notice(),
          result.rates,
          number,
          settings.samples,
        ) {
          change.effective < result.start
        }
      }
    }
  }

  // Rule 12, without any rounding.
  claim if succeeds { sheet_fits_in(result.rates, decimal_limit) }

  // Every conflict that the check reports stops the repricing.
  claim if succeeds { findings.open_conflicts(carrier, settings.today).is_empty() }

  conflicts = findings.open_conflicts(carrier, settings.today)
    .filter_map(finding => finding.spell.problem.first_conflicting_row())
  if not conflicts.is_empty() { fail Refusal.conflicts(conflicts) }

  start = settings.today.plus_days(settings.notice.days) else fail Refusal.start_too_late
  var rates = carrier.customer, new_rows = 0
  rates.send_on(settings.today)
  proof sending_changes_no_price(rates, carrier.customer, settings.today)

  target = Target {
    samples: settings.samples,
    markup,
    raised_decimals: decimal_limit else usual_decimals,
  }

  listed = carrier.prefixes()
  spec all_listed = listed
  prefixes = ranges.with_own_numbers(listed)
  for at, prefix in prefixes {
    // A prefix sorts before those that go on from it, so a row never upsets one that's been done.
    invariant every done in prefixes[..at] { is_right_from(start, rates, carrier, done, target) }

    new_rows += correct_prefix(edit rates, carrier, prefix, start, settings.today, target)
  }

  // Rounding a given rate would break rule 11. This comes last, since a new row may replace it.
  if decimal_limit is some(decimals) {
    lines = lines_with_more_decimals(rates, decimals)
    if not lines.is_empty() { fail Refusal.too_many_decimals(rates.name, lines) }
  }

  proof listed_stand_for_all(start, rates, carrier, all_listed, prefixes, target)
  proof notice.short_notices_come_soon(
    settings.customer_notice(),
    rates,
    settings.samples,
    settings.today,
  )
  Repriced { rates, start, new_rows }
}

// Adds the rows that the prefix's own numbers need, and returns how many.
fn correct_prefix(
  edit rates: Sheet<Tariff>,
  carrier: Carrier,
  prefix: Prefix,
  start: Date,
  today: Date,
  target: Target,
) -> Int {
  claim if succeeds { is_right_from(start, rates, carrier, prefix, target) }

  claim changes_only(prefix, start, rates, old rates, today)

  // The price that's due can change, and so can the one on `rates`.
  changes = carrier.change_dates(prefix) + rates.change_dates(prefix)
  spec all_changes = changes
  days = days_from(start, changes)
  prove every day in days { (all_changes + [start]).has(day) }
  var new_rows = 0
  for at, date in days {
    invariant changes_only(prefix, start, rates, old rates, today),
      rates.changes_only_on(all_changes + [start], prefix)
    invariant every done in days[..at] {
      is_due(tariff_on(rates, prefix, done), carrier, prefix, done, target)
    }

    due = due_tariff(carrier, prefix, date, target)
    row = needed_row(carrier.customer, rates, prefix, date, due, today) else continue
    spec (before, added) = (rates, row)
    rates.replace(row)
    proof row_has_its_effect(rates, before, added, due, today)
    new_rows += 1
  }

  proof right_days_are_enough(start, rates, carrier, prefix, days, all_changes, target)
  new_rows
}

// What the number has to be sold at, going by the given sheets, or none if it's to be off sale.
fn due_tariff(carrier: Carrier, number: Prefix, date: Date, target: Target) -> Tariff? {
  claim if succeeds { is_due(result, carrier, number, date, target) }
  claim if succeeds {
    result is none or carrier.customer.lookup(number, date) is not none
  }

  sold = try offer(carrier.customer, number, date)
  costs = carrier.costs(number, date)
  if costs.is_empty() { return none }

  covering_tariff(sold, costs, target) catch _ { fail Refusal.rate_too_high(number, date) }
}

// The row that gives the prefix's own numbers what's due on `rates`, the sheet so far, or none if
// they already have that.
fn needed_row(
  given: Sheet<Tariff>,
  rates: Sheet<Tariff>,
  prefix: Prefix,
  date: Date,
  due: Tariff?,
  today: Date,
) -> Row<Tariff>? {
  proved require due is none or given.lookup(prefix, date) is not none

  claim (result is none) == (tariff_on(rates, prefix, date) == due)
  claim if result is some(row) {
    row.prefix == prefix
      and row.effective == date
      and row.announced == today
      and would_give(row, rates, due)
  }

  if offer(rates, prefix, date) == due { return none }

  // The new row corrects the given one that decides these numbers, or else takes an earlier
  // correction off sale. It keeps that row's line, so that a refusal of its rate names the row that
  // it came from.
  deciding = given.lookup(prefix, date)
  corrects = try (deciding else rates.lookup(prefix, date))
  inherited = if prefix.is_empty() { none } else { offer(rates, prefix[..prefix.size - 1], date) }
  terms: Terms<Tariff> = if inherited == due and deciding?.prefix != prefix {
    :removed
  } else if due is some(tariff) {
    :offered(tariff)
  } else {
    :blocked
  }

  Row {
    prefix,
    effective: date,
    terms,
    announced: today,
    destination: deciding?.destination else "",
    note: "repriced",
    line: corrects.line,
  }
}

// The price that a number needs, if each sample call is to earn its cost plus a markup.
import ./samples { Samples }
import ./tariff { Increment, Money, Rate, Tariff }

pub type Percent = Decimal(2)
pub type Markup = Percent where 0 <= it <= 1000

// The rate that's needed is more than a sheet can hold.
pub data RateTooHigh {}

const hundred_percent = 10_000  // in a Percent's units
const fourth_decimal = 10_000   // in a Rate's units

// Returns `sold` if it earns enough with all of `costs`. Otherwise its increment is lengthened to
// those with which it fell short, and then its rate is raised if that's still needed.
pub fn covering_tariff(sold: Tariff, costs: [Tariff], samples: Samples, markup: Markup) -> Tariff {
  short = costs.filter(bought => {
    i128(sold.per_minute.units) < least_rate(sold.increment, bought, samples, markup)
  })

  if short.is_empty() { return sold }

  var increment = sold.increment
  for bought in short {
    increment.first = max(increment.first, bought.increment.first)
    increment.next = max(increment.next, bought.increment.next)
  }

  // A longer increment can bill less for some calls, so every supplier is tried again.
  var needed: i128 = 0
  for bought in costs {
    needed = max(needed, least_rate(increment, bought, samples, markup))
  }

  if needed <= i128(sold.per_minute.units) { return Tariff { ..sold, increment } }

  units = Int.of(divide_up(needed, fourth_decimal) * fourth_decimal) else fail RateTooHigh {}
  Tariff { per_minute: Money.units(units), increment }
}

// The lowest rate, in a Rate's units, that earns enough with this increment.
fn least_rate(increment: Increment, bought: Tariff, samples: Samples, markup: Markup) -> i128 {
  length = samples.worst_call(bought.increment, sold: increment) else return 0
  divide_up(
    bought.charge(length) * i128(hundred_percent + markup.units),
    i128(increment.billed_seconds(length) * hundred_percent),
  )
}

fn divide_up(amount: i128, by: i128) -> i128 { (amount + by - 1) / by }

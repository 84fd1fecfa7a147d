// The price that a number needs, if each sample call is to earn its cost plus a markup.
import ./samples { Samples, is_no_worse }
import ./tariff { Decimals, Increment, Money, Rate, Seconds, Tariff, fits_in, last_place }

pub type Percent = Decimal(2)
pub type Markup = Percent where 0 <= it <= 1000

// Each sample call has to earn its cost plus the markup. A rate that's raised to do that has
// `raised_decimals`, and any other keeps its own.
pub data Target { samples: Samples, markup: Markup, raised_decimals: Decimals }

// The rate that's needed is more than a sheet can hold.
pub data RateTooHigh {}

const hundred_percent = 10_000  // in a Percent's units

// Whether every sample call earns at least its cost plus the markup.
pub spec fn earns_enough(sold: Tariff, bought: Tariff, target: Target) -> Bool {
  opaque
  every length: Seconds {
    if target.samples.has(length) {
      sold.charge(length) * 10_000 >= bought.charge(length) * (10_000 + target.markup.units)
    }
  }
}

spec fn covers(sold: Tariff, costs: [Tariff], target: Target) -> Bool {
  every bought in costs { earns_enough(sold, bought, target) }
}

// Whether its first period is the longest among `sold` and the costs with which that falls short,
// and so is its step.
spec fn is_lengthened(increment: Increment, sold: Tariff, costs: [Tariff], target: Target) -> Bool {
  increment.first >= sold.increment.first
    and increment.next >= sold.increment.next
    and (every bought in costs {
      earns_enough(sold, bought, target)
        or increment.first >= bought.increment.first and increment.next >= bought.increment.next
    })
    and (increment.first == sold.increment.first or any bought in costs {
      increment.first == bought.increment.first and not earns_enough(sold, bought, target)
    })
    and (increment.next == sold.increment.next or any bought in costs {
      increment.next == bought.increment.next and not earns_enough(sold, bought, target)
    })
}

// Returns `sold` if it earns enough with all of `costs`. Otherwise its increment is lengthened to
// those with which it fell short, and then its rate is raised if that's still needed.
pub fn covering_tariff(sold: Tariff, costs: [Tariff], target: Target) -> Tariff {
  claim if succeeds { covers(result, costs, target) }
  claim if covers(sold, costs, target) { succeeds and result == sold }
  claim if succeeds { is_lengthened(result.increment, sold, costs, target) }

  // The rate stays if it can, and is otherwise the lowest of the target's decimals that will do.
  claim if succeeds {
    if covers(Tariff { ..sold, increment: result.increment }, costs, target) {
      result.per_minute == sold.per_minute
    } else {
      fits_in(result.per_minute, target.raised_decimals) and every lower: Rate {
        if lower < result.per_minute and fits_in(lower, target.raised_decimals) {
          not covers(Tariff { ..result, per_minute: lower }, costs, target)
        }
      }
    }
  }

  short = costs.filter(bought => {
    i128(sold.per_minute.units) < least_rate(sold.increment, bought, target)
  })

  prove every bought in costs { short.has(bought) == not earns_enough(sold, bought, target) }

  if short.is_empty() { return sold }

  var increment = sold.increment
  for at, bought in short {
    invariant increment.first >= sold.increment.first, increment.next >= sold.increment.next
    invariant every done in short[..at] {
      increment.first >= done.increment.first and increment.next >= done.increment.next
    }

    invariant increment.first == sold.increment.first
      or any each in short { increment.first == each.increment.first }
    invariant increment.next == sold.increment.next
      or any each in short { increment.next == each.increment.next }

    increment.first = max(increment.first, bought.increment.first)
    increment.next = max(increment.next, bought.increment.next)
  }

  prove is_lengthened(increment, sold, costs, target)

  // A longer increment can bill less for some calls, so every supplier is tried again.
  var needed: i128 = 0
  for at, bought in costs {
    invariant every per_minute: Rate {
      covers(Tariff { per_minute, increment }, costs[..at], target) == (per_minute.units >= needed)
    }

    needed = max(needed, least_rate(increment, bought, target))
  }

  if needed <= i128(sold.per_minute.units) { return Tariff { ..sold, increment } }

  step = i128(last_place(target.raised_decimals))
  units = Int.of(divide_up(needed, step) * step) else fail RateTooHigh {}
  Tariff { per_minute: Money.units(units), increment }
}

// The lowest rate, in a Rate's units, that earns enough with this increment.
fn least_rate(increment: Increment, bought: Tariff, target: Target) -> i128 {
  claim every per_minute: Rate {
    earns_enough(Tariff { per_minute, increment }, bought, target) == (per_minute.units >= result)
  }

  worst = target.samples.worst_call(bought.increment, sold: increment) else return 0
  least = divide_up(
    bought.charge(worst) * i128(hundred_percent + target.markup.units),
    i128(increment.billed_seconds(worst) * hundred_percent),
  )

  prove every per_minute: Rate {
    earns_enough(Tariff { per_minute, increment }, bought, target) == (per_minute.units >= least)
  } by {
    worst_call_decides(Tariff { per_minute, increment }, bought, target, worst)
  }

  least
}

proof fn worst_call_decides(sold: Tariff, bought: Tariff, target: Target, worst: Seconds) {
  require target.samples.has(worst),
    every length: Seconds {
      if target.samples.has(length) { is_no_worse(length, worst, bought.increment, sold.increment) }
    }

  claim earns_enough(sold, bought, target)
    == (sold.charge(worst) * 10_000 >= bought.charge(worst) * (10_000 + target.markup.units))

  prove every length: Seconds {
    if target.samples.has(length)
        and sold.charge(worst) * 10_000 >= bought.charge(worst) * (10_000 + target.markup.units) {
      sold.charge(length) * 10_000 >= bought.charge(length) * (10_000 + target.markup.units)
    }
  } by {
    ratios_chain(
      sold.per_minute.units * 10_000,
      bought.per_minute.units * (10_000 + target.markup.units),
      bought.increment.billed_seconds(worst),
      sold.increment.billed_seconds(worst),
      bought.increment.billed_seconds(length),
      sold.increment.billed_seconds(length),
    )
  }
}

// If a / b >= c / d >= e / f, then a / b >= e / f.
proof fn ratios_chain(a: Int, b: Int, c: Int, d: Int, e: Int, f: Int) {
  require b >= 0, d > 0, f > 0, a * d >= b * c, e * d <= c * f

  claim a * f >= b * e
}

fn divide_up(amount: i128, by: i128) -> i128 {
  require amount >= 0, by > 0

  claim (result - 1) * by < amount <= result * by

  (amount + by - 1) / by
}

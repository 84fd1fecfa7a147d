import ./fixtures { priced }

fn covering(
  sold: Tariff,
  costs: [Tariff],
  markup: Markup = 0,
  lengths: Str = "1-3600",
  decimals: Decimals = 4,
) -> Tariff {
  samples = Samples.read(lengths) else panic("those are lengths")
  covering_tariff(sold, costs, Target { samples, markup, raised_decimals: decimals })
}

test "a price that earns exactly its cost plus the markup stays" {
  sold = priced(0.01025, 1, 1)
  expect covering(sold, [priced(0.01, 1, 1)], markup: 2.5) == sold
  expect covering(sold, [priced(0.01, 1, 1)], markup: 2.51) == priced(0.0103, 1, 1)
}

test "a longer increment comes first, and the rate stays if it's then enough" {
  expect covering(priced(0.020001, 1, 1), [priced(0.015, 60, 60)]) == priced(0.020001, 60, 60)
  expect covering(priced(0.05, 30, 6), [priced(0.06, 45, 1)]) == priced(0.06, 45, 6)
}

test "only a supplier with which the price fell short lends it an increment" {
  costs = [priced(0.10, 1, 1), priced(0.001, 60, 60)]
  expect covering(priced(0.10, 1, 1), costs, markup: 2.5) == priced(0.1025, 1, 1)
}

test "a new increment can't make a loss with a supplier that had none" {
  // A call of 31 s was billed for 60, and is now billed for 45.
  costs = [priced(0.02, 30, 30), priced(0.015, 45, 1)]
  expect covering(priced(0.02, 30, 30), costs) == priced(0.0267, 45, 30)
}

test "only the samples have to earn enough" {
  expect covering(priced(0.02, 1, 1), [priced(0.02, 60, 60)], lengths: "60,120")
    == priced(0.02, 1, 1)
  expect covering(priced(0.02, 30, 30), [priced(0.02, 20, 20)], lengths: "30,60")
    == priced(0.0267, 30, 30)
}

test "a free call needs no markup, and the least cost needs a whole fourth decimal" {
  expect covering(priced(0, 1, 1), [priced(0, 60, 60)], markup: 1000) == priced(0, 1, 1)
  expect covering(priced(0, 1, 1), [priced(0.00000001, 1, 1)]) == priced(0.0001, 1, 1)
}

test "the highest rates are exact, and one that a sheet can't hold is refused" {
  (highest, every_length) = (priced(92233720368.54775807, 1, 1), "1-4294967295")
  expect covering(highest, [highest], lengths: every_length) == highest
  expect covering(priced(1, 1, 1), [priced(92233720368.5477, 1, 1)])
    == priced(92233720368.5477, 1, 1)
  expect covering(priced(1, 1, 1), [priced(92233720368.54770001, 1, 1)]) fails RateTooHigh {}

  longest = priced(92233720368.54775807, 0xffff_fffe, 0xffff_ffff)
  expect covering(highest, [longest], markup: 1000, lengths: every_length) fails RateTooHigh {}
}

test "a raised rate is the lowest that has the decimals asked for" {
  costs = [priced(0.01111111, 1, 1)]
  lowest: List<Rate> = [0.02, 0.012, 0.0112, 0.01112, 0.011112, 0.0111112, 0.01111111]
  for decimals in 2..=8 {
    expect covering(priced(0, 1, 1), costs, decimals: decimals).per_minute == lowest[decimals - 2]
  }

  expect covering(priced(0, 1, 1), [priced(0.04, 1, 1)], decimals: each(2..=8))
    == priced(0.04, 1, 1)
}

test "a rate that's enough isn't rounded to those decimals" {
  expect covering(priced(0.0125, 1, 1), [priced(0.012, 60, 60)], decimals: 2)
    == priced(0.0125, 60, 60)
}

test "the highest rate that a sheet can hold depends on the decimals" {
  (sold, highest) = (priced(1, 1, 1), priced(92233720368.54775807, 1, 1))
  expect covering(sold, [highest], decimals: 8) == highest
  expect covering(sold, [highest], decimals: 7) fails RateTooHigh {}
  expect covering(sold, [priced(92233720368.54, 1, 1)], decimals: 2) == priced(92233720368.54, 1, 1)
  expect covering(sold, [priced(92233720368.54000001, 1, 1)], decimals: 2) fails RateTooHigh {}
}

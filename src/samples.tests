import ./fixtures { priced }
import ./tariff { Money }

test "a dearer rate is shown on a call of one minute" {
  expect Samples.standard().dearer_call(priced(0.02, 1, 1), than: priced(0.01, 1, 1)) == 60
}

test "an equal charge isn't dearer" {
  expect Samples.standard().dearer_call(priced(0.02, 6, 6), than: priced(0.02, 60, 60)) is none
}

test "a lower rate can be dearer just after a step of its increment" {
  expect Samples.standard().dearer_call(priced(0.01, 60, 60), than: priced(0.012, 60, 1)) == 61
}

test "only the samples are tried" {
  samples = Samples.read("60,101-120") else panic("those are lengths")
  expect samples.dearer_call(priced(0.01, 60, 60), than: priced(0.012, 60, 1)) is none
}

test "a list of lengths that makes no sense is refused" {
  expect Samples.read(each("", "0", "5,", "-5", "9-3", "1-2-3", "1.5", "4294967296")) is none
}

test "a list of lengths is read whole, and in order" {
  expect Samples.read("60, 5-9,7")?.lengths == [
    Lengths { shortest: 60, longest: 60 },
    Lengths { shortest: 5, longest: 9 },
    Lengths { shortest: 7, longest: 7 },
  ]
}

type Small = Int where 1 <= it <= 12
data SmallTariff { units: Small, first: Small, next: Small }

fn SmallTariff.tariff(self) -> Tariff { priced(Money.units(@units), @first, @next) }

test "the search finds the call that trying every length does" (
  one: SmallTariff,
  other: SmallTariff,
  shortest: Small,
) {
  (tariff, than) = (one.tariff(), other.tariff())
  dearer = List
    .filled_by(200, at => at + 1)
    .first_where(length => length >= shortest and tariff.charge(length) > than.charge(length))
  expect Lengths { shortest, longest: 200 }.dearer_call(tariff, than) == dearer

  // Steps this small have met in every way by then, so longer calls add no answer and no time.
  expect Lengths { shortest, longest: 0xffff_ffff }.dearer_call(tariff, than) == dearer
}

test "a prefix that's sold at cost is cleared at once, for calls of any length" {
  every_length = Lengths { shortest: 1, longest: 0xffff_ffff }
  for _ in 0..1000 {
    expect every_length.dearer_call(priced(0.02, 6, 6), than: priced(0.02, 60, 60)) is none
  }
}

fn steps(first: Seconds, next: Seconds) -> Increment { Increment { first, next } }

test "no call is rounded up more than the worst one" (
  bought_steps: (Small, Small),
  sold_steps: (Small, Small),
  shortest: Small,
  more: u8,
  lone: Small,
) {
  (bought, sold) = (steps(bought_steps.0, bought_steps.1), steps(sold_steps.0, sold_steps.1))
  longest = shortest + 2 * Int(more)
  samples = Samples.read("{lone},{shortest}-{longest}") else panic("those are lengths")
  tried = List.filled_by(longest - shortest + 1, at => shortest + at) + [lone]

  worst = samples.worst_call(bought, sold) else panic("there are samples")
  expect tried.has(worst)
  for length in tried {
    expect bought.billed_seconds(length) * sold.billed_seconds(worst)
      <= bought.billed_seconds(worst) * sold.billed_seconds(length)
  }
}

test "the worst call is found at once, among calls of any length" {
  every_length = Samples { lengths: [Lengths { shortest: 1, longest: 0xffff_ffff }] }
  for _ in 0..1000 {
    expect every_length.worst_call(bought: steps(60, 60), sold: steps(1, 1)) == 1
    expect every_length.worst_call(bought: steps(2, 2), sold: steps(3, 2)) == 3
    expect every_length.worst_call(bought: steps(1, 1), sold: steps(4_000_000_000, 1))
      == 4_000_000_000
  }
}

import ./tariff { Increment, Money, Rate }

fn priced(per_minute: Rate, first: Seconds, next: Seconds) -> Tariff {
  Tariff { per_minute, increment: Increment { first, next } }
}

test "a dearer rate is shown on a call of one minute" {
  expect Samples.standard().dearer_call(priced(0.02, 1, 1), than: priced(0.01, 1, 1)) == 60
}

test "an equal charge isn't dearer" {
  expect Samples.standard().dearer_call(priced(0.02, 6, 6), than: priced(0.02, 60, 60)) is none
}

test "a lower rate can be dearer just after a step of its increment" {
  expect Samples.standard().dearer_call(priced(0.01, 60, 60), than: priced(0.012, 60, 1)) == 61
}

test "only the samples are tried" {
  samples = Samples.read("60,101-120") else panic("those are lengths")
  expect samples.dearer_call(priced(0.01, 60, 60), than: priced(0.012, 60, 1)) is none
}

test "a list of lengths that makes no sense is refused" {
  expect Samples.read(each("", "0", "5,", "-5", "9-3", "1-2-3", "1.5", "4294967296")) is none
}

test "a list of lengths is read whole, and in order" {
  expect Samples.read("60, 5-9,7")?.lengths == [
    Lengths { shortest: 60, longest: 60 },
    Lengths { shortest: 5, longest: 9 },
    Lengths { shortest: 7, longest: 7 },
  ]
}

type Small = Int where 1 <= it <= 12
data SmallTariff { units: Small, first: Small, next: Small }

fn SmallTariff.tariff(self) -> Tariff { priced(Money.units(@units), @first, @next) }

test "the search finds the call that trying every length does" (
  one: SmallTariff,
  other: SmallTariff,
  shortest: Small,
) {
  (tariff, than) = (one.tariff(), other.tariff())
  dearer = List
    .filled_by(200, at => at + 1)
    .first_where(length => length >= shortest and tariff.charge(length) > than.charge(length))
  expect Lengths { shortest, longest: 200 }.dearer_call(tariff, than) == dearer

  // Steps this small have met in every way by then, so longer calls add no answer and no time.
  expect Lengths { shortest, longest: 0xffff_ffff }.dearer_call(tariff, than) == dearer
}

test "a prefix that's sold at cost is cleared at once, for calls of any length" {
  every_length = Lengths { shortest: 1, longest: 0xffff_ffff }
  for _ in 0..1000 {
    expect every_length.dearer_call(priced(0.02, 6, 6), than: priced(0.02, 60, 60)) is none
  }
}

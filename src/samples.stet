// The call lengths that are tried, and the search among them for a call that one tariff charges
// more for than another does, or that one increment rounds up the most beside another.
import ./tariff { Increment, Seconds, Tariff, parse_seconds, whole_steps_are_billed_exactly }

// Every length from `shortest` to `longest`.
pub data Lengths { shortest: Seconds, longest: Seconds } where shortest <= longest

pub data Samples { lengths: List<Lengths> }

// A minute comes first, since it shows a difference in rates most plainly.
pub fn Samples.standard() -> Samples {
  claim every length: Seconds { result.has(length) == (length <= 3600) }

  Samples {
    lengths: [Lengths { shortest: 60, longest: 60 }, Lengths { shortest: 1, longest: 3600 }],
  }
}

pub spec fn Samples.has(self, length: Int) -> Bool {
  any lengths in @lengths { lengths.shortest <= length <= lengths.longest }
}

// Returns the first sample for which `tariff` charges more than `than`.
pub fn Samples.dearer_call(self, tariff: Tariff, than: Tariff) -> Seconds? {
  claim if result is some(length) { @has(length) and tariff.charge(length) > than.charge(length) }
  claim if result is none {
    every length: Seconds {
      if @has(length) { tariff.charge(length) <= than.charge(length) }
    }
  }

  for lengths in @lengths {
    if lengths.dearer_call(tariff, than) is some(length) { return length }
  }

  none
}

// A charge stays level until the next step of its increment, and the other charge never falls. So
// only the first second of each step has to be priced.
fn Lengths.dearer_call(self, tariff: Tariff, than: Tariff) -> Seconds? {
  claim if result is some(length) {
    @shortest <= length <= @longest and tariff.charge(length) > than.charge(length)
  }

  claim if result is none {
    every length: Seconds {
      if @shortest <= length <= @longest { tariff.charge(length) <= than.charge(length) }
    }
  }

  last = @last_to_try(tariff, than)
  var length: Int = @shortest
  while length <= last and not stays_cheaper(tariff, than, length) {
    // No shorter call was dearer, even among those that were stepped over.
    invariant every tried: Seconds {
      if @shortest <= tried < length { tariff.charge(tried) <= than.charge(tried) }
    }

    if tariff.charge(length) > than.charge(length) { return length }
    length = tariff.increment.billed_seconds(length) + 1
  }

  none
}

spec fn is_never_dearer(tariff: Tariff, than: Tariff, shortest: Int, longest: Int) -> Bool {
  every length: Seconds {
    if shortest <= length <= longest { tariff.charge(length) <= than.charge(length) }
  }
}

// Once both first steps are past, the two increments fall into a pattern that repeats. A rate
// that's no higher can't gain from one round of it to the next, so one round is enough to try.
fn Lengths.last_to_try(self, tariff: Tariff, than: Tariff) -> Seconds {
  claim result <= @longest
  claim if is_never_dearer(tariff, than, @shortest, result) {
    is_never_dearer(tariff, than, @shortest, @longest)
  }

  if tariff.per_minute > than.per_minute { return @longest }
  start = max(@shortest, max(tariff.increment.first, than.increment.first))
  end = i128(start) + i128(tariff.increment.next) * i128(than.increment.next)
  if end >= i128(@longest) { return @longest }

  prove every length: Seconds {
    if length >= start and is_never_dearer(tariff, than, start, Int(end)) {
      tariff.charge(length) <= than.charge(length)
    }
  } by {
    one_round_decides(tariff, than, start, length)
  }

  Int(end)
}

proof fn one_round_decides(tariff: Tariff, than: Tariff, start: Seconds, length: Seconds) {
  require tariff.per_minute <= than.per_minute, start <= length
  require start >= tariff.increment.first, start >= than.increment.first
  require is_never_dearer(tariff, than, start, start + tariff.increment.next * than.increment.next)

  claim tariff.charge(length) <= than.charge(length)

  round = tariff.increment.next * than.increment.next
  if length > start + round {
    one_round_decides(tariff, than, start, length - round)
    whole_steps_are_billed_exactly(tariff.increment, length - round, than.increment.next)
    whole_steps_are_billed_exactly(than.increment, length - round, tariff.increment.next)
  }
}

// Whether it's plain that `tariff` charges no more than `than` for any call from this length up.
// That ends the search at once for most pairs of rows.
fn stays_cheaper(tariff: Tariff, than: Tariff, length: Seconds) -> Bool {
  claim if result {
    every longer: Seconds {
      if longer >= length { tariff.charge(longer) <= than.charge(longer) }
    }
  }

  if tariff.per_minute > than.per_minute { return false }
  if tariff.increment == than.increment { return true }

  // The margin on the seconds that were spoken covers the most that rounding can add.
  most_billed = max(tariff.increment.first, length + tariff.increment.next - 1)
  i128(tariff.per_minute.units) * i128(most_billed) <= i128(than.per_minute.units) * i128(length)
}

// Whether `bought` bills no more at `length` than at `worst`, for each second that `sold` does.
pub spec fn is_no_worse(
  length: Seconds,
  worst: Seconds,
  bought: Increment,
  sold: Increment,
) -> Bool {
  bought.billed_seconds(length) * sold.billed_seconds(worst)
    <= bought.billed_seconds(worst) * sold.billed_seconds(length)
}

spec fn is_worst(
  worst: Seconds,
  shortest: Int,
  longest: Int,
  bought: Increment,
  sold: Increment,
) -> Bool {
  every length: Seconds {
    if shortest <= length <= longest { is_no_worse(length, worst, bought, sold) }
  }
}

// Returns a sample for which `bought` bills the most for each second that `sold` does. Whatever the
// rates, no other call earns less for what it costs.
pub fn Samples.worst_call(self, bought: Increment, sold: Increment) -> Seconds? {
  claim if result is some(worst) { @has(worst) }
  claim every length: Seconds {
    if @has(length) {
      result is some(worst) and is_no_worse(length, worst, bought, sold)
    }
  }

  var worst = (try @lengths.first()).shortest
  if bought == sold { return worst }

  for lengths in @lengths {
    worst = worse_of(worst, lengths.worst_call(bought, sold), bought, sold)
  }

  worst
}

// Once both first steps are past, each round of the two increments adds the same to both bills.
// That only brings a ratio nearer to 1, and a call that fills its last step is at 1 or above. So
// one round is enough to try.
fn Lengths.worst_call(self, bought: Increment, sold: Increment) -> Seconds {
  claim @shortest <= result <= @longest, is_worst(result, @shortest, @longest, bought, sold)

  start = max(@shortest, max(bought.first, sold.first))
  end = min(i128(start) + i128(bought.next) * i128(sold.next), i128(@longest))
  worst = Lengths { shortest: @shortest, longest: Int(end) }.worst_step(bought, sold)

  prove every length: Seconds {
    if end < length <= @longest { is_no_worse(length, worst, bought, sold) }
  } by {
    one_round_has_the_worst(worst, bought, sold, start, length)
  }

  worst
}

proof fn one_round_has_the_worst(
  worst: Seconds,
  bought: Increment,
  sold: Increment,
  start: Seconds,
  length: Seconds,
) {
  require start >= bought.first, start >= sold.first, start <= length
  require is_worst(worst, start, start + bought.next * sold.next, bought, sold)

  claim is_no_worse(length, worst, bought, sold)

  round = bought.next * sold.next
  if length > start + round {
    // A call that fills its last step is at 1 or above, so the worst one is too.
    filled = sold.billed_seconds(start)
    prove sold.billed_seconds(filled) == filled
    prove sold.billed_seconds(worst) <= bought.billed_seconds(worst)

    one_round_has_the_worst(worst, bought, sold, start, length - round)
    whole_steps_are_billed_exactly(bought, length - round, sold.next)
    whole_steps_are_billed_exactly(sold, length - round, bought.next)
  }
}

// Only the last second of a step that's sold has to be tried, and only if it reaches a new step
// that's bought.
fn Lengths.worst_step(self, bought: Increment, sold: Increment) -> Seconds {
  claim @shortest <= result <= @longest, is_worst(result, @shortest, @longest, bought, sold)

  var worst = @shortest, length: Int = @shortest
  while length <= @longest {
    // No shorter call was worse, even among those that were stepped over.
    invariant is_worst(worst, @shortest, length - 1, bought, sold)

    last = min(sold.billed_seconds(length), @longest)
    prove every skipped: Seconds {
      if length <= skipped <= bought.billed_seconds(last) {
        is_no_worse(skipped, last, bought, sold)
      }
    } by {
      prove bought.billed_seconds(skipped) <= bought.billed_seconds(last)
      prove sold.billed_seconds(last) <= sold.billed_seconds(skipped)
    }

    worst = worse_of(worst, last, bought, sold)
    length = bought.billed_seconds(last) + 1
  }

  worst
}

fn worse_of(one: Seconds, other: Seconds, bought: Increment, sold: Increment) -> Seconds {
  claim result == one or result == other
  claim every length: Seconds {
    if is_no_worse(length, one, bought, sold) or is_no_worse(length, other, bought, sold) {
      is_no_worse(length, result, bought, sold)
    }
  }

  is_other_worse = i128(bought.billed_seconds(other)) * i128(sold.billed_seconds(one))
    > i128(bought.billed_seconds(one)) * i128(sold.billed_seconds(other))
  if is_other_worse { other } else { one }
}

Lengths is Shown {
  fn text(self) -> Text {
    if @shortest == @longest { "{@shortest}" } else { "{@shortest}-{@longest}" }
  }
}

pub Samples is Shown {
  fn text(self) -> Text { @lengths.map(lengths => "{lengths}").join(",") }
}

pub Samples is FromText {
  misfit = "must be seconds from 1 up, or ranges of them, as in 30,60-180"

  fn read(text: Str) -> Samples? {
    var lengths = List<Lengths>()
    for part in text.split(',') {
      (from, to) = part.cut('-')
      shortest = try parse_seconds(from)
      longest = try parse_seconds(to else from)
      if shortest > longest { return none }
      lengths.push(Lengths { shortest, longest })
    }

    Samples { lengths }
  }
}

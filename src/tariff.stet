// What a call is charged: a rate by the minute, applied to a length that's been rounded up.

// An amount of money, to a millionth of a cent.
pub type Money = Decimal(8)
pub type Rate = Money where it >= 0
pub type Seconds = Int where 1 <= it <= 0xffff_ffff

// How many decimals a sheet's rates are to have.
pub type Decimals = Int where 2 <= it <= 8

// A call is billed for `first` seconds at least, and then in steps of `next`. It's written 30/6.
pub data Increment { first: Seconds, next: Seconds }

pub data Tariff { per_minute: Rate, increment: Increment }

// A charge counts sixtieths of a millionth of a cent. One second at any rate is a whole number of
// those, so a charge is never rounded.
pub type Charge = i128

const seconds_per_minute = 60

pub fn parse_seconds(text: Str) -> Seconds? { Seconds.of(try text.trim().parse_digits(10)) }

// What a 1 in the last of these decimals is worth, in a Rate's units.
pub table last_place(decimals: Decimals) -> Int {
  2    => 1_000_000
  3    => 100_000
  4    => 10_000
  5    => 1000
  6    => 100
  7    => 10
  else => 1
}

// Whether the rate can be written exactly with this many decimals.
pub spec fn fits_in(rate: Rate, decimals: Decimals) -> Bool {
  rate.units % 10.pow(8 - decimals) == 0
}

pub fn needs_more_decimals(rate: Rate, decimals: Decimals) -> Bool {
  claim result == not fits_in(rate, decimals)

  rate.units % last_place(decimals) != 0
}

// Whether a bill can show this many seconds.
spec fn Increment.is_billable(self, seconds: Int) -> Bool {
  seconds >= @first and (seconds - @first) % @next == 0
}

pub fn Increment.billed_seconds(self, length: Seconds) -> Int {
  claim result >= length and @is_billable(result)

  // Nobody pays for a step that their call didn't reach.
  claim result == @first or result - @next < length
  claim never panics

  if length <= @first { @first } else { @first + (length - @first).ceil_div(@next) * @next }
}

pub fn Tariff.charge(self, length: Seconds) -> Charge {
  claim result == @per_minute.units * @increment.billed_seconds(length)
  claim never panics

  i128(@per_minute.units) * i128(@increment.billed_seconds(length))
}

// Hanging up sooner never costs more.
pub proof fn longer_calls_cost_no_less(tariff: Tariff, shorter: Seconds, longer: Seconds) {
  require shorter <= longer

  claim tariff.charge(shorter) <= tariff.charge(longer)
}

pub proof fn whole_steps_are_billed_exactly(increment: Increment, length: Seconds, steps: Seconds) {
  require length >= increment.first, length + steps * increment.next <= 0xffff_ffff

  claim increment.billed_seconds(length + steps * increment.next)
    == increment.billed_seconds(length) + steps * increment.next
}

pub Increment is Shown {
  fn text(self) -> Text { "{@first}/{@next}" }
}

pub Tariff is Shown {
  fn text(self) -> Text { "{rate_text(@per_minute)}/min {@increment}" }
}

// Writes a rate with four places, or more if it has them. A rate is the charge for a minute, so
// it's written as that charge.
pub fn rate_text(rate: Rate) -> Text { charge_text(i128(rate.units) * seconds_per_minute) }

// Writes a rate with exactly this many places. Only zeros are left off.
pub fn fixed_rate_text(rate: Rate, decimals: Decimals) -> Text {
  proved require fits_in(rate, decimals)

  // Rule 12. The text has this many places, and they give the rate's exact value.
  claim result.size > decimals + 1 and result[result.size - decimals - 1] == '.'
  claim result.bytes == fixed_point_text(rate.units / 10.pow(8 - decimals), decimals) by {
    cases decimals
  }

  fraction = rate.units % 100_000_000 / last_place(decimals)
  "{rate.units / 100_000_000}.{fraction.zero_pad(decimals)}"
}

// Writes a charge in whole currency units, cut off after 13 places. A charge either ends within 10
// places or repeats a 3 or a 6 from there on.
pub fn charge_digits(charge: Charge) -> Text {
  require charge >= 0

  per_unit: i128 = seconds_per_minute * 100_000_000
  fraction = charge % per_unit * 10_000_000_000_000 / per_unit
  "{charge / per_unit}.{Int(fraction).zero_pad(13)}"
}

// Writes a charge exactly, with four places at least. A digit that repeats forever is shown three
// times or more, as in 0.011666...
pub fn charge_text(charge: Charge) -> Text {
  require charge >= 0

  var text = charge_digits(charge)
  shortest = text.size - 9
  repeats = not text.ends_with("0")
  surplus = if repeats { text.last_bytes(1).repeat(4) } else { "0" }
  while text.size > shortest and text.ends_with(surplus) { text.truncate(text.size - 1) }
  if repeats { text.add("...") }
  text
}

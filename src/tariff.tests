fn billed(first: Seconds, next: Seconds, length: Seconds) -> Int {
  Increment { first, next }.billed_seconds(length)
}

fn by_the_second(per_minute: Rate, length: Seconds) -> Text {
  charge_text(Tariff { per_minute, increment: Increment { first: 1, next: 1 } }.charge(length))
}

test "a length is rounded up to the increment" {
  expect [1, 60, 61].map(length => billed(60, 60, length)) == [60, 60, 120]
  expect [1, 30, 31, 36, 37].map(length => billed(30, 6, length)) == [30, 30, 36, 36, 42]

  // The steps count from the end of the first interval, and not from the start of the call.
  expect billed(45, 10, 46) == 55
}

test "a charge is written exactly" {
  expect by_the_second(0, 60) == "0.0000"
  expect by_the_second(0.012, 90) == "0.0180"
  expect by_the_second(12.34567891, 60) == "12.34567891"
  expect by_the_second(0.01, 70) == "0.011666..."
  expect by_the_second(20, 1) == "0.3333..."
  expect by_the_second(0.00000001, 1) == "0.0000000001666..."
}

test "the longest call at the highest rate is still exact" {
  expect by_the_second(92233720368.54775807, 0xffff_ffff) == "6602346874651466125.9370386775"
}

test "a charge's text reads back as that very charge" (whole: u32, sixtieths: u8, places: Places) {
  per_unit: i128 = 60 * 100_000_000
  charge = i128(whole) * i128(10.pow(places)) + i128(sixtieths)
  text = charge_text(charge)
  (units, some(fraction)) = text.trim_suffix("...").cut('.') else panic("it has a point")
  digits = i128("{units}{fraction}".to_u64() else panic("the rest is digits"))
  scale = i128(10.pow(fraction.size))

  // A digit that repeats forever adds that many ninths of the last place.
  ninths = if text.ends_with("...") { digits % 10 } else { 0 }
  expect (9 * digits + ninths) * per_unit == 9 * charge * scale
  expect fraction.size >= 4

  // The CSV has the same number, cut off after 13 places.
  padding = if ninths == 0 { "0" } else { fraction.last_bytes(1) }
  expect charge_digits(charge) == "{units}.{fraction}{padding.repeat(13 - fraction.size)}"
}

type Places = Int where 0 <= it <= 6

test "a rate's fixed text has that many decimals, and reads back as that very rate" (
  drawn: Rate,
  decimals: Decimals,
) {
  rate: Rate = drawn.round(decimals, :down) else panic("it's no higher than it was")
  text = fixed_rate_text(rate, decimals)
  expect text.cut('.').1?.size == decimals
  expect Money.read(text) == rate
}

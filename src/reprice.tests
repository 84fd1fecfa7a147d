import ./fixtures { by_alpha, carrier_of, day, written }
import ./notice { NoticeRule }
import ./samples { Samples }

const cheap: List<Str> = ["*,0.001,1/1,2020-01-01,"]

// The rows of the sheet that's sent on 2027-01-08.
fn rows_of(carrier: Carrier, days: Int = 7, decimals: Decimals? = none) -> List<Text> {
  settings = Settings {
    today: day("2027-01-08"),
    samples: Samples.standard(),
    notice: NoticeRule { days, covers_cuts: false },
  }

  repriced = corrected(carrier, settings, 0, decimals)
  written(repriced.rates, decimals).lines()[1..].map(line => "{line}")
}

test "a loss is only mended from the start, and for as long as it lasts" {
  carrier = carrier_of(customer: ["44,0.02,1/1,2026-01-01,"], routes: by_alpha, alpha: [
    "44,0.05,1/1,2026-01-01,", "44,0.03,1/1,2027-01-14,", "44,0.01,1/1,9999-12-31,",
  ])
  expect rows_of(carrier) == [
    "44,,0.0200,1/1,2026-01-01,,",
    "44,,0.0300,1/1,2027-01-15,2027-01-08,repriced",
    "44,,0.0200,1/1,9999-12-31,2027-01-08,repriced",
  ]
}

test "a new row replaces all of mine for its prefix and day" {
  twice = "44,0.02,1/1,2027-02-01,"
  carrier = carrier_of(customer: [twice, twice], routes: by_alpha, alpha: ["4,0.03,1,2026-01-01,"])
  expect rows_of(carrier) == ["44,,0.0300,1/1,2027-02-01,2027-01-08,repriced"]
}

test "a prefix that I price myself is blocked, and one that I don't is removed" {
  carrier = carrier_of(
    customer: ["4,0.02,1/1,2026-01-01,", "44,0.02,1/1,2026-01-01,"],
    routes: ["45,alpha,2020-01-01", "45,removed,2027-03-01"],
    alpha: cheap,
  )
  expect rows_of(carrier).filter(row => row.ends_with("repriced")) == [
    "4,,blocked,,2027-01-15,2027-01-08,repriced",
    "44,,blocked,,2027-01-15,2027-01-08,repriced",
    "45,,0.0200,1/1,2027-01-15,2027-01-08,repriced",
    "45,,removed,,2027-03-01,2027-01-08,repriced",
  ]
}

test "a removal of mine gives way to a price, if the shorter prefix's is now wrong for it" {
  carrier = carrier_of(
    customer: ["4,0.02,1/1,2026-01-01,", "44,0.01,1/1,2026-01-01,", "44,removed,,2027-02-01,"],
    routes: by_alpha,
    alpha: ["4,0.03,1/1,2026-01-01,", "44,0.01,1/1,2026-01-01,"],
  )
  expect rows_of(carrier)[2..]
    == ["44,,0.0100,1/1,2026-01-01,,", "44,,0.0200,1/1,2027-02-01,2027-01-08,repriced"]
}

test "sending the sheet announces the rows that weren't yet, unless they're undated and past" {
  carrier = carrier_of(
    customer: [
      "1,0.02,1/1,2027-01-07,",
      "2,0.02,1/1,2027-01-08,",
      "3,0.02,1/1,2027-01-07,2027-01-09",
      "4,removed,,2027-02-01,2027-01-07",
    ],
    routes: by_alpha,
    alpha: cheap,
  )
  expect rows_of(carrier) == [
    "1,,0.0200,1/1,2027-01-07,,",
    "2,,0.0200,1/1,2027-01-08,2027-01-08,",
    "3,,0.0200,1/1,2027-01-07,2027-01-08,",
    "4,,removed,,2027-02-01,2027-01-07,",
  ]
}

test "a start past the calendar's end is refused" {
  carrier = carrier_of(customer: ["44,0,1/1,2026-01-01,"], routes: by_alpha, alpha: cheap)
  last = time.days_between(day("2027-01-08"), day("9999-12-31"))
  expect rows_of(carrier, days: last)[1] == "44,,0.0010,1/1,9999-12-31,2027-01-08,repriced"
  expect rows_of(carrier, days: each(last + 1, Int.max_value())) fails :start_too_late
}

test "a rate that's too high is only refused if some number needs it" {
  longer = List.filled_by(10, digit => "44{digit},0.01,1/1,2026-01-01,")
  (sold, dear) = ("44,0.02,1/1,2026-01-01,", "44,92233720368.54775807,1/1,2027-02-01,")
  expect rows_of(carrier_of([sold], by_alpha, alpha: [dear, longer.join("\n")])).size == 1
  expect rows_of(carrier_of([sold], by_alpha, alpha: [
    dear,
    longer[1..].join("\n"),
  ])) fails :rate_too_high("44", _)
}

test "a rate of mine that needs more decimals is refused, whether it's past, in force or to come" {
  carrier = carrier_of(
    customer: [
      "5,0.0121,1/1,2027-03-01,",
      "44,0.0120,1/1,2026-01-01,",
      "44,0.0125,1/1,2020-01-01,",
      "5,0.01200001,1/1,2026-01-01,",
    ],
    routes: by_alpha,
    alpha: cheap,
  )
  expect rows_of(carrier, decimals: 3) fails :too_many_decimals("customer.csv", [2, 4, 5])
  expect rows_of(carrier, decimals: each(4..=7)) fails :too_many_decimals("customer.csv", [5])
  expect rows_of(carrier, decimals: 8).size == 4
}

test "such a rate isn't refused if a new row takes it off the sheet" {
  carrier = carrier_of(
    customer: ["44,0.0125,1/1,2027-01-15,", "53,0.0125,1/1,2027-02-01,"],
    routes: by_alpha,
    alpha: ["44,0.0131,1/1,2026-01-01,"],
  )
  expect rows_of(carrier, decimals: 3) == [
    "44,,0.014,1/1,2027-01-15,2027-01-08,repriced",
    "53,,blocked,,2027-02-01,2027-01-08,repriced",
  ]
}

test "if new rows would keep such a rate, the row that they took it from is named once" {
  alpha: List<Str> = each(
    ["44,0.012,60/60,2026-01-01,"],
    ["44,0.02,1/1,2026-01-01,", "44,0.01,1/1,2027-03-01,"],
    ["44,0.02,1/1,2026-01-01,", "441,0.01,1/1,2026-01-01,", "442,0.01,1/1,2026-01-01,"],
  )
  carrier = carrier_of(["44,0.0125,1/1,2027-02-01,"], by_alpha, alpha)
  expect rows_of(carrier, decimals: 3) fails :too_many_decimals("customer.csv", [2])
}

import ./fixtures { day, rates }

// The dates on which 4470 has short notice, if it was 0.02/min 6/6 and then had these rows.
fn short_notice_dates(rows: List<Str>, days: Days = 7, covers_cuts: Bool = false) -> List<Text> {
  sheet = rates("customer.csv", rows + ["44,0.02,6/6,2026-01-01,"])
  NoticeRule { days, covers_cuts, sent: day("2027-01-08") }.short_notices(
    sheet,
    "4470",
    Samples.standard(),
  ).map(short => "{short.effective}")
}

test "a rise needs the whole period, and not a day more" {
  expect short_notice_dates(["44,0.03,6/6,2027-01-08,"]) == ["2027-01-08"]
  expect short_notice_dates(["44,0.03,6/6,2027-01-14,"]) == ["2027-01-14"]
  expect short_notice_dates(["44,0.03,6/6,2027-01-15,"]).is_empty()
  expect short_notice_dates(["44,0.03,6/6,2027-01-08,"], days: 0).is_empty()
  expect short_notice_dates(["44,0.03,6/6,9999-12-31,"], days: Int.max_value()) == ["9999-12-31"]
}

test "a row's own date of announcement is the one that counts" {
  expect short_notice_dates(["44,0.03,6/6,2027-01-09,2027-01-02"]).is_empty()
  expect short_notice_dates(["44,0.03,6/6,2027-03-01,2027-02-27"]) == ["2027-03-01"]
  expect short_notice_dates(["44,0.03,6/6,2027-01-07,2027-01-08"], days: 0) == ["2027-01-07"]
  expect short_notice_dates(["44,0.03,6/6,2027-01-07,"]).is_empty()
}

test "a cut needs notice only if the rule says so" {
  expect short_notice_dates(["44,0.01,6/6,2027-01-09,"]).is_empty()
  expect short_notice_dates(["44,0.01,6/6,2027-01-09,"], covers_cuts: true) == ["2027-01-09"]
  expect short_notice_dates(["447,0.02,6/6,2027-01-09,"], covers_cuts: true).is_empty()
}

test "a rise can't be hidden" {
  rows: List<Str> = match each(0..5) {
    0 => ["447,0.03,6/6,2027-01-10,"]
    1 => ["44,0.019,60/60,2027-01-10,"]
    2 => ["447,0.01,6/6,2026-01-01,", "447,removed,,2027-01-10,"]
    3 => ["44,blocked,,2027-01-09,", "44,0.03,6/6,2027-01-10,"]
    else => ["44,0.01,6/6,2027-01-09,", "44,0.015,6/6,2027-01-10,"]
  }

  expect short_notice_dates(rows) == ["2027-01-10"]
}

test "a rise for a short prefix doesn't reach a longer one" {
  expect short_notice_dates(["447,0.02,6/6,2026-01-01,", "44,0.03,6/6,2027-01-09,"]).is_empty()
}

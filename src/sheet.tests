import ./fixtures { day }

fn sheet_of(rows: [(Str, Str, Terms<Int>)]) -> Sheet<Int> {
  var sheet = Sheet<Int>.new("test.csv")
  for at, (prefix, effective, terms) in rows {
    sheet.add(Row { prefix, effective: day(effective), terms, line: at + 1 })
  }

  sheet
}

fn Sheet.line_for<T: Equal>(self, number: Str, date: Str) -> Size? {
  @lookup(number, day(date))?.line
}

test "the longest prefix wins, but only once it's in force" {
  sheet = sheet_of([("447", "2027-02-01", :offered(9)), ("44", "2027-01-01", :offered(1))])
  expect sheet.line_for("4470", "2026-12-31") is none
  expect sheet.line_for("4470", "2027-01-31") == 2
  expect sheet.line_for("4470", "2027-02-01") == 1
  expect sheet.line_for("4420", "2027-02-01") == 2
  expect sheet.line_for("33", "2027-02-01") is none
}

test "a newer row for a short prefix doesn't replace a longer prefix" {
  sheet = sheet_of([("447", "2020-01-01", :offered(9)), ("44", "2027-01-01", :offered(1))])
  expect sheet.line_for("4470", "9999-12-31") == 1
}

test "a removed prefix falls back on a shorter one, and a blocked one doesn't" {
  sheet = sheet_of([
    ("", "2027-01-01", :offered(1)),
    ("447", "2027-03-01", :removed),
    ("447", "2027-02-01", :blocked),
  ])
  expect sheet.line_for("4470", "2027-02-28") == 3
  expect sheet.line_for("4470", "2027-03-01") == 1
  expect sheet.change_dates("4470") == ["2027-01-01", "2027-02-01", "2027-03-01"].map(day)
}

test "of two rows for one prefix and date, the later line is used" {
  sheet = sheet_of([("44", "2027-01-01", :offered(2)), ("44", "2027-01-01", :offered(1))])
  expect sheet.line_for("44", "2027-01-01") == 2
}

test "rows conflict if they share a prefix and a date, and disagree" {
  sheet = sheet_of([
    ("44", "2027-01-01", :offered(1)),
    ("44", "2027-03-01", :offered(2)),
    ("447", "2027-01-01", :offered(3)),
    ("447", "2027-01-01", :offered(3)),
    ("44", "2027-01-01", :blocked),
    ("44", "2027-01-01", :offered(1)),
  ])
  expect sheet.conflicts().map(found => (found.rows.map(row => row.line), found.ends))
    == [([1, 5, 6], day("2027-03-01"))]
}

test "one row that disagrees is a conflict, wherever it stands among those that agree" {
  odd_one = each(0..4)
  rates = List.filled_by(4, at => if at == odd_one { 2 } else { 1 })
  sheet = sheet_of(rates.map(rate => ("44", "2027-01-01", :offered(rate))))
  expect sheet.conflicts().map(found => found.rows.map(row => row.line)) == [[1, 2, 3, 4]]
}

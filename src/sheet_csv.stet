// Writes a rate sheet as CSV that `parse` reads back.
import csv
import ./parse
import ./precision { row_fits_in, sheet_fits_in }
import ./sheet { Row, Sheet, prefix_text }
import ./tariff { Decimals, Tariff, fixed_rate_text, rate_text }

const header: List<Text> = [
  "prefix", "destination", "rate", "increment", "effective", "announced", "note",
]

// Hands `add` the rows by prefix, then by effective date, and then in the order they were added.
// Without a limit, each rate has four, or more if it needs them.
pub fn rate_sheet<E>(rates: Sheet<Tariff>, decimal_limit: Decimals?, add: fn([u8]) fails E) {
  proved require sheet_fits_in(rates, decimal_limit)

  // A writer for people would put a mark before a destination such as "+44 mobile".
  var writer = csv.Writer.for_programs(',', line_ending: :lf)
  writer.write_row(header)
  add(writer.take_text())
  for prefix in rates.prefixes().sorted() {
    for row in rates.history(prefix) { writer.write_row(cells(row, decimal_limit)) }
    add(writer.take_text())
  }
}

fn cells(row: Row<Tariff>, decimal_limit: Decimals?) -> List<Text> {
  proved require row_fits_in(row, decimal_limit)

  (rate, increment): (Text, Text) = match row.terms {
    :offered(tariff) => (
      if decimal_limit is some(decimals) {
        fixed_rate_text(tariff.per_minute, decimals)
      } else {
        rate_text(tariff.per_minute)
      },
      "{tariff.increment}",
    )
    :blocked => ("blocked", "")
    :removed => ("removed", "")
  }

  announced = row.announced.map(date => "{date}") else ""
  written: List<Text> = [
    prefix_text(row.prefix),
    row.destination,
    rate,
    increment,
    "{row.effective}",
    announced,
    row.note,
  ]

  // Commas that were harmless among another sheet's separators mustn't get this one refused.
  if parse.could_hide_a_row(written, ',') {
    written.map(cell => cell.lines().join(" "))
  } else {
    written
  }
}

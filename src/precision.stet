// Whether a sheet's rates fit in a limit on their decimals. The repricer makes sure that they do,
// and the writer of sheets relies on it.
import ./sheet { Row, Sheet }
import ./tariff { Decimals, Tariff, fits_in, needs_more_decimals }

// Whether the row has no rate that needs more decimals than the limit, if there is one.
pub spec fn row_fits_in(row: Row<Tariff>, decimal_limit: Decimals?) -> Bool {
  if decimal_limit is some(decimals) and row.terms is :offered(tariff) {
    fits_in(tariff.per_minute, decimals)
  } else {
    true
  }
}

pub spec fn sheet_fits_in(rates: Sheet<Tariff>, decimal_limit: Decimals?) -> Bool {
  every prefix: Text {
    every row in rates.history(prefix) { row_fits_in(row, decimal_limit) }
  }
}

// The lines, in order, whose rates need more decimals than these.
pub fn lines_with_more_decimals(rates: Sheet<Tariff>, decimals: Decimals) -> List<Size> {
  claim result.is_empty() == sheet_fits_in(rates, decimals)

  var lines = List<Size>()
  prefixes = rates.prefixes()
  for at, prefix in prefixes {
    invariant lines.is_empty() == every done in prefixes[..at] {
      every row in rates.history(done) { row_fits_in(row, decimals) }
    }

    spec was_empty = lines.is_empty()
    history = rates.history(prefix)
    for index, row in history {
      invariant lines.is_empty()
        == (was_empty and every done in history[..index] { row_fits_in(done, decimals) })

      if row.terms is :offered(tariff) and needs_more_decimals(tariff.per_minute, decimals) {
        lines.push(row.line)
      }
    }
  }

  lines.sort()
  lines.dedup()  // Repricing can make several rows from one line.
  lines
}

// Writes the findings as CSV, with a row for each and none of a range's exceptions left out.
import csv
import time { Date }
import ./carrier { Carrier, Price }
import ./findings { Finding }
import ./sheet { Conflict, prefix_text }
import ./tariff { Seconds, charge_digits }

const header: List<Text> = [
  "problem", "prefix", "except", "from", "through", "example", "date",
  "supplier", "seconds", "charge", "compared_with", "rows",
]

// The cells that depend on the kind of problem.
data Evidence {
  supplier: Text = "",
  seconds: Text = "",
  charge: Text = "",
  compared_with: Text = "",
  rows: List<Text>,
}

pub fn text(found: [Finding], carrier: Carrier, today: Date) -> Text {
  var writer = csv.Writer.for_people(',', line_ending: :lf)
  writer.write_row(header)
  for finding in found {
    shown = evidence(finding, carrier.routes.name)
    writer.write_row([
      finding.spell.problem.kind().name,
      prefix_text(finding.range.prefix),
      finding.range.except.join(" "),
      "{finding.spell.begins}",
      finding.spell.last_day().map(last => "{last}") else "",
      prefix_text(finding.range.example),
      "{finding.example_date(today)}",
      shown.supplier,
      shown.seconds,
      shown.charge,
      shown.compared_with,
      shown.rows.join(" "),
    ])
  }

  writer.take_text()
}

fn evidence(finding: Finding, routes_name: Str) -> Evidence {
  match finding.spell.problem {
    :below_cost(loss) => Evidence {
      ..comparison(loss.sold, loss.bought, loss.length),
      supplier: loss.supplier,
    }
    :no_route(gap) => {
      var rows: List<Text> = [place(gap.sold)]
      if gap.route is some(row) { rows.push("{routes_name}:{row.line}") }
      Evidence { rows }
    }
    :short_notice(short) => comparison(short.after, short.before, short.length)
    :rate_conflict(conflict) => conflicting_rows(conflict)
    :route_conflict(conflict) => conflicting_rows(conflict)
  }
}

fn comparison(price: Price, other: Price, length: Seconds) -> Evidence {
  Evidence {
    seconds: "{length}",
    charge: charge_digits(price.tariff.charge(length)),
    compared_with: charge_digits(other.tariff.charge(length)),
    rows: [place(price), place(other)],
  }
}

fn conflicting_rows<T>(conflict: Conflict<T>) -> Evidence {
  Evidence { rows: conflict.rows.map(row => "{conflict.sheet}:{row.line}") }
}

fn place(price: Price) -> Text { "{price.sheet}:{price.row.line}" }

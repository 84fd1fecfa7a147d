// Helpers that the tests of several modules share.
import time { Date }
import ./carrier { Carrier }
import ./parse
import ./sheet { Sheet }
import ./sheet_csv
import ./tariff { Decimals, Increment, Rate, Seconds, Tariff }

// Routes every number to alpha.
pub const by_alpha: List<Str> = ["*,alpha,2020-01-01"]

// The header of a sheet that the program writes.
pub const written_header = "prefix,destination,rate,increment,effective,announced,note\n"

pub fn day(text: Str) -> Date { Date.parse(text) else panic("that's a date") }

pub fn priced(per_minute: Rate, first: Seconds, next: Seconds) -> Tariff {
  Tariff { per_minute, increment: Increment { first, next } }
}

// Each row is a line of prefix, rate, increment, effective and announced. The first is line 2.
pub fn rates(name: Str, rows: [Str]) -> Sheet<Tariff> {
  parse.rate_sheet(name, "prefix,rate,increment,effective,announced\n{rows.join("\n")}").sheet
}

pub fn carrier_of(
  customer: [Str],
  routes: [Str],
  alpha: [Str],
  beta: [Str] = ["*,blocked,,2020-01-01,"],
) -> Carrier {
  routes_text = "prefix,suppliers,effective\n{routes.join("\n")}"
  Carrier {
    customer: rates("customer.csv", customer),
    routes: parse.route_sheet("routes.csv", routes_text, ["alpha", "beta"]).sheet,
    suppliers: Map.of_pairs([
      ("alpha", rates("alpha.csv", alpha)),
      ("beta", rates("beta.csv", beta)),
    ]),
  }
}

pub fn written(sheet: Sheet<Tariff>, decimals: Decimals? = none) -> Text {
  var bytes = List<u8>()
  sheet_csv.rate_sheet(sheet, decimals, piece => bytes.extend(piece))
  bytes.utf8_lossy()
}

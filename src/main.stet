// ratecheck CUSTOMER SUPPLIER... --routes FILE
//
// This is the only module that reads files or the clock, or prints.
import cli
import io
import system
import time { Date }
import ./carrier { Carrier }
import ./sheet_csv
import ./findings { Finding, Settings }
import ./markup { Markup }
import ./notice { Days, NoticeRule }
import ./parse
import ./report
import ./reprice { Refusal }
import ./samples { Samples }
import ./sheet { Sheet }
import ./findings_csv
import ./tariff { Decimals, Tariff }
import ./warnings/first_prices
import ./warnings/undated
import ./warnings/unmatched

// Finds number ranges sold below cost, sold without a route or repriced too soon, and conflicts.
// Exits with 0 if there are none, 1 if there are some, and 2 if the input can't be used.
data Options {
  customer: cli.File,        // the proposed rate sheet, as CSV
  suppliers: SupplierFiles,  // each supplier's sheet, where alpha.csv is the supplier alpha
  routes: cli.File,          // which suppliers carry each prefix
  date: Date?,               // the day of the check, if it isn't today in UTC
  lengths: Samples?,         // the calls to price, in seconds, if not 60,1-3600
  notice_days: Days = 7,     // the notice that a rise needs
  cuts_need_notice: Bool,    // ask the same notice of a cut
  csv: Bool,                 // print the findings as CSV
  reprice: Bool,             // print CUSTOMER corrected to cover its costs, and not the report
  markup: Markup?,           // what a repriced call has to earn over its cost, if not 0
  decimals: Decimals?,       // give every rate on the repriced sheet exactly N decimals
}
  where not (reprice and csv), "--reprice can't be used with --csv",
    decimals is none or reprice, "--decimals needs --reprice",
    markup is none or reprice, "--markup needs --reprice"

type SupplierFiles = List<cli.File> where it.size > 0

Options is cli.Cli {
  customer as "CUSTOMER",
  suppliers as "SUPPLIER",
  routes as "--routes FILE",
  date as "--date YYYY-MM-DD",
  lengths as "--lengths LIST",
  markup as "--markup PERCENT"
}

type BadInput { messages: List<Text> }

// Only names can hold anything but ASCII, so a sheet in an older encoding still gives its prices.
fn read_sheet<T: Owned>(
  file: cli.File,
  parse_text: fn(Str) -> Sheet<T> fails parse.Refused,
) -> Sheet<T> {
  bytes = io.read(file.path()) catch e { fail BadInput { messages: ["{e}"] } }
  parse_text(bytes.utf8_lossy()) catch refused {
    fail BadInput {
      messages: refused.mistakes.map(mistake => "{file.text()}:{mistake.line}: {mistake.message}"),
    }
  }
}

fn read_rates(file: cli.File) -> Sheet<Tariff> {
  read_sheet(file, text => parse.rate_sheet(file.text(), text))
}

// The file's name, without its folder or extension.
fn supplier_name(path: Str) -> Text {
  file_name = path.cut_last('/').1 else path
  file_name.cut_last('.').0
}

fn read_carrier(options: Options) -> Carrier {
  claim if succeeds { result.has_no_empty_sheet() }

  customer = read_rates(options.customer)
  var suppliers = Map<Text, Sheet<Tariff>>()
  for file in options.suppliers {
    rates = read_rates(file)
    name = supplier_name(file.text())
    if suppliers.has(name) {
      fail BadInput { messages: ["{file.text()}: there's already a supplier called {name}"] }
    }

    if not parse.is_supplier_name(name) {
      fail BadInput { messages: ["{file.text()}: a route can't name a supplier \"{name}\""] }
    }

    suppliers[name] = rates
  }

  routes = read_sheet(options.routes, text => {
    parse.route_sheet(options.routes.text(), text, suppliers.keys())
  })

  Carrier { customer, routes, suppliers }
}

fn print_report(found: [Finding], carrier: Carrier, settings: Settings, as_csv: Bool) {
  proved require carrier.has_no_empty_sheet()  // Rule 9.

  io.with_stdout(add => {
    if as_csv {
      return add(findings_csv.text(found, carrier, settings.today))
    }

    for finding in found {
      add("{report.paragraph(finding, carrier, settings.today)}\n\n")
    }

    add("{report.summary(found, settings)}\n")
  })
}

// A sheet of nothing but new rows would otherwise pass the check of notice in silence.
fn warn_of_first_prices(rates: Sheet<Tariff>, rule: NoticeRule, today: Date) {
  count = first_prices.unchecked_prefixes(rates, rule, today).size
  if count == 0 { return }
  io.print_error(
    "ratecheck: notice wasn't checked for {count.with_noun("prefix", "prefixes")} with no earlier "
      + "price in {rates.name}. Add the rows that are in force, if there are any."
  )
}

// The sheet can't say whether these rows had their notice, so they neither pass nor fail.
fn warn_of_undated_rows(rates: Sheet<Tariff>, rule: NoticeRule, settings: Settings) {
  lines = undated.unchecked_lines(rates, rule, settings)
  first = lines.keys().min() else return
  io.print_error(
    "ratecheck: {rates.name} has {lines.size.with_noun("undated row")} whose notice couldn't be "
      + "checked, starting at line {first}. Fill in the announced column."
  )
}

// A rise is measured from the last of a conflict's rows, so even one that's over can hide a rise.
fn warn_of_settled_conflicts(carrier: Carrier, today: Date) {
  settled = findings.settled_conflicts(carrier, today)
  earliest = settled.map(finding => finding.spell.begins).min() else return
  io.print_error(
    "ratecheck: left out {settled.size.with_noun("conflict", "conflicts")} that later rows have "
      + "settled. An old price may come from one, and --date {earliest} shows them all."
  )
}

// A sheet whose prefixes are all written another way would otherwise pass in silence.
fn warn_of_unmatched_suppliers(carrier: Carrier, today: Date) {
  for supplier in unmatched.suppliers(carrier, today) {
    io.print_error(
      "ratecheck: {carrier.supplier_sheet(supplier).name} has no row for any number that you sell "
        + "and route to it. Check how its prefixes are written."
    )
  }
}

// Such a cell may be a real note, or may be all that lies between two ditto marks.
fn warn_of_multiline_cells<T>(rows: Sheet<T>) {
  first = rows.multiline_cells.first() else return
  io.print_error(
    "ratecheck: {rows.name} has {rows.multiline_cells.size.with_noun("cell")} of several lines, "
      + "starting at line {first}. Check that no row is hidden between quotes."
  )
}

fn warn(carrier: Carrier, settings: Settings) {
  warn_of_first_prices(carrier.customer, settings.customer_notice(), settings.today)
  for _, rates in carrier.suppliers { warn_of_first_prices(rates, settings.notice, settings.today) }
  warn_of_undated_rows(carrier.customer, settings.customer_notice(), settings)
  for _, rates in carrier.suppliers { warn_of_undated_rows(rates, settings.notice, settings) }
  warn_of_settled_conflicts(carrier, settings.today)
  warn_of_unmatched_suppliers(carrier, settings.today)
  warn_of_multiline_cells(carrier.customer)
  for _, rates in carrier.suppliers { warn_of_multiline_cells(rates) }
  warn_of_multiline_cells(carrier.routes)
}

fn refuse(messages: [Text]) -> u8 {
  for message in messages {
    _ = io.report(2, "ratecheck: {system.unquoted_line(message)}")
  }

  2
}

fn first_row(finding: Finding) -> Text {
  match finding.spell.problem {
    :rate_conflict(conflict) => "{conflict.sheet}:{conflict.rows[0].line}"
    :route_conflict(conflict) => "{conflict.sheet}:{conflict.rows[0].line}"
    else => panic("it's a conflict")
  }
}

fn refusal_messages(refusal: Refusal) -> List<Text> {
  match refusal {
    :conflicts(found) => found.map(finding => {
      "{first_row(finding)}: can't reprice until this conflict is settled"
    })
    :start_too_late => ["can't reprice, since --notice-days puts the start after 9999-12-31"]
    :rate_too_high(prefix, date) => [
      "can't reprice {report.prefix_text(prefix)} from {date}, since its rate wouldn't fit on a sheet",
    ]
    :too_many_decimals(sheet, lines) => lines.map(line => {
      "{sheet}:{line}: can't reprice, since this rate has more decimals than --decimals allows"
    })
  }
}

// Returns the exit code.
fn print_repriced(
  take carrier: Carrier,
  settings: Settings,
  markup: Markup,
  decimals: Decimals?,
) -> u8 {
  proved require carrier.has_no_empty_sheet()  // Rule 9.

  repriced = reprice.corrected(carrier, settings, markup, decimals) catch refusal {
    return refuse(refusal_messages(refusal))
  }

  io.with_stdout(add => sheet_csv.rate_sheet(repriced.rates, decimals, add)) catch e {
    return io.report(3, "ratecheck: the sheet is incomplete: {e}")
  }

  warn(carrier, settings)
  carrier.customer = take repriced.rates
  left = findings.check(carrier, settings).size
  io.print_error(
    "ratecheck: repriced from {repriced.start}: {repriced.new_rows.with_noun("new row")}, "
      + "{left.with_noun("problem")} left."
  )

  if left == 0 { 0 } else { 1 }
}

fn main() -> u8 {
  options = cli.read<Options>("ratecheck", reject_repeats: true) catch e { return cli.report(e) }
  settings = Settings {
    today: options.date else time.date(Clock.now()),
    samples: options.lengths else Samples.standard(),
    notice: NoticeRule { days: options.notice_days, covers_cuts: options.cuts_need_notice },
  }

  carrier = read_carrier(options) catch bad { return refuse(bad.messages) }
  if options.reprice {
    return print_repriced(carrier, settings, options.markup else 0, options.decimals)
  }

  found = findings.check(carrier, settings)
  print_report(found, carrier, settings, as_csv: options.csv) catch e {
    return io.report(3, "ratecheck: the report is incomplete: {e}")
  }

  warn(carrier, settings)
  if found.is_empty() { 0 } else { 1 }
}

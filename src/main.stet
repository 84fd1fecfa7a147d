// ratecheck CUSTOMER SUPPLIER... --routes FILE
//
// This is the only module that reads files or the clock, or prints.
import cli
import io
import system
import time { Date }
import ./carrier { Carrier }
import ./findings { Finding, Settings }
import ./findings_csv
import ./markup { Markup }
import ./notice { Days, NoticeRule }
import ./parse { Parsed }
import ./report
import ./reprice
import ./samples { Samples }
import ./sheet { Sheet }
import ./sheet_csv
import ./tariff { Decimals, Tariff }
import ./warnings
import ./warnings/multiline { MultilineCells }

// Finds number ranges sold below cost, sold without a route or repriced too soon, and conflicts.
// Exits with 0 if there are none, 1 if there are some, and 2 if the input can't be used.
data Options {
  customer: cli.File,        // the proposed rate sheet, as CSV
  suppliers: SupplierFiles,  // each supplier's sheet, where alpha.csv is the supplier alpha
  routes: cli.File,          // which suppliers carry each prefix
  date: Date?,               // the day of the check, if it isn't today in UTC
  lengths: Samples?,         // the calls to price, in seconds, if not 60,1-3600
  notice_days: Days = 7,     // the notice that a rise needs
  cuts_need_notice: Bool,    // ask the same notice of a cut
  csv: Bool,                 // print the findings as CSV
  reprice: Bool,             // print CUSTOMER corrected to cover its costs, and not the report
  markup: Markup?,           // what a repriced call has to earn over its cost, if not 0
  decimals: Decimals?,       // give every rate on the repriced sheet exactly N decimals
}
  where not (reprice and csv), "--reprice can't be used with --csv",
    decimals is none or reprice, "--decimals needs --reprice",
    markup is none or reprice, "--markup needs --reprice"

type SupplierFiles = List<cli.File> where it.size > 0

Options is cli.Cli {
  customer as "CUSTOMER",
  suppliers as "SUPPLIER",
  routes as "--routes FILE",
  date as "--date YYYY-MM-DD",
  lengths as "--lengths LIST",
  markup as "--markup PERCENT"
}

// All that the files hold. `multiline_cells` has an entry for each, in the order they were read.
type Input { carrier: Carrier, multiline_cells: List<MultilineCells> }

type BadInput { messages: List<Text> }

// Only names can hold anything but ASCII, so a sheet in an older encoding still gives its prices.
fn read_sheet<T: Owned>(
  file: cli.File,
  parse_text: fn(Str) -> Parsed<T> fails parse.Refused,
) -> Parsed<T> {
  bytes = io.read(file.path()) catch e { fail BadInput { messages: ["{e}"] } }
  parse_text(bytes.utf8_lossy()) catch refused {
    fail BadInput {
      messages: refused.mistakes.map(mistake => "{file.text()}:{mistake.line}: {mistake.message}"),
    }
  }
}

fn read_rates(file: cli.File) -> Parsed<Tariff> {
  read_sheet(file, text => parse.rate_sheet(file.text(), text))
}

// The file's name, without its folder or extension.
fn supplier_name(path: Str) -> Text {
  file_name = path.cut_last('/').1 else path
  file_name.cut_last('.').0
}

fn read_input(options: Options) -> Input {
  claim if succeeds { result.carrier.has_no_empty_sheet() }

  customer = read_rates(options.customer)
  var multiline_cells: List<MultilineCells> = [customer.multiline_cells]
  var suppliers = Map<Text, Sheet<Tariff>>()
  for file in options.suppliers {
    rates = read_rates(file)
    name = supplier_name(file.text())
    if suppliers.has(name) {
      fail BadInput { messages: ["{file.text()}: there's already a supplier called {name}"] }
    }

    if not parse.is_supplier_name(name) {
      fail BadInput { messages: ["{file.text()}: a route can't name a supplier \"{name}\""] }
    }

    multiline_cells.push(rates.multiline_cells)
    suppliers[name] = take rates.sheet
  }

  routes = read_sheet(options.routes, text => {
    parse.route_sheet(options.routes.text(), text, suppliers.keys())
  })

  multiline_cells.push(routes.multiline_cells)
  Input {
    carrier: Carrier { customer: take customer.sheet, routes: take routes.sheet, suppliers },
    multiline_cells,
  }
}

fn print_report(found: [Finding], carrier: Carrier, settings: Settings, as_csv: Bool) {
  proved require carrier.has_no_empty_sheet()  // Rule 9.

  io.with_stdout(add => {
    if as_csv {
      return add(findings_csv.text(found, carrier, settings.today))
    }

    for finding in found {
      add("{report.paragraph(finding, carrier, settings.today)}\n\n")
    }

    add("{report.summary(found, settings)}\n")
  })
}

fn print_warnings(input: Input, settings: Settings) {
  for message in warnings.messages(input.carrier, input.multiline_cells, settings) {
    io.print_error("ratecheck: {message}")
  }
}

fn refuse(messages: [Text]) -> u8 {
  for message in messages {
    _ = io.report(2, "ratecheck: {system.unquoted_line(message)}")
  }

  2
}

// Returns the exit code.
fn print_repriced(
  take input: Input,
  settings: Settings,
  markup: Markup,
  decimal_limit: Decimals?,
) -> u8 {
  proved require input.carrier.has_no_empty_sheet()  // Rule 9.

  repriced = reprice.corrected(input.carrier, settings, markup, decimal_limit) catch refusal {
    return refuse(refusal.messages())
  }

  io.with_stdout(add => sheet_csv.rate_sheet(repriced.rates, decimal_limit, add)) catch e {
    return io.report(3, "ratecheck: the sheet is incomplete: {e}")
  }

  print_warnings(input, settings)
  input.carrier.customer = take repriced.rates
  left = findings.check(input.carrier, settings).size
  io.print_error(
    "ratecheck: repriced from {repriced.start}: {repriced.new_rows.with_noun("new row")}, "
      + "{left.with_noun("problem")} left."
  )

  if left == 0 { 0 } else { 1 }
}

fn main() -> u8 {
  options = cli.read<Options>("ratecheck", reject_repeats: true) catch e { return cli.report(e) }
  settings = Settings {
    today: options.date else time.date(Clock.now()),
    samples: options.lengths else Samples.standard(),
    notice: NoticeRule { days: options.notice_days, covers_cuts: options.cuts_need_notice },
  }

  input = read_input(options) catch bad { return refuse(bad.messages) }
  if options.reprice {
    return print_repriced(input, settings, options.markup else 0, options.decimals)
  }

  found = findings.check(input.carrier, settings)
  print_report(found, input.carrier, settings, as_csv: options.csv) catch e {
    return io.report(3, "ratecheck: the report is incomplete: {e}")
  }

  print_warnings(input, settings)
  if found.is_empty() { 0 } else { 1 }
}

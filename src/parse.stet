// Reads rate sheets and routes from CSV. A sheet with any mistake in it is refused whole, since a
// row that was skipped could be the one that loses money.
import csv
import time { Date }
import ./sheet { Prefix, Route, Row, Sheet, Terms }
import ./tariff { Increment, Money, Rate, Tariff, parse_seconds }

pub data Mistake { line: Size, message: Text }
pub data Refused { mistakes: List<Mistake> }

type BadCell { message: Text }

// Any other column is refused, because one such as an end date or a fee would change the answer.
data Columns { required: List<Text>, optional: List<Text> }

const rate_columns = Columns {
  required: ["prefix", "rate", "increment", "effective"],
  optional: ["announced", "destination", "note"],
}

const route_columns = Columns {
  required: ["prefix", "suppliers", "effective"],
  optional: ["destination", "note"],
}

const separators: List<csv.Separator> = [',', ';', '|', '\t']

pub fn rate_sheet(name: Str, text: Str) -> Sheet<Tariff> {
  read_sheet(name, text, rate_columns, reader => {
    keyword<Tariff>(cell(reader, "rate")) else :offered(read_tariff(reader))
  })
}

pub fn route_sheet(name: Str, text: Str, suppliers: [Text]) -> Sheet<Route> {
  read_sheet(name, text, route_columns, reader => {
    keyword<Route>(cell(reader, "suppliers")) else :offered(read_route(reader, suppliers))
  })
}

// Whether a route could name a supplier that's called this.
pub fn is_supplier_name(name: Str) -> Bool {
  not name.is_empty() and name == name.trim() and not name.has('>') and keyword<Route>(name) is none
}

fn read_sheet<T: Copy + Equal + Owned>(
  name: Str,
  text: Str,
  columns: Columns,
  read_terms: fn(csv.Reader) -> Terms<T> fails BadCell,
) -> Sheet<T> {
  separator = separator_of(text, columns)
  var sheet = Sheet<T>.new(name), mistakes = List<Mistake>()
  {
    var reader = csv.named_reader(text, separator)
    reader.rename_columns(column_name)
    mistakes = header_mistakes(reader, columns)
    if not mistakes.is_empty() { fail Refused { mistakes } }

    while reader.next() {
      if reader.row.all(each => each.is_blank()) { continue }
      {
        refuse_hidden_row(reader.row, separator)
        sheet.add(read_row(reader, read_terms(reader)))
      } catch BadCell { message } {
        mistakes.push(Mistake { line: reader.line, message })
      }
    }
  } catch csv.ParseError { line, kind } {
    mistakes.push(Mistake { line, message: "{kind.message()}" })
  }

  if not mistakes.is_empty() { fail Refused { mistakes } }
  sheet
}

// Only the header decides, since a note can be full of any separator.
fn separator_of(text: Str, columns: Columns) -> csv.Separator {
  separators.max_by(separator => {
    var reader = csv.reader(text, separator)
    _ = reader.next() catch _ { return 0 }  // The header isn't CSV with this separator.
    reader.row.count(heading => columns.required.has(column_name(heading)))
  }) else panic("there are separators")
}

fn column_name(heading: Str) -> Text { heading.trim().lower_ascii() }

fn header_mistakes(reader: csv.Reader, columns: Columns) -> List<Mistake> {
  known = columns.required + columns.optional
  missing = columns.required
    .filter(name => not reader.names.has(name))
    .map(name => "there's no column called {name}")
  unknown = reader.names
    .filter(name => not known.has(name))
    .map(name => "the column \"{name}\" isn't one of {known.join(", ")}")

  (missing + unknown).map(message => Mistake { line: reader.line, message })
}

// Two stray quotes, such as ditto marks, make one cell of all that lies between them. If that
// joins two rows into one, it takes in a whole row's separators.
fn refuse_hidden_row(cells: [Text], separator: csv.Separator) {
  taken_in =
    cells.filter(each => each.has('\n')).sum(each => each.bytes.count(byte => byte == separator))
  if taken_in >= cells.size - 1 {
    fail BadCell {
      message: "a quote runs on past this line, and takes in what could be another row",
    }
  }
}

// An optional column that the sheet leaves out reads as blank.
fn cell(reader: csv.Reader, column: Str) -> Str { (reader.get(column) else "").trim() }

fn bad_cell(reader: csv.Reader, column: Str, expected: Str) -> BadCell {
  BadCell { message: "{column} is \"{cell(reader, column)}\", but has to be {expected}" }
}

fn read_row<T>(reader: csv.Reader, take terms: Terms<T>) -> Row<T> {
  Row {
    prefix: parse_prefix(cell(reader, "prefix"))
      else fail bad_cell(reader, "prefix", "digits, or * for every number"),
    effective: read_date(reader, "effective"),
    terms,
    announced: if cell(reader, "announced") == "" { none } else { read_date(reader, "announced") },
    destination: cell(reader, "destination"),
    line: reader.line,
  }
}

fn read_date(reader: csv.Reader, column: Str) -> Date {
  Date.parse(cell(reader, column)) else fail bad_cell(reader, column, "a date such as 2027-01-31")
}

fn keyword<T>(text: Str) -> Terms<T>? {
  if text.equals_no_case_ascii("blocked") { return :blocked }
  if text.equals_no_case_ascii("removed") { return :removed }
  none
}

fn read_tariff(reader: csv.Reader) -> Tariff {
  Tariff {
    per_minute: parse_rate(cell(reader, "rate"))
      else fail bad_cell(reader, "rate", "a price with up to 8 decimals, blocked or removed"),
    increment: parse_increment(cell(reader, "increment"))
      else fail bad_cell(reader, "increment", "seconds from 1 up, such as 60/60 or 30/6"),
  }
}

fn read_route(reader: csv.Reader, suppliers: [Text]) -> Route {
  var route = List<Text>()
  for part in cell(reader, "suppliers").split('>') {
    name = part.trim()
    if not suppliers.has(name) {
      fail BadCell { message: "\"{name}\" isn't one of the suppliers: {suppliers.join(", ")}" }
    }

    if route.has(name) { fail BadCell { message: "{name} is on the route twice" } }
    route.push(name)
  }

  route
}

fn parse_prefix(text: Str) -> Prefix? {
  if text == "*" { return "" }
  digits = text.trim_prefix("+")
  if digits.is_empty() { none } else { Prefix.of(digits) }
}

fn parse_rate(text: Str) -> Rate? { Rate.of(try Money.read(text)) }

// A lone number, such as 60, stands for 60/60.
fn parse_increment(text: Str) -> Increment? {
  (first, next) = text.cut('/')
  Increment { first: try parse_seconds(first), next: try parse_seconds(next else first) }
}

// Reads rate sheets and routes from CSV. A sheet with any mistake in it is refused whole, since a
// row that was skipped could be the one that loses money.
import csv
import time { Date }
import ./sheet { Prefix, Route, Row, Sheet, Terms }
import ./tariff { Increment, Money, Rate, Tariff, parse_seconds }
import ./warnings/multiline { MultilineCells }

pub data Parsed<T> { sheet: Sheet<T>, multiline_cells: MultilineCells }
pub data Mistake { line: Size, message: Text }
pub data Refused { mistakes: List<Mistake> }

type BadRow { message: Text }

// Skips blank rows, and notes the cells of several lines in every row that it passes.
type RowReader { csv: csv.Reader, multiline_cells: MultilineCells }

// The cells of one row, beneath the names of their columns.
type Cells { names: [Text], row: [Text], line: Size }

// Any other column is refused, because one such as an end date or a fee would change the answer.
data Columns { required: List<Text>, optional: List<Text> }

const rate_columns = Columns {
  required: ["prefix", "rate", "increment", "effective"],
  optional: ["announced", "destination", "note"],
}

const route_columns = Columns {
  required: ["prefix", "suppliers", "effective"],
  optional: ["destination", "note"],
}

const separators: List<csv.Separator> = [',', ';', '|', '\t']

pub fn rate_sheet(name: Str, text: Str) -> Parsed<Tariff> {
  read_sheet(name, text, rate_columns, cells => {
    keyword<Tariff>(cell(cells, "rate")) else :offered(read_tariff(cells))
  })
}

pub fn route_sheet(name: Str, text: Str, suppliers: [Text]) -> Parsed<Route> {
  read_sheet(name, text, route_columns, cells => {
    keyword<Route>(cell(cells, "suppliers")) else :offered(read_route(cells, suppliers))
  })
}

// Whether a route could name a supplier that's called this.
pub fn is_supplier_name(name: Str) -> Bool {
  not name.is_empty() and name == name.trim() and not name.has('>') and keyword<Route>(name) is none
}

fn read_sheet<T: Copy + Equal + Owned>(
  name: Str,
  text: Str,
  columns: Columns,
  read_terms: fn(Cells) -> Terms<T> fails BadRow,
) -> Parsed<T> {
  claim if succeeds { result.sheet.has_rows() }

  separator = separator_of(name, text, columns)
  var reader = RowReader(name, text, separator), rows = List<Row<T>>(), mistakes = List<Mistake>()
  {
    names = reader.read_header()
    header_line = reader.csv.line
    mistakes = header_faults(names, columns).map(message => Mistake { line: header_line, message })
    if not mistakes.is_empty() { fail Refused { mistakes } }

    while reader.next() {
      cells = Cells { names, row: reader.csv.row, line: reader.csv.line }
      {
        require_one_row(cells, separator)
        rows.push(read_row(cells, read_terms(cells)))
      } catch BadRow { message } {
        mistakes.push(Mistake { line: reader.csv.line, message })
      }
    }

    if mistakes.is_empty() and rows.is_empty() {
      mistakes.push(Mistake { line: header_line, message: "the sheet has no rows" })
    }
  } catch csv.ParseError { line, kind } {
    mistakes.push(Mistake { line, message: "{kind.message()}" })
  }

  if not mistakes.is_empty() { fail Refused { mistakes } }

  // In this order no row has to move its prefix's others aside, and those of one day keep theirs.
  rows.sort_by(row => (row.prefix[..], row.effective))
  var sheet = Sheet<T>.new(name)
  for row in take rows { sheet.add(row) }
  Parsed { sheet, multiline_cells: reader.multiline_cells }
}

// Only the header decides, since a note can be full of any separator.
fn separator_of(name: Str, text: Str, columns: Columns) -> csv.Separator {
  separators.max_by(separator => {
    var reader = RowReader(name, text, separator)

    // If this fails, it isn't CSV with this separator.
    names = reader.read_header() catch _ { return 0 }
    names.count(each => columns.required.has(each))
  }) else panic("there are separators")
}

fn RowReader.new(name: Str, text: Str, separator: csv.Separator) -> RowReader {
  RowReader { csv: csv.reader(text, separator), multiline_cells: MultilineCells(name) }
}

// Moves on to the next row that isn't blank, and says whether there is one.
fn RowReader.next(edit self) -> Bool {
  while @csv.next() {
    @multiline_cells.note_row(@csv.row, @csv.line)
    if not @csv.row.all(each => each.is_blank()) { return true }
  }

  false
}

fn RowReader.read_header(edit self) -> List<Text> {
  if not @next() { return [] }
  @csv.row.map(name => name.trim().lower_ascii())
}

fn header_faults(names: [Text], columns: Columns) -> List<Text> {
  known = columns.required + columns.optional
  if known.any(name => names.count(each => each == name) > 1) {
    return ["two columns have the same name"]
  }

  missing = columns.required
    .filter(name => not names.has(name))
    .map(name => "there's no column called {name}")
  unknown = names
    .filter(name => not known.has(name))
    .map(name => "the column \"{name}\" isn't one of {known.join(", ")}")

  missing + unknown
}

fn require_one_row(cells: Cells, separator: csv.Separator) {
  if cells.row.size != cells.names.size {
    fail BadRow { message: "a row has a different number of cells than the header" }
  }

  if could_hide_a_row(cells.row, separator) {
    fail BadRow {
      message: "a quote runs on past this line, and takes in what could be another row",
    }
  }
}

// Two stray quotes, such as ditto marks, make one cell of all that lies between them. If that
// joins two rows into one, it takes in a whole row's separators.
pub fn could_hide_a_row(row: [Text], separator: csv.Separator) -> Bool {
  taken_in =
    row.filter(each => each.has('\n')).sum(each => each.bytes.count(byte => byte == separator))
  taken_in >= row.size - 1
}

// An optional column that the sheet leaves out reads as blank.
fn cell(cells: Cells, column: Str) -> Str {
  at = cells.names.find_where(name => name == column) else return ""
  cells.row[at].trim()
}

fn bad_cell(cells: Cells, column: Str, expected: Str) -> BadRow {
  BadRow { message: "{column} is \"{cell(cells, column)}\", but has to be {expected}" }
}

fn read_row<T>(cells: Cells, take terms: Terms<T>) -> Row<T> {
  Row {
    prefix: parse_prefix(cell(cells, "prefix"))
      else fail bad_cell(cells, "prefix", "digits, or * for every number"),
    effective: read_date(cells, "effective"),
    terms,
    announced: if cell(cells, "announced") == "" { none } else { read_date(cells, "announced") },
    destination: cell(cells, "destination"),
    note: cell(cells, "note"),
    line: cells.line,
  }
}

fn read_date(cells: Cells, column: Str) -> Date {
  Date.parse(cell(cells, column)) else fail bad_cell(cells, column, "a date such as 2027-01-31")
}

fn keyword<T>(text: Str) -> Terms<T>? {
  if text.equals_no_case_ascii("blocked") { return :blocked }
  if text.equals_no_case_ascii("removed") { return :removed }
  none
}

fn read_tariff(cells: Cells) -> Tariff {
  Tariff {
    per_minute: parse_rate(cell(cells, "rate"))
      else fail bad_cell(cells, "rate", "a price with up to 8 decimals, blocked or removed"),
    increment: parse_increment(cell(cells, "increment"))
      else fail bad_cell(cells, "increment", "seconds from 1 up, such as 60/60 or 30/6"),
  }
}

fn read_route(cells: Cells, suppliers: [Text]) -> Route {
  var route = List<Text>()
  for part in cell(cells, "suppliers").split('>') {
    name = part.trim()
    if not suppliers.has(name) {
      fail BadRow { message: "\"{name}\" isn't one of the suppliers: {suppliers.join(", ")}" }
    }

    if route.has(name) { fail BadRow { message: "{name} is on the route twice" } }
    route.push(name)
  }

  route
}

fn parse_prefix(text: Str) -> Prefix? {
  if text == "*" { return "" }
  digits = text.trim_prefix("+")
  if digits.is_empty() { none } else { Prefix.of(digits) }
}

fn parse_rate(text: Str) -> Rate? { Rate.of(try Money.read(text)) }

// A lone number, such as 60, stands for 60/60.
fn parse_increment(text: Str) -> Increment? {
  (first, next) = text.cut('/')
  Increment { first: try parse_seconds(first), next: try parse_seconds(next else first) }
}

import ./fixtures { day }

const header = "prefix,rate,increment,effective\n"

fn mistakes_in(text: Str) -> List<Text> {
  _ = rate_sheet("rates.csv", text) catch refused {
    return refused.mistakes.map(mistake => "{mistake.line}: {mistake.message}")
  }

  []
}

test "columns are found by name, however a spreadsheet wrote them" {
  text = "\u{feff}Destination; Effective ;Prefix;Rate;Increment;Announced\r\n"
    + "\"UK; mobile\";2027-02-01;+447; 0.0125 ;30/6;2027-01-02\r\n;;;;;\r\n"
  expect rate_sheet("rates.csv", text).sheet.history("447") == [
    Row {
      prefix: "447",
      effective: day("2027-02-01"),
      terms: :offered(Tariff { per_minute: 0.0125, increment: Increment { first: 30, next: 6 } }),
      announced: day("2027-01-02"),
      destination: "UK; mobile",
      line: 2,
    },
  ]
}

test "a prefix can be blocked or removed, and * is every number" {
  sheet = rate_sheet("rates.csv", header + "*,Blocked,,2027-01-01\n01,removed,,2027-01-01").sheet
  expect sheet.history("")[0].terms is :blocked
  expect sheet.history("01")[0].terms is :removed
}

test "a lone increment is both the first and the next" {
  expect parse_increment("60") == Increment { first: 60, next: 60 }
}

test "a cell that can't be read exactly is refused" {
  expect parse_prefix(each("", "+", "44-7", "4.4E+11", "44*", "٤٤")) is none
  expect parse_rate(each("", "-0.01", "0.000000001", "0,01", "$1", "99999999999999")) is none
  expect parse_increment(each("", "0/1", "1/0", "60/", "1/1/1", "-1", "4294967296")) is none
}

test "every bad row is named" {
  rows = "44,x,1/1,2027-01-01\n\n33,1,1/1,2027-01-01\n1,1,1/1,2027-02-30\n1,1\n"
  expect mistakes_in(header + rows) == [
    "2: rate is \"x\", but has to be a price with up to 8 decimals, blocked or removed",
    "5: effective is \"2027-02-30\", but has to be a date such as 2027-01-31",
    "6: a row has a different number of cells than the header",
  ]
}

test "one bad cell refuses the sheet, whatever its column and whatever the row offers" {
  var cells: List<Text> = ["44", each("0.01", "blocked", "removed"), "60", "2027-01-01", ""]
  column = each(0..5)
  is_read = column != 2 or cells[1] == "0.01"  // Only a price has an increment.
  cells[column] = "?"
  text = "prefix,rate,increment,effective,announced\n33,1,1,2027-01-01,\n{cells.join(",")}"
  expect mistakes_in(text).map(mistake => "{mistake.cut(':').0}")
    == if is_read { ["3"] } else { [] }
}

test "a row is only skipped if all of it is blank" {
  var cells: List<Text> = ["44", "0.01", "60", "2027-01-01"]
  column = each(0..4)
  if each(true, false) {
    cells[column] = ""
  } else {
    for at in 0..4 {
      if at != column { cells[at] = "" }
    }
  }

  expect mistakes_in(header + cells.join(",")).size == 1
}

test "a column that's there twice is refused, however it's spelled" {
  expect mistakes_in("prefix,rate,increment,effective, Rate\n44,1,60,2027-01-01,2")
    == ["1: two columns have the same name"]
}

test "a missing or unknown column is refused" {
  expect mistakes_in("prefix,rate,effective,fee\n") == [
    "1: there's no column called increment",
    "1: the column \"fee\" isn't one of prefix, rate, increment, effective, announced, destination, note",
  ]
  expect not mistakes_in("").is_empty()
}

fn route_of(names: Str) -> Terms<Route> {
  text = "prefix,suppliers,effective\n44,{names},2027-01-01"
  route_sheet("routes.csv", text, ["alpha", "beta two"]).sheet.history("44")[0].terms
}

test "a route names known suppliers, once each" {
  expect route_of("beta two > alpha") == :offered(["beta two", "alpha"])
  expect route_of("blocked") is :blocked
  expect route_of(each("", "gamma", "alpha >", "alpha > alpha")) fails Refused { .. }
}

test "a damaged sheet is read or refused, with no panic" (position: u16, new_byte: u8?) {
  var bytes = concat([header, "44,0.01,30/6,2027-01-01\n\"*\",blocked,,2027-01-02\n"])
  at = Int(position) % bytes.size
  if new_byte is some(byte) { bytes[at] = byte } else { bytes.truncate(at) }
  _ = mistakes_in(bytes.utf8_lossy())
}

// What a person might type in a cell of free text, and whether it's a whole cell of CSV.
table Typed | text: Str                 | is_sound: Bool {
  plain     | "UK"                      | true
  quoted    | `"UK, ""a"";b|c,d,e,f,g"` | true
  two_lines | "\"UK,\nmobile\""         | true
  ditto     | `"`                       | false
  unclosed  | `"UK`                     | false
  unopened  | `UK"`                     | false
}

type Column = Int where 0 <= it <= 4

test "no row is lost or given another's rate, whatever is typed beside it" (
  typed: [(Typed, Typed); 3],
  note_at: Column,
) {
  separator = each(",", ";", "\t", "|")
  var names: List<Text> = ["prefix", "rate", "increment", "effective", "destination"]
  names.insert(note_at, "note")
  var text = names.join(separator)
  for at, (note, destination) in typed {
    var cells: List<Text> = ["4{at}", "{at}", "60", "2027-01-01", destination.text]
    cells.insert(note_at, note.text)
    text.add("\n{cells.join(separator)}")
  }

  sheet = rate_sheet("rates.csv", text).sheet catch _ {
    expect not typed.all(((note, destination)) => note.is_sound and destination.is_sound)
    return
  }

  for at in 0..typed.size {
    expect sheet.history("4{at}") is [row]
      and row.terms is :offered(tariff)
      and "{tariff}" == "{at}.0000/min 60/60"
  }
}

test "a note may run over several lines, until it has a row's worth of separators" {
  start = "prefix,rate,increment,effective,note\n44,1,60,2027-01-01,"
  expect mistakes_in(start + "\"a,b\nc,d,e\"").is_empty()
  expect mistakes_in(start + "\"a,b\nc,d,e,f\"").size == 1
}

test "commas in a semicolon sheet's notes aren't taken for its separator" {
  row = "\n44;1;60;2027-01-01;\"UK,\nmobile, all\""
  expect mistakes_in("prefix;rate;increment;effective;note" + row.repeat(3)) == []
}

test "cells may be lined up with spaces or tabs" {
  separator = each(",", ";", "|") + each(" ", "\t", "\t\t")
  expect mistakes_in((header + "44,1,60,2027-01-01").replace(",", separator)) == []
}

test "a blank row is skipped, however many cells it has and even above the header" {
  expect mistakes_in(header + "44,1,60,2027-01-01\n \n") == []
  expect mistakes_in(",,,\n" + header + "44,1,60,2027-01-01") == []
}

test "a sheet whose rows are all bad isn't also said to have none" {
  row = each("44,x,60,2027-01-01", "44", "\"44,1,60,2027-01-01")
  expect mistakes_in(header + row) is [mistake] and mistake.starts_with("2: ")
}

test "a row with too few cells doesn't hide the bad rows after it" {
  expect mistakes_in(header + "1,1\n44,x,60,2027-01-01").size == 2
}

table Line    | text: Str              | is_bad: Bool {
  sound       | "44;1;60;2027-01-01"   | false
  empty       | ""                     | false
  spaces      | " \t"                  | false
  few_blanks  | ";"                    | false
  many_blanks | "; ;;;;"               | false
  bad_cell    | "44;x;60;2027-01-01"   | true
  too_short   | "44;1;60"              | true
  too_long    | "44;1;60;2027-01-01;1" | true
}

test "just the bad lines are named, and each sound one is read" (lines: List<Line>) {
  above = each(Line.empty, Line.spaces, Line.few_blanks, Line.many_blanks)
  text = "{above.text}\n{header.replace(",", ";")}{lines.map(line => line.text).join("\n")}"
  var bad = List<Size>(), sound = List<Size>()
  for at, line in lines {
    if line.is_bad { bad.push(at + 3) }
    if line is :sound { sound.push(at + 3) }
  }

  if bad.is_empty() and sound.is_empty() {
    expect mistakes_in(text) == ["2: the sheet has no rows"]
    return
  }

  sheet = rate_sheet("rates.csv", text).sheet catch refused {
    expect refused.mistakes.map(mistake => mistake.line) == bad
    return
  }

  expect bad.is_empty() and sheet.history("44").map(row => row.line) == sound
}

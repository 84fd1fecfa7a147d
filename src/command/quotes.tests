// No row that's hidden between quotes passes in silence.
import server/scenarios { CommandResult }
import ../fixtures { written_header }
import ./harness { Sheets, header }
import ./messages { no_problems, quotes_warning, refusal }

const noted_header = "prefix,rate,increment,effective,destination,note\n"

test "ditto marks can't hide an expensive pocket" with scenarios {
  rows = "44,0.01,60,2026-01-01,UK\n447,0.01,60,2026-01-01,\"\n4470,0.35,60,2026-01-01,\"\n"
  sheets = Sheets { alpha: "prefix,rate,increment,effective,destination\n" + rows }
  expect sheets.check() == refusal([
    "in/alpha.csv:3: a quote runs on past this line, and takes in what could be another row",
  ])
}

test "ditto marks that hide a row and aren't refused pass with a warning" with scenarios {
  rows = each(
    "44,0.01,60,2026-01-01,UK,\"\n447,0.5,60,2026-01-01,\"\n",
    "44,0.01,60,2026-01-01,UK,\"\r447,0.5,60,2026-01-01,UK,\"\n",
  )
  sheets = Sheets { alpha: noted_header + rows }
  warning = quotes_warning("in/alpha.csv", "1 cell", line: 2)
  expect sheets.check() == CommandResult { stdout: no_problems, stderr: warning }
  expect sheets.check("--csv").stderr == warning
}

test "the routes' cells of several lines are counted too, even when repricing" with scenarios {
  sheets = Sheets {
    routes: "prefix,suppliers,effective,note\n*,alpha,2026-01-01,\"one line, quoted\"\n"
      + "44,alpha,2026-01-01,\"\r447,blocked,2026-01-01,\"\n"
      + "33,alpha,2026-01-01,\"first\nsecond\nthird\"\n",
  }

  expect sheets.check("--reprice") == CommandResult {
    stdout: written_header + "44,,0.0200,60/60,1990-01-01,,\n",
    stderr: quotes_warning("routes.csv", "2 cells", line: 3)
      + "ratecheck: repriced from 2027-01-15: 0 new rows, 0 problems left.\n",
  }
}

// What a person might type after a row's date, which may leave it a cell short or a cell over.
table Tail    | text: Str {
  plain       | ",UK,"
  ditto_name  | `,",`
  ditto_note  | `,UK,"`
  ditto_both  | `,","`
  short_ditto | `,"`
  long_ditto  | `,UK,,"`
}

table LineEnd | text: Str {
  lf          | "\n"
  cr          | "\r"
  cr_lf       | "\r\n"
}

test "a row that loses money is reported, refused or warned of, whatever quotes are around it"
    with scenarios {
  set_time_limit(120s)
  first = "44,0.01,60,2026-01-01{each(Tail.all).text}{each(LineEnd.all).text}"
  for tail in Tail.all {
    sheets = Sheets { alpha: "{noted_header}{first}447,0.5,60,2026-01-01{tail.text}\n" }
    result = sheets.check()
    expect result.stdout.starts_with("Below cost from 2026-01-01: 447\n")
      or result.exit_code == 2 and result.stderr.starts_with("ratecheck: in/alpha.csv:")
      or result.stderr == quotes_warning("in/alpha.csv", "1 cell", line: 2)
  }
}

// White space inside a cell's quotes, which doesn't change how the cell is read.
table Padding | text: Str  | is_several_lines: Bool {
  nothing     | ""         | false
  space       | " "        | false
  lf          | "\n"       | true
  cr          | "\r"       | true
  cr_lf       | "\r\n"     | true
  three_lines | " \n\t\n " | true
}

data PaddedRow { cells: [Padding; 4], is_padded: Bool, is_before: Bool }

test "each sheet counts just its cells with a line break, in the header and blank rows too" (
  padded: [PaddedRow; 4],
) with scenarios {
  set_time_limit(120s)
  (name, rows): (Str, [Str; 4]) = each(
    ("customer.csv", [header.trim(), ",,,", "44,0.02,60,1990-01-01", "45,blocked,,1990-01-01"]),
    ("in/alpha.csv", [",,,", header.trim(), "44,0.01,60,1990-01-01", ""]),
    (
      "routes.csv",
      ["prefix,suppliers,effective,note", "4,alpha,1990-01-01,x", ",", "5,alpha,1990-01-01,"],
    ),
  )

  var text = "", opening_lines = List<Int>()
  for at, row in rows {
    var separator = ""
    for column, cell in row.split(',').list() {
      padding = if padded[at].is_padded { padded[at].cells[column] } else { Padding.nothing }
      if padding.is_several_lines { opening_lines.push(text.count("\n") + 1) }
      inside = if padded[at].is_before { "{padding.text}{cell}" } else { "{cell}{padding.text}" }
      text.add("{separator}\"{inside}\"")
      separator = ","
    }

    text.add("\r\n")
  }

  cells = if opening_lines.size == 1 { "1 cell" } else { "{opening_lines.size} cells" }
  stderr = opening_lines.first().map(line => quotes_warning(name, cells, line)) else ""
  expect Sheets.with_file(name, text).check() == CommandResult { stdout: no_problems, stderr }
}

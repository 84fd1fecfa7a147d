// Runs the check on generated sheets, and compares all that it prints with the plain checker's.
import csv
import server/scenarios { CommandResult }
import ../model { World }
import ../wording
import ../worlds { Draw, numbers_starting, numbers_to_try }
import ./harness { Sheets, world_options }
import ./messages { undated_warning, unmatched_warning }

// A finding as it's printed: its row of the CSV, with the range and example read from that, and its
// paragraph of the report.
data Printed { row: List<Text>, prefix: Text, except: List<Text>, example: Text, paragraph: Text }

// The row's cells, without the three that give its range and example.
fn Printed.cells(self) -> List<Text> { @row[..1] + @row[3..5] + @row[6..] }

fn Printed.covers(self, number: Str) -> Bool {
  number.starts_with(@prefix) and not @except.any(prefix => number.starts_with(prefix))
}

fn Printed.range_text(self) -> Text {
  var text = "{worlds.prefix_text(@prefix)}"
  if @except.size > 0 { text.add(" except {@except.first_items(10).join(", ")}") }
  if @except.size > 10 { text.add(" and {@except.size - 10} more") }
  text
}

// Pairs each paragraph of the report with its row of the CSV.
fn read_back(report: Str, csv_text: Str) -> List<Printed> {
  paragraphs = report.split_text("\n\n").list()
  rows = copy csv.rows(csv_text, ',')[1..]
  expect paragraphs.size == rows.size + 1  // The last is the summary.

  List.filled_by(rows.size, at => Printed {
    row: rows[at],
    prefix: rows[at][1].trim_prefix("*"),
    except: rows[at][2].words().map(prefix => "{prefix}"),
    example: rows[at][5].trim_prefix("*"),
    paragraph: paragraphs[at],
  })
}

fn check_world(world: World, options: Str = "") -> CommandResult {
  Sheets.of_world(world).run("{world_options(world)} {options}")
}

// A charge is what that call comes to on the row's date, by the sheet that's named first.
fn expect_charge_on_its_date(finding: Printed, world: World) {
  row = finding.row
  (date, seconds, charge, places) = (row[6], row[8], row[9], row[11])
  if charge == "" { return }

  lines = [world.customer, world.alpha, world.beta].first_where(lines => {
    places.starts_with(lines[0].sheet)
  }) else panic("a charge comes from a rate sheet")

  day = date.last_bytes(2).to_int() else panic("it's a date")
  length = seconds.to_int() else panic("it's a call's length")
  for number in numbers_starting(finding.example) {
    mills = model.matching(lines, number, day)?.offer.map(offer => offer.charge(length))
    expect mills.map(amount => worlds.amount_text(amount).pad_end(15, '0')) == charge
  }
}

test "all that's printed is borne out by a plain checker" (draw: Draw) with scenarios {
  set_time_limit(120s)
  world = draw.world()
  (as_text, as_csv) = (check_world(world), check_world(world, "--csv"))
  printed = read_back(as_text.stdout, as_csv.stdout)
  exit_code = if printed.is_empty() { 0 } else { 1 }
  expect as_text.exit_code == exit_code and as_csv.exit_code == exit_code

  // The earliest comes first, and then they go by prefix.
  expect printed.map(finding => (finding.row[3], finding.row[1])).is_sorted()
  for finding in printed { expect_charge_on_its_date(finding, world) }

  // Each printed example, priced afresh, gives that very row and paragraph.
  for finding in printed {
    for number in numbers_starting(finding.example) {
      expect finding.covers(number)
      same =
        world.spells(number).filter(each => wording.cells(each, world.today) == finding.cells())
      expect same.map(spell => {
        wording.paragraph(spell, world.today, finding.range_text(), finding.example)
      }) == [finding.paragraph]
    }
  }

  // The printed ranges hold just the numbers that have their problems.
  for number in numbers_to_try(printed.map(finding => finding.example)) {
    shown = printed.filter(finding => finding.covers(number)).map(finding => finding.cells())
    expected = world.spells(number).map(spell => wording.cells(spell, world.today))
    expect (number, shown.sorted()) == (number, expected.sorted())
  }
}

test "each sheet counts the first prices that a plain checker does" (draw: Draw) with scenarios {
  set_time_limit(120s)
  world = draw.world()
  result = check_world(world)
  for (name, lines) in [
    ("customer", world.customer),
    ("alpha", world.alpha),
    ("beta", world.beta),
  ] {
    warning = result.stderr.lines().first_where(line => line.contains("price in {name}.csv"))
    expect (name, warning?.words().get(5)?.to_int() else 0)
      == (name, world.unchecked_prefixes(lines))

    // However they're counted, no number that an undated row starts to sell passes in silence.
    expect warning is not none
      or not worlds.numbers_of_every_kind().any(number => world.starts_undated(lines, number))
  }
}

test "each sheet warns of just the undated rows that a plain checker finds" (draw: Draw)
    with scenarios {
  set_time_limit(120s)
  world = draw.world()
  expected = [world.customer, world.alpha, world.beta].filter_map(rows => {
    lines = worlds.numbers_of_every_kind().flat_map(number => world.undated_lines(rows, number))
    count = Set.of(lines).size
    noun = if count == 1 { "row" } else { "rows" }
    undated_warning("{rows[0].sheet}.csv", "{count} undated {noun}", try lines.min())
  })

  warnings = check_world(world).stderr.lines().filter(line => line.contains("undated"))
  expect warnings.map(line => "{line}\n") == expected
}

// beta's sheet is also tried with single rows, since a whole one seldom matches nothing.
test "just the suppliers that a plain checker finds unmatched are warned of" (draw: Draw)
    with scenarios {
  set_time_limit(120s)
  whole = draw.world()
  alone = whole.beta.first_items(4).map(row => World { ..whole, beta: [row] })
  for world in alone + [whole] {
    expected = [world.alpha, world.beta]
      .filter(rows => world.is_unmatched(rows, worlds.numbers_of_every_kind()))
      .map(rows => unmatched_warning("{rows[0].sheet}.csv"))
    warnings = check_world(world).stderr.lines().filter(line => line.contains("no row"))
    expect warnings.map(line => "{line}\n") == expected
  }
}

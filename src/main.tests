// These tests run the real main on a simulated machine.
import csv
import server/scenarios { CommandResult, run_command, start_command, write_file }
import ./command/messages {
  no_problems, refusal, too_many_decimals, undated_warning, unsettled, unmatched_warning,
}
import ./fixtures { written_header }
import ./model { World }
import ./repricer
import ./wording
import ./worlds { Draw, date_text, numbers_starting, numbers_to_try, rate_rows, route_rows }

const header = "prefix,rate,increment,effective\n"
const dated_header = "prefix,rate,increment,effective,announced\n"
const sheets = "customer.csv in/alpha.csv --routes routes.csv"

// Runs a scene on a machine whose sheets have no problems.
fn with_tool(scene: fn()) {
  scenarios.run(
    main,
    autostart: false,
    files: [
      ("customer.csv", "prefix,rate,increment,effective\n44,0.02,60/60,1990-01-01\n"),
      ("in/alpha.csv", "prefix,rate,increment,effective\n44,0.01,60/60,1990-01-01\n"),
      ("routes.csv", "prefix,suppliers,effective\n4,alpha,1990-01-01\n"),
    ],
    scene,
  )
}

fn check_sheets(options: Str = "") -> CommandResult {
  run_command("{sheets} --date 2027-01-08 {options}".trim())
}

test "sound sheets pass" with scenarios {
  with_tool(() => {
    expect check_sheets() == CommandResult { stdout: no_problems }
  })
}

test "the check is for today unless a date is given" with scenarios {
  with_tool(() => {
    expect run_command(sheets).stdout.starts_with("Checked from {time.date(Clock.now())} on")
  })
}

test "--lengths chooses the calls that are priced" with scenarios {
  with_tool(() => {
    write_file("customer.csv", header + "44,0.02,1/1,2027-01-01")
    expect check_sheets("--lengths 30-600").exit_code == 0
    result = check_sheets("--lengths 30,29")
    expect result.exit_code == 1
    expect result.stdout.contains(
      "A 29 s call to 44... on 2027-01-08 loses 0.000333... with alpha."
    )
    expect check_sheets("--lengths 0").exit_code == 2
  })
}

test "the options set which changes need notice, and how much" with scenarios {
  with_tool(() => {
    write_file("customer.csv", header + "44,0.03,60,2026-01-01\n44,0.02,60,2027-01-09")
    expect check_sheets().exit_code == 0
    expect check_sheets("--cuts-need-notice").stdout.contains("falls on 2027-01-09, 1 day after")
    expect check_sheets("--cuts-need-notice --notice-days 1").exit_code == 0
    expect check_sheets("--notice-days=-1").exit_code == 2
  })
}

test "input that can't be used gives 2, and no report" with scenarios {
  with_tool(() => {
    expect check_sheets("beta.csv") == refusal(["\"beta.csv\": no such file or folder"])
    expect check_sheets("in/alpha.csv")
      == refusal(["in/alpha.csv: there's already a supplier called alpha"])

    write_file("bad.csv", header + "44,x,60,2027-01-01\n45,1,60,2027-01-01\n4x,1,60,2027-01-01")
    expect check_sheets("bad.csv") == refusal([
      "bad.csv:2: rate is \"x\", but has to be a price with up to 8 decimals, blocked or removed",
      "bad.csv:4: prefix is \"4x\", but has to be digits, or * for every number",
    ])

    write_file("removed.csv", header + "44,1,60,2027-01-01")
    expect check_sheets("removed.csv")
      == refusal(["removed.csv: a route can't name a supplier \"removed\""])

    write_file("routes.csv", "prefix,suppliers,effective\n4,alfa,2027-01-01\n")
    expect check_sheets() == refusal(["routes.csv:2: \"alfa\" isn't one of the suppliers: alpha"])
  })
}

test "a sheet with only a header is refused, whichever sheet it is" with scenarios {
  name = each("customer.csv", "in/alpha.csv", "routes.csv")
  with_tool(() => {
    write_file(
      name,
      if name == "routes.csv" { "prefix,suppliers,effective\n" } else { dated_header },
    )
    expect check_sheets() == refusal(["{name}:1: the sheet has no rows"])
  })
}

test "a supplier that offers nothing has to say so, even with another on the route" with scenarios {
  with_tool(() => {
    write_file("customer.csv", dated_header + "44,0.90,60/60,2026-01-01,\n")
    write_file("beta.csv", dated_header + "*,0.001,1/1,2026-01-01,\n")
    write_file("routes.csv", "prefix,suppliers,effective\n*,alpha > beta,2026-01-01\n")
    write_file("in/alpha.csv", "\n{dated_header},,,,\n \n")
    expect check_sheets("beta.csv") == refusal(["in/alpha.csv:2: the sheet has no rows"])

    for (keyword, stderr) in [("blocked", ""), ("removed", unmatched_warning("in/alpha.csv"))] {
      write_file("in/alpha.csv", dated_header + "*,{keyword},,2026-01-01,")
      expect check_sheets("beta.csv") == CommandResult { stdout: no_problems, stderr }
    }
  })
}

test "a reader that goes away ends the tool with 141" with scenarios {
  with_tool(() => {
    process = start_command(sheets)
    process.close_output()
    expect process.wait_for_exit(1m) == 141
  })
}

// A finding as it's printed: the CSV's range, example and other cells, and the report's paragraph.
data Printed { prefix: Text, except: List<Text>, example: Text, cells: List<Text>, paragraph: Text }

fn Printed.covers(self, number: Str) -> Bool {
  number.starts_with(@prefix) and not @except.any(prefix => number.starts_with(prefix))
}

fn Printed.range_text(self) -> Text {
  var text = "{worlds.prefix_text(@prefix)}"
  if @except.size > 0 { text.add(" except {@except.first_items(10).join(", ")}") }
  if @except.size > 10 { text.add(" and {@except.size - 10} more") }
  text
}

// Writes a world's sheets, and returns the command that checks them.
fn set_up(world: World) -> Text {
  write_file("customer.csv", dated_header + rate_rows(world.customer))
  write_file("alpha.csv", dated_header + rate_rows(world.alpha))
  write_file("beta.csv", dated_header + rate_rows(world.beta))
  write_file("routes.csv", "prefix,suppliers,effective\n" + route_rows(world.routes))
  "customer.csv alpha.csv beta.csv --routes routes.csv --date {date_text(world.today)} "
    + "--lengths 1-{model.longest_call} --notice-days {world.notice_days}"
    + if world.cuts_need_notice { " --cuts-need-notice" } else { "" }
}

// Runs the command on a world's sheets, for the report and for the CSV, and reads both back.
fn printed_for(world: World) -> List<Printed> {
  command = set_up(world)
  (as_text, as_csv) = (run_command(command), run_command("{command} --csv"))
  paragraphs = as_text.stdout.split_text("\n\n").list()
  rows = copy csv.rows(as_csv.stdout, ',')[1..]
  exit_code = if rows.is_empty() { 0 } else { 1 }
  expect as_text.exit_code == exit_code and as_csv.exit_code == exit_code
  expect paragraphs.size == rows.size + 1

  // Each sheet says how many of its prices had nothing to be compared with.
  for (name, lines) in [
    ("customer", world.customer),
    ("alpha", world.alpha),
    ("beta", world.beta),
  ] {
    warning = as_text.stderr.lines().first_where(line => line.contains("price in {name}.csv"))
    expect (name, warning?.words().get(5)?.to_int() else 0)
      == (name, world.unchecked_prefixes(lines))

    // However they're counted, no number that an undated row starts to sell passes in silence.
    expect warning is not none
      or not worlds.numbers_of_every_kind().any(number => world.starts_undated(lines, number))
  }

  // Each charge is what that call comes to on the row's date, by the sheet that's named first.
  for row in rows.filter(row => row[9] != "") {
    lines = [world.customer, world.alpha, world.beta].first_where(lines => {
      row[11].starts_with(lines[0].sheet)
    }) else panic("a charge comes from a rate sheet")

    day = row[6].last_bytes(2).to_int() else panic("it's a date")
    length = row[8].to_int() else panic("it's a call's length")
    for number in numbers_starting(row[5].trim_prefix("*")) {
      charge = model.matching(lines, number, day)?.offer.map(offer => offer.charge(length))
      expect charge.map(mills => worlds.amount_text(mills).pad_end(15, '0')) == row[9]
    }
  }

  // The earliest comes first, and then they go by prefix.
  expect rows.map(row => (row[3], row[1])).is_sorted()

  List.filled_by(rows.size, at => Printed {
    prefix: rows[at][1].trim_prefix("*"),
    except: rows[at][2].words().map(prefix => "{prefix}"),
    example: rows[at][5].trim_prefix("*"),
    cells: rows[at][..1] + rows[at][3..5] + rows[at][6..],
    paragraph: paragraphs[at],
  })
}

test "all that's printed is borne out by a plain checker" (draw: Draw) with scenarios {
  set_time_limit(120s)
  world = draw.world()
  with_tool(() => {
    printed = printed_for(world)

    // Each printed example, priced afresh, gives that very row and paragraph.
    for finding in printed {
      for number in numbers_starting(finding.example) {
        expect finding.covers(number)
        same =
          world.spells(number).filter(each => wording.cells(each, world.today) == finding.cells)
        expect same.map(spell => {
          wording.paragraph(spell, world.today, finding.range_text(), finding.example)
        }) == [finding.paragraph]
      }
    }

    // The printed ranges hold just the numbers that have their problems.
    for number in numbers_to_try(printed.map(finding => finding.example)) {
      shown = printed.filter(finding => finding.covers(number)).map(finding => finding.cells)
      expected = world.spells(number).map(spell => wording.cells(spell, world.today))
      expect (number, shown.sorted()) == (number, expected.sorted())
    }
  })
}

test "each sheet warns of just the undated rows that a plain checker finds" (draw: Draw)
    with scenarios {
  set_time_limit(120s)
  world = draw.world()
  expected = [world.customer, world.alpha, world.beta].filter_map(rows => {
    lines = worlds.numbers_of_every_kind().flat_map(number => world.undated_lines(rows, number))
    count = Set.of(lines).size
    noun = if count == 1 { "row" } else { "rows" }
    undated_warning("{rows[0].sheet}.csv", "{count} undated {noun}", try lines.min())
  })

  with_tool(() => {
    warnings = run_command(set_up(world)).stderr.lines().filter(line => line.contains("undated"))
    expect warnings.map(line => "{line}\n") == expected
  })
}

// beta's sheet is also tried with single rows, since a whole one seldom matches nothing.
test "just the suppliers that a plain checker finds unmatched are warned of" (draw: Draw)
    with scenarios {
  set_time_limit(120s)
  whole = draw.world()
  alone = whole.beta.first_items(4).map(row => World { ..whole, beta: [row] })
  with_tool(() => {
    for world in alone + [whole] {
      expected = [world.alpha, world.beta]
        .filter(rows => world.is_unmatched(rows, worlds.numbers_of_every_kind()))
        .map(rows => unmatched_warning("{rows[0].sheet}.csv"))
      warnings = run_command(set_up(world)).stderr.lines().filter(line => line.contains("no row"))
      expect warnings.map(line => "{line}\n") == expected
    }
  })
}

// Reprices a world that has `given` as the customer's rows.
fn expect_plain_repricing(
  world: World,
  given: [repricer.Row],
  markup: repricer.Markup,
  decimals: Int?,
) {
  rows = repricer.repriced_rows(world, given, markup, decimals else 4)
  options = "--markup {markup.text}{decimals.map(count => " --decimals {count}") else ""}"
  start = date_text(world.today + world.notice_days)
  with_tool(() => {
    command = set_up(world)
    write_file("customer.csv", written_header + repricer.rows_text(given))
    warnings = run_command(command).stderr
    result = run_command("{command} --reprice {options}")
    too_fine = decimals.map(count => repricer.lines_too_fine(rows, count)) else []
    if not too_fine.is_empty() {
      expect result == refusal(too_fine.map(too_many_decimals))
      return
    }

    expect result.stdout == written_header + repricer.rows_text(rows, decimals else 4)

    write_file("customer.csv", result.stdout)
    checked = run_command("{command} --csv")
    left = copy csv.rows(checked.stdout, ',')[1..]
    added = rows.count(row => row.note == "repriced")
    expect result.exit_code == checked.exit_code
    expect result.stderr
      == warnings
        + "ratecheck: repriced from {start}: "
        + "{added.with_noun("new row")}, {left.size.with_noun("problem")} left.\n"

    // Only a supplier's short notice can be left from the start on.
    for finding in left {
      (kind, from, through, places) = (finding[0], finding[3], finding[4], finding[11])
      expect if kind == "short_notice" {
        from < start or not places.contains("customer")
      } else {
        kind != "conflict" and through != "" and through < start
      }
    }

    // Repricing the new sheet has nothing to add.
    expect run_command("{command} --reprice {options}").stdout == result.stdout
  })
}

test "the sheet is a plain repricer's, and has the problems that are said to be left" (
  draw: Draw,
  markup: repricer.Markup,
) with scenarios {
  set_time_limit(120s)
  world = repricer.without_conflicts(draw.world())
  expect_plain_repricing(world, repricer.given_rows(world), markup, decimals: none)
}

// My rates from `day` on have a 1 in the last decimal that's asked for, and then in the one after.
test "with --decimals, the sheet or its refusal is a plain repricer's too" (
  draw: Draw,
  markup: repricer.Markup,
  decimals: repricer.Decimals,
  day: model.Day,
) with scenarios {
  set_time_limit(120s)
  world = repricer.without_conflicts(draw.world())
  for finest in decimals..=min(decimals + 1, 8) {
    var given = repricer.given_rows(world)
    for edit row in given {
      if row.day >= day and edit row.price is some(price) { price.rate += 10.pow(8 - finest) }
    }

    expect_plain_repricing(world, given, markup, decimals)
  }
}

test "the plain repricer names the right line once a conflict's row has been left out"
    with scenarios {
  offer = model.Offer { mills: 1, first: 1, next: 1 }
  entry = worlds.Entry { start: :one, shape: :plain, day: 1, announced: none, offer }
  route = worlds.Entry {
    start: :one,
    shape: :plain,
    day: 1,
    announced: none,
    offer: model.Path.alpha,
  }

  var customer = [entry; 6]
  customer[1].shape = :blocked
  draw = Draw {
    customer,
    routes: [route; 4],
    alpha: [entry; 6],
    beta: [entry; 4],
    today: 1,
    notice_days: 1,
    cuts_need_notice: false,
  }

  world = repricer.without_conflicts(draw.world())
  var given = repricer.given_rows(world)
  for edit row in given {
    if edit row.price is some(price) { price.rate += 100_000 }
  }

  expect repricer.lines_too_fine(given, 2) == [2, 3, 4, 5, 6]
  expect_plain_repricing(world, given, :most, decimals: 2)
}

test "repricing is refused for just the conflicts that the check reports" (draw: Draw)
    with scenarios {
  set_time_limit(120s)
  with_tool(() => {
    command = set_up(draw.world())
    found = csv.rows(run_command("{command} --csv").stdout, ',')
    places = found.filter(row => row[0] == "conflict").map(row => "{row[11].cut(' ').0}")
    result = run_command("{command} --reprice")
    expect if places.is_empty() {
      result.exit_code < 2
    } else {
      result == refusal(places.map(place => unsettled(place)))
    }
  })
}

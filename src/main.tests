// These tests run the real main on a simulated machine.
import csv
import server/scenarios { CommandResult, run_command, start_command, write_file }
import ./command/messages { no_problems, refusal, undated_warning, unmatched_warning }
import ./fixtures { written_header }
import ./model { World }
import ./repricer
import ./wording
import ./worlds { Draw, date_text, numbers_starting, numbers_to_try, rate_rows, route_rows }

const header = "prefix,rate,increment,effective\n"
const dated_header = "prefix,rate,increment,effective,announced\n"
const sheets = "customer.csv in/alpha.csv --routes routes.csv"

// Runs a scene on a machine whose sheets have no problems.
fn with_tool(scene: fn()) {
  scenarios.run(
    main,
    autostart: false,
    files: [
      ("customer.csv", "prefix,rate,increment,effective\n44,0.02,60/60,1990-01-01\n"),
      ("in/alpha.csv", "prefix,rate,increment,effective\n44,0.01,60/60,1990-01-01\n"),
      ("routes.csv", "prefix,suppliers,effective\n4,alpha,1990-01-01\n"),
    ],
    scene,
  )
}

fn check_sheets(options: Str = "") -> CommandResult {
  run_command("{sheets} --date 2027-01-08 {options}".trim())
}

test "sound sheets pass" with scenarios {
  with_tool(() => {
    expect check_sheets() == CommandResult { stdout: no_problems }
  })
}

test "the check is for today unless a date is given" with scenarios {
  with_tool(() => {
    expect run_command(sheets).stdout.starts_with("Checked from {time.date(Clock.now())} on")
  })
}

test "--lengths chooses the calls that are priced" with scenarios {
  with_tool(() => {
    write_file("customer.csv", header + "44,0.02,1/1,2027-01-01")
    expect check_sheets("--lengths 30-600").exit_code == 0
    result = check_sheets("--lengths 30,29")
    expect result.exit_code == 1
    expect result.stdout.contains(
      "A 29 s call to 44... on 2027-01-08 loses 0.000333... with alpha."
    )
    expect check_sheets("--lengths 0").exit_code == 2
  })
}

test "the options set which changes need notice, and how much" with scenarios {
  with_tool(() => {
    write_file("customer.csv", header + "44,0.03,60,2026-01-01\n44,0.02,60,2027-01-09")
    expect check_sheets().exit_code == 0
    expect check_sheets("--cuts-need-notice").stdout.contains("falls on 2027-01-09, 1 day after")
    expect check_sheets("--cuts-need-notice --notice-days 1").exit_code == 0
    expect check_sheets("--notice-days=-1").exit_code == 2
  })
}

test "input that can't be used gives 2, and no report" with scenarios {
  with_tool(() => {
    expect check_sheets("beta.csv") == refusal(["\"beta.csv\": no such file or folder"])
    expect check_sheets("in/alpha.csv")
      == refusal(["in/alpha.csv: there's already a supplier called alpha"])

    write_file("bad.csv", header + "44,x,60,2027-01-01\n45,1,60,2027-01-01\n4x,1,60,2027-01-01")
    expect check_sheets("bad.csv") == refusal([
      "bad.csv:2: rate is \"x\", but has to be a price with up to 8 decimals, blocked or removed",
      "bad.csv:4: prefix is \"4x\", but has to be digits, or * for every number",
    ])

    write_file("removed.csv", header + "44,1,60,2027-01-01")
    expect check_sheets("removed.csv")
      == refusal(["removed.csv: a route can't name a supplier \"removed\""])

    write_file("routes.csv", "prefix,suppliers,effective\n4,alfa,2027-01-01\n")
    expect check_sheets() == refusal(["routes.csv:2: \"alfa\" isn't one of the suppliers: alpha"])
  })
}

test "a sheet with only a header is refused, whichever sheet it is" with scenarios {
  name = each("customer.csv", "in/alpha.csv", "routes.csv")
  with_tool(() => {
    write_file(
      name,
      if name == "routes.csv" { "prefix,suppliers,effective\n" } else { dated_header },
    )
    expect check_sheets() == refusal(["{name}:1: the sheet has no rows"])
  })
}

test "a supplier that offers nothing has to say so, even with another on the route" with scenarios {
  with_tool(() => {
    write_file("customer.csv", dated_header + "44,0.90,60/60,2026-01-01,\n")
    write_file("beta.csv", dated_header + "*,0.001,1/1,2026-01-01,\n")
    write_file("routes.csv", "prefix,suppliers,effective\n*,alpha > beta,2026-01-01\n")
    write_file("in/alpha.csv", "\n{dated_header},,,,\n \n")
    expect check_sheets("beta.csv") == refusal(["in/alpha.csv:2: the sheet has no rows"])

    for (keyword, stderr) in [("blocked", ""), ("removed", unmatched_warning("in/alpha.csv"))] {
      write_file("in/alpha.csv", dated_header + "*,{keyword},,2026-01-01,")
      expect check_sheets("beta.csv") == CommandResult { stdout: no_problems, stderr }
    }
  })
}

test "a reader that goes away ends the tool with 141" with scenarios {
  with_tool(() => {
    process = start_command(sheets)
    process.close_output()
    expect process.wait_for_exit(1m) == 141
  })
}

// A finding as it's printed: the CSV's range, example and other cells, and the report's paragraph.
data Printed { prefix: Text, except: List<Text>, example: Text, cells: List<Text>, paragraph: Text }

fn Printed.covers(self, number: Str) -> Bool {
  number.starts_with(@prefix) and not @except.any(prefix => number.starts_with(prefix))
}

fn Printed.range_text(self) -> Text {
  var text = "{worlds.prefix_text(@prefix)}"
  if @except.size > 0 { text.add(" except {@except.first_items(10).join(", ")}") }
  if @except.size > 10 { text.add(" and {@except.size - 10} more") }
  text
}

// Writes a world's sheets, and returns the command that checks them.
fn set_up(world: World) -> Text {
  write_file("customer.csv", dated_header + rate_rows(world.customer))
  write_file("alpha.csv", dated_header + rate_rows(world.alpha))
  write_file("beta.csv", dated_header + rate_rows(world.beta))
  write_file("routes.csv", "prefix,suppliers,effective\n" + route_rows(world.routes))
  "customer.csv alpha.csv beta.csv --routes routes.csv --date {date_text(world.today)} "
    + "--lengths 1-{model.longest_call} --notice-days {world.notice_days}"
    + if world.cuts_need_notice { " --cuts-need-notice" } else { "" }
}

// Runs the command on a world's sheets, for the report and for the CSV, and reads both back.
fn printed_for(world: World) -> List<Printed> {
  command = set_up(world)
  (as_text, as_csv) = (run_command(command), run_command("{command} --csv"))
  paragraphs = as_text.stdout.split_text("\n\n").list()
  rows = copy csv.rows(as_csv.stdout, ',')[1..]
  exit_code = if rows.is_empty() { 0 } else { 1 }
  expect as_text.exit_code == exit_code and as_csv.exit_code == exit_code
  expect paragraphs.size == rows.size + 1

  // Each sheet says how many of its prices had nothing to be compared with.
  for (name, lines) in [
    ("customer", world.customer),
    ("alpha", world.alpha),
    ("beta", world.beta),
  ] {
    warning = as_text.stderr.lines().first_where(line => line.contains("price in {name}.csv"))
    expect (name, warning?.words().get(5)?.to_int() else 0)
      == (name, world.unchecked_prefixes(lines))

    // However they're counted, no number that an undated row starts to sell passes in silence.
    expect warning is not none
      or not worlds.numbers_of_every_kind().any(number => world.starts_undated(lines, number))
  }

  // Each charge is what that call comes to on the row's date, by the sheet that's named first.
  for row in rows.filter(row => row[9] != "") {
    lines = [world.customer, world.alpha, world.beta].first_where(lines => {
      row[11].starts_with(lines[0].sheet)
    }) else panic("a charge comes from a rate sheet")

    day = row[6].last_bytes(2).to_int() else panic("it's a date")
    length = row[8].to_int() else panic("it's a call's length")
    for number in numbers_starting(row[5].trim_prefix("*")) {
      charge = model.matching(lines, number, day)?.offer.map(offer => offer.charge(length))
      expect charge.map(mills => worlds.amount_text(mills).pad_end(15, '0')) == row[9]
    }
  }

  // The earliest comes first, and then they go by prefix.
  expect rows.map(row => (row[3], row[1])).is_sorted()

  List.filled_by(rows.size, at => Printed {
    prefix: rows[at][1].trim_prefix("*"),
    except: rows[at][2].words().map(prefix => "{prefix}"),
    example: rows[at][5].trim_prefix("*"),
    cells: rows[at][..1] + rows[at][3..5] + rows[at][6..],
    paragraph: paragraphs[at],
  })
}

test "all that's printed is borne out by a plain checker" (draw: Draw) with scenarios {
  set_time_limit(120s)
  world = draw.world()
  with_tool(() => {
    printed = printed_for(world)

    // Each printed example, priced afresh, gives that very row and paragraph.
    for finding in printed {
      for number in numbers_starting(finding.example) {
        expect finding.covers(number)
        same =
          world.spells(number).filter(each => wording.cells(each, world.today) == finding.cells)
        expect same.map(spell => {
          wording.paragraph(spell, world.today, finding.range_text(), finding.example)
        }) == [finding.paragraph]
      }
    }

    // The printed ranges hold just the numbers that have their problems.
    for number in numbers_to_try(printed.map(finding => finding.example)) {
      shown = printed.filter(finding => finding.covers(number)).map(finding => finding.cells)
      expected = world.spells(number).map(spell => wording.cells(spell, world.today))
      expect (number, shown.sorted()) == (number, expected.sorted())
    }
  })
}

test "each sheet warns of just the undated rows that a plain checker finds" (draw: Draw)
    with scenarios {
  set_time_limit(120s)
  world = draw.world()
  expected = [world.customer, world.alpha, world.beta].filter_map(rows => {
    lines = worlds.numbers_of_every_kind().flat_map(number => world.undated_lines(rows, number))
    count = Set.of(lines).size
    noun = if count == 1 { "row" } else { "rows" }
    undated_warning("{rows[0].sheet}.csv", "{count} undated {noun}", try lines.min())
  })

  with_tool(() => {
    warnings = run_command(set_up(world)).stderr.lines().filter(line => line.contains("undated"))
    expect warnings.map(line => "{line}\n") == expected
  })
}

// beta's sheet is also tried with single rows, since a whole one seldom matches nothing.
test "just the suppliers that a plain checker finds unmatched are warned of" (draw: Draw)
    with scenarios {
  set_time_limit(120s)
  whole = draw.world()
  alone = whole.beta.first_items(4).map(row => World { ..whole, beta: [row] })
  with_tool(() => {
    for world in alone + [whole] {
      expected = [world.alpha, world.beta]
        .filter(rows => world.is_unmatched(rows, worlds.numbers_of_every_kind()))
        .map(rows => unmatched_warning("{rows[0].sheet}.csv"))
      warnings = run_command(set_up(world)).stderr.lines().filter(line => line.contains("no row"))
      expect warnings.map(line => "{line}\n") == expected
    }
  })
}

// Checks sheets with these rows, of which the first is line 2, and with every number routed.
fn check_rows(
  customer: [Str] = ["44,0.90,60/60,2026-01-01,"],
  alpha: [Str] = ["*,0.001,1/1,2026-01-01,"],
  options: Str = "",
) -> CommandResult {
  write_file("customer.csv", dated_header + customer.join("\n"))
  write_file("in/alpha.csv", dated_header + alpha.join("\n"))
  write_file("routes.csv", "prefix,suppliers,effective\n*,alpha,2026-01-01")
  check_sheets(options)
}

// Reprices these sheets on 2027-01-08, with every number routed to alpha unless `routes` is given.
fn reprice_sheets(
  customer: Str,
  alpha: Str,
  routes: Str = "*,alpha,2026-01-01",
  options: Str = "",
) -> CommandResult {
  write_file("customer.csv", customer)
  write_file("in/alpha.csv", alpha)
  write_file("routes.csv", "prefix,suppliers,effective\n" + routes)
  check_sheets("--reprice {options}")
}

fn repriced(rows: Str, summary: Str, exit_code: u8) -> CommandResult {
  CommandResult {
    exit_code,
    stdout: "{written_header}{rows}\n",
    stderr: "ratecheck: repriced from {summary} left.\n",
  }
}

test "a pocket, an increment and a number with no route are each repriced" with scenarios {
  with_tool(() => {
    result = reprice_sheets(
      customer: """
        prefix,destination,rate,increment,effective
        44,United Kingdom,0.012,60,2026-06-01
        +447,UK mobile,0.03,60/60,2026-06-01
        52,Mexico,0.02,1/1,2026-06-01
        53,Cuba,0.8,60/60,2027-02-01
        """,
      alpha: """
        prefix,destination,rate,increment,effective
        44,UK,0.007,1/1,2026-01-01
        4470,UK personal,0.35,60/60,2027-02-01
        52,MX,0.015,60/60,2026-12-01
        """,
    )
    expect result == repriced(
      rows: """
        44,United Kingdom,0.0120,60/60,2026-06-01,,
        447,UK mobile,0.0300,60/60,2026-06-01,,
        4470,UK mobile,0.3500,60/60,2027-02-01,2027-01-08,repriced
        52,Mexico,0.0200,1/1,2026-06-01,,
        52,Mexico,0.0200,60/60,2027-01-15,2027-01-08,repriced
        53,Cuba,blocked,,2027-02-01,2027-01-08,repriced
        """,
      summary: "2027-01-15: 3 new rows, 1 problem",
      exit_code: 1,
    )
  })
}

test "the markup counts with every supplier, fallbacks included" with scenarios {
  with_tool(() => {
    write_file("beta.csv", header + "33,0.04,1/1,2026-01-01\n34,0.001,60/60,2026-01-01")
    result = reprice_sheets(
      customer: """
        prefix,rate,increment,effective
        31,0.01025,1/1,2026-06-01
        32,0.0125,1/1,2026-06-01
        33,0.0405,1/1,2026-06-01
        34,0.10,1/1,2026-06-01
        """,
      alpha: """
        prefix,rate,increment,effective
        31,0.01,1/1,2026-01-01
        32,0.0123,1/1,2026-01-01
        33,0.02,1/1,2026-01-01
        34,0.10,1/1,2026-01-01
        """,
      routes: "*,alpha > beta,2026-01-01",
      options: "beta.csv --markup 2.5",
    )
    expect result == repriced(
      rows: """
        31,,0.01025,1/1,2026-06-01,,
        32,,0.0125,1/1,2026-06-01,,
        32,,0.0127,1/1,2027-01-15,2027-01-08,repriced
        33,,0.0405,1/1,2026-06-01,,
        33,,0.0410,1/1,2027-01-15,2027-01-08,repriced
        34,,0.1000,1/1,2026-06-01,,
        34,,0.1025,1/1,2027-01-15,2027-01-08,repriced
        """,
      summary: "2027-01-15: 3 new rows, 0 problems",
      exit_code: 0,
    )
  })
}

test "a repriced prefix takes no longer one with it, and comes back down" with scenarios {
  with_tool(() => {
    result = reprice_sheets(
      customer: """
        prefix,destination,rate,increment,effective
        44,UK,0.02,1/1,2026-06-01
        44,UK,0.025,1/1,2027-04-01
        """,
      alpha: """
        prefix,rate,increment,effective
        44,0.03,1/1,2026-01-01
        442,0.01,1/1,2026-01-01
        443,0.03,1/1,2026-01-01
        44,0.015,1/1,2027-03-01
        """,
    )
    expect result == repriced(
      rows: """
        44,UK,0.0200,1/1,2026-06-01,,
        44,UK,0.0300,1/1,2027-01-15,2027-01-08,repriced
        44,UK,0.0200,1/1,2027-03-01,2027-01-08,repriced
        44,UK,0.0250,1/1,2027-04-01,2027-01-08,
        442,UK,0.0200,1/1,2027-01-15,2027-01-08,repriced
        442,UK,removed,,2027-04-01,2027-01-08,repriced
        443,UK,0.0300,1/1,2027-03-01,2027-01-08,repriced
        """,
      summary: "2027-01-15: 5 new rows, 2 problems",
      exit_code: 1,
    )
  })
}

test "my rows keep their destinations and notes, and are announced by the day of the check"
    with scenarios {
  with_tool(() => {
    result = reprice_sheets(
      customer: """
        prefix,destination,rate,increment,effective,announced,note
        82,"Korea, South",0.02,60/60,2026-06-01,2026-05-01,key account
        82,"Korea, South",0.03,60/60,2027-01-11,,
        49,Germany,0.014,60/60,2027-02-01,2026-12-20,draft
        49,Germany,0.012,60/60,2026-06-01,,
        1,North America,0.009,6/6,2026-06-01,,
        1,North America,0.01,6/6,2027-02-01,2027-01-30,
        1900,Premium,blocked,6/6,2026-06-01,,
        """,
      alpha: """
        prefix,rate,increment,effective
        *,0.005,1/1,2026-01-01
        49,0.016,1/1,2027-02-01
        19005,2.5,60/60,2026-01-01
        """,
    )
    expect result == repriced(
      rows: """
        1,North America,0.0090,6/6,2026-06-01,,
        1,North America,0.0100,6/6,2027-02-01,2027-01-08,
        1900,Premium,blocked,,2026-06-01,,
        49,Germany,0.0120,60/60,2026-06-01,,
        49,Germany,0.0160,60/60,2027-02-01,2027-01-08,repriced
        82,"Korea, South",0.0200,60/60,2026-06-01,2026-05-01,key account
        82,"Korea, South",0.0300,60/60,2027-01-11,2027-01-08,
        """,
      summary: "2027-01-15: 1 new row, 1 problem",
      exit_code: 1,
    )
  })
}

test "with no notice, a blocked route comes off sale today and goes back on when it opens"
    with scenarios {
  with_tool(() => {
    result = reprice_sheets(
      customer: """
        prefix,rate,increment,effective
        *,0.05,30/6,2026-06-01
        """,
      alpha: """
        prefix,rate,increment,effective
        *,0.01,1/1,2026-01-01
        7,0.06,45/1,2026-01-01
        """,
      routes: "*,alpha,2026-01-01\n88,blocked,2026-01-01\n88,removed,2027-02-08",
      options: "--notice-days 0",
    )
    expect result == repriced(
      rows: """
        *,,0.0500,30/6,2026-06-01,,
        7,,0.0600,45/6,2027-01-08,2027-01-08,repriced
        88,,blocked,,2027-01-08,2027-01-08,repriced
        88,,removed,,2027-02-08,2027-01-08,repriced
        """,
      summary: "2027-01-08: 3 new rows, 0 problems",
      exit_code: 0,
    )
  })
}

test "only the sample calls are repriced for, and only a prefix with numbers of its own"
    with scenarios {
  with_tool(() => {
    result = reprice_sheets(
      customer: """
        prefix,rate,increment,effective
        44,0.02,1/1,2026-06-01
        52,0.02,30/30,2026-06-01
        """,
      alpha: """
        prefix,rate,increment,effective
        44,0.90,1/1,2026-01-01
        440,0.01,1/1,2026-01-01
        441,0.01,1/1,2026-01-01
        442,0.01,1/1,2026-01-01
        443,0.01,1/1,2026-01-01
        444,0.01,1/1,2026-01-01
        445,0.01,1/1,2026-01-01
        446,0.01,1/1,2026-01-01
        447,0.01,1/1,2026-01-01
        448,0.01,1/1,2026-01-01
        449,0.01,1/1,2026-01-01
        52,0.02,20/20,2026-01-01
        """,
      options: "--lengths 30,60 --notice-days 30",
    )
    expect result == repriced(
      rows: """
        44,,0.0200,1/1,2026-06-01,,
        52,,0.0200,30/30,2026-06-01,,
        52,,0.0267,30/30,2027-02-07,2027-01-08,repriced
        """,
      summary: "2027-02-07: 1 new row, 1 problem",
      exit_code: 1,
    )
  })
}

test "repricing gives the warnings about the given sheets, and then its summary" with scenarios {
  with_tool(() => {
    rows = ["44,0.05,1/1,2026-01-01,", "44,0.09,1/1,2027-01-07,"]
    result = check_rows(customer: rows.reversed(), options: "--reprice")
    expect result.exit_code == 0
    expect result.stderr
      == undated_warning("customer.csv", "1 undated row", line: 2)
        + "ratecheck: repriced from 2027-01-15: 0 new rows, 0 problems left.\n"
  })
}

test "a cut before the start is a problem left if cuts need notice" with scenarios {
  with_tool(() => {
    write_file("customer.csv", header + "44,0.03,60,2026-01-01\n44,0.02,60,2027-01-09")
    expect check_sheets("--reprice").exit_code == 0
    expect check_sheets("--reprice --cuts-need-notice").stderr.ends_with(" 1 problem left.\n")
  })
}

test "--reprice isn't taken with --csv, nor --markup without --reprice" with scenarios {
  with_tool(() => {
    for options in ["--reprice --csv", "--markup 5", "--markup 0"] {
      result = check_sheets(options)
      expect result.exit_code == 2 and result.stdout == ""
      expect result.stderr.contains(options.cut(' ').0)
    }
  })
}

test "the markup runs from 0 to 1000, with up to two decimals" with scenarios {
  with_tool(() => {
    for bad in ["-0.01", "1000.01", "2.505", "5%", "2,5", "x", ""] {
      result = check_sheets("--reprice --markup={bad}")
      expect result.exit_code == 2 and result.stdout == "" and result.stderr.contains("--markup")
    }

    for (markup, rate) in [
      ("0", "0.0200"),
      ("100", "0.0200"),
      ("100.01", "0.0201"),
      ("1000", "0.1100"),
    ] {
      expect check_sheets("--reprice --markup {markup}").stdout.lines().last()?.split(',').get(2)
        == rate
    }
  })
}

test "a start or a rate that wouldn't fit on a sheet is refused" with scenarios {
  with_tool(() => {
    expect check_sheets("--reprice --notice-days 3000000")
      == refusal(["can't reprice, since --notice-days puts the start after 9999-12-31"])

    write_file("in/alpha.csv", header + "44,0.01,60,2026-01-01\n447,90000000000,60,2027-02-01")
    expect check_sheets("--reprice --markup 2.48").stdout.contains("447,,92232000000.0000,60/60")
    expect check_sheets("--reprice --markup 2.49")
      == refusal(["can't reprice 447 from 2027-02-01, since its rate wouldn't fit on a sheet"])
  })
}

test "--decimals prices a cheap route more finely than the usual four" with scenarios {
  with_tool(() => {
    result = reprice_sheets(
      customer: """
        prefix,destination,rate,increment,effective
        1,USA,0.002,6/6,2026-06-01
        1212,New York,0.0012,6/6,2026-06-01
        """,
      alpha: """
        prefix,destination,rate,increment,effective
        1,US,0.00154,6/6,2026-01-01
        1212,NYC,0.00115,6/6,2026-01-01
        1212,NYC,0.00121,6/6,2027-02-01
        """,
      options: "--decimals 5",
    )
    expect result == repriced(
      rows: """
        1,USA,0.00200,6/6,2026-06-01,,
        1212,New York,0.00120,6/6,2026-06-01,,
        1212,New York,0.00121,6/6,2027-02-01,2027-01-08,repriced
        """,
      summary: "2027-01-15: 1 new row, 0 problems",
      exit_code: 0,
    )
    expect check_sheets("--reprice") == repriced(
      rows: """
        1,USA,0.0020,6/6,2026-06-01,,
        1212,New York,0.0012,6/6,2026-06-01,,
        1212,New York,0.0013,6/6,2027-02-01,2027-01-08,repriced
        """,
      summary: "2027-01-15: 1 new row, 0 problems",
      exit_code: 0,
    )
  })
}

test "--decimals writes my own rates with that many too" with scenarios {
  with_tool(() => {
    result = reprice_sheets(
      customer: """
        prefix,destination,rate,increment,effective
        44,United Kingdom,0.02,60,2026-06-01
        447,UK mobile,0.03,60,2026-06-01
        449,UK premium,blocked,,2026-06-01
        53,Cuba,1,60,2026-06-01
        870,Inmarsat,4.5,60,2026-06-01
        """,
      alpha: """
        prefix,destination,rate,increment,effective
        44,UK,0.00712,1/1,2026-01-01
        447,UK mobile,0.0312,1/1,2026-01-01
        53,Cuba,0.81,60,2026-01-01
        """,
      options: "--markup 10 --decimals 3",
    )
    expect result == repriced(
      rows: """
        44,United Kingdom,0.020,60/60,2026-06-01,,
        447,UK mobile,0.030,60/60,2026-06-01,,
        447,UK mobile,0.035,60/60,2027-01-15,2027-01-08,repriced
        449,UK premium,blocked,,2026-06-01,,
        53,Cuba,1.000,60/60,2026-06-01,,
        870,Inmarsat,4.500,60/60,2026-06-01,,
        870,Inmarsat,blocked,,2027-01-15,2027-01-08,repriced
        """,
      summary: "2027-01-15: 2 new rows, 2 problems",
      exit_code: 1,
    )
  })
}

test "a range gets no row if its price comes out the same in those decimals" with scenarios {
  with_tool(() => {
    result = reprice_sheets(
      customer: """
        prefix,destination,rate,increment,effective
        447,UK mobile,0.03,60,2026-06-01
        """,
      alpha: """
        prefix,destination,rate,increment,effective
        447,UK mobile,0.031,60,2026-01-01
        4470,UK 70,0.04,60,2026-01-01
        4471,UK 71,0.04000001,60,2026-01-01
        4471,UK 71,0.0355,60,2027-03-01
        """,
      options: "--decimals 2",
    )
    expect result == repriced(
      rows: """
        447,UK mobile,0.03,60/60,2026-06-01,,
        447,UK mobile,0.04,60/60,2027-01-15,2027-01-08,repriced
        4471,UK mobile,0.05,60/60,2027-01-15,2027-01-08,repriced
        4471,UK mobile,removed,,2027-03-01,2027-01-08,repriced
        """,
      summary: "2027-01-15: 3 new rows, 3 problems",
      exit_code: 1,
    )
  })
}

test "with eight decimals, a rate is raised no further than the markup needs" with scenarios {
  with_tool(() => {
    write_file("beta.csv", header + "33,0.0123457,1/1,2026-01-01")
    result = reprice_sheets(
      customer: """
        prefix,destination,rate,increment,effective
        33,France,0.015,1/1,2026-06-01
        52,Mexico,0.02000001,1/1,2026-06-01
        """,
      alpha: """
        prefix,destination,rate,increment,effective
        33,FR,0.011,1/1,2026-01-01
        52,MX,0.015,60/60,2026-01-01
        """,
      routes: "*,alpha > beta,2026-01-01",
      options: "beta.csv --markup 33.33 --decimals 8",
    )
    expect result == repriced(
      rows: """
        33,France,0.01500000,1/1,2026-06-01,,
        33,France,0.01646053,1/1,2027-01-15,2027-01-08,repriced
        52,Mexico,0.02000001,1/1,2026-06-01,,
        52,Mexico,0.02000001,60/60,2027-01-15,2027-01-08,repriced
        """,
      summary: "2027-01-15: 2 new rows, 1 problem",
      exit_code: 1,
    )
  })
}

test "--decimals is a whole number from 2 to 8, and needs --reprice" with scenarios {
  with_tool(() => {
    for bad in ["1", "9", "0", "-3", "2.5", "x", ""] {
      result = check_sheets("--reprice --decimals={bad}")
      expect result.exit_code == 2 and result.stdout == "" and result.stderr.contains("--decimals")
    }

    for options in ["--decimals 4", "--decimals 4 --csv", "--decimals 4 --markup 5"] {
      expect check_sheets(options) == refusal(["--decimals needs --reprice (see --help)"])
    }

    expect run_command("--help").stdout.contains("--decimals N")
  })
}

fn too_many_decimals(lines: [Int]) -> CommandResult {
  reason = "can't reprice, since this rate has more decimals than --decimals allows"
  messages = lines.map(line => "ratecheck: customer.csv:{line}: {reason}\n")
  CommandResult { exit_code: 2, stderr: messages.join("") }
}

test "--decimals rounds no rate of mine, and names each that it can't write" with scenarios {
  with_tool(() => {
    rows = "447,0.01025,60,2026-01-01\n448,0.0200,60,2026-01-01\n44,0.0125,60,2026-01-01"
    write_file("customer.csv", header + rows)
    expect check_sheets("--reprice --decimals 3") == too_many_decimals([2, 4])
    expect check_sheets("--reprice --decimals 4") == too_many_decimals([2])
    expect check_sheets("--reprice --decimals 5").exit_code == 0
    expect check_sheets("--reprice").exit_code == 0
  })
}

test "a rate that's too high once it's raised to those decimals is refused" with scenarios {
  with_tool(() => {
    write_file("in/alpha.csv", header + "44,92233720368.541,60,2026-01-01")
    expect check_sheets("--reprice --decimals 3").stdout.contains("44,,92233720368.541,60/60")
    expect check_sheets("--reprice --decimals 2")
      == refusal(["can't reprice 44 from 2027-01-15, since its rate wouldn't fit on a sheet"])
  })
}

fn unsettled(places: [Text]) -> CommandResult {
  lines = places.map(place => "ratecheck: {place}: can't reprice until this conflict is settled\n")
  CommandResult { exit_code: 2, stderr: lines.join("") }
}

test "a conflict on a supplier's sheet stops the repricing" with scenarios {
  with_tool(() => {
    result = reprice_sheets(
      customer: header + "44,0.02,1/1,2026-06-01",
      alpha: header + "*,0.01,1/1,2026-01-01\n447,0.05,1/1,2027-02-01\n447,0.015,1/1,2027-02-01",
    )
    expect result == unsettled(["in/alpha.csv:3"])
  })
}

test "each conflict's first row is named, in the report's order" with scenarios {
  with_tool(() => {
    result = reprice_sheets(
      customer: header + "5,1,1,2027-03-01\n44,1,1,2027-03-01\n44,2,1,2027-03-01\n5,2,1,2027-03-01",
      alpha: header + "44,1,1,2027-03-01\n44,2,1,2027-03-01",
      routes: "1,alpha,2026-01-01\n9,alpha,2026-01-01\n9,blocked,2026-01-01",
    )
    expect result
      == unsettled(["routes.csv:3", "customer.csv:3", "in/alpha.csv:2", "customer.csv:2"])
  })
}

test "a settled conflict is kept as it was, with its warning" with scenarios {
  with_tool(() => {
    rows = "44,0.03,60,2026-01-01\n44,0.01,60,2026-01-01\n44,0.02,60,2026-06-01"
    write_file("customer.csv", header + rows)
    result = check_sheets("--reprice")
    expect result.exit_code == 0 and result.stderr.starts_with("ratecheck: left out 1 conflict")
    expect result.stdout.lines()[1..3]
      == ["44,,0.0300,60/60,2026-01-01,,", "44,,0.0100,60/60,2026-01-01,,"]
  })
}

// Reprices a world that has `given` as the customer's rows.
fn expect_plain_repricing(
  world: World,
  given: [repricer.Row],
  markup: repricer.Markup,
  decimals: Int?,
) {
  rows = repricer.repriced_rows(world, given, markup, decimals else 4)
  options = "--markup {markup.text}{decimals.map(count => " --decimals {count}") else ""}"
  start = date_text(world.today + world.notice_days)
  with_tool(() => {
    command = set_up(world)
    write_file("customer.csv", written_header + repricer.rows_text(given))
    warnings = run_command(command).stderr
    result = run_command("{command} --reprice {options}")
    too_fine = decimals.map(count => repricer.lines_too_fine(rows, count)) else []
    if not too_fine.is_empty() {
      expect result == too_many_decimals(too_fine)
      return
    }

    expect result.stdout == written_header + repricer.rows_text(rows, decimals else 4)

    write_file("customer.csv", result.stdout)
    checked = run_command("{command} --csv")
    left = copy csv.rows(checked.stdout, ',')[1..]
    added = rows.count(row => row.note == "repriced")
    expect result.exit_code == checked.exit_code
    expect result.stderr
      == warnings
        + "ratecheck: repriced from {start}: "
        + "{added.with_noun("new row")}, {left.size.with_noun("problem")} left.\n"

    // Only a supplier's short notice can be left from the start on.
    for finding in left {
      (kind, from, through, places) = (finding[0], finding[3], finding[4], finding[11])
      expect if kind == "short_notice" {
        from < start or not places.contains("customer")
      } else {
        kind != "conflict" and through != "" and through < start
      }
    }

    // Repricing the new sheet has nothing to add.
    expect run_command("{command} --reprice {options}").stdout == result.stdout
  })
}

test "the sheet is a plain repricer's, and has the problems that are said to be left" (
  draw: Draw,
  markup: repricer.Markup,
) with scenarios {
  set_time_limit(120s)
  world = repricer.without_conflicts(draw.world())
  expect_plain_repricing(world, repricer.given_rows(world), markup, decimals: none)
}

// My rates from `day` on have a 1 in the last decimal that's asked for, and then in the one after.
test "with --decimals, the sheet or its refusal is a plain repricer's too" (
  draw: Draw,
  markup: repricer.Markup,
  decimals: repricer.Decimals,
  day: model.Day,
) with scenarios {
  set_time_limit(120s)
  world = repricer.without_conflicts(draw.world())
  for finest in decimals..=min(decimals + 1, 8) {
    var given = repricer.given_rows(world)
    for edit row in given {
      if row.day >= day and edit row.price is some(price) { price.rate += 10.pow(8 - finest) }
    }

    expect_plain_repricing(world, given, markup, decimals)
  }
}

test "the plain repricer names the right line once a conflict's row has been left out"
    with scenarios {
  offer = model.Offer { mills: 1, first: 1, next: 1 }
  entry = worlds.Entry { start: :one, shape: :plain, day: 1, announced: none, offer }
  route = worlds.Entry {
    start: :one,
    shape: :plain,
    day: 1,
    announced: none,
    offer: model.Path.alpha,
  }

  var customer = [entry; 6]
  customer[1].shape = :blocked
  draw = Draw {
    customer,
    routes: [route; 4],
    alpha: [entry; 6],
    beta: [entry; 4],
    today: 1,
    notice_days: 1,
    cuts_need_notice: false,
  }

  world = repricer.without_conflicts(draw.world())
  var given = repricer.given_rows(world)
  for edit row in given {
    if edit row.price is some(price) { price.rate += 100_000 }
  }

  expect repricer.lines_too_fine(given, 2) == [2, 3, 4, 5, 6]
  expect_plain_repricing(world, given, :most, decimals: 2)
}

test "repricing is refused for just the conflicts that the check reports" (draw: Draw)
    with scenarios {
  set_time_limit(120s)
  with_tool(() => {
    command = set_up(draw.world())
    found = csv.rows(run_command("{command} --csv").stdout, ',')
    places = found.filter(row => row[0] == "conflict").map(row => "{row[11].cut(' ').0}")
    result = run_command("{command} --reprice")
    expect if places.is_empty() { result.exit_code < 2 } else { result == unsettled(places) }
  })
}

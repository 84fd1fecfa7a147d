// These tests run the real main on a simulated machine.
import server/scenarios { CommandResult, run_command, start_command, write_file }
import ./command/messages { no_problems, refusal, unmatched_warning }

const header = "prefix,rate,increment,effective\n"
const dated_header = "prefix,rate,increment,effective,announced\n"
const sheets = "customer.csv in/alpha.csv --routes routes.csv"

// Runs a scene on a machine whose sheets have no problems.
fn with_tool(scene: fn()) {
  scenarios.run(
    main,
    autostart: false,
    files: [
      ("customer.csv", "prefix,rate,increment,effective\n44,0.02,60/60,1990-01-01\n"),
      ("in/alpha.csv", "prefix,rate,increment,effective\n44,0.01,60/60,1990-01-01\n"),
      ("routes.csv", "prefix,suppliers,effective\n4,alpha,1990-01-01\n"),
    ],
    scene,
  )
}

fn check_sheets(options: Str = "") -> CommandResult {
  run_command("{sheets} --date 2027-01-08 {options}".trim())
}

test "sound sheets pass" with scenarios {
  with_tool(() => {
    expect check_sheets() == CommandResult { stdout: no_problems }
  })
}

test "the check is for today unless a date is given" with scenarios {
  with_tool(() => {
    expect run_command(sheets).stdout.starts_with("Checked from {time.date(Clock.now())} on")
  })
}

test "--lengths chooses the calls that are priced" with scenarios {
  with_tool(() => {
    write_file("customer.csv", header + "44,0.02,1/1,2027-01-01")
    expect check_sheets("--lengths 30-600").exit_code == 0
    result = check_sheets("--lengths 30,29")
    expect result.exit_code == 1
    expect result.stdout.contains(
      "A 29 s call to 44... on 2027-01-08 loses 0.000333... with alpha."
    )
    expect check_sheets("--lengths 0").exit_code == 2
  })
}

test "the options set which changes need notice, and how much" with scenarios {
  with_tool(() => {
    write_file("customer.csv", header + "44,0.03,60,2026-01-01\n44,0.02,60,2027-01-09")
    expect check_sheets().exit_code == 0
    expect check_sheets("--cuts-need-notice").stdout.contains("falls on 2027-01-09, 1 day after")
    expect check_sheets("--cuts-need-notice --notice-days 1").exit_code == 0
    expect check_sheets("--notice-days=-1").exit_code == 2
  })
}

test "input that can't be used gives 2, and no report" with scenarios {
  with_tool(() => {
    expect check_sheets("beta.csv") == refusal(["\"beta.csv\": no such file or folder"])
    expect check_sheets("in/alpha.csv")
      == refusal(["in/alpha.csv: there's already a supplier called alpha"])

    write_file("bad.csv", header + "44,x,60,2027-01-01\n45,1,60,2027-01-01\n4x,1,60,2027-01-01")
    expect check_sheets("bad.csv") == refusal([
      "bad.csv:2: rate is \"x\", but has to be a price with up to 8 decimals, blocked or removed",
      "bad.csv:4: prefix is \"4x\", but has to be digits, or * for every number",
    ])

    write_file("removed.csv", header + "44,1,60,2027-01-01")
    expect check_sheets("removed.csv")
      == refusal(["removed.csv: a route can't name a supplier \"removed\""])

    write_file("routes.csv", "prefix,suppliers,effective\n4,alfa,2027-01-01\n")
    expect check_sheets() == refusal(["routes.csv:2: \"alfa\" isn't one of the suppliers: alpha"])
  })
}

test "a sheet with only a header is refused, whichever sheet it is" with scenarios {
  name = each("customer.csv", "in/alpha.csv", "routes.csv")
  with_tool(() => {
    write_file(
      name,
      if name == "routes.csv" { "prefix,suppliers,effective\n" } else { dated_header },
    )
    expect check_sheets() == refusal(["{name}:1: the sheet has no rows"])
  })
}

test "a supplier that offers nothing has to say so, even with another on the route" with scenarios {
  with_tool(() => {
    write_file("customer.csv", dated_header + "44,0.90,60/60,2026-01-01,\n")
    write_file("beta.csv", dated_header + "*,0.001,1/1,2026-01-01,\n")
    write_file("routes.csv", "prefix,suppliers,effective\n*,alpha > beta,2026-01-01\n")
    write_file("in/alpha.csv", "\n{dated_header},,,,\n \n")
    expect check_sheets("beta.csv") == refusal(["in/alpha.csv:2: the sheet has no rows"])

    for (keyword, stderr) in [("blocked", ""), ("removed", unmatched_warning("in/alpha.csv"))] {
      write_file("in/alpha.csv", dated_header + "*,{keyword},,2026-01-01,")
      expect check_sheets("beta.csv") == CommandResult { stdout: no_problems, stderr }
    }
  })
}

test "a reader that goes away ends the tool with 141" with scenarios {
  with_tool(() => {
    process = start_command(sheets)
    process.close_output()
    expect process.wait_for_exit(1m) == 141
  })
}

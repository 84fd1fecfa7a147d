// The command line, and input that can't be used. The tests in command/ cover what's printed.
import server/scenarios { CommandResult, run_command, start_command }
import ./command/harness { Sheets, dated_header, header, routes_header }
import ./command/messages { no_problems, refusal, unmatched_warning }

test "sound sheets pass" with scenarios {
  expect Sheets {}.check() == CommandResult { stdout: no_problems }
}

test "the check is for today unless a date is given" with scenarios {
  sheets = Sheets {}
  sheets.on_a_machine(() => {
    result = run_command(sheets.arguments())
    expect result.stdout.starts_with("Checked from {time.date(Clock.now())} on")
  })
}

test "--lengths chooses the calls that are priced" with scenarios {
  sheets = Sheets { customer: header + "44,0.02,1/1,2027-01-01" }
  expect sheets.check("--lengths 30-600").exit_code == 0
  result = sheets.check("--lengths 30,29")
  expect result.exit_code == 1
  expect result.stdout.contains("A 29 s call to 44... on 2027-01-08 loses 0.000333... with alpha.")
  expect sheets.check("--lengths 0").exit_code == 2
}

test "the options set which changes need notice, and how much" with scenarios {
  sheets = Sheets { customer: header + "44,0.03,60,2026-01-01\n44,0.02,60,2027-01-09" }
  expect sheets.check().exit_code == 0
  expect sheets.check("--cuts-need-notice").stdout.contains("falls on 2027-01-09, 1 day after")
  expect sheets.check("--cuts-need-notice --notice-days 1").exit_code == 0
  expect sheets.check("--notice-days=-1").exit_code == 2
}

test "input that can't be used gives 2, and no report" with scenarios {
  expect Sheets {}.check("beta.csv") == refusal(["\"beta.csv\": no such file or folder"])
  expect Sheets {}.check("in/alpha.csv")
    == refusal(["in/alpha.csv: there's already a supplier called alpha"])

  bad_rows = "44,x,60,2027-01-01\n45,1,60,2027-01-01\n4x,1,60,2027-01-01"
  expect Sheets { beta: header + bad_rows }.check() == refusal([
    "beta.csv:2: rate is \"x\", but has to be a price with up to 8 decimals, blocked or removed",
    "beta.csv:4: prefix is \"4x\", but has to be digits, or * for every number",
  ])

  expect Sheets { alpha_path: "removed.csv" }.check()
    == refusal(["removed.csv: a route can't name a supplier \"removed\""])

  expect Sheets { routes: routes_header + "4,alfa,2027-01-01\n" }.check()
    == refusal(["routes.csv:2: \"alfa\" isn't one of the suppliers: alpha"])
}

test "a bad increment, prefix or date is named, with what it has to be" with scenarios {
  sheets = Sheets {
    customer: header + "44,0.02,60,2026-01-01\n",
    alpha: """
      prefix,rate,increment,effective
      44,0.01,0/1,2026-01-01
      33,0.01,60,2026-01-01
      4.4E+11,0.01,60,2026-01-01
      49,0.01,60,2027-02-29
      """,
    routes: routes_header + "44,alpha,2026-01-01\n",
    alpha_path: "alpha.csv",
  }

  expect sheets.check() == refusal([
    "alpha.csv:2: increment is \"0/1\", but has to be seconds from 1 up, such as 60/60 or 30/6",
    "alpha.csv:4: prefix is \"4.4E+11\", but has to be digits, or * for every number",
    "alpha.csv:5: effective is \"2027-02-29\", but has to be a date such as 2027-01-31",
  ])
}

test "a sheet with only a header is refused, whichever sheet it is" with scenarios {
  name = each("customer.csv", "in/alpha.csv", "routes.csv")
  sheets = Sheets.with_file(name, if name == "routes.csv" { routes_header } else { dated_header })
  expect sheets.check() == refusal(["{name}:1: the sheet has no rows"])
}

test "a supplier that offers nothing has to say so, even with another on the route" with scenarios {
  var sheets = Sheets {
    customer: dated_header + "44,0.90,60/60,2026-01-01,\n",
    alpha: "\n{dated_header},,,,\n \n",
    beta: dated_header + "*,0.001,1/1,2026-01-01,\n",
    routes: routes_header + "*,alpha > beta,2026-01-01\n",
  }

  expect sheets.check() == refusal(["in/alpha.csv:2: the sheet has no rows"])

  for (keyword, stderr) in [("blocked", ""), ("removed", unmatched_warning("in/alpha.csv"))] {
    sheets.alpha = dated_header + "*,{keyword},,2026-01-01,"
    expect sheets.check() == CommandResult { stdout: no_problems, stderr }
  }
}

test "a reader that goes away ends the tool with 141" with scenarios {
  sheets = Sheets {}
  sheets.on_a_machine(() => {
    process = start_command(sheets.arguments())
    process.close_output()
    expect process.wait_for_exit(1m) == 141
  })
}

// The warnings and their order. quotes.tests has more on cells of several lines.
import server/scenarios { CommandResult }
import ./harness { Sheets, dated_header, header, routes_header }
import ./messages {
  first_price_warning, no_problems, quotes_warning, undated_warning, unmatched_warning,
}

test "the five warnings come in order, and leave the exit code alone" with scenarios {
  sheets = Sheets {
    customer: "Prefix;Rate;Increment;Effective\r\n+44;0.02;60;2026-01-01\r\n44;0.03;60;2027-01-07\r\n",
    alpha: """
      prefix,rate,increment,effective,note
      44,0.01,60,2026-01-01,
      44,0.02,60,2026-01-01,
      44,0.01,60,2026-06-01,"two
      lines"
      """,
    beta: header + "0044,0.5,60,2027-01-09\n00441,0.5,60,2027-01-10\n",
    routes: routes_header + "44,alpha > beta,2026-01-01\n",
    alpha_path: "alpha.csv",
  }

  expect sheets.check() == CommandResult {
    stdout: no_problems,
    stderr: first_price_warning("beta.csv", "1 prefix")
      + undated_warning("customer.csv", "1 undated row", line: 3)
      + "ratecheck: left out 1 conflict that later rows have settled. An old price may come from "
      + "one, and --date 2026-01-01 shows them all.\n"
      + unmatched_warning("beta.csv")
      + quotes_warning("alpha.csv", "1 cell", line: 4),
  }
}

test "a sheet with no earlier prices passes with a warning" with scenarios {
  sheets = Sheets { customer: header + "44,0.03,60,2027-01-14\n441,0.03,60,2027-01-15" }
  result = sheets.check()
  expect result.exit_code == 0
  expect result.stderr
    == "ratecheck: notice wasn't checked for 1 prefix with no earlier price in "
      + "customer.csv. Add the rows that are in force, if there are any.\n"
}

test "the warning of no earlier price lasts until the notice has been served" with scenarios {
  var sheets = Sheets { customer: dated_header + "44,0.03,60,2027-01-03,2027-01-02" }
  expect sheets.check().stderr.contains("notice wasn't checked for 1 prefix")

  sheets.customer = dated_header + "44,0.03,60,2027-01-03,2027-01-01"
  expect sheets.check().stderr == ""
}

test "a supplier's sheet with no earlier prices gets that warning too" with scenarios {
  sheets = Sheets { alpha: dated_header + "44,0.015,60,2027-01-08,2027-01-07" }
  expect sheets.check().stderr.contains("for 1 prefix with no earlier price in in/alpha.csv.")
}

test "a supplier's undated first prices count within the notice period, on either side"
    with scenarios {
  rows = [
    "44,0.015,60,2027-01-09",
    "33,0.015,60,2027-01-14",
    "49,0.015,60,2027-01-15",
    "34,0.015,60,2027-01-02",
    "39,0.015,60,2027-01-01",
    "391,0.012,60,2027-01-09",
  ]
  sheets = Sheets {
    alpha: header + rows.join("\n"),
    beta: header + "44,0.01,60,2026-01-01",
    routes: routes_header + "44,alpha > beta,2026-01-01",
  }

  expect sheets.check() == CommandResult {
    stdout: no_problems,
    stderr: first_price_warning("in/alpha.csv", "3 prefixes"),
  }
}

test "my own undated first prices count even if they're past, and only once" with scenarios {
  sheets = Sheets.of_rows(customer: [
    "44,0.09,60,2027-01-06,",
    "33,0.09,60,2027-01-05,",
    "49,0.09,60,2027-01-10,",
    "34,0.09,60,2027-01-11,",
  ])
  result = sheets.check("--notice-days 3")
  expect result == CommandResult {
    stdout: no_problems.replace("7 days", "3 days"),
    stderr: first_price_warning("customer.csv", "2 prefixes"),
  }

  expect sheets.check("--notice-days 0").stderr == ""
}

test "an undated row can first put a prefix on sale by a removal, or from a shorter prefix"
    with scenarios {
  rows: List<Str> = if each(true, false) {
    ["447,removed,,2027-01-07,"]
  } else {
    ["44,blocked,,2026-06-01,", "447,removed,,2026-07-01,", "44,0.9,60,2027-01-07,"]
  }

  sheets = Sheets.of_rows(customer: rows + ["44,0.9,60,2026-01-01,", "447,blocked,,2026-01-01,"])
  expect sheets.check().stderr == first_price_warning("customer.csv", "1 prefix")
}

test "a customer's undated rise from yesterday passes with a warning" with scenarios {
  sheets = Sheets.of_rows(customer: ["44,0.05,1/1,2026-01-01,", "44,0.09,1/1,2027-01-07,"])
  expect sheets.check() == CommandResult {
    stdout: no_problems,
    stderr: undated_warning("customer.csv", "1 undated row", line: 3),
  }
}

test "a supplier's undated rises count within the notice period, on either side" with scenarios {
  sheets = Sheets.of_rows(alpha: [
    "44,0.01,1/1,2026-01-01,",
    "44,0.06,1/1,2027-01-15,",
    "44,0.02,1/1,2027-01-01,",
    "44,0.05,1/1,2027-01-14,",
    "44,0.03,1/1,2027-01-02,",
    "44,0.025,1/1,2027-01-09,",
    "44,0.04,1/1,2027-01-11,2026-12-01",
  ])
  expect sheets.check() == CommandResult {
    stdout: no_problems,
    stderr: undated_warning("in/alpha.csv", "2 undated rows", line: 5),
  }

  expect sheets.check("--notice-days 0").stderr == ""
}

test "an undated rise can't hide in a removal, an increment or a new prefix" with scenarios {
  sheets = Sheets.of_rows(alpha: [
    "44,0.05,1/1,2026-01-01,2025-12-01",
    "447,0.02,1/1,2026-01-01,",
    "448,0.02,1/1,2026-01-01,",
    "442,0.05,1/1,2027-01-09,",
    "447,removed,,2027-01-09,",
    "448,0.02,60/60,2027-01-09,",
    "449,0.30,1/1,2027-01-08,",
  ])
  expect sheets.check() == CommandResult {
    stdout: no_problems,
    stderr: undated_warning("in/alpha.csv", "3 undated rows", line: 6),
  }
}

test "an undated cut counts only if cuts need notice" with scenarios {
  sheets = Sheets.of_rows(customer: [
    "44,0.05,1/1,2026-01-01,", "44,0.04,1/1,2027-01-05,", "44,0.03,1/1,2027-01-06,",
  ])
  result = sheets.check("--notice-days 3 --cuts-need-notice")
  expect result == CommandResult {
    stdout: no_problems.replace("7 days", "3 days"),
    stderr: undated_warning("customer.csv", "1 undated row", line: 4),
  }

  expect sheets.check("--notice-days 3").stderr == ""
}

test "an undated row counts once, and not if it's reported as short notice" with scenarios {
  sheets = Sheets.of_rows(customer: [
    "33,0.02,1/1,2026-01-01,",
    "33,0.03,1/1,2027-01-08,",
    "44,0.05,1/1,2026-01-01,",
    "447,0.20,1/1,2026-01-01,",
    "447,removed,,2026-06-01,",
    "44,0.09,1/1,2027-01-07,",
  ])
  result = sheets.check("--csv")
  expect result.exit_code == 1
  expect result.stdout.lines()[1..] == [
    "short_notice,33,,2027-01-08,2027-01-14,33,2027-01-08,,60,0.0300000000000,0.0200000000000,"
      + "customer.csv:3 customer.csv:2",
  ]
  expect result.stderr == undated_warning("customer.csv", "1 undated row", line: 7)
}

test "an undated row doesn't count if longer prefixes take all of its numbers" with scenarios {
  rise = "44,0.01,1/1,2026-01-01,\n44,0.02,1/1,2027-01-09,"
  longer = List.filled_by(10, digit => "44{digit},0.01,1/1,2026-01-01,")
  expect Sheets.of_rows(alpha: [rise, longer.join("\n")]).check().stderr == ""
  expect Sheets.of_rows(alpha: [rise, longer[1..].join("\n")]).check().stderr
    == undated_warning("in/alpha.csv", "1 undated row", line: 3)
}

test "an undated removal counts once the short notice beside it is over" with scenarios {
  rows = "447,0.01,1/1,2026-01-01,\n447,removed,,2027-01-05,"
  reported = Sheets.of_rows(alpha: [rows, "44,0.02,1/1,2027-01-05,2027-01-02"]).check()
  expect reported.stdout.starts_with("Short notice") and not reported.stderr.contains("undated")

  served = Sheets.of_rows(alpha: [rows, "44,0.02,1/1,2027-01-05,2027-01-01"]).check()
  expect served == CommandResult {
    stdout: no_problems,
    stderr: undated_warning("in/alpha.csv", "1 undated row", line: 3),
  }
}

test "the longest notice period takes in undated rows at both ends of the calendar" with scenarios {
  sheets = Sheets.of_rows(alpha: [
    "44,0.01,1/1,0001-01-01,", "44,0.02,1/1,0001-01-02,", "44,0.03,1/1,9999-12-31,",
  ])
  result = sheets.check("--notice-days {Int.max_value()}")
  expect result.stderr
    == first_price_warning("customer.csv", "1 prefix")
      + first_price_warning("in/alpha.csv", "1 prefix")
      + undated_warning("in/alpha.csv", "2 undated rows", line: 3)
}

test "a settled conflict, which could hide a rise, passes with a warning" with scenarios {
  rows = "44,0.01,60,2026-01-01\n44,0.03,60,2026-01-01\n44,0.02,60,2027-01-08"
  var sheets = Sheets { customer: header + rows }
  result = sheets.check()
  expect result.exit_code == 0
  expect result.stderr
    == "ratecheck: left out 1 conflict that later rows have settled. An old price may come "
      + "from one, and --date 2026-01-01 shows them all.\n"

  routes = "4,blocked,2020-01-01\n4,alpha,2020-01-01\n4,alpha,2021-01-01"
  sheets.routes = routes_header + routes
  expect sheets.check().stderr.starts_with("ratecheck: left out 2 conflicts")
  expect sheets.check().stderr.ends_with("--date 2020-01-01 shows them all.\n")

  earlier = sheets.run("--date 2020-01-01")
  expect earlier.stdout.ends_with("\n2 problems: conflict 2.\n") and earlier.stderr == ""
}

test "a routed supplier whose prefixes match nothing passes with a warning" with scenarios {
  sheets = Sheets {
    beta: header + "0044,0.5,60,2026-01-01",
    routes: routes_header + "44,alpha > beta,2026-01-01",
  }

  warning = unmatched_warning("beta.csv")
  expect sheets.check() == CommandResult { stdout: no_problems, stderr: warning }
  expect sheets.check("--reprice").stderr
    == warning + "ratecheck: repriced from 2027-01-15: 0 new rows, 0 problems left.\n"
}

test "a row is no match if its numbers aren't sold, aren't routed there or are past"
    with scenarios {
  sold = "33,0.02,60,2026-01-01\n44,0.02,60,2026-01-01\n449,blocked,,2026-01-01"
  rows = "33,0.5,60,2026-01-01\n44,0.01,60,2026-01-01\n44,removed,,2027-01-08\n"
    + "449,0.5,60,2026-01-01\n"
  var sheets = Sheets {
    customer: header + sold,
    alpha: header + "*,0.01,60,2026-01-01",
    beta: header + rows,
    routes: routes_header + "*,alpha,2026-01-01\n44,alpha > beta,2026-01-01",
  }

  result = sheets.check("--csv")
  expect result.exit_code == 0 and result.stdout.lines().size == 1
  expect result.stderr == unmatched_warning("beta.csv")

  // One match is enough, even if it's a block that's far off.
  sheets.beta = header + rows + "44123,blocked,,9999-12-31"
  expect sheets.check() == CommandResult { stdout: no_problems }
}

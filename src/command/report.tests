// What the report and its CSV say of each kind of finding.
import server/scenarios { CommandResult }
import ./harness { Sheets, dated_header, header, routes_header }

test "a loss says whether it comes from the increments or a pocket, and when it ends"
    with scenarios {
  sheets = Sheets {
    customer: """
      prefix,destination,rate,increment,effective
      44,UK,0.02,60/60,2026-01-01
      52,Mexico,0.02,1/1,2026-01-01
      """,
    alpha: """
      prefix,destination,rate,increment,effective
      44,UK,0.01,1/1,2026-01-01
      52,MX,0.015,30/6,2026-12-01
      """,
    beta: """
      prefix,destination,rate,increment,effective
      447,UK mobile,0.05,60/60,2027-02-01
      4471,UK 71,0.015,60/60,2027-02-01
      447,UK mobile,removed,,2027-03-01
      """,
    routes: """
      prefix,suppliers,effective
      *,alpha > beta,2026-01-01
      """,
    alpha_path: "alpha.csv",
  }

  report = """
    Below cost from 2026-12-01: 52
      A 1 s call to 52... on 2027-01-08 loses 0.0071666... with alpha.
      earns 0.000333...: 1 s at 0.0200/min 1/1 for 52 Mexico (customer.csv:3)
      costs 0.0075: 30 s at 0.0150/min 30/6 for 52 MX (alpha.csv:3)
      The rate covers the cost, so the loss comes from the billing increments.

    Below cost from 2027-02-01 through 2027-02-28: 447 except 4471
      A 60 s call to 4472... on 2027-02-01 loses 0.0300 with the fallback beta.
      earns 0.0200: 60 s at 0.0200/min 60/60 for 44 UK (customer.csv:2)
      costs 0.0500: 60 s at 0.0500/min 60/60 for 447 UK mobile (beta.csv:2)
      This is an expensive pocket beneath 44.

    Checked from 2027-01-08 on, with calls of 60,1-3600 s and 7 days of notice.
    2 problems: below cost 2.
    """
  expect sheets.check() == CommandResult { exit_code: 1, stdout: "{report}\n" }
}

test "a number with no route is told why it has none" with scenarios {
  sheets = Sheets {
    customer: """
      prefix,destination,rate,increment,effective
      33,France,0.02,60,2026-01-01
      53,Cuba,0.8,60,2026-01-01
      870,Inmarsat,4.5,60,2027-02-01
      """,
    alpha: """
      prefix,rate,increment,effective
      33,0.01,60,2026-01-01
      336,blocked,,2027-01-20
      """,
    routes: """
      prefix,suppliers,effective
      33,alpha,2026-01-01
      53,blocked,2026-06-01
      """,
    alpha_path: "alpha.csv",
  }

  report = """
    No route from 2026-06-01: 53
      A call to 53... on 2027-01-08 is sold, but its route is blocked.
      sold at 0.8000/min 60/60 for 53 Cuba (customer.csv:3)
      routed by 53 (routes.csv:3)

    No route from 2027-01-20: 336
      A call to 336... on 2027-01-20 is sold, but it isn't offered by alpha.
      sold at 0.0200/min 60/60 for 33 France (customer.csv:2)
      routed by 33 (routes.csv:2)

    No route from 2027-02-01: 870
      A call to 870... on 2027-02-01 is sold, but no route matches it.
      sold at 4.5000/min 60/60 for 870 Inmarsat (customer.csv:4)

    Checked from 2027-01-08 on, with calls of 60,1-3600 s and 7 days of notice.
    3 problems: no route 3.
    """
  expect sheets.check() == CommandResult { exit_code: 1, stdout: "{report}\n" }
}

test "a cut, a rise by a removal and a conflict of routes each show their rows" with scenarios {
  sheets = Sheets {
    customer: """
      prefix,rate,increment,effective,announced
      44,0.05,60,2026-01-01,
      447,0.03,60,2026-01-01,
      447,removed,,2027-01-10,
      """,
    alpha: """
      prefix,rate,increment,effective,announced
      44,0.02,1/1,2026-01-01,
      44,0.01,1/1,2027-01-05,2027-01-06
      """,
    routes: """
      prefix,suppliers,effective
      44,alpha,2026-01-01
      44,blocked,2027-03-01
      44,alpha,2027-03-01
      """,
    alpha_path: "alpha.csv",
  }

  report = """
    Short notice from 2027-01-05 through 2027-01-12: 44
      A 60 s call to 44... falls on 2027-01-05, 1 day before the notice of 2027-01-06.
      from 0.0200: 60 s at 0.0200/min 1/1 for 44 (alpha.csv:2)
      to   0.0100: 60 s at 0.0100/min 1/1 for 44 (alpha.csv:3)

    Short notice from 2027-01-10 through 2027-01-14: 447
      A 60 s call to 447... rises on 2027-01-10, 2 days after the notice of 2027-01-08.
      from 0.0300: 60 s at 0.0300/min 60/60 for 447 (customer.csv:3)
      to   0.0500: 60 s at 0.0500/min 60/60 for 44 (customer.csv:2)

    Conflict from 2027-03-01: 44
      These rows take effect together, and disagree. The other checks use the last of them.
      blocked for 44 (routes.csv:3)
      alpha for 44 (routes.csv:4)

    Checked from 2027-01-08 on, with calls of 60,1-3600 s and 7 days of notice.
    3 problems: short notice 2, conflict 1.
    """
  expect sheets.check("--cuts-need-notice") == CommandResult { exit_code: 1, stdout: "{report}\n" }
}

test "a problem with every number is shown as *, with its first ten exceptions" with scenarios {
  sheets = Sheets {
    customer: """
      prefix,rate,increment,effective
      *,0.05,60,2026-01-01
      20,blocked,,2026-01-01
      21,blocked,,2026-01-01
      22,blocked,,2026-01-01
      23,blocked,,2026-01-01
      24,blocked,,2026-01-01
      25,blocked,,2026-01-01
      26,blocked,,2026-01-01
      27,blocked,,2026-01-01
      28,blocked,,2026-01-01
      29,blocked,,2026-01-01
      30,blocked,,2026-01-01
      """,
    alpha: """
      prefix,rate,increment,effective
      7,0.01,60,2026-01-01
      """,
    routes: """
      prefix,suppliers,effective
      7,alpha,2026-01-01
      """,
    alpha_path: "alpha.csv",
  }

  report = """
    No route from 2026-01-01: * except 20, 21, 22, 23, 24, 25, 26, 27, 28, 29 and 2 more
      A call to 1... on 2027-01-08 is sold, but no route matches it.
      sold at 0.0500/min 60/60 for * (customer.csv:2)

    Checked from 2027-01-08 on, with calls of 60,1-3600 s and 7 days of notice.
    1 problem: no route 1.
    """
  expect sheets.check() == CommandResult { exit_code: 1, stdout: "{report}\n" }
}

test "a prefix that's repeated is one conflict, and its last row prices all beneath it"
    with scenarios {
  sheets = Sheets.of_rows(
    customer: ["1212,0.02,6/6,2026-01-01,", "1213,0.03,6/6,2026-01-01,"],
    alpha: [
      "1,0.004,6/6,2026-01-01,",
      "1,0.5,6/6,2026-01-01,",
      "1,0.004,6/6,2026-01-01,",
      "1,0.025,6/6,2026-01-01,",
    ],
  )
  result = sheets.check("--csv")
  expect result.exit_code == 1
  expect result.stdout.lines()[1..] == [
    "conflict,1,,2026-01-01,,1,2027-01-08,,,,,"
      + "in/alpha.csv:2 in/alpha.csv:3 in/alpha.csv:4 in/alpha.csv:5",
    "below_cost,1212,,2026-01-01,,1212,2027-01-08,alpha,60,0.0200000000000,0.0250000000000,"
      + "customer.csv:2 in/alpha.csv:5",
  ]
}

test "the report shortens a long list of exceptions, and the CSV has them all" with scenarios {
  blocked = List.filled_by(12, at => "55{at + 10},blocked,,2027-01-01\n").join("")
  sheets = Sheets { customer: header + "55,0.02,60,2027-01-01\n" + blocked }
  first_ten = "5510, 5511, 5512, 5513, 5514, 5515, 5516, 5517, 5518, 5519"
  expect sheets.check().stdout.lines()[..2] == [
    "No route from 2027-01-01: 55 except {first_ten} and 2 more",
    "  A call to 553... on 2027-01-08 is sold, but no route matches it.",
  ]
  expect sheets.check("--csv").stdout.lines()[1]
    == "no_route,55,{first_ten.replace(",", "")} "
      + "5520 5521,2027-01-01,,553,2027-01-08,,,,,customer.csv:2"
}

test "a loss's example lies outside its range's exceptions" with scenarios {
  sheets = Sheets { customer: header + "44,0.005,60,2027-01-01\n441,0.02,60,2027-01-01" }
  expect sheets.check().stdout.lines()[..2] == [
    "Below cost from 2027-01-01: 44 except 441",
    "  A 60 s call to 442... on 2027-01-08 loses 0.0050 with alpha.",
  ]
  expect sheets.check("--csv").stdout.lines()[1]
    == "below_cost,44,441,2027-01-01,,442,2027-01-08,alpha,60,"
      + "0.0050000000000,0.0100000000000,customer.csv:2 in/alpha.csv:2"
}

test "a backdated rise comes before its notice, with an example that does rise" with scenarios {
  rows = "44,0.02,60,2026-01-01,\n441,0.02,60,2026-01-01,\n44,0.03,60,2027-01-05,2027-01-07"
  sheets = Sheets { customer: dated_header + rows }
  expect sheets.check().stdout.lines()[..2] == [
    "Short notice from 2027-01-05 through 2027-01-13: 44 except 441",
    "  A 60 s call to 442... rises on 2027-01-05, 2 days before the notice of 2027-01-07.",
  ]
}

test "in the CSV, a short notice's date is the day of the change, even if it's past"
    with scenarios {
  sheets = Sheets.of_rows(
    customer: [
      "44,0.02,1/1,2026-01-01,",
      "44,0.03,1/1,2027-01-05,2027-01-08",
      "44,0.02,1/1,2027-01-06,2026-01-08",
      "33,0.005,1/1,2026-01-01,",
    ],
    alpha: ["*,0.01,1/1,2026-01-01,"],
  )
  result = sheets.check("--csv")
  expect result.exit_code == 1
  expect result.stdout.lines()[1..] == [
    "below_cost,33,,2026-01-01,,33,2027-01-08,alpha,60,0.0050000000000,0.0100000000000,"
      + "customer.csv:5 in/alpha.csv:2",
    "short_notice,44,,2027-01-05,2027-01-14,44,2027-01-05,,60,0.0300000000000,0.0200000000000,"
      + "customer.csv:3 customer.csv:2",
  ]
}

test "a backdated rise is found even if no notice is needed" with scenarios {
  rows = "44,0.02,60,2026-01-01,\n44,0.05,60,2026-12-01,2027-01-08"
  sheets = Sheets { customer: dated_header + rows }
  result = sheets.check("--notice-days 0")
  expect result.exit_code == 1
  expect result.stdout.starts_with("Short notice from 2026-12-01 through 2027-01-08: 44\n")
}

test "a supplier is a fallback if an earlier one on the route carries the number" with scenarios {
  var sheets = Sheets {
    beta: header + "44,0.03,60,2027-01-01",
    routes: routes_header + "4,alpha > beta,2027-01-01",
  }

  expect sheets.check().stdout.contains("loses 0.0100 with the fallback beta.\n")

  sheets.alpha = header + "44,blocked,,2027-01-01"
  expect sheets.check().stdout.contains("loses 0.0100 with beta.\n")
}

test "a sheet can't send control characters to the terminal" with scenarios {
  row = "55,0.02,60,2027-01-01,\u{1b}[2J"
  sheets = Sheets { customer: "prefix,rate,increment,effective,destination\n{row}" }
  expect sheets.check().stdout.contains("for 55 \u{fffd}[2J (customer.csv:2)")
}

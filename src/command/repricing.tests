// What --reprice and --markup print, and when they're refused.
import server/scenarios
import ./harness { Sheets, all_to_alpha, header, routes_header }
import ./messages { refusal, repriced, undated_warning, unsettled }

test "a pocket, an increment and a number with no route are each repriced" with scenarios {
  sheets = Sheets {
    customer: """
      prefix,destination,rate,increment,effective
      44,United Kingdom,0.012,60,2026-06-01
      +447,UK mobile,0.03,60/60,2026-06-01
      52,Mexico,0.02,1/1,2026-06-01
      53,Cuba,0.8,60/60,2027-02-01
      """,
    alpha: """
      prefix,destination,rate,increment,effective
      44,UK,0.007,1/1,2026-01-01
      4470,UK personal,0.35,60/60,2027-02-01
      52,MX,0.015,60/60,2026-12-01
      """,
    routes: all_to_alpha,
  }

  expect sheets.check("--reprice") == repriced(
    rows: """
      44,United Kingdom,0.0120,60/60,2026-06-01,,
      447,UK mobile,0.0300,60/60,2026-06-01,,
      4470,UK mobile,0.3500,60/60,2027-02-01,2027-01-08,repriced
      52,Mexico,0.0200,1/1,2026-06-01,,
      52,Mexico,0.0200,60/60,2027-01-15,2027-01-08,repriced
      53,Cuba,blocked,,2027-02-01,2027-01-08,repriced
      """,
    summary: "2027-01-15: 3 new rows, 1 problem",
    exit_code: 1,
  )
}

test "the markup counts with every supplier, fallbacks included" with scenarios {
  sheets = Sheets {
    customer: """
      prefix,rate,increment,effective
      31,0.01025,1/1,2026-06-01
      32,0.0125,1/1,2026-06-01
      33,0.0405,1/1,2026-06-01
      34,0.10,1/1,2026-06-01
      """,
    alpha: """
      prefix,rate,increment,effective
      31,0.01,1/1,2026-01-01
      32,0.0123,1/1,2026-01-01
      33,0.02,1/1,2026-01-01
      34,0.10,1/1,2026-01-01
      """,
    beta: header + "33,0.04,1/1,2026-01-01\n34,0.001,60/60,2026-01-01",
    routes: routes_header + "*,alpha > beta,2026-01-01",
  }

  expect sheets.check("--reprice --markup 2.5") == repriced(
    rows: """
      31,,0.01025,1/1,2026-06-01,,
      32,,0.0125,1/1,2026-06-01,,
      32,,0.0127,1/1,2027-01-15,2027-01-08,repriced
      33,,0.0405,1/1,2026-06-01,,
      33,,0.0410,1/1,2027-01-15,2027-01-08,repriced
      34,,0.1000,1/1,2026-06-01,,
      34,,0.1025,1/1,2027-01-15,2027-01-08,repriced
      """,
    summary: "2027-01-15: 3 new rows, 0 problems",
    exit_code: 0,
  )
}

test "a repriced prefix takes no longer one with it, and comes back down" with scenarios {
  sheets = Sheets {
    customer: """
      prefix,destination,rate,increment,effective
      44,UK,0.02,1/1,2026-06-01
      44,UK,0.025,1/1,2027-04-01
      """,
    alpha: """
      prefix,rate,increment,effective
      44,0.03,1/1,2026-01-01
      442,0.01,1/1,2026-01-01
      443,0.03,1/1,2026-01-01
      44,0.015,1/1,2027-03-01
      """,
    routes: all_to_alpha,
  }

  expect sheets.check("--reprice") == repriced(
    rows: """
      44,UK,0.0200,1/1,2026-06-01,,
      44,UK,0.0300,1/1,2027-01-15,2027-01-08,repriced
      44,UK,0.0200,1/1,2027-03-01,2027-01-08,repriced
      44,UK,0.0250,1/1,2027-04-01,2027-01-08,
      442,UK,0.0200,1/1,2027-01-15,2027-01-08,repriced
      442,UK,removed,,2027-04-01,2027-01-08,repriced
      443,UK,0.0300,1/1,2027-03-01,2027-01-08,repriced
      """,
    summary: "2027-01-15: 5 new rows, 2 problems",
    exit_code: 1,
  )
}

test "my rows keep their destinations and notes, and are announced by the day of the check"
    with scenarios {
  sheets = Sheets {
    customer: """
      prefix,destination,rate,increment,effective,announced,note
      82,"Korea, South",0.02,60/60,2026-06-01,2026-05-01,key account
      82,"Korea, South",0.03,60/60,2027-01-11,,
      49,Germany,0.014,60/60,2027-02-01,2026-12-20,draft
      49,Germany,0.012,60/60,2026-06-01,,
      1,North America,0.009,6/6,2026-06-01,,
      1,North America,0.01,6/6,2027-02-01,2027-01-30,
      1900,Premium,blocked,6/6,2026-06-01,,
      """,
    alpha: """
      prefix,rate,increment,effective
      *,0.005,1/1,2026-01-01
      49,0.016,1/1,2027-02-01
      19005,2.5,60/60,2026-01-01
      """,
    routes: all_to_alpha,
  }

  expect sheets.check("--reprice") == repriced(
    rows: """
      1,North America,0.0090,6/6,2026-06-01,,
      1,North America,0.0100,6/6,2027-02-01,2027-01-08,
      1900,Premium,blocked,,2026-06-01,,
      49,Germany,0.0120,60/60,2026-06-01,,
      49,Germany,0.0160,60/60,2027-02-01,2027-01-08,repriced
      82,"Korea, South",0.0200,60/60,2026-06-01,2026-05-01,key account
      82,"Korea, South",0.0300,60/60,2027-01-11,2027-01-08,
      """,
    summary: "2027-01-15: 1 new row, 1 problem",
    exit_code: 1,
  )
}

test "with no notice, a blocked route comes off sale today and goes back on when it opens"
    with scenarios {
  sheets = Sheets {
    customer: """
      prefix,rate,increment,effective
      *,0.05,30/6,2026-06-01
      """,
    alpha: """
      prefix,rate,increment,effective
      *,0.01,1/1,2026-01-01
      7,0.06,45/1,2026-01-01
      """,
    routes: routes_header + "*,alpha,2026-01-01\n88,blocked,2026-01-01\n88,removed,2027-02-08",
  }

  expect sheets.check("--reprice --notice-days 0") == repriced(
    rows: """
      *,,0.0500,30/6,2026-06-01,,
      7,,0.0600,45/6,2027-01-08,2027-01-08,repriced
      88,,blocked,,2027-01-08,2027-01-08,repriced
      88,,removed,,2027-02-08,2027-01-08,repriced
      """,
    summary: "2027-01-08: 3 new rows, 0 problems",
    exit_code: 0,
  )
}

test "only the sample calls are repriced for, and only a prefix with numbers of its own"
    with scenarios {
  sheets = Sheets {
    customer: """
      prefix,rate,increment,effective
      44,0.02,1/1,2026-06-01
      52,0.02,30/30,2026-06-01
      """,
    alpha: """
      prefix,rate,increment,effective
      44,0.90,1/1,2026-01-01
      440,0.01,1/1,2026-01-01
      441,0.01,1/1,2026-01-01
      442,0.01,1/1,2026-01-01
      443,0.01,1/1,2026-01-01
      444,0.01,1/1,2026-01-01
      445,0.01,1/1,2026-01-01
      446,0.01,1/1,2026-01-01
      447,0.01,1/1,2026-01-01
      448,0.01,1/1,2026-01-01
      449,0.01,1/1,2026-01-01
      52,0.02,20/20,2026-01-01
      """,
    routes: all_to_alpha,
  }

  expect sheets.check("--reprice --lengths 30,60 --notice-days 30") == repriced(
    rows: """
      44,,0.0200,1/1,2026-06-01,,
      52,,0.0200,30/30,2026-06-01,,
      52,,0.0267,30/30,2027-02-07,2027-01-08,repriced
      """,
    summary: "2027-02-07: 1 new row, 1 problem",
    exit_code: 1,
  )
}

test "repricing gives the warnings about the given sheets, and then its summary" with scenarios {
  rows = ["44,0.05,1/1,2026-01-01,", "44,0.09,1/1,2027-01-07,"]
  result = Sheets.of_rows(customer: rows.reversed()).check("--reprice")
  expect result.exit_code == 0
  expect result.stderr
    == undated_warning("customer.csv", "1 undated row", line: 2)
      + "ratecheck: repriced from 2027-01-15: 0 new rows, 0 problems left.\n"
}

test "a cut before the start is a problem left if cuts need notice" with scenarios {
  sheets = Sheets { customer: header + "44,0.03,60,2026-01-01\n44,0.02,60,2027-01-09" }
  expect sheets.check("--reprice").exit_code == 0
  expect sheets.check("--reprice --cuts-need-notice").stderr.ends_with(" 1 problem left.\n")
}

test "--reprice isn't taken with --csv, nor --markup without --reprice" with scenarios {
  for options in ["--reprice --csv", "--markup 5", "--markup 0"] {
    result = Sheets {}.check(options)
    expect result.exit_code == 2 and result.stdout == ""
    expect result.stderr.contains(options.cut(' ').0)
  }
}

test "the markup runs from 0 to 1000, with up to two decimals" with scenarios {
  for bad in ["-0.01", "1000.01", "2.505", "5%", "2,5", "x", ""] {
    result = Sheets {}.check("--reprice --markup={bad}")
    expect result.exit_code == 2 and result.stdout == "" and result.stderr.contains("--markup")
  }

  for (markup, rate) in [
    ("0", "0.0200"),
    ("100", "0.0200"),
    ("100.01", "0.0201"),
    ("1000", "0.1100"),
  ] {
    expect Sheets {}.check("--reprice --markup {markup}").stdout.lines().last()?.split(',').get(2)
      == rate
  }
}

test "a start or a rate that wouldn't fit on a sheet is refused" with scenarios {
  expect Sheets {}.check("--reprice --notice-days 3000000")
    == refusal(["can't reprice, since --notice-days puts the start after 9999-12-31"])

  sheets = Sheets { alpha: header + "44,0.01,60,2026-01-01\n447,90000000000,60,2027-02-01" }
  expect sheets.check("--reprice --markup 2.48").stdout.contains("447,,92232000000.0000,60/60")
  expect sheets.check("--reprice --markup 2.49")
    == refusal(["can't reprice 447 from 2027-02-01, since its rate wouldn't fit on a sheet"])
}

test "a rate that only the markup makes too high is refused from the day that it's needed"
    with scenarios {
  sheets = Sheets {
    customer: """
      prefix,rate,increment,effective
      44,0.02,60,2026-01-01
      """,
    alpha: """
      prefix,rate,increment,effective
      44,0.01,60,2026-01-01
      447,50000000000,60,2027-03-01
      """,
    routes: """
      prefix,suppliers,effective
      *,alpha,2026-01-01
      """,
    alpha_path: "alpha.csv",
  }

  expect sheets.check("--reprice --markup 100")
    == refusal(["can't reprice 447 from 2027-03-01, since its rate wouldn't fit on a sheet"])
}

test "a conflict on a supplier's sheet stops the repricing" with scenarios {
  sheets = Sheets {
    customer: header + "44,0.02,1/1,2026-06-01",
    alpha: header + "*,0.01,1/1,2026-01-01\n447,0.05,1/1,2027-02-01\n447,0.015,1/1,2027-02-01",
    routes: all_to_alpha,
  }

  expect sheets.check("--reprice") == refusal(["in/alpha.csv:3"].map(unsettled))
}

test "each conflict's first row is named, in the report's order" with scenarios {
  sheets = Sheets {
    customer: header + "5,1,1,2027-03-01\n44,1,1,2027-03-01\n44,2,1,2027-03-01\n5,2,1,2027-03-01",
    alpha: header + "44,1,1,2027-03-01\n44,2,1,2027-03-01",
    routes: routes_header + "1,alpha,2026-01-01\n9,alpha,2026-01-01\n9,blocked,2026-01-01",
  }

  first_rows = ["routes.csv:3", "customer.csv:3", "in/alpha.csv:2", "customer.csv:2"]
  expect sheets.check("--reprice") == refusal(first_rows.map(unsettled))
}

test "a settled conflict is kept as it was, with its warning" with scenarios {
  rows = "44,0.03,60,2026-01-01\n44,0.01,60,2026-01-01\n44,0.02,60,2026-06-01"
  sheets = Sheets { customer: header + rows }
  result = sheets.check("--reprice")
  expect result.exit_code == 0 and result.stderr.starts_with("ratecheck: left out 1 conflict")
  expect result.stdout.lines()[1..3]
    == ["44,,0.0300,60/60,2026-01-01,,", "44,,0.0100,60/60,2026-01-01,,"]
}

// What --decimals does to a repriced sheet, and when it's refused.
import server/scenarios { run_command }
import ./harness { Sheets, all_to_alpha, header, routes_header }
import ./messages { refusal, repriced, too_many_decimals }

test "--decimals prices a cheap route more finely than the usual four" with scenarios {
  sheets = Sheets {
    customer: """
      prefix,destination,rate,increment,effective
      1,USA,0.002,6/6,2026-06-01
      1212,New York,0.0012,6/6,2026-06-01
      """,
    alpha: """
      prefix,destination,rate,increment,effective
      1,US,0.00154,6/6,2026-01-01
      1212,NYC,0.00115,6/6,2026-01-01
      1212,NYC,0.00121,6/6,2027-02-01
      """,
    routes: all_to_alpha,
  }

  expect sheets.check("--reprice --decimals 5") == repriced(
    rows: """
      1,USA,0.00200,6/6,2026-06-01,,
      1212,New York,0.00120,6/6,2026-06-01,,
      1212,New York,0.00121,6/6,2027-02-01,2027-01-08,repriced
      """,
    summary: "2027-01-15: 1 new row, 0 problems",
    exit_code: 0,
  )
  expect sheets.check("--reprice") == repriced(
    rows: """
      1,USA,0.0020,6/6,2026-06-01,,
      1212,New York,0.0012,6/6,2026-06-01,,
      1212,New York,0.0013,6/6,2027-02-01,2027-01-08,repriced
      """,
    summary: "2027-01-15: 1 new row, 0 problems",
    exit_code: 0,
  )
}

test "--decimals writes my own rates with that many too" with scenarios {
  sheets = Sheets {
    customer: """
      prefix,destination,rate,increment,effective
      44,United Kingdom,0.02,60,2026-06-01
      447,UK mobile,0.03,60,2026-06-01
      449,UK premium,blocked,,2026-06-01
      53,Cuba,1,60,2026-06-01
      870,Inmarsat,4.5,60,2026-06-01
      """,
    alpha: """
      prefix,destination,rate,increment,effective
      44,UK,0.00712,1/1,2026-01-01
      447,UK mobile,0.0312,1/1,2026-01-01
      53,Cuba,0.81,60,2026-01-01
      """,
    routes: all_to_alpha,
  }

  expect sheets.check("--reprice --markup 10 --decimals 3") == repriced(
    rows: """
      44,United Kingdom,0.020,60/60,2026-06-01,,
      447,UK mobile,0.030,60/60,2026-06-01,,
      447,UK mobile,0.035,60/60,2027-01-15,2027-01-08,repriced
      449,UK premium,blocked,,2026-06-01,,
      53,Cuba,1.000,60/60,2026-06-01,,
      870,Inmarsat,4.500,60/60,2026-06-01,,
      870,Inmarsat,blocked,,2027-01-15,2027-01-08,repriced
      """,
    summary: "2027-01-15: 2 new rows, 2 problems",
    exit_code: 1,
  )
}

test "a range gets no row if its price comes out the same in those decimals" with scenarios {
  sheets = Sheets {
    customer: """
      prefix,destination,rate,increment,effective
      447,UK mobile,0.03,60,2026-06-01
      """,
    alpha: """
      prefix,destination,rate,increment,effective
      447,UK mobile,0.031,60,2026-01-01
      4470,UK 70,0.04,60,2026-01-01
      4471,UK 71,0.04000001,60,2026-01-01
      4471,UK 71,0.0355,60,2027-03-01
      """,
    routes: all_to_alpha,
  }

  expect sheets.check("--reprice --decimals 2") == repriced(
    rows: """
      447,UK mobile,0.03,60/60,2026-06-01,,
      447,UK mobile,0.04,60/60,2027-01-15,2027-01-08,repriced
      4471,UK mobile,0.05,60/60,2027-01-15,2027-01-08,repriced
      4471,UK mobile,removed,,2027-03-01,2027-01-08,repriced
      """,
    summary: "2027-01-15: 3 new rows, 3 problems",
    exit_code: 1,
  )
}

test "with eight decimals, a rate is raised no further than the markup needs" with scenarios {
  sheets = Sheets {
    customer: """
      prefix,destination,rate,increment,effective
      33,France,0.015,1/1,2026-06-01
      52,Mexico,0.02000001,1/1,2026-06-01
      """,
    alpha: """
      prefix,destination,rate,increment,effective
      33,FR,0.011,1/1,2026-01-01
      52,MX,0.015,60/60,2026-01-01
      """,
    beta: header + "33,0.0123457,1/1,2026-01-01",
    routes: routes_header + "*,alpha > beta,2026-01-01",
  }

  expect sheets.check("--reprice --markup 33.33 --decimals 8") == repriced(
    rows: """
      33,France,0.01500000,1/1,2026-06-01,,
      33,France,0.01646053,1/1,2027-01-15,2027-01-08,repriced
      52,Mexico,0.02000001,1/1,2026-06-01,,
      52,Mexico,0.02000001,60/60,2027-01-15,2027-01-08,repriced
      """,
    summary: "2027-01-15: 2 new rows, 1 problem",
    exit_code: 1,
  )
}

test "--decimals is a whole number from 2 to 8, and needs --reprice" with scenarios {
  for bad in ["1", "9", "0", "-3", "2.5", "x", ""] {
    result = Sheets {}.check("--reprice --decimals={bad}")
    expect result.exit_code == 2 and result.stdout == "" and result.stderr.contains("--decimals")
  }

  for options in ["--decimals 4", "--decimals 4 --csv", "--decimals 4 --markup 5"] {
    expect Sheets {}.check(options) == refusal(["--decimals needs --reprice (see --help)"])
  }

  Sheets {}.on_a_machine(() => { expect run_command("--help").stdout.contains("--decimals N") })
}

test "--decimals rounds no rate of mine, and names each that it can't write" with scenarios {
  rows = "447,0.01025,60,2026-01-01\n448,0.0200,60,2026-01-01\n44,0.0125,60,2026-01-01"
  sheets = Sheets { customer: header + rows }
  expect sheets.check("--reprice --decimals 3") == refusal([2, 4].map(too_many_decimals))
  expect sheets.check("--reprice --decimals 4") == refusal([2].map(too_many_decimals))
  expect sheets.check("--reprice --decimals 5").exit_code == 0
  expect sheets.check("--reprice").exit_code == 0
}

test "a rate is named if a new row would keep it, or if it's history" with scenarios {
  sheets = Sheets {
    customer: """
      prefix,rate,increment,effective
      44,0.0125,1/1,2027-02-01
      33,0.0200,60,2026-01-01
      33,0.0215,60,2025-01-01
      """,
    alpha: """
      prefix,rate,increment,effective
      44,0.012,60,2026-01-01
      33,0.01,60,2025-01-01
      """,
    routes: """
      prefix,suppliers,effective
      *,alpha,2025-01-01
      """,
    alpha_path: "alpha.csv",
  }

  expect sheets.check("--reprice --decimals 3") == refusal([2, 4].map(too_many_decimals))
}

test "a rate that's too high once it's raised to those decimals is refused" with scenarios {
  sheets = Sheets { alpha: header + "44,92233720368.541,60,2026-01-01" }
  expect sheets.check("--reprice --decimals 3").stdout.contains("44,,92233720368.541,60/60")
  expect sheets.check("--reprice --decimals 2")
    == refusal(["can't reprice 44 from 2027-01-15, since its rate wouldn't fit on a sheet"])
}

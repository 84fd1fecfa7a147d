import ./fixtures { carrier_of, day }

const by_alpha: List<Str> = ["*,alpha,2020-01-01"]

// One line for each finding on 2027-01-08: its kind, its range and its dates.
fn summary(carrier: Carrier) -> List<Text> {
  settings = Settings {
    today: day("2027-01-08"),
    samples: Samples.standard(),
    notice: NoticeRule { days: 7, covers_cuts: false },
  }

  check(carrier, settings).map(finding => {
    kind = finding.spell.problem.kind().name
    except = finding.range.except.map(prefix => " -{prefix}").join("")
    ends = finding.spell.ends.map(date => "{date}") else ""
    "{kind} {finding.range.prefix}{except} {finding.spell.begins}..{ends}"
  })
}

test "a pocket is found from the day that it begins until the day that it's gone" {
  carrier = carrier_of(customer: ["44,0.02,1/1,2026-01-01,"], routes: by_alpha, alpha: [
    "44,0.01,1/1,2026-01-01,", "4470,0.30,1/1,2027-02-01,", "4470,removed,,9999-12-31,",
  ])
  expect summary(carrier) == ["below_cost 4470 2027-02-01..9999-12-31"]
}

test "a problem that's under way has its true start, and one that's over is left out" {
  carrier = carrier_of(
    customer: ["1,0.02,1/1,2026-01-01,", "2,0.02,1/1,2026-01-01,"],
    routes: by_alpha,
    alpha: ["1,0.03,1/1,2026-03-01,", "2,0.03,1/1,2026-03-01,", "2,0.02,1/1,2027-01-08,"],
    beta: ["1,0.01,1/1,2026-06-01,"],
  )
  expect summary(carrier) == ["below_cost 1 2026-03-01.."]
}

test "a sheet that isn't on the route doesn't split a finding" {
  carrier = carrier_of(
    customer: ["44,0.02,1/1,2026-01-01,", "447,blocked,,2026-01-01,"],
    routes: by_alpha,
    alpha: ["4,0.03,1/1,2026-01-01,"],
    beta: ["441,0.01,1/1,2027-03-01,", "4420,0.01,1/1,2026-01-01,"],
  )
  expect summary(carrier) == ["below_cost 44 -447 2026-01-01.."]
}

test "a gap in the routes that comes back is two findings" {
  carrier = carrier_of(
    customer: ["33,0.02,1/1,2027-01-10,"],
    routes: ["3,alpha,2027-01-11", "3,removed,2027-05-01"],
    alpha: ["3,0.01,1/1,2026-01-01,"],
  )
  expect summary(carrier) == ["no_route 33 2027-01-10..2027-01-11", "no_route 33 2027-05-01.."]
}

test "short notice lasts until it's served, and a supplier's needs a date of announcement" {
  carrier = carrier_of(
    customer: ["1,0.5,1/1,2026-01-01,", "1,0.6,1/1,2026-06-02,2026-06-01", "1,0.7,1/1,2027-01-09,"],
    routes: by_alpha,
    alpha: [
      "1,0.01,1/1,2026-01-01,", "12,0.02,1/1,2027-01-09,", "13,0.02,1/1,2027-01-05,2027-01-04",
    ],
  )
  expect summary(carrier)
    == ["short_notice 13 2027-01-05..2027-01-11", "short_notice 1 2027-01-09..2027-01-15"]
}

test "a conflict is reported on any sheet, unless a later row has settled it" {
  carrier = carrier_of(
    customer: ["1,0.5,1/1,2027-03-01,2027-01-01", "1,0.5,1/1,2027-03-01,2027-01-02"],
    routes: ["1,alpha > beta,2027-02-01", "1,beta > alpha,2027-02-01"],
    alpha: ["1,0.1,1/1,2026-01-01,", "1,0.2,1/1,2026-01-01,", "1,0.1,1/1,2027-01-08,"],
    beta: ["9,0.1,1/1,2026-01-01,", "9,0.1,6/6,2026-01-01,", "9,0.1,1/1,2027-01-09,"],
  )
  expect summary(carrier)
    == ["conflict 9 2026-01-01..2027-01-09", "conflict 1 2027-02-01..", "conflict 1 2027-03-01.."]
}

import ./fixtures { by_alpha, carrier_of, day }
import ./model
import ./samples { Lengths }
import ./worlds { Draw, date_text, numbers_starting, numbers_to_try, rate_rows, route_rows }

// One line for each finding on 2027-01-08: its kind, its range and its dates.
fn summary(carrier: Carrier, covers_cuts: Bool = false) -> List<Text> {
  settings = Settings {
    today: day("2027-01-08"),
    samples: Samples.standard(),
    notice: NoticeRule { days: 7, covers_cuts },
  }

  check(carrier, settings).map(finding => {
    kind = finding.spell.problem.kind().name
    except = finding.range.except.map(prefix => " -{prefix}").join("")
    ends = finding.spell.ends.map(date => "{date}") else ""
    "{kind} {finding.range.prefix}{except} {finding.spell.begins}..{ends}"
  })
}

test "a pocket is found from the day that it begins until the day that it's gone" {
  carrier = carrier_of(customer: ["44,0.02,1/1,2026-01-01,"], routes: by_alpha, alpha: [
    "44,0.01,1/1,2026-01-01,", "4470,0.30,1/1,2027-02-01,", "4470,removed,,9999-12-31,",
  ])
  expect summary(carrier) == ["below_cost 4470 2027-02-01..9999-12-31"]
}

test "a problem that's under way has its true start, and one that's over is left out" {
  carrier = carrier_of(
    customer: ["1,0.02,1/1,2026-01-01,", "2,0.02,1/1,2026-01-01,"],
    routes: by_alpha,
    alpha: ["1,0.03,1/1,2026-03-01,", "2,0.03,1/1,2026-03-01,", "2,0.02,1/1,2027-01-08,"],
    beta: ["1,0.01,1/1,2026-06-01,"],
  )
  expect summary(carrier) == ["below_cost 1 2026-03-01.."]
}

test "a sheet that isn't on the route doesn't split a finding" {
  carrier = carrier_of(
    customer: ["44,0.02,1/1,2026-01-01,", "447,blocked,,2026-01-01,"],
    routes: by_alpha,
    alpha: ["4,0.03,1/1,2026-01-01,"],
    beta: ["441,0.01,1/1,2027-03-01,", "4420,0.01,1/1,2026-01-01,"],
  )
  expect summary(carrier) == ["below_cost 44 -447 2026-01-01.."]
}

test "a gap in the routes that comes back is two findings" {
  carrier = carrier_of(
    customer: ["33,0.02,1/1,2027-01-10,"],
    routes: ["3,alpha,2027-01-11", "3,removed,2027-05-01"],
    alpha: ["3,0.01,1/1,2026-01-01,"],
  )
  expect summary(carrier) == ["no_route 33 2027-01-10..2027-01-11", "no_route 33 2027-05-01.."]
}

test "short notice lasts until it's served, and a supplier's needs a date of announcement" {
  carrier = carrier_of(
    customer: ["1,0.5,1/1,2026-01-01,", "1,0.6,1/1,2026-06-02,2026-06-01", "1,0.7,1/1,2027-01-09,"],
    routes: by_alpha,
    alpha: [
      "1,0.01,1/1,2026-01-01,", "12,0.02,1/1,2027-01-09,", "13,0.02,1/1,2027-01-05,2027-01-04",
    ],
  )
  expect summary(carrier)
    == ["short_notice 13 2027-01-05..2027-01-11", "short_notice 1 2027-01-09..2027-01-15"]
}

test "a cut needs notice on every sheet, if it does on any" {
  carrier = carrier_of(
    customer: ["1,0.6,1/1,2026-01-01,", "1,0.5,1/1,2027-01-09,"],
    routes: by_alpha,
    alpha: ["1,0.02,1/1,2026-01-01,", "12,0.01,1/1,2027-01-10,2027-01-07"],
    beta: ["2,0.02,1/1,2026-01-01,", "2,0.01,1/1,2027-01-11,2027-01-06"],
  )
  expect summary(carrier).is_empty()
  expect summary(carrier, covers_cuts: true) == [
    "short_notice 1 2027-01-09..2027-01-15",
    "short_notice 12 2027-01-10..2027-01-14",
    "short_notice 2 2027-01-11..2027-01-13",
  ]
}

test "a conflict is reported on any sheet, unless a later row has settled it" {
  carrier = carrier_of(
    customer: ["1,0.5,1/1,2027-03-01,2027-01-01", "1,0.5,1/1,2027-03-01,2027-01-02"],
    routes: ["1,alpha > beta,2027-02-01", "1,beta > alpha,2027-02-01"],
    alpha: ["1,0.1,1/1,2026-01-01,", "1,0.2,1/1,2026-01-01,", "1,0.1,1/1,2027-01-08,"],
    beta: ["9,0.1,1/1,2026-01-01,", "9,0.1,6/6,2026-01-01,", "9,0.1,1/1,2027-01-09,"],
  )
  expect summary(carrier)
    == ["conflict 9 2026-01-01..2027-01-09", "conflict 1 2027-02-01..", "conflict 1 2027-03-01.."]
}

// A spell as a line of text, for comparing with the plain checker's.
fn Spell.outline(self) -> Text {
  problem = match @problem {
    :below_cost(loss) => "loss: {loss.sold.row.line} {loss.supplier} {loss.bought.row.line} "
      + "{loss.is_fallback} {loss.length} s"
    :no_route(gap) => "no route: {gap.sold.row.line} {gap.route?.line else 0}"
    :short_notice(short) => "short notice: {short.after.sheet} {short.before.row.line} "
      + "{short.after.row.line} {short.length} s, announced {short.announced.day}"
    :rate_conflict(each) => "conflict: {each.sheet} {each.rows.map(row => row.line)}"
    :route_conflict(each) => "conflict: {each.sheet} {each.rows.map(row => row.line)}"
  }

  "{problem}, {@begins.day}..{@ends.map(date => "{date.day}") else ""}"
}

fn model_outline(spell: model.Spell) -> Text {
  problem = match spell.problem {
    :loss(loss) => "loss: {loss.sold.line} {loss.bought.sheet} {loss.bought.line} "
      + "{loss.is_fallback} {loss.length} s"
    :no_route(sold, route) => "no route: {sold.line} {route?.line else 0}"
    :short_notice(short) => "short notice: {short.after.sheet}.csv {short.before.line} "
      + "{short.after.line} {short.length} s, announced {short.announced}"
    :rate_conflict(rows) => "conflict: {rows[0].sheet}.csv {rows.map(row => row.line)}"
    :route_conflict(rows) => "conflict: {rows[0].sheet}.csv {rows.map(row => row.line)}"
  }

  "{problem}, {spell.begins}..{spell.ends.map(end => "{end}") else ""}"
}

fn is_in(range: Range, number: Str) -> Bool {
  number.starts_with(range.prefix) and not range.except.any(prefix => number.starts_with(prefix))
}

test "every number has just the problems that a plain checker finds" (draw: Draw) {
  set_time_limit(120s)
  world = draw.world()
  found = check(
    carrier_of(
      [rate_rows(world.customer)],
      [route_rows(world.routes)],
      [rate_rows(world.alpha)],
      [rate_rows(world.beta)],
    ),
    Settings {
      today: day(date_text(world.today)),
      samples: Samples { lengths: [Lengths { shortest: 1, longest: model.longest_call }] },
      notice: NoticeRule { days: world.notice_days, covers_cuts: world.cuts_need_notice },
    },
  )

  // Whatever digits follow an example, the number is in the range and has the problem.
  for finding in found {
    expect numbers_starting(finding.range.example).all(number => is_in(finding.range, number))
  }

  for number in numbers_to_try(found.map(finding => finding.range.example)) {
    reported =
      found.filter(finding => is_in(finding.range, number)).map(finding => finding.spell.outline())
    expected = world.spells(number).map(model_outline)
    expect (number, reported.sorted()) == (number, expected.sorted())
  }
}

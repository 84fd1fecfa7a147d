import ./fixtures { carrier_of, day }
import ./model { Day, Line, Offer, Path, Start, World }
import ./samples { Lengths }

const by_alpha: List<Str> = ["*,alpha,2020-01-01"]

// One line for each finding on 2027-01-08: its kind, its range and its dates.
fn summary(carrier: Carrier) -> List<Text> {
  settings = Settings {
    today: day("2027-01-08"),
    samples: Samples.standard(),
    notice: NoticeRule { days: 7, covers_cuts: false },
  }

  check(carrier, settings).map(finding => {
    kind = finding.spell.problem.kind().name
    except = finding.range.except.map(prefix => " -{prefix}").join("")
    ends = finding.spell.ends.map(date => "{date}") else ""
    "{kind} {finding.range.prefix}{except} {finding.spell.begins}..{ends}"
  })
}

test "a pocket is found from the day that it begins until the day that it's gone" {
  carrier = carrier_of(customer: ["44,0.02,1/1,2026-01-01,"], routes: by_alpha, alpha: [
    "44,0.01,1/1,2026-01-01,", "4470,0.30,1/1,2027-02-01,", "4470,removed,,9999-12-31,",
  ])
  expect summary(carrier) == ["below_cost 4470 2027-02-01..9999-12-31"]
}

test "a problem that's under way has its true start, and one that's over is left out" {
  carrier = carrier_of(
    customer: ["1,0.02,1/1,2026-01-01,", "2,0.02,1/1,2026-01-01,"],
    routes: by_alpha,
    alpha: ["1,0.03,1/1,2026-03-01,", "2,0.03,1/1,2026-03-01,", "2,0.02,1/1,2027-01-08,"],
    beta: ["1,0.01,1/1,2026-06-01,"],
  )
  expect summary(carrier) == ["below_cost 1 2026-03-01.."]
}

test "a sheet that isn't on the route doesn't split a finding" {
  carrier = carrier_of(
    customer: ["44,0.02,1/1,2026-01-01,", "447,blocked,,2026-01-01,"],
    routes: by_alpha,
    alpha: ["4,0.03,1/1,2026-01-01,"],
    beta: ["441,0.01,1/1,2027-03-01,", "4420,0.01,1/1,2026-01-01,"],
  )
  expect summary(carrier) == ["below_cost 44 -447 2026-01-01.."]
}

test "a gap in the routes that comes back is two findings" {
  carrier = carrier_of(
    customer: ["33,0.02,1/1,2027-01-10,"],
    routes: ["3,alpha,2027-01-11", "3,removed,2027-05-01"],
    alpha: ["3,0.01,1/1,2026-01-01,"],
  )
  expect summary(carrier) == ["no_route 33 2027-01-10..2027-01-11", "no_route 33 2027-05-01.."]
}

test "short notice lasts until it's served, and a supplier's needs a date of announcement" {
  carrier = carrier_of(
    customer: ["1,0.5,1/1,2026-01-01,", "1,0.6,1/1,2026-06-02,2026-06-01", "1,0.7,1/1,2027-01-09,"],
    routes: by_alpha,
    alpha: [
      "1,0.01,1/1,2026-01-01,", "12,0.02,1/1,2027-01-09,", "13,0.02,1/1,2027-01-05,2027-01-04",
    ],
  )
  expect summary(carrier)
    == ["short_notice 13 2027-01-05..2027-01-11", "short_notice 1 2027-01-09..2027-01-15"]
}

test "a conflict is reported on any sheet, unless a later row has settled it" {
  carrier = carrier_of(
    customer: ["1,0.5,1/1,2027-03-01,2027-01-01", "1,0.5,1/1,2027-03-01,2027-01-02"],
    routes: ["1,alpha > beta,2027-02-01", "1,beta > alpha,2027-02-01"],
    alpha: ["1,0.1,1/1,2026-01-01,", "1,0.2,1/1,2026-01-01,", "1,0.1,1/1,2027-01-08,"],
    beta: ["9,0.1,1/1,2026-01-01,", "9,0.1,6/6,2026-01-01,", "9,0.1,1/1,2027-01-09,"],
  )
  expect summary(carrier)
    == ["conflict 9 2026-01-01..2027-01-09", "conflict 1 2027-02-01..", "conflict 1 2027-03-01.."]
}

// A fanned entry is ten rows, one for each next digit, which take every number of their prefix.
data Entry<T> { start: Start, shape: Shape, day: Day, announced: Day?, offer: T }
type Shape = plain | fanned | blocked | removed

fn lines_of<T: Copy>(entries: [Entry<T>]) -> List<Line<T>> {
  var lines = List<Line<T>>()
  for entry in entries {
    start = entry.start.digits
    prefixes: List<Text> = if entry.shape is :fanned and start.size < 3 {
      List.filled_by(10, digit => "{start}{digit}")
    } else {
      [start]
    }

    for prefix in prefixes {
      lines.push(Line {
        prefix,
        day: entry.day,
        announced: entry.announced,
        offer: if entry.shape is :plain | :fanned { entry.offer } else { none },
        is_removed: entry.shape is :removed,
        line: lines.size + 2,
      })
    }
  }

  lines
}

fn csv_row<T>(line: Line<T>, offer: Text?, blank_cells: Str) -> Text {
  terms = offer else "{if line.is_removed { "removed" } else { "blocked" }}{blank_cells}"
  "{if line.prefix.is_empty() { "*" } else { line.prefix }},{terms},2027-01-0{line.day}"
}

fn rate_rows(lines: [Line<Offer>]) -> Text {
  lines
    .map(line => {
      offer = line.offer.map(offer => "0.0{offer.cents},{offer.first}/{offer.next}")
      "{csv_row(line, offer, ",")},{line.announced.map(date => "2027-01-0{date}") else ""}"
    })
    .join("\n")
}

fn in_model_words(spell: Spell) -> Text? {
  problem = match spell.problem {
    :below_cost(loss) => "loss: {loss.sold.row.line} {loss.supplier} {loss.bought.row.line} "
      + "{loss.is_fallback} {loss.length} s"
    :no_route(gap) => "no route: {gap.sold.row.line} {gap.route?.line else 0}"
    :short_notice(early) => "rise: {early.after.sheet.trim_suffix(".csv")} "
      + "{early.before.row.line} {early.after.row.line} {early.length} s"
    :rate_conflict(_) | :route_conflict(_) => return none
  }

  "{problem}, {spell.begins.day}..{spell.ends.map(date => "{date.day}") else ""}"
}

fn Range.covers(self, number: Str) -> Bool {
  number.starts_with(@prefix) and not @except.any(prefix => number.starts_with(prefix))
}

test "every number has just the problems that a plain checker finds" (
  customer: [Entry<Offer>; 6],
  routes: [Entry<Path>; 4],
  alpha: [Entry<Offer>; 6],
  beta: [Entry<Offer>; 4],
) {
  set_time_limit(120s)
  world = World {
    customer: lines_of(customer),
    routes: lines_of(routes),
    alpha: lines_of(alpha),
    beta: lines_of(beta),
  }

  route_rows =
    world.routes.map(line => csv_row(line, line.offer.map(path => "{path.suppliers}"), ""))
  found = check(
    carrier_of(
      [rate_rows(world.customer)],
      [route_rows.join("\n")],
      [rate_rows(world.alpha)],
      [rate_rows(world.beta)],
    ),
    Settings {
      today: day("2027-01-0{model.today}"),
      samples: Samples { lengths: [Lengths { shortest: 1, longest: model.longest_call }] },
      notice: NoticeRule { days: model.notice_days, covers_cuts: false },
    },
  )

  // Whatever digits follow an example, the number is in the range and has the problem.
  var numbers = Set.of<Text>(["1110", "1150", "1200", "1250", "1500", "2000", "2500", "5000"])
  for finding in found {
    for rest in ["0000", "1111", "2222"] {
      number = "{finding.range.example}{rest}"
      expect finding.range.covers(number)
      numbers.add(number[..4])
    }
  }

  for number in numbers {
    reported = found
      .filter(finding => finding.range.covers(number))
      .filter_map(finding => in_model_words(finding.spell))
    expect (number, reported.sorted()) == (number, world.problems(number).sorted())
  }
}

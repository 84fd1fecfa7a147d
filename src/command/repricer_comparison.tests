// Reprices generated sheets, and compares what's printed with the plain repricer's sheet.
import csv
import server/scenarios
import ../fixtures { written_header }
import ../model { World }
import ../repricer
import ../worlds { Draw, date_text }
import ./harness { Sheets, world_options }
import ./messages { refusal, too_many_decimals, unsettled }

// Reprices a world that has `given` as the customer's rows.
fn expect_plain_repricing(
  world: World,
  given: [repricer.Row],
  markup: repricer.Markup,
  decimals: Int?,
) {
  rows = repricer.repriced_rows(world, given, markup, decimals else 4)
  options = "--markup {markup.text}{decimals.map(count => " --decimals {count}") else ""}"
  start = date_text(world.today + world.notice_days)
  settings = world_options(world)
  var sheets = Sheets.of_world(world)
  sheets.customer = written_header + repricer.rows_text(given)
  warnings = sheets.run(settings).stderr
  result = sheets.run("{settings} --reprice {options}")
  too_fine = decimals.map(count => repricer.lines_too_fine(rows, count)) else []
  if not too_fine.is_empty() {
    expect result == refusal(too_fine.map(too_many_decimals))
    return
  }

  expect result.stdout == written_header + repricer.rows_text(rows, decimals else 4)

  sheets.customer = result.stdout
  checked = sheets.run("{settings} --csv")
  left = copy csv.rows(checked.stdout, ',')[1..]
  added = rows.count(row => row.note == "repriced")
  expect result.exit_code == checked.exit_code
  expect result.stderr
    == warnings
      + "ratecheck: repriced from {start}: "
      + "{added.with_noun("new row")}, {left.size.with_noun("problem")} left.\n"

  // Only a supplier's short notice can be left from the start on.
  for finding in left {
    (kind, from, through, places) = (finding[0], finding[3], finding[4], finding[11])
    expect if kind == "short_notice" {
      from < start or not places.contains("customer")
    } else {
      kind != "conflict" and through != "" and through < start
    }
  }

  // Repricing the new sheet has nothing to add.
  expect sheets.run("{settings} --reprice {options}").stdout == result.stdout
}

test "the sheet is a plain repricer's, and has the problems that are said to be left" (
  draw: Draw,
  markup: repricer.Markup,
) with scenarios {
  set_time_limit(120s)
  world = repricer.without_conflicts(draw.world())
  expect_plain_repricing(world, repricer.given_rows(world), markup, decimals: none)
}

// My rates from `day` on have a 1 in the last decimal that's asked for, and then in the one after.
test "with --decimals, the sheet or its refusal is a plain repricer's too" (
  draw: Draw,
  markup: repricer.Markup,
  decimals: repricer.Decimals,
  day: model.Day,
) with scenarios {
  set_time_limit(120s)
  world = repricer.without_conflicts(draw.world())
  for finest in decimals..=min(decimals + 1, 8) {
    var given = repricer.given_rows(world)
    for edit row in given {
      if row.day >= day and edit row.price is some(price) { price.rate += 10.pow(8 - finest) }
    }

    expect_plain_repricing(world, given, markup, decimals)
  }
}

test "the plain repricer names the right line once a conflict's row has been left out"
    with scenarios {
  offer = model.Offer { mills: 1, first: 1, next: 1 }
  entry = worlds.Entry { start: :one, shape: :plain, day: 1, announced: none, offer }
  route = worlds.Entry {
    start: :one,
    shape: :plain,
    day: 1,
    announced: none,
    offer: model.Path.alpha,
  }

  var customer = [entry; 6]
  customer[1].shape = :blocked
  draw = Draw {
    customer,
    routes: [route; 4],
    alpha: [entry; 6],
    beta: [entry; 4],
    today: 1,
    notice_days: 1,
    cuts_need_notice: false,
  }

  world = repricer.without_conflicts(draw.world())
  var given = repricer.given_rows(world)
  for edit row in given {
    if edit row.price is some(price) { price.rate += 100_000 }
  }

  expect repricer.lines_too_fine(given, 2) == [2, 3, 4, 5, 6]
  expect_plain_repricing(world, given, :most, decimals: 2)
}

test "repricing is refused for just the conflicts that the check reports" (draw: Draw)
    with scenarios {
  set_time_limit(120s)
  world = draw.world()
  (sheets, settings) = (Sheets.of_world(world), world_options(world))
  found = csv.rows(sheets.run("{settings} --csv").stdout, ',')
  places = found.filter(row => row[0] == "conflict").map(row => "{row[11].cut(' ').0}")
  result = sheets.run("{settings} --reprice")
  expect if places.is_empty() {
    result.exit_code < 2
  } else {
    result == refusal(places.map(place => unsettled(place)))
  }
}

// Words the findings for a person at a terminal.
import printf
import time { Date }
import ./carrier { Carrier, Loss, NoRoute, Price }
import ./findings { Finding, Settings, Spell }
import ./notice { ShortNotice }
import ./ranges { Range }
import ./sheet { Conflict, Prefix, Row, prefix_text }
import ./tariff { Seconds, charge_text }

const exceptions_shown = 10

// Returns a heading and the lines beneath it. Sheets come from other companies, so their control
// characters are kept from the terminal.
pub fn paragraph(finding: Finding, carrier: Carrier, today: Date) -> Text {
  example = "{numbers_text(finding.range.example)} on {finding.example_date(today)}"
  details = match finding.spell.problem {
    :below_cost(loss) => loss_lines(loss, example)
    :no_route(gap) => no_route_lines(gap, example, carrier.routes.name)
    :short_notice(short) => notice_lines(short, finding.range.example)
    :rate_conflict(conflict) => conflict_lines(conflict, tariff => "{tariff}")
    :route_conflict(conflict) => conflict_lines(conflict, route => route.join(" > "))
  }

  title = finding.spell.problem.kind().title
  heading = "{title} {dates_text(finding.spell)}: {range_text(finding.range)}"
  var text = printf.replace_control_chars(heading)
  for line in details { text.add("\n  {printf.replace_control_chars(line)}") }
  text
}

pub fn summary(all: [Finding], settings: Settings) -> Text {
  counts = findings.Kind.all.filter_map(kind => {
    count = all.count(finding => finding.spell.problem.kind() == kind)
    if count == 0 { none } else { "{kind.title.lower_ascii()} {count}" }
  })

  outcome = if all.is_empty() {
    "No problems."
  } else {
    "{all.size.with_noun("problem", "problems")}: {counts.join(", ")}."
  }

  notice = "{settings.notice.days.with_noun("day", "days")} of notice"
  "Checked from {settings.today} on, with calls of {settings.samples} s and {notice}.\n{outcome}"
}

fn loss_lines(loss: Loss, example: Str) -> List<Text> {
  earned = loss.sold.tariff.charge(loss.length)
  cost = loss.bought.tariff.charge(loss.length)
  supplier = if loss.is_fallback { "the fallback {loss.supplier}" } else { loss.supplier }
  var lines: List<Text> = [
    "A {loss.length} s call to {example} loses {charge_text(cost - earned)} with {supplier}.",
    "earns {call_text(loss.sold, loss.length)}",
    "costs {call_text(loss.bought, loss.length)}",
  ]

  if loss.bought.tariff.per_minute <= loss.sold.tariff.per_minute {
    lines.push("The rate covers the cost, so the loss comes from the billing increments.")
  } else if loss.bought.row.prefix.size > loss.sold.row.prefix.size {
    lines.push("This is an expensive pocket beneath {prefix_text(loss.sold.row.prefix)}.")
  }

  lines
}

fn no_route_lines(gap: NoRoute, example: Str, routes_name: Str) -> List<Text> {
  var lines: List<Text> = [
    "A call to {example} is sold, but {no_route_reason(gap)}.",
    "sold at {gap.sold.tariff} for {row_text(gap.sold.row, gap.sold.sheet)}",
  ]

  if gap.route is some(row) { lines.push("routed by {row_text(row, routes_name)}") }
  lines
}

fn no_route_reason(gap: NoRoute) -> Text {
  row = gap.route else return "no route matches it"
  :offered(route) = row.terms else return "its route is blocked"
  "it isn't offered by {route.join(" or ")}"
}

fn notice_lines(short: ShortNotice, example: Prefix) -> List<Text> {
  is_rise = short.after.tariff.charge(short.length) > short.before.tariff.charge(short.length)
  change = "{if is_rise { "rises" } else { "falls" }} on {short.effective}"
  days = time.days_between(short.announced, short.effective)
  gap = "{days.abs().with_noun("day", "days")} {if days < 0 { "before" } else { "after" }}"
  [
    "A {short.length} s call to {numbers_text(example)} {change}, {gap} the notice of {short.announced}.",
    "from {call_text(short.before, short.length)}",
    "to   {call_text(short.after, short.length)}",
  ]
}

fn conflict_lines<T>(conflict: Conflict<T>, offer_text: fn(T) -> Text) -> List<Text> {
  var lines: List<Text> = [
    "These rows take effect together, and disagree. The other checks use the last of them.",
  ]

  for row in conflict.rows {
    terms: Text = match row.terms {
      :offered(offer) => offer_text(offer)
      :blocked => "blocked"
      :removed => "removed"
    }

    announced = row.announced.map(date => ", announced {date}") else ""
    lines.push("{terms} for {row_text(row, conflict.sheet)}{announced}")
  }

  lines
}

// Shows the working of a charge, as in "0.0200: 60 s at 0.0200/min 60/60 for 44 (rates.csv:2)".
fn call_text(price: Price, length: Seconds) -> Text {
  charge = charge_text(price.tariff.charge(length))
  billed = price.tariff.increment.billed_seconds(length)
  "{charge}: {billed} s at {price.tariff} for {row_text(price.row, price.sheet)}"
}

fn row_text<T>(row: Row<T>, sheet_name: Str) -> Text {
  destination = if row.destination.is_empty() { "" } else { " {row.destination}" }
  "{prefix_text(row.prefix)}{destination} ({sheet_name}:{row.line})"
}

fn dates_text(spell: Spell) -> Text {
  if spell.last_day() is some(last) {
    "from {spell.begins} through {last}"
  } else {
    "from {spell.begins}"
  }
}

fn range_text(range: Range) -> Text {
  var text = prefix_text(range.prefix)
  if not range.except.is_empty() {
    text.add(" except {range.except.first_items(exceptions_shown).join(", ")}")
  }

  if range.except.size > exceptions_shown {
    text.add(" and {range.except.size - exceptions_shown} more")
  }

  text
}

fn numbers_text(prefix: Prefix) -> Text {
  if prefix.is_empty() { "any number" } else { "{prefix}..." }
}

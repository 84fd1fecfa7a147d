// What the command has to print for a problem that the plain checker found. Like that checker, it
// must call nothing of the program's.
import ./model { Line, Loss, Offer, Path, ShortNotice, Spell }
import ./worlds { amount_text, date_text, keyword, prefix_text }

// The CSV's cells for a spell, without the three that give its range and example.
pub fn cells(spell: Spell, today: Int) -> List<Text> {
  (kind, evidence): (Text, List<Text>) = match spell.problem {
    :loss(loss) =>
      ("below_cost", [loss.bought.sheet] + compared(loss.sold, loss.bought, loss.length))
    :no_route(sold, route) => {
      routed = route.map(row => " {place(row)}") else ""
      ("no_route", ["", "", "", "", place(sold) + routed])
    }
    :short_notice(short) =>
      ("short_notice", [""] + compared(short.after, short.before, short.length))
    :rate_conflict(rows) => ("conflict", ["", "", "", "", rows.map(row => place(row)).join(" ")])
    :route_conflict(rows) => ("conflict", ["", "", "", "", rows.map(row => place(row)).join(" ")])
  }

  through = spell.ends.map(end => date_text(end - 1)) else ""
  day = if spell.problem is :short_notice(_) { spell.begins } else { max(spell.begins, today) }
  [kind, date_text(spell.begins), through, date_text(day)] + evidence
}

fn compared(row: Line<Offer>, other: Line<Offer>, length: Int) -> List<Text> {
  [
    "{length}",
    amount_text(charge(row, length)).pad_end(15, '0'),
    amount_text(charge(other, length)).pad_end(15, '0'),
    "{place(row)} {place(other)}",
  ]
}

// The report's paragraph for a spell, given the words for its range and the digits of its example.
pub fn paragraph(spell: Spell, today: Int, range: Str, example: Str) -> Text {
  numbers = if example.is_empty() { "any number" } else { "{example}..." }
  call = "{numbers} on {date_text(max(spell.begins, today))}"
  (title, lines): (Text, List<Text>) = match spell.problem {
    :loss(loss) => ("Below cost", loss_lines(loss, call))
    :no_route(sold, route) => ("No route", no_route_lines(sold, route, call))
    :short_notice(short) => ("Short notice", notice_lines(short, numbers, spell.begins))
    :rate_conflict(rows) => ("Conflict", conflict_lines(rows, offer => tariff_text(offer)))
    :route_conflict(rows) => ("Conflict", conflict_lines(rows, path => "{path.suppliers}"))
  }

  through = spell.ends.map(end => " through {date_text(end - 1)}") else ""
  "{title} from {date_text(spell.begins)}{through}: {range}\n  {lines.join("\n  ")}"
}

fn loss_lines(loss: Loss, call: Str) -> List<Text> {
  lost = amount_text(charge(loss.bought, loss.length) - charge(loss.sold, loss.length))
  fallback = if loss.is_fallback { "the fallback " } else { "" }
  var lines: List<Text> = [
    "A {loss.length} s call to {call} loses {lost} with {fallback}{loss.bought.sheet}.",
    "earns {working(loss.sold, loss.length)}",
    "costs {working(loss.bought, loss.length)}",
  ]

  if offer_of(loss.sold).mills >= offer_of(loss.bought).mills {
    lines.push("The rate covers the cost, so the loss comes from the billing increments.")
  } else if not loss.sold.prefix.starts_with(loss.bought.prefix) {
    lines.push("This is an expensive pocket beneath {prefix_text(loss.sold.prefix)}.")
  }

  lines
}

fn no_route_lines(sold: Line<Offer>, route: Line<Path>?, call: Str) -> List<Text> {
  opening = "A call to {call} is sold, but"
  price = "sold at {tariff_text(offer_of(sold))} for {row_text(sold)}"
  row = route else return ["{opening} no route matches it.", price]
  reason = row.offer.map(path => "it isn't offered by {path.suppliers.replace(">", "or")}")
  ["{opening} {reason else "its route is blocked"}.", price, "routed by {row_text(row)}"]
}

fn notice_lines(short: ShortNotice, numbers: Str, day: Int) -> List<Text> {
  is_cut = charge(short.after, short.length) < charge(short.before, short.length)
  gap = if day >= short.announced {
    "{(day - short.announced).with_noun("day", "days")} after"
  } else {
    "{(short.announced - day).with_noun("day", "days")} before"
  }

  [
    "A {short.length} s call to {numbers} {if is_cut { "falls" } else { "rises" }} on "
      + "{date_text(day)}, {gap} the notice of {date_text(short.announced)}.",
    "from {working(short.before, short.length)}",
    "to   {working(short.after, short.length)}",
  ]
}

fn conflict_lines<T>(rows: [Line<T>], offer_text: fn(T) -> Text) -> List<Text> {
  ["These rows take effect together, and disagree. The other checks use the last of them."]
    + rows.map(row => {
      announced = row.announced.map(day => ", announced {date_text(day)}") else ""
      "{row.offer.map(offer_text) else keyword(row)} for {row_text(row)}{announced}"
    })
}

fn working(row: Line<Offer>, length: Int) -> Text {
  "{amount_text(charge(row, length))}: {offer_of(row).billed(length)} s at "
    + "{tariff_text(offer_of(row))} for {row_text(row)}"
}

fn offer_of(row: Line<Offer>) -> Offer { row.offer else panic("a priced row has an offer") }
fn charge(row: Line<Offer>, length: Int) -> Int { offer_of(row).charge(length) }

fn tariff_text(offer: Offer) -> Text {
  "{amount_text(offer.mills * 60)}/min {offer.first}/{offer.next}"
}

fn place<T>(row: Line<T>) -> Text { "{row.sheet}.csv:{row.line}" }
fn row_text<T>(row: Line<T>) -> Text { "{prefix_text(row.prefix)} ({place(row)})" }

// A slow, plain repricer for the plain checker's worlds, which follows the rules of repricing in
// README.md and NOTES.md. It tries every day and every call. Like that checker, it must call
// nothing of the program's.
import ./model { Line, Offer, World, longest_call, matching }
import ./worlds { date_text, numbers_of_every_kind, prefix_text }

// The latest start is the 13th.
const last_day = 14

pub table Markup | text: Str | hundredths: Int {
  zero           | "0"       | 0
  least          | "0.01"    | 1
  third          | "33.33"   | 3333
  half           | "50"      | 5000
  most           | "1000"    | 100_000
}

pub type Decimals = Int where 2 <= it <= 8

// A minute costs `rate` hundred-millionths of a currency unit.
pub data Price { rate: Int, first: Int, next: Int }

// A row with no price is blocked, unless it's removed.
pub data Row {
  prefix: Text,
  day: Int,
  announced: Int?,
  price: Price?,
  is_removed: Bool,
  destination: Text,
  note: Text,
}

fn price_of(offer: Offer) -> Price {
  Price { rate: offer.mills * 6_000_000, first: offer.first, next: offer.next }
}

fn Price.charge(self, length: Int) -> Int {
  var billed = @first
  while billed < length { billed += @next }
  billed * @rate
}

fn Price.is_enough(self, cost: Price, markup: Markup) -> Bool {
  for length in 1..=longest_call {
    if @charge(length) * 10_000 < cost.charge(length) * (10_000 + markup.hundredths) {
      return false
    }
  }

  true
}

// The customer's rows, each with a destination and a note that give its line once they're written.
pub fn given_rows(world: World) -> List<Row> {
  List.filled_by(world.customer.size, at => {
    line = world.customer[at]
    Row {
      prefix: line.prefix,
      day: line.day,
      announced: line.announced.map(day => Int(day)),
      price: line.offer.map(offer => price_of(offer)),
      is_removed: line.is_removed,
      destination: "place {at + 2}",
      note: "note {at + 2}",
    }
  })
}

fn deciding(rows: [Row], number: Str, day: Int) -> Row? {
  for size in reverse 0..=number.size {
    so_far = rows.filter(row => row.prefix == number[..size] and row.day <= day)
    newest = so_far.sorted_by(row => row.day).last() else continue
    if not newest.is_removed { return newest }
  }

  none
}

fn price_on(rows: [Row], number: Str, day: Int) -> Price? {
  (try deciding(rows, number, day)).price
}

fn costs_on(world: World, number: Str, day: Int) -> List<Price> {
  route = matching(world.routes, number, day) else return []
  path = route.offer else return []
  path.suppliers.split_text(" > ").filter_map(name => {
    bought = try matching(if name == "alpha" { world.alpha } else { world.beta }, number, day)
    price_of(try bought.offer)
  })
}

fn right_price(mine: Price?, costs: [Price], markup: Markup, decimals: Int) -> Price? {
  sold = try mine
  if costs.is_empty() { return none }

  var price = sold
  for cost in costs {
    if sold.is_enough(cost, markup) { continue }
    price.first = max(price.first, cost.first)
    price.next = max(price.next, cost.next)
  }

  if costs.all(cost => price.is_enough(cost, markup)) { return price }

  // Comes down from a rate that's plainly enough, in ever smaller steps.
  price.rate = 10_000_000_000
  var step = price.rate
  for _ in 0..2 + decimals {
    step /= 10
    while costs.all(cost => Price { ..price, rate: price.rate - step }.is_enough(cost, markup)) {
      price.rate -= step
    }
  }

  price
}

pub fn repriced_rows(world: World, given: [Row], markup: Markup, decimals: Int = 4) -> List<Row> {
  var rows = given.map(row => {
    is_sent_now = if row.announced is some(day) {
      day > world.today
    } else {
      row.day >= world.today
    }

    if is_sent_now { Row { ..row, announced: world.today } } else { row }
  })

  listed = (world.customer + world.alpha + world.beta).map(line => line.prefix)
    + world.routes.map(line => line.prefix)
  numbers = numbers_of_every_kind()
  for prefix in Set.of(listed).keys().sorted() {
    longer = listed.filter(other => other.size > prefix.size)
    number = numbers.first_where(each => {
      each.starts_with(prefix) and not longer.any(other => each.starts_with(other))
    }) else continue

    for day in world.today + world.notice_days..=last_day {
      price =
        right_price(price_on(given, number, day), costs_on(world, number, day), markup, decimals)
      if price_on(rows, number, day) == price { continue }

      mine = deciding(given, number, day)
      removal = Row {
        prefix,
        day,
        announced: world.today,
        price: none,
        is_removed: true,
        destination: mine?.destination else "",
        note: "repriced",
      }

      rows.retain(row => row.prefix != prefix or row.day != day)
      would_do = price_on(rows + [removal], number, day) == price and mine?.prefix != prefix
      rows.push(if would_do { removal } else { Row { ..removal, price, is_removed: false } })
    }
  }

  rows.sorted_by(row => (row.prefix[..], row.day))
}

// Writes the rate with these decimals, or more if it needs them.
fn Price.rate_text(self, decimals: Int) -> Text {
  var digits = (@rate % 100_000_000).zero_pad(8)
  while digits.size > decimals and digits.ends_with("0") { digits.truncate(digits.size - 1) }
  "{@rate / 100_000_000}.{digits}"
}

// The given lines whose rates these rows have, and that need more decimals. A row's destination
// says which line its price came from.
pub fn lines_too_fine(rows: [Row], decimals: Int) -> List<Int> {
  lines = rows.filter_map(row => {
    if (try row.price).rate_text(decimals).cut('.').1?.size == decimals { return none }
    row.destination.trim_prefix("place ").to_int() else panic("it was sold")
  })

  Set.of(lines).keys().sorted()
}

// The rows, without a header, as the command prints them.
pub fn rows_text(rows: [Row], decimals: Int = 4) -> Text {
  rows
    .map(row => {
      terms = if row.price is some(price) {
        "{price.rate_text(decimals)},{price.first}/{price.next}"
      } else if row.is_removed {
        "removed,"
      } else {
        "blocked,"
      }

      dates = "{date_text(row.day)},{row.announced.map(day => date_text(day)) else ""}"
      "{prefix_text(row.prefix)},{row.destination},{terms},{dates},{row.note}\n"
    })
    .join("")
}

// The world without the rows that would stop a repricing. Repeats and settled conflicts stay.
pub fn without_conflicts(world: World) -> World {
  World {
    ..world,
    customer: agreeing(world.customer, world.today),
    routes: agreeing(world.routes, world.today),
    alpha: agreeing(world.alpha, world.today),
    beta: agreeing(world.beta, world.today),
  }
}

fn agreeing<T: Copy + Equal>(lines: [Line<T>], today: Int) -> List<Line<T>> {
  lines.filter(line => {
    history = lines.filter(other => other.prefix == line.prefix)
    history.any(other => line.day < other.day <= today)
      or history.first_where(other => other.day == line.day) is some(first)
        and Line { ..first, line: line.line } == line
  })
}

// A slow, plain checker, for small sheets. It prices one whole number at a time, on every day, by
// reading every row. It must call nothing of the program's.

pub table Start | digits: Str {
  everything    | ""
  one           | "1"
  eleven        | "11"
  twelve        | "12"
  deep          | "111"
  two           | "2"
}

// Days of January 2027. Rows take effect by the 8th, and nothing changes after that.
pub type Day = Int where 1 <= it <= 8
pub const today = 4
pub const notice_days = 3
pub const longest_call = 14

type Few = Int where 1 <= it <= 4
pub data Offer { cents: Few, first: Few, next: Few }

pub table Path | suppliers: Str {
  alpha        | "alpha"
  beta         | "beta"
  both         | "alpha>beta"
  reversed     | "beta>alpha"
}

// A row with no offer is blocked, unless it's removed.
pub data Line<T> { prefix: Text, day: Day, announced: Day?, offer: T?, is_removed: Bool, line: Int }

pub data World {
  customer: List<Line<Offer>>,
  routes: List<Line<Path>>,
  alpha: List<Line<Offer>>,
  beta: List<Line<Offer>>,
}

// The newest row for exactly this prefix. Of two for one day, it's the later line.
fn newest<T: Copy>(rows: [Line<T>], prefix: Str, day: Int) -> Line<T>? {
  var best: Line<T>? = none
  for row in rows {
    if row.prefix == prefix and row.day <= day and row.day >= (best?.day else 0) { best = row }
  }

  best
}

fn matching<T: Copy>(rows: [Line<T>], number: Str, day: Int) -> Line<T>? {
  var best: Line<T>? = none
  for size in 0..=number.size {
    if newest(rows, number[..size], day) is some(row) and not row.is_removed { best = row }
  }

  best
}

// In sixtieths of a cent.
fn charge(offer: Offer, length: Int) -> Int {
  var billed: Int = offer.first
  while billed < length { billed += offer.next }
  billed * offer.cents
}

fn first_dearer(offer: Offer, than: Offer) -> Int? {
  for length in 1..=longest_call {
    if charge(offer, length) > charge(than, length) { return length }
  }

  none
}

fn World.routing_problems(self, number: Str, day: Int) -> List<Text> {
  sold = matching(@customer, number, day) else return []
  selling = sold.offer else return []
  route = matching(@routes, number, day) else return ["no route: {sold.line} 0"]

  var problems = List<Text>(), carriers = 0
  for name in (route.offer?.suppliers else "").split('>') {
    if name.is_empty() { continue }
    bought = matching(if name == "alpha" { @alpha } else { @beta }, number, day) else continue
    buying = bought.offer else continue
    if first_dearer(buying, selling) is some(length) {
      problems.push("loss: {sold.line} {name} {bought.line} {carriers > 0} {length} s")
    }

    carriers += 1
  }

  if carriers == 0 { ["no route: {sold.line} {route.line}"] } else { problems }
}

fn rises(name: Str, rows: [Line<Offer>], number: Str) -> List<Text> {
  var found = List<Text>(), last: Line<Offer>? = none
  for day in 1..=8 {
    row = matching(rows, number, day) else continue
    offer = row.offer else continue

    var announced = -99
    for size in row.prefix.size..=number.size {
      cause = newest(rows, number[..size], day) else continue
      is_proposed = name == "customer" and cause.day >= today
      announced = max(announced, cause.announced else if is_proposed { today } else { -99 })
    }

    served = announced + notice_days
    if last is some(before)
        and before.offer is some(was)
        and day < served
        and today < served
        and first_dearer(offer, was) is some(length) {
      found.push("rise: {name} {before.line} {row.line} {length} s, {day}..{served}")
    }

    last = row
  }

  found
}

// Every problem that the number has today or later, with the days on which it begins and ends.
pub fn World.problems(self, number: Str) -> List<Text> {
  by_day = List.filled_by(9, day => @routing_problems(number, day))
  var found = List<Text>()
  for day in 1..=8 {
    for problem in by_day[day] {
      if by_day[day - 1].has(problem) { continue }
      var end = day
      while end <= 8 and by_day[end].has(problem) { end += 1 }
      if end > 8 {
        found.push("{problem}, {day}..")
      } else if end > today {
        found.push("{problem}, {day}..{end}")
      }
    }
  }

  found
    + rises("customer", @customer, number)
    + rises("alpha", @alpha, number)
    + rises("beta", @beta, number)
}

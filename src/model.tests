// A slow, plain checker, for small sheets. It prices one whole number at a time, on every day, by
// reading every row. It must call nothing of the program's.

pub table Start | digits: Str {
  everything    | ""
  one           | "1"
  eleven        | "11"
  twelve        | "12"
  deep          | "111"
  two           | "2"
}

// Days of January 2027. Rows take effect by the 8th, and nothing changes after that.
pub type Day = Int where 1 <= it <= 8
pub type NoticeDays = Int where 0 <= it <= 5
pub const longest_call = 14

type Few = Int where 1 <= it <= 4

// A second costs `mills` thousandths of a currency unit.
pub data Offer { mills: Few, first: Few, next: Few }

pub table Path | suppliers: Str {
  alpha        | "alpha"
  beta         | "beta"
  both         | "alpha > beta"
  reversed     | "beta > alpha"
}

// A row with no offer is blocked, unless it's removed.
pub data Line<T> {
  sheet: Text,
  line: Int,
  prefix: Text,
  day: Day,
  announced: Day?,
  offer: T?,
  is_removed: Bool,
}

pub data World {
  customer: List<Line<Offer>>,
  routes: List<Line<Path>>,
  alpha: List<Line<Offer>>,
  beta: List<Line<Offer>>,
  today: Day,
  notice_days: NoticeDays,
  cuts_need_notice: Bool,
}

pub data Loss { sold: Line<Offer>, bought: Line<Offer>, is_fallback: Bool, length: Int }
pub data ShortNotice { before: Line<Offer>, after: Line<Offer>, announced: Int, length: Int }

pub type Problem =
  | loss(Loss)
  | no_route(sold: Line<Offer>, route: Line<Path>?)
  | short_notice(ShortNotice)
  | rate_conflict(List<Line<Offer>>)
  | route_conflict(List<Line<Path>>)

// The problem is gone on the day that it `ends`.
pub data Spell { problem: Problem, begins: Int, ends: Int? }

// The newest row for exactly this prefix. Of two for one day, it's the later line.
fn newest<T: Copy>(rows: [Line<T>], prefix: Str, day: Int) -> Line<T>? {
  var best: Line<T>? = none
  for row in rows {
    if row.prefix == prefix and row.day <= day and row.day >= (best?.day else 0) { best = row }
  }

  best
}

pub fn matching<T: Copy>(rows: [Line<T>], number: Str, day: Int) -> Line<T>? {
  var best: Line<T>? = none
  for size in 0..=number.size {
    if newest(rows, number[..size], day) is some(row) and not row.is_removed { best = row }
  }

  best
}

pub fn Offer.billed(self, length: Int) -> Int {
  var billed: Int = @first
  while billed < length { billed += @next }
  billed
}

// In thousandths.
pub fn Offer.charge(self, length: Int) -> Int { @billed(length) * @mills }

fn first_dearer(offer: Offer, than: Offer) -> Int? {
  for length in 1..=longest_call {
    if offer.charge(length) > than.charge(length) { return length }
  }

  none
}

fn World.routing_problems(self, number: Str, day: Int) -> List<Problem> {
  sold = matching(@customer, number, day) else return []
  selling = sold.offer else return []
  route = matching(@routes, number, day) else return [:no_route(sold, none)]
  path = route.offer else return [:no_route(sold, route)]

  var problems = List<Problem>(), carriers = 0
  for name in path.suppliers.split_text(" > ") {
    bought = matching(if name == "alpha" { @alpha } else { @beta }, number, day) else continue
    buying = bought.offer else continue
    if first_dearer(buying, selling) is some(length) {
      problems.push(:loss(Loss { sold, bought, is_fallback: carriers > 0, length }))
    }

    carriers += 1
  }

  if carriers == 0 { [:no_route(sold, route)] } else { problems }
}

fn World.routing_spells(self, number: Str) -> List<Spell> {
  by_day = List.filled_by(9, day => @routing_problems(number, day))
  var found = List<Spell>()
  for day in 1..=8 {
    for problem in by_day[day] {
      if by_day[day - 1].has(problem) { continue }
      var end = day
      while end <= 8 and by_day[end].has(problem) { end += 1 }
      found.push(Spell { problem, begins: day, ends: if end > 8 { none } else { end } })
    }
  }

  found
}

// Whether the supplier is on the route of some of these numbers while they're sold, from today on,
// and never has a price or a block for one then.
pub fn World.is_unmatched(self, rows: [Line<Offer>], numbers: [Text]) -> Bool {
  var sent = 0, matched = 0
  for number in numbers {
    for day in @today..=8 {
      if matching(@customer, number, day)?.offer is none { continue }
      path = matching(@routes, number, day)?.offer else continue
      if not path.suppliers.contains(rows[0].sheet) { continue }
      sent += 1
      if matching(rows, number, day) is not none { matched += 1 }
    }
  }

  sent > 0 and matched == 0
}

// When the number's price on the day became known, or long ago if no row says.
fn World.announced(self, rows: [Line<Offer>], number: Str, day: Int, price: Line<Offer>) -> Int {
  var announced = -99
  for size in price.prefix.size..=number.size {
    cause = newest(rows, number[..size], day) else continue
    is_proposed = cause.sheet == "customer" and cause.day >= @today
    announced = max(announced, cause.announced else if is_proposed { @today } else { -99 })
  }

  announced
}

fn days_on_sale(rows: [Line<Offer>], number: Str) -> List<Int> {
  List.filled_by(8, at => at + 1).filter(day => matching(rows, number, day)?.offer is not none)
}

// Whether an undated row first puts the number on sale close to today, with a price or a removal.
pub fn World.starts_undated(self, rows: [Line<Offer>], number: Str) -> Bool {
  day = days_on_sale(rows, number).first() else return false
  first = matching(rows, number, day) else panic("it's on sale")
  @today - @notice_days < day < @today + @notice_days and rows.any(row => {
    row.day == day
      and row.announced is none
      and number.starts_with(row.prefix)
      and row.prefix.starts_with(first.prefix)
      and newest(rows, row.prefix, day) == row
  })
}

// Counts the prefixes that an undated row gives a first price, and those that a row of their own
// gives one that would be reported as short notice if it were a rise. One with no row of its own
// that day isn't counted beside the numbers around it, if they go on sale with it.
pub fn World.unchecked_prefixes(self, rows: [Line<Offer>]) -> Int {
  Set.of(rows.map(row => row.prefix)).count(prefix => {
    day = days_on_sale(rows, prefix).first() else return false
    if not rows.any(row => row.prefix == prefix and row.day == day) {
      around = prefix[..prefix.size - 1]
      return @starts_undated(rows, prefix) and days_on_sale(rows, around).first() != day
    }

    first = matching(rows, prefix, day) else panic("it's on sale")
    announced = @announced(rows, prefix, day, first)
    served = announced + @notice_days
    @starts_undated(rows, prefix) or day < served and (@today < served or @today <= announced)
  })
}

fn World.short_notices(self, rows: [Line<Offer>], number: Str) -> List<Spell> {
  var found = List<Spell>(), last: Line<Offer>? = none
  for day in 1..=8 {
    after = matching(rows, number, day) else continue
    offer = after.offer else continue

    announced = @announced(rows, number, day, after)
    served = announced + @notice_days
    if last is some(before) and before.offer is some(was) and day < served {
      cut = if @cuts_need_notice { first_dearer(was, offer) } else { none }
      if (first_dearer(offer, was) else cut) is some(length) {
        problem: Problem = :short_notice(ShortNotice { before, after, announced, length })
        found.push(Spell { problem, begins: day, ends: max(served, announced + 1) })
      }
    }

    last = after
  }

  found
}

// The lines of the undated rows near today whose change needs notice, with no finding to show it.
pub fn World.undated_lines(self, rows: [Line<Offer>], number: Str) -> List<Int> {
  reported = @short_notices(rows, number).filter(spell => (spell.ends else 99) > @today)
  var lines = List<Int>(), last: Offer? = none
  for day in 1..=8 {
    after = matching(rows, number, day) else continue
    offer = after.offer else continue
    was = replace(edit last, offer) else continue

    needs_notice = first_dearer(offer, was) is not none
      or @cuts_need_notice and first_dearer(was, offer) is not none
    is_close = @today - @notice_days < day < @today + @notice_days
    if not needs_notice or not is_close or reported.any(spell => spell.begins == day) { continue }

    for size in after.prefix.size..=number.size {
      cause = newest(rows, number[..size], day) else continue
      if cause.day == day and cause.announced is none { lines.push(cause.line) }
    }
  }

  lines
}

fn conflicts<T: Copy + Equal>(
  rows: [Line<T>],
  number: Str,
  problem_of: fn(List<Line<T>>) -> Problem,
) -> List<Spell> {
  var found = List<Spell>()
  for size in 0..=number.size {
    history = rows.filter(row => row.prefix == number[..size])
    for day in 1..=8 {
      together = history.filter(row => row.day == day)
      says = together.map(row => (row.offer, row.is_removed, row.announced))
      if says.any(one => says.any(other => one != other)) {
        ends = history.map(row => Int(row.day)).filter(later => later > day).min()
        found.push(Spell { problem: problem_of(together), begins: day, ends })
      }
    }
  }

  found
}

// Every problem that the number has today or later.
pub fn World.spells(self, number: Str) -> List<Spell> {
  var found = @routing_spells(number) + conflicts(@routes, number, rows => :route_conflict(rows))
  for sheet in [@customer, @alpha, @beta] {
    found.append(@short_notices(sheet, number))
    found.append(conflicts(sheet, number, rows => :rate_conflict(rows)))
  }

  found.filter(spell => (spell.ends else 99) > @today)
}

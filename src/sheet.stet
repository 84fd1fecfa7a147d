// A sheet of dated rows by dialing prefix. Rate sheets and the routes are both looked up this way.
import time { Date }

// The first digits of a number. The empty prefix, which is written *, matches every number.
pub type Prefix = Text where it.bytes.all(digit => '0' <= digit <= '9')

pub fn prefix_text(prefix: Prefix) -> Text {
  if prefix.is_empty() { "*" } else { prefix }
}

// A blocked prefix matches its numbers and offers them nothing. A removed one no longer matches, so
// its numbers fall back on a shorter prefix.
pub type Terms<T> = offered(T) | blocked | removed

// The names of the suppliers that a call may be sent to, with the first choice first.
pub type Route = List<Text>

// A row holds from its effective date until the next row for its prefix does.
pub data Row<T> {
  prefix: Prefix,
  effective: Date,
  terms: Terms<T>,
  announced: Date? = none,
  destination: Text = "",
  note: Text = "",
  line: Size,  // where it was read, or for a row that repricing adds, where the one it corrects was
}

pub type Sheet<T> { pub readonly name: Text, histories: Map<Prefix, List<Row<T>>> }
  claim every prefix, rows in @histories {
    rows.size > 0 and every row in rows { row.prefix == prefix }
  }
  claim every _, rows in @histories {
    every i in 0..rows.size {
      every j in i..rows.size { rows[i].effective <= rows[j].effective }
    }
  }

pub fn Sheet.new(name: Str) -> Sheet<T> { Sheet { name, histories: Map() } }

// The rows for exactly this prefix, by effective date, and then in the order they were added.
pub fn Sheet.history(self, prefix: Str) -> [Row<T>] {
  if @histories.get(prefix) is some(rows) { rows } else { [] }
}

pub spec fn Sheet.lists<T>(self, prefix: Prefix) -> Bool { not @history(prefix).is_empty() }

pub fn Sheet.has_rows(self) -> Bool {
  claim result == any prefix: Prefix { @lists(prefix) }

  not @histories.is_empty()
}

pub fn Sheet.any_row(self, is_wanted: fn(Row<T>) -> Bool) -> Bool {
  @histories.any((_, rows) => rows.any(is_wanted))
}

pub fn Sheet.prefixes(self) -> List<Prefix> {
  claim every prefix: Prefix { result.has(prefix) == @lists(prefix) }

  @histories.keys()
}

// Whether the number is long enough that none of the sheet's prefixes goes on from it.
pub spec fn Sheet.is_whole<T>(self, number: Prefix) -> Bool {
  every prefix: Prefix {
    if @lists(prefix) and prefix.starts_with(number) { prefix == number }
  }
}

pub fn Sheet.add<T: Copy + Equal>(edit self, take row: Row<T>) {
  // The sheet gains that row, which overrides any for the same day, and loses none.
  claim is_permutation(@history((old row).prefix), (old self).history((old row).prefix) + [old row])
  claim @latest((old row).prefix, (old row).effective) == old row
  claim every other: Text {
    other == (old row).prefix or @history(other) == (old self).history(other)
  }

  edit rows = @histories.get_or_insert(row.prefix, [])
  at = rows.partition_point(each => each.effective <= row.effective)
  rows.insert(at, row)
}

// Adds a row in place of any for its prefix and effective date.
pub fn Sheet.replace<T: Copy + Equal>(edit self, take row: Row<T>) {
  claim @latest((old row).prefix, (old row).effective) == old row

  // Earlier days and other prefixes keep their rows, and no other row is added.
  claim every prefix: Text {
    every date: Date {
      if prefix != (old row).prefix or date < (old row).effective {
        @latest(prefix, date) == (old self).latest(prefix, date)
      }
    }
  }

  claim every prefix: Text {
    every each in @history(prefix) { each == old row or (old self).history(prefix).has(each) }
  }

  edit rows = @histories.get_or_insert(row.prefix, [])
  from = rows.partition_point(each => each.effective < row.effective)
  rows.remove_range(from, rows.partition_point(each => each.effective <= row.effective))
  rows.insert(from, row)
}

// Sending a sheet announces each row that was to be announced later, and each undated one that
// isn't yet past.
pub fn Sheet.send_on<T: Copy + Equal>(edit self, today: Date) {
  claim every prefix: Text {
    are_sent(@history(prefix), (old self).history(prefix), today)
  }

  for _, edit rows in @histories { send_rows(edit rows, today) }
}

fn send_rows<T: Copy + Equal>(edit rows: List<Row<T>>, today: Date) {
  claim are_sent(rows, old rows, today)

  for edit row in rows {
    if (row.announced else row.effective) >= today { row.announced = today }
  }
}

pub spec fn Sheet.is_announced_by<T>(self, today: Date) -> Bool {
  every prefix: Text {
    every row in @history(prefix) { (row.announced else today) <= today }
  }
}

// Whether they're the same rows, but for their announcements, of which none is after today.
pub spec fn are_sent<T: Equal>(rows: [Row<T>], given: [Row<T>], today: Date) -> Bool {
  rows.size == given.size and every at, row in rows {
    row.prefix == given[at].prefix
      and row.effective == given[at].effective
      and row.terms == given[at].terms
      and (row.announced else today) <= today
  }
}

// The row for exactly this prefix that took effect last, on or before the date.
pub fn Sheet.latest<T: Equal>(self, prefix: Str, date: Date) -> read Row<T>? {
  claim (result is none) == every row in @history(prefix) { row.effective > date }
  claim if result is some(latest) {
    latest.prefix == prefix
      and latest.effective <= date
      and @history(prefix).has(latest)
      and every row in @history(prefix) {
        row.effective <= latest.effective or row.effective > date
      }
  }

  rows = @history(prefix)
  rows.get(rows.partition_point(row => row.effective <= date) - 1)
}

spec fn Sheet.is_in_force<T: Equal>(self, prefix: Str, date: Date) -> Bool {
  @latest(prefix, date) is some(row) and row.terms is not :removed
}

// The row that decides a number on a date: the latest one of the longest prefix that's in force.
pub fn Sheet.lookup<T: Equal>(self, number: Prefix, date: Date) -> read Row<T>? {
  claim if result is some(row) {
    number.starts_with(row.prefix)
      and row.terms is not :removed
      and @latest(row.prefix, date) == row
  }

  claim every size in 0..=number.size {
    if @is_in_force(number[..size], date) { result is some(row) and row.prefix.size >= size }
  }

  for size in reverse 0..=number.size {
    if @latest(number[..size], date) is some(row) and row.terms is not :removed { return row }
  }

  none
}

// Whether the sheet lists no prefix of the number that's longer than this one.
pub spec fn Sheet.stops_at<T>(self, prefix: Prefix, number: Prefix) -> Bool {
  number.starts_with(prefix)
    and every size in prefix.size + 1..=number.size { not @lists(number[..size]) }
}

// A prefix stands for all the numbers that no longer one matches.
pub proof fn prefix_decides<T: Equal>(sheet: Sheet<T>, prefix: Prefix, number: Prefix, date: Date) {
  require sheet.stops_at(prefix, number)

  claim sheet.lookup(number, date) == sheet.lookup(prefix, date)

  prove every size in 0..=prefix.size { number[..size] == prefix[..size] }
}

// Every date on which a row that matches the number takes effect, in order.
pub fn Sheet.change_dates(self, number: Prefix) -> List<Date> {
  claim is_rising(result), @changes_only_on(result, number)

  var dates = List<Date>()
  for size in 0..number.size + 1 {
    invariant every shorter in 0..size {
      every row in @history(number[..shorter]) { dates.has(row.effective) }
    }

    history = @history(number[..size])
    var at = 0
    while history.get(at) is some(row) {
      invariant at <= history.size and every done in history[..at] { dates.has(done.effective) }

      dates.push(row.effective)
      at += 1

      // This runs for every longer prefix, so it mustn't visit each of a whole deck's repeats.
      if history.get(at)?.effective == row.effective {
        at = history.partition_point(each => each.effective <= row.effective)
      }
    }
  }

  dates.sort()
  dates.dedup()
  dates
}

pub spec fn is_rising(dates: [Date]) -> Bool {
  every j in 0..dates.size {
    every i in 0..j { dates[i] < dates[j] }
  }
}

pub spec fn Sheet.changes_only_on<T>(self, dates: [Date], number: Prefix) -> Bool {
  every size in 0..=number.size {
    every row in @history(number[..size]) { dates.has(row.effective) }
  }
}

// One date stands for all the others until the next change.
pub proof fn holds_until_next_change<T: Equal>(
  sheet: Sheet<T>,
  number: Prefix,
  dates: [Date],
  from: Date,
  to: Date,
) {
  require sheet.changes_only_on(dates, number)
  require from <= to, every date in dates { date <= from or date > to }

  claim sheet.lookup(number, from) == sheet.lookup(number, to)

  prove every size in 0..=number.size {
    sheet.latest(number[..size], from) == sheet.latest(number[..size], to)
  }
}

// Rows for one prefix and effective date that disagree, in the order they were added. `lookup` uses
// the last of them, until the prefix's next row `ends` the conflict.
pub data Conflict<T> { sheet: Text, rows: List<Row<T>>, ends: Date? }

// Where a row is, which is written as rates.csv:2.
pub data Place { sheet: Text, line: Size }

pub Place is Shown {
  fn text(self) -> Text { "{@sheet}:{@line}" }
}

pub fn Conflict.first_row<T>(self) -> Place { Place { sheet: @sheet, line: @rows[0].line } }

pub spec fn Row.contradicts<T: Equal>(self, other: Row<T>) -> Bool {
  @prefix == other.prefix
    and @effective == other.effective
    and (@terms != other.terms or @announced != other.announced)
}

// Whether it has just the rows of one day in a prefix's history, they disagree, and it ends on the
// day of the next row.
pub spec fn Conflict.is_in<T: Equal>(self, history: [Row<T>]) -> Bool {
  first = @rows.first() else return false
  (any row in @rows { row.contradicts(first) })
    and (every row in @rows { history.has(row) and row.effective == first.effective })
    and (every row in history { row.effective != first.effective or @rows.has(row) })
    and @ends == history.first_where(row => row.effective > first.effective)?.effective
}

pub fn Sheet.conflicts<T: Copy + Equal>(self) -> List<Conflict<T>> {
  claim every conflict in result {
    conflict.sheet == @name
      and conflict.rows.first() is some(first)
      and conflict.is_in(@history(first.prefix))
  }

  // No two rows contradict each other in silence.
  claim every prefix: Text {
    every one in @history(prefix) {
      every other in @history(prefix) {
        if one.contradicts(other) {
          any conflict in result { conflict.rows.has(one) }
        }
      }
    }
  }

  var found = List<Conflict<T>>()
  for _, history in @histories {
    if history.size > 1 { found.append(conflicts_in(@name, history)) }
  }

  found
}

fn conflicts_in<T: Copy + Equal>(sheet: Str, history: [Row<T>]) -> List<Conflict<T>> {
  proved require every i in 0..history.size {
    every j in i..history.size {
      history[i].prefix == history[j].prefix and history[i].effective <= history[j].effective
    }
  }

  claim every conflict in result { conflict.sheet == sheet and conflict.is_in(history) }
  claim every one in history {
    every other in history {
      if one.contradicts(other) {
        any conflict in result { conflict.rows.has(one) }
      }
    }
  }

  var found = List<Conflict<T>>(), from = 0
  while history.get(from) is some(first) {
    invariant every i in 0..from {
      every j in from..history.size { history[i].effective < history[j].effective }
    }

    // Every contradiction on an earlier day has been found.
    invariant every i in 0..from {
      every j in 0..from {
        if history[i].contradicts(history[j]) {
          any conflict in found { conflict.rows.has(history[i]) }
        }
      }
    }

    next = history.partition_point(row => row.effective <= first.effective)
    same_day = history[from..next]
    if same_day.any(row => row.terms != first.terms or row.announced != first.announced) {
      found.push(Conflict { sheet, rows: same_day, ends: history.get(next)?.effective })
    }

    from = next
  }

  found
}

// A sheet of dated rows by dialing prefix. Rate sheets and the routes are both looked up this way.
import time { Date }

// The first digits of a number. The empty prefix, which is written *, matches every number.
pub type Prefix = Text where it.bytes.all(digit => '0' <= digit <= '9')

// A blocked prefix matches its numbers and offers them nothing. A removed one no longer matches, so
// its numbers fall back on a shorter prefix.
pub type Terms<T> = offered(T) | blocked | removed

// The names of the suppliers that a call may be sent to, with the first choice first.
pub type Route = List<Text>

// A row holds from its effective date until the next row for its prefix does.
pub data Row<T> {
  prefix: Prefix,
  effective: Date,
  terms: Terms<T>,
  announced: Date? = none,
  destination: Text = "",
  line: Size,
}

pub type Sheet<T> { pub readonly name: Text, histories: Map<Prefix, List<Row<T>>> }
  claim every prefix, rows in @histories {
    every row in rows { row.prefix == prefix }
  }
  claim every _, rows in @histories {
    every i in 0..rows.size {
      every j in i..rows.size { rows[i].effective <= rows[j].effective }
    }
  }

pub fn Sheet.new(name: Str) -> Sheet<T> { Sheet { name, histories: Map() } }

// The rows for exactly this prefix, by effective date, and then in the order they were added.
pub fn Sheet.history(self, prefix: Str) -> [Row<T>] {
  if @histories.get(prefix) is some(rows) { rows } else { [] }
}

pub fn Sheet.prefixes(self) -> List<Prefix> { @histories.keys() }

pub fn Sheet.add<T: Copy + Equal>(edit self, take row: Row<T>) {
  // The sheet gains that row, and loses none.
  claim is_permutation(@history((old row).prefix), (old self).history((old row).prefix) + [old row])
  claim every other: Text {
    other == (old row).prefix or @history(other) == (old self).history(other)
  }

  edit rows = @histories.get_or_insert(row.prefix, [])
  at = rows.partition_point(each => each.effective <= row.effective)
  rows.insert(at, row)
}

// The row for exactly this prefix that took effect last, on or before the date.
pub fn Sheet.latest<T: Equal>(self, prefix: Str, date: Date) -> read Row<T>? {
  claim (result is none) == every row in @history(prefix) { row.effective > date }
  claim if result is some(latest) {
    latest.prefix == prefix
      and latest.effective <= date
      and @history(prefix).has(latest)
      and every row in @history(prefix) {
        row.effective <= latest.effective or row.effective > date
      }
  }

  rows = @history(prefix)
  rows.get(rows.partition_point(row => row.effective <= date) - 1)
}

spec fn Sheet.is_in_force<T: Equal>(self, prefix: Str, date: Date) -> Bool {
  @latest(prefix, date) is some(row) and row.terms is not :removed
}

// The row that decides a number on a date: the latest one of the longest prefix that's in force.
pub fn Sheet.lookup<T: Equal>(self, number: Prefix, date: Date) -> read Row<T>? {
  claim if result is some(row) {
    number.starts_with(row.prefix)
      and row.terms is not :removed
      and @latest(row.prefix, date) == row
  }

  claim every size in 0..=number.size {
    if @is_in_force(number[..size], date) { result is some(row) and row.prefix.size >= size }
  }

  for size in reverse 0..=number.size {
    if @latest(number[..size], date) is some(row) and row.terms is not :removed { return row }
  }

  none
}

// Every date on which a row that matches the number takes effect, in order.
pub fn Sheet.change_dates(self, number: Prefix) -> List<Date> {
  var dates = List<Date>()
  for size in 0..=number.size {
    for row in @history(number[..size]) { dates.push(row.effective) }
  }

  dates.sort()
  dates.dedup()
  dates
}

// Rows for one prefix and effective date that disagree, in the order they were added. `lookup` uses
// the last of them, until the prefix's next row `ends` the conflict.
pub data Conflict<T> { sheet: Text, rows: List<Row<T>>, ends: Date? }

pub fn Sheet.conflicts<T: Copy + Equal>(self) -> List<Conflict<T>> {
  var found = List<Conflict<T>>()
  for _, rows in @histories {
    var next = 0
    for same_day in rows.chunks_by(row => row.effective) {
      next += same_day.size
      first = same_day[0]
      if same_day.any(row => row.terms != first.terms or row.announced != first.announced) {
        found.push(Conflict { sheet: @name, rows: same_day, ends: rows.get(next)?.effective })
      }
    }
  }

  found
}

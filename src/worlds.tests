// Makes the plain checker's worlds from generated values, and writes their sheets as CSV.
import ./model { Day, Line, NoticeDays, Offer, Path, Start, World }

// A fanned entry is ten rows, one for each next digit, which take every number of their prefix.
pub data Entry<T> { start: Start, shape: Shape, day: Day, announced: Day?, offer: T }
pub type Shape = plain | fanned | blocked | removed

pub data Draw {
  customer: [Entry<Offer>; 6],
  routes: [Entry<Path>; 4],
  alpha: [Entry<Offer>; 6],
  beta: [Entry<Offer>; 4],
  today: Day,
  notice_days: NoticeDays,
  cuts_need_notice: Bool,
}

pub fn Draw.world(self) -> World {
  World {
    customer: lines_of("customer", @customer),
    routes: lines_of("routes", @routes).map(line => Line { ..line, announced: none }),
    alpha: lines_of("alpha", @alpha),
    beta: lines_of("beta", @beta),
    today: @today,
    notice_days: @notice_days,
    cuts_need_notice: @cuts_need_notice,
  }
}

// Numbers on either side of each prefix that a world can have, and one for each of these examples
// with each of several endings.
pub fn numbers_to_try(examples: [Text]) -> Set<Text> {
  var numbers = Set.of<Text>(["1110", "1150", "1200", "1250", "1500", "2000", "2500", "5000"])
  for example in examples { numbers.extend(numbers_starting(example)) }
  numbers
}

// Any other number matches just the same rows as one of these, in every world.
pub fn numbers_of_every_kind() -> List<Text> {
  Start.all.flat_map(start => List.filled_by(10, digit => "{start.digits}{digit}".pad_end(4, '0')))
}

pub fn numbers_starting(example: Str) -> List<Text> {
  ["0000", "1111", "2222"].map(rest => "{example}{rest}".first_bytes(max(example.size, 4)))
}

fn lines_of<T: Copy>(sheet: Str, entries: [Entry<T>]) -> List<Line<T>> {
  var lines = List<Line<T>>()
  for entry in entries {
    start = entry.start.digits
    prefixes: List<Text> = if entry.shape is :fanned and start.size < 3 {
      List.filled_by(10, digit => "{start}{digit}")
    } else {
      [start]
    }

    for prefix in prefixes {
      lines.push(Line {
        sheet,
        line: lines.size + 2,
        prefix,
        day: entry.day,
        announced: entry.announced,
        offer: if entry.shape is :plain | :fanned { entry.offer } else { none },
        is_removed: entry.shape is :removed,
      })
    }
  }

  lines
}

pub fn date_text(day: Int) -> Text { "2027-01-{day.zero_pad(2)}" }

// Writes less than a whole unit, with four places.
pub fn amount_text(mills: Int) -> Text { "0.{mills.zero_pad(3)}0" }

pub fn prefix_text(prefix: Str) -> Str {
  if prefix.is_empty() { "*" } else { prefix }
}

pub fn keyword<T>(line: Line<T>) -> Str {
  if line.is_removed { "removed" } else { "blocked" }
}

// The columns are prefix, rate, increment, effective and announced.
pub fn rate_rows(lines: [Line<Offer>]) -> Text {
  lines
    .map(line => {
      terms = line.offer.map(offer => "{amount_text(offer.mills * 60)},{offer.first}/{offer.next}")
        else "{keyword(line)},"
      announced = line.announced.map(day => date_text(day)) else ""
      "{prefix_text(line.prefix)},{terms},{date_text(line.day)},{announced}"
    })
    .join("\n")
}

// The columns are prefix, suppliers and effective.
pub fn route_rows(lines: [Line<Path>]) -> Text {
  lines
    .map(line => {
      "{prefix_text(line.prefix)},{line.offer?.suppliers else keyword(line)},{date_text(line.day)}"
    })
    .join("\n")
}

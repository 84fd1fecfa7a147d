// Checks every number on every date, and says which numbers have each problem, and when.
part rules, proofs/findings

import time { Date }
import ./carrier {
  Carrier, Loss, NoRoute, Price, alike_until_next_change, are_alike, longest_is_alike,
}
import ./notice { NoticeRule, PriceChange, ShortNotice }
import ./ranges { Range, is_longest }
import ./samples { Samples }
import ./sheet { Conflict, Place, Prefix, Route, Sheet, is_rising }
import ./tariff { Seconds, Tariff }

// A problem that's over before `today` isn't reported.
pub data Settings { today: Date, samples: Samples, notice: NoticeRule }

// The customer's sheet is about to be sent, but only a supplier's own dates say when its sheet was.
pub fn Settings.customer_notice(self) -> NoticeRule { NoticeRule { ..@notice, sent: @today } }

pub type Problem =
  | below_cost(Loss)
  | no_route(NoRoute)
  | short_notice(ShortNotice)
  | rate_conflict(Conflict<Tariff>)
  | route_conflict(Conflict<Route>)

pub table Kind | title: Str {
  below_cost   | "Below cost"
  no_route     | "No route"
  short_notice | "Short notice"
  conflict     | "Conflict"
}

pub fn Problem.kind(self) -> Kind {
  match self {
    :below_cost(_) => :below_cost
    :no_route(_) => :no_route
    :short_notice(_) => :short_notice
    :rate_conflict(_) | :route_conflict(_) => :conflict
  }
}

// This is none for any problem but a conflict.
pub fn Problem.first_conflicting_row(self) -> Place? {
  match self {
    :rate_conflict(conflict) => conflict.first_row()
    :route_conflict(conflict) => conflict.first_row()
    :below_cost(_) | :no_route(_) | :short_notice(_) => none
  }
}

// A problem and the days on which it holds. It's gone on the day that it `ends`.
pub data Spell { problem: Problem, begins: Date, ends: Date? }

pub fn Spell.last_day(self) -> Date? {
  (try @ends).plus_days(-1) else panic("a spell ends after it begins")
}

pub data Finding { range: Range, spell: Spell }

// Returns the findings with the earliest first, and then by prefix.
pub fn check(carrier: Carrier, settings: Settings) -> List<Finding> {
  // Rule 3, and the same for the other kinds: all that's found is real, and its example shows it.
  claim every finding in result { finding.is_right(carrier, settings) }

  // Rule 15.
  claim every finding in result {
    finding.has_its_price_on(finding.example_date(settings.today), carrier)
  } by {
    right_finding_has_its_price(finding, carrier, settings)
  }

  // Rules 4 and 5.
  claim has_every_harm(result, carrier, settings)

  // Rule 6.
  claim has_every_short_notice(result, carrier.customer, customer_rule(settings), settings)
  claim every _, rates in carrier.suppliers {
    has_every_short_notice(result, rates, settings.notice, settings)
  }

  // Rule 7, with `settled_conflicts`.
  claim has_every_conflict(result, carrier, settings.today, are_settled: false)

  on_routes = routing_findings(carrier, settings)
  too_soon = short_notice_findings(carrier, settings)
  conflicts = conflict_findings(carrier, settings.today, are_settled: false)
  spec parts = (on_routes, too_soon, conflicts)

  var findings = on_routes
  findings.append(too_soon)
  findings.append(conflicts)
  put_in_order(edit findings)
  proof more_findings_lose_nothing(findings, parts.0, carrier, settings)
  proof more_findings_lose_nothing(findings, parts.1, carrier, settings)
  proof more_findings_lose_nothing(findings, parts.2, carrier, settings)
  findings
}

fn put_in_order(edit findings: List<Finding>) {
  findings.sort_by(finding => (finding.spell.begins, finding.range.prefix[..]))
}

// The conflicts that `check` reports, in its order.
pub fn open_conflicts(carrier: Carrier, today: Date) -> List<Finding> {
  claim every finding in result { finding.is_real_conflict(carrier) }
  claim has_every_conflict(result, carrier, today, are_settled: false)

  var findings = conflict_findings(carrier, today, are_settled: false)
  put_in_order(edit findings)
  findings
}

// The conflicts that `check` leaves out, since a later row has replaced them.
pub fn settled_conflicts(carrier: Carrier, today: Date) -> List<Finding> {
  claim every finding in result { finding.is_real_conflict(carrier) }
  claim has_every_conflict(result, carrier, today, are_settled: true)

  conflict_findings(carrier, today, are_settled: true)
}

// The first day of the problem that isn't already past. For short notice it's the day of the
// change, since the new price may be gone again before the notice has been served.
pub fn Finding.example_date(self, today: Date) -> Date {
  if @spell.problem is :short_notice(_) or @spell.begins > today { @spell.begins } else { today }
}

fn walk(take prefixes: List<Prefix>, spells_at: fn(Prefix) -> List<Spell>) -> List<Finding> {
  claim every finding in result {
    finding.range.holds_its_example() and finding.range.is_listed_in(old prefixes)
  }

  claim every prefix in old prefixes {
    ranges.ask(spells_at, prefix) returns _
      and give_just(result, old prefixes, prefix, ranges.ask(spells_at, prefix))
  }

  ranges.walk(prefixes, spells_at).map(((range, spell)) => Finding { range, spell })
}

fn routing_findings(carrier: Carrier, settings: Settings) -> List<Finding> {
  claim every finding in result {
    finding.has_example(settings.today) and finding.is_real_on_routes(carrier)
  }

  claim has_every_harm(result, carrier, settings)

  prefixes = carrier.prefixes()
  spec listed = prefixes
  found = walk(prefixes, number => routing_spells(carrier, number, settings))

  proof routes_are_checked_everywhere(found, listed, carrier, settings)
  found
}

fn short_notice_findings(carrier: Carrier, settings: Settings) -> List<Finding> {
  claim every finding in result { finding.is_right(carrier, settings) }
  claim has_every_short_notice(result, carrier.customer, customer_rule(settings), settings)
  claim every _, rates in carrier.suppliers {
    has_every_short_notice(result, rates, settings.notice, settings)
  }

  var findings = notice_findings(carrier.customer, settings.customer_notice(), settings)
  for _, rates in carrier.suppliers {
    more = notice_findings(rates, settings.notice, settings)
    proof more_findings_lose_nothing(findings + more, more, carrier, settings)
    findings.append(more)
  }

  findings
}

fn notice_findings(rates: Sheet<Tariff>, rule: NoticeRule, settings: Settings) -> List<Finding> {
  claim every finding in result {
    finding.has_example(settings.today) and finding.is_real_notice(rates, rule, settings.samples)
  }

  claim has_every_short_notice(result, rates, rule, settings)

  prefixes = rates.prefixes()
  spec listed = prefixes
  found = walk(prefixes, number => notice_spells(rates, rule, number, settings))

  proof notice_is_checked_everywhere(found, listed, rates, rule, settings)
  found
}

// Short notice is a problem from the day of the change until the notice has been given and served.
fn notice_spells(
  rates: Sheet<Tariff>,
  rule: NoticeRule,
  number: Prefix,
  settings: Settings,
) -> List<Spell> {
  claim are_notice_spells(result, rates, rule, number, settings)

  rule.short_notices(rates, number, settings.samples)
    .map(short => Spell {
      problem: :short_notice(short),
      begins: short.effective,
      ends: rule.closes_on(short.announced),
    })
    .filter(spell => not is_over(spell.ends, settings.today))
}

// A conflict is a fault in its sheet, so it's reported even if no call depends on it.
fn conflict_findings(carrier: Carrier, today: Date, are_settled: Bool) -> List<Finding> {
  claim every finding in result {
    finding.is_real_conflict(carrier) and (are_settled or finding.has_example(today))
  }

  claim has_every_conflict(result, carrier, today, are_settled)

  var findings = conflicts_on(carrier.customer, today, are_settled, each => :rate_conflict(each))
  for _, rates in carrier.suppliers {
    invariant every finding in findings {
      finding.is_real_conflict(carrier) and (are_settled or finding.has_example(today))
    }

    invariant has_conflicts_of(findings, carrier.customer, today, are_settled)
    invariant every name, done in carrier.suppliers {
      _rest.has(name) or has_conflicts_of(findings, done, today, are_settled)
    }

    findings.append(conflicts_on(rates, today, are_settled, each => :rate_conflict(each)))
  }

  findings.append(conflicts_on(carrier.routes, today, are_settled, each => :route_conflict(each)))
  findings
}

fn conflicts_on<T: Copy + Equal>(
  rows: Sheet<T>,
  today: Date,
  are_settled: Bool,
  problem_of: fn(Conflict<T>) -> Problem,
) -> List<Finding> {
  claim every finding in result {
    (are_settled or finding.has_example(today)) and any conflict: Conflict<T> {
      finding.spell.problem == problem_of(conflict) and finding.shows(conflict, rows)
    }
  }

  claim has_conflicts_of(result, rows, today, are_settled)

  rows.conflicts()
    .filter(conflict => is_over(conflict.ends, today) == are_settled)
    .map(conflict => {
      row = conflict.rows[0]
      Finding {
        range: Range { prefix: row.prefix, except: [], example: row.prefix },
        spell: Spell { problem: problem_of(conflict), begins: row.effective, ends: conflict.ends },
      }
    })
}

fn is_over(ends: Date?, today: Date) -> Bool { ends is some(end) and end <= today }

// Goes back in time from the last change, so that history is only priced for as long as it takes
// to find when today's problems began.
fn routing_spells(carrier: Carrier, number: Prefix, settings: Settings) -> List<Spell> {
  claim are_routing_spells(result, carrier, number, settings)

  dates = carrier.change_dates(number)
  var spells = List<Spell>(), next_change: Date? = none
  for at, date in reverse dates {
    invariant next_change == dates.get(at)
    invariant every spell in spells {
      spell.is_current(settings.today) and spell.is_real(carrier, number)
    }

    invariant every day: Date {
      if day >= settings.today and is_over(next_change, day) {
        leaves_nothing_out(spells, carrier, number, day, settings.samples)
      }
    }

    is_past = is_over(next_change, settings.today)
    if is_past and not spells.any(spell => spell.begins == next_change) { break }

    problems = routing_problems(carrier, number, date, settings.samples)
    proof stand_until_next_change(problems, carrier, number, dates, at, settings.samples)
    add_earlier(edit spells, problems, date, next_change, settings.today)
    next_change = date
  }

  prove every day: Date {
    if every date in dates { date > day } { carrier.customer.lookup(number, day) is none }
  }

  spells
}

// Adds the problems that hold from `begins` until `ends`. Each lengthens the spell that has it from
// then on. If there's none, it makes a new one, unless it's over by today.
fn add_earlier(
  edit spells: List<Spell>,
  take problems: List<Problem>,
  begins: Date,
  ends: Date?,
  today: Date,
) {
  proved require not is_over(ends, begins), every spell in spells { spell.is_current(today) }

  claim every spell in spells { spell.is_current(today) }
  claim every spell in spells { spell.comes_from(old spells, old problems, begins, ends) }
  claim every was in old spells { has_spell(spells, was.problem, was.begins, was.ends) }
  claim is_over(ends, today)
    or every problem in old problems { has_spell(spells, problem, begins, ends) }

  for at, problem in take problems {
    invariant every spell in spells { spell.is_current(today) }
    invariant is_over(ends, today)
      or every done in (old problems)[..at] { has_spell(spells, done, begins, ends) }

    if spells.find_where(spell => spell.begins == ends and spell.problem == problem)
        is some(later) {
      spells[later].begins = begins
    } else if not is_over(ends, today) {
      spells.push(Spell { problem, begins, ends })
    }
  }
}

fn routing_problems(
  carrier: Carrier,
  number: Prefix,
  date: Date,
  samples: Samples,
) -> List<Problem> {
  claim are_the_problems(result, carrier, number, date, samples)

  match carrier.judge(number, date, samples) {
    :not_sold => []
    :no_route(gap) => [:no_route(gap)]
    :carried(losses) => losses.map(loss => Problem.below_cost(loss))
  }
}

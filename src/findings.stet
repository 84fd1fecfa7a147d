// Checks every number on every date, and says which numbers have each problem, and when.
import time { Date }
import ./carrier { Carrier, Loss, NoRoute }
import ./notice { NoticeRule, Repricing }
import ./ranges { Range }
import ./samples { Samples }
import ./sheet { Conflict, Prefix, Route, Sheet }
import ./tariff { Tariff }

// A problem that's over before `today` isn't reported.
pub data Settings { today: Date, samples: Samples, notice: NoticeRule }

// The customer's sheet is about to be sent, but only a supplier's own dates say when its sheet was.
pub fn Settings.customer_notice(self) -> NoticeRule { NoticeRule { ..@notice, sent: @today } }

pub type Problem =
  | below_cost(Loss)
  | no_route(NoRoute)
  | short_notice(Repricing)
  | rate_conflict(Conflict<Tariff>)
  | route_conflict(Conflict<Route>)

pub table Kind | title: Str {
  below_cost   | "Below cost"
  no_route     | "No route"
  short_notice | "Short notice"
  conflict     | "Conflict"
}

pub fn Problem.kind(self) -> Kind {
  match self {
    :below_cost(_) => :below_cost
    :no_route(_) => :no_route
    :short_notice(_) => :short_notice
    :rate_conflict(_) | :route_conflict(_) => :conflict
  }
}

// A problem and the days on which it holds. It's gone on the day that it `ends`.
pub data Spell { problem: Problem, begins: Date, ends: Date? }

pub fn Spell.last_day(self) -> Date? {
  (try @ends).plus_days(-1) else panic("a spell ends after it begins")
}

pub data Finding { range: Range, spell: Spell }

// Returns the findings with the earliest first, and then by prefix.
pub fn check(carrier: Carrier, settings: Settings) -> List<Finding> {
  var prefixes = carrier.customer.prefixes() + carrier.routes.prefixes()
  for _, rates in carrier.suppliers { prefixes.append(rates.prefixes()) }

  var findings = walk(prefixes, number => routing_spells(carrier, number, settings))

  findings.append(notice_findings(carrier.customer, settings.customer_notice(), settings))
  for _, rates in carrier.suppliers {
    findings.append(notice_findings(rates, settings.notice, settings))
  }

  findings.append(
    conflict_findings(carrier).filter(finding => not is_over(finding.spell.ends, settings.today))
  )
  findings.sort_by(finding => (finding.spell.begins, finding.range.prefix[..]))
  findings
}

// The conflicts that `check` leaves out, since a later row has replaced them.
pub fn settled_conflicts(carrier: Carrier, today: Date) -> List<Finding> {
  conflict_findings(carrier).filter(finding => is_over(finding.spell.ends, today))
}

// The first day of the problem that isn't already past.
pub fn Finding.example_date(self, today: Date) -> Date {
  if @spell.begins > today { @spell.begins } else { today }
}

fn walk(take prefixes: List<Prefix>, spells_at: fn(Prefix) -> List<Spell>) -> List<Finding> {
  ranges.walk(prefixes, spells_at).map(((range, spell)) => Finding { range, spell })
}

// A repricing is a problem from its effective date until its notice has been served.
fn notice_findings(rates: Sheet<Tariff>, rule: NoticeRule, settings: Settings) -> List<Finding> {
  walk(rates.prefixes(), number => {
    rule.early_repricings(rates, number, settings.samples)
      .map(early => Spell {
        problem: :short_notice(early),
        begins: early.effective,
        ends: rule.served_on(early.announced),
      })
      .filter(spell => not is_over(spell.ends, settings.today))
  })
}

// A conflict is a fault in its sheet, so it's reported even if no call depends on it.
fn conflict_findings(carrier: Carrier) -> List<Finding> {
  var in_rates = carrier.customer.conflicts()
  for _, rates in carrier.suppliers { in_rates.append(rates.conflicts()) }

  var findings = in_rates.map(each => conflict_finding(each, :rate_conflict(each)))
  findings.append(
    carrier.routes.conflicts().map(each => conflict_finding(each, :route_conflict(each)))
  )
  findings
}

fn conflict_finding<T>(conflict: Conflict<T>, take problem: Problem) -> Finding {
  row = conflict.rows[0]
  Finding {
    range: Range { prefix: row.prefix, except: [], example: row.prefix },
    spell: Spell { problem, begins: row.effective, ends: conflict.ends },
  }
}

fn is_over(ends: Date?, today: Date) -> Bool { ends is some(end) and end <= today }

// Goes back in time from the last change, so that history is only priced for as long as it takes
// to find when today's problems began.
fn routing_spells(carrier: Carrier, number: Prefix, settings: Settings) -> List<Spell> {
  var spells = List<Spell>(), next_change: Date? = none
  for date in carrier.change_dates(number).reversed() {
    is_past = is_over(next_change, settings.today)
    if is_past and not spells.any(spell => spell.begins == next_change) { break }

    for problem in take routing_problems(carrier, number, date, settings.samples) {
      continued =
        spells.find_where(spell => spell.begins == next_change and spell.problem == problem)
      if continued is some(at) {
        spells[at].begins = date
      } else if not is_past {
        spells.push(Spell { problem, begins: date, ends: next_change })
      }
    }

    next_change = date
  }

  spells
}

fn routing_problems(
  carrier: Carrier,
  number: Prefix,
  date: Date,
  samples: Samples,
) -> List<Problem> {
  match carrier.judge(number, date, samples) {
    :not_sold => []
    :no_route(gap) => [:no_route(gap)]
    :carried(losses) => losses.map(loss => Problem.below_cost(loss))
  }
}

// What the claims in findings.stet mean: the rules in NOTES.md, put in terms of the findings.
part of findings

spec fn Spell.holds_on(self, date: Date) -> Bool {
  @begins <= date and not (@ends is some(end) and end <= date)
}

// What can go wrong with a call, and has to be reported.
spec type Harm = loses(supplier: Text, length: Seconds) | lacks_route

spec fn Harm.befalls(self, carrier: Carrier, number: Prefix, date: Date, samples: Samples) -> Bool {
  match self {
    :loses(supplier, length) =>
      samples.has(length) and carrier.loses(supplier, number, date, length)
    :lacks_route => carrier.lacks_route(number, date)
  }
}

spec fn Problem.reports(self, harm: Harm) -> Bool {
  match harm {
    :loses(supplier, _) => self is :below_cost(loss) and loss.supplier == supplier
    :lacks_route => self is :no_route(_)
  }
}

// Whether it's a loss or a missing route that the number does have on the date.
spec fn Problem.is_real(self, carrier: Carrier, number: Prefix, date: Date) -> Bool {
  self is :below_cost(loss) and loss.is_real(carrier, number, date)
    or self is :no_route(gap) and gap.is_real(carrier, number, date)
}

// Whether each number that starts with the example is in the range, and the spell holds on the
// example's date and isn't over. Only a short notice's example can be past.
spec fn Finding.has_example(self, today: Date) -> Bool {
  (@example_date(today) >= today or @spell.problem is :short_notice(_))
    and not is_over(@spell.ends, today)
    and @spell.holds_on(@example_date(today))
    and @range.holds_its_example()
}

// Whether the price that it shows, which is what a call earns or its new price, is the one that
// each number in its range has on the date.
spec fn Finding.has_its_price_on(self, date: Date, carrier: Carrier) -> Bool {
  opaque
  match @spell.problem {
    :below_cost(loss) => prices_range(loss.sold, carrier.customer, @range, date)
    :short_notice(short) => prices_range(short.after, carrier.customer, @range, date)
      or any _, rates in carrier.suppliers { prices_range(short.after, rates, @range, date) }
    else => true
  }
}

spec fn prices_range(price: Price, rates: Sheet<Tariff>, range: Range, date: Date) -> Bool {
  every number: Prefix {
    if range.covers(number) { price.applies(rates, number, date) }
  }
}

spec fn Finding.is_real_on_routes(self, carrier: Carrier) -> Bool {
  opaque
  every number: Prefix {
    every date: Date {
      if @range.covers(number) and @spell.holds_on(date) {
        @spell.problem.is_real(carrier, number, date)
      }
    }
  }
}

spec fn Finding.reports(self, harm: Harm, number: Prefix, date: Date) -> Bool {
  @range.covers(number) and @spell.holds_on(date) and @spell.problem.reports(harm)
}

spec fn has_every_harm(found: [Finding], carrier: Carrier, settings: Settings) -> Bool {
  opaque
  every number: Prefix {
    every date: Date {
      every harm: Harm {
        if carrier.is_whole(number)
            and date >= settings.today
            and harm.befalls(carrier, number, date, settings.samples) {
          any finding in found { finding.reports(harm, number, date) }
        }
      }
    }
  }
}

spec fn Spell.is_real_notice(
  self,
  rates: Sheet<Tariff>,
  rule: NoticeRule,
  number: Prefix,
  samples: Samples,
) -> Bool {
  opaque
  @problem is :short_notice(short)
    and @begins == short.effective
    and short.is_real(rule, rates, number, samples)
}

spec fn Finding.is_real_notice(
  self,
  rates: Sheet<Tariff>,
  rule: NoticeRule,
  samples: Samples,
) -> Bool {
  opaque
  every number: Prefix {
    if @range.covers(number) { @spell.is_real_notice(rates, rule, number, samples) }
  }
}

spec fn Spell.reports_change(self, change: PriceChange, rates: Sheet<Tariff>) -> Bool {
  @problem is :short_notice(short) and short.after.sheet == rates.name and short.reports(change)
}

spec fn has_every_short_notice(
  found: [Finding],
  rates: Sheet<Tariff>,
  rule: NoticeRule,
  settings: Settings,
) -> Bool {
  opaque
  every number: Prefix {
    every change: PriceChange {
      if rates.is_whole(number)
          and change.has_short_notice(rule, rates, number, settings.samples)
          and change.is_open(rule, settings.today) {
        any finding in found {
          finding.range.covers(number) and finding.spell.reports_change(change, rates)
        }
      }
    }
  }
}

// A customer's row with no date of announcement is announced on the day of the check.
spec fn customer_rule(settings: Settings) -> NoticeRule {
  NoticeRule {
    days: settings.notice.days,
    covers_cuts: settings.notice.covers_cuts,
    sent: settings.today,
  }
}

// Whether the conflict is on the sheet, and the finding has its prefix and dates.
spec fn Finding.shows<T: Equal>(self, conflict: Conflict<T>, rows: Sheet<T>) -> Bool {
  opaque
  conflict.sheet == rows.name
    and conflict.is_in(rows.history(@range.prefix))
    and conflict.rows.first()?.effective == @spell.begins
    and conflict.ends == @spell.ends
}

spec fn Finding.is_real_conflict(self, carrier: Carrier) -> Bool {
  match @spell.problem {
    :rate_conflict(conflict) => @shows(conflict, carrier.customer)
      or any _, rates in carrier.suppliers { @shows(conflict, rates) }
    :route_conflict(conflict) => @shows(conflict, carrier.routes)
    else => false
  }
}

spec fn Finding.is_conflict_at(self, sheet_name: Text, prefix: Text, date: Date) -> Bool {
  @range.prefix == prefix
    and @spell.begins == date
    and (@spell.problem is :rate_conflict(rates) and rates.sheet == sheet_name
      or @spell.problem is :route_conflict(routes) and routes.sheet == sheet_name)
}

// A row is settled once a later one for its prefix has taken effect.
spec fn has_conflicts_of<T: Equal>(
  found: [Finding],
  rows: Sheet<T>,
  today: Date,
  are_settled: Bool,
) -> Bool {
  every prefix: Text {
    every one in rows.history(prefix) {
      if (any other in rows.history(prefix) { one.contradicts(other) })
          and are_settled
            == any later in rows.history(prefix) { one.effective < later.effective <= today } {
        any finding in found { finding.is_conflict_at(rows.name, prefix, one.effective) }
      }
    }
  }
}

spec fn has_every_conflict(
  found: [Finding],
  carrier: Carrier,
  today: Date,
  are_settled: Bool,
) -> Bool {
  has_conflicts_of(found, carrier.customer, today, are_settled)
    and has_conflicts_of(found, carrier.routes, today, are_settled)
    and every _, rates in carrier.suppliers { has_conflicts_of(found, rates, today, are_settled) }
}

spec fn Finding.is_right(self, carrier: Carrier, settings: Settings) -> Bool {
  @has_example(settings.today)
    and (@is_real_on_routes(carrier)
      or @is_real_notice(carrier.customer, customer_rule(settings), settings.samples)
      or (any _, rates in carrier.suppliers {
        @is_real_notice(rates, settings.notice, settings.samples)
      })
      or @is_real_conflict(carrier))
}

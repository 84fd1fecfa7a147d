// What the claims in findings.stet mean: the rules in NOTES.md, put in terms of the findings.
part of findings

spec fn Spell.holds_on(self, date: Date) -> Bool {
  @begins <= date and not (@ends is some(end) and end <= date)
}

// What can go wrong with a call, and has to be reported.
spec type Harm = loses(supplier: Text, length: Seconds) | lacks_route

spec fn Harm.befalls(self, carrier: Carrier, number: Prefix, date: Date, samples: Samples) -> Bool {
  match self {
    :loses(supplier, length) =>
      samples.has(length) and carrier.loses(supplier, number, date, length)
    :lacks_route => carrier.lacks_route(number, date)
  }
}

spec fn Problem.reports(self, harm: Harm) -> Bool {
  match harm {
    :loses(supplier, _) => self is :below_cost(loss) and loss.supplier == supplier
    :lacks_route => self is :no_route(_)
  }
}

// Whether it's a loss or a missing route that the number does have on the date.
spec fn Problem.is_real(self, carrier: Carrier, number: Prefix, date: Date) -> Bool {
  self is :below_cost(loss) and loss.is_real(carrier, number, date)
    or self is :no_route(gap) and gap.is_real(carrier, number, date)
}

// Whether each number that starts with the example is in the range, and the spell holds on the
// example's date.
spec fn Finding.has_example(self, today: Date) -> Bool {
  @example_date(today) >= today
    and @spell.holds_on(@example_date(today))
    and @range.holds_its_example()
}

spec fn Finding.is_real_on_routes(self, carrier: Carrier) -> Bool {
  every number: Prefix {
    every date: Date {
      if @range.covers(number) and @spell.holds_on(date) {
        @spell.problem.is_real(carrier, number, date)
      }
    }
  }
}

spec fn Finding.reports(self, harm: Harm, number: Prefix, date: Date) -> Bool {
  @range.covers(number) and @spell.holds_on(date) and @spell.problem.reports(harm)
}

spec fn has_every_harm(found: [Finding], carrier: Carrier, settings: Settings) -> Bool {
  every number: Prefix {
    every date: Date {
      every harm: Harm {
        if carrier.is_whole(number)
            and date >= settings.today
            and harm.befalls(carrier, number, date, settings.samples) {
          any finding in found { finding.reports(harm, number, date) }
        }
      }
    }
  }
}

spec fn Spell.is_real_notice(
  self,
  rates: Sheet<Tariff>,
  rule: NoticeRule,
  number: Prefix,
  samples: Samples,
) -> Bool {
  opaque
  @problem is :short_notice(early)
    and @begins == early.effective
    and early.is_real(rule, rates, number, samples)
}

spec fn Finding.is_real_notice(
  self,
  rates: Sheet<Tariff>,
  rule: NoticeRule,
  samples: Samples,
) -> Bool {
  every number: Prefix {
    if @range.covers(number) { @spell.is_real_notice(rates, rule, number, samples) }
  }
}

spec fn Spell.reports_change(self, change: LateChange, rates: Sheet<Tariff>) -> Bool {
  @problem is :short_notice(early) and early.after.sheet == rates.name and early.reports(change)
}

spec fn has_every_late_change(
  found: [Finding],
  rates: Sheet<Tariff>,
  rule: NoticeRule,
  settings: Settings,
) -> Bool {
  every number: Prefix {
    every change: LateChange {
      if rates.is_whole(number)
          and change.happens(rule, rates, number, settings.samples)
          and change.is_unserved(rule, settings.today) {
        any finding in found {
          finding.range.covers(number) and finding.spell.reports_change(change, rates)
        }
      }
    }
  }
}

// Why the prefixes and dates that are asked about stand for all the others.
part of findings

// Whether it has a day that's today or later.
spec fn Spell.is_current(self, today: Date) -> Bool {
  @holds_on(@begins) and not is_over(@ends, today)
}

spec fn are_the_problems(
  problems: [Problem],
  carrier: Carrier,
  number: Prefix,
  date: Date,
  samples: Samples,
) -> Bool {
  (every problem in problems { problem.is_real(carrier, number, date) }) and every harm: Harm {
    if harm.befalls(carrier, number, date, samples) {
      any problem in problems { problem.reports(harm) }
    }
  }
}

spec fn Spell.is_real(self, carrier: Carrier, number: Prefix) -> Bool {
  every date: Date {
    if @holds_on(date) { @problem.is_real(carrier, number, date) }
  }
}

spec fn leaves_nothing_out(
  spells: [Spell],
  carrier: Carrier,
  number: Prefix,
  date: Date,
  samples: Samples,
) -> Bool {
  every harm: Harm {
    if harm.befalls(carrier, number, date, samples) {
      any spell in spells { spell.holds_on(date) and spell.problem.reports(harm) }
    }
  }
}

// Whether one of the spells has the problem for all of this time.
spec fn has_spell(spells: [Spell], problem: Problem, begins: Date, ends: Date?) -> Bool {
  any spell in spells {
    spell.problem == problem
      and spell.begins <= begins
      and (spell.ends is none or ends is some(end) and spell.ends is some(own) and end <= own)
  }
}

// Whether each of its days is either from an earlier spell, or one on which `problems` hold.
spec fn Spell.comes_from(
  self,
  spells: [Spell],
  problems: [Problem],
  begins: Date,
  ends: Date?,
) -> Bool {
  every day: Date {
    if @holds_on(day) {
      problems.has(@problem) and begins <= day and not is_over(ends, day)
        or any was in spells { was.problem == @problem and was.holds_on(day) }
    }
  }
}

proof fn alike_have_the_same_problems(
  carrier: Carrier,
  number: Prefix,
  date: Date,
  other: Prefix,
  other_date: Date,
  samples: Samples,
) {
  require are_alike(carrier, number, date, other, other_date)

  claim keeps_problems(carrier, number, date, other, other_date, samples)

  prove every supplier: Text {
    carrier.cost(supplier, number, date) == carrier.cost(supplier, other, other_date)
  }
}

proof fn stand_until_next_change(
  problems: [Problem],
  carrier: Carrier,
  number: Prefix,
  dates: [Date],
  at: Int,
  samples: Samples,
) {
  require is_rising(dates), carrier.changes_only_on(dates, number), 0 <= at < dates.size
  require are_the_problems(problems, carrier, number, dates[at], samples)

  claim every day: Date {
    if dates[at] <= day and not is_over(dates.get(at + 1), day) {
      are_the_problems(problems, carrier, number, day, samples)
    }
  } by {
    alike_until_next_change(carrier, number, dates, dates[at], day)
    alike_have_the_same_problems(carrier, number, dates[at], number, day, samples)
  }
}

// From the listed prefixes to every number

// Whether the findings give the prefix's own numbers just these spells.
spec fn give_just(found: [Finding], listed: [Prefix], prefix: Prefix, spells: [Spell]) -> Bool {
  opaque
  every number: Prefix {
    if is_longest(listed, prefix, number) {
      (every finding in found {
        if finding.range.covers(number) { spells.has(finding.spell) }
      })
        and (not ranges.is_whole(listed, number) or every spell in spells {
          any finding in found { finding.spell == spell and finding.range.covers(number) }
        })
    }
  }
}

spec fn are_routing_spells(
  spells: [Spell],
  carrier: Carrier,
  number: Prefix,
  settings: Settings,
) -> Bool {
  opaque
  (every spell in spells {
    spell.is_current(settings.today) and spell.is_real(carrier, number)
  })
    and every date: Date {
      if date >= settings.today {
        leaves_nothing_out(spells, carrier, number, date, settings.samples)
      }
    }
}

proof fn routes_are_checked_everywhere(
  found: [Finding],
  listed: [Prefix],
  carrier: Carrier,
  settings: Settings,
) {
  require every each: Prefix { listed.has(each) == carrier.lists(each) }
  require every finding in found {
    finding.range.holds_its_example() and finding.range.is_listed_in(listed)
  }

  require every prefix in listed {
    any spells: List<Spell> {
      give_just(found, listed, prefix, spells)
        and are_routing_spells(spells, carrier, prefix, settings)
    }
  }

  claim every finding in found { finding.has_example(settings.today) } by {
    prove finding.range.covers(finding.range.example)
  }

  claim every finding in found { finding.is_real_on_routes(carrier) }
  claim has_every_harm(found, carrier, settings)

  prove every prefix in listed {
    every number: Prefix {
      every date: Date {
        if is_longest(listed, prefix, number) {
          keeps_problems(carrier, prefix, date, number, date, settings.samples)
        }
      }
    }
  } by {
    longest_is_alike(carrier, listed, prefix, number, date)
    alike_have_the_same_problems(carrier, prefix, date, number, date, settings.samples)
  }

  prove every number: Prefix {
    every date: Date {
      if carrier.customer.lookup(number, date) is not none {
        any prefix in listed { is_longest(listed, prefix, number) }
      }
    }
  } by {
    ranges.there_is_a_longest(listed, number)
  }

  prove every number: Prefix {
    if carrier.is_whole(number) { ranges.is_whole(listed, number) }
  }

  prove every number: Prefix {
    every date: Date {
      every harm: Harm {
        if harm.befalls(carrier, number, date, settings.samples) {
          any prefix in listed {
            is_longest(listed, prefix, number)
              and harm.befalls(carrier, prefix, date, settings.samples)
          }
        }
      }
    }
  }
}

// Whether what's found for one number and date is real for the other, and is all that it has.
spec fn keeps_problems(
  carrier: Carrier,
  number: Prefix,
  date: Date,
  other: Prefix,
  other_date: Date,
  samples: Samples,
) -> Bool {
  (every problem: Problem {
    if problem.is_real(carrier, number, date) { problem.is_real(carrier, other, other_date) }
  })
    and every harm: Harm {
      if harm.befalls(carrier, other, other_date, samples) {
        harm.befalls(carrier, number, date, samples)
      }
    }
}

// The same for notice

spec fn are_notice_spells(
  spells: [Spell],
  rates: Sheet<Tariff>,
  rule: NoticeRule,
  number: Prefix,
  settings: Settings,
) -> Bool {
  opaque
  (every spell in spells {
    spell.is_current(settings.today) and spell.is_real_notice(rates, rule, number, settings.samples)
  })
    and every change: PriceChange {
      if change.has_short_notice(rule, rates, number, settings.samples)
          and change.is_open(rule, settings.today) {
        any spell in spells { spell.reports_change(change, rates) }
      }
    }
}

proof fn notice_is_checked_everywhere(
  found: [Finding],
  listed: [Prefix],
  rates: Sheet<Tariff>,
  rule: NoticeRule,
  settings: Settings,
) {
  require every each: Prefix { listed.has(each) == rates.lists(each) }
  require every finding in found {
    finding.range.holds_its_example() and finding.range.is_listed_in(listed)
  }

  require every prefix in listed {
    any spells: List<Spell> {
      give_just(found, listed, prefix, spells)
        and are_notice_spells(spells, rates, rule, prefix, settings)
    }
  }

  claim every finding in found { finding.has_example(settings.today) } by {
    prove finding.range.covers(finding.range.example)
  }

  claim every finding in found { finding.is_real_notice(rates, rule, settings.samples) }
  claim has_every_short_notice(found, rates, rule, settings)

  prove every prefix in listed {
    every number: Prefix {
      if is_longest(listed, prefix, number) {
        keeps_changes(rates, rule, prefix, number, settings.samples)
      }
    }
  } by {
    notice.prefix_has_the_same_changes(rule, rates, prefix, number, settings.samples)
  }

  // A number in a range has a longest listed prefix, for which the finding is real.
  prove every finding in found {
    every number: Prefix {
      if finding.range.covers(number) {
        any prefix in listed {
          keeps_changes(rates, rule, prefix, number, settings.samples)
            and finding.spell.is_real_notice(rates, rule, prefix, settings.samples)
        }
      }
    }
  }

  prove every number: Prefix {
    every date: Date {
      if rates.lookup(number, date) is not none {
        any prefix in listed { is_longest(listed, prefix, number) }
      }
    }
  } by {
    ranges.there_is_a_longest(listed, number)
  }

  prove every number: Prefix {
    if rates.is_whole(number) { ranges.is_whole(listed, number) }
  }
}

spec fn keeps_changes(
  rates: Sheet<Tariff>,
  rule: NoticeRule,
  prefix: Prefix,
  number: Prefix,
  samples: Samples,
) -> Bool {
  (every change: PriceChange {
    change.has_short_notice(rule, rates, number, samples)
      == change.has_short_notice(rule, rates, prefix, samples)
  })
    and every short: ShortNotice {
      if short.is_real(rule, rates, prefix, samples) { short.is_real(rule, rates, number, samples) }
    }
}

// Putting the kinds together

proof fn right_finding_has_its_price(finding: Finding, carrier: Carrier, settings: Settings) {
  require finding.is_right(carrier, settings)

  claim finding.has_its_price_on(finding.example_date(settings.today), carrier)
}

spec fn has_all_of(found: [Finding], some_of: [Finding]) -> Bool {
  every finding in some_of { found.has(finding) }
}

proof fn more_findings_lose_nothing(
  more: [Finding],
  fewer: [Finding],
  carrier: Carrier,
  settings: Settings,
) {
  require has_all_of(more, fewer)

  claim if has_every_harm(fewer, carrier, settings) { has_every_harm(more, carrier, settings) }
  claim if has_every_short_notice(fewer, carrier.customer, customer_rule(settings), settings) {
    has_every_short_notice(more, carrier.customer, customer_rule(settings), settings)
  }

  claim every _, rates in carrier.suppliers {
    if has_every_short_notice(fewer, rates, settings.notice, settings) {
      has_every_short_notice(more, rates, settings.notice, settings)
    }
  }

  claim if has_every_conflict(fewer, carrier, settings.today, false) {
    has_every_conflict(more, carrier, settings.today, false)
  }
}

// Why the walk's ranges hold just the numbers that have their problems.
part of ranges

pub spec fn is_ascending(prefixes: [Prefix]) -> Bool {
  every j in 0..prefixes.size {
    every i in 0..j { prefixes[i] < prefixes[j] }
  }
}

// A prefix sorts just before the numbers that start with it.
proof fn extensions_are_adjacent(prefix: Prefix, between: Prefix, number: Prefix) {
  require number.starts_with(prefix)

  claim prefix <= number
  claim if prefix <= between <= number { between.starts_with(prefix) }
}

proof fn prefixes_sort_first() {
  claim every prefix: Prefix {
    every number: Prefix {
      if number.starts_with(prefix) { prefix <= number }
    }
  }
}

// Examples

// Whether `example` goes on from `prefix`, and shares no number with a later listed prefix.
spec fn is_undivided(example: Prefix, prefix: Prefix, later: [Prefix]) -> Bool {
  example.starts_with(prefix) and is_apart(example, later)
}

spec fn is_apart(example: Prefix, later: [Prefix]) -> Bool {
  every listed in later {
    not listed.starts_with(example) and not example.starts_with(listed)
  }
}

spec fn has_own_numbers(prefix: Prefix, later: [Prefix]) -> Bool {
  any number: Prefix { is_undivided(number, prefix, later) }
}

spec fn is_candidate(candidate: Prefix, prefix: Prefix, later: [Prefix]) -> Bool {
  candidate.starts_with(prefix)
    and every listed in later { not candidate.starts_with(listed) or candidate == listed }
}

spec fn is_one_longer(longer: Prefix, prefix: Prefix, digit: u8) -> Bool {
  longer.size == prefix.size + 1
    and longer.starts_with(prefix)
    and longer.bytes[prefix.size] == digit
}

proof fn extensions_come_next(later: [Prefix], candidate: Prefix, at: Int) {
  require is_ascending(later), 0 <= at <= later.size
  require every i in 0..later.size { (i < at) == (later[i] < candidate) }

  claim every listed in later {
    if listed.starts_with(candidate) {
      at < later.size
        and later[at].starts_with(candidate)
        and (listed != candidate or later[at] == candidate)
    }
  } by {
    extensions_are_adjacent(candidate, later.get(at) else candidate, listed)
  }
}

proof fn every_digit_is_tried(
  waiting: [Prefix],
  now: [Prefix],
  candidate: Prefix,
  prefix: Prefix,
  later: [Prefix],
) {
  require now.size == waiting.size + 10, every i in 0..waiting.size { now[i] == waiting[i] }
  require every i in 0..10 {
    is_one_longer(now[waiting.size + i], candidate, next_digits[i])
  }

  require is_candidate(candidate, prefix, later),
    not later.has(candidate),
    any listed in later { listed.starts_with(candidate) }

  claim every each in now { waiting.has(each) or is_candidate(each, prefix, later) }
  claim every number: Prefix {
    if is_undivided(number, prefix, later) and number.starts_with(candidate) {
      any each in now { number.starts_with(each) }
    }
  }
}

// One step of the walk

spec fn Draft.covers<P>(self, number: Prefix) -> Bool { is_within(number, @prefix, @except) }

spec fn Draft.is_new<P>(self, prefix: Prefix) -> Bool {
  @prefix == prefix and @except.is_empty() and @example is none
}

// Whether it's as it was, except that it may have this prefix as an exception.
spec fn Draft.follows<P: Equal>(self, was: Draft<P>, prefix: Prefix) -> Bool {
  @problem == was.problem
    and @prefix == was.prefix
    and @example == was.example
    and (every left_out in was.except { @except.has(left_out) })
    and every left_out in @except { left_out == prefix or was.except.has(left_out) }
}

spec fn Draft.leaves_out<P: Equal>(self, was: Draft<P>, prefix: Prefix) -> Bool {
  @follows(was, prefix) and @except.has(prefix)
}

spec fn Draft.is_but_for_example<P: Equal>(self, was: Draft<P>) -> Bool {
  @problem == was.problem and @prefix == was.prefix and @except == was.except
}

// Whether these are the positions of just the drafts that cover the prefix.
spec fn are_covering<P>(positions: [Size], drafts: [Draft<P>], prefix: Prefix) -> Bool {
  (every index in positions { index < drafts.size })
    and every index in 0..drafts.size { positions.has(index) == drafts[index].covers(prefix) }
}

spec fn have_problems<P: Equal>(positions: [Size], drafts: [Draft<P>], problems: [P]) -> Bool {
  positions.size == problems.size
    and every i, index in positions { index < drafts.size and drafts[index].problem == problems[i] }
}

spec fn is_visit<P: Equal>(
  before: [Draft<P>],
  after: [Draft<P>],
  own: [Size],
  prefix: Prefix,
  problems: [P],
) -> Bool {
  after.size >= before.size
    and (every index in 0..before.size { after[index].follows(before[index], prefix) })
    and (every index in before.size..after.size { after[index].is_new(prefix) })
    and are_covering(own, after, prefix)
    and have_problems(own, after, problems)
}

spec fn are_given_examples<P: Equal>(
  before: [Draft<P>],
  after: [Draft<P>],
  own: [Size],
  prefix: Prefix,
  later: [Prefix],
) -> Bool {
  after.size == before.size and every index, draft in after {
    draft.is_but_for_example(before[index])
      and (draft.example == before[index].example
        or own.has(index)
          and draft.example is some(example)
          and is_undivided(example, prefix, later))
      and (draft.example is not none or not own.has(index) or not has_own_numbers(prefix, later))
  }
}

// A step changes nothing for the numbers that don't start with its prefix.
proof fn others_are_left_alone<P: Equal>(
  before: [Draft<P>],
  visited: [Draft<P>],
  after: [Draft<P>],
  own: [Size],
  prefix: Prefix,
  later: [Prefix],
  problems: [P],
) {
  require is_visit(before, visited, own, prefix, problems),
    are_given_examples(visited, after, own, prefix, later)

  claim are_covering(own, after, prefix), have_problems(own, after, problems)
  claim every index, draft in after {
    every number: Prefix {
      if not number.starts_with(prefix) {
        draft.covers(number) == (index < before.size and before[index].covers(number))
      }
    }
  }
}

// The drafts so far

// `answers` has the problems of each prefix that's been visited.
spec fn are_right<P: Equal>(drafts: [Draft<P>], prefixes: [Prefix], answers: [List<P>]) -> Bool {
  opaque
  answers.size <= prefixes.size
    and (every draft in drafts { draft.is_made_of(prefixes[..answers.size]) })
    and (every draft in drafts { draft.has_good_example(prefixes[answers.size..]) })
    and are_sound(drafts, prefixes, answers)
    and are_complete(drafts, prefixes, answers)
}

spec fn Draft.is_made_of<P>(self, listed: [Prefix]) -> Bool {
  listed.has(@prefix) and every left_out in @except { listed.has(left_out) }
}

spec fn Draft.has_good_example<P>(self, later: [Prefix]) -> Bool {
  example = @example else return true
  is_apart(example, later) and every number: Prefix {
    if number.starts_with(example) { @covers(number) }
  }
}

spec fn are_sound<P: Equal>(drafts: [Draft<P>], prefixes: [Prefix], answers: [List<P>]) -> Bool {
  answers.size <= prefixes.size and every draft in drafts {
    every at, problems in answers {
      if draft.covers(prefixes[at]) { problems.has(draft.problem) }
    }
  }
}

spec fn are_complete<P: Equal>(drafts: [Draft<P>], prefixes: [Prefix], answers: [List<P>]) -> Bool {
  answers.size <= prefixes.size and every at, problems in answers {
    if has_own_numbers(prefixes[at], prefixes[at + 1..]) {
      every problem in problems { is_drafted(drafts, prefixes[at], problem) }
    }
  }
}

spec fn is_drafted<P: Equal>(drafts: [Draft<P>], number: Prefix, problem: P) -> Bool {
  any draft in drafts {
    draft.problem == problem and draft.covers(number) and draft.example is not none
  }
}

proof fn drafts_stay_right<P: Equal>(
  before: [Draft<P>],
  visited: [Draft<P>],
  after: [Draft<P>],
  own: [Size],
  prefixes: [Prefix],
  answers: [List<P>],
  problems: List<P>,
) {
  require is_ascending(prefixes), answers.size < prefixes.size, are_right(before, prefixes, answers)
  require is_visit(before, visited, own, prefixes[answers.size], problems)
  require are_given_examples(
    visited,
    after,
    own,
    prefixes[answers.size],
    prefixes[answers.size + 1..],
  )

  claim are_right(after, prefixes, answers + [problems])

  spec at = answers.size
  spec prefix = prefixes[at]
  spec later = prefixes[at + 1..]
  others_are_left_alone(before, visited, after, own, prefix, later, problems)
  prove every done in 0..at { not prefixes[done].starts_with(prefix) }

  prove every draft in after { draft.is_made_of(prefixes[..at + 1]) }
  prove every index, draft in after { draft.has_good_example(later) } by {
    if draft.example == visited[index].example {
      if index < before.size { prove before[index].has_good_example(prefixes[at..]) }
    }
  }
}

// The ancestors

// Whether the ancestors are visited prefixes, in order and with their drafts, and include all
// those that the prefix at `at` starts with.
spec fn is_path<P>(ancestors: [Ancestor], drafts: [Draft<P>], prefixes: [Prefix], at: Int) -> Bool {
  opaque
  0 <= at <= prefixes.size
    and (every ancestor in ancestors {
      prefixes[..at].has(ancestor.prefix) and are_covering(ancestor.drafts, drafts, ancestor.prefix)
    })
    and (every j in 0..ancestors.size {
      every i in 0..j { ancestors[i].prefix < ancestors[j].prefix }
    })
    and (at == prefixes.size or every done in 0..at {
      if prefixes[at].starts_with(prefixes[done]) {
        any ancestor in ancestors { ancestor.prefix == prefixes[done] }
      }
    })
}

proof fn parent_has_the_drafts<P: Equal>(
  ancestors: [Ancestor],
  drafts: [Draft<P>],
  prefixes: [Prefix],
  answers: [List<P>],
) {
  require is_path(ancestors, drafts, prefixes, answers.size),
    answers.size < prefixes.size,
    are_right(drafts, prefixes, answers)
  require ancestors.is_empty()
    or prefixes[answers.size].starts_with(ancestors[ancestors.size - 1].prefix)

  claim if ancestors.last() is some(parent) {
    are_covering(parent.drafts, drafts, prefixes[answers.size])
  } else {
    every draft in drafts { not draft.covers(prefixes[answers.size]) }
  }

  spec at = answers.size
  if ancestors.last() is some(parent) {
    prove every done in 0..at {
      if prefixes[at].starts_with(prefixes[done]) { prefixes[done] <= parent.prefix }
    }

    prove is_longest(prefixes[..at], parent.prefix, prefixes[at]) by { prefixes_sort_first() }
  }
}

proof fn path_can_grow<P: Equal>(
  ancestors: [Ancestor],
  before: [Draft<P>],
  visited: [Draft<P>],
  after: [Draft<P>],
  own: List<Size>,
  prefixes: [Prefix],
  at: Int,
  problems: [P],
) {
  require is_ascending(prefixes), is_path(ancestors, before, prefixes, at), at < prefixes.size
  require is_visit(before, visited, own, prefixes[at], problems),
    are_given_examples(visited, after, own, prefixes[at], prefixes[at + 1..])

  claim is_path(
    ancestors + [Ancestor { prefix: prefixes[at], drafts: own }],
    after,
    prefixes,
    at + 1,
  )

  others_are_left_alone(before, visited, after, own, prefixes[at], prefixes[at + 1..], problems)
  prove every ancestor in ancestors {
    ancestor.prefix < prefixes[at] and not ancestor.prefix.starts_with(prefixes[at])
  } by {
    prefixes_sort_first()
  }

  prove every ancestor in ancestors { are_covering(ancestor.drafts, after, ancestor.prefix) }
}

// From the listed prefixes to every number

pub proof fn there_is_a_longest(listed: [Prefix], number: Prefix) {
  claim if any prefix in listed { number.starts_with(prefix) } {
    any prefix in listed { is_longest(listed, prefix, number) }
  }

  if listed.size > 0 { there_is_a_longest(listed[..listed.size - 1], number) }
}

proof fn listed_stand_for_all<P: Equal>(
  drafts: [Draft<P>],
  prefixes: [Prefix],
  answers: [List<P>],
) {
  require is_ascending(prefixes),
    answers.size == prefixes.size,
    are_right(drafts, prefixes, answers)

  claim every draft in drafts {
    every number: Prefix {
      if draft.covers(number) {
        any prefix in prefixes { is_longest(prefixes, prefix, number) }
      }
    }
  }

  claim every at, prefix in prefixes {
    every draft in drafts {
      every number: Prefix {
        if draft.covers(number) and is_longest(prefixes, prefix, number) {
          answers[at].has(draft.problem)
        }
      }
    }
  }

  claim every at, prefix in prefixes {
    every number: Prefix {
      if is_longest(prefixes, prefix, number) and is_whole(prefixes, number) {
        every problem in answers[at] { is_drafted(drafts, number, problem) }
      }
    }
  }

  prove every draft in drafts { draft.is_made_of(prefixes) }
  prove every number: Prefix {
    if any prefix in prefixes { number.starts_with(prefix) } {
      any prefix in prefixes { is_longest(prefixes, prefix, number) }
    }
  } by {
    there_is_a_longest(prefixes, number)
  }

  prove every at, prefix in prefixes {
    every number: Prefix {
      if is_longest(prefixes, prefix, number) {
        (every draft in drafts { draft.covers(number) == draft.covers(prefix) })
          and (not is_whole(prefixes, number) or has_own_numbers(prefix, prefixes[at + 1..]))
      }
    }
  } by {
    prove if is_whole(prefixes, number) { is_undivided(number, prefix, prefixes[at + 1..]) } by {
      prefixes_sort_first()
    }
  }
}

spec fn have_the_same_members(one: [Prefix], other: [Prefix]) -> Bool {
  (every prefix in one { other.has(prefix) }) and every prefix in other { one.has(prefix) }
}

spec fn Draft.is_finished_as<P: Equal>(self, range: Range, problem: P) -> Bool {
  range.prefix == @prefix
    and range.except == @except
    and range.example == @example
    and problem == @problem
}

proof fn ranges_are_right<P: Equal>(
  found: [(Range, P)],
  drafts: [Draft<P>],
  given: [Prefix],
  prefixes: [Prefix],
  answers: [List<P>],
) {
  require is_ascending(prefixes),
    answers.size == prefixes.size,
    are_right(drafts, prefixes, answers)
  require have_the_same_members(prefixes, given)
  require every (range, problem) in found {
    any draft in drafts { draft.is_finished_as(range, problem) }
  }

  require every draft in drafts {
    draft.example is none or any (range, problem) in found { draft.is_finished_as(range, problem) }
  }

  claim every (range, _) in found { range.holds_its_example() and range.is_listed_in(given) }
  claim every at, prefix in prefixes { has_only(found, given, prefix, answers[at]) }
  claim every at, prefix in prefixes { has_all(found, given, prefix, answers[at]) }

  listed_stand_for_all(drafts, prefixes, answers)
  prove every prefix: Prefix {
    every number: Prefix {
      is_longest(given, prefix, number) == is_longest(prefixes, prefix, number)
    }
  }
}

proof fn whole_numbers_are_undivided(given: [Prefix], prefixes: [Prefix]) {
  require is_ascending(prefixes), have_the_same_members(prefixes, given)

  claim every at, prefix in prefixes {
    if has_whole_number(given, prefix) { has_own_numbers(prefix, prefixes[at + 1..]) }
  }
}

proof fn undivided_number_is_whole(given: [Prefix], prefixes: [Prefix], at: Size, number: Prefix) {
  require is_ascending(prefixes), have_the_same_members(prefixes, given), at < prefixes.size
  require is_undivided(number, prefixes[at], prefixes[at + 1..])

  claim is_longest(given, prefixes[at], number), is_whole(given, number)

  prefixes_sort_first()
}

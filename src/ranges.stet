// Walks the combined prefixes of several sheets, and finds the range of numbers that each problem
// covers. No sheet tells apart the numbers that have the same longest listed prefix, so one
// question for each listed prefix covers every number.
part proofs/ranges

import ./sheet { Prefix }

// The numbers that start with `prefix`, and with none of `except`. There's always at least one:
// every number that starts with `example` is in the range.
pub data Range { prefix: Prefix, except: List<Prefix>, example: Prefix }

pub spec fn Range.covers(self, number: Prefix) -> Bool { is_within(number, @prefix, @except) }

pub spec fn Range.holds_its_example(self) -> Bool {
  every number: Prefix {
    if number.starts_with(@example) { @covers(number) }
  }
}

spec fn is_within(number: Prefix, prefix: Prefix, except: [Prefix]) -> Bool {
  number.starts_with(prefix) and every left_out in except { not number.starts_with(left_out) }
}

// Whether `prefix` is the longest listed prefix of the number.
pub spec fn is_longest(listed: [Prefix], prefix: Prefix, number: Prefix) -> Bool {
  listed.has(prefix)
    and number.starts_with(prefix)
    and every other in listed { not number.starts_with(other) or other.size <= prefix.size }
}

// Whether the number is long enough that no listed prefix goes on from it.
pub spec fn is_whole(listed: [Prefix], number: Prefix) -> Bool {
  every prefix in listed { not prefix.starts_with(number) or prefix == number }
}

// Whether it's the longest listed prefix of some whole number.
pub spec fn has_whole_number(listed: [Prefix], prefix: Prefix) -> Bool {
  any number: Prefix {
    is_longest(listed, prefix, number) and is_whole(listed, number)
  }
}

pub spec fn Range.is_listed_in(self, listed: [Prefix]) -> Bool {
  every number: Prefix {
    if @covers(number) {
      any prefix in listed { is_longest(listed, prefix, number) }
    }
  }
}

// Whether the ranges give the prefix's own numbers no problems but these.
spec fn has_only<P: Equal>(
  found: [(Range, P)],
  listed: [Prefix],
  prefix: Prefix,
  problems: [P],
) -> Bool {
  opaque
  every (range, problem) in found {
    every number: Prefix {
      if range.covers(number) and is_longest(listed, prefix, number) { problems.has(problem) }
    }
  }
}

// Whether the ranges give each of the prefix's own numbers all of these problems.
spec fn has_all<P: Equal>(
  found: [(Range, P)],
  listed: [Prefix],
  prefix: Prefix,
  problems: [P],
) -> Bool {
  opaque
  every number: Prefix {
    if is_longest(listed, prefix, number) and is_whole(listed, number) {
      every problem in problems {
        any (range, its) in found { its == problem and range.covers(number) }
      }
    }
  }
}

// A range that's still being walked. It has no example while longer prefixes take all its numbers.
data Draft<P> { problem: P, prefix: Prefix, except: List<Prefix> = [], example: Prefix? = none }

// A prefix above the one that's being visited, with the positions of its problems' drafts.
data Ancestor { prefix: Prefix, drafts: List<Size> }

// `problems_at` gives the problems of the numbers whose longest listed prefix is its argument. A
// prefix that shares a problem with the one above it joins that one's range.
pub fn walk<P: Copy + Equal + Owned>(
  take prefixes: List<Prefix>,
  problems_at: fn(Prefix) -> List<P>,
) -> List<(Range, P)> {
  claim every prefix in old prefixes { ask(problems_at, prefix) returns _ }

  // An example's numbers are in its range, and the range's numbers all have its problem.
  claim every (range, _) in result { range.holds_its_example() }
  claim every (range, _) in result { range.is_listed_in(old prefixes) }
  claim every prefix in old prefixes {
    has_only(result, old prefixes, prefix, ask(problems_at, prefix))
  }

  // No number's problem is left out.
  claim every prefix in old prefixes {
    has_all(result, old prefixes, prefix, ask(problems_at, prefix))
  }

  prefixes.sort()
  prefixes.dedup()
  prove is_ascending(prefixes)

  var drafts = List<Draft<P>>(), ancestors = List<Ancestor>()
  spec var answers = List<List<P>>()
  for at, prefix in prefixes {
    invariant answers.size == at and every done in 0..at {
      ask(problems_at, prefixes[done]) returns _
        and ask(problems_at, prefixes[done]) == answers[done]
    }

    // Each visited prefix is covered by drafts of just its problems, and those that the next one
    // can inherit are on the stack.
    invariant are_right(drafts, prefixes, answers)
    invariant is_path(ancestors, drafts, prefixes, at)

    while ancestors.last() is some(last) and not prefix.starts_with(last.prefix) {
      _ = ancestors.pop()
    }

    proof parent_has_the_drafts(ancestors, drafts, prefixes, answers)
    spec before = drafts
    inherited: [Size] = if ancestors.last() is some(parent) { parent.drafts } else { [] }
    problems = ask(problems_at, prefix)
    spec given = problems
    own = visit(edit drafts, inherited, prefix, problems)
    spec visited = drafts
    give_example(edit drafts, own, prefix, later: prefixes[at + 1..])

    proof drafts_stay_right(before, visited, drafts, own, prefixes, answers, given)
    proof path_can_grow(ancestors, before, visited, drafts, own, prefixes, at, given)
    ancestors.push(Ancestor { prefix, drafts: own })
    spec answers = answers + [given]
  }

  found = finish(drafts)
  proof ranges_are_right(found, drafts, old prefixes, prefixes, answers)
  found
}

// `walk` asks through this, so that its claims can say that each call has returned.
pub fn ask<P>(problems_at: fn(Prefix) -> List<P>, prefix: Prefix) -> List<P> { problems_at(prefix) }

// The prefixes that longer ones leave some numbers to, in order and without repeats.
pub fn with_own_numbers(take prefixes: List<Prefix>) -> List<Prefix> {
  claim is_ascending(result)
  claim every prefix: Prefix { result.has(prefix) == has_whole_number(old prefixes, prefix) }

  prefixes.sort()
  prefixes.dedup()
  prove is_ascending(prefixes)

  var found = List<Prefix>()
  for at, prefix in prefixes {
    invariant every done in 0..at {
      found.has(prefixes[done]) or not has_own_numbers(prefixes[done], prefixes[done + 1..])
    }

    invariant every each in found { has_whole_number(old prefixes, each) }

    example = undivided_prefix(prefix, later: prefixes[at + 1..]) else continue
    proof undivided_number_is_whole(old prefixes, prefixes, at, example)
    found.push(prefix)
  }

  proof whole_numbers_are_undivided(old prefixes, prefixes)
  found
}

// A draft with no example has no numbers.
fn finish<P: Copy + Equal>(drafts: [Draft<P>]) -> List<(Range, P)> {
  claim every (range, problem) in result {
    any draft in drafts { draft.is_finished_as(range, problem) }
  }

  claim every draft in drafts {
    draft.example is none or any (range, problem) in result { draft.is_finished_as(range, problem) }
  }

  drafts.filter_map(draft => {
    (
      Range { prefix: draft.prefix, except: draft.except, example: try draft.example },
      draft.problem,
    )
  })
}

// Returns the drafts that this prefix is part of, and leaves it out of its parent's others.
fn visit<P: Equal>(
  edit drafts: List<Draft<P>>,
  inherited: [Size],
  prefix: Prefix,
  take problems: List<P>,
) -> List<Size> {
  proved require are_covering(inherited, drafts, prefix)

  claim is_visit(old drafts, drafts, result, prefix, old problems)

  var own = List<Size>()
  for at, problem in take problems {
    invariant every index in (old drafts).size..drafts.size {
      drafts[index].is_new(prefix) and own.has(index)
    }

    invariant every index in own {
      index < drafts.size and (index >= (old drafts).size or inherited.has(index))
    }

    invariant have_problems(own, drafts, (old problems)[..at])

    if inherited.first_where(index => drafts[index].problem == problem) is some(index) {
      own.push(index)
    } else {
      own.push(drafts.size)
      drafts.push(Draft { problem, prefix })
    }
  }

  spec joined = drafts
  for at, index in inherited {
    invariant drafts.size == joined.size and every each in 0..drafts.size {
      if inherited[..at].has(each) and not own.has(each) {
        drafts[each].leaves_out(joined[each], prefix)
      } else {
        drafts[each] == joined[each]
      }
    }

    if not own.has(index) { drafts[index].except.push(prefix) }
  }

  own
}

// Gives an example from the prefix's own numbers, if it has any, to each of its drafts that has
// none.
fn give_example<P: Equal>(
  edit drafts: List<Draft<P>>,
  own: [Size],
  prefix: Prefix,
  later: [Prefix],
) {
  proved require is_ascending(later), every listed in later { prefix < listed }
  proved require every index in own { index < drafts.size }

  claim are_given_examples(old drafts, drafts, own, prefix, later)

  if own.all(index => drafts[index].example is not none) { return }
  example = undivided_prefix(prefix, later)
  for index in own {
    if drafts[index].example is none { drafts[index].example = example }
  }
}

// Returns the shortest extension of `prefix` that shares no number with a longer listed prefix, or
// none if those take all of its numbers. `later` is the listed prefixes that sort after it.
fn undivided_prefix(prefix: Prefix, later: [Prefix]) -> Prefix? {
  proved require is_ascending(later), every listed in later { prefix < listed }

  claim if result is some(example) { is_undivided(example, prefix, later) }
  claim if result is none { not has_own_numbers(prefix, later) }

  var candidates = Deque<Prefix>()
  candidates.push_back(prefix)
  while candidates.pop_front() is some(candidate) {
    invariant every waiting in candidates.items() { is_candidate(waiting, prefix, later) }
    invariant every number: Prefix {
      if is_undivided(number, prefix, later) {
        any waiting in candidates.items() { number.starts_with(waiting) }
      }
    }

    at = later.partition_point(listed => listed < candidate)
    proof extensions_come_next(later, candidate, at)
    next = later.get(at) else return candidate
    if not next.starts_with(candidate) { return candidate }
    if next == candidate { continue }

    spec waiting = candidates.items()
    for position, digit in next_digits {
      invariant candidates.items().size == waiting.size + position

      // No digit is skipped, so no number slips between the candidates.
      invariant every i in 0..position {
        is_one_longer(candidates.items()[waiting.size + i], candidate, next_digits[i])
      }

      var longer: Text = candidate
      longer.push(digit)
      candidates.push_back(longer)
    }

    proof every_digit_is_tried(waiting, candidates.items(), candidate, prefix, later)
  }

  none
}

// 0 comes last, since real numbers seldom go on with it.
const next_digits: [u8; 10] = ['1', '2', '3', '4', '5', '6', '7', '8', '9', '0']

// Walks the combined prefixes of several sheets, and finds the range of numbers that each problem
// covers. No sheet tells apart the numbers that have the same longest listed prefix, so one
// question for each listed prefix covers every number.
import ./sheet { Prefix }

// The numbers that start with `prefix`, and with none of `except`. There's always at least one:
// every number that starts with `example` is in the range.
pub data Range { prefix: Prefix, except: List<Prefix>, example: Prefix }

// A range that's still being walked. It has no example while longer prefixes take all its numbers.
data Draft<P> { problem: P, prefix: Prefix, except: List<Prefix> = [], example: Prefix? = none }

// A prefix above the one that's being visited, with the positions of its problems' drafts.
data Ancestor { prefix: Prefix, drafts: List<Size> }

// `problems_at` gives the problems of the numbers whose longest listed prefix is its argument. A
// prefix that shares a problem with the one above it joins that one's range.
pub fn walk<P: Copy + Equal + Owned>(
  take prefixes: List<Prefix>,
  problems_at: fn(Prefix) -> List<P>,
) -> List<(Range, P)> {
  prefixes.sort()
  prefixes.dedup()

  var drafts = List<Draft<P>>(), ancestors = List<Ancestor>()
  for at, prefix in prefixes {
    while ancestors.last() is some(last) and not prefix.starts_with(last.prefix) {
      _ = ancestors.pop()
    }

    inherited: [Size] = if ancestors.last() is some(parent) { parent.drafts } else { [] }
    own = visit(edit drafts, inherited, prefix, problems_at(prefix))
    if own.any(index => drafts[index].example is none) {
      example = undivided_prefix(prefix, prefixes[at + 1..])
      for index in own {
        if drafts[index].example is none { drafts[index].example = example }
      }
    }

    ancestors.push(Ancestor { prefix, drafts: own })
  }

  drafts.filter_map(draft => {
    (
      Range { prefix: draft.prefix, except: draft.except, example: try draft.example },
      draft.problem,
    )
  })
}

// Returns the drafts that this prefix is part of, and leaves it out of its parent's others.
fn visit<P: Equal>(
  edit drafts: List<Draft<P>>,
  inherited: [Size],
  prefix: Prefix,
  take problems: List<P>,
) -> List<Size> {
  var own = List<Size>()
  for problem in take problems {
    if inherited.first_where(index => drafts[index].problem == problem) is some(index) {
      own.push(index)
    } else {
      own.push(drafts.size)
      drafts.push(Draft { problem, prefix })
    }
  }

  for index in inherited {
    if not own.has(index) { drafts[index].except.push(prefix) }
  }

  own
}

// Returns the shortest extension of `prefix` that shares no number with a longer listed prefix, or
// none if those take all of its numbers. `later` is the listed prefixes that sort after it.
fn undivided_prefix(prefix: Prefix, later: [Prefix]) -> Prefix? {
  var candidates = Deque<Prefix>()
  candidates.push_back(prefix)
  while candidates.pop_front() is some(candidate) {
    next = later.get(later.partition_point(listed => listed < candidate)) else return candidate
    if not next.starts_with(candidate) { return candidate }
    if next == candidate { continue }

    // 0 comes last, since real numbers seldom go on with it.
    for digit in "1234567890".chars { candidates.push_back("{candidate}{digit}") }
  }

  none
}

// Lists of weighted unknowns. Each is in ascending order of its unknowns, with no weight of zero.
part proofs/terms

import sorted
import ./meaning { Scenario, is_at_most, one, units }
import ./rounding { Tally }

// A weight times an unknown, which is a number from -1 to 1. Terms with the same `unknown` stand
// for the same number.
pub data Term { unknown: Int, weight: F64 }

// The farthest that the terms can add up to from zero, rounded up.
pub fn radius(terms: [Term]) -> F64 {
  claim if rounding.is_sound() { is_at_most(total_weight(terms), 1, result) }
  claim if result.is_finite() { are_finite(terms) }

  var total = Tally()
  for at, term in terms {
    invariant total.added.count == at and total.added.total == total_weight(terms[..at])
    invariant if total.is_finite() { are_finite(terms[..at]) }

    total.add(term.weight)
  }

  total.bound()
}

// Visits each unknown of either list in order, with its two weights. A missing weight is zero. The
// first two arguments are how many terms of each list came before, for a caller's invariants.
pub inline fn each_pair(xs: [Term], ys: [Term], visit: fn(Int, Int, Int, F64, F64)) {
  var i = 0, j = 0
  while i < xs.size or j < ys.size {
    decreases xs.size - i + ys.size - j

    if j == ys.size or (i < xs.size and xs[i].unknown < ys[j].unknown) {
      visit(i, j, xs[i].unknown, xs[i].weight, 0.0)
      i += 1
    } else if i == xs.size or ys[j].unknown < xs[i].unknown {
      visit(i, j, ys[j].unknown, 0.0, ys[j].weight)
      j += 1
    } else {
      visit(i, j, xs[i].unknown, xs[i].weight, ys[j].weight)
      i += 1
      j += 1
    }
  }
}

// Returns a * xs + b * ys, and adds what was rounded off to `error`.
pub fn combine(a: F64, xs: [Term], b: F64, ys: [Term], edit error: Tally) -> List<Term> {
  claim are_drawn_from(result, xs, ys)
  claim error.added.count <= old error.added.count + 3 * (xs.size + ys.size)
  claim if rounding.is_sound() and error.is_finite() {
    (old error).is_finite() and are_combined(result, a, xs, b, ys, error.since(old error))
  }

  var terms = List<Term>()
  terms.reserve(xs.size + ys.size + 1)  // The last is for a fresh unknown.
  each_pair(xs, ys, (_i, _j, unknown, x, y) => {
    invariant error.added.count <= old error.added.count + 3 * (_i + _j)
    invariant if rounding.is_sound() and error.is_finite() {
      (old error).is_finite()
        and are_combined(terms, a, xs[.._i], b, ys[.._j], error.since(old error))
    }

    invariant if are_ascending(xs) and are_ascending(ys) {
      every done in terms {
        every later in xs[_i..] + ys[_j..] { done.unknown < later.unknown }
      }
    }

    spec slack = error.since(old error)
    weight = combined_weight(a, x, b, y, edit error)
    proof if rounding.is_sound() and error.is_finite() {
      (term, new_slack) = (Term { unknown, weight }, error.since(old error))
      combine_step(terms, a, xs, _i, x, b, ys, _j, y, term, slack, new_slack)
    }

    if weight != 0.0 { terms.push(Term { unknown, weight }) }
  })

  terms
}

inline fn combined_weight(a: F64, x: F64, b: F64, y: F64, edit error: Tally) -> F64 {
  claim error.added.count <= old error.added.count + 3
  claim if rounding.is_sound() and error.is_finite() {
    miss = units(a) * units(x) + units(b) * units(y) - one() * units(result)
    (old error).is_finite() and miss.abs() <= one() * error.since(old error)
  }

  if y == 0.0 { return error.product_of(a, x) }
  if x == 0.0 { return error.product_of(b, y) }
  error.sum_of(error.product_of(a, x), error.product_of(b, y))
}

// Keeps the `count` largest terms, and adds the weights of the rest to `error`. Of those that tie,
// it keeps the oldest, since inputs are older than the errors that come from them.
pub fn keep_largest(terms: [Term], count: Size, edit error: Tally) -> List<Term> {
  require count < terms.size

  claim result.size == count
  claim every kept in result { is_among(kept, terms) }

  claim are_largest(result, terms)
  claim are_drawn_from(result, terms, [])

  // Every weight is either kept or added to the error.
  claim total_weight(result) + error.since(old error) == total_weight(terms)
  claim are_near(result, terms, error.since(old error))
  claim error.added.count <= old error.added.count + terms.size
  claim if are_finite(terms) { error.stays_finite(old error) }

  // Only the cutoff is needed, which takes linear time, where a sort would take n log n.
  var sizes = terms.map(term => term.weight.abs())
  sorted.select_nth(edit sizes, count, (a, b) => a > b)
  cutoff = sizes[count]

  var room_for_ties = Size(count - terms.count(term => term.weight.abs() > cutoff))
  var kept = List<Term>()
  kept.reserve(count + 1)  // The last is for a fresh unknown.
  for at, term in terms {
    invariant kept.size + room_for_ties + terms[at..].count(t => t.weight.abs() > cutoff) == count
    invariant if are_ascending(terms) { are_ascending(kept + terms[at..]) }
    invariant total_weight(kept) + error.since(old error) == total_weight(terms[..at])
    invariant every other in kept { other.weight.abs() >= cutoff }
    invariant every done in terms[..at] {
      if done.weight.abs() > cutoff { is_among(done, kept) }
    }

    proof fold_step(kept, terms, at, error.since(old error))
    if term.weight.abs() > cutoff {
      kept.push(term)
    } else if term.weight.abs() == cutoff and room_for_ties > 0 {
      kept.push(term)
      room_for_ties -= 1
    } else {
      error.add(term.weight)
    }
  }

  if room_for_ties > 0 {
    panic("the cutoff is above the smallest term that should be kept")
  }

  kept
}

// Whether no term of `all` was left out of `kept` in favor of a smaller one.
pub spec fn are_largest(kept: [Term], all: [Term]) -> Bool {
  every term in all {
    is_among(term, kept) or every other in kept { not (other.weight.abs() < term.weight.abs()) }
  }
}

pub spec fn is_among(term: Term, terms: [Term]) -> Bool {
  any other in terms { identical(other, term) }
}

// Whether `terms` only has unknowns of xs or ys, and is in order if they are.
pub spec fn are_drawn_from(terms: [Term], xs: [Term], ys: [Term]) -> Bool {
  (are_ascending(terms) or not are_ascending(xs) or not are_ascending(ys)) and every term in terms {
    has_unknown(xs, term.unknown) or has_unknown(ys, term.unknown)
  }
}

pub spec fn are_ascending(terms: [Term]) -> Bool {
  every j in 0..terms.size {
    every i in 0..j { terms[i].unknown < terms[j].unknown }
  }
}

pub spec fn has_unknown(terms: [Term], unknown: Int) -> Bool {
  any term in terms { term.unknown == unknown }
}

// The sum of the weights' sizes, in units.
pub spec fn total_weight(terms: [Term]) -> Int { terms.sum(term => units(term.weight).abs()) }

// What the terms add up to, in units over the scenario's denominator.
pub spec fn value(terms: [Term], scenario: Scenario) -> Int {
  terms.sum(term => units(term.weight) * scenario.unknown(term.unknown))
}

// Whether `terms` is always within `slack` units of a * xs + b * ys.
pub spec fn are_combined(
  terms: [Term],
  a: F64,
  xs: [Term],
  b: F64,
  ys: [Term],
  slack: Int,
) -> Bool {
  opaque

  every scenario: Scenario { is_combined_in(scenario, terms, a, xs, b, ys, slack) }
}

pub spec fn is_combined_in(
  scenario: Scenario,
  terms: [Term],
  a: F64,
  xs: [Term],
  b: F64,
  ys: [Term],
  slack: Int,
) -> Bool {
  truth = units(a) * value(xs, scenario) + units(b) * value(ys, scenario)
  (truth - one() * value(terms, scenario)).abs() <= one() * slack * scenario.denominator
}

// Whether `kept` is always within `slack` units of `all`.
pub spec fn are_near(kept: [Term], all: [Term], slack: Int) -> Bool {
  every scenario: Scenario {
    (value(all, scenario) - value(kept, scenario)).abs() <= slack * scenario.denominator
  }
}

pub spec fn are_negated(negated: [Term], terms: [Term]) -> Bool {
  negated.size == terms.size and every at, term in terms {
    negated[at].unknown == term.unknown and identical(negated[at].weight, -term.weight)
  }
}

pub spec fn are_finite(terms: [Term]) -> Bool { terms.all(term => term.weight.is_finite()) }

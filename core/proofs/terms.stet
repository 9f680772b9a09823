// How sums of terms change, one term at a time.
part of terms

// How many terms are done once `each_pair` has visited this unknown, if `done` were before.
pub spec fn past(terms: [Term], done: Int, unknown: Int) -> Int {
  done + Int(terms.get(done)?.unknown == unknown)
}

// Whether `each_pair` would give this weight for the unknown.
pub spec fn is_visited(terms: [Term], done: Int, unknown: Int, weight: F64) -> Bool {
  0 <= done <= terms.size
    and units(weight)
      == if past(terms, done, unknown) > done { units(terms[done].weight) } else { 0 }
}

pub proof fn visit_adds(terms: [Term], done: Int, unknown: Int, weight: F64, scenario: Scenario) {
  require is_visited(terms, done, unknown, weight)

  after = terms[..past(terms, done, unknown)]
  claim value(after, scenario)
    == value(terms[..done], scenario) + units(weight) * scenario.unknown(unknown)
  claim total_weight(after) == total_weight(terms[..done]) + units(weight).abs()
}

pub proof fn value_is_bounded(terms: [Term], scenario: Scenario) {
  claim value(terms, scenario).abs() <= total_weight(terms) * scenario.denominator

  if terms.last() is some(last) {
    value_is_bounded(terms[..terms.size - 1], scenario)
    meaning.product_bound(
      units(last.weight),
      scenario.unknown(last.unknown),
      units(last.weight).abs(),
      scenario.denominator,
    )
  }
}

pub proof fn combined_in(
  scenario: Scenario,
  terms: [Term],
  a: F64,
  xs: [Term],
  b: F64,
  ys: [Term],
  slack: Int,
) {
  require are_combined(terms, a, xs, b, ys, slack)

  claim is_combined_in(scenario, terms, a, xs, b, ys, slack)
}

pub proof fn more_slack(
  terms: [Term],
  a: F64,
  xs: [Term],
  b: F64,
  ys: [Term],
  slack: Int,
  more: Int,
) {
  require are_combined(terms, a, xs, b, ys, slack), slack <= more

  claim are_combined(terms, a, xs, b, ys, more)

  prove every scenario: Scenario { is_combined_in(scenario, terms, a, xs, b, ys, more) }
}

proof fn combine_step(
  terms: [Term],
  a: F64,
  xs: [Term],
  i: Int,
  x: F64,
  b: F64,
  ys: [Term],
  j: Int,
  y: F64,
  term: Term,
  slack: Int,
  new_slack: Int,
) {
  miss = units(a) * units(x) + units(b) * units(y) - one() * units(term.weight)

  require is_visited(xs, i, term.unknown, x), is_visited(ys, j, term.unknown, y)
  require are_combined(terms, a, xs[..i], b, ys[..j], slack)
  require miss.abs() <= one() * (new_slack - slack)

  (new_xs, new_ys) = (xs[..past(xs, i, term.unknown)], ys[..past(ys, j, term.unknown)])
  new_terms = if term.weight != 0.0 { terms + [term] } else { terms }
  claim are_combined(new_terms, a, new_xs, b, new_ys, new_slack)

  prove every scenario: Scenario {
    is_combined_in(scenario, new_terms, a, new_xs, b, new_ys, new_slack)
  } by {
    combined_in(scenario, terms, a, xs[..i], b, ys[..j], slack)
    visit_adds(xs, i, term.unknown, x, scenario)
    visit_adds(ys, j, term.unknown, y, scenario)
    unknown = scenario.unknown(term.unknown)
    prove value(new_terms, scenario) == value(terms, scenario) + units(term.weight) * unknown
    meaning.product_bound(miss, unknown, one() * (new_slack - slack), scenario.denominator)
  }
}

proof fn fold_step(kept: [Term], terms: [Term], at: Int, slack: Int) {
  require 0 <= at < terms.size, are_near(kept, terms[..at], slack)

  term = terms[at]
  claim are_near(kept + [term], terms[..at + 1], slack)
  claim are_near(kept, terms[..at + 1], slack + units(term.weight).abs())

  prove every scenario: Scenario {
    value(terms[..at + 1], scenario) == value(terms[..at], scenario) + value([term], scenario)
      and value(kept + [term], scenario) == value(kept, scenario) + value([term], scenario)
      and value([term], scenario).abs() <= units(term.weight).abs() * scenario.denominator
  } by {
    value_is_bounded([term], scenario)
  }
}

pub proof fn equal_terms_agree(xs: [Term], ys: [Term], scenario: Scenario) {
  require xs == ys

  claim value(xs, scenario) == value(ys, scenario)

  if xs.size > 0 {
    last = xs.size - 1
    equal_terms_agree(xs[..last], ys[..last], scenario)
  }
}

// Terms add up to the same fraction, if each of their unknowns is the same fraction.
pub proof fn refined_value(terms: [Term], scenario: Scenario, finer: Scenario, k: Int) {
  require every term in terms {
    finer.unknown(term.unknown) == k * scenario.unknown(term.unknown)
  }

  claim value(terms, finer) == k * value(terms, scenario)

  if terms.size > 0 { refined_value(terms[..terms.size - 1], scenario, finer, k) }
}

pub proof fn negated_value(terms: [Term], negated: [Term], scenario: Scenario) {
  require are_finite(terms), are_negated(negated, terms)

  claim value(negated, scenario) == -value(terms, scenario)

  if terms.size > 0 {
    last = terms.size - 1
    meaning.units_of_negation(terms[last].weight)
    negated_value(terms[..last], negated[..last], scenario)
  }
}

// Folds several values at once, so that each unknown is kept in all of them or folded in all.
import ./estimate { Estimate }
import ./ranking
import ./rounding { add_up }
import ./terms

pub fn unknowns_among(values: [Estimate]) -> Set<Int> {
  var unknowns = Set<Int>()
  for value in values {
    for term in value.terms { unknowns.add(term.unknown) }
  }

  unknowns
}

// Keeps the `count` largest unknowns, and folds the rest into each value's error.
pub fn folded(values: [Estimate], count: Size) -> List<Estimate> {
  if values.all(value => terms.radius(value.terms).is_finite()) {
    kept = ranking.largest_unknowns(values, count)
    if all_folded(values, kept) is some(outcome) { return outcome }
  }

  // They all start again, or an unknown would be kept in one value and folded in another.
  values.map(value => estimate.of_range(value.range))
}

fn all_folded(values: [Estimate], kept: Set<Int>) -> List<Estimate>? {
  var outcome = List<Estimate>()
  for value in values { outcome.push(try one_folded(value, kept)) }
  outcome
}

// Returns none if the weights would add up to more than the largest float.
fn one_folded(x: Estimate, kept: Set<Int>) -> Estimate? {
  linear = x.terms.filter(term => kept.has(term.unknown))
  rest = x.terms.filter(term => not kept.has(term.unknown))
  error = add_up(x.error, terms.radius(rest))
  if not add_up(terms.radius(linear), error).is_finite() { return none }
  Estimate { center: x.center, terms: linear, error, range: x.range }
}

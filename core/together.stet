// Folds several values at once, so that each unknown is kept in all of them or folded in all.
//
// What's folded is written as blends, whose fresh unknowns the values share. All that those miss,
// rounding included, goes to each value's own error. So the result is right for any blends at all.
import ./blending { Blend }
import ./estimate { Estimate }
import ./ranking
import ./rounding { Tally, add_up }
import ./terms { Term }

pub fn unknowns_among(values: [Estimate]) -> Set<Int> {
  var unknowns = Set<Int>()
  for value in values {
    for term in value.terms { unknowns.add(term.unknown) }
  }

  unknowns
}

// Keeps the `count` largest unknowns. The values may share as many fresh ones as there are values,
// which are numbered from `fresh`.
pub fn folded(values: [Estimate], count: Size, fresh: Int) -> List<Estimate> {
  totals = values.map(value => terms.radius(value.terms))
  if totals.all(total => total.is_finite()) {
    kept = ranking.largest_unknowns(values, count)
    blends = blending.blends_for(values.map(value => folded_terms(value, kept)), totals)
    if all_folded(values, kept, blends, fresh) is some(outcome) { return outcome }

    // Sharing can add to a value's total weight, so it may fit without.
    if all_folded(values, kept, [], fresh) is some(outcome) { return outcome }
  }

  // They all start again, or an unknown would be kept in one value and folded in another.
  values.map(value => estimate.of_range(value.range))
}

fn all_folded(values: [Estimate], kept: Set<Int>, blends: [Blend], fresh: Int) -> List<Estimate>? {
  var outcome = List<Estimate>()
  for at, value in values { outcome.push(try one_folded(value, at, kept, blends, fresh)) }
  outcome
}

// Folds the value that's at this place in the list. Returns none if its weights would add up to
// more than the largest float.
fn one_folded(x: Estimate, at: Size, kept: Set<Int>, blends: [Blend], fresh: Int) -> Estimate? {
  var shared = List<Term>(), rest = folded_terms(x, kept), error = x.error
  for index, blend in blends {
    weight = blend.weights[at]
    if weight == 0.0 { continue }
    var rounded_off = Tally()
    rest = terms.combine(1.0, rest, -weight, blend.recipe, edit rounded_off)
    error = add_up(error, rounded_off.bound())
    shared.push(Term { unknown: fresh + index, weight })
  }

  linear = kept_terms(x, kept) + shared
  error = add_up(terms.radius(rest), error)
  if not add_up(terms.radius(linear), error).is_finite() { return none }
  Estimate { center: x.center, terms: linear, error, range: x.range }
}

fn kept_terms(x: Estimate, kept: Set<Int>) -> List<Term> {
  x.terms.filter(term => kept.has(term.unknown))
}

fn folded_terms(x: Estimate, kept: Set<Int>) -> List<Term> {
  x.terms.filter(term => not kept.has(term.unknown))
}

// Folds several values at once, so that each unknown is kept in all of them or folded in all.
//
// What's folded is written as blends, whose fresh unknowns the values share. All that those miss,
// rounding included, goes to each value's own error. So the result is right for any blends at all.
part proofs/together

import ./blending { Blend, blended }
import ./estimate { Estimate }
import ./meaning { Case, Scenario, one, units }
import ./ranking
import ./rounding { Tally, add_up }
import ./terms { Term }

// A value with less room than this share of its weights is treated as having this much. Otherwise
// its rounding errors would count for more than the other values' weights.
const least_room = 0.001

// What a fold does to all the values alike. The blends' unknowns are numbered from `fresh`.
pub data Plan { kept: Set<Int>, blends: List<Blend>, fresh: Int }

// Keeps the `count` largest unknowns. The values may share as many fresh ones as there are values,
// which are numbered from `fresh`.
pub fn folded(values: [Estimate], count: Size, fresh: Int) -> List<Estimate> {
  claim result.size == values.size
  claim every at, outcome in result { fits_or_shares_nothing(outcome, values[at]) }
  claim any plan: Plan {
    plan.is_valid_for(values, count, fresh) and plan.gives_all(result, values)
  }

  if values.all(value => terms.radius(value.terms).is_finite()) {
    kept = ranking.largest_unknowns(values, count)
    rows = values.map(value => folded_terms(value.terms, kept))
    sharing = Plan { kept, blends: blending.blends_for(rows, values.map(scale_of)), fresh }
    if sharing.all_folded(values) is some(outcomes) { return outcomes }
  }

  // They all start again, or an unknown would be kept in one value and folded in another.
  restarts = values.map(value => estimate.of_range(value.range))
  spec nothing = Plan { kept: Set(), blends: [], fresh }
  prove every at, value in values { nothing.gives(restarts[at], value) } by {
    restart_is_given(nothing, restarts[at], value)
  }

  restarts
}

// Sharing adds to each value's weights in proportion to its scale. That's their total, but it
// shrinks as they near the range's width. So the weight goes to the values that have room for it,
// and a value seldom has to stop sharing.
fn scale_of(value: Estimate) -> F64 {
  (total, width) = (terms.radius(value.terms), value.range.width())
  if 2.0 * total <= width { return total }

  // The room falls from 1 to 0 as the total goes from half the width to all of it. If the scale
  // only fell as fast as that, each fold could take the same part of what's left, and soon use it
  // up. With the square, a spring that follows a drift stops sharing about a tenth as often.
  room = max((width - total) / total, least_room)
  shrunk = total * room * room

  // Weights are divided by their scale, so shrinking mustn't underflow and leave it with few digits
  // or none. A total that's already that small stays as it is.
  max(shrunk, min(total, F64.smallest_normal()))
}

fn Plan.all_folded(self, values: [Estimate]) -> List<Estimate>? {
  claim if result is some(outcomes) { @gives_all(outcomes, values) }
  claim if result is some(outcomes) {
    every at, outcome in outcomes { fits_or_shares_nothing(outcome, values[at]) }
  }

  var outcomes = List<Estimate>()
  for at, value in values {
    // What sharing adds to a value's weights would compound from fold to fold, if it had no limit.
    if @folded_sharing(value, at) is some(outcome) and outcome.fits_its_range() {
      outcomes.push(outcome)
    } else {
      outcomes.push(try @folded_alone(value))
    }
  }

  outcomes
}

// Folds the value that's at this place in the list into the blends, and its own error takes what
// they miss. Returns none if its weights would add up to more than the largest float.
fn Plan.folded_sharing(self, x: Estimate, at: Size) -> Estimate? {
  claim if result is some(outcome) { @gives(outcome, x) }

  var shared = List<Term>(), rest = folded_terms(x.terms, @kept), error = x.error
  for index, blend in @blends {
    invariant shared.size <= index and terms.are_ascending(shared)
    invariant every done in shared { @fresh <= done.unknown < @fresh + index }
    invariant if rounding.is_sound() and @fresh >= 0 and error.is_finite() {
      @accounts_for(x, shared, rest, error)
    }

    weight = blend.weight_at(at)
    if weight == 0.0 { continue }
    if not weight.is_finite() { return none }
    term = Term { unknown: @fresh + index, weight }
    spec (rest_before, error_before) = (rest, error)
    error = subtract(edit rest, weight, blend.recipe, error)
    proof if rounding.is_sound() and @fresh >= 0 and error.is_finite() {
      share_step(self, x, shared, index, weight, rest_before, error_before, rest, error)
    }

    shared.push(term)
  }

  @assembled(x, shared, rest, error)
}

// The same, but the value shares nothing, and its own error takes all that's folded.
fn Plan.folded_alone(self, x: Estimate) -> Estimate? {
  claim if result is some(outcome) { @gives(outcome, x) and has_no_new_terms(outcome, x) }

  @assembled(x, [], folded_terms(x.terms, @kept), x.error)
}

// Puts x's kept terms and the shared ones together, with an error that covers `rest` and `error`.
fn Plan.assembled(self, x: Estimate, shared: [Term], rest: [Term], error: F64) -> Estimate? {
  proved require shared.size <= @blends.size, terms.are_ascending(shared)
  proved require every term in shared { @fresh <= term.unknown < @fresh + @blends.size }
  proved require if rounding.is_sound() and @fresh >= 0 and error.is_finite() {
    @accounts_for(x, shared, rest, error)
  }

  claim if result is some(outcome) { @gives(outcome, x) }
  claim if result is some(outcome) and shared.is_empty() { has_no_new_terms(outcome, x) }

  proof kept_and_shared(self, x.terms, shared)
  linear = kept_terms(x.terms, @kept) + shared
  own = add_up(terms.radius(rest), error)
  if not own.is_finite() or not add_up(terms.radius(linear), own).is_finite() { return none }
  outcome = Estimate { center: x.center, terms: linear, error: own, range: x.range }
  proof if rounding.is_sound() and @is_after(x.terms) {
    rounding.finite_sum_is_enough(terms.radius(rest), error)
    rest_is_covered(self, x, shared, rest, error, outcome)
  }

  outcome
}

// Takes `weight` times the recipe out of `rest`, and returns `error` plus what that rounded off.
fn subtract(edit rest: List<Term>, weight: F64, recipe: [Term], error: F64) -> F64 {
  claim if rounding.is_sound() and result.is_finite() {
    error.is_finite()
      and terms.are_combined(rest, 1.0, old rest, -weight, recipe, units(result) - units(error))
  }

  var rounded_off = Tally()
  spec before = rest
  rest = terms.combine(1.0, rest, -weight, recipe, edit rounded_off)
  total = add_up(error, rounded_off.bound())
  proof if rounding.is_sound() and total.is_finite() {
    rounding.finite_sum_is_enough(error, rounded_off.bound())
    terms.more_slack(
      rest,
      1.0,
      before,
      -weight,
      recipe,
      rounded_off.added.total,
      units(total) - units(error),
    )
  }

  total
}

fn kept_terms(linear: [Term], kept: Set<Int>) -> List<Term> {
  linear.filter(term => kept.has(term.unknown))
}

fn folded_terms(linear: [Term], kept: Set<Int>) -> List<Term> {
  linear.filter(term => not kept.has(term.unknown))
}

pub spec fn fits_or_shares_nothing(outcome: Estimate, x: Estimate) -> Bool {
  not rounding.is_sound()
    or outcome.range.has_room_for(outcome.total_weight())
    or has_no_new_terms(outcome, x)
}

spec fn has_no_new_terms(outcome: Estimate, x: Estimate) -> Bool {
  every term in outcome.terms { terms.is_among(term, x.terms) }
}

// Whether the plan keeps at most `count` unknowns, which are the largest, and has at most one blend
// for each value.
pub spec fn Plan.is_valid_for(self, values: [Estimate], count: Int, fresh: Int) -> Bool {
  @kept.size <= count
    and ranking.are_largest(@kept, values)
    and @blends.size <= values.size
    and @fresh == fresh
}

pub spec fn Plan.gives_all(self, outcomes: [Estimate], values: [Estimate]) -> Bool {
  outcomes.size == values.size and every at in 0..values.size { @gives(outcomes[at], values[at]) }
}

// Whether the outcome is x folded by this plan.
pub spec fn Plan.gives(self, outcome: Estimate, x: Estimate) -> Bool {
  opaque

  identical(outcome.range, x.range)
    and @gives_terms(outcome.terms, x.terms)
    and (not rounding.is_sound() or not @is_after(x.terms) or @carries_over(outcome, x))
}

pub spec fn Plan.gives_terms(self, after: [Term], before: [Term]) -> Bool {
  has_just_kept_and_fresh(@kept, after, before, @fresh, @fresh + @blends.size)
    and (not @is_after(before)
      or (terms.are_ascending(after) and after.size <= @kept.size + @blends.size))
}

// Whether the terms are in order, and were all made before the fold.
pub spec fn Plan.is_after(self, linear: [Term]) -> Bool {
  @fresh >= 0 and terms.are_ascending(linear) and every term in linear { term.unknown < @fresh }
}

// Whether `after` has the kept terms of `before` as they were, and no others but those whose
// unknowns are in fresh..end.
pub spec fn has_just_kept_and_fresh(
  kept: Set<Int>,
  after: [Term],
  before: [Term],
  fresh: Int,
  end: Int,
) -> Bool {
  (every term in before { not kept.has(term.unknown) or terms.is_among(term, after) })
    and every term in after {
      (kept.has(term.unknown) and terms.is_among(term, before)) or fresh <= term.unknown < end
    }
}

// Whether the outcome holds all that x does, once each shared unknown is its blend.
pub spec fn Plan.carries_over(self, outcome: Estimate, x: Estimate) -> Bool {
  opaque

  every case: Case {
    if x.holds(case.scenario, case.z) {
      outcome.holds(blended(case.scenario, @blends, @fresh), one() * case.z)
    }
  }
}

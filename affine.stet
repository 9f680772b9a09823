// Guaranteed enclosures that track shared unknowns as linear terms.
//
// A Form is a center plus weighted unknowns that each lie between -1 and 1. Forms that came from
// the same input share its unknown, so their errors can cancel where plain intervals would add them
// up. A Space makes the inputs and does the arithmetic.
//
//     var space = affine.Space.new()
//     x = space.between(1.0, 2.0)
//     y = space.between(10.0, 20.0)
//     space.sub(space.add(x, y), y).range()  // [1, 2], where plain intervals give [-9, 12]
//
// The spec functions that the claims use are in specs/, and the lemmas are in proofs/.

pub module

part finishing, specs/forms, specs/folding_together, proofs/chaining, proofs/folding_together

import clock
import ./core/blending
import ./core/estimate { Estimate, Extreme, Outcome }
import ./core/interval
import ./core/joint
import ./core/meaning { Case, Input, Operation, Scenario, Truths, one, units }
import ./core/plus_minus
import ./core/ranking
import ./core/rounding
import ./core/terms
import ./core/together { Plan }

pub type Point = joint.Point
pub type Range = interval.Range
pub type Term = terms.Term

// The most terms that a form keeps. It takes at least one to hold any uncertainty.
pub type Limit = Int where it >= 1

// A higher limit stays tight for longer, and each operation takes time in proportion to it.
pub const default_limit = 128

const most_places = 100

pub type Problem =
  | not_finite
  | empty_range
  | division_by_zero
  | negative_root
  | overflow
  | other_space
  | bad_count
  | nonpositive_logarithm
  | bad_places

pub Problem is Shown {
  fn text(self) -> Text {
    match self {
      :not_finite => "an input is infinite or isn't a number"
      :empty_range => "an input's low end is above its high end"
      :division_by_zero => "the divisor's range includes zero"
      :negative_root => "a square root's operand may be negative"
      :overflow => "the result's range doesn't fit in an F64"
      :other_space => "the values come from different spaces"
      :bad_count => "the count is below twice the number of values, or above one of their limits"
      :nonpositive_logarithm => "a logarithm's operand may be zero or negative"
      :bad_places => "the number of decimal places isn't from 0 to {most_places}"
    }
  }
}

// A number that's only known within bounds. The estimate's error is always zero, since it has been
// given an unknown.
pub type Form { space_id: Int, pub readonly limit: Limit, estimate: Estimate }
  claim @estimate.terms.size <= @limit
  claim @estimate.error == 0.0

// The true value is always inside this range. It may be narrower than the center and the terms
// alone would suggest.
pub fn Form.range(self) -> Range { @estimate.range }

pub fn Form.center(self) -> F64 { @estimate.center }

// The weighted unknowns, oldest first.
pub fn Form.terms(self) -> [Term] { @estimate.terms }

// The range as a value and a tolerance, such as "25.40 ± 0.05", to from 0 to 100 decimal places.
// The value is the nearest to the range's middle. The tolerance is the least that reaches both ends
// from it, so the text holds all that the range does.
pub fn Form.plus_minus(self, places: Int) -> Text fails Problem {
  claim if 0 <= places <= 100 { succeeds } else { fails :bad_places }
  claim if succeeds { plus_minus.describes(result, @range(), places) }
  claim never panics except ["deep recursion"]  // Big integers recurse, by halves.

  if not 0 <= places <= most_places { fail Problem.bad_places }
  plus_minus.text(@range(), places)
}

// Hands out unknowns. If two unrelated errors got the same one they could cancel, and a range would
// be too narrow. So a space can't be copied, and it refuses the forms of any other.
pub unique type Space { id: Int, input_limit: Limit, next_unknown: Int }
  claim @next_unknown >= 0
  claim every method { @id == old @id and @next_unknown >= old @next_unknown }
  claim every method { @input_limit == old @input_limit }
  claim every pub method except [fold_together] { @next_unknown <= old @next_unknown + 1 }

// Each input gets this limit, and a result gets the smaller of its operands' limits. Spaces that
// draw the same random number count as one, so don't make them under a repeated seed.
pub fn Space.new(limit: Limit = default_limit) -> Space uses Random {
  claim result.input_limit == limit and result.next_unknown == 0

  // The id is random because a package has no global counter. It's only compared with other ids.
  Space { id: clock.random_id(Int.max_value()), input_limit: limit, next_unknown: 0 }
}

// An input that's somewhere from `low` to `high`, independently of every other input.
pub fn Space.between(edit self, low: F64, high: F64) -> Form fails Problem {
  claim if succeeds { result.encloses_input(:between(low, high), old self) }
  claim if succeeds { @is_new_input(result, old self) }
  claim (fails :not_finite) == not (low.is_finite() and high.is_finite())
  claim succeeds == (low.is_finite() and high.is_finite() and low <= high)
  claim if succeeds {
    result.limit == @input_limit and result.range() == Range { low, high }
  }

  if not low.is_finite() or not high.is_finite() { fail Problem.not_finite }
  if low > high { fail Problem.empty_range }
  @finish(:calculated(estimate.of_range(Range { low, high })), @input_limit)
}

// An input that's within `tolerance` of `center`.
pub fn Space.around(edit self, center: F64, tolerance: F64) -> Form fails Problem {
  claim if succeeds { result.encloses_input(:around(center, tolerance), old self) }
  claim if succeeds { @is_new_input(result, old self) }
  claim (fails :not_finite) == not (center.is_finite() and tolerance.is_finite())
  claim if succeeds { tolerance >= 0.0 and result.limit == @input_limit }

  if not center.is_finite() or not tolerance.is_finite() { fail Problem.not_finite }
  if tolerance < 0.0 { fail Problem.empty_range }
  range = interval.around(center, tolerance)
  if not range.is_finite() { fail Problem.overflow }
  proof if rounding.is_sound() { estimate.tolerance_is_held(center, tolerance) }
  @finish(:calculated(Estimate { center, terms: [], error: tolerance, range }), @input_limit)
}

// A constant that's exactly this float.
pub fn Space.exactly(edit self, value: F64) -> Form fails Problem {
  claim if succeeds { result.encloses_input(:between(value, value), old self) }
  claim if succeeds { @is_new_input(result, old self) }
  claim succeeds == value.is_finite()
  claim if succeeds {
    result.limit == @input_limit and result.range() == interval.point(value)
  }

  @between(value, value)
}

// A constant that was rounded to this float, such as the decimal 0.1 or pi.
pub fn Space.nearly(edit self, value: F64) -> Form fails Problem {
  claim if succeeds { @is_new_input(result, old self) }
  claim if succeeds { value.is_finite() and result.limit == @input_limit }

  @around(value, value.abs() - rounding.next_down(value.abs()))
}

pub fn Space.add(edit self, x: Form, y: Form) -> Form fails Problem {
  claim if succeeds { result.encloses(:sum, x, y, old self) }
  claim if succeeds { @is_derived(result, x, y, old self) }
  claim if succeeds { result.is_restrained() }
  claim if succeeds {
    x.space_id == @id and y.space_id == @id and result.limit == min(x.limit, y.limit)
  }

  @check_owns(x, y)
  @finish(:calculated(estimate.sum(x.estimate, y.estimate)), min(x.limit, y.limit))
}

pub fn Space.sub(edit self, x: Form, y: Form) -> Form fails Problem {
  claim if succeeds { result.encloses(:difference, x, y, old self) }
  claim if succeeds { @is_derived(result, x, y, old self) }
  claim if succeeds { result.is_restrained() }
  claim if succeeds {
    x.space_id == @id and y.space_id == @id and result.limit == min(x.limit, y.limit)
  }

  @check_owns(x, y)
  @finish(:calculated(estimate.difference(x.estimate, y.estimate)), min(x.limit, y.limit))
}

// The fresh unknown covers curvature and rounding. A value times itself is never negative.
pub fn Space.mul(edit self, x: Form, y: Form) -> Form fails Problem {
  claim if succeeds { result.encloses(:product, x, y, old self) }
  claim if succeeds { @is_derived(result, x, y, old self) }
  claim if succeeds { result.is_restrained() }
  claim if succeeds {
    x.space_id == @id and y.space_id == @id and result.limit == min(x.limit, y.limit)
  }

  @check_owns(x, y)
  @finish(:calculated(estimate.product(x.estimate, y.estimate)), min(x.limit, y.limit))
}

// Refuses a y whose range includes zero, even at one end.
pub fn Space.div(edit self, x: Form, y: Form) -> Form fails Problem {
  claim if succeeds { result.encloses(:quotient, x, y, old self) }
  claim if succeeds { @is_derived(result, x, y, old self) }
  claim if succeeds { result.is_restrained() }
  claim if succeeds {
    x.space_id == @id and y.space_id == @id and result.limit == min(x.limit, y.limit)
  }

  claim if x.space_id == @id and y.space_id == @id {
    (fails :division_by_zero) == (y.range().low <= 0.0 <= y.range().high)
  }

  @check_owns(x, y)
  if y.range().has(0.0) { fail Problem.division_by_zero }
  @finish(:calculated(estimate.quotient(x.estimate, y.estimate)), min(x.limit, y.limit))
}

// 1 / x. Refuses an x whose range includes zero, even at one end.
pub fn Space.reciprocal(edit self, x: Form) -> Form fails Problem {
  claim if succeeds { result.encloses(:reciprocal, x, x, old self) }
  claim if succeeds { @is_derived(result, x, x, old self) }
  claim if succeeds { result.is_restrained() }
  claim if succeeds { result.limit == x.limit }
  claim if x.space_id == @id {
    (fails :division_by_zero) == (x.range().low <= 0.0 <= x.range().high)
  } else {
    fails :other_space
  }

  @check_owns(x, x)
  if x.range().has(0.0) { fail Problem.division_by_zero }
  @finish(:calculated(estimate.reciprocal(x.estimate)), x.limit)
}

// Refuses an x whose range goes below zero.
pub fn Space.sqrt(edit self, x: Form) -> Form fails Problem {
  claim if succeeds { result.encloses(:root, x, x, old self) }
  claim if succeeds { @is_derived(result, x, x, old self) }
  claim if succeeds { result.is_restrained() }
  claim if succeeds { result.limit == x.limit }
  claim if x.space_id == @id {
    (fails :negative_root) == (x.range().low < 0.0)
  } else {
    fails :other_space
  }

  @check_owns(x, x)
  if x.range().low < 0.0 { fail Problem.negative_root }
  @finish(:calculated(estimate.root(x.estimate)), x.limit)
}

// x plus a constant.
pub fn Space.shift(edit self, x: Form, amount: F64) -> Form fails Problem {
  claim if succeeds { result.encloses(:shift(amount), x, x, old self) }
  claim if succeeds { @is_derived(result, x, x, old self) }
  claim if succeeds { result.is_restrained() }
  claim if succeeds { result.limit == x.limit }
  claim if x.space_id == @id {
    (fails :not_finite) == not amount.is_finite()
  } else {
    fails :other_space
  }

  @check_owns(x, x)
  @finish(:calculated(estimate.shifted(x.estimate, finite(amount))), x.limit)
}

// x times a constant.
pub fn Space.scale(edit self, x: Form, factor: F64) -> Form fails Problem {
  claim if succeeds { result.encloses(:scale(factor), x, x, old self) }
  claim if succeeds { @is_derived(result, x, x, old self) }
  claim if succeeds { result.is_restrained() }
  claim if succeeds { result.limit == x.limit }
  claim if x.space_id == @id {
    (fails :not_finite) == not factor.is_finite()
  } else {
    fails :other_space
  }

  @check_owns(x, x)
  @finish(:calculated(estimate.scaled(x.estimate, finite(factor))), x.limit)
}

// e to the power of x.
pub fn Space.exp(edit self, x: Form) -> Form fails Problem {
  claim if succeeds { @is_derived(result, x, x, old self) }
  claim if succeeds { result.is_restrained() }
  claim if succeeds { result.limit == x.limit }
  claim if succeeds { result.range().low >= 0.0 }
  claim (fails :other_space) == (x.space_id != @id)

  @check_owns(x, x)
  @finish(:calculated(estimate.curved(x.estimate, :exp)), x.limit)
}

// The natural logarithm. Refuses an x whose range reaches zero or below.
pub fn Space.ln(edit self, x: Form) -> Form fails Problem {
  claim if succeeds { @is_derived(result, x, x, old self) }
  claim if succeeds { result.is_restrained() }
  claim if succeeds { result.limit == x.limit }
  claim if x.space_id == @id {
    (fails :nonpositive_logarithm) == (x.range().low <= 0.0)
  } else {
    fails :other_space
  }

  @check_owns(x, x)
  if x.range().low <= 0.0 { fail Problem.nonpositive_logarithm }
  @finish(:calculated(estimate.curved(x.estimate, :ln)), x.limit)
}

// The sine of any angle, in radians.
pub fn Space.sin(edit self, x: Form) -> Form fails Problem {
  claim if succeeds { @is_derived(result, x, x, old self) }
  claim if succeeds { result.is_restrained() }
  claim if succeeds { result.limit == x.limit }
  claim if succeeds { result.range().low >= -1.0 and result.range().high <= 1.0 }
  claim (fails :other_space) == (x.space_id != @id)

  @check_owns(x, x)
  @finish(:calculated(estimate.curved(x.estimate, :sin)), x.limit)
}

// The cosine of any angle, in radians.
pub fn Space.cos(edit self, x: Form) -> Form fails Problem {
  claim if succeeds { @is_derived(result, x, x, old self) }
  claim if succeeds { result.is_restrained() }
  claim if succeeds { result.limit == x.limit }
  claim if succeeds { result.range().low >= -1.0 and result.range().high <= 1.0 }
  claim (fails :other_space) == (x.space_id != @id)

  @check_owns(x, x)
  @finish(:calculated(estimate.curved(x.estimate, :cos)), x.limit)
}

// x to a whole power. The power 0 is exactly 1, and the power 1 is x. A negative power refuses an x
// whose range includes zero, even at one end.
pub fn Space.pow(edit self, x: Form, exponent: Int) -> Form fails Problem {
  claim if succeeds { @is_derived(result, x, x, old self) }
  claim if succeeds and exponent != 1 { result.is_restrained() }
  claim if succeeds { result.limit == x.limit }
  claim if x.space_id == @id {
    (fails :division_by_zero) == (exponent < 0 and x.range().low <= 0.0 <= x.range().high)
  } else {
    fails :other_space
  }

  claim if x.space_id == @id and exponent == 0 {
    succeeds and result.range() == interval.point(1.0) and result.terms().is_empty()
  }

  claim if x.space_id == @id and exponent == 1 { succeeds and identical(result, x) }

  @check_owns(x, x)
  if exponent < 0 and x.range().has(0.0) { fail Problem.division_by_zero }
  @finish(estimate.power(x.estimate, exponent), x.limit)
}

// |x|. If x's range doesn't cross zero, that's exactly x or its negation.
pub fn Space.abs(edit self, x: Form) -> Form fails Problem {
  claim if succeeds { result.encloses(:absolute, x, x, old self) }
  claim if succeeds { @is_derived(result, x, x, old self) }
  claim if succeeds and x.range().low < 0.0 < x.range().high { result.is_restrained() }
  claim if succeeds { result.limit == x.limit }
  claim if x.space_id == @id { succeeds } else { fails :other_space }
  claim if succeeds {
    Range { low, high } = x.range()
    result.range().low >= max(0.0, max(low, -high)) and result.range().high <= max(-low, high)
  }

  claim if succeeds and x.range().low >= 0.0 { identical(result, x) }
  claim if succeeds and x.range().low < 0.0 and x.range().high <= 0.0 {
    estimate.is_negated(result.estimate, x.estimate)
  }

  @check_owns(x, x)
  @finish(estimate.absolute(x.estimate), x.limit)
}

// The lesser of x and y. If their ranges or their difference show which that is, the result has its
// center and its weights.
pub fn Space.min(edit self, x: Form, y: Form) -> Form fails Problem {
  claim if succeeds { result.encloses(:minimum, x, y, old self) }
  claim if succeeds { @is_derived(result, x, y, old self) }
  claim if succeeds {
    result.is_restrained() or result.keeps_all_of(x) or result.keeps_all_of(y)
  }

  claim if succeeds { result.limit == min(x.limit, y.limit) }
  claim if x.space_id == @id and y.space_id == @id { succeeds } else { fails :other_space }
  claim if succeeds {
    result.range().low >= min(x.range().low, y.range().low)
      and result.range().high <= min(x.range().high, y.range().high)
  }

  claim if succeeds {
    is_below = estimate.is_plainly_below(x.estimate, y.estimate)
    is_above = estimate.is_plainly_above(x.estimate, y.estimate)
    if is_below or is_above {
      (is_below and result.keeps_all_of(x)) or (is_above and result.keeps_all_of(y))
    }
  }

  @check_owns(x, y)
  @finish(Extreme.minimum.of(x.estimate, y.estimate), min(x.limit, y.limit))
}

// The greater of x and y, in the same way.
pub fn Space.max(edit self, x: Form, y: Form) -> Form fails Problem {
  claim if succeeds { result.encloses(:maximum, x, y, old self) }
  claim if succeeds { @is_derived(result, x, y, old self) }
  claim if succeeds {
    result.is_restrained() or result.keeps_all_of(x) or result.keeps_all_of(y)
  }

  claim if succeeds { result.limit == min(x.limit, y.limit) }
  claim if x.space_id == @id and y.space_id == @id { succeeds } else { fails :other_space }
  claim if succeeds {
    result.range().low >= max(x.range().low, y.range().low)
      and result.range().high <= max(x.range().high, y.range().high)
  }

  claim if succeeds {
    is_below = estimate.is_plainly_below(x.estimate, y.estimate)
    is_above = estimate.is_plainly_above(x.estimate, y.estimate)
    if is_below or is_above {
      (is_below and result.keeps_all_of(y)) or (is_above and result.keeps_all_of(x))
    }
  }

  @check_owns(x, y)
  @finish(Extreme.maximum.of(x.estimate, y.estimate), min(x.limit, y.limit))
}

// The same value with another limit. If it has too many terms, the smallest are folded into one
// fresh unknown. That keeps its range, but the folded part can no longer cancel.
pub fn Space.with_limit(edit self, x: Form, limit: Limit) -> Form fails Problem {
  claim if succeeds { result.encloses(:identity, x, x, old self) }
  claim if succeeds { @is_derived(result, x, x, old self) }
  claim succeeds == (x.space_id == @id)
  claim if succeeds {
    result.limit == limit and identical(result.range(), x.range())
  }

  @check_owns(x, x)
  @finish(:handed_on(x.estimate), limit)
}

// The same values, with at most `count` different unknowns among them. Each keeps its range and its
// limit. The smallest unknowns are folded into fresh ones that the values share, so what moved
// together can still cancel. Use it every few steps, on all the values that a calculation carries.
//
// The count has to be at least twice the number of values, and within all their limits.
pub fn Space.fold_together(edit self, values: [Form], count: Int) -> List<Form> fails Problem {
  spec are_own = values.all(value => value.space_id == (old @id))
  spec are_made = values.all(value => (old self).has_made(value))

  claim (fails :other_space) == not are_own
  claim if are_own and not values.is_empty() and not is_count_allowed(values, count) {
    fails :bad_count
  } else if are_own {
    succeeds
  }

  claim if succeeds { keep_ranges_and_limits(result, values) }
  claim if succeeds and are_within_count(values, count) { identical(result, values) }
  claim if succeeds and are_made { result.is_empty() or are_within_count(result, count) }
  claim if succeeds and are_made { result.all(form => @has_made(form)) }
  claim if succeeds and are_made {
    keep_largest(result, values, old @next_unknown, @next_unknown)
  }

  claim if succeeds and are_made { enclose_together(result, values, old @next_unknown) }
  claim if succeeds and are_made {
    every at, form in result { form.fits_or_shares_nothing(values[at]) }
  }

  unknowns = unknowns_among(values)
  proof unchanged_is_folded(values, unknowns, @next_unknown)
  proof few_are_within_count(values, unknowns, count)
  if values.is_empty() { return [] }
  for value in values { @check_owns(value, value) }
  if count < 2 * values.size or values.any(value => count > value.limit) { fail Problem.bad_count }
  if unknowns.size <= count { return values.list() }

  // For each value, there's room for one fresh unknown that's shared and one that's its own.
  estimates = values.map(value => value.estimate)
  outcomes = together.folded(estimates, count - 2 * values.size, @next_unknown)
  @next_unknown += values.size
  forms = @finish_all(outcomes, values)
  proof fold_meets_claims(forms, outcomes, values, count, old @next_unknown, @next_unknown)
  forms
}

// The convex polygon that the true pair (x, y) lies in, cut down to their ranges and rounded
// outward. The corners go counterclockwise, from the lowest of the leftmost. There's one if both
// are known exactly. A line has two, unless rounding widens it into a sliver, as it usually does.
pub fn polygon(x: Form, y: Form) -> List<Point> fails Problem {
  claim succeeds == (x.space_id == y.space_id)

  if x.space_id != y.space_id { fail Problem.other_space }
  joint.polygon(x.estimate, y.estimate)
}

fn finite(value: F64) -> F64 {
  if not value.is_finite() { fail Problem.not_finite }
  value
}

fn unknowns_among(forms: [Form]) -> Set<Int> {
  claim every form in forms {
    every term in form.terms() { result.has(term.unknown) }
  }

  claim every unknown in result {
    any form in forms { terms.has_unknown(form.terms(), unknown) }
  }

  var unknowns = Set<Int>()
  for form in forms {
    for term in form.terms() { unknowns.add(term.unknown) }
  }

  unknowns
}

fn Space.check_owns(self, x: Form, y: Form) {
  if x.space_id != @id or y.space_id != @id { fail Problem.other_space }
}

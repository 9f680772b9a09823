// The arithmetic of affine forms, up to the point where a result's error gets its own unknown.
//
// A plain interval is worked out beside each form, and the range is what the two have in common.
// A form alone can be the wider one: it puts the square of [1, 3] in [0, 9], which couldn't be
// divided by.
part choices, restarting
part proofs/estimate, proofs/product, proofs/division_and_roots, proofs/choices

import ./curve { Curve }
import ./interval { Range }
import ./meaning { Case, Operation, Scenario, is_at_least, is_at_most, one, units }
import ./rounding { Tally, add_down, add_up, div_up, mul_up, sqrt_down }
import ./terms { Term }

// The true value is within `error` of the center plus the terms, and it's also inside `range`.
// Every number here is finite, so a function returns none if its range would overflow.
pub data Estimate { center: F64, terms: List<Term>, error: F64, range: Range }
  where center.is_finite() and error.is_finite() and range.is_finite() and range.low <= range.high

// Whether the true value could be this numerator, when the unknowns are as the scenario says.
pub spec fn Estimate.holds(self, scenario: Scenario, n: Int) -> Bool {
  d = scenario.denominator
  @range.holds(n, d)
    and (n - d * units(@center) - terms.value(@terms, scenario)).abs() <= d * units(@error)
}

// Whether the outcome holds the operation's true result, whatever x and y truly are.
pub spec fn encloses(outcome: Estimate?, operation: Operation, x: Estimate, y: Estimate) -> Bool {
  z = outcome else return true
  not rounding.is_sound() or every case: Case {
    if is_possible(case, operation, x, y) { z.holds(case.scenario, case.z) }
  }
}

// The same, for just the true results that are inside `plain`.
spec fn encloses_within(
  plain: Range,
  outcome: Estimate?,
  operation: Operation,
  x: Estimate,
  y: Estimate,
) -> Bool {
  z = outcome else return true
  not rounding.is_sound() or every case: Case {
    if is_possible(case, operation, x, y) and plain.holds(case.z, case.scenario.denominator) {
      z.holds(case.scenario, case.z)
    }
  }
}

pub spec fn is_possible(case: Case, operation: Operation, x: Estimate, y: Estimate) -> Bool {
  x.holds(case.scenario, case.x) and y.holds(case.scenario, case.y) and case.follows(operation)
}

pub spec fn Estimate.total_weight(self) -> Int { terms.total_weight(@terms) + units(@error).abs() }

pub spec fn Estimate.has_moderate_weights(self) -> Bool {
  terms.are_finite(@terms) and rounding.is_moderate(@total_weight())
}

pub fn sum(x: Estimate, y: Estimate) -> Estimate? {
  claim encloses(result, :sum, x, y)

  proof if rounding.is_sound() { plain_sums_hold(x, y) }
  signed_sum(x, 1.0, y, interval.sum(x.range, y.range))
}

pub fn difference(x: Estimate, y: Estimate) -> Estimate? {
  claim encloses(result, :difference, x, y)

  proof if rounding.is_sound() { plain_sums_hold(x, y) }
  signed_sum(x, -1.0, y, interval.sum(x.range, interval.negation(y.range)))
}

pub fn shifted(x: Estimate, amount: F64) -> Estimate? {
  claim encloses(result, :shift(amount), x, x)

  constant = of_range(interval.point(amount))
  outcome = sum(x, constant)
  proof constant_is_enclosed(outcome, x, amount, constant)
  outcome
}

pub fn scaled(x: Estimate, factor: F64) -> Estimate? {
  claim encloses(result, :scale(factor), x, x)

  constant = of_range(interval.point(factor))
  outcome = product(x, constant)
  proof constant_is_enclosed(outcome, x, factor, constant)
  outcome
}

fn signed_sum(x: Estimate, sign: F64, y: Estimate, plain: Range) -> Estimate? {
  claim if sign == 1.0 { encloses_within(plain, result, :sum, x, y) }
  claim if sign == -1.0 { encloses_within(plain, result, :difference, x, y) }
  claim if result is some(z) { terms.are_drawn_from(z.terms, x.terms, y.terms) }

  var error = Tally()
  error.add(x.error)
  error.add(y.error)
  center = error.sum_of(x.center, sign * y.center)
  spec before = error
  linear = terms.combine(1.0, x.terms, sign, y.terms, edit error)
  proof if rounding.is_sound() and error.bound().is_finite() and (sign == 1.0 or sign == -1.0) {
    sum_is_near(x, sign, y, center, linear, error.since(before), error.bound())
  }

  tightened(center, linear, error.bound(), plain)
}

pub fn product(x: Estimate, y: Estimate) -> Estimate? {
  claim encloses(result, :product, x, y)

  proof if rounding.is_sound() { plain_product_holds(x, y) }
  product_within(x, y, multiply(x.range, y.range, is_one_value(x, y)))
}

pub fn quotient(x: Estimate, y: Estimate) -> Estimate? {
  require not y.range.has(0.0)

  claim encloses(result, :quotient, x, y)
  claim if result is some(z) { terms.are_drawn_from(z.terms, x.terms, y.terms) }

  plain = interval.quotient(x.range, y.range)
  proof if rounding.is_sound() { plain_quotient_holds(x, y) }
  if reciprocal(y) is some(inverse) {
    outcome = product_within(x, inverse, plain)
    proof if rounding.is_sound() { quotient_is_enclosed(outcome, x, y, inverse, plain) }
    return outcome
  }

  // A divisor can be too tiny to have a reciprocal, and still give a finite quotient.
  if plain.is_finite() { of_range(plain) } else { none }
}

pub fn reciprocal(x: Estimate) -> Estimate? {
  require not x.range.has(0.0)

  claim encloses(result, :reciprocal, x, x)
  claim if result is some(z) { terms.are_drawn_from(z.terms, x.terms, []) }

  is_negative = x.range.high < 0.0
  sizes = if is_negative { interval.negation(x.range) } else { x.range }

  // The chord's slope makes the gap narrowest.
  s = 1.0 / sizes.low / sizes.high
  gap = reciprocal_gap(sizes, s)
  plain = interval.quotient(interval.point(1.0), x.range)
  proof if rounding.is_sound() { reciprocal_follows_line(x, s) }
  along_line(x, -s, if is_negative { interval.negation(gap) } else { gap }, plain)
}

// The range of 1/t + s * t, for t in `sizes` and any s >= 0. That's convex, so it's greatest at an
// end, and never below 2 * sqrt(s).
fn reciprocal_gap(sizes: Range, s: F64) -> Range {
  Range {
    low: 2.0 * sqrt_down(s),
    high: max(
      add_up(div_up(1.0, sizes.low), mul_up(s, sizes.low)),
      add_up(div_up(1.0, sizes.high), mul_up(s, sizes.high)),
    ),
  }
}

pub fn root(x: Estimate) -> Estimate? {
  require x.range.low >= 0.0

  claim if result is some(z) { terms.are_drawn_from(z.terms, x.terms, []) }
  claim encloses(result, :root, x, x)

  if x.range.high == 0.0 { return of_range(x.range) }

  // The chord's slope makes the gap narrowest.
  s = 1.0 / (x.range.low.sqrt() + x.range.high.sqrt())
  proof if rounding.is_sound() {
    root_slope_is_positive(x.range.low, x.range.high)
    root_follows_line(x, s)
  }

  along_line(x, s, root_gap(x.range, s), interval.root(x.range))
}

// The range of sqrt(t) - s * t, for t in `range` and any s > 0. That's concave, so it's least at an
// end, and never above 1 / (4 * s).
fn root_gap(range: Range, s: F64) -> Range {
  Range { low, high } = range
  Range {
    low: min(
      add_down(sqrt_down(low), -mul_up(s, low)),
      add_down(sqrt_down(high), -mul_up(s, high)),
    ),
    high: div_up(0.25, s),
  }
}

pub fn power(x: Estimate, exponent: Int) -> Outcome {
  require exponent >= 0 or not x.range.has(0.0)

  match exponent {
    0 => :calculated(of_range(interval.point(1.0)))
    1 => :handed_on(x)
    else => :calculated(curved(x, :power(exponent)))
  }
}

// The curve has to be defined over all of x's range.
pub fn curved(x: Estimate, function: Curve) -> Estimate? {
  claim if result is some(z) { terms.are_drawn_from(z.terms, x.terms, []) }
  claim if result is some(z) { is_within(z.range, function.over(x.range)) }

  plain = function.over(x.range)
  if not plain.is_finite() { return none }

  // The line is measured from x's center, since the slope times the center may be far larger than
  // the result, and so may its rounding.
  offsets = distance(x)
  if not offsets.is_finite() { return of_range(plain) }
  gap = function.gap_from_chord(x.range, x.center)
  along_line(Estimate { ..x, center: 0.0, range: offsets }, gap.slope, gap.over(x.range), plain)
}

// Whether no end of the range is outside `plain`.
pub spec fn is_within(range: Range, plain: Range) -> Bool {
  range.low >= plain.low and range.high <= plain.high
}

// Estimates f(x), given that f(t) - slope * t is inside `gap` for each t in x's range.
fn along_line(x: Estimate, slope: F64, gap: Range, plain: Range) -> Estimate? {
  claim if plain.is_finite() { result is some(z) and is_within(z.range, plain) }
  claim if result is some(z) and rounding.is_sound() {
    every case: Case {
      if x.holds(case.scenario, case.x) and follows_line(case, slope, gap, plain) {
        z.holds(case.scenario, case.z)
      }
    }
  }

  claim if result is some(z) { terms.are_drawn_from(z.terms, x.terms, []) }

  (offset, curvature_error) = interval.center_and_radius(gap)
  var error = Tally()
  error.add(curvature_error)
  error.add(mul_up(slope.abs(), x.error))
  center = error.sum_of(error.product_of(slope, x.center), offset)
  spec before = error
  linear = terms.combine(slope, x.terms, 0.0, [], edit error)
  proof if rounding.is_sound() and error.bound().is_finite() {
    line_is_near(x, slope, gap, center, linear, error.since(before), error.bound())
  }

  tightened(center, linear, error.bound(), plain)
}

// Whether the case's result is inside `plain`, and is `gap` away from the slope times its operand.
spec fn follows_line(case: Case, slope: F64, gap: Range, plain: Range) -> Bool {
  d = case.scenario.denominator
  plain.holds(case.z, d)
    and (not slope.is_finite() or gap.holds(one() * case.z - units(slope) * case.x, d * one()))
}

// With dx and dy for the distances from the centers, x * y = cx * cy + cy * dx + cx * dy + dx * dy.
// Only the last part isn't linear.
fn product_within(x: Estimate, y: Estimate, plain: Range) -> Estimate? {
  claim encloses_within(plain, result, :product, x, y)
  claim if result is some(z) { terms.are_drawn_from(z.terms, x.terms, y.terms) }

  bend = distance_product(x, y)
  (curvature, curvature_error) = interval.center_and_radius(bend)
  var error = Tally()
  error.add(curvature_error)
  error.add(mul_up(y.center.abs(), x.error))
  error.add(mul_up(x.center.abs(), y.error))
  center = error.sum_of(error.product_of(x.center, y.center), curvature)
  spec before = error
  linear = terms.combine(y.center, x.terms, x.center, y.terms, edit error)
  proof if rounding.is_sound() and error.bound().is_finite() {
    product_is_near(x, y, bend, center, linear, error.since(before), error.bound())
  }

  tightened(center, linear, error.bound(), plain)
}

// The range of dx * dy. A shared unknown times itself is never negative, so it pushes only one way.
fn distance_product(x: Estimate, y: Estimate) -> Range {
  claim if rounding.is_sound() { holds_distance_product(result, x, y) }

  var agreeing = 0.0, opposing = 0.0, error = Tally()
  terms.each_pair(x.terms, y.terms, (_i, _j, _unknown, a, b) => {
    invariant if rounding.is_sound() and error.is_finite() {
      agreeing.is_finite()
        and opposing.is_finite()
        and limit_product(pushes(agreeing, opposing, error), x.terms[.._i], y.terms[.._j])
    }

    spec before = pushes(agreeing, opposing, error)
    add_push(a, b, edit agreeing, edit opposing, edit error)
    proof if rounding.is_sound() and error.is_finite() {
      push_step(x.terms, _i, a, y.terms, _j, b, _unknown, before, pushes(agreeing, opposing, error))
    }
  })

  reach = add_up(mul_up(radius(x.terms, x.error), radius(y.terms, y.error)), error.bound())
  by_terms = Range { low: -add_up(reach, -agreeing), high: add_up(reach, opposing) }
  by_ranges = multiply(distance(x), distance(y), is_one_value(x, y))
  proof if rounding.is_sound() {
    terms_limit_distances(x, y, agreeing, opposing, error, by_terms)
    ranges_limit_distances(x, y)
  }

  interval.intersection(by_terms, by_ranges)
}

// Adds the product of one unknown's two weights to the total that has its sign.
inline fn add_push(a: F64, b: F64, edit agreeing: F64, edit opposing: F64, edit error: Tally) {
  claim error.added.count <= old error.added.count + 2
  claim if rounding.is_sound() and error.is_finite() {
    (before, after) =
      (pushes(old agreeing, old opposing, old error), pushes(agreeing, opposing, error))
    (old error).is_finite()
      and allows_for(after, before, units(a) * units(b))
      and (agreeing.is_finite() or not (old agreeing).is_finite())
      and (opposing.is_finite() or not (old opposing).is_finite())
  }

  if a == 0.0 or b == 0.0 { return }
  both = error.product_of(a, b)
  if both > 0.0 {
    agreeing = error.sum_of(agreeing, both)
  } else {
    opposing = error.sum_of(opposing, both)
  }
}

fn distance(x: Estimate) -> Range { interval.sum(x.range, interval.point(-x.center)) }

// With no error, the same center and terms always add up to the same number.
fn is_one_value(x: Estimate, y: Estimate) -> Bool { x.error == 0.0 and x == y }

fn multiply(x: Range, y: Range, is_square: Bool) -> Range {
  if is_square { interval.square(x) } else { interval.product(x, y) }
}

fn radius(linear: [Term], error: F64) -> F64 { add_up(terms.radius(linear), error) }

// Whether the case's result is within `error` of the center plus the terms, unless they overflowed.
spec fn is_near(case: Case, center: F64, linear: [Term], error: F64) -> Bool {
  d = case.scenario.denominator
  not center.is_finite()
    or not error.is_finite()
    or (case.z - d * units(center) - terms.value(linear, case.scenario)).abs() <= d * units(error)
}

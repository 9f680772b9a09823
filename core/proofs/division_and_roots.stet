// Why a reciprocal's, a quotient's and a root's estimates hold their true results.
part of estimate

proof fn line_is_near(
  x: Estimate,
  slope: F64,
  gap: Range,
  center: F64,
  linear: [Term],
  slack: Int,
  error: F64,
) {
  (offset, gap_error) = (interval.center_and_radius(gap).0, interval.center_and_radius(gap).1)
  of_x = mul_up(slope.abs(), x.error)
  center_miss = units(slope) * units(x.center) + one() * (units(offset) - units(center))
  spare = units(error) - slack - units(gap_error).abs() - units(of_x).abs()

  require rounding.is_sound(), offset.is_finite(), gap_error.is_finite(), of_x.is_finite()
  require terms.are_combined(linear, slope, x.terms, 0.0, [], slack)
  require center_miss.abs() <= one() * spare

  claim every case: Case {
    d = case.scenario.denominator
    if x.holds(case.scenario, case.x)
        and gap.holds(one() * case.z - units(slope) * case.x, d * one()) {
      is_near(case, center, linear, error)
    }
  } by {
    (scenario, d, s) = (case.scenario, case.scenario.denominator, units(slope))
    interval.radius_reaches(gap, one() * case.z - s * case.x, d * one())
    terms.combined_in(scenario, linear, slope, x.terms, 0.0, [], slack)
    scaled_error(x, scenario, case.x, slope)
    meaning.product_bound(d, center_miss, d, one() * spare)
    bent = one() * case.z - s * case.x - d * one() * units(offset)
    prove bent.abs() <= d * one() * units(gap_error).abs()
    miss = case.z - d * units(center) - terms.value(linear, scenario)
    p = terms.value(x.terms, scenario)

    // What's missed is the bend, the center's rounding, x's own error and the terms' rounding.
    prove one() * miss
      == bent
        + d * center_miss
        + s * (case.x - d * units(x.center) - p)
        + (s * p - one() * terms.value(linear, scenario))
    meaning.cancel_factor(one(), miss, d * units(error))
  }
}

proof fn reciprocal_follows_line(x: Estimate, s: F64) {
  require rounding.is_sound(), not x.range.has(0.0), not (s < 0.0)

  is_negative = x.range.high < 0.0
  sizes = if is_negative { interval.negation(x.range) } else { x.range }
  gap = reciprocal_gap(sizes, s)
  signed_gap = if is_negative { interval.negation(gap) } else { gap }
  plain = interval.quotient(interval.point(1.0), x.range)
  claim every case: Case {
    if is_possible(case, :reciprocal, x, x) { follows_line(case, -s, signed_gap, plain) }
  } by {
    d = case.scenario.denominator
    interval.quotient_holds(interval.point(1.0), x.range, d * one(), case.x, case.z, d)
    if s.is_finite() and is_negative {
      interval.negation_holds(x.range, case.x, d)
      reciprocal_gap_holds(sizes, s, -case.x, -case.z, d)
    } else if s.is_finite() {
      reciprocal_gap_holds(sizes, s, case.x, case.z, d)
    }
  }
}

// z / d is the reciprocal of t / d.
proof fn reciprocal_gap_holds(sizes: Range, s: F64, t: Int, z: Int, d: Int) {
  require rounding.is_sound(), d > 0, s.is_finite(), s >= 0.0, sizes.is_finite()
  require 0.0 < sizes.low <= sizes.high
  require sizes.holds(t, d), z * t == (d * one()) * (d * one())

  gap = reciprocal_gap(sizes, s)
  claim gap.holds(one() * z + units(s) * t, d * one())

  prove t > 0
  twice_root_is_below(s, one() * z, units(s) * t, d * one())
  (low, high) = (units(sizes.low), units(sizes.high))
  (at_low, at_high) = (
    add_up(div_up(1.0, sizes.low), mul_up(s, sizes.low)),
    add_up(div_up(1.0, sizes.high), mul_up(s, sizes.high)),
  )
  reciprocal_end(sizes.low, s)
  reciprocal_end(sizes.high, s)
  cube = one() * one() * one()
  meaning.greater_bound(cube + units(s) * low * low, low * one(), at_low, at_high)
  meaning.greater_bound(cube + units(s) * high * high, high * one(), at_low, at_high)
  if gap.high.is_finite() {
    convex_is_below(low, t, high, d, cube, units(s), one() * units(gap.high))
  }
}

proof fn reciprocal_end(end: F64, s: F64) {
  require rounding.is_sound(), s.is_finite(), end.is_finite(), end > 0.0

  (e, cube) = (units(end), one() * one() * one())
  claim is_at_most(cube + units(s) * e * e, e * one(), add_up(div_up(1.0, end), mul_up(s, end)))

  meaning.units_of_constants()
  rounding.bounds_divide(1.0, end, cube, e * one())
  rounding.product_is_bounded(s, end)
  rounding.bounds_add_up(div_up(1.0, end), mul_up(s, end), cube, units(s) * e * e, e * one())
}

// If k + s * t * t is at most top * t at both ends, it is between them too, at t / d.
proof fn convex_is_below(low: Int, t: Int, high: Int, d: Int, k: Int, s: Int, top: Int) {
  require d > 0, 0 < d * low <= t <= d * high, s >= 0
  require k + s * low * low <= top * low, k + s * high * high <= top * high

  claim d * d * k + s * t * t <= d * top * t

  // The chord is above the curve, and a line is greatest at an end.
  prove s * ((t - d * low) * (d * high - t)) >= 0

  rate = s * d * (low + high) - d * top
  prove rate * t <= max(rate * (d * low), rate * (d * high))
}

// Two numbers whose product is s add up to at least twice its root.
proof fn twice_root_is_below(s: F64, a: Int, b: Int, d: Int) {
  require rounding.is_sound(), d > 0, s.is_finite(), s >= 0.0, a >= 0, b >= 0
  require a * b == d * d * one() * units(s)

  claim is_at_least(a + b, d, 2.0 * sqrt_down(s))

  rounding.root_is_bounded(s)
  rounding.doubling_is_exact(sqrt_down(s))
  (r, largest) = (units(sqrt_down(s)), units(F64.max_value()))
  meaning.units_of_constants()
  meaning.units_keep_order(s, F64.max_value())
  meaning.roots_keep_order(2 * r, largest)
  meaning.roots_keep_order(2 * d * r, a + b)
}

proof fn root_slope_is_positive(low: F64, high: F64) {
  require 0.0 <= low <= high, high > 0.0, high.is_finite()

  claim 1.0 / (low.sqrt() + high.sqrt()) > 0.0

  prove 0.0 <= low.sqrt() <= high.sqrt() <= F64.max_value().sqrt() <= 1e155
  prove high.sqrt() > 0.0

  total = low.sqrt() + high.sqrt()
  prove high.sqrt() <= total <= 1e155 + high.sqrt() <= 1e155 + 1e155
  prove 1.0 / total >= 1.0 / 1e156
}

proof fn root_follows_line(x: Estimate, s: F64) {
  require rounding.is_sound(), x.range.low >= 0.0, s > 0.0

  claim every case: Case {
    if is_possible(case, :root, x, x) {
      follows_line(case, s, root_gap(x.range, s), interval.root(x.range))
    }
  } by {
    interval.root_holds(x.range, case.x, case.z, case.scenario.denominator)
    if s.is_finite() {
      root_gap_holds(x.range, s, case.x, case.z, case.scenario.denominator)
    }
  }
}

// r / d is the root of t / d.
proof fn root_gap_holds(range: Range, s: F64, t: Int, r: Int, d: Int) {
  require rounding.is_sound(), d > 0, s.is_finite(), s > 0.0, range.is_finite()
  require 0.0 <= range.low <= range.high
  require range.holds(t, d), r >= 0, r * r == t * d * one()

  (gap, distance) = (root_gap(range, s), one() * r - units(s) * t)
  claim gap.holds(distance, d * one())

  meaning.units_of_constants()
  root_peak(units(s), t, r, d, one())
  prove distance * units(s) <= units(0.25) * (d * one()) * one()
  rounding.bounds_divide(0.25, s, distance, d * one())
  (at_low, at_high) = (
    add_down(sqrt_down(range.low), -mul_up(s, range.low)),
    add_down(sqrt_down(range.high), -mul_up(s, range.high)),
  )
  root_end(range.low, s, at_low, at_high, d)
  root_end(range.high, s, at_low, at_high, d)
  if gap.low.is_finite() {
    ends = (d * units(range.low), d * units(range.high))
    roots = (d * one() * units(sqrt_down(range.low)), d * one() * units(sqrt_down(range.high)))
    prove (one() * r) * (one() * r) == (d * one() * one() * one()) * t
    concave_is_above(
      ends,
      roots,
      t,
      one() * r,
      d * one() * one() * one(),
      d * one() * units(gap.low),
      units(s),
    )
  }
}

proof fn root_peak(s: Int, t: Int, r: Int, d: Int, unit: Int) {
  require d > 0, unit > 0, r * r == t * d * unit

  claim 4 * s * (unit * r - s * t) <= d * unit * unit * unit

  prove (2 * s * r - d * unit * unit) * (2 * s * r - d * unit * unit) >= 0
}

// The lower of a and b is below the gap at this end, if one of them is the end's own bound.
proof fn root_end(end: F64, s: F64, a: F64, b: F64, d: Int) {
  own = add_down(sqrt_down(end), -mul_up(s, end))

  require rounding.is_sound(), d > 0, s.is_finite(), end.is_finite(), end >= 0.0
  require identical(a, own) or identical(b, own)

  root = d * one() * units(sqrt_down(end))
  claim is_at_least(root - units(s) * (d * units(end)), d * one(), min(a, b))
  claim root * root <= (d * one() * one() * one()) * (d * units(end))

  rounding.root_is_bounded(end)
  rounding.product_is_bounded(s, end)
  meaning.smaller_fraction(
    units(s) * (d * units(end)),
    d,
    units(s) * units(end),
    one(),
    mul_up(s, end),
  )
  rounding.bounds_add_up(
    sqrt_down(end),
    -mul_up(s, end),
    root,
    -units(s) * (d * units(end)),
    d * one(),
  )
  meaning.greater_bound(root - units(s) * (d * units(end)), d * one(), a, b)
}

// A line that's below sqrt(c * t) at both ends is below it between them.
proof fn concave_is_above(
  ends: (Int, Int),
  roots: (Int, Int),
  t: Int,
  r: Int,
  c: Int,
  start: Int,
  s: Int,
) {
  require c > 0, 0 <= ends.0 <= t <= ends.1, r >= 0, r * r == c * t
  require roots.0 * roots.0 <= c * ends.0, start + s * ends.0 <= roots.0
  require roots.1 * roots.1 <= c * ends.1, start + s * ends.1 <= roots.1

  claim start + s * t <= r

  if r > 0 {
    // The tangent at t is above the curve, and so above the line at both ends.
    prove (roots.0 - r) * (roots.0 - r) >= 0 and (roots.1 - r) * (roots.1 - r) >= 0
    rate = 2 * r * s - c
    prove rate * t <= max(rate * ends.0, rate * ends.1)
  }
}

proof fn plain_quotient_holds(x: Estimate, y: Estimate) {
  require rounding.is_sound(), not y.range.has(0.0)

  claim holds_quotients(interval.quotient(x.range, y.range), x, y)

  prove every case: Case {
    if is_possible(case, :quotient, x, y) {
      interval.quotient(x.range, y.range).holds(case.z, case.scenario.denominator)
    }
  } by {
    interval.quotient_holds(x.range, y.range, case.x, case.y, case.z, case.scenario.denominator)
  }
}

spec fn holds_quotients(range: Range, x: Estimate, y: Estimate) -> Bool {
  every case: Case {
    if is_possible(case, :quotient, x, y) { range.holds(case.z, case.scenario.denominator) }
  }
}

// 1 / y may need a finer denominator than x, y and their quotient do.
proof fn quotient_is_enclosed(
  outcome: Estimate?,
  x: Estimate,
  y: Estimate,
  inverse: Estimate,
  plain: Range,
) {
  require rounding.is_sound(), not y.range.has(0.0), holds_quotients(plain, x, y)
  require encloses(inverse, :reciprocal, y, y)
  require encloses_within(plain, outcome, :product, x, inverse)

  claim encloses(outcome, :quotient, x, y)

  if outcome is some(z) {
    prove every case: Case {
      if is_possible(case, :quotient, x, y) { z.holds(case.scenario, case.z) }
    } by {
      (k, d) = (case.y.abs(), case.scenario.denominator)
      (finer, inverted) = (case.scenario.refined(k), case.y.sign() * (d * one()) * (d * one()))

      // Nothing changes its value over the finer denominator.
      refining_keeps_values(x, case.scenario, case.x, k)
      refining_keeps_values(y, case.scenario, case.y, k)
      refining_keeps_values(z, case.scenario, case.z, k)
      first = Case { scenario: finer, x: k * case.y, y: k * case.y, z: inverted }
      prove first.follows(:reciprocal)
      prove inverse.holds(first.scenario, first.z)
      second = Case { scenario: finer, x: k * case.x, y: inverted, z: k * case.z }
      prove second.follows(:product)
      meaning.same_fraction(case.z, d, second.z, finer.denominator, plain.low, plain.high)
    }
  }
}

proof fn refining_keeps_values(x: Estimate, scenario: Scenario, n: Int, k: Int) {
  require k > 0

  claim x.holds(scenario.refined(k), k * n) == x.holds(scenario, n)

  d = scenario.denominator

  terms.refined_value(x.terms, scenario, scenario.refined(k), k)
  prove x.range.holds(k * n, k * d) == x.range.holds(n, d)
}

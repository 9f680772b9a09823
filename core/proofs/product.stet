// Why a product's estimate holds its true result.
part of estimate

// In squared units, the least that the agreeing products can add up to, and the most that the
// opposing ones can.
spec data Pushes { agreeing: Int, opposing: Int }

spec fn pushes(agreeing: F64, opposing: F64, error: Tally) -> Pushes {
  Pushes {
    agreeing: one() * (units(agreeing) - error.added.total),
    opposing: one() * (units(opposing) + error.added.total),
  }
}

spec fn allows_for(after: Pushes, before: Pushes, push: Int) -> Bool {
  after.agreeing <= before.agreeing + max(push, 0)
    and after.opposing >= before.opposing + min(push, 0)
}

// Whether p / d times q / d is within `reach` of zero, less the pushes the other way.
spec fn is_limited(p: Int, q: Int, d: Int, reach: Int, pushed: Pushes) -> Bool {
  d * d * (pushed.agreeing - reach) <= p * q <= d * d * (reach + pushed.opposing)
}

spec fn limit_product(pushed: Pushes, xs: [Term], ys: [Term]) -> Bool {
  opaque

  every scenario: Scenario { limit_product_in(scenario, pushed, xs, ys) }
}

spec fn limit_product_in(scenario: Scenario, pushed: Pushes, xs: [Term], ys: [Term]) -> Bool {
  reach = terms.total_weight(xs) * terms.total_weight(ys)
  is_limited(
    terms.value(xs, scenario),
    terms.value(ys, scenario),
    scenario.denominator,
    reach,
    pushed,
  )
}

spec fn holds_distance_product(range: Range, x: Estimate, y: Estimate) -> Bool {
  every case: Case {
    if x.holds(case.scenario, case.x) and y.holds(case.scenario, case.y) {
      holds_distance_product_in(case, range, x, y)
    }
  }
}

spec fn holds_distance_product_in(case: Case, range: Range, x: Estimate, y: Estimate) -> Bool {
  d = case.scenario.denominator
  range.holds((case.x - d * units(x.center)) * (case.y - d * units(y.center)), d * d * one())
}

// (p + more_p) * (q + more_q) has two cross products, and each is within its factors' limits.
proof fn cross_products(
  p: Int,
  q: Int,
  more_p: Int,
  more_q: Int,
  xs: (Int, Int),
  ys: (Int, Int),
  d: Int,
) {
  require p.abs() <= d * xs.0, more_p.abs() <= d * xs.1, q.abs() <= d * ys.0
  require more_q.abs() <= d * ys.1

  claim (p * more_q + more_p * q).abs() <= d * d * (xs.0 * ys.1 + xs.1 * ys.0)

  meaning.product_bound(p, more_q, d * xs.0, d * ys.1)
  meaning.product_bound(more_p, q, d * xs.1, d * ys.0)
}

// One more unknown, e / d, with the weights a and b.
proof fn one_more_push(
  p: Int,
  q: Int,
  p_limit: Int,
  q_limit: Int,
  a: Int,
  b: Int,
  e: Int,
  d: Int,
  before: Pushes,
  after: Pushes,
) {
  require e.abs() <= d, p.abs() <= d * p_limit, q.abs() <= d * q_limit
  require is_limited(p, q, d, p_limit * q_limit, before), allows_for(after, before, a * b)

  claim is_limited(p + a * e, q + b * e, d, (p_limit + a.abs()) * (q_limit + b.abs()), after)

  cross_products(p, q, a * e, b * e, (p_limit, a.abs()), (q_limit, b.abs()), d)
  meaning.product_bound(e, e, d, d)
  prove a.abs() * b.abs() == (a * b).abs()
  prove (d * d) * min(a * b, 0) <= (a * b) * (e * e) <= (d * d) * max(a * b, 0)
  prove d * d * after.agreeing <= d * d * (before.agreeing + max(a * b, 0))
  prove d * d * after.opposing >= d * d * (before.opposing + min(a * b, 0))
}

proof fn push_step(
  xs: [Term],
  i: Int,
  a: F64,
  ys: [Term],
  j: Int,
  b: F64,
  unknown: Int,
  before: Pushes,
  after: Pushes,
) {
  require terms.is_visited(xs, i, unknown, a), terms.is_visited(ys, j, unknown, b)
  require limit_product(before, xs[..i], ys[..j]), allows_for(after, before, units(a) * units(b))

  (new_xs, new_ys) = (xs[..terms.past(xs, i, unknown)], ys[..terms.past(ys, j, unknown)])
  claim limit_product(after, new_xs, new_ys)

  prove every scenario: Scenario { limit_product_in(scenario, after, new_xs, new_ys) } by {
    terms.visit_adds(xs, i, unknown, a, scenario)
    terms.visit_adds(ys, j, unknown, b, scenario)
    terms.value_is_bounded(xs[..i], scenario)
    (p, q) = (terms.value(xs[..i], scenario), terms.value(ys[..j], scenario))
    (p_limit, q_limit) = (terms.total_weight(xs[..i]), terms.total_weight(ys[..j]))
    (e, d) = (scenario.unknown(unknown), scenario.denominator)
    one_more_push(p, q, p_limit, q_limit, units(a), units(b), e, d, before, after)
  }
}

// The operands' own errors widen the limit, as an unknown that isn't shared would.
proof fn errors_widen(case: Case, x: Estimate, y: Estimate, pushed: Pushes) {
  (scenario, d) = (case.scenario, case.scenario.denominator)

  require x.holds(scenario, case.x), y.holds(scenario, case.y)
  require limit_product(pushed, x.terms, y.terms)

  (dx, dy) = (case.x - d * units(x.center), case.y - d * units(y.center))
  claim is_limited(dx, dy, d, x.total_weight() * y.total_weight(), pushed)

  prove limit_product_in(scenario, pushed, x.terms, y.terms) by {
    unfold limit_product(pushed, x.terms, y.terms)
  }

  terms.value_is_bounded(x.terms, scenario)
  terms.value_is_bounded(y.terms, scenario)
  (p, q) = (terms.value(x.terms, scenario), terms.value(y.terms, scenario))
  (xs, ys) =
    ((terms.total_weight(x.terms), units(x.error)), (terms.total_weight(y.terms), units(y.error)))
  prove xs.1 >= 0 and ys.1 >= 0
  prove x.total_weight() * y.total_weight() == (xs.0 + xs.1) * (ys.0 + ys.1)
  cross_products(p, q, dx - p, dy - q, xs, ys, d)
  meaning.product_bound(dx - p, dy - q, d * xs.1, d * ys.1)
}

proof fn terms_limit_distances(
  x: Estimate,
  y: Estimate,
  agreeing: F64,
  opposing: F64,
  error: Tally,
  by_terms: Range,
) {
  radii = mul_up(radius(x.terms, x.error), radius(y.terms, y.error))
  reach = add_up(radii, error.bound())

  require rounding.is_sound(), error.added.count <= 1 << 53
  require identical(by_terms, Range {
    low: -add_up(reach, -agreeing),
    high: add_up(reach, opposing),
  })

  require not error.is_finite()
    or (agreeing.is_finite()
      and opposing.is_finite()
      and limit_product(pushes(agreeing, opposing, error), x.terms, y.terms))

  claim every case: Case {
    if x.holds(case.scenario, case.x) and y.holds(case.scenario, case.y) {
      holds_distance_product_in(case, by_terms, x, y)
    }
  } by {
    d = case.scenario.denominator
    prove units(x.error) >= 0 and units(y.error) >= 0
    radius_is_enough(x.terms, x.error)
    radius_is_enough(y.terms, y.error)
    (weights, total) = (x.total_weight() * y.total_weight(), error.added.total)
    rounding.sizes_multiply(
      radius(x.terms, x.error),
      radius(y.terms, y.error),
      x.total_weight(),
      y.total_weight(),
    )
    prove is_at_most(one() * total, one(), error.bound())
    rounding.bounds_add_up(radii, error.bound(), weights, one() * total, one())
    if error.is_finite() {
      errors_widen(case, x, y, pushes(agreeing, opposing, error))
      rounding.bounds_add_up(
        reach,
        -agreeing,
        weights + one() * total,
        one() * units(-agreeing),
        one(),
      )
      rounding.bounds_add_up(
        reach,
        opposing,
        weights + one() * total,
        one() * units(opposing),
        one(),
      )
      both = (case.x - d * units(x.center)) * (case.y - d * units(y.center))
      prove units(-agreeing) == -units(agreeing)
      prove is_at_most(
        weights + one() * total + one() * units(-agreeing),
        one(),
        add_up(reach, -agreeing),
      )
      prove -both <= d * d * (weights + one() * total + one() * units(-agreeing))
      meaning.smaller_fraction(
        -both,
        d * d,
        weights + one() * total + one() * units(-agreeing),
        one(),
        add_up(reach, -agreeing),
      )
      meaning.smaller_fraction(
        both,
        d * d,
        weights + one() * total + one() * units(opposing),
        one(),
        add_up(reach, opposing),
      )
      prove is_at_least(both, d * d * one(), by_terms.low)
    } else {
      rounding.sum_stays_lost(radii, error.bound())
      rounding.sum_stays_lost(reach, -agreeing)
      rounding.sum_stays_lost(reach, opposing)
      prove not by_terms.low.is_finite() and not (by_terms.low > 0.0)
    }
  }
}

proof fn one_value_is_equal(case: Case, x: Estimate, y: Estimate) {
  require x.holds(case.scenario, case.x), y.holds(case.scenario, case.y)

  claim if is_one_value(x, y) { case.x == case.y and units(x.center) == units(y.center) }
}

proof fn multiply_holds(x: Range, y: Range, is_square: Bool, m: Int, n: Int, d: Int) {
  require rounding.is_sound(), d > 0, x.holds(m, d), y.holds(n, d), not is_square or m == n

  claim multiply(x, y, is_square).holds(m * n, d * d * one())

  if is_square { interval.square_holds(x, m, d) } else { interval.product_holds(x, y, m, n, d) }
}

proof fn ranges_limit_distances(x: Estimate, y: Estimate) {
  require rounding.is_sound()

  by_ranges = multiply(distance(x), distance(y), is_one_value(x, y))
  claim every case: Case {
    if x.holds(case.scenario, case.x) and y.holds(case.scenario, case.y) {
      holds_distance_product_in(case, by_ranges, x, y)
    }
  } by {
    d = case.scenario.denominator
    one_value_is_equal(case, x, y)
    interval.sum_holds(x.range, interval.point(-x.center), case.x, d * units(-x.center), d)
    interval.sum_holds(y.range, interval.point(-y.center), case.y, d * units(-y.center), d)
    (dx, dy) = (case.x - d * units(x.center), case.y - d * units(y.center))
    multiply_holds(distance(x), distance(y), is_one_value(x, y), dx, dy, d)
  }
}

proof fn plain_product_holds(x: Estimate, y: Estimate) {
  require rounding.is_sound()

  plain = multiply(x.range, y.range, is_one_value(x, y))
  claim every case: Case {
    if is_possible(case, :product, x, y) { plain.holds(case.z, case.scenario.denominator) }
  } by {
    d = case.scenario.denominator
    one_value_is_equal(case, x, y)
    multiply_holds(x.range, y.range, is_one_value(x, y), case.x, case.y, d)
  }
}

// An operand's distance from its terms, times a factor.
proof fn scaled_error(x: Estimate, scenario: Scenario, n: Int, factor: F64) {
  (d, bound) = (scenario.denominator, mul_up(factor.abs(), x.error))

  require rounding.is_sound(), x.holds(scenario, n), bound.is_finite()

  own_error = n - d * units(x.center) - terms.value(x.terms, scenario)
  claim (units(factor) * own_error).abs() <= d * one() * units(bound).abs()

  prove factor.is_finite() by {
    if not factor.is_finite() { rounding.product_stays_lost(factor.abs(), x.error) }
  }

  rounding.product_is_bounded(factor.abs(), x.error)
  meaning.product_bound(units(factor), own_error, units(factor.abs()), d * units(x.error))
  prove d * (units(factor.abs()) * units(x.error)) <= d * (one() * units(bound).abs())
}

proof fn product_is_near(
  x: Estimate,
  y: Estimate,
  bend: Range,
  center: F64,
  linear: [Term],
  slack: Int,
  error: F64,
) {
  (curvature, curvature_error) =
    (interval.center_and_radius(bend).0, interval.center_and_radius(bend).1)
  (of_x, of_y) = (mul_up(y.center.abs(), x.error), mul_up(x.center.abs(), y.error))
  center_miss = units(x.center) * units(y.center) + one() * (units(curvature) - units(center))
  spare =
    units(error) - slack - units(curvature_error).abs() - units(of_x).abs() - units(of_y).abs()

  require rounding.is_sound(), holds_distance_product(bend, x, y)
  require curvature.is_finite(), curvature_error.is_finite(), of_x.is_finite(), of_y.is_finite()
  require terms.are_combined(linear, y.center, x.terms, x.center, y.terms, slack)
  require center_miss.abs() <= one() * spare

  claim every case: Case {
    if is_possible(case, :product, x, y) { is_near(case, center, linear, error) }
  } by {
    (scenario, d) = (case.scenario, case.scenario.denominator)
    (cx, cy) = (units(x.center), units(y.center))
    (dx, dy) = (case.x - d * cx, case.y - d * cy)
    (p, q) = (terms.value(x.terms, scenario), terms.value(y.terms, scenario))
    interval.radius_reaches(bend, dx * dy, d * d * one())
    terms.combined_in(scenario, linear, y.center, x.terms, x.center, y.terms, slack)
    scaled_error(x, scenario, case.x, y.center)
    scaled_error(y, scenario, case.y, x.center)
    meaning.product_bound(d, center_miss, d, one() * spare)

    // All that's missed, apart from the curvature.
    straight = d * center_miss
      + cy * (dx - p)
      + cx * (dy - q)
      + (cy * p + cx * q - one() * terms.value(linear, scenario))
    straight_limit = d * one() * (units(error) - units(curvature_error).abs())
    meaning.product_bound(d, straight, d, straight_limit)
    miss = case.z - d * units(center) - terms.value(linear, scenario)

    // What's missed is that, and how far dx * dy is from the middle of its range.
    prove (d * one()) * miss == d * straight + (dx * dy - d * d * one() * units(curvature))
    meaning.cancel_factor(d * one(), miss, d * units(error))
  }
}

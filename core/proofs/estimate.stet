// Why each operation's estimate holds its true result.
part of estimate

proof fn range_is_reached(range: Range) {
  require rounding.is_sound()

  claim every case: Case {
    (center, radius) = interval.center_and_radius(range)
    d = case.scenario.denominator
    if range.holds(case.z, d) and center.is_finite() and radius.is_finite() {
      (case.z - d * units(center)).abs() <= d * units(radius)
    }
  } by {
    interval.radius_reaches(range, case.z, case.scenario.denominator)
  }
}

proof fn fold_holds(x: Estimate, kept: [Term], error: F64) {
  slack = terms.total_weight(x.terms) - terms.total_weight(kept)

  require terms.are_near(kept, x.terms, slack), units(error) >= units(x.error) + slack

  claim every case: Case {
    d = case.scenario.denominator
    if x.holds(case.scenario, case.z) {
      (case.z - d * units(x.center) - terms.value(kept, case.scenario)).abs() <= d * units(error)
    }
  }
}

pub proof fn tolerance_is_held(center: F64, tolerance: F64) {
  require rounding.is_sound(), center.is_finite(), tolerance.is_finite()

  claim every case: Case {
    d = case.scenario.denominator
    if (case.z - d * units(center)).abs() <= d * units(tolerance) {
      interval.around(center, tolerance).holds(case.z, d)
    }
  } by {
    interval.around_holds(center, tolerance, case.z, case.scenario.denominator)
  }
}

proof fn reach_holds(center: F64, linear: [Term], error: F64) {
  require rounding.is_sound()

  reach = radius(linear, error)
  claim if reach.is_finite() { error.is_finite() }
  claim every case: Case {
    if center.is_finite() and reach.is_finite() and is_near(case, center, linear, error) {
      interval.around(center, reach).holds(case.z, case.scenario.denominator)
    }
  } by {
    terms.value_is_bounded(linear, case.scenario)
    interval.around_holds(center, reach, case.z, case.scenario.denominator)
  }

  radius_is_enough(linear, error)
}

proof fn radius_is_enough(linear: [Term], error: F64) {
  require rounding.is_sound()

  claim if radius(linear, error).is_finite() { error.is_finite() }
  claim if error.is_finite() {
    is_at_most(terms.total_weight(linear) + units(error), 1, radius(linear, error))
  }

  rounding.bounds_add_up(terms.radius(linear), error, terms.total_weight(linear), units(error), 1)
  if not error.is_finite() { rounding.sum_stays_lost(terms.radius(linear), error) }
}

proof fn plain_sums_hold(x: Estimate, y: Estimate) {
  require rounding.is_sound()

  claim every case: Case {
    if is_possible(case, :sum, x, y) {
      interval.sum(x.range, y.range).holds(case.z, case.scenario.denominator)
    }
  } by {
    interval.sum_holds(x.range, y.range, case.x, case.y, case.scenario.denominator)
  }

  claim every case: Case {
    if is_possible(case, :difference, x, y) {
      interval.sum(x.range, interval.negation(y.range)).holds(case.z, case.scenario.denominator)
    }
  } by {
    interval.negation_holds(y.range, case.y, case.scenario.denominator)
  }
}

proof fn sum_is_near(
  x: Estimate,
  sign: F64,
  y: Estimate,
  center: F64,
  linear: [Term],
  slack: Int,
  error: F64,
) {
  (k, operation) = (
    if sign == 1.0 { 1 } else { -1 },
    if sign == 1.0 { Operation.sum } else { Operation.difference },
  )

  require sign == 1.0 or sign == -1.0
  require terms.are_combined(linear, 1.0, x.terms, sign, y.terms, slack)
  require units(error)
    >= units(x.error)
      + units(y.error)
      + slack
      + (units(x.center) + units(sign * y.center) - units(center)).abs()

  claim every case: Case {
    if is_possible(case, operation, x, y) { is_near(case, center, linear, error) }
  } by {
    (scenario, d) = (case.scenario, case.scenario.denominator)
    meaning.units_of_constants()
    meaning.units_of_signed(sign, y.center)
    terms.combined_in(scenario, linear, 1.0, x.terms, sign, y.terms, slack)
    miss = terms.value(x.terms, scenario)
      + k * terms.value(y.terms, scenario)
      - terms.value(linear, scenario)
    prove (one() * miss).abs() <= one() * (slack * d)
    prove miss.abs() <= slack * d
    center_miss = units(x.center) + k * units(y.center) - units(center)
    meaning.product_bound(d, center_miss, d, center_miss.abs())
    prove d * units(error) >= d * (units(x.error) + units(y.error) + slack + center_miss.abs())
  }
}

// A shift is a sum with a constant, and scaling is a product with one.
proof fn constant_is_enclosed(outcome: Estimate?, x: Estimate, value: F64, constant: Estimate) {
  require identical(constant, of_range(interval.point(value)))

  claim if encloses(outcome, :sum, x, constant) { encloses(outcome, :shift(value), x, x) }
  claim if encloses(outcome, :product, x, constant) { encloses(outcome, :scale(value), x, x) }

  if rounding.is_sound() and outcome is some(z) {
    prove every case: Case {
      (if encloses(outcome, :sum, x, constant) and is_possible(case, :shift(value), x, x) {
        z.holds(case.scenario, case.z)
      })
        and (if encloses(outcome, :product, x, constant)
            and is_possible(case, :scale(value), x, x) {
              z.holds(case.scenario, case.z)
            })
    } by {
      n = case.scenario.denominator * units(value)
      (alone, with_constant) = (Case { ..case, z: n }, Case { ..case, y: n })
      prove constant.holds(alone.scenario, alone.z)

      prove if is_possible(case, :scale(value), x, x) {
        is_possible(with_constant, :product, x, constant)
      }
    }
  }
}

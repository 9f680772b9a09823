// Why each operation's estimate holds its true result.
part of estimate

proof fn range_is_reached(range: Range) {
  require rounding.is_sound()

  claim every case: Case {
    (center, radius) = interval.center_and_radius(range)
    d = case.scenario.denominator
    if range.holds(case.z, d) and center.is_finite() and radius.is_finite() {
      (case.z - d * units(center)).abs() <= d * units(radius)
    }
  } by {
    interval.radius_reaches(range, case.z, case.scenario.denominator)
  }
}

proof fn fold_holds(x: Estimate, kept: [Term], error: F64) {
  slack = terms.total_weight(x.terms) - terms.total_weight(kept)

  require terms.are_near(kept, x.terms, slack), units(error) >= units(x.error) + slack

  claim every case: Case {
    d = case.scenario.denominator
    if x.holds(case.scenario, case.z) {
      (case.z - d * units(x.center) - terms.value(kept, case.scenario)).abs() <= d * units(error)
    }
  }
}

pub proof fn tolerance_is_held(center: F64, tolerance: F64) {
  require rounding.is_sound(), center.is_finite(), tolerance.is_finite()

  claim every case: Case {
    d = case.scenario.denominator
    if (case.z - d * units(center)).abs() <= d * units(tolerance) {
      interval.around(center, tolerance).holds(case.z, d)
    }
  } by {
    interval.around_holds(center, tolerance, case.z, case.scenario.denominator)
  }
}

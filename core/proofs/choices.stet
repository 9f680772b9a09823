// Why an absolute value's, a minimum's and a maximum's estimates hold their true results.
part of estimate

proof fn negation_holds(x: Estimate, negated: Estimate) {
  require terms.are_finite(x.terms), is_negated(negated, x)
  require identical(negated.range, interval.negation(x.range)), identical(negated.error, x.error)

  claim holds_negations(negated, x)

  prove every case: Case {
    if x.holds(case.scenario, case.x) { negated.holds(case.scenario, -case.x) }
  } by {
    terms.negated_value(x.terms, negated.terms, case.scenario)
    interval.negation_holds(x.range, case.x, case.scenario.denominator)
  }
}

proof fn corner_follows_line(x: Estimate, left: F64, s: F64, plain: Range) {
  require rounding.is_sound(), x.range.low < 0.0 < x.range.high
  require left == 0.0 or left == -1.0, left <= s <= 1.0
  require identical(plain, Range { low: 0.0, high: max(left * x.range.low, x.range.high) })

  claim every case: Case {
    if x.holds(case.scenario, case.x) and case.z == corner_value(left, case.x) {
      follows_line(case, s, corner_gap(x.range, left, s), plain)
    }
  } by {
    d = case.scenario.denominator
    corner_gap_holds(x.range, left, s, case.x, d)
    left_end(left, x.range.low)
    meaning.greater_bound(case.z, d, left * x.range.low, x.range.high)
  }
}

proof fn left_end(left: F64, low: F64) {
  require left == 0.0 or left == -1.0, low.is_finite(), low < 0.0

  claim (left * low).is_finite() and units(left * low) == corner_value(left, units(low))

  meaning.units_of_signed(left, low)
}

proof fn corner_gap_holds(range: Range, left: F64, s: F64, t: Int, d: Int) {
  require rounding.is_sound(), d > 0, range.is_finite(), range.low < 0.0 < range.high
  require left == 0.0 or left == -1.0, left <= s <= 1.0, range.holds(t, d)

  distance = one() * corner_value(left, t) - units(s) * t
  claim corner_gap(range, left, s).holds(distance, d * one())

  meaning.units_of_constants()
  meaning.units_keep_order(left, s)
  meaning.units_keep_order(s, 1.0)
  meaning.equal_units(left, -1.0)
  (at_low, at_high) =
    (add_up(left * range.low, mul_up(-s, range.low)), add_up(range.high, mul_up(-s, range.high)))
  if t >= 0 {
    prove 0 <= (one() - units(s)) * t <= (one() - units(s)) * (d * units(range.high))
    corner_end(range.high, range.high, s, distance, d)
  } else {
    rate = units(s) - units(left)
    prove 0 <= rate * -t <= rate * -(d * units(range.low))
    left_end(left, range.low)
    corner_end(left * range.low, range.low, s, distance, d)
  }

  meaning.greater_bound(distance, d * one(), at_low, at_high)
}

// The function has this value at this end.
proof fn corner_end(value: F64, end: F64, s: F64, distance: Int, d: Int) {
  require rounding.is_sound(), d > 0, value.is_finite(), end.is_finite(), s.is_finite()
  require distance <= d * (one() * units(value) - units(s) * units(end))

  claim is_at_most(distance, d * one(), add_up(value, mul_up(-s, end)))

  line = units(-s) * units(end)
  rounding.product_is_bounded(-s, end)
  rounding.bounds_add_up(value, mul_up(-s, end), one() * units(value), line, one())
}

proof fn ranges_settle(x: Estimate, y: Estimate) {
  claim if x.range.high <= y.range.low { is_never_above(x, y) }

  if x.range.high <= y.range.low { meaning.units_keep_order(x.range.high, y.range.low) }
}

// Whether `signed` has the sign of x - y.
spec fn has_sign_of_difference(signed: Estimate, x: Estimate, y: Estimate) -> Bool {
  (not signed.range.high <= 0.0 or is_never_above(x, y))
    and (not signed.range.low >= 0.0 or is_never_above(y, x))
}

// This and the other lemmas whose names end in `_in` apply a fact about every case to one.
proof fn enclosed_in(case: Case, z: Estimate, operation: Operation, x: Estimate, y: Estimate) {
  require rounding.is_sound(), encloses(z, operation, x, y), is_possible(case, operation, x, y)

  claim z.holds(case.scenario, case.z)
}

proof fn difference_settles(lead: Estimate, x: Estimate, y: Estimate) {
  require rounding.is_sound(), encloses(lead, :difference, x, y)

  claim if lead.range.high <= 0.0 { is_never_above(x, y) }
  claim if lead.range.low >= 0.0 { is_never_above(y, x) }

  prove every case: Case {
    if lead.range.high <= 0.0
        and x.holds(case.scenario, case.x)
        and y.holds(case.scenario, case.y) {
      case.x <= case.y
    }
  } by {
    enclosed_in(Case { ..case, z: case.x - case.y }, lead, :difference, x, y)
  }

  prove every case: Case {
    if lead.range.low >= 0.0 and y.holds(case.scenario, case.x) and x.holds(case.scenario, case.y) {
      case.x <= case.y
    }
  } by {
    enclosed_in(Case { ..case, x: case.y, y: case.x, z: case.y - case.x }, lead, :difference, x, y)
  }
}

// Over twice the denominator, a half has the numerator that the whole had.
proof fn half_holds(half: Estimate, x: Estimate, scenario: Scenario, n: Int) {
  require rounding.is_sound(), encloses(half, :scale(0.5), x, x), x.holds(scenario, n)

  claim half.holds(scenario.refined(2), n)

  meaning.units_of_half()
  refining_keeps_values(x, scenario, n, 2)
  enclosed_in(
    Case { scenario: scenario.refined(2), x: 2 * n, y: 2 * n, z: n },
    half,
    :scale(0.5),
    x,
    x,
  )
}

proof fn halves_keep_order(half_x: Estimate, half_y: Estimate, x: Estimate, y: Estimate) {
  require rounding.is_sound()
  require encloses(half_x, :scale(0.5), x, x), encloses(half_y, :scale(0.5), y, y)

  claim if is_never_above(half_x, half_y) { is_never_above(x, y) }

  prove every case: Case {
    if is_never_above(half_x, half_y)
        and x.holds(case.scenario, case.x)
        and y.holds(case.scenario, case.y) {
      case.x <= case.y
    }
  } by {
    half_holds(half_x, x, case.scenario, case.x)
    half_holds(half_y, y, case.scenario, case.y)
    ordered_in(Case { ..case, scenario: case.scenario.refined(2) }, half_x, half_y)
  }
}

proof fn ordered_in(case: Case, x: Estimate, y: Estimate) {
  require is_never_above(x, y), x.holds(case.scenario, case.x), y.holds(case.scenario, case.y)

  claim case.x <= case.y
}

proof fn difference_is_reversed(reversed: Estimate, lead: Estimate, x: Estimate, y: Estimate) {
  require rounding.is_sound(), encloses(lead, :difference, x, y), holds_negations(reversed, lead)

  claim encloses(reversed, :difference, y, x)

  prove every case: Case {
    if is_possible(case, :difference, y, x) { reversed.holds(case.scenario, case.z) }
  } by {
    enclosed_in(Case { ..case, x: case.y, y: case.x, z: -case.z }, lead, :difference, x, y)
    negated_in(Case { ..case, x: -case.z }, reversed, lead)
  }
}

proof fn negated_in(case: Case, negated: Estimate, x: Estimate) {
  require holds_negations(negated, x), x.holds(case.scenario, case.x)

  claim negated.holds(case.scenario, -case.x)
}

proof fn cornered_in(case: Case, z: Estimate, x: Estimate, left: F64) {
  require holds_corner(z, x, left), x.holds(case.scenario, case.x)
  require case.z == corner_value(left, case.x)

  claim z.holds(case.scenario, case.z)
}

proof fn enclosed_within_in(
  case: Case,
  plain: Range,
  z: Estimate,
  operation: Operation,
  x: Estimate,
  y: Estimate,
) {
  require rounding.is_sound(), encloses_within(plain, z, operation, x, y)
  require is_possible(case, operation, x, y), plain.holds(case.z, case.scenario.denominator)

  claim z.holds(case.scenario, case.z)
}

proof fn excess_corrects(
  z: Estimate,
  usual: Estimate,
  sign: F64,
  lead: Estimate,
  excess: Estimate,
  plain: Range,
) {
  require rounding.is_sound(), holds_corner(excess, lead, 0.0)
  require sign != 1.0 or encloses_within(plain, z, :sum, usual, excess)
  require sign != -1.0 or encloses_within(plain, z, :difference, usual, excess)

  claim is_corrected(z, usual, sign, lead, plain)

  prove every case: Case {
    if usual.holds(case.scenario, case.x)
        and lead.holds(case.scenario, case.y)
        and follows_correction(case, sign, plain) {
      z.holds(case.scenario, case.z)
    }
  } by {
    cornered_in(Case { ..case, x: case.y, z: max(case.y, 0) }, excess, lead, 0.0)
    operation = if sign == 1.0 { Operation.sum } else { Operation.difference }
    enclosed_within_in(Case { ..case, y: max(case.y, 0) }, plain, z, operation, usual, excess)
  }
}

proof fn corrected_in(
  case: Case,
  z: Estimate,
  usual: Estimate,
  sign: F64,
  lead: Estimate,
  plain: Range,
) {
  require is_corrected(z, usual, sign, lead, plain), follows_correction(case, sign, plain)
  require usual.holds(case.scenario, case.x), lead.holds(case.scenario, case.y)

  claim z.holds(case.scenario, case.z)
}

// Whether z is x, with its range cut down to `plain`.
spec fn is_narrowed(z: Estimate, x: Estimate, plain: Range) -> Bool {
  keeps_all_of(z, x) and identical(z.range, interval.intersection(x.range, plain))
}

proof fn choice_is_enclosed(
  outcome: Estimate?,
  operation: Operation,
  x: Estimate,
  y: Estimate,
  standing: Standing,
  plain: Range,
) {
  is_least = operation is :minimum
  sign = if is_least { -1.0 } else { 1.0 }
  (if_below, if_above) = (if is_least { x } else { y }, if is_least { y } else { x })

  require rounding.is_sound(), operation is :minimum | :maximum, standing.is_true_of(x, y)
  require identical(
    plain,
    if is_least { interval.minimum(x.range, y.range) } else { interval.maximum(x.range, y.range) },
  )
  require if outcome is some(z) {
    match standing {
      :never_above => is_narrowed(z, if_below, plain)
      :never_below => is_narrowed(z, if_above, plain)
      :usually_below(lead) => is_corrected(z, if_below, sign, lead, plain)
      :usually_above(lead) => is_corrected(z, if_above, sign, lead, plain)
      :too_far_apart => identical(z, of_range(plain))
    }
  }

  claim encloses(outcome, operation, x, y)

  if outcome is some(z) {
    prove every case: Case {
      if is_possible(case, operation, x, y) { z.holds(case.scenario, case.z) }
    } by {
      interval.choices_hold(x.range, y.range, case.x, case.y, case.scenario.denominator)
      swapped = Case { ..case, x: case.y, y: case.x }
      match standing {
        :never_above => ordered_in(case, x, y)
        :never_below => ordered_in(swapped, y, x)
        :usually_below(lead) => {
          enclosed_in(Case { ..case, z: case.x - case.y }, lead, :difference, x, y)
          usual = if is_least { case.x } else { case.y }
          corrected_in(
            Case { ..case, x: usual, y: case.x - case.y },
            z,
            if_below,
            sign,
            lead,
            plain,
          )
        }
        :usually_above(lead) => {
          enclosed_in(Case { ..swapped, z: case.y - case.x }, lead, :difference, y, x)
          usual = if is_least { case.y } else { case.x }
          corrected_in(
            Case { ..case, x: usual, y: case.y - case.x },
            z,
            if_above,
            sign,
            lead,
            plain,
          )
        }
        :too_far_apart => {}
      }
    }
  }
}

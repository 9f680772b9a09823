// The last steps of an operation, and when they make its result start again.
//
// To start again is to become `of_range` of the same range. That's still true, but it shares
// nothing with any other value. Each of three steps has its own reason for it, in this order:
//
// 1. `tightened`, if the form overflowed, or its error alone is as wide as the range. Such a form
//    would only feed larger errors from here on.
// 2. `folded`, if the folded weights add up to more than the largest float, so no error holds them.
// 3. `restrained`, if the weights add up to more than the range's width. A range that's cut down
//    hides their growth, but whatever is calculated from it later would get all of it. This is the
//    rule against ballooning. It comes last because folding rounds the weights up.
//
// An operation also returns `of_range` where it has no form to work out, as when a slope overflows.
part of estimate

// What a call has come to, before it's held to its limit.
pub type Outcome =
  // The call worked out new weights, so all three steps apply. It's none if the range overflowed.
  | calculated(Estimate?)
  // The call has to keep these weights, so it's only folded. They're an operand's or their
  // negations, which can't balloon since nothing was added. Or they come from folding together,
  // which limits them itself, and has to keep an unknown in all its values or in none.
  | handed_on(Estimate)

pub spec fn Outcome.estimate(self) -> Estimate? {
  match self {
    :calculated(found) => found
    :handed_on(kept) => kept
  }
}

// The outcome with room for its error in `limit` terms, or none if its range overflowed. It's
// inline because most callers know which case they have.
pub inline fn limited(take outcome: Outcome, limit: Int) -> Estimate? {
  require limit >= 1

  match take outcome {
    :calculated(found) => restrained(folded(try found, limit))
    :handed_on(kept) => folded(kept, limit)
  }
}

// Makes one estimate from an affine form and a plain interval that both hold the true value.
// Either of them may have overflowed.
fn tightened(center: F64, take linear: List<Term>, error: F64, plain: Range) -> Estimate? {
  claim if plain.is_finite() { result is some(z) and is_within(z.range, plain) }
  claim if result is some(z) and rounding.is_sound() {
    every case: Case {
      if plain.holds(case.z, case.scenario.denominator) and is_near(case, center, linear, error) {
        z.holds(case.scenario, case.z)
      }
    }
  }

  proof if rounding.is_sound() { reach_holds(center, linear, error) }
  reach = radius(linear, error)
  proof rounding.sum_overflows_outward(center, reach)
  proof rounding.sum_overflows_outward(center, -reach)
  is_form_finite = center.is_finite() and reach.is_finite()
  range = if is_form_finite {
    interval.intersection(plain, interval.around(center, reach))
  } else {
    plain
  }

  if not range.is_finite() { return none }

  restart = of_range(range)
  if is_form_finite and error < restart.error {
    Estimate { center, terms: linear, error, range }
  } else {
    restart
  }
}

// Folds the smallest terms into the error, until they and the error fit in `limit` terms.
pub fn folded(take x: Estimate, limit: Int) -> Estimate {
  require limit >= 1

  claim result.terms.size + Int(result.error != 0.0) <= limit
  claim terms.are_largest(result.terms, (old x).terms)
  claim terms.are_drawn_from(result.terms, (old x).terms, [])
  claim identical(result.range, (old x).range)

  // No more is folded than has to be, unless the sum of the weights is near the largest float.
  claim if x.terms.size + Int(x.error != 0.0) <= limit {
    identical(result, x)
  } else if rounding.is_sound() and x.has_moderate_weights() {
    result.terms.size == limit - 1 and result.total_weight() >= x.total_weight()
  }

  claim if rounding.is_sound() {
    every case: Case {
      if x.holds(case.scenario, case.z) { result.holds(case.scenario, case.z) }
    }
  }

  if x.terms.size + Int(x.error != 0.0) <= limit { return x }
  var error = Tally()
  error.add(x.error)
  kept = terms.keep_largest(x.terms, limit - 1, edit error)
  if not error.bound().is_finite() { return of_range(x.range) }
  proof if rounding.is_sound() { fold_holds(x, kept, error.bound()) }
  Estimate { center: x.center, terms: kept, error: error.bound(), range: x.range }
}

// Starts again if the weights don't fit the range.
fn restrained(take x: Estimate) -> Estimate {
  claim identical(result, if x.fits_its_range() { x } else { of_range(x.range) })
  claim if rounding.is_sound() {
    every case: Case {
      if x.holds(case.scenario, case.z) { result.holds(case.scenario, case.z) }
    }
  }

  if x.fits_its_range() { x } else { of_range(x.range) }
}

// Whether the weights and the error add up to no more than the range's whole width. An input's add
// up to half of it.
pub fn Estimate.fits_its_range(self) -> Bool {
  claim if result and rounding.is_sound() { @range.has_room_for(@total_weight()) }

  proof if rounding.is_sound() {
    radius_is_enough(@terms, @error.abs())
    meaning.units_keep_order(radius(@terms, @error.abs()), @range.width())
  }

  radius(@terms, @error.abs()) <= @range.width()
}

// An estimate that knows nothing but its range.
pub fn of_range(range: Range) -> Estimate {
  claim if rounding.is_sound() {
    every case: Case {
      if range.holds(case.z, case.scenario.denominator) { result.holds(case.scenario, case.z) }
    }
  }

  proof if rounding.is_sound() { range_is_reached(range) }
  (center, error) = interval.center_and_radius(range)
  Estimate { center, terms: [], error, range }
}

// Operations that choose one of two values. If the choice is certain, they hand on an operand or
// its negation. Otherwise they follow the chord across their corner.
part of estimate

pub fn absolute(x: Estimate) -> Outcome {
  claim encloses(result.estimate(), :absolute, x, x)
  claim result.estimate() is some(z) and z.range.high <= max(-x.range.low, x.range.high)
  claim if result.estimate() is some(z) { terms.are_drawn_from(z.terms, x.terms, []) }

  if x.range.low >= 0.0 { return :handed_on(x) }
  if x.range.high <= 0.0 { return :handed_on(negation(x)) }
  prove -1.0 * x.range.low == -x.range.low
  :calculated(cornered(x, -1.0))
}

// Which of two values is wanted. Where the other one wins, it moves the result in this direction.
pub table Extreme | sign: F64 {
  minimum         | -1.0
  maximum         | 1.0
}

// The minimum or the maximum of x and y. It's inline so that neither call has to ask which.
pub inline fn Extreme.of(self, x: Estimate, y: Estimate) -> Outcome {
  claim encloses(result.estimate(), @operation(), x, y)
  claim result.estimate() is some(z) and is_within(z.range, @over(x.range, y.range))
  claim if is_plainly_below(x, y) or is_plainly_above(x, y) {
    (if_below, if_above) = if self is :minimum { (x, y) } else { (y, x) }
    result is :handed_on(z)
      and ((is_plainly_below(x, y) and keeps_all_of(z, if_below))
        or (is_plainly_above(x, y) and keeps_all_of(z, if_above)))
  }

  claim if result is :handed_on(z) { keeps_all_of(z, x) or keeps_all_of(z, y) }
  claim if result.estimate() is some(z) { terms.are_drawn_from(z.terms, x.terms, y.terms) }

  plain = @over(x.range, y.range)
  standing = compare(x, y)
  outcome: Outcome = match standing {
    :never_above => :handed_on(narrowed(@pick(x, y), plain))
    :never_below => :handed_on(narrowed(@pick(y, x), plain))
    :usually_below(lead) => :calculated(corrected(@pick(x, y), @sign, lead, plain))
    :usually_above(lead) => :calculated(corrected(@pick(y, x), @sign, lead, plain))
    :too_far_apart => :calculated(of_range(plain))
  }

  proof if rounding.is_sound() {
    choice_is_enclosed(outcome.estimate(), @operation(), x, y, standing, plain)
  }

  outcome
}

fn Extreme.pick(self, lesser: Estimate, greater: Estimate) -> read Estimate {
  match self {
    :minimum => lesser
    :maximum => greater
  }
}

fn Extreme.over(self, x: Range, y: Range) -> Range {
  match self {
    :minimum => interval.minimum(x, y)
    :maximum => interval.maximum(x, y)
  }
}

spec fn Extreme.operation(self) -> Operation {
  match self {
    :minimum => :minimum
    :maximum => :maximum
  }
}

// How x stands to y. If it may be on either side, the case holds the usually lesser one minus the
// other, unless that overflows.
type Standing =
  | never_above
  | never_below
  | usually_below(Estimate)
  | usually_above(Estimate)
  | too_far_apart

fn compare(x: Estimate, y: Estimate) -> Standing {
  claim if rounding.is_sound() { result.is_true_of(x, y) }
  claim if is_plainly_below(x, y) or is_plainly_above(x, y) {
    (is_plainly_below(x, y) and result is :never_above)
      or (is_plainly_above(x, y) and result is :never_below)
  }

  claim if result is :usually_below(lead) | :usually_above(lead) {
    terms.are_drawn_from(lead.terms, x.terms, y.terms)
  }

  // Each way round is settled by the same reasoning.
  proof ranges_settle(x, y)
  proof ranges_settle(y, x)
  if x.range.high <= y.range.low { return :never_above }
  if x.range.low >= y.range.high { return :never_below }

  // A difference that overflows can still settle the choice, since half of it has the same sign.
  outcome = difference(x, y)
  proof if rounding.is_sound() and outcome is some(found) { difference_settles(found, x, y) }
  if (outcome else half_difference(x, y)) is some(signed) {
    if signed.range.high <= 0.0 { return :never_above }
    if signed.range.low >= 0.0 { return :never_below }
  }

  lead = outcome else return :too_far_apart
  if lead.range.high <= -lead.range.low { return :usually_below(lead) }
  reversed = negation(lead)
  proof if rounding.is_sound() { difference_is_reversed(reversed, lead, x, y) }
  :usually_above(reversed)
}

fn half_difference(x: Estimate, y: Estimate) -> Estimate? {
  claim if rounding.is_sound() and result is some(half) { has_sign_of_difference(half, x, y) }

  (half_x, half_y) = (try scaled(x, 0.5), try scaled(y, 0.5))
  half = try difference(half_x, half_y)
  proof if rounding.is_sound() {
    difference_settles(half, half_x, half_y)

    // Halving keeps the order, whichever of the two is above.
    halves_keep_order(half_x, half_y, x, y)
    halves_keep_order(half_y, half_x, y, x)
  }

  half
}

// The operand that's chosen may have a range that passes the other's.
fn narrowed(x: Estimate, plain: Range) -> Estimate {
  Estimate { ..x, range: interval.intersection(x.range, plain) }
}

// The usual choice, plus or minus the other's lead wherever that's above zero. Starting from the
// usual one keeps the rounding of a far wider operand from swamping it.
fn corrected(usual: Estimate, sign: F64, lead: Estimate, plain: Range) -> Estimate? {
  require lead.range.low < 0.0 < lead.range.high

  claim if result is some(z) { terms.are_drawn_from(z.terms, usual.terms, lead.terms) }
  claim if plain.is_finite() { result is some(z) and is_within(z.range, plain) }
  claim if rounding.is_sound() and result is some(z) { is_corrected(z, usual, sign, lead, plain) }

  excess = try cornered(lead, 0.0)
  outcome = try signed_sum(usual, sign, excess, plain)
  proof if rounding.is_sound() { excess_corrects(outcome, usual, sign, lead, excess, plain) }
  outcome
}

fn negation(x: Estimate) -> Estimate {
  require x.terms.all(term => term.weight.is_finite())

  claim is_negated(result, x) and identical(result.range, interval.negation(x.range))
  claim identical(result.error, x.error) and terms.are_drawn_from(result.terms, x.terms, [])
  claim holds_negations(result, x)

  negated = Estimate {
    center: -x.center,
    terms: x.terms.map(term => Term { unknown: term.unknown, weight: -term.weight }),
    error: x.error,
    range: interval.negation(x.range),
  }

  proof negation_holds(x, negated)
  negated
}

// Estimates the function that's t above zero, and `left` times t below it.
fn cornered(x: Estimate, left: F64) -> Estimate? {
  require x.range.low < 0.0 < x.range.high, left == 0.0 or left == -1.0

  claim if result is some(z) { terms.are_drawn_from(z.terms, x.terms, []) }
  claim result is some(z)
    and is_within(z.range, Range { low: 0.0, high: max(left * x.range.low, x.range.high) })
  claim if rounding.is_sound() and result is some(z) { holds_corner(z, x, left) }

  // The share of the range that's above zero is found without its width, which may overflow.
  share = 1.0 / (1.0 - x.range.low / x.range.high)
  s = left + (1.0 - left) * share
  plain = Range { low: 0.0, high: max(left * x.range.low, x.range.high) }
  proof left_end(left, x.range.low)
  proof if rounding.is_sound() { corner_follows_line(x, left, s, plain) }
  along_line(x, s, corner_gap(x.range, left, s), plain)
}

// The range of that function less s * t, for t in `range` and any s from `left` to 1. That's least
// at the corner, and greatest at an end.
fn corner_gap(range: Range, left: F64, s: F64) -> Range {
  Range { low, high } = range
  Range { low: 0.0, high: max(add_up(left * low, mul_up(-s, low)), add_up(high, mul_up(-s, high))) }
}

spec fn corner_value(left: F64, t: Int) -> Int {
  if left == 0.0 { max(t, 0) } else { t.abs() }
}

pub spec fn is_negated(negated: Estimate, x: Estimate) -> Bool {
  identical(negated.center, -x.center) and terms.are_negated(negated.terms, x.terms)
}

// Whether the two ranges, or the range of x - y, show that x is never above y.
pub spec fn is_plainly_below(x: Estimate, y: Estimate) -> Bool {
  x.range.high <= y.range.low or (difference(x, y) is some(lead) and lead.range.high <= 0.0)
}

pub spec fn is_plainly_above(x: Estimate, y: Estimate) -> Bool {
  x.range.low >= y.range.high or (difference(x, y) is some(lead) and lead.range.low >= 0.0)
}

// Whether z is x, with a range that's no wider.
spec fn keeps_all_of(z: Estimate, x: Estimate) -> Bool {
  identical(z.center, x.center)
    and identical(z.terms, x.terms)
    and identical(z.error, x.error)
    and is_within(z.range, x.range)
}

spec fn is_never_above(x: Estimate, y: Estimate) -> Bool {
  every case: Case {
    if x.holds(case.scenario, case.x) and y.holds(case.scenario, case.y) { case.x <= case.y }
  }
}

spec fn Standing.is_true_of(self, x: Estimate, y: Estimate) -> Bool {
  match self {
    :never_above => is_never_above(x, y)
    :never_below => is_never_above(y, x)
    :usually_below(lead) => encloses(lead, :difference, x, y)
    :usually_above(lead) => encloses(lead, :difference, y, x)
    :too_far_apart => true
  }
}

spec fn holds_negations(negated: Estimate, x: Estimate) -> Bool {
  every case: Case {
    if x.holds(case.scenario, case.x) { negated.holds(case.scenario, -case.x) }
  }
}

spec fn holds_corner(z: Estimate, x: Estimate, left: F64) -> Bool {
  every case: Case {
    if x.holds(case.scenario, case.x) and case.z == corner_value(left, case.x) {
      z.holds(case.scenario, case.z)
    }
  }
}

spec fn is_corrected(
  z: Estimate,
  usual: Estimate,
  sign: F64,
  lead: Estimate,
  plain: Range,
) -> Bool {
  opaque

  every case: Case {
    if usual.holds(case.scenario, case.x)
        and lead.holds(case.scenario, case.y)
        and follows_correction(case, sign, plain) {
      z.holds(case.scenario, case.z)
    }
  }
}

spec fn follows_correction(case: Case, sign: F64, plain: Range) -> Bool {
  plain.holds(case.z, case.scenario.denominator)
    and ((sign == 1.0 and case.z == case.x + max(case.y, 0))
      or (sign == -1.0 and case.z == case.x - max(case.y, 0)))
}

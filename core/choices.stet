// Operations that choose one of two values. They're exact if the choice is certain. Otherwise they
// follow the chord across their corner.
part of estimate

pub fn absolute(x: Estimate) -> Estimate? {
  if x.range.low >= 0.0 { return x }
  if x.range.high <= 0.0 { return negation(x) }
  cornered(x, -1.0)
}

pub fn minimum(x: Estimate, y: Estimate) -> Estimate? {
  negation(try maximum(negation(x), negation(y)))
}

pub fn maximum(x: Estimate, y: Estimate) -> Estimate? {
  if x.range.low >= y.range.high { return x }
  if y.range.low >= x.range.high { return y }

  plain = Range { low: max(x.range.low, y.range.low), high: max(x.range.high, y.range.high) }
  outcome = difference(x, y)

  // A difference that overflows can still settle the choice, since half of it has the same sign.
  if (outcome else half_difference(x, y)) is some(signed) {
    if signed.range.low >= 0.0 { return narrowed(x, plain) }
    if signed.range.high <= 0.0 { return narrowed(y, plain) }
  }

  // Starting from the one that's usually greater keeps the other's rounding from swamping it.
  lead = outcome else return of_range(plain)
  if lead.range.high <= -lead.range.low {
    raised(y, lead, plain)
  } else {
    raised(x, negation(lead), plain)
  }
}

fn half_difference(x: Estimate, y: Estimate) -> Estimate? {
  difference(try scaled(x, 0.5), try scaled(y, 0.5))
}

// The operand that's chosen may have a looser range than the one that it's never below.
fn narrowed(x: Estimate, plain: Range) -> Estimate {
  Estimate { ..x, range: interval.intersection(x.range, plain) }
}

// The base plus the lead, wherever that's above zero.
fn raised(base: Estimate, lead: Estimate, plain: Range) -> Estimate? {
  require lead.range.low < 0.0 < lead.range.high

  signed_sum(base, 1.0, try cornered(lead, 0.0), plain)
}

fn negation(x: Estimate) -> Estimate {
  Estimate {
    center: -x.center,
    terms: x.terms.map(term => Term { unknown: term.unknown, weight: -term.weight }),
    error: x.error,
    range: interval.negation(x.range),
  }
}

// Estimates the function that's t above zero, and `left` times t below it.
fn cornered(x: Estimate, left: F64) -> Estimate? {
  require x.range.low < 0.0 < x.range.high, left == 0.0 or left == -1.0

  // The share of the range that's above zero is found without its width, which may overflow.
  share = 1.0 / (1.0 - x.range.low / x.range.high)
  s = left + (1.0 - left) * share
  plain = Range { low: 0.0, high: max(left * x.range.low, x.range.high) }
  along_line(x, s, corner_gap(x.range, left, s), plain)
}

// The range of that function less s * t, for t in `range` and any s from `left` to 1. That's least
// at the corner, and greatest at an end.
fn corner_gap(range: Range, left: F64, s: F64) -> Range {
  Range { low, high } = range
  Range { low: 0.0, high: max(add_up(left * low, mul_up(-s, low)), add_up(high, mul_up(-s, high))) }
}

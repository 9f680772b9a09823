// Operations that choose one of two values. They're exact if the choice is certain. Otherwise they
// follow the chord across their corner.
part of estimate

pub fn absolute(x: Estimate) -> Estimate? {
  if x.range.low >= 0.0 { return x }
  if x.range.high <= 0.0 { return negation(x) }
  cornered(x, -1.0)
}

pub fn minimum(x: Estimate, y: Estimate) -> Estimate? {
  plain = interval.minimum(x.range, y.range)
  match compare(x, y) {
    :never_above => narrowed(x, plain)
    :never_below => narrowed(y, plain)
    :usually_below(lead) => corrected(x, -1.0, lead, plain)
    :usually_above(lead) => corrected(y, -1.0, negation(lead), plain)
    :too_far_apart => of_range(plain)
  }
}

pub fn maximum(x: Estimate, y: Estimate) -> Estimate? {
  plain = interval.maximum(x.range, y.range)
  match compare(x, y) {
    :never_above => narrowed(y, plain)
    :never_below => narrowed(x, plain)
    :usually_below(lead) => corrected(y, 1.0, lead, plain)
    :usually_above(lead) => corrected(x, 1.0, negation(lead), plain)
    :too_far_apart => of_range(plain)
  }
}

// How x stands to y. If it may be on either side, the case holds x - y, unless that overflows.
type Standing =
  | never_above
  | never_below
  | usually_below(Estimate)
  | usually_above(Estimate)
  | too_far_apart

fn compare(x: Estimate, y: Estimate) -> Standing {
  if x.range.high <= y.range.low { return :never_above }
  if x.range.low >= y.range.high { return :never_below }

  // A difference that overflows can still settle the choice, since half of it has the same sign.
  outcome = difference(x, y)
  if (outcome else half_difference(x, y)) is some(signed) {
    if signed.range.high <= 0.0 { return :never_above }
    if signed.range.low >= 0.0 { return :never_below }
  }

  lead = outcome else return :too_far_apart
  if lead.range.high <= -lead.range.low { :usually_below(lead) } else { :usually_above(lead) }
}

fn half_difference(x: Estimate, y: Estimate) -> Estimate? {
  difference(try scaled(x, 0.5), try scaled(y, 0.5))
}

// The operand that's chosen may have a range that passes the other's.
fn narrowed(x: Estimate, plain: Range) -> Estimate {
  Estimate { ..x, range: interval.intersection(x.range, plain) }
}

// The usual choice, plus or minus the other's lead wherever that's above zero. Starting from the
// usual one keeps the rounding of a far wider operand from swamping it.
fn corrected(usual: Estimate, sign: F64, lead: Estimate, plain: Range) -> Estimate? {
  require lead.range.low < 0.0 < lead.range.high

  signed_sum(usual, sign, try cornered(lead, 0.0), plain)
}

fn negation(x: Estimate) -> Estimate {
  Estimate {
    center: -x.center,
    terms: x.terms.map(term => Term { unknown: term.unknown, weight: -term.weight }),
    error: x.error,
    range: interval.negation(x.range),
  }
}

// Estimates the function that's t above zero, and `left` times t below it.
fn cornered(x: Estimate, left: F64) -> Estimate? {
  require x.range.low < 0.0 < x.range.high, left == 0.0 or left == -1.0

  // The share of the range that's above zero is found without its width, which may overflow.
  share = 1.0 / (1.0 - x.range.low / x.range.high)
  s = left + (1.0 - left) * share
  plain = Range { low: 0.0, high: max(left * x.range.low, x.range.high) }
  along_line(x, s, corner_gap(x.range, left, s), plain)
}

// The range of that function less s * t, for t in `range` and any s from `left` to 1. That's least
// at the corner, and greatest at an end.
fn corner_gap(range: Range, left: F64, s: F64) -> Range {
  Range { low, high } = range
  Range { low: 0.0, high: max(add_up(left * low, mul_up(-s, low)), add_up(high, mul_up(-s, high))) }
}

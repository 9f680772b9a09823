// Plain interval arithmetic, rounded outward. Operands are finite, and a result that's too large
// has an infinite end.
part proofs/interval

import ./meaning { is_at_least, is_at_most, is_between, one, units }
import ./printing
import ./rounding { add_down, add_up, div_down, div_up, mul_down, mul_up, sqrt_down, sqrt_up }

// All the numbers from `low` to `high`, including both.
pub data Range { low: F64, high: F64 }

// The ends are rounded outward, so the text holds all that the range does.
pub Range is Shown {
  fn text(self) -> Text { "[{printing.at_most(@low)}, {printing.at_least(@high)}]" }
}

pub fn Range.has(self, x: F64) -> Bool { @low <= x <= @high }
pub fn Range.is_finite(self) -> Bool { @low.is_finite() and @high.is_finite() }

// Whether this fraction of units is inside the range.
pub spec fn Range.holds(self, numerator: Int, denominator: Int) -> Bool {
  is_between(numerator, denominator, @low, @high)
}

// The distance between the ends, rounded up.
pub fn Range.width(self) -> F64 {
  claim if rounding.is_sound() and @is_finite() {
    is_at_most(units(@high) - units(@low), 1, result)
  }

  add_up(@high, -@low)
}

// Whether weights that add up to this many units are no more than the range's whole width.
pub spec fn Range.has_room_for(self, total_weight: Int) -> Bool {
  is_at_most(total_weight, 1, @width())
}

pub fn point(x: F64) -> Range { Range { low: x, high: x } }

pub fn around(center: F64, radius: F64) -> Range {
  Range { low: add_down(center, -radius), high: add_up(center, radius) }
}

// Returns a center, and a radius that reaches both ends from it.
pub fn center_and_radius(x: Range) -> (F64, F64) {
  // Halving first avoids an overflow, and halving last keeps the tiniest floats exact.
  total = x.low + x.high
  center = if total.is_finite() { total / 2.0 } else { x.low / 2.0 + x.high / 2.0 }
  (center, max(add_up(x.high, -center), add_up(center, -x.low)))
}

pub fn intersection(x: Range, y: Range) -> Range {
  Range { low: max(x.low, y.low), high: min(x.high, y.high) }
}

// The smallest range that holds both.
pub fn hull(x: Range, y: Range) -> Range {
  Range { low: min(x.low, y.low), high: max(x.high, y.high) }
}

pub fn negation(x: Range) -> Range { Range { low: -x.high, high: -x.low } }

pub fn sum(x: Range, y: Range) -> Range {
  Range { low: add_down(x.low, y.low), high: add_up(x.high, y.high) }
}

pub fn difference(x: Range, y: Range) -> Range { sum(x, negation(y)) }

pub fn product(x: Range, y: Range) -> Range { over_corners(x, y, mul_down, mul_up) }

// This is narrower than `product(x, x)`, since a square is never negative.
pub fn square(x: Range) -> Range {
  nearest = if x.has(0.0) { 0.0 } else { min(x.low.abs(), x.high.abs()) }
  farthest = max(x.low.abs(), x.high.abs())
  Range { low: mul_down(nearest, nearest), high: mul_up(farthest, farthest) }
}

pub fn quotient(x: Range, y: Range) -> Range {
  require not y.has(0.0)

  over_corners(x, y, div_down, div_up)
}

pub fn minimum(x: Range, y: Range) -> Range {
  Range { low: min(x.low, y.low), high: min(x.high, y.high) }
}

pub fn maximum(x: Range, y: Range) -> Range {
  Range { low: max(x.low, y.low), high: max(x.high, y.high) }
}

pub fn root(x: Range) -> Range {
  require x.low >= 0.0

  Range { low: sqrt_down(x.low), high: sqrt_up(x.high) }
}

// The range of an operation whose extremes are at the ends of its operands.
fn over_corners(x: Range, y: Range, down: fn(F64, F64) -> F64, up: fn(F64, F64) -> F64) -> Range {
  Range {
    low: min(
      min(down(x.low, y.low), down(x.low, y.high)),
      min(down(x.high, y.low), down(x.high, y.high)),
    ),
    high: max(max(up(x.low, y.low), up(x.low, y.high)), max(up(x.high, y.low), up(x.high, y.high))),
  }
}

// Bounds on smooth functions, and on how far they stray from a straight line.
//
// These rest on std's functions of floats, which are documented to be off by less than one unit in
// the last place. Everything else is rounded outward.
import ./interval { Range, difference, hull, intersection, point }
import ./rounding { next_down, next_up }

pub type Curve = exp | ln

// What the curve reaches over x, which has to be where it's defined.
pub fn Curve.over(self, x: Range) -> Range { hull(@at(x.low), @at(x.high)) }

// Each is cut down to what's known of it exactly, so that rounding can't spoil an end at 0 or 1.
fn Curve.at(self, t: F64) -> Range {
  match self {
    :exp => intersection(near(t.exp()), intersection(beside(0.0, 1.0), beside(1.0, t)))
    :ln => intersection(near(t.ln()), beside(0.0, t - 1.0))
  }
}

// All that a function's result may stand for. One step isn't enough, since floats are half as far
// apart just below a power of two.
fn near(rounded: F64) -> Range {
  Range { low: next_down(next_down(rounded)), high: next_up(next_up(rounded)) }
}

// The numbers on the side of `mark` that has this sign, or just the mark if the sign is zero.
fn beside(mark: F64, sign: F64) -> Range {
  Range {
    low: if sign < 0.0 { -F64.infinity() } else { mark },
    high: if sign > 0.0 { F64.infinity() } else { mark },
  }
}

// The curve at t, less slope * (t - origin). Any slope gives true bounds, so it needn't be exact.
// A slope or a bound that has overflowed is infinite or NaN.
pub data Gap { curve: Curve, slope: F64, origin: F64 }

// The chord's slope makes the gap narrowest.
pub fn Curve.gap_from_chord(self, x: Range, origin: F64) -> Gap {
  (start, _) = interval.center_and_radius(@at(x.low))
  (end, _) = interval.center_and_radius(@at(x.high))
  Gap { curve: self, slope: (end - start) / (x.high - x.low), origin }
}

pub fn Gap.over(self, x: Range) -> Range {
  match @curve {
    :exp => @by_tangent(x, @slope.ln(), t => Curve.exp.at(t))
    :ln => @by_tangent(x, 1.0 / @slope, t => interval.quotient(point(1.0), point(t)))
  }
}

fn Gap.at(self, t: F64) -> Range {
  line = interval.product(point(@slope), difference(point(t), point(@origin)))
  difference(@curve.at(t), line)
}

// A curve that bends only one way lies between its chord and any tangent. The closest tangent is
// where the derivative equals the slope, and `guess` only has to be roughly there.
fn Gap.by_tangent(self, x: Range, guess: F64, derivative: fn(F64) -> Range) -> Range {
  touch = guess.max_ignoring_nan(x.low).min_ignoring_nan(x.high)
  tilt = difference(derivative(touch), point(@slope))
  tangent = interval.sum(@at(touch), interval.product(tilt, difference(x, point(touch))))
  hull(tangent, hull(@at(x.low), @at(x.high)))
}

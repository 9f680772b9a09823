// Bounds on smooth functions, and on how far they stray from a straight line.
//
// A power is multiplied out. The others rest on std's functions of floats, which are documented to
// be off by less than one unit in the last place. Everything else is rounded outward.
import math { pi, tau }
import ./interval { Range, difference, hull, intersection, point }
import ./rounding { div_down, div_up, mul_down, mul_up, next_down, next_up }

pub type Curve = exp | ln | sin | cos | power(Int)

const wave_range = Range { low: -1.0, high: 1.0 }

// A wave's gap is sampled at the ends of this many pieces. That leaves it about 2% too wide.
const wave_pieces = 8

// What the curve reaches over x, which has to be where it's defined.
pub fn Curve.over(self, x: Range) -> Range {
  claim if self is :exp { not (result.low < 0.0) }
  claim if self is :sin | :cos { not (result.low < -1.0) and not (result.high > 1.0) }

  ends = hull(@at(x.low), @at(x.high))
  match self {
    :exp | :ln => ends
    :sin => with_turns(x, ends, t => t.cos_full_range() > 0.0)
    :cos => with_turns(x, ends, t => t.sin_full_range() < 0.0)
    :power(_) => if x.has(0.0) { hull(ends, @at(0.0)) } else { ends }
  }
}

// Widens what a wave reaches at x's ends to any peak and trough between them. They're a half turn
// apart, so its direction at the ends tells which there are. The float pi is a little short, but a
// range that's misjudged for that comes within 1e-30 of both.
fn with_turns(x: Range, ends: Range, is_rising: fn(F64) -> Bool) -> Range {
  if x.width() >= tau { return wave_range }
  match (is_rising(x.low), is_rising(x.high)) {
    (true, false) => Range { ..ends, high: 1.0 }
    (false, true) => Range { ..ends, low: -1.0 }
    else => if x.width() >= pi { wave_range } else { ends }
  }
}

// Each is cut down to what's known of it exactly, so that rounding can't spoil an end at 0 or 1.
fn Curve.at(self, t: F64) -> Range {
  match self {
    :exp => intersection(near(t.exp()), intersection(beside(0.0, 1.0), beside(1.0, t)))
    :ln => intersection(near(t.ln()), beside(0.0, t - 1.0))
    :sin => {
      known = if t.abs() <= 1.0 { hull(point(0.0), point(t)) } else { wave_range }
      intersection(near(t.sin_full_range()), known)
    }
    :cos => if t == 0.0 { point(1.0) } else { intersection(near(t.cos_full_range()), wave_range) }
    :power(n) => power(t, i128(n))
  }
}

// This is exact whenever each product is. The exponent can be one less than any Int.
fn power(t: F64, n: i128) -> Range {
  size = t.abs()
  (low, high) = if n < 0 { (div_down(1.0, size), div_up(1.0, size)) } else { (size, size) }
  sizes = Range { low: multiplied(low, n.abs(), mul_down), high: multiplied(high, n.abs(), mul_up) }
  if t < 0.0 and n % 2 != 0 { interval.negation(sizes) } else { sizes }
}

// The product of `count` equal factors, by repeated squaring.
fn multiplied(factor: F64, count: i128, multiply: fn(F64, F64) -> F64) -> F64 {
  var product = 1.0, square = factor, left = count
  while left > 0 {
    decreases left

    if left % 2 == 1 { product = multiply(product, square) }
    square = multiply(square, square)
    left /= 2
  }

  product
}

// All that a function's result may stand for. One step isn't enough, since floats are half as far
// apart just below a power of two.
fn near(rounded: F64) -> Range {
  Range { low: next_down(next_down(rounded)), high: next_up(next_up(rounded)) }
}

// The numbers on the side of `mark` that has this sign, or just the mark if the sign is zero.
fn beside(mark: F64, sign: F64) -> Range {
  Range {
    low: if sign < 0.0 { -F64.infinity() } else { mark },
    high: if sign > 0.0 { F64.infinity() } else { mark },
  }
}

// The curve at t, less slope * (t - origin). Any slope gives true bounds, so it needn't be exact.
// A slope or a bound that has overflowed is infinite or NaN.
pub data Gap { curve: Curve, slope: F64, origin: F64 }

// The chord's slope makes the gap narrowest.
pub fn Curve.gap_from_chord(self, x: Range, origin: F64) -> Gap {
  (start, _) = interval.center_and_radius(@at(x.low))
  (end, _) = interval.center_and_radius(@at(x.high))
  Gap { curve: self, slope: (end - start) / (x.high - x.low), origin }
}

pub fn Gap.over(self, x: Range) -> Range {
  match @curve {
    :exp => @by_tangent(x, @slope.ln(), t => Curve.exp.at(t))
    :ln => @by_tangent(x, 1.0 / @slope, t => interval.quotient(point(1.0), point(t)))
    :sin | :cos => @of_wave(x)
    :power(n) => {
      // An odd power bends the other way below zero.
      if n % 2 == 0 or not x.low < 0.0 < x.high { return @of_power(x, n) }
      hull(@of_power(Range { ..x, high: 0.0 }, n), @of_power(Range { ..x, low: 0.0 }, n))
    }
  }
}

// Between two samples that are h apart, a curve is within h^2 / 8 times its second derivative of
// their chord. A wave's second derivative is its own negation.
fn Gap.of_wave(self, x: Range) -> Range {
  var samples = @at(x.low), previous = x.low, longest = 0.0
  for piece in 1..=wave_pieces {
    share = F64(piece) / F64(wave_pieces)
    t = if piece == wave_pieces { x.high } else { min(x.low + share * x.width(), x.high) }
    samples = hull(samples, @at(t))
    longest = max(longest, Range { low: previous, high: t }.width())
    previous = t
  }

  bulge = Range { low: 0.0, high: mul_up(mul_up(longest, longest), 0.125) }
  interval.sum(samples, interval.product(bulge, @curve.over(x)))
}

// The power has to bend only one way over x.
fn Gap.of_power(self, x: Range, n: Int) -> Range {
  // An odd power has the slope at a place on each side of zero, and an even one on just one.
  ratio = @slope / F64(n)
  side = if n % 2 == 0 { ratio } else { x.low + x.high }
  guess = ratio.abs().pow(1.0 / (F64(n) - 1.0)).copysign(side)
  @by_tangent(x, guess, t => interval.product(near(F64(n)), power(t, i128(n) - 1)))
}

fn Gap.at(self, t: F64) -> Range {
  line = interval.product(point(@slope), difference(point(t), point(@origin)))
  difference(@curve.at(t), line)
}

// A curve that bends only one way lies between its chord and any tangent. The closest tangent is
// where the derivative equals the slope, and `guess` only has to be roughly there.
fn Gap.by_tangent(self, x: Range, guess: F64, derivative: fn(F64) -> Range) -> Range {
  touch = guess.max_ignoring_nan(x.low).min_ignoring_nan(x.high)
  tilt = difference(derivative(touch), point(@slope))
  tangent = interval.sum(@at(touch), interval.product(tilt, difference(x, point(touch))))
  hull(tangent, hull(@at(x.low), @at(x.high)))
}

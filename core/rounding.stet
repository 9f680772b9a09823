// Float arithmetic that rounds in a chosen direction.
//
// Stet always rounds to the nearest float. So each function here works out which way that went, and
// steps to the next float if it was the wrong way. An exact result is never moved. A result that's
// too large becomes an infinity on its outer side, and the largest float on its inner side.
part proofs/rounding

import ./meaning { is_at_least, is_at_most, is_between, one, units }

// A product that's smaller than this may have a rounding error that no float can hold.
const underflow_zone = 1e-280

pub fn next_up(x: F64) -> F64 { x.nextafter(F64.infinity()) }
pub fn next_down(x: F64) -> F64 { x.nextafter(-F64.infinity()) }

pub fn add_up(a: F64, b: F64) -> F64 { raised(a + b, sum_shortfall(a, b)) }
pub fn add_down(a: F64, b: F64) -> F64 { lowered(a + b, sum_shortfall(a, b)) }

pub fn mul_up(a: F64, b: F64) -> F64 { raised(a * b, compare_product(a, b, a * b)) }
pub fn mul_down(a: F64, b: F64) -> F64 { lowered(a * b, compare_product(a, b, a * b)) }

pub fn div_up(a: F64, b: F64) -> F64 { raised(a / b, quotient_side(a, b)) }
pub fn div_down(a: F64, b: F64) -> F64 { lowered(a / b, quotient_side(a, b)) }

pub fn sqrt_up(x: F64) -> F64 { raised(x.sqrt(), root_side(x)) }
pub fn sqrt_down(x: F64) -> F64 { lowered(x.sqrt(), root_side(x)) }

// Adds up magnitudes, such as rounding errors, and gives a bound that's never below their sum.
// Keeping what the additions lose on the side is faster than rounding each one up.
pub type Tally { sum: F64, lost: F64, pub readonly added: ProofOnly<Added> }
  claim @added.total >= 0 and @added.count >= 0
  claim if is_sound() { keeps_up(@sum, @lost, @added) }

// How many magnitudes a tally was given, and their exact sum in units.
pub spec data Added { count: Int, total: Int }

pub fn Tally.new() -> Tally {
  claim result.added.count == 0 and result.added.total == 0 and result.is_finite()

  Tally { sum: 0.0, lost: 0.0, added: proof_only(Added { count: 0, total: 0 }) }
}

// This stays false once anything has overflowed.
pub spec fn Tally.is_finite(self) -> Bool { @sum.is_finite() and @lost.is_finite() }

// The units that have been added since the tally was as `before`.
pub spec fn Tally.since(self, before: Tally) -> Int { @added.total - before.added.total }

// Whether the tally has only overflowed since `before` if its total is near the largest float.
pub spec fn Tally.stays_finite(self, before: Tally) -> Bool {
  @is_finite() or not (is_sound() and before.is_finite() and is_moderate(@added.total))
}

pub fn Tally.add(edit self, x: F64) {
  claim @added.count == old @added.count + 1 and @added.total == old @added.total + units(x).abs()
  claim if @is_finite() { (old self).is_finite() and x.is_finite() }
  claim if x.is_finite() { @stays_finite(old self) }

  proof tally_step(@sum, @lost, @added, x)
  @lost += sum_shortfall(@sum, x.abs()).abs()
  @sum += x.abs()
  @added = proof_only(Added { count: @added.count + 1, total: @added.total + units(x).abs() })
}

// Returns a + b, and adds its rounding error to the tally.
pub fn Tally.sum_of(edit self, a: F64, b: F64) -> F64 {
  claim @added.count == old @added.count + 1
  claim if is_sound() and @is_finite() {
    (old self).is_finite()
      and a.is_finite()
      and b.is_finite()
      and result.is_finite()
      and (units(a) + units(b) - units(result)).abs() <= @since(old self)
  }

  proof sound_for(a, b)
  @add(sum_shortfall(a, b))
  a + b
}

// Returns a * b, and adds its rounding error to the tally.
pub fn Tally.product_of(edit self, a: F64, b: F64) -> F64 {
  claim @added.count == old @added.count + 1
  claim if is_sound() and @is_finite() {
    (old self).is_finite()
      and a.is_finite()
      and b.is_finite()
      and result.is_finite()
      and (units(a) * units(b) - one() * units(result)).abs() <= one() * @since(old self)
  }

  proof product_error_is_bounded(a, b)
  @add(product_error(a, b))
  a * b
}

// This is infinite if anything overflowed. `lost` was rounded too, but by far less than half.
pub fn Tally.bound(self) -> F64 {
  claim if is_sound() and @added.count <= 1 << 53 { is_at_most(@added.total, 1, result) }
  claim if result.is_finite() { @is_finite() }
  claim if is_sound() and @is_finite() and is_moderate(@added.total) { result.is_finite() }

  proof tally_bound(@sum, @lost, @added)
  if @sum.is_finite() { add_up(@sum, 2.0 * @lost) } else { F64.infinity() }
}

// Whether this many units are far enough below the largest float that a tally can't overflow.
pub spec fn is_moderate(total: Int) -> Bool { 8 * total <= units(F64.max_value()) }

// In these two, `side` has the sign of the true result minus the rounded one.
fn raised(rounded: F64, side: F64) -> F64 {
  if side > 0.0 { next_up(rounded) } else { rounded }
}

fn lowered(rounded: F64, side: F64) -> F64 {
  if side < 0.0 { next_down(rounded) } else { rounded }
}

// The true sum minus the rounded one, exactly. This is Dekker's Fast2Sum.
fn sum_shortfall(a: F64, b: F64) -> F64 {
  sum = a + b
  if a.abs() >= b.abs() { b - (sum - a) } else { a - (sum - b) }
}

// At least the distance from the true product to the rounded one.
fn product_error(a: F64, b: F64) -> F64 {
  product = a * b
  error = a.mul_add(b, -product).abs()
  is_error_rounded = product.abs() < underflow_zone and compare_product(a, b, product) != 0.0
  if is_error_rounded { next_up(error) } else { error }
}

fn quotient_side(a: F64, b: F64) -> F64 { -compare_product(a / b, b, a) * b.sign() }
fn root_side(x: F64) -> F64 { -compare_product(x.sqrt(), x.sqrt(), x) }

// Returns a number with the sign of the true a * b - c.
fn compare_product(a: F64, b: F64, c: F64) -> F64 {
  difference = a.mul_add(b, -c)
  if difference != 0.0 or c.abs() >= underflow_zone or a == 0.0 or b == 0.0 { return difference }

  // The difference may have underflowed to zero, so it's worked out again at a scale near 1.
  (a_fraction, a_exponent) = a.frexp()
  (b_fraction, b_exponent) = b.frexp()
  a_fraction.mul_add(b_fraction, -c.ldexp(-a_exponent - b_exponent))
}

// What the proofs take for granted, and the tests check. The prover can't tie a float operation to
// its exact result, so each claim about a true value starts with this condition.
pub spec fn is_sound() -> Bool {
  opaque

  every a: F64 {
    every b: F64 { is_sound_for(a, b) }
  }
}

spec fn is_sound_for(a: F64, b: F64) -> Bool {
  if not a.is_finite() or not b.is_finite() { return a.mul_add(b, -(a * b)).is_nan() }
  (m, n) = (units(a), units(b))
  is_between(m + n, 1, add_down(a, b), add_up(a, b))
    and is_between(m * n, one(), mul_down(a, b), mul_up(a, b))
    and (n == 0 or is_between(m * one() * n.sign(), n.abs(), div_down(a, b), div_up(a, b)))
    and (m < 0 or are_around_root(m, sqrt_down(a), sqrt_up(a)))
    and is_sum_accounted_for(a, b)
    and is_product_accounted_for(a, b)
    and is_doubled_exactly(a)
}

// A sum's shortfall is exact and small, and a sum that fits doesn't overflow.
spec fn is_sum_accounted_for(a: F64, b: F64) -> Bool {
  is_too_large = (units(a) + units(b)).abs() > units(F64.max_value())
  if not (a + b).is_finite() { return is_too_large }
  shortfall = sum_shortfall(a, b)
  (add_up(a, b).is_finite() or is_too_large)
    and shortfall.is_finite()
    and units(shortfall) == units(a) + units(b) - units(a + b)
    and units(shortfall).abs() <= units(b).abs()
    and units(shortfall).abs() * (1 << 53) <= units(a + b).abs()
}

spec fn is_product_accounted_for(a: F64, b: F64) -> Bool {
  error = product_error(a, b)
  if not error.is_finite() { return true }
  (a * b).is_finite() and (units(a) * units(b) - one() * units(a * b)).abs() <= one() * units(error)
}

spec fn is_doubled_exactly(x: F64) -> Bool {
  if not (2.0 * x).is_finite() { return 2 * units(x).abs() > units(F64.max_value()) }
  units(2.0 * x) == 2 * units(x)
}

spec fn are_around_root(square: Int, low: F64, high: F64) -> Bool {
  0.0 <= low <= high
    and high.is_finite()
    and units(low) * units(low) <= square * one() <= units(high) * units(high)
}

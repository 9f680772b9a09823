// What follows from `is_sound`, one operation at a time.
part of rounding

proof fn sound_for(a: F64, b: F64) {
  claim if is_sound() { is_sound_for(a, b) }
}

pub proof fn sum_is_bounded(a: F64, b: F64) {
  require is_sound()

  claim if a.is_finite() and b.is_finite() {
    is_between(units(a) + units(b), 1, add_down(a, b), add_up(a, b))
  }
}

pub proof fn product_is_bounded(a: F64, b: F64) {
  require is_sound()

  claim if a.is_finite() and b.is_finite() {
    is_between(units(a) * units(b), one(), mul_down(a, b), mul_up(a, b))
  }
}

pub proof fn quotient_is_bounded(a: F64, b: F64) {
  require is_sound(), a.is_finite(), b.is_finite(), b > 0.0

  claim is_at_least(units(a) * one(), units(b), div_down(a, b))

  sound_for(a, b)
}

// a / b is a bound on q / d, if it's on the right side.
pub proof fn bounds_divide(a: F64, b: F64, q: Int, d: Int) {
  require is_sound(), d > 0, a.is_finite(), b.is_finite(), b != 0.0

  excess = (q * units(b) - units(a) * d * one()) * if b > 0.0 { 1 } else { -1 }
  claim if excess <= 0 { is_at_most(q, d, div_up(a, b)) }
  claim if excess >= 0 { is_at_least(q, d, div_down(a, b)) }

  (n, size) = (units(a) * one() * units(b).sign(), units(b).abs())
  prove excess == q * size - n * d
  meaning.same_fraction(n, size, n * d, size * d, div_down(a, b), div_up(a, b))
}

pub proof fn root_is_bounded(x: F64) {
  require is_sound(), x.is_finite(), x >= 0.0

  claim are_around_root(units(x), sqrt_down(x), sqrt_up(x))
}

// Bounds on m / d and n / d add up to bounds on their sum, even if they've overflowed.
pub proof fn bounds_add_up(a: F64, b: F64, m: Int, n: Int, d: Int) {
  require is_sound(), d > 0

  claim if is_at_most(m, d, a) and is_at_most(n, d, b) { is_at_most(m + n, d, add_up(a, b)) }
  claim if is_at_least(m, d, a) and is_at_least(n, d, b) { is_at_least(m + n, d, add_down(a, b)) }

  if a.is_finite() and b.is_finite() { sum_is_bounded(a, b) } else { sum_stays_lost(a, b) }
}

pub proof fn finite_sum_is_enough(a: F64, b: F64) {
  require is_sound(), add_up(a, b).is_finite()

  claim a.is_finite() and b.is_finite() and units(a) + units(b) <= units(add_up(a, b))

  if a.is_finite() and b.is_finite() { sum_is_bounded(a, b) } else { sum_stays_lost(a, b) }
}

// An infinity or a NaN is never rounded back to a finite number.
pub proof fn sum_stays_lost(a: F64, b: F64) {
  require not a.is_finite() or not b.is_finite()

  claim not add_up(a, b).is_finite() and not add_down(a, b).is_finite()
  claim if add_up(a, b) < 0.0 { a == -F64.infinity() or b == -F64.infinity() }
  claim if add_up(a, b) < 0.0 { a < F64.infinity() and b < F64.infinity() }
  claim if add_down(a, b) > 0.0 { a == F64.infinity() or b == F64.infinity() }

  prove sum_shortfall(a, b).is_nan()
}

pub proof fn product_stays_lost(a: F64, b: F64) {
  require is_sound(), not a.is_finite() or not b.is_finite()

  claim not mul_up(a, b).is_finite() and not mul_down(a, b).is_finite()
  claim if mul_up(a, b) < 0.0 { (a < 0.0 and b > 0.0) or (a > 0.0 and b < 0.0) }
  claim if mul_down(a, b) > 0.0 { (a < 0.0 and b < 0.0) or (a > 0.0 and b > 0.0) }

  prove compare_product(a, b, a * b).is_nan()
}

// The product of two bounds is a bound on the product of m / d and n / d, if it's on the right
// side.
pub proof fn bounds_multiply(a: F64, b: F64, m: Int, n: Int, d: Int) {
  require is_sound(), d > 0

  claim if is_product_at_most(m, n, d, a, b) { is_at_most(m * n, d * d * one(), mul_up(a, b)) }
  claim if is_product_at_least(m, n, d, a, b) { is_at_least(m * n, d * d * one(), mul_down(a, b)) }

  if a.is_finite() and b.is_finite() { product_is_bounded(a, b) } else { product_stays_lost(a, b) }
}

// Whether m / d times n / d is at most the unrounded a * b, which may be infinite or NaN.
pub spec fn is_product_at_most(m: Int, n: Int, d: Int, a: F64, b: F64) -> Bool {
  if a.is_finite() and b.is_finite() { return m * n <= (d * units(a)) * (d * units(b)) }
  not (a < 0.0 and b > 0.0) and not (a > 0.0 and b < 0.0)
}

pub spec fn is_product_at_least(m: Int, n: Int, d: Int, a: F64, b: F64) -> Bool {
  if a.is_finite() and b.is_finite() { return m * n >= (d * units(a)) * (d * units(b)) }
  not (a < 0.0 and b < 0.0) and not (a > 0.0 and b > 0.0)
}

pub proof fn doubling_is_exact(x: F64) {
  require is_sound(), x.is_finite()

  claim is_doubled_exactly(x)

  sound_for(x, x)
}

proof fn product_error_is_bounded(a: F64, b: F64) {
  claim if is_sound() and product_error(a, b).is_finite() {
    a.is_finite()
      and b.is_finite()
      and (a * b).is_finite()
      and (units(a) * units(b) - one() * units(a * b)).abs()
        <= one() * units(product_error(a, b)).abs()
  }

  sound_for(a, b)
}

// Each addition to `lost` is off by at most one part in 2^53 of it. Neither part of a tally is more
// than twice its true total.
spec fn keeps_up(sum: F64, lost: F64, added: Added) -> Bool {
  if sum < 0.0 or lost < 0.0 { return false }
  if not sum.is_finite() or not lost.is_finite() { return true }
  (added.total - units(sum) - units(lost)) * (1 << 53) <= added.count * units(lost)
    and units(sum) <= 2 * added.total
    and units(lost) <= 2 * added.total
}

proof fn tally_step(sum: F64, lost: F64, added: Added, x: F64) {
  require added.count >= 0, not is_sound() or keeps_up(sum, lost, added)

  shortfall = sum_shortfall(sum, x.abs()).abs()
  after = Added { count: added.count + 1, total: added.total + units(x).abs() }
  claim if is_sound() { keeps_up(sum + x.abs(), lost + shortfall, after) }
  claim if is_sound()
      and sum.is_finite()
      and lost.is_finite()
      and x.is_finite()
      and is_moderate(after.total) {
    (sum + x.abs()).is_finite() and (lost + shortfall).is_finite()
  }

  if is_sound() and sum.is_finite() and lost.is_finite() and x.is_finite() {
    prove is_sum_accounted_for(sum, x.abs()) by { sound_for(sum, x.abs()) }
    if (sum + x.abs()).is_finite() {
      prove is_sum_accounted_for(lost, shortfall) by { sound_for(lost, shortfall) }
      prove if (lost + shortfall).is_finite() {
        added.count * units(lost) <= added.count * units(lost + shortfall)
      }
    }
  }
}

proof fn tally_bound(sum: F64, lost: F64, added: Added) {
  require not is_sound() or keeps_up(sum, lost, added)

  bound = add_up(sum, 2.0 * lost)
  claim if is_sound() and sum.is_finite() and added.count <= 1 << 53 {
    is_at_most(added.total, 1, bound)
  }

  claim if bound.is_finite() { lost.is_finite() }
  claim if is_sound() and sum.is_finite() and lost.is_finite() and is_moderate(added.total) {
    bound.is_finite()
  }

  if not sum.is_finite() or not (2.0 * lost).is_finite() { sum_stays_lost(sum, 2.0 * lost) }
  if is_sound() and sum.is_finite() and lost.is_finite() {
    doubling_is_exact(lost)
    sum_is_bounded(sum, 2.0 * lost)
    prove if (2.0 * lost).is_finite() { is_sum_accounted_for(sum, 2.0 * lost) } by {
      sound_for(sum, 2.0 * lost)
    }
  }
}

pub proof fn sizes_multiply(a: F64, b: F64, m: Int, n: Int) {
  require is_sound(), m >= 0, n >= 0, is_at_most(m, 1, a), is_at_most(n, 1, b)

  claim is_at_most(m * n, one(), mul_up(a, b))

  bounds_multiply(a, b, m, n, 1)
}

// This doesn't need `is_sound`.
pub proof fn sum_overflows_outward(a: F64, b: F64) {
  claim if a.is_finite() and b.is_finite() {
    add_down(a, b) < F64.infinity() and add_up(a, b) > -F64.infinity()
  }
}

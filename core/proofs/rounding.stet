// What follows from `is_sound`, one operation at a time.
part of rounding

pub proof fn sum_is_bounded(a: F64, b: F64) {
  require is_sound()

  claim if a.is_finite() and b.is_finite() {
    is_between(units(a) + units(b), 1, add_down(a, b), add_up(a, b))
  }

  prove is_sound_for(a, b) by { unfold is_sound() }
}

pub proof fn product_is_bounded(a: F64, b: F64) {
  require is_sound()

  claim if a.is_finite() and b.is_finite() {
    is_between(units(a) * units(b), one(), mul_down(a, b), mul_up(a, b))
  }

  prove is_sound_for(a, b) by { unfold is_sound() }
}

// a / b is a bound on q / d, if it's on the right side.
pub proof fn bounds_divide(a: F64, b: F64, q: Int, d: Int) {
  require is_sound(), d > 0, a.is_finite(), b.is_finite(), b != 0.0

  excess = (q * units(b) - units(a) * d * one()) * if b > 0.0 { 1 } else { -1 }
  claim if excess <= 0 { is_at_most(q, d, div_up(a, b)) }
  claim if excess >= 0 { is_at_least(q, d, div_down(a, b)) }

  prove is_sound_for(a, b) by { unfold is_sound() }
  (n, size) = (units(a) * one() * units(b).sign(), units(b).abs())
  prove is_between(n, size, div_down(a, b), div_up(a, b))
  prove excess == q * size - n * d
  meaning.same_fraction(n, size, n * d, size * d, div_down(a, b), div_up(a, b))
}

pub proof fn root_is_bounded(x: F64) {
  require is_sound(), x.is_finite(), x >= 0.0

  claim are_around_root(units(x), sqrt_down(x), sqrt_up(x))

  prove is_sound_for(x, x) by { unfold is_sound() }
}

// Bounds on m / d and n / d add up to bounds on their sum, even if they've overflowed.
pub proof fn bounds_add_up(a: F64, b: F64, m: Int, n: Int, d: Int) {
  require is_sound(), d > 0

  claim if is_at_most(m, d, a) and is_at_most(n, d, b) { is_at_most(m + n, d, add_up(a, b)) }
  claim if is_at_least(m, d, a) and is_at_least(n, d, b) { is_at_least(m + n, d, add_down(a, b)) }

  if a.is_finite() and b.is_finite() { sum_is_bounded(a, b) } else { sum_stays_lost(a, b) }
}

// An infinity or a NaN is never rounded back to a finite number.
pub proof fn sum_stays_lost(a: F64, b: F64) {
  require not a.is_finite() or not b.is_finite()

  claim not add_up(a, b).is_finite() and not add_down(a, b).is_finite()
  claim if add_up(a, b) < 0.0 { a == -F64.infinity() or b == -F64.infinity() }
  claim if add_down(a, b) > 0.0 { a == F64.infinity() or b == F64.infinity() }

  prove sum_shortfall(a, b).is_nan()
}

pub proof fn product_stays_lost(a: F64, b: F64) {
  require is_sound(), not a.is_finite() or not b.is_finite()

  claim not mul_up(a, b).is_finite() and not mul_down(a, b).is_finite()
  claim if mul_up(a, b) < 0.0 { (a < 0.0 and b > 0.0) or (a > 0.0 and b < 0.0) }
  claim if mul_down(a, b) > 0.0 { (a < 0.0 and b < 0.0) or (a > 0.0 and b > 0.0) }

  prove not (a * b).is_finite()
  prove is_sound_for(a, b) by { unfold is_sound() }
  prove compare_product(a, b, a * b).is_nan()
}

// The product of two bounds is a bound on the product of m / d and n / d, if it's on the right
// side.
pub proof fn bounds_multiply(a: F64, b: F64, m: Int, n: Int, d: Int) {
  require is_sound(), d > 0

  claim if is_product_at_most(m, n, d, a, b) { is_at_most(m * n, d * d * one(), mul_up(a, b)) }
  claim if is_product_at_least(m, n, d, a, b) { is_at_least(m * n, d * d * one(), mul_down(a, b)) }

  if a.is_finite() and b.is_finite() {
    product_is_bounded(a, b)
    meaning.same_fraction(
      units(a) * units(b),
      one(),
      (d * units(a)) * (d * units(b)),
      d * d * one(),
      mul_down(a, b),
      mul_up(a, b),
    )
  } else {
    product_stays_lost(a, b)
  }
}

// Whether m / d times n / d is at most the unrounded a * b, which may be infinite or NaN.
pub spec fn is_product_at_most(m: Int, n: Int, d: Int, a: F64, b: F64) -> Bool {
  if a.is_finite() and b.is_finite() { return m * n <= (d * units(a)) * (d * units(b)) }
  not (a < 0.0 and b > 0.0) and not (a > 0.0 and b < 0.0)
}

pub spec fn is_product_at_least(m: Int, n: Int, d: Int, a: F64, b: F64) -> Bool {
  if a.is_finite() and b.is_finite() { return m * n >= (d * units(a)) * (d * units(b)) }
  not (a < 0.0 and b < 0.0) and not (a > 0.0 and b > 0.0)
}

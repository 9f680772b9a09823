// Each operation's range holds its true result. Here m / d and n / d are the true operands.
part of interval

pub proof fn around_holds(center: F64, radius: F64, m: Int, d: Int) {
  require rounding.is_sound(), d > 0, center.is_finite(), radius.is_finite()
  require (m - d * units(center)).abs() <= d * units(radius)

  claim around(center, radius).holds(m, d)

  rounding.sum_is_bounded(center, radius)
  rounding.sum_is_bounded(center, -radius)
}

pub proof fn radius_reaches(x: Range, m: Int, d: Int) {
  require rounding.is_sound(), d > 0, x.holds(m, d)

  (center, radius) = (center_and_radius(x).0, center_and_radius(x).1)
  claim if center.is_finite() and radius.is_finite() {
    (m - d * units(center)).abs() <= d * units(radius)
  }

  rounding.bounds_add_up(x.high, -center, m, -d * units(center), d)
  rounding.bounds_add_up(center, -x.low, d * units(center), -m, d)
  meaning.greater_bound(m - d * units(center), d, add_up(x.high, -center), add_up(center, -x.low))
  meaning.greater_bound(d * units(center) - m, d, add_up(x.high, -center), add_up(center, -x.low))
}

pub proof fn negation_holds(x: Range, m: Int, d: Int) {
  require x.holds(m, d)

  claim negation(x).holds(-m, d)
}

pub proof fn sum_holds(x: Range, y: Range, m: Int, n: Int, d: Int) {
  require rounding.is_sound(), d > 0, x.holds(m, d), y.holds(n, d)

  claim sum(x, y).holds(m + n, d)

  rounding.bounds_add_up(x.low, y.low, m, n, d)
  rounding.bounds_add_up(x.high, y.high, m, n, d)
}

// The ends may be infinite here, since a distance from a center can overflow.
pub proof fn product_holds(x: Range, y: Range, m: Int, n: Int, d: Int) {
  require rounding.is_sound(), d > 0, x.holds(m, d), y.holds(n, d)

  claim product(x, y).holds(m * n, d * d * one())

  some_corner_is_extreme(x, y, m, n, d)
  rounding.bounds_multiply(x.low, y.low, m, n, d)
  rounding.bounds_multiply(x.low, y.high, m, n, d)
  rounding.bounds_multiply(x.high, y.low, m, n, d)
  rounding.bounds_multiply(x.high, y.high, m, n, d)
  greatest_of_four(
    m * n,
    d * d * one(),
    mul_up(x.low, y.low),
    mul_up(x.low, y.high),
    mul_up(x.high, y.low),
    mul_up(x.high, y.high),
  )
  least_of_four(
    m * n,
    d * d * one(),
    mul_down(x.low, y.low),
    mul_down(x.low, y.high),
    mul_down(x.high, y.low),
    mul_down(x.high, y.high),
  )
}

proof fn some_corner_is_extreme(x: Range, y: Range, m: Int, n: Int, d: Int) {
  require d > 0, x.holds(m, d), y.holds(n, d)

  claim rounding.is_product_at_most(m, n, d, x.low, y.low)
    or rounding.is_product_at_most(m, n, d, x.low, y.high)
    or rounding.is_product_at_most(m, n, d, x.high, y.low)
    or rounding.is_product_at_most(m, n, d, x.high, y.high)
  claim rounding.is_product_at_least(m, n, d, x.low, y.low)
    or rounding.is_product_at_least(m, n, d, x.low, y.high)
    or rounding.is_product_at_least(m, n, d, x.high, y.low)
    or rounding.is_product_at_least(m, n, d, x.high, y.high)
}

proof fn greatest_of_four(n: Int, d: Int, a: F64, b: F64, c: F64, e: F64) {
  require d > 0

  claim if is_at_most(n, d, a)
      or is_at_most(n, d, b)
      or is_at_most(n, d, c)
      or is_at_most(n, d, e) {
    is_at_most(n, d, max(max(a, b), max(c, e)))
  }

  meaning.greater_bound(n, d, a, b)
  meaning.greater_bound(n, d, c, e)
  meaning.greater_bound(n, d, max(a, b), max(c, e))
}

proof fn least_of_four(n: Int, d: Int, a: F64, b: F64, c: F64, e: F64) {
  require d > 0

  claim if is_at_least(n, d, a)
      or is_at_least(n, d, b)
      or is_at_least(n, d, c)
      or is_at_least(n, d, e) {
    is_at_least(n, d, min(min(a, b), min(c, e)))
  }

  meaning.greater_bound(n, d, a, b)
  meaning.greater_bound(n, d, c, e)
  meaning.greater_bound(n, d, min(a, b), min(c, e))
}

pub proof fn square_holds(x: Range, m: Int, d: Int) {
  require rounding.is_sound(), d > 0, x.holds(m, d)

  claim square(x).holds(m * m, d * d * one())

  nearest = if x.has(0.0) { 0.0 } else { min(x.low.abs(), x.high.abs()) }
  farthest = max(x.low.abs(), x.high.abs())
  meaning.greater_bound(m.abs(), d, x.low.abs(), x.high.abs())
  prove is_at_most(m.abs(), d, farthest)
  prove is_at_least(m.abs(), d, nearest) and not (nearest < 0.0)
  prove rounding.is_product_at_most(m, m, d, farthest, farthest)
  prove rounding.is_product_at_least(m, m, d, nearest, nearest)
  rounding.bounds_multiply(nearest, nearest, m, m, d)
  rounding.bounds_multiply(farthest, farthest, m, m, d)
}

// q / d is the true quotient.
pub proof fn quotient_holds(x: Range, y: Range, m: Int, n: Int, q: Int, d: Int) {
  require rounding.is_sound(), d > 0, x.is_finite(), y.is_finite(), not y.has(0.0)
  require x.holds(m, d), y.holds(n, d), q * n == m * d * one()

  claim quotient(x, y).holds(q, d)

  prove (y.low > 0.0 and y.high > 0.0) or (y.low < 0.0 and y.high < 0.0)

  rounding.bounds_divide(x.low, y.low, q, d)
  rounding.bounds_divide(x.low, y.high, q, d)
  rounding.bounds_divide(x.high, y.low, q, d)
  rounding.bounds_divide(x.high, y.high, q, d)
  prove d * units(x.low) * (d * one()) <= q * n <= d * units(x.high) * (d * one())
  prove min(q * (d * units(y.low)), q * (d * units(y.high)))
    <= q * n
    <= max(q * (d * units(y.low)), q * (d * units(y.high)))
  prove max(q * units(y.low), q * units(y.high)) >= units(x.low) * d * one()
  greatest_of_four(
    q,
    d,
    div_up(x.low, y.low),
    div_up(x.low, y.high),
    div_up(x.high, y.low),
    div_up(x.high, y.high),
  )
  least_of_four(
    q,
    d,
    div_down(x.low, y.low),
    div_down(x.low, y.high),
    div_down(x.high, y.low),
    div_down(x.high, y.high),
  )
}

// r / d is the true root.
pub proof fn root_holds(x: Range, m: Int, r: Int, d: Int) {
  require rounding.is_sound(), d > 0, x.is_finite(), x.low >= 0.0
  require x.holds(m, d), r >= 0, r * r == m * d * one()

  claim root(x).holds(r, d)

  rounding.root_is_bounded(x.low)
  rounding.root_is_bounded(x.high)
  (low, high) = (d * units(sqrt_down(x.low)), d * units(sqrt_up(x.high)))
  prove low * low <= (d * d) * (units(x.low) * one()) <= r * r
  prove r * r <= (d * d) * (units(x.high) * one()) <= high * high
  meaning.roots_keep_order(low, r)
  meaning.roots_keep_order(r, high)
}

pub proof fn choices_hold(x: Range, y: Range, m: Int, n: Int, d: Int) {
  require d > 0, x.is_finite(), y.is_finite(), x.holds(m, d), y.holds(n, d)

  claim minimum(x, y).holds(min(m, n), d) and maximum(x, y).holds(max(m, n), d)

  meaning.greater_bound(min(m, n), d, x.low, y.low)
  meaning.greater_bound(max(m, n), d, x.high, y.high)
}

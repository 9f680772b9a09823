// Facts about units, fractions and scenarios that the other proofs use.
part of meaning

pub proof fn units_of_negation(x: F64) {
  about units(-x)

  claim if x.is_finite() { units(-x) == -units(x) }
}

pub proof fn units_of_size(x: F64) {
  about units(x.abs())

  claim if x.is_finite() { units(x.abs()) == units(x).abs() }
}

pub proof fn units_keep_order(a: F64, b: F64) {
  claim if a.is_finite() and b.is_finite() and a <= b { units(a) <= units(b) }
}

pub proof fn units_of_constants() {
  claim units(1.0) == one() and units(-1.0) == -one() and 4 * units(0.25) == one()
  claim units(5e-324) == 1 and one() == 1 << 1074
  claim 4 * one() <= units(F64.max_value())
}

pub proof fn units_of_half() { claim 2 * units(0.5) == one() }

// Equal fractions have the same bounds.
pub proof fn same_fraction(n: Int, d: Int, other_n: Int, other_d: Int, low: F64, high: F64) {
  require d > 0, other_d > 0, n * other_d == other_n * d, is_between(n, d, low, high)

  claim is_between(other_n, other_d, low, high)
}

pub proof fn greater_bound(n: Int, d: Int, a: F64, b: F64) {
  require d > 0

  claim if is_at_most(n, d, a) or is_at_most(n, d, b) { is_at_most(n, d, max(a, b)) }
  claim if is_at_least(n, d, a) or is_at_least(n, d, b) { is_at_least(n, d, min(a, b)) }

  units_keep_order(a, b)
  units_keep_order(b, a)
}

pub proof fn product_bound(a: Int, b: Int, a_limit: Int, b_limit: Int) {
  require a.abs() <= a_limit, b.abs() <= b_limit

  claim (a * b).abs() <= a_limit * b_limit
}

pub proof fn roots_keep_order(a: Int, b: Int) {
  require b >= 0, a * a <= b * b

  claim a <= b
}

pub proof fn units_of_signed(sign: F64, x: F64) {
  require x.is_finite()

  claim if sign == 1.0 { units(sign) == one() and units(sign * x) == units(x) }
  claim if sign == -1.0 { units(sign) == -one() and units(sign * x) == -units(x) }

  prove if sign == 1.0 { identical(sign, 1.0) and sign * x == x }
  prove if sign == -1.0 { identical(sign, -1.0) and sign * x == -x }
}

pub proof fn equal_units(a: F64, b: F64) {
  claim if a == b { units(a) == units(b) }
}

pub proof fn cancel_factor(factor: Int, n: Int, limit: Int) {
  require factor > 0, (factor * n).abs() <= factor * limit

  claim n.abs() <= limit
}

// m / (k * d) is at most n / d here.
pub proof fn smaller_fraction(m: Int, k: Int, n: Int, d: Int, bound: F64) {
  require k > 0, m <= k * n, is_at_most(n, d, bound)

  claim is_at_most(m, k * d, bound)
}

pub proof fn extended_unknown(
  scenario: Scenario,
  k: Int,
  fresh: Int,
  numerator: Int,
  unknown: Int,
) {
  require k > 0, fresh >= 0, numerator.abs() <= k * scenario.denominator

  next = scenario.extended(k, fresh, numerator)
  claim if unknown < fresh { next.unknown(unknown) == k * scenario.unknown(unknown) }
  claim if unknown == fresh { next.unknown(unknown) == numerator }
}

// What floats mean exactly, for claims to use. Nothing here is built into a program.
//
// Every finite float is a whole number of the smallest one, 2^-1074, which is called a unit. Any
// other number is written as a fraction of units, whose denominator is positive.

// The number of units in a finite float.
pub spec fn units(x: F64) -> Int {
  opaque

  claim if x.is_finite() { (result > 0) == (x > 0.0) and (result < 0) == (x < 0.0) }

  bits = Int(x.abs().bits() % (1 << 63))
  (exponent, fraction) = (bits / (1 << 52), bits % (1 << 52))
  size = if exponent == 0 { fraction } else { (fraction + (1 << 52)) * (1 << (exponent - 1)) }
  if x < 0.0 { -size } else { size }
}

// The number of units in 1. A product of two counts of units is too large by this factor.
pub spec fn one() -> Int {
  opaque

  claim result > 0

  units(1.0)
}

// One choice of a value for each unknown. All the numbers in a scenario share its denominator, and
// any fractions at all can be written that way.
pub spec data Scenario { denominator: Int, numerators: List<Int> } where denominator > 0

// The numerator of this unknown, whose value is from -1 to 1.
pub spec fn Scenario.unknown(self, unknown: Int) -> Int {
  opaque

  claim result.abs() <= @denominator

  max(-@denominator, min(@numerators.get(unknown) else 0, @denominator))
}

// The same values, over a denominator that's k times as large.
pub spec fn Scenario.refined(self, k: Int) -> Scenario {
  require k > 0

  Scenario { denominator: k * @denominator, numerators: @numerators.map(n => k * n) }
}

// The same for the unknowns before `fresh`, which gets this numerator.
pub spec fn Scenario.extended(self, k: Int, fresh: Int, numerator: Int) -> Scenario {
  require k > 0, fresh >= 0

  earlier = range_list(0, fresh).map(unknown => k * @unknown(unknown))
  Scenario { denominator: k * @denominator, numerators: earlier + [numerator] }
}

// The numerators of two operands and a result, in a scenario.
pub spec data Case { scenario: Scenario, x: Int, y: Int, z: Int }

// An operation with one operand ignores y.
pub spec type Operation =
  | sum
  | difference
  | product
  | quotient
  | reciprocal
  | root
  | shift(F64)
  | scale(F64)
  | identity

// Whether z is the true result of the operation on x and y.
pub spec fn Case.follows(self, operation: Operation) -> Bool {
  d = @scenario.denominator
  match operation {
    :sum => @z == @x + @y
    :difference => @z == @x - @y
    :product => @z * d * one() == @x * @y
    :quotient => @z * @y == @x * d * one()
    :reciprocal => @z * @x == (d * one()) * (d * one())
    :root => @z >= 0 and @z * @z == @x * d * one()
    :shift(amount) => @z == @x + d * units(amount)
    :scale(factor) => @z * one() == @x * units(factor)
    :identity => @z == @x
  }
}

// A bound that has overflowed to infinity, or become NaN, rules nothing out.
pub spec fn is_at_most(numerator: Int, denominator: Int, bound: F64) -> Bool {
  if bound.is_finite() { numerator <= denominator * units(bound) } else { not (bound < 0.0) }
}

pub spec fn is_at_least(numerator: Int, denominator: Int, bound: F64) -> Bool {
  if bound.is_finite() { numerator >= denominator * units(bound) } else { not (bound > 0.0) }
}

pub spec fn is_between(numerator: Int, denominator: Int, low: F64, high: F64) -> Bool {
  is_at_least(numerator, denominator, low) and is_at_most(numerator, denominator, high)
}

pub proof fn units_of_negation(x: F64) {
  about units(-x)

  claim if x.is_finite() { units(-x) == -units(x) }
}

pub proof fn units_of_size(x: F64) {
  about units(x.abs())

  claim if x.is_finite() { units(x.abs()) == units(x).abs() }
}

pub proof fn units_keep_order(a: F64, b: F64) {
  claim if a.is_finite() and b.is_finite() and a <= b { units(a) <= units(b) }
}

pub proof fn units_of_constants() {
  claim units(1.0) == one() and units(-1.0) == -one() and 4 * units(0.25) == one()
  claim 4 * one() <= units(F64.max_value())
}

// Equal fractions have the same bounds.
pub proof fn same_fraction(n: Int, d: Int, other_n: Int, other_d: Int, low: F64, high: F64) {
  require d > 0, other_d > 0, n * other_d == other_n * d, is_between(n, d, low, high)

  claim is_between(other_n, other_d, low, high)
}

pub proof fn greater_bound(n: Int, d: Int, a: F64, b: F64) {
  require d > 0

  claim if is_at_most(n, d, a) or is_at_most(n, d, b) { is_at_most(n, d, max(a, b)) }
  claim if is_at_least(n, d, a) or is_at_least(n, d, b) { is_at_least(n, d, min(a, b)) }

  units_keep_order(a, b)
  units_keep_order(b, a)
}

pub proof fn product_bound(a: Int, b: Int, a_limit: Int, b_limit: Int) {
  require a.abs() <= a_limit, b.abs() <= b_limit

  claim (a * b).abs() <= a_limit * b_limit
}

pub proof fn roots_keep_order(a: Int, b: Int) {
  require b >= 0, a * a <= b * b

  claim a <= b
}

pub proof fn units_of_signed(sign: F64, x: F64) {
  require x.is_finite()

  claim if sign == 1.0 { units(sign) == one() and units(sign * x) == units(x) }
  claim if sign == -1.0 { units(sign) == -one() and units(sign * x) == -units(x) }

  units_of_constants()
  prove if sign == 1.0 { identical(sign, 1.0) and sign * x == x }
  prove if sign == -1.0 { identical(sign, -1.0) and sign * x == -x }
  units_keep_order(sign * x, x)
  units_keep_order(x, sign * x)
  units_keep_order(sign * x, -x)
  units_keep_order(-x, sign * x)
}

pub proof fn equal_units(a: F64, b: F64) {
  claim if a == b { units(a) == units(b) }

  units_keep_order(a, b)
  units_keep_order(b, a)
  prove if a == b and not a.is_finite() { identical(a, b) }
}

pub proof fn cancel_factor(factor: Int, n: Int, limit: Int) {
  require factor > 0, (factor * n).abs() <= factor * limit

  claim n.abs() <= limit
}

// m / (k * d) is at most n / d here.
pub proof fn smaller_fraction(m: Int, k: Int, n: Int, d: Int, bound: F64) {
  require k > 0, m <= k * n, is_at_most(n, d, bound)

  claim is_at_most(m, k * d, bound)
}

pub proof fn refined_unknown(scenario: Scenario, k: Int, unknown: Int) {
  require k > 0

  claim scenario.refined(k).unknown(unknown) == k * scenario.unknown(unknown)

  unfold scenario.refined(k).unknown(unknown)
  unfold scenario.unknown(unknown)
}

pub proof fn extended_unknown(
  scenario: Scenario,
  k: Int,
  fresh: Int,
  numerator: Int,
  unknown: Int,
) {
  require k > 0, fresh >= 0, numerator.abs() <= k * scenario.denominator

  next = scenario.extended(k, fresh, numerator)
  claim if unknown < fresh { next.unknown(unknown) == k * scenario.unknown(unknown) }
  claim if unknown == fresh { next.unknown(unknown) == numerator }

  product_bound(k, scenario.unknown(unknown), k, scenario.denominator)
  unfold next.unknown(unknown)
  prove if unknown < 0 { scenario.unknown(unknown) == 0 } by { unfold scenario.unknown(unknown) }
}

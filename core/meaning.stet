// What floats mean exactly, for claims to use. Nothing here is built into a program.
//
// Every finite float is a whole number of the smallest one, 2^-1074, which is called a unit. Any
// other number is written as a fraction of units, whose denominator is positive.
part proofs/meaning

// The number of units in a finite float.
pub spec fn units(x: F64) -> Int {
  opaque

  claim if x.is_finite() { (result > 0) == (x > 0.0) and (result < 0) == (x < 0.0) }

  bits = Int(x.abs().bits() % (1 << 63))
  (exponent, fraction) = (bits / (1 << 52), bits % (1 << 52))
  size = if exponent == 0 { fraction } else { (fraction + (1 << 52)) * (1 << (exponent - 1)) }
  if x < 0.0 { -size } else { size }
}

// The number of units in 1. A product of two counts of units is too large by this factor.
pub spec fn one() -> Int {
  opaque

  claim result > 0

  units(1.0)
}

// One choice of a value for each unknown. All the numbers in a scenario share its denominator, and
// any fractions at all can be written that way.
pub spec data Scenario { denominator: Int, numerators: List<Int> } where denominator > 0

// The numerator of this unknown, whose value is from -1 to 1.
pub spec fn Scenario.unknown(self, unknown: Int) -> Int {
  opaque

  claim result.abs() <= @denominator

  max(-@denominator, min(@numerators.get(unknown) else 0, @denominator))
}

// The same values, over a denominator that's k times as large.
pub spec fn Scenario.refined(self, k: Int) -> Scenario {
  require k > 0

  Scenario { denominator: k * @denominator, numerators: @numerators.map(n => k * n) }
}

// The same for the unknowns before `fresh`, which gets this numerator.
pub spec fn Scenario.extended(self, k: Int, fresh: Int, numerator: Int) -> Scenario {
  require k > 0, fresh >= 0

  earlier = range_list(0, fresh).map(unknown => k * @unknown(unknown))
  Scenario { denominator: k * @denominator, numerators: earlier + [numerator] }
}

// Whether each unknown before `fresh` has the value that it had `earlier`, over a denominator
// that's k times as large.
pub spec fn Scenario.continues(self, earlier: Scenario, k: Int, fresh: Int) -> Bool {
  k > 0 and @denominator == k * earlier.denominator and every unknown: Int {
    if unknown < fresh { @unknown(unknown) == k * earlier.unknown(unknown) }
  }
}

// The numerators of two operands and a result, in a scenario.
pub spec data Case { scenario: Scenario, x: Int, y: Int, z: Int }

// The numerators of a whole list of values, in a scenario.
pub spec data Truths { scenario: Scenario, numerators: List<Int> }

pub spec fn Truths.at(self, index: Int) -> Int { @numerators.get(index) else 0 }

pub spec type Input = between(F64, F64) | around(F64, F64)

// Whether z is a value that the input may have.
pub spec fn Case.is_allowed_by(self, input: Input) -> Bool {
  d = @scenario.denominator
  match input {
    :between(low, high) => d * units(low) <= @z <= d * units(high)
    :around(center, tolerance) => (@z - d * units(center)).abs() <= d * units(tolerance)
  }
}

// An operation with one operand ignores y.
pub spec type Operation =
  | sum
  | difference
  | product
  | quotient
  | reciprocal
  | root
  | shift(F64)
  | scale(F64)
  | identity
  | absolute
  | minimum
  | maximum

// Whether z is the true result of the operation on x and y.
pub spec fn Case.follows(self, operation: Operation) -> Bool {
  d = @scenario.denominator
  match operation {
    :sum => @z == @x + @y
    :difference => @z == @x - @y
    :product => @z * d * one() == @x * @y
    :quotient => @z * @y == @x * d * one()
    :reciprocal => @z * @x == (d * one()) * (d * one())
    :root => @z >= 0 and @z * @z == @x * d * one()
    :shift(amount) => @z == @x + d * units(amount)
    :scale(factor) => @z * one() == @x * units(factor)
    :identity => @z == @x
    :absolute => @z == @x.abs()
    :minimum => @z == min(@x, @y)
    :maximum => @z == max(@x, @y)
  }
}

// A bound that has overflowed to infinity, or become NaN, rules nothing out.
pub spec fn is_at_most(numerator: Int, denominator: Int, bound: F64) -> Bool {
  if bound.is_finite() { numerator <= denominator * units(bound) } else { not (bound < 0.0) }
}

pub spec fn is_at_least(numerator: Int, denominator: Int, bound: F64) -> Bool {
  if bound.is_finite() { numerator >= denominator * units(bound) } else { not (bound > 0.0) }
}

pub spec fn is_between(numerator: Int, denominator: Int, low: F64, high: F64) -> Bool {
  is_at_least(numerator, denominator, low) and is_at_most(numerator, denominator, high)
}

// Exact fractions, which say what the true result is. They share no code with the package.
import big { Integer }

// This is numerator / denominator * 2^exponent, and the denominator is positive. The exponent keeps
// sums of floats short. Fractions aren't reduced, so compare them by `compare`.
pub type Exact { numerator: Integer, denominator: Integer, exponent: Int }

pub fn exact(x: F64) -> Exact {
  (fraction, exponent) = x.frexp()
  numerator = Integer.from_float(fraction.ldexp(53)) else panic("{x} isn't finite")
  Exact { numerator, denominator: Integer.from_int(1), exponent: exponent - 53 }
}

pub fn whole(n: Integer) -> Exact {
  Exact { numerator: n, denominator: Integer.from_int(1), exponent: 0 }
}

// The number that a person would read in text such as "-1.25" or "3e+21".
pub fn written(text: Str) -> Exact {
  (mantissa, power) = text.cut('e')
  (whole, after_point) = mantissa.cut('.')
  fraction = after_point else ""
  digits = Integer.parse_decimal("{whole}{fraction}") else panic("{text} isn't a number")
  tens = ((power else "0").to_int() else panic("{text} isn't a number")) - fraction.size
  ten = Integer.from_int(10)
  Exact {
    numerator: digits.mul(ten.pow(max(tens, 0))),
    denominator: ten.pow(max(-tens, 0)),
    exponent: 0,
  }
}

pub fn Exact.sign(self) -> Int { @numerator.sign() }
pub fn Exact.neg(self) -> Exact { Exact { ..self, numerator: @numerator.neg() } }
pub fn Exact.abs(self) -> Exact { Exact { ..self, numerator: @numerator.abs() } }
pub fn Exact.sub(self, other: Exact) -> Exact { @add(other.neg()) }
pub fn Exact.compare(self, other: Exact) -> Int { @sub(other).sign() }

pub fn Exact.bit_length(self) -> Int {
  @numerator.magnitude.bit_length() + @denominator.magnitude.bit_length() + @exponent.abs()
}

// The size is within a factor of two of 2 to this power, unless it's zero.
pub fn Exact.binary_size(self) -> Int {
  @numerator.magnitude.bit_length() - @denominator.magnitude.bit_length() + @exponent
}

pub fn Exact.ldexp(self, twos: Int) -> Exact { Exact { ..self, exponent: @exponent + twos } }

// Keeps at least this many bits, and rounds toward zero.
pub fn Exact.rounded(self, bits: Int) -> Exact {
  if @sign() == 0 { return exact(0.0) }
  exponent = @binary_size() - bits - 1
  whole(@ldexp(-exponent).to_whole(:down)).ldexp(exponent)
}

pub fn Exact.to_whole(self, rounding: Round) -> Integer {
  @numerator.shl(max(@exponent, 0)).div_rounded(@denominator.shl(max(-@exponent, 0)), rounding)
    else panic("a denominator isn't zero")
}

pub fn Exact.add(self, other: Exact) -> Exact {
  exponent = min(@exponent, other.exponent)
  a = @numerator.shl(@exponent - exponent)
  b = other.numerator.shl(other.exponent - exponent)
  if @denominator == other.denominator {
    return Exact { numerator: a.add(b), denominator: @denominator, exponent }
  }

  Exact {
    numerator: a.mul(other.denominator).add(b.mul(@denominator)),
    denominator: @denominator.mul(other.denominator),
    exponent,
  }
}

pub fn Exact.mul(self, other: Exact) -> Exact {
  Exact {
    numerator: @numerator.mul(other.numerator),
    denominator: @denominator.mul(other.denominator),
    exponent: @exponent + other.exponent,
  }
}

pub fn Exact.div(self, other: Exact) -> Exact {
  require other.sign() != 0

  @mul(Exact {
    numerator: other.denominator.mul_int(other.sign()),
    denominator: other.numerator.abs(),
    exponent: -other.exponent,
  })
}

// This is exact if the root is a fraction. Otherwise it's right to 200 bits, and never on the wrong
// side of a float.
pub fn Exact.sqrt(self) -> Exact {
  require @sign() >= 0

  extra = 2 * (200 + @denominator.magnitude.bit_length()) + @exponent.floor_mod(2)
  Exact {
    numerator: @numerator.mul(@denominator).shl(extra).magnitude.sqrt().to_integer(),
    denominator: @denominator,
    exponent: (@exponent - extra) / 2,
  }
}

// Either bound may be infinite.
pub fn Exact.is_between(self, low: F64, high: F64) -> Bool {
  @is_at_least(low) and @is_at_most(high)
}

pub fn Exact.is_at_least(self, bound: F64) -> Bool { @neg().is_at_most(-bound) }

pub fn Exact.is_at_most(self, bound: F64) -> Bool {
  if bound.is_finite() { @compare(exact(bound)) <= 0 } else { bound > 0.0 }
}

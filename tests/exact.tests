// Exact fractions, which say what the true result is. They share no code with the package.
import big { Integer }

// The denominator is positive. Fractions aren't reduced, so compare them by `compare`.
pub type Exact { numerator: Integer, denominator: Integer }

pub fn exact(x: F64) -> Exact {
  (fraction, exponent) = x.frexp()
  digits = Integer.from_float(fraction.ldexp(53)) else panic("{x} isn't finite")
  Exact {
    numerator: digits.shl(max(exponent - 53, 0)),
    denominator: Integer.from_int(1).shl(max(53 - exponent, 0)),
  }
}

pub fn Exact.sign(self) -> Int { @numerator.sign() }
pub fn Exact.neg(self) -> Exact { Exact { ..self, numerator: @numerator.neg() } }
pub fn Exact.abs(self) -> Exact { Exact { ..self, numerator: @numerator.abs() } }
pub fn Exact.sub(self, other: Exact) -> Exact { @add(other.neg()) }
pub fn Exact.compare(self, other: Exact) -> Int { @sub(other).sign() }

pub fn Exact.add(self, other: Exact) -> Exact {
  Exact {
    numerator: @numerator.mul(other.denominator).add(other.numerator.mul(@denominator)),
    denominator: @denominator.mul(other.denominator),
  }
}

pub fn Exact.mul(self, other: Exact) -> Exact {
  Exact {
    numerator: @numerator.mul(other.numerator),
    denominator: @denominator.mul(other.denominator),
  }
}

pub fn Exact.div(self, other: Exact) -> Exact {
  require other.sign() != 0

  @mul(Exact {
    numerator: other.denominator.mul_int(other.sign()),
    denominator: other.numerator.abs(),
  })
}

// Either bound may be infinite.
pub fn Exact.is_between(self, low: F64, high: F64) -> Bool {
  @is_at_least(low) and @is_at_most(high)
}

pub fn Exact.is_at_least(self, bound: F64) -> Bool { @neg().is_at_most(-bound) }

pub fn Exact.is_at_most(self, bound: F64) -> Bool {
  if bound.is_finite() { @compare(exact(bound)) <= 0 } else { bound > 0.0 }
}

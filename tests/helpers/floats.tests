// Floats that are likely to expose a mistake in rounding.
import random { Rng }

pub fn edge_floats() -> List<F64> {
  sizes = [
    0.0,
    5e-324,
    1.5e-323,
    F64.smallest_normal(),
    1e-300,
    1e-280,
    1e-162,
    1e-154,
    1e-140,
    0.1,
    1.0 - F64.epsilon() / 2.0,
    1.0,
    1.0 + F64.epsilon(),
    3.0,
    1e16,
    1e154,
    1.5.ldexp(971),
    1e308,
    F64.max_value(),
  ]

  sizes.list() + sizes.map(size => -size)
}

// Any finite float. Some have few digits, so that their arithmetic is often exact.
pub fn any_float(edit rng: Rng) -> F64 {
  digits = if rng.chance(0.3) { F64(rng.between(-8, 8)) / 8.0 } else { 2.0 * rng.float() - 1.0 }
  exponent = match rng.below(4) {
    0 => rng.between(-1074, 1023)
    1 => rng.between(-545, -480)  // The product of two of these is near the smallest floats.
    else => rng.between(-4, 4)
  }

  digits.ldexp(exponent)
}

// A range as a value and a tolerance, such as "25.40 ± 0.05".
//
// It's all worked out in whole numbers, since a float may not hold a range's middle or its width.
// A step is one in the last decimal place, and a unit is the smallest float.
import big { Integer }
import ./interval { Range }
import ./printing

// The number 1 is 2 to this power, in units.
const unit_bits = 1074

pub fn text(range: Range, places: Size) -> Text {
  require range.is_finite()

  (value, tolerance) = in_steps(range, places)
  "{printing.with_places(value, places)} ± {printing.with_places(tolerance, places)}"
}

// Returns the value and the tolerance, as numbers of steps.
fn in_steps(range: Range, places: Size) -> (Integer, Integer) {
  require range.is_finite()

  // At this scale, both ends and a step are whole numbers.
  tens = Integer.from_int(10).pow(places)
  (low, high) = (in_units(range.low).mul(tens), in_units(range.high).mul(tens))
  step = Integer.from_int(1).shl(unit_bits)
  value = low.add(high).div_rounded(step.mul_int(2), :half_even) else panic("a step isn't zero")

  // Rounding may have moved the value off the middle, and then half the width would miss an end.
  (below, above) = (value.mul(step).sub(low), high.sub(value.mul(step)))
  farthest = if below.compare(above) > 0 { below } else { above }
  tolerance = farthest.div_rounded(step, :ceiling) else panic("a step isn't zero")
  (value, tolerance)
}

fn in_units(x: F64) -> Integer {
  require x.is_finite()

  bits = Int(x.abs().bits())
  (exponent, fraction) = (bits / (1 << 52), bits % (1 << 52))
  size = if exponent == 0 {
    Integer.from_int(fraction)
  } else {
    Integer.from_int(fraction + (1 << 52)).shl(exponent - 1)
  }

  if x < 0.0 { size.neg() } else { size }
}

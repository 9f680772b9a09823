// A range as a value and a tolerance, such as "25.40 ± 0.05".
//
// It's all worked out in whole numbers, since a float may not hold a range's middle or its width.
// A step is one in the last decimal place, and a unit is the smallest float.
part proofs/plus_minus

import big { Integer }
import ./interval { Range }
import ./meaning { one, units }
import ./printing

// The number 1 is 2 to this power, in units.
const unit_bits = 1074

pub fn text(range: Range, places: Size) -> Text {
  require range.is_finite()

  claim describes(result, range, places)

  (value, tolerance) = in_steps(range, places)
  value_text = printing.with_places(value, places)
  tolerance_text = printing.with_places(tolerance, places)
  spec reading = Reading {
    value_text,
    tolerance_text,
    value: value.value(),
    tolerance: tolerance.value(),
  }

  written = "{value_text} ± {tolerance_text}"
  prove reading.is_of(written, places) and reading.is_right_for(range, places)
  written
}

// Returns the value and the tolerance, as numbers of steps.
fn in_steps(range: Range, places: Size) -> (Integer, Integer) {
  require range.is_finite()

  claim is_nearest(result.0.value(), range, places)
  claim is_least_tolerance(result.1.value(), result.0.value(), range, places)

  // At this scale, both ends and a step are whole numbers.
  tens = Integer.from_int(10).pow(places)
  (low, high) = (in_units(range.low).mul(tens), in_units(range.high).mul(tens))
  step = Integer.from_int(1).shl(unit_bits)
  value = low.add(high).div_rounded(step.mul_int(2), :half_even) else panic("a step isn't zero")

  // Rounding may have moved the value off the middle, and then half the width would miss an end.
  (below, above) = (value.mul(step).sub(low), high.sub(value.mul(step)))
  farthest = if below.compare(above) > 0 { below } else { above }
  tolerance = farthest.div_rounded(step, :ceiling) else panic("a step isn't zero")
  proof meaning.units_of_constants()
  proof powers_agree(10, places)
  proof power_of_two(unit_bits)
  prove step.value() == one()
  proof rounded_is_nearest(value.value(), range, places)
  (value, tolerance)
}

fn in_units(x: F64) -> Integer {
  require x.is_finite()

  claim result.value() == units(x)

  bits = Int(x.abs().bits())
  (exponent, fraction) = (bits / (1 << 52), bits % (1 << 52))
  proof if exponent > 0 { power_of_two(exponent - 1) }
  size = if exponent == 0 {
    Integer.from_int(fraction)
  } else {
    Integer.from_int(fraction + (1 << 52)).shl(exponent - 1)
  }

  if x < 0.0 { size.neg() } else { size }
}

// Whether the text reads as the right value and tolerance for the range.
pub spec fn describes(text: [u8], range: Range, places: Int) -> Bool {
  any reading: Reading {
    reading.is_of(text, places) and reading.is_right_for(range, places)
  }
}

// The two numbers in a text, as they're written and in steps.
spec data Reading { value_text: List<u8>, tolerance_text: List<u8>, value: Int, tolerance: Int }

spec fn Reading.is_of(self, text: [u8], places: Int) -> Bool {
  text == @value_text + " ± " + @tolerance_text
    and printing.spells(@value_text, @value, places)
    and printing.spells(@tolerance_text, @tolerance, places)
}

spec fn Reading.is_right_for(self, range: Range, places: Int) -> Bool {
  is_nearest(@value, range, places) and is_least_tolerance(@tolerance, @value, range, places)
}

// Any whole number, however large.
spec data Steps { count: Int }

// Whether no other number of steps is nearer to the range's middle, and a tie went to the even one.
spec fn is_nearest(value: Int, range: Range, places: Int) -> Bool {
  every other: Steps {
    off_middle(value, range, places) < off_middle(other.count, range, places)
      or off_middle(value, range, places) == off_middle(other.count, range, places)
        and (other.count == value or value % 2 == 0)
  }
}

// The distance from the range's middle, in units, times 2 * 10^places.
spec fn off_middle(steps: Int, range: Range, places: Int) -> Int {
  (2 * steps * one() - (units(range.low) + units(range.high)) * 10.power(places)).abs()
}

spec fn is_least_tolerance(tolerance: Int, value: Int, range: Range, places: Int) -> Bool {
  holds_range(value, tolerance, range, places)
    and not holds_range(value, tolerance - 1, range, places)
}

// Whether the whole range is within the tolerance of the value.
spec fn holds_range(value: Int, tolerance: Int, range: Range, places: Int) -> Bool {
  (value - tolerance) * one() <= units(range.low) * 10.power(places)
    and units(range.high) * 10.power(places) <= (value + tolerance) * one()
}

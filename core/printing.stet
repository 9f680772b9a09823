// Floats as decimal text that keeps a bound true.
//
// `"{x}"` gives the shortest decimal that reads back as x. That may be a little above or below x,
// so a bound that's printed that way can be on the wrong side of the true value.
part proofs/printing

import big { Integer }

// The shortest decimal that reads back as x, and isn't above it.
pub fn at_most(x: F64) -> Text { shortest(x, :floor) }

// The shortest decimal that reads back as x, and isn't below it.
pub fn at_least(x: F64) -> Text { shortest(x, :ceiling) }

// Every digit of x. A float near 1 often has about 50.
pub fn in_full(x: F64) -> Text { expansion(x)?.text() else "{x}" }

// The number n / 10^places, with exactly that many digits after the point, and no exponent.
pub fn with_places(n: Integer, places: Size) -> Text {
  claim spells(result, n.value(), places)

  digits = n.magnitude.decimal().pad_start(places + 1, '0')
  size = with_point(digits, digits.size - places)
  proof padding_keeps_value(n.magnitude.value(), places + 1)
  prove spells_size(size, n.magnitude.value(), places)
  if n.negative { "-{size}" } else { size }
}

// The number `digits` * 10^`exponent`.
type Expansion { digits: Integer, exponent: Int }

// The last of this many digits counts for less than half the gap between any two floats.
const most_digits_needed = 18

fn shortest(x: F64, direction: Round) -> Text {
  whole = expansion(x) else return "{x}"
  longest = whole.rounded(most_digits_needed, direction)
  for count in 1..most_digits_needed {
    text = longest.rounded(count, direction).text()
    if text.to_float() == x { return text }
  }

  longest.text()
}

// Returns none for an infinity or a NaN.
fn expansion(x: F64) -> Expansion? {
  (fraction, exponent) = x.frexp()
  mantissa = try Integer.from_float(fraction.ldexp(53))
  twos = exponent - 53
  if twos >= 0 { return Expansion { digits: mantissa.shl(twos), exponent: 0 } }

  // A half is five tenths.
  Expansion { digits: mantissa.mul(Integer.from_int(5).pow(-twos)), exponent: twos }
}

// Rounds to this many significant digits.
fn Expansion.rounded(self, count: Int, direction: Round) -> Expansion {
  dropped = max(@digits.magnitude.decimal().size - count, 0)
  digits = @digits.div_rounded(Integer.from_int(10).pow(dropped), direction)
    else panic("a power of ten isn't zero")
  Expansion { digits, exponent: @exponent + dropped }
}

// The layout is the same as a float's, which has an exponent below 1e-6 and from 1e21 on.
fn Expansion.text(self) -> Text {
  if @digits.is_zero() { return "0" }
  padded = @digits.magnitude.decimal()
  digits = padded.trim_chars("0")
  point = padded.size + @exponent  // How many digits come before the decimal point.
  size = if point > 21 {
    "{with_point(digits, 1)}e+{point - 1}"
  } else if point < -5 {
    "{with_point(digits, 1)}e{point - 1}"
  } else {
    with_point(digits, point)
  }

  if @digits.negative { "-{size}" } else { size }
}

fn with_point(digits: Str, point: Int) -> Text {
  if point <= 0 { return "0." + "0".repeat(-point) + digits }
  if point >= digits.size { return digits + "0".repeat(point - digits.size) }
  "{digits[..point]}.{digits[point..]}"
}

// Whether the text is n / 10^places, with just that many places, and a sign only if it's negative.
pub spec fn spells(text: [u8], n: Int, places: Int) -> Bool {
  if n >= 0 { return spells_size(text, n, places) }
  text.first() == '-' and spells_size(text[1..], -n, places)
}

spec fn spells_size(text: [u8], n: Int, places: Int) -> Bool {
  if places <= 0 { return text.size > 0 and are_digits_of(text, n) }
  point = text.size - places - 1
  point > 0 and text[point] == '.' and are_digits_of(text[..point] + text[point + 1..], n)
}

spec fn are_digits_of(digits: [u8], n: Int) -> Bool {
  value_of_digits(digits, 10) == n and every digit in digits { '0' <= digit <= '9' }
}

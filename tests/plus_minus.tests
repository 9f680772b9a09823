// A range that's written as a value and a tolerance.
import affine { Form, Space }
import random
import ./helpers/calculations { any_space, calculate }
import ./helpers/exact { Exact, exact, whole, written }
import ./helpers/floats { any_float, edge_floats }

fn input(low: F64, high: F64) -> Form {
  var space = Space.new()
  space.between(low, high)
}

test "both numbers have the places that were asked for, and the range prints as it did" {
  expect input(9.5, 10.5).plus_minus(2) == "10.00 ± 0.50"
  expect input(9.5, 10.5).plus_minus(1) == "10.0 ± 0.5"
  expect "{input(9.5, 10.5).range()}" == "[9.5, 10.5]"
  expect input(25.353, 25.449).plus_minus(2) == "25.40 ± 0.05"
  expect input(25.353, 25.449).plus_minus(0) == "25 ± 1"
}

test "a negative value has a sign, unless it rounds to zero" {
  expect input(-7.0, -1.0).plus_minus(0) == "-4 ± 3"
  expect input(-0.75, -0.25).plus_minus(2) == "-0.50 ± 0.25"
  expect input(-0.498, 0.494).plus_minus(2) == "0.00 ± 0.50"
  expect input(-0.0, -0.0).plus_minus(1) == "0.0 ± 0.0"
}

test "a tie goes to the even digit" {
  expect input(1.0, 4.0).plus_minus(0) == "2 ± 2"
  expect input(2.0, 5.0).plus_minus(0) == "4 ± 2"
  expect input(-4.0, -1.0).plus_minus(0) == "-2 ± 2"
}

// As floats, both of these middles would round to the tie.
test "the smallest float is enough to break a tie" {
  expect input(5e-324, 1.0).plus_minus(0) == "1 ± 1"
  expect input(-5e-324, 3.0).plus_minus(0) == "1 ± 2"
}

test "the value is the middle of a result's range, and not its center" {
  var space = Space.new()
  shoulder = space.around(0.5, 0.02)
  forearm = space.add(shoulder, space.around(1.0, 0.02))
  x = space.add(space.cos(shoulder), space.scale(space.cos(forearm), 0.75))
  y = space.add(space.sin(shoulder), space.scale(space.sin(forearm), 0.75))
  expect space.sqrt(space.add(space.pow(x, 2), space.pow(y, 2))).plus_minus(2) == "1.54 ± 0.01"

  size = space.abs(space.between(-1.0, 3.0))
  expect size.center() == 1.25 and size.plus_minus(1) == "1.5 ± 1.5"
}

test "a constant has no tolerance if its places can hold it" {
  var space = Space.new()
  expect space.exactly(0.25).plus_minus(3) == "0.250 ± 0.000"
  expect space.exactly(1e22).plus_minus(0) == "10000000000000000000000 ± 0"
}

test "the tolerance is more than half the width where that would leave part of the range out" {
  var space = Space.new()
  expect input(0.25, 0.75).plus_minus(0) == "0 ± 1"
  expect input(2.25, 3.25).plus_minus(1) == "2.8 ± 0.6"
  expect input(-3.25, -2.25).plus_minus(1) == "-2.8 ± 0.6"
  expect space.exactly(0.25).plus_minus(1) == "0.2 ± 0.1"
  expect space.exactly(0.1).plus_minus(2) == "0.10 ± 0.01"
  expect space.around(25.4, 0.05).plus_minus(2) == "25.40 ± 0.06"
  expect input(-5e-324, 5e-324).plus_minus(3) == "0.000 ± 0.001"
}

test "a small value and tolerance have no exponent" {
  expect input(1.0.ldexp(-30), 3.0.ldexp(-30)).plus_minus(30)
    == "0.000000001862645149230957031250 ± 0.000000000931322574615478515625"
}

test "the largest tolerance has no exponent" {
  text = input(-F64.max_value(), F64.max_value()).plus_minus(0)
  expect text.starts_with("0 ± 17976931348623157081") and text.ends_with("4124858368")
  expect text.size == "0 ± ".size + 309
}

test "the places may be from 0 to 100" {
  x = input(9.5, 10.5)
  expect x.plus_minus(each(Int.min_value(), -1, 101, Int.max_value())) fails :bad_places
  expect x.plus_minus(100) == "10." + "0".repeat(100) + " ± 0.5" + "0".repeat(99)
}

// Reads a number that has to have just these places, and no needless zero or sign.
fn read_number(text: Str, places: Int) -> Exact {
  (before, after) = text.trim_prefix("-").cut('.')
  expect after?.size == if places > 0 { some(places) } else { none }
  expect "{before}{after else ""}".bytes.all(byte => byte.is_digit())
  expect before == "0" or before.size > 0 and not before.starts_with("0")
  expect text.starts_with("-") == (written(text).sign() < 0)
  written(text)
}

fn value_and_tolerance(x: Form, places: Int) -> (Exact, Exact) {
  text = x.plus_minus(places)
  (value, tolerance) = text.cut_text(" ± ")
  (read_number(value, places), read_number(tolerance else panic("{text} has no ±"), places))
}

fn is_within(truth: Exact, value: Exact, tolerance: Exact) -> Bool {
  truth.sub(value).abs().compare(tolerance) <= 0
}

fn check_text(a: F64, b: F64, places: Int) {
  (value, tolerance) = value_and_tolerance(input(min(a, b), max(a, b)), places)
  step = written("1e{-places}")
  middle = exact(a).add(exact(b)).ldexp(-1)
  expect value.compare(whole(middle.div(step).to_whole(:half_even)).mul(step)) == 0
  for other in [value.sub(step), value.add(step)] {
    expect is_within(value, middle, other.sub(middle).abs())
  }

  ends = [exact(a), exact(b)]
  expect ends.all(end => is_within(end, value, tolerance))
  expect not ends.all(end => is_within(end, value, tolerance.sub(step)))

  // It's half the width, to the nearest, wherever that's enough.
  half_width = whole(exact(a).sub(middle).abs().div(step).to_whole(:half_even)).mul(step)
  if ends.all(end => is_within(end, value, half_width)) {
    expect tolerance.compare(half_width) == 0
  }
}

test "the value is the nearest, and the tolerance is the least that holds the range" (seed: u64) {
  var rng = random.new(seed)
  for _ in 0..10 {
    places = if rng.chance(0.5) { rng.below(4) } else { rng.below(101) }
    check_text(any_float(edit rng), any_float(edit rng), places)
  }
}

test "the value and the tolerance are right between any two floats at the edges" {
  places = each(0, 1, 17, 100)
  for a in edge_floats() {
    for b in edge_floats() {
      if a <= b { check_text(a, b, places) }
    }
  }
}

test "the value and the tolerance are right where rounding carries into a new digit" {
  for places in 0..=100 {
    for power in [-places, 0, 1, 15] {
      below = F64.from_decimal(1, power).nextafter(0.0)
      check_text(below, below, places)
      check_text(-below, below, places)
    }
  }
}

test "the true result of every step is within its tolerance of its value" (seed: u64) {
  var rng = random.new(seed), space = any_space(edit rng)
  for step in calculate(edit space, edit rng) {
    (value, tolerance) = value_and_tolerance(step.outcome.form, rng.below(20))
    expect is_within(step.outcome.truth, value, tolerance)
  }
}

// A range that's written as a value and a tolerance.
import affine { Form, Space }

fn input(low: F64, high: F64) -> Form {
  var space = Space.new()
  space.between(low, high)
}

test "both numbers have the places that were asked for, and the range prints as it did" {
  expect input(9.5, 10.5).plus_minus(2) == "10.00 ± 0.50"
  expect input(9.5, 10.5).plus_minus(1) == "10.0 ± 0.5"
  expect "{input(9.5, 10.5).range()}" == "[9.5, 10.5]"
  expect input(25.353, 25.449).plus_minus(2) == "25.40 ± 0.05"
}

test "a negative value has a sign, unless it rounds to zero" {
  expect input(-7.0, -1.0).plus_minus(0) == "-4 ± 3"
  expect input(-0.75, -0.25).plus_minus(2) == "-0.50 ± 0.25"
  expect input(-0.498, 0.494).plus_minus(2) == "0.00 ± 0.50"
  expect input(-0.0, -0.0).plus_minus(1) == "0.0 ± 0.0"
}

test "a tie goes to the even digit" {
  expect input(1.0, 4.0).plus_minus(0) == "2 ± 2"
  expect input(2.0, 5.0).plus_minus(0) == "4 ± 2"
  expect input(-4.0, -1.0).plus_minus(0) == "-2 ± 2"
}

// As floats, both of these middles would round to the tie.
test "the smallest float is enough to break a tie" {
  expect input(5e-324, 1.0).plus_minus(0) == "1 ± 1"
  expect input(-5e-324, 3.0).plus_minus(0) == "1 ± 2"
}

test "the value is the middle of a result's range, and not its center" {
  var space = Space.new()
  shoulder = space.around(0.5, 0.02)
  forearm = space.add(shoulder, space.around(1.0, 0.02))
  x = space.add(space.cos(shoulder), space.scale(space.cos(forearm), 0.75))
  y = space.add(space.sin(shoulder), space.scale(space.sin(forearm), 0.75))
  expect space.sqrt(space.add(space.pow(x, 2), space.pow(y, 2))).plus_minus(2) == "1.54 ± 0.01"

  size = space.abs(space.between(-1.0, 3.0))
  expect size.center() == 1.25 and size.plus_minus(1) == "1.5 ± 1.5"
}

test "a constant has no tolerance if its places can hold it" {
  var space = Space.new()
  expect space.exactly(0.25).plus_minus(3) == "0.250 ± 0.000"
  expect space.exactly(1e22).plus_minus(0) == "10000000000000000000000 ± 0"
}

test "the tolerance is more than half the width where that would leave part of the range out" {
  var space = Space.new()
  expect input(0.25, 0.75).plus_minus(0) == "0 ± 1"
  expect input(2.25, 3.25).plus_minus(1) == "2.8 ± 0.6"
  expect input(-3.25, -2.25).plus_minus(1) == "-2.8 ± 0.6"
  expect space.exactly(0.25).plus_minus(1) == "0.2 ± 0.1"
  expect space.exactly(0.1).plus_minus(2) == "0.10 ± 0.01"
  expect space.around(25.4, 0.05).plus_minus(2) == "25.40 ± 0.06"
  expect input(-5e-324, 5e-324).plus_minus(3) == "0.000 ± 0.001"
}

test "a small number has no exponent" {
  expect input(1.0.ldexp(-30), 3.0.ldexp(-30)).plus_minus(30)
    == "0.000000001862645149230957031250 ± 0.000000000931322574615478515625"
}

test "nor has the largest" {
  text = input(-F64.max_value(), F64.max_value()).plus_minus(0)
  expect text.starts_with("0 ± 17976931348623157081") and text.ends_with("4124858368")
  expect text.size == "0 ± ".size + 309
}

test "the places may be from 0 to 100" {
  x = input(9.5, 10.5)
  expect x.plus_minus(each(Int.min_value(), -1, 101, Int.max_value())) fails :bad_places
  expect x.plus_minus(100) == "10." + "0".repeat(100) + " ± 0.5" + "0".repeat(99)
}

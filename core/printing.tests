// tests/printing.tests tries floats of every size, through a range and a point.
expect at_most(0.1) == "0.1" and at_least(0.1) == "0.10000000000000001"
expect at_most(-0.1) == "-0.10000000000000001" and at_least(-0.1) == "-0.1"
expect at_most(5e-324) == "4e-324" and at_least(5e-324) == "5e-324"
expect in_full(0.1) == "0.1000000000000000055511151231257827021181583404541015625"

test "a float whose usual text is exact keeps it, even if it isn't finite" {
  x = each(0.0, -0.0, -2.5, 1200.0, 1e21, 0.015625, F64.infinity(), -F64.infinity(), F64.nan())
  expect at_most(x) == "{x}" and at_least(x) == "{x}" and in_full(x) == "{x}"
}

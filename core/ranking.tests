import ../tests/helpers/estimates { with_weights }

fn largest(values: [Estimate], count: Size) -> List<Int> {
  largest_unknowns(values, count).keys().sorted()
}

test "an unknown's size is its largest share of any one value, whatever the units or the sign" {
  unit = each(1.0, -1e-300, 1e300)
  values = [
    with_weights([50.0, -30.0, 15.0, 5.0]),
    with_weights([0.0, 0.0, 2.0 * unit, -8.0 * unit]),
  ]
  expect largest(values, 0).is_empty()
  expect largest(values, 1) == [3]
  expect largest(values, 2) == [0, 3]
  expect largest(values, 3) == [0, 1, 3]
  expect largest(values, each(4, 5)) == [0, 1, 2, 3]
}

test "shares of several values don't add up" {
  values = [with_weights([4.0, 6.0, 0.0]), with_weights([4.0, 0.0, 6.0])]
  expect largest(values, 2) == [1, 2]
}

test "of unknowns that tie, the oldest is taken, whichever value comes first" {
  values = [with_weights([0.0, 3.0, 0.0, 3.0]), with_weights([-1.0, 0.0, 1.0, 0.0])]
  count = each(0..=4)
  expect largest(values, count) == List.filled_by(count, unknown => unknown)
}

test "shares that are too small for a float are still told apart" {
  values = [with_weights([5e-324, 1e-300, 1e308, 1e-323]), with_weights([])]
  expect largest(values, 2) == [1, 2]
  expect largest(values, 3) == [1, 2, 3]
}

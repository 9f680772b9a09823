import ./interval
import ./terms { Term }

// A value whose unknowns are numbered by position. It hasn't got those whose weight is zero.
fn weighing(weights: [F64]) -> Estimate {
  all = List.filled_by(weights.size, unknown => Term { unknown, weight: weights[unknown] })
  linear = all.filter(term => term.weight != 0.0)
  range = interval.around(0.0, terms.radius(linear))
  Estimate { center: 0.0, terms: linear, error: 0.0, range }
}

fn largest(values: [Estimate], count: Size) -> List<Int> {
  largest_unknowns(values, count).keys().sorted()
}

test "an unknown's size is its largest share of any one value, whatever the units or the sign" {
  unit = each(1.0, -1e-300, 1e300)
  values = [weighing([50.0, -30.0, 15.0, 5.0]), weighing([0.0, 0.0, 2.0 * unit, -8.0 * unit])]
  expect largest(values, 0).is_empty()
  expect largest(values, 1) == [3]
  expect largest(values, 2) == [0, 3]
  expect largest(values, 3) == [0, 1, 3]
  expect largest(values, each(4, 5)) == [0, 1, 2, 3]
}

test "shares of several values don't add up" {
  values = [weighing([4.0, 6.0, 0.0]), weighing([4.0, 0.0, 6.0])]
  expect largest(values, 2) == [1, 2]
}

test "of those that tie, the oldest is taken, whichever value comes first" {
  values = [weighing([0.0, 3.0, 0.0, 3.0]), weighing([-1.0, 0.0, 1.0, 0.0])]
  count = each(0..=4)
  expect largest(values, count) == List.filled_by(count, unknown => unknown)
}

test "shares that are too small for a float are still told apart" {
  values = [weighing([5e-324, 1e-300, 1e308, 1e-323]), weighing([])]
  expect largest(values, 2) == [1, 2]
  expect largest(values, 3) == [1, 2, 3]
}

import random
import ../tests/exact { Exact, exact }

fn with_weights(center: F64, weights: [F64], error: F64) -> Estimate {
  linear = List.filled_by(weights.size, i => Term { unknown: i, weight: weights[i] })
  Estimate { center, terms: linear, error, range: interval.around(center, 100.0) }
}

// The ranges are loose here, so they can't hide a bound from the terms that's a little too narrow.
test "the bound on a product's curvature holds at every corner" (seed: u64) {
  var rng = random.new(seed)
  xs = List.filled_by(2, _ => rng.normal())
  ys = List.filled_by(2, _ => rng.normal())
  bound = distance_product(with_weights(0.0, xs, 0.0), with_weights(0.0, ys, 0.0))
  for sign in [1.0, -1.0] {
    truth = exact(xs[0]).add(exact(sign * xs[1])).mul(exact(ys[0]).add(exact(sign * ys[1])))
    expect truth.is_between(bound.low, bound.high)
  }
}

test "an operand's own error is scaled outward" (seed: u64) {
  var rng = random.new(seed)
  (factor, error) = (1.0 + rng.float(), 1.0 + rng.float())
  x = of_range(interval.point(factor))
  y = with_weights(0.0, [], error)
  for outcome in [product(x, y), product(y, x)] {
    expect outcome is some(found) and exact(factor).mul(exact(error)).is_at_most(found.error)
  }
}

test "terms that overflow as they're folded give way to the range" {
  x = with_weights(0.0, [1e308, 1e308, 1e308], 0.0)
  expect folded(x, 2) == of_range(x.range)
}

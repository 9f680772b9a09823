import random { Rng }
import ../tests/helpers/estimates { with_weights }
import ../tests/helpers/exact { Exact, exact }

// The ranges are loose here, so they can't hide a bound from the terms that's a little too narrow.
test "the bound on a product's curvature holds at every corner" (seed: u64) {
  var rng = random.new(seed)
  xs = List.filled_by(2, _ => rng.normal())
  ys = List.filled_by(2, _ => rng.normal())
  bound = distance_product(with_weights(xs), with_weights(ys))
  for sign in [1.0, -1.0] {
    truth = exact(xs[0]).add(exact(sign * xs[1])).mul(exact(ys[0]).add(exact(sign * ys[1])))
    expect truth.is_between(bound.low, bound.high)
  }
}

// No corner reaches this bound unless the shared terms all push the same way, so the test above
// can't see a lost last bit. Here the bound itself is worked out exactly.
test "the bound on a product's curvature is rounded outward at every step" (seed: u64) {
  var rng = random.new(seed)
  for _ in 0..20 {
    size = rng.between(1, 3)
    (xs, ys) = (any_weights(edit rng, size), any_weights(edit rng, size))
    var x_radius = exact(0.0), y_radius = exact(0.0), agreeing = exact(0.0), opposing = exact(0.0)
    for i in 0..size {
      x_radius = x_radius.add(exact(xs[i].abs()))
      y_radius = y_radius.add(exact(ys[i].abs()))
      both = exact(xs[i]).mul(exact(ys[i]))
      if both.sign() > 0 { agreeing = agreeing.add(both) } else { opposing = opposing.add(both) }
    }

    bound = distance_product(with_weights(xs), with_weights(ys))
    expect agreeing.sub(x_radius.mul(y_radius)).is_at_least(bound.low)
    expect opposing.add(x_radius.mul(y_radius)).is_at_most(bound.high)
  }
}

// Many have few digits, so that most steps are exact and leave no slack for the one that isn't.
fn any_weights(edit rng: Rng, size: Size) -> List<F64> {
  List.filled_by(size, _ => any_size(edit rng) * if rng.chance(0.5) { 1.0 } else { -1.0 })
}

fn any_size(edit rng: Rng) -> F64 {
  digits = rng.between(0, 52)
  (1.0 + rng.float()).ldexp(digits).floor().ldexp(-digits - rng.below(2) * rng.below(30))
}

// Both gaps hold for any slope. The chord's would make the two ends tie, so that each could hide
// a slip at the other, as could the rounding of what's done with the gap next.
test "a curve's gap from a line is rounded outward, at each end and where it bends" (seed: u64) {
  var rng = random.new(seed)
  for _ in 0..20 {
    (a, b, s) = (any_size(edit rng), any_size(edit rng), any_size(edit rng))
    range = Range { low: min(a, b), high: max(a, b) }
    (of_reciprocal, of_root) = (reciprocal_gap(range, s), root_gap(range, s))
    for t in [exact(a), exact(b)] {
      expect exact(1.0).div(t).add(exact(s).mul(t)).is_at_most(of_reciprocal.high)
      expect t.sqrt().sub(exact(s).mul(t)).is_at_least(of_root.low)
    }

    expect exact(s).sqrt().mul(exact(2.0)).is_at_least(of_reciprocal.low)
    expect exact(0.25).div(exact(s)).is_at_most(of_root.high)
  }
}

test "an operand's own error is carried into a sum, and isn't taken for a shared one" {
  (x, y) = (with_weights([], error: 1.0), with_weights([], error: 2.0))
  expect sum(x, y)?.error == 3.0 and difference(x, x)?.error == 2.0
  expect product(x, x)?.range == Range { low: -1.0, high: 1.0 }
}

test "an operand's own error is scaled outward" (seed: u64) {
  var rng = random.new(seed)
  (factor, error) = (1.0 + rng.float(), 1.0 + rng.float())
  x = of_range(interval.point(factor))
  y = with_weights([], error)
  on_line = along_line(y, factor, interval.point(0.0), y.range)
  for outcome in [product(x, y), product(y, x), on_line] {
    expect outcome is some(found) and exact(factor).mul(exact(error)).is_at_most(found.error)
  }
}

test "terms that overflow as they're folded give way to the range" {
  x = with_weights([1e308, 1e308, 1e308])
  expect folded(x, 2) == of_range(x.range)
}

test "terms that overflow only as their sum is rounded up give way to the range" {
  x = with_weights([F64.max_value(), 1.0])
  expect folded(x, 1) == of_range(x.range)
}

import random { Rng }
import ../tests/helpers/covering { is_in_polygon }
import ../tests/helpers/estimates { with_weights }
import ../tests/helpers/exact { exact }
import ../tests/helpers/floats { any_float }
import ./interval { Range }

// The extent of the polygon of this value and zero, which has to be the same on either axis.
fn extent(value: Estimate) -> Range {
  zero = estimate.of_range(Range { low: 0.0, high: 0.0 })
  across = polygon(value, zero).map(corner => corner.x)
  expect polygon(zero, value).map(corner => corner.y) == across
  Range { low: across[0], high: across[across.size - 1] }
}

// This range is loose, and makes the grid's unit 1.
const unit_grid = interval.around(0.0, 1.0.ldexp(52))

test "what's lost in moving onto the grid is rounded up, however little is over" {
  quarters = List.filled(4, 0.25)
  expect extent(with_weights(quarters, range: unit_grid)) == interval.around(0.0, 1.0)
  expect extent(with_weights(quarters + [1e-30], range: unit_grid)) == interval.around(0.0, 2.0)
}

test "a value's own error widens its polygon" {
  expect extent(with_weights([3.0], error: 1.5, range: unit_grid)) == interval.around(0.0, 5.0)
}

test "an end that's too near zero to divide by the grid's unit isn't cut off" {
  range = each(Range { low: -5e-324, high: 1e300 }, Range { low: -1e300, high: 5e-324 })
  found = extent(estimate.of_range(range))
  expect found.has(range.low) and found.has(range.high)
}

test "weights that are far larger than their range still give the polygon its shape" {
  weight = each(1e6, 1e17, 1e308)
  x = with_weights([weight], range: Range { low: -0.75, high: 1.25 })
  expect polygon(x, x) == [Point { x: -0.75, y: -0.75 }, Point { x: 1.25, y: 1.25 }]
}

// Returns a value and what it truly is, when its unknowns are these and then one that's 1. Its
// weights may be any number of times as large as its range, or as small.
fn any_value(edit rng: Rng, unknowns: [F64]) -> (Estimate, F64) {
  unit = 1.0.ldexp(if rng.chance(0.5) { rng.between(-1074, 1000) } else { rng.between(-10, 70) })
  var weights = unknowns.map(_ => unit * F64(rng.between(-1_000, 1_000))), center = 0.0
  for at, unknown in unknowns { center -= weights[at] * unknown }

  // The center cancels those weights exactly, so only the last one is left.
  truth = any_size(edit rng) * F64(rng.between(-1, 1))
  weights.push(truth)
  range = Range { low: truth - any_size(edit rng), high: truth + any_size(edit rng) }
  (Estimate { ..with_weights(weights), center, range }, truth)
}

fn any_size(edit rng: Rng) -> F64 {
  if rng.chance(0.2) { 0.0 } else { any_float(edit rng).abs() / 4.0 }
}

fn is_within_allowance(number: F64, range: Range) -> Bool {
  allowance = exact(max(1e-12 * max(range.low.abs(), range.high.abs()), 1e-300))
  exact(number).add(allowance).is_at_least(range.low)
    and exact(number).sub(allowance).is_at_most(range.high)
}

test "a polygon holds the true pair and stays within its ranges, whatever the weights" (seed: u64) {
  var rng = random.new(seed)
  for _ in 0..10 {
    unknowns = List.filled_by(rng.below(6), _ => F64(rng.between(-1, 1)))
    (x, true_x) = any_value(edit rng, unknowns)
    (y, true_y) = any_value(edit rng, unknowns)
    corners = polygon(x, y)
    expect is_in_polygon(exact(true_x), exact(true_y), corners)
    expect corners.all(corner => is_in_polygon(exact(corner.x), exact(corner.y), corners))
    expect corners.all(corner => is_within_allowance(corner.x, x.range))
    expect corners.all(corner => is_within_allowance(corner.y, y.range))
  }
}

import ./interval { Range }
import ./terms { Term }

// The extent of the polygon of this value and zero, which has to be the same on either axis.
fn extent(value: Estimate) -> Range {
  zero = estimate.of_range(Range { low: 0.0, high: 0.0 })
  across = polygon(value, zero).map(corner => corner.x)
  expect polygon(zero, value).map(corner => corner.y) == across
  Range { low: across[0], high: across[across.size - 1] }
}

// The range is loose, and makes the grid's unit 1.
fn on_unit_grid(weights: [F64], error: F64) -> Estimate {
  linear = List.filled_by(weights.size, i => Term { unknown: i, weight: weights[i] })
  Estimate { center: 0.0, terms: linear, error, range: interval.around(0.0, 1.0.ldexp(52)) }
}

test "what's lost in moving onto the grid is rounded up, however little is over" {
  expect extent(on_unit_grid([0.25, 0.25, 0.25, 0.25], 0.0)) == interval.around(0.0, 1.0)
  expect extent(on_unit_grid([0.25, 0.25, 0.25, 0.25, 1e-30], 0.0)) == interval.around(0.0, 2.0)
}

test "a value's own error widens its polygon" {
  expect extent(on_unit_grid([3.0], 1.5)) == interval.around(0.0, 5.0)
}

test "an end that's too near zero to divide by the grid's unit isn't cut off" {
  range = each(Range { low: -5e-324, high: 1e300 }, Range { low: -1e300, high: 5e-324 })
  found = extent(estimate.of_range(range))
  expect found.has(range.low) and found.has(range.high)
}

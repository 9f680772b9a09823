import ./interval { Range }
import ./terms { Term }

// A value whose unknowns are numbered by position, and whose range is narrower than they suggest.
fn weighing(weights: [F64]) -> Estimate {
  linear = List.filled_by(weights.size, unknown => Term { unknown, weight: weights[unknown] })
  Estimate { center: 0.0, terms: linear, error: 0.0, range: Range { low: 1.0, high: 2.0 } }
}

test "if one value's weights add up to more than the largest float, every value starts again" {
  outcome = folded([weighing([9.0, 1.0, 1.0]), weighing([1e308, 1e308])], 1)
  restart = Estimate { center: 1.5, terms: [], error: 0.5, range: Range { low: 1.0, high: 2.0 } }
  expect outcome == [restart, restart]
}

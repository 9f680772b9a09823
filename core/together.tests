import ./interval { Range }
import ./terms { Term }

// A value whose unknowns are numbered by position, and whose range is narrower than they suggest.
fn weighing(weights: [F64]) -> Estimate {
  linear = List.filled_by(weights.size, unknown => Term { unknown, weight: weights[unknown] })
  Estimate { center: 0.0, terms: linear, error: 0.0, range: Range { low: 1.0, high: 2.0 } }
}

test "if one value's weights add up to more than the largest float, every value starts again" {
  outcome = folded([weighing([9.0, 1.0, 1.0]), weighing([1e308, 1e308])], 1, 3)
  restart = Estimate { center: 1.5, terms: [], error: 0.5, range: Range { low: 1.0, high: 2.0 } }
  expect outcome == [restart, restart]
}

test "if only sharing would add up to that, the largest unknowns are still kept" {
  (large, small) = (6.0.ldexp(1020), 3.0.ldexp(1020))
  outcome =
    folded([weighing([large, small, small, small]), weighing([large, small, 0.0, -small])], 1, 4)
  expect outcome.all(value => value.terms == [Term { unknown: 0, weight: large }])
  expect outcome.map(value => value.error) == [3.0 * small, 2.0 * small]
}

test "a value that has no room in its range shares nothing, and the others still share" {
  roomy = Estimate { ..weighing([1.0, 1.0, 2.0]), range: Range { low: -4.0, high: 4.0 } }
  outcome = folded([roomy, weighing([1.0, 1.0, 2.0]), roomy], 0, 3)
  expect outcome[1].terms.is_empty() and outcome[1].error == 4.0
  expect outcome[0].terms == outcome[2].terms and outcome[0].error < 1e-9
}

import ../tests/helpers/estimates { with_weights }
import ./interval { Range }
import ./terms { Term }

// This range is narrower than the weights below suggest.
const narrow = Range { low: 1.0, high: 2.0 }

test "if one value's weights add up to more than the largest float, every value starts again" {
  values = [
    with_weights([9.0, 1.0, 1.0], range: narrow),
    with_weights([1e308, 1e308], range: narrow),
  ]
  restart = Estimate { center: 1.5, terms: [], error: 0.5, range: narrow }
  expect folded(values, 1, 3) == [restart, restart]
}

test "if only sharing would overflow a value's weights, the largest unknowns are still kept" {
  (large, small) = (6.0.ldexp(1020), 3.0.ldexp(1020))
  x = with_weights([large, small, small, small], range: narrow)
  y = with_weights([large, small, 0.0, -small], range: narrow)
  outcome = folded([x, y], 1, 4)
  expect outcome.all(value => value.terms == [Term { unknown: 0, weight: large }])
  expect outcome.map(value => value.error) == [3.0 * small, 2.0 * small]
}

test "a value that has no room in its range shares nothing, and the others still share" {
  roomy = with_weights([1.0, 1.0, 2.0], range: Range { low: -4.0, high: 4.0 })
  outcome = folded([roomy, with_weights([1.0, 1.0, 2.0], range: narrow), roomy], 0, 3)
  expect outcome[1].terms.is_empty() and outcome[1].error == 4.0
  expect outcome[0].terms == outcome[2].terms and outcome[0].error < 1e-9
}

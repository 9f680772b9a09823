fn terms_of(pairs: [(Int, F64)]) -> List<Term> {
  pairs.map(((unknown, weight)) => Term { unknown, weight })
}

expect radius(terms_of([(0, 1.5), (3, -2.0)])) == 3.5
expect radius(terms_of([(0, 1.0), (1, 1e-30)])) > 1.0

test "shared unknowns are combined, and those that cancel are dropped" {
  var error = Tally()
  xs = terms_of([(0, 1.0), (2, 3.0), (3, 1.0)])
  ys = terms_of([(1, 1.0), (2, 2.0), (3, 1.0), (7, -1.0)])
  expect combine(2.0, xs, -3.0, ys, edit error)
    == terms_of([(0, 2.0), (1, -3.0), (3, -1.0), (7, 3.0)])
  expect error.bound() == 0.0
}

test "a weight that's rounded away goes into the error" {
  var error = Tally()
  expect combine(1.0, terms_of([(0, 1.0)]), 1e-30, terms_of([(0, 1.0)]), edit error)
    == terms_of([(0, 1.0)])
  expect error.bound() == 1e-30
}

// There are few different weights, so that many tie.
test "the terms that are kept are the first of a stable sort" (picks: List<u8>, wanted: u8) {
  all = List.filled_by(picks.size, i => Term { unknown: i, weight: F64(picks[i] % 8) - 3.5 })
  if all.is_empty() { return }
  count = Int(wanted) % all.size
  by_size = all.sorted_by(term => -term.weight.abs())

  var error = Tally()
  expect keep_largest(all, count, edit error) == by_size[..count].sorted_by(term => term.unknown)
  expect error.bound() == by_size[count..].sum(term => term.weight.abs())
}

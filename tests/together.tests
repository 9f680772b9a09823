// Examples of folding several values together.
import affine { Form, Range, Space, Term }

fn inputs(edit space: Space, count: Size, tolerance: F64 = 1.0) -> List<Form> {
  List.filled_by(count, _ => space.between(-tolerance, tolerance))
}

fn weighted_sum(edit space: Space, values: [Form], weights: [F64]) -> Form {
  var total = space.exactly(0.0)
  for at, weight in weights { total = space.add(total, space.scale(values[at], weight)) }
  total
}

fn unknowns_among(values: [Form]) -> Set<Int> {
  Set.of(values.flat_map(value => value.terms().map(term => term.unknown)))
}

// Two values that have seven inputs among them. The largest shares are c's of y, and a's of x.
data Uneven { x: Form, y: Form, a: Int, c: Int }

fn uneven(edit space: Space) -> Uneven {
  seven = inputs(edit space, 7)
  y = weighted_sum(edit space, seven, [0.0, 0.0, 60.0, 1.0, 1.0, 1.0, 1.0])
  Uneven {
    x: weighted_sum(edit space, seven, [1000.0, 100.0, 10.0, 1.0, 1.0, 1.0, 1.0]),
    y: space.scale(y, 1.0 / 1024.0),
    a: seven[0].terms()[0].unknown,
    c: seven[2].terms()[0].unknown,
  }
}

test "the unknowns with the largest shares keep their weights, in every value" {
  var space = Space.new()
  Uneven { x, y, a, c } = uneven(edit space)
  folded = space.fold_together([x, y], 6)
  expect unknowns_among(folded).size <= 6
  expect folded[0].terms()[..2]
    == [Term { unknown: a, weight: 1000.0 }, Term { unknown: c, weight: 10.0 }]
  expect folded[1].terms()[0] == Term { unknown: c, weight: 60.0 / 1024.0 }
  expect not unknowns_among([folded[1]]).has(a)
  expect folded.map(value => value.range()) == [x.range(), y.range()]
}

test "a list that fits comes back unchanged, and so does an empty one" {
  var space = Space.new()
  Uneven { x, y, .. } = uneven(edit space)
  folded = space.fold_together([x, y], each(7, 128))
  expect folded.map(value => value.terms().list()) == [x.terms().list(), y.terms().list()]
  expect folded.map(value => value.center()) == [x.center(), y.center()]
  expect folded.map(value => value.range()) == [x.range(), y.range()]
  expect space.fold_together([], each(0, -1, 129)).is_empty()
}

test "a count below twice the values or above any limit is refused, even if the list fits" {
  var space = Space.new()
  Uneven { x, y, .. } = uneven(edit space)
  count = each(3, 129, 0, Int.min_value(), Int.max_value())
  expect space.fold_together([x, y], count) fails :bad_count
  expect space.fold_together([space.exactly(1.0), space.exactly(2.0)], count) fails :bad_count
  expect space.fold_together([x, space.with_limit(y, 6)], 7) fails :bad_count
}

test "a value of another space is refused first" {
  var space = Space.new(), other = Space.new()
  Uneven { x, y, .. } = uneven(edit space)
  stranger = other.between(0.0, 1.0)
  expect space.fold_together([x, y, stranger], each(3, 6, 128, 129)) fails :other_space
}

test "each value keeps its own limit, and the ones that were passed in stay usable" {
  var space = Space.new()
  Uneven { x, y, .. } = uneven(edit space)
  folded = space.fold_together([space.with_limit(x, 500), space.with_limit(y, 6)], 6)
  expect folded.map(value => value.limit) == [500, 6]

  // The 1000a + 10c still cancels. The 104 that was folded counts on both sides.
  gap = space.sub(folded[0], x).range()
  expect gap.low <= -208.0 and 208.0 <= gap.high < 300.0
}

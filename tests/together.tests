// Examples of folding several values together.
import affine { Form, Space, Term }
import ./helpers/covering { has_pair }
import ./helpers/forms { span, unknowns_among, weights }

fn inputs(edit space: Space, count: Size, tolerance: F64 = 1.0) -> List<Form> {
  List.filled_by(count, _ => space.between(-tolerance, tolerance))
}

fn weighted_sum(edit space: Space, values: [Form], factors: [F64]) -> Form {
  var total = space.exactly(0.0)
  for at, factor in factors { total = space.add(total, space.scale(values[at], factor)) }
  total
}

// Two values that have seven inputs among them. The largest shares are c's of y, and a's of x.
data Uneven { x: Form, y: Form, a: Int, c: Int }

fn uneven(edit space: Space) -> Uneven {
  seven = inputs(edit space, 7)
  y = weighted_sum(edit space, seven, [0.0, 0.0, 60.0, 1.0, 1.0, 1.0, 1.0])
  Uneven {
    x: weighted_sum(edit space, seven, [1000.0, 100.0, 10.0, 1.0, 1.0, 1.0, 1.0]),
    y: space.scale(y, 1.0 / 1024.0),
    a: seven[0].terms()[0].unknown,
    c: seven[2].terms()[0].unknown,
  }
}

test "the unknowns with the largest shares keep their weights, in every value" {
  var space = Space.new()
  Uneven { x, y, a, c } = uneven(edit space)
  folded = space.fold_together([x, y], 6)
  expect unknowns_among(folded).size <= 6
  expect folded[0].terms()[..2]
    == [Term { unknown: a, weight: 1000.0 }, Term { unknown: c, weight: 10.0 }]
  expect folded[1].terms()[0] == Term { unknown: c, weight: 60.0 / 1024.0 }
  expect not unknowns_among([folded[1]]).has(a)
  expect folded.map(value => value.range()) == [x.range(), y.range()]
}

test "a list of one value keeps two unknowns fewer than the count, and the rest become one" {
  var space = Space.new()
  four = [1.0, 8.0, 2.0, 4.0].map(tolerance => space.around(0.0, tolerance))
  x = weighted_sum(edit space, four, List.filled(4, 1.0))
  newest = four[3].terms()[0].unknown

  roomy = space.fold_together([x], 3)[0]
  expect roomy.range() == span(-15, 15)
  expect weights(roomy) == [8.0, 7.0]
  expect roomy.terms()[0] == four[1].terms()[0] and roomy.terms()[1].unknown > newest

  cramped = space.fold_together([x], 2)[0]
  expect weights(cramped) == [15.0] and cramped.terms()[0].unknown > newest
  expect space.fold_together([x], 1) fails :bad_count
}

test "a list that fits comes back unchanged, and so does an empty one" {
  var space = Space.new()
  Uneven { x, y, .. } = uneven(edit space)
  folded = space.fold_together([x, y], each(7, 128))
  expect folded.map(value => value.terms().list()) == [x.terms().list(), y.terms().list()]
  expect folded.map(value => value.center()) == [x.center(), y.center()]
  expect folded.map(value => value.range()) == [x.range(), y.range()]
  expect space.fold_together([], each(0, -1, 129)).is_empty()
}

test "a count below twice the values or above any limit is refused, even if the list fits" {
  var space = Space.new()
  Uneven { x, y, .. } = uneven(edit space)
  count = each(3, 129, 0, Int.min_value(), Int.max_value())
  expect space.fold_together([x, y], count) fails :bad_count
  expect space.fold_together([space.exactly(1.0), space.exactly(2.0)], count) fails :bad_count
  expect space.fold_together([x, space.with_limit(y, 6)], 7) fails :bad_count
}

test "a value of another space is refused first" {
  var space = Space.new(), other = Space.new()
  Uneven { x, y, .. } = uneven(edit space)
  stranger = other.between(0.0, 1.0)
  expect space.fold_together([x, y, stranger], each(3, 6, 128, 129)) fails :other_space
}

test "each value keeps its own limit, and the ones that were passed in stay usable" {
  var space = Space.new()
  Uneven { x, y, .. } = uneven(edit space)
  folded = space.fold_together([space.with_limit(x, 500), space.with_limit(y, 6)], 6)
  expect folded.map(value => value.limit) == [500, 6]

  // The 1000a + 10c still cancels. The 104 that was folded counts on both sides.
  gap = space.sub(folded[0], x).range()
  expect gap.low <= -208.0 and 208.0 <= gap.high < 300.0
}

test "what moved together still cancels" {
  var space = Space.new()
  x = weighted_sum(edit space, inputs(edit space, 20), List.filled(20, 1.0))
  y = space.scale(x, 2.0)
  folded = space.fold_together([x, y], 4)
  expect folded[0].range() == span(-20, 20)
  expect folded[1].range() == span(-40, 40)
  expect folded.all(value => value.limit == 128)
  gap = space.sub(space.scale(folded[0], 2.0), folded[1]).range()
  expect gap.has(0.0) and gap.width() < 1e-9
  corners = affine.polygon(folded[0], folded[1])
  expect [-20.0, 0.0, 20.0].all(across => has_pair(corners, across, 2.0 * across))

  apart = space.sub(space.scale(space.with_limit(x, 4), 2.0), space.with_limit(y, 4))
  expect apart.range() == span(-68, 68)
}

test "so it does in very large or very small units, and beside a far larger unknown" {
  var space = Space.new()
  (x_unit, y_unit) = (1.0.ldexp(each(-900, 0, 900)), 1.0.ldexp(each(-900, 0, 900)))
  sum = weighted_sum(edit space, inputs(edit space, 20), List.filled(20, 1.0))
  large = space.around(0.0, x_unit.ldexp(100))
  x = space.add(space.scale(sum, x_unit), large)
  y = space.add(space.scale(sum, y_unit), space.scale(space.scale(large, 1.0 / x_unit), y_unit))
  folded = space.fold_together([x, y], 5)
  gap = space.sub(space.scale(folded[0], 1.0 / x_unit), space.scale(folded[1], 1.0 / y_unit))
  expect gap.range().has(0.0) and gap.range().width() < 1e-9
}

test "what only one value has doesn't widen the others" {
  var space = Space.new()
  common = weighted_sum(edit space, inputs(edit space, 5), List.filled(5, 1.0))
  x = space.add(common, weighted_sum(edit space, inputs(edit space, 5), List.filled(5, 0.5)))
  folded = space.fold_together([x, common], 4)
  expect folded[1].terms().sum(term => term.weight.abs()).is_near(5.0, 1e-9)
  expect space.sub(folded[0], folded[1]).range().width().is_near(5.0, 1e-9)
}

test "a constant stays exact, and a value that's listed twice still cancels" {
  var space = Space.new()
  x = uneven(edit space).x
  folded = space.fold_together([x, space.exactly(3.0), x], 6)
  expect folded[1].range() == span(3, 3) and folded[1].terms().is_empty()
  gap = space.sub(folded[0], folded[2]).range()
  expect gap.has(0.0) and gap.width() < 1e-9
}

test "up to 256 values all share, and a longer list shares in groups of 60" {
  size = each(256, 257)
  var space = Space.new(1_000)
  x = weighted_sum(edit space, inputs(edit space, 600), List.filled(600, 1.0))
  places = [0, 59, 60, 240, 255]
  zero = space.exactly(0.0)
  values = List.filled_by(size, at => if places.has(at) { x } else { zero })
  folded = space.fold_together(values, 2 * size)
  expect folded.map(value => value.range()) == values.map(value => value.range())
  for a in places {
    for b in places {
      is_shared = size <= 256 or a / 60 == b / 60
      gap = space.sub(folded[a], folded[b]).range()
      expect gap.has(0.0) and (gap.width() < 1e-9) == is_shared
    }
  }
}

test "values near the largest float don't overflow" {
  var space = Space.new()
  eight = inputs(edit space, 8, 2e307)
  x = weighted_sum(edit space, eight, List.filled(8, 1.0))
  y = weighted_sum(edit space, eight, List.filled(4, 1.0) + List.filled(4, -1.0))
  folded = space.fold_together([x, y], 4)
  expect folded.map(value => value.range()) == [x.range(), y.range()]
  corners = affine.polygon(folded[0], folded[1])
  expect has_pair(corners, 1.5e308, 0.0) and has_pair(corners, 0.0, 1.5e308)
  expect has_pair(corners, 0.0, 0.0)
}

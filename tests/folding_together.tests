// Folding several values together: examples, and then random lists that are checked in exact
// fractions.
import affine { Form, Space, Term }
import random { Rng }
import ./helpers/covering { has_pair }
import ./helpers/exact { Exact, exact }
import ./helpers/floats { any_float }
import ./helpers/forms { span, total_weight, unknowns_among, weight_of, weights }

fn inputs(edit space: Space, count: Size, tolerance: F64 = 1.0) -> List<Form> {
  List.filled_by(count, _ => space.between(-tolerance, tolerance))
}

fn weighted_sum(edit space: Space, values: [Form], factors: [F64]) -> Form {
  var total = space.exactly(0.0)
  for at, factor in factors { total = space.add(total, space.scale(values[at], factor)) }
  total
}

// Two values that have seven inputs among them. The largest shares are c's of y, and a's of x.
data Uneven { x: Form, y: Form, a: Int, c: Int }

fn uneven(edit space: Space) -> Uneven {
  seven = inputs(edit space, 7)
  y = weighted_sum(edit space, seven, [0.0, 0.0, 60.0, 1.0, 1.0, 1.0, 1.0])
  Uneven {
    x: weighted_sum(edit space, seven, [1000.0, 100.0, 10.0, 1.0, 1.0, 1.0, 1.0]),
    y: space.scale(y, 1.0 / 1024.0),
    a: seven[0].terms()[0].unknown,
    c: seven[2].terms()[0].unknown,
  }
}

test "the unknowns with the largest shares keep their weights, in every value" {
  var space = Space.new()
  Uneven { x, y, a, c } = uneven(edit space)
  folded = space.fold_together([x, y], 6)
  expect unknowns_among(folded).size <= 6
  expect folded[0].terms()[..2]
    == [Term { unknown: a, weight: 1000.0 }, Term { unknown: c, weight: 10.0 }]
  expect folded[1].terms()[0] == Term { unknown: c, weight: 60.0 / 1024.0 }
  expect not unknowns_among([folded[1]]).has(a)
  expect folded.map(value => value.range()) == [x.range(), y.range()]
}

test "a list of one value keeps two unknowns fewer than the count, and the rest become one" {
  var space = Space.new()
  four = [1.0, 8.0, 2.0, 4.0].map(tolerance => space.around(0.0, tolerance))
  x = weighted_sum(edit space, four, List.filled(4, 1.0))
  newest = four[3].terms()[0].unknown

  roomy = space.fold_together([x], 3)[0]
  expect roomy.range() == span(-15, 15)
  expect weights(roomy) == [8.0, 7.0]
  expect roomy.terms()[0] == four[1].terms()[0] and roomy.terms()[1].unknown > newest

  cramped = space.fold_together([x], 2)[0]
  expect weights(cramped) == [15.0] and cramped.terms()[0].unknown > newest
  expect space.fold_together([x], 1) fails :bad_count
}

test "a list that fits comes back unchanged, and so does an empty one" {
  var space = Space.new()
  Uneven { x, y, .. } = uneven(edit space)
  folded = space.fold_together([x, y], each(7, 128))
  expect folded.map(value => value.terms().list()) == [x.terms().list(), y.terms().list()]
  expect folded.map(value => value.center()) == [x.center(), y.center()]
  expect folded.map(value => value.range()) == [x.range(), y.range()]
  expect space.fold_together([], each(0, -1, 129)).is_empty()
}

test "a count below twice the values or above any limit is refused, even if the list fits" {
  var space = Space.new()
  Uneven { x, y, .. } = uneven(edit space)
  count = each(3, 129, 0, Int.min_value(), Int.max_value())
  expect space.fold_together([x, y], count) fails :bad_count
  expect space.fold_together([space.exactly(1.0), space.exactly(2.0)], count) fails :bad_count
  expect space.fold_together([x, space.with_limit(y, 6)], 7) fails :bad_count
}

test "folding together refuses a value of another space before a bad count" {
  var space = Space.new(), other = Space.new()
  Uneven { x, y, .. } = uneven(edit space)
  stranger = other.between(0.0, 1.0)
  expect space.fold_together([x, y, stranger], each(3, 6, 128, 129)) fails :other_space
}

test "each value keeps its own limit, and the ones that were passed in stay usable" {
  var space = Space.new()
  Uneven { x, y, .. } = uneven(edit space)
  folded = space.fold_together([space.with_limit(x, 500), space.with_limit(y, 6)], 6)
  expect folded.map(value => value.limit) == [500, 6]

  // The 1000a + 10c still cancels. The 104 that was folded counts on both sides.
  gap = space.sub(folded[0], x).range()
  expect gap.low <= -208.0 and 208.0 <= gap.high < 300.0
}

test "what moved together still cancels" {
  var space = Space.new()
  x = weighted_sum(edit space, inputs(edit space, 20), List.filled(20, 1.0))
  y = space.scale(x, 2.0)
  folded = space.fold_together([x, y], 4)
  expect folded[0].range() == span(-20, 20)
  expect folded[1].range() == span(-40, 40)
  expect folded.all(value => value.limit == 128)
  gap = space.sub(space.scale(folded[0], 2.0), folded[1]).range()
  expect gap.has(0.0) and gap.width() < 1e-9
  corners = affine.polygon(folded[0], folded[1])
  expect [-20.0, 0.0, 20.0].all(across => has_pair(corners, across, 2.0 * across))

  apart = space.sub(space.scale(space.with_limit(x, 4), 2.0), space.with_limit(y, 4))
  expect apart.range() == span(-68, 68)
}

test "what moved together still cancels in very large or small units, beside a far larger unknown" {
  var space = Space.new()
  (x_unit, y_unit) = (1.0.ldexp(each(-900, 0, 900)), 1.0.ldexp(each(-900, 0, 900)))
  sum = weighted_sum(edit space, inputs(edit space, 20), List.filled(20, 1.0))
  large = space.around(0.0, x_unit.ldexp(100))
  x = space.add(space.scale(sum, x_unit), large)
  y = space.add(space.scale(sum, y_unit), space.scale(space.scale(large, 1.0 / x_unit), y_unit))
  folded = space.fold_together([x, y], 5)
  gap = space.sub(space.scale(folded[0], 1.0 / x_unit), space.scale(folded[1], 1.0 / y_unit))
  expect gap.range().has(0.0) and gap.range().width() < 1e-9
}

test "what only one value has doesn't widen the others" {
  var space = Space.new()
  common = weighted_sum(edit space, inputs(edit space, 5), List.filled(5, 1.0))
  x = space.add(common, weighted_sum(edit space, inputs(edit space, 5), List.filled(5, 0.5)))
  folded = space.fold_together([x, common], 4)
  expect folded[1].terms().sum(term => term.weight.abs()).is_near(5.0, 1e-9)
  expect space.sub(folded[0], folded[1]).range().width().is_near(5.0, 1e-9)
}

test "a constant stays exact, and a value that's listed twice still cancels" {
  var space = Space.new()
  x = uneven(edit space).x
  folded = space.fold_together([x, space.exactly(3.0), x], 6)
  expect folded[1].range() == span(3, 3) and folded[1].terms().is_empty()
  gap = space.sub(folded[0], folded[2]).range()
  expect gap.has(0.0) and gap.width() < 1e-9
}

test "up to 256 values all share, and a longer list shares in groups of 60" {
  size = each(256, 257)
  var space = Space.new(1_000)
  x = weighted_sum(edit space, inputs(edit space, 600), List.filled(600, 1.0))
  places = [0, 59, 60, 240, 255]
  zero = space.exactly(0.0)
  values = List.filled_by(size, at => if places.has(at) { x } else { zero })
  folded = space.fold_together(values, 2 * size)
  expect folded.map(value => value.range()) == values.map(value => value.range())
  for a in places {
    for b in places {
      is_shared = size <= 256 or a / 60 == b / 60
      gap = space.sub(folded[a], folded[b]).range()
      expect gap.has(0.0) and (gap.width() < 1e-9) == is_shared
    }
  }
}

test "values near the largest float don't overflow" {
  var space = Space.new()
  eight = inputs(edit space, 8, 2e307)
  x = weighted_sum(edit space, eight, List.filled(8, 1.0))
  y = weighted_sum(edit space, eight, List.filled(4, 1.0) + List.filled(4, -1.0))
  folded = space.fold_together([x, y], 4)
  expect folded.map(value => value.range()) == [x.range(), y.range()]
  corners = affine.polygon(folded[0], folded[1])
  expect has_pair(corners, 1.5e308, 0.0) and has_pair(corners, 0.0, 1.5e308)
  expect has_pair(corners, 0.0, 0.0)
}

// `newest` is an unknown that was made just before the fold, and `next` is one from just after.
data Fold { before: List<Form>, after: List<Form>, count: Int, newest: Int, next: Int }

fn any_fold(edit rng: Rng, most_values: Int) -> Fold {
  var space = Space.new(rng.between(20, 40))
  inputs = List.filled_by(rng.between(1, 30), _ => space.between(-1.0, 1.0))
  var before = List<Form>()
  for _ in 0..rng.between(1, most_values) {
    before.push(any_value(edit space, edit rng, inputs, before))
  }

  count = 2 * before.size + rng.below(7)
  newest = space.between(0.0, 1.0).terms()[0].unknown
  after = space.fold_together(before, count)
  Fold { before, after, count, newest, next: space.between(0.0, 1.0).terms()[0].unknown }
}

// Some values move with an earlier one, some have weights that tie, and some are at the edges of
// the floats.
fn any_value(edit space: Space, edit rng: Rng, inputs: [Form], earlier: [Form]) -> Form {
  var value = space.exactly(if rng.chance(0.5) { 0.0 } else { any_float(edit rng) })
  if rng.chance(0.3) and rng.choice(earlier) is some(other) {
    value = space.scale(other, 2.0 * rng.float() - 1.0)
  }

  unit = 1.0.ldexp([0, 0, 0, -1072, 1020, 1023, rng.between(-1074, 1023)][rng.below(7)])
  (style, density) = (rng.below(3), [0.0, 0.2, 0.8, 1.0][rng.below(4)])
  for input in inputs {
    if not rng.chance(density) { continue }
    weight = match style {
      0 => unit * (F64(rng.between(-2, 2)) / 2.0)
      1 => unit * (2.0 * rng.float() - 1.0)
      else => any_float(edit rng)
    }

    value = space.add(value, space.scale(input, weight)) catch :overflow { value }
  }

  // A square's range is narrower than its terms suggest.
  if rng.chance(0.2) {
    value = space.mul(value, value) catch :overflow { value }
  }

  space.with_limit(value, rng.between(20, 40))
}

fn Fold.kept(self) -> List<Int> { unknowns_among(@after).filter(unknown => unknown <= @newest) }
fn Fold.fresh(self) -> List<Int> { unknowns_among(@after).filter(unknown => unknown > @newest) }
fn Fold.lost(self) -> List<Int> { unknowns_among(@before).filter(one => not @kept().has(one)) }

// Whether every value starts again from its range, as it may if one is at the largest float.
fn Fold.has_restarted(self) -> Bool {
  @before.any(value => total_weight(value).is_at_least(F64.max_value() * (1.0 - 1e-12)))
    and @kept().is_empty()
    and @fresh().size == @after.sum(value => value.terms().size)
    and @after.all(value => {
      (center, reach) = (exact(value.center()), total_weight(value))
      center.sub(reach).is_at_most(value.range().low)
        and center.add(reach).is_at_least(value.range().high)
    })
}

test "values that are folded together keep their ranges and limits, and fit the count" (seed: u64) {
  var rng = random.new(seed)
  fold = any_fold(edit rng, most_values: 6)
  expect fold.after.map(value => value.range()) == fold.before.map(value => value.range())
  expect fold.after.map(value => value.limit) == fold.before.map(value => value.limit)
  expect unknowns_among(fold.after).size <= fold.count
  expect fold.fresh().all(unknown => unknown < fold.next)
  for at, value in fold.after {
    terms = value.terms()
    expect terms.all(term => term.weight.is_finite() and term.weight != 0.0)
    expect every i in 1..terms.size { terms[i - 1].unknown < terms[i].unknown }
    expect fold.kept().all(one => weight_of(value, one) == weight_of(fold.before[at], one))
    expect value.center() == fold.before[at].center() or fold.has_restarted()
  }

  if unknowns_among(fold.before).size <= fold.count {
    expect fold.lost().is_empty() and fold.fresh().is_empty()
  } else {
    expect fold.kept().size >= fold.count - 2 * fold.before.size or fold.has_restarted()
  }
}

test "no unknown is folded while a smaller one is kept, or a newer one just like it" (seed: u64) {
  var rng = random.new(seed)
  fold = any_fold(edit rng, most_values: 6)
  lost = fold.lost().map(unknown => (unknown, size_of(unknown, fold.before)))
  for kept in fold.kept() {
    size_and_rounding = size_of(kept, fold.before).mul(exact(1.0 + 1e-13))
    for (unknown, size) in lost {
      expect size.compare(size_and_rounding) <= 0
      expect unknown > kept
        or fold.before.any(value => weight_of(value, unknown).abs() != weight_of(value, kept).abs())
    }
  }
}

// The largest share that the unknown has of any one value's total weight.
fn size_of(unknown: Int, values: [Form]) -> Exact {
  var largest = exact(0.0)
  for value in values {
    if value.terms().is_empty() { continue }
    share = exact(weight_of(value, unknown).abs()).div(total_weight(value))
    if share.compare(largest) > 0 { largest = share }
  }

  largest
}

// The fresh unknowns span a solid, and each of its faces lies along two of their arms. What was
// folded is inside it just if it reaches no farther toward any face. The axes stand in for the arms
// that a flat solid lacks.
test "one choice of the fresh unknowns makes up for what was folded, in all values" (seed: u64) {
  var rng = random.new(seed)
  fold = any_fold(edit rng, most_values: 3)
  if fold.has_restarted() { return }
  lost = fold.lost().map(unknown => arm_of(unknown, fold.before))
  fresh = fold.fresh().map(unknown => arm_of(unknown, fold.after))
  edges = fresh + List.filled_by(3, axis => List.filled_by(3, at => exact(F64(Int(at == axis)))))
  for at, edge in edges {
    for other in edges[..at] {
      normal = cross(edge, other)
      expect reach_along(normal, lost).compare(reach_along(normal, fresh)) <= 0
    }
  }
}

// The unknown's weight in each of three values, or zero where there are fewer.
fn arm_of(unknown: Int, values: [Form]) -> List<Exact> {
  List.filled_by(
    3,
    at => exact(if at < values.size { weight_of(values[at], unknown) } else { 0.0 }),
  )
}

fn cross(a: [Exact], b: [Exact]) -> List<Exact> {
  [(1, 2), (2, 0), (0, 1)].map(((i, j)) => a[i].mul(b[j]).sub(a[j].mul(b[i])))
}

fn reach_along(normal: [Exact], arms: [List<Exact>]) -> Exact {
  var reach = exact(0.0)
  for arm in arms {
    along = normal[0].mul(arm[0]).add(normal[1].mul(arm[1])).add(normal[2].mul(arm[2]))
    reach = reach.add(along.abs())
  }

  reach
}

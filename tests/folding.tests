// Folds random lists of values together, and checks the outcome in exact fractions.
import affine { Form, Space }
import random { Rng }
import ./helpers/exact { Exact, exact }
import ./helpers/floats { any_float }
import ./helpers/forms { total_weight, unknowns_among, weight_of }

// `newest` is an unknown that was made just before the fold, and `next` is one from just after.
data Fold { before: List<Form>, after: List<Form>, count: Int, newest: Int, next: Int }

fn any_fold(edit rng: Rng, most_values: Int) -> Fold {
  var space = Space.new(rng.between(20, 40))
  inputs = List.filled_by(rng.between(1, 30), _ => space.between(-1.0, 1.0))
  var before = List<Form>()
  for _ in 0..rng.between(1, most_values) {
    before.push(any_value(edit space, edit rng, inputs, before))
  }

  count = 2 * before.size + rng.below(7)
  newest = space.between(0.0, 1.0).terms()[0].unknown
  after = space.fold_together(before, count)
  Fold { before, after, count, newest, next: space.between(0.0, 1.0).terms()[0].unknown }
}

// Some values move with an earlier one, some have weights that tie, and some are at the edges of
// the floats.
fn any_value(edit space: Space, edit rng: Rng, inputs: [Form], earlier: [Form]) -> Form {
  var value = space.exactly(if rng.chance(0.5) { 0.0 } else { any_float(edit rng) })
  if rng.chance(0.3) and rng.choice(earlier) is some(other) {
    value = space.scale(other, 2.0 * rng.float() - 1.0)
  }

  unit = 1.0.ldexp([0, 0, 0, -1072, 1020, 1023, rng.between(-1074, 1023)][rng.below(7)])
  (style, density) = (rng.below(3), [0.0, 0.2, 0.8, 1.0][rng.below(4)])
  for input in inputs {
    if not rng.chance(density) { continue }
    weight = match style {
      0 => unit * (F64(rng.between(-2, 2)) / 2.0)
      1 => unit * (2.0 * rng.float() - 1.0)
      else => any_float(edit rng)
    }

    value = space.add(value, space.scale(input, weight)) catch :overflow { value }
  }

  // A square's range is narrower than its terms suggest.
  if rng.chance(0.2) {
    value = space.mul(value, value) catch :overflow { value }
  }

  space.with_limit(value, rng.between(20, 40))
}

fn Fold.kept(self) -> List<Int> { unknowns_among(@after).filter(unknown => unknown <= @newest) }
fn Fold.fresh(self) -> List<Int> { unknowns_among(@after).filter(unknown => unknown > @newest) }
fn Fold.lost(self) -> List<Int> { unknowns_among(@before).filter(one => not @kept().has(one)) }

// Whether every value starts again from its range, as it may if one is at the largest float.
fn Fold.has_restarted(self) -> Bool {
  @before.any(value => total_weight(value).is_at_least(F64.max_value() * (1.0 - 1e-12)))
    and @kept().is_empty()
    and @fresh().size == @after.sum(value => value.terms().size)
    and @after.all(value => {
      (center, reach) = (exact(value.center()), total_weight(value))
      center.sub(reach).is_at_most(value.range().low)
        and center.add(reach).is_at_least(value.range().high)
    })
}

test "values that are folded together keep their ranges and limits, and fit the count" (seed: u64) {
  var rng = random.new(seed)
  fold = any_fold(edit rng, most_values: 6)
  expect fold.after.map(value => value.range()) == fold.before.map(value => value.range())
  expect fold.after.map(value => value.limit) == fold.before.map(value => value.limit)
  expect unknowns_among(fold.after).size <= fold.count
  expect fold.fresh().all(unknown => unknown < fold.next)
  for at, value in fold.after {
    terms = value.terms()
    expect terms.all(term => term.weight.is_finite() and term.weight != 0.0)
    expect every i in 1..terms.size { terms[i - 1].unknown < terms[i].unknown }
    expect fold.kept().all(one => weight_of(value, one) == weight_of(fold.before[at], one))
    expect value.center() == fold.before[at].center() or fold.has_restarted()
  }

  if unknowns_among(fold.before).size <= fold.count {
    expect fold.lost().is_empty() and fold.fresh().is_empty()
  } else {
    expect fold.kept().size >= fold.count - 2 * fold.before.size or fold.has_restarted()
  }
}

test "no unknown is folded while a smaller one is kept, or a newer one just like it" (seed: u64) {
  var rng = random.new(seed)
  fold = any_fold(edit rng, most_values: 6)
  lost = fold.lost().map(unknown => (unknown, size_of(unknown, fold.before)))
  for kept in fold.kept() {
    size_and_rounding = size_of(kept, fold.before).mul(exact(1.0 + 1e-13))
    for (unknown, size) in lost {
      expect size.compare(size_and_rounding) <= 0
      expect unknown > kept
        or fold.before.any(value => weight_of(value, unknown).abs() != weight_of(value, kept).abs())
    }
  }
}

// The largest share that the unknown has of any one value's total weight.
fn size_of(unknown: Int, values: [Form]) -> Exact {
  var largest = exact(0.0)
  for value in values {
    if value.terms().is_empty() { continue }
    share = exact(weight_of(value, unknown).abs()).div(total_weight(value))
    if share.compare(largest) > 0 { largest = share }
  }

  largest
}

// The fresh unknowns span a solid, and each of its faces lies along two of their arms. What was
// folded is inside it just if it reaches no farther toward any face. The axes stand in for the arms
// that a flat solid lacks.
test "one choice of the fresh unknowns makes up for what was folded, in all values" (seed: u64) {
  var rng = random.new(seed)
  fold = any_fold(edit rng, most_values: 3)
  if fold.has_restarted() { return }
  lost = fold.lost().map(unknown => arm_of(unknown, fold.before))
  fresh = fold.fresh().map(unknown => arm_of(unknown, fold.after))
  edges = fresh + List.filled_by(3, axis => List.filled_by(3, at => exact(F64(Int(at == axis)))))
  for at, edge in edges {
    for other in edges[..at] {
      normal = cross(edge, other)
      expect reach_along(normal, lost).compare(reach_along(normal, fresh)) <= 0
    }
  }
}

// The unknown's weight in each of three values, or zero where there are fewer.
fn arm_of(unknown: Int, values: [Form]) -> List<Exact> {
  List.filled_by(
    3,
    at => exact(if at < values.size { weight_of(values[at], unknown) } else { 0.0 }),
  )
}

fn cross(a: [Exact], b: [Exact]) -> List<Exact> {
  [(1, 2), (2, 0), (0, 1)].map(((i, j)) => a[i].mul(b[j]).sub(a[j].mul(b[i])))
}

fn reach_along(normal: [Exact], arms: [List<Exact>]) -> Exact {
  var reach = exact(0.0)
  for arm in arms {
    along = normal[0].mul(arm[0]).add(normal[1].mul(arm[1])).add(normal[2].mul(arm[2]))
    reach = reach.add(along.abs())
  }

  reach
}

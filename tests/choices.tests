// The absolute value, the minimum and the maximum.
import affine { Form, Range, Space, Term }
import random
import ./helpers/ballooning { has_outgrown }
import ./helpers/calculations { any_space, calculate }
import ./helpers/exact { exact }
import ./helpers/forms { reach, span, unknowns_among, unknowns_of, weight_of, weights }

fn is_same(a: Form, b: Form) -> Bool { a.center() == b.center() and a.terms() == b.terms() }

test "the absolute value of a range on one side of zero is the operand, or its negation" {
  var space = Space.new()
  x = space.between(0.0, 10.0)
  expect is_same(space.abs(x), x) and is_same(space.abs(space.scale(x, -1.0)), x)
  expect space.add(space.abs(space.shift(x, -20.0)), x).range() == span(20, 20)
}

test "an absolute value across zero keeps its true range, and still cancels" {
  var space = Space.new()
  z = space.between(-1.0, 3.0)
  expect space.abs(z).range() == span(0, 3)
  rest = space.sub(space.abs(z), space.scale(z, 0.5)).range()
  expect rest.has(0.0) and rest.has(1.5) and rest.width() < 1.6
}

test "an absolute value is shared even if its operand's width is too large for a float" {
  var space = Space.new()
  x = space.between(-1e308, F64.max_value())
  size = space.abs(x)
  expect size.range() == span(0, F64.max_value())
  expect size.terms().size == 2 and size.terms()[1].weight < 0.65e308
}

test "any absolute value loses nothing if it's certain, and at most w/4 if not" (seed: u64) {
  var rng = random.new(seed), space = any_space(edit rng)
  for step in calculate(edit space, edit rng) {
    x = space.with_limit(step.outcome.form, 100)
    size = space.abs(x)
    if x.range().low >= 0.0 {
      expect is_same(size, x) and size.range() == x.range()
    } else if x.range().high <= 0.0 {
      expect size.center() == -x.center() and size.range() == span(-x.range().high, -x.range().low)
      expect size.terms() == x.terms().map(term => Term { ..term, weight: -term.weight })
    } else {
      check_fresh_weight(size, x.range(), x, x, y_sign: -1.0)
    }
  }
}

test "a minimum or maximum is one of its operands, if their difference shows which" {
  var space = Space.new()
  x = space.between(0.0, 10.0)
  y = space.shift(x, 1.0)
  expect is_same(space.min(x, y), x) and is_same(space.min(y, x), x)
  expect space.sub(space.max(x, y), x).range() == span(1, 1)
  expect space.min(x, space.with_limit(y, 4)).limit == 4
}

test "a minimum or maximum can be certain though the difference is too large for a float" {
  var space = Space.new()
  (shared, gap) = (space.between(-1e307, 1e307), space.between(1e300, 1e308))
  (low, high) = (space.sub(shared, gap), space.add(shared, gap))
  expect space.sub(high, low) fails :overflow
  expect is_same(space.min(high, low), low) and is_same(space.max(high, low), high)
}

test "a certain choice is folded to the other operand's limit" {
  var space = Space.new(), x = space.exactly(0.0)
  for tolerance in [1.0, 8.0, 2.0] { x = space.add(x, space.around(0.0, tolerance)) }
  least = space.min(x, space.with_limit(space.exactly(11.0), 2))
  expect weights(least) == [8.0, 3.0] and least.range() == x.range()
}

test "a certain choice keeps within the other operand's range" {
  var space = Space.new()
  x = space.between(-1.0, 3.0)
  size = space.abs(x)
  loose = space.sub(space.add(size, x), x)
  expect loose.range() == span(-0.5, 3)
  expect is_same(space.max(loose, size), loose) and space.max(loose, size).range() == span(0, 3)
}

test "a clamp keeps its true range, and still cancels" {
  var space = Space.new()
  z = space.between(-1.0, 3.0)
  clamped = space.max(z, space.exactly(0.0))
  expect clamped.range() == span(0, 3) and space.sqrt(clamped).range().low == 0.0
  rest = space.sub(clamped, space.scale(z, 0.75)).range()
  expect rest.has(0.0) and rest.has(0.75) and rest.width() < 0.8
}

test "a second clamp keeps the first one's unknowns, unless its weights outgrow its range" {
  var space = Space.new()
  y = space.max(space.between(-4.0, 4.0), space.exactly(0.0))
  expect y.range() == span(0, 4) and y.center() == 1.0 and weights(y) == [2.0, 1.0]

  wide = space.min(y, space.exactly(3.0))
  expect wide.range() == span(0, 3) and wide.center() == 1.125
  expect weights(wide) == [1.5, 0.75, 0.375] and unknowns_of(wide)[..2] == unknowns_of(y)

  narrow = space.min(y, space.exactly(1.0))
  expect narrow.range() == span(0, 1) and narrow.center() == 0.5 and weights(narrow) == [0.5]
  expect unknowns_of(narrow)[0] > unknowns_of(wide)[2]
}

test "an uncertain minimum and maximum each mix both operands, and add an unknown of their own" {
  var space = Space.new()
  (x, y) = (space.between(0.0, 4.0), space.between(1.0, 3.0))
  (least, greatest) = (space.min(x, y), space.max(x, y))
  expect least.range() == span(0, 3) and least.center() == 1.25
  expect greatest.range() == span(1, 4) and greatest.center() == 2.75
  for chosen in [least, greatest] {
    expect weights(chosen) == [1.0, 0.5, 0.75]
      and unknowns_of(chosen)[..2] == unknowns_of(x) + unknowns_of(y)
  }

  expect unknowns_of(y)[0] < unknowns_of(least)[2] < unknowns_of(greatest)[2]
}

test "an uncertain minimum and maximum are folded to the smaller limit" {
  var space = Space.new()
  (x, y) = (space.between(0.0, 4.0), space.with_limit(space.between(1.0, 3.0), 1))
  (least, greatest) = (space.min(x, y), space.max(x, y))
  expect least.range() == span(0, 3) and least.center() == 1.25
  expect greatest.range() == span(1, 4) and greatest.center() == 2.75
  expect [least, greatest].all(chosen => chosen.limit == 1 and weights(chosen) == [2.25])
}

test "a far wider operand doesn't swamp the one that's usually chosen" {
  var space = Space.new()
  (x, wide) = (space.between(0.0, 2.0), space.between(-1e20, 1.0))
  for greatest in [space.max(x, wide), space.max(wide, x)] {
    expect space.sub(greatest, x).range().width() < 1.01
  }
}

test "a minimum or maximum never overflows" {
  var space = Space.new()
  end = each(1.7e308, F64.max_value())
  (x, y) = (space.between(-end, end), space.between(-end, end))
  expect space.min(x, y).range() == span(-end, end) and space.max(x, y).range() == span(-end, end)
}

test "any minimum or maximum loses nothing if it's certain, and at most w/4 if not" (seed: u64) {
  var rng = random.new(seed), space = any_space(edit rng)
  steps = calculate(edit space, edit rng)
  for step in steps {
    x = space.with_limit(step.outcome.form, 100)
    y = space.with_limit(steps[rng.below(steps.size)].outcome.form, 100)
    (least, greatest) = (space.min(x, y), space.max(x, y))
    lead = space.sub(x, y).range() catch :overflow { continue }
    if lead.low >= 0.0 and lead.high <= 0.0 {
      expect [least, greatest].all(chosen => is_same(chosen, x) or is_same(chosen, y))
    } else if lead.low >= 0.0 {
      expect is_same(least, y) and is_same(greatest, x)
    } else if lead.high <= 0.0 {
      expect is_same(least, x) and is_same(greatest, y)
    } else {
      check_fresh_weight(least, lead, y, x)
      check_fresh_weight(greatest, lead, x, y)
    }
  }
}

// The fresh weight is at most a quarter of the range's width, apart from rounding, unless the
// weights outgrow the outcome's range. The outcome is x where `range` is above zero, and `y_sign`
// times y below it, so its chord mixes their weights in those shares.
fn check_fresh_weight(outcome: Form, range: Range, x: Form, y: Form, y_sign: F64 = 1.0) {
  both = reach(x).add(reach(y))
  if not both.is_at_most(F64.max_value()) { return }  // Terms that overflow may start again.
  rounding = both.mul(exact(1e-15)).add(exact(1e-322))
  quarter = exact(range.high).sub(exact(range.low)).mul(exact(0.25))
  inherited = unknowns_among([x, y])
  var total = quarter.add(rounding)
  for unknown in inherited {
    above = exact(weight_of(x, unknown)).mul(exact(range.high))
    below = exact(weight_of(y, unknown)).mul(exact(-range.low * y_sign))
    total = total.add(above.add(below).abs().div(quarter.mul(exact(4.0))))
  }

  if has_outgrown(outcome, total) { return }
  fresh = outcome.terms().filter(term => not inherited.has(term.unknown))
  expect fresh.all(term => quarter.add(rounding).is_at_least(term.weight.abs()))
}

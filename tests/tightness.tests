// A range of every float would be guaranteed too. These check that ranges are narrow enough to use.
import affine { Form, Range, Space }
import random
import ../core/interval
import ./helpers/calculations { Step, any_space, calculate }
import ./helpers/exact { Exact, exact }
import ./helpers/forms { reach, unknowns_among, weight_of }

test "no range is wider than plain intervals would give" (seed: u64) {
  var rng = random.new(seed), space = any_space(edit rng)
  for step in calculate(edit space, edit rng) {
    range = step.outcome.form.range()
    plain = plain_range(step) else continue
    expect plain.has(range.low) and plain.has(range.high)
  }
}

// Returns none for a curve, whose range curves.tests checks against its true values.
fn plain_range(step: Step) -> Range? {
  (x, y) = (step.x.range(), step.y.range())
  match step.operation {
    :add => interval.sum(x, y)
    :sub => interval.sum(x, interval.negation(y))
    :mul => interval.product(x, y)
    :div => interval.quotient(x, y)
    :reciprocal => interval.quotient(interval.point(1.0), x)
    :sqrt => interval.root(x)
    :shift(amount) => interval.sum(x, interval.point(amount))
    :scale(factor) => interval.product(x, interval.point(factor))
    :with_limit(_) => x
    :abs => Range { low: max(0.0, max(x.low, -x.high)), high: max(-x.low, x.high) }
    :min => Range { low: min(x.low, y.low), high: min(x.high, y.high) }
    :max => Range { low: max(x.low, y.low), high: max(x.high, y.high) }
    :exp | :ln | :sin | :cos | :pow(_) => none
  }
}

test "a polygon passes its ranges, and the shape of its terms, only by rounding" (seed: u64) {
  var rng = random.new(seed), space = any_space(edit rng)
  for step in calculate(edit space, edit rng) {
    (x, y) = (step.outcome.form, step.x)
    (x_gap, y_gap) = (float_gap(x), float_gap(y))
    unknowns = unknowns_among([x, y])
    arms = unknowns.map(unknown => (exact(weight_of(x, unknown)), exact(weight_of(y, unknown))))
    corners = affine.polygon(x, y).map(corner => (exact(corner.x), exact(corner.y)))
    for (across, up) in corners {
      expect is_near_range(across, x.range(), x_gap) and is_near_range(up, y.range(), y_gap)
    }

    // The shape has two edges along each arm. Each term may round by a gap, as may the center and
    // the cuts.
    gaps = exact(F64(arms.size + 5))
    for arm in arms {
      var farthest = gaps.mul(arm.0.abs().mul(y_gap).add(arm.1.abs().mul(x_gap)))
      for other in arms { farthest = farthest.add(cross(arm, other).abs()) }
      for (across, up) in corners {
        offset = (across.sub(exact(x.center())), up.sub(exact(y.center())))
        expect cross(arm, offset).abs().compare(farthest) <= 0
      }
    }
  }
}

// At least the gap between floats, as far from zero as the form reaches.
fn float_gap(form: Form) -> Exact {
  reach(form).mul(exact(2.0 * F64.epsilon())).add(exact(5e-324))
}

fn is_near_range(x: Exact, range: Range, gap: Exact) -> Bool {
  x.add(gap).is_at_least(range.low) and x.sub(gap).is_at_most(range.high)
}

fn cross(a: (Exact, Exact), b: (Exact, Exact)) -> Exact { a.0.mul(b.1).sub(a.1.mul(b.0)) }

// Plain intervals grow by a factor of 1.4 at each turn, to 1e29.
test "a square that's turned 200 times is no wider than its diagonal" {
  var space = Space.new(), x = space.between(-1.0, 1.0), y = space.between(-1.0, 1.0)
  for _ in 0..200 {
    turned_x = space.sub(space.scale(x, 0.6), space.scale(y, 0.8))
    y = space.add(space.scale(x, 0.8), space.scale(y, 0.6))
    x = turned_x
  }

  expect 2.0 <= x.range().width() <= 2.83
}

// It settles at 1 - 1/rate, which varies by 0.00256. Plain intervals overflow within 30 steps.
test "a population model stays tight for 2,000 steps, with a small limit" {
  var space = Space.new(limit: 16), x = space.between(0.4, 0.5)
  rate = space.between(2.79, 2.81)
  for _ in 0..2_000 {
    x = space.mul(rate, space.mul(x, space.shift(space.scale(x, -1.0), 1.0)))
  }

  expect x.range().has(1.0 - 1.0 / 2.79) and x.range().has(1.0 - 1.0 / 2.81)
  expect x.range().width() < 0.003
}

test "Heron's method forgets its first guess, and agrees with the square root" {
  var space = Space.new(), guess = space.between(1.0, 2.0)
  square = space.between(2.0, 2.02)
  for _ in 0..500 {
    guess = space.scale(space.add(guess, space.div(square, guess)), 0.5)
  }

  gap = space.sub(guess, space.sqrt(square)).range()
  expect gap.has(0.0) and gap.width() < square.range().width() / 100.0
}

// Takes that many steps from `start`, and folds the values together after every tenth.
fn carried(
  edit space: Space,
  start: [Form],
  steps: Int,
  step: fn(edit Space, [Form]) -> List<Form> fails affine.Problem,
) -> List<Form> {
  var values = start.list()
  for done in 1..=steps {
    values = step(edit space, values)
    if done % 10 == 0 { values = space.fold_together(values, 64) }
  }

  values
}

// Without folding together, it ends 7.6e31 wide.
test "a spring that's folded together stays tight for 3,000 steps, whatever its speed's units" {
  var space = Space.new()
  unit = each(1.0, 1_048_576.0)
  stiffness = space.around(1.0, 0.001)
  start = [space.around(1.0, 0.01), space.around(0.0, 0.01 * unit)]
  end = carried(edit space, start, 3_000, (edit s, now) => {
    pull = s.scale(s.mul(stiffness, now[0]), 0.1 * unit)
    speed = s.sub(s.scale(now[1], 0.99), pull)
    [s.add(now[0], s.scale(speed, 0.1 / unit)), speed]
  })

  range = end[0].range()
  expect range.has(8.82e-8) and range.has(1.71e-7) and range.width() < 2e-7
}

test "so does a point that's turned 10,000 times" {
  var space = Space.new()
  start = [space.around(1.0, 0.01), space.around(0.0, 0.01)]
  end = carried(edit space, start, 10_000, (edit s, now) => [
    s.sub(s.scale(now[0], 0.6), s.scale(now[1], 0.8)),
    s.add(s.scale(now[0], 0.8), s.scale(now[1], 0.6)),
  ])

  range = end[0].range()
  expect range.has(0.5017) and range.has(0.5291) and range.width() < 0.03
}

// Plain intervals end over 3,000 wide.
test "so does a pendulum that swings for 1,000 steps" {
  var space = Space.new()
  start = [space.around(1.0, 0.001), space.around(0.0, 0.001)]
  end = carried(edit space, start, 1_000, (edit s, now) => {
    speed = s.sub(now[1], s.scale(s.sin(now[0]), 0.0625))
    [s.add(now[0], s.scale(speed, 0.0625)), speed]
  })

  range = end[0].range()
  expect range.has(-0.5184) and range.has(-0.5046) and range.width() < 0.016
}

test "so do two masses that pull on each other for 5,000 steps" {
  var space = Space.new()
  start = [1.0, 0.0, 0.0, 0.0].map(center => space.around(center, 0.01))
  end = carried(edit space, start, 5_000, (edit s, now) => {
    (x, y) = (now[0], now[1])
    v = s.add(now[2], s.scale(s.sub(y, s.scale(x, 2.0)), 0.125))
    w = s.add(now[3], s.scale(s.sub(x, s.scale(y, 2.0)), 0.125))
    [s.add(x, s.scale(v, 0.125)), s.add(y, s.scale(w, 0.125)), v, w]
  })

  range = end[0].range()
  expect range.has(-0.7995) and range.has(-0.7720) and range.width() < 0.04
}

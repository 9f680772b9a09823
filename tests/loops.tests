// Long loops, whose ranges and polygons have to stay near the truth. Random loops come last, and
// are checked for the rule against ballooning.
import affine { Form, Range, Space }
import random { Rng }
import ./helpers/ballooning { check_growth, fits_its_range, has_not_grown }
import ./helpers/calculations { Operation, try_apply }
import ./helpers/covering { has_pair }

// Plain intervals grow by a factor of 1.4 at each turn, to 1e29.
test "a square that's turned 200 times is no wider than its diagonal" {
  var space = Space.new(), x = space.between(-1.0, 1.0), y = space.between(-1.0, 1.0)
  for _ in 0..200 {
    turned_x = space.sub(space.scale(x, 0.6), space.scale(y, 0.8))
    y = space.add(space.scale(x, 0.8), space.scale(y, 0.6))
    x = turned_x
  }

  expect 2.0 <= x.range().width() <= 2.83
}

// It settles at 1 - 1/rate, which varies by 0.00256. Plain intervals overflow within 30 steps.
test "a population model stays tight for 2,000 steps, with a small limit" {
  var space = Space.new(limit: 16), x = space.between(0.4, 0.5)
  rate = space.between(2.79, 2.81)
  for _ in 0..2_000 {
    x = space.mul(rate, space.mul(x, space.shift(space.scale(x, -1.0), 1.0)))
  }

  expect x.range().has(1.0 - 1.0 / 2.79) and x.range().has(1.0 - 1.0 / 2.81)
  expect x.range().width() < 0.003
}

test "Heron's method forgets its first guess, and agrees with the square root" {
  var space = Space.new(), guess = space.between(1.0, 2.0)
  square = space.between(2.0, 2.02)
  for _ in 0..500 {
    guess = space.scale(space.add(guess, space.div(square, guess)), 0.5)
  }

  gap = space.sub(guess, space.sqrt(square)).range()
  expect gap.has(0.0) and gap.width() < square.range().width() / 100.0
}

// Takes that many steps from `start`, and folds the values together after every tenth.
fn carried(
  edit space: Space,
  start: [Form],
  steps: Int,
  step: fn(edit Space, [Form]) -> List<Form> fails affine.Problem,
) -> List<Form> {
  var values = start.list()
  for done in 1..=steps {
    values = step(edit space, values)
    if done % 10 == 0 { values = space.fold_together(values, 64) }
  }

  values
}

// Without folding together, it ends 7.6e31 wide.
test "a spring that's folded together stays tight for 3,000 steps, whatever its speed's units" {
  var space = Space.new()
  unit = each(1.0, 1_048_576.0)
  stiffness = space.around(1.0, 0.001)
  start = [space.around(1.0, 0.01), space.around(0.0, 0.01 * unit)]
  end = carried(edit space, start, 3_000, (edit s, now) => {
    pull = s.scale(s.mul(stiffness, now[0]), 0.1 * unit)
    speed = s.sub(s.scale(now[1], 0.99), pull)
    [s.add(now[0], s.scale(speed, 0.1 / unit)), speed]
  })

  range = end[0].range()
  expect range.has(8.82e-8) and range.has(1.71e-7) and range.width() < 2e-7
}

test "a point that's folded together stays tight for 10,000 turns" {
  var space = Space.new()
  start = [space.around(1.0, 0.01), space.around(0.0, 0.01)]
  end = carried(edit space, start, 10_000, (edit s, now) => [
    s.sub(s.scale(now[0], 0.6), s.scale(now[1], 0.8)),
    s.add(s.scale(now[0], 0.8), s.scale(now[1], 0.6)),
  ])

  range = end[0].range()
  expect range.has(0.5017) and range.has(0.5291) and range.width() < 0.03
}

// Plain intervals end over 3,000 wide.
test "a pendulum that's folded together stays tight for 1,000 steps" {
  var space = Space.new()
  start = [space.around(1.0, 0.001), space.around(0.0, 0.001)]
  end = carried(edit space, start, 1_000, (edit s, now) => {
    speed = s.sub(now[1], s.scale(s.sin(now[0]), 0.0625))
    [s.add(now[0], s.scale(speed, 0.0625)), speed]
  })

  range = end[0].range()
  expect range.has(-0.5184) and range.has(-0.5046) and range.width() < 0.016
}

test "two masses that pull on each other stay tight for 5,000 steps, if they're folded together" {
  var space = Space.new()
  start = [1.0, 0.0, 0.0, 0.0].map(center => space.around(center, 0.01))
  end = carried(edit space, start, 5_000, (edit s, now) => {
    (x, y) = (now[0], now[1])
    v = s.add(now[2], s.scale(s.sub(y, s.scale(x, 2.0)), 0.125))
    w = s.add(now[3], s.scale(s.sub(x, s.scale(y, 2.0)), 0.125))
    [s.add(x, s.scale(v, 0.125)), s.add(y, s.scale(w, 0.125)), v, w]
  })

  range = end[0].range()
  expect range.has(-0.7995) and range.has(-0.7720) and range.width() < 0.04
}

// Noise is smoothed into a and again into b, which p adds up.
data Drift { a: Form, b: Form, p: Form }

fn Drift.new(edit space: Space) -> Drift {
  zero = space.exactly(0.0)
  Drift { a: zero, b: zero, p: zero }
}

fn Drift.step(edit self, edit space: Space) {
  @p = space.add(@p, space.scale(@b, 0.01))
  @b = space.add(space.scale(@b, 0.9), space.scale(@a, 0.1))
  @a = space.add(space.scale(@a, 0.9), space.around(0.0, 0.1))
}

fn Drift.fold(edit self, edit space: Space, count: Int) {
  folded = space.fold_together([@a, @b, @p], count)
  self = Drift { a: folded[0], b: folded[1], p: folded[2] }
}

test "the polygon of a drift and its rate stays within their ranges" {
  var space = Space.new(), drift = Drift(edit space)
  for _ in 0..1_000 {
    drift.step(edit space)
    drift.fold(edit space, 16)
  }

  corners = affine.polygon(drift.b, drift.p)
  expect [-1.0, 0.0, 1.0].all(side => has_pair(corners, side * 0.99, side * 9.7))
  expect corners.all(corner => corner.x.abs() <= 1.001 and corner.y.abs() <= 9.801)
}

test "the polygon of a value that has been through hundreds of choices stays within its range" {
  var space = Space.new(), x = space.between(-0.75, 1.25)
  for _ in 0..374 { x = space.min(space.add(space.abs(x), x), x) }
  expect x.range() == Range { low: -0.75, high: 1.25 }

  corners = affine.polygon(x, x)
  expect has_pair(corners, -0.75, -0.75) and has_pair(corners, 1.25, 1.25)
  allowed = Range { low: -0.75 - 1.25e-12, high: 1.25 + 1.25e-12 }
  expect corners.all(corner => allowed.has(corner.x) and allowed.has(corner.y))
}

// A damped spring, whose position x is pulled toward a target.
data Spring { x: Form, v: Form }

fn Spring.new(edit space: Space) -> Spring {
  Spring { x: space.exactly(0.0), v: space.exactly(0.0) }
}

fn Spring.follow(edit self, edit space: Space, target: Form) {
  @v = space.add(space.scale(@v, 0.5), space.scale(space.sub(target, @x), 0.5))
  @x = space.add(@x, @v)
}

fn holds(value: Form, size: F64) -> Bool { value.range().has(-size) and value.range().has(size) }

fn is_within(value: Form, size: F64) -> Bool {
  -size <= value.range().low and value.range().high <= size
}

test "a spring that follows a drift stays tight, however often they're folded together" {
  set_time_limit(120s)
  (period, steps, truth, most) = each(
    (1, 3_000, 29.78, 90.0),
    (2, 3_000, 29.78, 90.0),
    (4, 10_000, 99.78, 300.0),
    (1, 20_000, 199.78, 600.0),
  )

  var space = Space.new(), drift = Drift(edit space), spring = Spring(edit space)
  for step in 1..=steps {
    spring.follow(edit space, drift.p)
    drift.step(edit space)
    if step % period == 0 {
      folded = space.fold_together([drift.a, drift.b, drift.p, spring.x, spring.v], 32)
      drift = Drift { a: folded[0], b: folded[1], p: folded[2] }
      spring = Spring { x: folded[3], v: folded[4] }
    }

    // The speed is truly within 0.02. It would be as wide as x if x and p ever stopped sharing.
    expect is_within(spring.x, most) and is_within(spring.v, 0.1)
  }

  expect holds(spring.x, truth)
}

fn hundredth_of(edit space: Space, p: Form) -> Form { space.sub(p, space.scale(p, 0.99)) }

test "a drift that's folded at every tenth step still cancels against itself" {
  var space = Space.new(), drift = Drift(edit space)
  for step in 1..=3_000 {
    drift.step(edit space)
    if step % 10 == 0 { drift.fold(edit space, 16) }
    if step >= 2_000 { expect is_within(hundredth_of(edit space, drift.p), 1.5) }
  }

  expect holds(hundredth_of(edit space, drift.p), 0.297)
}

test "a drift that's folded at each of 20,000 steps still cancels against itself" {
  set_time_limit(120s)
  var space = Space.new(), drift = Drift(edit space)
  for _ in 0..20_000 {
    drift.step(edit space)
    drift.fold(edit space, 64)
  }

  hundredth = hundredth_of(edit space, drift.p)
  expect holds(hundredth, 1.997) and is_within(hundredth, 10.0)
}

// Returns the clamped value, and the position of a spring that has followed it.
fn after_clamp_loop(edit space: Space) -> (Form, Form) {
  var p = space.between(-1.0, 1.0), spring = Spring(edit space)
  for _ in 0..10_000 {
    p = space.min(space.exactly(1.0), space.max(space.scale(p, 2.0), space.exactly(-1.0)))
    spring.follow(edit space, p)
    expect is_within(spring.x, 6.0)
  }

  (p, spring.x)
}

test "a spring that follows a clamped value stays tight for 10,000 steps" {
  var space = Space.new()
  (p, x) = after_clamp_loop(edit space)
  expect p.range() == Range { low: -1.0, high: 1.0 } and holds(x, 0.999)
}

test "two spaces give exactly the same range for a long loop, and refuse each other's values" {
  var space = Space.new(), other = Space.new()
  ((_, x), (_, other_x)) = (after_clamp_loop(edit space), after_clamp_loop(edit other))
  expect x.range() == other_x.range()
  expect space.sub(x, other_x) fails :other_space
  expect other.sub(x, other_x) fails :other_space
}

// One line of a loop's body, which sets the value at `target`. Its operands are at x and y.
data Line { target: Size, operation: Operation, x: Size, y: Size }

// The loop carries `size` values. After them come a new input, and a spare for working.
data Loop { size: Size, body: List<Line>, count: Int, period: Int }

// Each value keeps some of itself and takes in some of another, and a few are then bent or clamped.
fn any_loop(edit rng: Rng) -> Loop {
  size = rng.between(2, 6)
  spare = size + 1
  var body = List<Line>()
  for target in 0..size {
    source = if target == 0 { size } else { rng.below(size + 1) }
    keep = [1.0, 0.9, 2.0 * rng.float() - 1.0][rng.below(3)]
    body.push(Line { target: spare, operation: :scale(rng.float() - 0.5), x: source, y: source })
    body.push(Line { target, operation: :scale(keep), x: target, y: target })
    body.push(Line { target, operation: :add, x: target, y: spare })
    if rng.chance(0.3) {
      operation = [Operation.min, :max, :mul, :sub][rng.below(4)]
      body.push(Line { target, operation, x: target, y: rng.below(size + 1) })
    } else if rng.chance(0.3) {
      operation = [Operation.abs, :sin, :cos, :pow(3)][rng.below(4)]
      body.push(Line { target, operation, x: target, y: target })
    }
  }

  Loop { size, body, count: 2 * size + rng.below(12), period: rng.between(1, 4) }
}

test "in any loop that's folded together, no weights grow past their range's width" (seed: u64) {
  var rng = random.new(seed), space = Space.new(rng.between(24, 48))
  Loop { size, body, count, period } = any_loop(edit rng)
  var values = List.filled_by(size + 2, _ => space.around(rng.float() - 0.5, rng.float()))
  for step in 1..=40 {
    values[size] = space.around(0.0, 0.1)
    for Line { target, operation, x, y } in body {
      outcome = try_apply(edit space, operation, values[x], values[y]) else return
      check_growth(operation, values[x], values[y], outcome)
      values[target] = outcome
    }

    if step % period != 0 { continue }
    for at, folded in space.fold_together(values[..size], count) {
      expect fits_its_range(folded) or has_not_grown(folded, values[at])
      values[at] = folded
    }
  }
}

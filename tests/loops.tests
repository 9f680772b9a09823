// Long loops, whose ranges and polygons have to stay near the truth.
import affine { Form, Range, Space }
import ./helpers/covering { has_pair }

// Noise is smoothed into a and again into b, which p adds up.
data Drift { a: Form, b: Form, p: Form }

fn Drift.new(edit space: Space) -> Drift {
  zero = space.exactly(0.0)
  Drift { a: zero, b: zero, p: zero }
}

fn Drift.step(edit self, edit space: Space) {
  @p = space.add(@p, space.scale(@b, 0.01))
  @b = space.add(space.scale(@b, 0.9), space.scale(@a, 0.1))
  @a = space.add(space.scale(@a, 0.9), space.around(0.0, 0.1))
}

fn Drift.fold(edit self, edit space: Space, count: Int) {
  folded = space.fold_together([@a, @b, @p], count)
  self = Drift { a: folded[0], b: folded[1], p: folded[2] }
}

test "the polygon of a drift and its rate stays within their ranges" {
  var space = Space.new(), drift = Drift(edit space)
  for _ in 0..1_000 {
    drift.step(edit space)
    drift.fold(edit space, 16)
  }

  corners = affine.polygon(drift.b, drift.p)
  expect [-1.0, 0.0, 1.0].all(side => has_pair(corners, side * 0.99, side * 9.7))
  expect corners.all(corner => corner.x.abs() <= 1.001 and corner.y.abs() <= 9.801)
}

test "so does that of a value that has been through hundreds of choices" {
  var space = Space.new(), x = space.between(-0.75, 1.25)
  for _ in 0..374 { x = space.min(space.add(space.abs(x), x), x) }
  expect x.range() == Range { low: -0.75, high: 1.25 }

  corners = affine.polygon(x, x)
  expect has_pair(corners, -0.75, -0.75) and has_pair(corners, 1.25, 1.25)
  allowed = Range { low: -0.75 - 1.25e-12, high: 1.25 + 1.25e-12 }
  expect corners.all(corner => allowed.has(corner.x) and allowed.has(corner.y))
}

// A damped spring, whose position x is pulled toward a target.
data Spring { x: Form, v: Form }

fn Spring.new(edit space: Space) -> Spring {
  Spring { x: space.exactly(0.0), v: space.exactly(0.0) }
}

fn Spring.follow(edit self, edit space: Space, target: Form) {
  @v = space.add(space.scale(@v, 0.5), space.scale(space.sub(target, @x), 0.5))
  @x = space.add(@x, @v)
}

fn holds(value: Form, size: F64) -> Bool { value.range().has(-size) and value.range().has(size) }

fn is_within(value: Form, size: F64) -> Bool {
  -size <= value.range().low and value.range().high <= size
}

test "a spring that follows a drift stays tight, however often they're folded together" {
  set_time_limit(120s)
  (period, steps, truth, most) = each(
    (1, 3_000, 29.78, 90.0),
    (2, 3_000, 29.78, 90.0),
    (4, 10_000, 99.78, 300.0),
    (1, 20_000, 199.78, 600.0),
  )

  var space = Space.new(), drift = Drift(edit space), spring = Spring(edit space)
  for step in 1..=steps {
    spring.follow(edit space, drift.p)
    drift.step(edit space)
    if step % period == 0 {
      folded = space.fold_together([drift.a, drift.b, drift.p, spring.x, spring.v], 32)
      drift = Drift { a: folded[0], b: folded[1], p: folded[2] }
      spring = Spring { x: folded[3], v: folded[4] }
    }

    // The speed is truly within 0.02. It would be as wide as x if x and p ever stopped sharing.
    expect is_within(spring.x, most) and is_within(spring.v, 0.1)
  }

  expect holds(spring.x, truth)
}

fn hundredth_of(edit space: Space, p: Form) -> Form { space.sub(p, space.scale(p, 0.99)) }

test "a drift that's folded at every tenth step still cancels against itself" {
  var space = Space.new(), drift = Drift(edit space)
  for step in 1..=3_000 {
    drift.step(edit space)
    if step % 10 == 0 { drift.fold(edit space, 16) }
    if step >= 2_000 { expect is_within(hundredth_of(edit space, drift.p), 1.5) }
  }

  expect holds(hundredth_of(edit space, drift.p), 0.297)
}

test "so does one that's folded at each of 20,000 steps" {
  set_time_limit(120s)
  var space = Space.new(), drift = Drift(edit space)
  for _ in 0..20_000 {
    drift.step(edit space)
    drift.fold(edit space, 64)
  }

  hundredth = hundredth_of(edit space, drift.p)
  expect holds(hundredth, 1.997) and is_within(hundredth, 10.0)
}

// Returns the clamped value, and the position of a spring that has followed it.
fn after_clamp_loop(edit space: Space) -> (Form, Form) {
  var p = space.between(-1.0, 1.0), spring = Spring(edit space)
  for _ in 0..10_000 {
    p = space.min(space.exactly(1.0), space.max(space.scale(p, 2.0), space.exactly(-1.0)))
    spring.follow(edit space, p)
    expect is_within(spring.x, 6.0)
  }

  (p, spring.x)
}

test "a spring that follows a clamped value stays tight for 10,000 steps" {
  var space = Space.new()
  (p, x) = after_clamp_loop(edit space)
  expect p.range() == Range { low: -1.0, high: 1.0 } and holds(x, 0.999)
}

test "two spaces give exactly the same range for it, and refuse each other's values" {
  var space = Space.new(), other = Space.new()
  ((_, x), (_, other_x)) = (after_clamp_loop(edit space), after_clamp_loop(edit other))
  expect x.range() == other_x.range()
  expect space.sub(x, other_x) fails :other_space
  expect other.sub(x, other_x) fails :other_space
}

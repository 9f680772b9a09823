// Long loops, whose ranges and polygons have to stay near the truth.
import affine { Form, Point, Range, Space }
import ./enclosure { is_in_polygon }
import ./exact { exact }

// Noise is smoothed into a and again into b, which p adds up.
data Drift { a: Form, b: Form, p: Form }

fn Drift.new(edit space: Space) -> Drift {
  zero = space.exactly(0.0)
  Drift { a: zero, b: zero, p: zero }
}

fn Drift.step(edit self, edit space: Space) {
  @p = space.add(@p, space.scale(@b, 0.01))
  @b = space.add(space.scale(@b, 0.9), space.scale(@a, 0.1))
  @a = space.add(space.scale(@a, 0.9), space.around(0.0, 0.1))
}

fn Drift.fold(edit self, edit space: Space, count: Int) {
  folded = space.fold_together([@a, @b, @p], count)
  self = Drift { a: folded[0], b: folded[1], p: folded[2] }
}

fn has_pair(corners: [Point], x: F64, y: F64) -> Bool { is_in_polygon(exact(x), exact(y), corners) }

test "the polygon of a drift and its rate stays within their ranges" {
  var space = Space.new(), drift = Drift(edit space)
  for _ in 0..1_000 {
    drift.step(edit space)
    drift.fold(edit space, 16)
  }

  corners = affine.polygon(drift.b, drift.p)
  expect [-1.0, 0.0, 1.0].all(side => has_pair(corners, side * 0.99, side * 9.7))
  expect corners.all(corner => corner.x.abs() <= 1.001 and corner.y.abs() <= 9.801)
}

test "so does that of a value that has been through hundreds of choices" {
  var space = Space.new(), x = space.between(-0.75, 1.25)
  for _ in 0..374 { x = space.min(space.add(space.abs(x), x), x) }
  expect x.range() == Range { low: -0.75, high: 1.25 }

  corners = affine.polygon(x, x)
  expect has_pair(corners, -0.75, -0.75) and has_pair(corners, 1.25, 1.25)
  allowed = Range { low: -0.75 - 1.25e-12, high: 1.25 + 1.25e-12 }
  expect corners.all(corner => allowed.has(corner.x) and allowed.has(corner.y))
}

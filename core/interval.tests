import random { Rng }
import ../tests/helpers/exact { exact }
import ../tests/helpers/floats { any_float, edge_floats }
import ../tests/helpers/forms { span }

expect sum(span(1, 2), negation(span(3, 5))) == span(-4, -1)
expect product(span(-1, 2), span(-5, 3)) == span(-10, 6)
expect square(span(-1, 2)) == span(0, 4) and square(span(-3, -2)) == span(4, 9)
expect quotient(span(-1, 2), span(-4, -2)) == span(-1, 0.5)
expect root(span(0, 9)) == span(0, 3)
expect intersection(around(0, 2), span(1, 5)) == span(1, 2)
expect "{span(-1, 2.5)}" == "[-1, 2.5]" and span(-1, 2.5).width() == 3.5

test "a result holds what the ends of its operands give" (seed: u64) {
  var rng = random.new(seed)
  x = span(any_float(edit rng), any_float(edit rng))
  y = span(any_float(edit rng), any_float(edit rng))
  for a in [exact(x.low), exact(x.high)] {
    expect a.mul(a).is_between(square(x).low, square(x).high)
    for b in [exact(y.low), exact(y.high)] {
      expect a.add(b).is_between(sum(x, y).low, sum(x, y).high)
      expect a.mul(b).is_between(product(x, y).low, product(x, y).high)
      if not y.has(0.0) {
        expect a.div(b).is_between(quotient(x, y).low, quotient(x, y).high)
      }
    }
  }
}

test "a center and a radius are finite, and reach both ends" {
  for a in edge_floats() {
    for b in edge_floats() {
      (center, radius) = center_and_radius(span(a, b))
      expect exact(a).sub(exact(center)).abs().compare(exact(radius)) <= 0
      expect (radius == 0.0) == (a == b)
    }
  }
}

test "a width is the first float that isn't below the distance between the ends" {
  expect span(-1e-30, 1.0).width() == 1.0000000000000002
  for a in edge_floats() {
    for b in edge_floats() {
      (distance, width) = (exact(a).sub(exact(b)).abs(), span(a, b).width())
      expect distance.is_at_most(width) and not distance.is_at_most(width.nextafter(-1.0))
    }
  }
}

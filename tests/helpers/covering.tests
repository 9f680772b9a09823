// Whether a form or a polygon holds a true value, in exact fractions.
import affine { Form, Point }
import ./exact { Exact, exact }

pub fn is_in_range(x: Exact, form: Form) -> Bool {
  x.is_between(form.range().low, form.range().high)
}

// An unknown that has no value counts as zero.
pub fn value_at(form: Form, unknowns: Map<Int, Exact>) -> Exact {
  var total = exact(form.center())
  for term in form.terms() {
    if unknowns.get(term.unknown) is some(unknown) {
      total = total.add(unknown.mul(exact(term.weight)))
    }
  }

  total
}

// The truth has to be in the range, and within the fresh weight of what the given unknowns add up
// to. The fresh unknown is the one that has no value.
pub fn check_covers(form: Form, truth: Exact, unknowns: Map<Int, Exact>) {
  fresh = form.terms().first_where(term => not unknowns.has(term.unknown))?.weight else 0.0
  expect is_in_range(truth, form)
  expect truth.sub(value_at(form, unknowns)).abs().is_at_most(fresh)
}

// The point has to be left of each edge. The box around the corners settles it for a line or a
// point.
pub fn is_in_polygon(x: Exact, y: Exact, corners: [Point]) -> Bool {
  corners.any(corner => x.is_at_least(corner.x))
    and corners.any(corner => x.is_at_most(corner.x))
    and corners.any(corner => y.is_at_least(corner.y))
    and corners.any(corner => y.is_at_most(corner.y))
    and every i, corner in corners { is_left_of(x, y, corner, corners[(i + 1) % corners.size]) }
}

pub fn has_pair(corners: [Point], x: F64, y: F64) -> Bool {
  is_in_polygon(exact(x), exact(y), corners)
}

fn is_left_of(x: Exact, y: Exact, from: Point, to: Point) -> Bool {
  run = exact(to.x).sub(exact(from.x))
  rise = exact(to.y).sub(exact(from.y))
  run.mul(y.sub(exact(from.y))).compare(rise.mul(x.sub(exact(from.x)))) >= 0
}

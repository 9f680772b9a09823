// A range of every float would be guaranteed too. These check that ranges are narrow enough to use.
import affine { Form, Range }
import random
import ../core/interval
import ./helpers/ballooning { check_growth }
import ./helpers/calculations { Step, any_space, calculate }
import ./helpers/exact { Exact, exact }
import ./helpers/forms { reach, unknowns_among, weight_of }

test "no range is wider than plain intervals would give" (seed: u64) {
  var rng = random.new(seed), space = any_space(edit rng)
  for step in calculate(edit space, edit rng) {
    range = step.outcome.form.range()
    plain = plain_range(step) else continue
    expect plain.has(range.low) and plain.has(range.high)
  }
}

// Returns none for a curve, whose range curves.tests checks against its true values.
fn plain_range(step: Step) -> Range? {
  (x, y) = (step.x.range(), step.y.range())
  match step.operation {
    :add => interval.sum(x, y)
    :sub => interval.sum(x, interval.negation(y))
    :mul => interval.product(x, y)
    :div => interval.quotient(x, y)
    :reciprocal => interval.quotient(interval.point(1.0), x)
    :sqrt => interval.root(x)
    :shift(amount) => interval.sum(x, interval.point(amount))
    :scale(factor) => interval.product(x, interval.point(factor))
    :with_limit(_) => x
    :abs => Range { low: max(0.0, max(x.low, -x.high)), high: max(-x.low, x.high) }
    :min => Range { low: min(x.low, y.low), high: min(x.high, y.high) }
    :max => Range { low: max(x.low, y.low), high: max(x.high, y.high) }
    :exp | :ln | :sin | :cos | :pow(_) => none
  }
}

test "in any calculation, no weights grow to more than their range's width" (seed: u64) {
  var rng = random.new(seed), space = any_space(edit rng)
  for step in calculate(edit space, edit rng) {
    check_growth(step.operation, step.x, step.y, step.outcome.form)
  }
}

test "a polygon passes its ranges, and the shape of its terms, only by rounding" (seed: u64) {
  var rng = random.new(seed), space = any_space(edit rng)
  for step in calculate(edit space, edit rng) {
    (x, y) = (step.outcome.form, step.x)
    (x_gap, y_gap) = (float_gap(x), float_gap(y))
    unknowns = unknowns_among([x, y])
    arms = unknowns.map(unknown => (exact(weight_of(x, unknown)), exact(weight_of(y, unknown))))
    corners = affine.polygon(x, y).map(corner => (exact(corner.x), exact(corner.y)))
    for (across, up) in corners {
      expect is_near_range(across, x.range(), x_gap) and is_near_range(up, y.range(), y_gap)
    }

    // The shape has two edges along each arm. Each term may round by a gap, as may the center and
    // the cuts.
    gaps = exact(F64(arms.size + 5))
    for arm in arms {
      var farthest = gaps.mul(arm.0.abs().mul(y_gap).add(arm.1.abs().mul(x_gap)))
      for other in arms { farthest = farthest.add(cross(arm, other).abs()) }
      for (across, up) in corners {
        offset = (across.sub(exact(x.center())), up.sub(exact(y.center())))
        expect cross(arm, offset).abs().compare(farthest) <= 0
      }
    }
  }
}

// At least the gap between floats, as far from zero as the form reaches.
fn float_gap(form: Form) -> Exact {
  reach(form).mul(exact(2.0 * F64.epsilon())).add(exact(5e-324))
}

fn is_near_range(x: Exact, range: Range, gap: Exact) -> Bool {
  x.add(gap).is_at_least(range.low) and x.sub(gap).is_at_most(range.high)
}

fn cross(a: (Exact, Exact), b: (Exact, Exact)) -> Exact { a.0.mul(b.1).sub(a.1.mul(b.0)) }

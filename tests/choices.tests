// The absolute value, the minimum and the maximum.
import affine { Form, Range, Space, Term }
import random
import ./calculations { any_space, calculate }
import ./exact { Exact, exact }

fn span(low: F64, high: F64) -> Range { Range { low, high } }
fn is_same(a: Form, b: Form) -> Bool { a.center() == b.center() and a.terms() == b.terms() }

test "the absolute value of a range on one side of zero is the operand, or its negation" {
  var space = Space.new()
  x = space.between(0.0, 10.0)
  expect is_same(space.abs(x), x) and is_same(space.abs(space.scale(x, -1.0)), x)
  expect space.add(space.abs(space.shift(x, -20.0)), x).range() == span(20, 20)
}

test "an absolute value across zero keeps its true range, and still cancels" {
  var space = Space.new()
  z = space.between(-1.0, 3.0)
  expect space.abs(z).range() == span(0, 3)
  rest = space.sub(space.abs(z), space.scale(z, 0.5)).range()
  expect rest.has(0.0) and rest.has(1.5) and rest.width() < 1.6
}

test "an absolute value is shared even if its operand's width is too large for a float" {
  var space = Space.new()
  x = space.between(-1e308, F64.max_value())
  size = space.abs(x)
  expect size.range() == span(0, F64.max_value())
  expect size.terms().size == 2 and size.terms()[1].weight < 0.65e308
}

test "any absolute value loses nothing if it's certain, and at most w/4 if not" (seed: u64) {
  var rng = random.new(seed), space = any_space(edit rng)
  for step in calculate(edit space, edit rng) {
    x = space.with_limit(step.outcome.form, 100)
    size = space.abs(x)
    if x.range().low >= 0.0 {
      expect is_same(size, x) and size.range() == x.range()
    } else if x.range().high <= 0.0 {
      expect size.center() == -x.center() and size.range() == span(-x.range().high, -x.range().low)
      expect size.terms() == x.terms().map(term => Term { ..term, weight: -term.weight })
    } else {
      check_fresh_weight(size, x.range(), x, x)
    }
  }
}

// The fresh weight is at most a quarter of the range's width, apart from rounding.
fn check_fresh_weight(outcome: Form, range: Range, x: Form, y: Form) {
  (x_reach, y_reach) = (reach(x), reach(y))
  if not x_reach.is_at_most(F64.max_value()) { return }  // Terms that overflow may start again.
  rounding = x_reach.add(y_reach).mul(exact(1e-15)).add(exact(1e-322))
  quarter = exact(range.high).sub(exact(range.low)).mul(exact(0.25))
  fresh = outcome.terms().filter(term => not has_unknown(x, term) and not has_unknown(y, term))
  expect fresh.all(term => quarter.add(rounding).is_at_least(term.weight.abs()))
}

fn has_unknown(form: Form, term: Term) -> Bool {
  form.terms().any(other => other.unknown == term.unknown)
}

fn reach(form: Form) -> Exact {
  var total = exact(form.center().abs())
  for term in form.terms() { total = total.add(exact(term.weight.abs())) }
  total
}

import clock { FakeRandom }
import ./tests/helpers/forms { span, unknowns_of, weights }

test "an input is a center and one unknown" {
  var space = Space.new()
  x = space.between(1.0, 4.0)
  expect x.center() == 2.5 and weights(x) == [1.5] and x.range() == span(1, 4)
  y = space.around(10.0, 0.5)
  expect y.center() == 10.0 and weights(y) == [0.5] and y.range() == span(9.5, 10.5)
  expect space.exactly(0.1).range() == span(0.1, 0.1) and weights(space.exactly(0.1)).is_empty()
}

test "a rounded constant reaches the floats on both sides" {
  var space = Space.new()
  expect space.nearly(0.1).range() == span(0.09999999999999999, 0.10000000000000002)
  expect space.nearly(0.0).range() == span(-5e-324, 5e-324)

  // The gap is half as wide below a power of two, and still covers all that rounds to it.
  expect space.nearly(-1.0).range() == span(-1.0000000000000002, -0.9999999999999999)
}

test "bad inputs are refused" {
  var space = Space.new()
  bad = each(F64.nan(), F64.infinity(), -F64.infinity())
  expect space.between(bad, 1.0) fails :not_finite
  expect space.between(1.0, bad) fails :not_finite
  expect space.around(bad, 1.0) fails :not_finite
  expect space.around(1.0, bad) fails :not_finite
  expect space.exactly(bad) fails :not_finite
  expect space.nearly(bad) fails :not_finite
  expect space.shift(space.exactly(1.0), bad) fails :not_finite
  expect space.scale(space.exactly(1.0), bad) fails :not_finite
  expect space.between(2.0, 1.0) fails :empty_range
  expect space.around(2.0, -1e-30) fails :empty_range
  expect space.around(1e308, 1e308) fails :overflow
}

fn check_reads(problem: Problem, text: Str) { expect "{problem}" == text }

test "each problem reads as a sentence" {
  check_reads(:not_finite, "an input is infinite or isn't a number")
  check_reads(:empty_range, "an input's low end is above its high end")
  check_reads(:division_by_zero, "the divisor's range includes zero")
  check_reads(:negative_root, "a square root's operand may be negative")
  check_reads(:overflow, "the result's range doesn't fit in an F64")
  check_reads(:other_space, "the values come from different spaces")
  check_reads(
    :bad_count,
    "the count is below twice the number of values, or above one of their limits",
  )
  check_reads(:nonpositive_logarithm, "a logarithm's operand may be zero or negative")
  check_reads(:bad_places, "the number of decimal places isn't from 0 to 100")
}

test "a call that's refused reads as its problem" {
  var space = Space.new(), other = Space.new(), texts = List<Text>()
  x = space.between(0.0, 1.0)
  _ = space.div(x, x) catch problem { texts.push("{problem}") }
  _ = space.add(x, other.exactly(1.0)) catch problem { texts.push("{problem}") }
  _ = x.plus_minus(101) catch problem { texts.push("{problem}") }
  expect texts == [
    "the divisor's range includes zero",
    "the values come from different spaces",
    "the number of decimal places isn't from 0 to 100",
  ]
}

test "a shared unknown cancels, and a separate one doesn't" {
  var space = Space.new()
  x = space.between(1.0, 2.0)
  y = space.between(10.0, 20.0)
  expect space.sub(x, x).range() == span(0, 0)
  expect space.sub(space.add(x, y), y).range() == span(1, 2)
  expect space.sub(x, space.between(1.0, 2.0)).range() == span(-1, 1)
}

test "a sum gets a fresh unknown only if it rounds" {
  var space = Space.new()
  x = space.between(1.0, 2.0)
  expect weights(space.add(x, space.exactly(1.0))) == [0.5]
  expect weights(space.add(x, space.exactly(1e-30))) == [0.5, 1e-30]
}

test "a result that's too large is refused, unless it cancels" {
  var space = Space.new()
  x = space.between(-F64.max_value(), F64.max_value())
  expect space.add(x, x) fails :overflow
  expect space.sub(x, x).range() == span(0, 0)
}

test "forms from another space are refused" {
  var space = Space.new(), other = Space.new()
  x = space.between(1.0, 2.0)
  stranger = other.between(1.0, 2.0)
  expect space.sub(x, stranger) fails :other_space
  expect space.add(stranger, x) fails :other_space
  expect space.mul(x, stranger) fails :other_space
  expect space.div(x, stranger) fails :other_space
  expect space.reciprocal(stranger) fails :other_space
  expect space.sqrt(stranger) fails :other_space
  expect polygon(x, stranger) fails :other_space
  expect space.shift(stranger, 1.0) fails :other_space
  expect space.scale(stranger, 1.0) fails :other_space
  expect space.with_limit(stranger, 1) fails :other_space
  expect space.exp(stranger) fails :other_space
  expect space.ln(stranger) fails :other_space
  expect space.sin(stranger) fails :other_space
  expect space.cos(stranger) fails :other_space
  expect space.pow(stranger, each(-1, 0, 1, 2)) fails :other_space
  expect space.abs(stranger) fails :other_space
  expect space.min(x, stranger) fails :other_space
  expect space.max(stranger, x) fails :other_space
}

// In a test with parameters, `Random.below` often gives the same small number twice.
test "forms from another space are refused in a caller's test with generated inputs" (count: u8) {
  var space = Space.new()
  x = space.between(0.0, 1.0)
  for _ in 0..=count {
    var other = Space.new()
    expect space.sub(x, other.between(0.0, 1.0)) fails :other_space
  }
}

test "spaces that drew the same random number count as one" {
  var space = with Random = FakeRandom { seed: 7 } { Space.new() }
  var twin = with Random = FakeRandom { seed: 7 } { Space.new() }
  var other = with Random = FakeRandom { seed: 8 } { Space.new() }
  x = space.between(0.0, 1.0)
  expect space.sub(x, twin.between(0.0, 1.0)).range() == span(0, 0)
  expect space.sub(x, other.between(0.0, 1.0)) fails :other_space
}

fn sum_of_inputs(edit space: Space, tolerances: [F64]) -> Form {
  var total = space.exactly(0.0)
  for tolerance in tolerances { total = space.add(total, space.around(0.0, tolerance)) }
  total
}

test "the smallest terms are folded together, and the range stays" {
  var space = Space.new()
  x = sum_of_inputs(edit space, [1.0, 16.0, 2.0, 8.0, 4.0])
  expect space.with_limit(x, 5).terms() == x.terms()
  expect weights(space.with_limit(x, 4)) == [16.0, 8.0, 4.0, 3.0]
  expect weights(space.with_limit(x, 2)) == [16.0, 15.0]
  expect weights(space.with_limit(x, 1)) == [31.0]
  expect space.with_limit(x, each(1..6)).range() == span(-31, 31)
}

test "the terms that are kept still cancel, and the folded ones don't" {
  var space = Space.new()
  x = sum_of_inputs(edit space, [16.0, 1.0, 2.0])
  expect space.sub(x, space.with_limit(x, 2)).range() == span(-6, 6)
  expect space.sub(space.with_limit(x, 2), space.with_limit(x, 2)).range() == span(-6, 6)
}

test "a result keeps to the smaller limit of its operands" {
  var space = Space.new(limit: 3)
  x = sum_of_inputs(edit space, [8.0, 1.0, 2.0, 4.0])
  expect x.limit == 3 and weights(x) == [8.0, 4.0, 3.0]
  total = space.add(space.with_limit(x, 100), space.with_limit(space.around(0.0, 16.0), 2))
  expect total.limit == 2 and weights(total) == [16.0, 15.0]
}

test "a value that was cut down stays that way, and one that was given room keeps it" {
  var space = Space.new(limit: 4)
  limit = each(2, 9)
  x = space.with_limit(space.shift(sum_of_inputs(edit space, [0.1, 0.2, 0.4, 0.8]), 3.0), limit)
  for outcome in [space.reciprocal(x), space.sqrt(x), space.shift(x, 0.1), space.scale(x, 0.1)] {
    expect outcome.limit == limit and outcome.terms().size == min(limit, x.terms().size + 1)
  }
}

test "the power 0 keeps a raised limit, and a product with a constant drops it" {
  var space = Space.new(limit: 2)
  x = space.with_limit(space.between(1.0, 2.0), 9)
  power = space.pow(x, 0)
  expect power.range() == span(1, 1) and power.terms().is_empty() and power.limit == 9
  expect space.mul(x, space.nearly(0.1)).limit == 2
}

test "a function keeps each of its operand's unknowns, and adds one" {
  var space = Space.new()
  offset = sum_of_inputs(edit space, [0.125, 0.25, 0.0625])
  (x, mark) = (space.shift(offset, 0.75), space.exactly(0.125))
  curves = [space.exp(x), space.ln(x), space.sin(x), space.cos(x), space.pow(x, each(-3, 2))]
  choices = [space.abs(space.sub(offset, mark)), space.min(offset, mark), space.max(offset, mark)]
  for outcome in curves.list() + choices.list() {
    unknowns = unknowns_of(outcome)
    expect unknowns.size == 4 and unknowns[..3] == unknowns_of(x)
  }
}

// An input of 0 ± 4, whose range has been cut down as a certain choice can cut it.
fn cut_down(edit space: Space, range: Range) -> Form {
  input = space.around(0.0, 4.0)
  Form { ..input, estimate: Estimate { ..input.estimate, range } }
}

test "a result starts again only if its weights add up to more than its range's width" {
  var space = Space.new()
  (fitting, outgrown) = (cut_down(edit space, span(0, 4)), cut_down(edit space, span(0, 3)))
  expect space.shift(fitting, 1.0).terms() == fitting.terms()
  restart = space.shift(outgrown, 1.0)
  expect restart.center() == 2.5 and weights(restart) == [1.5] and restart.range() == span(1, 4)
  expect restart.terms()[0].unknown > outgrown.terms()[0].unknown
}

test "a call that hands on its operand never starts again" {
  var space = Space.new()
  x = cut_down(edit space, span(0, 1))
  (least, greatest) = (space.min(x, space.exactly(2.0)), space.max(space.exactly(-2.0), x))
  for outcome in [least, greatest, space.abs(x), space.pow(x, 1), space.with_limit(x, 1)] {
    expect outcome.center() == x.center() and outcome.terms() == x.terms()
  }

  expect weights(space.abs(cut_down(edit space, span(-1, 0)))) == [-4.0]
}

test "a fresh unknown counts toward the limit" {
  var space = Space.new(limit: 2)
  x = sum_of_inputs(edit space, [8.0, 1.0])
  rounded = space.add(space.add(x, space.exactly(1e16)), space.exactly(0.5))
  expect weights(rounded) == [8.0, 1.5]
}

test "a product keeps both unknowns, and adds one for curvature" {
  var space = Space.new()
  product = space.mul(space.around(10.0, 1.0), space.around(20.0, 3.0))
  expect product.center() == 200.0 and weights(product) == [20.0, 30.0, 3.0]
  expect product.range() == span(153, 253)
}

test "x * (1 - x) gets its true range, where plain intervals give [0, 1]" {
  var space = Space.new()
  x = space.between(0.0, 1.0)
  expect space.mul(x, space.shift(space.scale(x, -1.0), 1.0)).range() == span(0, 0.25)
}

test "a square is never negative, but the product of two look-alikes can be" {
  var space = Space.new()
  x = space.between(-1.0, 3.0)
  expect space.mul(x, x).range() == span(0, 9)
  expect space.mul(x, space.between(-1.0, 3.0)).range() == span(-3, 9)
}

test "a constant keeps a form's limit, and adds no unknown when it's exact" {
  var space = Space.new(limit: 2)
  x = space.shift(space.scale(space.with_limit(space.between(1.0, 2.0), 9), -4.0), 1.0)
  expect x.limit == 9 and weights(x) == [-2.0] and x.range() == span(-7, -3)
  expect weights(space.scale(x, 0.0)).is_empty()
}

test "a product that underflows or overflows isn't passed off as exact" {
  var space = Space.new()
  expect space.scale(space.exactly(1e-200), 1e-200).range() == span(0, 5e-324)
  expect space.scale(space.exactly(1e200), 1e200) fails :overflow
}

test "a reciprocal follows the chord, and keeps its true range" {
  var space = Space.new()
  sign = each(1.0, -1.0)
  inverse = space.reciprocal(space.around(2.5 * sign, 1.5))
  expect inverse.center() == 0.5 * sign and weights(inverse) == [-0.375, 0.125]
  expect inverse.range() == if sign > 0.0 { span(0.25, 1) } else { span(-1, -0.25) }
}

test "dividing by a range that includes zero is refused" {
  var space = Space.new()
  (low, high) = each((-1.0, 1.0), (0.0, 1.0), (-1.0, -0.0), (0.0, 0.0), (-5e-324, 1e300))
  y = space.between(low, high)
  expect space.reciprocal(y) fails :division_by_zero
  expect space.div(space.exactly(0.0), y) fails :division_by_zero
  expect space.div(y, y) fails :division_by_zero
}

test "a divisor is accepted if either its terms or its plain interval keep it from zero" {
  var space = Space.new()
  x = space.between(1.0, 4.0)
  expect space.reciprocal(space.mul(x, x)).range() == span(0.0625, 1)
  expect space.reciprocal(space.sub(space.shift(x, 2.0), x)).range() == span(0.5, 0.5)
}

test "a quotient cancels what its two sides share" {
  var space = Space.new()
  x = space.around(100.0, 1.0)
  expect space.div(x, x).range().width() < 0.0003  // Plain intervals give 0.04.
  expect space.div(space.exactly(6.0), space.exactly(3.0)).range() == span(2, 2)
}

test "a tiny divisor overflows only if the quotient does" {
  var space = Space.new()
  tiny = space.between(5e-324, 1e-323)
  expect space.reciprocal(tiny) fails :overflow
  expect space.div(space.exactly(1.0), tiny) fails :overflow
  expect space.div(space.exactly(2e-323), tiny).range() == span(2, 4)
}

test "a reciprocal whose slope doesn't fit in a float starts again" {
  var space = Space.new()
  x = space.between(1e200, 2e200)
  inverse = space.reciprocal(x)
  expect inverse.terms().size == 1 and inverse.terms()[0].unknown > x.terms()[0].unknown
  expect space.div(x, x).range() == span(0.5, 2)
}

test "a square root follows the chord, and keeps its true range" {
  var space = Space.new()
  root = space.sqrt(space.between(1.0, 9.0))
  expect root.center() == 2.125 and weights(root) == [1.0, 0.125] and root.range() == span(1, 3)
}

test "a square root accepts zero, and refuses anything below it" {
  var space = Space.new()
  expect space.sqrt(space.exactly(0.0)).range() == span(0, 0)
  expect space.sqrt(space.sqrt(space.between(0.0, 16.0))).range() == span(0, 2)
  expect space.sqrt(space.between(-5e-324, 1.0)) fails :negative_root
}

test "the length of a vector that may be zero has a root" {
  var space = Space.new()
  x = space.between(-0.1, 3.0)
  y = space.between(-4.0, 0.7)
  expect space.sqrt(space.add(space.mul(x, x), space.mul(y, y))).range() == span(0, 5)
}

fn corners(x: Form, y: Form) -> Text { polygon(x, y).map(corner => "{corner}").join(" ") }

test "unrelated values fill a box, and related ones less" {
  var space = Space.new()
  x = space.between(0.0, 2.0)
  y = space.between(0.0, 1.0)
  expect corners(x, y) == "(0, 0) (2, 0) (2, 1) (0, 1)"
  expect corners(space.add(x, y), space.sub(x, y)) == "(0, 0) (1, -1) (3, 1) (2, 2)"
  expect corners(x, space.scale(x, -3.0)) == "(0, 0) (2, -6)"
  expect polygon(space.exactly(0.1), space.exactly(0.0)) == [Point { x: 0.1, y: 0.0 }]
}

test "a polygon is cut down to the ranges" {
  var space = Space.new()
  x = space.between(0.0, 2.0)
  expect corners(x, space.mul(x, x)) == "(0, 0) (0.5, 0) (2, 3) (2, 4)"
}

test "a polygon's corners are rounded at the scale of the range's larger end" {
  var space = Space.new()
  expect corners(space.between(1e-20, 1.0), space.exactly(0.0)) == "(0, 0) (1, 0)"
}

test "a polygon reaches the largest floats and the smallest" {
  var space = Space.new()
  x = space.between(-F64.max_value(), F64.max_value())
  expect polygon(x, space.between(5e-324, 1e-323)) == [
    Point { x: -F64.max_value(), y: 5e-324 },
    Point { x: F64.max_value(), y: 5e-324 },
    Point { x: F64.max_value(), y: 1e-323 },
    Point { x: -F64.max_value(), y: 1e-323 },
  ]
}

// 7/11 is 0.636363636363636363…, and the float just below it usually prints as 0.6363636363636364.
test "a printed range holds the true result" {
  var space = Space.new()
  seven_elevenths = space.div(space.exactly(7.0), space.exactly(11.0))
  expect "{seven_elevenths.range()}" == "[0.6363636363636363, 0.6363636363636365]"
}

test "a printed polygon holds the true pair" {
  var space = Space.new()
  power = space.scale(space.exactly(4_294_967_296.0), 4_294_967_296.0)
  expect corners(power, space.exactly(0.0)) == "(18446744073709551616, 0)"
}

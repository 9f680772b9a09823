// Checks the smooth functions on ranges of every size, against their true values.
import affine { Form, Range, Space }
import math { pi, tau }
import random { Rng }
import ./helpers/ballooning { has_outgrown }
import ./helpers/calculations {
  Operation, allowed_share, any_space, calculate, true_result, try_apply,
}
import ./helpers/covering { check_covers, is_in_polygon }
import ./helpers/exact { Exact, exact, whole }
import ./helpers/floats { any_float, edge_floats }
import ./helpers/forms { span, weight_of, weights }
import ./helpers/series

test "an exponential's ends at 0 and 1 are exact" {
  var space = Space.new()
  expect space.exp(space.between(-1000.0, 0.0)).range() == span(0, 1)
  expect space.exp(space.exactly(0.0)).range() == span(1, 1)
  expect space.exp(space.between(0.0, 1e-300)).range().low == 1.0
  expect space.exp(space.between(-1e-300, 0.0)).range().high == 1.0
}

test "an exponential overflows only past the largest float" {
  var space = Space.new()
  expect space.exp(space.exactly(709.0)).range().has(8.218407461554972e307)
  expect space.exp(space.between(0.0, 709.782712893384)).range().has(1.7976931348622732e308)
  expect space.exp(space.between(0.0, each(709.7827128933841, 710.0, 1e308))) fails :overflow
}

test "a logarithm's end at 0 is exact, and it takes any positive floats" {
  var space = Space.new()
  logarithm = space.ln(space.between(1.0, 2.0))
  expect logarithm.range().low == 0.0 and space.sqrt(logarithm).range().low == 0.0
  expect space.ln(space.between(0.5, 1.0)).range().high == 0.0
  widest = space.ln(space.between(5e-324, 1e308)).range()
  expect widest.has(-744.44) and widest.has(709.19)
}

test "the logarithm of a range that reaches zero is refused" {
  var space = Space.new(), other = Space.new()
  low = each(0.0, -0.0, -5e-324, -2.0)
  expect space.ln(space.between(low, 1.0)) fails :nonpositive_logarithm
  expect space.ln(other.between(low, 1.0)) fails :other_space
}

test "a logarithm undoes an exponential" {
  var space = Space.new()
  x = space.around(1.0, 0.01)
  rest = space.sub(space.ln(space.exp(x)), x).range()
  expect rest.has(0.0) and rest.width() < 3e-4
}

test "a power keeps its true range, and is exact where its products are" {
  var space = Space.new()
  x = space.between(-1.0, 2.0)
  expect space.pow(x, 2).range() == span(0, 4) and space.pow(x, 3).range() == span(-1, 8)
  expect space.pow(space.between(-2.0, -0.5), -3).range() == span(-8, -0.125)
}

test "the power 0 is 1, the power 1 is the operand, and a negative one is a division" {
  var space = Space.new()
  x = space.between(-1.0, 2.0)
  expect space.pow(x, 0).range() == span(1, 1) and space.pow(x, 0).terms().is_empty()
  expect space.pow(x, 1).center() == x.center() and space.pow(x, 1).terms() == x.terms()
  expect space.pow(x, each(-1, -2)) fails :division_by_zero
  expect space.pow(space.between(0.0, 1.0), Int.min_value()) fails :division_by_zero
}

test "a power that's too large is refused, and one that's too small isn't" {
  var space = Space.new()
  huge = space.exactly(1e200)
  expect space.pow(huge, 2) fails :overflow
  expect space.pow(huge, -2).range() == span(0, 5e-324)
}

test "the largest exponents keep their sign" {
  var space = Space.new()
  minus_one = space.exactly(-1.0)
  expect space.pow(minus_one, Int.max_value()).range() == span(-1, -1)
  expect space.pow(minus_one, Int.min_value()).range() == span(1, 1)
}

test "an odd power across zero follows its chord" {
  var space = Space.new()
  x = space.between(-1.0, 2.0)
  rest = space.sub(space.pow(x, 3), space.scale(x, 3.0)).range()
  expect rest.has(-2.0) and rest.has(2.0) and rest.width() < 4.000001
}

test "a loan's payment stays tight over 360 months" {
  var space = Space.new()
  rate = space.between(0.0035, 0.004)
  paid_off = space.sub(space.exactly(1.0), space.pow(space.shift(rate, 1.0), -360))
  payment = space.div(space.scale(rate, 300_000.0), paid_off).range()
  expect payment.has(1467.06) and payment.has(1573.99) and payment.width() < 120.0
}

test "a sine or cosine reaches the peaks and troughs in its range, and no others" {
  var space = Space.new(), rng = random.new(1)
  expect space.sin(space.between(1.0, 2.0)).range().high == 1.0
  expect space.cos(space.between(3.0, 4.0)).range().low == -1.0
  expect space.sin(space.between(0.0, 7.0)).range() == span(-1, 1)
  check_curve(:sin, span(1, 2), edit rng)
  check_curve(:cos, span(3, 4), edit rng)
}

test "a sine or cosine of 0 is exact, and so is an end that comes from it" {
  var space = Space.new()
  zero = space.exactly(0.0)
  expect space.sin(zero).range() == span(0, 0) and space.cos(zero).range() == span(1, 1)
  end = each(5e-324, 1e-9, 1.0, pi)
  expect space.sin(space.between(0.0, end)).range().low == 0.0
  expect space.sin(space.between(-end, 0.0)).range().high == 0.0
  expect space.cos(space.between(0.0, end)).range().high == 1.0
}

test "the sine of an exact angle is tight, however large it is" {
  var space = Space.new()
  near_zero = space.sin(space.exactly(3.141592653589793)).range()
  expect near_zero.has(1.2246467991473532e-16) and near_zero.width() < 1e-14
  far = space.sin(space.exactly(1e22)).range()
  expect far.has(-0.8522008497671888) and far.width() < 1e-14
}

test "the squares of a sine and a cosine add up to 1" {
  var space = Space.new()
  x = space.around(1.0, 0.01)
  total = space.add(space.pow(space.sin(x), 2), space.pow(space.cos(x), 2)).range()
  expect total.has(1.0) and total.width() < 4e-4

  cosine = space.cos(space.between(-1.0, 1.0))
  square = each(space.pow(cosine, 2), space.mul(cosine, cosine))
  expect space.sqrt(space.sub(space.exactly(1.0), square)).range().low == 0.0
}

test "a sine is still shared from its trough to its peak" {
  var space = Space.new()
  x = space.between(-1.5, 1.5)
  expect space.sub(space.sin(x), space.scale(x, 1.5.sin() / 1.5)).range().width() < 0.45
}

test "the sine of a whole turn starts again, and cancels only against itself" {
  var space = Space.new()
  x = space.between(0.0, 7.0)
  sine = space.sin(x)
  expect sine.center() == 0.0 and weights(sine) == [1.0]
  expect sine.terms()[0].unknown > x.terms()[0].unknown
  expect space.sub(sine, sine).range() == span(0, 0)
  expect space.sub(sine, space.sin(x)).range() == span(-2, 2)
}

// Plain intervals give a reach that's 0.079 wide.
test "an arm's reach is tight, and its polygon holds its tip" {
  var space = Space.new()
  (a, b) = (space.around(0.5, 0.02), space.around(1.0, 0.02))
  x = space.add(space.cos(a), space.scale(space.cos(space.add(a, b)), 0.75))
  y = space.add(space.sin(a), space.scale(space.sin(space.add(a, b)), 0.75))
  reach = space.sqrt(space.add(space.pow(x, 2), space.pow(y, 2))).range()
  expect reach.has(1.5322) and reach.has(1.5485) and reach.width() < 0.02

  shoulder = exact(0.5).add(exact(each(-0.02, 0.02)))
  forearm = shoulder.add(exact(1.0)).add(exact(each(-0.02, 0.02)))
  across = series.cos(shoulder).add(series.cos(forearm).mul(exact(0.75)))
  up = series.sin(shoulder).add(series.sin(forearm).mul(exact(0.75)))
  expect is_in_polygon(across, up, affine.polygon(x, y))
}

const curves = [Operation.exp, :ln, :sin, :cos, :pow(2), :pow(3), :pow(-1), :pow(-2)]

test "a curve keeps its promises between any two floats at the edges" {
  var rng = random.new(1)
  operation = each(curves)
  for a in edge_floats() {
    for b in edge_floats() {
      if a <= b { check_curve(operation, span(a, b), edit rng) }
    }
  }
}

test "a curve keeps its promises over any range" (seed: u64) {
  var rng = random.new(seed)
  for operation in curves { check_curve(operation, any_range(edit rng), edit rng) }
}

test "a wave keeps its promises with its ends next to a peak, a trough or a zero" (seed: u64) {
  var rng = random.new(seed)
  first = rng.between(-1 << 54, 1 << 54) >> (if rng.chance(0.5) { 52 } else { rng.below(53) })
  ends = [first, first + rng.below(6)].map(quarters => {
    angle = F64(quarters) * (pi / 2.0)
    angle + angle * F64.epsilon() * F64(rng.between(-2, 2))
  })

  for operation in [Operation.sin, :cos] {
    check_curve(operation, span(ends[0], ends[1]), edit rng)
  }
}

test "a wave keeps its promises if each end just misses a peak or a trough, or just takes it in" {
  var rng = random.new(1)
  (operation, peak) = each((Operation.sin, pi / 2.0), (Operation.cos, 0.0))
  (before, after) = (each(-1e-5, 1e-5), each(-2e-5, 2e-5))
  check_curve(operation, span(peak + before, peak + each(pi, tau) + after), edit rng)
}

test "a wave keeps its promises where one float is a few radians from the next" {
  var rng = random.new(1)
  gap = each(1.0, 2.0, 4.0)
  low = gap.ldexp(52) + gap * F64(each(0..8))
  check_curve(each(Operation.sin, :cos), span(low, low + gap), edit rng)
}

// The range is chosen so that the power usually fits in a float.
test "a power keeps its promises with any exponent" (seed: u64) {
  var rng = random.new(seed)
  exponents = [rng.between(-20, 20), rng.between(-1_000, 1_000), -1_000, 1_000]
  large = [rng.between(-1 << 61, 1 << 61) >> rng.below(52), Int.min_value(), Int.max_value()]
  for n in exponents.list() + large.list() {
    if n == 0 { continue }
    end = ((1500.0 * rng.float() - 750.0) / F64(n)).exp().clamp(1e-300, 1e300)
    a = if rng.chance(0.5) { end } else { -end }
    b = if rng.chance(0.3) { -a * rng.float() } else { a - a.ldexp(-rng.below(56)) * rng.float() }
    check_curve(:pow(n), span(a, b), edit rng)
  }
}

test "no curve in a calculation is wider than it reaches over its operand's range" (seed: u64) {
  var rng = random.new(seed), space = any_space(edit rng)
  for step in calculate(edit space, edit rng) {
    if step.operation.is_curve() {
      check_tight(step.operation, step.x.range(), step.outcome.form)
    }
  }
}

fn any_range(edit rng: Rng) -> Range {
  a = match rng.below(4) {
    0 => any_float(edit rng)
    1 => 1.0 + (2.0 * rng.float() - 1.0).ldexp(-rng.below(53))
    else => (2.0 * rng.float() - 1.0).ldexp(rng.between(-3, 10))
  }

  match rng.below(4) {
    0 => span(a, any_float(edit rng))
    1 => span(a, a + 7.0 * rng.float())
    else => span(a, a - a.ldexp(-rng.below(56)) * rng.float())
  }
}

fn check_curve(operation: Operation, range: Range, edit rng: Rng) {
  var space = Space.new()
  x = space.between(range.low, range.high)
  outcome = try_apply(edit space, operation, x, x) else return
  check_tight(operation, range, outcome)
  check_shared(operation, x, outcome)
  (least, greatest) = extremes(operation, range)
  expect least.is_at_least(outcome.range().low) and greatest.is_at_most(outcome.range().high)

  // The curve is farthest from its line at the ends, and where it has the line's slope.
  slope = x.terms().first().map(input => weight_of(outcome, input.unknown) / input.weight) else 0.0
  anywhere = range.low + rng.float() * range.width()
  for t in [range.low, range.high, anywhere].list() + places_of_slope(operation, range, slope) {
    if not range.has(t) { continue }
    unknowns = Map.of(x.terms(), input => {
      (input.unknown, exact(t).sub(exact(x.center())).div(exact(input.weight)))
    })

    check_covers(outcome, value_at(operation, t), unknowns)
  }
}

fn check_tight(operation: Operation, range: Range, outcome: Form) {
  (least, greatest) = extremes(operation, range)
  expect least.sub(allowance(operation, least)).is_at_most(outcome.range().low)
  expect greatest.add(allowance(operation, greatest)).is_at_least(outcome.range().high)
  if operation is :exp or (operation is :pow(n) and n % 2 == 0) {
    expect outcome.range().low >= 0.0
  }

  if operation is :sin | :cos {
    expect outcome.range().low >= -1.0 and outcome.range().high <= 1.0
  }
}

fn allowance(operation: Operation, end: Exact) -> Exact {
  greater(end.abs().mul(allowed_share(operation)), exact(1e-300))
}

// Wherever README.md doesn't let it start again, the fresh weight is at most M * w^2 / 8, apart
// from rounding. It only loses its operand's unknown for a fresh one that's no wider than the
// range.
fn check_shared(operation: Operation, x: Form, outcome: Form) {
  range = x.range()
  if range.low == range.high { return }
  (least, greatest) = extremes(operation, range)
  size = greater(least.abs(), greatest.abs())
  width = exact(range.high).sub(exact(range.low))
  slope = value_at(operation, range.high).sub(value_at(operation, range.low)).div(width)
  if not size.is_between(1e-300, 1e300) or not slope.abs().is_between(1e-300, 1e300) { return }

  bend = largest_second_derivative(operation, range).mul(width).mul(width).mul(exact(0.125))
  roundings = if operation is :pow(n) { 4.0 + F64(n).abs() } else { 4.0 }
  bound = bend.add(size.mul(series.exp(exact(1e-15 * roundings)).sub(exact(1.0))))
  input = x.terms()[0]
  total = slope.abs().mul(exact(input.weight)).add(bound)
  is_shared = weight_of(outcome, input.unknown) != 0.0
  if has_outgrown(outcome, total) and not is_shared { return }

  fresh = outcome.terms().filter(term => term.unknown != input.unknown)
  expect fresh.all(term => bound.is_at_least(term.weight.abs()))
  if bound.add(bound).is_at_most(outcome.range().width()) { expect is_shared }
}

fn value_at(operation: Operation, t: F64) -> Exact { true_result(operation, exact(t), exact(t)) }

fn greater(a: Exact, b: Exact) -> Exact {
  if a.compare(b) >= 0 { a } else { b }
}

// The least and the greatest that the curve reaches.
fn extremes(operation: Operation, range: Range) -> (Exact, Exact) {
  var values = [value_at(operation, range.low), value_at(operation, range.high)].list()
  if operation is :pow(_) and range.has(0.0) { values.push(value_at(operation, 0.0)) }
  if operation is :sin | :cos {
    first = whole(exact(range.low).div(series.quarter_turn).to_whole(:ceiling))
    for later in 0..4 {
      angle = first.add(exact(F64(later))).mul(series.quarter_turn)
      if angle.is_at_most(range.high) { values.push(true_result(operation, angle, angle)) }
    }
  }

  values.sort_with((a, b) => a.compare(b) < 0)
  (values[0], values[values.size - 1])
}

fn largest_second_derivative(operation: Operation, range: Range) -> Exact {
  match operation {
    :exp => value_at(operation, range.high)
    :ln => exact(1.0).div(exact(range.low).mul(exact(range.low)))
    :sin | :cos => {
      (least, greatest) = extremes(operation, range)
      greater(least.abs(), greatest.abs())
    }
    :pow(n) => {
      factor = exact(F64(n)).mul(exact(F64(n) - 1.0))
      sizes = [range.low, range.high].map(t => {
        if t == 0.0 { exact(0.0) } else { value_at(operation, t).div(exact(t).mul(exact(t))).abs() }
      })

      factor.mul(greater(sizes[0], sizes[1]))
    }
    else => panic("{operation} isn't a curve")
  }
}

fn places_of_slope(operation: Operation, range: Range, slope: F64) -> List<F64> {
  match operation {
    :exp => [slope.ln()]
    :ln => [1.0 / slope]
    :sin | :cos => {
      turns = (range.low / tau).floor()
      start = turns * tau - if operation is :cos { pi / 2.0 } else { 0.0 }
      [0.0, tau, 2.0 * tau].flat_map(turn => [
        start + turn - slope.acos(),
        start + turn + slope.acos(),
      ])
    }
    :pow(n) => {
      place = (slope / F64(n)).abs().pow(1.0 / (F64(n) - 1.0))
      [place, -place]
    }
    else => panic("{operation} isn't a curve")
  }
}

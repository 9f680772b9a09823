// Random calculations, done both by the package and in exact fractions.
import affine { Form, Space }
import random { Rng }
import ./exact { Exact, exact }
import ./floats { any_float }
import ./series

pub type Operation =
  | add
  | sub
  | mul
  | div
  | reciprocal
  | sqrt
  | shift(F64)
  | scale(F64)
  | with_limit(affine.Limit)
  | abs
  | min
  | max
  | exp
  | ln
  | sin
  | cos
  | pow(Int)

pub fn Operation.is_curve(self) -> Bool { self is :exp | :ln | :sin | :cos | :pow(_) }
fn Operation.has_two_operands(self) -> Bool { self is :add | :sub | :mul | :div | :min | :max }

// A form, and the number that it really stands for.
pub data Value { form: Form, truth: Exact }

// One operation that succeeded. Those with one operand have the same x and y.
pub data Step { operation: Operation, x: Form, y: Form, outcome: Value }

// Fractions grow quickly, so a longer one isn't used again.
const longest_operand_bits = 6000

pub fn any_space(edit rng: Rng) -> Space { Space.new(1 + rng.below(8)) }

// Returns the steps of a calculation on three inputs. Each step may use any earlier result.
pub fn calculate(edit space: Space, edit rng: Rng) -> List<Step> {
  var steps = List<Step>()
  (is_wild, has_functions) = (rng.chance(0.4), rng.chance(0.5))
  var values = List.filled_by(3, _ => any_input(edit space, edit rng, is_wild))
  for _ in 0..16 {
    x = values[rng.below(values.size)]
    is_function = has_functions and rng.chance(0.5)
    operation = if is_function { any_function(edit rng) } else { any_operation(edit rng, is_wild) }
    y = if operation.has_two_operands() { values[rng.below(values.size)] } else { x }
    step = try_step(edit space, operation, x, y) else continue
    steps.push(step)
    if step.outcome.truth.bit_length() <= longest_operand_bits { values.push(step.outcome) }
  }

  steps
}

// Returns the steps of one long chain, which takes in new inputs until its terms are at any limit
// up to a few hundred. Now and then it's also combined with its own past, so that both operands
// have many terms, and share most of them.
pub fn calculate_at_length(edit space: Space, edit rng: Rng, length: Int) -> List<Step> {
  var steps = List<Step>(), chain = [narrow_input(edit space, edit rng)].list()
  while steps.size < length {
    x = chain[chain.size - 1]
    is_function = rng.chance(0.1)
    operation = if is_function { any_function(edit rng) } else { any_operation(edit rng, false) }
    has_two_operands = operation.has_two_operands()
    is_with_past = has_two_operands and rng.chance(0.2)
    y = if is_with_past {
      chain[rng.below(chain.size)]
    } else if has_two_operands {
      narrow_input(edit space, edit rng)
    } else {
      x
    }

    step = try_step(edit space, operation, x, y) else continue
    steps.push(step)

    // Going on from these would keep doubling the fractions' length, or cut the limit for good.
    is_dead_end = is_with_past or operation is :reciprocal | :pow(_) | :with_limit(_)

    // A function may also drop the chain's terms, as a minimum does if it's the new input.
    has_lost_terms = is_function and step.outcome.form.terms().size < x.form.terms().size
    if not is_dead_end and not has_lost_terms { chain.push(step.outcome) }
  }

  steps
}

fn try_step(edit space: Space, operation: Operation, x: Value, y: Value) -> Step? {
  form = try try_apply(edit space, operation, x.form, y.form)
  outcome = Value { form, truth: true_result(operation, x.truth, y.truth) }
  Step { operation, x: x.form, y: y.form, outcome }
}

// Returns none if the operation is refused, as it has to be for a reason.
pub fn try_apply(edit space: Space, operation: Operation, x: Form, y: Form) -> Form? {
  form = apply(edit space, operation, x, y) catch problem {
    expect problem == (refusal(operation, y.range()) else :overflow)
    if problem == :overflow { expect may_overflow(operation, x.range(), y.range()) }
    return none
  }

  expect refusal(operation, y.range()) is none
  form
}

// Whether some ends of the two ranges give a result that's beyond the largest float.
fn may_overflow(operation: Operation, x: affine.Range, y: affine.Range) -> Bool {
  margin = if operation is :pow(_) { exact(1.0).add(allowed_share(operation)) } else { exact(1.0) }
  [x.low, x.high].any(a => [y.low, y.high].any(b => {
    not true_result(operation, exact(a), exact(b)).abs().mul(margin).is_at_most(F64.max_value())
  }))
}

// How far an end of a curve's range may be out, as a share of its size.
pub fn allowed_share(operation: Operation) -> Exact {
  if operation is :pow(n) and not -1_000 <= n <= 1_000 {
    return series.exp(exact(4.5e-16 * F64(n).abs())).sub(exact(1.0))
  }

  exact(1e-12)
}

pub fn true_result(operation: Operation, x: Exact, y: Exact) -> Exact {
  match operation {
    :add => x.add(y)
    :sub => x.sub(y)
    :mul => x.mul(y)
    :div => x.div(y)
    :reciprocal => exact(1.0).div(x)
    :sqrt => x.sqrt()
    :shift(amount) => x.add(exact(amount))
    :scale(factor) => x.mul(exact(factor))
    :with_limit(_) => x
    :exp => series.exp(x)
    :ln => series.ln(x)
    :sin => series.sin(x)
    :cos => series.cos(x)
    :pow(n) => series.power(x, n)
    :abs => x.abs()
    :min => if x.compare(y) <= 0 { x } else { y }
    :max => if x.compare(y) >= 0 { x } else { y }
  }
}

// Why the operation has to be refused, given the range of its last operand.
fn refusal(operation: Operation, range: affine.Range) -> affine.Problem? {
  if operation is :div | :reciprocal and range.low <= 0.0 <= range.high { return :division_by_zero }
  if operation is :sqrt and range.low < 0.0 { return :negative_root }
  if operation is :pow(n) and n < 0 and range.has(0.0) { return :division_by_zero }
  if operation is :ln and range.low <= 0.0 { return :nonpositive_logarithm }
  none
}

fn apply(edit space: Space, operation: Operation, x: Form, y: Form) -> Form {
  match operation {
    :add => space.add(x, y)
    :sub => space.sub(x, y)
    :mul => space.mul(x, y)
    :div => space.div(x, y)
    :reciprocal => space.reciprocal(x)
    :sqrt => space.sqrt(x)
    :shift(amount) => space.shift(x, amount)
    :scale(factor) => space.scale(x, factor)
    :with_limit(limit) => space.with_limit(x, limit)
    :exp => space.exp(x)
    :ln => space.ln(x)
    :sin => space.sin(x)
    :cos => space.cos(x)
    :pow(n) => space.pow(x, n)
    :abs => space.abs(x)
    :min => space.min(x, y)
    :max => space.max(x, y)
  }
}

fn any_operation(edit rng: Rng, is_wild: Bool) -> Operation {
  match rng.below(14) {
    0 | 1 => :add
    2 | 3 => :sub
    4 | 5 => :mul
    6 => :shift(any_number(edit rng, is_wild))
    7 => :scale(any_number(edit rng, is_wild))
    8 | 9 => :div
    10 => :reciprocal
    11 | 12 => :sqrt
    else => :with_limit(1 + rng.below(8))
  }
}

fn any_function(edit rng: Rng) -> Operation {
  functions = [Operation.abs, :min, :max, :exp, :ln, :sin, :cos, :pow(rng.between(-4, 5))]
  functions[rng.below(functions.size)]
}

fn any_number(edit rng: Rng, is_wild: Bool) -> F64 {
  if is_wild { any_float(edit rng) } else { 8.0 * rng.float() - 3.0 }
}

// Curvature would hide a lost rounding error, so many inputs are narrow.
pub fn any_input(edit space: Space, edit rng: Rng, is_wild: Bool) -> Value {
  a = any_number(edit rng, is_wild)
  b = match rng.below(8) {
    0 => a
    1 | 2 => any_number(edit rng, is_wild)
    3 | 4 => -a  // With no center, a product is all curvature.
    else => a - a.ldexp(-1 - rng.below(53))
  }

  input_from(edit space, edit rng, a, b)
}

fn narrow_input(edit space: Space, edit rng: Rng) -> Value {
  a = any_number(edit rng, is_wild: false)
  input_from(edit space, edit rng, a, a - a.ldexp(-20 - rng.below(33)))
}

// An input that's made in any of the four ways, and is no wider than from `a` to `b`, apart from
// rounding. The truth is usually at one end, where there's no room to spare.
fn input_from(edit space: Space, edit rng: Rng, a: F64, b: F64) -> Value {
  (form, low, high) = match rng.below(10) {
    0 => (space.exactly(a), exact(a), exact(a))
    1 | 2 => (space.nearly(a), halfway_to_next(a, -1.0), halfway_to_next(a, 1.0))
    3 | 4 | 5 => {
      (center, tolerance) = (a / 2.0 + b / 2.0, (a / 2.0 - b / 2.0).abs())
      reach = exact(tolerance)
      (space.around(center, tolerance), exact(center).sub(reach), exact(center).add(reach))
    }
    else => (space.between(min(a, b), max(a, b)), exact(a), exact(b))
  }

  share = if rng.chance(0.7) { F64(rng.below(2)) } else { rng.float() }
  Value { form, truth: low.add(high.sub(low).mul(exact(share))) }
}

// The farthest number in this direction that could have been rounded to x.
fn halfway_to_next(x: F64, direction: F64) -> Exact {
  exact(x).add(exact(x.nextafter(direction * F64.infinity()))).mul(exact(0.5))
}

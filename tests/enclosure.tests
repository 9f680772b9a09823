// Checks the package's promises on random calculations, against exact fractions.
import affine { Term }
import random { Rng }
import ./helpers/calculations {
  Step, any_input, any_space, calculate, calculate_at_length, true_result,
}
import ./helpers/covering { check_covers, is_in_polygon, is_in_range, value_at }
import ./helpers/exact { Exact, exact }

test "an input's range and its term both reach all that it may be" (seed: u64) {
  var rng = random.new(seed), space = any_space(edit rng)
  for _ in 0..20 {
    input = any_input(edit space, edit rng, is_wild: true)
    check_covers(input.form, input.truth, Map())
  }
}

test "the true result of every step is inside its range" (seed: u64) {
  var rng = random.new(seed), space = any_space(edit rng)
  for step in calculate(edit space, edit rng) {
    expect is_in_range(step.outcome.truth, step.outcome.form)
  }
}

// A range can be right while the terms are wrong, which would only show after they've cancelled.
test "each result's fresh unknown covers all that its other terms miss" (seed: u64) {
  var rng = random.new(seed), space = any_space(edit rng)
  for step in calculate(edit space, edit rng) {
    for _ in 0..3 { check_terms(step, any_unknowns(step, edit rng)) }
  }
}

test "terms are in order and within the limit, and fresh unknowns are new" (seed: u64) {
  var rng = random.new(seed), space = any_space(edit rng)
  check_unknowns(calculate(edit space, edit rng))
}

test "a long calculation with many terms keeps every promise" (seed: u64) {
  var rng = random.new(seed), space = affine.Space.new(rng.between(9, 64))
  check_long_calculation(calculate_at_length(edit space, edit rng, 120), edit rng)
}

test "a long calculation that goes on folding at the default limit keeps every promise" {
  var rng = random.new(each(1, 2)), space = affine.Space.new()
  steps = calculate_at_length(edit space, edit rng, 400)
  expect steps.count(step => step.outcome.form.terms().size == affine.default_limit) > 100
  check_long_calculation(steps, edit rng)
}

fn check_long_calculation(steps: [Step], edit rng: Rng) {
  check_unknowns(steps)
  for step in steps { expect is_in_range(step.outcome.truth, step.outcome.form) }

  // These take time in proportion to the terms, so they're made of a sample.
  for _ in 0..12 {
    step = steps[rng.below(steps.size)]
    check_terms(step, any_unknowns(step, edit rng))
  }

  (a, b) = (steps[steps.size - 1].outcome, steps[rng.below(steps.size)].outcome)
  expect is_in_polygon(a.truth, b.truth, affine.polygon(a.form, b.form))
}

fn check_unknowns(steps: [Step]) {
  var seen = Set<Int>()
  for step in steps {
    terms = step.outcome.form.terms()
    limit = if step.operation is :with_limit(new) { new } else { min(step.x.limit, step.y.limit) }
    expect step.outcome.form.limit == limit and terms.size <= limit
    expect terms.all(term => term.weight.is_finite() and term.weight != 0.0)
    expect every i in 1..terms.size { terms[i - 1].unknown < terms[i].unknown }

    inherited = Set.of(operand_terms(step).map(term => term.unknown))
    fresh = terms.map(term => term.unknown).filter(unknown => not inherited.has(unknown))
    seen.add_all(inherited)
    expect fresh.size <= 1 and not fresh.any(unknown => seen.has(unknown))
    seen.extend(fresh)
  }
}

test "the true pair of any two results is inside their polygon, which is convex" (seed: u64) {
  var rng = random.new(seed), space = any_space(edit rng)
  steps = calculate(edit space, edit rng)
  for step in steps {
    (a, b) = (step.outcome, steps[rng.below(steps.size)].outcome)
    corners = affine.polygon(a.form, b.form)
    expect is_in_polygon(a.truth, b.truth, corners)
    expect corners.all(corner => is_in_polygon(exact(corner.x), exact(corner.y), corners))
  }
}

test "a polygon holds every pair that the terms and the ranges allow" (seed: u64) {
  var rng = random.new(seed), space = any_space(edit rng)
  for step in calculate(edit space, edit rng) {
    corners = affine.polygon(step.x, step.y)
    for _ in 0..3 {
      unknowns = any_unknowns(step, edit rng)
      (x, y) = (value_at(step.x, unknowns), value_at(step.y, unknowns))
      if is_in_range(x, step.x) and is_in_range(y, step.y) { expect is_in_polygon(x, y, corners) }
    }
  }
}

// A curve is farthest from its line at the ends and at one point between them, which random values
// of the unknowns would miss.
test "a reciprocal and a root are covered at the ends, and where they bend farthest" (seed: u64) {
  var rng = random.new(seed), space = affine.Space.new()
  for _ in 0..20 {
    low = (1.0 + rng.float()).ldexp(rng.between(-500, 500))
    high = low + low.ldexp(rng.between(-52, 8)) * (1.0 + rng.float())
    x = space.between(low, high)
    middle_root = exact(low).sqrt().add(exact(high).sqrt()).mul(exact(0.5))
    for t in [
      exact(low),
      exact(high),
      exact(low).mul(exact(high)).sqrt(),
      middle_root.mul(middle_root),
    ] {
      input = x.terms()[0]
      unknowns = Map.of_pairs([(input.unknown, t.sub(exact(x.center())).div(exact(input.weight)))])
      check_covers(space.reciprocal(x), exact(1.0).div(t), unknowns)
      check_covers(space.sqrt(x), t.sqrt(), unknowns)
    }
  }
}

fn check_terms(step: Step, unknowns: Map<Int, Exact>) {
  x = value_at(step.x, unknowns)
  y = value_at(step.y, unknowns)
  if not is_in_range(x, step.x) or not is_in_range(y, step.y) { return }  // The ranges rule it out.

  check_covers(step.outcome.form, true_result(step.operation, x, y), unknowns)
}

// Values for the operands' unknowns. If they put an operand outside its range, they're all shrunk
// until it's at the range's end.
fn any_unknowns(step: Step, edit rng: Rng) -> Map<Int, Exact> {
  var unknowns = Map<Int, Exact>()
  is_corner = rng.chance(0.7)
  for term in operand_terms(step) {
    unknowns[term.unknown] =
      exact(if is_corner { F64(2 * rng.below(2) - 1) } else { F64(rng.below(17) - 8) / 8.0 })
  }

  for operand in [step.x, step.y] {
    value = value_at(operand, unknowns)
    range = operand.range()
    if is_in_range(value, operand) or not range.has(operand.center()) { continue }
    end = exact(if value.is_at_least(range.high) { range.high } else { range.low })
    center = exact(operand.center())
    share = end.sub(center).div(value.sub(center))
    for _, edit unknown in unknowns { unknown = unknown.mul(share) }
  }

  unknowns
}

fn operand_terms(step: Step) -> List<Term> { step.x.terms().list() + step.y.terms().list() }

// Runs random loops, and checks the rule against ballooning in exact fractions.
import affine { Space }
import random { Rng }
import ./helpers/ballooning { check_growth, fits_its_range, has_not_grown }
import ./helpers/calculations { Operation, any_space, calculate, try_apply }

// One line of a loop's body, which sets the value at `target`. Its operands are at x and y.
data Line { target: Size, operation: Operation, x: Size, y: Size }

// The loop carries `size` values. After them come a new input, and a spare for working.
data Loop { size: Size, body: List<Line>, count: Int, period: Int }

// Each value keeps some of itself and takes in some of another, and a few are then bent or clamped.
fn any_loop(edit rng: Rng) -> Loop {
  size = rng.between(2, 6)
  spare = size + 1
  var body = List<Line>()
  for target in 0..size {
    source = if target == 0 { size } else { rng.below(size + 1) }
    keep = [1.0, 0.9, 2.0 * rng.float() - 1.0][rng.below(3)]
    body.push(Line { target: spare, operation: :scale(rng.float() - 0.5), x: source, y: source })
    body.push(Line { target, operation: :scale(keep), x: target, y: target })
    body.push(Line { target, operation: :add, x: target, y: spare })
    if rng.chance(0.3) {
      operation = [Operation.min, :max, :mul, :sub][rng.below(4)]
      body.push(Line { target, operation, x: target, y: rng.below(size + 1) })
    } else if rng.chance(0.3) {
      operation = [Operation.abs, :sin, :cos, :pow(3)][rng.below(4)]
      body.push(Line { target, operation, x: target, y: target })
    }
  }

  Loop { size, body, count: 2 * size + rng.below(12), period: rng.between(1, 4) }
}

test "in any calculation, no weights grow to more than their range's width" (seed: u64) {
  var rng = random.new(seed), space = any_space(edit rng)
  for step in calculate(edit space, edit rng) {
    check_growth(step.operation, step.x, step.y, step.outcome.form)
  }
}

test "nor do they in any loop, whose values are folded together" (seed: u64) {
  var rng = random.new(seed), space = Space.new(rng.between(24, 48))
  Loop { size, body, count, period } = any_loop(edit rng)
  var values = List.filled_by(size + 2, _ => space.around(rng.float() - 0.5, rng.float()))
  for step in 1..=40 {
    values[size] = space.around(0.0, 0.1)
    for Line { target, operation, x, y } in body {
      outcome = try_apply(edit space, operation, values[x], values[y]) else return
      check_growth(operation, values[x], values[y], outcome)
      values[target] = outcome
    }

    if step % period != 0 { continue }
    for at, folded in space.fold_together(values[..size], count) {
      expect fits_its_range(folded) or has_not_grown(folded, values[at])
      values[at] = folded
    }
  }
}

import random
import ../tests/helpers/exact { Exact, exact }
import ../tests/helpers/floats { any_float, edge_floats }

// Whether the bounds hold the truth, and no floats that are closer do.
fn is_tightest(truth: Exact, low: F64, high: F64) -> Bool {
  truth.is_between(low, high)
    and not truth.is_at_least(next_up(low))
    and not truth.is_at_most(next_down(high))
}

fn check_pair(a: F64, b: F64) {
  expect is_tightest(exact(a).add(exact(b)), add_down(a, b), add_up(a, b))
  expect is_tightest(exact(a).mul(exact(b)), mul_down(a, b), mul_up(a, b))
  if b != 0.0 {
    expect is_tightest(exact(a).div(exact(b)), div_down(a, b), div_up(a, b))
  }
}

fn check_root(x: F64) {
  (low, high) = (sqrt_down(x), sqrt_up(x))
  expect exact(low).mul(exact(low)).is_at_most(x)
  expect exact(high).mul(exact(high)).is_at_least(x)
  expect high == if exact(low).mul(exact(low)).is_at_least(x) { low } else { next_up(low) }
}

test "results at the edges of the floats get the nearest bounds" {
  for a in edge_floats() {
    check_root(a.abs())
    for b in edge_floats() { check_pair(a, b) }
  }
}

test "any result gets the nearest bounds" (seed: u64) {
  var rng = random.new(seed)
  for _ in 0..20 {
    check_pair(any_float(edit rng), any_float(edit rng))
    check_root(any_float(edit rng).abs())
  }
}

fn check_tallied_errors(a: F64, b: F64) {
  var of_sum = Tally(), of_product = Tally()
  sum = of_sum.sum_of(a, b)
  product = of_product.product_of(a, b)
  check_error(exact(a).add(exact(b)), sum, of_sum.bound())
  check_error(exact(a).mul(exact(b)), product, of_product.bound())
}

fn check_error(truth: Exact, rounded: F64, bound: F64) {
  if not rounded.is_finite() {
    expect bound == F64.infinity()
    return
  }

  error = truth.sub(exact(rounded)).abs()
  expect error.is_at_most(bound) and (bound == 0.0) == (error.sign() == 0)
}

test "a tally covers errors at the edges of the floats, and makes none up" {
  for a in edge_floats() {
    for b in edge_floats() { check_tallied_errors(a, b) }
  }
}

test "a tally covers any rounding error, and any sum" (seed: u64) {
  var rng = random.new(seed), tally = Tally(), total = exact(0.0)
  for _ in 0..12 {
    x = any_float(edit rng)
    check_tallied_errors(x, any_float(edit rng))
    tally.add(x)
    total = total.add(exact(x.abs()))
    expect total.is_at_most(tally.bound())
  }
}

// If this were false for even one pair, the proofs that rest on it would say nothing.
fn check_what_proofs_assume(_a: F64, _b: F64) {
  tested claim is_sound_for(_a, _b)
}

test "what the proofs take for granted is true at the edges of the floats, and beyond them" {
  floats = edge_floats() + [F64.infinity(), -F64.infinity(), F64.nan()]
  for a in floats {
    for b in floats { check_what_proofs_assume(a, b) }
  }
}

test "what the proofs take for granted is true of any floats" (seed: u64) {
  var rng = random.new(seed)
  for _ in 0..20 {
    check_what_proofs_assume(any_float(edit rng), any_float(edit rng))
  }
}

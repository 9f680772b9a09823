// What's printed is read as exact decimals, as a person would read it.
import affine { Point, Range }
import random
import ./helpers/calculations { any_space, calculate }
import ./helpers/exact { exact, written }
import ./helpers/floats { any_float, edge_floats }

// The two numbers in "[a, b]" or "(a, b)".
fn numbers_in(text: Str) -> (Text, Text) {
  (first, second) = text[1..text.size - 1].cut_text(", ")
  (first, second else panic("{text} has only one number"))
}

test "the true result of every step is inside its printed range" (seed: u64) {
  var rng = random.new(seed), space = any_space(edit rng)
  for step in calculate(edit space, edit rng) {
    (low, high) = numbers_in("{step.outcome.form.range()}")
    expect written(low).compare(step.outcome.truth) <= 0
    expect written(high).compare(step.outcome.truth) >= 0
  }
}

fn check_range_end(x: F64) {
  (low, high) = numbers_in("{Range { low: x, high: x }}")
  expect written(low).is_at_most(x) and written(high).is_at_least(x)
  expect low.to_float() == x and high.to_float() == x

  // A float's usual text is kept wherever it's safe.
  usual = "{x}"
  if written(usual).is_at_most(x) { expect low == usual }
  if written(usual).is_at_least(x) { expect high == usual }
}

fn check_corner(x: F64, y: F64) {
  (across, up) = numbers_in("{Point { x, y }}")
  expect written(across).compare(exact(x)) == 0 and written(up).compare(exact(y)) == 0
}

test "a range's ends are printed outward, and read back as the same floats" (seed: u64) {
  var rng = random.new(seed)
  for _ in 0..10 { check_range_end(any_float(edit rng)) }
}

test "a polygon's corners are printed exactly" (seed: u64) {
  var rng = random.new(seed)
  for _ in 0..5 { check_corner(any_float(edit rng), any_float(edit rng)) }
}

// A number gains a digit at each power of ten, and the gap between floats doubles at each of two.
test "ends and corners are printed safely at the edges of the floats, and around each power" {
  var powers = List<F64>()
  for n in -323..=308 { powers.push(F64.from_decimal(1, n)) }
  for n in -1074..=1023 { powers.push(1.0.ldexp(n)) }
  beside = powers.flat_map(x => [x.nextafter(0.0), x.nextafter(F64.infinity())].list())
  for x in edge_floats() + powers + beside {
    check_range_end(x)
    check_corner(x, -x)
  }
}

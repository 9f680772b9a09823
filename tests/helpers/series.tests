// The true values of functions that no fraction gives, from their series. They're right to over
// 200 bits, and share no code with the package or with std's functions of floats.
import big { Integer }
import ./exact { Exact, exact, whole, written }

const working_bits = 256

const ln_2 = inverse_tanh(exact(1.0).div(exact(3.0))).mul(exact(2.0))

// This is Machin's formula, with enough bits for the largest angle to leave a precise remainder.
pub const quarter_turn =
  inverse_tan_of_one_over(5).mul(exact(8.0)).sub(inverse_tan_of_one_over(239).mul(exact(2.0)))

// Below -800 this gives e^-800, which no float can tell from the true value. So it does above 800.
pub fn exp(x: Exact) -> Exact {
  if not x.is_between(-800.0, 800.0) { return exp(exact(800.0 * F64(x.sign()))) }

  // The series is quick for a small number, and squaring its sum doubles that number.
  halvings = max(x.binary_size() + 10, 0)
  small = x.mul(exact(1.0.ldexp(-halvings))).rounded(working_bits)
  var total = sum_of_series(exact(1.0), working_bits, n => small.div(number(n)))
  for _ in 0..halvings { total = total.mul(total).rounded(working_bits) }
  total
}

pub fn ln(x: Exact) -> Exact {
  require x.sign() > 0

  // Taking no twos out of a number near 1 keeps all the digits of its small logarithm.
  twos = if x.is_between(0.5, 2.0) { 0 } else { x.binary_size() }
  rest = x.ldexp(-twos)
  ratio = rest.sub(exact(1.0)).div(rest.add(exact(1.0)))
  inverse_tanh(ratio).mul(exact(2.0)).add(ln_2.mul(number(twos))).rounded(working_bits)
}

pub fn sin(x: Exact) -> Exact { wave(x, 0) }
pub fn cos(x: Exact) -> Exact { wave(x, 1) }

// The sine of x plus this many quarter turns.
fn wave(x: Exact, ahead: Int) -> Exact {
  quarters = x.div(quarter_turn).to_whole(:half_even)
  rest = x.sub(quarter_turn.mul(whole(quarters))).rounded(working_bits)
  ratio = rest.mul(rest).neg().rounded(working_bits)
  quadrant = quadrant_of(quarters.add_int(ahead))
  size = if quadrant % 2 == 0 {
    sum_of_series(rest, working_bits, n => ratio.div(number(2 * n * (2 * n + 1))))
  } else {
    sum_of_series(exact(1.0), working_bits, n => ratio.div(number(2 * n * (2 * n - 1))))
  }

  if quadrant < 2 { size } else { size.neg() }
}

fn quadrant_of(quarters: Integer) -> Int {
  quarters.bit_and(Integer.from_int(3)).to_int() else panic("two bits fit in an Int")
}

// Like `exp`, this stops short where no float could tell.
pub fn power(x: Exact, n: Int) -> Exact {
  if n == 0 { return exact(1.0) }
  if x.sign() == 0 { return x }

  // A small power is exact, since its range may be.
  if -8 <= n <= 8 {
    var product = x
    for _ in 1..n.abs() { product = product.mul(x) }
    return if n > 0 { product } else { exact(1.0).div(product) }
  }

  size = exp(ln(x.abs()).mul(number(n)))
  if x.sign() < 0 and n % 2 != 0 { size.neg() } else { size }
}

fn inverse_tanh(x: Exact) -> Exact {
  square = x.mul(x).rounded(working_bits)
  sum_of_series(x, working_bits, n => square.mul(number(2 * n - 1)).div(number(2 * n + 1)))
}

fn inverse_tan_of_one_over(k: Int) -> Exact {
  first = exact(1.0).div(number(k))
  sum_of_series(first, 1_500, n => number(1 - 2 * n).div(number((2 * n + 1) * k * k)))
}

// Each term is the one before it times `ratio` of its number. They have to shrink quickly.
fn sum_of_series(first: Exact, bits: Int, ratio: fn(Int) -> Exact) -> Exact {
  var term = first.rounded(bits), total = term, n = 1
  while term.sign() != 0 and term.binary_size() > total.binary_size() - bits {
    term = term.mul(ratio(n)).rounded(bits)
    total = total.add(term)
    n += 1
  }

  total.rounded(bits)
}

fn number(n: Int) -> Exact { whole(Integer.from_int(n)) }

fn agrees(x: Exact, digits: Str) -> Bool {
  known = written(digits)
  x.sub(known).div(known).abs().is_at_most(1e-60)
}

test "the series agree with known values to 60 digits" {
  expect agrees(exp(exact(1.0)), "2.71828182845904523536028747135266249775724709369995957496696763")
  expect agrees(
    exp(exact(-745.0)),
    "2.82235073047193707635344008205978262082436306291017790263405064e-324",
  )
  expect agrees(
    ln(exact(0.75)),
    "-2.87682072451780927439219005993827431503509710897761056506665685e-1",
  )
  expect agrees(
    ln(exact(1e308)),
    "7.0919620864216607068852043167222463129827426250478408264874788e2",
  )
  expect agrees(
    sin(exact(3.141592653589793)),
    "1.22464679914735317722606593227499799708305390129979194948825772e-16",
  )
  expect agrees(
    sin(exact(1e22)),
    "-8.52200849767188801772705893753029368261762150410043656256509326e-1",
  )
  expect agrees(
    cos(exact(-2.0)),
    "-4.16146836547142386997568229500762189766000771075544890755149974e-1",
  )
  expect agrees(
    cos(exact(1e308)),
    "-8.91308937687033407902315185033626098965299980554472677761177999e-1",
  )
}

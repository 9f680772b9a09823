// Why a range's value and tolerance are right.
part of plus_minus

proof fn powers_agree(base: Int, n: Int) {
  decreases n

  claim big.power(base, n) == base.power(n)

  if n > 0 { powers_agree(base, n - 1) }
}

proof fn power_of_two(n: Int) {
  require n >= 0
  decreases n

  claim big.power(2, n) == 1 << n

  if n > 0 { power_of_two(n - 1) }
}

// Any other number of steps is a whole step from the value, so it's half a step from the middle.
proof fn rounded_is_nearest(value: Int, range: Range, places: Int) {
  require off_middle(value, range, places) <= one()
  require off_middle(value, range, places) < one() or value % 2 == 0

  claim is_nearest(value, range, places)
}

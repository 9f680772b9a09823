fn spot(x: Int, y: Int) -> Spot { Spot { x, y } }
fn spots(pairs: [(Int, Int)]) -> List<Spot> { pairs.map(((x, y)) => spot(x, y)) }

expect zonotope(spot(5, 7), spots([(0, 0)])) == spots([(5, 7)])
expect zonotope(spot(0, 0), spots([(1, 2), (-2, -4)])) == spots([(-3, -6), (3, 6)])

expect zonotope(spot(0, 0), spots([(0, -1), (1, 1), (-1, 0)]))
  == spots([(-2, -2), (0, -2), (2, 0), (2, 2), (0, 2), (-2, 0)])

type Small = Int where -4 <= it <= 4

test "a zonotope is the hull of every choice of signs" (pairs: List<(Small, Small)>) {
  arms = pairs.first_items(6).map(((x, y)) => spot(x, y))
  var sums = spots([(3, -2)])
  for arm in arms {
    sums =
      sums.flat_map(sum => spots([(sum.x + arm.x, sum.y + arm.y), (sum.x - arm.x, sum.y - arm.y)]))
  }

  expect zonotope(spot(3, -2), arms) == hull(sums)
}

test "each side of a box cuts off a corner" {
  diamond = spots([(-4, 0), (0, -4), (4, 0), (0, 4)])
  expect clipped(diamond, spot(-9, -9), spot(9, 9)) == diamond
  expect clipped(diamond, spot(-3, -2), spot(1, 4))
    == spots([(-3, -1), (-2, -2), (1, -2), (1, 3), (0, 4), (-3, 1)])
}

test "a cut between two spots keeps both" {
  expect clipped(spots([(0, 0), (4, 2)]), spot(0, 0), spot(3, 9)) == spots([(0, 0), (3, 1), (3, 2)])
}

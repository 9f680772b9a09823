// Convex polygons with whole coordinates, whose geometry is exact.
//
// A polygon is a list of corners, counterclockwise from the lowest of the leftmost. It has two if
// it's a line and one if it's a point. Coordinates have to be under 2^60 in size.

pub data Spot { x: Int, y: Int }

// The polygon of all the points that are the center plus from -1 to 1 times each arm.
pub fn zonotope(center: Spot, arms: [Spot]) -> List<Spot> {
  // Once the arms all point upward, taking them by angle walks one side from the bottom corner.
  var upward = arms.filter(arm => arm.x != 0 or arm.y != 0).map(arm => {
    if arm.y > 0 or (arm.y == 0 and arm.x > 0) { arm } else { Spot { x: -arm.x, y: -arm.y } }
  })

  upward.sort_with((a, b) => turn(Spot { x: 0, y: 0 }, a, b) > 0)
  var x = -upward.sum(arm => arm.x), y = -upward.sum(arm => arm.y)
  var corners: List<Spot> = [Spot { x: center.x + x, y: center.y + y }]
  for arm in upward {
    x += 2 * arm.x
    y += 2 * arm.y
    corners.push(Spot { x: center.x + x, y: center.y + y })
    corners.push(Spot { x: center.x - x, y: center.y - y })
  }

  hull(corners)
}

// The part of a polygon that's inside a box. Where the box cuts an edge between two spots, both are
// kept, so that nothing inside it is lost.
pub fn clipped(take polygon: List<Spot>, low: Spot, high: Spot) -> List<Spot> {
  // A quarter turn brings each side of the box to the right, and the fourth turn undoes them all.
  var corners = polygon
  for bound in [high.x, high.y, -low.x, -low.y] {
    corners = hull(left_of(corners, bound).map(spot => Spot { x: spot.y, y: -spot.x }))
  }

  corners
}

// Spots whose hull covers the part of the polygon where x <= bound.
fn left_of(polygon: [Spot], bound: Int) -> List<Spot> {
  var spots = List<Spot>()
  for i, a in polygon {
    b = polygon[(i + 1) % polygon.size]
    if a.x <= bound { spots.push(a) }
    if not min(a.x, b.x) < bound < max(a.x, b.x) { continue }
    for direction in [Round.floor, Round.ceiling] {
      rise = (b.y - a.y).mul_div(bound - a.x, b.x - a.x, direction)
        else panic("a cut is between an edge's ends")
      spots.push(Spot { x: bound, y: a.y + rise })
    }
  }

  spots
}

// The smallest polygon around the spots, by Andrew's monotone chain.
fn hull(take spots: List<Spot>) -> List<Spot> {
  var in_order = spots
  in_order.sort_by(spot => (spot.x, spot.y))
  in_order.dedup()
  if in_order.size <= 2 { return in_order }
  half_hull(in_order) + half_hull(in_order.reversed())
}

// The corners on the way from the first spot to the last, which is left to the other half.
fn half_hull(spots: [Spot]) -> List<Spot> {
  var chain = List<Spot>()
  for spot in spots {
    while chain.size >= 2 and turn(chain[chain.size - 2], chain[chain.size - 1], spot) <= 0 {
      _ = chain.pop()
    }

    chain.push(spot)
  }

  _ = chain.pop()
  chain
}

// This is positive if the path from a through b to c turns left, and zero if it's straight.
fn turn(a: Spot, b: Spot, c: Spot) -> i128 {
  i128(b.x - a.x) * i128(c.y - a.y) - i128(b.y - a.y) * i128(c.x - a.x)
}

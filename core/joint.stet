// The polygon that two values jointly occupy.
//
// Corners that were rounded one by one could cut into the true shape, or make it concave. So the
// terms are first moved onto a grid, with what that changes covered by one more arm on each axis.
// The geometry is then exact, and so is turning its corners back into floats.
import ./estimate { Estimate }
import ./grid { Spot }
import ./interval { Range }
import ./printing
import ./rounding { Tally, div_down, div_up }
import ./terms

// A cut may leave a corner up to one unit outside its range, and refining multiplies that. This
// many bits of it, on top of the range's own 53, stay under the grid's limit of 2^60. The whole way
// from the coarsest unit to the finest can be over 2,000 bits, so it may take several cuts.
const most_bits_per_refining = 52

pub data Point { x: F64, y: F64 }

// A corner can't tell which way is outward, so it isn't rounded at all.
pub Point is Shown {
  fn text(self) -> Text { "({printing.in_full(@x)}, {printing.in_full(@y)})" }
}

pub fn polygon(x: Estimate, y: Estimate) -> List<Point> {
  var across = axis_for(x), up = axis_for(y), arms = List<Spot>()
  center = Spot { x: across.snap(x.center), y: up.snap(y.center) }
  terms.each_pair(x.terms, y.terms, (_, _, _, a, b) => arms.push(Spot {
    x: across.snap(a),
    y: up.snap(b),
  }))

  arms.push(Spot { x: across.ceiling(across.error.bound()), y: 0 })
  arms.push(Spot { x: 0, y: up.ceiling(up.error.bound()) })

  // Weights may be far larger than their range, and then the grid is too coarse to cut at its ends.
  // Each cut leaves smaller numbers, which fit on a finer one.
  //
  // The loop ends once neither unit changes. Each starts no finer than floats are at its range's
  // larger end, and takes full steps toward that until it's there, which is 40 steps at most.
  var corners = grid.zonotope(center, arms)
  loop {
    low = Spot { x: across.floor(x.range.low), y: up.floor(y.range.low) }
    high = Spot { x: across.ceiling(x.range.high), y: up.ceiling(y.range.high) }
    corners = grid.clipped(corners, low, high)
    (wider, taller) = (across.refine(x.range), up.refine(y.range))
    if wider == 1 and taller == 1 { break }
    corners = corners.map(corner => Spot { x: corner.x * wider, y: corner.y * taller })
  }

  corners.map(corner => Point { x: F64(corner.x) * across.unit, y: F64(corner.y) * up.unit })
}

// `unit` is the grid's spacing, and `error` is all that the snapped numbers leave out.
type Axis { unit: F64, error: Tally }

// The unit is the gap between floats at the value's farthest reach. So each number of the value is
// under 2^53 units, and each whole number of units in its range is a float.
fn axis_for(value: Estimate) -> Axis {
  reach = value.center.abs() + terms.radius(value.terms)
  var error = Tally()
  error.add(value.error)
  Axis { unit: float_gap(max(reach, larger_end(value.range))), error }
}

// Makes the unit as fine as floats are at the range's larger end, or as near to that as one step
// may go. Returns how many new units make an old one.
fn Axis.refine(edit self, range: Range) -> Int {
  coarse = @unit
  @unit = max(float_gap(larger_end(range)), coarse.ldexp(-most_bits_per_refining))
  Int(coarse / @unit)
}

fn larger_end(range: Range) -> F64 { max(range.low.abs(), range.high.abs()) }

// The gap between floats of this size, which is a power of two.
fn float_gap(size: F64) -> F64 {
  (_, exponent) = size.clamp(F64.smallest_normal(), F64.max_value()).frexp()
  1.0.ldexp(exponent - 53)
}

fn Axis.snap(edit self, number: F64) -> Int {
  units = (number / @unit).round()
  @error.add(number - units * @unit)  // This is exact, since the unit is a power of two.
  Int(units)
}

fn Axis.floor(self, number: F64) -> Int { Int(div_down(number, @unit).floor()) }
fn Axis.ceiling(self, number: F64) -> Int { Int(div_up(number, @unit).ceil()) }

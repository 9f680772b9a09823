// Which unknowns matter most to several values at once.
//
// An unknown's size is the largest share that it has of any one value's total weight, so a value's
// units don't matter.
import ./estimate { Estimate }
import ./terms

// A weight's part of a total. One float wouldn't do, since every share below 1e-324 would tie at
// zero. The digits are the bits of a fraction from 0.5 to 1, which are in the same order as it is.
data Share { exponent: Int, digits: Int }

// One unknown's share of one value.
data Stake { unknown: Int, share: Share }

// The `count` largest unknowns, or all of them if there are fewer. Of those that tie, it takes the
// oldest. Each value's weights have to add up to a finite number.
pub fn largest_unknowns(values: [Estimate], count: Size) -> Set<Int> {
  var stakes = values.flat_map(stakes_in)
  stakes.sort_with(comes_before)

  // An unknown first comes up at its largest share.
  var largest = Set<Int>()
  for stake in stakes {
    if largest.size == count { break }
    largest.add(stake.unknown)
  }

  largest
}

fn stakes_in(value: Estimate) -> List<Stake> {
  total = terms.radius(value.terms)
  value.terms.map(term => Stake { unknown: term.unknown, share: share_of(term.weight, total) })
}

fn share_of(weight: F64, total: F64) -> Share {
  (weight_fraction, weight_exponent) = weight.abs().frexp()
  (total_fraction, total_exponent) = total.frexp()
  (fraction, carry) = (weight_fraction / total_fraction).frexp()
  Share { exponent: weight_exponent - total_exponent + carry, digits: Int(fraction.bits()) }
}

fn comes_before(a: Stake, b: Stake) -> Bool {
  if a.share == b.share { a.unknown < b.unknown } else { a.share.is_above(b.share) }
}

fn Share.is_above(self, other: Share) -> Bool {
  (@exponent, @digits) > (other.exponent, other.digits)
}

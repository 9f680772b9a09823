// Which unknowns matter most to several values at once.
//
// An unknown's size is the largest share that it has of any one value's total weight, so a value's
// units don't matter.
import ./estimate { Estimate }
import ./terms { Term }

// A weight's part of a total. One float wouldn't do, since every share below 1e-324 would tie at
// zero. The digits are the bits of a fraction from 0.5 to 1, which are in the same order as it is.
data Share { exponent: Int, digits: u64 }

// One unknown's share of one value.
data Stake { unknown: Int, share: Share }

// The `count` largest unknowns, or all of them if there are fewer. Of those that tie, it takes the
// oldest. Each value's weights have to add up to a finite number.
pub fn largest_unknowns(values: [Estimate], count: Size) -> Set<Int> {
  claim result.size <= count and are_largest(result, values)

  var stakes = all_stakes(values)
  stakes.sort_with(comes_before)
  first_unknowns(stakes, count)
}

// An unknown first comes up at its largest share.
fn first_unknowns(stakes: [Stake], count: Size) -> Set<Int> {
  claim result.size <= count
  claim if stakes.sorted(comes_before) {
    every stake in stakes {
      result.has(stake.unknown) or every unknown in result {
        any other in stakes { other.unknown == unknown and other.outranks(stake) }
      }
    }
  }

  var first = Set<Int>()
  for at, stake in stakes {
    invariant every done in stakes[..at] { first.has(done.unknown) }

    if first.size == count { break }
    first.add(stake.unknown)
  }

  first
}

fn all_stakes(values: [Estimate]) -> List<Stake> {
  claim every value in values {
    every term in value.terms { result.has(stake_in(value, term)) }
  }

  claim every stake in result { is_stake_of(stake, values) }

  values.flat_map(stakes_in)
}

fn stakes_in(value: Estimate) -> List<Stake> {
  claim result.size == value.terms.size
  claim every at in 0..result.size { result[at] == stake_in(value, value.terms[at]) }

  total = terms.radius(value.terms)
  value.terms.map(term => Stake { unknown: term.unknown, share: share_of(term.weight, total) })
}

fn share_of(weight: F64, total: F64) -> Share {
  (weight_fraction, weight_exponent) = weight.abs().frexp()
  (total_fraction, total_exponent) = total.frexp()
  (fraction, carry) = (weight_fraction / total_fraction).frexp()
  Share { exponent: weight_exponent - total_exponent + carry, digits: fraction.bits() }
}

fn comes_before(a: Stake, b: Stake) -> Bool {
  if a.share == b.share { a.unknown < b.unknown } else { a.share.is_above(b.share) }
}

fn Share.is_above(self, other: Share) -> Bool {
  (@exponent, @digits) > (other.exponent, other.digits)
}

// Whether no unknown was left out in favor of a smaller one, or of a newer one that ties with it.
pub spec fn are_largest(kept: Set<Int>, values: [Estimate]) -> Bool {
  every value in values {
    every term in value.terms {
      kept.has(term.unknown) or every unknown in kept {
        any other: Stake {
          other.unknown == unknown
            and is_stake_of(other, values)
            and other.outranks(stake_in(value, term))
        }
      }
    }
  }
}

spec fn is_stake_of(stake: Stake, values: [Estimate]) -> Bool {
  any value in values {
    any term in value.terms { stake == stake_in(value, term) }
  }
}

spec fn stake_in(value: Estimate, term: Term) -> Stake {
  Stake { unknown: term.unknown, share: share_of(term.weight, terms.radius(value.terms)) }
}

spec fn Stake.outranks(self, other: Stake) -> Bool {
  if @share.exponent != other.share.exponent { return @share.exponent > other.share.exponent }
  if @share.digits != other.share.digits { return @share.digits > other.share.digits }
  @unknown < other.unknown
}

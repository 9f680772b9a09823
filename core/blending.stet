// Finds the directions in which several values move together.
//
// Each unknown is an arm that moves every value by its weight there. A box around the arms forgets
// how they lie, and grows each time that it's turned and boxed again. So this lines the box up with
// the longest arm, then with the longest of what's left, and so on. That's Lohner's QR method.
//
// The weights only decide how tight a fold is. Whatever they miss is worked out by the caller.
part proofs/blending

import ./meaning { Scenario, one, units }
import ./rounding { Tally, div_down }
import ./terms { Term }

// The time to find blends grows with the cube of the number of rows. So a list that's longer than
// this is taken in groups of neighbors.
const most_rows_at_once = 256

// Every number up to six divides this, so values that all come in pairs or threes aren't parted.
const group_size = 60

// A mix of unknowns that can be given one fresh unknown, since it always lies between -1 and 1. It
// has a weight for each value of its group, which begins at `first`.
pub type Blend { pub readonly recipe: List<Term>, first: Int, weights: List<F64> }
  claim if rounding.is_sound() { terms.total_weight(@recipe) <= one() }

// The weight in the value that's at this place in the whole list.
pub fn Blend.weight_at(self, at: Size) -> F64 { @weights.get(at - @first) else 0.0 }

// The same scenario, with the blends' values for the unknowns from `fresh` on. Its denominator is
// `one()` times as large.
pub spec fn blended(scenario: Scenario, blends: [Blend], fresh: Int) -> Scenario {
  opaque

  earlier = range_list(0, max(fresh, 0)).map(unknown => one() * scenario.unknown(unknown))
  Scenario {
    denominator: one() * scenario.denominator,
    numerators: earlier + blends.map(blend => terms.value(blend.recipe, scenario)),
  }
}

// Returns at most one blend for each row, which together add up to nearly all that the rows of each
// group share. A row is measured against its scale, so that its units don't matter.
pub fn blends_for(rows: [List<Term>], scales: [F64]) -> List<Blend> {
  claim result.size <= rows.size

  if rows.size <= most_rows_at_once { return group_blends(rows, scales, 0) }
  var blends = List<Blend>()
  for first in 0..rows.size by group_size {
    end = min(first + group_size, rows.size)
    blends.append(group_blends(rows[first..end], scales[first..end], first))
  }

  blends
}

fn group_blends(rows: [List<Term>], scales: [F64], first: Int) -> List<Blend> {
  claim result.size <= rows.size

  shared = shared_terms(rows)
  var left = List.filled_by(rows.size, at => divided(shared[at], scales[at]))
  var blends = List<Blend>()
  for _ in 0..rows.size {
    direction = longest_arm(left) else break
    along = take_out(edit left, direction)
    reach = terms.radius(along)
    if not reach.is_finite() or reach <= 0.0 { break }
    weights = List.filled_by(rows.size, at => direction[at] * reach * scales[at])
    recipe = divided(along, reach)
    blends.push(Blend { recipe, first, weights })
  }

  blends
}

// An unknown that only one value has loses nothing in that value's own error. In a blend, it would
// widen the others too.
fn shared_terms(rows: [List<Term>]) -> List<List<Term>> {
  var holders = Map<Int, Int>()
  for row in rows {
    for term in row { holders.increment(term.unknown) }
  }

  rows.map(row => row.filter(term => holders[term.unknown] > 1))
}

// The direction of the longest arm, with a length of 1. It's none if there's no arm left.
fn longest_arm(rows: [List<Term>]) -> List<F64>? {
  var lengths = Map<Int, F64>()
  for row in rows {
    for term in row {
      edit length = lengths.get_or_insert(term.unknown, 0.0)
      length = length.hypot(term.weight)  // A sum of squares would underflow.
    }
  }

  longest = try lengths.entry_list().max_by(arm => arm.value)
  if longest.value == 0.0 { return none }
  rows.map(row => {
    (row.first_where(term => term.unknown == longest.key)?.weight else 0.0) / longest.value
  })
}

// Returns how far each arm goes in this direction, and leaves the rest of it in the rows.
fn take_out(edit rows: [List<Term>], direction: [F64]) -> List<Term> {
  var along = List<Term>()
  for at, row in rows { add_multiple(edit along, direction[at], row) }
  for at, edit row in rows { add_multiple(edit row, -direction[at], along) }
  along
}

fn add_multiple(edit sum: List<Term>, factor: F64, row: [Term]) {
  var ignored = Tally()
  if factor != 0.0 { sum = terms.combine(1.0, sum, factor, row, edit ignored) }
}

// Rounds toward zero, so that weights that are divided by their total add up to no more than 1.
fn divided(row: [Term], total: F64) -> List<Term> {
  spec can_divide =
    rounding.is_sound() and terms.are_finite(row) and total.is_finite() and total > 0.0

  claim if can_divide {
    terms.total_weight(result) * units(total) <= terms.total_weight(row) * one()
  }

  var shares = List<Term>()
  for at, term in row {
    invariant if can_divide {
      terms.total_weight(shares) * units(total) <= terms.total_weight(row[..at]) * one()
    }

    size = div_down(term.weight.abs(), total)
    if size > 0.0 {
      share = Term { ..term, weight: if term.weight < 0.0 { -size } else { size } }
      proof if can_divide { share_is_no_larger(shares, share, row, at, total) }
      shares.push(share)
    }
  }

  shares
}

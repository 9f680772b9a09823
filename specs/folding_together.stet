// What the claims of `fold_together` mean. Nothing here is built into a program.
part of affine

spec fn is_count_allowed(values: [Form], count: Int) -> Bool {
  count >= 2 * values.size and every value in values { count <= value.limit }
}

spec fn keep_ranges_and_limits(forms: [Form], values: [Form]) -> Bool {
  forms.size == values.size and every at, form in forms {
    form.limit == values[at].limit and identical(form.range(), values[at].range())
  }
}

// Whether the forms have at most `count` unknowns among them.
spec fn are_within_count(forms: [Form], count: Int) -> Bool {
  every unknowns: Set<Int> {
    if every unknown in unknowns {
      any form in forms { terms.has_unknown(form.terms(), unknown) }
    } {
      unknowns.size <= count
    }
  }
}

// Whether the forms all keep the same unknowns of their values, which are the largest, with their
// weights as they were. Any others have to be in fresh..end.
spec fn keep_largest(forms: [Form], values: [Form], fresh: Int, end: Int) -> Bool {
  any kept: Set<Int> { is_largest_and_kept(kept, forms, values, fresh, end) }
}

// The same, for one choice of the unknowns that are kept.
spec fn is_largest_and_kept(
  kept: Set<Int>,
  forms: [Form],
  values: [Form],
  fresh: Int,
  end: Int,
) -> Bool {
  forms.size == values.size
    and ranking.are_largest(kept, values.map(value => value.estimate))
    and every at, form in forms {
      together.has_just_kept_and_fresh(kept, form.terms(), values[at].terms(), fresh, end)
    }
}

// Whether the range has room for the weights, or the form has only one term that it didn't have
// `before`, which is its last.
spec fn Form.fits_or_shares_nothing(self, before: Form) -> Bool {
  not rounding.is_sound()
    or @range().has_room_for(terms.total_weight(@terms()))
    or every at in 0..@terms().size - 1 { terms.is_among(@terms()[at], before.terms()) }
}

// Whether one choice of the unknowns from `fresh` on makes every form equal to its value, whatever
// the values truly are. The earlier unknowns stay as they were.
spec fn enclose_together(forms: [Form], values: [Form], fresh: Int) -> Bool {
  not rounding.is_sound() or every truths: Truths {
    if every at, value in values { value.equals_in(truths.scenario, truths.at(at)) } {
      can_equal(forms, truths, fresh)
    }
  }
}

spec fn can_equal(forms: [Form], truths: Truths, fresh: Int) -> Bool {
  any settled: Settled { settled.makes_equal(forms, truths, fresh) }
}

// A scenario over a denominator that's k times as large.
spec data Settled { scenario: Scenario, k: Int }

spec fn Settled.makes_equal(self, forms: [Form], truths: Truths, fresh: Int) -> Bool {
  @scenario.continues(truths.scenario, @k, fresh)
    and every at, form in forms { form.equals_in(@scenario, @k * truths.at(at)) }
}

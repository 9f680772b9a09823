// Why values that are folded together are all true at once.
//
// The shared unknowns get the values of their blends, and each outcome then holds its true value.
// Each form's own unknown is settled after that, one by one, as for any other operation.
part of affine

// Whether the forms are the outcomes, with unknowns from first..end for their errors.
spec fn are_finished(
  forms: [Form],
  outcomes: [Estimate],
  values: [Form],
  first: Int,
  end: Int,
) -> Bool {
  forms.size == outcomes.size
    and outcomes.size <= values.size
    and (every at, form in forms { form.finishes(outcomes[at], values[at].limit, first, end) })
    and (not rounding.is_sound()
      or not are_all_issued(outcomes, first)
      or can_be_settled(forms, outcomes, first))
}

spec fn Form.finishes(self, outcome: Estimate, limit: Int, first: Int, end: Int) -> Bool {
  @limit == limit
    and identical(@range(), outcome.range)
    and (not are_issued(outcome.terms, first) or are_issued(@terms(), end))
    and (outcome.terms.size >= limit or only_adds(@terms(), outcome.terms, first, end))
    and (outcome.terms.size >= limit or @has_weights_of(outcome))
}

spec fn only_adds(after: [Term], before: [Term], first: Int, end: Int) -> Bool {
  (every term in before { terms.is_among(term, after) })
    and every term in after { terms.is_among(term, before) or first <= term.unknown < end }
}

spec fn are_all_issued(outcomes: [Estimate], first: Int) -> Bool {
  every outcome in outcomes { are_issued(outcome.terms, first) }
}

spec fn all_hold(outcomes: [Estimate], truths: Truths) -> Bool {
  every at, outcome in outcomes { outcome.holds(truths.scenario, truths.at(at)) }
}

spec fn can_be_settled(forms: [Form], outcomes: [Estimate], first: Int) -> Bool {
  opaque

  every truths: Truths {
    if all_hold(outcomes, truths) { can_equal(forms, truths, first) }
  }
}

spec fn Form.covers_all(self, outcome: Estimate, own: Int) -> Bool {
  every case: Case {
    if outcome.holds(case.scenario, case.z) { @covers(case.scenario, case.z, own) }
  }
}

proof fn settled_is_enough(settled: Settled, forms: [Form], truths: Truths, fresh: Int) {
  require settled.makes_equal(forms, truths, fresh)

  claim can_equal(forms, truths, fresh)
}

proof fn nothing_is_finished(values: [Form], first: Int) {
  claim are_finished([], [], values, first, first)

  prove every truths: Truths { can_equal([], truths, first) } by {
    settled_is_enough(Settled { scenario: truths.scenario, k: 1 }, [], truths, first)
  }
}

proof fn finish_step(
  forms: [Form],
  form: Form,
  outcomes: [Estimate],
  values: [Form],
  first: Int,
  own: Int,
  end: Int,
) {
  at = forms.size

  require 0 <= first <= own <= end <= own + 1, at < outcomes.size, outcomes.size == values.size
  require are_finished(forms, outcomes[..at], values, first, own)
  require form.finishes(outcomes[at], values[at].limit, own, end)
  require not rounding.is_sound()
    or not are_issued(outcomes[at].terms, own)
    or form.covers_all(outcomes[at], own)

  claim are_finished(forms + [form], outcomes[..at + 1], values, first, end)

  if rounding.is_sound() and are_all_issued(outcomes[..at + 1], first) {
    prove every truths: Truths {
      if all_hold(outcomes[..at + 1], truths) { can_equal(forms + [form], truths, first) }
    } by {
      prove every settled: Settled {
        if settled.makes_equal(forms, truths, first) { can_equal(forms + [form], truths, first) }
      } by {
        one_more_is_settled(settled, forms, form, outcomes[at], truths, first, own)
      }
    }
  }
}

proof fn one_more_is_settled(
  settled: Settled,
  forms: [Form],
  form: Form,
  outcome: Estimate,
  truths: Truths,
  first: Int,
  own: Int,
) {
  require 0 <= first <= own, settled.makes_equal(forms, truths, first)
  require every earlier in forms { are_issued(earlier.terms(), own) }
  require are_issued(outcome.terms, first), outcome.holds(truths.scenario, truths.at(forms.size))
  require are_issued(form.terms(), own + 1), form.covers_all(outcome, own)

  claim can_equal(forms + [form], truths, first)

  n = settled.k * truths.at(forms.size)
  case = Case { scenario: settled.scenario, x: 0, y: 0, z: n }
  holding_continues(outcome, truths.at(forms.size), truths.scenario, settled, first)
  prove outcome.holds(case.scenario, case.z)
  prove form.covers(case.scenario, case.z, own)

  next = form.settled(settled.scenario, n, own)
  both = Settled { scenario: next.scenario, k: next.k * settled.k }
  settling_continues(form, settled.scenario, n, own)
  continuing_twice(truths.scenario, settled, first, next, own)
  prove every at, earlier in forms { earlier.equals_in(both.scenario, both.k * truths.at(at)) } by {
    truth_carries_on(form, n, earlier, settled.k * truths.at(at), settled.scenario, own)
  }

  // The new form is true even if it's the first, so an empty one stands in for the earlier form.
  truth_carries_on(
    form,
    n,
    Form { ..form, estimate: Estimate { ..form.estimate, terms: [] } },
    0,
    settled.scenario,
    own,
  )
  prove form.equals_in(both.scenario, both.k * truths.at(forms.size))
  settled_is_enough(both, forms + [form], truths, first)
}

proof fn holding_continues(
  outcome: Estimate,
  n: Int,
  scenario: Scenario,
  later: Settled,
  first: Int,
) {
  require are_issued(outcome.terms, first), outcome.holds(scenario, n)
  require later.scenario.continues(scenario, later.k, first)

  claim outcome.holds(later.scenario, later.k * n)

  (k, d) = (later.k, scenario.denominator)
  terms.refined_value(outcome.terms, scenario, later.scenario, k)
  meaning.same_fraction(n, d, k * n, k * d, outcome.range.low, outcome.range.high)
  miss = n - d * units(outcome.center) - terms.value(outcome.terms, scenario)
  meaning.product_bound(k, miss, k, d * units(outcome.error))
}

proof fn settling_continues(form: Form, scenario: Scenario, n: Int, own: Int) {
  require own >= 0

  next = form.settled(scenario, n, own)
  claim next.scenario.continues(scenario, next.k, own)
}

proof fn continuing_twice(scenario: Scenario, later: Settled, first: Int, last: Settled, own: Int) {
  require first <= own, later.scenario.continues(scenario, later.k, first)
  require last.scenario.continues(later.scenario, last.k, own)

  claim last.scenario.continues(scenario, last.k * later.k, first)
}

proof fn unchanged_is_folded(values: [Form], kept: Set<Int>, fresh: Int) {
  require every value in values {
    every term in value.terms() { kept.has(term.unknown) }
  }

  claim keep_largest(values, values, fresh, fresh) and enclose_together(values, values, fresh)

  prove is_largest_and_kept(kept, values, values, fresh, fresh)
  prove every truths: Truths {
    if every at, value in values { value.equals_in(truths.scenario, truths.at(at)) } {
      can_equal(values, truths, fresh)
    }
  } by {
    settled_is_enough(Settled { scenario: truths.scenario, k: 1 }, values, truths, fresh)
  }
}

proof fn few_are_within_count(forms: [Form], all: Set<Int>, count: Int) {
  require every form in forms {
    every term in form.terms() { all.has(term.unknown) }
  }

  claim if all.size <= count { are_within_count(forms, count) }

  prove every unknowns: Set<Int> {
    if every unknown in unknowns {
      any form in forms { terms.has_unknown(form.terms(), unknown) }
    } {
      unknowns.size <= all.size
    }
  }
}

// Whether the forms are all that `fold_together` claims of its result, for a list that it folds.
spec fn meet_fold_claims(forms: [Form], values: [Form], count: Int, fresh: Int, end: Int) -> Bool {
  keep_ranges_and_limits(forms, values)
    and (not values.all(value => are_issued(value.terms(), fresh))
      or (forms.all(form => are_issued(form.terms(), end))
        and are_within_count(forms, count)
        and keep_largest(forms, values, fresh, end)
        and (every at, form in forms { form.fits_or_shares_nothing(values[at]) })
        and enclose_together(forms, values, fresh)))
}

proof fn fold_meets_claims(
  forms: [Form],
  outcomes: [Estimate],
  values: [Form],
  count: Int,
  fresh: Int,
  end: Int,
) {
  (estimates, first) = (values.map(value => value.estimate), fresh + values.size)

  require fresh >= 0, first <= end <= first + values.size, is_count_allowed(values, count)
  require are_finished(forms, outcomes, values, first, end)
  require every at, outcome in outcomes { together.fits_or_shares_nothing(outcome, estimates[at]) }
  require any plan: Plan {
    plan.is_valid_for(estimates, count - 2 * values.size, fresh)
      and plan.gives_all(outcomes, estimates)
  }

  claim meet_fold_claims(forms, values, count, fresh, end)

  prove every plan: Plan {
    if plan.is_valid_for(estimates, count - 2 * values.size, fresh)
        and plan.gives_all(outcomes, estimates) {
      meet_fold_claims(forms, values, count, fresh, end)
    }
  } by {
    if values.all(value => are_issued(value.terms(), fresh)) {
      prove every at, form in forms {
        are_issued(outcomes[at].terms, first)
          and are_issued(form.terms(), end)
          and together.has_just_kept_and_fresh(
            plan.kept,
            form.terms(),
            values[at].terms(),
            fresh,
            end,
          )
          and form.fits_or_shares_nothing(values[at])
      } by {
        terms_meet_claims(plan, form, outcomes[at], values[at], first, end)
      }

      kept_and_fresh_are_within_count(plan.kept, forms, values, count, fresh, end)
      if rounding.is_sound() { all_are_true_at_once(plan, forms, outcomes, values, first) }
    }
  }
}

proof fn terms_meet_claims(
  plan: Plan,
  form: Form,
  outcome: Estimate,
  value: Form,
  first: Int,
  end: Int,
) {
  require plan.fresh >= 0, plan.fresh + plan.blends.size <= first <= end
  require plan.kept.size + plan.blends.size < value.limit
  require are_issued(value.terms(), plan.fresh), plan.gives(outcome, value.estimate)
  require form.finishes(outcome, value.limit, first, end)
  require together.fits_or_shares_nothing(outcome, value.estimate)

  claim are_issued(outcome.terms, first) and are_issued(form.terms(), end)
  claim together.has_just_kept_and_fresh(plan.kept, form.terms(), value.terms(), plan.fresh, end)
  claim form.fits_or_shares_nothing(value)
}

proof fn kept_and_fresh_are_within_count(
  kept: Set<Int>,
  forms: [Form],
  values: [Form],
  count: Int,
  fresh: Int,
  end: Int,
) {
  require is_largest_and_kept(kept, forms, values, fresh, end),
    fresh <= end,
    kept.size + end - fresh <= count

  claim are_within_count(forms, count)

  prove every unknowns: Set<Int> {
    if every unknown in unknowns {
      any form in forms { terms.has_unknown(form.terms(), unknown) }
    } {
      unknowns.size <= count
    }
  } by {
    prove every unknown in unknowns { kept.has(unknown) or fresh <= unknown < end }
    (earlier, later) =
      (unknowns.keys().filter(u => kept.has(u)), unknowns.keys().filter(u => not kept.has(u)))
    prove earlier.size + later.size == unknowns.size
    pigeonhole(earlier, unknown => unknown, kept.keys())
    pigeonhole_in_range(later, unknown => unknown, fresh, end)
  }
}

proof fn all_are_true_at_once(
  plan: Plan,
  forms: [Form],
  outcomes: [Estimate],
  values: [Form],
  first: Int,
) {
  require rounding.is_sound(), 0 <= plan.fresh <= first
  require outcomes.size == values.size, forms.size == values.size
  require every at, value in values {
    are_issued(value.terms(), plan.fresh) and plan.gives(outcomes[at], value.estimate)
  }

  require can_be_settled(forms, outcomes, first)

  claim enclose_together(forms, values, plan.fresh)

  prove every truths: Truths {
    if every at, value in values { value.equals_in(truths.scenario, truths.at(at)) } {
      can_equal(forms, truths, plan.fresh)
    }
  } by {
    shared = Settled {
      scenario: blending.blended(truths.scenario, plan.blends, plan.fresh),
      k: one(),
    }

    later = Truths { scenario: shared.scenario, numerators: truths.numerators.map(n => one() * n) }
    blending.blending_continues(truths.scenario, plan.blends, plan.fresh)
    prove every at, outcome in outcomes { outcome.holds(later.scenario, later.at(at)) } by {
      case = Case { scenario: truths.scenario, x: 0, y: 0, z: truths.at(at) }
      prove values[at].estimate.holds(case.scenario, case.z)
    }

    prove can_equal(forms, later, first)
    prove every settled: Settled {
      if settled.makes_equal(forms, later, first) { can_equal(forms, truths, plan.fresh) }
    } by {
      both = Settled { scenario: settled.scenario, k: settled.k * one() }
      continuing_twice(truths.scenario, shared, plan.fresh, settled, first)
      prove every at, form in forms { form.equals_in(both.scenario, both.k * truths.at(at)) }
    }
  }
}

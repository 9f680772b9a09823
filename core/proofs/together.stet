// Why a fold's outcome holds all that its value did.
part of together

// Whether the terms that x folds are always `shared` plus `rest`, to within what `error` has
// gained.
spec fn Plan.accounts_for(self, x: Estimate, shared: [Term], rest: [Term], error: F64) -> Bool {
  every scenario: Scenario { @accounts_in(scenario, x, shared, rest, error) }
}

spec fn Plan.accounts_in(
  self,
  scenario: Scenario,
  x: Estimate,
  shared: [Term],
  rest: [Term],
  error: F64,
) -> Bool {
  taken = terms.value(folded_part(x.terms, @kept), scenario) - terms.value(rest, scenario)
  miss = one() * taken - terms.value(shared, blended(scenario, @blends, @fresh))
  miss.abs() <= one() * (units(error) - units(x.error)) * scenario.denominator
}

spec fn kept_part(linear: [Term], kept: Set<Int>) -> [Term] {
  linear.filter(term => kept.has(term.unknown))
}

spec fn folded_part(linear: [Term], kept: Set<Int>) -> [Term] {
  linear.filter(term => not kept.has(term.unknown))
}

proof fn parts_add_up(linear: [Term], kept: Set<Int>, scenario: Scenario) {
  claim terms.value(linear, scenario)
    == terms.value(kept_part(linear, kept), scenario)
      + terms.value(folded_part(linear, kept), scenario)

  if linear.size > 0 { parts_add_up(linear[..linear.size - 1], kept, scenario) }
}

proof fn share_step(
  plan: Plan,
  x: Estimate,
  shared: [Term],
  index: Int,
  weight: F64,
  rest: [Term],
  error: F64,
  new_rest: [Term],
  new_error: F64,
) {
  require rounding.is_sound(), plan.fresh >= 0, 0 <= index < plan.blends.size, weight.is_finite()
  require plan.fresh + index <= Int.max_value()

  (recipe, slack) = (plan.blends[index].recipe, units(new_error) - units(error))

  require plan.accounts_for(x, shared, rest, error)
  require terms.are_combined(new_rest, 1.0, rest, -weight, recipe, slack)

  new_shared = shared + [Term { unknown: plan.fresh + index, weight }]
  claim plan.accounts_for(x, new_shared, new_rest, new_error)

  prove every scenario: Scenario {
    plan.accounts_in(scenario, x, new_shared, new_rest, new_error)
  } by {
    later = blended(scenario, plan.blends, plan.fresh)
    meaning.units_of_constants()
    blending.blend_is_its_recipe(scenario, plan.blends, plan.fresh, index)
    prove terms.value(new_shared, later)
      == terms.value(shared, later) + units(weight) * terms.value(recipe, scenario)
  }
}

proof fn kept_and_shared(plan: Plan, linear: [Term], shared: [Term]) {
  require shared.size <= plan.blends.size, terms.are_ascending(shared)
  require every term in shared { plan.fresh <= term.unknown < plan.fresh + plan.blends.size }

  kept = kept_part(linear, plan.kept)
  claim plan.gives_terms(kept + shared, linear)

  if plan.is_after(linear) { pigeonhole(kept, term => term.unknown, plan.kept.keys()) }
}

proof fn rest_is_covered(
  plan: Plan,
  x: Estimate,
  shared: [Term],
  rest: [Term],
  error: F64,
  outcome: Estimate,
) {
  kept = kept_part(x.terms, plan.kept)

  require rounding.is_sound(), plan.is_after(x.terms), plan.accounts_for(x, shared, rest, error)
  require identical(outcome.center, x.center), identical(outcome.range, x.range)
  require identical(outcome.terms, kept + shared)
  require units(outcome.error) >= terms.total_weight(rest) + units(error)

  claim plan.carries_over(outcome, x)

  prove every case: Case {
    if x.holds(case.scenario, case.z) {
      outcome.holds(blended(case.scenario, plan.blends, plan.fresh), one() * case.z)
    }
  } by {
    (scenario, d) = (case.scenario, case.scenario.denominator)
    later = blended(scenario, plan.blends, plan.fresh)
    blending.blending_continues(scenario, plan.blends, plan.fresh)
    meaning.same_fraction(case.z, d, one() * case.z, one() * d, x.range.low, x.range.high)
    parts_add_up(x.terms, plan.kept, scenario)
    terms.refined_value(kept, scenario, later, one())
    terms.value_is_bounded(rest, scenario)
    prove plan.accounts_in(scenario, x, shared, rest, error)
    prove terms.value(outcome.terms, later) == terms.value(kept, later) + terms.value(shared, later)
    off = case.z
      - d * units(x.center)
      - terms.value(x.terms, scenario)
      + terms.value(rest, scenario)
    meaning.product_bound(one(), off, one(), d * (units(x.error) + terms.total_weight(rest)))
    prove one() * d * units(outcome.error) >= one() * d * (terms.total_weight(rest) + units(error))
  }
}

proof fn restart_is_given(plan: Plan, outcome: Estimate, x: Estimate) {
  require plan.kept.is_empty(), identical(outcome, estimate.of_range(x.range))

  claim plan.gives(outcome, x)

  if rounding.is_sound() and plan.fresh >= 0 {
    prove every case: Case {
      if x.holds(case.scenario, case.z) {
        outcome.holds(blended(case.scenario, plan.blends, plan.fresh), one() * case.z)
      }
    } by {
      d = case.scenario.denominator
      later = Case {
        ..case,
        scenario: blended(case.scenario, plan.blends, plan.fresh),
        z: one() * case.z,
      }

      blending.blending_continues(case.scenario, plan.blends, plan.fresh)
      meaning.same_fraction(case.z, d, later.z, one() * d, x.range.low, x.range.high)
      prove outcome.holds(later.scenario, later.z)
    }
  }
}

// Why the claims about single operations add up to a whole calculation.
//
// Each operation assumes that its operands equal their true values in some scenario, and shows that
// its result covers its own. This turns that back into what the next operation assumes.
part of affine

// Gives the fresh unknown the value that makes the form equal to this numerator.
spec fn Form.settled(self, scenario: Scenario, n: Int, fresh: Int) -> Settled {
  require fresh >= 0

  all = @terms()
  if all.last()?.unknown != fresh { return Settled { scenario, k: 1 } }
  weight = units(all[all.size - 1].weight)
  if weight == 0 { return Settled { scenario, k: 1 } }
  miss = n - scenario.denominator * units(@center()) - terms.value(all[..all.size - 1], scenario)
  Settled {
    scenario: scenario.extended(weight.abs(), fresh, weight.sign() * miss),
    k: weight.abs(),
  }
}

// The new form equals its true value, and any earlier one still equals its own.
internal proof fn truth_carries_on(
  form: Form,
  n: Int,
  earlier: Form,
  m: Int,
  scenario: Scenario,
  fresh: Int,
) {
  require fresh >= 0, are_issued(form.terms(), fresh + 1), form.covers(scenario, n, fresh)
  require are_issued(earlier.terms(), fresh)

  (next, k) = (form.settled(scenario, n, fresh).scenario, form.settled(scenario, n, fresh).k)
  claim k > 0 and next.denominator == k * scenario.denominator
  claim form.equals_in(next, k * n)
  claim if earlier.equals_in(scenario, m) { earlier.equals_in(next, k * m) }

  (all, d) = (form.terms(), scenario.denominator)
  if all.last() is some(last) and last.unknown == fresh {
    (others, weight) = (all[..all.size - 1], units(last.weight))
    prove terms.total_weight(all) == terms.total_weight(others) + weight.abs()
    prove terms.value(all, next) == terms.value(others, next) + weight * next.unknown(fresh)
    if weight != 0 {
      miss = n - d * units(form.center()) - terms.value(others, scenario)
      numerator = weight.sign() * miss
      prove numerator.abs() <= k * d and weight * numerator == k * miss
      meaning.extended_unknown(scenario, k, fresh, numerator, fresh)
      earlier_terms_stay(others, scenario, k, fresh, numerator)
      earlier_terms_stay(earlier.terms(), scenario, k, fresh, numerator)
      meaning.same_fraction(n, d, k * n, k * d, form.range().low, form.range().high)
      if earlier.equals_in(scenario, m) {
        meaning.same_fraction(m, d, k * m, k * d, earlier.range().low, earlier.range().high)
      }
    }
  }
}

proof fn earlier_terms_stay(
  linear: [Term],
  scenario: Scenario,
  k: Int,
  fresh: Int,
  numerator: Int,
) {
  require k > 0, fresh >= 0, numerator.abs() <= k * scenario.denominator
  require every term in linear { term.unknown < fresh }

  next = scenario.extended(k, fresh, numerator)
  claim terms.value(linear, next) == k * terms.value(linear, scenario)

  terms.refined_value(linear, scenario, next, k)
}

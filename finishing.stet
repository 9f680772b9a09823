// How a call's outcome becomes a form, whose error has an unknown of its own.
part of affine

// Makes a form from an outcome, by holding it to the limit and giving its error a fresh unknown.
fn Space.finish(edit self, take outcome: Outcome, limit: Limit) -> Form {
  claim if succeeds and old outcome is :calculated(_) { result.is_restrained() }
  claim if succeeds and old outcome is :handed_on(before) {
    before.terms.size >= limit or result.has_weights_of(before)
  }

  claim if succeeds and (old outcome).estimate() is some(before) {
    fresh_count = @next_unknown - old @next_unknown
    terms.are_largest(result.terms()[..result.terms().size - fresh_count], before.terms)
  }

  claim if succeeds and @next_unknown != old @next_unknown {
    @next_unknown == old @next_unknown + 1 and result.terms().last()?.unknown == old @next_unknown
  }

  claim if succeeds
      and (old outcome).estimate() is some(before)
      and are_issued(before.terms, old @next_unknown) {
    @has_made(result) and every term in result.terms() {
      terms.has_unknown(before.terms, term.unknown) or term.unknown == old @next_unknown
    }
  }

  // No more terms are folded than have to be, and their weight goes to the fresh unknown.
  claim if succeeds
      and (old outcome).estimate() is some(before)
      and rounding.is_sound()
      and before.has_moderate_weights()
      and (old outcome is :handed_on(_) or estimate.folded(before, limit).fits_its_range()) {
    result.terms().size >= min(before.terms.size, limit - 1)
      and terms.total_weight(result.terms()) >= before.total_weight()
  }

  claim if succeeds
      and (old outcome).estimate() is some(before)
      and rounding.is_sound()
      and are_issued(before.terms, old @next_unknown) {
    every case: Case {
      if before.holds(case.scenario, case.z) {
        result.covers(case.scenario, case.z, old @next_unknown)
      }
    }
  }

  var value = estimate.limited(outcome, limit) else fail Problem.overflow
  spec last = value
  if value.error != 0.0 {
    value.terms.push(Term { unknown: @next_unknown, weight: value.error })
    value.error = 0.0
    @next_unknown += 1
  }

  prove terms.total_weight(value.terms) == last.total_weight()
  Form { space_id: @id, limit, estimate: value }
}

// Finishes each outcome, with the limit of the value that it came from.
fn Space.finish_all(edit self, outcomes: [Estimate], values: [Form]) -> List<Form> {
  require outcomes.size == values.size

  claim succeeds and @next_unknown <= old @next_unknown + outcomes.size
  claim if succeeds { result.all(form => form.space_id == @id) }
  claim if succeeds {
    are_finished(result, outcomes, values, old @next_unknown, @next_unknown)
  }

  proof nothing_is_finished(values, @next_unknown)
  var forms = List<Form>()
  for at, outcome in outcomes {
    // The forms so far can all be true at once, and each new one is settled after them.
    invariant are_finished(forms, outcomes[..at], values, old @next_unknown, @next_unknown)

    spec own = @next_unknown
    form = @finish(:handed_on(outcome), values[at].limit)
    proof finish_step(forms, form, outcomes, values, old @next_unknown, own, @next_unknown)
    forms.push(form)
  }

  forms
}

// Whether the form has the estimate's terms, and at most one more for its error.
spec fn Form.has_weights_of(self, before: Estimate) -> Bool {
  terms.total_weight(@terms()) == before.total_weight()
    and every at in 0..@terms().size - 1 { terms.is_among(@terms()[at], before.terms) }
}

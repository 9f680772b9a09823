// What the claims about a single form mean. Nothing here is built into a program.
part of affine

// Whether this numerator is in the form's range, and is what its center and terms add up to.
spec fn Form.equals_in(self, scenario: Scenario, n: Int) -> Bool {
  d = scenario.denominator
  @range().holds(n, d) and n == d * units(@center()) + terms.value(@terms(), scenario)
}

// Whether this numerator is in the form's range, and some value of the unknown `fresh` makes the
// form equal to it, when the other unknowns are as the scenario says.
spec fn Form.covers(self, scenario: Scenario, n: Int, fresh: Int) -> Bool {
  (all, d) = (@terms(), scenario.denominator)
  others = if all.last()?.unknown == fresh { all[..all.size - 1] } else { all }
  fresh_weight = terms.total_weight(all) - terms.total_weight(others)
  @range().holds(n, d)
    and (n - d * units(@center()) - terms.value(others, scenario)).abs() <= d * fresh_weight
}

// Whether the form covers the operation's true result, whatever x and y truly are. Its fresh
// unknown is the one that was next `before` the operation.
spec fn Form.encloses(self, operation: Operation, x: Form, y: Form, before: Space) -> Bool {
  if not rounding.is_sound() or not before.has_made(x) or not before.has_made(y) { return true }
  every case: Case {
    if x.equals_in(case.scenario, case.x)
        and y.equals_in(case.scenario, case.y)
        and case.follows(operation) {
      @covers(case.scenario, case.z, before.next_unknown)
    }
  }
}

// Whether the form covers all that the input may truly be.
spec fn Form.encloses_input(self, input: Input, before: Space) -> Bool {
  not rounding.is_sound() or every case: Case {
    if case.is_allowed_by(input) { @covers(case.scenario, case.z, before.next_unknown) }
  }
}

// Whether the form's unknowns ascend, which merging relies on, and have all been handed out. This
// stays true as the space goes on, since its count never goes back.
spec fn Space.has_made(self, form: Form) -> Bool {
  form.space_id == @id and are_issued(form.terms(), @next_unknown)
}

spec fn are_issued(linear: [Term], next_unknown: Int) -> Bool {
  terms.are_ascending(linear) and every term in linear { term.unknown < next_unknown }
}

// Whether the form shares no unknown with any that the space had made `before`.
spec fn Space.is_new_input(self, form: Form, before: Space) -> Bool {
  @has_made(form) and every term in form.terms() { term.unknown == before.next_unknown }
}

// Whether each of the form's unknowns is x's or y's, or else one that no form had `before`.
spec fn Space.is_derived(self, form: Form, x: Form, y: Form, before: Space) -> Bool {
  if not before.has_made(x) or not before.has_made(y) { return true }
  @has_made(form) and every term in form.terms() {
    terms.has_unknown(x.terms(), term.unknown)
      or terms.has_unknown(y.terms(), term.unknown)
      or term.unknown == before.next_unknown
  }
}

// Whether the range has room for the weights, or the form is just what a new input with that range
// would be.
spec fn Form.is_restrained(self) -> Bool {
  (center, radius) = interval.center_and_radius(@range())
  not rounding.is_sound()
    or @range().has_room_for(terms.total_weight(@terms()))
    or (identical(@center(), center) and terms.total_weight(@terms()) == units(radius).abs())
}

// Whether the form is inside the operand's range, and has its center and terms if they fit.
spec fn Form.keeps_all_of(self, operand: Form) -> Bool {
  is_whole = identical(@center(), operand.center()) and identical(@terms(), operand.terms())
  estimate.is_within(@range(), operand.range()) and (is_whole or operand.terms().size > @limit)
}

// The rule against ballooning, in exact fractions.
import affine { Form, Space }
import ./calculations { Operation }
import ./exact { Exact, exact }
import ./forms { total_weight, weights }

pub fn fits_its_range(value: Form) -> Bool { total_weight(value).is_at_most(value.range().width()) }

// Whether weights that add up to this much don't fit the value's range, and it has started again.
pub fn has_outgrown(value: Form, total: Exact) -> Bool {
  var space = Space.new()
  input = space.between(value.range().low, value.range().high)
  not total.is_at_most(value.range().width())
    and value.center() == input.center()
    and weights(value) == weights(input)
}

// Whether the value's weights add up to no more than they did before, apart from rounding.
pub fn has_not_grown(value: Form, before: Form) -> Bool {
  most = total_weight(before).mul(exact(1.0 + 1e-15 * F64(before.terms().size)))
  total_weight(value).compare(most) <= 0
}

// Only a call that hands on an operand may leave weights that don't fit, and it adds none.
pub fn check_growth(operation: Operation, x: Form, y: Form, outcome: Form) {
  may_hand_on = operation is :abs | :min | :max | :pow(1) | :with_limit(_)
  expect fits_its_range(outcome)
    or (may_hand_on and (has_not_grown(outcome, x) or has_not_grown(outcome, y)))
}

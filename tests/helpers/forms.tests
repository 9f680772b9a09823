// Short ways to write a range, and to read a form's terms.
import affine { Form, Range }
import ./exact { Exact, exact }

// The ends may come in either order.
pub fn span(a: F64, b: F64) -> Range { Range { low: min(a, b), high: max(a, b) } }

pub fn weights(form: Form) -> List<F64> { form.terms().map(term => term.weight) }
pub fn unknowns_of(form: Form) -> List<Int> { form.terms().map(term => term.unknown) }

// Each unknown comes once, oldest first.
pub fn unknowns_among(forms: [Form]) -> List<Int> {
  Set.of(forms.flat_map(unknowns_of)).keys().sorted()
}

// This is zero if the form hasn't got the unknown.
pub fn weight_of(form: Form, unknown: Int) -> F64 {
  form.terms().first_where(term => term.unknown == unknown)?.weight else 0.0
}

// The sum of the weights' sizes.
pub fn total_weight(form: Form) -> Exact {
  var total = exact(0.0)
  for term in form.terms() { total = total.add(exact(term.weight.abs())) }
  total
}

// The farthest from zero that the center and the terms can add up to.
pub fn reach(form: Form) -> Exact { exact(form.center().abs()).add(total_weight(form)) }

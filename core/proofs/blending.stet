// Why a blend can stand for an unknown.
part of blending

proof fn share_is_no_larger(shares: [Term], share: Term, row: [Term], at: Int, total: F64) {
  require rounding.is_sound(), total.is_finite(), total > 0.0
  require 0 <= at < row.size, row[at].weight.is_finite()

  size = div_down(row[at].weight.abs(), total)

  require size > 0.0, identical(share.weight, size) or identical(share.weight, -size)
  require terms.total_weight(shares) * units(total) <= terms.total_weight(row[..at]) * one()

  claim terms.total_weight(shares + [share]) * units(total)
    <= terms.total_weight(row[..at + 1]) * one()

  rounding.quotient_is_bounded(row[at].weight.abs(), total)
  prove size.is_finite()
  prove terms.total_weight(shares + [share]) == terms.total_weight(shares) + units(size)
}

pub proof fn blending_continues(scenario: Scenario, blends: [Blend], fresh: Int) {
  require fresh >= 0

  claim blended(scenario, blends, fresh).continues(scenario, one(), fresh)
}

pub proof fn blend_is_its_recipe(scenario: Scenario, blends: [Blend], fresh: Int, index: Int) {
  require rounding.is_sound(), fresh >= 0, 0 <= index < blends.size

  recipe = blends[index].recipe
  claim blended(scenario, blends, fresh).unknown(fresh + index) == terms.value(recipe, scenario)

  terms.value_is_bounded(recipe, scenario)
}

// Estimates with any weights and any range, which no public call could make.
import ../../core/estimate { Estimate }
import ../../core/interval { Range }
import ../../core/terms { Term }

const loose_range = Range { low: -100.0, high: 100.0 }

// The center is zero, and the unknowns are numbered by position. A weight of zero gives no term.
pub fn with_weights(weights: [F64], error: F64 = 0.0, range: Range = loose_range) -> Estimate {
  all = List.filled_by(weights.size, unknown => Term { unknown, weight: weights[unknown] })
  Estimate { center: 0.0, terms: all.filter(term => term.weight != 0.0), error, range }
}

// Holm's adjustment for making many tests. It bounds the chance of any false alarm among them,
// however they depend on each other.

import ./probability { Evidence, Probability, one_in }

// Lowering any test's probability never raises an adjusted one. So the lowest that a test can get
// after adjusting is what it gets when every test is at its own lowest.
internal fn adjust_evidence(tests: [Evidence]) -> List<Evidence> {
  claim result.size == tests.size
  claim every at, evidence in tests { not result[at].observed.is_below(evidence.observed) }

  observed = adjust(tests.map(evidence => evidence.observed))
  lowest_for_trials = adjust(tests.map(evidence => evidence.lowest_for_trials))
  lowest_for_design =
    adjust(tests.map(evidence => evidence.lowest_for_design else one_in(Int.max_value())))
  List.filled_by(tests.size, at => Evidence {
    observed: observed[at],
    lowest_for_trials: lowest_for_trials[at],
    lowest_for_design: tests[at].lowest_for_design.map(_ => lowest_for_design[at]),
  })
}

// Multiplies the lowest of n probabilities by n, the next by n - 1 and so on, and then raises any
// that would have overtaken one before it.
fn adjust(probabilities: [Probability]) -> List<Probability> {
  claim result.size == probabilities.size
  claim every at, probability in probabilities { not result[at].is_below(probability) }

  var order = List<Size>.filled_by(probabilities.size, at => at)
  order.sort_with((a, b) => probabilities[a].is_below(probabilities[b]))

  var adjusted = copy probabilities
  for rank, at in order {
    adjusted[at] = multiplied(probabilities[at], order.size - rank)
    if rank > 0 and adjusted[at].is_below(adjusted[order[rank - 1]]) {
      adjusted[at] = adjusted[order[rank - 1]]
    }
  }

  adjusted
}

// A probability stops at 1.
fn multiplied(probability: Probability, factor: Int) -> Probability {
  require factor >= 1

  claim not result.is_below(probability)

  Probability {
    ..probability,
    count: Int(min(i128(probability.count) * factor, i128(probability.out_of))),
  }
}

// Holm's adjustment for making many tests. It bounds the chance of any false alarm among them,
// however they depend on each other.

part proofs/holm

import ./numbering { all_places }
import ./probability {
  Evidence, Probability, Significance, Verdict, certain_is_one, one_in, verdict_for,
}

spec fn at_most(a: Probability, b: Probability) -> Bool { a.count * b.out_of <= b.count * a.out_of }

// Whether a probability is still at most a level once it's multiplied by a number of tests.
spec fn survives(p: Probability, tests: Int, level: Probability) -> Bool {
  min(p.count * tests, p.out_of) * level.out_of <= level.count * p.out_of
}

// Holm's rule, without any sorting. A test passes if it and every test with a lower probability
// survive being multiplied by the number of tests that are at least as high.
spec fn passes(all: [Probability], own: Probability, level: Probability) -> Bool {
  every p in all {
    if at_most(p, own) { survives(p, all.count(other => at_most(p, other)), level) }
  }
}

// Each adjusted probability is the lowest level at which its test passes.
internal spec fn is_adjustment(adjusted: [Probability], all: [Probability]) -> Bool {
  adjusted.size == all.size and every at, own in all {
    every level: Probability { at_most(adjusted[at], level) == passes(all, own, level) }
  }
}

spec fn are_at_most(low: [Probability], high: [Probability]) -> Bool {
  low.size == high.size and every at in 0..low.size { at_most(low[at], high[at]) }
}

// Lowering any test's probability never raises an adjusted one.
pub proof fn lowering_never_raises(
  low: [Probability],
  high: [Probability],
  low_adjusted: [Probability],
  high_adjusted: [Probability],
) {
  require is_adjustment(low_adjusted, low),
    is_adjustment(high_adjusted, high),
    are_at_most(low, high)
  claim are_at_most(low_adjusted, high_adjusted)

  prove every at in 0..low.size { at_most(low_adjusted[at], high_adjusted[at]) } by {
    lower_passes(low, high, at, high_adjusted[at])
  }
}

// One test's result, once the others are allowed for.
internal data Adjusted { p: Probability, verdict: Verdict }

// By that lemma, the lowest that a test can get after adjusting is what it gets when every test is
// at its own lowest.
internal fn adjust_evidence(tests: [Evidence], significance: Significance) -> List<Adjusted> {
  claim result.size == tests.size
  claim every at, evidence in tests { not result[at].p.is_below(evidence.p) }
  claim is_adjustment(result.map(adjusted => adjusted.p), tests.map(evidence => evidence.p))

  // A test that has only one possible shuffle is out of reach, whatever the others have.
  claim every at, evidence in tests {
    if evidence.possible_shuffles == 1 { result[at].verdict is :too_few_shuffles }
  }

  spec trial_limits = adjust(tests.map(evidence => evidence.lowest_p))
  spec design_limits = adjust(tests.map(evidence => lowest_for_design(evidence)))
  claim every at, adjusted in result {
    adjusted.verdict == verdict_for(
      adjusted.p,
      trial_limits[at],
      tests[at].possible_shuffles.map(_ => design_limits[at]),
      significance,
    )
  }

  observed = adjust(tests.map(evidence => evidence.p))
  for_trials = adjust(tests.map(evidence => evidence.lowest_p))
  for_design = adjust(tests.map(evidence => lowest_for_design(evidence)))
  prove every at, lowest in for_design {
    if tests[at].possible_shuffles == 1 { lowest.value() == 1.0 }
  } by {
    certain_is_one(lowest)
  }

  List.filled_by(tests.size, at => Adjusted {
    p: observed[at],
    verdict: verdict_for(
      observed[at],
      for_trials[at],
      tests[at].possible_shuffles.map(_ => for_design[at]),
      significance,
    ),
  })
}

internal fn lowest_for_design(evidence: Evidence) -> Probability {
  one_in(evidence.possible_shuffles else Int.max_value())
}

// Multiplies the lowest of n probabilities by n, the next by n - 1 and so on, and then raises any
// that would have overtaken one before it.
internal fn adjust(probabilities: [Probability]) -> List<Probability> {
  claim result.size == probabilities.size
  claim every at, probability in probabilities { not result[at].is_below(probability) }
  claim is_adjustment(result, probabilities)

  var order = all_places(probabilities.size)
  order.sort_with((a, b) => probabilities[a].is_below(probabilities[b]))
  spec sorted = order.map(at => probabilities[at])
  prove every a in 0..order.size {
    every b in a + 1..order.size { order[a] != order[b] }
  }

  prove every at in 0..order.size { order.has(at) }
  prove is_permutation(sorted, probabilities)
  prove is_ascending(sorted)  // So a test's rank says how many are at least as high, but for ties.

  var adjusted = copy probabilities
  for rank, at in order {
    invariant every done in 0..rank {
      every level: Probability {
        at_most(adjusted[order[done]], level) == passes_in_order(sorted, done + 1, level)
      }
    }

    adjusted[at] = multiplied(probabilities[at], order.size - rank)
    if rank > 0 and adjusted[at].is_below(adjusted[order[rank - 1]]) {
      adjusted[at] = adjusted[order[rank - 1]]
    }
  }

  prove every rank in 0..order.size {
    every level: Probability {
      passes_in_order(sorted, rank + 1, level) == passes(probabilities, sorted[rank], level)
    }
  } by {
    order_is_unneeded(probabilities, sorted, rank, level)
  }

  adjusted
}

// A probability stops at 1.
fn multiplied(probability: Probability, factor: Int) -> Probability {
  require factor >= 1

  claim not result.is_below(probability)
  claim every level: Probability {
    at_most(result, level) == survives(probability, factor, level)
  }

  Probability {
    ..probability,
    count: Int(min(i128(probability.count) * factor, i128(probability.out_of))),
  }
}

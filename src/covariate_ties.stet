// Counts the shuffles that a comparison with covariates can tell apart.
//
// As in block_ties.stet, two labelings tie whatever the data if they can fit just the same
// patterns. But the covariates stay with their samples, so some labelings have more ties than
// others. It's those of the observed one that limit its probability.

import ./design { Design }
import ./regression { Regression }
import ./shuffles { Shuffles }
import ./trials { Options }

// None stands for more than an Int holds.
internal spec fn is_at_most(count: Int?, of_design: Int?) -> Bool {
  most = of_design else return true
  count is some(own) and own <= most
}

// The design's possible shuffles, divided by the number that always tie with the observed one.
// `full` fits the blocks, the observed groups and the covariates. `always_ties` says whether a
// labeling fits just the same patterns.
//
// If the shuffles are too many to try then it's an estimate, which is only given if it puts `level`
// out of reach.
internal fn shuffles_with_covariates(
  design: Design,
  full: Regression,
  options: Options,
  level: F64,
  always_ties: fn([Size]) -> Bool,
) -> Int? {
  claim is_at_most(result, design.possible_shuffles())

  possible = design.possible_shuffles()
  draws = options.most_searched()
  is_exact = possible is some(all) and all <= draws

  // A labeling that ties is settled by the groups of one sample for each degree of freedom in the
  // fit. In most large designs, that leaves too few to matter.
  group_count = design.group_names.size
  most_ties = F64(group_count).pow(F64(full.directions.size + full.two_way.between_freedom()))
  if not is_exact and most_ties <= level * F64(possible else Int.max_value()) { return possible }

  // These begin with the test's own trials.
  var shuffles = Shuffles(design, draws, options.seed), ties = 1
  _ = shuffles.next()
  while shuffles.left() > 0 {
    decreases shuffles.left()

    if always_ties(shuffles.next() else panic("one is left")) { ties += 1 }
  }

  // Rounding down can't promise a lower probability than the ties allow.
  told_apart = shuffles.total / ties
  if is_exact or (ties > 1 and 1.0 / F64(told_apart) > level) { told_apart } else { possible }
}

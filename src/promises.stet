// The terms in which study.stet's claims say what each result is.
//
// They're written apart from the code that they judge, and have to stay so, however alike they
// look.

import ./block_ties { is_told_apart }
import ./covariate_ties { is_at_most }
import ./design { Design }
import ./layout { Layout, blocks_for_spread }
import ./probability { Probability, Verdict, one_in }
import ./results { PairComparison }
import ./shuffles { tried }
import ./ties { counts_ties_as_one }
import ./trials { Options, rank_observed }
import ./variation { Obstacle }

// A result is only called significant or not if the design and the trials could have given either.
internal spec fn fair_verdict(
  p: Probability,
  lowest_p: Probability,
  possible_shuffles: Int?,
  significance: F64,
) -> Verdict {
  if possible_shuffles is some(possible) and 1.0 / F64(possible) > significance {
    return :too_few_shuffles
  }

  if F64(lowest_p.count) / F64(lowest_p.out_of) > significance { return :too_few_trials }
  if F64(p.count) / F64(p.out_of) <= significance { :significant } else { :not_significant }
}

// The lowest probability that so many shuffles allow. None stands for more than an Int holds.
internal spec fn lowest_for(possible_shuffles: Int?) -> Probability {
  one_in((possible_shuffles else Int.max_value()).clamp(1, Int.max_value()))
}

// The same as `fair_verdict` for a pair, given the lowest adjusted probabilities that the design
// and the trials allow.
internal spec fn fair_pair_verdict(
  pair: PairComparison,
  for_design: Probability,
  for_trials: Probability,
  significance: F64,
) -> Verdict {
  if pair.possible_shuffles is not none
      and F64(for_design.count) / F64(for_design.out_of) > significance {
    return :too_few_shuffles
  }

  if F64(for_trials.count) / F64(for_trials.out_of) > significance { return :too_few_trials }
  if F64(pair.adjusted_p.count) / F64(pair.adjusted_p.out_of) <= significance {
    :significant
  } else {
    :not_significant
  }
}

internal spec fn is_test_of(
  pair: PairComparison,
  design: Design,
  options: Options,
  has_covariates: Bool,
) -> Bool {
  design.group_names == [pair.first, pair.second]
    and is_tested_on(
      pair.unadjusted_p, pair.lowest_p, pair.possible_shuffles, pair.obstacle, design, options,
      has_covariates,
    )
}

// The trials are the design's shuffles. So is their count, except for ties within blocks or with
// covariates. Only covariates can be an obstacle to trying them.
internal spec fn is_tested_on(
  p: Probability,
  lowest_p: Probability,
  possible_shuffles: Int?,
  obstacle: Obstacle?,
  design: Design,
  options: Options,
  has_covariates: Bool,
) -> Bool {
  if obstacle is not none {
    has_covariates and p == one_in(1) and lowest_p == p and possible_shuffles == 1
  } else {
    is_ranked(p, lowest_p, design, options)
      and p.out_of == tried(design.possible_shuffles(), options.trials)
      and if has_covariates {
        is_at_most(possible_shuffles, design.possible_shuffles())
      } else if design.has_blocks() {
        is_told_apart(possible_shuffles, design, options)
      } else {
        possible_shuffles == design.possible_shuffles()
      }
  }
}

// The probability came from ranking the observed labeling among this design's shuffles, and the
// lowest that's allowed for counts at least the ties that the ranking knew of.
internal spec fn is_ranked(
  p: Probability,
  lowest_p: Probability,
  design: Design,
  options: Options,
) -> Bool {
  any rank_observed(shuffled, asked, _, _) returned ranking {
    ranking.p == p
      and lowest_p.out_of == p.out_of
      and lowest_p.count >= ranking.lowest_p.count
      and identical(shuffled, design)
      and identical(asked, options)
  }
}

// Spread is tested on the design's own shuffles, unless its blocks let no two groups be compared.
internal spec fn has_shuffles_of(
  p: Probability,
  possible_shuffles: Int?,
  is_within_blocks: Bool,
  design: Design,
  options: Options,
) -> Bool {
  of_design = design.possible_shuffles()
  is_in_full = p.out_of == tried(of_design, options.trials)
  if not is_within_blocks { return is_in_full and possible_shuffles == of_design }
  if Layout(design, blocks_for_spread(design)).measured_cells.between_freedom() == 0 {
    return possible_shuffles == 1
  }

  is_in_full and counts_ties_as_one(possible_shuffles, of_design, options)
}

// The kept samples are tested as if they were the whole study. That's only skipped if no two groups
// have any.
internal spec fn is_tested_among(
  p: Probability,
  lowest_p: Probability,
  possible_shuffles: Int?,
  design: Design,
  kept: [Size],
  options: Options,
) -> Bool {
  if design.among(kept) is some(narrowed) {
    is_tested_on(p, lowest_p, possible_shuffles, none, narrowed, options, false)
  } else {
    p == one_in(1) and lowest_p == p and possible_shuffles == 1
  }
}

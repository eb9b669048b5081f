// What each of a study's tests returns.

import ./probability { Probability, Verdict }
import ./variation { Obstacle }

// The `lowest_p` of a result that a caller builds without one. It's too low to rule anything out.
// The tests always give their own.
const unknown_lowest_p = Probability { count: 1, out_of: Int.max_value() }

// Whether the labels matter.
pub data Comparison {
  // The share of the variation that's between the groups (R²). It's 0 if nothing varies. If the
  // distances aren't Euclidean it can be negative, or within blocks above 1. With covariates, it's
  // a share of what they and the blocks leave, and can be above 1 too.
  explained: F64,

  // Whether there are several blocks. `explained` is then a share of the variation inside them.
  is_within_blocks: Bool = false,
  pseudo_f: F64?,  // None if nothing is left over, or no two groups share a block.
  p: Probability,

  // How many shuffles this test can tell apart, or none if that's more than an Int holds. With
  // blocks or covariates, those that always tie count as one. Where they're too many to try, the
  // design's own count may be given instead, unless the ties leave too few for the significance.
  // With covariates, they're then estimated.
  possible_shuffles: Int?,
  is_exact: Bool = false,  // Whether every possible shuffle was tried.
  verdict: Verdict,

  // The share of the variation inside the blocks that the covariates explain together, before the
  // groups are fitted.
  explained_by_covariates: F64 = 0.0,

  // If there's one, no shuffles were tried. `p` and `possible_shuffles` are then 1, so the verdict
  // is `too_few_shuffles`.
  obstacle: Obstacle? = none,

  // No data could have given a lower `p` with these trials, since this many of them repeat the
  // observed labeling or always tie with it.
  lowest_p: Probability = unknown_lowest_p,

  // Whether the study has several blocks or any covariate, and distances that aren't Euclidean. The
  // result can then depend on where the blocks sit, or on the covariates' effects.
  may_depend_on_places: Bool = false,
}

// Whether two groups differ, from their samples alone. The fields are as in Comparison.
pub data PairComparison {
  first: Text,
  second: Text,
  explained: F64,
  pseudo_f: F64?,
  unadjusted_p: Probability,
  adjusted_p: Probability,  // By Holm's method, for the number of pairs.
  possible_shuffles: Int?,
  verdict: Verdict,  // Of the adjusted probability.
  obstacle: Obstacle? = none,
  lowest_p: Probability = unknown_lowest_p,  // Before adjusting.
  may_depend_on_places: Bool = false,
}

// How far a group's samples are from its centroid, in the unit of the distances. It's corrected for
// the group's size, so that small and large groups can be compared.
pub data Scatter { group: Text, mean_distance: F64 }

// Whether some groups are more scattered than others, wherever they sit.
pub data SpreadComparison {
  scatters: List<Scatter>,  // The most scattered group is first.
  left_out: List<Text>,     // The groups that are too small, or that no block lets be measured.

  // Whether each group was measured from its own centroid in each block, and compared with the
  // others there. The scatters are then as they'd be if the blocks held the groups evenly.
  is_within_blocks: Bool = false,

  // Whether a group that was tested has fewer than eight subjects, which makes `p` tend to be too
  // low. Within blocks, only those count that could be compared with another group's.
  is_rough: Bool,

  // Whether any subject, as its group's only one in a block, was measured from where the block's
  // and the group's effects would put it. An effect that differs by block can then look like
  // spread.
  has_fitted_centers: Bool = false,

  // Distances that aren't Euclidean can give a sample a negative squared distance to its centroid.
  // This many samples had one, and were counted as being at the centroid.
  imaginary_count: Size,
  f: F64?,  // None if each group's samples are all equally far from its centroid.
  p: Probability,

  // As in Comparison, though it may be an estimate within blocks too. With covariates it also
  // stands for the lowest p that they seem to allow, if that's above the significance.
  possible_shuffles: Int?,
  is_exact: Bool = false,  // Whether every possible shuffle was tried.
  verdict: Verdict,

  // This many samples were left out, since the covariates' fit matches them or their subjects
  // exactly.
  matched_count: Size = 0,

  // As in Comparison. Within blocks or with covariates, it may only count the repeats, unless more
  // would leave the result undecided. With covariates it's then the lowest of some made-up data.
  lowest_p: Probability = unknown_lowest_p,

  // Whether `p` compares only the distances inside each group, since those between groups aren't
  // Euclidean, or are too large to work with. It's then not from `f`, and its shuffles may be of
  // fewer samples.
  is_from_inside_groups: Bool = false,
  left_out_of_p: List<Text> = [],  // Groups that have a scatter, but too few such distances.

  // Whether the result is significant, but may come from an outlier or from data such as yes/no.
  // `p` may then be too low.
  is_fragile: Bool = false,
  may_depend_on_places: Bool = false,  // As in Comparison.
}

// The questions that can be asked of a study.

import ./block_spread { test_spread_among }
import ./block_ties { is_told_apart }
import ./block_variation { test_variation_among }
import ./covariate_spread { adds_to_spread, test_spread_with_covariates }
import ./covariate_ties { is_at_most }
import ./covariate_variation { test_variation_with_covariates }
import ./covariates { Covariate, CovariateError, columns_among }
import ./design { Design }
import ./distances { Distances }
import ./euclid { Shape, shape_of }
import ./fragility { has_outlier, holds_unmoved }
import ./holm
import ./inner_spread { test_inner_spread }
import ./layout { Layout, blocks_for_spread, cells_of }
import ./numbering { all_places, number }
import ./probability { Probability, Significance, Verdict, one_in }
import ./regression { Regression }
import ./shuffles { tried }
import ./spread { Dispersion, fewest_subjects }
import ./ties { counts_ties_as_one }
import ./trials { Options, rank_observed }
import ./variation { Obstacle, Variation }

pub type Study { distances: Distances, design: Design, covariates: List<Covariate> = [] }

const no_limit = Probability { count: 1, out_of: Int.max_value() }

pub data SizeMismatch { measured: Size, labeled: Size }

SizeMismatch is Shown {
  fn text(self) -> Text {
    "there are distances for {@measured} samples, but labels for {@labeled}"
  }
}

// Whether the labels matter.
pub data Comparison {
  // The share of the variation that's between the groups (R²). It's 0 if nothing varies. If the
  // distances aren't Euclidean it can be negative, or within blocks above 1. With covariates, it's
  // a share of what they and the blocks leave, and can be above 1 too.
  explained: F64,

  // Whether there are several blocks. `explained` is then a share of the variation inside them.
  is_within_blocks: Bool = false,
  pseudo_f: F64?,  // None if nothing is left over, or no two groups share a block.
  p: Probability,

  // None if the design has more than an Int holds. Within blocks, shuffles that always tie count as
  // one. For three or more groups whose shuffles weren't all tried, only where that leaves too few.
  // They do with covariates too. Among more than 10,000 that weren't all tried, that's only where
  // it leaves too few, and the count is an estimate.
  possible_shuffles: Int?,
  is_exact: Bool = false,  // Whether every possible shuffle was tried.
  verdict: Verdict,

  // The share of the variation inside the blocks that the covariates explain together, before the
  // groups are fitted.
  explained_by_covariates: F64 = 0.0,

  // If there's one, no shuffles were tried. `p` and `possible_shuffles` are then 1, so the verdict
  // is `too_few_shuffles`.
  obstacle: Obstacle? = none,

  // No data could have given a lower `p` with these trials, since this many of them repeat the
  // observed labeling or always tie with it.
  lowest_p: Probability = no_limit,

  // Whether the study has several blocks or any covariate, and distances that aren't Euclidean. The
  // result can then depend on where the blocks sit, or on the covariates' effects.
  may_depend_on_places: Bool = false,
}

// Whether two groups differ, from their samples alone. The fields are as in Comparison.
pub data PairComparison {
  first: Text,
  second: Text,
  explained: F64,
  pseudo_f: F64?,
  unadjusted_p: Probability,
  adjusted_p: Probability,  // By Holm's method, for the number of pairs.
  possible_shuffles: Int?,
  verdict: Verdict,  // Of the adjusted probability.
  obstacle: Obstacle? = none,
  lowest_p: Probability = no_limit,  // Before adjusting.
  may_depend_on_places: Bool = false,
}

// How far a group's samples are from its centroid, in the unit of the distances. It's corrected for
// the group's size, so that small and large groups can be compared.
pub data Scatter { group: Text, mean_distance: F64 }

// Whether some groups are more scattered than others, wherever they sit.
pub data SpreadComparison {
  scatters: List<Scatter>,  // The most scattered group is first.
  left_out: List<Text>,     // The groups that are too small, or that no block lets be measured.

  // Whether each group was measured from its own centroid in each block, and compared with the
  // others there. The scatters are then as they'd be if the blocks held the groups evenly.
  is_within_blocks: Bool = false,

  // Whether a group that was tested has fewer than eight subjects, which makes `p` tend to be too
  // low. Within blocks, only those count that could be compared with another group's.
  is_rough: Bool,

  // Whether any subject, as its group's only one in a block, was measured from where the block's
  // and the group's effects would put it. An effect that differs by block can then look like
  // spread.
  has_fitted_centers: Bool = false,

  // Distances that aren't Euclidean can give a sample a negative squared distance to its centroid.
  // This many samples had one, and were counted as being at the centroid.
  imaginary_count: Size,
  f: F64?,  // None if each group's samples are all equally far from its centroid.
  p: Probability,

  // Within blocks, shuffles that this check can't tell apart count as one. If they weren't all
  // tried, that's only done where it leaves too few, and the count may be an estimate. It's
  // also lowered if the covariates seem to let no data be significant.
  possible_shuffles: Int?,
  is_exact: Bool = false,  // Whether every possible shuffle was tried.
  verdict: Verdict,

  // This many samples were left out, since the covariates' fit matches them or their subjects
  // exactly.
  matched_count: Size = 0,

  // As in Comparison. Within blocks or with covariates, it may only count the repeats, unless more
  // would leave the result undecided. With covariates it's then the lowest of some made-up data.
  lowest_p: Probability = no_limit,

  // Whether `p` compares only the distances inside each group, since those between groups aren't
  // Euclidean, or are too large to work with. It's then not from `f`, and its shuffles may be of
  // fewer samples.
  is_from_inside_groups: Bool = false,
  left_out_of_p: List<Text> = [],  // Groups that have a scatter, but too few such distances.

  // Whether the result is significant, but may come from an outlier or from data such as yes/no.
  // `p` may then be too low.
  is_fragile: Bool = false,
  may_depend_on_places: Bool = false,  // As in Comparison.
}

// A result is only called significant or not if the design and the trials could have given either.
spec fn fair_verdict(
  p: Probability,
  lowest_p: Probability,
  possible_shuffles: Int?,
  significance: F64,
) -> Verdict {
  if possible_shuffles is some(possible) and 1.0 / F64(possible) > significance {
    return :too_few_shuffles
  }

  if F64(lowest_p.count) / F64(lowest_p.out_of) > significance { return :too_few_trials }
  if F64(p.count) / F64(p.out_of) <= significance { :significant } else { :not_significant }
}

// The lowest probability that so many shuffles allow. None stands for more than an Int holds.
spec fn lowest_for(possible_shuffles: Int?) -> Probability {
  one_in((possible_shuffles else Int.max_value()).clamp(1, Int.max_value()))
}

// The same as `fair_verdict` for a pair, given the lowest adjusted probabilities that the design
// and the trials allow.
spec fn fair_pair_verdict(
  pair: PairComparison,
  for_design: Probability,
  for_trials: Probability,
  significance: F64,
) -> Verdict {
  if pair.possible_shuffles is not none
      and F64(for_design.count) / F64(for_design.out_of) > significance {
    return :too_few_shuffles
  }

  if F64(for_trials.count) / F64(for_trials.out_of) > significance { return :too_few_trials }
  if F64(pair.adjusted_p.count) / F64(pair.adjusted_p.out_of) <= significance {
    :significant
  } else {
    :not_significant
  }
}

spec fn is_test_of(
  pair: PairComparison,
  design: Design,
  options: Options,
  has_covariates: Bool,
) -> Bool {
  design.group_names == [pair.first, pair.second]
    and is_tested_on(
      pair.unadjusted_p, pair.lowest_p, pair.possible_shuffles, pair.obstacle, design, options,
      has_covariates,
    )
}

// The trials are the design's shuffles. So is their count, except for ties within blocks or with
// covariates. Only covariates can be an obstacle to trying them.
spec fn is_tested_on(
  p: Probability,
  lowest_p: Probability,
  possible_shuffles: Int?,
  obstacle: Obstacle?,
  design: Design,
  options: Options,
  has_covariates: Bool,
) -> Bool {
  if obstacle is not none {
    has_covariates and p == one_in(1) and lowest_p == p and possible_shuffles == 1
  } else {
    is_ranked(p, lowest_p, design, options)
      and p.out_of == tried(design.possible_shuffles(), options.trials)
      and if has_covariates {
        is_at_most(possible_shuffles, design.possible_shuffles())
      } else if design.has_blocks() {
        is_told_apart(possible_shuffles, design, options)
      } else {
        possible_shuffles == design.possible_shuffles()
      }
  }
}

// The probability came from ranking the observed labeling among this design's shuffles, and the
// lowest that's allowed for counts at least the ties that the ranking knew of.
spec fn is_ranked(p: Probability, lowest_p: Probability, design: Design, options: Options) -> Bool {
  any rank_observed(shuffled, asked, _, _) returned ranking {
    ranking.p == p
      and lowest_p.out_of == p.out_of
      and lowest_p.count >= ranking.lowest_p.count
      and identical(shuffled, design)
      and identical(asked, options)
  }
}

// Spread is tested on the design's own shuffles, unless its blocks let no two groups be compared.
spec fn has_shuffles_of(
  p: Probability,
  possible_shuffles: Int?,
  is_within_blocks: Bool,
  design: Design,
  options: Options,
) -> Bool {
  of_design = design.possible_shuffles()
  is_in_full = p.out_of == tried(of_design, options.trials)
  if not is_within_blocks { return is_in_full and possible_shuffles == of_design }
  if Layout(design, blocks_for_spread(design)).measured_cells.between_freedom() == 0 {
    return possible_shuffles == 1
  }

  is_in_full and counts_ties_as_one(possible_shuffles, of_design, options)
}

// The distances and the design have to list the samples in the same order.
pub fn Study.new(take distances: Distances, take design: Design) -> Study fails SizeMismatch {
  if distances.size() != design.size() {
    fail SizeMismatch { measured: distances.size(), labeled: design.size() }
  }

  Study { distances, design }
}

// The study with these covariates held equal, as well as any that it already has. Each has to list
// the samples in the same order as the design.
pub fn Study.with_covariates(take self, covariates: [Covariate]) -> Study fails CovariateError {
  // They're only refused for the reasons that CovariateError lists, and otherwise all are kept.
  spec wanted = old @covariates + covariates
  spec earlier = (old @covariates).size
  claim succeeds == every at in earlier..wanted.size {
    wanted[at].is_usable(old @design.size())
      and every before in 0..at { wanted[before].name != wanted[at].name }
  }

  claim if succeeds {
    identical(result.covariates, wanted)
      and identical(result.design, old @design)
      and identical(result.distances, old @distances)
  }

  var all = take @covariates
  for covariate in covariates {
    if covariate.refusal(all, @design.size()) is some(reason) { fail reason }
    all.push(covariate)
  }

  Study { distances: @distances, design: @design, covariates: all }
}

fn Study.has_covariates(self) -> Bool { not @covariates.is_empty() }

// Taking out a block's place or a covariate's effect only cancels it if the distances are
// Euclidean.
fn Study.may_depend_on_places(self) -> Bool {
  if not (@design.has_blocks() or @has_covariates()) { return false }
  samples = all_places(@design.size())
  shape_of(@distances, samples, @design.samples.map(sample => sample.block)) is :not_euclidean
}

pub fn Study.covariate_names(self) -> List<Text> { @covariates.map(covariate => covariate.name) }

// Tests whether any of the groups differ. With blocks, they're compared inside the blocks, and any
// covariates are held equal.
pub fn Study.compare(self, options: Options = Options {}) -> Comparison {
  claim is_tested_on(
    result.p,
    result.lowest_p,
    result.possible_shuffles,
    result.obstacle,
    @design,
    options,
    @has_covariates(),
  )
  claim result.verdict
    == fair_verdict(result.p, result.lowest_p, result.possible_shuffles, options.significance)

  // Groups that can't be told from the covariates are called neither different nor alike.
  claim if result.obstacle is not none {
    result.verdict is :too_few_shuffles and result.pseudo_f is none
  }

  samples = all_places(@design.size())
  variation = @test_among(samples, @design, options, options.significance)
  Comparison {
    explained: variation.explained,
    is_within_blocks: @design.has_blocks(),
    pseudo_f: variation.pseudo_f,
    p: variation.evidence.p,
    possible_shuffles: variation.evidence.possible_shuffles,
    is_exact: variation.evidence.is_exact,
    verdict: variation.evidence.verdict(options.significance),
    explained_by_covariates: variation.explained_by_covariates,
    obstacle: variation.obstacle,
    lowest_p: variation.evidence.lowest_p,
    may_depend_on_places: @may_depend_on_places(),
  }
}

// Tests every pair of groups, under the same blocks and subjects. Covariates are fitted on each
// pair's own samples.
pub fn Study.compare_pairs(self, options: Options = Options {}) -> List<PairComparison> {
  // Each pair is tested on the shuffles of its own samples.
  spec pairs = pairs_among(@design.group_names.size)
  claim result.size == pairs.size
  claim every at, (first, second) in pairs {
    if @design.restricted_to([first, second]) returns (narrowed, _) {
      is_test_of(result[at], narrowed, options, @has_covariates())
    }
  }

  claim holm.is_adjustment(
    result.map(pair => pair.adjusted_p),
    result.map(pair => pair.unadjusted_p),
  )
  claim every pair in result { not pair.adjusted_p.is_below(pair.unadjusted_p) }
  claim every pair in result {
    if pair.verdict is :significant { pair.adjusted_p.value() <= options.significance }
  }

  claim every pair in result {
    if pair.obstacle is not none { pair.verdict is :too_few_shuffles }
  }

  // A pair is only called significant or not if it would be significant with every pair at its
  // lowest probability.
  spec for_design = holm.adjust(result.map(pair => lowest_for(pair.possible_shuffles)))
  spec for_trials = holm.adjust(result.map(pair => pair.lowest_p))
  claim every at, pair in result {
    pair.verdict == fair_pair_verdict(pair, for_design[at], for_trials[at], options.significance)
  }

  names = @design.group_names
  strictest = options.significance / F64(names.size * (names.size - 1) / 2)
  var tested = List<(Size, Size, Variation)>()
  for done, (first, second) in pairs_among(names.size) {
    invariant tested.size == done
    invariant every at, (one, other, variation) in tested {
      (one, other) == pairs[at]
        and if @design.restricted_to([one, other]) returns (narrowed, _) {
          is_tested_on(
            variation.evidence.p,
            variation.evidence.lowest_p,
            variation.evidence.possible_shuffles,
            variation.obstacle,
            narrowed,
            options,
            @has_covariates(),
          )
        }
    }

    invariant every (_, _, variation) in tested {
      if variation.obstacle is not none { variation.evidence.possible_shuffles == 1 }
    }

    (design, samples) = @design.restricted_to([first, second])
    tested.push((first, second, @test_among(samples, design, options, strictest)))
  }

  evidence = tested.map(((_, _, variation)) => variation.evidence)
  adjusted = holm.adjust_evidence(evidence, options.significance)
  may_depend_on_places = @may_depend_on_places()
  compared = List.filled_by(tested.size, at => {
    (first, second, variation) = tested[at]
    PairComparison {
      first: names[first],
      second: names[second],
      explained: variation.explained,
      pseudo_f: variation.pseudo_f,
      unadjusted_p: variation.evidence.p,
      adjusted_p: adjusted[at].p,
      possible_shuffles: variation.evidence.possible_shuffles,
      verdict: adjusted[at].verdict,
      obstacle: variation.obstacle,
      lowest_p: variation.evidence.lowest_p,
      may_depend_on_places,
    }
  })

  prove compared.map(pair => lowest_for(pair.possible_shuffles))
    == evidence.map(each => holm.lowest_for_design(each))
  prove compared.map(pair => pair.lowest_p) == evidence.map(each => each.lowest_p)
  compared
}

// `design` is that of just these samples. `level` is the lowest significance that the result may be
// held to.
fn Study.test_among(
  self,
  samples: [Size],
  design: Design,
  options: Options,
  level: F64,
) -> Variation {
  squares = @distances.squares_among(samples)
  if @has_covariates() {
    blocks = number(design.samples.map(sample => sample.block)).numbers
    held = Regression.in_blocks(blocks, columns_among(@covariates, samples))
    if not held.directions.is_empty() {
      return test_variation_with_covariates(squares, design, held, options, level)
    }
  }

  test_variation_among(squares, design, options)
}

// Tests whether the groups are unequally scattered, which can make `compare` significant by itself.
// It covers the groups that have at least three subjects, and is none unless two groups do. With
// blocks, groups are only compared inside the blocks that they share. Any covariates' effects are
// taken out first.
pub fn Study.compare_spread(self, options: Options = Options {}) -> SpreadComparison? {
  claim if result is some(spread) {
    spread.lowest_p.out_of == spread.p.out_of
      and spread.verdict
        == fair_verdict(spread.p, spread.lowest_p, spread.possible_shuffles, options.significance)
  }

  // The shuffles are those of the groups that are large enough. Covariates may leave samples out,
  // and so may a check that goes by the distances inside the groups.
  spec large = groups_for_spread(@design)
  claim (result is none) == (large.size < 2)
  claim if not @has_covariates()
      and result is some(spread)
      and not spread.is_from_inside_groups
      and @design.restricted_to(large) returns (narrowed, _) {
    has_shuffles_of(spread.p, spread.possible_shuffles, spread.is_within_blocks, narrowed, options)
      and (is_ranked(spread.p, spread.lowest_p, narrowed, options) or spread.p.out_of == 1)
  }

  // That's never done with distances that were found to be Euclidean.
  claim if result is some(spread) and spread.is_from_inside_groups {
    shape_of returned :not_euclidean | :too_far_apart
  }

  groups = groups_for_spread(@design)
  if groups.size < 2 { return none }
  (design, samples) = @design.restricted_to(groups)
  is_euclidean = shape_for_spread(@distances, samples, design) is :euclidean
  dispersion = @test_spread_of(samples, design, is_euclidean, options)
  verdict = dispersion.evidence.verdict(options.significance)

  var scatters = List<Scatter>()
  for at, group in design.group_names {
    if dispersion.scatters[at] is some(mean_distance) {
      scatters.push(Scatter { group, mean_distance })
    }
  }

  SpreadComparison {
    scatters: scatters.sorted_by(scatter => -scatter.mean_distance),
    left_out: @design.group_names.filter(name => scatters.all(scatter => scatter.group != name)),
    is_within_blocks: dispersion.is_within_blocks,
    is_rough: dispersion.is_rough,
    has_fitted_centers: dispersion.has_fitted_centers,
    imaginary_count: dispersion.imaginary_count,
    f: dispersion.f,
    p: dispersion.evidence.p,
    possible_shuffles: dispersion.evidence.possible_shuffles,
    is_exact: dispersion.evidence.is_exact,
    verdict,
    matched_count: dispersion.matched_count,
    lowest_p: dispersion.evidence.lowest_p,
    is_from_inside_groups: dispersion.is_from_inside_groups,
    left_out_of_p: dispersion.without_widths.filter(name => scatters.any(own => own.group == name)),
    is_fragile: verdict is :significant and @is_fragile(samples, design, is_euclidean, options),
    may_depend_on_places: @may_depend_on_places(),
  }
}

// `design` is that of just these samples, here and below.
fn shape_for_spread(distances: Distances, samples: [Size], design: Design) -> Shape {
  blocks = blocks_for_spread(design)
  labeling = design.labeling()
  has_lone = Layout(design, blocks).has_fitted_centers()
  shape_of(
    distances,
    samples,
    if has_lone { labeling } else { number(cells_of(blocks, labeling)).numbers },
  )
}

fn Study.test_spread_of(
  self,
  samples: [Size],
  design: Design,
  is_euclidean: Bool,
  options: Options,
) -> Dispersion {
  claim if not @has_covariates() and not result.is_from_inside_groups {
    found = result.evidence
    has_shuffles_of(found.p, found.possible_shuffles, result.is_within_blocks, design, options)
      and (is_ranked(found.p, found.lowest_p, design, options) or found.p.out_of == 1)
  }

  claim if is_euclidean { not result.is_from_inside_groups }

  has_effects = adds_to_spread(@covariates, samples, design)
  blocks = blocks_for_spread(design)

  // The distances inside the groups say far less about lone subjects, and about slopes. So with
  // those, the usual check is kept unless the groups may sit apart.
  is_inner = not is_euclidean
    and (not (has_effects or Layout(design, blocks).has_fitted_centers())
      or @apartness(samples, design, options) is not :not_significant)

  // One trial is enough to measure F and the scatters.
  asked = if is_inner { Options { ..options, trials: 1 } } else { options }
  usual = if has_effects {
    test_spread_with_covariates(@distances, @covariates, samples, design, asked)
  } else {
    test_spread_among(@distances.squares_among(samples), design, blocks, asked)
  }

  if not is_inner { return usual }
  held = if has_effects { @covariates[..] } else { [] }
  test_inner_spread(usual, @distances.squares_among(samples), held, samples, design, options)
}

// Whether a significant check of spread needs a warning.
fn Study.is_fragile(
  self,
  samples: [Size],
  design: Design,
  is_euclidean: Bool,
  options: Options,
) -> Bool {
  // A fit of several groups takes the distances between them.
  is_outlying = if is_euclidean {
    has_outlier(@distances, @covariates, samples, design)
  } else {
    all_places(design.group_names.size).any(group => {
      (alone, own) = design.restricted_to([group])
      has_outlier(@distances, @covariates, own.map(at => samples[at]), alone)
    })
  }

  // Groups that do sit apart would spoil the shuffles in which they aren't moved.
  is_outlying
    or not (holds_unmoved(@distances, @covariates, samples, design, options)
      or @apartness(samples, design, options) is :significant)
}

// The overall test's verdict on whether the groups plainly sit apart. It's held to a fifth of the
// significance, since unequal spread alone can make it significant.
fn Study.apartness(self, samples: [Size], design: Design, options: Options) -> Verdict {
  level = Significance.of(options.significance / 5.0) else options.significance
  overall = @test_among(samples, design, options.for_a_look(), level)
  overall.evidence.verdict(level)
}

// Every two of this many groups, once.
fn pairs_among(count: Size) -> List<(Size, Size)> {
  claim every first: Size {
    every second: Size {
      result.count_of((first, second)) == Int(first < second < count)
    }
  }

  var pairs = List<(Size, Size)>()
  for first in 0..count {
    for second in first + 1..count {
      invariant every a: Size {
        every b: Size {
          pairs.count_of((a, b))
            == Int(a < b < count and (a < first or (a == first and b < second)))
        }
      }

      pairs.push((first, second))
    }
  }

  pairs
}

fn groups_for_spread(design: Design) -> List<Size> {
  claim result == range_list(0, design.group_names.size)
    .filter(group => design.subject_groups.count_of(group) >= 3)

  counts = design.subject_counts()
  all_places(counts.size).filter(group => counts[group] >= fewest_subjects)
}

// The questions that can be asked of a study.

import ./covariates { Covariate, CovariateError }
import ./design { Design }
import ./distances { Distances }
import ./euclid { shape_of }
import ./holm
import ./inner_spread { samples_with_widths }
import ./numbering { all_places }
import ./promises {
  fair_pair_verdict, fair_verdict, has_shuffles_of, is_ranked, is_test_of, is_tested_among,
  is_tested_on, lowest_for,
}
import ./results { Comparison, PairComparison, Scatter, SpreadComparison }
import ./selection { Selection }
import ./spread { fewest_subjects }
import ./spread_choice { check_spread }
import ./trials { Options }
import ./variation { Variation }
import ./variation_choice { test_groups }

pub type Study { distances: Distances, design: Design, covariates: List<Covariate> = [] }

pub data SizeMismatch { measured: Size, labeled: Size }

SizeMismatch is Shown {
  fn text(self) -> Text {
    "there are distances for {@measured} samples, but labels for {@labeled}"
  }
}

// The distances and the design have to list the samples in the same order.
pub fn Study.new(take distances: Distances, take design: Design) -> Study fails SizeMismatch {
  if distances.size() != design.size() {
    fail SizeMismatch { measured: distances.size(), labeled: design.size() }
  }

  Study { distances, design }
}

// The study with these covariates held equal, as well as any that it already has. Each has to list
// the samples in the same order as the design.
pub fn Study.with_covariates(take self, covariates: [Covariate]) -> Study fails CovariateError {
  // They're only refused for the reasons that CovariateError lists, and otherwise all are kept.
  spec wanted = old @covariates + covariates
  spec earlier = (old @covariates).size
  claim succeeds == every at in earlier..wanted.size {
    wanted[at].is_usable(old @design.size())
      and every before in 0..at { wanted[before].name != wanted[at].name }
  }

  claim if succeeds {
    identical(result.covariates, wanted)
      and identical(result.design, old @design)
      and identical(result.distances, old @distances)
  }

  var all = take @covariates
  for covariate in covariates {
    if covariate.refusal(all, @design.size()) is some(reason) { fail reason }
    all.push(covariate)
  }

  Study { distances: @distances, design: @design, covariates: all }
}

fn Study.has_covariates(self) -> Bool { not @covariates.is_empty() }

// Taking out a block's place or a covariate's effect only cancels it if the distances are
// Euclidean.
fn Study.may_depend_on_places(self) -> Bool {
  if not (@design.has_blocks() or @has_covariates()) { return false }
  samples = all_places(@design.size())
  shape_of(@distances, samples, @design.samples.map(sample => sample.block)) is :not_euclidean
}

pub fn Study.covariate_names(self) -> List<Text> { @covariates.map(covariate => covariate.name) }

// Tests whether any of the groups differ. With blocks, they're compared inside the blocks, and any
// covariates are held equal.
pub fn Study.compare(self, options: Options = Options {}) -> Comparison {
  claim is_tested_on(
    result.p,
    result.lowest_p,
    result.possible_shuffles,
    result.obstacle,
    @design,
    options,
    @has_covariates(),
  )
  claim result.verdict
    == fair_verdict(result.p, result.lowest_p, result.possible_shuffles, options.significance)

  // Groups that can't be told from the covariates are called neither different nor alike.
  claim if result.obstacle is not none {
    result.verdict is :too_few_shuffles and result.pseudo_f is none
  }

  samples = all_places(@design.size())
  variation = test_groups(@select(samples, @design), options, options.significance)
  Comparison {
    explained: variation.explained,
    is_within_blocks: @design.has_blocks(),
    pseudo_f: variation.pseudo_f,
    p: variation.evidence.p,
    possible_shuffles: variation.evidence.possible_shuffles,
    is_exact: variation.evidence.is_exact,
    verdict: variation.evidence.verdict(options.significance),
    explained_by_covariates: variation.explained_by_covariates,
    obstacle: variation.obstacle,
    lowest_p: variation.evidence.lowest_p,
    may_depend_on_places: @may_depend_on_places(),
  }
}

// Tests every pair of groups, under the same blocks and subjects. Covariates are fitted on each
// pair's own samples.
pub fn Study.compare_pairs(self, options: Options = Options {}) -> List<PairComparison> {
  // Each pair is tested on the shuffles of its own samples.
  spec pairs = pairs_among(@design.group_names.size)
  claim result.size == pairs.size
  claim every at, (first, second) in pairs {
    if @design.restricted_to([first, second]) returns (narrowed, _) {
      is_test_of(result[at], narrowed, options, @has_covariates())
    }
  }

  claim holm.is_adjustment(
    result.map(pair => pair.adjusted_p),
    result.map(pair => pair.unadjusted_p),
  )
  claim every pair in result { not pair.adjusted_p.is_below(pair.unadjusted_p) }
  claim every pair in result {
    if pair.obstacle is not none { pair.verdict is :too_few_shuffles }
  }

  // A pair is only called significant or not if it would be significant with every pair at its
  // lowest probability.
  spec for_design = holm.adjust(result.map(pair => lowest_for(pair.possible_shuffles)))
  spec for_trials = holm.adjust(result.map(pair => pair.lowest_p))
  claim every at, pair in result {
    pair.verdict == fair_pair_verdict(pair, for_design[at], for_trials[at], options.significance)
  }

  names = @design.group_names
  strictest = options.significance / F64(names.size * (names.size - 1) / 2)
  var tested = List<(Size, Size, Variation)>()
  for done, (first, second) in pairs_among(names.size) {
    invariant tested.size == done
    invariant every at, (one, other, variation) in tested {
      (one, other) == pairs[at]
        and if @design.restricted_to([one, other]) returns (narrowed, _) {
          is_tested_on(
            variation.evidence.p,
            variation.evidence.lowest_p,
            variation.evidence.possible_shuffles,
            variation.obstacle,
            narrowed,
            options,
            @has_covariates(),
          )
        }
    }

    invariant every (_, _, variation) in tested {
      if variation.obstacle is not none { variation.evidence.possible_shuffles == 1 }
    }

    (design, samples) = @design.restricted_to([first, second])
    tested.push((first, second, test_groups(@select(samples, design), options, strictest)))
  }

  evidence = tested.map(((_, _, variation)) => variation.evidence)
  adjusted = holm.adjust_evidence(evidence, options.significance)
  may_depend_on_places = @may_depend_on_places()
  compared = List.filled_by(tested.size, at => {
    (first, second, variation) = tested[at]
    PairComparison {
      first: names[first],
      second: names[second],
      explained: variation.explained,
      pseudo_f: variation.pseudo_f,
      unadjusted_p: variation.evidence.p,
      adjusted_p: adjusted[at].p,
      possible_shuffles: variation.evidence.possible_shuffles,
      verdict: adjusted[at].verdict,
      obstacle: variation.obstacle,
      lowest_p: variation.evidence.lowest_p,
      may_depend_on_places,
    }
  })

  prove compared.map(pair => lowest_for(pair.possible_shuffles))
    == evidence.map(each => holm.lowest_for_design(each))
  prove compared.map(pair => pair.lowest_p) == evidence.map(each => each.lowest_p)
  compared
}

// `design` is that of just these samples.
fn Study.select(self, samples: [Size], design: Design) -> Selection {
  Selection { distances: @distances, covariates: @covariates, samples, design }
}

// Tests whether the groups are unequally scattered, which can make `compare` significant by itself.
// It covers the groups that have at least three subjects, and is none unless two groups do. With
// blocks, groups are only compared inside the blocks that they share. Any covariates' effects are
// taken out first.
pub fn Study.compare_spread(self, options: Options = Options {}) -> SpreadComparison? {
  claim if result is some(spread) {
    spread.lowest_p.out_of == spread.p.out_of
      and spread.verdict
        == fair_verdict(spread.p, spread.lowest_p, spread.possible_shuffles, options.significance)
  }

  // The shuffles are those of the groups that are large enough. Covariates may leave samples out.
  spec large = groups_for_spread(@design)
  claim (result is none) == (large.size < 2)
  claim if not @has_covariates()
      and result is some(spread)
      and not spread.is_from_inside_groups
      and @design.restricted_to(large) returns (narrowed, _) {
    has_shuffles_of(spread.p, spread.possible_shuffles, spread.is_within_blocks, narrowed, options)
      and (is_ranked(spread.p, spread.lowest_p, narrowed, options) or spread.p.out_of == 1)
  }

  // A check that goes by the distances inside the groups shuffles their samples that have widths.
  claim if not @has_covariates()
      and result is some(spread)
      and spread.is_from_inside_groups
      and @design.restricted_to(large) returns (narrowed, places)
      and samples_with_widths(@distances, places, narrowed) returns kept {
    is_tested_among(spread.p, spread.lowest_p, spread.possible_shuffles, narrowed, kept, options)
  }

  // That's never done with distances that were found to be Euclidean.
  claim if result is some(spread) and spread.is_from_inside_groups {
    shape_of returned :not_euclidean | :too_far_apart
  }

  groups = groups_for_spread(@design)
  if groups.size < 2 { return none }
  (design, samples) = @design.restricted_to(groups)
  dispersion = check_spread(@select(samples, design), options)

  var scatters = List<Scatter>()
  for at, group in design.group_names {
    if dispersion.scatters[at] is some(mean_distance) {
      scatters.push(Scatter { group, mean_distance })
    }
  }

  SpreadComparison {
    scatters: scatters.sorted_by(scatter => -scatter.mean_distance),
    left_out: @design.group_names.filter(name => scatters.all(scatter => scatter.group != name)),
    is_within_blocks: dispersion.is_within_blocks,
    is_rough: dispersion.is_rough,
    has_fitted_centers: dispersion.has_fitted_centers,
    imaginary_count: dispersion.imaginary_count,
    f: dispersion.f,
    p: dispersion.evidence.p,
    possible_shuffles: dispersion.evidence.possible_shuffles,
    is_exact: dispersion.evidence.is_exact,
    verdict: dispersion.evidence.verdict(options.significance),
    matched_count: dispersion.matched_count,
    lowest_p: dispersion.evidence.lowest_p,
    is_from_inside_groups: dispersion.is_from_inside_groups,
    left_out_of_p: dispersion.without_widths.filter(name => scatters.any(own => own.group == name)),
    is_fragile: dispersion.is_fragile,
    may_depend_on_places: @may_depend_on_places(),
  }
}

// Every two of this many groups, once.
fn pairs_among(count: Size) -> List<(Size, Size)> {
  claim every first: Size {
    every second: Size {
      result.count_of((first, second)) == Int(first < second < count)
    }
  }

  var pairs = List<(Size, Size)>()
  for first in 0..count {
    for second in first + 1..count {
      invariant every a: Size {
        every b: Size {
          pairs.count_of((a, b))
            == Int(a < b < count and (a < first or (a == first and b < second)))
        }
      }

      pairs.push((first, second))
    }
  }

  pairs
}

fn groups_for_spread(design: Design) -> List<Size> {
  claim result == range_list(0, design.group_names.size)
    .filter(group => design.subject_groups.count_of(group) >= 3)

  counts = design.subject_counts()
  all_places(counts.size).filter(group => counts[group] >= fewest_subjects)
}

// Tests whether some groups are more scattered than others inside the blocks that they share.
//
// A sample's radius is its distance to the center of its cell, which is its group in its block
// (radii.stet). The radii get an analysis of variance by block and group. So neither where a block
// is nor how scattered it is counts for or against the groups that it holds most of.
//
// The shuffles are of samples from which the differences in place have been taken out
// (residuals.stet). Each trial finds its own centers again.

import math
import random
import ./design { Design }
import ./distances { Squares }
import ./layout { Layout }
import ./probability { Evidence, Probability, no_evidence, one_in }
import ./radii { Radii, measure }
import ./residuals { residuals_of }
import ./shuffles { tried }
import ./spread { Dispersion, Rounding, fewest_for_accuracy, stays_of, test_spread }
import ./ties { counts_ties_as_one }
import ./trials { Options, Ranking, Tolerance, rank_observed }

// This is wider than in trials.stet. Small cells make many ties, and the radii are worked out from
// squared distances that can be millions of times as large as theirs.
const radii_tie_share = 1e-7

// Made-up distances are all near 1, so rounding moves what comes of them by far less than this.
const made_up_noise = 1e-10

// Ties are estimated from enough trials to find this many if their share is the significance, which
// makes the estimate good to about a tenth there.
internal const ties_for_estimate = 100.0

// `blocks` are those that spread is measured in. There may be just one.
internal fn test_spread_among(
  squares: Squares,
  design: Design,
  blocks: [Size],
  options: Options,
) -> Dispersion {
  if blocks.any(block => block != blocks[0]) {
    test_spread_in_blocks(squares, design, blocks, options)
  } else {
    test_spread(squares, design, options)
  }
}

fn test_spread_in_blocks(
  squares: Squares,
  design: Design,
  blocks: [Size],
  options: Options,
) -> Dispersion {
  claim result.is_within_blocks
  claim if Layout(design, blocks).measured_cells.between_freedom() == 0 {
    result.evidence == no_evidence
  } else {
    result.evidence.p.out_of == tried(design.possible_shuffles(), options.trials)
      and counts_ties_as_one(result.evidence.possible_shuffles, design.possible_shuffles(), options)
  }

  layout = Layout(design, blocks)
  matrix = residuals_of(squares, design, layout)
  stays = stays_of(squares, design, blocks)
  observed = measure(matrix, layout, stays, [design.labeling()])[0]
  sums = observed.sums(layout)
  between_freedom = layout.measured_cells.between_freedom()
  within_freedom = layout.measured_cells.within_freedom(observed.values.size)
  f = (sums.between / F64(between_freedom)) / (sums.within / F64(within_freedom))

  evidence = if between_freedom == 0 {
    no_evidence
  } else {
    share = max(radii_tie_share, Rounding(matrix, squares.error).share_of_score)
    ranking = rank_observed(
      design,
      options,
      Tolerance { share },
      batch => measure(matrix, layout, stays, batch).map(radii => radii.sums(layout).unexplained()),
      _ => false,
    )

    lowest = lowest_for_trials(design, layout, options, ranking)
    Evidence {
      ..ranking.evidence(shuffles_told_apart(design, layout, options, lowest)),
      lowest_p: lowest,
    }
  }

  Dispersion {
    scatters: observed.scatters(layout).map(mean => mean.map(x => x * squares.unit)),
    imaginary_count: observed.imaginary_count,
    f: if f.is_finite() { f } else { none },
    evidence,
    is_rough: design.subject_counts().any(count => count < fewest_for_accuracy)
      or layout.compared_subjects(design).any(count => 0 < count < fewest_for_accuracy),
    is_within_blocks: true,
    has_fitted_centers: layout.has_fitted_centers(),
  }
}

// How unusual the observed spread is if the groups are left where they are. The blocks' effects
// have to have been taken out, and there may be just one block. A trial ties if the groups' share
// of its radii's variation is within `leeway` of the observed one, as a share of that.
internal fn rank_as_they_are(
  squares: Squares,
  design: Design,
  blocks: [Size],
  options: Options,
  leeway: F64,
) -> Probability {
  layout = Layout(design, blocks)
  matrix = squares.full_matrix()
  stays = stays_of(squares, design, blocks)
  rank_observed(
    design,
    options,
    Tolerance { share: leeway, amount: radii_tie_share },
    batch => measure(matrix, layout, stays, batch)
      .map(radii => radii.sums(layout).unexplained() - 1.0),
    _ => false,
  ).p
}

// The share of the trials that tie with the observed one whatever the data. That takes as long
// again to find, so with random trials it's only done if such ties may have kept them from being
// significant. The real ties are already counted, and usually rule that out.
fn lowest_for_trials(
  design: Design,
  layout: Layout,
  options: Options,
  real: Ranking,
) -> Probability {
  claim result.out_of == real.lowest_p.out_of and result.count >= real.lowest_p.count

  may_decide = one_in(options.trials).value() <= options.significance < real.ties.value()
  if not may_decide and design.possible_shuffles() != real.p.out_of { return real.lowest_p }
  count = share_always_tied(design, layout, options).count
  Probability { ..real.lowest_p, count: max(count, real.lowest_p.count) }
}

// The design's possible shuffles, with those that no data could tell apart counted as one. `lowest`
// is the share of the trials that are known to be such.
//
// Spread ignores much that the design doesn't. If a and b have three samples each in the only block
// that they share, swapping them there never changes F, even if a has more samples elsewhere.
fn shuffles_told_apart(
  design: Design,
  layout: Layout,
  options: Options,
  lowest: Probability,
) -> Int? {
  proved require lowest.out_of == tried(design.possible_shuffles(), options.trials)

  claim counts_ties_as_one(result, design.possible_shuffles(), options)

  // Rounding down can't promise a lower probability than the ties allow.
  possible = design.possible_shuffles()
  trials = options.trials
  if possible is some(all) and all <= trials { return all / lowest.count }

  // Otherwise it's an estimate, so it's only made if such ties kept these trials from being
  // significant.
  significance = options.significance
  if one_in(trials).value() > significance or lowest.value() <= significance { return possible }

  enough = max(trials, (ties_for_estimate / significance).to_int_clamped(1, Int.max_value()))
  always = share_always_tied(design, layout, Options { ..options, trials: enough })
  told_apart = always.out_of / always.count
  if one_in(told_apart).value() > significance { told_apart } else { possible }
}

// The share of the trials that tie with the observed one on made-up distances, which are all
// different.
fn share_always_tied(design: Design, layout: Layout, options: Options) -> Probability {
  claim result.out_of == tried(design.possible_shuffles(), options.trials)

  var rng = random.new(0)
  squares = Squares {
    rows: List.filled_by(design.size(), b => List.filled_by(b, _ => 1.0 - rng.float() / 4.0)),
    unit: 1.0,
  }

  matrix = residuals_of(squares, design, layout)
  stays = stays_of(squares, design, layout.blocks)
  observed = angle_of(measure(matrix, layout, stays, [design.labeling()])[0], layout)
  rank_observed(
    design,
    options,
    Tolerance {},
    batch => measure(matrix, layout, stays, batch)
      .map(radii => if (angle_of(radii, layout) - observed).abs() <= made_up_noise {
        0.0
      } else {
        1.0
      }),
    _ => false,
  ).p
}

// An angle that grows with F. It follows the radii and not their squares, so unlike F it doesn't
// make two trials much more alike when both are near 0.
fn angle_of(radii: Radii, layout: Layout) -> F64 {
  fit = layout.measured_cells.fit(radii.values, radii.cells)
  length_of(fit.between).atan2(length_of(math.dot(fit.residuals, fit.residuals)))
}

// The root of a sum of squares from made-up distances, or 0 if that's only rounding.
fn length_of(sum: F64) -> F64 {
  if sum <= made_up_noise * made_up_noise { 0.0 } else { sum.sqrt() }
}

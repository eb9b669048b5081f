// Tests whether some groups are more scattered than others inside the blocks that they share.
//
// A sample's radius is its distance to the center of its cell, which is its group in its block
// (radii.stet). The radii get an analysis of variance by block and group. So neither where a block
// is nor how scattered it is counts for or against the groups that it holds most of.
//
// The shuffles are of samples from which the differences in place have been taken out
// (residuals.stet). Each trial finds its own centers again.

import ./design { Design }
import ./distances { Squares }
import ./layout { Layout }
import ./probability { no_evidence }
import ./radii { measure }
import ./residuals { residuals_of }
import ./shuffles { tried }
import ./spread { Dispersion, Rounding, fewest_for_accuracy, stays_of, test_spread }
import ./spread_ties { with_spread_ties }
import ./ties { counts_ties_as_one }
import ./trials { Options, Tolerance, rank_observed }

// This is wider than in trials.stet. Small cells make many ties, and the radii are worked out from
// squared distances that can be millions of times as large as theirs.
internal const radii_tie_share = 1e-7

// `blocks` are those that spread is measured in. There may be just one.
internal fn test_spread_among(
  squares: Squares,
  design: Design,
  blocks: [Size],
  options: Options,
) -> Dispersion {
  if blocks.any(block => block != blocks[0]) {
    test_spread_in_blocks(squares, design, blocks, options)
  } else {
    test_spread(squares, design, options)
  }
}

fn test_spread_in_blocks(
  squares: Squares,
  design: Design,
  blocks: [Size],
  options: Options,
) -> Dispersion {
  claim result.is_within_blocks
  claim if Layout(design, blocks).measured_cells.between_freedom() == 0 {
    result.evidence == no_evidence
  } else {
    result.evidence.p.out_of == tried(design.possible_shuffles(), options.trials)
      and counts_ties_as_one(result.evidence.possible_shuffles, design.possible_shuffles(), options)
  }

  layout = Layout(design, blocks)
  matrix = residuals_of(squares, design, layout)
  stays = stays_of(squares, design, blocks)
  observed = measure(matrix, layout, stays, [design.labeling()])[0]
  sums = observed.sums(layout)
  between_freedom = layout.measured_cells.between_freedom()
  within_freedom = layout.measured_cells.within_freedom(observed.values.size)
  f = (sums.between / F64(between_freedom)) / (sums.within / F64(within_freedom))

  evidence = if between_freedom == 0 {
    no_evidence
  } else {
    share = max(radii_tie_share, Rounding(matrix, squares.error).share_of_score)
    ranking = rank_observed(
      design,
      options,
      Tolerance { share },
      batch => measure(matrix, layout, stays, batch).map(radii => radii.sums(layout).unexplained()),
      _ => false,
    )

    with_spread_ties(ranking, design, layout, options)
  }

  Dispersion {
    scatters: observed.scatters(layout).map(mean => mean.map(x => x * squares.unit)),
    imaginary_count: observed.imaginary_count,
    f: if f.is_finite() { f } else { none },
    evidence,
    is_rough: design.subject_counts().any(count => count < fewest_for_accuracy)
      or layout.compared_subjects(design).any(count => 0 < count < fewest_for_accuracy),
    is_within_blocks: true,
    has_fitted_centers: layout.has_fitted_centers(),
  }
}

// Chooses which check of spread runs.
//
// F and the scatters always come from the usual check, which is spread.stet's, or
// block_spread.stet's with several blocks. covariate_spread.stet takes any covariates out first.
// `method_for` says whether p comes from that check too, and a significant result then gets a
// second look (fragility.stet).

import ./block_spread { test_spread_among }
import ./covariate_spread { adds_to_spread, test_spread_with_covariates }
import ./euclid { shape_of }
import ./fragility { is_fragile }
import ./inner_spread { samples_with_widths, test_inner_spread }
import ./layout { Layout, blocks_for_spread, cells_of }
import ./numbering { number }
import ./promises { has_shuffles_of, is_ranked, is_tested_among }
import ./selection { Selection }
import ./spread { Dispersion }
import ./trials { Options }
import ./variation_choice { apartness }

// Where p comes from.
type Method =
  | usual          // The groups are moved onto one centroid, and their samples are mixed.
  | inside_groups  // Only the distances inside each group are compared (inner_spread.stet).

// What the choice goes by.
data Situation {
  is_euclidean: Bool,  // And not too far apart to work with.
  has_slopes: Bool,    // Whether the covariates add anything to the groups and blocks.
  has_lone: Bool,      // Whether a subject is measured from a fitted center.
}

internal fn check_spread(selection: Selection, options: Options) -> Dispersion {
  claim if selection.covariates.is_empty() and not result.is_from_inside_groups {
    found = result.evidence
    has_shuffles_of(
      found.p, found.possible_shuffles, result.is_within_blocks, selection.design, options,
    ) and (is_ranked(found.p, found.lowest_p, selection.design, options) or found.p.out_of == 1)
  }

  claim if selection.covariates.is_empty()
      and result.is_from_inside_groups
      and samples_with_widths(
        selection.distances, selection.samples, selection.design,
      ) returns kept {
    found = result.evidence
    is_tested_among(
      found.p, found.lowest_p, found.possible_shuffles, selection.design, kept, options,
    )
  }

  situation = Situation(selection)
  held = if situation.has_slopes { selection } else { Selection { ..selection, covariates: [] } }
  found = match method_for(situation, selection, options) {
    :usual => test_usual_spread(held, options)

    // One trial is enough to measure F and the scatters.
    :inside_groups =>
      test_inner_spread(test_usual_spread(held, Options { ..options, trials: 1 }), held, options)
  }

  if found.evidence.verdict(options.significance) is not :significant { return found }
  Dispersion { ..found, is_fragile: is_fragile(selection, situation.is_euclidean, options) }
}

fn method_for(situation: Situation, selection: Selection, options: Options) -> Method {
  if situation.is_euclidean { return :usual }
  if not (situation.has_slopes or situation.has_lone) { return :inside_groups }

  // The distances inside the groups say far less about slopes, and about lone subjects. So with
  // those, the usual check is kept unless the groups may sit apart.
  if apartness(selection, options) is :not_significant { :usual } else { :inside_groups }
}

fn Situation.new(selection: Selection) -> Situation {
  blocks = blocks_for_spread(selection.design)
  labeling = selection.design.labeling()
  has_lone = Layout(selection.design, blocks).has_fitted_centers()

  // A sample is measured inside its cell, unless it takes the rest of its group to fit its center.
  sets = if has_lone { labeling } else { number(cells_of(blocks, labeling)).numbers }
  Situation {
    is_euclidean: shape_of(selection.distances, selection.samples, sets) is :euclidean,
    has_slopes: adds_to_spread(selection),
    has_lone,
  }
}

fn test_usual_spread(held: Selection, options: Options) -> Dispersion {
  if held.covariates.is_empty() {
    test_spread_among(held.squares(), held.design, blocks_for_spread(held.design), options)
  } else {
    test_spread_with_covariates(held, options)
  }
}

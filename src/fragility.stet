// Looks for signs that a significant check of spread comes from an outlier or from yes/no data.
//
// Such data drags a group's centroid away from most of its samples, so they all look far out. The
// check moves the groups by those centroids before it shuffles, which keeps that in the observed
// labeling and in no other. It has to move them, or where they sit would change its answer. So its
// result stands, and these only decide whether to warn of it.

import math
import ./block_spread { radii_tie_share }
import ./covariates { Covariate, columns_among }
import ./design { Design }
import ./distances { Distances, Squares }
import ./layout { Layout, blocks_for_spread }
import ./moving { move_both_ways, moved_squares }
import ./probability { Probability }
import ./radii { measure }
import ./regression { Regression }
import ./spread { stays_of }
import ./trials { Options, Tolerance, rank_observed }

// An outlier has over this share of what the fit leaves of its group.
const outlier_share = 2.0 / 3.0

// Such data tilts the covariates' slopes too. If those go with the groups, that breaks what would
// be ties in favor of the observed labeling. So a trial that falls short still counts, by up to
// this share times the share of the covariates that the groups explain.
const most_leeway = 1.0 / 3.0

// Whether the subject that's furthest from the fit is an outlier. `design` is that of just these
// samples, and may have only one group.
internal fn has_outlier(
  distances: Distances,
  covariates: [Covariate],
  samples: [Size],
  design: Design,
) -> Bool {
  fit = Regression(blocks_for_spread(design), design.labeling(), columns_among(covariates, samples))
  var matrix = distances.squares_among(samples).full_matrix()
  move_both_ways(edit matrix, values => fit.residuals(values))

  var of_subjects = design.subject_groups.map(_ => 0.0)
  var of_groups = design.group_names.map(_ => 0.0)
  for at, sample in design.samples {
    square = matrix[at][at] / -2.0
    of_subjects[sample.subject] += square
    of_groups[design.subject_groups[sample.subject]] += square
  }

  furthest = of_subjects.find_max_by(square => square) else panic("there are subjects")
  of_subjects[furthest] > outlier_share * of_groups[design.subject_groups[furthest]]
}

// Whether spread is also significant when the groups aren't moved. What's shuffled then owes
// nothing to the labels, so if they mean nothing, that's exactly as rare as it should be.
internal fn holds_unmoved(
  distances: Distances,
  covariates: [Covariate],
  samples: [Size],
  design: Design,
  options: Options,
) -> Bool {
  blocks = blocks_for_spread(design)
  held = Regression.in_blocks(blocks, columns_among(covariates, samples))
  squares = moved_squares(distances.squares_among(samples), values => held.residuals(values))
  groups = Regression(blocks, design.labeling(), [])
  link =
    math.sum_of(held.directions, along => groups.two_way.fit(along.values, groups.cells).between)
  leeway = most_leeway * min(link, 1.0)
  p = rank_as_they_are(squares, design, blocks, options.for_a_look(), leeway)
  p.value() <= options.significance
}

// How unusual the observed spread is if the groups are left where they are. The blocks' effects
// have to have been taken out, and there may be just one block. A trial ties if the groups' share
// of its radii's variation is within `leeway` of the observed one, as a share of that.
fn rank_as_they_are(
  squares: Squares,
  design: Design,
  blocks: [Size],
  options: Options,
  leeway: F64,
) -> Probability {
  layout = Layout(design, blocks)
  matrix = squares.full_matrix()
  stays = stays_of(squares, design, blocks)

  // A lower score is more extreme, so it's the groups' share, negated. The share that they leave
  // would rank the trials alike, but `leeway` would then be a share of the wrong thing.
  rank_observed(
    design,
    options,
    Tolerance { share: leeway, amount: radii_tie_share },
    batch => measure(matrix, layout, stays, batch).map(radii => -radii.sums(layout).explained()),
    _ => false,
  ).p
}

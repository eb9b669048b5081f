// Looks for signs that a significant check of spread comes from an outlier or from yes/no data.
//
// Such data drags a group's centroid away from most of its samples, so they all look far out. The
// check moves the groups by those centroids before it shuffles, which keeps that in the observed
// labeling and in no other. It has to move them, or where they sit would change its answer. So its
// result stands, and these only decide whether to warn of it.

import math
import ./block_spread { radii_tie_share }
import ./design { Design }
import ./distances { Squares }
import ./layout { Layout, blocks_for_spread }
import ./moving { move_both_ways, moved_squares }
import ./numbering { all_places }
import ./probability { Probability }
import ./radii { measure }
import ./regression { Regression }
import ./selection { Selection }
import ./spread { stays_of }
import ./trials { Options, Tolerance, rank_observed }
import ./variation_choice { apartness }

// An outlier has over this share of what the fit leaves of its group.
const outlier_share = 2.0 / 3.0

// Such data tilts the covariates' slopes too. If those go with the groups, that breaks what would
// be ties in favor of the observed labeling. So a trial that falls short still counts, by up to
// this share times the share of the covariates that the groups explain.
const most_leeway = 1.0 / 3.0

// Whether a significant check of spread needs a warning.
internal fn is_fragile(selection: Selection, is_euclidean: Bool, options: Options) -> Bool {
  // A fit of several groups takes the distances between them.
  is_outlying = if is_euclidean {
    has_outlier(selection)
  } else {
    has_outlier_in_a_group(selection)
  }

  // Groups that do sit apart would spoil the shuffles in which they aren't moved.
  is_outlying
    or not (holds_unmoved(selection, options) or apartness(selection, options) is :significant)
}

fn has_outlier_in_a_group(selection: Selection) -> Bool {
  all_places(selection.design.group_names.size).any(group => {
    (design, own) = selection.design.restricted_to([group])
    samples = own.map(at => selection.samples[at])
    has_outlier(Selection { ..selection, samples, design })
  })
}

// Whether the subject that's furthest from the fit is an outlier. There may be only one group.
fn has_outlier(selection: Selection) -> Bool {
  design = selection.design
  fit = Regression(blocks_for_spread(design), design.labeling(), selection.columns())
  var matrix = selection.squares().full_matrix()
  move_both_ways(edit matrix, values => fit.residuals(values))

  var of_subjects = design.subject_groups.map(_ => 0.0)
  var of_groups = design.group_names.map(_ => 0.0)
  for at, sample in design.samples {
    square = matrix[at][at] / -2.0
    of_subjects[sample.subject] += square
    of_groups[design.subject_groups[sample.subject]] += square
  }

  furthest = of_subjects.find_max_by(square => square) else panic("there are subjects")
  of_subjects[furthest] > outlier_share * of_groups[design.subject_groups[furthest]]
}

// Whether spread is also significant when the groups aren't moved. What's shuffled then owes
// nothing to the labels, so if they mean nothing, that's exactly as rare as it should be.
fn holds_unmoved(selection: Selection, options: Options) -> Bool {
  design = selection.design
  blocks = blocks_for_spread(design)
  held = Regression.in_blocks(blocks, selection.columns())
  squares = moved_squares(selection.squares(), values => held.residuals(values))
  groups = Regression(blocks, design.labeling(), [])
  link =
    math.sum_of(held.directions, along => groups.two_way.fit(along.values, groups.cells).between)
  leeway = most_leeway * min(link, 1.0)
  p = rank_as_they_are(squares, design, blocks, options.for_a_look(), leeway)
  p.value() <= options.significance
}

// How unusual the observed spread is if the groups are left where they are. The blocks' effects
// have to have been taken out, and there may be just one block. A trial ties if the groups' share
// of its radii's variation is within `leeway` of the observed one, as a share of that.
fn rank_as_they_are(
  squares: Squares,
  design: Design,
  blocks: [Size],
  options: Options,
  leeway: F64,
) -> Probability {
  layout = Layout(design, blocks)
  matrix = squares.full_matrix()
  stays = stays_of(squares, design, blocks)

  // A lower score is more extreme, so it's the groups' share, negated. The share that they leave
  // would rank the trials alike, but `leeway` would then be a share of the wrong thing.
  rank_observed(
    design,
    options,
    Tolerance { share: leeway, amount: radii_tie_share },
    batch => measure(matrix, layout, stays, batch).map(radii => -radii.sums(layout).explained()),
    _ => false,
  ).p
}

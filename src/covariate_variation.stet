// Compares the groups with the blocks and the covariates held equal.
//
// As in block_variation.stet, what the groups explain is a weighted sum of inner products, here of
// what the blocks and covariates leave of each sample. But a shuffle changes how the groups go with
// the covariates, so each trial has weights of its own.

import math
import ./covariate_ties { is_at_most, shuffles_with_covariates }
import ./design { Design }
import ./distances { Squares }
import ./head_start { allowance_for_outliers }
import ./moving { move_both_ways }
import ./numbering { places_by_label }
import ./probability { no_evidence }
import ./products { Strip, groups_parts, strips_of, total_of }
import ./regression { Column, Regression }
import ./shares { Share, least_inside, rounding_in }
import ./shuffles { tried }
import ./ties { Probe }
import ./trials { Options, Tolerance, rank_observed }
import ./two_way { add_scaled }
import ./variation { Obstacle, Variation }

// Less than this share of all the variation, including what's been taken out, is only rounding.
const variation_noise_share = 1e-14

// A covariate can't be told from the groups if they leave less than this share of its length.
const least_apart = 1e-5

// Weights for the inner products, by their two samples' groups.
data Weights {
  rows: List<List<F64>>,
  lost_freedom: Size,  // How many of the groups' degrees of freedom the covariates take.
  error_growth: F64,   // How many times the weights may magnify an error, for going with them.
}

// What the blocks and covariates leave of the samples.
data Leftover {
  rows: List<List<F64>>,  // Their inner products, as in products.stet.
  products: List<Strip>,
  total: F64,     // Distances that aren't Euclidean can make this negative.
  is_flat: Bool,  // Whether it's only rounding.
  explained_by_covariates: F64,
}

// `held` fits the blocks and the covariates. `level` is the lowest significance that the result may
// be held to.
internal fn test_variation_with_covariates(
  squares: Squares,
  design: Design,
  held: Regression,
  options: Options,
  level: F64,
) -> Variation {
  claim if result.obstacle is none {
    result.evidence.p.out_of == tried(design.possible_shuffles(), options.trials)
      and is_at_most(result.evidence.possible_shuffles, design.possible_shuffles())
  } else {
    result.evidence == no_evidence and result.pseudo_f is none
  }

  labeling = design.labeling()
  full = with_groups(held, labeling)
  of_blocks = full.two_way.product_weights()
  weights = Weights(of_blocks, held, labeling)
  left = Leftover(squares, held)
  share = left.share_of(labeling, weights, full, squares)
  untested = Variation {
    explained: share.explained(),
    explained_by_covariates: left.explained_by_covariates,
    pseudo_f: none,
    evidence: no_evidence,
    obstacle: obstacle_to(weights, held, full),
  }

  if untested.obstacle is not none { return untested }

  allowance = if share.whole is none {
    0.0
  } else {
    allowance_for_outliers(left.rows, design, held, full, untested.explained)
  }

  probe = Probe(design, values => full.residuals(values))
  ranking = rank_observed(
    design,
    options,
    Tolerance { amount: share.rounding + allowance },
    batch => left.unexplained(batch, batch.map(trial => Weights(of_blocks, held, trial))),
    trial => has_same_fit(trial, probe, of_blocks, held),
  )

  possible_shuffles = shuffles_with_covariates(design, full, options, level, trial => {
    has_same_fit(trial, probe, of_blocks, held)
  })

  Variation {
    ..untested,
    pseudo_f: share.pseudo_f(),
    evidence: ranking.evidence(possible_shuffles),
  }
}

// Fits the groups too, and drops any covariate that can't be told from them.
fn with_groups(held: Regression, labeling: [Size]) -> Regression {
  columns = held.directions.map(direction => Column { ..direction, doubt: least_apart })
  Regression(held.cells.map(cell => cell.block), labeling, columns)
}

// `weights` are those of the observed labeling.
fn obstacle_to(weights: Weights, held: Regression, full: Regression) -> Obstacle? {
  if weights.lost_freedom > 0 or full.directions.size < held.directions.size { return :confounded }
  if full.within_freedom() == 0 { :no_freedom_left } else { none }
}

fn Leftover.new(squares: Squares, held: Regression) -> Leftover {
  rows = residual_products(squares, held)
  total = total_of(rows)
  inside = variation_inside(squares, held.cells.map(cell => cell.block))
  noise = variation_noise_share * squares.variation()
  is_flat = inside < least_inside or total.abs() <= noise
  explained_by_covariates = if inside < least_inside or (inside - total).abs() <= noise {
    0.0
  } else if is_flat {
    1.0
  } else {
    (inside - total) / inside
  }

  products = strips_of(rows)
  Leftover { rows, products, total, is_flat, explained_by_covariates }
}

// What the observed groups explain of it. Less than nothing has no shares.
fn Leftover.share_of(
  self,
  labeling: List<Size>,
  weights: Weights,
  full: Regression,
  squares: Squares,
) -> Share {
  part = groups_parts(@products, [weights.rows[..]], [labeling])[0]
  Share {
    part,
    whole: if not @is_flat and @total > 0.0 { @total } else { none },
    rounding: if @is_flat {
      0.0
    } else {
      rounding_in(part, @total.abs(), squares, weights.error_growth)
    },
    between_freedom: full.two_way.between_freedom(),
    within_freedom: full.within_freedom(),
  }
}

// What each of a batch of labelings leaves of it, given each one's weights.
fn Leftover.unexplained(self, labelings: [List<Size>], weights: [Weights]) -> List<F64> {
  groups_parts(@products, weights.map(own => own.rows[..]), labelings)
    .map(part => if @is_flat { 0.0 } else { @total - part })
}

// Whether a labeling fits just the patterns that the observed one does.
fn has_same_fit(labeling: [Size], probe: Probe, of_blocks: [List<F64>], held: Regression) -> Bool {
  probe.fits_nothing_new(labeling) and Weights(of_blocks, held, labeling).lost_freedom == 0
}

// Starts from the weights for the blocks alone, and allows for one covariate at a time (Sherman and
// Morrison, 1950).
fn Weights.new(of_blocks: [List<F64>], held: Regression, labeling: [Size]) -> Weights {
  var weights = Weights { rows: copy of_blocks, lost_freedom: 0, error_growth: 1.0 }
  for direction in held.directions {
    var totals = List.filled(of_blocks.size, 0.0)
    for at, group in labeling { totals[group] += direction.values[at] }
    effects = weights.rows.map(row => math.dot(row, totals))

    // This is the share of the covariate's variation that the groups leave. If there's none, the
    // samples have nothing left along it either, so the weights are already right.
    apart = 1.0 - math.dot(effects, totals)
    if apart <= least_apart * least_apart {
      weights.lost_freedom += 1
      continue
    }

    for group, edit row in weights.rows { add_scaled(edit row, effects, effects[group] / apart) }
    weights.error_growth = max(weights.error_growth, 1.0 / apart)
  }

  weights
}

// The inner products of what the fit leaves of every two samples.
fn residual_products(squares: Squares, held: Regression) -> List<List<F64>> {
  var matrix = squares.full_matrix()

  // The second fit takes out the rounding of the first, which large effects make large.
  move_both_ways(edit matrix, values => held.residuals(held.residuals(values)))
  List.filled_by(matrix.size, a => List.filled_by(a + 1, b => {
    (matrix[a][b] + matrix[b][a]) * if a == b { -0.25 } else { -0.5 }
  }))
}

// The sum of the samples' squared distances to their own blocks' centroids.
fn variation_inside(squares: Squares, blocks: [Size]) -> F64 {
  members = places_by_label(blocks)
  math.sum_of(members, own => {
    math.sum_of(own, a => math.sum_of(own, b => squares.get(a, b))) / F64(2 * own.size)
  })
}

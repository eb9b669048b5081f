// Compares the groups with the blocks and the covariates held equal.
//
// As in block_variation.stet, what the groups explain is a weighted sum of inner products, here of
// what the blocks and covariates leave of each sample. But a shuffle changes how the groups go with
// the covariates, so each trial has weights of its own.

import math
import ./block_variation { groups_parts, least_inside, most_rounding, rounding_in, strips_of }
import ./covariate_ties { is_at_most, shuffles_with_other_fits }
import ./design { Design }
import ./distances { Squares }
import ./head_start { allowance_for_outliers }
import ./numbering { places_by_label }
import ./probability { no_evidence }
import ./regression { Column, Regression }
import ./residuals { move_both_ways }
import ./shuffles { tried }
import ./ties { Probe }
import ./trials { Options, Tolerance, rank_observed }
import ./two_way { add_scaled }
import ./variation { Obstacle, Variation }

// Less than this share of all the variation, including what's been taken out, is only rounding.
const variation_noise_share = 1e-14

// A covariate can't be told from the groups if they leave less than this share of its length.
const least_apart = 1e-5

// Weights for the inner products, by their two samples' groups.
data Weights {
  rows: List<List<F64>>,
  lost_freedom: Size,  // How many of the groups' degrees of freedom the covariates take.
  error_growth: F64,   // How many times the weights may magnify an error, for going with them.
}

// `held` fits the blocks and the covariates. `level` is the lowest significance that the result may
// be held to.
internal fn test_variation_with_covariates(
  squares: Squares,
  design: Design,
  held: Regression,
  options: Options,
  level: F64,
) -> Variation {
  claim if result.obstacle is none {
    result.evidence.p.out_of == tried(design.possible_shuffles(), options.trials)
      and is_at_most(result.evidence.possible_shuffles, design.possible_shuffles())
  } else {
    result.evidence == no_evidence and result.pseudo_f is none
  }

  blocks = held.cells.map(cell => cell.block)
  labeling = design.labeling()
  full = Regression(blocks, labeling, held.directions.map(direction => Column {
    ..direction,
    doubt: least_apart,
  }))

  rows = residual_products(squares, held)
  left = math.sum_of(rows, row => row[row.size - 1])
  products = strips_of(rows)
  inside = variation_inside(squares, blocks)
  noise = variation_noise_share * squares.variation()
  is_flat = inside < least_inside or left.abs() <= noise

  of_blocks = full.two_way.product_weights()
  weights = Weights(of_blocks, held, labeling)
  part = groups_parts(products, [weights.rows[..]], [labeling])[0]
  rounding = if is_flat {
    0.0
  } else {
    min(
      rounding_in(part, left.abs(), squares) * weights.error_growth.sqrt(),
      most_rounding * left.abs(),
    )
  }

  // Distances that aren't Euclidean can leave less than nothing, which has no shares.
  has_shares = not is_flat and left > 0.0
  explained = if not has_shares or part.abs() <= rounding {
    0.0
  } else if full.within_freedom() == 0 or (left - part).abs() <= rounding {
    1.0
  } else {
    part / left
  }

  undecided = Variation {
    explained,
    explained_by_covariates: if inside < least_inside or (inside - left).abs() <= noise {
      0.0
    } else if is_flat {
      1.0
    } else {
      (inside - left) / inside
    },
    pseudo_f: none,
    evidence: no_evidence,
  }

  if weights.lost_freedom > 0 or full.directions.size < held.directions.size {
    return Variation { ..undecided, obstacle: Obstacle.confounded }
  }

  if full.within_freedom() == 0 {
    return Variation { ..undecided, obstacle: Obstacle.no_freedom_left }
  }

  allowance = if has_shares {
    allowance_for_outliers(rows, design, held, full, explained)
  } else {
    0.0
  }

  probe = Probe(design, values => full.residuals(values))
  ranking = rank_observed(
    design,
    options,
    Tolerance { amount: rounding + allowance },
    batch => {
      own = batch.map(trial => Weights(of_blocks, held, trial))
      groups_parts(products, own.map(each => each.rows[..]), batch)
        .map(found => if is_flat { 0.0 } else { left - found })
    },
    trial => has_same_fit(trial, probe, of_blocks, held),
  )

  between_freedom = full.two_way.between_freedom()
  Variation {
    ..undecided,
    pseudo_f: if not has_shares or explained >= 1.0 or between_freedom == 0 {
      none
    } else {
      (explained / F64(between_freedom)) / ((1.0 - explained) / F64(full.within_freedom()))
    },
    evidence: ranking.evidence(shuffles_with_other_fits(design, full, options, level, trial => {
      has_same_fit(trial, probe, of_blocks, held)
    })),
  }
}

// Whether a labeling fits just the patterns that the observed one does.
fn has_same_fit(labeling: [Size], probe: Probe, of_blocks: [List<F64>], held: Regression) -> Bool {
  probe.fits_nothing_new(labeling) and Weights(of_blocks, held, labeling).lost_freedom == 0
}

// Starts from the weights for the blocks alone, and allows for one covariate at a time (Sherman and
// Morrison, 1950).
fn Weights.new(of_blocks: [List<F64>], held: Regression, labeling: [Size]) -> Weights {
  var weights = Weights { rows: copy of_blocks, lost_freedom: 0, error_growth: 1.0 }
  for direction in held.directions {
    var totals = List.filled(of_blocks.size, 0.0)
    for at, group in labeling { totals[group] += direction.values[at] }
    effects = weights.rows.map(row => math.dot(row, totals))

    // This is the share of the covariate's variation that the groups leave. If there's none, the
    // samples have nothing left along it either, so the weights are already right.
    apart = 1.0 - math.dot(effects, totals)
    if apart <= least_apart * least_apart {
      weights.lost_freedom += 1
      continue
    }

    for group, edit row in weights.rows { add_scaled(edit row, effects, effects[group] / apart) }
    weights.error_growth = max(weights.error_growth, 1.0 / apart)
  }

  weights
}

// The inner products of what the fit leaves of every two samples, in rows as `strips_of` takes
// them.
fn residual_products(squares: Squares, held: Regression) -> List<List<F64>> {
  var matrix = squares.full_matrix()

  // The second fit takes out the rounding of the first, which large effects make large.
  move_both_ways(edit matrix, values => held.residuals(held.residuals(values)))
  List.filled_by(matrix.size, a => List.filled_by(a + 1, b => {
    (matrix[a][b] + matrix[b][a]) * if a == b { -0.25 } else { -0.5 }
  }))
}

// The sum of the samples' squared distances to their own blocks' centroids.
fn variation_inside(squares: Squares, blocks: [Size]) -> F64 {
  members = places_by_label(blocks)
  math.sum_of(members, own => {
    math.sum_of(own, a => math.sum_of(own, b => squares.get(a, b))) / F64(2 * own.size)
  })
}

// Compares the distances within groups with those between them (PERMANOVA: Anderson, 2001).
//
// A set of samples' variation is the sum of their squared distances to their centroid. That equals
// the sum of the squared distances between them, divided by their number, so it takes no
// coordinates.
//
// This is for samples that are all in one block. block_variation.stet has the test for several.

import math
import ./design { Design }
import ./distances { Squares }
import ./probability { Evidence }
import ./shuffles { tried }
import ./trials { Options, Trial, f_ratio, run_trials }

// Why a study's covariates leave a test undecided, whatever its data.
pub table Obstacle | phrase: Str {
  // They take some of the groups' degrees of freedom, as when a group has a batch to itself.
  confounded       | "undecided: the groups can't be told from the covariates"
  no_freedom_left  | "undecided: the groups and covariates leave no degrees of freedom"
}

internal data Variation {
  explained: F64,
  explained_by_covariates: F64 = 0.0,
  pseudo_f: F64?,
  evidence: Evidence,
  obstacle: Obstacle? = none,
}

internal fn test_variation(squares: Squares, design: Design, options: Options) -> Variation {
  claim result.evidence.possible_shuffles == design.possible_shuffles()
  claim result.evidence.p.out_of == tried(result.evidence.possible_shuffles, options.trials)

  sizes = design.group_sizes()
  (observed, ranking) =
    run_trials(squares.rows, design, options, trial => within_groups(trial, sizes))

  total = squares.variation()
  within = within_groups(observed, sizes)
  Variation {
    explained: if total == 0.0 { 0.0 } else { (total - within) / total },
    pseudo_f: f_ratio(total - within, within, design),
    evidence: ranking.evidence(design.possible_shuffles()),
  }
}

// Each row has only the earlier samples, so each pair is in the sums once.
fn within_groups(trial: Trial, sizes: [Size]) -> F64 {
  math.sum_of_pairs(trial.group_sums, trial.labeling, (sum, group) => sum / F64(sizes[group]))
}

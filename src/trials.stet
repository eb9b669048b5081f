// Repeats a comparison with the labels shuffled, and counts how often it's as extreme.

import ./design { Design }
import ./probability { Evidence, Probability, Significance }
import ./shuffles { Shuffles, Trials }

// Labelings that tie in exact arithmetic can differ by rounding, and missing those ties would make
// a result look more unusual than it is. Scores that agree to this share are taken as equal.
const tie_share = 1e-10

pub data Options { trials: Trials = 10_000, significance: Significance = 0.05, seed: Int = 0 }

// One labeling, and for each sample the sum of its row of the matrix over its own group.
internal data Trial { labeling: List<Size>, group_sums: List<F64> }

// Returns the observed trial, and how unusual it is. `unexplained` scores a trial by the variation
// that its labels leave over, so it's never negative, and a lower score is more extreme.
internal fn run_trials(
  matrix: [List<F64>],
  design: Design,
  options: Options,
  unexplained: pure fn(Trial) -> F64,
) -> (Trial, Evidence) {
  var shuffles = Shuffles(design, options.trials, options.seed)
  observed = trial_of(matrix, shuffles.next() else panic("there's always an observed labeling"))
  limit = unexplained(observed) * (1.0 + tie_share)

  var count = 1, out_of = 1
  for labeling in take shuffles {
    if unexplained(trial_of(matrix, labeling)) <= limit { count += 1 }
    out_of += 1
  }

  (observed, Evidence(Probability { count, out_of }, design.possible_shuffles()))
}

fn trial_of(matrix: [List<F64>], take labeling: List<Size>) -> Trial {
  var group_sums = List.filled(matrix.size, 0.0)
  for a, row in matrix {
    for b, value in row {
      if labeling[a] == labeling[b] { group_sums[a] += value }
    }
  }

  Trial { labeling, group_sums }
}

// The ratio of an analysis of variance, or none if nothing varies within the groups.
internal fn f_ratio(between: F64, within: F64, design: Design) -> F64? {
  groups = design.group_names.size
  ratio = (between / F64(groups - 1)) / (within / F64(design.size() - groups))
  if ratio.is_finite() { ratio } else { none }
}

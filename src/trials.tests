import random
import ./helpers { design_of }

// The plain version of `trials_of`, for one labeling.
fn plain_trial(matrix: [List<F64>], labeling: [Size]) -> Trial {
  var group_sums = List.filled(matrix.size, 0.0)
  for a, row in matrix {
    for b, value in row {
      if labeling[a] == labeling[b] { group_sums[a] += value }
    }
  }

  Trial { labeling, group_sums }
}

fn random_matrix(edit rng: random.Rng, size: Size, is_square: Bool) -> List<List<F64>> {
  List.filled_by(size, row => List.filled_by(if is_square { size } else { row }, _ => rng.float()))
}

test "trials side by side are exactly those worked out one by one" (seed: Int, is_square: Bool) {
  var rng = random.new(seed)
  matrix = random_matrix(edit rng, rng.below(20), is_square)
  labelings = List.filled_by(rng.below(lanes + 1), _ => matrix.map(_ => Size(rng.below(3))))
  expect trials_of(matrix, labelings) == labelings.map(labeling => plain_trial(matrix, labeling))
}

test "no trial is lost or counted twice where a batch or a round ends" {
  trials = each(1, 2, lanes, lanes + 1, lanes + 2, round_size, round_size + 1, round_size + 2)
  design = design_of("abc".repeat(4))
  var rng = random.new(1)
  matrix = random_matrix(edit rng, 12, true)
  scores = Shuffles(design, trials, 0).map(labeling => plain_trial(matrix, labeling).group_sums[0])

  p = run_trials(matrix, design, Options { trials }, trial => trial.group_sums[0]).1.p
  expect p == Probability { count: scores.count(score => score <= scores[0]), out_of: trials }

  (_, all_tied) = run_trials(matrix, design, Options { trials }, _ => 0.0)
  expect all_tied.p.count == trials
}

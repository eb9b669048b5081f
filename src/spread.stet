// Tests whether some groups are more scattered than others (PERMDISP: Anderson, 2006), by an
// analysis of variance of each sample's distance to its group's centroid.
//
// The groups are first moved onto one centroid, so that where they sit can't matter. Each trial
// then finds its own groups' centroids again. Shuffling just the observed distances to the
// centroids would be cheaper, but gives more false alarms when groups are small.
//
// This is for samples that are all in one block. block_spread.stet has the test for several.

import math
import ./design { Design }
import ./distances { Squares }
import ./probability { Probability }
import ./shuffles { tried }
import ./trials { Options, Trial, f_ratio, run_trials }

// One subject is its own centroid, and two are always equally far from theirs.
internal const fewest_subjects = 3

// Moving the groups makes the observed trial a little unlike the others. With fewer subjects than
// this in a group, that can give several times as many false alarms as the significance says.
internal const fewest_for_accuracy = 5

// A squared quantity that's this small beside those it came from is only rounding.
const noise_share = 1e-12

// Moving the groups leaves an error of up to this share of the largest squared distance in the
// others. Near 0, its square root would be large enough to break ties between trials.
internal const moving_noise = 1e-14

// A score's error can be this many times that of a typical squared distance, since its radii can be
// far smaller.
const error_growth = 1000.0

// Allowing for more than these shares of a typical squared distance and of a score would make too
// many ties that aren't real.
const most_in_square = 1e-6
const most_in_score = 3e-5

// What rounding may have done to a matrix whose groups have been moved. It's more, the further
// apart they were for their scatter.
internal data Rounding { in_square: F64, share_of_score: F64 }

internal fn Rounding.new(matrix: [List<F64>]) -> Rounding {
  total = math.sum_of(matrix, row => math.sum_of(row, square => square.abs()))
  typical = total / F64(matrix.size).powi(2)
  Rounding {
    in_square: min(moving_noise, most_in_square * typical),
    share_of_score: min(error_growth * moving_noise / typical, most_in_score),
  }
}

internal data Dispersion {
  scatters: List<F64?>,  // Each group's mean distance to its centroid, if it could be measured.
  imaginary_count: Size,
  f: F64?,
  p: Probability,
  possible_shuffles: Int?,
  is_exact: Bool,
  is_rough: Bool,
}

data Group {
  size: F64,

  // A centroid is drawn toward the subjects that it's the mean of, which makes a small group look
  // tight. This factor on its squared distances undoes that (Stier et al., 2013).
  correction: F64,
}

// The sums of squares of one trial's distances to the centroids.
internal data Sums { between: F64, within: F64 }

// The analysis of variance of those distances.
data Analysis { means: List<F64>, sums: Sums, imaginary_count: Size }

internal fn test_spread(squares: Squares, design: Design, options: Options) -> Dispersion {
  claim result.possible_shuffles == design.possible_shuffles()
  claim result.p.out_of == tried(result.possible_shuffles, options.trials)

  sizes = design.group_sizes()
  subjects = design.subject_counts()
  groups = List.filled_by(sizes.size, at => Group {
    size: F64(sizes[at]),
    correction: F64(subjects[at]) / F64(subjects[at] - 1),
  })

  matrix = centered(squares, design.labeling(), groups)
  rounding = Rounding(matrix)
  (observed, p) = run_trials(
    matrix,
    design,
    options,
    trial => analyze(trial, groups, rounding.in_square).sums.unexplained(),
    rounding.share_of_score,
  )

  // The observed groups are each moved whole, so their own distances have no such error.
  analysis = analyze(observed, groups, 0.0)
  Dispersion {
    scatters: analysis.means.map(mean => some(mean * squares.unit)),
    imaginary_count: analysis.imaginary_count,
    f: f_ratio(analysis.sums.between, analysis.sums.within, design),
    p,
    possible_shuffles: design.possible_shuffles(),
    is_exact: design.possible_shuffles() == p.out_of,
    is_rough: subjects.any(count => count < fewest_for_accuracy),
  }
}

// The full matrix of squared distances that the samples would have if each group were moved so that
// its centroid was at the origin.
fn centered(squares: Squares, labeling: [Size], groups: [Group]) -> List<List<F64>> {
  // The mean squared distance from each sample to each group, and from each group to each group.
  var sample_to = List.filled(labeling.size, List.filled(groups.size, 0.0))
  var group_to = List.filled(groups.size, List.filled(groups.size, 0.0))
  for a, own in labeling {
    for b, other in labeling {
      sample_to[a][other] += squares.get(a, b) / groups[other].size
    }

    for other, mean in sample_to[a] { group_to[own][other] += mean / groups[own].size }
  }

  List.filled_by(labeling.size, a => List.filled_by(labeling.size, b => {
    own = labeling[a]
    other = labeling[b]
    between_centroids = group_to[own][other] - (group_to[own][own] + group_to[other][other]) / 2.0
    along_the_move =
      (sample_to[a][other] - sample_to[a][own]) + (sample_to[b][own] - sample_to[b][other])
    squares.get(a, b) + between_centroids - along_the_move
  }))
}

// Each squared distance may be out by `error`.
fn analyze(trial: Trial, groups: [Group], error: F64) -> Analysis {
  (distances, imaginary_count) = distances_to_centroids(trial, groups, error)
  means = group_means(distances, trial.labeling, groups)
  overall = math.sum(distances) / F64(distances.size)
  between = math.sum_of_pairs(means, groups, (mean, group) => group.size * (mean - overall).powi(2))
  within = math.sum_of_pairs(
    distances,
    trial.labeling,
    (distance, group) => (distance - means[group]).powi(2),
  )

  Analysis { means, sums: Sums(between, within, distances), imaginary_count }
}

internal fn Sums.new(between: F64, within: F64, distances: [F64]) -> Sums {
  // Where the distances are all equal, a ratio of two rounding errors could be anything.
  noise = noise_share * math.dot(distances, distances)
  Sums {
    between: if between <= noise { 0.0 } else { between },
    within: if within <= noise { 0.0 } else { within },
  }
}

internal fn Sums.unexplained(self) -> F64 {
  if @between == 0.0 { 1.0 } else { @within / (@within + @between) }
}

// A sample's squared distance to its centroid is its mean squared distance to its group, less half
// the group's mean of those. That can be negative if the distances aren't Euclidean, and then the
// sample is put at the centroid. Also returns how many were.
fn distances_to_centroids(trial: Trial, groups: [Group], error: F64) -> (List<F64>, Size) {
  mean_sums = group_means(trial.group_sums, trial.labeling, groups)
  var distances = List<F64>(), imaginary_count = 0
  for sample, at in trial.labeling {
    excess = trial.group_sums[sample] - mean_sums[at] / 2.0
    noise = max(noise_share * mean_sums[at].abs(), error * groups[at].size)
    if excess < -noise { imaginary_count += 1 }
    distances.push(
      if excess <= noise { 0.0 } else { (excess / groups[at].size * groups[at].correction).sqrt() }
    )
  }

  (distances, imaginary_count)
}

fn group_means(values: [F64], labeling: [Size], groups: [Group]) -> List<F64> {
  var means = List.filled(groups.size, 0.0)
  for sample, group in labeling { means[group] += values[sample] }
  for at, edit mean in means { mean /= groups[at].size }
  means
}

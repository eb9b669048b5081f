// Tests whether some groups are more scattered than others (PERMDISP: Anderson, 2006), by an
// analysis of variance of each sample's distance to its group's centroid.
//
// The groups are first moved onto one centroid, so that where they sit can't matter. Each trial
// then finds its own groups' centroids again. Shuffling just the observed distances to the
// centroids would be cheaper, but gives more false alarms when groups are small.
//
// This is for samples that are all in one block. block_spread.stet has the test for several.

import math
import ./design { Design }
import ./distances { Squares }
import ./numbering { all_places }
import ./probability { Evidence }
import ./shuffles { tried }
import ./trials { Options, Trial, f_ratio, run_trials }

// One subject is its own centroid, and two are always equally far from theirs.
internal const fewest_subjects = 3

// Moving the groups makes the observed trial a little unlike the others. With fewer subjects than
// this in a group, that can give several times as many false alarms as the significance says.
internal const fewest_for_accuracy = 8

// A squared quantity that's this small beside those it came from is only rounding.
const radius_noise_share = 1e-12

// Moving the groups leaves an error of up to this share of the largest squared distance in the
// others. Near 0, its square root would be large enough to break ties between trials.
internal const moving_noise = 1e-14

// A score's error can be this many times that of a typical squared distance, since its radii can be
// far smaller.
const error_growth = 1000.0

// A covariate's effect is often hundreds of scatters, where allowing for that much would change p
// more than rounding does. This covers all but the rare radius that's tiny without being 0.
const adjusted_error_growth = 1.0

// Allowing for more than these shares of a typical squared distance and of a score would make too
// many ties that aren't real.
const most_in_square = 1e-6
const most_in_score = 3e-5

// What rounding may have done to a matrix whose groups have been moved. It's more, the further
// apart they were for their scatter.
internal data Rounding { in_square: F64, share_of_score: F64 }

// `error` is that of the squares that the matrix came from, which is 0 unless they were adjusted.
internal fn Rounding.new(matrix: [List<F64>], error: F64) -> Rounding {
  growth = if error > 0.0 { adjusted_error_growth } else { error_growth }
  total = math.sum_of(matrix, row => math.sum_of(row, square => square.abs()))
  typical = total / F64(matrix.size).powi(2)
  Rounding {
    in_square: max(min(moving_noise, most_in_square * typical), error),
    share_of_score: min(growth * moving_noise / typical, most_in_score),
  }
}

internal data Dispersion {
  scatters: List<F64?>,  // Each group's mean distance to its centroid, if it could be measured.
  imaginary_count: Size,
  f: F64?,
  evidence: Evidence,
  is_rough: Bool,
  is_within_blocks: Bool = false,
  has_fitted_centers: Bool = false,
  matched_count: Size = 0,
  is_from_inside_groups: Bool = false,
  without_widths: List<Text> = [],  // The groups that then take no part in `p`.
  is_fragile: Bool = false,
}

// One subject's samples in one block, and their mean squared distance to their own centroid.
internal data Stay { samples: List<Size>, own_square: F64 }

internal fn stays_of(squares: Squares, design: Design, blocks: [Size]) -> List<Stay> {
  all_places(blocks.size)
    .group_by(at => (design.samples[at].subject, blocks[at]))
    .map((_, samples) => {
      total = math.sum_of(samples, a => math.sum_of(samples, b => squares.get(a, b)))
      Stay { samples, own_square: total / F64(samples.size).powi(2) / 2.0 }
    })
}

// A center is drawn toward the subjects that it's the mean of, which makes a small group look tight
// (Stier et al., 2013). That shortens the way from a subject's own centroid to the center, but not
// its samples' distances to each other, so only the first is scaled up.
//
// Returns what that adds to each of these samples' `squares` to the center, given the subject's
// weight in it.
internal fn Stay.hidden_by(self, pull: F64, squares: [F64]) -> F64 {
  var total = 0.0
  for at in @samples { total += squares[at] }
  (total / F64(@samples.size) - @own_square) * pull / (1.0 - pull)
}

// The sums of squares of one trial's distances to the centroids.
internal data Sums { between: F64, within: F64 }

// The analysis of variance of those distances.
data Analysis { means: List<F64>, sums: Sums, imaginary_count: Size }

internal fn test_spread(squares: Squares, design: Design, options: Options) -> Dispersion {
  claim result.evidence.possible_shuffles == design.possible_shuffles()
  claim result.evidence.p.out_of == tried(result.evidence.possible_shuffles, options.trials)

  sizes = design.group_sizes().map(size => F64(size))
  stays = stays_of(squares, design, List<Size>.filled(design.size(), 0))
  matrix = centered(squares, design.labeling(), sizes)
  rounding = Rounding(matrix, squares.error)
  (observed, ranking) = run_trials(
    matrix,
    design,
    options,
    trial => analyze(trial, sizes, stays, rounding.in_square).sums.unexplained(),
    rounding.share_of_score,
  )

  // The observed groups are each moved whole, so that adds no error to their own distances.
  analysis = analyze(observed, sizes, stays, squares.error)
  Dispersion {
    scatters: analysis.means.map(mean => some(mean * squares.unit)),
    imaginary_count: analysis.imaginary_count,
    f: f_ratio(analysis.sums.between, analysis.sums.within, design),
    evidence: ranking.evidence(design.possible_shuffles()),
    is_rough: design.subject_counts().any(count => count < fewest_for_accuracy),
  }
}

// The full matrix of squared distances that the samples would have if each group were moved so that
// its centroid was at the origin.
fn centered(squares: Squares, labeling: [Size], sizes: [F64]) -> List<List<F64>> {
  // The mean squared distance from each sample to each group, and from each group to each group.
  var sample_to = List.filled(labeling.size, List.filled(sizes.size, 0.0))
  var group_to = List.filled(sizes.size, List.filled(sizes.size, 0.0))
  for a, own in labeling {
    for b, other in labeling { sample_to[a][other] += squares.get(a, b) / sizes[other] }

    for other, mean in sample_to[a] { group_to[own][other] += mean / sizes[own] }
  }

  List.filled_by(labeling.size, a => List.filled_by(labeling.size, b => {
    own = labeling[a]
    other = labeling[b]
    between_centroids = group_to[own][other] - (group_to[own][own] + group_to[other][other]) / 2.0
    along_the_move =
      (sample_to[a][other] - sample_to[a][own]) + (sample_to[b][own] - sample_to[b][other])
    squares.get(a, b) + between_centroids - along_the_move
  }))
}

// Each squared distance may be out by `error`.
fn analyze(trial: Trial, sizes: [F64], stays: [Stay], error: F64) -> Analysis {
  (distances, imaginary_count) = distances_to_centroids(trial, sizes, stays, error)
  means = group_means(distances, trial.labeling, sizes)
  overall = math.sum(distances) / F64(distances.size)
  between = math.sum_of_pairs(means, sizes, (mean, size) => size * (mean - overall).powi(2))
  within = math.sum_of_pairs(
    distances,
    trial.labeling,
    (distance, group) => (distance - means[group]).powi(2),
  )

  Analysis { means, sums: Sums(between, within, distances), imaginary_count }
}

internal fn Sums.new(between: F64, within: F64, distances: [F64]) -> Sums {
  // Where the distances are all equal, a ratio of two rounding errors could be anything.
  noise = radius_noise_share * math.dot(distances, distances)
  Sums {
    between: if between <= noise { 0.0 } else { between },
    within: if within <= noise { 0.0 } else { within },
  }
}

internal fn Sums.unexplained(self) -> F64 {
  if @between == 0.0 { 1.0 } else { @within / (@within + @between) }
}

internal fn Sums.explained(self) -> F64 { 1.0 - @unexplained() }

// A sample's squared distance to its centroid is its mean squared distance to its group, less half
// the group's mean of those. That can be negative if the distances aren't Euclidean, and then the
// sample is put at the centroid. Also returns how many were.
fn distances_to_centroids(
  trial: Trial,
  sizes: [F64],
  stays: [Stay],
  error: F64,
) -> (List<F64>, Size) {
  mean_sums = group_means(trial.group_sums, trial.labeling, sizes)
  squares = List.filled_by(trial.labeling.size, sample => {
    group = trial.labeling[sample]
    (trial.group_sums[sample] - mean_sums[group] / 2.0) / sizes[group]
  })

  noises = List.filled_by(
    sizes.size,
    group => max(radius_noise_share * mean_sums[group].abs() / sizes[group], error),
  )
  var distances = List.filled(squares.size, 0.0), imaginary_count = 0
  for stay in stays {
    group = trial.labeling[stay.samples[0]]
    pull = F64(stay.samples.size) / sizes[group]
    hidden = stay.hidden_by(pull, squares)
    for sample in stay.samples {
      square = squares[sample] + hidden
      if square.abs() * (1.0 - pull) <= noises[group] { continue }
      if square < 0.0 { imaginary_count += 1 } else { distances[sample] = square.sqrt() }
    }
  }

  (distances, imaginary_count)
}

fn group_means(values: [F64], labeling: [Size], sizes: [F64]) -> List<F64> {
  var means = List.filled(sizes.size, 0.0)
  for sample, group in labeling { means[group] += values[sample] }
  for at, edit mean in means { mean /= sizes[at] }
  means
}

// Repeats a comparison with the labels shuffled, and counts how often it's as extreme.

import parallel
import ./design { Design }
import ./probability { Probability, Significance }
import ./shuffles { Shuffles, Trials, tried }

// Labelings that tie in exact arithmetic can differ by rounding, and missing those ties would make
// a result look more unusual than it is. Scores that agree to this share are taken as equal.
const tie_share = 1e-10

// How many trials share one pass over the matrix.
const lanes = 16

// How many labelings are held at once, to be shared among the cores.
const round_size = 64 * lanes

type Lanes = [F64; lanes]

pub data Options { trials: Trials = 10_000, significance: Significance = 0.05, seed: Int = 0 }

// One labeling, and for each sample the sum of its row of the matrix over its own group.
internal data Trial { labeling: List<Size>, group_sums: List<F64> }

// Returns the observed trial, and how unusual it is. `unexplained` scores a trial by the variation
// that its labels leave over, so it's never negative, and a lower score is more extreme.
internal fn run_trials(
  matrix: [List<F64>],
  design: Design,
  options: Options,
  unexplained: pure fn(Trial) -> F64,
) -> (Trial, Probability) {
  claim result.1.out_of == tried(design.possible_shuffles(), options.trials)

  observed = trials_of(matrix, [design.labeling()])[0]
  p = rank_observed(design, options, tie_share, batch => trials_of(matrix, batch).map(unexplained))
  (observed, p)
}

// How unusual the observed labeling is. `score` is like `unexplained`, for a batch of labelings
// that `trials_of` can take at once.
internal fn rank_observed(
  design: Design,
  options: Options,
  share_for_ties: F64,
  score: pure fn([List<Size>]) -> List<F64>,
) -> Probability {
  claim result.out_of == tried(design.possible_shuffles(), options.trials)

  var shuffles = Shuffles(design, options.trials, options.seed)
  [observed] =
    score(next_labelings(edit shuffles, 1)) else panic("there's always an observed labeling")
  limit = observed * (1.0 + share_for_ties)

  out_of = shuffles.total
  var count = 1
  for _ in 1..out_of by round_size {
    labelings = next_labelings(edit shuffles, round_size)
    counts = parallel.map(labelings.chunks(lanes).list(), batch => {
      score(batch).count(unexplained => unexplained <= limit)
    })

    count += counts.sum()
  }

  Probability { count, out_of }
}

fn next_labelings(edit shuffles: Shuffles, most: Size) -> List<List<Size>> {
  var labelings = List<List<Size>>()
  while labelings.size < most and shuffles.next() is some(labeling) { labelings.push(labeling) }
  labelings
}

// Works out several trials side by side, one in each lane, so that the matrix is read once for all.
internal fn trials_of(matrix: [List<F64>], labelings: [List<Size>]) -> List<Trial> {
  require labelings.size <= lanes

  // Groups are held as floats, so that comparing them gives a mask as wide as the sums.
  var groups = List.filled(matrix.size, [0.0; lanes])
  for lane, labeling in labelings {
    for sample, group in labeling { groups[sample][lane] = F64(group) }
  }

  sums =
    List.filled_by(matrix.size, sample => sums_in_group(matrix[sample], groups[sample], groups))
  List.filled_by(labelings.size, lane => Trial {
    labeling: labelings[lane],
    group_sums: sums.map(row => row[lane]),
  })
}

// In each lane, adds up the row's values for the samples that are in the group `own`.
simd fn sums_in_group(row: [F64], own: Lanes, groups: [Lanes]) -> Lanes {
  require row.size <= groups.size

  var sums = [0.0; lanes]
  for sample, value in row {
    for lane in 0..lanes {
      sums[lane] += if groups[sample][lane] == own[lane] { value } else { 0.0 }
    }
  }

  sums
}

// The ratio of an analysis of variance, or none if nothing varies within the groups.
internal fn f_ratio(between: F64, within: F64, design: Design) -> F64? {
  groups = design.group_names.size
  ratio = (between / F64(groups - 1)) / (within / F64(design.size() - groups))
  if ratio.is_finite() { ratio } else { none }
}

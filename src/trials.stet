// Repeats a comparison with the labels shuffled, and counts how often it's as extreme.

import parallel
import ./design { Design }
import ./probability { Evidence, Probability, Significance }
import ./shuffles { Shuffles, Trials, tried }
import ./ties { count_ties, is_repeat }

// Labelings that tie in exact arithmetic can differ by rounding, and missing those ties would make
// a result look more unusual than it is. Scores that agree to this share are taken as equal.
const score_tie_share = 1e-10

// How many trials share one pass over the matrix.
const lanes = 16

// How many labelings are held at once, to be shared among the cores.
const round_size = 64 * lanes

type Lanes = [F64; lanes]

pub data Options { trials: Trials = 10_000, significance: Significance = 0.05, seed: Int = 0 }

// The same, for a side test that only has to tell whether its probability is above the
// significance. That takes a quarter of the trials, within limits that tell it to about a third or
// a tenth.
internal fn Options.for_a_look(self) -> Options {
  wanted = (F64(@trials) / 4.0).clamp(10.0 / @significance, 100.0 / @significance)
  Options { ..self, trials: wanted.to_int_clamped(1, @trials) }
}

// How far a search for what the design allows may go. Asking for few trials mustn't cut it short.
internal fn Options.most_searched(self) -> Trials { max(@trials, Options {}.trials) }

// A score ties with the observed one if it's within this share of it, or within this amount.
internal data Tolerance { share: F64 = score_tie_share, amount: F64 = 0.0 }

// One labeling, and for each sample the sum of its row of the matrix over its own group.
internal data Trial { labeling: List<Size>, group_sums: List<F64> }

// A probability, and for the claims, the labelings that it came from and the score of each.
internal data Ranking {
  p: Probability,
  ties: Probability,  // The share of the trials that tie with the observed one, including itself.
  lowest_p: Probability,  // The share that are known to tie with it whatever the data.
  is_exact: Bool,
  labelings: ProofOnly<List<List<Size>>>,
  scores: ProofOnly<List<F64>>,
}

// Each test counts its own possible shuffles.
internal fn Ranking.evidence(self, possible_shuffles: Int?) -> Evidence {
  Evidence { p: @p, lowest_p: @lowest_p, possible_shuffles, is_exact: @is_exact }
}

// Returns the observed trial, and how unusual it is. `unexplained` scores a trial by the variation
// that its labels leave over, so it's never negative, and a lower score is more extreme.
// `rounding` is the share of a score that may be in doubt because the matrix isn't exact.
internal fn run_trials(
  matrix: [List<F64>],
  design: Design,
  options: Options,
  unexplained: pure fn(Trial) -> F64,
  rounding: F64 = 0.0,
) -> (Trial, Ranking) {
  claim result.1.p.out_of == tried(design.possible_shuffles(), options.trials)

  observed = trials_of(matrix, [design.labeling()])[0]
  ranking = rank_observed(
    design,
    options,
    Tolerance { share: max(score_tie_share, rounding) },
    batch => trials_of(matrix, batch).map(unexplained),
    _ => false,
  )
  (observed, ranking)
}

// How unusual the observed labeling is. `score` is like `unexplained`, for a batch of labelings
// that `trials_of` can take at once, but may be negative. `always_ties` says whether a labeling
// that isn't a repeat of the observed one has the same score whatever the data.
internal fn rank_observed(
  design: Design,
  options: Options,
  tolerance: Tolerance,
  score: pure fn([List<Size>]) -> List<F64>,
  always_ties: pure fn([Size]) -> Bool,
) -> Ranking {
  // Each of the design's shuffles is scored once, in order, so the observed labeling is first.
  claim result.labelings == Shuffles(design, options.trials, options.seed).remaining()
  claim result.labelings.size == result.p.out_of and result.scores.size == result.p.out_of
  claim result.p.out_of == tried(design.possible_shuffles(), options.trials)

  // It counts as one, and so does each other whose score is at most its own, or ties with that.
  spec limit_of_ties =
    result.scores[0] + max(tolerance.share * result.scores[0].abs(), tolerance.amount)
  claim result.p.count == 1 + result.scores[1..].count(other => other <= limit_of_ties)

  claim result.ties.out_of == result.p.out_of

  // A trial that repeats the observed labeling is never taken for one that data could beat.
  claim result.lowest_p.out_of == result.p.out_of
  claim result.lowest_p.count
    >= 1 + result.labelings[1..].count(labeling => is_repeat(labeling, result.labelings[0]))

  var shuffles = Shuffles(design, options.trials, options.seed)
  spec all = shuffles.remaining()
  first = shuffles.next_few(1)
  [observed] = score(first) else panic("there's always an observed labeling")
  slack = max(tolerance.share * observed.abs(), tolerance.amount)
  limit = observed + slack

  var count = 1, tie_count = 1, lowest_count = 1
  spec var scored = first
  spec var later_scores: [F64] = []
  while shuffles.left() > 0 {
    invariant scored + shuffles.remaining() == all
    invariant scored.size == shuffles.total - shuffles.left()
      and later_scores.size == scored.size - 1
    invariant count == 1 + later_scores.count(other => other <= limit)

    labelings = shuffles.next_few(round_size)
    scores = scores_of(labelings, score)
    count += scores.count(other => other <= limit)
    tie_count += scores.count(other => observed - slack <= other <= limit)
    lowest_count += count_ties(labelings, first[0], always_ties)
    spec scored = scored + labelings
    spec later_scores = later_scores + scores
  }

  Ranking {
    p: Probability { count, out_of: shuffles.total },
    ties: Probability { count: tie_count, out_of: shuffles.total },
    lowest_p: Probability { count: lowest_count, out_of: shuffles.total },
    is_exact: shuffles.is_exact(),
    labelings: proof_only(scored),
    scores: proof_only([observed] + later_scores),
  }
}

// Shares the labelings among the cores, in batches.
fn scores_of(labelings: [List<Size>], score: pure fn([List<Size>]) -> List<F64>) -> List<F64> {
  claim result.size == labelings.size

  batches = parallel.map(labelings.chunks(lanes).list(), batch => score(batch))
  List.filled_by(labelings.size, at => batches[at / lanes][at % lanes])
}

// Works out several trials side by side, one in each lane, so that the matrix is read once for all.
internal fn trials_of(matrix: [List<F64>], labelings: [List<Size>]) -> List<Trial> {
  require labelings.size <= lanes

  // Groups are held as floats, so that comparing them gives a mask as wide as the sums.
  var groups = List.filled(matrix.size, [0.0; lanes])
  for lane, labeling in labelings {
    for sample, group in labeling { groups[sample][lane] = F64(group) }
  }

  sums =
    List.filled_by(matrix.size, sample => sums_in_group(matrix[sample], groups[sample], groups))
  List.filled_by(labelings.size, lane => Trial {
    labeling: labelings[lane],
    group_sums: sums.map(row => row[lane]),
  })
}

// In each lane, adds up the row's values for the samples that are in the group `own`.
simd fn sums_in_group(row: [F64], own: Lanes, groups: [Lanes]) -> Lanes {
  require row.size <= groups.size

  var sums = [0.0; lanes]
  for sample, value in row {
    for lane in 0..lanes {
      sums[lane] += if groups[sample][lane] == own[lane] { value } else { 0.0 }
    }
  }

  sums
}

// The ratio of an analysis of variance, or none if nothing varies within the groups.
internal fn f_ratio(between: F64, within: F64, design: Design) -> F64? {
  groups = design.group_names.size
  ratio = (between / F64(groups - 1)) / (within / F64(design.size() - groups))
  if ratio.is_finite() { ratio } else { none }
}

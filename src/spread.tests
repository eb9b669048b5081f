import random
import ./distances { Distances }
import ./drawn { Observation, design_for, drawn_observations }
import ./helpers { cloud, design_of, is_near, on_line, spread_of }
import ./probability { Probability }
import ./shuffles { Shuffles }
import ./spread_model { PlainSpread }
import ./study { Study }
import /test/simulated/measures { Point, euclidean }

test "on a line, it's Levene's test" {
  // The distances to the centroids are 1, 0, 1 and 4, 0, 4, before the correction by √(3/2).
  result = spread_of(on_line([1.0, 2.0, 3.0, 16.0, 20.0, 24.0], "aaabbb"))
  expect is_near(result.f, 6.0 / (34.0 / 3.0 / 4.0))
  expect result.scatters.map(scatter => scatter.group) == ["b", "a"]
  expect is_near(result.scatters[0].mean_distance, 8.0 / 3.0 * F64(1.5).sqrt())
  expect result.verdict == :too_few_shuffles and result.imaginary_count == 0
}

test "without blocks, a group that's twice as wide has twice the scatter" {
  result = spread_of(on_line([1.0, 2.0, 3.0, 4.0, 5.0, 12.0, 14.0, 16.0, 18.0, 20.0], "aaaaabbbbb"))
  expect is_near(result.f, 72.0 / 35.0) and result.p == Probability { count: 26, out_of: 126 }
  expect result.scatters.map(scatter => "{scatter.group} {scatter.mean_distance.to_fixed(2)}")
    == ["b 2.68", "a 1.34"]
  expect result.is_rough
}

test "a difference in spread is told apart from one in place" {
  var rng = random.new(1)
  places = List.filled_by(30, _ => rng.normal())
  options = Options { trials: 200 }

  apart = on_line(List.filled_by(30, at => places[at] + F64(at % 2 * 50)), "ab".repeat(15))
  expect apart.compare(options).verdict == :significant
  expect spread_of(apart, options).verdict == :not_significant

  wider = on_line(List.filled_by(30, at => places[at] * F64(1 + at % 2 * 5)), "ab".repeat(15))
  expect wider.compare(options).verdict == :not_significant
  expect spread_of(wider, options).verdict == :significant
  expect spread_of(wider, options).scatters[0].group == "b"
}

// Each point, less the mean of its group's points.
fn residuals(points: [Point], labeling: [Size]) -> List<Point> {
  List.filled_by(points.size, at => List.filled_by(points[at].size, axis => {
    own = List
      .filled_by(points.size, other => other)
      .filter(other => labeling[other] == labeling[at])
    points[at][axis] - math.sum_of(own, other => points[other][axis]) / F64(own.size)
  }))
}

// Levene's F from coordinates, for samples that are each their own subject.
fn plain_f(points: [Point], labeling: [Size]) -> F64 {
  offsets = residuals(points, labeling)
  radii = List.filled_by(points.size, at => {
    size = F64(labeling.count(group => group == labeling[at]))
    List.filled(1, (math.dot(offsets[at], offsets[at]) * size / (size - 1.0)).sqrt())
  })

  total = math.sum_of(residuals(radii, labeling.map(_ => Size(0))), offset => offset[0].powi(2))
  within = math.sum_of(residuals(radii, labeling), offset => offset[0].powi(2))
  groups = Set.of(labeling).size
  (total - within) / F64(groups - 1) / (within / F64(points.size - groups))
}

test "it agrees with coordinates, however far each group is moved" (seed: Int, moves: [i8; 3]) {
  design = design_of("abcabcabcaab")
  labeling = design.labeling()
  var rng = random.new(seed)
  points = cloud(edit rng, 12, 2)
  moved = List.filled_by(12, at => points[at].map(x => x + F64(moves[labeling[at]])))
  result =
    spread_of(Study(Distances.between(moved, euclidean), design), Options { trials: 12, seed })

  offsets = residuals(points, labeling)
  scores = Shuffles(design, 12, seed).map(shuffled => plain_f(offsets, shuffled))
  expect is_near(result.f, scores[0])
  expect result.p == Probability { count: scores.count(f => f >= scores[0] - 1e-9), out_of: 12 }
}

// In many dimensions, a test that ignored the pull of a small group on its own centroid would call
// that group tighter most of the time.
test "a small group isn't mistaken for a tight one" {
  set_time_limit(120s)
  var rng = random.new(1), alarms = 0
  for seed in 0..1000 {
    study = Study(
      Distances.between(cloud(edit rng, 20, 60), euclidean),
      design_of("aaaa" + "b".repeat(16)),
    )
    if spread_of(study, Options { trials: 20, significance: 0.1, seed }).verdict == :significant {
      alarms += 1
    }
  }

  // 100 are expected, with a standard deviation of 10.
  expect 70 <= alarms <= 130
}

test "groups that are too small are named and left out" {
  places = [1.0, 2.0, 3.0, 50.0, 60.0, 16.0, 20.0, 24.0]
  result = spread_of(on_line(places, "aaaccbbb"))
  expect result.left_out == ["c"] and is_near(result.f, 36.0 / 17.0)
  expect on_line(places, "aaaccbbb", subjects: "ppqrstuv").compare_spread() is none
}

test "a check of a group of fewer than eight says that it's rough" {
  count = each(4, 5, 7, 8)
  places = List.filled_by(count, at => F64(1 + at)) + List.filled_by(8, at => F64(11 + at))
  expect spread_of(on_line(places, "a".repeat(count) + "b".repeat(8))).is_rough == (count < 8)
}

test "rounding isn't taken for a difference in spread" {
  distance = each(0.0, 0.1)
  result = spread_of(Study(Distances.between([0; 8], (_, _) => distance), design_of("aaabbbbb")))
  expect result.f is none and result.p == Probability { count: 56, out_of: 56 }
}

test "a sample that no Euclidean space could hold is counted" {
  // Samples 0 and 2 are further apart than the way through sample 1.
  places = [0.0, 1.0, 2.0, 10.0, 10.0, 11.0]
  result =
    spread_of(Study(Distances.between(places, (a, b) => (a - b) * (a - b)), design_of("aaabbb")))
  expect result.imaginary_count == 1 and result.f is some(f) and f > 0.0
}

test "scores that tie get the same answer when a group is far away" {
  move = each(0.0, 10_000.0)
  near = [2.0, 1.0, 2.0, 2.0, 2.0, 2.0]
  far = [3.0, 0.0, 2.0, 3.0, 0.0, 3.0].map(place => place + move)
  result = spread_of(on_line(near[..] + far, "aaaaaabbbbbb"))
  expect result.p == Probability { count: 25, out_of: 462 } and result.verdict == :not_significant
}

fn expect_same_p(seed: Int, moves: [i8; 3], has_blocks: Bool) {
  var rng = random.new(seed)
  all = drawn_observations(edit rng, 24)
    .map(one => Observation { ..one, block: if has_blocks { one.block } else { 0 } })

  places = all.map(_ => F64(rng.below(4)))
  moved = List.filled_by(all.size, at => places[at] + 40.0 * F64(moves[all[at].group]))
  design = design_for(all)
  near = Distances.between(places, (a, b) => (a - b).abs())
  far = Distances.between(moved, (a, b) => (a - b).abs())
  before = spread_of(Study(near, design), Options { trials: 200, seed })
  after = spread_of(Study(far, design), Options { trials: 200, seed })
  if after.p == before.p {
    expect after.verdict == before.verdict
    return
  }

  // Rarely, a run has a score that's nearly a tie, or a radius that's nearly 0, which
  // NOTES.md lets rounding decide. No real tie may be lost.
  plain = PlainSpread(all, near, span: (moved.max() else 0.0) - (moved.min() else 0.0))
  scores = Shuffles(design, 200, seed).map(labeling => plain.trial(labeling).unexplained)
  expect scores.count(score => score <= scores[0] * (1.0 + 1e-9))
    <= after.p.count
    <= scores.count(score => score <= scores[0] * (1.0 + 3e-5))
}

test "moving the groups doesn't change p, in any design and however many scores tie" (
  seed: Int,
  moves: [i8; 3],
  has_blocks: Bool,
) {
  expect_same_p(seed, moves, has_blocks)
}

test "that holds for ties that rounding once broke, a near tie and a radius of nearly 0" {
  expect_same_p(each(67_108_867, 67_112_896, 67_130_014), [-36, 85, 0], true)
  expect_same_p(-26_029_581_710, [-1, 0, -10], true)
}

test "a group of few subjects isn't wider for their repeated samples" {
  places = List.filled_by(100, at => [-2.0, -1.0, 1.0, 2.0][at % 4])
  design = Design(
    List.filled_by(100, at => if at < 20 { "a" } else { "b" }),
    subjects: List.filled_by(100, at => "{at / 4}"),
  )

  result = spread_of(Study(Distances.between(places, (a, b) => (a - b).abs()), design), Options {
    trials: 200,
  })

  expect result.scatters.size == 2
  expect result.scatters.all(scatter => is_near(scatter.mean_distance, 1.5))
  expect result.verdict == :not_significant and result.is_rough
}

// This doesn't look at how the scatters are corrected.
test "every group has its true scatter, whatever its number of subjects and of samples for each" (
  seed: Int,
) {
  var rng = random.new(seed)
  likeness = rng.float()
  var all = List<Observation>()
  for group in 0..2 {
    visits = rng.between(1, 4)
    for _ in 0..rng.between(3, 8) {
      all.grow_by(visits, Observation { group, block: 0, subject: all.size })
    }
  }

  // Each subject and each sample is off the true center along an axis of its own, as noise is in
  // very many dimensions. So every sample is 1 from that center.
  distances = Distances.between(all, (a, b) => {
    (2.0 - if a.subject == b.subject { 2.0 * likeness } else { 0.0 }).sqrt()
  })

  result = spread_of(Study(distances, design_for(all)), Options { trials: 1 })
  expect result.scatters.all(scatter => is_near(scatter.mean_distance, 1.0))
}

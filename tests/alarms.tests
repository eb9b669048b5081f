// Rule 5: labels that mean nothing are significant no more often than the significance says.
import random
import /src/design { Design }
import /src/distances { Distances }
import /src/drawn {
  Geometry, Observation, Percent, design_for, drawn_covariates, drawn_distances,
  drawn_with_few_shuffles,
}
import /src/helpers { spread_of }
import /src/results { PairComparison }
import /src/shuffles { Shuffles }
import /src/study { Study }
import /src/trials { Options }

// The same samples under each labeling that their design allows. If the labels mean nothing, each
// of these was equally likely to be the observed one.
fn relabelings(all: [Observation]) -> List<List<Observation>> {
  design = design_for(all)
  Shuffles(design, 10_000, 0).map(labeling => List.filled_by(all.size, at => Observation {
    ..all[at],
    group: design.group_names[labeling[at]].to_int() else panic("it's a number"),
  }))
}

test "at most that share of a design's labelings is significant, whatever the distances" (
  seed: Int,
  geometry: Geometry,
  percent: Percent,
) {
  var rng = random.new(seed)
  all = drawn_with_few_shuffles(edit rng, 40)
  distances = drawn_distances(edit rng, all.size, geometry)
  options = Options { significance: F64(percent) / 100.0 }
  studies = relabelings(all).map(labeled => Study(distances, design_for(labeled)))
  alarms = studies.count(study => study.compare(options).verdict is :significant)
  expect 100 * alarms <= percent * studies.size
}

test "that holds with covariates too, since each labeling is as likely whatever they are" (
  seed: Int,
  geometry: Geometry,
  percent: Percent,
) {
  var rng = random.new(seed)
  all = drawn_with_few_shuffles(edit rng, 40)
  distances = drawn_distances(edit rng, all.size, geometry)
  covariates = drawn_covariates(edit rng, all).covariates
  options = Options { significance: F64(percent) / 100.0 }
  studies = relabelings(all)
    .map(labeled => Study(distances, design_for(labeled)).with_covariates(covariates))
  alarms = studies.count(study => study.compare(options).verdict is :significant)
  expect 100 * alarms <= percent * studies.size
}

// The check of spread isn't exact, so it may warn instead. The groups are small, but the warning of
// that doesn't count here.
test "at most six fifths of that share is unequally scattered with no warning, whatever the data" (
  seed: Int,
  geometry: Geometry?,
  has_covariates: Bool,
  percent: Percent,
) {
  var rng = random.new(seed)
  all = drawn_with_few_shuffles(edit rng, 40)
  distances = if geometry is some(kind) {
    drawn_distances(edit rng, all.size, kind)
  } else {
    places = all.map(_ => if rng.chance(0.2) { 100.0 } else { F64(rng.below(2)) })
    Distances.between(places, (a, b) => (a - b).abs())
  }

  covariates = if has_covariates { drawn_covariates(edit rng, all).covariates } else { [] }
  options = Options { significance: F64(percent) / 100.0 }
  studies = relabelings(all)
    .map(labeled => Study(distances, design_for(labeled)).with_covariates(covariates))
  alarms = studies.count(study => {
    spread = spread_of(study, options)
    spread.verdict is :significant and not spread.is_fragile
  })

  expect 500 * alarms <= 6 * percent * studies.size
}

// The group that really differs, in the tests that have one.
const apart = 9

fn is_false_alarm(pair: PairComparison) -> Bool {
  pair.verdict is :significant and pair.first != "{apart}" and pair.second != "{apart}"
}

test "at most that share has any significant pair, even beside a group that really differs" (
  seed: Int,
  has_group_apart: Bool,
  percent: Percent,
) {
  var rng = random.new(seed)
  all = drawn_with_few_shuffles(edit rng, 60)
  extra = List.filled_by(if has_group_apart { 3 } else { 0 }, at => Observation {
    group: apart,
    block: all[at].block,
    subject: 100 + at,
  })

  places = all.map(_ => rng.normal()) + extra.map(_ => 100.0 + rng.normal())
  distances = Distances.between(places, (a, b) => (a - b).abs())
  options = Options { significance: F64(percent) / 100.0 }
  studies = relabelings(all).map(labeled => Study(distances, design_for(labeled + extra)))
  alarms = studies.count(study => study.compare_pairs(options).any(is_false_alarm))
  expect 100 * alarms <= percent * studies.size
}

// Four groups at two sites that are far apart and hold them unevenly. Each subject is measured
// twice, with almost the same value. `place` gives a subject's offset from its site, by its group.
fn simulated_pairs(edit rng: random.Rng, place: fn(u8, F64) -> F64) -> List<PairComparison> {
  groups = "aaaaabbbccccddd" + "aaabbbbbccccddddd"
  offsets = groups.bytes.map(group => place(group, rng.normal()))
  size = 2 * groups.size
  places =
    List.filled_by(size, at => F64(Int(at / 2 >= 15) * 10) + offsets[at / 2] + 0.2 * rng.normal())
  design = Design(
    List.filled_by(size, at => "{Char(groups[at / 2])}"),
    blocks: List.filled_by(size, at => "{at / 2 >= 15}"),
    subjects: List.filled_by(size, at => "{at / 2}"),
  )

  study = Study(Distances.between(places, (a, b) => (a - b).abs()), design)
  study.compare_pairs(Options { trials: 60, significance: 0.2, seed: rng.below(1_000_000) })
}

fn significant_pairs(pairs: [PairComparison]) -> List<Text> {
  pairs.filter(pair => pair.verdict is :significant).map(pair => pair.first + pair.second)
}

test "with random shuffles, about that share of studies has any false alarm among its pairs" {
  set_time_limit(120s)

  // Where a, b, c and d are, how wide d is, and the pairs that really differ.
  (centers, width, real): ([F64; 4], F64, List<Text>) = each(
    ([0.0, 0.0, 0.0, 0.0], 1.0, []),
    ([0.0, 0.0, 0.0, 40.0], 5.0, ["ad", "bd", "cd"]),
    ([0.0, 0.0, 40.0, 40.0], 1.0, ["ac", "ad", "bc", "bd"]),
  )

  var rng = random.new(1), alarms = 0, all_found = 0
  for _ in 0..400 {
    found = significant_pairs(simulated_pairs(edit rng, (group, noise) => {
      centers[group - 'a'] + noise * if group == 'd' { width } else { 1.0 }
    }))

    if found.any(pair => not real.has(pair)) { alarms += 1 }
    if real.all(pair => found.has(pair)) { all_found += 1 }
  }

  // At most 80 are expected, with a standard deviation of 8. Holm's method gives a few less.
  expect 45 <= alarms <= 100
  expect all_found >= 380
}

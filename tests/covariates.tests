// Rules 8 to 11: what can be changed without changing a study's results. These don't look at how
// the covariates are fitted.
import random
import /src/covariate_model { indicators }
import /src/covariates { Covariate }
import /src/distances { Distances }
import /src/drawn { Observation, design_for, drawn_any, drawn_covariates }
import /src/helpers { cloud, is_near, spread_of }
import /src/study { Study }
import /src/trials { Options }
import /test/simulated/measures { Point, euclidean }

// At so lenient a level, more of these small designs are decided, and sooner.
const options = Options { trials: 40, significance: 0.5 }

fn study_of(all: [Observation], points: [Point], covariates: [Covariate]) -> Study {
  Study(Distances.between(points, euclidean), design_for(all)).with_covariates(covariates)
}

// Tenths aren't exact as floats, and so few different ones make many ties.
fn drawn_points(edit rng: random.Rng, size: Size) -> List<Point> {
  if rng.chance(0.5) { return cloud(edit rng, size, 3) }
  List.filled_by(size, _ => [F64(rng.below(4)) / 10.0])
}

// Adds an effect in proportion to each column, of about this size.
fn with_effects(
  edit rng: random.Rng,
  points: [Point],
  columns: [List<F64>],
  size: F64,
) -> List<Point> {
  var moved = copy points
  for column in columns {
    slopes = points[0].map(_ => size * rng.normal())
    for at, edit point in moved {
      for axis, edit x in point { x += slopes[axis] * column[at] }
    }
  }

  moved
}

// How much rounding may change a result when the samples are moved.
const rounding = 1e-4

fn expect_same_groups(one: Study, other: Study) {
  (before, after) = (one.compare(options), other.compare(options))
  expect is_near(after.explained, before.explained, rounding)
    and is_near(after.pseudo_f, before.pseudo_f, rounding)
  expect after.p == before.p and after.possible_shuffles == before.possible_shuffles
  expect after.verdict == before.verdict and after.obstacle == before.obstacle

  other_pairs = other.compare_pairs(options)
  for at, pair in one.compare_pairs(options) {
    found = other_pairs[at]
    expect is_near(found.explained, pair.explained, rounding)
      and is_near(found.pseudo_f, pair.pseudo_f, rounding)
    expect found.adjusted_p == pair.adjusted_p and found.possible_shuffles == pair.possible_shuffles
    expect found.verdict == pair.verdict and found.obstacle == pair.obstacle
  }
}

// `plain` is the first study without its covariates.
fn expect_same_spread(one: Study, other: Study, plain: Study) {
  found = other.compare_spread(options)
  before = one.compare_spread(options) else {
    expect found is none
    return
  }

  after = found else panic("the groups are as large")

  // Covariates that add nothing leave the plain check, whose wider allowance for ties can change p.
  if plain.compare_spread(options) != before {
    expect after.p == before.p and after.verdict == before.verdict
  }

  expect is_near(after.f, before.f, rounding)
  expect after.left_out == before.left_out and after.matched_count == before.matched_count
  expect after.imaginary_count == 0
  for at, scatter in before.scatters {
    expect is_near(after.scatters[at].mean_distance, scatter.mean_distance, rounding)
  }
}

test "an effect in proportion to the covariates changes no test" (seed: Int) {
  var rng = random.new(seed)
  all = drawn_any(edit rng)
  drawn = drawn_covariates(edit rng, all)
  points = drawn_points(edit rng, all.size)
  before = study_of(all, points, drawn.covariates)
  after = study_of(all, with_effects(edit rng, points, drawn.columns, 10.0), drawn.covariates)
  expect_same_groups(before, after)
  expect_same_spread(before, after, study_of(all, points, []))
}

test "nor does a covariate's unit or zero, or giving labels as columns of numbers" (
  seed: Int,
  power: i8,
  zero: i8,
) {
  var rng = random.new(seed)
  all = drawn_any(edit rng)
  drawn = drawn_covariates(edit rng, all)
  points = drawn_points(edit rng, all.size)
  unit = F64(-10.0).powi(power)
  changed = List.filled_by(drawn.columns.size, at => {
    Covariate.numeric("{at}", drawn.columns[at].map(value => unit * (value + F64(zero))))
  })

  (before, after) = (study_of(all, points, drawn.covariates), study_of(all, points, changed))
  expect_same_groups(before, after)
  expect_same_spread(before, after, study_of(all, points, []))
}

fn expect_groups_can_move(seed: Int) {
  var rng = random.new(seed)
  all = drawn_any(edit rng)
  drawn = drawn_covariates(edit rng, all)
  points = drawn_points(edit rng, all.size)
  moved = with_effects(edit rng, points, indicators(all.map(one => one.group)), 100.0)
  expect_same_spread(
    study_of(all, points, drawn.covariates),
    study_of(all, moved, drawn.covariates),
    study_of(all, points, []),
  )
}

test "moving whole groups doesn't change the check of spread" (seed: Int) {
  expect_groups_can_move(seed)
}

test "too wide an allowance for rounding once made a tie here" {
  expect_groups_can_move(2_258_632_712)
}

test "rounding once decided how alike a subject's samples are here" {
  expect_groups_can_move(2_686_976)
}

test "moving whole blocks changes neither the overall test nor a pair" (seed: Int) {
  var rng = random.new(seed)
  all = drawn_any(edit rng)
  drawn = drawn_covariates(edit rng, all)
  points = drawn_points(edit rng, all.size)
  moved = with_effects(edit rng, points, indicators(all.map(one => one.block)), 100.0)
  expect_same_groups(
    study_of(all, points, drawn.covariates),
    study_of(all, moved, drawn.covariates),
  )
}

test "nor does a constant, a copy, or a covariate that's fixed within each block" (
  seed: Int,
  has_others: Bool,
) {
  var rng = random.new(seed)
  all = drawn_any(edit rng)
  drawn = drawn_covariates(edit rng, all)
  points = drawn_points(edit rng, all.size)
  var idle: List<Covariate> = [
    Covariate.numeric("constant", all.map(_ => 0.3)),
    Covariate.numeric("altitude", all.map(one => F64(one.block).sqrt())),
    Covariate.labeled("region", all.map(one => "{one.block / 2}")),
  ]

  if has_others {
    idle.push(Covariate.numeric("copy", drawn.columns[0].map(x => 1.8 * x + 32.0)))
  }

  others = if has_others { drawn.covariates } else { [] }
  (before, after) = (study_of(all, points, others), study_of(all, points, idle + others))
  expect_same_groups(before, after)
  expect is_near(
    after.compare(options).explained_by_covariates,
    before.compare(options).explained_by_covariates,
    rounding,
  )
}

// b lies deeper, and each sample is `slope` times its depth plus noise of about 1, which is normal
// or else one of three values.
fn steep(slope: F64, seed: Int, has_ties: Bool, effect: F64) -> Study {
  var rng = random.new(seed)
  all = List.filled_by(100, at => Observation { group: at % 2, block: 0, subject: at })
  depths = all.map(one => F64(one.group) + if has_ties { F64(rng.below(3)) } else { rng.normal() })
  points = List<Point>.filled_by(100, at => {
    noise = if has_ties { 1.2 * F64(rng.below(3)) } else { rng.normal() }
    [slope * depths[at] + effect * F64(at % 2) + noise]
  })

  study_of(all, points, [Covariate.numeric("depth", depths)])
}

test "rounding matters no sooner than METHODS.md says" {
  (seed, has_ties) = (each(1, 2), each(true, false))
  asked = Options { trials: 500 }
  flat = steep(0.0, seed, has_ties, 0.0)
  (before, after) = (flat.compare(asked), steep(1e4, seed, has_ties, 0.0).compare(asked))
  expect (after.explained - before.explained).abs() < 1e-7 and after.p == before.p
  expect steep(1e6, seed, has_ties, 1.5).compare(asked).verdict == :significant

  spread = spread_of(flat, asked).p
  expect (spread_of(steep(100.0, seed, has_ties, 0.0), asked).p.count - spread.count).abs() <= 1
  expect (spread_of(steep(1e3, seed, has_ties, 0.0), asked).p.value() - spread.value()).abs()
    < 0.005
}

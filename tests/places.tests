// Rules 9 and 10, for distances that aren't Euclidean.
import math
import permanova { Covariate, Distances, Options, Probability, Report, Study, analyze }
import random
import /src/covariate_model { indicators }
import /src/drawn { Drawn, design_for, drawn_any, drawn_covariates }
import /src/helpers { cloud, design_of }
import /test/simulated/measures { Point, euclidean, manhattan }

const of_blocks =
  "The distances aren't Euclidean, so this study's results can depend on where the blocks sit."

// `move` is added to every x at the second site.
fn two_sites(move: F64, measure: fn(Point, Point) -> F64) -> Report {
  digits = [96, 73, 66, 65, 74, 48, 54, 44, 94, 51, 82, 64, 58, 66, 55, 77]
  points = List<Point>.filled_by(16, at => [
    F64(digits[at] / 10) + move * F64(at / 8),
    F64(digits[at] % 10),
  ])
  analyze(
    Study(Distances.between(points, measure), design_of("aaaabbbbaaaabbbb", "1111111122222222"))
  )
}

test "with Manhattan distances, a report says that where the blocks sit can matter" {
  (move, explained, count) = each((0.0, "0.254", 71), (100.0, "-0.708", 2122))
  report = two_sites(move, manhattan)
  expect report.overall.explained.to_fixed(3) == explained
  expect report.overall.p == Probability { count, out_of: 2450 }
  expect "{report}".contains(of_blocks)
}

test "with Euclidean ones it doesn't matter, and there's no such warning" {
  report = two_sites(each(0.0, 100.0), euclidean)
  expect report.overall.explained.to_fixed(3) == "0.263"
  expect report.overall.p == Probability { count: 46, out_of: 2450 }
  expect not "{report}".contains("Euclidean")
}

test "the warning is given however far a site is moved" {
  expect is_warned(two_sites(each(1e3, 1e6, 1e9, 1e12), manhattan))
}

test "it names the covariates' effects if there are any" {
  (blocks, causes) = each(
    ("", "on the covariates' effects."),
    ("1122", "on where the blocks sit and on the covariates' effects."),
  )

  corners: List<Point> = [[0.0, 0.0], [0.0, 1.0], [1.0, 0.0], [1.0, 1.0]]
  study = Study(Distances.between(corners, manhattan), design_of("abab", blocks))
    .with_covariates([Covariate.numeric("age", [1.0, 2.0, 4.0, 8.0])])
  expect "{analyze(study)}".contains("results can depend {causes}\n")
}

type Measure = straight | city_blocks | largest_step

fn distance(measure: Measure, a: Point, b: Point) -> F64 {
  match measure {
    :straight => euclidean(a, b)
    :city_blocks => manhattan(a, b)
    :largest_step => max((a[0] - b[0]).abs(), (a[1] - b[1]).abs())
  }
}

fn is_warned(report: Report) -> Bool {
  is_said = "{report}".contains("this study's results can depend on")
  expect report.overall.may_depend_on_places == is_said
  expect report.pairs.all(pair => pair.may_depend_on_places == is_said)
  if report.spread is some(spread) { expect spread.may_depend_on_places == is_said }
  is_said
}

fn shares(report: Report) -> List<F64> {
  [report.overall.explained] + report.pairs.map(pair => pair.explained)
}

// This doesn't look at how the distances are examined.
test "if moving the blocks or adding a covariate's effect changes a share, a report has warned of it" (
  seed: Int,
  measure: Measure,
  has_covariates: Bool,
) {
  var rng = random.new(seed)
  all = drawn_any(edit rng)
  drawn = if has_covariates {
    drawn_covariates(edit rng, all)
  } else {
    Drawn { covariates: [], columns: [] }
  }

  points = cloud(edit rng, all.size, 2)

  var moved = copy points
  size = F64(10.0).powi(rng.between(0, if has_covariates { 2 } else { 5 }))
  for column in indicators(all.map(one => one.block)) + drawn.columns {
    slopes = [size * rng.normal(), if rng.chance(0.5) { size * rng.normal() } else { 0.0 }]
    for at, edit point in moved {
      for axis, edit x in point { x += slopes[axis] * column[at] }
    }
  }

  var reports = List<Report>()
  for own in [points, moved] {
    study = Study(Distances.between(own, (a, b) => distance(measure, a, b)), design_for(all))
    reports.push(analyze(study.with_covariates(drawn.covariates), Options { trials: 1 }))
  }

  change = math.sum_of_pairs(shares(reports[0]), shares(reports[1]), (a, b) => (a - b).abs())
  if change > 0.01 { expect reports.any(is_warned) }

  has_places = has_covariates or all.any(one => one.block != all[0].block)
  if measure is :straight or not has_places { expect not reports.any(is_warned) }
}

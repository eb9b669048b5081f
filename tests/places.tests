// Rules 9 and 10, for distances that aren't Euclidean.
import permanova { Distances, Probability, Report, Study, analyze }
import /src/helpers { Point, design_of, euclidean, manhattan }

const of_blocks =
  "The distances aren't Euclidean, so these results can depend on where the blocks sit."

// `move` is added to every x at the second site.
fn two_sites(move: F64, measure: fn(Point, Point) -> F64) -> Report {
  digits = [96, 73, 66, 65, 74, 48, 54, 44, 94, 51, 82, 64, 58, 66, 55, 77]
  points = List<Point>.filled_by(16, at => [
    F64(digits[at] / 10) + move * F64(at / 8),
    F64(digits[at] % 10),
  ])
  analyze(
    Study(Distances.between(points, measure), design_of("aaaabbbbaaaabbbb", "1111111122222222"))
  )
}

test "with Manhattan distances, a report says that where the blocks sit can matter" {
  (move, explained, count) = each((0.0, "0.254", 71), (100.0, "-0.708", 2122))
  report = two_sites(move, manhattan)
  expect report.overall.explained.to_fixed(3) == explained
  expect report.overall.p == Probability { count, out_of: 2450 }
  expect "{report}".contains(of_blocks)
}

test "with Euclidean ones it doesn't matter, and there's no such warning" {
  report = two_sites(each(0.0, 100.0), euclidean)
  expect report.overall.explained.to_fixed(3) == "0.263"
  expect report.overall.p == Probability { count: 46, out_of: 2450 }
  expect not "{report}".contains("Euclidean")
}

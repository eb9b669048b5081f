import ./helpers { cloud }
import ./numbering { all_places }
import /test/simulated/measures { Point, euclidean, manhattan }

// The samples take turns at two sites, and the second site is moved along the first few axes.
fn passes(points: [Point], move: F64, measure: fn(Point, Point) -> F64, axes: Size = 1) -> Bool {
  samples = all_places(points.size)
  moved =
    samples.map(at => points[at][..axes].map(x => x + move * F64(at % 2)) + points[at][axes..])
  shape_of(Distances.between(moved, measure), samples, samples.map(at => Size(at % 2)))
    != :not_euclidean
}

// Whole numbers often coincide, or lie on a line.
fn drawn_points(edit rng: random.Rng, size: Size) -> List<Point> {
  points = cloud(edit rng, size, rng.between(1, 40))
  if rng.chance(0.5) { points } else { points.map(point => point.map(x => x.round())) }
}

test "the distances between any points pass, in any unit and however far apart" (seed: Int) {
  var rng = random.new(seed)
  points = drawn_points(edit rng, rng.between(1, 30))
  unit = F64(10.0).powi(rng.between(-200, 200))
  expect passes(points, F64(10.0).powi(rng.between(0, 12)), (a, b) => unit * euclidean(a, b))
}

test "so they do in single precision, or with errors of a millionth of the largest" (seed: Int) {
  var rng = random.new(seed)
  points = cloud(edit rng, rng.between(10, 30), rng.between(1, 5))

  // Less is taken for rounding if the sites are further apart for their width than this.
  first_site = List.filled_by(points.size / 2, at => points[2 * at])
  width = first_site.map(point => euclidean(point, points[0])).max() else panic("it has points")
  expect passes(points, 80.0 * width, (a, b) => F64(F32(euclidean(a, b))))
  expect passes(points, 10.0 * width, (a, b) => {
    euclidean(a, b) + 1e-5 * width * (1e4 * a[0] * b[0]).sin()
  })
}

test "Manhattan distances don't, however far apart the sites are" (seed: Int) {
  var rng = random.new(seed)
  points = cloud(edit rng, 30, rng.between(2, 5))
  expect not passes(points, F64(10.0).powi(rng.between(0, 14)), manhattan, rng.between(1, 2))
}

test "nor do three samples that are a little further apart than a line allows" {
  ends = each(2.0, 2.001)
  distances = Distances.from_condensed([1.0, ends, 1.0])
  expect (shape_of(distances, [0, 1, 2], [0, 0, 0]) is :euclidean) == (ends == 2.0)
}

test "every sample of a large study is examined" {
  odd_one = each(0, 1, 200, 400)
  var rng = random.new(1)
  points = cloud(edit rng, 401, 2)
  expect passes(points, 0.0, euclidean)
  expect not passes(points, 0.0, (a, b) => {
    if a == points[odd_one] or b == points[odd_one] { manhattan(a, b) } else { euclidean(a, b) }
  })
}

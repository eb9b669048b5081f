const nan = 0.0 / 0.0

fn gap(a: F64, b: F64) -> F64 { (a - b).abs() }

test "the three ways to give distances agree" (points: List<i8>) {
  places = points.map(point => F64(point))
  var condensed = List<F64>()
  for a, place in places {
    condensed.extend(places[a + 1..].map(other => gap(place, other)))
  }

  distances = Distances.between(places, gap)
  expect distances.size() == places.size
  expect Distances.from_matrix(places.map(a => places.map(b => gap(a, b)))) == distances
  if not places.is_empty() { expect Distances.from_condensed(condensed) == distances }
  for a in 0..places.size {
    for b in 0..places.size { expect distances.get(a, b) == gap(places[a], places[b]) }
  }
}

test "what can't be a distance is refused, with its place" {
  expect Distances.from_condensed([1.0, 2.0]) fails :not_a_triangle(2)
  expect Distances.from_condensed([1.0, nan, 2.0]) fails :not_finite(0, 2)
  expect Distances.from_condensed([1.0, 2.0, F64.infinity()]) fails :not_finite(1, 2)
  expect Distances.from_condensed([1.0, 2.0, -0.5]) fails :negative(1, 2)
}

test "a matrix has to be square and symmetric, with zeros on its diagonal" {
  expect Distances.from_matrix([[0.0, 1.0], [1.0]]) fails :not_square(1)
  expect Distances.from_matrix([[0.0, 1.0], [1.1, 0.0]]) fails :not_symmetric(0, 1)
  expect Distances.from_matrix([[0.0, 1.0], [nan, 0.0]]) fails :not_finite(0, 1)
  expect Distances.from_matrix([[0.0, 1.0], [1.0, nan]]) fails :not_finite(1, 1)

  // A matrix of similarities is an easy mistake.
  expect Distances.from_matrix([[1.0, 0.2], [0.2, 1.0]]) fails :not_zero_to_itself(0)
}

test "rounding errors in a matrix are forgiven" {
  distances = Distances.from_matrix([[1e-16, 0.3, -2e-16], [0.1 + 0.2, 0.0, 0.3], [0.0, 0.3, 0.0]])
  expect distances == Distances.from_condensed([0.3, 0.0, 0.3])
}

test "so are those of single precision, but nothing much larger" {
  expect Distances.from_matrix([[0.0, 0.3], [0.30000004, 0.0]]) succeeds
  expect Distances.from_matrix([[0.0, 0.3], [0.30001, 0.0]]) fails :not_symmetric(0, 1)
}

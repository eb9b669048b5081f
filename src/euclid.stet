// Finds out whether distances are Euclidean, which means that some points would have them.

import math
import random
import ./distances { Distances, input_rounding_share }
import ./numbering { places_by_label }

// The work grows with the cube of the samples, so more than this many are examined in several lots.
const most_in_lot = 200

// The squares of exact distances can still be out by this share of the largest.
const arithmetic_share = 1e-14

// An error isn't taken for rounding if it's over this share of the largest square inside a set.
const most_error_in_set = 1e-3

// If the largest distance inside a set is under this share of the largest of all, then arithmetic
// leaves errors of about a hundredth of its samples' squares in those between the sets.
const least_set_width = 3e-7

internal type Shape =
  | euclidean
  | not_euclidean
  | too_far_apart  // Each set is Euclidean, but rounding hides whether they are together.

// Whether the distances between these samples are Euclidean, apart from rounding. `sets` has a
// label for each. Otherwise, moving the sets far enough apart would let any distances pass as
// rounded.
internal fn shape_of(distances: Distances, samples: [Size], sets: [Size]) -> Shape {
  var largest = 0.0, inside = 0.0
  for b, set in sets {
    for a in 0..b {
      distance = distances.get(samples[a], samples[b])
      largest = max(largest, distance)
      if sets[a] == set { inside = max(inside, distance) }
    }
  }

  if largest == 0.0 { return :euclidean }
  allowed = min(most_error_in_set * (inside / largest).powi(2), 2.0 * input_rounding_share)
  if not fits(distances, samples, largest, max(allowed, arithmetic_share)) { return :not_euclidean }
  if allowed >= arithmetic_share or inside == 0.0 { return :euclidean }

  if not places_by_label(sets)
      .all(own => fits(distances, own.map(at => samples[at]), inside, 2.0 * input_rounding_share)) {
    return :not_euclidean
  }

  if inside < least_set_width * largest { :too_far_apart } else { :euclidean }
}

// Whether each lot of the samples could be points, if each square in this unit may be out by
// `error`.
fn fits(distances: Distances, samples: [Size], unit: F64, error: F64) -> Bool {
  var shuffled = copy samples, rng = random.new(0)
  rng.shuffle(edit shuffled)
  shuffled.chunks(samples.size.ceil_div(samples.size.ceil_div(most_in_lot))).all(lot => {
    // Adding this much to every square makes up for the worst that such errors could do together.
    slack = error * F64(lot.size)
    has_points(lot.size, (a, b) => (distances.get(lot[a], lot[b]) / unit).powi(2) + slack)
  })
}

// Places each sample in turn, with the first at the origin and a new axis for each other. That's
// Cholesky's method, and it fails if a sample would need a negative square along its own axis.
fn has_points(count: Size, square: fn(Size, Size) -> F64) -> Bool {
  to_first = List.filled_by(count - 1, at => square(0, at + 1))
  var points = List<List<F64>>()
  for b, own in to_first {
    var point = List<F64>()
    for a, earlier in points {
      product = (own + to_first[a] - square(a + 1, b + 1)) / 2.0
      point.push((product - math.dot(point, earlier[..a])) / earlier[a])
    }

    left = own - math.dot(point, point)
    if left <= 0.0 { return false }
    point.push(left.sqrt())
    points.push(point)
  }

  true
}

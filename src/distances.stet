// The distances between samples, checked as they come in.

import math

// Programs that fill in a whole matrix often leave it slightly lopsided, or its diagonal slightly
// off zero, most of all in single precision. An error of up to this share of the largest distance
// is taken for rounding.
internal const input_rounding_share = 1e-6

// How unlike every two samples are. Samples are numbered from 0.
pub type Distances {
  // Row i has the distances from sample i to the samples before it.
  rows: List<List<F64>>,
}

pub type DistanceError =
  | not_square(Int)      // This row has the wrong length.
  | not_a_triangle(Int)  // No number of samples has this many pairs.
  | not_finite(Int, Int)
  | negative(Int, Int)
  | not_symmetric(Int, Int)
  | not_zero_to_itself(Int)

DistanceError is Shown {
  fn text(self) -> Text {
    match self {
      :not_square(row) => "row {row} doesn't have one distance for each sample"
      :not_a_triangle(count) => "{count} distances can't be one for each pair of samples"
      :not_finite(a, b) => "the distance between samples {a} and {b} isn't a finite number"
      :negative(a, b) => "the distance between samples {a} and {b} is negative"
      :not_symmetric(a, b) =>
        "the distance from sample {a} to {b} isn't the same as from {b} to {a}"
      :not_zero_to_itself(sample) => "the distance from sample {sample} to itself isn't zero"
    }
  }
}

// Calls `measure` once for each pair of samples, with the earlier one first.
pub fn Distances.between<T: Any>(samples: [T], measure: fn(T, T) -> F64) -> Distances
    fails DistanceError {
  Distances.of_pairs(samples.size, (a, b) => measure(samples[a], samples[b]))
}

// Reads a square, symmetric matrix with zeros on its diagonal.
pub fn Distances.from_matrix(matrix: [List<F64>]) -> Distances fails DistanceError {
  if matrix.find_where(row => row.size != matrix.size) is some(row) {
    fail DistanceError.not_square(row)
  }

  distances = Distances.of_pairs(matrix.size, (a, b) => matrix[a][b])
  tolerance = input_rounding_share * largest_in(distances.rows)
  for b, row in matrix {
    for a in 0..=b {
      if not row[a].is_finite() { fail DistanceError.not_finite(a, b) }
      if (row[a] - distances.get(a, b)).abs() > tolerance {
        fail if a == b {
          DistanceError.not_zero_to_itself(a)
        } else {
          DistanceError.not_symmetric(a, b)
        }
      }
    }
  }

  distances
}

// Reads one distance for each pair, in the order (0, 1), (0, 2), …, (1, 2), …, which is how R's
// `dist` and SciPy's `pdist` list them.
pub fn Distances.from_condensed(values: [F64]) -> Distances fails DistanceError {
  size = (2 * values.size).isqrt() + 1
  if size * (size - 1) / 2 != values.size { fail DistanceError.not_a_triangle(values.size) }
  Distances.of_pairs(size, (a, b) => values[a * size - a * (a + 1) / 2 + (b - a - 1)])
}

// The number of samples.
pub fn Distances.size(self) -> Size { @rows.size }

pub fn Distances.get(self, a: Size, b: Size) -> F64 {
  require a < @size(), b < @size()

  if a == b { 0.0 } else { @rows[max(a, b)][min(a, b)] }
}

// Squared distances, in rows like those of Distances. They're measured in a unit that makes the
// largest 1, since the square of a very large or small distance doesn't fit in a float.
internal data Squares {
  rows: List<List<F64>>,
  unit: F64,
  error: F64 = 0.0,  // How far each may be out, if they were worked out from larger ones.
}

internal fn Squares.get(self, a: Size, b: Size) -> F64 {
  if a == b { 0.0 } else { @rows[max(a, b)][min(a, b)] }
}

// A row for each sample, with its squared distance to every sample.
internal fn Squares.full_matrix(self) -> List<List<F64>> {
  List.filled_by(@rows.size, a => List.filled_by(@rows.size, b => @get(a, b)))
}

// Just these samples' squares, numbered anew and in a unit of their own.
internal fn Squares.among(self, samples: [Size]) -> Squares {
  var rows = List.filled_by(samples.size, b => samples[..b].map(a => @get(a, samples[b])))
  largest = largest_in(rows)
  if largest == 0.0 { return Squares { rows, unit: @unit } }
  for edit row in rows {
    for edit square in row { square /= largest }
  }

  Squares { rows, unit: @unit * largest.sqrt() }
}

// The sum of the samples' squared distances to their centroid.
internal fn Squares.variation(self) -> F64 {
  math.sum_of(@rows, row => math.sum(row)) / F64(@rows.size)
}

// The squared distances between these samples, which are numbered anew by their place in the list.
internal fn Distances.squares_among(self, samples: [Size]) -> Squares {
  var rows = List.filled_by(samples.size, b => samples[..b].map(a => @get(a, samples[b])))
  largest = largest_in(rows)
  unit = if largest == 0.0 { 1.0 } else { largest }
  for edit row in rows {
    for edit distance in row { distance = (distance / unit).powi(2) }
  }

  Squares { rows, unit }
}

fn Distances.of_pairs(size: Size, measure: fn(Size, Size) -> F64) -> Distances {
  var distances = Distances {
    rows: List.filled_by(size, b => List.filled_by(b, a => measure(a, b))),
  }

  for b, row in distances.rows {
    if row.find_where(d => not d.is_finite()) is some(a) { fail DistanceError.not_finite(a, b) }
  }

  tolerance = input_rounding_share * largest_in(distances.rows)
  for b, edit row in distances.rows {
    for a, edit distance in row {
      if distance < -tolerance { fail DistanceError.negative(a, b) }
      distance = max(distance, 0.0)
    }
  }

  distances
}

fn largest_in(rows: [List<F64>]) -> F64 {
  var largest = 0.0
  for row in rows {
    for distance in row { largest = max(largest, distance) }
  }

  largest
}

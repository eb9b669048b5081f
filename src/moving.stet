// Moves the samples, as when an effect is taken out of them, using only their distances.

import ./distances { Squares }

// The squared distances that the samples would have if `move`, which is linear, were applied to
// their values on every axis.
internal fn moved_squares(squares: Squares, move: fn([F64]) -> List<F64>) -> Squares {
  var matrix = squares.full_matrix()
  move_both_ways(edit matrix, move)
  diagonal = List.filled_by(matrix.size, a => matrix[a][a])
  Squares {
    rows: List.filled_by(matrix.size, a => {
      List.filled_by(a, b => matrix[a][b] - (diagonal[a] + diagonal[b]) / 2.0)
    }),
    unit: squares.unit,
  }
}

// Applies `move` to each row and each column of a matrix of squared distances. That gives the moved
// samples' inner products times -2. Unless it takes equal values to 0, there's also a term for each
// row and column.
internal fn move_both_ways(edit matrix: [List<F64>], move: fn([F64]) -> List<F64>) {
  for edit row in matrix { row = move(row) }
  for a in 0..matrix.size {
    for b in 0..a {
      matrix.edit_two(a, b, (one, other) => swap(edit one[b], edit other[a]))
    }
  }

  for edit row in matrix { row = move(row) }
}

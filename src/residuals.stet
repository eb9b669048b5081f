// Takes the differences in place out of the samples, before spread within blocks shuffles them.
//
// The shuffles have to look like the observed labeling when the groups are equally scattered. So
// the cells of a block should be about as far apart as chance would put them. If they're further,
// every other trial takes that for scatter. If they're all on one centroid and they're small, the
// observed trial is unlike the others again.
//
// Cells are only ever moved whole, and in ways that leave the observed radii as they were.

import math
import ./design { Design }
import ./distances { Squares }
import ./layout { Layout, cells_of }
import ./moving { move_both_ways }
import ./numbering { all_places }
import ./two_way { Cell, TwoWay }

// The samples of each of a block's cells, which move this share of the way to their joint centroid.
data Pull { cells: List<List<Size>>, share: F64 }

// The full matrix of squared distances between the moved samples.
internal fn residuals_of(squares: Squares, design: Design, layout: Layout) -> List<List<F64>> {
  cells = cells_of(layout.blocks, design.labeling())
  var matrix = squares.full_matrix()
  move_cells(edit matrix, squares, cells, values => layout.all_cells.fit(values, cells).residuals)

  // That leaves how the differences between the groups change from block to block. It can only be
  // told from scatter in cells that have a centroid of their own.
  pulled = all_places(cells.size).filter(at => layout.gauge(cells[at]).center is :centroid(_))
  pulls = pulled
    .group_by(at => cells[at].block)
    .filter_map((_, samples) => pull_for(samples, matrix, design))
  if pulls.is_empty() { return matrix }

  pulled_cells = pulled.map(at => cells[at])
  among_pulled = TwoWay(pulled_cells, layout.gauges.size, design.group_names.size)
  move_cells(edit matrix, squares, cells, values => {
    // The other cells mustn't get further from their fitted places. So every sample gets the part
    // of the moves that blocks and groups explain, and the pulled ones get the rest.
    moves = moves_for(pulls, values)
    unexplained = layout.all_cells.fit(moves, cells).residuals
    var moved = List.filled_by(values.size, at => values[at] + moves[at] - unexplained[at])
    for place, rest in among_pulled.fit(pulled.map(at => moves[at]), pulled_cells).residuals {
      moved[pulled[place]] += rest
    }

    moved
  })

  matrix
}

// What it takes for a block's cells to vary no more than their subjects do, or none if they don't.
fn pull_for(samples: [Size], matrix: [List<F64>], design: Design) -> Pull? {
  subjects = samples.group_by(at => design.samples[at].subject).values()
  cells = samples.group_by(at => design.subject_groups[design.samples[at].subject]).values()
  if cells.size < 2 { return none }

  in_cells = math.sum_of(cells, own => variation_of(own, matrix))
  in_subjects = math.sum_of(subjects, own => variation_of(own, matrix))
  of_cells = (variation_of(samples, matrix) - in_cells) / F64(cells.size - 1)

  // Distances that aren't Euclidean can make this difference negative.
  of_subjects = max(in_cells - in_subjects, 0.0) / F64(subjects.size - cells.size)
  if of_cells <= of_subjects { return none }
  Pull { cells, share: 1.0 - (of_subjects / of_cells).sqrt() }
}

// The sum of these samples' squared distances to their centroid.
fn variation_of(samples: [Size], matrix: [List<F64>]) -> F64 {
  math.sum_of(samples, a => math.sum_of(samples, b => matrix[a][b])) / F64(2 * samples.size)
}

// How far the pulls move each sample, along an axis on which the samples have these values.
fn moves_for(pulls: [Pull], values: [F64]) -> List<F64> {
  var moves = List.filled(values.size, 0.0)
  for pull in pulls {
    middle = mean_of(pull.cells.join([]), values)
    for samples in pull.cells {
      move = pull.share * (middle - mean_of(samples, values))
      for at in samples { moves[at] = move }
    }
  }

  moves
}

fn mean_of(samples: [Size], values: [F64]) -> F64 {
  math.sum_of(samples, at => values[at]) / F64(samples.size)
}

// Gives the matrix the squared distances that the samples would have if `move` were applied to
// their values on every axis. It has to be linear, to move each cell whole, and to leave equal
// values equal.
fn move_cells(
  edit matrix: [List<F64>],
  squares: Squares,
  cells: [Cell],
  move: fn([F64]) -> List<F64>,
) {
  // The diagonal takes the terms for the rows and columns out again.
  move_both_ways(edit matrix, move)
  diagonal = List.filled_by(matrix.size, a => matrix[a][a])
  for a, edit row in matrix {
    for b, edit square in row {
      // A cell's own distances needn't suffer any rounding.
      square = if cells[a] == cells[b] {
        squares.get(a, b)
      } else {
        square - (diagonal[a] + diagonal[b]) / 2.0
      }
    }
  }
}

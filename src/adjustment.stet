// Takes the covariates' effects out of the samples, so that their spread can be checked as usual.
//
// A fit is drawn toward the samples whose covariates are unusual, which makes a group look tight if
// its covariates range widely. So each sample's offset from its center is stretched, until chance
// would make it as long as it would be with no covariates in the fit.

import math
import ./design { Design }
import ./distances { Squares }
import ./expected { Expected, Squared }
import ./layout { cells_of }
import ./moving { move_both_ways, moved_squares }
import ./numbering { all_places, number, places_by_label }
import ./regression { Column, Regression }
import ./spread { moving_noise }
import ./two_way { weight_noise }

// Each round at least about halves the error in a lone subject's stretch.
const stretching_rounds = 4

// The places that the samples are measured from. They're as in layout.stet, plus the covariates'
// effects.
type Centers {
  additive: Regression,  // With an effect for each block and each group.

  // With an effect for each cell. Otherwise a difference between the groups that changes from block
  // to block would spoil the slopes, and be taken for spread.
  by_cell: Regression,
  is_lone: List<Bool>,  // Whether each sample's subject is the only one in its cell.
}

// `owners` has each sample's subject.
fn Centers.new(owners: [Size], labeling: [Size], blocks: [Size], columns: [Column]) -> Centers {
  cells = number(cells_of(blocks, labeling))
  var subjects = cells.labels.map(_ => Set<Size>())
  for at, cell in cells.numbers { _ = subjects[cell].add(owners[at]) }

  Centers {
    additive: Regression(blocks, labeling, columns),
    by_cell: Regression.in_blocks(cells.numbers, columns),
    is_lone: cells.numbers.map(cell => subjects[cell].size == 1),
  }
}

// How far each value is from its center.
fn Centers.offsets(self, values: [F64]) -> List<F64> {
  var offsets = @by_cell.residuals(values)
  if @is_lone.has(true) {
    for at, offset in @additive.residuals(values) {
      if @is_lone[at] { offsets[at] = offset }
    }
  }

  offsets
}

// Takes the effects out of the values, and stretches their offsets. A cell with a centroid of its
// own stays as far from its fitted place as it was.
fn Centers.stretched(self, values: [F64], stretches: [F64]) -> List<F64> {
  var moved = @offsets(values)
  for at, edit offset in moved { offset *= stretches[at] }
  if @additive.two_way.within_freedom(values.size) == @by_cell.two_way.within_freedom(values.size) {
    return moved
  }

  left = @additive.residuals(values)
  for at, in_cell in @by_cell.two_way.fit(left, @by_cell.cells).residuals {
    if not @is_lone[at] { moved[at] += left[at] - in_cell }
  }

  moved
}

// The part of the work that doesn't depend on the distances.
internal type Adjustment {
  subjects: List<List<Size>>,  // Each one's samples.
  centers: Centers,
  expected: Expected,

  // The same with no covariates, which is how the check of spread measures the adjusted samples.
  plain_centers: Centers,
  plain_expected: Expected,
}

// `blocks` are those that spread is measured in.
internal fn Adjustment.new(design: Design, blocks: [Size], columns: [Column]) -> Adjustment {
  adjustment_for(design.samples.map(sample => sample.subject), design.labeling(), blocks, columns)
}

// The same for the samples of just one group. `owners` has each one's subject.
internal fn Adjustment.in_one_group(
  owners: [Size],
  blocks: [Size],
  columns: [Column],
) -> Adjustment {
  adjustment_for(owners, List<Size>.filled(owners.size, 0), blocks, columns)
}

fn adjustment_for(
  owners: [Size],
  labeling: [Size],
  blocks: [Size],
  columns: [Column],
) -> Adjustment {
  subjects = places_by_label(owners)
  centers = Centers(owners, labeling, blocks, columns)
  plain_centers = Centers(owners, labeling, blocks, [])
  expected = Expected(subjects, values => centers.offsets(values))
  plain_expected = Expected(subjects, values => plain_centers.offsets(values))
  Adjustment { subjects, centers, expected, plain_centers, plain_expected }
}

// Samples that the covariates make the fit match exactly, alone or as a subject, whatever the data.
// There may be more once these are gone, unless there are none.
internal fn Adjustment.matched(self) -> List<Size> {
  all = all_places(@centers.is_lone.size)
    .filter(at => @expected.follows_unlike(@plain_expected, at))
  if all.is_empty() { return all }

  // A subject with a label of its own leaves the only other in its cell at the centroid too. That
  // one can be measured as a lone subject, once the first is gone.
  additive = Expected(@subjects, values => @centers.additive.residuals(values))
  first = all.filter(at => additive.follows_unlike(@plain_expected, at))
  if first.is_empty() { all } else { first }
}

// How many times as many degrees of freedom the subjects would have without the covariates.
internal fn Adjustment.freedom_ratio(self) -> F64 {
  left = @expected.freedom()
  if left <= weight_noise { 1.0 } else { @plain_expected.freedom() / left }
}

// The squared distances that the samples would have without the covariates' effects.
internal fn Adjustment.apply(self, squares: Squares) -> Squares {
  observed = @observed(squares)
  var stretches = @stretches(@expected.likeness(observed))

  // Rounding mustn't be stretched into an offset.
  for at, square in observed.of_samples {
    if square.abs() <= moving_noise { stretches[at] = 0.0 }
  }

  moved = moved_squares(squares, values => @centers.stretched(values, stretches))
  Squares { ..moved, error: moving_noise }
}

fn Adjustment.observed(self, squares: Squares) -> Squared {
  var matrix = squares.full_matrix()
  move_both_ways(edit matrix, values => @centers.offsets(values))
  Squared {
    of_samples: List.filled_by(matrix.size, at => matrix[at][at] / -2.0),
    between_subjects: math.sum_of(@subjects, own => {
      math.sum_of(own, a => math.sum_of(own, b => matrix[a][b])) / F64(-2 * own.size)
    }),
  }
}

fn Adjustment.stretches(self, likeness: F64) -> List<F64> {
  wanted = @plain_expected.of_samples(likeness)
  found = @expected.of_samples(likeness)
  var stretches = List.filled_by(wanted.size, at => stretch_for(wanted[at], found[at]))
  if not @centers.is_lone.has(true) { return stretches }

  // The check of spread finds a lone subject's center again, from the other groups in its block.
  // That passes some of its stretch on to them, so it takes a few rounds to get each one right.
  for _ in 0..stretching_rounds {
    refound =
      Expected(@subjects, values => @plain_centers.offsets(@centers.stretched(values, stretches)))
    for at, square in refound.of_samples(likeness) {
      if @centers.is_lone[at] { stretches[at] *= stretch_for(wanted[at], square) }
    }
  }

  stretches
}

// Takes the squares of the wanted length, and of the length that's expected without a stretch.
fn stretch_for(wanted: F64, found: F64) -> F64 {
  if found <= weight_noise { 0.0 } else { (wanted / found).sqrt() }
}

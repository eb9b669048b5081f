// Measures each sample's radius, which is its distance to the center of its cell (layout.stet),
// under any labeling.

import math
import ./layout { Layout, cells_of }
import ./numbering { all_places }
import ./spread { Stay, Sums, moving_noise }
import ./trials { trials_of }
import ./two_way { Cell, add_scaled }

// Scatters settle in a few dozen rounds, unless only a tiny share of the samples links two groups.
const most_fitting_rounds = 10_000

// The radius and the cell of each sample that could be measured in a trial.
internal data Radii { values: List<F64>, cells: List<Cell>, imaginary_count: Size }

// The radii under each of a batch of labelings.
internal fn measure(
  matrix: [List<F64>],
  layout: Layout,
  stays: [Stay],
  labelings: [List<Size>],
) -> List<Radii> {
  group_count = layout.gauges[0].size
  cells = labelings.map(labeling => cells_of(layout.blocks, labeling))
  by_cell = trials_of(
    matrix,
    cells.map(all => all.map(cell => Size(cell.block * group_count + cell.group))),
  )

  // These take several times as long as the cells' sums, and most designs don't need them.
  by_group = if layout.has_fitted_centers() {
    sums_by_group(matrix, labelings, group_count)
  } else {
    labelings.map(_ => List<List<F64>>())
  }

  List.filled_by(labelings.size, at => {
    squares = squares_to_centers(layout, cells[at], by_cell[at].group_sums, by_group[at])
    radii_of(layout, stays, cells[at], squares)
  })
}

// For each labeling and each group, the sum of that group's rows of the matrix.
fn sums_by_group(
  matrix: [List<F64>],
  labelings: [List<Size>],
  group_count: Size,
) -> List<List<List<F64>>> {
  var sums = List.filled(labelings.size, List.filled(group_count, List.filled(matrix.size, 0.0)))
  for sample, row in matrix {
    for at, labeling in labelings { add_scaled(edit sums[at][labeling[sample]], row, 1.0) }
  }

  sums
}

// A sample's squared distance to a weighted mean of samples is its mean squared distance to them,
// less half their mean squared distance to each other. That can be negative, as in spread.stet.
//
// `to_cell` has the sum of each sample's squared distances to its own cell, and `to_group` to each
// group.
fn squares_to_centers(
  layout: Layout,
  cells: [Cell],
  to_cell: [F64],
  to_group: [List<F64>],
) -> List<F64> {
  var cell_totals = layout.gauges.map(row => List.filled(row.size, 0.0))
  var group_totals = to_group.map(_ => List.filled(to_group.size, 0.0))
  for at, cell in cells {
    cell_totals[cell.block][cell.group] += to_cell[at]
    for group, sums in to_group { group_totals[group][cell.group] += sums[at] }
  }

  List.filled_by(cells.size, at => match layout.gauge(cells[at]).center {
    :centroid(size) => {
      among = cell_totals[cells[at].block][cells[at].group] / (size * size)
      to_cell[at] / size - among / 2.0
    }
    :fitted(weights) => {
      to = math.sum_of_pairs(weights, to_group, (weight, sums) => weight * sums[at])
      among =
        math.sum_of_pairs(weights, group_totals, (weight, row) => weight * math.dot(weights, row))
      to - among / 2.0
    }
    :unknown => 0.0  // `radii_of` leaves these out.
  })
}

// Undoes each subject's pull on its center.
fn radii_of(layout: Layout, stays: [Stay], cells: [Cell], squares: [F64]) -> Radii {
  var radii = Radii { values: [], cells: [], imaginary_count: 0 }
  for stay in stays {
    cell = cells[stay.samples[0]]
    gauge = layout.gauge(cell)
    if gauge.center is :unknown { continue }

    pull = F64(stay.samples.size) * gauge.leverage
    hidden = stay.hidden_by(pull, squares)
    least = moving_noise / (1.0 - pull)
    for at in stay.samples {
      square = squares[at] + hidden
      if square < -least { radii.imaginary_count += 1 }
      radii.values.push(if square <= least { 0.0 } else { square.sqrt() })
      radii.cells.push(cell)
    }
  }

  radii
}

internal fn Radii.sums(self, layout: Layout) -> Sums {
  fit = layout.measured_cells.fit(@values, @cells)
  Sums(fit.between, math.dot(fit.residuals, fit.residuals), @values)
}

// Each group's mean radius, if it has any, as it would be if the blocks held the groups evenly.
//
// A block that's more scattered multiplies its groups' radii, so this fits a factor to each block
// and each group in turn (iterative proportional fitting). The effects that F tests are added
// instead, and could give a negative scatter.
internal fn Radii.scatters(self, layout: Layout) -> List<F64?> {
  blocks = @cells.map(cell => cell.block)
  groups = @cells.map(cell => cell.group)
  var block_factors = List.filled(layout.gauges.size, 1.0)
  var group_factors = List.filled(layout.gauges[0].size, 0.0)
  for _ in 0..most_fitting_rounds {
    before = group_factors
    group_factors = ratios(@values, blocks.map(block => block_factors[block]), groups, before.size)
    block_factors =
      ratios(@values, groups.map(group => group_factors[group]), blocks, block_factors.size)
    if math.sum_of_pairs(before, group_factors, (a, b) => (a - b).abs())
        <= 1e-12 * math.sum(before) {
      break
    }
  }

  // The factors only have a meaning beside those of groups that blocks link them to.
  sets = linked_sets(@cells, group_factors.size)
  scales = ratios(
    @values,
    groups.map(group => group_factors[group]),
    groups.map(group => sets[group]),
    sets.size,
  )
  List.filled_by(group_factors.size, group => if groups.has(group) {
    some(scales[sets[group]] * group_factors[group])
  } else {
    none
  })
}

// A label for each group. Two have the same one if they share a block, or a chain of groups does.
fn linked_sets(cells: [Cell], group_count: Size) -> List<Size> {
  var sets = all_places(group_count), first_in = Map<Size, Size>()
  for cell in cells {
    kept = sets[first_in.get_or_insert(cell.block, cell.group)]
    joined = sets[cell.group]
    if joined != kept {
      sets = sets.map(set => if set == joined { kept } else { set })
    }
  }

  sets
}

// For each label, the ratio of its samples' total radius to the total that's expected of them.
fn ratios(radii: [F64], expected: [F64], labels: [Size], label_count: Size) -> List<F64> {
  var totals = List.filled(label_count, (0.0, 0.0))
  for at, label in labels {
    totals[label].0 += radii[at]
    totals[label].1 += expected[at]
  }

  totals.map(((found, due)) => ratio(found, due))
}

// Nothing is expected only where nothing is found.
fn ratio(found: F64, expected: F64) -> F64 {
  if found == 0.0 { 0.0 } else { found / expected }
}

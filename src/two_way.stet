// Explains a measurement as an effect of its block plus an effect of its group, by least squares.
//
// Where blocks hold the groups unevenly, a group's plain mean includes the effects of the blocks
// that it's mostly in. Here a group's effect comes only from comparisons inside blocks.

import math

// A weight, a leverage or anything else that's worked out without the distances is taken to be 0
// if it's below this. What's left of a group's comparisons, once the earlier groups' are taken out,
// is either 0 or at least about 1 over the number of groups.
internal const weight_noise = 1e-7

// One group in one block.
internal data Cell { block: Size, group: Size }

// The part of the work that depends only on how many samples each cell has, which no shuffle
// changes.
internal type TwoWay {
  block_sizes: List<F64>,
  shares: List<List<F64>>,  // For each block, the share of its samples that are in each group.
  group_count: Size,

  // The independent comparisons of groups that the blocks allow. Each has a weight for each group,
  // and they're orthonormal as patterns over the samples, less those patterns' block means.
  contrasts: List<List<F64>>,
}

// What the blocks and groups leave unexplained, and the sum of squares that the groups explain.
internal data Fit { residuals: List<F64>, between: F64 }

// `cells` has each sample's cell.
internal fn TwoWay.new(cells: [Cell], block_count: Size, group_count: Size) -> TwoWay {
  var block_sizes = List.filled(block_count, 0.0)
  var shares = List.filled(block_count, List.filled(group_count, 0.0))
  for cell in cells { block_sizes[cell.block] += 1.0 }
  for cell in cells {
    shares[cell.block][cell.group] += 1.0 / block_sizes[cell.block]
  }

  // The inner products of the groups' patterns.
  var products = List.filled(group_count, List.filled(group_count, 0.0))
  for cell in cells {
    products[cell.group][cell.group] += 1.0
    add_scaled(edit products[cell.group], shares[cell.block], -1.0)
  }

  // The Gram-Schmidt process.
  var contrasts = List<List<F64>>()
  for group, row in products {
    var contrast = List.filled(group_count, 0.0)
    contrast[group] = 1.0
    for earlier in contrasts { add_scaled(edit contrast, earlier, -math.dot(row, earlier)) }
    left = math.dot(row, contrast)
    if left > weight_noise { contrasts.push(contrast.map(weight => weight / left.sqrt())) }
  }

  TwoWay { block_sizes, shares, group_count, contrasts }
}

// The degrees of freedom between the groups. It's one less than their number if blocks link them
// all, and 0 if no two share a block.
internal fn TwoWay.between_freedom(self) -> Int { @contrasts.size }

// The degrees of freedom of the residuals of this many samples.
internal fn TwoWay.within_freedom(self, sample_count: Size) -> Int {
  sample_count - @block_sizes.count(size => size > 0.0) - @between_freedom()
}

// `cells` has each value's cell, with as many in each as `new` was given.
internal fn TwoWay.fit(self, values: [F64], cells: [Cell]) -> Fit {
  // An empty block's mean is NaN, but no sample uses it.
  var block_means = List.filled(@block_sizes.size, 0.0)
  for at, cell in cells { block_means[cell.block] += values[at] }
  for block, edit mean in block_means { mean /= @block_sizes[block] }

  var totals = List.filled(@group_count, 0.0)
  for at, cell in cells { totals[cell.group] += values[at] - block_means[cell.block] }

  effects = @effects(totals)
  block_effects = List.filled_by(
    block_means.size,
    block => block_means[block] - math.dot(@shares[block], effects),
  )
  Fit {
    residuals: List.filled_by(
      cells.size,
      at => values[at] - block_effects[cells[at].block] - effects[cells[at].group],
    ),
    between: math.dot(effects, totals),
  }
}

// The fitted value in a cell is its block's mean, plus each of these weights times the total by
// which that group's samples exceed their blocks' means. The cell has to have samples.
internal fn TwoWay.weights(self, cell: Cell) -> List<F64> {
  var pattern = @shares[cell.block].map(share => -share)
  pattern[cell.group] += 1.0
  @effects(pattern)
}

// The weight that a sample in this cell has in its own fitted value.
internal fn TwoWay.leverage(self, cell: Cell) -> F64 {
  weights = @weights(cell)
  1.0 / @block_sizes[cell.block] + weights[cell.group] - math.dot(@shares[cell.block], weights)
}

// The sum of squares that the groups explain is the sum, over every two samples, of the product of
// how far they exceed their blocks' means, times the weight here for their two groups.
internal fn TwoWay.product_weights(self) -> List<List<F64>> {
  List.filled_by(
    @group_count,
    group => @effects(List.filled_by(@group_count, other => F64(Int(other == group)))),
  )
}

// Each group's effect, given the total by which its samples exceed their blocks' means.
fn TwoWay.effects(self, totals: [F64]) -> List<F64> {
  var effects = List.filled(@group_count, 0.0)
  for contrast in @contrasts {
    add_scaled(edit effects, contrast, math.dot(contrast, totals))
  }

  effects
}

internal simd fn add_scaled(edit sums: [F64], values: [F64], factor: F64) {
  require sums.size == values.size

  for at, value in values { sums[at] += factor * value }
}

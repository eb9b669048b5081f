// What each sample's distance is measured from, when spread is checked in several blocks. It
// depends only on how many subjects and samples each cell has, so it's the same in every shuffle.

import math
import ./design { Design }
import ./numbering { number }
import ./two_way { Cell, TwoWay, weight_noise }

internal type Center =
  // The centroid of the cell's own samples, of which there are this many.
  | centroid(F64)
  // One subject is its own centroid, so it's measured from where its block and its group would put
  // it. With the blocks' effects taken out, that's a weighted mean of all the samples, and this is
  // the weight of a sample in each group.
  | fitted(List<F64>)
  // The cell has too few subjects to say anything about spread.
  | unknown

internal data Gauge {
  center: Center,

  // A center is drawn toward the subjects that it's worked out from, which makes a small cell look
  // tight. This is the weight that each of the cell's samples has in it.
  leverage: F64,
}

internal type Layout {
  internal readonly blocks: List<Size>,         // Each sample's block.
  internal readonly gauges: List<List<Gauge>>,  // By block, and then by group.
  internal readonly all_cells: TwoWay,
  internal readonly measured_cells: TwoWay,  // Without those whose center is unknown.
}

// A tiny block is known only by its samples' groups.
type Kind = own(Size) | tiny(List<Size>)

// Each sample's block, numbered from 0.
//
// A block that has just one subject from each of two groups, as when a person tried two products,
// says nothing about spread by itself. So such blocks count as one if they have the same groups and
// equally many samples of each, which means that no group is unevenly shared among them. The same
// goes for blocks of one subject. Shuffles still stay inside the declared blocks.
internal fn blocks_for_spread(design: Design) -> List<Size> {
  var kinds = Map<Size, Kind>()
  for block, samples in design.samples.group_by(sample => sample.block) {
    groups = samples.map(sample => design.subject_groups[sample.subject]).sorted()
    subject_count = Set.of(samples.map(sample => sample.subject)).size
    is_tiny = subject_count <= 2 and Set.of(groups).size == subject_count
    kinds[block] = if is_tiny { :tiny(groups) } else { :own(block) }
  }

  number(design.samples.map(sample => copy kinds[sample.block])).numbers
}

internal fn Layout.new(design: Design, blocks: [Size]) -> Layout {
  block_count = Set.of(blocks).size
  group_count = design.group_names.size
  cells = cells_of(blocks, design.labeling())
  all_cells = TwoWay(cells, block_count, group_count)

  // The subject of each of a cell's samples.
  var members = List.filled(block_count, List.filled(group_count, List<Size>()))
  for at, cell in cells {
    members[cell.block][cell.group].push(design.samples[at].subject)
  }

  sizes = design.group_sizes().map(size => F64(size))
  gauges = List.filled_by(block_count, block => List.filled_by(group_count, group => {
    gauge_for(Cell { block, group }, members[block], all_cells, sizes)
  }))

  measured = cells.filter(cell => gauges[cell.block][cell.group].center is not :unknown)
  Layout { blocks, gauges, all_cells, measured_cells: TwoWay(measured, block_count, group_count) }
}

// `members` has the subject of each of the block's samples, by group.
fn gauge_for(cell: Cell, members: [List<Size>], all_cells: TwoWay, group_sizes: [F64]) -> Gauge {
  unknown = Gauge { center: :unknown, leverage: 0.0 }
  own = members[cell.group]
  size = F64(own.size)
  if own.is_empty() { return unknown }
  if Set.of(own).size >= 2 {
    return Gauge { center: :centroid(size), leverage: 1.0 / size }
  }

  // Two subjects are always equally far from the middle of their block, and a subject that alone
  // decides its fitted place is always at it.
  leverage = all_cells.leverage(cell)
  if Set.of(members.join([])).size < 3 or size * leverage > 1.0 - weight_noise { return unknown }

  // The samples add up to 0, so raising all the weights alike doesn't move the place.
  weights = all_cells.weights(cell)
  raise = (1.0 - math.dot(weights, group_sizes)) / math.sum(group_sizes)
  Gauge { center: :fitted(weights.map(weight => weight + raise)), leverage }
}

internal fn Layout.gauge(self, cell: Cell) -> read Gauge { @gauges[cell.block][cell.group] }

internal fn Layout.has_fitted_centers(self) -> Bool {
  @gauges.any(row => row.any(gauge => gauge.center is :fitted(_)))
}

// For each group, how many of its subjects are measured in a block where another group is too.
internal fn Layout.compared_subjects(self, design: Design) -> List<Size> {
  is_shared = @gauges.map(row => row.count(gauge => gauge.center is not :unknown) >= 2)
  var subjects = design.group_names.map(_ => Set<Size>())
  for at, cell in cells_of(@blocks, design.labeling()) {
    if is_shared[cell.block] and @gauge(cell).center is not :unknown {
      _ = subjects[cell.group].add(design.samples[at].subject)
    }
  }

  subjects.map(own => own.size)
}

// Each sample's cell, under a labeling.
internal fn cells_of(blocks: [Size], labeling: [Size]) -> List<Cell> {
  List.filled_by(blocks.size, at => Cell { block: blocks[at], group: labeling[at] })
}

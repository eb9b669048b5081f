// What each sample's distance is measured from, when spread is checked in several blocks. It
// depends only on how many subjects and samples each cell has, so it's the same in every shuffle.

import ./design { Design }
import ./numbering { number }
import ./two_way { Cell, TwoWay }

internal type Center =
  // The centroid of the cell's own samples, of which there are this many.
  | centroid(F64)
  // The cell has too few subjects to say anything about spread.
  | unknown

internal data Gauge {
  center: Center,

  // A center is drawn toward the subjects that it's worked out from, which makes a small cell look
  // tight. This is the weight that each of the cell's samples has in it.
  leverage: F64,
}

internal type Layout {
  internal readonly blocks: List<Size>,         // Each sample's block.
  internal readonly gauges: List<List<Gauge>>,  // By block, and then by group.
  internal readonly all_cells: TwoWay,
  internal readonly measured_cells: TwoWay,  // Without those whose center is unknown.
}

// Each sample's block, numbered from 0.
internal fn blocks_for_spread(design: Design) -> List<Size> {
  number(design.samples.map(sample => sample.block)).numbers
}

internal fn Layout.new(design: Design, blocks: [Size]) -> Layout {
  block_count = Set.of(blocks).size
  group_count = design.group_names.size
  cells = cells_of(blocks, design.labeling())
  all_cells = TwoWay(cells, block_count, group_count)

  // The subject of each of a cell's samples.
  var members = List.filled(block_count, List.filled(group_count, List<Size>()))
  for at, cell in cells {
    members[cell.block][cell.group].push(design.samples[at].subject)
  }

  gauges = members.map(row => row.map(subjects => {
    size = F64(subjects.size)
    if Set.of(subjects).size >= 2 {
      Gauge { center: :centroid(size), leverage: 1.0 / size }
    } else {
      Gauge { center: :unknown, leverage: 0.0 }
    }
  }))

  measured = cells.filter(cell => gauges[cell.block][cell.group].center is not :unknown)
  Layout { blocks, gauges, all_cells, measured_cells: TwoWay(measured, block_count, group_count) }
}

// Each sample's cell, under a labeling.
internal fn cells_of(blocks: [Size], labeling: [Size]) -> List<Cell> {
  List.filled_by(blocks.size, at => Cell { block: blocks[at], group: labeling[at] })
}

// Explains a measurement by least squares, as the effects of two_way.stet plus a slope for each of
// some columns.

import math
import ./two_way { Cell, TwoWay, add_scaled }

// A column adds nothing if the earlier ones leave less than this share of it.
const least_share = 1e-9

// A value for each sample. Rounding may have moved it by a vector as long as `doubt`.
internal data Column { values: List<F64>, doubt: F64 }

internal type Regression {
  internal readonly cells: List<Cell>,
  internal readonly two_way: TwoWay,

  // One for each column that adds something. They're orthonormal, and add up to 0 in each block and
  // each group.
  internal readonly directions: List<Column>,
}

// The blocks and the groups are numbered from 0, with one of each for every sample.
internal fn Regression.new(blocks: [Size], groups: [Size], columns: [Column]) -> Regression {
  cells = List.filled_by(blocks.size, at => Cell { block: blocks[at], group: groups[at] })
  two_way = TwoWay(cells, count_of_numbers(blocks), count_of_numbers(groups))
  var regression = Regression { cells, two_way, directions: [] }
  for column in columns { regression.add(column) }
  regression
}

// The same, with no effects for groups.
internal fn Regression.in_blocks(blocks: [Size], columns: [Column]) -> Regression {
  Regression(blocks, List<Size>.filled(blocks.size, 0), columns)
}

fn count_of_numbers(numbers: [Size]) -> Size { (numbers.max() else panic("there are samples")) + 1 }

// A step of the Gram-Schmidt process.
fn Regression.add(edit self, column: Column) {
  inside = @two_way.fit(column.values, @cells).residuals

  // A copy of earlier columns differs from them by their rounding as well as its own.
  inherited =
    math.sum_of(@directions, earlier => math.dot(inside, earlier.values).abs() * earlier.doubt)

  // Where little is left, the second fit takes out the rounding of the first.
  left = @residuals(@residuals(inside))
  length = length_of(left)
  if length <= column.doubt + inherited + least_share * length_of(inside) { return }
  @directions.push(Column { values: left.map(x => x / length), doubt: column.doubt / length })
}

fn length_of(values: [F64]) -> F64 { math.dot(values, values).sqrt() }

// What the fit leaves of each value.
internal fn Regression.residuals(self, values: [F64]) -> List<F64> {
  var left = @two_way.fit(values, @cells).residuals
  for direction in @directions {
    add_scaled(edit left, direction.values, -math.dot(left, direction.values))
  }

  left
}

// The degrees of freedom of the residuals.
internal fn Regression.within_freedom(self) -> Int {
  @two_way.within_freedom(@cells.size) - @directions.size
}

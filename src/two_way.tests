import random
import ./helpers { is_near }

// With so few places, generated samples often share a cell.
type Place = Int where 0 <= it < 4
type Places = List<(Place, Place)> where it.size <= 20

fn cells_of(places: [(Place, Place)]) -> List<Cell> {
  places.map(((block, group)) => Cell { block, group })
}

test "groups are compared inside blocks, however unevenly those hold them" {
  // Group 1 is 2 above group 0 in both blocks, though its plain mean is far below.
  cells = cells_of([(0, 0), (0, 0), (0, 1), (1, 0), (1, 1), (1, 1)])
  two_way = TwoWay(cells, 2, 2)
  fit = two_way.fit([99.0, 101.0, 102.0, 0.0, 1.0, 3.0], cells)
  for at, expected in [-1.0, 1.0, 0.0, 0.0, -1.0, 1.0] {
    expect is_near(fit.residuals[at], expected)
  }

  // Each block adds the squared difference times 2 × 1 / (2 + 1).
  expect is_near(fit.between, 16.0 / 3.0)
  expect two_way.between_freedom() == 1 and two_way.within_freedom(6) == 3
}

test "only groups that blocks link can be compared" {
  expect TwoWay(cells_of([(0, 0), (1, 1)]), 2, 2).between_freedom() == 0
  expect TwoWay(cells_of([(0, 0), (0, 1), (1, 1), (1, 2)]), 2, 3).between_freedom() == 2
  expect TwoWay(cells_of([(0, 0), (0, 1), (1, 2), (1, 3)]), 2, 4).between_freedom() == 2
}

// Only least squares has both of these properties.
test "residuals ignore any effects, and add up to 0 in each block and group" (
  places: Places,
  block_effects: [i8; 4],
  group_effects: [i8; 4],
  seed: Int,
) {
  cells = cells_of(places)
  two_way = TwoWay(cells, 4, 4)
  var rng = random.new(seed)
  noise = cells.map(_ => rng.normal())
  values = List.filled_by(
    cells.size,
    at => noise[at] + F64(block_effects[cells[at].block]) + F64(group_effects[cells[at].group]),
  )

  residuals = two_way.fit(values, cells).residuals
  for at, expected in two_way.fit(noise, cells).residuals {
    expect is_near(residuals[at], expected)
  }

  var block_totals = [0.0; 4], group_totals = [0.0; 4]
  for at, cell in cells {
    block_totals[cell.block] += residuals[at]
    group_totals[cell.group] += residuals[at]
  }

  expect block_totals.all(total => is_near(total, 0.0))
  expect group_totals.all(total => is_near(total, 0.0))
  expect is_near(math.dot(residuals, values), math.dot(residuals, residuals))
}

test "a sample's leverage is how far its fitted value follows it" (places: Places) {
  cells = cells_of(places)
  two_way = TwoWay(cells, 4, 4)
  for at, cell in cells {
    nudge = List.filled_by(cells.size, other => F64(Int(other == at)))
    expect is_near(two_way.leverage(cell), 1.0 - two_way.fit(nudge, cells).residuals[at])
  }
}

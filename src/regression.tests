import math
import random
import ./covariates { Covariate, columns_among }
import ./helpers { is_near, letters }
import ./numbering { all_places }

fn regression_on(covariates: [Covariate], blocks: [Size], groups: [Size]) -> Regression {
  Regression(blocks, groups, columns_among(covariates, all_places(blocks.size)))
}

// With so few places, generated samples often share a block, a group or a label.
type Place = Int where 0 <= it < 4
type Samples = List<(Place, Place, Place)> where 1 <= it.size <= 20

// Only least squares has both of these properties.
test "residuals ignore any effects and slopes, and are at right angles to them" (
  samples: Samples,
  effects: [i8; 4],
  slope: i8,
  seed: Int,
) {
  var rng = random.new(seed)
  ages = samples.map(_ => rng.normal())
  regression = regression_on(
    [
      Covariate.numeric("age", ages),
      Covariate.labeled("batch", samples.map(sample => "{sample.2}")),
    ],
    samples.map(sample => Size(sample.0)),
    samples.map(sample => Size(sample.1)),
  )

  fitted = List.filled_by(samples.size, at => {
    (block, group, batch) = samples[at]
    F64(effects[block]) + 2.0 * F64(effects[group]) - F64(effects[batch]) + F64(slope) * ages[at]
  })

  noise = samples.map(_ => rng.normal())
  residuals = regression.residuals(List.filled_by(samples.size, at => noise[at] + fitted[at]))
  for at, expected in regression.residuals(noise) { expect is_near(residuals[at], expected) }
  expect is_near(math.dot(residuals, fitted), 0.0)
  expect is_near(math.dot(residuals, residuals), math.dot(residuals, noise))
}

const depths = [0.1, 0.7, 0.3, 1.9, 1.3, 2.2]

// How many degrees of freedom some columns of numbers take, in two blocks.
fn freedom_of(columns: [List<F64>]) -> Size {
  covariates = columns.map(numbers => Covariate.numeric("", numbers))
  regression_on(covariates, [0, 0, 0, 1, 1, 1], [0; 6]).directions.size
}

test "a covariate counts in any unit, and with any zero" {
  (unit, zero) = each((1.0, 0.0), (1e-310, 0.0), (-7e307, 0.0), (1.0, 1e13), (1e3, 2e6))
  expect freedom_of([depths.map(depth => unit * depth + zero)]) == 1
  expect freedom_of([depths.map(depth => (depth - 1.1) * 1.5e308)]) == 1
}

test "a copy doesn't count, even if it was rounded in another unit" {
  (unit, zero) = each((1.0, 0.0), (1.8, 32.0), (0.001, 1e8))
  other = depths.map(depth => unit * depth + zero)
  expect freedom_of([copy depths[..], other]) == 1 and freedom_of([other, copy depths[..]]) == 1
}

test "nor does a constant, or a covariate that's fixed within each block" {
  expect freedom_of([[0.0; 6], [0.3, 0.1 + 0.2, 0.3, 0.3, 0.3, 0.3]]) == 0
  expect freedom_of([[0.1, 0.1, 0.1, 0.7, 0.7, 0.7]]) == 0
  sites = Covariate.labeled("site", letters("xxxyyy"))
  expect regression_on([sites], [0, 0, 0, 1, 1, 1], [0; 6]).directions.is_empty()
}

test "the square of a year isn't taken for a copy of it" {
  years = depths.map(depth => 2020.0 + depth)
  expect freedom_of([years, years.map(year => year * year)]) == 2
}

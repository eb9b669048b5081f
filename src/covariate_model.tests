// The plainest account of a fit with covariates, as METHODS.md describes it. It shares no code with
// the real one. As in spread_model.tests, a way between two places is a weight for each sample.
import math
import ./distances { Distances }

// A column for each label, which is 1 for the samples that have it.
pub fn indicators(labels: [Size]) -> List<List<F64>> {
  Set.of(labels).map(own => labels.map(label => F64(Int(label == own))))
}

// For each sample, the way to it from where a least-squares fit of these columns would put it.
pub fn ways_from_fit(columns: [List<F64>]) -> List<List<F64>> {
  size = columns[0].size
  var ways = List.filled_by(size, a => List.filled_by(size, b => F64(Int(a == b))))
  for column in columns {
    left = ways.map(way => math.dot(way, column))
    square = math.dot(left, left)
    if square < 1e-12 { continue }
    ways =
      List.filled_by(size, a => List.filled_by(size, b => ways[a][b] - left[a] * left[b] / square))
  }

  ways
}

pub fn square_of(way: [F64], distances: Distances) -> F64 {
  var total = 0.0
  for a, one in way {
    for b in 0..a { total -= one * way[b] * distances.get(a, b).powi(2) }
  }

  total
}

data Leftover { variation: F64, freedom: F64 }

fn leftover(columns: [List<F64>], distances: Distances) -> Leftover {
  ways = ways_from_fit(columns)
  Leftover {
    variation: math.sum_of(ways, way => square_of(way, distances)),

    // How much of a change in each sample alone is left in its residual.
    freedom: math.sum(List.filled_by(ways.size, at => ways[at][at])).round(),
  }
}

pub data PlainFit {
  part: F64,  // How much less is left over when the groups are fitted too.
  explained: F64,
  explained_by_covariates: F64,
  pseudo_f: F64?,
  is_confounded: Bool,
  has_freedom: Bool,
}

pub fn plain_fit(
  distances: Distances,
  blocks: [Size],
  covariates: [List<F64>],
  groups: [Size],
) -> PlainFit {
  inside = leftover(indicators(blocks), distances)
  unadjusted = leftover(indicators(blocks) + indicators(groups), distances)
  held = leftover(indicators(blocks) + covariates, distances)
  full = leftover(indicators(blocks) + covariates + indicators(groups), distances)

  part = held.variation - full.variation
  between_freedom = held.freedom - full.freedom
  is_confounded = between_freedom < inside.freedom - unadjusted.freedom
  has_f =
    not is_confounded and between_freedom > 0.0 and min(held.variation, full.variation) > 1e-11
  PlainFit {
    part,
    explained: if held.variation > 1e-11 { part / held.variation } else { 0.0 },
    explained_by_covariates: if inside.variation > 1e-11 {
      1.0 - held.variation / inside.variation
    } else {
      0.0
    },
    pseudo_f: if has_f { part / between_freedom / (full.variation / full.freedom) } else { none },
    is_confounded,
    has_freedom: full.freedom > 0.0,
  }
}

// How much less than the observed groups a trial may explain, and still count.
pub fn plain_allowance(
  distances: Distances,
  blocks: [Size],
  covariates: [List<F64>],
  groups: [Size],
  subjects: [Size],
) -> F64 {
  inside = ways_from_fit(indicators(blocks))
  unadjusted = ways_from_fit(indicators(blocks) + indicators(groups))
  held = ways_from_fit(indicators(blocks) + covariates)
  full = ways_from_fit(indicators(blocks) + covariates + indicators(groups))
  squares = held.map(way => square_of(way, distances))
  if math.sum(squares) <= 1e-11 { return 0.0 }

  var head_start = 0.0
  for a, subject in subjects {
    own = List<Size>.filled_by(subjects.size, at => at).filter(at => subjects[at] == subject)
    times_mean =
      math.sum_of(own, at => squares[at]) / F64(own.size) / (math.sum(squares) / F64(squares.size))
    if times_mean <= 4.0 { continue }
    for b in own {
      apart = List.filled_by(subjects.size, at => held[a][at] - held[b][at])
      product = (squares[a] + squares[b] - square_of(apart, distances)) / 2.0

      // The weight that the groups' part gives that product, with the covariates and without them.
      extra = (held[a][b] - full[a][b]) - (inside[a][b] - unadjusted[a][b])
      head_start += extra * product * (1.0 - 4.0 / times_mean)
    }
  }

  left_over = 1.0 - plain_fit(distances, blocks, covariates, groups).explained
  4.0 * max(head_start, 0.0) * left_over.clamp(0.0, 1.0)
}

// How many of these labelings leave the same residuals as the first, whatever the data.
pub fn plain_ties_with(columns: [List<F64>], labelings: [List<Size>]) -> Int {
  observed = ways_from_fit(columns + indicators(labelings[0])).join([])
  labelings.count(groups => {
    ways = ways_from_fit(columns + indicators(groups)).join([])
    math.sum_of_pairs(ways, observed, (a, b) => (a - b).abs()) < 1e-6
  })
}

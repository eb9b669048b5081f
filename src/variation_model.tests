// The plainest account of the overall test, as METHODS.md and NOTES.md describe it. It shares no
// code with the real one. As in spread_model.tests, a way between two places is a weight for each
// sample.
import math
import ./distances { Distances }
import ./spread_model { less_effects }

pub data PlainVariation { explained: F64, pseudo_f: F64? }

// For each sample, the way to it from where its block's and its group's effects would put it.
fn residual_ways(blocks: [Size], groups: [Size]) -> List<List<F64>> {
  List.filled_by(blocks.size, sample => {
    less_effects(List.filled_by(blocks.size, at => F64(Int(at == sample))), blocks, groups)
  })
}

pub fn plain_variation(distances: Distances, blocks: [Size], groups: [Size]) -> PlainVariation {
  ways = residual_ways(blocks, groups)
  var inside = 0.0, left = 0.0
  for a, block in blocks {
    for b in 0..a {
      square = distances.get(a, b).powi(2)
      if blocks[b] == block {
        inside += square / F64(blocks.count(other => other == block))
      }

      left -= math.sum_of(ways, way => way[a] * way[b]) * square
    }
  }

  if inside == 0.0 { return PlainVariation { explained: 0.0, pseudo_f: none } }

  // The degrees of freedom are how much of a change in each sample alone is left in its residual.
  within_freedom = math.sum(List.filled_by(blocks.size, at => ways[at][at])).round()
  between_freedom = F64(blocks.size - Set.of(blocks).size) - within_freedom
  PlainVariation {
    explained: (inside - left) / inside,
    pseudo_f: if left <= 1e-11 * inside or between_freedom == 0.0 {
      none
    } else {
      (inside - left) / between_freedom / (left / within_freedom)
    },
  }
}

// How many of these labelings leave the same residuals as the first, whatever the data.
pub fn plain_ties(blocks: [Size], labelings: [List<Size>]) -> Int {
  observed = residual_ways(blocks, labelings[0]).join([])
  labelings.count(groups => {
    ways = residual_ways(blocks, groups).join([])
    math.sum_of_pairs(ways, observed, (a, b) => (a - b).abs()) < 1e-6
  })
}

// What the groups explain, as a weighted sum of the inner products of what's left of the samples.
// The tests within blocks and with covariates differ in those products and weights, and share this.
//
// The products come in rows. Row i has those with the samples before it, which are doubled as they
// stand for both orders, and then its own.

import math

// The products are held this many rows at a time, so that each sample's group is looked up once for
// them all. A strip has an item for each sample up to the last of its rows.
const width = 16

internal type Strip = List<[F64; width]>

// The variation that the products have in all.
internal fn total_of(rows: [List<F64>]) -> F64 { math.sum_of(rows, row => row[row.size - 1]) }

// Pads the rows with zeros, and puts each few side by side.
internal fn strips_of(rows: [List<F64>]) -> List<Strip> {
  rows.chunks(width).map(chunk => {
    var strip = List.filled(chunk[chunk.size - 1].size, [0.0; width])
    for lane, row in chunk {
      for at, value in row { strip[at][lane] = value }
    }

    strip
  })
}

// What the groups explain under each of a batch of labelings, which share one pass over the
// products. `weights` has those for each labeling.
internal fn groups_parts(
  products: [Strip],
  weights: [[List<F64>]],
  labelings: [List<Size>],
) -> List<F64> {
  members = labelings.map(labeling => {
    var by_group = List.filled(weights[0].size, List<Size>())
    for sample, group in labeling { by_group[group].push(sample) }
    by_group
  })

  var parts = List.filled(labelings.size, 0.0)
  for place, strip in products {
    for at, labeling in labelings {
      parts[at] += weighted_sum(
        strip,
        labeling[place * width..strip.size],
        members[at],
        weights[at],
      )
    }
  }

  parts
}

// `groups` has the group of each of the strip's rows, and `members` each group's samples, in order.
simd fn weighted_sum(
  strip: Strip,
  groups: [Size],
  members: [List<Size>],
  weights: [List<F64>],
) -> F64 {
  var own = [0; width], totals = [0.0; width]
  for lane, group in groups { own[lane] = group }
  for group, samples in members {
    if samples[0] >= strip.size { continue }
    var sums = [0.0; width]
    for sample in samples {
      if sample >= strip.size { break }
      for lane in 0..width { sums[lane] += strip[sample][lane] }
    }

    for lane in 0..width { totals[lane] += sums[lane] * weights[own[lane]][group] }
  }

  math.sum(totals)
}

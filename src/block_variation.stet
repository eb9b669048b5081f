// Compares the groups inside the blocks, so that where a block is doesn't count.
//
// Each sample is taken as its offset from its block's centroid. What the groups explain of those
// is a weighted sum of their inner products, which follow from the distances. No shuffle changes
// how many samples a group has in a block, so the weights depend only on two samples' groups.

import math
import ./design { Design }
import ./distances { Squares }
import ./layout { cells_of }
import ./numbering { number, places_by_label }
import ./shuffles { tried }
import ./ties { Probe, is_told_apart, shuffles_told_apart }
import ./trials { Options, Tolerance, rank_observed }
import ./two_way { TwoWay, add_scaled }
import ./variation { Variation, test_variation }

// A sum of squares may be out by this share of the variation that it was worked out from.
const sum_rounding_share = 1e-15

// By chance, errors that cancel can still leave as much as those of this many samples.
const uncanceled_samples = 16.0

// Allowing for more than this share of the variation inside the blocks would hide real differences.
internal const most_rounding = 1e-4

// Less variation inside the blocks than this counts as none, since a share of it could overflow.
// The largest distance is 1.
internal const least_inside = 1e-200

// The products are held this many rows at a time, so that each sample's group is looked up once for
// them all. A strip has an item for each sample up to the last of its rows.
const width = 16

internal type Strip = List<[F64; width]>

// There may be just one block.
internal fn test_variation_among(squares: Squares, design: Design, options: Options) -> Variation {
  if design.has_blocks() {
    test_variation_in_blocks(squares, design, options)
  } else {
    test_variation(squares, design, options)
  }
}

fn test_variation_in_blocks(squares: Squares, design: Design, options: Options) -> Variation {
  claim is_told_apart(result.evidence.possible_shuffles, design, options)
  claim result.evidence.p.out_of == tried(design.possible_shuffles(), options.trials)

  numbered = number(design.samples.map(sample => sample.block))
  blocks = numbered.numbers
  cells = cells_of(blocks, design.labeling())
  two_way = TwoWay(cells, numbered.labels.size, design.group_names.size)
  weights = two_way.product_weights()
  rows = offset_products(squares, blocks)
  inside = math.sum_of(rows, row => row[row.size - 1])
  products = strips_of(rows)
  is_flat = inside < least_inside
  part = groups_parts(products, [weights[..]], [design.labeling()])[0]
  rounding = if is_flat { 0.0 } else { rounding_in(part, inside, squares) }

  probe = Probe(design, values => two_way.fit(values, cells).residuals)

  // Distances that aren't Euclidean can make the groups' part negative, or more than all there is.
  ranking = rank_observed(
    design,
    options,
    Tolerance { amount: rounding },
    batch => groups_parts(products, batch.map(_ => weights[..]), batch)
      .map(own => if is_flat { 0.0 } else { inside - own }),
    trial => probe.fits_nothing_new(trial),
  )

  within_freedom = two_way.within_freedom(blocks.size)
  explained = if is_flat or part.abs() <= rounding {
    0.0
  } else if within_freedom == 0 or (inside - part).abs() <= rounding {
    1.0
  } else {
    part / inside
  }

  between_freedom = two_way.between_freedom()
  Variation {
    explained,
    pseudo_f: if is_flat or explained >= 1.0 or between_freedom == 0 {
      none
    } else {
      (explained / F64(between_freedom)) / ((1.0 - explained) / F64(within_freedom))
    },
    evidence: ranking.evidence(shuffles_told_apart(design, blocks, options)),
  }
}

// How far rounding may have moved the groups' part.
internal fn rounding_in(part: F64, inside: F64, squares: Squares) -> F64 {
  // The errors in the distances between blocks mostly cancel, unless the groups explain a lot.
  // Adding up also loses a little for each sample.
  size = F64(squares.rows.size)
  uncanceled = min(part.abs() / inside + uncanceled_samples / size, 1.0)
  min(
    sum_rounding_share * (uncanceled * squares.variation() + size * inside),
    most_rounding * inside,
  )
}

// The inner product of every two samples' offsets. Row i has those with the samples before it,
// which are doubled as they stand for both orders, and then its own. The blocks have to be numbered
// as they first appear.
fn offset_products(squares: Squares, blocks: [Size]) -> List<List<F64>> {
  members = places_by_label(blocks)
  firsts = blocks.map(block => members[block][0])
  var products = List.filled(blocks.size, List<F64>())
  for own in members {
    // Measuring from each block's first sample takes out the large distances between blocks, and
    // unlike their means, adds no rounding.
    from_first = steps_from(own[0], squares, firsts)
    var means = List.filled(blocks.size, 0.0)
    for a in own {
      var row = steps_from(a, squares, firsts)
      add_scaled(edit row, from_first, -1.0)
      offsets = members.map(others => math.sum_of(others, b => row[b]) / F64(others.size))
      for b, edit value in row { value = offsets[blocks[b]] - value }
      add_scaled(edit means, row, 1.0 / F64(own.size))
      products[a] = row
    }

    for a in own {
      products[a] =
        List.filled_by(a + 1, b => (products[a][b] - means[b]) * if b == a { 0.5 } else { 1.0 })
    }
  }

  products
}

// How much a sample's squared distance to each sample exceeds that to the first in that one's
// block.
fn steps_from(sample: Size, squares: Squares, firsts: [Size]) -> List<F64> {
  List.filled_by(firsts.size, at => squares.get(sample, at) - squares.get(sample, firsts[at]))
}

// Pads the rows with zeros, and puts each few side by side.
internal fn strips_of(rows: [List<F64>]) -> List<Strip> {
  rows.chunks(width).map(chunk => {
    var strip = List.filled(chunk[chunk.size - 1].size, [0.0; width])
    for lane, row in chunk {
      for at, value in row { strip[at][lane] = value }
    }

    strip
  })
}

// What the groups explain under each of a batch of labelings, which share one pass over the
// products. `weights` has those for each labeling.
internal fn groups_parts(
  products: [Strip],
  weights: [[List<F64>]],
  labelings: [List<Size>],
) -> List<F64> {
  members = labelings.map(labeling => {
    var by_group = List.filled(weights[0].size, List<Size>())
    for sample, group in labeling { by_group[group].push(sample) }
    by_group
  })

  var parts = List.filled(labelings.size, 0.0)
  for place, strip in products {
    for at, labeling in labelings {
      parts[at] += weighted_sum(
        strip,
        labeling[place * width..strip.size],
        members[at],
        weights[at],
      )
    }
  }

  parts
}

// `groups` has the group of each of the strip's rows, and `members` each group's samples, in order.
simd fn weighted_sum(
  strip: Strip,
  groups: [Size],
  members: [List<Size>],
  weights: [List<F64>],
) -> F64 {
  var own = [0; width], totals = [0.0; width]
  for lane, group in groups { own[lane] = group }
  for group, samples in members {
    if samples[0] >= strip.size { continue }
    var sums = [0.0; width]
    for sample in samples {
      if sample >= strip.size { break }
      for lane in 0..width { sums[lane] += strip[sample][lane] }
    }

    for lane in 0..width { totals[lane] += sums[lane] * weights[own[lane]][group] }
  }

  math.sum(totals)
}

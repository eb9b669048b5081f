// Compares the groups inside the blocks, so that where a block is doesn't count.
//
// Each sample is taken as its offset from its block's centroid. What the groups explain of those
// is a weighted sum of their inner products, which follow from the distances. No shuffle changes
// how many samples a group has in a block, so the weights depend only on two samples' groups.

import math
import ./block_ties { is_told_apart, shuffles_in_blocks }
import ./design { Design }
import ./distances { Squares }
import ./layout { cells_of }
import ./numbering { number, places_by_label }
import ./products { groups_parts, strips_of, total_of }
import ./shares { Share, least_inside, rounding_in }
import ./shuffles { tried }
import ./ties { Probe }
import ./trials { Options, Tolerance, rank_observed }
import ./two_way { TwoWay, add_scaled }
import ./variation { Variation, test_variation }

// There may be just one block.
internal fn test_variation_among(squares: Squares, design: Design, options: Options) -> Variation {
  if design.has_blocks() {
    test_variation_in_blocks(squares, design, options)
  } else {
    test_variation(squares, design, options)
  }
}

fn test_variation_in_blocks(squares: Squares, design: Design, options: Options) -> Variation {
  claim is_told_apart(result.evidence.possible_shuffles, design, options)
  claim result.evidence.p.out_of == tried(design.possible_shuffles(), options.trials)

  numbered = number(design.samples.map(sample => sample.block))
  blocks = numbered.numbers
  cells = cells_of(blocks, design.labeling())
  two_way = TwoWay(cells, numbered.labels.size, design.group_names.size)
  weights = two_way.product_weights()
  rows = offset_products(squares, blocks)
  inside = total_of(rows)
  products = strips_of(rows)
  is_flat = inside < least_inside
  part = groups_parts(products, [weights[..]], [design.labeling()])[0]
  rounding = if is_flat { 0.0 } else { rounding_in(part, inside, squares) }

  probe = Probe(design, values => two_way.fit(values, cells).residuals)

  // Distances that aren't Euclidean can make the groups' part negative, or more than all there is.
  ranking = rank_observed(
    design,
    options,
    Tolerance { amount: rounding },
    batch => groups_parts(products, batch.map(_ => weights[..]), batch)
      .map(own => if is_flat { 0.0 } else { inside - own }),
    trial => probe.fits_nothing_new(trial),
  )

  share = Share {
    part,
    whole: if is_flat { none } else { inside },
    rounding,
    between_freedom: two_way.between_freedom(),
    within_freedom: two_way.within_freedom(blocks.size),
  }

  Variation {
    explained: share.explained(),
    pseudo_f: share.pseudo_f(),
    evidence: ranking.evidence(shuffles_in_blocks(design, blocks, options)),
  }
}

// The inner product of every two samples' offsets, in rows as in products.stet. The blocks have to
// be numbered as they first appear.
fn offset_products(squares: Squares, blocks: [Size]) -> List<List<F64>> {
  members = places_by_label(blocks)
  firsts = blocks.map(block => members[block][0])
  var products = List.filled(blocks.size, List<F64>())
  for own in members {
    // Measuring from each block's first sample takes out the large distances between blocks, and
    // unlike their means, adds no rounding.
    from_first = steps_from(own[0], squares, firsts)
    var means = List.filled(blocks.size, 0.0)
    for a in own {
      var row = steps_from(a, squares, firsts)
      add_scaled(edit row, from_first, -1.0)
      offsets = members.map(others => math.sum_of(others, b => row[b]) / F64(others.size))
      for b, edit value in row { value = offsets[blocks[b]] - value }
      add_scaled(edit means, row, 1.0 / F64(own.size))
      products[a] = row
    }

    for a in own {
      products[a] =
        List.filled_by(a + 1, b => (products[a][b] - means[b]) * if b == a { 0.5 } else { 1.0 })
    }
  }

  products
}

// How much a sample's squared distance to each sample exceeds that to the first in that one's
// block.
fn steps_from(sample: Size, squares: Squares, firsts: [Size]) -> List<F64> {
  List.filled_by(firsts.size, at => squares.get(sample, at) - squares.get(sample, firsts[at]))
}

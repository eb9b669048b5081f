// Counts the shuffles that a comparison of the groups inside blocks can tell apart.
//
// Two labelings tie whatever the data if their blocks and groups can fit just the same patterns. If
// a and b have three samples each in the only block that they share, swapping them there is such a
// tie, even if a has more samples elsewhere. Any shuffle can be turned into any other by reordering
// subjects, so they all tie with equally many.

import random
import ./design { Design }
import ./numbering { all_places }
import ./probability { one_in }
import ./shuffles { Shuffles }
import ./ties { counts_ties_as_one }
import ./trials { Options }

// If there are at most n kinds of shuffle, then this many times n draws miss one with a chance of
// about n in 10^17.
const draws_per_kind = 40

// As `counts_ties_as_one`, but two groups' count may always be half the design's.
internal spec fn is_told_apart(count: Int?, design: Design, options: Options) -> Bool {
  of_design = design.possible_shuffles()
  if design.group_names.size != 2 { return counts_ties_as_one(count, of_design, options) }
  count == of_design or (of_design is some(all) and count == all / 2)
}

// The design's possible shuffles, with those that always tie counted as one. `blocks` has each
// sample's block, numbered from 0.
internal fn shuffles_in_blocks(design: Design, blocks: [Size], options: Options) -> Int? {
  claim is_told_apart(result, design, options)

  possible = design.possible_shuffles()

  // Holm's method can hold a pair to any level, so this count mustn't depend on the significance.
  if design.group_names.size == 2 {
    return possible.map(all => if has_mirror_image(design, blocks) { all / 2 } else { all })
  }

  // Unless every shuffle is tried, the count stops once it's enough, which is at once for most
  // designs. `most` saves a long search at a tiny significance. A design that has more kinds than
  // that is told that its trials are too few.
  is_exact = possible is some(all) and all <= options.trials
  most = options.most_searched()
  enough = (1.0 / options.significance).ceil().to_int_clamped(1, most)
  signer = Signer(blocks, design.group_names.size)
  var shuffles =
    Shuffles(design, if is_exact { options.trials } else { draws_per_kind * enough }, 0)
  var kinds = Set<u64>()
  while shuffles.left() > 0 {
    invariant kinds.size <= shuffles.total - shuffles.left()
    decreases shuffles.left()

    kinds.add(signer.signature(shuffles.next() else panic("one is left")))
    is_enough = one_in(kinds.size).value() <= options.significance or kinds.size > most
    if is_enough and not is_exact { return possible }
  }

  kinds.size
}

// With two groups, the only other shuffle that can always tie swaps them in every block that has
// both. That takes even pools there. If every block has both, it's already counted as the same.
fn has_mirror_image(design: Design, blocks: [Size]) -> Bool {
  var held = List.filled(Set.of(blocks).size, [false; 2])
  for at, group in design.labeling() { held[blocks[at]][group] = true }
  is_shared = held.map(has => has[0] and has[1])

  var visits_shared = List.filled(design.subject_groups.size, false)
  for at, sample in design.samples {
    if is_shared[blocks[at]] { visits_shared[sample.subject] = true }
  }

  is_shared.has(true) and is_shared.has(false) and design.pools.all(pool => {
    not visits_shared[pool[0]]
      or 2 * pool.count(subject => design.subject_groups[subject] == 0) == pool.size
  })
}

// Gives each labeling a number, which is the same for those that always tie. It works in whole
// numbers, so there's no rounding. Others get the same one with a chance of about 1 in 10^18.
type Signer {
  firsts: List<Size>,  // The first sample in each sample's block.
  group_count: Size,
  made_up: List<u64>,  // How far each sample is from that one.
  weights: List<u64>,
}

fn Signer.new(blocks: [Size], group_count: Size) -> Signer {
  var rng = random.new(0), first_in = Map<Size, Size>()
  Signer {
    firsts: List<Size>.filled_by(blocks.size, at => first_in.get_or_insert(blocks[at], at)),
    group_count,
    made_up: blocks.map(_ => rng.next()),
    weights: blocks.map(_ => rng.next()),
  }
}

// Fits each sample in turn to its made-up value, unless the earlier ones have already settled its
// value, and returns a weighted sum of the fitted values.
fn Signer.signature(self, labeling: [Size]) -> u64 {
  var sets = all_places(@group_count)  // Linked groups have the same one.
  var effects = List.filled(@group_count, u64(0)), total: u64 = 0
  for at, group in labeling {
    anchor = labeling[@firsts[at]]
    joined = sets[group]
    if joined != sets[anchor] {
      shift = effects[anchor] +% @made_up[at] -% effects[group]
      for other in 0..@group_count {
        if sets[other] == joined {
          (sets[other], effects[other]) = (sets[anchor], effects[other] +% shift)
        }
      }
    }

    total = total +% @weights[at] *% (effects[group] -% effects[anchor])
  }

  total
}

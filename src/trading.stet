// The one move that every shuffle is made of, and the proof that it respects the design.

part of design

// How many of a block's samples are in a group, if the subjects have these groups.
internal spec fn size_in_block(
  samples: [Sample],
  subject_groups: [Size],
  group: Int,
  block: Int,
) -> Int {
  samples.count(
    sample => sample.block == block
      and subject_groups.get(sample.subject) is some(own)
      and own == group
  )
}

internal spec fn have_same_sizes(samples: [Sample], a: [Size], b: [Size]) -> Bool {
  every group: Size {
    every block: Size {
      size_in_block(samples, a, group, block) == size_in_block(samples, b, group, block)
    }
  }
}

// Swaps the groups of two subjects in a pool.
internal fn Design.trade(
  self,
  pool: [Size],
  seat: Int,
  other_seat: Int,
  edit subject_groups: [Size],
) {
  proved require is_pool(@samples, pool)

  claim have_same_sizes(@samples, subject_groups, old subject_groups)

  a = pool[seat]
  b = pool[other_seat]
  subject_groups.swap(a, b)
  prove every group: Size {
    every block: Size {
      size_in_block(@samples, subject_groups, group, block)
        == size_in_block(@samples, old subject_groups, group, block)
    }
  } by {
    effect_of_trade(@samples, old subject_groups, subject_groups, a, b, group, block)
  }
}

// A group gains the samples of a subject that joins it, and loses those of one that leaves.
proof fn effect_of_trade(
  samples: [Sample],
  before: [Size],
  after: [Size],
  a: Int,
  b: Int,
  group: Int,
  block: Int,
) {
  require after.size == before.size, 0 <= a < before.size, 0 <= b < before.size
  require after[a] == before[b], after[b] == before[a]
  require every other in 0..before.size {
    other == a or other == b or after[other] == before[other]
  }

  spec surplus = samples_of(samples, a, block) - samples_of(samples, b, block)
  claim size_in_block(samples, after, group, block)
    == size_in_block(samples, before, group, block)
      + (if before[b] == group { surplus } else { 0 })
      - (if before[a] == group { surplus } else { 0 })
}

// A study's design: which group each sample is in, and which samples may trade their groups.

part counting, proofs/counting, trading

import ./numbering { all_places, number }

internal data Sample { subject: Size, block: Size }

// A shuffle moves groups between subjects. If no subjects are declared then each sample is its own,
// and if no blocks are then all samples are in one.
pub type Design {
  // In the order in which they first appear. A group's number is its place in this list.
  pub readonly group_names: List<Text>,
  internal readonly samples: List<Sample>,
  internal readonly subject_groups: List<Size>,

  // A pool has the subjects that may trade groups, because they have equally many samples in each
  // block. Any other trade would change the size of a group in some block.
  internal readonly pools: List<List<Size>>,
}
  claim every sample in @samples { sample.subject < @subject_groups.size }
  claim every group in @subject_groups { group < @group_names.size }
  claim every pool in @pools { is_pool(@samples, pool) }
  claim pools_everyone(@samples, @subject_groups.size, @pools)

internal spec fn samples_of(samples: [Sample], subject: Int, block: Int) -> Int {
  samples.count(sample => sample.subject == subject and sample.block == block)
}

internal spec fn are_alike(samples: [Sample], a: Int, b: Int) -> Bool {
  every block: Size {
    samples_of(samples, a, block) == samples_of(samples, b, block)
  }
}

internal spec fn is_pool(samples: [Sample], pool: [Size]) -> Bool {
  every a in pool {
    every b in pool { are_alike(samples, a, b) }
  }
}

// No shuffle is held back: each subject has one seat, in the pool of all those that are like it.
internal spec fn pools_everyone(
  samples: [Sample],
  subject_count: Int,
  pools: [List<Size>],
) -> Bool {
  every pool in pools {
    every subject in pool { subject < subject_count }
  }
    and every subject in 0..subject_count { pools.sum(pool => pool.count_of(subject)) == 1 }
    and every a, one in pools {
      every b, other in pools {
        every x in one {
          every y in other { a == b or not are_alike(samples, x, y) }
        }
      }
    }
}

pub type DesignError =
  | fewer_than_two_groups
  | wrong_number_of_blocks
  | wrong_number_of_subjects
  | subject_in_two_groups(Text)

DesignError is Shown {
  fn text(self) -> Text {
    match self {
      :fewer_than_two_groups => "there have to be at least two groups to compare"
      :wrong_number_of_blocks => "there isn't exactly one block label for each sample"
      :wrong_number_of_subjects => "there isn't exactly one subject label for each sample"
      :subject_in_two_groups(subject) =>
        "subject {subject} is in two groups. To compare within subjects, declare them as blocks"
    }
  }
}

// Each list has one label for each sample. Shuffles stay inside `blocks`, and move all of a
// subject's samples together.
pub fn Design.new(groups: [Text], blocks: [Text]? = none, subjects: [Text]? = none) -> Design
    fails DesignError {
  // Labels are only refused for the reasons that DesignError lists.
  claim succeeds
    == (any group in groups { group != groups[0] }
      and (if blocks is some(labels) { labels.size == groups.size } else { true })
      and (if subjects is some(labels) {
        labels.size == groups.size and every a in 0..groups.size {
          every b in 0..groups.size { labels[a] != labels[b] or groups[a] == groups[b] }
        }
      } else {
        true
      }))

  // The design has the caller's own groups, blocks and subjects.
  claim if succeeds {
    result.samples.size == groups.size and every at, sample in result.samples {
      result.group_names[result.subject_groups[sample.subject]] == groups[at]
    }
  }

  claim if succeeds {
    every a, one in result.samples {
      every b, other in result.samples {
        (one.block == other.block)
            == (if blocks is some(labels) { labels[a] == labels[b] } else { true })
          and (one.subject == other.subject)
            == (if subjects is some(labels) { labels[a] == labels[b] } else { a == b })
      }
    }
  }

  size = groups.size
  block_of = if blocks is some(labels) {
    number(labels).numbers
  } else {
    List<Size>.filled(size, 0)
  }

  subject_of = if subjects is some(labels) { number(labels).numbers } else { all_places(size) }

  if block_of.size != size { fail DesignError.wrong_number_of_blocks }
  if subject_of.size != size { fail DesignError.wrong_number_of_subjects }

  named = number(groups)
  if named.labels.size < 2 { fail DesignError.fewer_than_two_groups }

  // Subjects are numbered as they appear, so a new one is always the next in this list.
  var subject_groups = List<Size>()
  for at, subject in subject_of {
    invariant every known in 0..subject_groups.size {
      any done in 0..at { subject_of[done] == known }
    }

    invariant every done in 0..at { subject_groups.get(subject_of[done]) == named.numbers[done] }

    if subject == subject_groups.size { subject_groups.push(named.numbers[at]) }
    if subjects is some(labels) and subject_groups[subject] != named.numbers[at] {
      fail DesignError.subject_in_two_groups(labels[at])
    }
  }

  samples = List.filled_by(size, at => Sample { subject: subject_of[at], block: block_of[at] })
  pools = find_pools(samples, subject_groups.size)
  Design { group_names: named.labels, samples, subject_groups, pools }
}

// The number of samples.
pub fn Design.size(self) -> Size { @samples.size }

// Whether the samples are in more than one block.
internal fn Design.has_blocks(self) -> Bool {
  @samples.any(sample => sample.block != @samples[0].block)
}

// The number of each sample's group.
pub fn Design.labeling(self) -> List<Size> {
  @samples.map(sample => @subject_groups[sample.subject])
}

// The number of samples in each group.
pub fn Design.group_sizes(self) -> List<Size> {
  var sizes = List<Size>.filled(@group_names.size, 0)
  for group in @labeling() { sizes[group] += 1 }
  sizes
}

// The number of subjects in each group.
internal fn Design.subject_counts(self) -> List<Size> {
  claim result.size == @group_names.size
  claim every group, count in result { count == @subject_groups.count_of(group) }

  var counts = List<Size>.filled(@group_names.size, 0)
  for group in @subject_groups { counts[group] += 1 }
  counts
}

// The design of just these groups, and the samples that are in it.
internal fn Design.restricted_to(self, groups: [Size]) -> (Design, List<Size>) {
  // It has every sample of these groups and no other, and they keep their groups, their blocks and
  // their subjects.
  spec narrowed = result.0.samples
  spec originals = result.1
  claim originals
    == range_list(0, @samples.size).filter(at => groups.has(@subject_groups[@samples[at].subject]))
  claim result.0.group_names.size == groups.size
    and every at, group in groups { result.0.group_names[at] == @group_names[group] }
  claim every a, one in narrowed {
    groups[result.0.subject_groups[one.subject]] == @subject_groups[@samples[originals[a]].subject]
  }

  claim narrowed.size == originals.size and originals.all(at => at < @samples.size)
  claim every a, one in narrowed { one.block == @samples[originals[a]].block }
  claim every a, one in narrowed {
    every b, other in narrowed {
      (one.subject == other.subject)
        == (@samples[originals[a]].subject == @samples[originals[b]].subject)
    }
  }

  var kept = List<Size>()
  for at, group in @labeling() {
    if groups.has(group) { kept.push(at) }
  }

  (@cut_down(kept, groups), kept)
}

// The design of just these samples, as if they were the whole study. It's none unless they're in at
// least two groups.
internal fn Design.among(self, kept: [Size]) -> Design? {
  spec groups_of = kept.map(at => @subject_groups[@samples[at].subject])
  claim (result is none) == every group in groups_of { group == groups_of[0] }
  claim if result is some(narrowed) { is_cut_from(narrowed, self, kept) }

  groups = number(kept.map(at => @subject_groups[@samples[at].subject])).labels
  if groups.size < 2 { none } else { @cut_down(kept, groups) }
}

// It has these samples of the whole, and they keep their groups, their blocks and their subjects.
spec fn is_cut_from(narrowed: Design, whole: Design, kept: [Size]) -> Bool {
  narrowed.samples.size == kept.size and every a, one in narrowed.samples {
    original = whole.samples[kept[a]]
    narrowed.group_names[narrowed.subject_groups[one.subject]]
        == whole.group_names[whole.subject_groups[original.subject]]
      and one.block == original.block
      and every b, other in narrowed.samples {
        (one.subject == other.subject) == (original.subject == whole.samples[kept[b]].subject)
      }
  }
}

// `groups` are those of the kept samples, in the order that they're to have.
fn Design.cut_down(self, kept: [Size], groups: [Size]) -> Design {
  subjects = number(kept.map(at => @samples[at].subject))
  samples = List.filled_by(kept.size, at => Sample {
    subject: subjects.numbers[at],
    block: @samples[kept[at]].block,
  })

  subject_groups = subjects.labels.map(
    subject => Size(groups.find(@subject_groups[subject]) else panic("its samples were kept"))
  )
  pools = find_pools(samples, subject_groups.size)
  Design { group_names: groups.map(group => @group_names[group]), samples, subject_groups, pools }
}

fn find_pools(samples: [Sample], subject_count: Size) -> List<List<Size>> {
  claim every pool in result { is_pool(samples, pool) }
  claim pools_everyone(samples, subject_count, result)

  var blocks_of = List.filled(subject_count, List<Size>())
  for at, sample in samples {
    invariant every subject, blocks in blocks_of {
      every block: Size {
        blocks.count_of(block) == samples_of(samples[..at], subject, block)
      }
    }

    blocks_of[sample.subject].push(sample.block)
  }

  kinds = number(blocks_of.map(blocks => blocks.sorted()))

  // Subjects that are alike have the same blocks in some order, so they're of one kind.
  prove every a in 0..subject_count {
    every b in 0..subject_count {
      if are_alike(samples, a, b) { kinds.numbers[a] == kinds.numbers[b] }
    }
  } by {
    prove is_permutation(blocks_of[a], blocks_of[b])
  }

  var pools = List.filled(kinds.labels.size, List<Size>())
  for subject, kind in kinds.numbers {
    invariant every at, pool in pools {
      every member in pool { member < subject_count and kinds.numbers[member] == at }
    }

    pools[kind].push(subject)
  }

  pools
}

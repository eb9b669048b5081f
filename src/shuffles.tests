import random
import ./drawn { design_for, drawn_with_few_shuffles }
import ./helpers { design_of }
import ./model { Labels, Subjects, all_splits, labels_of, split_of }

fn sizes_in_blocks(labels: Labels, groups: [Text]) -> Map<(Text, Text), Int> {
  var sizes = Map<(Text, Text), Int>()
  for at, group in groups { sizes.increment((labels.blocks[at], group)) }
  sizes
}

test "a shuffle keeps each group's size in each block, and each subject whole" (
  subjects: Subjects,
  trials: u8,
  seed: Int,
) {
  labels = labels_of(subjects)
  design = labels.design() else return
  allowed = all_splits(subjects)
  for labeling in Shuffles(design, 1 + trials % 16, seed) {
    groups = labeling.map(group => design.group_names[group])
    expect sizes_in_blocks(labels, groups) == sizes_in_blocks(labels, labels.groups)
    for at, subject in labels.subjects {
      expect groups[at] == groups[labels.subjects.find(subject) else panic("it's in the list")]
    }

    expect allowed.has(split_of(labeling))
  }
}

test "the observed labeling is the first of the trials" (seed: Int) {
  design = design_of("abbabaabab")
  trials = each(1, 2, 50)
  labelings = Shuffles(design, trials, seed).list()
  expect labelings.size == trials and labelings[0] == design.labeling()
}

test "a seed always gives the same shuffles, and another gives others" {
  design = design_of("abbabaabab")
  expect Shuffles(design, 20, 1).list() == Shuffles(design, 20, 1).list()
  expect Shuffles(design, 20, 1).list() != Shuffles(design, 20, 2).list()
}

test "every labeling is drawn equally often" {
  // There are 6 labelings in the first block and 3 in the second.
  design = design_of("aabbabb", blocks: "1111222")
  var draws = Map<List<Size>, Int>()
  for seed in 0..9000 { draws.increment(Shuffles(design, 2, seed).list()[1]) }

  // Each is expected 500 times, with a standard deviation of 22.
  expect draws.size == 18 and draws.all((_, count) => 420 < count < 580)
}

test "with enough trials, each possible split is tried exactly once" (subjects: Subjects) {
  design = labels_of(subjects).design() else return
  allowed = all_splits(subjects)
  splits = Shuffles(design, allowed.size + each(0, 1000), 0).map(labeling => split_of(labeling))
  expect splits.size == allowed.size and Set.of(splits) == allowed
}

// These are larger than the generated designs, and have twins that first appear out of order.
test "no split is repeated where several groups could be swapped whole" {
  (groups, blocks, possible) = each(
    ("abcdabcd", "", 105),
    ("abcccdde", "", 560),
    ("cabbaccba", "121121222", 60),
    ("xabbaxabcdcd", "122112331133", 4320),
  )

  design = design_of(groups, blocks)
  splits = Shuffles(design, 10_000, 0).map(labeling => split_of(labeling))
  expect splits.size == possible and Set.of(splits).size == possible
}

// The drawn designs are too large to try every order of, so random shuffles look for a missed
// split.
test "no split is repeated or missed in larger designs" (seed: Int) {
  var rng = random.new(seed)
  design = design_for(drawn_with_few_shuffles(edit rng, 300))
  splits = Shuffles(design, 300, 0).map(labeling => split_of(labeling))
  toured = Set.of(splits)
  expect design.possible_shuffles() == splits.size and toured.size == splits.size
  expect Shuffles(design, splits.size - 1, seed).all(labeling => toured.has(split_of(labeling)))
}

import ./drawn { Percent, design_for, drawn_sparse }
import ./helpers { design_of }
import ./variation_model { plain_ties }

fn told_apart(design: Design, options: Options = Options {}) -> Int? {
  shuffles_in_blocks(design, design.samples.map(sample => sample.block), options)
}

test "groups can be swapped unnoticed in a block that's their only link" {
  (groups, blocks, of_design, expected) = each(
    ("aaabbbaaa", "111111222", 20, 10),
    ("aaabbbab", "11111122", 20, 20),
    ("aabbbaaa", "11111222", 10, 10),
    ("aabb", "1122", 1, 1),
    ("aabbbbcc", "11112222", 36, 9),
    ("abbcca", "112233", 8, 4),
  )

  design = design_of(groups, blocks)
  expect design.possible_shuffles() == of_design and told_apart(design) == expected
}

test "with any number of trials, the count is the plain version's wherever it's too few" (
  seed: Int,
  percent: Percent,
) {
  var rng = random.new(seed)
  all = drawn_sparse(edit rng, 100)
  design = design_for(all)
  labelings = Shuffles(design, 100, 0).list()
  plain = labelings.size / plain_ties(all.map(one => one.block), labelings)

  trials = rng.between(1, labelings.size)
  is_needed = 200 > percent * plain or trials == labelings.size or design.group_names.size == 2
  expect told_apart(design, Options { trials, significance: F64(percent) / 200.0 })
    == if is_needed { plain } else { labelings.size }
}

test "the count is exact even if the shuffles are too many for an Int" {
  // Each of 70 groups meets z in a block of two, which doubles the shuffles but fits anything.
  groups =
    List.filled_by(146, at => if at < 6 { "{at / 3}" } else if at % 2 == 0 { "z" } else { "{at}" })
  blocks = List.filled_by(146, at => if at < 6 { "shared" } else { "{at / 2}" })
  design = Design(groups, blocks)
  expect design.possible_shuffles() is none and told_apart(design) == 10
  expect told_apart(design, Options { significance: 0.1 }) is none
}

test "a tiny significance doesn't start a long search" {
  design = design_of("abc".repeat(20), "12".repeat(30))
  expect told_apart(design, Options { trials: 10, significance: 1e-300 })
    == design.possible_shuffles()
}

import ./helpers { design_of }

test "groups are numbered as they first appear" {
  design = Design.new(["wet", "dry", "wet"])
  expect design.group_names == ["wet", "dry"]
  expect design.labeling() == [0, 1, 0]
}

test "samples may only trade groups inside their block" {
  expect design_of("abab").pools == [[0, 1, 2, 3]]
  expect design_of("abab", blocks: "1221").pools == [[0, 3], [1, 2]]
}

test "subjects may only trade groups if they have equally many samples in each block" {
  expect design_of("aabbab", subjects: "ppqqrs").pools == [[0, 1], [2, 3]]
  expect design_of("aabbaa", blocks: "122111", subjects: "ppqqrr").pools == [[0, 1], [2]]
}

test "a design that makes no sense is refused" {
  expect design_of(each("", "a", "aaa")) fails :fewer_than_two_groups
  expect design_of("aab", blocks: each("11", "1111")) fails :wrong_number_of_blocks
  expect Design.new(["a", "b"], blocks: []) fails :wrong_number_of_blocks
  expect design_of("aab", subjects: each("pq", "pqrs")) fails :wrong_number_of_subjects
  expect design_of("aabb", subjects: "pqqr") fails :subject_in_two_groups("q")
}

import ./helpers { design_of }
import ./model { Subjects, all_splits, labels_of }

test "groups are numbered as they first appear" {
  design = Design.new(["wet", "dry", "wet"])
  expect design.group_names == ["wet", "dry"]
  expect design.labeling() == [0, 1, 0]
}

test "samples may only trade groups inside their block" {
  expect design_of("abab").pools == [[0, 1, 2, 3]]
  expect design_of("abab", blocks: "1221").pools == [[0, 3], [1, 2]]
}

test "subjects may only trade groups if they have equally many samples in each block" {
  expect design_of("aabbab", subjects: "ppqqrs").pools == [[0, 1], [2, 3]]
  expect design_of("aabbaa", blocks: "122111", subjects: "ppqqrr").pools == [[0, 1], [2]]
}

test "the design of some samples is the one that their labels alone would give" {
  design = design_of("abcabcb", blocks: "1112222", subjects: "pqrpstu")
  expect design.among([1, 3, 4, 6]) == design_of("babb", blocks: "1222", subjects: "qpsu")
  expect design.among([0, 3]) is none and design.among([]) is none
}

test "a design that makes no sense is refused" {
  expect design_of(each("", "a", "aaa")) fails :fewer_than_two_groups
  expect design_of("aab", blocks: each("11", "1111")) fails :wrong_number_of_blocks
  expect Design.new(["a", "b"], blocks: []) fails :wrong_number_of_blocks
  expect design_of("aab", subjects: each("pq", "pqrs")) fails :wrong_number_of_subjects
  expect design_of("aabb", subjects: "pqqr") fails :subject_in_two_groups("q")
}

fn possible(groups: Str, blocks: Str, subjects: Str) -> Int? {
  design_of(groups, blocks, subjects).possible_shuffles()
}

test possible {
  "aaabbb", "", ""           => 10
  "aaabbbb", "", ""          => 35
  "aabbcc", "", ""           => 15
  "abc", "", ""              => 1
  "abababab", "11223344", "" => 8
  "aabb", "1122", ""         => 1
  "aaaabbbb", "", "ppqqrrss" => 3
}

test "the count is exact for as long as it fits in an Int" {
  expect possible("ab".repeat(33), "", "") == 3_609_714_217_008_132_870
  expect possible("ab".repeat(34), "", "") is none

  // These can be labeled in 8e27 ways, but most of those only swap the groups' names.
  expect possible("abcdefghijklmno".repeat(2), "", "") == 6_190_283_353_629_375
}

test "the count is that of the splits which trying every order finds" (subjects: Subjects) {
  design = labels_of(subjects).design() else return
  expect design.possible_shuffles() == all_splits(subjects).size
}

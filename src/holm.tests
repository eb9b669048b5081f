import random
import ./drawn { Geometry, design_for, drawn_distances, drawn_with_few_shuffles }
import ./helpers { on_line }
import ./model { Subjects, labels_of }
import ./distances { Distances }
import ./numbering { all_places }
import ./study { Study }
import ./trials { Options }

fn in_100(counts: [Int]) -> List<Probability> {
  counts.map(count => Probability { count, out_of: 100 })
}

expect adjust(in_100([1, 4, 3, 60])) == in_100([4, 9, 9, 60])
expect adjust(in_100([2, 2, 2])) == in_100([6, 6, 6])
expect adjust(in_100([70, 60])) == in_100([100, 100])
expect adjust([]) == []

type Family = List<Probability> where it.size <= 6

// Holm's method is a shortcut for this: a test gets the worst Bonferroni probability of any set of
// tests that it's in.
fn by_closed_testing(values: [F64], tested: Size) -> F64 {
  var worst = 0.0
  for members in 0..(1 << values.size) {
    if ((members >> tested) & 1) == 0 { continue }
    var lowest = 1.0, size = 0.0
    for at, value in values {
      if ((members >> at) & 1) == 1 { (lowest, size) = (min(lowest, value), size + 1.0) }
    }

    worst = max(worst, min(lowest * size, 1.0))
  }

  worst
}

test "the adjustment agrees with testing every set of tests" (family: Family) {
  values = family.map(probability => probability.value())
  for at, adjusted in adjust(family) {
    expect (adjusted.value() / by_closed_testing(values, at) - 1.0).abs() < 1e-12
  }
}

test "each pair is tested as if it were the whole study" {
  places = [1.0, 9.0, 2.0, 4.0, 7.0, 3.0, 0.0, 8.0, 5.0, 2.5, 6.0, 4.5, 1.5, 3.5]
  pairs = on_line(places, "abcabcabcabcac", "11111122222222", "pqrstuvwxyzovx").compare_pairs()
  expect pairs.map(pair => pair.first + pair.second) == ["ab", "ac", "bc"]

  alone = on_line(
    [1.0, 2.0, 4.0, 3.0, 0.0, 5.0, 2.5, 4.5, 1.5, 3.5],
    "acacacacac",
    "1111222222",
    "prsuvxyovx",
  ).compare()
  expect pairs[1].explained == alone.explained and pairs[1].pseudo_f == alone.pseudo_f
  expect pairs[1].unadjusted_p == alone.p and pairs[1].possible_shuffles == 12
}

test "that holds for any design and distances" (seed: Int, geometry: Geometry) {
  var rng = random.new(seed)
  all = drawn_with_few_shuffles(edit rng, 500)
  distances = drawn_distances(edit rng, all.size, geometry)
  for pair in Study(distances, design_for(all)).compare_pairs() {
    kept = all_places(all.size).filter(at => [pair.first, pair.second].has("{all[at].group}"))
    alone = Study(
      Distances.between(kept, (a, b) => distances.get(a, b)),
      design_for(kept.map(at => all[at])),
    ).compare()
    expect pair.explained == alone.explained and pair.pseudo_f == alone.pseudo_f
    expect pair.unadjusted_p == alone.p and pair.possible_shuffles == alone.possible_shuffles
  }
}

test "only the pairs that differ are significant" {
  places = List.filled_by(15, at => F64(if at % 3 == 2 { at + 100 } else { at }))
  pairs = on_line(places, "abc".repeat(5)).compare_pairs()
  expect pairs.map(pair => pair.verdict) == [:not_significant, :significant, :significant]
  expect pairs[1].unadjusted_p == Probability { count: 1, out_of: 126 }
  expect pairs[1].adjusted_p == Probability { count: 3, out_of: 126 }
}

// Puts each group far from the others.
fn verdicts_when_apart(groups: Str, options: Options) -> List<Verdict> {
  places = groups.bytes.map(group => F64(group))
  on_line(places, groups).compare_pairs(options).map(pair => pair.verdict)
}

test "adjusting can put significance out of a pair's reach" {
  // Four against four can reach 1 in 35, but not three times that.
  expect verdicts_when_apart("abc".repeat(4), Options {})
    == [:too_few_shuffles, :too_few_shuffles, :too_few_shuffles]
  expect verdicts_when_apart("abc".repeat(8), Options { trials: 59 })
    == [:too_few_trials, :too_few_trials, :too_few_trials]
  expect verdicts_when_apart("abc".repeat(8), Options { trials: 60 })
    == [:significant, :significant, :significant]
}

test "a small pair is within reach if the larger pairs can be settled first" {
  expect verdicts_when_apart("aaaabbbbcccccc", Options {})
    == [:significant, :significant, :significant]
}

test "a pair that can't reach significance is never said to be alike" (
  subjects: Subjects,
  percent: u8,
) {
  labels = labels_of(subjects)
  design = labels.design() else return
  distances = Distances.between(List.filled_by(design.size(), at => F64(at)), (a, b) => b - a)
  significance = F64(1 + percent % 99) / 100.0
  for pair in Study(distances, design).compare_pairs(Options { significance }) {
    if pair.possible_shuffles is some(possible) and 1.0 / F64(possible) > significance {
      expect pair.verdict == :too_few_shuffles
    }
  }
}

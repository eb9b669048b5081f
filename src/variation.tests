import random
import ./distances { Distances }
import ./helpers { design_of, is_near, on_line }
import ./model { Subject, Subjects, all_splits, labels_of }
import ./probability { Probability }
import ./study { SizeMismatch, Study }

test "on a line, it's the textbook analysis of variance" {
  // The groups' means are 5, 9 and 10. The sums of squares are 84 between them and 68 within.
  places = [6, 8, 4, 5, 3, 4, 8, 12, 9, 11, 6, 8, 13, 9, 11, 8, 7, 12].map(place => F64(place))
  result = on_line(places, "aaaaaabbbbbbcccccc").compare()
  expect is_near(result.explained, 84.0 / 152.0)
  expect is_near(result.pseudo_f, (84.0 / 2.0) / (68.0 / 15.0))
  expect result.p.out_of == 10_000 and result.verdict == :significant
}

test "distances needn't be Euclidean" {
  // The total is 40 / 4, and the three splits leave 5, 2.5 and 12.5 within their groups.
  distances = Distances.from_condensed([1.0, 1.0, 4.0, 3.0, 2.0, 3.0])
  result = Study(distances, design_of("aabb")).compare()
  expect is_near(result.explained, 0.5) and is_near(result.pseudo_f, 2.0)
  expect result.p == Probability { count: 2, out_of: 3 }
}

test "three against three can't be significant, however far apart they are" {
  study = on_line([1.0, 2.0, 3.0, 101.0, 102.0, 103.0], "aaabbb")
  result = study.compare()
  expect result.p == Probability { count: 1, out_of: 10 } and result.possible_shuffles == 10
  expect result.verdict == :too_few_shuffles
  expect study.compare(Options { significance: 0.1 }).verdict == :significant
  expect study.compare(Options { significance: 0.1, trials: 9 }).verdict == :too_few_trials
}

test "blocks show a small effect that large differences between them would hide" {
  places = List.filled_by(12, at => F64(at / 2 * 100 + at % 2))
  expect on_line(places, "abababababab").compare().verdict == :not_significant
  expect on_line(places, "abababababab", "112233445566").compare().p
    == Probability { count: 1, out_of: 32 }
}

test "measuring four subjects three times isn't twelve samples' worth of evidence" {
  places = [1.0, 1.1, 1.2, 2.0, 2.1, 2.2, 3.0, 3.1, 3.2, 4.0, 4.1, 4.2]
  expect on_line(places, "aaaaaabbbbbb").compare().verdict == :significant
  expect on_line(places, "aaaaaabbbbbb", subjects: "pppqqqrrrsss").compare().verdict
    == :too_few_shuffles
}

test "samples that are all alike, or all equally far apart, show nothing" {
  distance = each(0.0, 0.1)
  result = Study(Distances.between([0; 9], (_, _) => distance), design_of("aabbbcccc")).compare()
  expect result.p == Probability { count: 1260, out_of: 1260 }
  expect is_near(result.explained, if distance == 0.0 { 0.0 } else { 0.25 })
}

test "there's no F if nothing varies within the groups" {
  result = each(on_line([1.0, 1.0, 5.0, 5.0], "aabb"), on_line([1.0, 2.0, 4.0], "abc")).compare()
  expect result.pseudo_f is none and result.explained == 1.0
}

test "the unit of distance doesn't matter" {
  unit = each(1e-300, 1.0, 1e300)
  result = on_line([1.0, 2.0, 4.0, 3.0, 5.0, 6.0].map(place => place * unit), "aaabbb").compare()
  expect is_near(result.pseudo_f, 3.5) and result.p == Probability { count: 2, out_of: 10 }
}

test "the distances and the labels have to be of equally many samples" {
  expect on_line([1.0, 2.0], "aab") fails SizeMismatch { measured: 2, labeled: 3 }
}

// The variation within groups, from the places themselves. It's multiplied by a number that every
// group's size divides, so that it's exact and ties are real.
fn exact_within(places: [Int], labeling: [Int]) -> Int {
  var total = 0
  for _, members in List.filled_by(places.size, at => at).group_by(at => labeling[at]) {
    sum = members.sum(at => places[at])
    total += 27_720 * members.sum(at => places[at].pow(2)) - 27_720 / members.size * sum * sum
  }

  total
}

test "in one block, the probability is the exact share of splits that do as well" (
  anywhere: Subjects,
  seed: Int,
) {
  subjects = anywhere.map(subject => Subject {
    ..subject,
    visits: if subject.visits.blocks.size == 1 { :north } else { :twice_north },
  })

  labels = labels_of(subjects)
  design = labels.design() else return

  // Tenths aren't exact as floats, and so few different ones make many ties.
  var rng = random.new(seed)
  tenths = labels.groups.map(_ => rng.below(5))
  distances = Distances.between(tenths, (a, b) => (F64(a) / 10.0 - F64(b) / 10.0).abs())
  result = Study(distances, design).compare()

  splits = all_splits(subjects)
  observed = exact_within(tenths, labels.groups.map(group => group.to_int() else panic("a digit")))
  expect result.p.count == splits.count(split => exact_within(tenths, split) <= observed)
  expect result.p.out_of == splits.size
  expect (result.verdict == :too_few_shuffles) == (splits.size < 20)
}

test "labels that mean nothing are significant about as often as the level says" {
  set_time_limit(120s)
  var rng = random.new(1), alarms = 0
  for seed in 0..400 {
    // The blocks and the subjects both differ a lot, and the first block is mostly group a.
    subjects = List.filled_by(12, at => F64(at / 6 * 10) + rng.normal())
    places = List.filled_by(24, at => subjects[at / 2] + 0.2 * rng.normal())
    study = on_line(
      places,
      "aaaaaaaabbbbaaaabbbbbbbb",
      "111111111111222222222222",
      "aabbccddeeffgghhiijjkkll",
    )
    if study.compare(Options { trials: 20, significance: 0.1, seed }).verdict == :significant {
      alarms += 1
    }
  }

  // 40 are expected, with a standard deviation of 6.
  expect 25 <= alarms <= 55
}

// Gives letters to 28 groups that all differ, which takes more letters than the alphabet has.
import permanova { Design, Distances, Options, Probability, Study }

// `members` has each sample's group, and its number in that group.
fn study_of(members: [(Int, Int)]) -> Study {
  places = members.map(((group, number)) => F64(100 * group + number + 1))
  design = Design(members.map(((group, _)) => "{group}"))
  Study(Distances.between(places, (a, b) => (a - b).abs()), design)
}

fn has_a_letter_each(study: Study) -> Bool {
  report = permanova.analyze(study, Options { trials: 25_000 })
  groups = report.letters().groups
  listed = groups.map(group => group.letters.join("+")).join(" ")
  Console.print(listed)
  report.pairs.all(pair => pair.adjusted_p == Probability { count: 378, out_of: 24_310 })
    and groups.map(group => group.name) == List<Text>.filled_by(28, group => "{group}")
    and listed == "a b c d e f g h i j k l m n o p q r s t u v w x y z a2 b2"
}

fn needs_more_trials(study: Study) -> Bool {
  report = permanova.analyze(study)
  letters = report.letters() catch e {
    Console.print("{e}")
    return report.pairs.all(pair => pair.verdict is :too_few_trials)
  }

  Console.print("{letters}")
  false
}

fn main() -> u8 {
  by_group = study_of(List.filled_by(28 * 9, at => (at / 9, at % 9)))

  // In this order, two of the default trials repeat each pair's own labeling.
  in_rounds = study_of(List.filled_by(28 * 9, at => (at % 28, at / 28)))
  is_right =
    has_a_letter_each(by_group) and has_a_letter_each(in_rounds) and needs_more_trials(in_rounds)
  if is_right { 0 } else { 1 }
}

// Gives letters to 28 groups that all differ, which takes more letters than the alphabet has.
import permanova { Design, Distances, Options, Probability, Study }

fn main() -> u8 {
  places = List.filled_by(28 * 9, at => F64(100 * (at / 9) + at % 9 + 1))
  design = Design(List.filled_by(places.size, at => "{at / 9}"))
  study = Study(Distances.between(places, (a, b) => (a - b).abs()), design)
  report = permanova.analyze(study, Options { trials: 25_000 })

  groups = report.letters().groups
  listed = groups.map(group => group.letters.join("+")).join(" ")
  Console.print(listed)
  is_right = report.pairs.all(pair => pair.adjusted_p == Probability { count: 378, out_of: 24_310 })
    and groups.map(group => group.name) == design.group_names
    and listed == "a b c d e f g h i j k l m n o p q r s t u v w x y z a2 b2"
  if is_right { 0 } else { 1 }
}

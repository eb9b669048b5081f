// Runs a study of a realistic size: 300 subjects at 10 sites, each measured twice, in three groups.
// Group 1 sits apart from the others, and group 2 is twice as scattered.
import permanova { Design, Distances, Options, Study }
import random
import ./simulated/measures { euclidean }

const size = 600

fn main() -> u8 {
  var rng = random.new(1)
  points = List.filled_by(size, at => List.filled_by(4, _ => match at / 2 % 3 {
    0 => rng.normal()
    1 => rng.normal() + 1.0
    else => rng.normal() * 2.0
  }))

  distances = Distances.between(points, euclidean)
  design = Design(
    List.filled_by(size, at => "group {at / 2 % 3}"),
    blocks: List.filled_by(size, at => "site {at / 60}"),
    subjects: List.filled_by(size, at => "subject {at / 2}"),
  )

  report = permanova.analyze(Study(distances, design), Options { trials: 2000 })
  Console.print("{report}")
  is_right = report.overall.p.count == 1
    and report.pairs.map(pair => pair.verdict) == [:significant, :not_significant, :significant]
    and report.spread is some(spread)
    and spread.p.count == 1
    and spread.scatters[0].group == "group 2"
  if is_right { 0 } else { 1 }
}

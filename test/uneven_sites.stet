// Counts how often the overall test is significant in noisy surveys, whose three sites differ a lot
// and hold a and b unevenly. README.md gives the counts.
import math
import permanova { Design, Distances, Options, Study }
import random

const studies = 1000
const measurements = 4

// How many samples of a and b each site has.
const counts = [[10, 3], [3, 10], [6, 6]]

// `effect` is added to each of b's measurements.
fn count_significant(effect: F64) -> Int {
  var rng = random.new(1), significant = 0
  for seed in 0..studies {
    var samples = List<List<F64>>(), groups = List<Text>(), sites = List<Text>()
    for site, row in counts {
      center = List.filled_by(measurements, _ => 10.0 * rng.normal())
      for group, count in row {
        for _ in 0..count {
          samples.push(center.map(x => x + F64(group) * effect + rng.normal()))
          groups.push("{group}")
          sites.push("{site}")
        }
      }
    }

    distances = Distances.between(
      samples,
      (a, b) => math.sum_of_pairs(a, b, (x, y) => (x - y) * (x - y)).sqrt(),
    )
    result = Study(distances, Design(groups, blocks: sites)).compare(Options { trials: 400, seed })
    if result.verdict is :significant { significant += 1 }
  }

  significant
}

fn main() -> u8 {
  found = count_significant(0.7)
  alarms = count_significant(0.0)
  Console.print("a real difference: {found} of {studies}\nno difference: {alarms} of {studies}")
  if found >= 800 and alarms <= 75 { 0 } else { 1 }
}

// Counts how often the check of spread is significant when the labels mean nothing, in studies
// whose sites hold the groups unevenly.
import permanova { Design, Distances, Options, Study }
import random

const studies = 1000

// At the 0.05 level, 50 are expected, with a standard deviation of 7.
const most_alarms = 80

// How many samples of each group each site has.
const uneven: List<List<Size>> = [[30, 10], [10, 30], [20, 20]]

// Returns whether there were few enough false alarms. `sample` draws a sample for a site.
fn try_design<T: Owned>(
  name: Str,
  counts: [List<Size>],
  sample: fn(edit random.Rng, Size) -> T,
  measure: fn(T, T) -> F64,
) -> Bool {
  var sites = List<Size>(), groups = List<Text>()
  for site, row in counts {
    for group, count in row {
      sites.grow_by(count, site)
      groups.grow_by(count, "{group}")
    }
  }

  design = Design(groups, blocks: sites.map(site => "{site}"))
  var rng = random.new(1), alarms = 0
  for seed in 0..studies {
    samples = sites.map(site => sample(edit rng, site))
    study = Study(Distances.between(samples, measure), copy design)
    if study.compare_spread(Options { trials: 400, seed })?.verdict == :significant { alarms += 1 }
  }

  Console.print("{name}: {alarms} of {studies}")
  alarms <= most_alarms
}

fn gap(a: F64, b: F64) -> F64 { (a - b).abs() }

fn main() -> u8 {
  far = [0.0, 30.0, 10.0]
  near = [0.0, 6.0, 2.0]
  passed = [
    try_design("sites far apart", uneven, (edit rng, site) => far[site] + rng.normal(), gap),
    try_design("sites close together", uneven, (edit rng, site) => near[site] + rng.normal(), gap),
  ]

  if passed.has(false) { 1 } else { 0 }
}

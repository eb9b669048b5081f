// Counts how often the check of spread is significant when the labels mean nothing, in studies
// whose sites hold the groups unevenly. README.md gives the counts.
import math
import permanova { Design, Distances, Options, Study }
import random

const studies = 1000

// At the 0.05 level, 50 are expected, with a standard deviation of 7.
const most_alarms = 80

// How many subjects of each group each site has.
type Counts = List<List<Size>>

const uneven: Counts = [[30, 10], [10, 30], [20, 20]]
const centers = [0.0, 30.0, 10.0]

// How common each of four species is at each of three sites.
const abundances = [[30, 10, 5, 2], [3, 8, 25, 14], [12, 15, 12, 6]]

type Sample = List<F64>

type Noise =
  | far_apart
  | close_together
  | unequally_wide
  | skewed
  | thirty_dimensions
  | own_places
  | species

fn draw(edit rng: random.Rng, noise: Noise, site: Size, group: Size) -> Sample {
  center = centers[site % 3]
  match noise {
    :far_apart => [center + rng.normal()]
    :close_together => [center / 5.0 + rng.normal()]
    :unequally_wide => [center + rng.normal() * [5.0, 1.0, 2.0][site % 3]]
    :skewed => [center - (1.0 - rng.float()).ln()]
    :thirty_dimensions => List.filled_by(30, _ => center + rng.normal())
    :own_places => {
      var places = random.new(10 * site + group)
      List.filled_by(30, _ => 5.0 * places.normal() + rng.normal())
    }
    :species =>
      abundances[site % 3].map(mean => F64(List.filled_by(2 * mean, _ => rng.below(2)).sum()))
  }
}

fn distance(noise: Noise, a: Sample, b: Sample) -> F64 {
  if noise is :species {
    return math.sum_of_pairs(a, b, (x, y) => (x - y).abs()) / (math.sum(a) + math.sum(b))
  }

  math.sum_of_pairs(a, b, (x, y) => (x - y) * (x - y)).sqrt()
}

// The studies that were significant, and those of them that weren't marked as rough.
data Alarms { all: Int = 0, unmarked: Int = 0 }

// A subject's second visit, if it has one, is its first plus normal noise.
fn count_alarms(counts: Counts, noise: Noise, trials: Int = 100, visits: Size = 1) -> Alarms {
  var sites = List<Size>(), groups = List<Size>()
  for site, row in counts {
    for group, count in row {
      sites.grow_by(count * visits, site)
      groups.grow_by(count * visits, group)
    }
  }

  labels = groups.map(group => "{group}")
  blocks = sites.map(site => "{site}")
  subjects = List.filled_by(sites.size, at => "{at / visits}")
  var rng = random.new(1), alarms = Alarms {}
  for seed in 0..studies {
    var samples = List<Sample>()
    for at, site in sites {
      sample = if at % visits == 0 {
        draw(edit rng, noise, site, groups[at])
      } else {
        samples[at - 1].map(x => x + rng.normal())
      }

      samples.push(sample)
    }

    study = Study(
      Distances.between(samples, (a, b) => distance(noise, a, b)),
      Design(labels, blocks, subjects),
    )
    if study.compare_spread(Options { trials, seed }) is some(spread)
        and spread.verdict is :significant {
      alarms.all += 1
      if not spread.is_rough { alarms.unmarked += 1 }
    }
  }

  alarms
}

// Twelve sites, which have these counts in turn.
fn many_sites(counts: Counts) -> Counts { List.filled_by(12, site => counts[site % counts.size]) }

fn main() -> u8 {
  results = [
    ("far apart", count_alarms(uneven, :far_apart, trials: 400)),
    ("close together", count_alarms(uneven, :close_together, trials: 400)),
    ("unequally wide", count_alarms(uneven, :unequally_wide)),
    ("skewed", count_alarms(uneven, :skewed)),
    ("species", count_alarms(uneven, :species)),
    ("missing groups", count_alarms([[20, 20, 0], [0, 20, 20], [20, 0, 20]], :far_apart)),
    ("two visits", count_alarms([[15, 5], [5, 15], [10, 10]], :far_apart, visits: 2)),
    ("one site, four visits", count_alarms([[8, 20]], :thirty_dimensions, visits: 4)),
    ("own places", count_alarms(many_sites([[3, 3]]), :own_places)),
    ("small sites", count_alarms(many_sites([[3, 1], [1, 3]]), :far_apart)),
    (
      "small sites, thirty dimensions",
      count_alarms(many_sites([[3, 1], [1, 3]]), :thirty_dimensions),
    ),
    ("small sites, species", count_alarms(many_sites([[3, 1], [1, 3]]), :species)),
  ]

  // The check is known to be too eager with so few subjects to compare, so it has to say so.
  five_shared: Counts = [[5, 5], [20, 0], [0, 20]]
  eager = [
    ("five shared", count_alarms(five_shared, :far_apart)),
    ("five shared, skewed", count_alarms(five_shared, :skewed)),
    (
      "cells of three, thirty dimensions",
      count_alarms([[3, 3, 0, 0], [0, 3, 3, 0], [0, 0, 3, 3], [3, 0, 0, 3]], :thirty_dimensions),
    ),
  ]

  for (name, alarms) in results[..] + eager {
    Console.print("{name}: {alarms.all} of {studies}, {alarms.unmarked} not marked as rough")
  }

  is_right = results.all(((_, alarms)) => alarms.all <= most_alarms)
    and eager.all(((_, alarms)) => alarms.unmarked == 0)
  if is_right { 0 } else { 1 }
}

// Counts how often the check of spread is significant when the labels mean nothing, in studies
// whose sites hold the groups unevenly. METHODS.md gives the counts.
import permanova { Options, Study }
import ./simulated/plan { Plan, check, spreads_differ }

// At the 0.05 level, 50 are expected, with a standard deviation of 7.
const most_alarms = 80

fn is_unmarked(study: Study, options: Options) -> Bool {
  study.compare_spread(options) is some(spread)
    and spread.verdict is :significant
    and not spread.is_rough
}

fn main() -> u8 {
  sites = Plan { places: :fixed([0.0, 30.0, 10.0]), revisit: :from_last, trials: 100 }
  uneven = Plan { ..sites, counts: [[30, 10], [10, 30], [20, 20]] }
  small = Plan { ..sites, counts: [[3, 1], [1, 3]], rounds: 6 }
  species = Plan {
    ..uneven,
    places: :fixed([0.0]),
    measurements: 4,
    noise: :species,
    measure: :bray_curtis,
  }

  alike: List<(Str, Plan)> = [
    ("far apart", Plan { ..uneven, trials: 400 }),
    ("close together", Plan { ..uneven, places: :fixed([0.0, 6.0, 2.0]), trials: 400 }),
    ("unequally wide", Plan { ..uneven, site_widths: [5.0, 1.0, 2.0] }),
    ("skewed", Plan { ..uneven, noise: :skewed }),
    ("species", species),
    ("missing groups", Plan { ..sites, counts: [[20, 20, 0], [0, 20, 20], [20, 0, 20]] }),
    ("two visits", Plan { ..sites, counts: [[15, 5], [5, 15], [10, 10]], visits: 2 }),
    ("one site, four visits", Plan { ..sites, counts: [[8, 20]], measurements: 30, visits: 4 }),
    ("own places", Plan { ..sites, counts: [[3, 3]], rounds: 12, places: :own, measurements: 30 }),
    ("small sites", small),
    ("small sites, thirty dimensions", Plan { ..small, measurements: 30 }),
    ("small sites, species", Plan { ..species, counts: small.counts, rounds: small.rounds }),
  ]

  // The check is known to be too eager with so few subjects to compare, so it has to say so.
  five_shared = Plan { ..sites, counts: [[5, 5], [20, 0], [0, 20]] }
  threes = Plan { ..sites, counts: [[3, 3, 0, 0], [0, 3, 3, 0], [0, 0, 3, 3], [3, 0, 0, 3]] }
  eager: List<(Str, Plan)> = [
    ("five shared", five_shared),
    ("five shared, skewed", Plan { ..five_shared, noise: :skewed }),
    ("cells of three, thirty dimensions", Plan { ..threes, measurements: 30 }),
  ]

  results = alike.map(((name, plan)) => check(name, plan, spreads_differ, most: most_alarms))
    + eager.map(((name, plan)) => check(name, plan, spreads_differ))
    + eager.map(((name, plan)) => check("{name}, not marked as rough", plan, is_unmarked, most: 0))
  if results.has(false) { 1 } else { 0 }
}

// Counts how often groups that sit far apart are called unequally scattered, with distances that
// aren't Euclidean. METHODS.md gives the counts.
import ./simulated/plan { Plan, check, spreads_differ }

// At the 0.05 level, 50 are expected, with a standard deviation of 7.
const most_alarms = 80

fn main() -> u8 {
  apart = Plan { measure: :manhattan, measurements: 5, shift: 100.0 }
  blocks = Plan { ..apart, counts: [[5, 5]], rounds: 3, places: :drawn(3.0) }
  lone = Plan { ..blocks, counts: [[3, 1]], rounds: 12 }
  alike: List<(Str, Plan)> = [
    ("no blocks", apart),
    ("Bray-Curtis", Plan { ..apart, measure: :bray_curtis, shift: 500.0 }),
    ("a billion apart", Plan { ..apart, shift: 1e9 }),
    ("Euclidean, a billion apart", Plan { ..apart, shift: 1e9, measure: :euclidean }),
    ("five groups", Plan { ..apart, counts: [[10, 10, 10, 10, 10]] }),
    ("three visits", Plan { ..apart, counts: [[10, 10]], visits: 3 }),
    ("three blocks", blocks),
    ("cells of two", Plan { ..blocks, counts: [[2, 2]], rounds: 10 }),
    ("pairs", Plan { ..blocks, counts: [[1, 1]], rounds: 15 }),
    ("lone subjects", lone),
    ("lone subjects, 3 apart", Plan { ..lone, shift: 3.0 }),
    ("lone subjects, 2 apart", Plan { ..lone, shift: 2.0 }),
    ("a covariate, in blocks", Plan { ..blocks, covariates: 1 }),
    ("three covariates", Plan { ..apart, counts: [[10, 10]], covariates: 3 }),
  ]

  wider: List<(Str, Plan)> = [
    ("wider", apart),
    ("wider, in blocks", blocks),
    ("wider, in cells of two", Plan { ..blocks, counts: [[2, 2]], rounds: 10 }),
    ("wider, with lone subjects", Plan { ..lone, places: :drawn(0.0) }),
    ("wider, with lone subjects, not apart", Plan { ..lone, shift: 0.0 }),
    ("wider, with a covariate", Plan { ..apart, covariates: 1 }),
  ]

  results = alike.map(((name, plan)) => check(name, plan, spreads_differ, most: most_alarms))
    + wider.map(
      ((name, plan)) => check(name, Plan { ..plan, width: 2.0 }, spreads_differ, least: 900)
    )
  if results.has(false) { 1 } else { 0 }
}

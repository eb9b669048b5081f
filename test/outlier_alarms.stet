// Counts how often groups that go with a covariate are called different, when outliers or yes/no
// data are all that there is. METHODS.md gives the counts.
import permanova { Options, Study }
import ./simulated/plan { Plan, check, groups_differ }

// At the 0.05 level, 50 are expected, with a standard deviation of 7.
const most_alarms = 80

fn any_pair_differs(study: Study, options: Options) -> Bool {
  study.compare_pairs(options).any(pair => pair.verdict is :significant)
}

fn main() -> u8 {
  deeper = Plan { covariates: 1, deeper: 1.5 }
  outlier = Plan { ..deeper, outliers: 1 }
  alike: List<(Str, Plan)> = [
    ("no outlier", deeper),
    ("an outlier", outlier),
    ("raised by 10", Plan { ..outlier, raised_by: 10.0 }),
    ("raised by 5,000", Plan { ..outlier, raised_by: 5000.0 }),
    ("two outliers", Plan { ..outlier, outliers: 2 }),
    ("groups of five", Plan { ..outlier, counts: [[5, 5]] }),
    ("uneven sites", Plan { ..outlier, counts: [[7, 3], [3, 7], [5, 5]], places: :drawn(10.0) }),
    ("pairs", Plan { ..outlier, counts: [[1, 1]], rounds: 15 }),
    ("three visits", Plan { ..outlier, visits: 3 }),
    ("thirty measurements", Plan { ..outlier, measurements: 30, raised_by: 20.0 }),
    ("five covariates", Plan { ..outlier, covariates: 5 }),
    ("yes/no", Plan { ..deeper, noise: :yes_no(0.05) }),
  ]

  results = alike.map(((name, plan)) => check(name, plan, groups_differ, most: most_alarms)) + [
    check(
      "four groups",
      Plan { ..outlier, counts: [[8, 8, 8, 8]] },
      any_pair_differs,
      most: most_alarms,
    ),
    check("a real difference", Plan { ..deeper, shift: 2.0 }, groups_differ, least: 900),
    check(
      "a large one, and an outlier",
      Plan { ..outlier, shift: 20.0 },
      groups_differ,
      least: 900,
    ),
  ]

  if results.has(false) { 1 } else { 0 }
}

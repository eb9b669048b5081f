// Counts how often outliers or yes/no data get groups called unequally scattered with no warning.
// METHODS.md gives the counts.
import permanova { Design, Distances, Options, Study }
import random
import ./simulated/plan { Plan, check }

// At the 0.05 level, 50 are expected, with a standard deviation of 7.
const most_alarms = 80

fn is_unwarned(study: Study, options: Options) -> Bool {
  study.compare_spread(options) is some(spread)
    and spread.verdict is :significant
    and not (spread.is_rough or spread.is_fragile)
}

fn is_fragile(study: Study, options: Options) -> Bool {
  study.compare_spread(options)?.is_fragile == true
}

// The numbers 1 to 29 and 300, dealt at random into three groups of ten.
fn check_deals() -> Bool {
  var places = List.filled_by(30, at => F64(if at == 29 { 300 } else { at + 1 }))
  var rng = random.new(1), alarms = 0
  design = Design(List.filled_by(30, at => "{at % 3}"))
  for seed in 0..1000 {
    rng.shuffle(edit places)
    study = Study(Distances.between(places, (a, b) => (a - b).abs()), copy design)
    if is_unwarned(study, Options { trials: 400, seed }) { alarms += 1 }
  }

  Console.print("an outlier, dealt at random: {alarms} of 1000")
  alarms <= most_alarms
}

fn main() -> u8 {
  outlier = Plan { outliers: 1 }
  deeper = Plan { covariates: 1, deeper: 1.5 }
  twelve = Plan { counts: [List<Size>.filled(12, 10)] }
  people = Plan { counts: [[1, 1, 1]], rounds: 15, places: :drawn(3.0) }
  manhattan = Plan { measure: :manhattan, measurements: 5 }
  alike: List<(Str, Plan)> = [
    ("an outlier, and groups apart", Plan { ..outlier, shift: 100.0 }),
    ("an outlier, and a covariate", Plan { ..deeper, outliers: 1 }),
    ("an outlier, in blocks", Plan { ..outlier, counts: [[5, 5]], rounds: 3 }),
    ("an outlier, with lone subjects", Plan { ..people, outliers: 1 }),
    ("an outlier, with three visits", Plan { ..outlier, visits: 3 }),
    ("an outlier, Manhattan", Plan { ..manhattan, outliers: 1 }),
    (
      "an outlier, Manhattan, a covariate, apart",
      Plan { ..manhattan, outliers: 1, covariates: 1, shift: 100.0 },
    ),
    ("yes/no, and b far deeper", Plan { ..deeper, noise: :yes_no(0.1), deeper: 4.0 }),
    ("two outliers", Plan { outliers: 2, measurements: 5 }),
    ("two outliers, and a covariate", Plan { ..deeper, outliers: 2 }),
    ("yes/no, twelve groups", Plan { ..twelve, noise: :yes_no(0.2) }),
    ("even yes/no, twelve groups", Plan { ..twelve, noise: :yes_no(0.5) }),
    ("yes/no, with lone subjects", Plan { ..people, noise: :yes_no(0.2) }),
    ("yes/no, and a covariate", Plan { ..deeper, noise: :yes_no(0.1) }),
    ("rare yes/no, and a covariate", Plan { ..deeper, noise: :yes_no(0.05) }),
  ]

  apart = Plan { measurements: 5, shift: 100.0 }
  wider: List<(Str, Plan)> = [
    ("wider", apart),
    ("wider, not apart", Plan { ..apart, shift: 0.0 }),
    ("wider, in blocks", Plan { ..apart, counts: [[5, 5]], rounds: 3 }),
    ("wider, among uneven groups", Plan { ..apart, counts: [[8, 24, 12]] }),
    ("wider, with a covariate", Plan { ..deeper, measurements: 5 }),
    (
      "wider, Manhattan, in blocks",
      Plan { ..manhattan, shift: 100.0, counts: [[5, 5]], rounds: 3 },
    ),
  ]

  // These are significant about half the time, which is when a second look is likeliest to
  // disagree.
  marginal = Plan { width: 2.0 }
  ordinary: List<(Str, Plan)> = [
    ("warned of normal data", marginal),
    ("warned, five groups", Plan { ..marginal, counts: [[10, 10, 10, 10, 10]], shift: 1.0 }),
    ("warned, in blocks", Plan { ..marginal, counts: [[5, 5]], rounds: 3, places: :drawn(100.0) }),
    ("warned, with a covariate", Plan { ..deeper, width: 2.0 }),
    ("warned, Bray-Curtis", Plan { measure: :bray_curtis, measurements: 5, width: 1.3 }),
  ]

  results = alike.map(((name, plan)) => check(name, plan, is_unwarned, most: most_alarms))
    + ordinary.map(((name, plan)) => check(name, plan, is_fragile, most: 100))
    + wider.map(((name, plan)) => check(name, Plan { ..plan, width: 2.0 }, is_unwarned, least: 900))
  if check_deals() and not results.has(false) { 0 } else { 1 }
}

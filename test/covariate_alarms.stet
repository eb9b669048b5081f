// Counts how often each test is significant in noisy studies with covariates. README.md gives the
// counts.
import math
import permanova { Covariate, Design, Distances, Options, Study }
import random

const studies = 1000

// Groups a and b. Each measurement is twice the first covariate, plus noise. The others have no
// effect. A pair has a's figure and then b's.
data Plan {
  subjects: Size = 15,  // In each group.
  visits: Size = 1,
  sites: Size = 1,  // Blocks, which take each group's subjects in turn.
  measurements: Size = 4,
  covariates: Size = 1,
  means: [F64; 2] = [0.0, 0.0],   // Of each covariate.
  ranges: [F64; 2] = [1.0, 1.0],  // Each covariate's standard deviations.
  shifts: [F64; 2] = [0.0, 0.0],  // Added to each measurement.
  noises: [F64; 2] = [1.0, 1.0],
  curve: F64 = 0.0,  // This many times the first covariate's square is added too.
}

// A subject's later visits have the first one's covariates and noise, each plus half as much again.
fn draw(edit rng: random.Rng, plan: Plan) -> Study {
  var samples = List<List<F64>>(), groups = List<Text>(), subjects = List<Text>()
  var sites = List<Text>(), columns = List.filled(plan.covariates, List<F64>())
  for group, name in ["a", "b"] {
    for subject in 0..plan.subjects {
      own_covariates = columns.map(_ => rng.normal())
      own_noises = List.filled_by(plan.measurements, _ => rng.normal())
      for visit in 0..plan.visits {
        change = if visit == 0 { 0.0 } else { 0.5 }
        values = own_covariates.map(
          own => plan.means[group] + plan.ranges[group] * (own + change * rng.normal())
        )
        for at, value in values { columns[at].push(value) }
        center = plan.shifts[group] + 2.0 * values[0] + plan.curve * values[0] * values[0]
        samples.push(
          own_noises.map(own => center + plan.noises[group] * (own + change * rng.normal()))
        )
        groups.push(name)
        sites.push("{subject % plan.sites}")
        subjects.push("{name} {subject}")
      }
    }
  }

  distances = Distances.between(
    samples,
    (a, b) => math.sum_of_pairs(a, b, (x, y) => (x - y) * (x - y)).sqrt(),
  )
  Study(distances, Design(groups, sites, subjects))
    .with_covariates(List.filled_by(columns.size, at => Covariate.numeric("{at}", columns[at])))
}

type Finding = groups_differ | spreads_differ | b_is_wider

fn is_found(finding: Finding, study: Study, options: Options) -> Bool {
  if finding is :groups_differ { return study.compare(options).verdict is :significant }
  spread = study.compare_spread(options) else panic("the groups are large enough")
  spread.verdict is :significant and (finding is :spreads_differ or spread.scatters[0].group == "b")
}

// Returns whether the count is from `least` to `most`.
fn check(name: Str, finding: Finding, plan: Plan, least: Int, most: Int) -> Bool {
  var rng = random.new(1), count = 0
  for seed in 0..studies {
    if is_found(finding, draw(edit rng, plan), Options { trials: 400, seed }) { count += 1 }
  }

  Console.print("{finding}, {name}: {count} of {studies}")
  least <= count <= most
}

fn main() -> u8 {
  deeper = Plan { means: [0.0, 1.5] }
  wide = Plan { ranges: [3.0, 1.0] }
  small_and_wide = Plan { subjects: 10, measurements: 30, covariates: 3, ranges: [5.0, 1.0] }
  results = [
    check("b is deeper", :groups_differ, deeper, 0, 80),
    check("b is far deeper", :groups_differ, Plan { means: [0.0, 5.0] }, 0, 80),
    check("b is deeper, three visits", :groups_differ, Plan { ..deeper, visits: 3 }, 0, 100),
    check("a ranges widely, small", :groups_differ, small_and_wide, 0, 80),
    check(
      "b is deeper, curved",
      :groups_differ,
      Plan { ..deeper, ranges: [2.0, 1.0], curve: 0.5 },
      100,
      studies,
    ),
    check("b is shifted", :groups_differ, Plan { shifts: [0.0, 0.8] }, 900, studies),
    check("b is deeper", :spreads_differ, deeper, 0, 80),
    check("a ranges widely", :spreads_differ, wide, 0, 80),
    check("a ranges widely, small", :spreads_differ, small_and_wide, 0, 120),
    check(
      "a ranges widely, small, three visits",
      :spreads_differ,
      Plan { ..small_and_wide, visits: 3 },
      0,
      120,
    ),
    check(
      "a ranges widely, small, five sites",
      :spreads_differ,
      Plan { ..small_and_wide, sites: 5 },
      0,
      120,
    ),
    check(
      "a ranges widely, small, six covariates",
      :spreads_differ,
      Plan { ..small_and_wide, covariates: 6 },
      0,
      160,
    ),
    check("b is noisier", :b_is_wider, Plan { ..wide, noises: [1.0, 2.0] }, 950, studies),
  ]

  if results.has(false) { 1 } else { 0 }
}

// Rule 4: a result is undecided exactly when no data could have made it significant.
import random
import /src/covariates { Covariate }
import /src/design { Design }
import /src/distances { Distances }
import /src/drawn {
  Geometry, Observation, Percent, design_for, drawn_covariates, drawn_distances, drawn_sparse,
  drawn_with_few_shuffles,
}
import /src/helpers { expect_spread_in_reach, on_line, spread_of }
import /src/probability { Probability, Verdict }
import /src/study { Study }
import /src/trials { Options }
import /test/simulated/measures { euclidean, manhattan }

fn verdicts(study: Study, options: Options) -> List<Verdict> {
  [study.compare(options).verdict] + study.compare_pairs(options).map(pair => pair.verdict)
}

test "the best data is significant wherever any data is decided" (
  seed: Int,
  geometry: Geometry,
  percent: Percent,
) {
  var rng = random.new(seed)
  all = drawn_with_few_shuffles(edit rng, 500)
  design = design_for(all)
  options = Options { significance: F64(percent) / 100.0 }

  // Only the observed split leaves no variation over, and those that always tie with it.
  best = Study(Distances.between(all, (a, b) => F64(Int(a.group != b.group))), design)
  overall = best.compare()
  expect overall.p.out_of == design.possible_shuffles()
  expect overall.possible_shuffles is some(count) and count * overall.p.count == overall.p.out_of

  study = Study(drawn_distances(edit rng, all.size, geometry), design)
  expect verdicts(best, options) == verdicts(study, options).map(verdict => {
    if verdict is :too_few_shuffles { verdict } else { Verdict.significant }
  })

  // The verdict goes by the count of shuffles, and this goes by what they gave.
  for pair in best.compare_pairs(options) {
    expect (pair.verdict is :too_few_shuffles)
      == (100 * pair.adjusted_p.count > percent * pair.adjusted_p.out_of)
  }
}

test "a design that can't reach the significance says so, with however few trials" (
  seed: Int,
  percent: Percent,
) {
  var rng = random.new(seed)
  all = drawn_sparse(edit rng, 500)
  design = design_for(all)
  significance = F64(percent) / 200.0

  // With every shuffle tried, no data does better than this.
  best = Study(Distances.between(all, (a, b) => F64(Int(a.group != b.group))), design)
  lowest = [best.compare().p] + best.compare_pairs().map(pair => pair.adjusted_p)

  study = Study(drawn_distances(edit rng, all.size, :flat), design)
  trials = rng.between(1, lowest[0].out_of)
  expect verdicts(study, Options { trials, significance, seed })
      .map(verdict => verdict is :too_few_shuffles)
    == lowest.map(p => p.value() > significance)
}

test "so does one that can't with its covariates" (seed: Int, has_blocks: Bool, percent: Percent) {
  var rng = random.new(seed)
  all = drawn_sparse(edit rng, 100)
    .map(one => Observation { ..one, block: if has_blocks { one.block } else { 0 } })
  design = design_for(all)
  if not (design.possible_shuffles() is some(possible) and possible <= 2000) { return }
  covariates = drawn_covariates(edit rng, all).covariates
  significance = 1.0 / F64(1 + percent)

  best = Study(Distances.between(all, (a, b) => F64(Int(a.group != b.group))), design)
    .with_covariates(covariates)
  lowest = [best.compare().p] + best.compare_pairs().map(pair => pair.adjusted_p)

  study = Study(drawn_distances(edit rng, all.size, :flat), design).with_covariates(covariates)
  trials = rng.between(1, lowest[0].out_of)
  expect verdicts(study, Options { trials, significance, seed })
      .map(verdict => verdict is :too_few_shuffles)
    == lowest.map(p => p.value() > significance)
}

// Groups of seven that don't overlap.
fn plainly_apart(count: Size) -> Study {
  places = List.filled_by(7 * count, at => F64(100 * (at / 7) + at % 7 + 1))
  on_line(places, "abcdefgh"[..count].chars.map(group => "{group}".repeat(7)).join(""))
}

test "groups that plainly differ aren't called alike because a shuffle repeats their labeling" {
  set_time_limit(120s)
  for seed in 0..200 {
    pairs = plainly_apart(8).compare_pairs(Options { trials: 999, seed })
    expect pairs.all(pair => pair.verdict is :significant | :too_few_trials)

    overall = plainly_apart(2).compare(Options { trials: 1000, significance: 0.001, seed })
    expect overall.verdict is :significant | :too_few_trials
  }
}

// A drawn design, with or without blocks and covariates, and options whose few random trials only
// just allow the significance.
data Plan { design: Design, covariates: List<Covariate>, options: Options }

fn drawn_plan(edit rng: random.Rng) -> Plan {
  loop {
    has_blocks = rng.chance(0.6)
    all = drawn_with_few_shuffles(edit rng, 300)
      .map(one => Observation { ..one, block: if has_blocks { one.block } else { 0 } })
    design = design_for(all)
    possible = design.possible_shuffles() else continue
    if not 12 <= possible <= 300 { continue }

    trials = rng.between(10, min(possible - 1, 60))
    return Plan {
      design,
      covariates: if rng.chance(0.4) { drawn_covariates(edit rng, all).covariates } else { [] },
      options: Options {
        trials,
        significance: (1.0 + 3.0 * rng.float().powi(2)) / F64(trials),
        seed: rng.below(1_000_000),
      },
    }
  }
}

fn Plan.study(self, take distances: Distances) -> Study {
  Study(distances, @design).with_covariates(@covariates)
}

test "with the same random trials, the best data is significant wherever any data is decided" (
  seed: Int,
  geometry: Geometry,
) {
  var rng = random.new(seed)
  plan = drawn_plan(edit rng)
  best = plan.study(Distances.between(plan.design.labeling(), (a, b) => F64(Int(a != b))))
  study = plan.study(drawn_distances(edit rng, plan.design.size(), geometry))
  expect verdicts(best, plan.options) == verdicts(study, plan.options).map(verdict => {
    if verdict is :not_significant { Verdict.significant } else { verdict }
  })

  // The trials are only blamed if they kept the best data from being significant.
  lowest =
    [best.compare(plan.options).p] + best.compare_pairs(plan.options).map(pair => pair.adjusted_p)
  for at, verdict in verdicts(study, plan.options) {
    if verdict is :too_few_trials { expect lowest[at].value() > plan.options.significance }
  }
}

test "groups are only called equally scattered if other data is significant with the same trials" {
  set_time_limit(120s)
  is_euclidean = each(true, false)
  var rng = random.new(1), alike = 0
  while alike < 100 {
    plan = drawn_plan(edit rng)

    // With Manhattan distances, the data decides which check runs, and one may be undecided.
    is_alike = expect_spread_in_reach(edit rng, plan.design, [1, 4, 30], 2000, points => {
      distances = Distances.between(points, (a, b) => {
        if is_euclidean { euclidean(a, b) } else { manhattan(a, b) }
      })

      spread_of(plan.study(distances), plan.options).verdict
    }, allows_undecided: true)

    if is_alike { alike += 1 }
  }
}

test "trials that repeat the labeling leave a plain difference undecided, until all are tried" {
  (trials, count, verdict) = each((1000, 3, Verdict.too_few_trials), (1716, 1, Verdict.significant))
  options = Options { trials, significance: 0.001 }
  p = Probability { count, out_of: trials }
  overall = plainly_apart(2).compare(options)
  expect overall.p == p and overall.lowest_p == p and overall.verdict == verdict

  pair = plainly_apart(2).compare_pairs(options)[0]
  expect pair.unadjusted_p == p and pair.lowest_p == p and pair.verdict == verdict
}

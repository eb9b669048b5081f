import random
import ./covariate_cases {
  batch_of_its_own, deeper_b, depth, depth_in_other_ways, one_shared_batch, tasting,
}
import ./covariate_model { PlainFit, plain_allowance, plain_fit }
import ./covariates { Covariate }
import ./distances { Distances }
import ./drawn { Geometry, design_for, drawn_any, drawn_covariates, drawn_distances }
import ./helpers { design_of, is_near, on_line }
import ./numbering { all_places }
import ./probability { Probability }
import ./results { Comparison }
import ./shuffles { Shuffles }
import ./study { Study }

test "groups that only differ in depth explain nothing once it's held equal" {
  before = deeper_b(10.0, 0.0).compare()
  expect before.p == Probability { count: 13, out_of: 462 }
    and before.explained_by_covariates == 0.0

  result = deeper_b(10.0, 0.0).with_covariates([depth()]).compare()
  expect is_near(result.explained_by_covariates, 775.0 / 776.0) and result.explained == 0.0
  expect result.p == Probability { count: 462, out_of: 462 } and result.verdict == :not_significant
}

test "a difference that depth hides is found, whatever its slope and however it's given" {
  slope = each(10.0, 0.0, 1000.0)
  result = deeper_b(slope, -30.0).with_covariates(depth_in_other_ways()[each(0..3)]).compare()
  if slope == 10.0 { expect result.explained_by_covariates.to_fixed(3) == "0.563" }
  expect is_near(result.explained, 23_625.0 / 23_749.0)
    and result.pseudo_f?.to_fixed(2) == "1714.72"
  expect result.p == Probability { count: 1, out_of: 462 } and result.verdict == :significant
}

test "covariates are held equal inside blocks, where one that's fixed in each adds nothing" {
  result = tasting(each(false, true)).compare()
  expect result.explained_by_covariates.to_fixed(3) == "0.982"
  expect result.explained.to_fixed(3) == "0.990" and result.pseudo_f?.to_fixed(2) == "569.06"
  expect result.p == Probability { count: 1, out_of: 128 } and result.verdict == :significant
}

test "each label has an effect of its own" {
  result = one_shared_batch().compare()
  expect result.explained_by_covariates.to_fixed(3) == "0.963"
  expect is_near(result.explained, 25.0 / 26.0) and is_near(result.pseudo_f, 150.0)
  expect result.p == Probability { count: 2, out_of: 84 } and result.verdict == :significant
}

test "a group with a batch to itself can't be told from it, but other pairs are tested" {
  overall = batch_of_its_own().compare()
  expect overall.obstacle == :confounded and overall.verdict == :too_few_shuffles
  expect overall.p.value() == 1.0 and overall.pseudo_f is none

  [ab, ac, bc] = batch_of_its_own().compare_pairs() else panic("there are three groups")
  for pair in [ac, bc] {
    expect pair.obstacle == :confounded and pair.verdict == :too_few_shuffles
    expect pair.unadjusted_p.value() == 1.0 and pair.pseudo_f is none
  }

  expect is_near(ab.explained, 25.0 / 27.0) and is_near(ab.pseudo_f, 100.0)
  expect ab.unadjusted_p == Probability { count: 1, out_of: 126 } and ab.obstacle is none
  expect ab.adjusted_p == Probability { count: 3, out_of: 126 } and ab.verdict == :significant
}

test "a covariate may vary within a subject" {
  offsets = [1.0, -1.0, -1.0, 1.0]
  times = List.filled_by(16, at => F64(at / 2 + at % 2))
  places = List.filled_by(16, at => 10.0 * times[at] + offsets[at / 2 % 4] - F64(20 * (at / 8)))
  result = on_line(places, "aaaaaaaabbbbbbbb", subjects: "0011223344556677")
    .with_covariates([Covariate.numeric("time", times)])
    .compare()
  expect is_near(result.explained, 300.0 / 311.0) and result.pseudo_f?.to_fixed(2) == "354.55"
  expect result.p == Probability { count: 1, out_of: 35 } and result.verdict == :significant
}

test "a test with no degrees of freedom left over is undecided" {
  powers = List.filled_by(8, power => {
    Covariate.numeric("{power}", List.filled_by(10, at => F64(at).powi(power + 1)))
  })

  study = on_line(List.filled_by(10, at => F64(at * at % 7)), "ababababab").with_covariates(powers)
  result = study.compare()
  expect result.obstacle == :no_freedom_left and result.verdict == :too_few_shuffles
  expect result.p.value() == 1.0 and result.pseudo_f is none and result.explained == 1.0
}

test "the labels explain 0 if the covariates leave nothing" {
  ages = List.filled_by(12, at => F64(at * at % 7) / 10.0)
  study = on_line(ages.map(age => 0.3 * age + 1.0), "aaaaaabbbbbb")
  result = study.with_covariates([Covariate.numeric("age", ages)]).compare()
  expect result.explained_by_covariates == 1.0 and result.explained == 0.0
  expect result.pseudo_f is none and result.p == Probability { count: 462, out_of: 462 }
}

// A pseudo-F is divided by the share that's left over, which magnifies rounding where that's tiny.
fn expect_same_ratios(explained: F64, pseudo_f: F64?, plain: PlainFit) {
  expect is_near(explained, plain.explained)
  expect if plain.pseudo_f is some(f) {
    is_near(pseudo_f.map(own => own * (1.0 - explained)), f * (1.0 - plain.explained))
  } else {
    pseudo_f is none
  }
}

fn expect_plain_answer(seed: Int, geometry: Geometry) -> Comparison {
  var rng = random.new(seed)
  all = drawn_any(edit rng)
  drawn = drawn_covariates(edit rng, all)
  distances = drawn_distances(edit rng, all.size, geometry)
  design = design_for(all)
  result =
    Study(distances, design).with_covariates(drawn.covariates).compare(Options { trials: 8, seed })

  blocks = all.map(one => one.block)
  trials =
    Shuffles(design, 8, seed).map(groups => plain_fit(distances, blocks, drawn.columns, groups))
  observed = trials[0]
  expect_same_ratios(result.explained, result.pseudo_f, observed)
  expect is_near(result.explained_by_covariates, observed.explained_by_covariates)
  expect (result.obstacle == :confounded) == observed.is_confounded

  if observed.is_confounded or not observed.has_freedom {
    expect result.p.value() == 1.0 and result.verdict == :too_few_shuffles
  } else {
    subjects = all.map(one => one.subject)
    allowance = plain_allowance(distances, blocks, drawn.columns, design.labeling(), subjects)
    count = trials.count(trial => trial.part >= observed.part - allowance - 1e-10)
    expect result.p == Probability { count, out_of: trials.size } and result.obstacle is none
  }

  result
}

test "it agrees with the plain version, for any design, covariates and distances" (
  seed: Int,
  geometry: Geometry,
) {
  _ = expect_plain_answer(seed, geometry)
}

test "that includes both obstacles, and shares above 100%" {
  results = List.filled_by(300, seed => expect_plain_answer(seed, :squared))
  expect results.any(result => result.obstacle == :confounded)
  expect results.any(result => result.obstacle == :no_freedom_left)
  expect results.any(result => result.explained > 1.01 and result.pseudo_f is none)
}

test "a difference is still found if the covariates explain more than all there is" {
  // Squaring the differences in depth makes the distances far from Euclidean.
  distances = Distances.between(all_places(12), (a, b) => {
    (F64(a % 6 - b % 6).powi(4) + F64(Int(a / 6 != b / 6))).sqrt()
  })

  depth_of_each = Covariate.numeric("depth", List.filled_by(12, at => F64(at % 6)))
  result = Study(distances, design_of("aaaaaabbbbbb")).with_covariates([depth_of_each]).compare()
  expect result.explained_by_covariates > 1.01 and result.explained == 0.0
  expect result.pseudo_f is none and result.verdict == :significant
}

test "each pair is fitted on its own samples" (seed: Int, geometry: Geometry) {
  var rng = random.new(seed)
  all = drawn_any(edit rng)
  drawn = drawn_covariates(edit rng, all)
  distances = drawn_distances(edit rng, all.size, geometry)
  study = Study(distances, design_for(all)).with_covariates(drawn.covariates)
  for pair in study.compare_pairs(Options { trials: 1 }) {
    own = all_places(all.size)
      .filter(at => "{all[at].group}" == pair.first or "{all[at].group}" == pair.second)
    plain = plain_fit(
      Distances.between(own, (a, b) => distances.get(a, b)),
      own.map(at => all[at].block),
      drawn.columns.map(column => own.map(at => column[at])),
      own.map(at => all[at].group),
    )

    expect_same_ratios(pair.explained, pair.pseudo_f, plain)
    expect (pair.obstacle == :confounded) == plain.is_confounded
  }
}

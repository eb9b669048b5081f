import ./covariate_cases {
  batch_of_its_own, deeper_b, depth, depth_in_other_ways, one_shared_batch, tasting,
}
import ./covariates { Covariate }
import ./helpers { is_near, on_line }
import ./probability { Probability }

test "groups that only differ in depth explain nothing once it's held equal" {
  before = deeper_b(10.0, 0.0).compare()
  expect before.p == Probability { count: 13, out_of: 462 }
    and before.explained_by_covariates == 0.0

  result = deeper_b(10.0, 0.0).with_covariates([depth()]).compare()
  expect is_near(result.explained_by_covariates, 775.0 / 776.0) and result.explained == 0.0
  expect result.p == Probability { count: 462, out_of: 462 } and result.verdict == :not_significant
}

test "a difference that depth hides is found, whatever its slope and however it's given" {
  slope = each(10.0, 0.0, 1000.0)
  result = deeper_b(slope, -30.0).with_covariates(depth_in_other_ways()[each(0..3)]).compare()
  if slope == 10.0 { expect result.explained_by_covariates.to_fixed(3) == "0.563" }
  expect is_near(result.explained, 23_625.0 / 23_749.0)
    and result.pseudo_f?.to_fixed(2) == "1714.72"
  expect result.p == Probability { count: 1, out_of: 462 } and result.verdict == :significant
}

test "covariates are held equal inside blocks, where one that's fixed in each adds nothing" {
  result = tasting(each(false, true)).compare()
  expect result.explained_by_covariates.to_fixed(3) == "0.982"
  expect result.explained.to_fixed(3) == "0.990" and result.pseudo_f?.to_fixed(2) == "569.06"
  expect result.p == Probability { count: 1, out_of: 128 } and result.verdict == :significant
}

test "each label has an effect of its own" {
  result = one_shared_batch().compare()
  expect result.explained_by_covariates.to_fixed(3) == "0.963"
  expect is_near(result.explained, 25.0 / 26.0) and is_near(result.pseudo_f, 150.0)
  expect result.p == Probability { count: 2, out_of: 84 } and result.verdict == :significant
}

test "a group with a batch to itself can't be told from it, but other pairs are tested" {
  overall = batch_of_its_own().compare()
  expect overall.obstacle == :confounded and overall.verdict == :too_few_shuffles
  expect overall.p.value() == 1.0 and overall.pseudo_f is none

  [ab, ac, bc] = batch_of_its_own().compare_pairs() else panic("there are three groups")
  for pair in [ac, bc] {
    expect pair.obstacle == :confounded and pair.verdict == :too_few_shuffles
    expect pair.unadjusted_p.value() == 1.0 and pair.pseudo_f is none
  }

  expect is_near(ab.explained, 25.0 / 27.0) and is_near(ab.pseudo_f, 100.0)
  expect ab.unadjusted_p == Probability { count: 1, out_of: 126 } and ab.obstacle is none
  expect ab.adjusted_p == Probability { count: 3, out_of: 126 } and ab.verdict == :significant
}

test "a covariate may vary within a subject" {
  offsets = [1.0, -1.0, -1.0, 1.0]
  times = List.filled_by(16, at => F64(at / 2 + at % 2))
  places = List.filled_by(16, at => 10.0 * times[at] + offsets[at / 2 % 4] - F64(20 * (at / 8)))
  result = on_line(places, "aaaaaaaabbbbbbbb", subjects: "0011223344556677")
    .with_covariates([Covariate.numeric("time", times)])
    .compare()
  expect is_near(result.explained, 300.0 / 311.0) and result.pseudo_f?.to_fixed(2) == "354.55"
  expect result.p == Probability { count: 1, out_of: 35 } and result.verdict == :significant
}

test "a test with no degrees of freedom left over is undecided" {
  powers = List.filled_by(8, power => {
    Covariate.numeric("{power}", List.filled_by(10, at => F64(at).powi(power + 1)))
  })

  study = on_line(List.filled_by(10, at => F64(at * at % 7)), "ababababab").with_covariates(powers)
  result = study.compare()
  expect result.obstacle == :no_freedom_left and result.verdict == :too_few_shuffles
  expect result.p.value() == 1.0 and result.pseudo_f is none and result.explained == 1.0
}

test "the labels explain 0 if the covariates leave nothing" {
  ages = List.filled_by(12, at => F64(at * at % 7) / 10.0)
  study = on_line(ages.map(age => 0.3 * age + 1.0), "aaaaaabbbbbb")
  result = study.with_covariates([Covariate.numeric("age", ages)]).compare()
  expect result.explained_by_covariates == 1.0 and result.explained == 0.0
  expect result.pseudo_f is none and result.p == Probability { count: 462, out_of: 462 }
}

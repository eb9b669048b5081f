import random
import ./covariate_cases { one_shared_batch }
import ./covariate_model { indicators, plain_ties_with }
import ./covariates { Covariate }
import ./drawn {
  Observation, design_for, drawn_covariates, drawn_distances, drawn_with_few_shuffles,
}
import ./helpers { on_line }
import ./study { Study }

test "swapping the groups in the only batch that they share always ties" {
  study = one_shared_batch()
  options = Options { trials: each(10_000, 60) }
  expect study.compare(options).possible_shuffles == 42
  expect study.compare_pairs(options)[0].possible_shuffles == 42

  strict = Options { ..options, significance: 0.02 }
  expect study.compare(strict).verdict == :too_few_shuffles
  expect study.compare_pairs(strict)[0].verdict == :too_few_shuffles
}

test "the shuffles that always tie are those of the plain version" (seed: Int, has_blocks: Bool) {
  var rng = random.new(seed)
  all = drawn_with_few_shuffles(edit rng, 60)
    .map(one => Observation { ..one, block: if has_blocks { one.block } else { 0 } })
  design = design_for(all)
  if not (design.possible_shuffles() is some(possible) and possible <= 200) { return }
  drawn = drawn_covariates(edit rng, all)
  study =
    Study(drawn_distances(edit rng, all.size, :flat), design).with_covariates(drawn.covariates)
  result = study.compare()
  if result.obstacle is not none { return }

  labelings = Shuffles(design, 200, 0).list()
  ties = plain_ties_with(indicators(all.map(one => one.block)) + drawn.columns, labelings)
  expect result.possible_shuffles == labelings.size / ties
}

// The first few samples share a batch, and each other has one to itself, so its group can't matter.
fn mostly_unshared(groups: Str, shared: Size) -> Study {
  places = List.filled_by(groups.size, at => F64(at % 5 + 100 * Int(groups[at])))
  batches = List.filled_by(groups.size, at => "{max(at + 1, shared)}")
  on_line(places, groups).with_covariates([Covariate.labeled("batch", batches)])
}

test "ties put significance out of reach even if the shuffles are too many to try" {
  // A shuffle ties if it splits the first four samples as they are, which about one in 7.7 does.
  study = mostly_unshared("ab".repeat(each(20, 40)), 4)
  trials = each(10_000, 100)
  result = study.compare(Options { trials })
  expect result.possible_shuffles == 7 and result.verdict == :too_few_shuffles

  lenient = study.compare(Options { trials, significance: 0.3 })
  expect (lenient.possible_shuffles else Int.max_value()) > 1_000_000
  expect lenient.verdict == :significant
}

test "so they do for a pair that's only out of reach once it's adjusted" {
  // About one shuffle in 30 ties for each pair.
  study = mostly_unshared("abc".repeat(20), 9)
  expect study.compare().verdict == :significant
  expect study.compare_pairs()
    .all(pair => pair.unadjusted_p.value() < 0.05 and pair.verdict == :too_few_shuffles)
}

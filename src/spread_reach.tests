import random
import ./covariates { Covariate }
import ./distances { Distances }
import ./drawn { design_for, drawn_covariates, drawn_with_few_shuffles }
import ./helpers { cloud, design_of, expect_spread_in_reach, spread_of }
import ./probability { Verdict }
import ./study { Study }
import /test/simulated/measures { euclidean }

fn noisy(groups: Str, covariates: [Covariate]) -> Study {
  var rng = random.new(1)
  Study(Distances.between(cloud(edit rng, groups.size, 3), euclidean), design_of(groups))
    .with_covariates(covariates)
}

test "spread is undecided if each label has just one sample from each group" {
  litters = Covariate.labeled("litter", List.filled_by(60, at => "{at / 2}"))
  result = spread_of(noisy("ab".repeat(30), [litters]), Options { trials: 100 })
  expect result.verdict == :too_few_shuffles and result.possible_shuffles == 1
}

test "so it is if the covariates leave only one degree of freedom, but not if they leave plenty" {
  count = each(9, 2)
  var rng = random.new(2)
  covariates = List.filled_by(count, at => Covariate.numeric("{at}", cloud(edit rng, 1, 12)[0]))
  expect spread_of(noisy("ab".repeat(6), covariates)).verdict
    == if count == 9 { Verdict.too_few_shuffles } else { Verdict.not_significant }
}

// This draws other data than the program's own search does.
test "with covariates, groups are only called equally scattered if other data could have shown that they aren't" {
  set_time_limit(120s)
  var rng = random.new(1), alike = 0
  while alike < 25 {
    all = drawn_with_few_shuffles(edit rng, 40)
    covariates = drawn_covariates(edit rng, all).covariates
    design = design_for(all)
    is_alike = expect_spread_in_reach(edit rng, design, [1, 2, 3, 4, 5, 6], 1000, points => {
      spread_of(
        Study(Distances.between(points, euclidean), design).with_covariates(covariates)
      ).verdict
    })

    if is_alike { alike += 1 }
  }
}

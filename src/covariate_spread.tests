import random
import ./covariates { Covariate }
import ./distances { Distances }
import ./helpers { cloud, design_of, letters, on_line, spread_of }
import ./results { SpreadComparison }
import ./study { Study }
import /test/simulated/measures { euclidean }

// The first few of the same made-up samples, which each have a depth.
fn checked(groups: Str, blocks: Str, subjects: Str, batches: Str) -> SpreadComparison {
  var rng = random.new(1)
  points = cloud(edit rng, 40, 3)[..groups.size]
  depths = List.filled_by(groups.size, at => F64(at * at % 11))
  study = Study(Distances.between(points, euclidean), design_of(groups, blocks, subjects))
  covariates = [Covariate.numeric("depth", depths), Covariate.labeled("batch", letters(batches))]
  spread_of(study.with_covariates(covariates), Options { trials: 200 })
}

test "a subject that's the only one with some label is left out, as if it weren't there" {
  // The last two samples have labels that no other subject has.
  (groups, blocks, subjects, batches) = each(
    ("aaaaaabbbbbbaa", "11111111111111", "ABCDEFGHIJKLMN", "xxxxxxxxxxxxyz"),
    ("aaaaaabbbbbbaa", "11111111111111", "AABBCCDDEEFFGG", "xxxxxxxxxxxxyy"),
    ("aaaaaabbbbbbaa", "12121212121212", "AABBCCDDEEFFGG", "xxxxxxxxxxxxyy"),
    ("aaaaaabbbbbbaa", "11111111111111", "ABCDEFGHIJKLAB", "xxxxxxxxxxxxyz"),
    ("abcabcabcabcab", "11122233344412", "ABCDEFGHIJKLMN", "xxxxxxxxxxxxyz"),
  )

  whole = checked(groups, blocks, subjects, batches)
  rest = checked(groups[..12], blocks[..12], subjects[..12], batches[..12])
  expect rest.matched_count == 0 and whole == SpreadComparison { ..rest, matched_count: 2 }
}

test "a group that this leaves with too few subjects is named" {
  result = checked("cccaaaaabbbbb", "", "", "xxyxxxxxxxxxx")
  expect result.left_out == ["c"] and result.matched_count == 1 and result.scatters.size == 2
}

test "unless two groups remain, the check is undecided" {
  result = checked("aaaaaabbb", "", "", each("xxxxxxxxy", "rstuvwxyz"))
  expect result.verdict == :too_few_shuffles and result.left_out == ["a", "b"]
}

test "what's left of larger blocks isn't measured as pairs" {
  var rng = random.new(1)
  places = List.filled_by(30, at => F64(1000 * (at / 3)) + rng.normal())
  batches = List.filled_by(30, at => if at == 2 or at == 5 { "{at}" } else { "" })
  sites = "ABCDEFGHIJ".chars.map(site => "{site}".repeat(3)).join("")
  study =
    on_line(places, "abc".repeat(10), sites).with_covariates([Covariate.labeled("batch", batches)])
  result = spread_of(study, Options { trials: 20 })
  expect result.matched_count == 2 and result.scatters.all(scatter => scatter.mean_distance < 2.0)
}

// Small studies with covariates, whose answers were worked out by hand.
import ./covariates { Covariate }
import ./helpers { letters, on_line }
import ./study { Study }

pub const depths: List<F64> = [1.0, 2.0, 3.0, 4.0, 5.0, 6.0, 4.0, 5.0, 6.0, 7.0, 8.0, 9.0]

// Six samples of a, and six of b that lie deeper. The study doesn't have its covariate yet.
pub fn deeper_b(slope: F64, effect_of_b: F64) -> Study {
  offsets = [1.0, -1.0, 0.0, 0.0, -1.0, 1.0]
  places =
    List.filled_by(12, at => slope * depths[at] + offsets[at % 6] + effect_of_b * F64(at / 6))
  on_line(places, "aaaaaabbbbbb")
}

pub fn depth() -> Covariate { Covariate.numeric("depth", depths) }

// Ways to give the depth that all say the same.
pub fn depth_in_other_ways() -> List<List<Covariate>> {
  [
    [depth()],
    [Covariate.numeric("depth", depths.map(value => 1000.0 * value + 2_000_000.0))],
    [depth(), Covariate.numeric("constant", [7.0; 12]), Covariate.numeric("copy", depths)],
  ]
}

// Eight people each try a and b, at different warmths.
pub fn tasting(has_ages: Bool) -> Study {
  warmths: List<F64> = [0, 1, 1, 0, 0, 2, 2, 0, 0, 3, 3, 0, 0, 1, 1, 1]
  places =
    List.filled_by(16, at => F64(100 * (at / 2) + at % 2 * (2 + at / 2 % 2)) + 10.0 * warmths[at])
  study = on_line(places, "ab".repeat(8), "0011223344556677")
    .with_covariates([Covariate.numeric("warmth", warmths)])
  if not has_ages { return study }
  study.with_covariates([Covariate.numeric("age", List.filled_by(16, at => F64(20 + at / 2)))])
}

// Batch x has a and b, and batch y only a.
pub fn one_shared_batch() -> Study {
  on_line([1.0, 2.0, 3.0, 11.0, 12.0, 13.0, 51.0, 52.0, 53.0], "aaabbbaaa")
    .with_covariates([Covariate.labeled("batch", letters("xxxxxxyyy"))])
}

// Batch x has a and b, and c has batch y to itself.
pub fn batch_of_its_own() -> Study {
  on_line([1.0, 2.0, 3.0, 4.0, 5.0, 11.0, 12.0, 13.0, 14.0, 15.0, 21.0, 22.0], "aaaaabbbbbcc")
    .with_covariates([Covariate.labeled("batch", letters("xxxxxxxxxxyy"))])
}

// Tests whether labeled groups really differ, using only the distances between samples.

pub module

import ./src/design
import ./src/distances
import ./src/probability
import ./src/shuffles
import ./src/study
import ./src/trials

pub type Distances = distances.Distances
pub type DistanceError = distances.DistanceError
pub type Design = design.Design
pub type DesignError = design.DesignError
pub type Shuffles = shuffles.Shuffles
pub type Trials = shuffles.Trials
pub type Probability = probability.Probability
pub type Significance = probability.Significance
pub type Verdict = probability.Verdict
pub type Options = trials.Options
pub type Study = study.Study
pub type SizeMismatch = study.SizeMismatch
pub type Comparison = study.Comparison
pub type PairComparison = study.PairComparison
pub type SpreadComparison = study.SpreadComparison
pub type Scatter = study.Scatter

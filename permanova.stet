// Tests whether labeled groups really differ, using only the distances between samples.
//
//     distances = Distances.between(samples, measure)
//     design = Design(treatments, blocks: sites)
//     report = permanova.analyze(Study(distances, design))
//
// To hold a covariate equal, analyze `study.with_covariates([Covariate.numeric("depth", depths)])`.
// For letters to show over the groups in a figure, call `report.letters()`.

pub module

import ./src/covariates
import ./src/design
import ./src/distances
import ./src/probability
import ./src/report
import ./src/results
import ./src/shuffles
import ./src/study as studies
import ./src/trials
import ./src/variation

// What goes in.
pub type Distances = distances.Distances
pub type Design = design.Design
pub type Covariate = covariates.Covariate
pub type Study = studies.Study
pub type Options = trials.Options
pub type Trials = shuffles.Trials
pub type Significance = probability.Significance

// Why it may be refused.
pub type DistanceError = distances.DistanceError
pub type DesignError = design.DesignError
pub type CovariateError = covariates.CovariateError
pub type SizeMismatch = studies.SizeMismatch
pub type LettersError = report.LettersError

// What comes out.
pub type Report = report.Report
pub type Comparison = results.Comparison
pub type PairComparison = results.PairComparison
pub type SpreadComparison = results.SpreadComparison
pub type Scatter = results.Scatter
pub type Probability = probability.Probability
pub type Verdict = probability.Verdict
pub type Obstacle = variation.Obstacle
pub type Letters = report.Letters
pub type GroupLetters = report.GroupLetters

// The labelings that the tests try, for use with a statistic of your own.
pub type Shuffles = shuffles.Shuffles

// Compares the groups, each pair of them and their spread. Study has a method for each of those.
pub fn analyze(study: Study, options: Options = Options {}) -> Report {
  claim identical(result.significance, options.significance)
  claim identical(result.overall, study.compare(options))
  claim identical(result.pairs, study.compare_pairs(options))
  claim identical(result.spread, study.compare_spread(options))
  claim result.covariates == study.covariate_names()

  Report {
    significance: options.significance,
    overall: study.compare(options),
    pairs: study.compare_pairs(options),
    spread: study.compare_spread(options),
    covariates: study.covariate_names(),
  }
}

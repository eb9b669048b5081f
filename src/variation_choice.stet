// Chooses which test compares the groups.
//
//     Covariates that add anything  Several blocks  Test
//     no                            no              variation.stet
//     no                            yes             block_variation.stet
//     yes                           either          covariate_variation.stet

import ./block_variation { test_variation_among }
import ./covariate_variation { test_variation_with_covariates }
import ./numbering { number }
import ./probability { Significance, Verdict }
import ./regression { Regression }
import ./selection { Selection }
import ./trials { Options }
import ./variation { Variation }

// `level` is the lowest significance that the result may be held to.
internal fn test_groups(selection: Selection, options: Options, level: F64) -> Variation {
  design = selection.design
  squares = selection.squares()
  if not selection.covariates.is_empty() {
    blocks = number(design.samples.map(sample => sample.block)).numbers
    held = Regression.in_blocks(blocks, selection.columns())
    if not held.directions.is_empty() {
      return test_variation_with_covariates(squares, design, held, options, level)
    }
  }

  test_variation_among(squares, design, options)
}

// A short test's verdict on whether the groups plainly sit apart. It's held to a fifth of the
// significance, since unequal spread alone can make it significant.
internal fn apartness(selection: Selection, options: Options) -> Verdict {
  level = Significance.of(options.significance / 5.0) else options.significance
  test_groups(selection, options.for_a_look(), level).evidence.verdict(level)
}

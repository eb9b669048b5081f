// The questions that can be asked of a study.

import ./design { Design }
import ./distances { Distances }
import ./probability { Probability, Verdict }
import ./trials { Options }
import ./variation { test_variation }

pub type Study { distances: Distances, design: Design }

pub data SizeMismatch { measured: Size, labeled: Size }

SizeMismatch is Shown {
  fn text(self) -> Text {
    "there are distances for {@measured} samples, but labels for {@labeled}"
  }
}

// Whether the labels matter.
pub data Comparison {
  // The share of all variation that's between the groups (R²). It's 0 if nothing varies, and can be
  // negative if the distances aren't Euclidean.
  explained: F64,
  pseudo_f: F64?,  // None if nothing varies within the groups.
  p: Probability,
  possible_shuffles: Int?,  // None if there are more than an Int holds.
  verdict: Verdict,
}

// The distances and the design have to list the samples in the same order.
pub fn Study.new(take distances: Distances, take design: Design) -> Study fails SizeMismatch {
  if distances.size() != design.size() {
    fail SizeMismatch { measured: distances.size(), labeled: design.size() }
  }

  Study { distances, design }
}

// Tests whether any of the groups differ.
pub fn Study.compare(self, options: Options = Options {}) -> Comparison {
  squares = @distances.squares_among(List<Size>.filled_by(@design.size(), sample => sample))
  variation = test_variation(squares, @design, options)
  Comparison {
    explained: variation.explained,
    pseudo_f: variation.pseudo_f,
    p: variation.evidence.observed,
    possible_shuffles: @design.possible_shuffles(),
    verdict: variation.evidence.verdict(options.significance),
  }
}

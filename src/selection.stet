// The part of a study that one test is of, such as all of it, or a pair of its groups.

import ./covariates { Covariate, columns_among }
import ./design { Design }
import ./distances { Distances, Squares }
import ./regression { Column }

internal data Selection {
  distances: read Distances,  // Of the whole study.
  covariates: [Covariate],    // Of the whole study.
  samples: [Size],            // The selected samples' places in the study.
  design: read Design,        // Of just those samples.
}

internal fn Selection.squares(self) -> Squares { @distances.squares_among(@samples) }

internal fn Selection.columns(self) -> List<Column> { columns_among(@covariates, @samples) }

// Allows for the head start that an outlier can give the observed labeling over the shuffles.
//
// Where the groups go with the covariates, the observed fit leans hardest on the samples that break
// that pattern, such as the deepest of a shallow group. A shuffle has no such pattern, and leans on
// all its samples about equally. So if an outlier happens to be one of those, the observed groups
// explain more than any shuffle does, even if they don't differ at all.

import math
import ./design { Design }
import ./numbering { places_by_label }
import ./products { total_of }
import ./regression { Regression }

// A subject is far out if its samples' squared residuals are over this many times the mean.
const far_out = 4.0

// The head start only covers a subject's own samples. An outlier also adds to the groups' part
// together with others, such as the rest of its block, or a second outlier.
const margin = 4.0

// How much less than the observed groups a trial may explain, and still count as being as extreme.
// `products` has the inner products of what `held` leaves of the samples, in rows as in
// products.stet, and `full` fits the groups too.
internal fn allowance_for_outliers(
  products: [List<F64>],
  design: Design,
  held: Regression,
  full: Regression,
  explained: F64,
) -> F64 {
  limit = far_out * total_of(products) / F64(products.size)
  subjects = places_by_label(design.samples.map(sample => sample.subject))
  head_start = math.sum_of(subjects, own => {
    square = math.sum_of(own, at => products[at][at]) / F64(own.size)
    if square <= limit { return 0.0 }

    // The weight that the covariates add to the groups' fit is what the groups add to theirs.
    extra = along_covariates(products, own, full) - along_covariates(products, own, held)
    extra * (1.0 - limit / square)
  })

  // What the groups explain isn't an outlier, so a perfect fit still beats every other.
  margin * max(head_start, 0.0) * (1.0 - explained).clamp(0.0, 1.0)
}

// What the fit's covariates would explain if these samples, which are in order, were the only ones
// with a residual.
fn along_covariates(products: [List<F64>], samples: [Size], fit: Regression) -> F64 {
  var total = 0.0
  for place, a in samples {
    for b in samples[..place + 1] {
      total += products[a][b]
        * math.sum_of(fit.directions, along => along.values[a] * along.values[b])
    }
  }

  total
}

// Turns the groups' part of the variation into a share and a pseudo-F, allowing for rounding. It's
// for the tests within blocks and with covariates.

import ./distances { Squares }

// A sum of squares may be out by this share of the variation that it was worked out from.
const sum_rounding_share = 1e-15

// By chance, errors that cancel can still leave as much as those of this many samples.
const uncanceled_samples = 16.0

// Allowing for more than this share of the variation inside the blocks would hide real differences.
const most_rounding = 1e-4

// Less variation inside the blocks than this counts as none, since a share of it could overflow.
// The largest distance is 1.
internal const least_inside = 1e-200

// What the groups explain, of the variation that the blocks and any covariates leave.
internal data Share {
  part: F64,
  whole: F64?,    // None if there's nothing to take a share of.
  rounding: F64,  // How far rounding may have moved the part.
  between_freedom: Int,
  within_freedom: Int,
}

internal fn Share.explained(self) -> F64 {
  whole = @whole else return 0.0
  if @part.abs() <= @rounding { return 0.0 }
  if @within_freedom == 0 or (whole - @part).abs() <= @rounding { 1.0 } else { @part / whole }
}

internal fn Share.pseudo_f(self) -> F64? {
  explained = @explained()
  if @whole is none or explained >= 1.0 or @between_freedom == 0 { return none }
  (explained / F64(@between_freedom)) / ((1.0 - explained) / F64(@within_freedom))
}

// How far rounding may have moved the groups' part. Its weights may magnify a squared error by
// `growth`.
internal fn rounding_in(part: F64, whole: F64, squares: Squares, growth: F64 = 1.0) -> F64 {
  // The errors in the distances between blocks mostly cancel, unless the groups explain a lot.
  // Adding up also loses a little for each sample.
  size = F64(squares.rows.size)
  uncanceled = min(part.abs() / whole + uncanceled_samples / size, 1.0)
  error = sum_rounding_share * (uncanceled * squares.variation() + size * whole)
  min(error * growth.sqrt(), most_rounding * whole)
}

// Tests whether labeled groups really differ, using only the distances between samples.

pub module

import ./src/distances

pub type Distances = distances.Distances
pub type DistanceError = distances.DistanceError

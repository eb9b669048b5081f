// Tests whether labeled groups really differ, using only the distances between samples.

pub module

import ./src/design
import ./src/distances

pub type Distances = distances.Distances
pub type DistanceError = distances.DistanceError
pub type Design = design.Design
pub type DesignError = design.DesignError

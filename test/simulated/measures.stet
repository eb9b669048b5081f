// Distances between made-up samples, for both the tests and the scripts.
import math

pub type Point = List<F64>

pub fn euclidean(a: Point, b: Point) -> F64 {
  math.sum_of_pairs(a, b, (x, y) => (x - y) * (x - y)).sqrt()
}

pub fn manhattan(a: Point, b: Point) -> F64 { math.sum_of_pairs(a, b, (x, y) => (x - y).abs()) }

pub fn bray_curtis(a: Point, b: Point) -> F64 { manhattan(a, b) / (math.sum(a) + math.sum(b)) }

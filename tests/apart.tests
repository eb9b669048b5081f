// Rule 7, for distances that aren't Euclidean.
import math
import permanova { Distances, Study }
import /src/helpers { Point, design_of, spread_of }

fn bray_curtis(a: Point, b: Point) -> F64 {
  math.sum_of_pairs(a, b, (x, y) => (x - y).abs()) / (math.sum(a) + math.sum(b))
}

test "a group isn't more scattered for having a main species of its own" {
  main_species_of_b: Point = each([200.0, 0.0], [0.0, 200.0])
  counts = "784 289 995 973 645 634 734 866 832 773 371 947 797 345 571 678".words().list()
  plots = List.filled_by(16, at => {
    counts[at].bytes.map(digit => F64(digit - '0'))
      + if at < 8 { [200.0, 0.0] } else { main_species_of_b }
  })

  result = spread_of(Study(Distances.between(plots, bray_curtis), design_of("aaaaaaaabbbbbbbb")))
  expect result.f?.to_fixed(2) == "0.71"

  // The ticket has these two the other way around, but b's samples are the further apart.
  expect result.scatters.map(scatter => "{scatter.group} {scatter.mean_distance.to_fixed(4)}")
    == ["b 0.0141", "a 0.0119"]
  expect result.verdict == :not_significant
}

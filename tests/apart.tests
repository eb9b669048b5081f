// Rule 7, for distances that aren't Euclidean, or are too large to tell.
import permanova { Distances, Options, Probability, Study }
import random
import /src/drawn { design_for, drawn_observations }
import /src/helpers { cloud, design_of, on_line, spread_of }
import /test/simulated/measures { Point, bray_curtis, manhattan }

test "a group isn't more scattered for having a main species of its own" {
  main_species_of_b: Point = each([200.0, 0.0], [0.0, 200.0])
  counts = "784 289 995 973 645 634 734 866 832 773 371 947 797 345 571 678".words().list()
  plots = List.filled_by(16, at => {
    counts[at].bytes.map(digit => F64(digit - '0'))
      + if at < 8 { [200.0, 0.0] } else { main_species_of_b }
  })

  result = spread_of(Study(Distances.between(plots, bray_curtis), design_of("aaaaaaaabbbbbbbb")))
  expect result.f?.to_fixed(2) == "0.71"

  expect result.scatters.map(scatter => "{scatter.group} {scatter.mean_distance.to_fixed(4)}")
    == ["b 0.0141", "a 0.0119"]
  expect result.verdict == :not_significant and result.is_from_inside_groups
}

test "how far apart the groups sit doesn't change p, unless one has a lone subject in some block" (
  seed: Int,
  is_along_one_axis: Bool,
) {
  var rng = random.new(seed)
  all = drawn_observations(edit rng, 24)
  points = cloud(edit rng, all.size, 5)
  places = if is_along_one_axis {
    List<Point>.filled_by(3, group => [F64(10 * group), 0.0, 0.0, 0.0, 0.0])
  } else {
    cloud(edit rng, 3, 5)
  }

  found = [10.0, 1e3, 1e7].map(scale => {
    moved = List.filled_by(all.size, at => {
      List.filled_by(5, axis => points[at][axis] + scale * places[all[at].group][axis])
    })

    study = Study(Distances.between(moved, manhattan), design_for(all))
    spread_of(study, Options { trials: 40, significance: 0.5, seed })
  })

  if found[0].has_fitted_centers { return }

  // Any other move can make the Manhattan distances of a few samples Euclidean.
  inner = found.filter(result => is_along_one_axis or result.is_from_inside_groups)
  expect inner.all(result => result.p == inner[0].p and result.verdict == inner[0].verdict)
}

test "Euclidean groups that are too far apart for a float are compared from inside too" {
  (move, count, is_from_inside) = each((100.0, 26, false), (1e9, 27, true))
  places = List.filled_by(10, at => if at < 5 { F64(at + 1) } else { F64(2 * at - 8) + move })
  result = spread_of(on_line(places, "aaaaabbbbb"))
  expect result.p == Probability { count, out_of: 126 }
  expect result.is_from_inside_groups == is_from_inside and result.f?.to_fixed(2) == "2.06"
  expect result.scatters.map(scatter => "{scatter.group} {scatter.mean_distance.to_fixed(2)}")
    == ["b 2.68", "a 1.34"]
}

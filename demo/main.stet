// Do grazing and mowing change which plants grow in a meadow? Each of four sites has two plots of
// each treatment. The sites differ anyway, so they're declared as blocks.
import math
import permanova { Design, Distances, Study }

// How many plants of each of five species were counted.
data Plot { site: Text, treatment: Text, counts: [F64; 5] }

const plots = [
  Plot { site: "ridge", treatment: "fenced", counts: [30, 11, 7, 5, 15] },
  Plot { site: "ridge", treatment: "fenced", counts: [32, 14, 6, 4, 10] },
  Plot { site: "ridge", treatment: "mown", counts: [27, 10, 9, 5, 13] },
  Plot { site: "ridge", treatment: "mown", counts: [40, 13, 4, 4, 10] },
  Plot { site: "ridge", treatment: "grazed", counts: [16, 19, 7, 3, 9] },
  Plot { site: "ridge", treatment: "grazed", counts: [17, 11, 6, 6, 8] },
  Plot { site: "slope", treatment: "fenced", counts: [22, 14, 15, 4, 8] },
  Plot { site: "slope", treatment: "fenced", counts: [23, 17, 8, 9, 7] },
  Plot { site: "slope", treatment: "mown", counts: [20, 15, 8, 5, 11] },
  Plot { site: "slope", treatment: "mown", counts: [27, 15, 9, 9, 11] },
  Plot { site: "slope", treatment: "grazed", counts: [14, 25, 8, 11, 8] },
  Plot { site: "slope", treatment: "grazed", counts: [14, 19, 11, 9, 6] },
  Plot { site: "river", treatment: "fenced", counts: [16, 22, 7, 13, 9] },
  Plot { site: "river", treatment: "fenced", counts: [19, 20, 9, 10, 5] },
  Plot { site: "river", treatment: "mown", counts: [20, 22, 9, 13, 11] },
  Plot { site: "river", treatment: "mown", counts: [21, 26, 5, 9, 2] },
  Plot { site: "river", treatment: "grazed", counts: [14, 27, 12, 17, 2] },
  Plot { site: "river", treatment: "grazed", counts: [16, 21, 5, 17, 7] },
  Plot { site: "copse", treatment: "fenced", counts: [24, 13, 8, 8, 6] },
  Plot { site: "copse", treatment: "fenced", counts: [26, 14, 15, 5, 4] },
  Plot { site: "copse", treatment: "mown", counts: [26, 14, 17, 5, 6] },
  Plot { site: "copse", treatment: "mown", counts: [27, 14, 15, 5, 5] },
  Plot { site: "copse", treatment: "grazed", counts: [19, 19, 14, 17, 6] },
  Plot { site: "copse", treatment: "grazed", counts: [18, 19, 11, 12, 4] },
]

// The Bray-Curtis distance: 0 for the same counts, and 1 for no species in common.
fn bray_curtis(a: Plot, b: Plot) -> F64 {
  unshared = math.sum_of_pairs(a.counts, b.counts, (x, y) => (x - y).abs())
  unshared / (math.sum(a.counts) + math.sum(b.counts))
}

fn main() {
  distances = Distances.between(plots, bray_curtis)
  design = Design(plots.map(plot => plot.treatment), blocks: plots.map(plot => plot.site))
  report = permanova.analyze(Study(distances, design))
  Console.print("{report}")
}

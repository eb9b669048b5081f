import random
import ./design { Design }
import ./distances { Distances }
import ./probability { Verdict }
import ./results { SpreadComparison }
import ./study { Study }
import ./trials { Options }
import /test/simulated/measures { Point }

// One label for each letter.
pub fn letters(text: Str) -> List<Text> { text.chars.map(letter => "{letter}") }

// A design with one letter for each sample's label. "" declares no blocks, or no subjects.
pub fn design_of(groups: Str, blocks: Str = "", subjects: Str = "") -> Design {
  block_labels = letters(blocks)
  subject_labels = letters(subjects)
  Design.new(
    letters(groups),
    if blocks.is_empty() { none } else { block_labels[..] },
    if subjects.is_empty() { none } else { subject_labels[..] },
  )
}

// A study of samples that lie on a line.
pub fn on_line(places: [F64], groups: Str, blocks: Str = "", subjects: Str = "") -> Study {
  Study(Distances.between(places, (a, b) => (a - b).abs()), design_of(groups, blocks, subjects))
}

// Whether both are none, or they agree to this share. It's a share of 1 for numbers below that.
pub fn is_near(actual: F64?, expected: F64?, share: F64 = 1e-9) -> Bool {
  wanted = expected else return actual is none
  actual is some(value) and (value - wanted).abs() <= share * max(1.0, wanted.abs())
}

pub fn cloud(edit rng: random.Rng, size: Size, dimensions: Size) -> List<Point> {
  List.filled_by(size, _ => List.filled_by(dimensions, _ => rng.normal()))
}

// A site that's a block, with this many samples of groups a, b, c and so on.
pub data Site { center: F64, counts: List<Size> }

// Three sites that hold a and b in different proportions.
pub fn uneven_sites(centers: [F64; 3]) -> List<Site> {
  [
    Site { center: centers[0], counts: [30, 10] },
    Site { center: centers[1], counts: [10, 30] },
    Site { center: centers[2], counts: [20, 20] },
  ]
}

// Each subject is at its site's center plus an offset, which is chosen by its group and its number
// among that group's subjects at the site. It has the same value at each of its visits.
pub fn survey(sites: [Site], offset: fn(Size, Size) -> F64, visits: Size = 1) -> Study {
  var places = List<F64>(), groups = List<Text>(), blocks = List<Text>(), subjects = List<Text>()
  for block, site in sites {
    for group, count in site.counts {
      for at in 0..count {
        place = site.center + offset(group, at)
        for _ in 0..visits {
          places.push(place)
          groups.push("{Char(u8('a' + group))}")
          blocks.push("{block}")
          subjects.push("{block} {group} {at}")
        }
      }
    }
  }

  Study(
    Distances.between(places, (a, b) => (a - b).abs()),
    Design.new(groups, blocks, if visits > 1 { subjects[..] } else { none }),
  )
}

// Runs -2, -1, 0, 1, 2, and repeats.
pub fn stair(at: Size) -> F64 { F64(at % 5 - 2) }

pub fn spread_of(study: Study, options: Options = Options {}) -> SpreadComparison {
  study.compare_spread(options) else panic("the groups are large enough")
}

// Checks spread on one made-up study after another, whose groups have very different widths.
// Returns whether the first is "not significant", and if so, expects a later one to be significant.
// It doesn't look at how the program decides that.
pub fn expect_spread_in_reach(
  edit rng: random.Rng,
  design: Design,
  dimensions: [Size],  // Each study has one of these.
  most_studies: Size,
  verdict_for: fn([Point]) -> Verdict,
  allows_undecided: Bool = false,  // For the studies in between.
) -> Bool {
  for study in 0..most_studies {
    widths = design.group_names.map(_ => (2.0 * rng.normal()).exp())
    size = dimensions[rng.below(dimensions.size)]
    points = design.labeling().map(group => List.filled_by(size, _ => widths[group] * rng.normal()))
    verdict = verdict_for(points)
    if study == 0 and verdict is not :not_significant { return false }
    if verdict is :significant { return true }
    expect verdict is :not_significant or allows_undecided
  }

  panic("no study was significant")
}

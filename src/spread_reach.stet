// Finds out whether a check of spread with covariates could be significant at all.
//
// Covariates can rule that out without making any shuffles tie. If each label is shared by one
// sample of a and one of b, those two are always equally far from their centers, so the observed F
// is zero. With few degrees of freedom left, F can only be so large. There's no formula for all
// such cases, so this looks for made-up data on which the check is significant.

import math
import random
import ./design { Design }
import ./distances { Squares }
import ./probability { Evidence, one_in }
import ./ties { ties_for_estimate }
import ./trials { Options }

// A first look has this many trials divided by the significance. If more than that share of all the
// shuffles are as extreme, it misses them all with a chance of under 1 in 100,000.
const first_look = 12.0

// The search makes up this many studies, and more until they have this many samples in all. It's in
// small ones that only rare data may be significant.
const fewest_studies = 3
const searched_samples = 2000

// Changes the real result of `check` if it's "not significant", and no made-up data is significant
// with the same trials. Its `lowest_p` is then the lowest that they gave, and its count of shuffles
// stands for the lowest that other trials gave, if that's too high too.
internal fn with_reach(
  real: Evidence,
  design: Design,
  options: Options,
  check: fn(Squares, Options) -> Evidence,
) -> Evidence {
  claim result.p == real.p
  claim result.possible_shuffles == real.possible_shuffles
    or (result.possible_shuffles is some(count)
      and count >= 1
      and 1.0 / F64(count) > options.significance)

  if real.verdict(options.significance) is not :not_significant { return real }

  var rng = random.new(0), lowest = one_in(1), lowest_p = real.p
  for study in 0..fewest_studies + searched_samples / design.size() {
    wanted = (if study == 0 { first_look } else { ties_for_estimate }) / options.significance
    trials = wanted.to_int_clamped(1, options.most_searched())
    squares = made_up(edit rng, design, [4, 1][study % 2])
    found = check(squares, Options { ..options, trials })
    is_sure = study > 0 or found.is_exact or found.p.count == 1
    if not is_sure { continue }
    if found.p.is_below(lowest) { lowest = found.p }
    if found.p.value() > options.significance { continue }

    // Random trials begin alike, however many there are. If none of these was as extreme, then the
    // real ones are among them, or have had more than a first look.
    if found.p.count == 1 and not found.is_exact { return real }
    p = check(squares, options).p
    if p.value() <= options.significance { return real }
    if p.is_below(lowest_p) { lowest_p = p }
  }

  // More trials are no cure if every shuffle was tried.
  if real.is_exact { lowest = lowest_p }

  // Rounding down can't promise a lower probability than was found.
  count = lowest.out_of / lowest.count
  is_too_few = one_in(count).value() > options.significance
  Evidence {
    ..real,
    lowest_p,
    possible_shuffles: if is_too_few { count } else { real.possible_shuffles },
  }
}

// Normal samples, whose groups have very different widths.
fn made_up(edit rng: random.Rng, design: Design, dimensions: Size) -> Squares {
  widths = design.group_names.map(_ => (2.0 * rng.normal()).exp())
  points =
    design.labeling().map(group => List.filled_by(dimensions, _ => widths[group] * rng.normal()))

  // No distance is more than twice the furthest sample's from the origin.
  largest =
    4.0 * (points.map(point => math.dot(point, point)).max() else panic("there are samples"))
  Squares {
    rows: List.filled_by(points.size, b => points[..b].map(point => {
      math.sum_of_pairs(point, points[b], (x, y) => (x - y) * (x - y)) / largest
    })),
    unit: 1.0,
  }
}

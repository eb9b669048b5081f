// Compares the groups' spread using only the distances inside each group.
//
// The usual check moves the groups onto one centroid and mixes their samples, which takes the
// distances between groups. Unless they're Euclidean, those don't say how far apart the moved
// samples would be, and the error grows with the move. So here each subject gets a width, which is
// what it adds to the mean distance inside its own group (Gijbels and Omelka, 2013). The widths are
// then compared as the overall test would compare any measurement.

import math
import ./adjustment { Adjustment }
import ./block_variation { test_variation_among }
import ./covariates { Covariate, columns_among }
import ./design { Design }
import ./distances { Distances, Squares }
import ./numbering { all_places, number, places_by_label }
import ./probability { Evidence, no_evidence }
import ./promises { is_tested_among }
import ./selection { Selection }
import ./spread { Dispersion }
import ./spread_reach { with_reach }
import ./trials { Options }

// Widths that agree to this share of the largest only differ by rounding.
const width_noise_share = 1e-6

// A block is thin unless two groups have several subjects in it. Each group's samples there then
// count as one unit, which is measured against its units in other thin blocks with the same groups.
type Kind = own(Size) | thin(List<Size>)

// A sample is measured against the other units of its group that are in the same set of blocks.
data Seat {
  sample: Size,    // Its place in the design.
  original: Size,  // Its place in the study.
  subject: Size,
  set: Size,
  unit: Size,
}

// For the claims: the samples that have a width when there are no covariates. `design` is that of
// just `samples`, and the result has places in it. Only the tests check that these are the right
// ones.
internal fn samples_with_widths(
  distances: Distances,
  samples: [Size],
  design: Design,
) -> List<Size> {
  places_with(widths_of(seats_by_group(samples, design), distances.squares_among(samples), []))
}

// `usual` is what the usual check measured, which keeps its F and its scatters.
internal fn test_inner_spread(
  usual: Dispersion,
  selection: Selection,
  options: Options,
) -> Dispersion {
  claim result.is_from_inside_groups
  claim if selection.covariates.is_empty()
      and samples_with_widths(
        selection.distances, selection.samples, selection.design,
      ) returns kept {
    found = result.evidence
    is_tested_among(
      found.p, found.lowest_p, found.possible_shuffles, selection.design, kept, options,
    )
  }

  Selection { covariates, samples, design, .. } = selection
  groups = seats_by_group(samples, design)
  widths = widths_of(groups, selection.squares(), covariates)
  var evidence = compare_widths(widths, design, options)
  if not covariates.is_empty() {
    evidence = with_reach(evidence, design, options, (made_up, asked) => {
      compare_widths(widths_of(groups, made_up, covariates), design, asked)
    })
  }

  labeling = design.labeling()
  measured = Set.of(places_with(widths).map(at => design.group_names[labeling[at]][..]))
  Dispersion {
    ..usual,
    evidence,
    is_from_inside_groups: true,
    without_widths: design.group_names.filter(name => not measured.has(name)),
  }
}

fn seats_by_group(samples: [Size], design: Design) -> List<List<Seat>> {
  labeling = design.labeling()
  seats_of(samples, design).group_by(seat => labeling[seat.sample]).values()
}

fn seats_of(samples: [Size], design: Design) -> List<Seat> {
  var kinds = Map<Size, Kind>()
  for block, own in design.samples.group_by(sample => sample.block) {
    subjects = Set.of(own.map(sample => sample.subject)).keys()
    cells = subjects.group_by(subject => design.subject_groups[subject])
    is_thin = cells.count((_, members) => members.size >= 2) < 2
    kinds[block] = if is_thin { :thin(cells.keys().sorted()) } else { :own(block) }
  }

  sets = number(design.samples.map(sample => copy kinds[sample.block])).numbers
  List.filled_by(samples.size, at => {
    sample = design.samples[at]
    Seat {
      sample: at,
      original: samples[at],
      subject: sample.subject,
      set: sets[at],
      unit: if kinds[sample.block] is :thin(_) { sample.block } else { sample.subject },
    }
  })
}

// The width of each sample that has one. `groups` has each one's seats.
fn widths_of(groups: [List<Seat>], squares: Squares, covariates: [Covariate]) -> List<F64?> {
  var widths = List<F64?>.filled(squares.rows.size, none)
  for all in groups {
    Adjusted { seats, own, stretch } = adjusted(all, squares, covariates) else continue
    for places in places_by_label(seats.map(seat => seat.set)) {
      units = places.sorted_by(at => seats[at].unit).group_by(at => seats[at].unit).values()
      for place, width in unit_widths(units, own, stretch) {
        // A unit's subjects would all have the same width, so the first stands for them.
        members = units[place].map(at => seats[at])
        for seat in members.filter(member => member.subject == members[0].subject) {
          widths[seat.sample] = width * (own.unit / squares.unit)
        }
      }
    }
  }

  widths
}

// One group's samples and their squared distances, once the covariates are taken out.
data Adjusted {
  seats: List<Seat>,
  own: Squares,

  // A fit leaves the widths as varied as ever, but makes their mean less sure. They're moved this
  // many times as far from it, so that the shuffles allow for that.
  stretch: F64,
}

// Each group has slopes of its own, since shared ones would take the distances between groups.
// Samples that they match exactly are left out, and it's none if they all are.
fn adjusted(all: [Seat], squares: Squares, covariates: [Covariate]) -> Adjusted? {
  var seats = copy all
  while not seats.is_empty() {
    decreases seats.size

    own = squares.among(seats.map(seat => seat.sample))
    if covariates.is_empty() { return Adjusted { seats, own, stretch: 1.0 } }
    adjustment = Adjustment.in_one_group(
      seats.map(seat => seat.subject),
      number(seats.map(seat => seat.set)).numbers,
      columns_among(covariates, seats.map(seat => seat.original)),
    )

    matched = Set.of(adjustment.matched().map(at => seats[at].sample))
    if matched.is_empty() {
      return Adjusted {
        seats,
        own: adjustment.apply(own),
        stretch: adjustment.freedom_ratio().sqrt(),
      }
    }

    seats.retain(seat => not matched.has(seat.sample))
  }

  none
}

// A unit's width is the mean distance between the units times their number, less the same without
// it (a jackknife pseudo-value). So an outlier makes only itself wide. Two units have just the one
// distance, which goes to the first, and one has none.
fn unit_widths(units: [List<Size>], squares: Squares, stretch: F64) -> List<F64> {
  to_others = List.filled_by(units.size, own => {
    math.sum_of(units[..own], other => mean_distance(units[own], other, squares))
      + math.sum_of(units[own + 1..], other => mean_distance(units[own], other, squares))
  })

  if units.size <= 2 { return to_others[1..] }
  count = F64(units.size)
  mean = math.sum(to_others) / (count * (count - 1.0))
  to_others.map(sum => mean + stretch * 2.0 * (sum - (count - 1.0) * mean) / (count - 2.0))
}

// Taking out covariates can leave a negative square, which counts as no distance.
fn mean_distance(one: [Size], other: [Size], squares: Squares) -> F64 {
  total = math.sum_of(one, a => math.sum_of(other, b => max(squares.get(a, b), 0.0).sqrt()))
  total / F64(one.size * other.size)
}

// The samples that have widths are shuffled as if they were the whole study.
fn compare_widths(widths: [F64?], design: Design, options: Options) -> Evidence {
  claim is_tested_among(
    result.p,
    result.lowest_p,
    result.possible_shuffles,
    design,
    places_with(widths),
    options,
  )

  narrowed = design.among(places_with(widths)) else return no_evidence
  squares = squares_between(widths.filter_map(width => width))
  test_variation_among(squares, narrowed, options).evidence
}

fn places_with(widths: [F64?]) -> List<Size> {
  all_places(widths.size).filter(at => widths[at] is not none)
}

fn squares_between(widths: [F64]) -> Squares {
  largest = widths.map(width => width.abs()).max() else panic("there are widths")
  Squares {
    rows: List.filled_by(widths.size, b => widths[..b].map(width => {
      gap = (width - widths[b]).abs()
      if gap <= width_noise_share * largest { 0.0 } else { (gap / largest).powi(2) }
    })),
    unit: 1.0,
  }
}

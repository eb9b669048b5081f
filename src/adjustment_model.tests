// The plainest account of how covariates are taken out for spread, as METHODS.md and NOTES.md
// describe it. It shares no code with the real one. A list of ways has one for each sample.
import math
import ./covariate_model { indicators, square_of, ways_from_fit }
import ./distances { Distances }
import ./drawn { Observation }
import ./spread_model { measuring_blocks }

type Ways = List<List<F64>>

// What `outer` makes of the samples that `inner` gives.
fn after(outer: Ways, inner: Ways) -> Ways {
  outer.map(
    way => List.filled_by(
      way.size,
      at => math.sum_of_pairs(way, inner, (weight, row) => weight * row[at]),
    )
  )
}

// A way's expected square, if this share of the noise is common to a subject's samples.
fn chance_square(way: [F64], subjects: Ways, likeness: F64) -> F64 {
  likeness * math.sum_of(subjects, subject => math.dot(way, subject).powi(2))
    + (1.0 - likeness) * math.dot(way, way)
}

// The likeness at which chance would put as much of the variation between the subjects.
fn plain_likeness(ways: Ways, subjects: Ways, distances: Distances) -> F64 {
  centroids = after(subjects.map(own => own.map(x => x / math.sum(own).sqrt())), ways)
  (between, total) = (
    math.sum_of(centroids, way => square_of(way, distances)),
    math.sum_of(ways, way => square_of(way, distances)),
  )

  [(own_between, own_total), (shared_between, shared_total)] = [0.0, 1.0].map(
    likeness => (
      math.sum_of(centroids, way => chance_square(way, subjects, likeness)),
      math.sum_of(ways, way => chance_square(way, subjects, likeness)),
    )
  ) else panic("there are two")

  determinant = shared_between * own_total - shared_total * own_between
  if determinant < 1e-7 { return 0.0 }
  shared = max((between * own_total - total * own_between) / determinant, 0.0)
  own = max((shared_between * total - shared_total * between) / determinant, 0.0)
  if shared == 0.0 { 0.0 } else { shared / (shared + own) }
}

// None if the covariates make the fit match any sample or subject exactly.
pub fn plain_adjusted_ways(all: [Observation], columns: Ways, distances: Distances) -> Ways? {
  size = all.size
  blocks = measuring_blocks(all)
  effects = indicators(blocks) + indicators(all.map(one => one.group))
  cells = List.filled_by(size, at => Size(10 * blocks[at] + all[at].group))
  subjects = indicators(all.map(one => one.subject))
  is_lone = List.filled_by(size, at => {
    List
      .filled_by(size, other => cells[other] != cells[at] or all[other].subject == all[at].subject)
      .all(x => x)
  })

  [offsets, unadjusted] = [columns, []].map(fitted => {
    (additive, by_cell) =
      (ways_from_fit(effects + fitted), ways_from_fit(indicators(cells) + fitted))
    List.filled_by(size, at => if is_lone[at] { additive[at] } else { by_cell[at] })
  }) else panic("there are two")

  for at, one in all {
    alone = List.filled_by(size, other => F64(Int(other == at)))
    for move in [alone, all.map(other => F64(Int(other.subject == one.subject)))] {
      if math.dot(offsets[at], move).abs() < 1e-7 and math.dot(unadjusted[at], move).abs() > 1e-7 {
        return none
      }
    }
  }

  // The way from each cell's fitted place to its centroid.
  places = after(
    List.filled_by(size, at => cells.map(cell => {
      F64(Int(cell == cells[at] and not is_lone[at])) / F64(cells.count(other => other == cell))
    })),
    ways_from_fit(effects + columns),
  )

  likeness = plain_likeness(offsets, subjects, distances)
  var stretches = List.filled(size, 1.0), adjusted = copy offsets
  for round in 0..5 {
    found = if round == 0 { offsets } else { after(unadjusted, adjusted) }
    for at, edit stretch in stretches {
      if round > 0 and not is_lone[at] { continue }
      square = chance_square(found[at], subjects, likeness)
      stretch *= if square < 1e-7 {
        0.0
      } else {
        (chance_square(unadjusted[at], subjects, likeness) / square).sqrt()
      }
    }

    adjusted = List.filled_by(size, at => {
      List.filled_by(size, other => places[at][other] + stretches[at] * offsets[at][other])
    })
  }

  adjusted
}

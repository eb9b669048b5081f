// Studies drawn at random, with every kind of block, subject and distance.
import math
import random
import ./covariate_model { indicators }
import ./covariates { Covariate }
import ./design { Design }
import ./distances { Distances }
import ./helpers { cloud }
import /test/simulated/measures { euclidean }

// A significance.
pub type Percent = Int where 1 <= it <= 99

pub data Observation { group: Size, block: Size, subject: Size }

// Up to three sites, a few subjects that visit two of them, and a few pairs or lone subjects in
// blocks of their own. Each of the two or three groups has at least three subjects.
pub fn drawn_observations(edit rng: random.Rng, most_samples: Size) -> List<Observation> {
  loop {
    groups = rng.between(2, 3)
    sites = rng.between(0, 3)
    most_visits = rng.between(1, 2)

    // Each subject's group, and the block of each of its samples.
    var subjects = List<(Size, List<Size>)>()
    for site in 0..sites {
      for group in 0..groups {
        for _ in 0..rng.below(4) {
          subjects.push((group, List<Size>.filled(rng.between(1, most_visits), site)))
        }
      }
    }

    for _ in 0..if sites >= 2 and most_visits == 2 { rng.below(5) } else { 0 } {
      subjects.push((rng.below(groups), [0, 1]))
    }

    for block in sites..sites + rng.below(6) {
      visits = List<Size>.filled(rng.between(1, most_visits), block)
      for _ in 0..min(2, rng.between(1, 4)) { subjects.push((rng.below(groups), visits)) }
    }

    var all = List<Observation>()
    for subject, (group, blocks) in subjects {
      for block in blocks { all.push(Observation { group, block, subject }) }
    }

    counts = List.filled_by(groups, group => subjects.count(((own, _)) => own == group))
    if all.size <= most_samples and counts.all(count => count >= 3) {
      rng.shuffle(edit all)
      return all
    }
  }
}

pub fn design_for(all: [Observation]) -> Design {
  Design(
    all.map(one => "{one.group}"),
    all.map(one => "{one.block}"),
    all.map(one => "{one.subject}"),
  )
}

// A drawn design that has from 2 to this many shuffles.
pub fn drawn_with_few_shuffles(edit rng: random.Rng, most: Int) -> List<Observation> {
  loop {
    all = drawn_observations(edit rng, 16)
    if design_for(all).possible_shuffles() is some(possible) and 2 <= possible <= most {
      return all
    }
  }
}

// Up to five groups and five blocks, with so few subjects that some groups are barely linked, or
// not at all. It has up to this many shuffles.
pub fn drawn_sparse(edit rng: random.Rng, most: Int) -> List<Observation> {
  loop {
    groups = rng.between(2, 5)
    blocks = rng.between(2, 5)
    var all = List<Observation>()
    for block in 0..blocks {
      count = rng.between(1, 3)
      for _ in 0..rng.between(1, 3) {
        group = rng.below(groups)
        for _ in 0..count {
          subject = all.size
          all.push(Observation { group, block, subject })
          if rng.chance(0.1) {
            all.push(Observation { group, block: rng.below(blocks), subject })
          }
        }
      }
    }

    if all.size <= 16
        and all.any(one => one.group != all[0].group)
        and design_for(all).possible_shuffles() is some(possible)
        and possible <= most {
      rng.shuffle(edit all)
      return all
    }
  }
}

// The last two often put a sample at a negative squared distance from its center.
pub type Geometry = flat | bray_curtis | squared | arbitrary

pub fn drawn_distances(edit rng: random.Rng, size: Size, geometry: Geometry) -> Distances {
  Distances.between(cloud(edit rng, size, 4), (a, b) => match geometry {
    :flat => euclidean(a, b)
    :bray_curtis => math.sum_of_pairs(a, b, (x, y) => (x.exp() - y.exp()).abs())
      / math.sum_of_pairs(a, b, (x, y) => x.exp() + y.exp())
    :squared => euclidean(a, b).powi(2)
    :arbitrary => (1000.0 * math.dot(a, b)).sin().powi(2)
  })
}

// Covariates, and the columns that a plain fit takes for them.
pub data Drawn { covariates: List<Covariate>, columns: List<List<F64>> }

// One to three covariates, which are numbers or labels. They have few different values, and often
// go with the subjects, the blocks or a group, so that ties and exact fits are common.
pub fn drawn_covariates(edit rng: random.Rng, all: [Observation]) -> Drawn {
  var drawn = Drawn { covariates: [], columns: [] }
  for name in 0..rng.between(1, 3) {
    kind = rng.below(8)
    levels = rng.between(2, 6)
    var of_subjects = Map<Size, Size>()
    values = all.map(one => Size(match kind {
      0 => one.block
      1 => Int(one.group == 0 and rng.chance(0.8))
      2 => if rng.chance(0.2) { 1 + one.subject } else { 0 }
      3 | 4 => of_subjects.get_or_insert(one.subject, rng.below(levels))
      else => rng.below(levels)
    }))

    if rng.chance(0.4) {
      drawn.covariates.push(Covariate.labeled("{name}", values.map(value => "{value}")))
      drawn.columns.append(indicators(values))
    } else {
      drawn.covariates.push(Covariate.numeric("{name}", values.map(value => F64(value) / 10.0)))
      drawn.columns.push(values.map(value => F64(value)))
    }
  }

  drawn
}

// A design of any kind above, which has no blocks as often as not.
pub fn drawn_any(edit rng: random.Rng) -> List<Observation> {
  all = if rng.chance(0.3) {
    drawn_sparse(edit rng, 100_000)
  } else {
    drawn_observations(edit rng, 24)
  }

  if rng.chance(0.5) { all } else { all.map(one => Observation { ..one, block: 0 }) }
}

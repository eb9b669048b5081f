// The labelings that a test tries.

import random
import ./design { Design }
import ./tour { Tour }

// How many labelings to try, including the observed one.
pub type Trials = Int where it >= 1

type Method = every_split(Tour) | at_random(random.Rng)

// An iterator over labelings, each of which has the number of every sample's group.
pub type Shuffles {
  design: read Design,
  subject_groups: List<Size>,
  method: Method,
  done: Int,
  pub readonly total: Trials,
}

// The observed labeling comes first. If there are enough trials for all the possible shuffles then
// each comes once, and there are no more. Otherwise the rest are drawn at random.
pub fn Shuffles.new(design: Design, trials: Trials, seed: Int) -> Shuffles {
  (method, total) = if design.possible_shuffles() is some(possible) and possible <= trials {
    (Method.every_split(Tour(design)), possible)
  } else {
    (Method.at_random(random.new(seed)), trials)
  }

  Shuffles { design, subject_groups: design.subject_groups, method, done: 0, total }
}

pub Shuffles is Iterator {
  fn next(edit self) -> List<Size>? {
    if @done >= @total { return none }
    if @done > 0 {
      match edit @method {
        :every_split(tour) => tour.advance(@design, edit @subject_groups)
        :at_random(rng) => shuffle(@design, edit @subject_groups, edit rng)
      }
    }

    @done += 1
    @design.samples.map(sample => @subject_groups[sample.subject])
  }
}

// A Fisher-Yates shuffle of each pool.
fn shuffle(design: Design, edit subject_groups: [Size], edit rng: random.Rng) {
  for pool in design.pools {
    for seat in 1..pool.size { subject_groups.swap(pool[seat], pool[rng.below(seat + 1)]) }
  }
}

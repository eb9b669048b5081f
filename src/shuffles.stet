// The labelings that a test tries.

import random
import ./design { Design }

// How many labelings to try, including the observed one.
pub type Trials = Int where it >= 1

// An iterator over labelings, each of which has the number of every sample's group.
pub type Shuffles {
  design: read Design,
  subject_groups: List<Size>,
  rng: random.Rng,
  done: Int,
  pub readonly total: Trials,
}

// The observed labeling comes first, and the rest are drawn at random.
pub fn Shuffles.new(design: Design, trials: Trials, seed: Int) -> Shuffles {
  Shuffles {
    design,
    subject_groups: design.subject_groups,
    rng: random.new(seed),
    done: 0,
    total: trials,
  }
}

pub Shuffles is Iterator {
  fn next(edit self) -> List<Size>? {
    if @done >= @total { return none }
    if @done > 0 { shuffle(@design, edit @subject_groups, edit @rng) }
    @done += 1
    @design.samples.map(sample => @subject_groups[sample.subject])
  }
}

// A Fisher-Yates shuffle of each pool.
fn shuffle(design: Design, edit subject_groups: [Size], edit rng: random.Rng) {
  for pool in design.pools {
    for seat in 1..pool.size { subject_groups.swap(pool[seat], pool[rng.below(seat + 1)]) }
  }
}

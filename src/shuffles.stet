// The labelings that a test tries.

import random
import ./design { Design, Sample, have_same_sizes, size_in_block }
import ./tour { Tour }

// How many labelings to try, including the observed one.
pub type Trials = Int where it >= 1

type Method = every_split(Tour) | at_random(random.Rng)

// An iterator over labelings, each of which has the number of every sample's group.
pub type Shuffles {
  design: read Design,
  subject_groups: List<Size>,
  method: Method,
  done: Int,
  pub readonly total: Trials,
}
  claim 0 <= @done <= @total and (@done > 0 or @subject_groups == @design.subject_groups)
  claim have_same_sizes(@design.samples, @subject_groups, @design.subject_groups)

// How many of a block's samples a labeling puts in a group.
spec fn labeled_in_block(samples: [Sample], labeling: [Size], group: Int, block: Int) -> Int {
  range_list(0, min(samples.size, labeling.size))
    .count(at => samples[at].block == block and labeling[at] == group)
}

// How many labelings a test tries.
internal spec fn tried(possible_shuffles: Int?, trials: Int) -> Int {
  min(possible_shuffles else trials, trials)
}

// The observed labeling comes first. If there are enough trials for all the possible shuffles then
// each comes once, and there are no more. Otherwise the rest are drawn at random.
pub fn Shuffles.new(design: Design, trials: Trials, seed: Int) -> Shuffles {
  claim result.done == 0 and identical(result.design, design)
  claim result.total == tried(design.possible_shuffles(), trials)
  claim (result.method is :every_split(_)) == (design.possible_shuffles() == result.total)

  (method, total) = if design.possible_shuffles() is some(possible) and possible <= trials {
    (Method.every_split(Tour(design)), possible)
  } else {
    (Method.at_random(random.new(seed)), trials)
  }

  Shuffles { design, subject_groups: design.subject_groups, method, done: 0, total }
}

pub Shuffles is Iterator {
  fn next(edit self) -> List<Size>? {
    claim (result is none) == (old @done >= @total)
    claim @done == old @done + Int(result is not none) and @total == old @total

    // The first trial is the observed labeling.
    claim if result is some(labeling) and old @done == 0 {
      every at, sample in @design.samples {
        @design.subject_groups.get(sample.subject) == labeling[at]
      }
    }

    // Every group keeps its size in every block.
    claim if result is some(labeling) {
      every group: Size {
        every block: Size {
          labeled_in_block(@design.samples, labeling, group, block)
            == size_in_block(@design.samples, @design.subject_groups, group, block)
        }
      }
    }

    // No subject is split.
    claim if result is some(labeling) {
      labeling.size == @design.samples.size and every a, one in @design.samples {
        every b, other in @design.samples {
          one.subject != other.subject or labeling[a] == labeling[b]
        }
      }
    }

    if @done >= @total { return none }
    if @done > 0 {
      match edit @method {
        :every_split(tour) => tour.advance(@design, edit @subject_groups)
        :at_random(rng) => shuffle(@design, edit @subject_groups, edit rng)
      }
    }

    @done += 1
    labeling = @design.samples.map(sample => @subject_groups[sample.subject])
    prove every group: Size {
      every block: Size {
        labeled_in_block(@design.samples, labeling, group, block)
          == size_in_block(@design.samples, @subject_groups, group, block)
      }
    }

    labeling
  }
}

// Whether each possible shuffle comes once.
internal fn Shuffles.is_exact(self) -> Bool { @method is :every_split(_) }

internal fn Shuffles.left(self) -> Int { @total - @done }

// The labelings that are still to come.
internal spec fn Shuffles.remaining(self) -> [List<Size>] {
  decreases @total - @done
  claim result.size <= @total - @done

  (labeling, rest) = @first_and_rest() else return []
  [labeling] + rest.remaining()
}

// `next`, in a form that a claim can call.
internal fn Shuffles.first_and_rest(self) -> (List<Size>, Shuffles)? {
  claim if result is some((_, rest)) {
    @done < @total and rest.done == @done + 1 and rest.total == @total
  }

  var rest = copy self
  labeling = try rest.next()
  (labeling, rest)
}

// The next labelings, up to this many.
internal fn Shuffles.next_few(edit self, most: Size) -> List<List<Size>> {
  claim (old self).remaining() == result + @remaining()
  claim result.size == min(most, old @total - old @done)
  claim @done == old @done + result.size and @total == old @total

  var labelings = List<List<Size>>()
  while labelings.size < most {
    invariant (old self).remaining() == labelings + @remaining()
    invariant @done == old @done + labelings.size
      and @total == old @total
      and labelings.size <= most

    labeling = @next() else break
    labelings.push(labeling)
  }

  labelings
}

// A Fisher-Yates shuffle of each pool.
fn shuffle(design: Design, edit subject_groups: [Size], edit rng: random.Rng) {
  claim have_same_sizes(design.samples, subject_groups, old subject_groups)

  for pool in design.pools {
    for seat in 1..pool.size {
      design.trade(pool, seat, rng.below(seat + 1), edit subject_groups)
    }
  }
}

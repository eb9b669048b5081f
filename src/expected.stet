// How far chance would put each sample from its center, for any linear way of finding the centers.
//
// Some of the noise is a sample's own, and some is shared by all of its subject's samples. A fit
// can use up more of one than of the other, so the answer depends on the mix.

import math
import parallel
import ./two_way { add_scaled, rounding }

// How many parts the work is split into, to be shared among the cores.
const parts = 16

// The squares of the samples' offsets from their centers.
internal data Squared {
  of_samples: List<F64>,
  between_subjects: F64,  // The part of their total that's from the subjects' centroids.
}

fn Squared.within_subjects(self) -> F64 { math.sum(@of_samples) - @between_subjects }

// What's expected for each unit of variance in the two kinds of noise.
internal type Expected { own: Squared, shared: Squared }

// `subjects` has each one's samples, and `offsets` takes a value for each sample.
internal fn Expected.new(subjects: [List<Size>], offsets: pure fn([F64]) -> List<F64>) -> Expected {
  shared = response_to(subjects, subjects, offsets)
  samples = subjects.join([]).map(at => List<Size>.filled(1, at))
  own = if samples.size == subjects.size { shared } else { response_to(samples, subjects, offsets) }
  Expected { own, shared }
}

// The total of the squared offsets that come of moving each of these sets of samples by 1.
fn response_to(
  sets: [List<Size>],
  subjects: [List<Size>],
  offsets: pure fn([F64]) -> List<F64>,
) -> Squared {
  size = subjects.sum(own => own.size)
  parallel.fold(
    sets.size,
    parts,
    Squared { of_samples: List.filled(size, 0.0), between_subjects: 0.0 },
    (edit total, place) => {
      var moves = List.filled(size, 0.0)
      for at in sets[place] { moves[at] = 1.0 }
      moved = offsets(moves)
      for at, offset in moved { total.of_samples[at] += offset * offset }
      total.between_subjects += math.sum_of(
        subjects,
        own => math.sum_of(own, at => moved[at]).powi(2) / F64(own.size),
      )
    },
    (edit total, take other) => {
      add_scaled(edit total.of_samples, other.of_samples, 1.0)
      total.between_subjects += other.between_subjects
    },
  )
}

// Each sample's expected square, if this share of the noise is shared.
internal fn Expected.of_samples(self, likeness: F64) -> List<F64> {
  List.filled_by(@own.of_samples.size, at => {
    likeness * @shared.of_samples[at] + (1.0 - likeness) * @own.of_samples[at]
  })
}

// The share of the noise that's shared. It's the mix that would be expected to give the observed
// variation, both between subjects and within them.
internal fn Expected.likeness(self, observed: Squared) -> F64 {
  if @own.within_subjects() <= rounding { return 0.0 }
  shared = observed.between_subjects * @own.within_subjects()
    - observed.within_subjects() * @own.between_subjects
  own = observed.within_subjects() * @shared.between_subjects
    - observed.between_subjects * @shared.within_subjects()
  if shared <= 0.0 { 0.0 } else if own <= 0.0 { 1.0 } else { shared / (shared + own) }
}

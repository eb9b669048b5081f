// How far chance would put each sample from its center, for any linear way of finding the centers.
//
// Some of the noise is a sample's own, and some is shared by all of its subject's samples. A fit
// can use up more of one than of the other, so the answer depends on the mix.

import math
import parallel
import ./two_way { add_scaled, weight_noise }

// How many parts the work is split into, to be shared among the cores.
const parts = 16

// The squares of the samples' offsets from their centers.
internal data Squared {
  of_samples: List<F64>,
  between_subjects: F64,  // The part of their total that's from the subjects' centroids.
}

fn Squared.within_subjects(self) -> F64 { math.sum(@of_samples) - @between_subjects }

// What comes of moving each of some sets of samples by 1, in turn.
data Response {
  squared: Squared,  // The total for all the moves.
  kept: List<F64>,   // For each sample, how much of its own set's move is in its offset.
}

// The sets are the samples, and the subjects. Each gives what's expected for a unit of variance in
// that kind of noise.
internal type Expected { own: Response, shared: Response }

// `subjects` has each one's samples, and `offsets` takes a value for each sample.
internal fn Expected.new(subjects: [List<Size>], offsets: pure fn([F64]) -> List<F64>) -> Expected {
  shared = response_to(subjects, subjects, offsets)
  samples = subjects.join([]).map(at => List<Size>.filled(1, at))
  own = if samples.size == subjects.size { shared } else { response_to(samples, subjects, offsets) }
  Expected { own, shared }
}

fn response_to(
  sets: [List<Size>],
  subjects: [List<Size>],
  offsets: pure fn([F64]) -> List<F64>,
) -> Response {
  zeros = List.filled(subjects.sum(own => own.size), 0.0)
  parallel.fold(
    sets.size,
    parts,
    Response { squared: Squared { of_samples: zeros, between_subjects: 0.0 }, kept: zeros },
    (edit total, place) => {
      var moves = copy zeros
      for at in sets[place] { moves[at] = 1.0 }
      moved = offsets(moves)
      for at in sets[place] { total.kept[at] = moved[at] }
      for at, offset in moved { total.squared.of_samples[at] += offset * offset }
      total.squared.between_subjects += math.sum_of(
        subjects,
        own => math.sum_of(own, at => moved[at]).powi(2) / F64(own.size),
      )
    },
    (edit total, take other) => {
      add_scaled(edit total.kept, other.kept, 1.0)
      add_scaled(edit total.squared.of_samples, other.squared.of_samples, 1.0)
      total.squared.between_subjects += other.squared.between_subjects
    },
  )
}

// Whether a sample's center follows all of a move of that sample, or of its whole subject, which
// its other center doesn't.
internal fn Expected.follows_unlike(self, other: Expected, sample: Size) -> Bool {
  (@own.follows(sample) and not other.own.follows(sample))
    or (@shared.follows(sample) and not other.shared.follows(sample))
}

fn Response.follows(self, sample: Size) -> Bool { @kept[sample].abs() <= weight_noise }

// In proportion to the degrees of freedom that the centers leave between the subjects.
internal fn Expected.freedom(self) -> F64 { @shared.squared.between_subjects }

// Each sample's expected square, if this share of the noise is shared.
internal fn Expected.of_samples(self, likeness: F64) -> List<F64> {
  List.filled_by(@own.kept.size, at => {
    likeness * @shared.squared.of_samples[at] + (1.0 - likeness) * @own.squared.of_samples[at]
  })
}

// The share of the noise that's shared. It's the mix that would be expected to give the observed
// variation, both between subjects and within them.
internal fn Expected.likeness(self, observed: Squared) -> F64 {
  // Any mix would do if each subject has one sample, or if there's one degree of freedom.
  if lean(@shared.squared, @own.squared) <= weight_noise { return 0.0 }
  shared = lean(observed, @own.squared)
  own = lean(@shared.squared, observed)
  if shared <= 0.0 { 0.0 } else if own <= 0.0 { 1.0 } else { shared / (shared + own) }
}

// This is above 0 if more of the one's variation than of the other's is between subjects.
fn lean(one: Squared, other: Squared) -> F64 {
  one.between_subjects * other.within_subjects() - one.within_subjects() * other.between_subjects
}

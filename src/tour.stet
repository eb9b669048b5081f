// Visits each of a design's possible shuffles once, for a design that has few of them.
//
// Read the subjects' groups pool by pool, as if they were the letters of a word. The tour goes
// through those words in dictionary order, and from the last back to the first. Twin groups can be
// swapped whole without changing the split, so it skips any word in which twins first appear out of
// order.

import ./design { Design, have_same_sizes, is_pool }
import ./numbering { number }

internal type Tour {
  // The groups, as they first appear in the observed word. That puts its twins in order, so the
  // tour can start from it.
  alphabet: List<Size>,
  rank: List<Size>,  // Each group's place in the alphabet.
  earlier_twin: List<Size?>,
}

internal fn Tour.new(design: Design) -> Tour {
  word = design.pools.flat_map(pool => pool.map(subject => design.subject_groups[subject]))
  alphabet = number(word).labels
  var rank = List<Size>.filled(alphabet.size, 0)
  for place, group in alphabet { rank[group] = place }

  var earlier_twin = List<Size?>.filled(alphabet.size, none)
  for twins in design.twins() {
    groups = twins.groups.sorted_by(group => rank[group])
    for at in 1..groups.size { earlier_twin[groups[at]] = groups[at - 1] }
  }

  Tour { alphabet, rank, earlier_twin }
}

// Moves on to the next split. As on an odometer, a pool that has run out of orders starts again,
// and the one before it moves on.
internal fn Tour.advance(self, design: Design, edit subject_groups: [Size]) {
  claim have_same_sizes(design.samples, subject_groups, old subject_groups)

  var sizes_before = List.filled(@alphabet.size, 0)
  for group in subject_groups { sizes_before[group] += 1 }

  for pool in reverse design.pools {
    if @find_trade(pool, subject_groups, edit sizes_before) is some((seat, later_seat)) {
      design.trade(pool, seat, later_seat, edit subject_groups)
      @sort_from(seat + 1, design, pool, edit subject_groups)
      return
    }

    @sort_from(0, design, pool, edit subject_groups)
  }
}

// Finds the last seat in the pool that can take a higher group from a later seat, and the seat of
// the lowest such group. `sizes_before` counts each group's subjects up to the end of this pool,
// and is counted down as the search passes them.
fn Tour.find_trade(
  self,
  pool: [Size],
  subject_groups: [Size],
  edit sizes_before: [Int],
) -> (Size, Size)? {
  var later_seats = List<Size?>.filled(@alphabet.size, none)
  for seat in reverse 0..pool.size {
    group = subject_groups[pool[seat]]
    sizes_before[group] -= 1
    for higher in @alphabet[@rank[group] + 1..] {
      is_out_of_turn = @earlier_twin[higher] is some(twin) and sizes_before[twin] == 0
      if later_seats[higher] is some(later_seat) and not is_out_of_turn {
        return (seat, later_seat)
      }
    }

    later_seats[group] = seat
  }

  none
}

// Puts the pool's groups in alphabetical order, from one seat on.
fn Tour.sort_from(
  self,
  first_seat: Size,
  design: Design,
  pool: [Size],
  edit subject_groups: [Size],
) {
  proved require is_pool(design.samples, pool)

  claim have_same_sizes(design.samples, subject_groups, old subject_groups)

  var next_seat = first_seat
  for group in @alphabet {
    unsorted = next_seat
    for seat in unsorted..pool.size {
      if subject_groups[pool[seat]] == group {
        design.trade(pool, next_seat, seat, edit subject_groups)
        next_seat += 1
      }
    }
  }
}

// Counts the shuffles that a design allows.

part of design

// Groups that have equally many subjects from each pool, so that a shuffle can swap them whole.
internal data Twins {
  groups: List<Size>,
  shares: List<Size>,  // How many subjects each of these groups has from each pool.
}

// How many subjects a group has from each pool.
spec fn Design.shares_of(self, group: Int) -> [Int] {
  @pools.map(
    pool => pool.count(subject => @subject_groups.get(subject) is some(own) and own == group)
  )
}

spec fn factorial(n: Int) -> Int {
  claim result >= 1

  if n <= 0 { 1 } else { n * factorial(n - 1) }
}

// The ways to put each of several sets in order, given their sizes.
spec fn orders(sizes: [Int]) -> Int {
  claim result >= 1

  last = sizes.last() else return 1
  orders(sizes[..sizes.size - 1]) * factorial(last)
}

// How many orders of the pools give each split. Any group's subjects from one pool can be
// reordered, and so can twins, unless they're empty.
spec fn repeats(sets: [Twins]) -> Int {
  claim result >= 1

  last = sets.last() else return 1
  repeats(sets[..sets.size - 1]) * repeats_among(last.groups.size, last.shares)
}

spec fn repeats_among(group_count: Int, shares: [Int]) -> Int {
  claim result >= 1

  swaps = if shares.all(share => share == 0) { 1 } else { factorial(group_count) }
  swaps * raised(orders(shares), group_count)
}

spec fn raised(base: Int, times: Int) -> Int {
  claim if base >= 1 { result >= 1 }

  if times <= 0 { 1 } else { base * raised(base, times - 1) }
}

// The number of different ways to split the samples into groups, including the observed one, or
// none if it doesn't fit in an Int. No test of this design can give a probability below 1 in this.
//
// Shuffles that differ only by swapping whole groups count as one, since no test can tell them
// apart. So two groups of three have 10, and not 20.
pub fn Design.possible_shuffles(self) -> Int? {
  // It's the number of orders of the pools, divided by the number that give each split.
  spec sizes = @pools.map(pool => pool.size)
  claim if @twins() returns sets {
    if result is some(count) {
      count >= 1 and count * repeats(sets) == orders(sizes)
    } else {
      Int.max_value() * repeats(sets) < orders(sizes)
    }
  }

  sets = @twins()
  proof splits_by_formula(sets, sizes)

  var total = 1, unplaced: List<Int> = @pools.map(pool => pool.size)
  for done, twins in sets {
    invariant total == splits(sets[..done], sizes) and unplaced == left_by(sets[..done], sizes)

    proof splits_grow(sets, done + 1, sizes)
    proof room_is_left(sets, done + 1, sizes)
    total = try total.checked_mul(try ways_to_seat(twins, edit unplaced))
  }

  total
}

// The ways to give a set of twins their shares of each pool's unplaced subjects.
fn ways_to_seat(twins: Twins, edit unplaced: [Int]) -> Int? {
  proved require twins.shares.size == unplaced.size

  claim is_count(result, seatings(twins.groups.size, twins.shares, old unplaced))
  claim if result is not none {
    every pool, share in twins.shares {
      unplaced[pool] == (old unplaced)[pool] - share * twins.groups.size
    }
  }

  // The twins are interchangeable until they've been given their first subjects.
  var total = 1, are_interchangeable = true
  for pool, share in twins.shares {
    invariant total == seatings(twins.groups.size, twins.shares[..pool], old unplaced)
    invariant are_interchangeable == twins.shares[..pool].all(earlier => earlier == 0)

    proof seatings_grow(twins.groups.size, twins.shares, pool + 1, old unplaced)
    if share == 0 { continue }
    needed = share * twins.groups.size
    total = try total.checked_mul(try choose(unplaced[pool], needed))
    total = try total.checked_mul(try ways_to_deal(twins.groups.size, share, are_interchangeable))
    unplaced[pool] -= needed
    are_interchangeable = false
  }

  total
}

// Sorts every group into its set of twins, which may have just that group.
internal fn Design.twins(self) -> List<Twins> {
  claim every group in 0..@group_names.size {
    result.sum(twins => twins.groups.count_of(group)) == 1
  }

  claim every twins in result {
    every group in twins.groups {
      group < @group_names.size and twins.shares == @shares_of(group)
    }
  }

  claim every a, one in result {
    every b, other in result { a == b or one.shares != other.shares }
  }

  claim fills(result, @pools.map(pool => pool.size))

  var shares_of = List.filled(@group_names.size, List<Size>.filled(@pools.size, 0))
  for at, pool in @pools {
    invariant shares_of.size == @group_names.size
      and shares_of.all(shares => shares.size == @pools.size)
    invariant every group, shares in shares_of {
      every other, share in shares {
        share == if other < at { @shares_of(group)[other] } else { 0 }
      }
    }

    invariant every other in 0..@pools.size {
      shares_of.sum(shares => shares.get(other) else 0)
        == if other < at { @pools[other].size } else { 0 }
    }

    for seat, subject in pool {
      invariant shares_of.size == @group_names.size
        and shares_of.all(shares => shares.size == @pools.size)
      invariant every group, shares in shares_of {
        every other, share in shares {
          share
            == if other < at {
              @shares_of(group)[other]
            } else if other == at {
              pool[..seat].count(
                member => @subject_groups.get(member) is some(own) and own == group
              )
            } else {
              0
            }
        }
      }

      invariant every other in 0..@pools.size {
        shares_of.sum(shares => shares.get(other) else 0)
          == if other < at { @pools[other].size } else if other == at { seat } else { 0 }
      }

      shares_of[@subject_groups[subject]][at] += 1
    }
  }

  kinds = number(shares_of)
  var sets = kinds.labels.map(shares => Twins { groups: [], shares })
  for group, kind in kinds.numbers {
    invariant sets.size == kinds.labels.size
    invariant every at, twins in sets {
      twins.shares == kinds.labels[at]
        and every member in twins.groups { member < group and kinds.numbers[member] == at }
    }

    invariant every other in 0..@group_names.size {
      sets.sum(twins => twins.groups.count_of(other)) == Int(other < group)
    }

    invariant every pool in 0..@pools.size {
      taken_by(sets, pool) == shares_of[..group].sum(shares => shares.get(pool) else 0)
    }

    sets[kind].groups.push(group)
  }

  sets
}

// The ways to deal `group_count * share` subjects evenly. Dividing by the orders of interchangeable
// groups afterward could overflow on the way, so each of those is made to take the first subject
// that's left.
fn ways_to_deal(group_count: Size, share: Size, are_interchangeable: Bool) -> Int? {
  claim is_count(result, deals(group_count, share, Int(are_interchangeable)))

  forced = Int(are_interchangeable)
  var total = 1
  for groups_left in 1..group_count + 1 {
    invariant total == deals(groups_left - 1, share, forced)

    proof deals_grow(groups_left, group_count, share, forced)
    total = try total.checked_mul(try choose(groups_left * share - forced, share - forced))
  }

  total
}

// The binomial coefficient, or none if it doesn't fit in an Int.
fn choose(n: Int, k: Int) -> Int? {
  require 0 <= k <= n

  claim is_count(result, binomial(n, k))

  proof binomial_is_symmetric(n, k)
  var total = 1
  for taken in 0..min(k, n - k) {
    invariant total == binomial(n, taken)

    proof next_binomial(n, taken)
    proof binomials_grow(n, taken + 1, min(k, n - k))

    // The division is exact, and only overflows if the next coefficient does.
    prove total * (n - taken) / (taken + 1) == binomial(n, taken + 1)
    next = total.mul_div(n - taken, taken + 1, :floor)
    prove is_count(next, binomial(n, taken + 1))
    total = try next
  }

  total
}

// Counts the shuffles that a design allows.

part of design

// Groups that have equally many subjects from each pool, so that a shuffle can swap them whole.
internal data Twins {
  groups: List<Size>,
  shares: List<Size>,  // How many subjects each of these groups has from each pool.
}

// The number of different ways to split the samples into groups, including the observed one, or
// none if it doesn't fit in an Int. No test of this design can give a probability below 1 in this.
//
// Shuffles that differ only by swapping whole groups count as one, since no test can tell them
// apart. So two groups of three have 10, and not 20.
pub fn Design.possible_shuffles(self) -> Int? {
  var total = 1, unplaced = @pools.map(pool => pool.size)
  for twins in @twins() {
    // The twins are interchangeable until they've been given their first subjects.
    var are_interchangeable = true
    for pool, share in twins.shares {
      if share == 0 { continue }
      needed = share * twins.groups.size
      total = try total.checked_mul(try choose(unplaced[pool], needed))
      total = try total.checked_mul(try ways_to_deal(twins.groups.size, share, are_interchangeable))
      unplaced[pool] -= needed
      are_interchangeable = false
    }
  }

  total
}

// Sorts every group into its set of twins, which may have just that group.
internal fn Design.twins(self) -> List<Twins> {
  var shares_of = List.filled(@group_names.size, List<Size>.filled(@pools.size, 0))
  for at, pool in @pools {
    for subject in pool { shares_of[@subject_groups[subject]][at] += 1 }
  }

  kinds = number(shares_of)
  var sets = kinds.labels.map(shares => Twins { groups: [], shares })
  for group, kind in kinds.numbers { sets[kind].groups.push(group) }
  sets
}

// The ways to deal `group_count * share` subjects evenly. Dividing by the orders of interchangeable
// groups afterward could overflow on the way, so each of those is made to take the first subject
// that's left.
fn ways_to_deal(group_count: Size, share: Size, are_interchangeable: Bool) -> Int? {
  forced = Int(are_interchangeable)
  var total = 1
  for groups_left in 1..=group_count {
    total = try total.checked_mul(try choose(groups_left * share - forced, share - forced))
  }

  total
}

// The binomial coefficient, or none if it doesn't fit in an Int.
fn choose(n: Int, k: Int) -> Int? {
  require 0 <= k <= n

  var total = 1
  for taken in 0..min(k, n - k) { total = try total.mul_div(n - taken, taken + 1, :floor) }
  total
}

// Why the products in counting.stet equal the formula with factorials, and only overflow if it
// does.

part of design

// A count is exact if it fits in an Int, and none if it doesn't.
spec fn is_count(found: Int?, exact: Int) -> Bool {
  if found is some(count) { count == exact } else { exact > Int.max_value() }
}

// Pascal's triangle.
spec fn binomial(n: Int, k: Int) -> Int {
  decreases n
  claim result >= 1

  if k <= 0 or k >= n { 1 } else { binomial(n - 1, k - 1) + binomial(n - 1, k) }
}

proof fn binomial_by_formula(n: Int, k: Int) {
  require 0 <= k <= n
  decreases n
  claim binomial(n, k) * factorial(k) * factorial(n - k) == factorial(n)

  if 0 < k < n {
    binomial_by_formula(n - 1, k - 1)
    binomial_by_formula(n - 1, k)
  }
}

proof fn binomial_is_symmetric(n: Int, k: Int) {
  require 0 <= k <= n
  claim binomial(n, k) == binomial(n, n - k)
}

proof fn next_binomial(n: Int, k: Int) {
  require 0 <= k < n
  claim binomial(n, k + 1) * (k + 1) == binomial(n, k) * (n - k)
}

proof fn binomials_grow(n: Int, low: Int, high: Int) {
  require 0 <= low <= high, 2 * high <= n
  decreases high
  claim binomial(n, low) <= binomial(n, high)

  if low < high {
    binomials_grow(n, low, high - 1)
    next_binomial(n, high - 1)
  }
}

// What `ways_to_deal` works out.
spec fn deals(group_count: Int, share: Int, forced: Int) -> Int {
  claim result >= 1

  if group_count <= 0 { return 1 }
  deals(group_count - 1, share, forced) * binomial(group_count * share - forced, share - forced)
}

proof fn deals_grow(few: Int, many: Int, share: Int, forced: Int) {
  require 0 <= few <= many
  decreases many
  claim deals(few, share, forced) <= deals(many, share, forced)

  if few < many { deals_grow(few, many - 1, share, forced) }
}

// Making a group take the first subject that's left divides its choices by the number of groups.
proof fn forcing_divides(group_count: Int, share: Int) {
  require group_count >= 1, share >= 1
  claim binomial(group_count * share - 1, share - 1) * group_count
    == binomial(group_count * share, share)

  n = group_count * share
  binomial_by_formula(n, share)
  binomial_by_formula(n - 1, share - 1)
}

proof fn forced_deals(group_count: Int, share: Int) {
  require group_count >= 0, share >= 1
  decreases group_count
  claim deals(group_count, share, 1) * factorial(group_count) == deals(group_count, share, 0)

  if group_count > 0 {
    forced_deals(group_count - 1, share)
    forcing_divides(group_count, share)
  }
}

proof fn deals_by_formula(group_count: Int, share: Int) {
  require group_count >= 0, share >= 0
  decreases group_count
  claim deals(group_count, share, 0) * raised(factorial(share), group_count)
    == factorial(group_count * share)

  if group_count > 0 {
    deals_by_formula(group_count - 1, share)
    binomial_by_formula(group_count * share, share)
  }
}

// What `ways_to_seat` works out.
spec fn seatings(group_count: Int, shares: [Int], unplaced: [Int]) -> Int {
  claim result >= 1

  share = shares.last() else return 1
  earlier = shares[..shares.size - 1]
  if share == 0 { return seatings(group_count, earlier, unplaced) }
  seatings(group_count, earlier, unplaced)
    * binomial(unplaced.get(earlier.size) else 0, share * group_count)
    * deals(group_count, share, Int(earlier.all(other => other == 0)))
}

proof fn seatings_grow(group_count: Int, shares: [Int], few: Int, unplaced: [Int]) {
  require 0 <= few <= shares.size
  decreases shares.size
  claim seatings(group_count, shares[..few], unplaced) <= seatings(group_count, shares, unplaced)

  if few < shares.size {
    seatings_grow(group_count, shares[..shares.size - 1], few, unplaced)
  }
}

proof fn raised_product(a: Int, b: Int, times: Int) {
  decreases times
  claim raised(a * b, times) == raised(a, times) * raised(b, times)

  if times > 0 { raised_product(a, b, times - 1) }
}

proof fn raised_one(times: Int) { claim raised(1, times) == 1 }

proof fn seatings_by_formula(group_count: Int, shares: [Int], before: [Int], after: [Int]) {
  require group_count >= 0, shares.size <= before.size, before.size == after.size
  require every pool, share in shares {
    share >= 0 and after[pool] >= 0 and after[pool] == before[pool] - share * group_count
  }

  decreases shares.size
  claim seatings(group_count, shares, before) * repeats_among(group_count, shares)
      * orders(after[..shares.size])
    == orders(before[..shares.size])

  raised_one(group_count)
  if shares.last() is some(share) {
    pool = shares.size - 1
    earlier = shares[..pool]
    seatings_by_formula(group_count, earlier, before, after)
    raised_product(orders(earlier), factorial(share), group_count)
    prove orders(before[..pool + 1]) == orders(before[..pool]) * factorial(before[pool])
    prove orders(after[..pool + 1]) == orders(after[..pool]) * factorial(after[pool])
    if share > 0 {
      is_first = earlier.all(other => other == 0)
      swaps = if is_first { factorial(group_count) } else { 1 }
      inside = raised(factorial(share), group_count)
      dealt = deals(group_count, share, Int(is_first))
      chosen = binomial(before[pool], share * group_count)
      forced_deals(group_count, share)
      deals_by_formula(group_count, share)
      binomial_by_formula(before[pool], share * group_count)

      // Choosing these subjects, dealing them and ordering everyone gives each order of the pool.
      prove (chosen * dealt) * (swaps * inside) * factorial(after[pool]) == factorial(before[pool])
      prove repeats_among(group_count, shares)
        == repeats_among(group_count, earlier) * (swaps * inside)
      prove seatings(group_count, shares, before)
        == seatings(group_count, earlier, before) * (chosen * dealt)
    }
  }
}

// How many of a pool's subjects these twins have in all.
spec fn taken_by(sets: [Twins], pool: Int) -> Int {
  sets.sum(twins => (twins.shares.get(pool) else 0) * twins.groups.size)
}

spec fn left_by(sets: [Twins], sizes: [Int]) -> [Int] {
  range_list(0, sizes.size).map(pool => sizes[pool] - taken_by(sets, pool))
}

// The twins have all the subjects in pools of these sizes.
spec fn fills(sets: [Twins], sizes: [Int]) -> Bool {
  every twins in sets { twins.shares.size == sizes.size }
    and every pool, size in sizes { taken_by(sets, pool) == size }
}

// What `possible_shuffles` works out.
spec fn splits(sets: [Twins], sizes: [Int]) -> Int {
  claim result >= 1

  last = sets.last() else return 1
  earlier = sets[..sets.size - 1]
  splits(earlier, sizes) * seatings(last.groups.size, last.shares, left_by(earlier, sizes))
}

proof fn splits_grow(sets: [Twins], few: Int, sizes: [Int]) {
  require 0 <= few <= sets.size
  decreases sets.size
  claim splits(sets[..few], sizes) <= splits(sets, sizes)

  if few < sets.size { splits_grow(sets[..sets.size - 1], few, sizes) }
}

proof fn room_is_left(sets: [Twins], few: Int, sizes: [Int]) {
  require 1 <= few <= sets.size
  claim every pool in 0..sizes.size {
    taken_by(sets[..few], pool)
      == taken_by(sets[..few - 1], pool)
        + (sets[few - 1].shares.get(pool) else 0) * sets[few - 1].groups.size
  }
}

proof fn splits_so_far(sets: [Twins], sizes: [Int]) {
  require every twins in sets { twins.shares.size == sizes.size }
  require every pool, size in sizes { taken_by(sets, pool) <= size }
  decreases sets.size
  claim splits(sets, sizes) * repeats(sets) * orders(left_by(sets, sizes)) == orders(sizes)

  if sets.last() is some(last) {
    earlier = sets[..sets.size - 1]
    splits_so_far(earlier, sizes)
    seatings_by_formula(
      last.groups.size,
      last.shares,
      left_by(earlier, sizes),
      left_by(sets, sizes),
    )
    prove seatings(last.groups.size, last.shares, left_by(earlier, sizes))
        * repeats_among(last.groups.size, last.shares) * orders(left_by(sets, sizes))
      == orders(left_by(earlier, sizes))
  } else {
    prove left_by(sets, sizes) == sizes
  }
}

proof fn nothing_has_one_order(sizes: [Int]) {
  require sizes.all(size => size == 0)
  claim orders(sizes) == 1
}

proof fn splits_by_formula(sets: [Twins], sizes: [Int]) {
  require fills(sets, sizes)
  claim splits(sets, sizes) * repeats(sets) == orders(sizes)

  splits_so_far(sets, sizes)
  nothing_has_one_order(left_by(sets, sizes))
}

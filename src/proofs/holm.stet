// Why going through the tests in order follows Holm's rule.

part of holm

spec fn is_ascending(all: [Probability]) -> Bool {
  every a in 0..all.size {
    every b in a..all.size { at_most(all[a], all[b]) }
  }
}

// The first few tests all survive being multiplied by the number that are left.
spec fn passes_in_order(sorted: [Probability], few: Int, level: Probability) -> Bool {
  every rank in 0..min(few, sorted.size) { survives(sorted[rank], sorted.size - rank, level) }
}

proof fn order_carries(a: Probability, b: Probability, c: Probability) {
  about at_most(a, b), at_most(b, c)
  claim if at_most(a, b) and at_most(b, c) { at_most(a, c) }
}

proof fn lower_survives(
  low: Probability,
  few: Int,
  high: Probability,
  many: Int,
  level: Probability,
) {
  require at_most(low, high), 0 <= few <= many, survives(high, many, level)
  claim survives(low, few, level)

  if level.count < level.out_of {
    prove high.count * few * level.out_of <= level.count * high.out_of
  }
}

// The tests that are at least as high as one start with the first that ties with it.
proof fn count_from(sorted: [Probability], p: Probability, first: Int) {
  require is_ascending(sorted), 0 <= first < sorted.size, at_most(p, sorted[first])
  claim sorted.count(other => at_most(p, other)) >= sorted.size - first
  claim if first == 0 or not at_most(p, sorted[first - 1]) {
    sorted.count(other => at_most(p, other)) == sorted.size - first
  }

  prove every other in sorted[first..] { at_most(p, other) }

  count_join(sorted[..first], sorted[first..], other => at_most(p, other))
}

proof fn survives_from_order(
  sorted: [Probability],
  rank: Int,
  p: Probability,
  at: Int,
  level: Probability,
) {
  require is_ascending(sorted), 0 <= rank < sorted.size, passes_in_order(sorted, rank + 1, level)
  require 0 <= at <= rank, at_most(p, sorted[at])
  decreases at
  claim survives(p, sorted.count(other => at_most(p, other)), level)

  if at > 0 and at_most(p, sorted[at - 1]) {
    survives_from_order(sorted, rank, p, at - 1, level)
  } else {
    count_from(sorted, p, at)
    lower_survives(p, sorted.size - at, sorted[at], sorted.size - at, level)
  }
}

proof fn order_is_unneeded(
  all: [Probability],
  sorted: [Probability],
  rank: Int,
  level: Probability,
) {
  require is_permutation(sorted, all), is_ascending(sorted), 0 <= rank < sorted.size
  claim passes_in_order(sorted, rank + 1, level) == passes(all, sorted[rank], level)

  if passes_in_order(sorted, rank + 1, level) {
    prove every p in all {
      if at_most(p, sorted[rank]) { survives(p, sorted.count(other => at_most(p, other)), level) }
    } by {
      survives_from_order(sorted, rank, p, rank, level)
    }
  }

  if passes(all, sorted[rank], level) {
    prove every at in 0..rank + 1 { survives(sorted[at], sorted.size - at, level) } by {
      count_from(sorted, sorted[at], at)
    }
  }
}

proof fn lower_passes(low: [Probability], high: [Probability], at: Int, level: Probability) {
  require are_at_most(low, high), 0 <= at < low.size, passes(high, high[at], level)
  claim passes(low, low[at], level)

  prove every p in low {
    if at_most(p, low[at]) { survives(p, low.count(other => at_most(p, other)), level) }
  } by {
    survives_from_higher(low, high, at, p, level)
  }
}

// Looks for the lowest in `high` of the tests that are at least p in `low`.
proof fn survives_from_higher(
  low: [Probability],
  high: [Probability],
  at: Int,
  p: Probability,
  level: Probability,
) {
  require are_at_most(low, high),
    0 <= at < low.size,
    at_most(p, low[at]),
    passes(high, high[at], level)
  decreases high.count(other => at_most(other, high[at]))
  claim survives(p, low.count(other => at_most(p, other)), level)

  if range_list(0, low.size).first_where(k => at_most(p, low[k]) and not at_most(high[at], high[k]))
      is some(k) {
    survives_from_higher(low, high, k, p, level)
  } else {
    lower_survives(
      p,
      low.count(other => at_most(p, other)),
      high[at],
      high.count(other => at_most(high[at], other)),
      level,
    )
  }
}

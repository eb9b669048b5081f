import permanova
import random
import ./distances { Distances }
import ./drawn { Geometry, Observation, design_for, drawn_distances, drawn_observations }
import ./helpers { cloud, design_of, letters, spread_of }
import ./probability { Probability, one_in }
import ./shuffles { Shuffles }
import ./study { Study }
import ./variation_model { plain_variation }
import /test/simulated/measures { Point, manhattan }

// The plainest account of a sample's width, as METHODS.md describes it.
fn plain_width(all: [Observation], distances: Distances, sample: Size) -> F64? {
  places = List<Size>.filled_by(all.size, at => at)
  own = all[sample]
  cell_mates = places.filter(at => {
    all[at].group == own.group and plain_kind(all, all[at].block) == plain_kind(all, own.block)
  })

  // Blocks and subjects go in the order in which they first appear.
  is_thin = plain_kind(all, own.block).starts_with("thin")
  names = all.map(one => if is_thin { one.block } else { one.subject })
  units =
    cell_mates.sorted_by(at => names.find(names[at]) else 0).group_by(at => names[at]).values()
  unit = units.first_where(members => members.has(sample)) else panic("it's in one")
  if all[unit[0]].subject != own.subject or units.size == 1 { return none }
  if units.size == 2 {
    return if unit == units[0] { plain_mean(units, distances) } else { none }
  }

  others = units.filter(members => members != unit)
  F64(units.size) * plain_mean(units, distances) - F64(others.size) * plain_mean(others, distances)
}

fn plain_kind(all: [Observation], block: Size) -> Text {
  inside = all.filter(one => one.block == block)
  groups = Set.of(inside.map(one => one.group)).keys().sorted()
  with_several = groups.count(group => {
    Set.of(inside.filter(one => one.group == group).map(one => one.subject)).size >= 2
  })

  if with_several >= 2 { "block {block}" } else { "thin, with {groups}" }
}

fn plain_mean(units: [List<Size>], distances: Distances) -> F64 {
  var means = List<F64>()
  for at, one in units {
    for other in units[..at] {
      between = one.flat_map(a => other.map(b => distances.get(a, b)))
      means.push(math.sum(between) / F64(between.size))
    }
  }

  math.sum(means) / F64(means.size)
}

test "it agrees with the plain version, for any subjects, blocks and distances" (
  seed: Int,
  geometry: Geometry,
  has_blocks: Bool,
) {
  var rng = random.new(seed)
  all = drawn_observations(edit rng, 24)
    .map(one => Observation { ..one, block: if has_blocks { one.block } else { 0 } })
  distances = drawn_distances(edit rng, all.size, geometry)
  result = spread_of(Study(distances, design_for(all)), Options { trials: 8, seed })
  if not result.is_from_inside_groups { return }

  widths = List.filled_by(all.size, at => plain_width(all, distances, at))
  kept =
    List<Size>.filled_by(all.size, at => at).filter(at => widths[at] is not none).map(at => all[at])
  measured = Set.of(kept.map(one => "{one.group}"))
  expect Set.of(result.left_out_of_p)
    == Set.of(result.scatters.map(own => own.group)).difference(measured)
  if measured.size < 2 {
    expect result.p == one_in(1) and result.verdict == :too_few_shuffles
    return
  }

  apart = Distances.between(widths.filter_map(width => width), (a, b) => (a - b).abs())
  shares = Shuffles(design_for(kept), 8, seed)
    .map(groups => plain_variation(apart, kept.map(one => one.block), groups).explained)
  count = shares.count(share => share >= shares[0] - 1e-10)
  expect result.p == Probability { count, out_of: shares.size }
}

// b is 100 from the others, and `width` times as wide.
fn with_b_apart(groups: Str, blocks: Str = "", width: F64 = 1.0) -> Study {
  var rng = random.new(1)
  points = List<Point>.filled_by(groups.size, at => {
    noise = cloud(edit rng, 1, 5)[0]
    if groups[at] == 'b' {
      [100.0 + width * noise[0]] + noise[1..].map(x => width * x)
    } else {
      noise
    }
  })

  Study(Distances.between(points, manhattan), design_of(groups, blocks))
}

test "a group with just one subject in each block, beside two with several, is named" {
  study = with_b_apart("aaabbbc".repeat(3), "111111122222223333333", width: 5.0)
  result = spread_of(study)
  expect result.left_out_of_p == ["c"] and result.verdict == :significant
  expect "{permanova.analyze(study)}".contains("It leaves out these groups, which have too few: c.")
}

test "a sample that its group's slopes match exactly is left out, as if it weren't there" {
  batches = letters("xxyy".repeat(5) + "zw")
  whole = with_b_apart("ab".repeat(11)).with_covariates([Covariate.labeled("batch", batches)])
  rest = with_b_apart("ab".repeat(10)).with_covariates([Covariate.labeled("batch", batches[..20])])
  expect spread_of(whole).is_from_inside_groups and spread_of(whole).p == spread_of(rest).p
}

test "it's undecided if each group's slopes match all its samples" {
  litters = Covariate.labeled("litter", List.filled_by(20, at => "{at / 2}"))
  result = spread_of(with_b_apart("ab".repeat(10)).with_covariates([litters]))
  expect result.verdict == :too_few_shuffles and result.left_out_of_p == ["a", "b"]
}

test "rounding isn't taken for spread when all the distances inside the groups are equal" {
  distances = Distances.between(List.filled_by(16, at => at), (a, b) => {
    if (a < 5) == (b < 5) { 0.1 } else { F64(1 + a * b % 7) }
  })

  result = spread_of(Study(distances, design_of("a".repeat(5) + "b".repeat(11))))
  expect result.is_from_inside_groups and result.p.value() == 1.0
}

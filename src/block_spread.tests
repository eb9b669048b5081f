import math
import random
import ./design { Design }
import ./distances { Distances }
import ./drawn {
  Geometry, Observation, design_for, drawn_distances, drawn_observations, drawn_with_few_shuffles,
}
import ./helpers {
  Site, cloud, design_of, expect_spread_in_reach, is_near, on_line, spread_of, survey,
}
import ./layout { blocks_for_spread }
import ./numbering { all_places }
import ./probability { Probability, one_in }
import ./results { SpreadComparison }
import ./shuffles { Shuffles }
import ./spread_model { PlainSpread, less_effects, less_means }
import ./study { Study }
import /test/simulated/measures { euclidean }

test "on a line, it's Levene's test by block and group" {
  // Each cell has two samples, whose radii are both 1, 3, 2 or 8, before the correction by √2. So b
  // is above a by 2 and by 6, which leaves 32 between the groups and 8 within.
  places = [0.0, 2.0, 10.0, 16.0, 50.0, 54.0, 70.0, 86.0]
  result = spread_of(on_line(places, "aabbaabb", blocks: "11112222"))
  expect is_near(result.f, 32.0 / (8.0 / 5.0))
  expect result.scatters.map(scatter => scatter.group) == ["b", "a"]
  expect is_near(result.scatters[0].mean_distance, 5.5 * F64(2.0).sqrt())
}

test "a group that sits differently in each block isn't more scattered for that" {
  places = List.filled_by(60, at => F64(at % 5 + if at % 20 < 15 { 0 } else { at / 20 * 50 }))
  blocks = "1".repeat(20) + "2".repeat(20) + "3".repeat(20)
  result =
    spread_of(on_line(places, "aaaaaaaaaaaaaaabbbbb".repeat(3), blocks), Options { trials: 100 })
  expect result.verdict == :not_significant
}

test "a design in which no groups can be compared is undecided" {
  // Where b meets a, it has one sample, and nothing else says how far from a it should be.
  places = List.filled_by(40, at => F64(at * at % 7))
  result =
    spread_of(on_line(places, "a".repeat(30) + "b".repeat(10), "1".repeat(31) + "2".repeat(9)))
  expect result.verdict == :too_few_shuffles and result.f is none
}

test "a wider group is found with one sample of it in each block" {
  groups = each("abc", "aab", "aaaab")
  var rng = random.new(1)
  sites = List.filled_by(20, _ => Site {
    center: 100.0 * rng.normal(),
    counts: ["a", "b", "c"].map(group => Size(groups.count(group))),
  })

  study = survey(sites, (group, _) => rng.normal() * (if group == 1 { 6.0 } else { 1.0 }))
  result = spread_of(study, Options { trials: 100 })
  expect result.verdict == :significant and result.scatters[0].group == "b"
}

test "rounding isn't taken for spread when blocks and groups explain everything" (seed: Int) {
  var rng = random.new(seed)
  sites = List.filled_by(40, _ => Site { center: rng.normal(), counts: [1 + rng.below(3), 1, 1] })
  effects = List.filled_by(3, _ => rng.normal())
  result = spread_of(survey(sites, (group, _) => effects[group]), Options { trials: 20 })
  expect result.f is none and result.p.count == 20 and result.imaginary_count == 0
}

test "a group that can't be measured in any block is named and left out" {
  // Each treatment has a block to itself, with one sample of the control, z.
  places = List.filled_by(12, at => F64(at * at % 7))
  result = spread_of(on_line(places, "aaazbbbzcccz", blocks: "111122223333"))
  expect result.left_out == ["z"] and result.scatters.size == 3
  expect result.verdict == :too_few_shuffles
}

test "a wider product is found when each person tried both, even if some people differ" {
  odd_ones: List<List<Size>> = each([], [[1, 0]], [[2, 1], [0, 1], [0, 1]])
  var rng = random.new(1)
  sites = (List<List<Size>>.filled(30, [1, 1]) + odd_ones).map(counts => Site {
    center: 2.0 * rng.normal(),
    counts,
  })

  study = survey(sites, (group, _) => rng.normal() * F64(1 + 5 * group))
  result = spread_of(study, Options { trials: 100 })
  expect result.verdict == :significant and result.scatters[0].group == "b"
}

test "pairs of different groups raise no alarm by being in different places" {
  kinds: List<List<Size>> = [[1, 1, 0], [0, 1, 1], [1, 0, 1]]
  sites = List.filled_by(30, at => Site { center: F64(at % 3 * at), counts: kinds[at % 3] })
  result = spread_of(survey(sites, (group, _) => F64(100 * group)), Options { trials: 100 })
  expect result.verdict == :not_significant and is_near(result.f, 0.0)
}

test "a group with few subjects in each block has its true scatter, however alike their samples are" {
  // Each of three blocks has two subjects of a and six of b, and each subject has two samples.
  likeness = each(0.0, 0.5, 1.0)
  var rng = random.new(1)
  subjects = cloud(edit rng, 24, 400)
  points = List.filled_by(
    48,
    at => subjects[at / 2].map(x => x * likeness.sqrt() + rng.normal() * (1.0 - likeness).sqrt()),
  )

  design = Design(
    List.filled_by(48, at => if at % 16 < 4 { "a" } else { "b" }),
    blocks: List.filled_by(48, at => "{at / 16}"),
    subjects: List.filled_by(48, at => "{at / 2}"),
  )

  // In 400 dimensions, a sample is about 20 from the true center.
  result = spread_of(Study(Distances.between(points, euclidean), design), Options { trials: 1 })
  expect result.scatters.all(scatter => 19.0 < scatter.mean_distance < 21.0)
}

test "a block's own scatter isn't put down to the group that it holds most of" {
  // Block 1 is ten times as wide as block 2, and mostly a. In each, b is twice as wide as a.
  widths = List.filled(6, 10.0) + List.filled(2, 20.0) + List.filled(2, 1.0) + List.filled(6, 2.0)

  // These offsets give each sample its width as its corrected radius.
  sizes = [6, 6, 6, 6, 6, 6, 2, 2, 2, 2, 6, 6, 6, 6, 6, 6]
  places =
    List.filled_by(16, at => F64(at % 2 * 2 - 1) * widths[at] * (1.0 - 1.0 / F64(sizes[at])).sqrt())

  scatters = spread_of(on_line(places, "aaaaaabbaabbbbbb", "1111111122222222")).scatters
  expect scatters.map(scatter => scatter.group) == ["b", "a"]
  expect is_near(scatters[0].mean_distance, 9.5) and is_near(scatters[1].mean_distance, 4.75)
}

test "groups that never share a block each have their own scatter" {
  places = [1.0, 2.0, 3.0, 16.0, 20.0, 24.0, 9.0, 9.0, 9.0]
  apart = spread_of(on_line(places, "aaabbbccc", blocks: "111222333")).scatters
  for at, scatter in spread_of(on_line(places, "aaabbbccc")).scatters {
    expect apart[at].group == scatter.group
      and is_near(apart[at].mean_distance, scatter.mean_distance)
  }
}

// The F of spread, from each axis's coordinates, in a design whose blocks link all its groups.
fn plain_f(axes: [List<F64>], blocks: [Size], groups: [Size]) -> F64 {
  cells = List.filled_by(blocks.size, at => Size(blocks[at] * 4 + groups[at]))
  offsets = axes.map(axis => less_means(axis, cells))
  residuals = axes.map(axis => less_effects(axis, blocks, groups))
  radii = List.filled_by(cells.size, at => {
    size = F64(cells.count(cell => cell == cells[at]))
    if size > 1.0 {
      return (math.sum_of(offsets, axis => axis[at].powi(2)) * size / (size - 1.0)).sqrt()
    }

    // How much of a change in this sample alone is left in its residual.
    kept =
      less_effects(List.filled_by(cells.size, other => F64(Int(other == at))), blocks, groups)[at]
    (math.sum_of(residuals, axis => axis[at].powi(2)) / kept).sqrt()
  })

  total = math.sum_of(less_means(radii, blocks), offset => offset.powi(2))
  within = math.sum_of(less_effects(radii, blocks, groups), offset => offset.powi(2))
  between_freedom = Set.of(groups).size - 1
  within_freedom = radii.size - Set.of(blocks).size - between_freedom
  (total - within) / F64(between_freedom) / (within / F64(within_freedom))
}

// The coordinates that are shuffled, given those from which the effects have been taken out.
fn drawn_together(axes: [List<F64>], blocks: [Size], groups: [Size]) -> List<List<F64>> {
  all_cells = List.filled_by(blocks.size, at => Size(blocks[at] * 4 + groups[at]))
  drawn = List<Size>
    .filled_by(blocks.size, at => at)
    .filter(at => all_cells.count(cell => cell == all_cells[at]) > 1)
  cells = drawn.map(at => all_cells[at])
  own_blocks = drawn.map(at => blocks[at])
  in_cell = axes.map(axis => less_means(drawn.map(at => axis[at]), cells))
  in_block = axes.map(axis => less_means(drawn.map(at => axis[at]), own_blocks))
  shares = own_blocks.map(block => {
    members = List<Size>.filled_by(drawn.size, at => at).filter(at => own_blocks[at] == block)
    count = Set.of(members.map(at => cells[at])).size
    within = math.sum_of(in_cell, axis => math.sum_of(members, at => axis[at].powi(2)))
    total = math.sum_of(in_block, axis => math.sum_of(members, at => axis[at].powi(2)))
    f = (total - within) / F64(count - 1) / (within / F64(members.size - count))
    if count > 1 and f > 1.0 { 1.0 - 1.0 / f.sqrt() } else { 0.0 }
  })

  List.filled_by(axes.size, axis => {
    var moves = List.filled(blocks.size, 0.0)
    for place, at in drawn {
      moves[at] = shares[place] * (in_cell[axis][place] - in_block[axis][place])
    }

    left = less_effects(moves, blocks, groups)
    var moved = List.filled_by(blocks.size, at => axes[axis][at] + moves[at] - left[at])
    own = less_effects(drawn.map(at => moves[at]), own_blocks, drawn.map(at => groups[at]))
    for place, at in drawn { moved[at] += own[place] }
    moved
  })
}

test "it agrees with coordinates, however far each group is moved" (seed: Int, moves: [i8; 3]) {
  design = each(
    design_of("abcabcabcaab", blocks: "111111222222"),
    design_of("abcabcaabbc", blocks: "11122233333"),
    design_of("aaabbbacabcbcc", blocks: "11112223334444"),
    design_of("aaabbccbbbbccaacc", blocks: "11111112222223333"),
  )

  blocks = design.samples.map(sample => sample.block)
  groups = design.labeling()
  var rng = random.new(seed)
  points = cloud(edit rng, groups.size, 2)
  moved = List.filled_by(groups.size, at => points[at].map(x => x + F64(moves[groups[at]])))
  result =
    spread_of(Study(Distances.between(moved, euclidean), design), Options { trials: 12, seed })

  axes = List.filled_by(2, axis => less_effects(points.map(point => point[axis]), blocks, groups))
  together = drawn_together(axes, blocks, groups)
  scores = Shuffles(design, 12, seed).map(shuffled => plain_f(together, blocks, shuffled))
  expect is_near(result.f, scores[0]) and is_near(result.f, plain_f(axes, blocks, groups))
  expect result.p == Probability { count: scores.count(f => f >= scores[0] - 1e-9), out_of: 12 }
}

// Returns how many samples had a negative squared distance to their center, within blocks.
fn expect_plain_answer(seed: Int, geometry: Geometry, has_blocks: Bool = true) -> Size {
  var rng = random.new(seed)
  all = drawn_observations(edit rng, 24)
    .map(one => Observation { ..one, block: if has_blocks { one.block } else { 0 } })

  design = design_for(all)
  distances = drawn_distances(edit rng, all.size, geometry)
  result = spread_of(Study(distances, design), Options { trials: 6, seed })

  plain = PlainSpread(all, distances)
  trials = Shuffles(design, 6, seed).map(labeling => plain.trial(labeling))
  observed = trials[0]
  expect result.is_within_blocks == plain.is_within_blocks()
  expect result.has_fitted_centers == plain.has_fitted_centers()
  expect result.imaginary_count == observed.imaginary_count
  expect if observed.f is some(f) { is_near(result.f, f) } else { result.f is none }

  count = trials.count(trial => trial.unexplained <= observed.unexplained * (1.0 + 1e-7))
  squares = distances.squares_among(all_places(all.size))
  usual = test_spread_among(squares, design, blocks_for_spread(design), Options { trials: 6, seed })
  expect usual.evidence.p
    == if observed.can_compare { Probability { count, out_of: trials.size } } else { one_in(1) }

  // inner_spread.tests checks the other p.
  expect result.p == usual.evidence.p or (result.is_from_inside_groups and geometry is not :flat)

  // The groups that were measured have scatters, which average to the mean of all the radii.
  var surplus = 0.0, measured = Set<Text>()
  for at, one in all {
    radius = observed.radii[at] else continue
    scatter = result.scatters.first_where(scatter => scatter.group == "{one.group}")
      else panic("a measured group has no scatter")
    surplus += scatter.mean_distance - radius
    _ = measured.add(scatter.group)
  }

  expect is_near(surplus, 0.0)
  expect Set.of(result.left_out) == Set.of(design.group_names).difference(measured)
  if result.is_within_blocks { result.imaginary_count } else { 0 }
}

test "it agrees with the plain version, for any subjects, pairs and distances" (
  seed: Int,
  geometry: Geometry,
) {
  _ = expect_plain_answer(seed, geometry)
}

test "so does spread without blocks" (seed: Int, geometry: Geometry) {
  _ = expect_plain_answer(seed, geometry, has_blocks: false)
}

test "that includes two samples that almost coincide" {
  _ = expect_plain_answer(10_000, :arbitrary)
}

test "that includes samples at a negative squared distance from their center" {
  geometry = each(Geometry.squared, Geometry.arbitrary)
  expect List.filled_by(12, seed => expect_plain_answer(seed, geometry)).count(count => count > 0)
    >= 3
}

test "a sample that no Euclidean space could hold is counted, and put at its cell's centroid" {
  // In the first cell, the distances are 1, 1 and 4, so the squared radii are 5.5, -2 and 5.5
  // after the correction. Each of the other cells has two samples that are 1 apart.
  places = [0.0, 1.0, 2.0, 0.0, 1.0, 0.0, 1.0, 0.0, 1.0]
  distances = Distances.between(places, (a, b) => (a - b) * (a - b))
  result = spread_of(Study(distances, design_of("aaabbaabb", blocks: "111112222")))
  total = 5.0 * result.scatters[0].mean_distance + 4.0 * result.scatters[1].mean_distance
  expect result.imaginary_count == 1 and result.scatters[0].group == "a"
  expect is_near(total, 2.0 * F64(5.5).sqrt() + 6.0 * F64(0.5).sqrt())
}

test "shuffles that spread can't tell apart count as one" {
  // The first two can swap a and b in block 1. In the last, a cell's two radii are always equal.
  (groups, blocks, of_design, told_apart) = each(
    ("aaabbbaaaaa", "11111122222", 20, 10),
    ("aaabbbab", "11111122", 20, 10),
    ("aabbccddabcd", "111111112345", 2520, 1),
  )

  places =
    List.filled_by(groups.size, at => F64(at * at) * if groups[at] == 'b' { 1000.0 } else { 1.0 })
  result = spread_of(on_line(places, groups, blocks))
  expect result.p.out_of == of_design and result.possible_shuffles == told_apart
  expect result.verdict == :too_few_shuffles
}

fn expect_ties_counted(seed: Int) {
  var rng = random.new(seed)
  all = drawn_with_few_shuffles(edit rng, 80)
  design = design_for(all)
  distances = Distances.between(cloud(edit rng, all.size, 20), euclidean)
  plain = PlainSpread(all, distances)
  found = Shuffles(design, 80, 0).map(labeling => plain.trial(labeling).unexplained)
  ties = found.count(score => (score - found[0]).abs() <= 1e-11)
  expect spread_of(Study(distances, design)).possible_shuffles == found.size / ties
}

test "the shuffles that always tie with the observed one are those of the plain version" (
  seed: Int,
) {
  expect_ties_counted(seed)
}

test "that holds where the radii of the groups are equal by design, or almost so by chance" {
  expect_ties_counted(each(7, 25_229_880_088, -68_072_134_809_063_072))
}

test "with fewer trials than shuffles, ties never pass for a sign that groups are alike" (
  seed: Int,
) {
  var rng = random.new(seed)
  all = drawn_with_few_shuffles(edit rng, 60)
  design = design_for(all)
  distances = Distances.between(cloud(edit rng, all.size, 20), euclidean)
  trials = (design.possible_shuffles() else panic("they're few")) - 1
  significance = min(0.99, (1.0 + 2.0 * rng.float()) / F64(trials))
  study = Study(distances, design)
  verdict = spread_of(study, Options { trials, significance, seed }).verdict
  is_out_of_reach = spread_of(study, Options { significance }).verdict is :too_few_shuffles

  plain = PlainSpread(all, distances)
  found = Shuffles(design, trials, seed).map(labeling => plain.trial(labeling).unexplained)
  lowest = F64(found.count(score => (score - found[0]).abs() <= 1e-11)) / F64(trials)
  if verdict is :not_significant { expect lowest <= significance or not is_out_of_reach }
  if verdict is :too_few_shuffles { expect is_out_of_reach }
}

test "groups are only called equally scattered if other data could have shown that they aren't" {
  set_time_limit(120s)
  var rng = random.new(1), alike = 0
  while alike < 25 {
    design = design_for(drawn_with_few_shuffles(edit rng, 40))
    is_alike = expect_spread_in_reach(edit rng, design, [6], 1000, points => {
      spread_of(Study(Distances.between(points, euclidean), design)).verdict
    })

    if is_alike { alike += 1 }
  }
}

// a and b share one block, where they have 10 splits. Each two of six other groups share a block of
// two samples, which doubles the shuffles but has no spread to measure.
fn with_idle_blocks() -> Study {
  groups = "aaabbb" + "cdcecfcgchdedfdgdhefegehfgfhgh"
  places =
    List.filled_by(groups.size, at => F64(at * at) * if groups[at] == 'b' { 1000.0 } else { 1.0 })
  on_line(places, groups, "111111" + "AABBCCDDEEFFGGHHIIJJKKLLMMNNOO")
}

test "ties put significance out of reach even if the shuffles are too many to try" {
  result = spread_of(with_idle_blocks(), Options { trials: 2000 })
  expect result.p.out_of == 2000 and result.verdict == :too_few_shuffles
}

test "those ties are estimated closely, and leave the count alone if the level can be reached" {
  result = spread_of(with_idle_blocks(), Options { trials: 100 })
  expect result.possible_shuffles is some(count) and 9 <= count <= 11 and not result.is_exact

  lenient = spread_of(with_idle_blocks(), Options { trials: 100, significance: 0.25 })
  expect lenient.possible_shuffles == 327_680 and lenient.verdict == :significant
}

test "ties that only come from the data don't make a design undecided" {
  study = on_line([0.0; 20], "ab".repeat(10), "1".repeat(10) + "2".repeat(10))
  result = spread_of(study, Options { trials: 100 })
  expect result.p.count == 100 and result.verdict == :not_significant
}

test "a group that has a block to itself has its own scatter, whatever the other blocks hold" {
  width = each(100.0, 1.0)
  groups = "a".repeat(20) + "b".repeat(4) + "a".repeat(4) + "b".repeat(20) + "c".repeat(10)
  places = List.filled_by(58, at => {
    F64(at % 2 * 2 - 1) * (if at < 24 { width } else { 1.0 })
      * if groups[at] == 'b' { 5.0 } else { 1.0 }
  })

  result = spread_of(
    on_line(places, groups, "1".repeat(24) + "2".repeat(24) + "3".repeat(10)),
    Options { trials: 1 },
  )
  alone = result.scatters.first_where(scatter => scatter.group == "c")
  expect is_near(alone?.mean_distance, F64(10.0 / 9.0).sqrt())
}

fn spread_at(all: [Observation], places: [F64]) -> SpreadComparison {
  distances = Distances.between(places, (a, b) => (a - b).abs())
  spread_of(Study(distances, design_for(all)), Options { trials: 1 })
}

test "a study's scatters don't change when one that shares no block or group is put beside it" (
  seed: Int,
) {
  var rng = random.new(seed)
  own = drawn_observations(edit rng, 24)
  other = drawn_observations(edit rng, 24).map(one => Observation {
    group: one.group + 100,
    block: one.block + 100,
    subject: one.subject + 100,
  })

  places = (own + other).map(one => rng.normal() * F64(1 + 3 * (one.block % 3)))
  alone = spread_at(own, places[..own.size])
  together = spread_at(own + other, places)
  for scatter in alone.scatters {
    found = together.scatters.first_where(beside => beside.group == scatter.group)
      else panic("a group has lost its scatter")

    // A radius of nearly 0 can be out by 1e-7 of the largest distance.
    expect (found.mean_distance - scatter.mean_distance).abs() <= 1e-4
  }
}

test "a group that can't be measured is named before a small one that appears later" {
  places = List.filled_by(13, at => F64(at * at % 7))
  expect spread_of(on_line(places, "zaaazbbbzcccy", blocks: "1111222233334")).left_out == ["z", "y"]
}

test "the groups without a scatter are left out, in the order in which they appear" (seed: Int) {
  var rng = random.new(seed)
  var all = drawn_observations(edit rng, 24)
  all.push(Observation { group: 100, block: all[0].block, subject: 100 })
  rng.shuffle(edit all)
  result = spread_at(all, all.map(_ => rng.normal()))
  expect result.left_out
    == design_for(all).group_names.filter(name => result.scatters.all(own => own.group != name))
}

// One to three sites. Each of two or three groups has from 3 to 12 subjects, and often just one at
// a site, or none.
fn drawn_near_eight(edit rng: random.Rng) -> List<Observation> {
  sizes = [0, 1, 1, 4, 7, 8]
  visits = rng.between(1, 2)
  sites = rng.between(1, 3)
  var all = List<Observation>()
  for group in 0..rng.between(2, 3) {
    var counts = List<Int>()
    while not (3 <= counts.sum() <= 12) {
      counts = List.filled_by(sites, _ => sizes[rng.below(sizes.size)])
    }

    for block, count in counts {
      for _ in 0..count {
        all.grow_by(visits, Observation { group, block, subject: all.size })
      }
    }
  }

  all
}

test "a check is rough exactly if a group has, or is compared on, fewer than eight subjects" (
  seed: Int,
) {
  var rng = random.new(seed)
  all = drawn_near_eight(edit rng)
  distances = drawn_distances(edit rng, all.size, :flat)
  compared = PlainSpread(all, distances).compared_samples().map(at => all[at])
  subjects_in = Map.of(all, one => {
    own = Set.of(all.filter(other => other.group == one.group).map(other => other.subject))
    (one.group, (own.size, own.count(subject => compared.any(other => other.subject == subject))))
  })

  expect spread_of(Study(distances, design_for(all)), Options { trials: 1 }).is_rough
    == subjects_in.any((_, (has, compared_on)) => has < 8 or 0 < compared_on < 8)
}

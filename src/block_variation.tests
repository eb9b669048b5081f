import random
import ./distances { Distances }
import ./drawn {
  Geometry, Observation, design_for, drawn_distances, drawn_observations, drawn_sparse,
}
import ./helpers { Site, design_of, is_near, on_line, stair, survey }
import ./model { Subjects, all_splits, labels_of }
import ./numbering { all_places }
import ./probability { Probability }
import ./results { Comparison }
import ./shuffles { Shuffles }
import ./study { Study }
import ./trials { Options }
import ./variation_model { plain_ties, plain_variation }
import /test/simulated/measures { euclidean }

// Two sites that hold a and b unevenly. Any c has the same values as a.
fn two_sites(second_center: F64, effect_of_b: F64, has_c: Bool = false) -> Study {
  sites = [
    Site { center: 0.0, counts: if has_c { [15, 5, 15] } else { [15, 5] } },
    Site { center: second_center, counts: if has_c { [5, 15, 5] } else { [5, 15] } },
  ]

  survey(sites, (group, at) => stair(at) + if group == 1 { effect_of_b } else { 0.0 })
}

test "a plain difference is found at uneven sites, wherever they are" {
  result = two_sites(each(50.0, 0.0, 5000.0), each(-10.0, 10.0)).compare()
  expect is_near(result.explained, 750.0 / 830.0)
  expect result.pseudo_f is some(f) and (f - 346.875).abs() < 1e-5
  expect result.p == Probability { count: 1, out_of: 10_000 } and result.verdict == :significant
}

test "labels don't explain the differences between sites" {
  result = two_sites(each(50.0, 0.0, 5000.0), 0.0).compare()
  expect result.explained == 0.0 and result.p == Probability { count: 10_000, out_of: 10_000 }
}

test "each pair is compared inside the sites too" {
  study = two_sites(50.0, -10.0, has_c: true)
  overall = study.compare()
  expect is_near(overall.explained, 60.0 / 67.0) and is_near(overall.pseudo_f, 240.0)
  expect overall.verdict == :significant

  [ab, ac, bc] = study.compare_pairs() else panic("there are three groups")
  for pair in [ab, bc] {
    expect is_near(pair.explained, 750.0 / 830.0) and pair.verdict == :significant
    expect pair.adjusted_p == Probability { count: 3, out_of: 10_000 }
  }

  expect ac.explained == 0.0 and ac.unadjusted_p.value() == 1.0
}

test "a difference within people is found, even if they're far apart" {
  step = each(10.0, 100_000.0)
  places = List.filled_by(16, at => step * F64(at / 2) + F64(at % 2 * (1 + at / 2 % 2)))
  result = on_line(places, "ab".repeat(8), "0011223344556677").compare()
  expect (result.explained - 0.9).abs() < 1e-4
  expect result.pseudo_f is some(f) and (f - 63.0).abs() < 0.005
  expect result.p == Probability { count: 1, out_of: 128 } and result.verdict == :significant
}

test "there's no F if the groups explain all the variation inside the sites" {
  sites = [
    Site { center: 0.1, counts: [15, 5] },
    Site { center: each(0.1, 5000.3), counts: [5, 15] },
  ]
  result = survey(sites, (group, _) => 0.7 * F64(group)).compare(Options { trials: 100 })
  expect result.explained == 1.0 and result.pseudo_f is none and result.p.count == 1
}

test "nothing is explained if nothing varies inside the blocks, whatever is between them" {
  (inside, between) = each((0.0, 1.0), (1.0, 2e153))
  distances = Distances.from_condensed([inside, 0.0, between, between, 0.0, inside])
  result = Study(distances, design_of("abab", "1122")).compare()
  expect result.explained == 0.0 and result.pseudo_f is none and result.p.value() == 1.0
}

test "groups that share no block explain nothing" {
  result = on_line([1.0, 2.0, 11.0, 13.0], "aabb", "1122").compare()
  expect result.explained == 0.0 and result.pseudo_f is none and result.verdict == :too_few_shuffles
}

// Swapping a and b at the first site always ties.
fn one_shared_site() -> Study {
  on_line([1.0, 2.0, 3.0, 11.0, 12.0, 13.0, 1.0, 2.0, 3.0], "aaabbbaaa", "111111222")
}

test "shuffles that always tie count as one" {
  study = one_shared_site()
  overall = study.compare()
  expect is_near(overall.explained, 150.0 / 156.0) and is_near(overall.pseudo_f, 150.0)
  expect overall.p == Probability { count: 2, out_of: 20 } and overall.possible_shuffles == 10
  expect overall.verdict == :too_few_shuffles

  pair = study.compare_pairs()[0]
  expect pair.possible_shuffles == 10 and pair.verdict == :too_few_shuffles

  lenient = Options { significance: 0.1 }
  expect study.compare(lenient).verdict == :significant
  expect study.compare_pairs(lenient)[0].verdict == :significant
}

test "the lowest p counts those ties, and not the ones that come from the data" {
  overall =
    on_line([1.0, 2.0, 11.0, 3.0, 12.0, 13.0, 1.0, 2.0, 3.0], "aaabbbaaa", "111111222").compare()
  expect overall.p == Probability { count: 4, out_of: 20 }
  expect overall.lowest_p == Probability { count: 2, out_of: 20 }
  expect overall.possible_shuffles == 10 and overall.verdict == :too_few_shuffles
}

fn drawn_design(edit rng: random.Rng) -> List<Observation> {
  if rng.chance(0.5) { drawn_sparse(edit rng, 100_000) } else { drawn_observations(edit rng, 24) }
}

// The distances between blocks are multiplied by `stretch`. Returns the share that's explained.
fn expect_plain_answer(seed: Int, geometry: Geometry, stretch: F64) -> F64 {
  var rng = random.new(seed)
  all = drawn_design(edit rng)
  design = design_for(all)
  blocks = all.map(one => one.block)
  drawn = drawn_distances(edit rng, all.size, geometry)
  distances = Distances.between(all_places(all.size), (a, b) => {
    drawn.get(a, b) * if blocks[a] == blocks[b] { 1.0 } else { stretch }
  })

  result = Study(distances, design).compare(Options { trials: 12, seed })
  trials = Shuffles(design, 12, seed).map(groups => plain_variation(distances, blocks, groups))
  observed = trials[0]
  expect is_near(result.explained, observed.explained)
  expect if observed.pseudo_f is some(f) {
    is_near(result.pseudo_f, f)
  } else {
    result.pseudo_f is none
  }

  count = trials.count(trial => trial.explained >= observed.explained - 1e-10)
  expect result.p == Probability { count, out_of: trials.size }
  result.explained
}

test "it agrees with the plain version, for any design and distances" (
  seed: Int,
  geometry: Geometry,
  is_stretched: Bool,
) {
  _ = expect_plain_answer(seed, geometry, if is_stretched { 3.0 } else { 1.0 })
}

test "that includes labels that explain less than nothing, and more than all" {
  shares = List.filled_by(60, seed => expect_plain_answer(seed, :arbitrary, 3.0))
  expect shares.any(share => share < -0.01) and shares.any(share => share > 1.01)
}

test "the probability is the exact share of splits that explain as much" (
  subjects: Subjects,
  seed: Int,
) {
  labels = labels_of(subjects)
  design = labels.design() else return

  // Tenths aren't exact as floats, and so few different ones make many ties.
  var rng = random.new(seed)
  distances =
    Distances.between(labels.groups.map(_ => F64(rng.below(5)) / 10.0), (a, b) => (a - b).abs())
  result = Study(distances, design).compare()

  blocks =
    labels.blocks.map(block => Size(labels.blocks.find(block) else panic("it's in the list")))
  splits = all_splits(subjects).map(split => split.map(group => Size(group)))
  observed = plain_variation(distances, blocks, design.labeling()).explained
  expect result.p.count == splits.count(
    split => plain_variation(distances, blocks, split).explained >= observed - 1e-10
  )
  expect result.p.out_of == splits.size
}

test "the shuffles that always tie are those of the plain version" (seed: Int) {
  var rng = random.new(seed)
  all = drawn_sparse(edit rng, 100)
  design = design_for(all)
  labelings = Shuffles(design, 100, 0).list()
  result = Study(drawn_distances(edit rng, all.size, :flat), design).compare()
  expect result.possible_shuffles
    == labelings.size / plain_ties(all.map(one => one.block), labelings)
}

// How much rounding may change a result when the blocks are moved.
const rounding = 1e-5

// This doesn't look at how the groups are compared.
test "moving whole blocks changes neither the overall test nor a pair, however many scores tie" (
  seed: Int,
  is_on_line: Bool,
) {
  var rng = random.new(seed)
  all = drawn_design(edit rng)
  dimensions = if is_on_line { 1 } else { 3 }
  moves = List.filled_by(10, _ => List.filled_by(dimensions, _ => 100.0 * rng.normal()))
  points = all.map(_ => List.filled_by(dimensions, _ => F64(rng.below(4)) / 10.0))
  moved = List.filled_by(all.size, at => {
    List.filled_by(dimensions, axis => points[at][axis] + moves[all[at].block][axis])
  })

  options = Options { trials: 100, seed }
  near = Study(Distances.between(points, euclidean), design_for(all))
  far = Study(Distances.between(moved, euclidean), design_for(all))
  (before, after) = (near.compare(options), far.compare(options))
  expect is_near(after.explained, before.explained, rounding)
    and is_near(after.pseudo_f, before.pseudo_f, rounding)
  expect after.p == before.p and after.verdict == before.verdict

  moved_pairs = far.compare_pairs(options)
  for at, pair in near.compare_pairs(options) {
    found = moved_pairs[at]
    expect is_near(found.explained, pair.explained, rounding)
      and is_near(found.pseudo_f, pair.pseudo_f, rounding)
    expect found.unadjusted_p == pair.unadjusted_p and found.verdict == pair.verdict
  }
}

// Two uneven sites, where a sample's offset is normal, or else one of three values.
fn noisy_sites(apart: F64, seed: Int, has_ties: Bool, effect: F64) -> Comparison {
  var rng = random.new(seed)
  sites = [Site { center: 0.1, counts: [150, 50] }, Site { center: apart, counts: [50, 150] }]
  study = survey(sites, (group, _) => {
    effect * F64(group) + if has_ties { 1.2 * F64(rng.below(3)) } else { rng.normal() }
  })

  study.compare(Options { trials: 200 })
}

test "rounding matters no sooner than METHODS.md says" {
  set_time_limit(120s)
  (seed, has_ties) = (each(1, 2), each(true, false))
  near = noisy_sites(0.0, seed, has_ties, 0.0)
  far = noisy_sites(1e5, seed, has_ties, 0.0)
  expect (far.explained - near.explained).abs() < 1e-6 and far.p == near.p
  expect noisy_sites(1e7, seed, has_ties, 0.5).verdict == :significant
}

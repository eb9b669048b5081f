// Rules 5, 7 and 8, for the check of spread in studies that have blocks.
import random
import /src/design { Design }
import /src/distances { Distances }
import /src/helpers { Site, cloud, design_of, is_near, spread_of, stair, survey, uneven_sites }
import /src/study { Study }
import /src/trials { Options }
import /test/simulated/measures { Point, euclidean }

test "groups with the same values at uneven sites are equally scattered" {
  visits = each(1, 2)
  study = survey(uneven_sites([0.0, 30.0, 10.0]), (_, at) => stair(at), visits)
  expect spread_of(study).verdict == :not_significant
}

test "so are groups that are each missing from a site" {
  sites = [
    Site { center: 0.0, counts: [20, 20, 0] },
    Site { center: 30.0, counts: [0, 20, 20] },
    Site { center: 10.0, counts: [20, 0, 20] },
  ]

  expect spread_of(survey(sites, (_, at) => stair(at))).verdict == :not_significant
}

test "a wider group is found at uneven sites" {
  result =
    spread_of(survey(uneven_sites([0.0, 6.0, 2.0]), (group, at) => stair(at) * F64(1 + 3 * group)))
  expect result.verdict == :significant and result.scatters[0].group == "b"
}

test "groups that never share a site can't be compared" {
  sites = [Site { center: 0.0, counts: [10, 0] }, Site { center: 30.0, counts: [0, 10] }]
  expect spread_of(survey(sites, (_, at) => stair(at))).verdict == :too_few_shuffles
}

// Two to four sites at 0, with two or three groups. A site has up to eight subjects of a group, and
// often one or none, but at least `fewest` in all.
fn drawn_sites(edit rng: random.Rng, fewest: Size) -> List<Site> {
  sizes: List<Size> = [0, 1, 1, 2, 3, 5, 8]
  loop {
    groups = rng.between(2, 3)
    sites = List.filled_by(rng.between(2, 4), _ => Site {
      center: 0.0,
      counts: List.filled_by(groups, _ => sizes[rng.below(sizes.size)]),
    })

    totals = List.filled_by(groups, group => sites.sum(site => site.counts[group]))
    if totals.all(total => total >= 5) and sites.all(site => site.counts.sum() >= fewest) {
      return sites
    }
  }
}

// A survey whose offsets are normal, and the same for the same seed, with each group then moved.
fn noisy_survey(sites: [Site], seed: Int, visits: Size, moves: [i8; 3] = [0; 3]) -> Study {
  var rng = random.new(seed)
  survey(sites, (group, _) => rng.normal() + F64(moves[group]), visits)
}

// A radius is a square root, so rounding can move one that's nearly 0 by 1e-7 of the largest
// distance, which is some hundreds here.
const rounding = 1e-4

fn expect_same_spread(one: Study, other: Study) {
  before = spread_of(one, Options { trials: 40 })
  after = spread_of(other, Options { trials: 40 })
  expect after.p == before.p and after.verdict == before.verdict
  expect is_near(after.f, before.f, rounding)
  expect after.scatters.size == before.scatters.size
  for at, scatter in before.scatters {
    expect is_near(after.scatters[at].mean_distance, scatter.mean_distance, rounding)
  }
}

type Visits = Int where 1 <= it <= 2

test "where the sites are doesn't matter, however they hold the groups" (
  seed: Int,
  centers: [i8; 4],
  visits: Visits,
) {
  var rng = random.new(seed)
  sites = drawn_sites(edit rng, 3)
  moved = List.filled_by(sites.size, at => Site { ..sites[at], center: F64(centers[at]) })
  expect_same_spread(noisy_survey(sites, seed, visits), noisy_survey(moved, seed, visits))
}

test "where the groups are doesn't matter, however the sites hold them" (
  seed: Int,
  moves: [i8; 3],
  visits: Visits,
) {
  var rng = random.new(seed)
  sites = drawn_sites(edit rng, 1).map(site => Site { ..site, center: 10.0 * rng.normal() })
  expect_same_spread(noisy_survey(sites, seed, visits), noisy_survey(sites, seed, visits, moves))
}

fn expect_ties_kept(seed: Int, moves: [i8; 3]) {
  var rng = random.new(seed)
  sites = drawn_sites(edit rng, 1).map(site => Site { ..site, center: 10.0 * rng.normal() })
  expect_same_spread(
    survey(sites, (_, at) => F64(at % 2)),
    survey(sites, (group, at) => F64(at % 2) + F64(moves[group])),
  )
}

test "nor does it when many samples tie" (seed: Int, moves: [i8; 3]) {
  expect_ties_kept(seed, moves)
}

test "rounding once broke these ties" { expect_ties_kept(13, [-104, 38, 0]) }

test "meaningless labels are significant about as often as the level says, at any sites" {
  set_time_limit(120s)
  visits = each(1, 2)
  var rng = random.new(1), decided = 0, alarms = 0
  while decided < 500 {
    sites = drawn_sites(edit rng, 1).map(site => Site { ..site, center: 10.0 * rng.normal() })
    study = survey(sites, (_, _) => rng.normal(), visits)
    verdict = spread_of(study, Options { trials: 20, significance: 0.1, seed: decided }).verdict
    if verdict != :too_few_shuffles { decided += 1 }
    if verdict == :significant { alarms += 1 }
  }

  // 50 are expected, with a standard deviation of 7.
  expect 30 <= alarms <= 75
}

// Subjects that each visit several sites, which hold a and b unevenly. b is `width` times as wide.
fn roaming_survey(edit rng: random.Rng, width: F64) -> Study {
  routes: List<(List<Int>, Int, Int)> = [([0, 1], 9, 3), ([1, 2], 3, 9), ([2, 2], 1, 4)]
  var places = List<F64>(), groups = List<Text>(), blocks = List<Text>(), subjects = List<Text>()
  for route, (sites, a_count, b_count) in routes {
    for at in 0..a_count + b_count {
      own = rng.normal()
      for site in sites {
        offset = own + 0.5 * rng.normal()
        places.push(F64(20 * site) + if at < a_count { offset } else { width * offset })
        groups.push(if at < a_count { "a" } else { "b" })
        blocks.push("{site}")
        subjects.push("{route} {at}")
      }
    }
  }

  Study(Distances.between(places, (a, b) => (a - b).abs()), Design(groups, blocks, subjects))
}

test "subjects that visit several sites raise no more alarms, and hide no wider group" {
  set_time_limit(120s)
  var rng = random.new(1), alarms = 0
  for seed in 0..300 {
    options = Options { trials: 20, significance: 0.1, seed }
    if spread_of(roaming_survey(edit rng, 1.0), options).verdict == :significant { alarms += 1 }
  }

  // 30 are expected, with a standard deviation of 5.
  expect 15 <= alarms <= 45
  expect spread_of(roaming_survey(edit rng, 5.0), Options { trials: 100 }).verdict == :significant
}

test "a treatment whose effect differs from site to site isn't taken for a difference in spread" {
  strength = each(0.0, 5.0)
  design = design_of("ab".repeat(20), ["1", "2", "3", "4"].map(site => site.repeat(10)).join(""))
  var rng = random.new(1), alarms = 0
  for seed in 0..100 {
    // Each of four sites has five of a and five of b, and moves its b in a direction of its own.
    effects = cloud(edit rng, 4, 30)
    points = List.filled_by(40, at => effects[at / 10].map(effect => {
      rng.normal() + F64(at % 2) * strength * effect
    }))

    study = Study(Distances.between(points, euclidean), design)
    if spread_of(study, Options { trials: 20, seed }).verdict == :significant { alarms += 1 }
  }

  // 5 are expected, with a standard deviation of 2.
  expect alarms <= 12
}

// Whether spread is significant at the 0.1 level when each group has a place of its own at each
// site, about `apart` from the others. Everything has the same scatter.
fn is_alarm(
  edit rng: random.Rng,
  sites: [Site],
  dimensions: Size,
  visits: Size,
  apart: F64,
) -> Bool {
  var points = List<Point>(), groups = List<Text>(), blocks = List<Text>(), subjects = List<Text>()
  for block, site in sites {
    for group, count in site.counts {
      place = List.filled_by(dimensions, _ => apart * rng.normal())
      for at, own in cloud(edit rng, count, dimensions) {
        for _ in 0..visits {
          points.push(List.filled_by(dimensions, axis => place[axis] + own[axis] + rng.normal()))
          groups.push("{group}")
          blocks.push("{block}")
          subjects.push("{block} {group} {at}")
        }
      }
    }
  }

  study = Study(Distances.between(points, euclidean), Design(groups, blocks, subjects))
  options = Options { trials: 20, significance: 0.1, seed: rng.below(1_000_000) }
  spread_of(study, options).verdict == :significant
}

test "equal scatters are significant about as often as the level says, wherever each group is at each site" {
  set_time_limit(120s)
  dimensions = each(1, 12)
  is_even = each(true, false)
  var rng = random.new(1), alarms = 0
  for _ in 0..400 {
    groups = rng.between(2, 3)
    sites = List.filled_by(rng.between(3, 5), _ => Site {
      center: 0.0,
      counts: if is_even {
        List<Size>.filled(groups, rng.between(2, 5))
      } else {
        List.filled_by(groups, _ => Size(rng.between(2, 5)))
      },
    })

    visits = rng.between(1, 2)
    apart = rng.normal().exp() * 5.0
    if is_alarm(edit rng, sites, dimensions, visits, apart) { alarms += 1 }
  }

  // 40 are expected, with a standard deviation of 6. Far fewer would hide real differences.
  expect 22 <= alarms <= 58
}

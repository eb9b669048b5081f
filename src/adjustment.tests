import random
import ./covariate_cases { deeper_b, depth, depth_in_other_ways }
import ./adjustment_model { plain_adjusted_ways }
import ./covariate_model { square_of }
import ./covariates { Covariate, columns_among }
import ./distances { Distances }
import ./drawn {
  Geometry, Observation, design_for, drawn_covariates, drawn_distances, drawn_observations,
}
import ./layout { blocks_for_spread }
import ./helpers { Site, cloud, on_line, spread_of }
import ./numbering { all_places }
import ./results { SpreadComparison }
import ./study { Study }
import ./trials { Options }
import /test/simulated/measures { euclidean }

test "depth isn't taken for scatter, whatever its slope and however it's given" {
  expect spread_of(deeper_b(10.0, -30.0)).scatters[0].mean_distance.to_fixed(1) == "16.4"

  flat = spread_of(deeper_b(0.0, -30.0).with_covariates([depth()])).scatters[0].mean_distance
  study =
    deeper_b(each(10.0, 0.0, 1000.0), -30.0).with_covariates(depth_in_other_ways()[each(0..3)])
  result = spread_of(study)
  expect result.scatters.size == 2 and flat < 1.0
  expect result.scatters.all(scatter => (scatter.mean_distance - flat).abs() < 1e-6)
  expect result.f == 0.0 and result.p.count == 462 and result.imaginary_count == 0
}

test "rounding isn't taken for spread when the covariates explain everything" (
  seed: Int,
  has_blocks: Bool,
) {
  var rng = random.new(seed)
  ages = List.filled_by(24, _ => (3.0 * rng.normal()).exp())
  places = List.filled_by(24, at => 0.3 * ages[at] + F64(at % 2))
  study = on_line(places, "ab".repeat(12), if has_blocks { "111222".repeat(4) } else { "" })
  result =
    spread_of(study.with_covariates([Covariate.numeric("age", ages)]), Options { trials: 20 })
  expect result.f is none and result.p.count == 20 and result.imaginary_count == 0
}

// In 900 dimensions, a sample is about 30 from its true center. `likeness` is the share of that
// which a subject's samples have in common. Three covariates range five times as widely in a, and
// change from visit to visit in b. Each group is about `apart` from the others, in a different
// direction at each site.
fn wide_ranging(sites: [Site], visits: Size, likeness: F64, apart: F64 = 0.0) -> SpreadComparison {
  var rng = random.new(1), points = List<List<F64>>(), columns = List.filled(3, List<F64>())
  var groups = List<Text>(), blocks = List<Text>(), subjects = List<Text>()
  for block, site in sites {
    for group, count in site.counts {
      place = List.filled_by(900, _ => apart * rng.normal())
      for subject, own in cloud(edit rng, count, 900) {
        values = columns.map(_ => rng.normal() * if group == 0 { 5.0 } else { 1.0 })
        for _ in 0..visits {
          for at, edit column in columns { column.push(values[at] + F64(group) * rng.normal()) }
          effect = columns[0][points.size]
          points.push(List.filled_by(900, axis => {
            place[axis]
              + effect
              + likeness.sqrt() * own[axis]
              + (1.0 - likeness).sqrt() * rng.normal()
          }))

          groups.push("{group}")
          blocks.push("{block}")
          subjects.push("{block} {group} {subject}")
        }
      }
    }
  }

  study = Study(Distances.between(points, euclidean), Design(groups, blocks, subjects))
    .with_covariates(List.filled_by(3, at => Covariate.numeric("{at}", columns[at])))
  spread_of(study, Options { trials: 1 })
}

fn has_true_scatters(result: SpreadComparison) -> Bool {
  result.left_out.is_empty() and result.scatters.all(scatter => 29.2 < scatter.mean_distance < 30.8)
}

test "a group whose covariates range widely has its true scatter, however alike a subject's samples are" {
  (visits, likeness) = each((1, 0.0), (3, 0.0), (3, 0.5), (3, 1.0))
  expect has_true_scatters(wide_ranging([Site { center: 0.0, counts: [10, 10] }], visits, likeness))
}

test "so it does with one subject in each block" {
  counts: List<Size> = each([1, 1, 1], [1, 3], [1, 1])
  expect has_true_scatters(wide_ranging(List.filled(10, Site { center: 0.0, counts }), 1, 0.0))
}

test "an effect that differs from site to site doesn't spoil the slopes" {
  sites = List.filled(4, Site { center: 0.0, counts: [4, 4] })
  expect has_true_scatters(wide_ranging(sites, 1, 0.0, apart: each(0.0, 50.0)))
}

test "it agrees with the plain version, for any subjects, blocks and distances" (
  seed: Int,
  geometry: Geometry,
  has_blocks: Bool,
) {
  var rng = random.new(seed)
  all = drawn_observations(edit rng, 20)
    .map(one => Observation { ..one, block: if has_blocks { one.block } else { 0 } })
  drawn = drawn_covariates(edit rng, all)
  distances = drawn_distances(edit rng, all.size, geometry)
  design = design_for(all)
  samples = all_places(all.size)
  adjustment =
    Adjustment(design, blocks_for_spread(design), columns_among(drawn.covariates, samples))

  plain = plain_adjusted_ways(all, drawn.columns, distances)
  expect adjustment.matched().is_empty() == (plain is not none)
  ways = plain else return
  squares = adjustment.apply(distances.squares_among(samples))
  for a in samples {
    for b in 0..a {
      expected =
        square_of(samples.map(at => ways[a][at] - ways[b][at]), distances) / squares.unit.powi(2)
      expect (squares.get(a, b) - expected).abs() <= 1e-6 * max(1.0, expected.abs())
    }
  }
}

// The check of spread, in studies that have blocks.
import ./helpers { Site, spread_of, stair, survey, uneven_sites }

test "groups with the same values at uneven sites are equally scattered" {
  visits = each(1, 2)
  study = survey(uneven_sites([0.0, 30.0, 10.0]), (_, at) => stair(at), visits)
  expect spread_of(study).verdict == :not_significant
}

test "so are groups that are each missing from a site" {
  sites = [
    Site { center: 0.0, counts: [20, 20, 0] },
    Site { center: 30.0, counts: [0, 20, 20] },
    Site { center: 10.0, counts: [20, 0, 20] },
  ]

  expect spread_of(survey(sites, (_, at) => stair(at))).verdict == :not_significant
}

test "a wider group is found at uneven sites" {
  result =
    spread_of(survey(uneven_sites([0.0, 6.0, 2.0]), (group, at) => stair(at) * F64(1 + 3 * group)))
  expect result.verdict == :significant and result.scatters[0].group == "b"
}

test "groups that never share a site can't be compared" {
  sites = [Site { center: 0.0, counts: [10, 0] }, Site { center: 30.0, counts: [0, 10] }]
  expect spread_of(survey(sites, (_, at) => stair(at))).verdict == :too_few_shuffles
}

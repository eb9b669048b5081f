import ./helpers { Site, is_near, on_line, stair, survey }
import ./probability { Probability }
import ./study { Study }
import ./trials { Options }

// Two sites that hold a and b unevenly. Any c has the same values as a.
fn two_sites(second_center: F64, effect_of_b: F64, has_c: Bool = false) -> Study {
  sites = [
    Site { center: 0.0, counts: if has_c { [15, 5, 15] } else { [15, 5] } },
    Site { center: second_center, counts: if has_c { [5, 15, 5] } else { [5, 15] } },
  ]

  survey(sites, (group, at) => stair(at) + if group == 1 { effect_of_b } else { 0.0 })
}

test "a plain difference is found at uneven sites, wherever they are" {
  result = two_sites(each(50.0, 0.0, 5000.0), each(-10.0, 10.0)).compare()
  expect is_near(result.explained, 750.0 / 830.0)
  expect result.pseudo_f is some(f) and (f - 346.875).abs() < 1e-5
  expect result.p == Probability { count: 1, out_of: 10_000 } and result.verdict == :significant
}

test "labels don't explain the differences between sites" {
  result = two_sites(each(50.0, 0.0, 5000.0), 0.0).compare()
  expect result.explained == 0.0 and result.p == Probability { count: 10_000, out_of: 10_000 }
}

test "each pair is compared inside the sites too" {
  study = two_sites(50.0, -10.0, has_c: true)
  overall = study.compare()
  expect is_near(overall.explained, 60.0 / 67.0) and is_near(overall.pseudo_f, 240.0)
  expect overall.verdict == :significant

  [ab, ac, bc] = study.compare_pairs() else panic("there are three groups")
  for pair in [ab, bc] {
    expect is_near(pair.explained, 750.0 / 830.0) and pair.verdict == :significant
    expect pair.adjusted_p == Probability { count: 3, out_of: 10_000 }
  }

  expect ac.explained == 0.0 and ac.unadjusted_p.value() == 1.0
}

test "a difference within people is found, even if they're far apart" {
  step = each(10.0, 100_000.0)
  places = List.filled_by(16, at => step * F64(at / 2) + F64(at % 2 * (1 + at / 2 % 2)))
  result = on_line(places, "ab".repeat(8), "0011223344556677").compare()
  expect (result.explained - 0.9).abs() < 1e-4
  expect result.pseudo_f is some(f) and (f - 63.0).abs() < 0.005
  expect result.p == Probability { count: 1, out_of: 128 } and result.verdict == :significant
}

// Swapping a and b at the first site always ties.
fn one_shared_site() -> Study {
  on_line([1.0, 2.0, 3.0, 11.0, 12.0, 13.0, 1.0, 2.0, 3.0], "aaabbbaaa", "111111222")
}

test "shuffles that always tie count as one" {
  study = one_shared_site()
  overall = study.compare()
  expect is_near(overall.explained, 150.0 / 156.0) and is_near(overall.pseudo_f, 150.0)
  expect overall.p == Probability { count: 2, out_of: 20 } and overall.possible_shuffles == 10
  expect overall.verdict == :too_few_shuffles

  pair = study.compare_pairs()[0]
  expect pair.possible_shuffles == 10 and pair.verdict == :too_few_shuffles

  lenient = Options { significance: 0.1 }
  expect study.compare(lenient).verdict == :significant
  expect study.compare_pairs(lenient)[0].verdict == :significant
}

// Rule 5, where a sample is far from all the others.
import permanova { Covariate, Study }
import /src/helpers { on_line }

// Groups a and b follow one line, and b lies deeper. One sample is then raised by 50.
fn with_raised(place: Size) -> Study {
  depths = List.filled_by(30, at => if at < 15 { at + 1 } else { at - 4 })
  places = List.filled_by(30, at => F64(2 * depths[at] + depths[at] % 2 + 50 * Int(at == place)))
  on_line(places, "a".repeat(15) + "b".repeat(15))
    .with_covariates([Covariate.numeric("depth", depths.map(depth => F64(depth)))])
}

test "with a covariate, one outlier doesn't make like groups differ, wherever it is" {
  studies = List.filled_by(30, place => with_raised(place))
  overall = studies.map(study => study.compare())
  expect overall[14].pseudo_f?.to_fixed(2) == "3.67"
  for found in [
    overall.map(own => own.p),
    studies.map(study => study.compare_pairs()[0].adjusted_p),
  ] {
    expect found.count(p => p.value() <= 0.05) <= 3 and found.all(p => p.value() >= 0.01)
  }
}

test "one outlier doesn't make its group more scattered, with no warning" {
  places = List.filled_by(30, at => F64(if at == 29 { 300 } else { at + 1 }))
  report = permanova.analyze(on_line(places, "abc".repeat(10)))
  expect report.spread?.f?.to_fixed(2) == "3.62"
  expect report.spread?.is_fragile == true and "{report}".contains("p may be too low")
}

test "a group that's plainly wider gets no such warning, wherever it sits" {
  move = each(0.0, 1000.0)
  places =
    List.filled_by(30, at => if at % 3 == 2 { move + F64(10 * at - 150) } else { F64(at - 15) })
  report = permanova.analyze(on_line(places, "abc".repeat(10)))
  expect report.spread?.verdict == :significant and report.spread?.is_fragile == false
  expect not "{report}".contains("p may be too low")
}

test "one noisy person among those who tried three products gets two warnings" {
  places = List.filled_by(36, at => if at < 3 { [0.0, 10.0, 60.0][at] } else { F64(at % 3) })
  people = "ABCDEFGHIJKL".chars.map(person => "{person}".repeat(3)).join("")
  report = permanova.analyze(on_line(places, "abc".repeat(12), people))
  spread = report.spread else panic("the groups are large enough")
  expect spread.verdict == :significant and spread.f?.to_fixed(2) == "4.84"
  expect spread.is_fragile and spread.has_fitted_centers and not spread.is_rough
  expect "{report}".contains("""
    An outlier or data such as yes/no may be behind this result, so this p may be too low.
    A group has just one subject in some block, so an effect that differs from block to block can look like spread.
    """)
}

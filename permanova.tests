import ./src/covariate_cases { batch_of_its_own, deeper_b, depth, tasting }
import ./src/helpers { Site, design_of, letters, on_line, stair, survey, uneven_sites }
import ./src/model { Subjects, labels_of }

test "a report says what a small design can't decide" {
  report = analyze(on_line([1.0, 2.0, 3.0, 16.0, 20.0, 24.0, 9.0], "aaabbbc", blocks: "1111112"))
  expect "{report}" == """
    Difference between groups, at the 0.05 level: undecided: the design has too few possible shuffles
    The labels explain 93.5% of the variation inside the blocks.
    pseudo-F = 57.18, p = 0.1000 (1 of 10, from every possible shuffle)

    Pair   Explained       p  Adjusted p
    a / b      93.5%  0.1000      0.3000  undecided: the design has too few possible shuffles
    a / c       0.0%  1.0000      1.0000  undecided: the design has too few possible shuffles
    b / c       0.0%  1.0000      1.0000  undecided: the design has too few possible shuffles

    Difference in spread: undecided: the design has too few possible shuffles
    F = 2.12, p = 0.4000 (4 of 10, from every possible shuffle)
    Group  Mean distance to centroid
    b                           3.27
    a                          0.816
    c              too small to test
    A group has fewer than eight subjects, so this p may be too low.
    """
}

test "a report says what the labels explain a share of" {
  blocks = each("", "1111", "1122")
  text = "{analyze(on_line([1.0, 3.0, 11.0, 14.0], "abab", blocks))}"
  expect text.contains(
    if blocks == "1122" { "of the variation inside the blocks.\n" } else { "of the variation.\n" }
  )
}

test "a report says whether the overall test tried every shuffle, when some always tie" {
  (trials, source) = each((20, "every possible shuffle"), (10, "random shuffles"))
  study = on_line([1.0, 2.0, 3.0, 11.0, 12.0, 13.0, 1.0, 2.0, 3.0], "aaabbbaaa", "111111222")
  text = "{analyze(study, Options { trials })}"
  expect text.contains("level: undecided: the design has too few possible shuffles")
  expect text.contains(" of {trials}, from {source})\n\nPair")
}

test "a report says that spread is undecided if every shuffle has another that ties with it" {
  places = [1.0, 2.0, 4.0, 100.0, 300.0, 700.0, 1.0, 3.0, 4.0]
  report = analyze(on_line(places, "aaabbbaaa", blocks: "111111222"))
  expect "{report}".contains("spread: undecided: the design has too few possible shuffles")
  expect "{report}".contains("of 20, from every possible shuffle)\nGroup")
}

test "a report doesn't say that every shuffle was tried if their ties were only estimated" {
  study = on_line(List.filled_by(15, at => F64(at * at)), "aabbccddeeabcde", "1111111111ABCDE")
  text = "{analyze(study, Options { trials: 100 })}"
  expect text.contains("spread: undecided: the design has too few possible shuffles")
  expect text.contains("(100 of 100, from random shuffles)\nGroup")
}

test "a report warns when spread could explain the difference" {
  places = List.filled_by(20, at => F64(if at < 10 { at } else { 20 * at }))
  report = analyze(on_line(places, "a".repeat(10) + "b".repeat(10)), Options { trials: 100 })
  expect "{report}".ends_with("The groups may differ only in spread, and not in where they sit.")
}

test "a report doesn't blame spread for a difference in place at uneven sites" {
  sites = uneven_sites([0.0, 30.0, 10.0])
  unmoved = survey(sites, (_, at) => stair(at)).compare_spread()
  report = analyze(survey(sites, (group, at) => stair(at) + F64(100 * group)))
  expect report.overall.verdict == :significant
  expect report.spread?.verdict == :not_significant and report.spread?.p == unmoved?.p
  expect not "{report}".contains("may differ only in spread")
}

test "a check of spread is rough if few of a group's subjects share a block with another group" {
  shared_count = each(4, 7, 8)
  alone_count = each(4, 7, 8)
  is_rough = shared_count < 8 or alone_count < 8
  sites = [
    Site { center: 0.0, counts: [20, shared_count, 0] },
    Site { center: 30.0, counts: [0, 20, 0] },
    Site { center: 10.0, counts: [0, 0, alone_count] },
  ]

  report = analyze(survey(sites, (_, at) => stair(at), visits: 2), Options { trials: 20 })
  expect report.spread?.is_rough == is_rough
  expect "{report}".contains("fewer than eight subjects where it can be compared") == is_rough
}

const look_like_spread = "an effect that differs from block to block can look like spread"

test "a report warns that a lone subject's place in each block can look like spread" {
  places = List.filled_by(48, at => {
    site = at / 4
    F64(10 * site + if at % 4 < 3 { at % 4 - 1 } else if site % 2 == 0 { 3 } else { -3 })
  })

  sites = "ABCDEFGHIJKL".chars.map(site => "{site}".repeat(4)).join("")
  report = analyze(on_line(places, "aaab".repeat(12), sites), Options { trials: 1000 })
  spread = report.spread else panic("the groups are large enough")
  expect spread.f?.to_fixed(2) == "94.47" and spread.verdict == :significant
  expect spread.has_fitted_centers and "{report}".contains(look_like_spread)
}

test "it doesn't where each group has several subjects in a block, or the blocks are pairs" {
  sites = [Site { center: 0.0, counts: [15, 5] }, Site { center: 50.0, counts: [5, 15] }]
  people = List.filled_by(16, at => F64(100_000 * (at / 2) + at % 2 * (1 + at / 2 % 2)))
  study = each(
    survey(sites, (group, at) => stair(at) - F64(10 * group)),
    on_line(people, "ab".repeat(8), "0011223344556677"),
  )

  report = analyze(study, Options { trials: 100 })
  expect report.spread?.has_fitted_centers == false and not "{report}".contains(look_like_spread)
}

test "a report says when spread wasn't tested" {
  expect "{analyze(on_line([1.0, 2.0, 3.0, 4.0], "aabb"))}".contains("spread: not tested")
}

test "a report names the covariates, and says what each share is of" {
  expect "{analyze(tasting(true))}".starts_with("""
    Difference between groups, at the 0.05 level: significant
    The covariates (warmth, age) explain 98.2% of the variation inside the blocks.
    The labels explain 99.0% of the variation that the blocks and covariates leave.
    pseudo-F = 569.06, p = 0.0078 (1 of 128, from every possible shuffle)
    """)
}

test "README.md's example with covariates gives the report that it shows" {
  divers = Covariate.labeled("diver", letters("xy".repeat(6)))
  expect "{analyze(deeper_b(10.0, -30.0).with_covariates([depth(), divers]))}".starts_with("""
    Difference between groups, at the 0.05 level: significant
    The covariates (depth, diver) explain 58.0% of the variation.
    The labels explain 99.5% of the variation that the covariates leave.
    pseudo-F = 1464.41, p = 0.0022 (1 of 462, from every possible shuffle)
    """)
}

test "a report says which groups can't be told from the covariates" {
  expect "{analyze(batch_of_its_own())}".starts_with("""
    Difference between groups, at the 0.05 level: undecided: the groups can't be told from the covariates
    The covariates (batch) explain 52.9% of the variation.
    The labels explain 92.4% of the variation that the covariates leave.
    p = 1.0000

    Pair   Explained       p  Adjusted p
    a / b      92.6%  0.0079      0.0238  significant
    a / c       0.0%  1.0000      1.0000  undecided: the groups can't be told from the covariates
    b / c       0.0%  1.0000      1.0000  undecided: the groups can't be told from the covariates
    """)
}

test "a report says that the covariates were taken out of spread" {
  expect "{analyze(tasting(false))}".contains("The covariates' effects were taken out")
  expect not "{analyze(on_line([1.0, 2.0, 3.0, 5.0, 7.0, 9.0], "aaabbb"))}".contains("ovariate")
}

test "a report says how many samples that left out" {
  study = on_line(List.filled_by(9, at => F64(at * at)), "aaaabbbbb")
    .with_covariates([Covariate.labeled("batch", letters("xxxxxxxxy"))])
  expect "{analyze(study)}".contains("That fit matches 1 sample exactly, which had to be left out.")
}

test "any distances at all give a report with only real numbers" (
  subjects: Subjects,
  values: List<F64>,
  options: Options,
  ages: List<F64>,
) {
  labels = labels_of(subjects)
  design_to_test = labels.design() else return
  usable = values.filter(value => value.is_finite()).map(value => value.abs()) + [1.0]
  samples = List.filled_by(labels.groups.size, at => at)
  measured = Distances.between(samples, (a, b) => usable[(a * 7 + b) % usable.size])
  text = "{analyze(Study(measured, design_to_test), options)}"
  expect not text.contains("NaN") and not text.contains("Infinity")

  // So do any covariates at all.
  finite = ages.filter(age => age.is_finite()) + [1.0]
  age = Covariate.numeric("age", samples.map(at => finite[at % finite.size]))
  held = "{analyze(Study(measured, design_to_test).with_covariates([age]), options)}"
  expect not held.contains("NaN") and not held.contains("Infinity")
}

test "a report says how many samples had to be counted as at the centroid" {
  squared = Distances.between([0.0, 1.0, 2.0, 10.0, 10.0, 11.0], (a, b) => (a - b) * (a - b))
  report = analyze(Study(squared, design_of("aaabbb")))
  spread = report.spread else panic("the groups are large enough")
  expect spread.f?.to_fixed(2) == "1.65" and spread.p == Probability { count: 8, out_of: 10 }
  expect spread.is_from_inside_groups
  expect "{report}".ends_with(
    "The distances aren't Euclidean, so 1 sample had to be counted as at the centroid."
  )
}

test "a report and its letters say when no degrees of freedom are left" {
  report = analyze(on_line([1.0, 2.0, 4.0, 8.0], "aabb").with_covariates([
    Covariate.numeric("depth", [1.0, 2.0, 1.0, 3.0]),
    Covariate.numeric("age", [1.0, 1.0, 2.0, 1.0]),
  ]))

  reason = "undecided: the groups and covariates leave no degrees of freedom"
  expect "{report}".lines()[0].ends_with(reason)
  expect "{report}".contains("The covariates (depth, age) explain 85.5% of the variation.")
  expect refusal(() => { _ = report.letters() }) == "there are no letters, as a / b is {reason}"
}

// What the call's failure says.
fn refusal<E: Shown>(call: fn() fails E) -> Text {
  call() catch reason { return "{reason}" }
  panic("it wasn't refused")
}

test "a refusal says what's wrong" {
  expect refusal(() => { _ = design_of("aaa") })
    == "there have to be at least two groups to compare"
  expect refusal(() => { _ = Design(letters("aab"), subjects: ["ann", "bo", "bo"]) })
    == "subject bo is in two groups. To compare within subjects, declare them as blocks"

  three = Distances.from_condensed([1.0, 2.0, 1.0])
  four = design_of("aabb")
  expect refusal(() => { _ = Study(three, four) })
    == "there are distances for 3 samples, but labels for 4"
  expect refusal(() => { _ = Distances.from_matrix([[0.0, 1.0], [2.0, 0.0]]) })
    == "the distance from sample 0 to 1 isn't the same as from 1 to 0"
  expect refusal(() => { _ = Distances.from_condensed([1.0, 2.0]) })
    == "2 distances can't be one for each pair of samples"
}

test "a user's number of trials and significance can be checked" {
  expect Trials.of(0) is none and Trials.of(1) == 1
  expect Significance.of(each(0.0, 1.0)) is none and Significance.of(0.5) == 0.5
}

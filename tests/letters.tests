// A report's letters, as a program that imports the package sees them.
import permanova {
  Covariate, Design, Distances, Options, PairComparison, Probability, Report, Study, analyze,
}
import /src/covariate_cases { batch_of_its_own }
import /test/simulated/measures { Point, euclidean }

fn study_of(groups: [(Str, List<Point>)]) -> Study {
  points = groups.flat_map(((_, samples)) => samples)
  labels: List<Text> = groups.flat_map(((name, samples)) => samples.map(_ => "{name}"))
  Study(Distances.between(points, euclidean), Design(labels))
}

fn numbers(values: [Int]) -> List<Point> { values.map(value => [F64(value)]) }

fn run_from(first: Int, size: Size = 6) -> List<Point> {
  numbers(List.filled_by(size, at => first + at))
}

fn low_mid_high(low: Int, mid: Int, high: Int) -> Study {
  study_of([("low", run_from(low)), ("mid", run_from(mid)), ("high", run_from(high))])
}

fn listed(report: Report) -> Text {
  report.letters().groups.map(group => "{group.name} {group.letters.join("+")}").join(", ")
}

fn adjusted_counts(report: Report, out_of: Int = 462) -> List<Int> {
  expect report.pairs.all(pair => pair.adjusted_p.out_of == out_of)
  report.pairs.map(pair => pair.adjusted_p.count)
}

test "groups that all differ have a letter each" {
  report = analyze(low_mid_high(1, 11, 21))
  expect adjusted_counts(report) == [3, 3, 3]
  expect listed(report) == "low a, mid b, high c"
}

test "groups that are all alike share one letter" {
  report = analyze(low_mid_high(1, 1, 1))
  expect report.pairs.all(pair => pair.unadjusted_p.value() == 1.0)
  expect listed(report) == "low a, mid a, high a"
}

test "a group between two that differ has both their letters, at the report's significance" {
  study = low_mid_high(1, 4, 7)
  report = analyze(study)
  expect report.pairs.map(pair => pair.unadjusted_p.count) == [16, 1, 16]
  expect adjusted_counts(report) == [32, 3, 32]
  expect listed(report) == "low a, mid a+b, high b"
  expect listed(analyze(study, Options { significance: 0.1 })) == "low a, mid b, high c"
}

fn mid_first() -> Study {
  study_of([
    ("mid", run_from(4)),
    ("low", run_from(1)),
    ("high", run_from(7)),
    ("far", run_from(31)),
  ])
}

test "groups are listed, and letters named, in the order in which the groups first appear" {
  report = analyze(mid_first())
  alike = report.pairs.filter(pair => pair.verdict is :not_significant)
  expect alike.map(pair => "{pair.first} / {pair.second}") == ["mid / low", "mid / high"]
  expect listed(report) == "mid a+b, low a, high b, far c"
}

test "letters print as a table" {
  expect "{analyze(mid_first()).letters()}" == """
    Group  Letters
    mid    ab
    low    a
    high   b
    far    c
    """
}

fn square_at(x: F64, y: F64) -> List<Point> {
  [[x, y], [x, y + 2.0], [x + 2.0, y], [x + 2.0, y + 2.0], [x + 1.0, y + 1.0], [x + 1.0, y + 1.0]]
}

test "groups in a ring have a letter for each two neighbors" {
  report = analyze(study_of([
    ("sw", square_at(0.0, 0.0)),
    ("se", square_at(1.5, 0.0)),
    ("ne", square_at(1.5, 1.5)),
    ("nw", square_at(0.0, 1.5)),
  ]))

  differing = report.pairs.filter(pair => pair.verdict is :significant)
  expect differing.map(pair => "{pair.first} / {pair.second}") == ["sw / ne", "se / nw"]
  expect differing.all(pair => pair.adjusted_p == Probability { count: 12, out_of: 462 })
  expect listed(report) == "sw a+b, se a+c, ne c+d, nw b+d"
}

test "letters are for the groups with the covariates held equal" {
  lower = numbers([11, 19, 30, 40, 49, 61])
  study = study_of([("low", lower), ("mid", numbers([51, 59, 70, 80, 89, 101])), ("high", lower)])
  expect listed(analyze(study)) == "low a, mid b, high a"

  depths = (run_from(1) + run_from(5) + run_from(5)).map(depth => depth[0])
  held = study.with_covariates([Covariate.numeric("depth", depths)])
  expect listed(analyze(held)) == "low a, mid a, high b"
}

test "a pair with too few shuffles is called neither alike nor different" {
  report =
    analyze(study_of([("low", run_from(1)), ("mid", run_from(11)), ("few", run_from(91, 2))]))
  expect report.pairs[0].verdict == :significant
  expect report.letters() fails :undecided(PairComparison { first: "low", second: "few", .. })
  expect refusal(report)
    == "there are no letters, as low / few is undecided: the design has too few possible shuffles"
}

test "nor is one with too few trials" {
  expect refusal(analyze(low_mid_high(1, 11, 21), Options { trials: 30 }))
    == "there are no letters, as low / mid is undecided: too few trials were asked for"
}

test "nor is one that can't be told from the covariates" {
  expect refusal(analyze(batch_of_its_own()))
    == "there are no letters, as a / c is undecided: the groups can't be told from the covariates"
}

test "nor is one that was taken out of the report" {
  report = analyze(low_mid_high(1, 11, 21))
  expect refusal(Report { ..report, pairs: report.pairs[..2] })
    == "there are no letters, as mid / high isn't in the report"
}

fn refusal(report: Report) -> Text {
  _ = report.letters() catch e { return "{e}" }
  "not refused"
}

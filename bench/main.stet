// Times each test, with the default 10,000 trials, on made-up samples in equal groups. Its
// arguments are the number of samples, the number of groups, the number of blocks and,
// optionally, the number of numeric covariates.
import math
import permanova { Covariate, Design, Distances, Study }
import random

fn timed(name: Str, work: fn() -> Text) {
  start = Clock.monotonic()
  outcome = work()
  Console.print("{name}: {outcome}, in {(Clock.monotonic() - start).float_seconds().to_fixed(2)} s")
}

fn main() -> u8 {
  var numbers = Env.args().map(arg => arg.to_int())
  if numbers.size == 3 { numbers.push(0) }
  [some(size), some(groups), some(blocks), some(covariates)] = numbers else return usage()
  if not (2 <= groups <= size and 1 <= blocks <= size and covariates >= 0) { return usage() }

  var rng = random.new(1)
  points = List.filled_by(size, _ => List.filled_by(8, _ => rng.normal()))
  distances = Distances.between(points, (a, b) => math.sum_of_pairs(a, b, (x, y) => (x - y).abs()))
  design = Design(
    List.filled_by(size, at => "group {at % groups}"),
    blocks: List.filled_by(size, at => "block {at * blocks / size}"),
  )
  study = Study(distances, design).with_covariates(List.filled_by(covariates, at => {
    Covariate.numeric("covariate {at}", points.map(_ => rng.normal()))
  }))

  timed("overall", () => "p = {study.compare().p}")
  timed("pairs", () => "{study.compare_pairs().count(pair => pair.verdict is :significant)} differ")
  timed("spread", () => if study.compare_spread() is some(spread) {
    "p = {spread.p}"
  } else {
    "none"
  })

  0
}

fn usage() -> u8 {
  Log.line("usage: bench SAMPLES GROUPS BLOCKS [COVARIATES]")
  2
}

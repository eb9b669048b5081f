// Gives letters to 100 groups, for the patterns of pairs that are hardest. Each has to be right,
// and take under a second.
import permanova { Design, Distances, GroupLetters, PairComparison, Report, Study }
import random

const count = 100

fn report_where(differ: fn(Size, Size) -> Bool) -> Report {
  distances = Distances.between([1.0, 2.0], (a, b) => (a - b).abs())
  report = permanova.analyze(Study(distances, Design(["a", "b"])))
  var pairs = List<PairComparison>()
  for a in 0..count {
    for b in a + 1..count {
      pairs.push(PairComparison {
        ..report.pairs[0],
        first: "group {a}",
        second: "group {b}",
        verdict: if differ(a, b) { :significant } else { :not_significant },
      })
    }
  }

  Report { ..report, pairs }
}

fn passes(name: Str, differ: fn(Size, Size) -> Bool) -> Bool {
  report = report_where(differ)
  start = Clock.monotonic()
  letters = report.letters()
  text = "{letters}"
  time = Clock.monotonic() - start

  held = letters.groups.map(group => Set.of(group.letters))
  is_right = text.lines().size == count + 1 and every a in 0..count {
    every b in a + 1..count { held[a].has_any(held[b]) != differ(a, b) }
  }

  Console.print("{name}: {if is_right { "right" } else { "WRONG" }}, in {time}")
  is_right and time < 1s
}

fn main() -> u8 {
  var results: List<Bool> = [
    passes("none differ", (_, _) => false),
    passes("all differ", (_, _) => true),
    passes("a gradient", (a, b) => b - a > 50),

    // These have 2^50 and over 3^32 sets of groups that a letter could cover.
    passes("twos differ", (a, b) => a / 2 == b / 2),
    passes("threes differ", (a, b) => a / 3 == b / 3),

    // These need 2,500 letters, and 625 letters of 52 groups each.
    passes("each half differs", (a, b) => a / 50 == b / 50),
    passes("two quarters differ", (a, b) => a >= 50 and a / 25 == b / 25),
  ]

  var rng = random.new(1)
  for percent in [2, 5, 10, 20, 50, 80] {
    draws = List.filled_by(count * count, _ => rng.below(100))
    results.push(passes("{percent}% differ", (a, b) => draws[a * count + b] < percent))
  }

  if results.has(false) { 1 } else { 0 }
}

// Counts how often the overall test is significant in noisy surveys, whose three sites differ a lot
// and hold a and b unevenly. METHODS.md gives the counts.
import ./simulated/plan { Plan, check, groups_differ }

fn main() -> u8 {
  alike = Plan {
    counts: [[10, 3], [3, 10], [6, 6]],
    places: :drawn(10.0),
    measurements: 4,
    moves_all: true,
  }

  results = [
    check("a real difference", Plan { ..alike, shift: 0.7 }, groups_differ, least: 800),
    check("no difference", alike, groups_differ, most: 75),
  ]

  if results.has(false) { 1 } else { 0 }
}

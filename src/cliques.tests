import random

fn alike_where(count: Size, are_alike: fn(Size, Size) -> Bool) -> List<List<Bool>> {
  List.filled_by(count, a => List.filled_by(count, b => a == b or are_alike(min(a, b), max(a, b))))
}

// Whether groups share a clique just where they're alike. So each is in at least one.
fn shows(cliques: [Clique], alike: [List<Bool>]) -> Bool {
  every a in 0..alike.size {
    every b in 0..alike.size {
      cliques.any(clique => clique.has(a) and clique.has(b)) == alike[a][b]
    }
  }
}

fn expect_a_good_cover(alike: [List<Bool>]) {
  cliques = cover(alike)
  expect shows(cliques, alike)
  expect cliques.is_sorted()
  for at, clique in cliques {
    expect clique == Set.of(clique).keys().sorted()
    expect not shows(cliques[..at] + cliques[at + 1..], alike)
    for group in 0..alike.size {
      expect clique.has(group) or clique.any(member => not alike[group][member])
    }
  }
}

test "groups in a chain have a clique for each link, and a group that's like no other has its own" {
  expect cover(alike_where(4, (a, b) => b == a + 1 and b < 3)) == [[0, 1], [1, 2], [3]]
}

test "a clique is dropped if later ones cover its pairs" {
  // 0, 1 and 2 are alike, and each two of them are like one more group.
  outer = [(0, 3), (1, 3), (0, 4), (2, 4), (1, 5), (2, 5)]
  alike = alike_where(6, (a, b) => b < 3 or outer.has((a, b)))
  expect cover(alike) == [[0, 1, 3], [0, 2, 4], [1, 2, 5]]
}

test "every pattern of up to five groups gets a good cover" {
  for count in 0..=5 {
    for pattern in 0..1 << (count * (count - 1) / 2) {
      expect_a_good_cover(alike_where(count, (a, b) => (pattern >> (b * (b - 1) / 2 + a)) % 2 == 1))
    }
  }
}

test "so do drawn patterns of up to fifteen" (seed: u64) {
  var rng = random.new(seed)
  count = 6 + rng.below(10)
  share = rng.float()
  draws = List.filled_by(count * count, _ => rng.float())
  expect_a_good_cover(alike_where(count, (a, b) => draws[a * count + b] < share))
}

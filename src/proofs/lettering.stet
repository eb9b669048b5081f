// Why what's true of the cliques is true of the letters that name them.

part of report

// The groups have the labels of their cliques, and no other letters.
spec fn are_labeled(groups: [GroupLetters], cliques: [Clique], labels: [Text]) -> Bool {
  labels.size == cliques.size and every a, group in groups {
    every at, clique in cliques { group.letters.has(labels[at]) == clique.has(a) }
      and every letter in group.letters { labels.has(letter) }
  }
}

proof fn sharing_carries(
  groups: [GroupLetters],
  cliques: [Clique],
  labels: [Text],
  a: Size,
  b: Size,
) {
  require are_labeled(groups, cliques, labels), a < groups.size, b < groups.size
  claim share_a_letter(groups[a], groups[b]) == (shared(cliques, a, b) > 0)
}

proof fn need_carries(
  groups: [GroupLetters],
  cliques: [Clique],
  labels: [Text],
  at: Size,
  a: Size,
  b: Size,
) {
  require are_labeled(groups, cliques, labels), a < groups.size, b < groups.size
  require at < cliques.size, cliques[at].has(a), cliques[at].has(b), shared(cliques, a, b) == 1
  claim is_needed(labels[at], groups)
}

proof fn fullness_carries(
  groups: [GroupLetters],
  clique: Clique,
  letter: Text,
  alike: [List<Bool>],
  pairs: [PairComparison],
) {
  require alike.size == groups.size, is_full(clique, alike)
  require every a, group in groups { group.letters.has(letter) == clique.has(a) }
  require every a, one in groups {
    every b, other in groups {
      alike[a][b] or has_verdict(pairs, one.name, other.name, :significant)
    }
  }

  claim covers_all_it_can(letter, groups, pairs)
}

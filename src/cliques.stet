// Covers the groups with cliques, which are sets of groups that are all alike. Each is one letter.

// The numbers of its groups, in ascending order.
internal type Clique = List<Size>

// `alike[a][b]` says whether two groups may share a clique. It has to be symmetric, and each group
// has to be alike to itself. Every two that may share one do, no clique could take another group,
// and none could be dropped. They're in order of their first group, then their second, and so on.
//
// Listing every clique that can't grow would be too slow, as 100 groups can have over 10^15. This
// makes at most one for each pair.
internal fn cover(alike: [List<Bool>]) -> List<Clique> {
  var cliques = List<Clique>()
  var shared_counts = List.filled(alike.size, List.filled(alike.size, 0))

  // Pairing a group with itself gives it a clique even if it's like no other.
  for first in 0..alike.size {
    for second in first..alike.size {
      if alike[first][second] and shared_counts[first][second] == 0 {
        clique = grown_from(first, second, alike)
        add_to_pairs(edit shared_counts, clique, 1)
        cliques.push(clique)
      }
    }
  }

  // Later cliques may between them have covered all of an earlier one's pairs.
  var needed = List<Clique>()
  for clique in cliques {
    if clique.any(a => clique.any(b => shared_counts[a][b] == 1)) {
      needed.push(clique)
    } else {
      add_to_pairs(edit shared_counts, clique, -1)
    }
  }

  needed.sorted()
}

// A clique that has these two groups, and can take no more.
fn grown_from(first: Size, second: Size, alike: [List<Bool>]) -> Clique {
  var clique = List<Size>()
  for group, is_like in alike {
    if is_like[first] and is_like[second] and clique.all(member => is_like[member]) {
      clique.push(group)
    }
  }

  clique
}

fn add_to_pairs(edit counts: List<List<Int>>, clique: Clique, change: Int) {
  for a in clique {
    for b in clique { counts[a][b] += change }
  }
}

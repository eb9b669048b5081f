// Covers the groups with cliques, which are sets of groups that are all alike. Each is one letter.

// The numbers of its groups, in ascending order.
internal type Clique = List<Size>

spec fn is_square<T: Exact>(rows: [List<T>], size: Int) -> Bool {
  rows.size == size and every row in rows { row.size == size }
}

// Each group is like itself, and like any that's like it.
internal spec fn is_likeness(alike: [List<Bool>]) -> Bool {
  is_square(alike, alike.size) and every a in 0..alike.size {
    alike[a][a] and every b in 0..alike.size { alike[a][b] == alike[b][a] }
  }
}

// A group is in the clique exactly when it's like all of the members. So they're alike, and no
// other could join them.
internal spec fn is_full(clique: [Size], alike: [List<Bool>]) -> Bool {
  is_square(alike, alike.size)
    and every member in clique { member < alike.size and clique.count_of(member) == 1 }
    and every group in 0..alike.size {
      clique.has(group) == every member in clique { alike[group][member] }
    }
}

internal spec fn shared(cliques: [Clique], a: Int, b: Int) -> Int {
  cliques.count(clique => clique.has(a) and clique.has(b))
}

// `alike[a][b]` says whether two groups may share a clique. Every two that may share one do, no
// clique could take another group, and none could be dropped. They're in order of their first
// group, then their second, and so on.
//
// Listing every clique that can't grow would be too slow, as 100 groups can have over 10^15. This
// makes at most one for each pair.
internal fn cover(alike: [List<Bool>]) -> List<Clique> {
  proved require is_likeness(alike)
  claim every clique in result { is_full(clique, alike) }
  claim every a in 0..alike.size {
    every b in 0..alike.size { (shared(result, a, b) > 0) == alike[a][b] }
  }

  claim every clique in result {
    any a in clique {
      any b in clique { shared(result, a, b) == 1 }
    }
  }

  var cliques = List<Clique>()
  var shared_counts = List.filled(alike.size, List.filled(alike.size, 0))

  // Pairing a group with itself gives it a clique even if it's like no other.
  for first in 0..alike.size {
    for second in first..alike.size {
      invariant is_square(shared_counts, alike.size)
      invariant every clique in cliques { is_full(clique, alike) }
      invariant every a in 0..alike.size {
        every b in 0..alike.size { shared_counts[a][b] == shared(cliques, a, b) }
      }

      invariant every a in 0..alike.size {
        every b in a..alike.size {
          if alike[a][b] and (a < first or (a == first and b < second)) { shared_counts[a][b] > 0 }
        }
      }

      if alike[first][second] and shared_counts[first][second] == 0 {
        clique = grown_from(first, second, alike)
        add_to_pairs(edit shared_counts, clique, 1)
        cliques.push(clique)
      }
    }
  }

  // Later cliques may between them have covered all of an earlier one's pairs.
  var needed = List<Clique>()
  for at, clique in cliques {
    invariant is_square(shared_counts, alike.size)
    invariant every kept in needed { is_full(kept, alike) }
    invariant every a in 0..alike.size {
      every b in 0..alike.size {
        shared_counts[a][b] == shared(needed, a, b) + shared(cliques[at..], a, b)
          and (shared_counts[a][b] > 0) == alike[a][b]
      }
    }

    invariant every kept in needed {
      any a in kept {
        any b in kept { shared_counts[a][b] == 1 }
      }
    }

    if clique.any(a => clique.any(b => shared_counts[a][b] == 1)) {
      needed.push(clique)
    } else {
      add_to_pairs(edit shared_counts, clique, -1)
    }
  }

  needed.sorted()
}

// A clique that has these two groups, and can take no more.
fn grown_from(first: Size, second: Size, alike: [List<Bool>]) -> Clique {
  proved require is_likeness(alike), first < alike.size, second < alike.size, alike[first][second]
  claim result.has(first) and result.has(second) and is_full(result, alike)

  var clique = List<Size>()
  for group, is_like in alike {
    invariant every member in clique {
      member < group
        and clique.count_of(member) == 1
        and alike[member][first]
        and alike[member][second]
    }

    invariant every earlier in 0..group {
      clique.has(earlier)
        == (alike[earlier][first]
          and alike[earlier][second]
          and every member in clique { alike[earlier][member] })
    }

    if is_like[first] and is_like[second] and clique.all(member => is_like[member]) {
      clique.push(group)
    }
  }

  clique
}

fn add_to_pairs(edit counts: List<List<Int>>, clique: Clique, change: Int) {
  proved require is_square(counts, counts.size)
  proved require every member in clique { clique.count_of(member) == 1 }
  claim is_square(counts, (old counts).size)
  claim every a in 0..counts.size {
    every b in 0..counts.size {
      counts[a][b] == (old counts)[a][b] + if clique.has(a) and clique.has(b) { change } else { 0 }
    }
  }

  for row, one in clique {
    for column, other in clique {
      invariant is_square(counts, (old counts).size)
      invariant every a in 0..counts.size {
        every b in 0..counts.size {
          counts[a][b]
            == (old counts)[a][b]
              + if (clique[..row].has(a) and clique.has(b))
                  or (a == one and clique[..column].has(b)) {
                    change
                  } else {
                    0
                  }
        }
      }

      counts[one][other] += change
    }
  }
}

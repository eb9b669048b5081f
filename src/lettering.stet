// A report's pairs as letters for a figure, such as a, ab and b.

part of report

pub data Letters { groups: List<GroupLetters> }  // In the order in which they first appear.

// The letters are in the order of their names: a to z, then a2 to z2, and so on.
pub data GroupLetters { name: Text, letters: List<Text> }

pub Letters is Shown {
  fn text(self) -> Text {
    var rows: List<List<Text>> = [["Group", "Letters"]]
    for group in @groups { rows.push([group.name, group.letters.join("")]) }

    unicode.format_table(rows, [:left, :left]).trim_end()
  }
}

// Letters call every two groups either alike or different, so they need an answer for each pair.
pub type LettersError =
  | undecided(PairComparison)  // The first such pair. The report has any others.
  | missing_pair(Text, Text)   // Only a report that you've built or edited can lack one.

pub LettersError is Shown {
  fn text(self) -> Text {
    match self {
      :undecided(pair) => "there are no letters, as {pair.first} / {pair.second} is {verdict_text(pair.verdict, pair.obstacle)}"
      :missing_pair(first, second) =>
        "there are no letters, as {first} / {second} isn't in the report"
    }
  }
}

spec fn is_about(pair: PairComparison, one: Text, other: Text) -> Bool {
  (pair.first == one and pair.second == other) or (pair.first == other and pair.second == one)
}

spec fn has_verdict(pairs: [PairComparison], one: Text, other: Text, verdict: Verdict) -> Bool {
  any pair in pairs { is_about(pair, one, other) and pair.verdict == verdict }
}

spec fn is_named(pairs: [PairComparison], name: Text) -> Bool {
  any pair in pairs { pair.first == name or pair.second == name }
}

spec fn share_a_letter(one: GroupLetters, other: GroupLetters) -> Bool {
  any letter in one.letters { other.letters.has(letter) }
}

spec fn are_all_there(pairs: [PairComparison]) -> Bool {
  every one: Text {
    every other: Text {
      if one != other and is_named(pairs, one) and is_named(pairs, other) {
        any pair in pairs { is_about(pair, one, other) }
      }
    }
  }
}

spec fn lists_each_once(groups: [GroupLetters], pairs: [PairComparison]) -> Bool {
  every name: Text {
    is_named(pairs, name) == any group in groups { group.name == name }
  }
    and every a, one in groups {
      every b, other in groups { a == b or one.name != other.name }
    }
}

// A group only lacks the letter if it differs from one that has it.
spec fn covers_all_it_can(letter: Text, groups: [GroupLetters], pairs: [PairComparison]) -> Bool {
  every group in groups {
    group.letters.has(letter) or any other in groups {
      other.letters.has(letter) and has_verdict(pairs, group.name, other.name, :significant)
    }
  }
}

// The letter is all that some two groups share, or all that one group has.
spec fn is_needed(letter: Text, groups: [GroupLetters]) -> Bool {
  any one in groups {
    any other in groups {
      one.letters.has(letter)
        and every own in one.letters { other.letters.has(own) == (own == letter) }
    }
  }
}

// Two groups share a letter if their pair is not significant, and share none if it's significant.
// Each letter covers as many groups as that allows, and none could be dropped.
pub fn Report.letters(self) -> Letters fails LettersError {
  // They're given exactly when every two groups have been found to be alike or to differ.
  claim succeeds
    == (are_all_there(@pairs)
      and every pair in @pairs { pair.verdict is :significant | :not_significant })

  claim if succeeds { lists_each_once(result.groups, @pairs) }
  claim if succeeds {
    every group in result.groups { not group.letters.is_empty() }
  }

  // A figure never hides a difference that was found.
  claim if succeeds {
    every pair in @pairs {
      every one in result.groups {
        every other in result.groups {
          if pair.verdict is :significant and one.name == pair.first and other.name == pair.second {
            one.name == other.name or every letter in one.letters { not other.letters.has(letter) }
          }
        }
      }
    }
  }

  // Two groups share a letter if they were found to be alike, and otherwise were found to differ.
  claim if succeeds {
    every one in result.groups {
      every other in result.groups {
        one.name == other.name
          or if share_a_letter(one, other) {
            has_verdict(@pairs, one.name, other.name, :not_significant)
              and not has_verdict(@pairs, one.name, other.name, :significant)
          } else {
            has_verdict(@pairs, one.name, other.name, :significant)
          }
      }
    }
  }

  claim if succeeds {
    every group in result.groups {
      every letter in group.letters { covers_all_it_can(letter, result.groups, @pairs) }
    }
  }

  claim if succeeds {
    every group in result.groups {
      every letter in group.letters { is_needed(letter, result.groups) }
    }
  }

  if @pairs.first_where(pair => pair.verdict is :too_few_shuffles | :too_few_trials) is some(pair) {
    fail LettersError.undecided(pair)
  }

  names = groups_in(@pairs)
  alike = alike_among(names, @pairs)
  cliques = cover(alike)
  groups = List.filled_by(names.size, group => {
    GroupLetters { name: names[group], letters: letters_of(group, cliques) }
  })

  spec labels = range_list(0, cliques.size).map(at => letter_name(at))
  prove are_labeled(groups, cliques, labels)
  prove every a, one in groups {
    every b, other in groups { share_a_letter(one, other) == alike[a][b] }
  } by {
    sharing_carries(groups, cliques, labels, a, b)
  }

  prove every at in 0..cliques.size { covers_all_it_can(labels[at], groups, @pairs) } by {
    fullness_carries(groups, cliques[at], labels[at], alike, @pairs)
  }

  prove every at, clique in cliques {
    every a in clique {
      every b in clique {
        if shared(cliques, a, b) == 1 { is_needed(labels[at], groups) }
      }
    }
  } by {
    need_carries(groups, cliques, labels, at, a, b)
  }

  Letters { groups }
}

fn groups_in(pairs: [PairComparison]) -> List<Text> {
  claim every name: Text { is_named(pairs, name) == result.has(name) }
  claim every a, one in result {
    every b, other in result { a == b or one != other }
  }

  var names = Set<Text>()
  for done, pair in pairs {
    invariant every name: Text { is_named(pairs[..done], name) == names.has(name) }

    names.add(pair.first)
    names.add(pair.second)
  }

  names.keys()
}

fn letters_of(group: Size, cliques: [Clique]) -> List<Text> {
  claim every at, clique in cliques { result.has(letter_name(at)) == clique.has(group) }
  claim every letter in result {
    any at in 0..cliques.size { letter == letter_name(at) }
  }

  var letters = List<Text>()
  for at, clique in cliques {
    if clique.has(group) { letters.push(letter_name(at)) }
  }

  letters
}

// For every two of these groups, whether no pair says that they differ.
fn alike_among(names: [Text], pairs: [PairComparison]) -> List<List<Bool>> fails LettersError {
  claim succeeds == every a in 0..names.size {
    every b in a + 1..names.size {
      any pair in pairs { is_about(pair, names[a], names[b]) }
    }
  }

  claim if succeeds { result.size == names.size and is_likeness(result) }
  claim if succeeds {
    every a, one in names {
      every b, other in names {
        result[a][b] == (one == other or not has_verdict(pairs, one, other, :significant))
      }
    }
  }

  var tested = Set<(Text, Text)>(), differing = Set<(Text, Text)>()
  for done, pair in pairs {
    invariant every one: Text {
      every other: Text {
        tested.has((one, other))
          == any seen in pairs[..done] { seen.first == one and seen.second == other }
      }
    }

    invariant every one: Text {
      every other: Text {
        differing.has((one, other)) == any seen in pairs[..done] {
          seen.first == one and seen.second == other and seen.verdict is :significant
        }
      }
    }

    tested.add((pair.first, pair.second))
    if pair.verdict is :significant { differing.add((pair.first, pair.second)) }
  }

  for at, first in names {
    for next in at + 1..names.size {
      invariant every a in 0..names.size {
        every b in a + 1..names.size {
          if a < at or (a == at and b < next) { has_pair(tested, names[a], names[b]) }
        }
      }

      second = names[next]
      if not has_pair(tested, first, second) { fail LettersError.missing_pair(first, second) }
    }
  }

  names.map(first => names.map(second => first == second or not has_pair(differing, first, second)))
}

fn has_pair(pairs: Set<(Text, Text)>, one: Text, other: Text) -> Bool {
  pairs.has((one, other)) or pairs.has((other, one))
}

fn letter_name(at: Size) -> Text {
  letter = Char(u8('a' + at % 26))
  if at < 26 { "{letter}" } else { "{letter}{at / 26 + 1}" }
}

// A report's pairs as letters for a figure, such as a, ab and b.

part of report

pub data Letters { groups: List<GroupLetters> }  // In the order in which they first appear.

// The letters are in the order of their names: a to z, then a2 to z2, and so on.
pub data GroupLetters { name: Text, letters: List<Text> }

pub Letters is Shown {
  fn text(self) -> Text {
    var rows: List<List<Text>> = [["Group", "Letters"]]
    for group in @groups { rows.push([group.name, group.letters.join("")]) }

    unicode.format_table(rows, [:left, :left]).trim_end()
  }
}

// Letters call every two groups either alike or different, so they need an answer for each pair.
pub type LettersError =
  | undecided(PairComparison)  // The first such pair. The report has any others.
  | missing_pair(Text, Text)   // Only a report that you've built or edited can lack one.

pub LettersError is Shown {
  fn text(self) -> Text {
    match self {
      :undecided(pair) => "there are no letters, as {pair.first} / {pair.second} is {verdict_text(pair.verdict, pair.obstacle)}"
      :missing_pair(first, second) =>
        "there are no letters, as {first} / {second} isn't in the report"
    }
  }
}

// Two groups share a letter if their pair is not significant, and share none if it's significant.
// Each letter covers as many groups as that allows, and none could be dropped.
pub fn Report.letters(self) -> Letters fails LettersError {
  if @pairs.first_where(pair => pair.verdict is :too_few_shuffles | :too_few_trials) is some(pair) {
    fail LettersError.undecided(pair)
  }

  names = number(@pairs.flat_map(pair => [pair.first, pair.second])).labels
  cliques = cover(alike_among(names, @pairs))
  var groups = names.map(name => GroupLetters { name, letters: [] })
  for at, clique in cliques {
    for group in clique { groups[group].letters.push(letter_name(at)) }
  }

  Letters { groups }
}

// For every two of these groups, whether no pair says that they differ.
fn alike_among(names: [Text], pairs: [PairComparison]) -> List<List<Bool>> fails LettersError {
  var tested = Set<(Text, Text)>(), differing = Set<(Text, Text)>()
  for pair in pairs {
    tested.add((pair.first, pair.second))
    if pair.verdict is :significant { differing.add((pair.first, pair.second)) }
  }

  for at, first in names {
    for second in names[at + 1..] {
      if not has_pair(tested, first, second) { fail LettersError.missing_pair(first, second) }
    }
  }

  names.map(first => names.map(second => first == second or not has_pair(differing, first, second)))
}

fn has_pair(pairs: Set<(Text, Text)>, one: Text, other: Text) -> Bool {
  pairs.has((one, other)) or pairs.has((other, one))
}

fn letter_name(at: Size) -> Text {
  letter = Char(u8('a' + at % 26))
  if at < 26 { "{letter}" } else { "{letter}{at / 26 + 1}" }
}

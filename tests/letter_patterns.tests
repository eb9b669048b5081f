// Letters for any pattern of verdicts, from reports whose pairs are written by hand.
import permanova { Comparison, PairComparison, Report, SpreadComparison, Verdict, analyze }
import /src/helpers { on_line }

fn report_of(pairs: [(Text, Text, Verdict)]) -> Report {
  report = analyze(on_line([1.0, 2.0, 4.0, 7.0, 9.0, 13.0], "aaabbb"))
  Report {
    ..report,
    pairs: pairs.map(((first, second, verdict)) => {
      PairComparison { ..report.pairs[0], first, second, verdict }
    }),
  }
}

fn report_where(count: Size, differ: fn(Size, Size) -> Bool) -> Report {
  var pairs = List<(Text, Text, Verdict)>()
  for a in 0..count {
    for b in a + 1..count {
      pairs.push(("{a}", "{b}", if differ(a, b) { :significant } else { :not_significant }))
    }
  }

  report_of(pairs)
}

test "after z come a2 to z2, and then a3, which is also their order for a group" {
  // Group 0 is like every other, and they all differ.
  letters = report_where(55, (a, _) => a > 0).letters()
  alphabet = "abcdefghijklmnopqrstuvwxyz".chars.map(letter => "{letter}")
  names = alphabet + alphabet.map(letter => "{letter}2") + ["a3", "b3"]
  expect letters.groups[0].letters == names
  expect letters.groups[1..].map(group => group.letters.join("+")) == names
  expect "{letters}".lines()[1] == "0      " + names.join("")
}

test "the overall test and spread play no part" {
  report = report_where(3, (a, b) => b - a == 2)
  verdict = each(Verdict.all)
  spread = report.spread else panic("the groups are large enough")
  changed = Report {
    ..report,
    overall: Comparison { ..report.overall, verdict },
    spread: SpreadComparison { ..spread, verdict },
  }

  expect changed.letters().groups.map(group => group.letters) == [["a"], ["a", "b"], ["b"]]
}

type Group = x | y | z

test "pairs may be in any order, either way round, or repeated" (
  extra: List<(Group, Group, Bool)>,
) {
  alike: List<(Group, Group, Bool)> = [(:z, :y, false), (:x, :z, false), (:y, :x, false)]
  pairs = extra.filter(((a, b, _)) => a != b) + alike
  groups = report_of(pairs.map(((a, b, differ)) => {
    ("{a.name}", "{b.name}", if differ { Verdict.significant } else { :not_significant })
  })).letters().groups

  expect groups.map(group => group.name)
    == Set.of(pairs.flat_map(((a, b, _)) => ["{a.name}", "{b.name}"])).keys()
  for one in groups {
    for other in groups {
      differ = pairs.any(((a, b, differs)) => {
        differs and [a.name, b.name].sorted() == [one.name[..], other.name[..]].sorted()
      })

      expect one.letters.any(letter => other.letters.has(letter)) == not differ
    }
  }
}

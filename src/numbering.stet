// Replaces labels with numbers from 0, in the order in which they first appear.

internal data Numbering<Label: Key + Copy + Owned> {
  labels: List<Label>,  // Each different label, at its number.
  numbers: List<Size>,  // The number of each item.
}

internal fn number<Label: Key + Copy + Owned>(items: [Label]) -> Numbering<Label> {
  claim result.numbers.size == items.size
  claim every at, item in items {
    result.numbers[at] < result.labels.size and result.labels[result.numbers[at]] == item
  }

  claim every a in 0..items.size {
    every b in 0..items.size {
      (result.numbers[a] == result.numbers[b]) == (items[a] == items[b])
    }
  }

  claim every place in 0..result.labels.size { result.numbers.has(place) }
  claim every a, one in result.labels {
    every b, other in result.labels { a == b or one != other }
  }

  var known = Map<Label, Size>(), labels = List<Label>(), numbers = List<Size>()
  for at, item in items {
    invariant numbers.size == at
    invariant every place, label in labels { known.get(label) == place }
    invariant every label, place in known { place < labels.size and labels[place] == label }

    if known.get(item) is some(number) {
      numbers.push(number)
    } else {
      known[item] = labels.size
      numbers.push(labels.size)
      labels.push(item)
    }
  }

  Numbering { labels, numbers }
}

expect number([7, 3, 7, 9]) == Numbering { labels: [7, 3, 9], numbers: [0, 1, 0, 2] }

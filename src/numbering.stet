// Numbers from 0, which stand for labels or for the places in a list.

// The places in a list of this size.
internal fn all_places(size: Size) -> List<Size> { List.filled_by(size, at => at) }

// For each label, in the order in which they first appear, the places that have it.
internal fn places_by_label<Label: Key + Copy + Owned>(labels: [Label]) -> List<List<Size>> {
  all_places(labels.size).group_by(at => labels[at]).values()
}

expect places_by_label([7, 3, 7, 9]) == [[0, 2], [1], [3]]

internal data Numbering<Label: Key + Copy + Owned> {
  labels: List<Label>,  // Each different label, at its number.
  numbers: List<Size>,  // The number of each item.
}

// Replaces labels with numbers, in the order in which they first appear.
internal fn number<Label: Key + Copy + Owned>(items: [Label]) -> Numbering<Label> {
  claim result.numbers.size == items.size
  claim every at, item in items {
    result.numbers[at] < result.labels.size and result.labels[result.numbers[at]] == item
  }

  claim every a in 0..items.size {
    every b in 0..items.size {
      (result.numbers[a] == result.numbers[b]) == (items[a] == items[b])
    }
  }

  claim every place in 0..result.labels.size { result.numbers.has(place) }
  claim every a, one in result.labels {
    every b, other in result.labels { a == b or one != other }
  }

  var known = Map<Label, Size>(), labels = List<Label>(), numbers = List<Size>()
  for at, item in items {
    invariant numbers.size == at
    invariant every place, label in labels { known.get(label) == place }
    invariant every label, place in known { place < labels.size and labels[place] == label }

    if known.get(item) is some(number) {
      numbers.push(number)
    } else {
      known[item] = labels.size
      numbers.push(labels.size)
      labels.push(item)
    }
  }

  Numbering { labels, numbers }
}

expect number([7, 3, 7, 9]) == Numbering { labels: [7, 3, 9], numbers: [0, 1, 0, 2] }

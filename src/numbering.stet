// Replaces labels with numbers from 0, in the order in which they first appear.

internal data Numbering<Label: Key + Copy + Owned> {
  labels: List<Label>,  // Each different label, at its number.
  numbers: List<Size>,  // The number of each item.
}

internal fn number<Label: Key + Copy + Owned>(items: [Label]) -> Numbering<Label> {
  var known = Map<Label, Size>(), labels = List<Label>(), numbers = List<Size>()
  for item in items {
    if known.get(item) is some(number) {
      numbers.push(number)
    } else {
      known[item] = labels.size
      numbers.push(labels.size)
      labels.push(item)
    }
  }

  Numbering { labels, numbers }
}

expect number([7, 3, 7, 9]) == Numbering { labels: [7, 3, 9], numbers: [0, 1, 0, 2] }

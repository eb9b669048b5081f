// Small generated designs, and the slowest and plainest account of which shuffles they allow.
import ./design { Design }

// With few groups and few kinds of visit, generated subjects often match.
pub type Group = Int where 0 <= it < 4

pub table Visits | blocks: Str {
  north          | "n"
  south          | "s"
  twice_north    | "nn"
  north_to_south | "ns"
  south_to_north | "sn"
}

pub data Subject { group: Group, visits: Visits }
pub type Subjects = List<Subject> where it.size <= 6

// The label of each sample.
pub data Labels { groups: List<Text>, blocks: List<Text>, subjects: List<Text> }

// Lists every first visit before any second one, so that a subject's samples aren't side by side.
pub fn labels_of(subjects: [Subject]) -> Labels {
  var labels = Labels { groups: [], blocks: [], subjects: [] }
  for visit in 0..2 {
    for at, subject in subjects {
      block = subject.visits.blocks.get(visit) else continue
      labels.groups.push("{subject.group}")
      labels.blocks.push("{block}")
      labels.subjects.push("{at}")
    }
  }

  labels
}

// None if there aren't two groups.
pub fn Labels.design(self) -> Design? {
  if Set.of(@groups).size < 2 { return none }
  Design.new(@groups, @blocks, @subjects)
}

// Names each sample's group by its first sample, so that two labelings of one split are equal.
pub fn split_of<T: Equal>(labeling: [T]) -> List<Int> {
  labeling.map(label => labeling.find(label) else panic("it's in the list"))
}

// Tries every order of the subjects, and keeps those in which each takes the place of one that was
// measured in the same blocks.
pub fn all_splits(subjects: [Subject]) -> Set<List<Int>> {
  visited = subjects.map(subject => subject.visits.blocks.bytes.sorted())
  var orders: List<List<Int>> = [[]]
  for place in 0..subjects.size {
    var longer = List<List<Int>>()
    for order in orders {
      for next in 0..subjects.size {
        if not order.has(next) and visited[next] == visited[place] { longer.push(order + [next]) }
      }
    }

    orders = longer
  }

  Set.of(orders.map(order => {
    moved =
      List.filled_by(order.size, at => Subject { ..subjects[at], group: subjects[order[at]].group })
    split_of(labels_of(moved).groups)
  }))
}

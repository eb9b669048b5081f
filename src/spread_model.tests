// The plainest account of the check of spread, as METHODS.md and NOTES.md describe it. It shares no
// code with the real one.
//
// Distances that aren't Euclidean have no coordinates. So a place is a weight for each sample, and
// the squared length of the way between two places comes from the distances.
import math
import ./distances { Distances }
import ./drawn { Observation }

// Each value, less the mean of those that have its label.
pub fn less_means(values: [F64], labels: [Size]) -> List<F64> {
  var totals = [0.0; 80], counts = [0.0; 80]
  for at, label in labels {
    totals[label] += values[at]
    counts[label] += 1.0
  }

  List.filled_by(values.size, at => values[at] - totals[labels[at]] / counts[labels[at]])
}

// Taking out the blocks' and the groups' means in turn closes in on the least-squares residuals.
pub fn less_effects(values: [F64], blocks: [Size], groups: [Size]) -> List<F64> {
  var left = copy values
  loop {
    next = less_means(less_means(left, blocks), groups)
    if math.sum_of_pairs(left, next, (a, b) => (a - b).abs()) < 1e-13 { return next }
    left = next
  }
}

// The mean of these samples, as a weight for each of `size`.
fn mean_of(members: [Size], size: Size) -> List<F64> {
  List.filled_by(size, at => if members.has(at) { 1.0 / F64(members.size) } else { 0.0 })
}

fn minus(a: [F64], b: [F64]) -> List<F64> { List.filled_by(a.size, at => a[at] - b[at]) }

fn samples_where(size: Size, is_wanted: fn(Size) -> Bool) -> List<Size> {
  List<Size>.filled_by(size, at => at).filter(is_wanted)
}

// The block that each sample is measured in. Pairs of one kind share one, and so do lone subjects.
pub fn measuring_blocks(all: [Observation]) -> List<Size> {
  kinds = all.map(one => {
    inside = all.filter(other => other.block == one.block)
    subjects = Set.of(inside.map(other => other.subject)).size
    groups = inside.map(other => other.group).sorted()
    is_tiny = subjects == 1 or (subjects == 2 and Set.of(groups).size == 2)
    if is_tiny { "holds {groups}" } else { "is {one.block}" }
  })

  kinds.map(kind => Size(kinds.find(kind) else panic("it's in the list")))
}

pub type PlainSpread {
  distances: Distances,
  largest: F64,
  subjects: List<Size>,
  blocks: List<Size>,
  observed: List<Size>,

  // The samples whose cell has two or more subjects, and for each block, the share of the way that
  // those cells are drawn together.
  drawn: List<Size> = [],
  pulls: Map<Size, F64> = Map(),
}

pub data PlainTrial {
  radii: List<F64?>,  // None for a sample that can't be measured.
  imaginary_count: Size,
  unexplained: F64,
  f: F64?,
  can_compare: Bool,
}

// `span` stands in for the largest distance, if it's larger.
pub fn PlainSpread.new(
  all: [Observation],
  take distances: Distances,
  span: F64 = 0.0,
) -> PlainSpread {
  var largest = span
  for a in 0..all.size {
    for b in 0..a { largest = max(largest, distances.get(a, b)) }
  }

  unmoved = PlainSpread {
    distances,
    largest,
    subjects: all.map(one => one.subject),
    blocks: measuring_blocks(all),
    observed: all.map(one => one.group),
  }

  drawn = samples_where(all.size, at => unmoved.subject_count(unmoved.cell_of(at)) >= 2)
  pulls = Map.of(drawn, at => (unmoved.blocks[at], unmoved.pull(unmoved.drawn_beside(at, drawn))))
  PlainSpread { ..unmoved, drawn, pulls }
}

fn PlainSpread.cell_of(self, sample: Size) -> List<Size> {
  samples_where(
    @blocks.size,
    at => @blocks[at] == @blocks[sample] and @observed[at] == @observed[sample],
  )
}

fn PlainSpread.drawn_beside(self, sample: Size, drawn: [Size]) -> List<Size> {
  drawn.filter(at => @blocks[at] == @blocks[sample])
}

// What brings the F of a block's cells against their subjects down to 1.
fn PlainSpread.pull(self, members: [Size]) -> F64 {
  size = @blocks.size
  cells = Set.of(members.map(at => @observed[at])).size
  if cells < 2 { return 0.0 }

  var between = 0.0, within = 0.0
  for at in members {
    cell = mean_of(@cell_of(at), size)
    own = mean_of(members.filter(other => @subjects[other] == @subjects[at]), size)
    between += @square(minus(cell, mean_of(members, size))) / F64(cells - 1)
    within += @square(minus(own, cell)) / F64(@subject_count(members) - cells)
  }

  if between <= max(within, 0.0) { 0.0 } else { 1.0 - (max(within, 0.0) / between).sqrt() }
}

// The weights that a way has once the cells are drawn together. Each of the other samples moves as
// its fitted place does.
fn PlainSpread.after_pulls(self, way: [F64]) -> List<F64> {
  var moved = minus(way, less_effects(way, @blocks, @observed))
  own = less_effects(
    @drawn.map(at => way[at]),
    @drawn.map(at => @blocks[at]),
    @drawn.map(at => @observed[at]),
  )
  for place, at in @drawn { moved[at] += own[place] }

  var weights = copy way
  for at in @drawn {
    toward = minus(mean_of(@drawn_beside(at, @drawn), way.size), mean_of(@cell_of(at), way.size))
    for other, edit weight in weights { weight += moved[at] * @pulls[@blocks[at]] * toward[other] }
  }

  weights
}

pub fn PlainSpread.is_within_blocks(self) -> Bool { Set.of(@blocks).size > 1 }

// The squared length of the way between two places, once the observed differences in place are
// taken out.
fn PlainSpread.square(self, way: [F64]) -> F64 {
  weights = less_effects(@after_pulls(way), @blocks, @observed)
  var total = 0.0
  for a, one in weights {
    for b in 0..a { total -= one * weights[b] * @distances.get(a, b).powi(2) }
  }

  total
}

fn PlainSpread.subject_count(self, members: [Size]) -> Size {
  Set.of(members.map(at => @subjects[at])).size
}

// A sample's squared distance to its center, after the correction.
fn PlainSpread.squared_radius(self, sample: Size, groups: [Size]) -> F64? {
  size = groups.size
  block = samples_where(size, at => @blocks[at] == @blocks[sample])
  cell = block.filter(at => groups[at] == groups[sample])
  own = cell.filter(at => @subjects[at] == @subjects[sample])
  place = mean_of([sample], size)
  count = F64(@subject_count(cell))
  center = if count > 1.0 {
    mean_of(cell, size)
  } else {
    minus(place, less_effects(place, @blocks, groups))
  }

  pull = math.sum_of(own, at => center[at])
  if count == 1.0 and (@subject_count(block) < 3 or pull > 1.0 - 1e-9) { return none }
  to_subject = @square(minus(mean_of(own, size), center))
  square = @square(minus(place, center)) - to_subject + to_subject / (1.0 - pull)
  is_at_center = (square.abs() * (1.0 - pull)).sqrt() <= 1e-7 * @largest
  if is_at_center { 0.0 } else { square }
}

fn PlainSpread.measured_samples(self) -> List<Size> {
  samples_where(@blocks.size, at => @squared_radius(at, @observed) is not none)
}

// Whether any that's measured is its group's only subject in its block.
pub fn PlainSpread.has_fitted_centers(self) -> Bool {
  @measured_samples().any(at => @subject_count(@cell_of(at)) == 1)
}

// Those that are measured in a block where another group is too.
pub fn PlainSpread.compared_samples(self) -> List<Size> {
  measured = @measured_samples()
  measured.filter(
    at => measured.any(other => @blocks[other] == @blocks[at] and @observed[other] != @observed[at])
  )
}

pub fn PlainSpread.trial(self, groups: [Size]) -> PlainTrial {
  squares = List.filled_by(groups.size, at => @squared_radius(at, groups))
  radii = squares.map(found => found.map(square => max(square, 0.0).sqrt()))
  measured = samples_where(groups.size, at => radii[at] is not none)
  values = radii.filter_map(radius => radius)
  blocks = measured.map(at => @blocks[at])
  labels = measured.map(at => groups[at])

  total = math.sum_of(less_means(values, blocks), left => left * left)
  within = math.sum_of(less_effects(values, blocks, labels), left => left * left)

  // The degrees of freedom are how much of a change in each sample alone is left in its residual.
  within_freedom = math.sum(List.filled_by(values.size, at => {
    less_effects(mean_of([at], values.size), blocks, labels)[at]
  })).round()

  between_freedom = F64(values.size - Set.of(blocks).size) - within_freedom

  is_all_between = within < 1e-15
  PlainTrial {
    radii,
    imaginary_count: squares.count(square => square is some(value) and value < 0.0),
    unexplained: if total < 1e-15 { 1.0 } else if is_all_between { 0.0 } else { within / total },
    f: if is_all_between or between_freedom == 0.0 {
      none
    } else {
      (total - within) / between_freedom / (within / within_freedom)
    },
    can_compare: between_freedom > 0.0,
  }
}

// Tests whether some groups are more scattered than others inside the blocks that they share.
//
// A sample's radius is its distance to the center of its cell, which is its group in its block
// (layout.stet). The radii get an analysis of variance by block and group. So neither where a block
// is nor how scattered it is counts for or against the groups that it holds most of.
//
// The shuffles are of samples from which the differences in place have been taken out
// (residuals.stet). Each trial finds its own centers again.

import math
import random
import ./design { Design }
import ./distances { Squares }
import ./layout { Layout, cells_of }
import ./numbering { all_places }
import ./probability { Evidence, Probability, no_evidence, one_in }
import ./residuals { residuals_of }
import ./shuffles { tried }
import ./spread {
  Dispersion, Rounding, Stay, Sums, fewest_for_accuracy, moving_noise, stays_of, test_spread,
}
import ./ties { counts_ties_as_one }
import ./trials { Options, Ranking, Tolerance, rank_observed, trials_of }
import ./two_way { Cell, add_scaled }

// This is wider than in trials.stet. Small cells make many ties, and the radii are worked out from
// squared distances that can be millions of times as large as theirs.
const radii_tie_share = 1e-7

// Made-up distances are all near 1, so rounding moves what comes of them by far less than this.
const made_up_noise = 1e-10

// Ties are estimated from enough trials to find this many if their share is the significance, which
// makes the estimate good to about a tenth there.
internal const ties_for_estimate = 100.0

// Scatters settle in a few dozen rounds, unless only a tiny share of the samples links two groups.
const most_fitting_rounds = 10_000

// The radius and the cell of each sample that could be measured in a trial.
data Radii { values: List<F64>, cells: List<Cell>, imaginary_count: Size }

// `blocks` are those that spread is measured in. There may be just one.
internal fn test_spread_among(
  squares: Squares,
  design: Design,
  blocks: [Size],
  options: Options,
) -> Dispersion {
  if blocks.any(block => block != blocks[0]) {
    test_spread_in_blocks(squares, design, blocks, options)
  } else {
    test_spread(squares, design, options)
  }
}

fn test_spread_in_blocks(
  squares: Squares,
  design: Design,
  blocks: [Size],
  options: Options,
) -> Dispersion {
  claim result.is_within_blocks
  claim if Layout(design, blocks).measured_cells.between_freedom() == 0 {
    result.evidence == no_evidence
  } else {
    result.evidence.p.out_of == tried(design.possible_shuffles(), options.trials)
      and counts_ties_as_one(result.evidence.possible_shuffles, design.possible_shuffles(), options)
  }

  layout = Layout(design, blocks)
  matrix = residuals_of(squares, design, layout)
  stays = stays_of(squares, design, blocks)
  observed = measure(matrix, layout, stays, [design.labeling()])[0]
  sums = observed.sums(layout)
  between_freedom = layout.measured_cells.between_freedom()
  within_freedom = layout.measured_cells.within_freedom(observed.values.size)
  f = (sums.between / F64(between_freedom)) / (sums.within / F64(within_freedom))

  evidence = if between_freedom == 0 {
    no_evidence
  } else {
    share = max(radii_tie_share, Rounding(matrix, squares.error).share_of_score)
    ranking = rank_observed(
      design,
      options,
      Tolerance { share },
      batch => measure(matrix, layout, stays, batch).map(radii => radii.sums(layout).unexplained()),
      _ => false,
    )

    lowest = lowest_for_trials(design, layout, options, ranking)
    Evidence {
      ..ranking.evidence(shuffles_told_apart(design, layout, options, lowest)),
      lowest_p: lowest,
    }
  }

  Dispersion {
    scatters: observed.scatters(layout).map(mean => mean.map(x => x * squares.unit)),
    imaginary_count: observed.imaginary_count,
    f: if f.is_finite() { f } else { none },
    evidence,
    is_rough: design.subject_counts().any(count => count < fewest_for_accuracy)
      or layout.compared_subjects(design).any(count => 0 < count < fewest_for_accuracy),
    is_within_blocks: true,
    has_fitted_centers: layout.has_fitted_centers(),
  }
}

// How unusual the observed spread is if the groups are left where they are. The blocks' effects
// have to have been taken out, and there may be just one block. A trial ties if the groups' share
// of its radii's variation is within `leeway` of the observed one, as a share of that.
internal fn rank_as_they_are(
  squares: Squares,
  design: Design,
  blocks: [Size],
  options: Options,
  leeway: F64,
) -> Probability {
  layout = Layout(design, blocks)
  matrix = squares.full_matrix()
  stays = stays_of(squares, design, blocks)
  rank_observed(
    design,
    options,
    Tolerance { share: leeway, amount: radii_tie_share },
    batch => measure(matrix, layout, stays, batch)
      .map(radii => radii.sums(layout).unexplained() - 1.0),
    _ => false,
  ).p
}

// The share of the trials that tie with the observed one whatever the data. That takes as long
// again to find, so with random trials it's only done if such ties may have kept them from being
// significant. The real ties are already counted, and usually rule that out.
fn lowest_for_trials(
  design: Design,
  layout: Layout,
  options: Options,
  real: Ranking,
) -> Probability {
  claim result.out_of == real.lowest_p.out_of and result.count >= real.lowest_p.count

  may_decide = one_in(options.trials).value() <= options.significance < real.ties.value()
  if not may_decide and design.possible_shuffles() != real.p.out_of { return real.lowest_p }
  count = share_always_tied(design, layout, options).count
  Probability { ..real.lowest_p, count: max(count, real.lowest_p.count) }
}

// The design's possible shuffles, with those that no data could tell apart counted as one. `lowest`
// is the share of the trials that are known to be such.
//
// Spread ignores much that the design doesn't. If a and b have three samples each in the only block
// that they share, swapping them there never changes F, even if a has more samples elsewhere.
fn shuffles_told_apart(
  design: Design,
  layout: Layout,
  options: Options,
  lowest: Probability,
) -> Int? {
  proved require lowest.out_of == tried(design.possible_shuffles(), options.trials)

  claim counts_ties_as_one(result, design.possible_shuffles(), options)

  // Rounding down can't promise a lower probability than the ties allow.
  possible = design.possible_shuffles()
  trials = options.trials
  if possible is some(all) and all <= trials { return all / lowest.count }

  // Otherwise it's an estimate, so it's only made if such ties kept these trials from being
  // significant.
  significance = options.significance
  if one_in(trials).value() > significance or lowest.value() <= significance { return possible }

  enough = max(trials, (ties_for_estimate / significance).to_int_clamped(1, Int.max_value()))
  always = share_always_tied(design, layout, Options { ..options, trials: enough })
  told_apart = always.out_of / always.count
  if one_in(told_apart).value() > significance { told_apart } else { possible }
}

// The share of the trials that tie with the observed one on made-up distances, which are all
// different.
fn share_always_tied(design: Design, layout: Layout, options: Options) -> Probability {
  claim result.out_of == tried(design.possible_shuffles(), options.trials)

  var rng = random.new(0)
  squares = Squares {
    rows: List.filled_by(design.size(), b => List.filled_by(b, _ => 1.0 - rng.float() / 4.0)),
    unit: 1.0,
  }

  matrix = residuals_of(squares, design, layout)
  stays = stays_of(squares, design, layout.blocks)
  observed = measure(matrix, layout, stays, [design.labeling()])[0].angle(layout)
  rank_observed(
    design,
    options,
    Tolerance {},
    batch => measure(matrix, layout, stays, batch)
      .map(radii => if (radii.angle(layout) - observed).abs() <= made_up_noise {
        0.0
      } else {
        1.0
      }),
    _ => false,
  ).p
}

// The radii under each of a batch of labelings.
fn measure(
  matrix: [List<F64>],
  layout: Layout,
  stays: [Stay],
  labelings: [List<Size>],
) -> List<Radii> {
  group_count = layout.gauges[0].size
  cells = labelings.map(labeling => cells_of(layout.blocks, labeling))
  by_cell = trials_of(
    matrix,
    cells.map(all => all.map(cell => Size(cell.block * group_count + cell.group))),
  )

  // These take several times as long as the cells' sums, and most designs don't need them.
  by_group = if layout.has_fitted_centers() {
    sums_by_group(matrix, labelings, group_count)
  } else {
    labelings.map(_ => List<List<F64>>())
  }

  List.filled_by(labelings.size, at => {
    squares = squares_to_centers(layout, cells[at], by_cell[at].group_sums, by_group[at])
    radii_of(layout, stays, cells[at], squares)
  })
}

// For each labeling and each group, the sum of that group's rows of the matrix.
fn sums_by_group(
  matrix: [List<F64>],
  labelings: [List<Size>],
  group_count: Size,
) -> List<List<List<F64>>> {
  var sums = List.filled(labelings.size, List.filled(group_count, List.filled(matrix.size, 0.0)))
  for sample, row in matrix {
    for at, labeling in labelings { add_scaled(edit sums[at][labeling[sample]], row, 1.0) }
  }

  sums
}

// A sample's squared distance to a weighted mean of samples is its mean squared distance to them,
// less half their mean squared distance to each other. That can be negative, as in spread.stet.
//
// `to_cell` has the sum of each sample's squared distances to its own cell, and `to_group` to each
// group.
fn squares_to_centers(
  layout: Layout,
  cells: [Cell],
  to_cell: [F64],
  to_group: [List<F64>],
) -> List<F64> {
  var cell_totals = layout.gauges.map(row => List.filled(row.size, 0.0))
  var group_totals = to_group.map(_ => List.filled(to_group.size, 0.0))
  for at, cell in cells {
    cell_totals[cell.block][cell.group] += to_cell[at]
    for group, sums in to_group { group_totals[group][cell.group] += sums[at] }
  }

  List.filled_by(cells.size, at => match layout.gauge(cells[at]).center {
    :centroid(size) => {
      among = cell_totals[cells[at].block][cells[at].group] / (size * size)
      to_cell[at] / size - among / 2.0
    }
    :fitted(weights) => {
      to = math.sum_of_pairs(weights, to_group, (weight, sums) => weight * sums[at])
      among =
        math.sum_of_pairs(weights, group_totals, (weight, row) => weight * math.dot(weights, row))
      to - among / 2.0
    }
    :unknown => 0.0  // `radii_of` leaves these out.
  })
}

// Undoes each subject's pull on its center.
fn radii_of(layout: Layout, stays: [Stay], cells: [Cell], squares: [F64]) -> Radii {
  var radii = Radii { values: [], cells: [], imaginary_count: 0 }
  for stay in stays {
    cell = cells[stay.samples[0]]
    gauge = layout.gauge(cell)
    if gauge.center is :unknown { continue }

    pull = F64(stay.samples.size) * gauge.leverage
    hidden = stay.hidden_by(pull, squares)
    least = moving_noise / (1.0 - pull)
    for at in stay.samples {
      square = squares[at] + hidden
      if square < -least { radii.imaginary_count += 1 }
      radii.values.push(if square <= least { 0.0 } else { square.sqrt() })
      radii.cells.push(cell)
    }
  }

  radii
}

fn Radii.sums(self, layout: Layout) -> Sums {
  fit = layout.measured_cells.fit(@values, @cells)
  Sums(fit.between, math.dot(fit.residuals, fit.residuals), @values)
}

// An angle that grows with F. It follows the radii and not their squares, so unlike F it doesn't
// make two trials much more alike when both are near 0.
fn Radii.angle(self, layout: Layout) -> F64 {
  fit = layout.measured_cells.fit(@values, @cells)
  length_of(fit.between).atan2(length_of(math.dot(fit.residuals, fit.residuals)))
}

// The root of a sum of squares from made-up distances, or 0 if that's only rounding.
fn length_of(sum: F64) -> F64 {
  if sum <= made_up_noise * made_up_noise { 0.0 } else { sum.sqrt() }
}

// Each group's mean radius, if it has any, as it would be if the blocks held the groups evenly.
//
// A block that's more scattered multiplies its groups' radii, so this fits a factor to each block
// and each group in turn (iterative proportional fitting). The effects that F tests are added
// instead, and could give a negative scatter.
fn Radii.scatters(self, layout: Layout) -> List<F64?> {
  blocks = @cells.map(cell => cell.block)
  groups = @cells.map(cell => cell.group)
  var block_factors = List.filled(layout.gauges.size, 1.0)
  var group_factors = List.filled(layout.gauges[0].size, 0.0)
  for _ in 0..most_fitting_rounds {
    before = group_factors
    group_factors = ratios(@values, blocks.map(block => block_factors[block]), groups, before.size)
    block_factors =
      ratios(@values, groups.map(group => group_factors[group]), blocks, block_factors.size)
    if math.sum_of_pairs(before, group_factors, (a, b) => (a - b).abs())
        <= 1e-12 * math.sum(before) {
      break
    }
  }

  // The factors only have a meaning beside those of groups that blocks link them to.
  sets = linked_sets(@cells, group_factors.size)
  scales = ratios(
    @values,
    groups.map(group => group_factors[group]),
    groups.map(group => sets[group]),
    sets.size,
  )
  List.filled_by(group_factors.size, group => if groups.has(group) {
    some(scales[sets[group]] * group_factors[group])
  } else {
    none
  })
}

// A label for each group. Two have the same one if they share a block, or a chain of groups does.
fn linked_sets(cells: [Cell], group_count: Size) -> List<Size> {
  var sets = all_places(group_count), first_in = Map<Size, Size>()
  for cell in cells {
    kept = sets[first_in.get_or_insert(cell.block, cell.group)]
    joined = sets[cell.group]
    if joined != kept {
      sets = sets.map(set => if set == joined { kept } else { set })
    }
  }

  sets
}

// For each label, the ratio of its samples' total radius to the total that's expected of them.
fn ratios(radii: [F64], expected: [F64], labels: [Size], label_count: Size) -> List<F64> {
  var totals = List.filled(label_count, (0.0, 0.0))
  for at, label in labels {
    totals[label].0 += radii[at]
    totals[label].1 += expected[at]
  }

  totals.map(((found, due)) => ratio(found, due))
}

// Nothing is expected only where nothing is found.
fn ratio(found: F64, expected: F64) -> F64 {
  if found == 0.0 { 0.0 } else { found / expected }
}

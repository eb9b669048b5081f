// Finds the shuffles that a check of spread inside blocks can't tell from the observed one.
//
// Spread ignores much that the design doesn't. If a and b have three samples each in the only block
// that they share, swapping them there never changes F, even if a has more samples elsewhere.
// There's no formula for all such ties, so they're found by running the trials on made-up
// distances.

import math
import random
import ./design { Design }
import ./distances { Squares }
import ./layout { Layout }
import ./probability { Evidence, Probability, one_in }
import ./radii { Radii, measure }
import ./residuals { residuals_of }
import ./shuffles { tried }
import ./spread { stays_of }
import ./ties { counts_ties_as_one, ties_for_estimate }
import ./trials { Options, Ranking, Tolerance, rank_observed }

// Made-up distances are all near 1, so rounding moves what comes of them by far less than this.
const made_up_noise = 1e-10

// What the real data's ranking shows, once such ties are allowed for.
internal fn with_spread_ties(
  real: Ranking,
  design: Design,
  layout: Layout,
  options: Options,
) -> Evidence {
  proved require real.lowest_p.out_of == tried(design.possible_shuffles(), options.trials)

  lowest_p = lowest_for_trials(design, layout, options, real)
  Evidence { ..real.evidence(shuffles_for_spread(design, layout, options, lowest_p)), lowest_p }
}

// The share of the trials that tie with the observed one whatever the data. That takes as long
// again to find, so with random trials it's only done if such ties may have kept them from being
// significant. The real ties are already counted, and usually rule that out.
fn lowest_for_trials(
  design: Design,
  layout: Layout,
  options: Options,
  real: Ranking,
) -> Probability {
  claim result.out_of == real.lowest_p.out_of and result.count >= real.lowest_p.count

  may_decide = one_in(options.trials).value() <= options.significance < real.ties.value()
  if not may_decide and design.possible_shuffles() != real.p.out_of { return real.lowest_p }
  count = share_always_tied(design, layout, options).count
  Probability { ..real.lowest_p, count: max(count, real.lowest_p.count) }
}

// The design's possible shuffles, with those that no data could tell apart counted as one. `lowest`
// is the share of the trials that are known to be such.
fn shuffles_for_spread(
  design: Design,
  layout: Layout,
  options: Options,
  lowest: Probability,
) -> Int? {
  proved require lowest.out_of == tried(design.possible_shuffles(), options.trials)

  claim counts_ties_as_one(result, design.possible_shuffles(), options)

  // Rounding down can't promise a lower probability than the ties allow.
  possible = design.possible_shuffles()
  trials = options.trials
  if possible is some(all) and all <= trials { return all / lowest.count }

  // Otherwise it's an estimate, so it's only made if such ties kept these trials from being
  // significant.
  significance = options.significance
  if one_in(trials).value() > significance or lowest.value() <= significance { return possible }

  enough = max(trials, (ties_for_estimate / significance).to_int_clamped(1, Int.max_value()))
  always = share_always_tied(design, layout, Options { ..options, trials: enough })
  told_apart = always.out_of / always.count
  if one_in(told_apart).value() > significance { told_apart } else { possible }
}

// The share of the trials that tie with the observed one on made-up distances, which are all
// different.
fn share_always_tied(design: Design, layout: Layout, options: Options) -> Probability {
  claim result.out_of == tried(design.possible_shuffles(), options.trials)

  var rng = random.new(0)
  squares = Squares {
    rows: List.filled_by(design.size(), b => List.filled_by(b, _ => 1.0 - rng.float() / 4.0)),
    unit: 1.0,
  }

  matrix = residuals_of(squares, design, layout)
  stays = stays_of(squares, design, layout.blocks)
  rank_observed(
    design,
    options,
    Tolerance { share: 0.0, amount: made_up_noise },
    batch => measure(matrix, layout, stays, batch).map(radii => angle_of(radii, layout)),
    _ => false,
  ).ties
}

// An angle that grows with F. It follows the radii and not their squares, so unlike F it doesn't
// make two trials much more alike when both are near 0.
fn angle_of(radii: Radii, layout: Layout) -> F64 {
  fit = layout.measured_cells.fit(radii.values, radii.cells)
  length_of(fit.between).atan2(length_of(math.dot(fit.residuals, fit.residuals)))
}

// The root of a sum of squares from made-up distances, or 0 if that's only rounding.
fn length_of(sum: F64) -> F64 {
  if sum <= made_up_noise * made_up_noise { 0.0 } else { sum.sqrt() }
}

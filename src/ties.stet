// Shuffles that tie with the observed one whatever the data.
//
// No data can beat such a shuffle. So each one among the trials raises a test's `lowest_p`, and
// they count as one in its `possible_shuffles`. In every test, a trial ties if it repeats the
// observed labeling, and `count_ties` counts those. Some tests have other ties too:
//
//     Test of                  Found among the trials by  Counted among all shuffles by
//     groups, in blocks        a Probe                    block_ties.stet
//     groups, with covariates  a Probe, and its weights   covariate_ties.stet
//     spread, in blocks        spread_ties.stet           spread_ties.stet
//
// A pair is a test of its groups, and so is spread from the distances inside the groups. Covariates
// can also put spread out of reach without any ties, which spread_reach.stet looks for afterward.

import random
import ./design { Design }
import ./shuffles { tried }
import ./trials { Options }

// Ties are estimated from enough trials to find this many if their share is the significance, which
// makes the estimate good to about a tenth there.
internal const ties_for_estimate = 100.0

// A group that the observed fit can't match has a sum of residuals this small about once in a
// million made-up measurements, so a few of them rule out a mistake.
const least_sum = 1e-6
const measurements = 3

// A count is never above the design's. Unless every shuffle was tried, it's only below it if that
// puts the significance out of reach.
internal spec fn counts_ties_as_one(count: Int?, of_design: Int?, options: Options) -> Bool {
  if count == of_design { return true }
  own = count else return false
  most = of_design else Int.max_value()
  1 <= own <= most
    and (of_design == tried(of_design, options.trials) or 1.0 / F64(own) > options.significance)
}

// Whether a labeling splits the samples as the observed one does, whatever it calls the groups.
internal spec fn is_repeat(labeling: [Size], observed: [Size]) -> Bool {
  labeling.size == observed.size and every a in 0..observed.size {
    every b in 0..observed.size { (labeling[a] == labeling[b]) == (observed[a] == observed[b]) }
  }
}

// How many of the labelings repeat the observed one, or are other ties by the test's own rule.
internal fn count_ties(
  labelings: [List<Size>],
  observed: [Size],
  always_ties: pure fn([Size]) -> Bool,
) -> Size {
  claim labelings.count(labeling => is_repeat(labeling, observed)) <= result <= labelings.size

  leaders = leaders_in(observed)
  var count: Size = 0
  for done, labeling in labelings {
    invariant labelings[..done].count(each => is_repeat(each, observed)) <= count <= done

    if follows(labeling, leaders) or always_ties(labeling) { count += 1 }
  }

  count
}

// For each sample, the first in its group.
fn leaders_in(labeling: [Size]) -> List<Size> {
  claim result.size == labeling.size
  claim every at, leader in result { labeling.get(leader) == labeling[at] }

  labeling.map(group => Size(labeling.find(group) else panic("it's in the list")))
}

// Whether each sample is in its leader's group. No group is empty, so then no two have merged.
fn follows(labeling: [Size], leaders: [Size]) -> Bool {
  claim result == every at, leader in leaders { labeling.get(at) == labeling.get(leader) }

  every at, leader in leaders { labeling[at] == labeling[leader] }
}

// A quick test of whether one labeling fits nothing that the observed one doesn't. It has what the
// observed fit leaves of some made-up measurements.
internal type Probe { residuals: List<List<F64>>, group_count: Size }

internal fn Probe.new(design: Design, residuals_of: fn([F64]) -> List<F64>) -> Probe {
  var rng = random.new(0)
  Probe {
    residuals: List.filled_by(
      measurements,
      _ => residuals_of(design.samples.map(_ => rng.normal())),
    ),
    group_count: design.group_names.size,
  }
}

internal fn Probe.fits_nothing_new(self, labeling: [Size]) -> Bool {
  @residuals.all(residuals => {
    var sums = List.filled(@group_count, 0.0)
    for at, group in labeling { sums[group] += residuals[at] }
    sums.all(sum => sum.abs() < least_sum)
  })
}

// Checks spread once the covariates' effects are taken out (adjustment.stet).
//
// A sample that the fit matches exactly is at its center whatever the data, so it would make its
// group look tight. The check is of the other samples, as if they were the whole study.

import ./adjustment { Adjustment }
import ./block_spread { test_spread_among }
import ./design { Design }
import ./layout { blocks_for_spread }
import ./numbering { all_places, number }
import ./probability { no_evidence }
import ./regression { Regression }
import ./selection { Selection }
import ./spread { Dispersion, fewest_subjects }
import ./spread_reach { with_reach }
import ./trials { Options }

// Whether the covariates add anything to the groups and spread's own blocks.
internal fn adds_to_spread(selection: Selection) -> Bool {
  if selection.covariates.is_empty() { return false }
  design = selection.design
  fit = Regression(blocks_for_spread(design), design.labeling(), selection.columns())
  not fit.directions.is_empty()
}

internal fn test_spread_with_covariates(selection: Selection, options: Options) -> Dispersion {
  claim not result.is_from_inside_groups

  design = selection.design
  all_blocks = blocks_for_spread(design)
  var kept = all_places(design.size()), matched_count = 0

  // Leaving samples out changes the fit, so that it may match others.
  loop {
    decreases kept.size

    narrowed = design.among(kept) else return nothing_to_compare(design, matched_count)

    // Pairs that are no longer alike are parted, but what's left of a larger block isn't a pair.
    own_blocks = blocks_for_spread(narrowed)
    blocks = number(List.filled_by(kept.size, at => (all_blocks[kept[at]], own_blocks[at]))).numbers
    originals = kept.map(at => selection.samples[at])
    rest = Selection { ..selection, samples: originals, design: narrowed }
    adjustment = Adjustment(narrowed, blocks, rest.columns())
    matched = Set.of(adjustment.matched().map(at => kept[at]))
    if matched.is_empty() {
      dispersion = test_adjusted(rest, adjustment, blocks, options)
      scatters =
        design.group_names.map(name => dispersion.scatters[try narrowed.group_names.find(name)])
      return Dispersion { ..dispersion, scatters, matched_count }
    }

    matched_count += matched.size
    kept = in_large_groups(design, kept.filter(at => not matched.has(at)))
  }
}

fn test_adjusted(
  selection: Selection,
  adjustment: Adjustment,
  blocks: [Size],
  options: Options,
) -> Dispersion {
  design = selection.design
  squares = adjustment.apply(selection.squares())
  found = test_spread_among(squares, design, blocks, options)
  evidence = with_reach(found.evidence, design, options, (made_up, asked) => {
    test_spread_among(adjustment.apply(made_up), design, blocks, asked).evidence
  })

  Dispersion { ..found, evidence }
}

// Those of these samples whose groups have enough subjects among them.
fn in_large_groups(design: Design, samples: [Size]) -> List<Size> {
  var counts = List.filled(design.group_names.size, 0)
  for subject in Set.of(samples.map(at => design.samples[at].subject)) {
    counts[design.subject_groups[subject]] += 1
  }

  labeling = design.labeling()
  samples.filter(at => counts[labeling[at]] >= fewest_subjects)
}

fn nothing_to_compare(design: Design, matched_count: Size) -> Dispersion {
  Dispersion {
    scatters: List<F64?>.filled(design.group_names.size, none),
    imaginary_count: 0,
    f: none,
    evidence: no_evidence,
    is_rough: false,
    matched_count,
  }
}

// All of a study's results together, and how they read.

part lettering, proofs/lettering

import unicode
import ./cliques { Clique, cover, is_full, is_likeness, shared }
import ./probability { Probability, Significance, Verdict }
import ./results { Comparison, PairComparison, SpreadComparison }
import ./variation { Obstacle }

pub data Report {
  significance: Significance,
  overall: Comparison,
  pairs: List<PairComparison>,
  spread: SpreadComparison?,    // None unless two groups have at least three subjects.
  covariates: List<Text> = [],  // The names of those that were held equal.
}

pub Report is Shown {
  fn text(self) -> Text {
    var sections = [
      overall_text(@overall, @significance, @covariates),
      pairs_text(@pairs),
      spread_text(@spread, @covariates),
    ]
    if @overall.verdict is :significant and @spread?.verdict == :significant {
      sections[2].add("\nThe groups may differ only in spread, and not in where they sit.")
    }

    sections.join("\n\n")
  }
}

fn overall_text(overall: Comparison, significance: Significance, covariates: [Text]) -> Text {
  verdict = verdict_text(overall.verdict, overall.obstacle)
  test = if overall.obstacle is none {
    ratio_text("pseudo-F", overall.pseudo_f) + probability_text(overall.p, overall.is_exact)
  } else {
    "p = {overall.p}"
  }

  """
    Difference between groups, at the {significance} level: {verdict}
    {shares_text(overall, covariates)}
    {test}{places_text(overall, covariates)}
    """
}

// This is about the pairs and spread too.
fn places_text(overall: Comparison, covariates: [Text]) -> Text {
  if not overall.may_depend_on_places { return "" }
  var causes = List<Text>()
  if overall.is_within_blocks { causes.push("on where the blocks sit") }
  if not covariates.is_empty() { causes.push("on the covariates' effects") }
  "\nThe distances aren't Euclidean, so this study's results can depend {causes.join(" and ")}."
}

fn shares_text(overall: Comparison, covariates: [Text]) -> Text {
  place = if overall.is_within_blocks { " inside the blocks" } else { "" }
  if covariates.is_empty() {
    return "The labels explain {percent(overall.explained)} of the variation{place}."
  }

  names = covariates.join(", ")
  held = if overall.is_within_blocks { "blocks and covariates" } else { "covariates" }
  """
    The covariates ({names}) explain {percent(overall.explained_by_covariates)} of the variation{place}.
    The labels explain {percent(overall.explained)} of the variation that the {held} leave.
    """
}

fn verdict_text(verdict: Verdict, obstacle: Obstacle?) -> Text {
  if obstacle is some(reason) { reason.phrase } else { verdict.phrase }
}

fn pairs_text(pairs: [PairComparison]) -> Text {
  var rows: List<List<Text>> = [["Pair", "Explained", "p", "Adjusted p"]]
  for pair in pairs {
    rows.push([
      "{pair.first} / {pair.second}",
      percent(pair.explained),
      "{pair.unadjusted_p}",
      "{pair.adjusted_p}",
      verdict_text(pair.verdict, pair.obstacle),
    ])
  }

  unicode.format_table(rows, [:left, :right, :right, :right]).trim_end()
}

fn spread_text(checked: SpreadComparison?, covariates: [Text]) -> Text {
  spread = checked
    else return "Difference in spread: not tested, as that takes two groups of at least three subjects"
  var rows: List<List<Text>> = [["Group", "Mean distance to centroid"]]
  for scatter in spread.scatters {
    rows.push([scatter.group, three_digits(scatter.mean_distance)])
  }

  for group in spread.left_out { rows.push([group, "too small to test"]) }

  var lines: List<Text> = [
    "Difference in spread: {spread.verdict.phrase}",
    ratio_text("F", spread.f) + probability_text(spread.p, spread.is_exact),
    unicode.format_table(rows, [:left, :right]).trim_end(),
  ]

  if not covariates.is_empty() {
    lines.push("The covariates' effects were taken out before spread was measured.")
  }

  if spread.matched_count > 0 {
    samples = spread.matched_count.with_noun("sample", "samples")
    lines.push("That fit matches {samples} exactly, which had to be left out.")
  }

  if spread.is_within_blocks {
    lines.push("Spread is measured and compared within each block.")
  }

  if spread.is_from_inside_groups {
    lines.push("This p compares only the distances inside each group, and doesn't come from F.")
  }

  if not spread.left_out_of_p.is_empty() {
    lines.push("It leaves out these groups, which have too few: {spread.left_out_of_p.join(", ")}.")
  }

  if spread.is_rough {
    place = if spread.is_within_blocks { " where it can be compared" } else { "" }
    lines.push("A group has fewer than eight subjects{place}, so this p may be too low.")
  }

  if spread.is_fragile {
    lines.push(
      "An outlier or data such as yes/no may be behind this result, so this p may be too low."
    )
  }

  if spread.has_fitted_centers {
    lines.push(
      "A group has just one subject in some block, so an effect that differs from block to block can look like spread."
    )
  }

  if spread.imaginary_count > 0 {
    samples = spread.imaginary_count.with_noun("sample", "samples")
    lines.push("The distances aren't Euclidean, so {samples} had to be counted as at the centroid.")
  }

  lines.join("\n")
}

fn ratio_text(name: Str, ratio: F64?) -> Text {
  if ratio is some(value) { "{name} = {value.to_fixed(2)}, " } else { "" }
}

fn probability_text(p: Probability, is_exact: Bool) -> Text {
  source = if is_exact { "every possible shuffle" } else { "random shuffles" }
  "p = {p} ({p.count.with_commas()} of {p.out_of.with_commas()}, from {source})"
}

fn percent(share: F64) -> Text { "{(100.0 * share).round_to(1).to_fixed(1)}%" }

// Distances can be in any unit, so no fixed number of places suits them.
fn three_digits(distance: F64) -> Text {
  if distance == 0.0 { return "0" }
  distance.to_fixed((2.0 - distance.log10().floor()).to_int_clamped(0, 100))
}

// Probabilities, kept as exact fractions, and what they say about significance.

// The largest probability that counts as significant, such as 0.05.
pub type Significance = F64 where 0.0 < it < 1.0

// `count` of `out_of` trials were at least as extreme as the observed one, which is among them.
pub data Probability { count: Int, out_of: Int } where 1 <= count <= out_of

// This rounds only once, so 1 in 20 is exactly the 0.05 that a caller writes.
pub fn Probability.value(self) -> F64 {
  claim result > 0.0

  F64(@count) / F64(@out_of)
}

internal proof fn certain_is_one(p: Probability) {
  claim if p.count == p.out_of { p.value() == 1.0 }
}

internal fn Probability.is_below(self, other: Probability) -> Bool {
  claim result == (@count * other.out_of < other.count * @out_of)

  i128(@count) * other.out_of < i128(other.count) * @out_of
}

// Shows at least two significant digits, so that a small probability never reads as zero.
pub Probability is Shown {
  fn text(self) -> Text {
    leading_zeros = "{(@out_of - 1) / @count}".size - 1
    @value().to_fixed(max(4, leading_zeros + 2))
  }
}

pub table Verdict  | phrase: Str {
  significant      | "significant"
  not_significant  | "not significant"

  // No data could have been significant under this design, so this says nothing about the groups.
  too_few_shuffles | "undecided: the design has too few possible shuffles"

  // The design has enough shuffles, but no data could have been significant with those tried.
  too_few_trials   | "undecided: too few trials were asked for"
}

// What a test's trials showed, beside the best that any data could have done.
internal data Evidence {
  p: Probability,
  lowest_p: Probability,    // No data could have given a lower `p` with these trials.
  possible_shuffles: Int?,  // None if the design has too many to count.
  is_exact: Bool,           // Whether every possible shuffle was tried.
} where lowest_p.out_of == p.out_of

// For a test that has nothing to compare. No shuffle can be told from another, so they count as
// one.
internal const no_evidence = Evidence {
  p: one_in(1),
  lowest_p: one_in(1),
  possible_shuffles: 1,
  is_exact: true,
}

internal fn Evidence.verdict(self, significance: Significance) -> Verdict {
  verdict_for(@p, @lowest_p, @possible_shuffles.map(possible => one_in(possible)), significance)
}

// Takes a probability, and the lowest that the trials and the design allow.
internal fn verdict_for(
  p: Probability,
  for_trials: Probability,
  for_design: Probability?,
  significance: Significance,
) -> Verdict {
  if for_design is some(lowest) and lowest.value() > significance { return :too_few_shuffles }
  if for_trials.value() > significance { return :too_few_trials }
  if p.value() <= significance { :significant } else { :not_significant }
}

internal fn one_in(out_of: Int) -> Probability { Probability { count: 1, out_of } }

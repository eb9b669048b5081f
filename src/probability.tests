fn verdict(count: Int, out_of: Int, possible_shuffles: Int?) -> Verdict {
  p = Probability { count, out_of }
  Evidence { p, lowest_p: one_in(out_of), possible_shuffles, is_exact: false }.verdict(0.05)
}

test verdict {
  1, 20, 20         => :significant
  2, 20, 20         => :not_significant
  1, 19, 19         => :too_few_shuffles
  19, 19, 19        => :too_few_shuffles
  1, 10, 19         => :too_few_shuffles
  1, 19, 20         => :too_few_trials
  1, 19, none       => :too_few_trials
  500, 10_000, none => :significant
  501, 10_000, none => :not_significant
}

fn shown(count: Int, out_of: Int) -> Text { "{Probability { count, out_of }}" }

test shown {
  1, 1         => "1.0000"
  1, 35        => "0.0286"
  1, 999       => "0.0010"
  1, 10_000    => "0.00010"
  1, 3_000_000 => "0.00000033"
}

test "a probability never reads as zero" (probability: Probability) {
  expect probability.value() > 0.0
  expect "{probability}".to_float() is some(shown) and shown > 0.0
}

import system { FakeLog, FakeStdout }

test "grazing changes the meadow, and mowing doesn't" {
  var stdout = FakeStdout.new()
  code = with Console = edit stdout, Log = FakeLog.new() { main() }
  expect code == 0
  expect stdout.out.utf8_lossy() == """
    Difference between groups, at the 0.05 level: significant
    The labels explain 57.8% of the variation inside the blocks.
    pseudo-F = 12.33, p = 0.00010 (1 of 10,000, from random shuffles)
    The distances aren't Euclidean, so this study's results can depend on where the blocks sit.

    Pair             Explained       p  Adjusted p
    fenced / mown         4.8%  0.7083      0.7083  not significant
    fenced / grazed      58.4%  0.0015      0.0046  significant
    mown / grazed        65.0%  0.0015      0.0046  significant

    Difference in spread: not significant
    F = 0.02, p = 0.9722 (210 of 216, from every possible shuffle)
    Group   Mean distance to centroid
    mown                       0.0825
    grazed                     0.0823
    fenced                     0.0801
    Spread is measured and compared within each block.
    This p compares only the distances inside each group, and doesn't come from F.

    """
}

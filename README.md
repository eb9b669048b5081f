# permanova
This Stet package tests whether labeled groups really differ, using only the distances between
samples. You might have plant counts from grazed and fenced plots, or people's ratings of three
products. If you can say how unlike any two samples are, it can tell you whether the labels matter.

It compares the distances within and between groups, and then repeats that with the labels shuffled
in ways that your study's design allows. It reports how much of the variation the labels explain, how
unusual that is, which pairs of groups differ, and whether one group is just more scattered.

## A first study
Make a program with `stet new myapp tool empty`. In its folder, add this package with
`stet add PATH/TO/THIS/FOLDER lab/permanova`. Then put the code below in src/main.stet, and run it
with `stet run`. It asks whether diet changes an animal's weight, on three farms that differ anyway.

```stet
import lab/permanova { Design, Distances, Study }

fn main() {
  weights = [4.1, 5.0, 3.8, 4.9, 6.2, 7.4, 6.0, 6.9, 5.1, 6.3, 5.2, 5.9]
  diets: List<Text> = ["a", "b", "a", "b", "a", "b", "a", "b", "a", "b", "a", "b"]
  farms: List<Text> = ["x", "x", "x", "x", "y", "y", "y", "y", "z", "z", "z", "z"]

  distances = Distances.between(weights, (a, b) => (a - b).abs())
  report = permanova.analyze(Study(distances, Design(diets, blocks: farms)))
  Console.print("{report}")

  match report.overall.verdict {
    :significant => Console.print("Diet matters (p = {report.overall.p}).")
    :not_significant => Console.print("No difference was found.")
    :too_few_shuffles => Console.print("This design can't tell, whatever its data.")
    :too_few_trials => Console.print("Ask for more trials.")
  }
}
```
```text
Difference between groups, at the 0.05 level: significant
The labels explain 91.3% of the variation inside the blocks.
pseudo-F = 84.21, p = 0.0093 (1 of 108, from every possible shuffle)

Pair   Explained       p  Adjusted p
a / b      91.3%  0.0093      0.0093  significant

Difference in spread: not significant
F = 2.56, p = 0.4630 (50 of 108, from every possible shuffle)
Group  Mean distance to centroid
b                          0.236
a                          0.141
Spread is measured and compared within each block.
A group has fewer than eight subjects where it can be compared, so this p may be too low.
Diet matters (p = 0.0093).
```
[demo/main.stet](demo/main.stet) is a fuller example, with counts of species and Bray-Curtis distances.

## Reading the report
The report has three parts. Each is also a field that your program can read, and a method of the study
that you can call by itself.

1. **The first part says whether the labels matter** (`overall`, or `study.compare()`). Here diet
   explains 91.3% of the variation inside the farms. Pseudo-F sets that against what's left over. The
   probability `p` is the share of the shuffles that did at least as well, counting your own labeling,
   and here only 1 of 108 did.
2. **The second says which groups differ** (`pairs`, or `study.compare_pairs()`). Each pair is tested on
   its own samples. Its verdict goes by `adjusted_p`, which allows for the number of pairs.
3. **The third says whether a group is more scattered** (`spread`, or `study.compare_spread()`). It
   lists each group's mean distance to its centroid, widest first. A group with fewer than three
   subjects is listed as too small to test, and there's no check unless two groups remain. Unequal spread
   alone can make groups differ, so read this part beside the first.

A probability is an exact fraction, `count` in `out_of`, and `value()` gives it as a float. Each test
ends in one of four verdicts.

| Verdict | What it means |
|-|-|
| `significant` | The probability is at most your significance. |
| `not_significant` | The probability is above it, though other data could have been significant. |
| `too_few_shuffles` | The test is undecided, since no data could be significant with this design or these covariates. The report gives the reason. |
| `too_few_trials` | The test is undecided, since no data could be significant with the trials that ran. Ask for more. |

### Its warnings
Each warning is a sentence in the report, and most are also a field of the result.

| The report says | Field | What to make of it |
|-|-|-|
| "A group has fewer than eight subjects" | `is_rough` | Spread's p may be too low, so don't rely on a marginal result. |
| "An outlier or data such as yes/no may be behind this result" | `is_fragile` | Don't report a difference in spread from this alone. Check the outlying sample, and try again without it. |
| "A group has just one subject in some block" | `has_fitted_centers` | An effect that differs from block to block can look like spread. |
| "this study's results can depend on" | `may_depend_on_places` | Your distances aren't Euclidean, so blocks and covariates can't be taken out completely. Euclidean ones, such as Hellinger distances, avoid this. |
| "This p compares only the distances inside each group" | `is_from_inside_groups` | This is usual with Bray-Curtis distances. The p doesn't come from F, and misses more differences in very small groups. |
| "It leaves out these groups" | `left_out_of_p` | That p says nothing about those groups. |
| "had to be counted as at the centroid" | `imaginary_count` | Your distances aren't Euclidean, so the scatters are only approximate. |
| "That fit matches" | `matched_count` | The covariates fit some samples exactly, so spread was checked without them. |
| "The groups may differ only in spread" | | Both the overall test and spread are significant, so the groups may not sit apart at all. |

## Describing your own study
You can give the distances in three ways.

- `Distances.between(samples, measure)` takes your samples, and a function that measures two of them.
- `Distances.from_matrix(rows)` takes a square, symmetric matrix.
- `Distances.from_condensed(values)` takes one value for each pair, as from R's `dist` or SciPy's `pdist`.

A design has one label for each sample, in the same order. You can give both blocks and subjects.
A subject that's in two groups is refused.

| Design | Its shuffles | When to use it |
|-|-|-|
| `Design(groups)` | They move any sample. | The samples are independent. |
| `Design(groups, blocks: sites)` | They stay inside each block. | Groups are compared within sites or batches. If each person tried every product, the people are the blocks. |
| `Design(groups, subjects: people)` | They move whole subjects. | Each subject is in one group, and was measured several times. |

`design.possible_shuffles()` says how many different shuffles there are, before you've collected any
data. It takes at least 20 to reach a significance of 0.05.

`analyze` and each test take an optional `Options { trials: 10_000, significance: 0.05, seed: 0 }`,
shown with its defaults. The trials include your own labeling. If they're enough for every possible
shuffle, each is tried once and the probability is exact. The same seed always gives the same result.
Check a number that a user gave you with `Trials.of` or `Significance.of`.

### Holding covariates equal
If the groups also differ in depth, age or batch, give the study those as covariates. Each has a name,
and a number or a label for every sample. These reefs have the same sizes, but b's are small for their
depth.

```stet
import lab/permanova { Covariate, Design, Distances, Study }

fn main() {
  sizes = [11.0, 19.0, 30.0, 40.0, 49.0, 61.0, 11.0, 19.0, 30.0, 40.0, 49.0, 61.0]
  reefs: List<Text> = ["a", "a", "a", "a", "a", "a", "b", "b", "b", "b", "b", "b"]
  depths = [1.0, 2.0, 3.0, 4.0, 5.0, 6.0, 4.0, 5.0, 6.0, 7.0, 8.0, 9.0]
  divers: List<Text> = ["x", "y", "x", "y", "x", "y", "x", "y", "x", "y", "x", "y"]

  study = Study(Distances.between(sizes, (a, b) => (a - b).abs()), Design(reefs))
    .with_covariates([Covariate.numeric("depth", depths), Covariate.labeled("diver", divers)])
  Console.print("{permanova.analyze(study)}")
}
```
```text
Difference between groups, at the 0.05 level: significant
The covariates (depth, diver) explain 58.0% of the variation.
The labels explain 99.5% of the variation that the covariates leave.
pseudo-F = 1464.41, p = 0.0022 (1 of 462, from every possible shuffle)

Pair   Explained       p  Adjusted p
a / b      99.5%  0.0022      0.0022  significant

Difference in spread: not significant
F = 0.00, p = 1.0000 (462 of 462, from every possible shuffle)
Group  Mean distance to centroid
a                          0.843
b                          0.843
The covariates' effects were taken out before spread was measured.
A group has fewer than eight subjects, so this p may be too low.
```

### Letters for a figure
`report.letters()` turns the pairs into letters to show over each group. Two groups share a letter
unless they differ significantly. If any pair is undecided, the call fails and says why.

```stet
import lab/permanova { Design, Distances, Study }

fn main() {
  sizes: List<F64> = [1, 2, 3, 4, 5, 6, 4, 5, 6, 7, 8, 9, 7, 8, 9, 10, 11, 12]
  doses: List<Text> = ["low", "mid", "high"]
  design = Design(doses.flat_map(dose => List.filled(6, dose)))
  report = permanova.analyze(Study(Distances.between(sizes, (a, b) => (a - b).abs()), design))

  letters = report.letters()  // This fails if any pair is undecided.
  Console.print("{letters}")
  mid = letters.groups[1]
  Console.print("{mid.name} has {mid.letters.join(" and ")}.")
}
```
```text
Group  Letters
low    a
mid    ab
high   b
mid has a and b.
```

## Limits
[METHODS.md](METHODS.md) says how each number is worked out, and has the simulations and the finer
limits. These are the ones that you're likeliest to meet, or that no warning tells you of.

- The check of spread is approximate, and so is any test whose covariates go with the groups. Spread
  raises too many false alarms with strongly skewed data, or if covariates use up much of a small group.
- If the one group that differs can't be shuffled with the others, the overall test can be "not
  significant" with 100% explained. That group's pairs are undecided.
- Where each block is a pair, an effect that differs from pair to pair can look like spread, and large
  differences between the pairs can hide a real difference in spread.
- A covariate's curved effect is left in, unless you add another covariate for it, such as the square.
  It can pass for a difference between the groups, and it raises false alarms about spread too. One
  simulation gave 30% of those, and 14% with no warning.
- With covariates and about nine samples, rounding can make an exact p too low, and make it depend on
  the covariates' order. One study gave 1 of 280, where 8 is right.
- With covariates in a small study, the samples' order can decide whether spread is undecided.
- "Too small to test" is also said of a large group whose samples the covariates match.
- Time grows with the trials and with the square of the samples. A report on 1,000 samples in a few
  groups takes about a second, and one on 10,000 takes one or two minutes and about 2 GB.
- Many groups are slow: 100 groups of ten take about ten seconds. They also need more trials.

## What's proved
The compiler proves these for every call that returns. They're about shuffling, counting and deciding.
The arithmetic on your distances, including the score that ranks each trial, is only tested.

- **Designs.** Labels are only refused for the reasons that `DesignError` lists, and always for
  those. A design has the groups, blocks and subjects that you labeled. A pair's design has all of
  its two groups' samples, and no others.
- **Covariates** are refused in the same way, for the reasons that `CovariateError` lists. Otherwise
  the study has them all, and the same design and distances.
- **Shuffles.** Each keeps every group's size in every block, and splits no subject. The first is
  your own labeling.
- **`design.possible_shuffles()`** follows the formula for the ways to deal subjects into groups,
  where subjects only trade with those that have equally many samples in each block, and swapping
  whole groups doesn't count. It's none exactly when the count doesn't fit in an Int.
- **A result's `possible_shuffles`** is never above its design's, and is only below it for a test
  within blocks or with covariates. A pair's design has just its two groups, and spread's has the
  groups with at least three subjects.
- **Spread from the distances inside the groups** gives samples widths, and compares those. Without
  covariates, its design is that of the samples that have widths, with their own groups, blocks and
  subjects. It only skips the trials if no two groups have any, and its `p` is then 1.
- **`p`** is never zero. It counts your own labeling, and each other trial whose score is as extreme,
  give or take the allowances for rounding and outliers, whose sizes are only tested.
  The trials are those that `Shuffles` gives for that design and your seed. There are as many as you
  asked for, or as the design has if that's fewer. Spread skips them if it finds no groups to compare.
- **`lowest_p`** is out of the same trials. It counts your own labeling, and at least each trial that
  repeats it, under any names for the groups.
- **A result with an `obstacle`** skips the trials too. Its `p` and `possible_shuffles` are 1, and its
  verdict is `too_few_shuffles`. A study without covariates never has one.
- **The overall and spread verdicts** are `too_few_shuffles` if 1 in `possible_shuffles` is above the
  significance, and otherwise `too_few_trials` if `lowest_p` is. If neither, they're
  `significant` if `p` is at most the significance, and `not_significant` if it's above.
- **Pairs.** Each pair of groups is tested once. Its adjusted probability is Holm's, and is never
  below its unadjusted one. Its verdict follows the same steps, with each of the three probabilities
  adjusted by Holm's method first.
- **A report** holds the overall test, the pairs and spread unchanged.
- **Letters** are given unless a pair is undecided or missing from the report. Each group is listed
  once, with at least one letter. Two groups share no letter if their pair is significant, and
  otherwise share at least one. No letter could cover another group, and none could be dropped.

The proofs leave these gaps:
- **That some data could reach `lowest_p` is only tested.**
- **Finding obstacles, and the shuffles that always tie, is only tested.** Those lower
  `possible_shuffles` and raise `lowest_p` when there are blocks or covariates, and so decide
  whether a result is undecided.
- **Which samples have widths is only tested.**
- **For spread with covariates,** it's only proved that `p` isn't zero, and that the verdict follows from
  it, `lowest_p` and `possible_shuffles`. That `lowest_p` is out of as many trials is checked on every call.
- **Which results get `is_fragile` or `may_depend_on_places` is only tested.**

## What's checked at run time
- Distances are checked as they come in, and so is their number. A failure says what's wrong.
- A `Probability` that you build is checked to count at least one of its trials, and no more than
  all of them. That its `value()` is then above zero is proved.

## What's only tested
Most of these tests draw small designs and distances at random. A plain version is a slow and obvious
account of the same method, which the package's answers have to match.

- **The count of shuffles,** and that an exact test tries each once, are checked by trying every order
  of small designs. Random shuffles are tested to be even.
- **The shares, the F ratios, the scatters and each trial's score** are checked against examples worked
  by hand, and against plain versions. Those cover ties, which distances go into each pair's test,
  subjects, paired blocks, missing and unlinked groups, and distances that aren't Euclidean.
- **Spread's plain version** also covers which groups can be compared, `is_rough` and
  `has_fitted_centers`. It checks only the scatters' average. Their ratios are checked by examples, and
  drawn designs show that unrelated groups and blocks don't change them.
- **Spread from the distances inside the groups** has a plain version without covariates, and moving
  the groups is tested not to change its `p`. With covariates there are examples and simulations.
- **With covariates,** plain versions cover the overall test, the pairs' shares and ratios, obstacles,
  the allowance for outliers and the adjustment for spread. Examples check what spread leaves out, that
  scatters are true where covariates range widely, and which name a refusal gives.
- **The shuffles that always tie** are counted by plain versions too. Examples check `is_exact` and the
  estimates of ties. A result that isn't undecided is tested to be one that could have been significant,
  both with every shuffle and with the same few random trials.
- **What shouldn't matter** is tested with Euclidean distances. Moving a group doesn't change spread,
  and nor does moving a block of three or more subjects. Moving a block changes neither the overall test
  nor the pairs. A covariate's unit, zero and effect change no test.
- **The warning about places** is tested to be given whenever moving blocks or adding a covariate's
  effect changes a share, and never with Euclidean distances. Telling whether distances are Euclidean is
  tested on drawn points.
- **False alarms** of the overall test, and of all the pairs together, are counted over every labeling
  of drawn designs, and simulated with random shuffles. The pairs are also tried where some groups
  really differ. Spread's alarms that aren't fragile are counted in the same way. All its alarms are
  simulated, including at uneven blocks, and where each group has a different place in each block.
- **The letters'** order, names and table are tested, and so is which pair a refusal names.
  test/hundred_groups.stet times 100 groups on hard patterns of pairs, and on random ones.
- **Reading distances and the report's wording** are tested by examples. test/readme.sh runs this page's
  examples, and compares what they print.

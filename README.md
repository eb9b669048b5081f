# permanova
A Stet package that tests whether labeled groups really differ, using only the distances between
samples. It compares the distances within and between groups, and then repeats that with the labels
shuffled in ways that your study's design allows. It reports the share of variation that the labels
explain, how unusual that is, which pairs of groups differ, and whether one is just more scattered.

Add it to your program with `stet add PATH/TO/THIS/FOLDER lab/permanova`.

```stet
import lab/permanova { Design, Distances, Study }

fn main() {
  weights = [4.1, 5.0, 3.8, 4.9, 6.2, 7.4, 6.0, 6.9, 5.1, 6.3, 5.2, 5.9]
  diets: List<Text> = ["a", "b", "a", "b", "a", "b", "a", "b", "a", "b", "a", "b"]
  farms: List<Text> = ["x", "x", "x", "x", "y", "y", "y", "y", "z", "z", "z", "z"]

  distances = Distances.between(weights, (a, b) => (a - b).abs())
  report = permanova.analyze(Study(distances, Design(diets, blocks: farms)))
  Console.print("{report}")

  match report.overall.verdict {
    :significant => Console.print("Diet matters (p = {report.overall.p}).")
    :not_significant => Console.print("No difference was found.")
    :too_few_shuffles => Console.print("This design can't tell, whatever its data.")
    :too_few_trials => Console.print("Ask for more trials.")
  }
}
```
demo/main.stet is a fuller example, with counts of species and Bray-Curtis distances.

## What goes in
| Distances | From |
|-|-|
| `Distances.between(samples, measure)` | Your own samples, and a function that measures two of them |
| `Distances.from_matrix(rows)` | A square, symmetric matrix |
| `Distances.from_condensed(values)` | One value for each pair, as from R's `dist` or SciPy's `pdist` |

A design has one label for each sample, in the same order.

| Design | Its shuffles | Use it when |
|-|-|-|
| `Design(groups)` | Move any sample | The samples are independent |
| `Design(groups, blocks: sites)` | Stay inside each block | Groups are compared within sites or batches. If each person tried every product, the people are the blocks |
| `Design(groups, subjects: people)` | Move whole subjects | Each subject is in one group, and was measured several times |

You can give both blocks and subjects. Two subjects only trade groups if they have equally many
samples in each block, so that no group changes size. `design.possible_shuffles()` says how many
different shuffles there are, before you've collected any data.

Each test takes an optional `Options { trials: 10_000, significance: 0.05, seed: 0 }`, shown with its
defaults. The trials include the observed labeling. If they're enough for every possible shuffle,
each is tried once and the probability is exact. The same seed always gives the same result. Check a
number that a user gave you with `Trials.of` or `Significance.of`.

## What comes out
| Call | In the report | What it answers |
|-|-|-|
| `study.compare()` | `overall` | Do the labels matter? It has `explained` (R²), `pseudo_f`, `p` and a `verdict` (PERMANOVA) |
| `study.compare_pairs()` | `pairs` | Which groups differ? Each pair has an `adjusted_p`, by Holm's method, and a `verdict` |
| `study.compare_spread()` | `spread` | Is a group more scattered? It has `scatters`, widest first, `p` and a `verdict` (PERMDISP) |

A probability is an exact fraction, `count` in `out_of`, and `value()` gives it as a float. To test a
statistic of your own, loop over `Shuffles(design, trials, seed)`, which gives each sample's place in
`design.group_names`.

- Unequal spread alone can make groups differ, so read `spread` beside `overall`.
- The check of spread is approximate. In simulations at the 0.05 level, it gave 5% false alarms for
  normal data in groups of ten, and 10% for one strongly skewed measurement. With fewer than eight
  subjects in a group it can be several times too high, and the result has `is_rough` set.
- Time grows with the trials and with the square of the samples. On four cores, a whole report with
  10,000 trials takes about a second for 1,000 samples, and one or two minutes and 1.9 GB for 10,000.
  bench/main.stet measures it. Blocks add little, unless there are many groups of one or two
  subjects: 500 groups of two take a second and a half, and not half a second. If a group has just
  one subject in some block, the check of spread can take three times as long, and far longer with
  hundreds of groups: half a minute for 300 groups at three sites.

## The overall test and the pairs with blocks
With two or more blocks, groups are compared inside them, so where a block is doesn't count. The
overall result has `is_within_blocks` set.

- **`explained`** is a share of the variation inside the blocks, which is the sum of each block's own.
  The groups' part is how much less is left over when an effect for each group is fitted by least
  squares, along with one for each block. It's 0 if nothing varies inside the blocks.
- **`pseudo_f`** sets that part against what's left over, each divided by its degrees of freedom,
  which allow for groups that no blocks link. It's none if nothing is left over, or if no two groups
  share a block.
- **`p`** counts the trials that explain at least as much. Distances that aren't Euclidean can make
  `explained` negative or above 1. In the second case there's no pseudo-F, but `p` is still valid.
- **Shuffles that always tie** count as one in `possible_shuffles`. Say that a and b have three
  samples each in one block, and a has more in another. Swapping them in the first explains just as
  much, so the design's 20 shuffles count as 10. For two groups, or if the trials cover every shuffle
  (`is_exact`), such ties are always counted. Otherwise the count is only lowered if that leaves too
  few.
- **Rounding doesn't matter until blocks are about 100,000 scatters apart,** where a scatter is a
  sample's typical distance from its block's centroid. There it moves `explained` by under a
  millionth, and p by the odd trial. At a million scatters, p can move by 0.01. At ten million, a plain
  difference is still found, but a p that isn't small can't be trusted, and by a hundred million
  nothing can. That's for distances in double precision. If yours have been rounded to single
  precision, divide those figures by about 20,000.

test/uneven_sites.stet simulates 1,000 noisy studies, whose three sites are far apart and hold two
groups as 10/3, 3/10 and 6/6. At the 0.05 level it finds a modest difference in 866, and raises 55
false alarms when there's none.

## Spread with blocks
Groups are compared inside the blocks that they share. So neither where a block is nor how scattered
it is counts against the group that it holds most of. The result has `is_within_blocks` set.

- **Each sample's distance** is to its group's centroid in its own block, corrected for how few
  subjects that rests on. A group's only subject in a block is measured from where the block's and
  the group's effects would put it, which understates a difference in spread in very small blocks.
- **F** is for the groups, in an analysis of variance of those distances by block and then by group.
- **p** comes from shuffling the samples once the effects of blocks and groups are taken out. Groups
  that are then still further apart in a block than chance would put them are drawn together first.
  So an effect that differs from block to block isn't taken for spread, except where a group has
  just one subject in a block. If any such subject is measured from where the effects would put it,
  the result has `has_fitted_centers` set, and the report warns of this.
- **A scatter** is the group's mean distance as it would be if the blocks held the groups evenly. The
  scatters have the ratios that fit inside the blocks. Those of groups that blocks link together
  average to the mean of those groups' distances. They leave out the differences between blocks.
- **A group that shares no block** has its mean distance as its scatter, but takes no part in F. If no
  two groups can be compared, `possible_shuffles` is 1 and the verdict is `too_few_shuffles`.
- **Shuffles that always tie** count as one in `possible_shuffles`. Say that a and b have three
  samples each in one block, and a has more in another. Swapping them in the first never changes F,
  so the design's 20 shuffles count as 10. If the trials cover every shuffle (`is_exact`), such ties
  are always counted. Otherwise they're estimated when so many trials tie that the result couldn't be
  significant, and the count is only lowered if that leaves too few. Either at least doubles the time.
- **A pair,** which is a block with one subject from each of two groups, has no spread of its own to
  compare. Pairs with the same groups and numbers of samples are measured as one block, so their
  scatters include the differences between them. If that leaves one block, spread is measured as it
  is without blocks. Shuffles always stay inside your own blocks. An effect that differs from pair
  to pair can look like spread too, and the report doesn't warn of that.
- `is_rough` is also set if a group is compared on fewer than eight of its subjects.

These are the false alarms at the 0.05 level, in 1,000 simulated studies each, from
test/false_alarms.stet. Chance alone moves a figure by a point or so. Unless a row says otherwise,
a sample is one normal measurement with a standard deviation of 1, and sites are at 0, 30 and 10.

| Subjects of each group at each site | Data | False alarms |
|-|-|-:|
| 30/10, 10/30, 20/20 | | 5.1% |
| | Sites at 0, 6 and 2 | 5.1% |
| | Sites with standard deviations of 5, 1 and 2 | 5.1% |
| | Skewed (exponential) | 6.3% |
| | Species counts, with Bray-Curtis distances | 4.7% |
| 20/20/0, 0/20/20, 20/0/20 | | 5.1% |
| 15/5, 5/15, 10/10 | Each subject measured twice | 5.7% |
| 8/20 at one site | 30 measurements, and each subject measured four times | 4.1% |
| 3/3 at twelve sites | 30 measurements, and a different effect at each site | 3.9% |
| 3/1 and 1/3, at six sites each | | 5.5% |
| | 30 measurements | 3.8% |
| | Species counts, with Bray-Curtis distances | 5.4% |
| 5/5, 20/0, 0/20 | | 7.9% |
| | Skewed (exponential) | 16.9% |
| 3/3/0/0, 0/3/3/0, 0/0/3/3, 3/0/0/3 | 30 measurements | 17.6% |

As the last three rows show, the check is too eager when each group is compared on only five or six
subjects, and those results are marked as rough.

## What's proved
These hold for every call that returns.
- **Designs.** Labels are refused exactly when `DesignError` has a reason to. A design has the
  groups, blocks and subjects that you labeled. One that's narrowed to some groups has all their
  samples and no others, with their groups, blocks and subjects.
- **Shuffles.** Each keeps every group's size in every block, and splits no subject. The first is
  the observed labeling.
- **The count of possible shuffles** follows its formula. Subjects that have equally many samples in
  each block are a pool. The count is the number of orders of the pools, divided by the orders of
  each group's subjects in each pool, and by the orders of groups that can be swapped whole. It's
  none exactly when that doesn't fit in an Int.
- **A result's `possible_shuffles`** is its design's. For a pair, that's the design of the two
  groups, and for spread, that of the groups with at least three subjects. Within blocks, it may be
  lower, and finding the ties that lower it is only tested. For a pair, or an overall test of two
  groups, it's the design's or half of that. For spread, or an overall test of more groups, it may be
  anything from 1 to the design's, if every shuffle was tried or the verdict is `too_few_shuffles`.
  It's 1, with one trial, if spread finds no groups to compare.
- **A result's `p`** is out of the lesser of your trials and that design's count. Those trials are the
  ones that `Shuffles` gives for that design and your seed. `p` counts the observed one, and each
  other whose score is as extreme, so it's never zero. The scores themselves are only tested.
- **The overall and spread verdicts** are `too_few_shuffles` exactly when 1 in `possible_shuffles` is
  above the significance, and otherwise `too_few_trials` exactly when 1 in the trials is. If neither,
  they're `significant` exactly when `p` is at most the significance.
- **Pairs.** Each pair of groups is tested once. Its adjusted probability is Holm's, and is never
  below its unadjusted one. Its verdict is decided as above, from that and from what Holm's method
  gives it when every pair is at its lowest probability. No data could give it a lower fraction.
- A report holds those three results unchanged.

## What's checked at run time
- Distances are checked as they come in, and so is their number. A failure says what's wrong.
- A `Probability` that you build is checked to count at least one of its trials, and no more than
  all of them. That its `value()` is then above zero is proved.

## What's only tested
- That the formula counts the different splits, and that an exact test tries each once, against
  trying every order of small generated designs. Random shuffles are tested to be even.
- R², the F ratios, the scatters and each trial's score, against examples worked by hand and plain
  versions. That includes ties, which distances go into each pair's test, and that moving a group
  doesn't change the check of spread. With blocks, it includes that moving a block of three or more
  subjects doesn't either.
- The overall test within blocks is compared with a plain version on drawn designs, with subjects,
  unlinked groups and distances that aren't Euclidean. That covers which shuffles always tie. Drawn
  designs also show that moving blocks changes neither it nor the pairs.
- Spread's plain version is compared on drawn designs with subjects, pairs and missing groups, and on
  distances that aren't Euclidean. That covers which groups can be compared, which shuffles always
  tie, `is_rough` and `has_fitted_centers`. For scatters it checks only their average. Their ratios
  are checked by examples, and drawn designs show that unrelated groups and blocks don't change them.
- That a result which isn't undecided could have been significant, on drawn designs whose shuffles
  are all tried, and also with fewer trials. Examples check `is_exact` and spread's estimate of ties.
- How often meaningless labels are called significant. For the overall test, and for all the pairs
  together, that's counted over every labeling of drawn designs, and simulated with random shuffles.
  The pairs are also tried where some groups really differ. For spread it's simulated, including at
  uneven blocks, and where each group has a different place in each block.
- Reading distances, and the report's wording.

# Methods and simulations
This page says how each number in a report is worked out, where that stops being reliable, and how
the tests did on simulated studies. [README.md](README.md) says how to use the package.

## Shuffles and probabilities
The overall test is PERMANOVA, the pairs are adjusted by Holm's method, and the check of spread is
PERMDISP, measured from centroids.

Two subjects only trade groups if they have equally many samples in each block, so that no group
changes size. Shuffles that only swap whole groups count as one, so two groups of three have 10, and
not 20. To test a statistic of your own, loop over `Shuffles(design, trials, seed)`, which gives each
sample's place in `design.group_names`.

A random shuffle can repeat your own labeling, or tie with it whatever the data, and each that does
raises `p`. So each result has a `lowest_p`, which no data could have beaten with those trials. If
that's above the significance, after adjusting for a pair, the verdict is `too_few_trials`. Ask for
more trials, and if you can, for as many as that test's design has shuffles.

The check of spread is approximate. In simulations at the 0.05 level, it gave 5% false alarms for
normal data in groups of ten, and 10% for one strongly skewed measurement. With fewer than eight
subjects in a group it can be several times too high, and the result has `is_rough` set.

## Time and memory
- Time grows with the trials and with the square of the samples. On four cores, a whole report with
  10,000 trials takes about a second for 1,000 samples, and one or two minutes and 1.9 GB for 10,000.
  bench/main.stet measures it. Blocks add little, unless there are many groups of one or two
  subjects: 500 groups of two take a second and a half, and not half a second. If a group has just
  one subject in some block, the check of spread can take three times as long, and far longer with
  hundreds of groups: half a minute for 300 groups at three sites.
- A significant spread gets a second look, which makes a report take up to 1.4 times as long, or 1.8
  times with 999 trials. With only 200 it can be 2.6 times.
- With five numeric covariates, a report on 1,000 or 10,000 samples in three groups takes about 1.4
  times as long, and the second takes 2.3 GB. Each label counts as one more covariate, and 200 take
  six times as long. With 500 groups of two, five covariates take about five seconds.

## Letters
`report.letters()` runs no shuffles, and takes about a hundredth of a second for 100 groups.

- **Two groups share a letter** if their pair is not significant after adjusting, and share none if
  it's significant. The overall test and spread play no part.
- **Each letter covers as many groups as it can,** and none could be dropped. They may not be the
  fewest possible, but the same report always gives the same letters.
- **Groups are listed as they first appear.** Letters are named in order of the first group that each
  covers, then the second, and so on. After z come a2 to z2, and then a3.
- **If any pair is undecided, there are no letters,** since they'd show its groups as either alike or
  different. The call fails with a `LettersError` that names the first such pair and says why. Ask for
  more trials if that's the reason. Otherwise, you can still get letters for a study of the other groups.
- **Ask for plenty of trials if you have many groups.** At the 0.05 level it takes at least 20 for
  each pair to get any letters, which the default allows for 32 groups. It takes twice as many if one
  trial repeats a pair's own labeling, three times if two do, and so on.

## The overall test and the pairs with blocks
With two or more blocks, groups are compared inside them, so with Euclidean distances, where a block
is doesn't count. The overall result has `is_within_blocks` set.

- **`explained`** is a share of the variation inside the blocks, which is the sum of each block's own.
  The groups' part is how much less is left over when an effect for each group is fitted by least
  squares, along with one for each block. It's 0 if nothing varies inside the blocks.
- **`pseudo_f`** sets that part against what's left over, each divided by its degrees of freedom,
  which allow for groups that no blocks link. It's none if nothing is left over, or if no two groups
  share a block.
- **`p`** counts the trials that explain at least as much. Distances that aren't Euclidean can make
  `explained` negative or above 1. In the second case there's no pseudo-F, but `p` is still valid.
- **Shuffles that always tie** count as one in `possible_shuffles`. Say that a and b have three
  samples each in one block, and a has more in another. Swapping them in the first explains just as
  much, so the design's 20 shuffles count as 10. For two groups, or if the trials cover every shuffle
  (`is_exact`), such ties are always counted. Otherwise the count is only lowered if that leaves too
  few.
- **Rounding doesn't matter until blocks are about 100,000 scatters apart,** where a scatter is a
  sample's typical distance from its block's centroid. There it moves `explained` by under a
  millionth, and p by the odd trial. At a million scatters, p can move by 0.01. At ten million, a plain
  difference is still found, but a p that isn't small can't be trusted, and by a hundred million
  nothing can. That's for distances in double precision. If yours have been rounded to single
  precision, divide those figures by about 20,000.

test/uneven_sites.stet simulates 1,000 noisy studies, whose three sites are far apart and hold two
groups as 10/3, 3/10 and 6/6. At the 0.05 level it finds a modest difference in 880, and raises 49
false alarms when there's none.

## Spread with an outlier or yes/no data
Such data drags a group's centroid away from most of its samples, and the check of spread can then be
significant in most studies, whatever the labels. Its `p` can't allow for that without depending on
where the groups sit. So a significant result has `is_fragile` set, and the report says that its p may
be too low, if either of these holds:

- **One subject is an outlier.** It's the furthest from the fit of blocks, groups and covariates, and
  has over two thirds of its group's squared residuals. If the distances aren't Euclidean, each group is
  fitted and examined alone.
- **A second look doesn't agree.** That shuffles the samples without moving the groups together first,
  on a quarter of your trials, kept from 200 to 2,000 at the 0.05 level. Where covariates go with the
  groups, it also counts trials that fall short by up to a third. It's ignored if the groups plainly sit
  apart, which is when the overall test is significant at a fifth of your significance.

If you're warned, don't report a difference in spread from this result alone. Check the outlying
sample, and run the study again without it, or on logarithms or ranks. With one yes/no measurement,
spread follows from the share of yeses, so use the overall test.

When the labels mean nothing and don't go with any covariate, results that are significant and not
fragile are at most 1.2 times as common as the significance says, whatever the data. In
test/fragile_spread.stet they're at most 7.7% at the 0.05 level, in 16 kinds of study. Normal data
with a marginal difference in spread is warned of in 2% to 5% of studies, or 9% with a covariate that
goes with the groups, and hardly ever if the difference is plain. The warning can miss several
outliers, or one among many covariates, in groups that also sit apart.

## Spread with blocks
Groups are compared inside the blocks that they share. So with Euclidean distances, neither where a
block is nor how scattered it is counts against the group that it holds most of. The result has
`is_within_blocks` set.

- **Each sample's distance** is to its group's centroid in its own block, corrected for how few
  subjects that rests on. A group's only subject in a block is measured from where the block's and
  the group's effects would put it, which understates a difference in spread in very small blocks.
- **F** is for the groups, in an analysis of variance of those distances by block and then by group.
- **p** comes from shuffling the samples once the effects of blocks and groups are taken out. Groups
  that are then still further apart in a block than chance would put them are drawn together first.
  So an effect that differs from block to block isn't taken for spread, except where a group has
  just one subject in a block. If any such subject is measured from where the effects would put it,
  the result has `has_fitted_centers` set, and the report warns of this.
- **A scatter** is the group's mean distance as it would be if the blocks held the groups evenly. The
  scatters have the ratios that fit inside the blocks. Those of groups that blocks link together
  average to the mean of those groups' distances. They leave out the differences between blocks.
- **A group that shares no block** has its mean distance as its scatter, but takes no part in F. If no
  two groups can be compared, `possible_shuffles` is 1 and the verdict is `too_few_shuffles`.
- **Shuffles that always tie** count as one in `possible_shuffles`. Say that a and b have three
  samples each in one block, and a has more in another. Swapping them in the first never changes F,
  so the design's 20 shuffles count as 10. If the trials cover every shuffle (`is_exact`), such ties
  are always counted. Otherwise they're estimated when so many trials tie that the result couldn't be
  significant, and the count is only lowered if that leaves too few. Either at least doubles the time.
- **A pair,** which is a block with one subject from each of two groups, has no spread of its own to
  compare. Pairs with the same groups and numbers of samples are measured as one block, so their
  scatters include the differences between them. If that leaves one block, spread is measured as it
  is without blocks. Shuffles always stay inside your own blocks. An effect that differs from pair
  to pair can look like spread too, and the report doesn't warn of that.
- `is_rough` is also set if a group is compared on fewer than eight of its subjects.

These are the false alarms at the 0.05 level, in 1,000 simulated studies each, from
test/false_alarms.stet. Chance alone moves a figure by a point or so. Unless a row says otherwise,
a sample is one normal measurement with a standard deviation of 1, and sites are at 0, 30 and 10.

| Subjects of each group at each site | Data | False alarms |
|-|-|-:|
| 30/10, 10/30, 20/20 | | 5.1% |
| | Sites at 0, 6 and 2 | 5.1% |
| | Sites with standard deviations of 5, 1 and 2 | 5.1% |
| | Skewed (exponential) | 6.3% |
| | Species counts, with Bray-Curtis distances | 4.7% |
| 20/20/0, 0/20/20, 20/0/20 | | 5.1% |
| 15/5, 5/15, 10/10 | Each subject measured twice | 5.7% |
| 8/20 at one site | 30 measurements, and each subject measured four times | 4.1% |
| 3/3 at twelve sites | 30 measurements, and a different effect at each site | 3.9% |
| 3/1 and 1/3, at six sites each | | 5.5% |
| | 30 measurements | 3.8% |
| | Species counts, with Bray-Curtis distances | 5.3% |
| 5/5, 20/0, 0/20 | | 7.9% |
| | Skewed (exponential) | 16.9% |
| 3/3/0/0, 0/3/3/0, 0/0/3/3, 3/0/0/3 | 30 measurements | 17.6% |

As the last three rows show, the check is too eager when each group is compared on only five or six
subjects, and those results are marked as rough.

## Distances that aren't Euclidean
Distances are Euclidean if some points, in any number of dimensions, would have them. Bray-Curtis,
Jaccard and Manhattan distances usually aren't. A block's place or a covariate's effect then can't be
taken out completely, and can change the shares, the ratios, the scatters and the verdicts.

So if a study has several blocks or any covariate, and its distances aren't Euclidean beyond rounding,
each of its results has `may_depend_on_places` set, and the report says so. That doesn't say how much
they change. To be free of it, use Euclidean distances: those between Hellinger-transformed counts are,
and so are the square roots of Manhattan or Jaccard distances. Or else test each block as a study of
its own, and see whether they agree.

- **Every sample is examined,** but in a study of over 200, only in fixed random lots of up to 200. So
  a fault that takes two or three particular samples to see can be missed there.
- **Rounding** is an error of up to a millionth of the largest distance, in every distance at once. Less
  is allowed if the blocks are far apart for their width, down to what double precision needs. So
  single-precision distances can be warned of once blocks are 90 times as far apart as they're wide, and
  so can any that were rounded to a few digits. A covariate's effect of over about 10,000 scatters can
  pass for rounding, and so can the places of tiny blocks that are ten million scatters apart.

### Spread with such distances
The usual check moves the groups onto one centroid and mixes their samples. With Bray-Curtis or
Manhattan distances, nothing says how far apart the moved samples would be. So `p` then compares only
the distances inside each group, and the result has `is_from_inside_groups` set. F and the scatters are
measured as usual. It's also done for groups that are too far apart for double precision, which is
three million times the largest distance inside one.

- **A subject's width** is what it adds to the mean distance between its group's subjects in its block.
  That's the mean times their number, less the same without it (a jackknife). So an outlier makes only
  itself wide. Two subjects have one distance, so only one of them gets a width, and one has none.
- **`p` and `possible_shuffles`** are those of the overall test on the widths, as if the samples that
  have one were the whole study. `left_out_of_p` names any group that has a scatter but no widths.
- **In a thin block,** where no two groups have several subjects, each group's samples count as one
  subject. It's measured against its group in the other thin blocks with the same groups. So
  differences between those blocks can hide a difference in spread.
- **With covariates,** each group is fitted slopes of its own, and loses the samples that they match
  exactly. A covariate with a large effect can still look like spread if it ranges more widely in one
  group.
- **With covariates or `has_fitted_centers`,** that gives up a lot. So the usual check is kept if a short
  overall test, at a fifth of the significance, is `not_significant`.

test/groups_apart.stet simulates 1,000 studies of each of 14 designs whose groups sit apart. At the
0.05 level they raise from 2% to 5% false alarms, and doubled noise is found in over 90%. With only three
or four subjects to a group or a cell, this check misses more than the usual one does.

## Covariates
Covariates work with any design and distances, and may vary within a subject. One of the wrong length,
with a number that isn't finite, or with a name that's already used is refused with a `CovariateError`
that names it.

- **Where covariates go with the groups, the significance is only held approximately.** Shuffles move
  only the groups, and each sample keeps its covariates, so a shuffle doesn't keep that link.
- **A curved effect stays in,** and can pass for a difference between the groups, unless you add
  another covariate for it, such as the square. It raises false alarms about spread too.
- **Rounding doesn't matter until the covariates' effect is about 1,000 scatters,** where a scatter is a
  sample's typical distance from its fitted place. There it can move a large p of spread by a few
  thousandths, and at 10,000 scatters by a few hundredths. The overall test and the pairs only start to
  move at about 100,000. At a million, a plain difference between groups is still found, but spread and
  a p that isn't small can't be trusted, and by ten million nothing can. With covariates, these figures
  are also for the distances between blocks, and for spread, between groups. They're for double
  precision, so divide them by about 20,000 for single.

### The overall test and the pairs
An effect for each block, a slope for each number and an effect for each label are fitted by least
squares. Each pair is fitted on its own samples.

- **`explained`** is how much less is left over when the groups are fitted too, as a share of what
  the blocks and covariates leave. It's 0 if they leave nothing, or less than nothing, as distances
  that aren't Euclidean can. A share above 1 is given as it is, with no pseudo-F.
- **`explained_by_covariates`,** in the overall result, is the share of the variation inside the
  blocks that the covariates explain together, before the groups are fitted. It has no p.
- **`pseudo_f`** has degrees of freedom that allow for the covariates. One that adds nothing, such as
  a constant, a copy or one that's fixed within each block, changes none of these numbers.
- **`p`** counts the trials in which the groups explain at least as much, each fitted anew, with an
  allowance for outliers.
- **That allowance** is needed since your own labeling leans hardest on some samples, such as the
  deepest of a shallow group, and no shuffle does. An outlier there gives it a head start. So a trial
  also counts if it falls short by less than four times that head start, times the share that the
  groups leave unexplained. A subject only adds to it by the part of its squared residuals that's over
  four times the mean. This can only raise `p`, and hardly does for normal data. With an outlier it
  errs on the safe side, so look at that sample if a difference that you expected isn't found.
- **`obstacle`** is `confounded` if the covariates take any of the groups' degrees of freedom, as when
  a group has a batch to itself. Otherwise it's `no_freedom_left` if none are left over. Such a test is
  undecided: `p` and `possible_shuffles` are 1, there's no pseudo-F, and the verdict is
  `too_few_shuffles`. The report gives the reason, and other pairs are still tested.
- **`possible_shuffles`** is the design's, divided by the number that always tie with your labeling.
  They're counted if the design has no more shuffles than your trials, or than 10,000. Otherwise
  they're estimated from that many, and the count is only lowered if that leaves too few.

### Spread
The covariates' effects are taken out, and then spread is checked as it is without them.

- **The slopes** are fitted along with the groups and spread's own blocks, so where a group sits still
  doesn't count. A group with two or more subjects in a block is fitted its own centroid there.
- **Each sample's offset** from its center is stretched to make up for what the fit uses up, so a
  group whose covariates range widely doesn't look tight.
- **A sample or subject that the fit matches exactly,** such as the only one with some label, is left
  out, and `matched_count` says how many samples were. The rest are shuffled among themselves. A group
  that then has fewer than three subjects is left out too. Unless two remain, the check is undecided.
- **Covariates can rule out a significant result,** as when each label has just one sample from each
  group. So before it calls the groups alike, the check looks for made-up data on which it would be
  significant. If it finds none, the verdict is `too_few_shuffles`, or `too_few_trials` if other trials
  would have done.

### False alarms
These are at the 0.05 level, in 1,000 simulated studies each, from test/covariate_alarms.stet. Unless
a row says otherwise, a and b have 15 samples of four measurements. Each is twice the depth, plus
standard normal noise, and depth is normal with a standard deviation of 1. A small study has 10
subjects in each group, 30 measurements, and three covariates with a standard deviation of 5 in a.

| Test | Study | False alarms |
|-|-|-:|
| Overall | b is 1.5 deeper | 5.2% |
| | b is 5 deeper | 5.5% |
| | b is 1.5 deeper, and each subject is measured three times | 3.2% |
| | Small | 4.9% |
| | b is 1.5 deeper, a ranges twice as widely, and a curve is left in | 12.5% |
| Spread | b is 1.5 deeper | 4.7% |
| | Depth ranges three times as widely in a | 5.2% |
| | Small | 9.7% |
| | Small, and each subject is measured three times | 8.1% |
| | Small, at five sites | 7.4% |
| | Small, with six covariates | 13.4% |

So spread is too eager when the covariates use up much of a small group, and `is_rough` doesn't say
so. The overall test finds 0.8 added to each of b's measurements in 917 of 1,000 studies. Spread finds
that b's noise is doubled in 992, though depth ranges three times as widely in a.

test/outlier_alarms.stet has one measurement, with b 1.5 deeper. With one or two outliers or with
yes/no data, in a dozen designs, the overall test and the pairs raise at most 2.2% false alarms. With
no outlier it's 5.2%, and 2 added to all of b is found in 967 of 1,000 studies.

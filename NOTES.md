# Notes

## Rules that must always hold
The tests' comments refer to these by number. README.md and METHODS.md give their known limits.

1. A shuffle never changes how many samples a group has, overall or in any block.
2. A shuffle never splits a subject's samples between groups.
3. My own labeling is one of the trials, so I'm never told that a probability is zero.
4. I'm never told "not significant" when no data could have been significant, with my design, my
   covariates and the trials that were run. That goes for letters too.
5. When my labels mean nothing, I'm told that they matter no more often than the significance says,
   however unevenly my blocks hold the groups. The check of spread only comes close to this, and so
   does any test whose covariates go with the groups. Even there, an outlier or yes/no data doesn't
   get me told that they matter, with no warning, much more often than that.
6. Adjusting for many pairs never makes a pair look more significant.
7. Groups that only sit in different places aren't reported as unequally scattered, with any
   distances and however far apart they are. The exception is where a group has one subject in a block,
   since an effect that differs from block to block can't be told from spread there. I'm warned whenever
   a subject is measured from where its block's and its group's effects would put it.
8. With Euclidean distances, moving a whole group doesn't change the check of spread, with or without
   blocks, though it can change `is_fragile`. That's apart from rounding, which can break ties once
   groups are over 10,000 scatters apart, and changes the method at some millions.
9. With Euclidean distances, moving a whole block doesn't change the overall test or the pairs, apart
   from rounding. If other distances let my blocks' places change the answer, I'm told so.
10. Changing a covariate's unit or zero changes no test of the groups or of their spread, apart from
    rounding. With Euclidean distances, nor does adding to the samples an effect that's in proportion
    to it, though that can change `is_fragile`. With others, I'm told that it can.
11. A covariate that adds nothing to the blocks and the other covariates changes neither the overall
    test nor the pairs.
12. If the covariates take any of the groups' degrees of freedom, or none are left over, that test is
    undecided, with p = 1 and no pseudo-F.
13. A group doesn't look tight because its covariates range widely, or because the fit matches one of
    its subjects exactly.
14. A program that compiled still does. So `Verdict` gains no case, `Study.new` no failure, and a
    result's new field has a default.
15. Two groups that differ significantly never share a letter.
16. A program that doesn't ask for letters pays nothing for them. So they're only worked out when
    asked for, and `Report` has no field and no text for them.

## Other rules
### What goes in
- **Distances.** An error of up to a millionth of the largest is taken for rounding. A matrix is then
  read from above its diagonal, and a slightly negative distance is 0.
- **Labels** are compared exactly as they're spelled, and an empty one is a label like any other. A
  subject's label means the same subject in every block, and its samples may be in several blocks.
- **A covariate adds nothing** if the blocks and the earlier ones leave no more of it than rounding
  could, or under one part in 10^9. It can't be told from the groups if they then leave under one part
  in 10^5 of what remains. If none adds anything to a test, that test runs as it does without them.

### Ties and counts of shuffles
- **A trial ties** with the observed one, and so is as extreme, if their leftover variation agrees to
  one part in 10^10, or in 10^7 for spread within blocks. That allowance grows:
  - for spread, with the distance between the groups, up to 3 parts in 10^5. With covariates it grows
    a thousand times more slowly.
  - for the overall test and the pairs, with the distance between the blocks and with the covariates'
    effects, up to one part in 10^4 of the variation that they leave. A share that's that close to 0
    or 1 is given as exactly that.
- **A count of shuffles that's lowered is rounded down.**
  - Spread within blocks estimates its ties from your trials, or from 100 ÷ significance if that's
    more. That's good to about a tenth where it decides the verdict.
  - Spread's count is only lowered for covariates if the result would otherwise be "not significant",
    and it's then 1 over the lowest p of the made-up data. Made-up data that beats each of the first
    12 ÷ significance trials is taken to be significant with them all, which is wrong under once in
    100,000 times.
  - Where the overall test's ties put a tiny significance out of reach, but leave more shuffles than
    both 10,000 and your trials, you're told that the trials are too few.

### The overall test and the pairs
- **If nothing varies, the labels explain 0 and p is 1.** Variation inside the blocks counts as none
  if it's under 10^-200 of the largest squared distance, and so does what the covariates leave if it's
  under 10^-14 of all the variation.
- **Where the covariates leave less than nothing,** there's no pseudo-F, but `p` still counts the trials
  whose groups' part is as large, so that a real difference isn't hidden.
- **An undecided test** still gives its `explained`, and an undecided pair still counts toward the
  adjustment of the others. A pair is out of reach if it wouldn't be significant after adjusting even
  with every pair at its lowest probability.
- **Groups and pairs are listed** as the groups first appear. Letters go by the `verdict` of each of a
  report's `pairs`, and by their order. If you've edited that list, a pair that's listed twice differs
  if either entry is significant.

### Spread
- **What's left out.** Within blocks, a group's only subject in a block isn't measured if that block has
  fewer than three subjects, or if nothing else says where the group should be in it. A group that's
  measured nowhere is left out, and named. The check isn't rough for a group that's left out for having
  fewer than three subjects, or for one of eight or more that's compared in no block. Covariates are
  fitted on just the groups that are checked. Where one of a pair is left out, its partner is no longer
  measured with the other pairs.
- **Blocks of one subject** count as one block, as pairs do, if they have the same group and equally
  many samples.
- **So that a small group doesn't look tight,** each subject's distance from its center is divided by
  √(1 - w), where w is its weight in that center. Its own samples' distances to each other are left
  alone. The stretch for what covariates use up allows for how alike a subject's samples are, which is
  estimated once for the whole study.
- **With covariates, a lone subject in a block** is measured with slopes from one effect for each block
  and each group. The others' slopes are fitted inside each group in each block, so that rule 7 holds.
- **A sample is at its center** if its squared distance to it comes out negative, and with blocks or
  covariates, if it's within 10^-7 of the largest distance from it.
- **Where spread goes by the distances inside the groups,** widths that agree to a millionth of the
  largest are equal, and a square that covariates make negative is no distance. If a unit has several
  subjects, or a cell has two, it's the first in the study's order that's shuffled.

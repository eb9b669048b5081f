# Notes

## Open questions about the spec
- **May subjects with different numbers of samples trade labels?** That would change the group
  sizes, so they don't. A study with uneven visits has fewer possible shuffles as a result.
- **Which adjustment do the pairwise comparisons get?** Holm's, since it holds however the pairs
  depend on each other.
- **What is spread measured from?** Each group's centroid, and not its spatial median.
- **How small a group can be checked for spread?** Three subjects. With fewer than five the check
  gives too many false alarms, as its standard form does, so the result is marked as rough.

## Rules that must always hold
1. A shuffle never changes how many samples a group has, overall or in any block.
2. A shuffle never splits a subject's samples between groups.
3. My own labeling is one of the trials, so I'm never told that a probability is zero.
4. If my design can't reach the significance that I asked for, I'm told so, and not that the groups
   are alike.
5. When my labels mean nothing, I'm told that they matter no more often than the significance says.
   The check of spread only comes close to this.
6. Adjusting for many pairs never makes a pair look more significant.
7. Groups that only sit in different places aren't reported as unequally scattered.

## Other rules
- Shuffles that only swap whole groups count as one, so two groups of three have 10, and not 20.
- A shuffle whose leftover variation is within one part in 10^10 of the observed counts as a tie, and
  so as being as extreme.
- An error of up to a millionth of the largest distance is taken for rounding. A matrix is then read
  from above its diagonal, and a slightly negative distance is 0.
- A subject whose samples are in two groups is refused. One whose samples are in several blocks is
  accepted. A subject's label means the same subject in every block.
- Labels are compared exactly as they're spelled, and an empty one is a label like any other.
- Groups and pairs are listed as the groups first appear.
- If all the distances are 0, the labels explain 0 and the probability is 1.
- A pair is out of reach if it wouldn't be significant after adjusting even with every pair at its
  lowest probability. Such a pair still counts toward the adjustment of the others.
- A group with fewer than three subjects is left out of the check of spread, and named. Unless two
  groups remain, there's no such check.
- A group's scatter is multiplied by √(n / (n - 1)) for its n subjects, so that a small group doesn't
  look tight.
- A sample whose squared distance to its centroid comes out negative is counted as at the centroid,
  and the result says how many were.

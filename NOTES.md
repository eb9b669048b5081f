# Notes

## Open questions about the spec
- **May subjects with different numbers of samples trade labels?** That would change the group
  sizes, so they don't. A study with uneven visits has fewer possible shuffles as a result.
- **Which adjustment do the pairwise comparisons get?** Holm's, since it holds however the pairs
  depend on each other.
- **What is spread measured from?** Each group's centroid, and not its spatial median.

## Rules that must always hold
1. A shuffle never changes how many samples a group has, overall or in any block.
2. A shuffle never splits a subject's samples between groups.
3. My own labeling is one of the trials, so I'm never told that a probability is zero.
4. If my design can't reach the significance that I asked for, I'm told so, and not that the groups
   are alike.
5. When my labels mean nothing, I'm told that they matter no more often than the significance says.
6. Adjusting for many pairs never makes a pair look more significant.
7. Groups that only sit in different places aren't reported as unequally scattered.

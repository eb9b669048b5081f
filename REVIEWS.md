# Reviews

## 2027-01-09, at 5111721
Three bugs were found, and none is fixed. A sample is a number, a distance is the absolute
difference, and options are the defaults unless given.

**Tried,** through a caller that isn't committed:
- 8,000 small drawn studies with blocks, subjects, covariates, many ties and three kinds of distance,
  each in two orders of its samples. Nothing panicked. 10,782 of their overall and pair results were
  compared with exact fractions, and only bug 3 showed.
- Letters for 600 drawn studies of up to 16 groups, against each of the ticket's rules. They always
  followed the pairs, in the right order and with the right names.
- Groups that plainly differ, with various trials, seeds and orders of the samples.
- False alarms in about 70 kinds of simulated study. Those of the overall test stayed under 8%,
  apart from the curved effect below.
- Odd labels, no samples, distances and covariates near the limits of a float, extreme options, and
  the time for 1,000 samples in many designs.

### 1. Groups that plainly differ all get the letter a, when no data could have been significant
**Input.** The ticket's case 7, with the default options: 28 groups, where group i has 100i + 1 to
100i + 9. List the samples in rounds: every group's first, then every group's second, and so on.

**Right answer.** Every pair differs, as in case 7. If 10,000 trials can't show that, the pairs should
be undecided and `letters()` should fail. Rule 4 rules out calling the groups alike, and README.md
said that the default trials are enough for 32 groups.

**What it did.** All 378 pairs explain at least 99.7%, with p = 3 of 10,000 and an adjusted p of
0.1134. All are "not significant", and all 28 groups get just the letter a, with no warning. No data
does better: with each group's samples identical, p is still 3 of 10,000.

These do the same, with the samples listed group by group unless it says otherwise:

| Groups of that form | Options | Every pair's p | But they all differ with |
|-|-|-|-|
| 7 of seven | 999 trials | 3 of 999 | 1,716 trials |
| 8 of seven | 999 trials (76 of seeds 0 to 199, including 0) | 3 of 999 at seed 0 | 1,716 trials |
| 19 of nine, in rounds | The defaults | 3 of 10,000 | 24,310 trials |
| 28 of nine | Seed 1 | 2 of 10,000 | Seed 0 |
| 32 of nine | 20,000 trials | 3 of 20,000 | 10,000 trials |

So can the overall test. For 1 to 7 against 101 to 107, with 1,000 trials and a significance of
0.001, it's "not significant", with p = 3 of 1,000.

### 2. With one outlier or yes/no data, meaningless labels are often called unequally scattered
**Input.** The numbers 1 to 29 and 300, dealt at random into three groups of ten.

**Right answer.** The labels mean nothing, so about 5% of deals should be significant. Rule 5 says
that spread comes close to that, and README.md gives 10% for a strongly skewed measurement in groups
of ten. Where it can't come close, the result should at least carry a warning.

**What it did.** Spread was significant in 1,000 of 1,000 deals, and `is_rough` was never set. Dealt
in turn (a, b, c, a, and so on), F is 3.62 and p is 6 of 10,000. The overall test raised 47 alarms in
the same deals. With 30 in place of 300, spread raised 36.

It doesn't take an outlier, and it gets worse with more groups. None of these was marked as rough:

| Every sample is drawn alike | Groups of ten | False alarms about spread |
|-|-:|-:|
| 1 with a chance of 0.2, and otherwise 0 | 6 | 123 of 400 |
| | 12 | 384 of 1,000 |
| | 24 | 218 of 400 |
| A Poisson count with a mean of 0.5 | 12 | 80 of 400 |

### 3. With covariates, an exact p can be too low, and depend on the covariates' order
**Input.** Groups a, b and c are 6, 14, 22; 59, 57, 67; and 9, 12, 7. The covariates are:
- batch: w, w, y, w, z, w, y, x, x
- c0: 1, 2, 30, 2, 3, 3, 1, 3, 3
- c1: 20, 16, 0, 25, 1, 20, 17, 22, 11

**Right answer.** The overall p is 8 of 280 (0.029), by exact fractions, since seven other shuffles
tie with the observed one. The result itself has `possible_shuffles` of 35, so p can't be lower.
README.md says that rounding only moves this test at effects of about 100,000 scatters.

**What it did.** p = 1 of 280 (0.0036), marked as exact. With the covariates in the opposite order,
it's 7 of 280. Reordering the samples can change such a p too, as it can a pair's. This is rare: it
showed in under 1 in 1,000 drawn studies, with about nine samples and one or two degrees of freedom
left. I saw no verdict change at the 0.05 level.

### For the owner to decide
These are as README.md or NOTES.md describes, but could hurt a user.
- **The overall test can say "not significant" of a group that it never shuffled.** Give a eight
  subjects with three samples each, and b and c eight with two. Put a 1,000 away from the others. The
  report begins "not significant", with 100.0% explained and p = 1. Only a's pairs are undecided.
  Should the overall result say that a took no part?
- **In a paired design, an effect that differs from pair to pair is called spread,** with no warning
  in the report. With 15 pairs, five measurements and effects that vary by twice the noise, that was
  210 of 400 studies.
- **A curved effect of a covariate raises false alarms about spread too.** README.md only gives the
  overall test's. Where a ranges twice as widely and the effect is the square of depth, I got 18% for
  the overall test, and 31% for spread.
- **With covariates, the order of the samples can decide whether spread is undecided** or "not
  significant". It did in 8 of 3,478 small studies, so rule 4 isn't certain there.
- **Many groups take far longer than README.md's second for 1,000 samples.** The pairs of 100 groups
  of ten took 13 s, and 112 s with the 99,000 trials that their letters need.
- **One undecided pair stops all the letters.** That's already the open question in NOTES.md.

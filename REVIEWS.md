# Reviews
These say what was found at the time. Since then, bugs 1, 4 and 5 have been fixed, and 2, 6 and 7 raise
a warning. Bug 3 is still open.

## 2027-01-09, at 5111721
Three bugs were found, and none is fixed. A sample is a number, a distance is the absolute
difference, and options are the defaults unless given.

**Tried,** through a caller that isn't committed:
- 8,000 small drawn studies with blocks, subjects, covariates, many ties and three kinds of distance,
  each in two orders of its samples. Nothing panicked. 10,782 of their overall and pair results were
  compared with exact fractions, and only bug 3 showed.
- Letters for 600 drawn studies of up to 16 groups, against each of the ticket's rules. They always
  followed the pairs, in the right order and with the right names.
- Groups that plainly differ, with various trials, seeds and orders of the samples.
- False alarms in about 70 kinds of simulated study. Those of the overall test stayed under 8%,
  apart from the curved effect below.
- Odd labels, no samples, distances and covariates near the limits of a float, extreme options, and
  the time for 1,000 samples in many designs.

### 1. Groups that plainly differ all get the letter a, when no data could have been significant
**Input.** The ticket's case 7, with the default options: 28 groups, where group i has 100i + 1 to
100i + 9. List the samples in rounds: every group's first, then every group's second, and so on.

**Right answer.** Every pair differs, as in case 7. If 10,000 trials can't show that, the pairs should
be undecided and `letters()` should fail. Rule 4 rules out calling the groups alike, and README.md
said that the default trials are enough for 32 groups.

**What it did.** All 378 pairs explain at least 99.7%, with p = 3 of 10,000 and an adjusted p of
0.1134. All are "not significant", and all 28 groups get just the letter a, with no warning. No data
does better: with each group's samples identical, p is still 3 of 10,000.

These do the same, with the samples listed group by group unless it says otherwise:

| Groups of that form | Options | Every pair's p | But they all differ with |
|-|-|-|-|
| 7 of seven | 999 trials | 3 of 999 | 1,716 trials |
| 8 of seven | 999 trials (76 of seeds 0 to 199, including 0) | 3 of 999 at seed 0 | 1,716 trials |
| 19 of nine, in rounds | The defaults | 3 of 10,000 | 24,310 trials |
| 28 of nine | Seed 1 | 2 of 10,000 | Seed 0 |
| 32 of nine | 20,000 trials | 3 of 20,000 | 10,000 trials |

So can the overall test. For 1 to 7 against 101 to 107, with 1,000 trials and a significance of
0.001, it's "not significant", with p = 3 of 1,000.

### 2. With one outlier or yes/no data, meaningless labels are often called unequally scattered
**Input.** The numbers 1 to 29 and 300, dealt at random into three groups of ten.

**Right answer.** The labels mean nothing, so about 5% of deals should be significant. Rule 5 says
that spread comes close to that, and README.md gives 10% for a strongly skewed measurement in groups
of ten. Where it can't come close, the result should at least carry a warning.

**What it did.** Spread was significant in 1,000 of 1,000 deals, and `is_rough` was never set. Dealt
in turn (a, b, c, a, and so on), F is 3.62 and p is 6 of 10,000. The overall test raised 47 alarms in
the same deals. With 30 in place of 300, spread raised 36.

It doesn't take an outlier, and it gets worse with more groups. None of these was marked as rough:

| Every sample is drawn alike | Groups of ten | False alarms about spread |
|-|-:|-:|
| 1 with a chance of 0.2, and otherwise 0 | 6 | 123 of 400 |
| | 12 | 384 of 1,000 |
| | 24 | 218 of 400 |
| A Poisson count with a mean of 0.5 | 12 | 80 of 400 |

### 3. With covariates, an exact p can be too low, and depend on the covariates' order
**Input.** Groups a, b and c are 6, 14, 22; 59, 57, 67; and 9, 12, 7. The covariates are:
- batch: w, w, y, w, z, w, y, x, x
- c0: 1, 2, 30, 2, 3, 3, 1, 3, 3
- c1: 20, 16, 0, 25, 1, 20, 17, 22, 11

**Right answer.** The overall p is 8 of 280 (0.029), by exact fractions, since seven other shuffles
tie with the observed one. The result itself has `possible_shuffles` of 35, so p can't be lower.
README.md says that rounding only moves this test at effects of about 100,000 scatters.

**What it did.** p = 1 of 280 (0.0036), marked as exact. With the covariates in the opposite order,
it's 7 of 280. Reordering the samples can change such a p too, as it can a pair's. This is rare: it
showed in under 1 in 1,000 drawn studies, with about nine samples and one or two degrees of freedom
left. I saw no verdict change at the 0.05 level.

### For the owner to decide
These are as README.md or NOTES.md describes, but could hurt a user.
- **The overall test can say "not significant" of a group that it never shuffled.** Give a eight
  subjects with three samples each, and b and c eight with two. Put a 1,000 away from the others. The
  report begins "not significant", with 100.0% explained and p = 1. Only a's pairs are undecided.
  Should the overall result say that a took no part?
- **In a paired design, an effect that differs from pair to pair is called spread,** with no warning
  in the report. With 15 pairs, five measurements and effects that vary by twice the noise, that was
  210 of 400 studies.
- **A curved effect of a covariate raises false alarms about spread too.** README.md only gives the
  overall test's. Where a ranges twice as widely and the effect is the square of depth, I got 18% for
  the overall test, and 31% for spread.
- **With covariates, the order of the samples can decide whether spread is undecided** or "not
  significant". It did in 8 of 3,478 small studies, so rule 4 isn't certain there.
- **Many groups take far longer than README.md's second for 1,000 samples.** The pairs of 100 groups
  of ten took 13 s, and 112 s with the 99,000 trials that their letters need.
- **One undecided pair stops all the letters.** That's already the open question in NOTES.md.

## 2027-01-09, a second review, at dc721a8
Four more bugs were found, and none is fixed. The code hasn't changed since the review above, so its
three stand too. Distances and options are as there, but most simulations had 400 or 1,000 trials.

**Tried,** through a caller that isn't committed:
- Moving groups and blocks, and adding a covariate's effect, with Manhattan, Bray-Curtis and
  quantitative Jaccard distances, and with rounded ones.
- False alarms with up to 300 measurements, up to 40 groups, unevenly measured subjects, repeated
  visits with some missed, blocks with unequal noise, and covariates with skewed data or an outlier.
- Spread with covariates at levels down to 0.00001. It was only undecided where the design was too small.
- The time for 1,000 samples in eight designs with covariates. No test took over 9 s.
- The report's text for tiny, flat, nested and incomplete studies. Nothing panicked.

### 4. With a covariate, one outlier makes groups that don't differ highly significant
**Input.** Group a has depths 1 to 15, and b has 11 to 25. Each sample is twice its depth, plus 1 if
the depth is odd. Add 50 to a's sample at depth 15, and give depth as a covariate.

**Right answer.** Not significant. The groups follow one line, apart from one sample. That could have
been any of the 30, so where it fell can't be much rarer than 1 in 30. Rule 5 says that such a test
comes close to the significance, and README.md gives 5.8% and 6.9% where the effect is straight.

**What it did.** The overall test and the pair are significant, with p = 1 of 10,000, though pseudo-F
is only 3.67. The letters are a and b. Spread is "not significant", and there's no warning. The outlier
makes the groups differ in 10 of its 30 places, with p at most 0.001 in eight. Without it, p is 1.

In these studies, depth and noise are normal with a standard deviation of 1, a sample is twice its
depth plus noise, and one sample, picked at random, is raised:

| Samples in each group | b is deeper by | Raised by | Overall false alarms in 1,000 |
|-:|-:|-:|-:|
| 15 | 1.5 | 0 | 49 |
| 15 | 1.5 | 10 | 92 |
| 15 | 1.5 | 20 | 161 |
| 15 | 1.5 | 50 | 267 |
| 50 | 1.5 | 50 | 218 |
| 15 | 0 | 50 | 54 |

### 5. With Bray-Curtis or Manhattan distances, groups that only sit apart are called unequally scattered
**Input.** Bray-Curtis distances. Each digit is the count of one of three species:
- a: 784, 289, 995, 973, 645, 634, 734, 866
- b: 832, 773, 371, 947, 797, 345, 571, 678

Every sample also has 200 of a fourth species. Then, in b alone, replace those with 200 of a fifth.
No distance inside a group changes.

**Right answer.** Spread is the same both times, by rules 7 and 8, which hold for any distances as
they're written: F = 0.71, p = 3,129 of 6,435, and not significant.

**What it did.** With the fifth species, F and the scatters are the same, but p is 234 of 6,435, and
spread is significant. Nothing says that the distances aren't Euclidean. The report ends "The groups
may differ only in spread, and not in where they sit", of labels that explain 99.9%.

These are false alarms about spread in 1,000 studies of two groups of 15. None was marked as rough:

| Data | Groups together | Groups apart |
|-|-:|-:|
| Bray-Curtis, with five Poisson counts of mean 20, and a main species of mean 100. Apart, each group has its own | 50 | 133 |
| The same, with a main species of mean 500 | 54 | 256 |
| Manhattan, with five standard normal measurements. Apart, b's first is 100 higher | 43 | 365 |

### 6. With those distances, where a block sits changes the share explained, and can change the verdict
**Input.** Manhattan distances, and two sites as blocks. Each sample's digits are its x and y:
- Site 1: a is 96, 73, 66, 65, and b is 74, 48, 54, 44.
- Site 2: a is 94, 51, 82, 64, and b is 58, 66, 55, 77.

Then add 100 to every x at site 2. No distance inside a site changes.

**Right answer.** The same both times: 25.4% explained, p = 71 of 2,450, and significant. That's rule
9, and README.md says that "where a block is doesn't count". It allows a share below 0 or above 1 for
such distances, but not one that depends on where the blocks are.

**What it did.** After the move, the labels explain -70.8%, p is 2,122 of 2,450, and both groups get
the letter a. With Euclidean distances, the move changes nothing.

It's common with species counts too. Take three sites with six samples of each group, Bray-Curtis
distances, and five Poisson counts of mean 20, one of which is 26 in b. If every sample also has 500 of
one main species, the median share in 400 studies is 11%. If each site has its own main species, it's
197%. The share is then above 100% in 327 studies, and the verdict changes in 32.

Rule 10 fails in the same way. In one study with Manhattan distances, adding 100 times a covariate to
one of two measurements took the overall p from 0.005 to 0.19, and about tripled the scatters.

### 7. When everyone tries three products, one noisy person makes the products unequally scattered
**Input.** Twelve people are the blocks, and each has one sample of a, b and c. One person's samples are
0, 10 and 60, and everyone else's are 0, 1 and 2. Deal each person's samples to the products at random.

**Right answer.** The labels mean nothing, so about 5% of deals should be significant (rule 5).
README.md says that how scattered a block is doesn't count.

**What it did.** Spread was significant in 1,000 of 1,000 deals, and the overall test in 49. The report
only warns of an effect that differs from block to block, and here there's no effect.

Unlike bug 2, it happens with normal data. If one person's noise is ten times the others', there were
164 false alarms in 1,000 with one measurement, 296 with five, and 711 with 30. With 30, five times the
noise gave 136, and equal noise 51. With two samples of each product from each person, ten times gave 50.

### For the owner to decide
- **With two products, spread can miss a large difference if the people differ.** With 30 people whose
  levels have a standard deviation of 100, and noise of 1 for a and 10 for b, one study was "not
  significant", with scatters of 68.3 for a and 65.8 for b. README.md says that those include the
  differences between people, but the report doesn't.
- **Distances that were rounded for a file can raise false alarms about spread.** Euclidean ones with
  one decimal place gave 120 in 400, for groups with noise of 1 that were 1,000 apart. At 100 apart it
  was 27. README.md only gives limits for single and double precision, and only as rounding of p.
- **The report calls every group that spread leaves out "too small to test".** That includes a group
  of 20 whose samples the covariates match, where more such samples wouldn't help.

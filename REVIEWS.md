# Reviews

## 2027-01-07: independent review
I ran the package through a caller of my own, and compared its fits with an 80-digit solver. I tried
1,300 random sets (ties, separated and lopsided classes, scores over 30 orders of magnitude, and
units of 1e-290 and 1e290), 2,500 sets with offsets of 1e8 to 1e13, sets of up to 10 million with an
outlier built from a known answer, and README.md's example from another project. Nothing panicked,
ran out of steps or was slow, and the random sets were all fitted correctly.

### Bugs
Both have since been fixed.
1. **A fit that isn't the best is returned without warning.**
   - Input: at score -1, 1,500,000 negatives and 500,000 positives. At score 1, 500,000 negatives
     and 1,500,000 positives. One more positive at 1.9994e12.
   - Right answer: a slope of 3.005e-4, or a failure. NOTES.md's rule 6 promises the best fit, to a
     tenth of a standard error.
   - It returned a slope of 1.1e-11, which is 0.3 standard errors away. It takes millions of
     examples, and an outlier whose pull on the slope almost cancels theirs.
2. **A set that's well within an F64's precision is refused.**
   - Input: 10,000 examples at each of the scores 1e11, 1e11 + 1 and 1e11 + 2, of which 8,500, 5,500
     and 5,000 are positive.
   - Right answer: a slope of -0.795458 and an intercept of 79545826781.28. F64s hold those to 0.0001
     standard errors, and README.md says that such refusals start at offsets of 1e13 times the spread.
   - It failed with `out_of_precision`. So did 2 to 3% of such sets at 1e12, which is the size of a
     timestamp in milliseconds.

### For the owner to decide
- **One far score flattens the whole mapping, even if its label agrees with the rest.** 1,000
  examples at -1 and 1, with 90% of the labels as expected, map a score of 1 to 0.90. Add one positive
  at 999999, such as a sentinel, and it maps to 0.50. That's the true minimum for the softened
  targets that the spec asks for, so there's no warning. Should `fit` refuse or clip such scores?
- **Scores that point the wrong way get a falling mapping,** so swapped labels go unnoticed unless
  the caller looks at the slope. Should such a set be refused?
- **At huge offsets, `fit` gives up although some slope and intercept would do.** Since the fixes,
  that starts at about 1e13 times the scores' spread for a million examples. The caller is told, and
  can subtract the offset. Is that enough?

One more named gap went with the second bug. Each probability had its own rounding, which was 0.015
at an offset of 1e15.

## 2027-01-07: second review, after weights, moves and decimal places
I found no bug. I ran the package through a caller of my own, and compared it with a solver of over
100 digits.
- About 22,000 sets of up to 10^12 cases were fitted with weights, a third of them also written out in
  full, and then to every number of places. They had ties, separated and lopsided classes, sentinels,
  offsets up to 1e15, neighboring floats and the largest floats. The fits and their losses were right,
  and in the half where I checked it, so were the rounding and the trip through text. 25 weighted sets
  were refused with `out_of_precision`, all among those with huge offsets or nearly equal scores.
- I also tried about 400 plain sets of up to a few million, with offsets and far scores, tens of
  thousands of moves and probabilities, each refusal of a weighted set, the edges of `max_steps`, and
  README.md's examples.
- Twelve shapes of a million examples took at most 8 seconds each. Nothing panicked.

### For the owner to decide
NOTES.md now has a rule for each of the first review's questions, so they aren't repeated.
- **Rounded fits have a refusal that the ticket doesn't list.** This is NOTES.md's open question, and
  ordinary sets meet it. The ticket's (-1, no), (1, yes) fails with `too_few_places` at 0 places, where
  the ticket's rule gives a slope of 1. So a program with a fixed column can start to fail as its data
  grows: with scores from 300 to 850, 5 places held all of 100 sets of a thousand cases, but only 14 of
  100 sets of a million. Should it be refused, or rounded whatever that costs?
- **More places can be refused where fewer were accepted.** Take 40 positives and 60 negatives at score
  2, and 60 and 40 at score 3. That's fitted to 1 place, refused at 2, and fitted from 3 on. Each answer
  follows the rule, but the error says to ask for more. Is that acceptable?
- **With far scores, a rounded fit that's good enough can be refused.** Take 900 negatives and 100
  positives at -1, 100 and 500 at 1, and one positive at 1,000,000. It's refused at 5 places, though
  that's 0.089 standard errors from the best, and the limit is 0.1. The worst that I saw was 0.01. The
  caller is told, and more places help. Is that enough?
- **A small `max_steps` doesn't save a weighted fit any time.** With `max_steps: 0`, a million separated
  examples run the whole search, for about 6 seconds, and then fail with `out_of_steps`. A plain fit
  fails in 0.4. NOTES.md allows 100 steps beyond the limit. Should the limit bound the work too?
- **A move gives no warning if the set wasn't sampled by label alone,** as README.md says. The package
  can't tell, since a move sees only two rates. Is that warning enough?

## 2027-01-07: third review, searching for the worst sets
I found one bug, which is rare and gives no wrong answer. The earlier reviews drew their sets at random,
so I mostly searched instead, changing a set a little at a time toward the most steps or the worst fit.
My caller was another project, which added the package with `stet add`.
- The search for a wrong fit compared about 170,000 plain, weighted and rounded sets with a 90-digit
  solver. No usual fit was over 0.00001 standard errors from the best, and no rounded one was over the
  limit of 0.1 by more than 1e-8. The search for many steps got a plain fit of up to 300,000 cases to 22.
- I tried eight kinds of awkward score, such as likelihood ratios, saturated probabilities, heavy tails,
  mostly zeros, and timestamps with 0 for a missing one. All 2,000 fits were right, whether the set was
  sorted, reversed, negated or had its labels swapped. A million of each kind took at most 2.1 seconds.
- 3,000 plain sets get exactly the answers that they did before weights were added, and a million
  examples take as long (NOTES.md's rule 9). A development build gives the same answers too.
- In about 20,000 sets with offsets, refusals started about where README.md says. They're commoner if the
  offset is a power of two: for a million weighted cases near 1e13, 133 of 200 against 8 of 200.
- `stet release` passes. A caller can compare mappings with `==`, and tell the kinds of failure apart.
  The smallest and largest Int for `places`, and the largest `max_steps`, are handled. Nothing panicked.

### Bugs
It has since been fixed.
1. **A weighted fit can take ten times its usual steps, and so be refused, or run for minutes.**
   - Input: `fit_weighted` of these four, written (score, label, weight): (0, no, 430,000,000,000),
     (15, no, 210,000,000,000), (35,000, yes, 130) and (1,500,000, yes, 5,900,000).
   - Right answer: a slope of 0.00068970441 and an intercept of -23.430152, by the 90-digit solver. The set
     is separated, which is the case that SPEC.md is about, and its total is within the limit. With 100 or
     200 in place of the 130, it's fitted in 39 or 25 steps.
   - It failed with `out_of_steps`, as did `fit_weighted_rounded` to 12 places. It needs `max_steps: 284`,
     and then it's right. proved.stet says that no known set needs 100.
   - Now split each of the two negative examples into 500,000 of equal weight. README.md says that a
     million examples take about eight seconds if they stand for 10^12 separated cases, and with 100 or
     200 in place of the 130, these take 10 or 7. With 130, **it ran for 92 seconds and then failed** with
     `out_of_steps`. With `max_steps: 1000`, it got the right answer in 138 seconds.
   - It's rare, and I found it by searching. With each number changed at random by up to 1%, 37 of 2,000
     sets were still refused, and by up to 10%, 4 were. None of 45 million random sets was refused. Nor was
     any of 400,000 of this shape with one-digit numbers, though one took exactly 100 steps. Every
     refused set had over 4e11 cases.

### For the owner to decide
Nothing new. The second review's questions have since been settled: `max_steps` now bounds the work,
and the rest stay as they were.

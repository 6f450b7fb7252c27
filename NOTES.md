# Notes

## Open questions about the spec
- **Which way is the mapping monotone?** The spec doesn't say. If higher scores go with the negative
  label, the slope is negative and the mapping falls. Such a set isn't refused.
- **Which softened targets?** The spec gives no formula, so they're Platt's: (P + 1) / (P + 2) for P
  positive examples, and 1 / (N + 2) for N negative ones.
- **Which loss is returned?** The one that the fit lowers: the mean log-loss against the softened
  targets, in nats. It isn't the loss against the hard labels.
- **Should one far score be allowed to flatten the mapping?** With softened targets, a sentinel such as
  999999 does that to the best fit, even if its label agrees with the rest. It isn't refused or clipped.

## Rules that must always hold
1. Every example is counted once, in its own class, and a set that lacks either class is refused.
2. The targets are exact fractions of the class counts. Both are strictly between 0 and 1, and the
   positive one is the larger.
3. No step that the fit takes makes the loss worse, and the loss that I'm told is that of the mapping
   that I'm given.
4. The mapping never swaps the order of two scores against its slope, however close they are.
5. I always get finite parameters, even from perfectly separated data, and a probability is always a
   number from 0 to 1.
6. A fit that I'm given is the best one. If that wasn't reached, I'm told.

## Other rules
- The fit starts from the flat mapping that predicts the mean target. So if all scores are equal, that
  mapping is returned, after 0 steps.
- The fit stops when neither a Newton step, nor turning the line by a tenth of a standard error,
  lowers the loss by an amount that an F64 can show. It counts as the best one if Newton's estimate
  then puts the minimum within a tenth of a standard error, and otherwise it fails with
  `out_of_precision`.
- A probability follows its formula to about 1e-14, however large the intercept is.
- An empty set is refused with `no_positives`.
- `probability` accepts an infinite score, and gives the mapping's limit. A finite score that's far
  enough out also rounds to exactly 0 or 1.
- `Sigmoid.new` refuses a slope or an intercept that isn't finite.

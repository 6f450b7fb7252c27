# Notes

## Rules that must always hold
1. Every case is counted once, in its own class, and a set that lacks either class is refused.
2. The targets are exact fractions of the class counts. Both are strictly between 0 and 1, and the
   positive one is the larger.
3. No step that the fit takes makes the loss worse, and the loss that I'm told is that of the mapping
   that I'm given.
4. A mapping never swaps the order of two scores against its slope, however close they are, and moving it
   keeps that slope exactly.
5. I always get finite parameters, even from perfectly separated data or after a move, and a probability
   is always a number from 0 to 1.
6. A fit that I'm given is the best one, and if that wasn't reached, I'm told. For a weighted set, the
   counts, the targets and the best fit are those of the set written out in full.
7. If I write a rounded fit's two parameters out with the number of places that I asked for, and restore
   a mapping from that text, I get exactly the mapping that the fit gave me.
8. A valid weighted set, separated or not, isn't refused for its steps at the default limit.

## Other rules
- If higher scores go with the negative label, the slope is negative and the mapping falls. Such a set
  isn't refused.
- An empty set is refused with `no_positives`.
- A fit starts from the flat mapping that predicts the mean target. So if all scores are equal, that
  mapping is returned, after 0 steps.
- A plain fit stops when neither a Newton step, nor turning the line by a tenth of a standard error,
  lowers the loss by an amount that an F64 can show.
- A weighted fit stops when no step gains over 1e-16 in the summed loss. It's judged once it's held as an
  F64 slope and intercept, in the standard errors of the set written out in full. If its best slope is past
  the largest F64, however slightly, it fails with `out_of_precision`.
- A weighted step is counted if it lowers the mean loss by more than rounding, which is taken as 4e-15 of
  it. Uncounted steps at the end are reported as part of the last step, or as one more counted step if
  together they lower the mean loss.
- A probability follows its formula to about 1e-14, however large the intercept is.
- `probability` accepts an infinite score, and gives the mapping's limit. A finite score that's far
  enough out also rounds to exactly 0 or 1.
- `Sigmoid.new` refuses a slope or an intercept that isn't finite.
- A rounded parameter is held as the F64 that's nearest to its decimal. A tie is judged by the unrounded
  F64's exact value, so 0.125 is a tie at two places, and 2.675, which is held as a little less, isn't.
- Rounding may add at most 0.005 to the summed loss, which is what a tenth of a standard error costs.

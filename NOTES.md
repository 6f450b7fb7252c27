# Notes

## Open questions about the spec
None.

## Rules that must always hold
1. Every example is counted once, in its own class, and a set that lacks either class is refused.
2. The targets are exact fractions of the class counts. Both are strictly between 0 and 1, and the
   positive one is the larger.
3. No step that the fit takes makes the loss worse, and the loss that I'm told is that of the mapping
   that I'm given.
4. The mapping never swaps the order of two scores against its slope, however close they are.
5. I always get finite parameters, even from perfectly separated data, and a probability is always a
   number from 0 to 1.
6. A fit that I'm given is the best one. If that wasn't reached, I'm told.
7. A weighted set gets the same counts and targets as that set written out in full, and its best fit,
   or I'm told that it wasn't reached.
8. A moved mapping keeps its slope exactly, has a finite intercept, and never swaps two scores against
   that slope.
9. Programs that use the package today need no change. Plain fits, rounded or not, get exactly the same
   answers as fast, and ordinary weighted sets are no slower.
10. If I write a rounded fit's two parameters out with the number of places that I asked for, and restore
    a mapping from that text, I get exactly the mapping that the fit gave me.
11. A valid weighted set, separated or not, isn't refused for its steps at the default limit.

## Other rules
- If higher scores go with the negative label, the slope is negative and the mapping falls. Such a set
  isn't refused.
- The targets are Platt's: (P + 1) / (P + 2) for P positive cases, and 1 / (N + 2) for N negative ones.
- The loss is the mean log-loss against the softened targets, in nats, and not against the hard labels.
- A far score is neither refused nor clipped, though it flattens the mapping. README.md warns of that.
- At huge offsets, a fit may give up even where a good enough slope and intercept exist.
- The fit starts from the flat mapping that predicts the mean target. So if all scores are equal, that
  mapping is returned, after 0 steps.
- A plain fit stops when neither a Newton step, nor turning the line by a tenth of a standard error,
  lowers the loss by an amount that an F64 can show. It counts as the best one if Newton's estimate
  then puts the minimum within a tenth of a standard error, and otherwise it fails with
  `out_of_precision`.
- A probability follows its formula to about 1e-14, however large the intercept is.
- An empty set is refused with `no_positives`.
- `probability` accepts an infinite score, and gives the mapping's limit. A finite score that's far
  enough out also rounds to exactly 0 or 1.
- `Sigmoid.new` refuses a slope or an intercept that isn't finite.

### Weights
- A weight is the whole number of cases that an example stands for. The result is that of the set
  written out in full, and "best" is judged in that set's standard errors. Last digits and the number
  of steps may differ.
- An example of weight 0 is left out, whatever its score. It supplies no class, and keeps its index.
- The weights may add up to 10^12. Time and memory go by the number of examples.
- The refusal is the first of these that applies: a negative weight; a score that isn't finite, with a
  weight above 0; a total above 10^12, however large; no positives; no negatives; too few steps or too
  little precision, either one if it lacks both. A weight or a score that's named is the first such one.
- A weighted fit goes on until no step gains over 1e-16 in the summed loss. A step counts if it lowers the
  mean loss by more than its rounding, which is taken as 4e-15 of it. Up to 100 others are allowed,
  whatever `max_steps` is. Those at the end are reported as part of the last step, or as one more if
  together they lower the mean loss.
- A weighted fit is then rounded to an F64 slope and intercept, and judged by Newton's estimate as a plain
  one is. If its best slope is past the largest F64, it fails with `out_of_precision`, however slightly.

### Base rates
- Moving a mapping keeps its slope, and adds ln(new / (1 - new)) - ln(old / (1 - old)) to its
  intercept. Equal rates give exactly the same mapping.
- A fit's base rate is its count of positives over its two counts together. Moving its mapping leaves
  the fit and its loss alone.
- A rate that isn't strictly between 0 and 1 is refused, saying which it was, the old one first.
- A move is refused for lack of precision if the new intercept would miss its true value by more than
  0.01.

### Decimal places
- A plain or a weighted fit can be asked for 0 to 12 places. Its slope and intercept are the usual fit's,
  each rounded to the nearest such decimal, and held as the F64 nearest to that. Zero is never -0.
- A tie goes away from zero. It's judged by the F64's exact value, so 0.125 is a tie at two places, and
  2.675, which is held as a little less, isn't.
- `loss` is the rounded mapping's, by rule 3. Rounding isn't a step, so `steps` and `losses` are the usual
  fit's, and `loss` may differ from the last of `losses`.
- A rounded mapping counts as the best one if Newton's estimate still puts the minimum within a tenth of
  a standard error, and rounding added at most 0.005 to the summed loss, which is what that distance costs.
- The refusal is the first of these that applies: places outside 0 to 12; any refusal of the usual fit;
  too few places to hold the best fit.

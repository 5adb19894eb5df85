# Notes

## Open questions about the spec
None.

## Rules that must always hold
1. My interval always contains its estimate, and none of its numbers is ever NaN.
2. A proportion's limits stay between 0 and 1, and a rate's or a ratio's are never negative.
3. If I saw no events, the lower limit of my proportion, rate, total or ratio is exactly 0. A
   difference has no such rule, since its estimate can be negative.
4. A single count below the threshold gets the exact method, and the result names the method used.
5. Each limit is where the named test starts to reject, so an exact interval misses the truth on
   each side at most (1 − level) / 2 of the time. An exact bound is on the wrong side of it at most
   1 − level of the time.
6. Impossible input is refused with a reason. Zero counts, tiny samples and unequal exposures
   aren't a reason to refuse.
7. My cautious difference and ratio of the same data agree on whether there's an effect. For two
   samples, they show one just when the one-sided exact test gives under (1 − level) / 2: Fisher's
   for proportions, and the conditional binomial for rates. A tie within rounding may go either way,
   but the same way for both. Bounds show one just when it gives under 1 − level and the estimate is
   on that side: an increase for a lower bound, and a decrease for an upper one.
8. No bound at a level of 0.5 or less comes from a score method. A single sample gets the exact
   method, whatever the threshold. The other five calls refuse such a bound unless they're cautious,
   whatever the counts. An exact or cautious limit that would pass its estimate stops next to it.
9. Printed limits, read back as numbers, enclose the real limits and the printed estimate.

## Other rules
- Impossible input is reported before any other refusal, and a bad weight before a bad level.
- Every stratum needs some trials or exposure on each side. Merge or drop one that has none.
- A total with only one stratum isn't a "single rate", so it has no threshold. One event in one year
  gets 0.177 to 5.66 from `standardized`, and the exact 0.025 to 5.57 from `single`.
- A limit is the first F64 that its test rejects, so an interval never shrinks to a point. But where
  a cautious comparison shows an effect, its limit stays at least one F64 clear of 0, or of 1 for a
  ratio.
- A difference of proportions is as precise next to 1 as next to 0. So its estimate can differ by a
  rounding from `single(first).estimate - single(second).estimate`.
- A standardized total or ratio keeps about 15 digits, however many strata there are. A limit's
  distance from it keeps about 11 with a million strata.
- A difference can be off by about 1e-15 of the amounts that cancel in it, such as two rates, or
  strata that differ in opposite directions.
- A ratio that's too large or too small for an F64 has an estimate of infinity or 0, and limits that
  still enclose it.
- A score limit loses its digits to underflow at a level under about 1e-154, or under about 1e-14
  for the largest exposures.

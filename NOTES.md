# Notes

## Open questions about the spec
- **What is "the stated threshold"?** The spec states none. The caller states it, as `exact_below`,
  and it's 100 by default. "Single rates" is taken to cover single proportions too.
- **Does "weighted alike" mean alike in both groups, or all equal?** Both are served. A stratum has
  one weight, which both sides of a comparison share, and weights that are left out are equal.
- **What is a "standardized total"?** It's taken to be the directly standardized proportion or rate:
  the weighted mean over the strata. It isn't a count, or a ratio of observed to expected events.
- **Do zero events give a difference a lower limit of zero?** No. None in 25 against 3 in 40 has a
  negative estimate, which the interval has to contain.
- **What is the ratio of no events to no events?** The data rule nothing out, so the interval runs
  from 0 to infinity. An interval has to contain an estimate, and this one's is 1, since the two
  groups came out the same.
- **Is a total with only one stratum a "single rate"?** It's taken not to be, so it has no threshold.
  One event in one year gets 0.177 to 5.66 from `standardized`, and the exact 0.025 to 5.57 from
  `single`. Switching would make the limits jump when another stratum's weight reaches 0.
- **Should sparse totals and comparisons cover at least as often as their level says?** They use
  score tests, which the spec allows, and README.md shows one that covers 84% of the time. Gamma
  (Fay-Feuer) or exact conditional limits would be safer there, and wider.
- **Is a correction for tiny strata acceptable if it's this package's own?** It's taken to be, as
  their intervals are far too narrow without one. No statistician has reviewed it.

## Rules that must always hold
1. My interval always contains its estimate, and none of its numbers is ever NaN.
2. A proportion's limits stay between 0 and 1, and a rate's or a ratio's are never negative.
3. If I saw no events, the lower limit of my proportion, rate, total or ratio is exactly 0.
4. A single count below the threshold gets the exact method, and the result names the method used.
5. Each limit is where the named test starts to reject, so an exact interval covers the truth at
   least as often as I asked.
6. Impossible input is refused with a reason. Zero counts, tiny samples and unequal exposures aren't.

## Other rules
- Intervals are two-sided, with half of the error allowed on each side.
- A stratum that weighs 0 is left out. If only one is left, the answer is the unstratified score one.
- A limit is the first F64 that its test rejects, so an interval never shrinks to a point.
- A difference of proportions is as precise next to 1 as next to 0. So its estimate can differ by a
  rounding from `single(first).estimate - single(second).estimate`.
- A standardized total or ratio keeps about 15 digits, however many strata there are. A limit's
  distance from it keeps about 11 with a million strata.
- A difference can be off by about 1e-15 of the amounts that cancel in it, such as two rates, or
  strata that differ in opposite directions.
- A ratio that's too large or too small for an F64 has an estimate of infinity or 0, and limits that
  still enclose it.
- A score limit loses its digits to underflow at a level under about 1e-154, or under about 1e-14
  for the largest exposures.
- Every stratum needs some trials or exposure on each side. Merge or drop one that has none.

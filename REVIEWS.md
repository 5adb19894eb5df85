# Reviews

## 2027-01-08, at d29a85a (after one-sided bounds)
**No bug found.**

### What was tried
All of it went through a caller that isn't committed.
- 24,000 random single, difference and ratio calls, two-sided and bounds, at levels from 0.01 to
  0.999999, against 60-digit tails and score tests. They include no events, all events, counts at
  the threshold, and up to 1e12 trials. The limits matched to 12 digits, apart from the cancellation
  in a difference that NOTES.md allows.
- 4,700 cautious calls with one to eight strata, against a separate integration of README.md's
  definitions. All were within the promised millionth.
- 7,200 designs, half of them out to the largest counts and the farthest exposures. Bounds equal the
  two-sided limits at twice the error, and swapping the sides mirrors them. Shuffling the strata,
  scaling the weights or adding a stratum that weighs 0 changes nothing.
- Melded bounds' coverage over every outcome of three small pairs of proportions, at 30% to 95%.
  None missed too often. In 250 mixes of one-trial and larger strata, an extra event never lowered
  an upper bound.
- README.md's examples, from another project that added the package.
- The largest input. A million strata take under 4 s at 95%, and up to 16 s for a bound at 50% or
  under. An exact bound for 9e18 events takes up to 4 s.

### Gaps for the owner to decide
Each follows the ticket or NOTES.md, but could hurt a user.
1. **A sparse 95% score bound can be wrong a fifth of the time.** Take two equal strata with an
   exposure of 1 and a true rate of 0.11. `standardized`'s lower bound is above the truth 19.7% of
   the time, or 2.1% if cautious. The upper bound for two one-trial strata that weigh 3 and 1, with
   true values of 0.7 and 0.2, is wrong 24% of the time. README.md's figures are all two-sided, and
   its part on bounds has no warning. Should it advise `cautious`?
2. **The "under 5% fail" report passes too early with strata.** Two equal strata of 0 in 27 get a
   95% upper bound of 0.0486, while `single` gives 0 in 54 a bound of 0.0540, and needs 59 trials.
   `cautious` refuses these strata. Given as rates, it gives them 0.0555.
3. **At a level of 50% or less, a score bound from a zero count claims certainty.** This bears on
   the open question in NOTES.md. At 50%, two strata of 0 in 5 get an upper bound of 5e-324. The
   ratio of 1 in 1,000 to 0 in 10 gets a lower bound of 1.8e308, which `to_fixed` prints in full,
   where the cautious one is 0.0105. NOTES.md's "wrong less often than its level allows" holds for
   exact bounds, but not for these: the first is wrong whenever a rare event wasn't seen.
4. **An extra event can hide a cautious effect.** Two strata of rates weigh 10 and 1. The first side
   has 1,000 events in 10,000 and 0 in 1, and the second has 700 in 10,000 in each. The cautious
   ratio runs from 1.18 to 5.71. Make that 0 a 1, and it runs from 0.71 to 8.27. This comes from Fay
   and Feuer's definition, on the kind of design for which README.md advises `cautious`.

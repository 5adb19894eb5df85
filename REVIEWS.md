# Reviews

## 2027-01-08, at d29a85a (after one-sided bounds)
**No bug found.**

### What was tried
All of it went through a caller that isn't committed.
- 24,000 random single, difference and ratio calls, two-sided and bounds, at levels from 0.01 to
  0.999999, against 60-digit tails and score tests. They include no events, all events, counts at
  the threshold, and up to 1e12 trials. The limits matched to 12 digits, apart from the cancellation
  in a difference that NOTES.md allows.
- 4,700 cautious calls with one to eight strata, against a separate integration of README.md's
  definitions. All were within the promised millionth.
- 7,200 designs, half of them out to the largest counts and the farthest exposures. Bounds equal the
  two-sided limits at twice the error, and swapping the sides mirrors them. Shuffling the strata,
  scaling the weights or adding a stratum that weighs 0 changes nothing.
- Melded bounds' coverage over every outcome of three small pairs of proportions, at 30% to 95%.
  None missed too often. In 250 mixes of one-trial and larger strata, an extra event never lowered
  an upper bound.
- README.md's examples, from another project that added the package.
- The largest input. A million strata take under 4 s at 95%, and up to 16 s for a bound at 50% or
  under. An exact bound for 9e18 events takes up to 4 s.

### Gaps for the owner to decide
Each follows the ticket or NOTES.md, but could hurt a user.
1. **A sparse 95% score bound can be wrong a fifth of the time.** Take two equal strata with an
   exposure of 1 and a true rate of 0.11. `standardized`'s lower bound is above the truth 19.7% of
   the time, or 2.1% if cautious. The upper bound for two one-trial strata that weigh 3 and 1, with
   true values of 0.7 and 0.2, is wrong 24% of the time. README.md's figures are all two-sided, and
   its part on bounds has no warning. Should it advise `cautious`?
2. **The "under 5% fail" report passes too early with strata.** Two equal strata of 0 in 27 get a
   95% upper bound of 0.0486, while `single` gives 0 in 54 a bound of 0.0540, and needs 59 trials.
   `cautious` refuses these strata. Given as rates, it gives them 0.0555.
3. **At a level of 50% or less, a score bound from a zero count claims certainty.** This bears on
   the open question in NOTES.md. At 50%, two strata of 0 in 5 get an upper bound of 5e-324. The
   ratio of 1 in 1,000 to 0 in 10 gets a lower bound of 1.8e308, which `to_fixed` prints in full,
   where the cautious one is 0.0105. NOTES.md's "wrong less often than its level allows" holds for
   exact bounds, but not for these: the first is wrong whenever a rare event wasn't seen.
4. **An extra event can hide a cautious effect.** Two strata of rates weigh 10 and 1. The first side
   has 1,000 events in 10,000 and 0 in 1, and the second has 700 in 10,000 in each. The cautious
   ratio runs from 1.18 to 5.71. Make that 0 a 1, and it runs from 0.71 to 8.27. This comes from Fay
   and Feuer's definition, on the kind of design for which README.md advises `cautious`.

## 2027-01-08, at 945e425 (a second look, where the first didn't)
**No bug found in the code, but one promise in README.md is false.**

### A cautious interval can be the narrower one, and raise a false alarm
README.md advises `cautious` "when a false alarm would be costly", names "a stratum with much weight
and little exposure", and says that "the price is a wider interval". Take these rates, at 95%:

| Weight | First | Second |
|-|-|-|
| 9 | 10,000 events in 10,000 | 10,000 in 10,000 |
| 1 | 0 in 1 | 3,500 in 1,000 |

| Interval | Not cautious | Cautious |
|-|-|-|
| the first side's total | 0.8825 to 1.2841 | 0.8824 to 1.2062 |
| difference | −0.3775 to 0.0341 | −0.3776 to −0.0428 |
| ratio | 0.7016 to 1.0273 | 0.7015 to 0.9657 |

By README.md, the cautious ones should be wider. They're a fifth narrower, and only they show an
effect. The one stratum that differs shows none by itself, since its exact ratio runs to 1.0545.

It's worse at higher levels. If the first side's true rates are 1 and 3.7, its total's cautious 99%
upper bound is wrong 2.5% of the time. With 1 and 4.6, the 99.9% one is wrong 1.0% of the time, or
ten times too often. Without `cautious`, both are almost never wrong.

**For the owner:** these limits are the ones that the ticket defined, and README.md does say that
gamma coverage has no guarantee. Should README.md's promise and advice change, or the limits?

### A gap for the owner to decide
**`to_fixed` can print a bound that claims too much,** since it rounds a limit to the nearest. The
upper bound for 0 in 53 is 0.05496, which to two places prints as "0.00 (95% upper bound 0.05,
Clopper-Pearson exact)", six trials short of the 59. To three places, that for 0 in 10,000 prints
as "upper bound 0.000". Rounding outward would change the first example in README.md.

### What was tried
All of it went through callers that aren't committed.
- 6,000 stratified score calls, against a separate 90-digit fit. They have two to nine strata, with
  repeats, no events, all events and one-trial strata of equal weight. All matched to 12 digits,
  apart from the cancellation that NOTES.md allows. The reference restates the small-sample factor.
- 120,000 designs that aren't cautious, in which an extra event on the first side never lowered
  either limit. In 2,500 others, cautious or not, the intervals were nested over ten levels.
- Stratified score coverage at 95%, by simulating 2,000 mixed designs, and by searching for the
  worst truth in eight tiny ones. The lowest was 80%, which is what Wilson's gives one trial.
- 95% gamma bounds' coverage in three small, sparse designs. None missed too often.
- 6,000 cautious comparisons whose allowed error was a hundred-millionth over or under the exact
  test's answer, with up to 1e18 trials and exposures out to 1e±270. Each showed an effect just when
  it should.
- Rules 8 and 9 of NOTES.md, against builds from before each ticket. 60,000 plain calls and 2,000
  cautious ones gave the same digits and text, in about the same time.
- An empty list of strata, and NaN or out-of-range weights, levels and exposures. Also odd
  thresholds, and how odd levels print.
- 1,100 calls as JavaScript and as Wasm, which matched the native ones to 9 digits. `stet release`
  passes.

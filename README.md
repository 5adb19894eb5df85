# intervals

Say that 3 valves failed in 40 trials, and after a redesign, none failed in 25. This Stet package
tells you how much such counts show. It gives confidence intervals for proportions and event rates,
and for their differences and ratios. They stay sensible with zero counts, tiny samples and unequal
exposure.

Add this folder to a Stet program with `stet add DIR stats/intervals`, put this in src/main.stet,
and run it with `stet run`:

```stet
import stats/intervals { Proportion, Rate, Stratum, StratumPair }

fn main() {
  current = Proportion(3, 40)  // 3 failures in 40 trials
  redesign = Proportion(0, 25)
  Console.print(intervals.single(redesign).to_fixed(3))

  change = intervals.difference(redesign, current)
  Console.print(change.to_fixed(3))
  if change.contains(0.0) { Console.print("That could be luck.") }

  sites = [
    Stratum { sample: Rate(4, 12.5), weight: 3.0 },  // 4 events in 12.5 years
    Stratum { sample: Rate(0, 2.0), weight: 1.0 },
  ]
  Console.print(intervals.standardized(sites, level: 0.9).to_fixed(3))
}
```
```text
0.000 (95% CI 0.000 to 0.138, Clopper-Pearson exact)
-0.075 (95% CI -0.200 to 0.065, Miettinen-Nurminen score)
That could be luck.
0.240 (90% CI 0.107 to 0.579, stratified score)
```

Each answer prints its estimate, its limits and the method that found them. The later examples go
inside the same `main`, and demo/main.stet is a longer one.

## Words used here
- A **sample** is a `Proportion(events, trials)` or a `Rate(events, exposure)`. An exposure is an
  amount of observation, such as years or miles, and the rate comes out in its unit.
- **Strata** are subgroups, such as sites or age bands. Each stratum has one weight, which both
  sides of a comparison share. A standardized **total** is the weighted mean of the strata's
  proportions or rates.
- An interval **covers** the truth if it contains it, and its **level** is how often it should. A
  comparison **shows an effect** if its interval leaves out 0, or 1 for a ratio.
- A **bound** is a one-sided limit, which says "at most" or "at least".
- An **exact** interval covers the truth at least as often as its level says.
- A **score** interval comes from an approximation, the score test. It covers about as often as its
  level says, but can fall short when only an event or two is expected.
- A **cautious** interval is what `cautious: true` gives you in place of a score one. It's exact for
  one or two samples. For several strata of rates it's a **gamma** interval, whose coverage has no
  guarantee. The estimate stays the same.

## Calls
| Call | What it estimates | `method` | If cautious |
|-|-|-|-|
| `single(proportion)` | events / trials | `:clopper_pearson` (exact) or `:wilson` | `:clopper_pearson` |
| `single(rate)` | events / exposure | `:garwood` (exact) or `:poisson_score` | `:garwood` |
| `difference(first, second)` | first − second | `:miettinen_nurminen` | `:melded_exact` |
| `ratio(first, second)` | first / second | `:miettinen_nurminen` | `:melded_exact` |
| `standardized(strata)` | the total, from each `Stratum { sample, weight }` | `:stratified_score` | `:fay_feuer` |
| `standardized_difference(pairs)` | the difference of two totals, from each `StratumPair { first, second, weight }` | `:stratified_score` | `:melded_gamma` |
| `standardized_ratio(pairs)` | their ratio | `:stratified_score` | `:melded_gamma` |

The samples in one call have to be of one kind, and independent of each other, so none of these
suits matched pairs. Every call takes a `level`, which is 0.95 if you leave it out, `cautious`,
which is false, and `sides`, which is `Sides.two_sided`. It returns an `Interval`, with `estimate`,
`lower`, `upper`, `level`, `method`, `sides`, `contains(value)` and `to_fixed(places)`. A method has
a `title` and `is_exact`.

- **`single` has a threshold.** It's exact if there are fewer than `exact_below` events, or fewer
  than that many trials without one. That's 100 unless you pass your own. Everything else gets a
  score interval, unless it's cautious.
- **Weights** can be in any unit, and are equal if you leave them out. A stratum that weighs 0 is
  left out. If just one is left, you get the score or cautious interval for no strata.
- **A ratio to no events** has an infinite upper limit, and an infinite estimate. If neither side
  has events, it runs from 0 to infinity, and its estimate is 1.
- **`to_fixed` rounds a lower limit down and an upper one up,** and the estimate to the nearest. A
  limit doesn't move if its text reads back as the very same number, as 0, 1 and infinity do. A
  number that rounds to zero has no minus sign.
- **A helper for both kinds** is generic in `Sample`, as in
  `fn worst_case<S: Sample>(sample: S) -> F64 { intervals.single(sample).upper }`. That trait's
  members are for this package's own use, and may change.

A call that's refused fails with a `Problem` that says why.
- **Impossible input** is refused. That's a negative count, no trials, more events than trials, a
  level that isn't strictly between 0 and 1, a weight that's negative or not finite, or no weight
  above 0. So is input that an F64 can't work with: an exposure outside 1e-280 to 1e280, or a
  stratum whose share of the weight, alone or divided by its size, is under 2.2e-308.
- **A cautious call** refuses several strata of proportions. If the outcome is rare, give the trials
  as a `Rate`'s exposure. It also refuses to compare two samples if either has over a billion
  events, though several strata may have any number.
- **A score bound at a level of 0.5 or less** would claim certainty. So `single` is exact there,
  whatever the threshold, and the other calls fail with `:low_score_bound` unless they're cautious.

## Which interval to choose
1. If you have plenty of events, use the defaults.
2. If the counts are sparse or lopsided, and a false alarm would be costly, pass `cautious: true`.
   That means a handful of events on a side, or one sample far smaller than the other. It also suits
   an audited report, since its limits can be reproduced from the definitions below.
3. If you have several strata and fear a false alarm, work out both intervals, and take the farther
   limit on each side: `min(plain.lower, cautious.lower)` and `max(plain.upper, cautious.upper)`.
   That's wrong no more often than either one, though it still isn't exact.
4. If only one limit matters, pass `sides: :upper_bound` or `sides: :lower_bound`. **Choose the side
   before you see the data.** If you pick the one that the data favor, a 95% bound can be wrong 10%
   of the time. If the counts are sparse, make it cautious, above all at low levels.

### Score intervals can claim too much from sparse counts
Here one event is enough for the score interval to show an effect, but not for the cautious one:

```stet
(first, second) = (Proportion(1, 10), Proportion(0, 50))
Console.print(intervals.difference(first, second).to_fixed(3))
Console.print(intervals.difference(first, second, cautious: true).to_fixed(3))
```
```text
0.100 (95% CI 0.017 to 0.408, Miettinen-Nurminen score)
0.100 (95% CI -0.037 to 0.446, melded exact)
```

If 0.175 events are expected in all, a standardized rate covers only 84% of the time, since a single
event then puts the lower limit above the truth. That's the first row of this table of 95%
intervals. One is too high if its lower limit is above the truth, which should happen at most 2.5%
of the time.

| Design | Truth | Interval | Covers | If cautious | Too high | If cautious |
|-|-|-|-|-|-|-|
| exposure 1 + 1 | 0.0875 | total | 83.9% | 98.6% | 16.1% | 1.4% |
| exposure 5 + 2.5 + 0.15 | 1 | total | 93.5% | 99.7% | 6.5% | 0.3% |
| exposure 10 + 20 | 1 | total | 95.1% | 96.4% | 3.1% | 2.0% |
| 10 trials against 50 | 0.02, 0.005 | difference | 85.4% | 99.9% | 14.6% | 0.1% |
| 10 trials against 50 | 0.02, 0.005 | ratio | 100.0% | 100.0% | 0.0% | 0.0% |
| 12 trials against 15 | 0.5, 0.2 | difference | 94.2% | 98.0% | 2.9% | 0.6% |
| 12 trials against 15 | 0.5, 0.2 | ratio | 95.5% | 97.9% | 1.6% | 0.7% |
| exposure 1 against 200 | 0.15, 0.15 | difference | 88.7% | 99.0% | 11.3% | 1.0% |
| exposure 1 against 200 | 0.15, 0.15 | ratio | 88.7% | 99.0% | 11.3% | 1.0% |
| exposure 1 + 2 against 20 + 10 | 0.05, 0.02 | difference | 91.0% | 99.9% | 9.0% | 0.1% |
| exposure 1 + 2 against 20 + 10 | 0.05, 0.02 | ratio | 96.9% | 100.0% | 3.1% | 0.0% |

A + separates strata, which have equal weights and the same true rate. study/sparse.stet adds up
every outcome whose chance is at least 1e-7, so there's no sampling error.

### Score bounds can be wrong a fifth of the time
For two equal strata with an exposure of 1 and a true rate of 0.11, the total's 95% lower bound is
above the truth 19.7% of the time, or 2.1% if cautious. A 60% score bound can be a fourteenth of the
cautious one. For three equal strata, each with no events in an exposure of 1, that upper bound is
about 0.021395, or 0.305430 if cautious.

To be 95% sure that under 5% fail takes 59 trials without a failure, where a two-sided interval
needs 72. **That count holds for exact bounds only.** Strata get a score bound, so two equal strata
of 0 in 27 pass too early. The remedy is to give the trials as exposures, and ask for cautious:

```stet
Console.print(intervals.single(Proportion(0, 59), sides: :upper_bound).to_fixed(4))
Console.print(intervals.single(Proportion(0, 59)).to_fixed(4))

as_trials = [Stratum { sample: Proportion(0, 27) }; 2]
as_rates = [Stratum { sample: Rate(0, 27.0) }; 2]
Console.print(intervals.standardized(as_trials, sides: :upper_bound).to_fixed(4))
Console.print(intervals.standardized(as_rates, cautious: true, sides: :upper_bound).to_fixed(4))
```
```text
0.0000 (95% upper bound 0.0496, Clopper-Pearson exact)
0.0000 (95% CI 0.0000 to 0.0607, Clopper-Pearson exact)
0.0000 (95% upper bound 0.0486, stratified score)
0.0000 (95% upper bound 0.0555, Fay-Feuer gamma)
```

### Cautious isn't always wider
It usually is, but it can claim too much when a stratum with much weight and little exposure has no
events, beside one that has many:

```stet
pairs = [
  StratumPair { first: Rate(10_000, 10_000.0), second: Rate(10_000, 10_000.0), weight: 9.0 },
  StratumPair { first: Rate(0, 1.0), second: Rate(3500, 1000.0), weight: 1.0 },
]
plain = intervals.standardized_difference(pairs)
cautious = intervals.standardized_difference(pairs, cautious: true)
Console.print(plain.to_fixed(4))
Console.print(cautious.to_fixed(4))
```
```text
-0.3500 (95% CI -0.3776 to 0.0342, stratified score)
-0.3500 (95% CI -0.3777 to -0.0428, melded gamma)
```

The cautious interval is about a fifth narrower, and only it shows an effect. If the first side's
true rates are 1 and 4.6, its total's cautious 99.9% upper bound is below the truth 1.0% of the
time, or ten times as often as its level allows.

### An extra event can lower a cautious lower limit
It can even hide an effect. Say that two strata of rates weigh 10 and 1. The first side has 1,000
events in an exposure of 10,000, and 0 in 1, and the second has 700 in 10,000 in each. The cautious
ratio runs from 1.18 to 5.71. With 1 in 1 in place of 0 in 1, it runs from 0.71 to 8.27. This comes
from the definition of the gamma limits, since that one event adds so much variance.

## How the limits are defined
A two-sided interval allows an error of (1 − level) / 2 on each side. A bound gives all of
1 − level to the limit that you ask for, so a 95% upper bound is the upper limit of the 90%
interval, with the same estimate and method. At a level of 0.5 or less, a bound that would pass the
estimate stops next to it.

A bound's other limit is always the end of the range, and isn't printed. That's 0 or 1 for a
proportion, 0 or infinity for a rate or a ratio, −1 or 1 for a difference of proportions, and minus
or plus infinity for a difference of rates.

### Score limits
A score limit is where the score test starts to reject. With strata, that's the test for a weighted
sum, so it doesn't assume that the effect is the same in each stratum. For proportions, each
stratum's variance gets a small-sample factor that extends Miettinen and Nurminen's N / (N − 1), and
strata of one trial pool their variance. **That correction is this package's own, and no
statistician has reviewed it.** The limits won't match Mantel-Haenszel or Fay-Feuer ones from other
software.

This is how often stratified 95% score intervals cover the truth in the simulation in
study/main.stet, though other designs can do worse, as shown above:

| Samples | True mean | Total | Difference | Ratio |
|-|-|-|-|-|
| proportions | 0.02 | 94% to 99% | 94% to 100% | 94% to 100% |
| proportions | 0.1 | 93% to 97% | 92% to 100% | 94% to 100% |
| proportions | 0.4 | 94% to 100% | 94% to 100% | 94% to 100% |
| rates | 0.02 | 93% to 98% | 95% to 100% | 95% to 100% |
| rates | 0.1 | 91% to 96% | 94% to 100% | 95% to 100% |
| rates | 0.4 | 93% to 96% | 95% to 100% | 95% to 100% |

Each range is over nine designs: 2, 10 or 50 strata of equal weight, whose sizes are all 5, or 1 and
9 by turns, either way around. The true mean is the first side's, and the second's is three quarters
of it. A design gets 2,000 runs, so each figure is good to about a point.

### Exact and cautious limits
Each side has a lower distribution L and an upper one U, and the two sides are independent.
- **For x events in n trials,** L is Beta(x, n − x + 1). U is Beta(x + 1, n − x), or the constant 1
  if x = n.
- **For rates,** let c be a stratum's share of the weight divided by its exposure, and m the largest
  c, with events or not. Let y be the sum of c × events, and v that of c² × events. L is the gamma
  distribution with mean y and variance v, and U the one with mean y + m and variance v + m².
- **With no events,** L is the constant 0.

A lower limit leaves the allowed error below it, and an upper limit leaves it above. A single sample
or a total takes them from L and U, a difference from L1 − U2 and U1 − L2, and a ratio from L1 / U2
and U1 / L2. See Fay and Feuer (Statistics in Medicine 16, 1997), and Fay, Proschan and Brittain
(Biometrics 71, 2015).

Two samples show an effect just when the one-sided exact test gives under the allowed error:
Fisher's for proportions, and the conditional binomial for rates. A tie within rounding may go
either way. A lower bound can only show an increase and an upper one a decrease, and only if the
estimate is on that side. Comparing two samples takes about a hundredth of a second, at any size.

### How precise cautious limits are
At levels from 0.01 to 0.999999, a limit is right to a millionth of its size, or for a difference,
of the two-sided interval's width. Other levels were as precise wherever they were tried, from
1e-300 to the highest F64 below 1. There are three exceptions, in which an F64 can't hold the
digits:
- A bound can lose digits at a level under about 1e-8, as 1 − level does.
- A difference of strata that have over about 1e15 events is only right to about 1e-15 of the two
  totals.
- A limit under about 1e-317 loses digits to underflow. Above 0.999999, so can a ratio of totals
  under about 1e-300.

## What's proved
The proofs take floating-point rounding into account, and most are stated in proved.stet. **They
don't show that a limit has the right value, or covers the truth as often as its level says.** That
is only tested, even for the exact methods.

These hold for every call that returns an interval, cautious or not, and two-sided or a bound:
- An interval contains its estimate, and neither that nor a limit is NaN.
- A proportion's limits, standardized or not, are from 0 to 1, and those of a difference of
  proportions from −1 to 1. A rate's and a ratio's are never negative. A difference of rates,
  standardized or not, never shrinks to a point.
- No events give a lower limit of exactly 0: for a single sample, a standardized total, and a ratio
  whose first side has none. A single sample's upper limit is then still above 0. A ratio whose
  second side has none has an infinite upper limit.
- `single` names an exact method exactly when it's cautious, a count is below the threshold, or it's
  a bound at a level of 0.5 or less. The other calls name the methods in the table under "Calls". If
  just one stratum has any weight, they name the method for no strata: the exact one if cautious,
  and otherwise the score one.
- No bound at a level of 0.5 or less names a score method.
- A cautious difference is all above 0 just when the cautious ratio of the same data, at the same
  level and sides, is all above 1, and likewise below. That this is when the exact test finds an
  effect is only tested.
- An interval names the level and the sides that you passed.
- A bound's other limit is exactly the end of its range.
- The estimates of `single`, `difference` and `ratio` are the ones described above. For two
  proportions, a − b is worked out as a(1 − b) − b(1 − a). How little that rounds is only tested.
- At an exact limit from `single`, the chance of a count as extreme as yours is computed to be under
  (1 − level) / 2, or 1 − level for a bound, unless the limit is the end of its range. That this
  chance is computed correctly is only tested.

And these say when a call does return one:
- `Proportion` and `Rate` refuse just the input listed above, and `single` just a bad level.
- The other five calls refuse a bad level, and unless they're cautious, a bound at 0.5 or less.
- `difference` and `ratio` refuse nothing else, but for over a billion events on a side if cautious.
- The standardized calls refuse a weight that's negative or not finite, and strata with no weight
  above 0. If cautious, they refuse several strata of proportions, and a comparison whose only
  stratum has over a billion events on a side.
- They refuse nothing else, unless a weight is above 0 but under 1e-100 of the largest, or 1e-10 of
  it for an exposure over 1e100.
- None of the six calls panics, with one exception: an exact `single`, or a cautious `standardized`,
  would panic if the continued fraction that computes its chances didn't converge.

## What's only tested
- **The limits that aren't cautious** are compared with published tables, and to 12 digits with
  closed forms and high-precision references. Comparisons and totals also match a slow, plain score
  test to 8 digits, on generated samples at six levels. The references and the plain test restate
  the correction for small strata. That's supported only by simulation, and by the fact that equal
  strata of one trial give the score limits of their sum.
- **Cautious limits** are compared with a slow, plain version on generated small samples and strata,
  and with high-precision references for the largest samples and the farthest levels. Whether two
  small samples show an effect is compared with the exact tests, to within 1e-10 of a tie.
- **A bound above a level of 0.5** matches the two-sided interval of twice the error to the last
  digit, on generated input of any size. At 0.5 or less, exact bounds are compared with closed
  forms, and cautious ones with the plain version.
- **Coverage** is added up over the outcomes of small samples, and simulated for strata. Exact
  intervals and bounds are tried at three levels, and two-sided score and gamma intervals at 0.95.
  Score and gamma bounds are only tried on the designs that this page warns of.
- **Printed limits** are read back, to check that they enclose the real ones and the printed
  estimate, on generated input of any size and to every number of places.
- **This page's examples, its tables of coverage and the figures in its warnings** are worked out
  again by the tests, which fail if it differs.
- **Other tests** check the standardized estimates, the point at which a share underflows, the
  reasons for refusals and their order, symmetry, changes of unit, the defaults, and that the
  continued fractions converge for the largest counts.

To check all of this, run `stet prove --thorough` and `stet test --thorough --scripts`. AGENTS.md
says where each kind of test is.

// Known answers from the three standardized calls.

import intervals {
  Proportion, Rate, Sides, Stratum, StratumPair, difference, ratio, single, standardized,
  standardized_difference, standardized_ratio,
}
import ./helpers {
  age_bands, agree, compare_cautiously, compare_strata_cautiously, first_side, has_limits,
  highest_level, infinity, pairs_weighing, runs, standardize, weighing,
}

test "the estimate is the weighted mean, whatever the strata's own sizes" {
  found = standardized([
    Stratum { sample: Proportion(1, 10), weight: 3.0 },
    Stratum { sample: Proportion(500, 1000) },
  ])
  expect agree(found.estimate, 0.2) and found.method == :stratified_score
}

test "only the weights' relative sizes matter" {
  unit = each(0.0.nextafter(1.0), 1e-300, 7.0, 5e307)
  plain = standardized(weighing([1.0, 3.0]))
  expect has_limits(standardized(weighing([unit, 3.0 * unit])), plain.lower, plain.upper)
}

test "the largest weights can be added up" {
  expect standardized(weighing([F64.max_value(); 3])) == standardized(weighing([1.0; 3]))
}

test "a stratum that weighs nothing is left out" {
  weights = [each(0.0, -0.0), 4.0]
  expect standardized(weighing(weights)) == single(Rate(3, 10.0), exact_below: 0)
  expect standardized_difference(pairs_weighing(weights)) == difference(Rate(3, 10.0), Rate(1, 4.0))
  expect standardized_ratio(pairs_weighing(weights)) == ratio(Rate(3, 10.0), Rate(1, 4.0))
}

test "every call on several strata names the stratified method" {
  count = each(2, 3, 50)
  proportions = StratumPair { first: Proportion(3, 40), second: Proportion(0, 25) }
  (total, apart, times) = each(
    standardize(List.filled(count, proportions), 0.95),
    standardize(pairs_weighing(List.filled(count, 1.0)), 0.95),
  )
  expect [total, apart, times].all(found => found.method == :stratified_score)
}

test "rates that are weighted by their exposures give the pooled interval" (a: u8, b: u8, c: u8) {
  strata = [Rate(a, 0.5), Rate(b, 30.0), Rate(c, 900.0)].map(sample => Stratum {
    sample,
    weight: sample.exposure,
  })

  pooled = single(Rate(Int(a) + b + c, 930.5), exact_below: 0)
  expect has_limits(standardized(strata), pooled.lower, pooled.upper)
}

test "rounding doesn't move a total off 0 or 1" {
  count = each(1..30)
  nothing = standardized(List.filled(count, Stratum { sample: Proportion(0, 4) }))
  expect nothing.lower == 0.0 and nothing.estimate == 0.0 and nothing.upper > 0.0
  everything = standardized(List.filled(count, Stratum { sample: Proportion(4, 4) }))
  expect everything.lower < 1.0 and everything.estimate == 1.0 and everything.upper == 1.0
}

fn three_sites() -> List<StratumPair<Proportion>> {
  [
    StratumPair { first: Proportion(3, 40), second: Proportion(0, 25), weight: 5.0 },
    StratumPair { first: Proportion(7, 12), second: Proportion(4, 30), weight: 3.0 },
    StratumPair { first: Proportion(0, 9), second: Proportion(2, 5), weight: 2.0 },
  ]
}

// The limits in the next two tests come from mpmath, by searching for each hypothesis's likeliest
// fit, and solving for where its statistic is critical.
test "stratified proportions match a high-precision reference" {
  strata = three_sites()
  expect has_limits(standardized(first_side(strata)), 0.12389784920096, 0.304403895213775)
  expect has_limits(standardized_difference(strata), -0.0426201816531859, 0.214511636971786)
  expect has_limits(standardized_ratio(strata), 0.771114939961944, 4.58631326959262)
}

test "stratified rates match a high-precision reference" {
  strata = [
    StratumPair { first: Rate(4, 1200.0), second: Rate(1, 150.0), weight: 5.0 },
    StratumPair { first: Rate(9, 300.0), second: Rate(6, 800.0), weight: 3.0 },
    StratumPair { first: Rate(0, 45.0), second: Rate(3, 400.0), weight: 2.0 },
  ]
  expect has_limits(standardized(first_side(strata)), 0.00611425576193407, 0.0277398169808628)
  expect has_limits(standardized_difference(strata), -0.0123572605250076, 0.0206564836475294)
  expect has_limits(standardized_ratio(strata), 0.436346125782278, 3.91620945612181)
}

test "one stratum compares as if there were none" {
  (first, second) = (Proportion(3, 40), Proportion(0, 25))
  strata = [StratumPair { first, second, weight: 17.0 }]
  expect standardized_difference(strata, 0.9) == difference(first, second, 0.9)
  expect standardized_ratio(strata, 0.9) == ratio(first, second, 0.9)
}

test "weighting both groups alike undoes Simpson's paradox" {
  strata = [
    StratumPair { first: Proportion(90, 100), second: Proportion(720, 900) },
    StratumPair { first: Proportion(270, 900), second: Proportion(20, 100) },
  ]
  expect difference(Proportion(360, 1000), Proportion(740, 1000)).upper < 0.0
  expect standardized_difference(strata).lower > 0.0 and standardized_ratio(strata).lower > 1.0
}

test "a thousand strata of one trial say more than one trial does" {
  pairs = List.filled(1000, StratumPair { first: Proportion(1, 1), second: Proportion(0, 1) })
  (total, apart, times) = standardize(pairs, 0.95)
  expect total.lower > 0.99 and apart.lower > 0.99 and times.lower > 100.0
}

test "cautious strata of rates get Fay and Feuer's limits, which a stratum that weighs 0 doesn't change" {
  ignored = List.filled(each(0, 1), Stratum { sample: Rate(0, 0.001), weight: 0.0 })
  bands = first_side(age_bands())
  found = standardized(bands + ignored, cautious: true)
  expect runs(found, 0.8004163, 9.025112, digits: 7, around: 3.28) and found.method == :fay_feuer
  empty = bands.map(band => Stratum { ..band, sample: Rate(0, band.sample.exposure) })
  nothing = standardized(empty + ignored, cautious: true)
  expect runs(nothing, 0.0, 3.688879, digits: 7, around: 0.0) and nothing.method == :fay_feuer
}

test "cautious strata whose events count alike get the exact limits of their sum, in any unit" {
  (events, unit) = (each(1, 7, 1_000_000_000), each(1e-280, 1.0, 1e279))
  level = each(0.01, 0.95, highest_level)
  strata = [
    Stratum { sample: Rate(events, 3.0 * unit), weight: 3.0 },
    Stratum { sample: Rate(0, unit) },
  ]
  found = standardized(strata, level, cautious: true)
  exact = single(Rate(events, 4.0 * unit), level, cautious: true)
  expect (found.lower / exact.lower).is_near(1.0, 1e-7)
    and (found.upper / exact.upper).is_near(1.0, 1e-7)
}

test "an empty stratum leaves a cautious lower limit alone, however much its events would count" {
  strata = [Stratum { sample: Rate(1, 1e280) }, Stratum { sample: Rate(0, 1e-280) }]
  found = standardized(strata, cautious: true)
  expect runs(found, 1.265890e-282, 1.844440e280, digits: 7, around: 5e-281)
}

test "a cautious total of one rate is that rate's exact interval" {
  strata = [
    Stratum { sample: Rate(3, 0.1), weight: 0.0 },
    Stratum { sample: Rate(150, 7.0), weight: 3.0 },
  ]
  expect standardized(strata, cautious: true) == single(Rate(150, 7.0), cautious: true)
}

test "strata of rates are compared cautiously by melded gamma" {
  ignored = StratumPair { first: Rate(0, 0.001), second: Rate(9, 0.001), weight: 0.0 }
  (apart, times) = compare_strata_cautiously(age_bands() + List.filled(each(0, 1), ignored))
  expect runs(apart, -0.1746578, 8.083700, digits: 7, around: 2.334167)
  expect apart.method == :melded_gamma
  expect runs(times, 0.8230163, 9.977982, digits: 7, around: 3.467841)
  expect times.method == :melded_gamma
}

test "a cautious comparison of one stratum of rates is that of its two samples" {
  pair = StratumPair { first: Rate(2, 1.0), second: Rate(30, 200.0), weight: 3.0 }
  expect compare_strata_cautiously([StratumPair { ..pair, weight: 0.0 }, pair])
    == compare_cautiously(pair.first, pair.second)
}

test "a total of rates has an upper bound, cautious or not" {
  found = standardized(first_side(age_bands()), sides: :upper_bound)
  expect runs(found, 0.0, 7.79394) and found.method == :stratified_score
  cautious = standardized(first_side(age_bands()), cautious: true, sides: :upper_bound)
  expect runs(cautious, 0.0, 8.02994) and cautious.method == :fay_feuer
}

test "strata of proportions have bounds on their difference and their ratio" {
  bounds = [Sides.upper_bound, :lower_bound]
  apart = bounds.map(sides => standardized_difference(three_sites(), sides: sides))
  times = bounds.map(sides => standardized_ratio(three_sites(), sides: sides))
  expect runs(apart[0], -1.0, 0.197184) and runs(apart[1], -0.0227344, 1.0)
  expect runs(times[0], 0.0, 3.98252) and runs(times[1], 0.872338, infinity)
  expect (apart + times).all(found => found.method == :stratified_score)
}

test "strata of rates have cautious lower bounds" {
  (apart, times) = compare_strata_cautiously(age_bands(), sides: :lower_bound)
  expect runs(apart, 0.0541694, infinity) and apart.method == :melded_gamma
  expect runs(times, 1.05525, infinity) and times.method == :melded_gamma
}

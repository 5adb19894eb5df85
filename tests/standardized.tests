import intervals {
  Proportion, Rate, Stratum, StratumPair, difference, ratio, single, standardized,
  standardized_difference, standardized_ratio,
}
import ./helpers { agree, first_side, has_limits, pairs_weighing, standardize, weighing }

test "the estimate is the weighted mean, whatever the strata's own sizes" {
  found = standardized([
    Stratum { sample: Proportion(1, 10), weight: 3.0 },
    Stratum { sample: Proportion(500, 1000) },
  ])
  expect agree(found.estimate, 0.2) and found.method == :stratified_score
}

test "only the weights' relative sizes matter" {
  unit = each(0.0.nextafter(1.0), 1e-300, 7.0, 5e307)
  plain = standardized(weighing([1.0, 3.0]))
  expect has_limits(standardized(weighing([unit, 3.0 * unit])), plain.lower, plain.upper)
}

test "the largest weights can be added up" {
  expect standardized(weighing([F64.max_value(); 3])) == standardized(weighing([1.0; 3]))
}

test "a stratum that weighs nothing is left out" {
  weights = [each(0.0, -0.0), 4.0]
  expect standardized(weighing(weights)) == single(Rate(3, 10.0), exact_below: 0)
  expect standardized_difference(pairs_weighing(weights)) == difference(Rate(3, 10.0), Rate(1, 4.0))
  expect standardized_ratio(pairs_weighing(weights)) == ratio(Rate(3, 10.0), Rate(1, 4.0))
}

test "every call on several strata names the stratified method" {
  count = each(2, 3, 50)
  proportions = StratumPair { first: Proportion(3, 40), second: Proportion(0, 25) }
  (total, apart, times) = each(
    standardize(List.filled(count, proportions), 0.95),
    standardize(pairs_weighing(List.filled(count, 1.0)), 0.95),
  )
  expect [total, apart, times].all(found => found.method == :stratified_score)
}

test "rates that are weighted by their exposures give the pooled interval" (a: u8, b: u8, c: u8) {
  strata = [Rate(a, 0.5), Rate(b, 30.0), Rate(c, 900.0)].map(sample => Stratum {
    sample,
    weight: sample.exposure,
  })

  pooled = single(Rate(Int(a) + b + c, 930.5), exact_below: 0)
  expect has_limits(standardized(strata), pooled.lower, pooled.upper)
}

test "rounding doesn't move a total off 0 or 1" {
  count = each(1..30)
  nothing = standardized(List.filled(count, Stratum { sample: Proportion(0, 4) }))
  expect nothing.lower == 0.0 and nothing.estimate == 0.0 and nothing.upper > 0.0
  everything = standardized(List.filled(count, Stratum { sample: Proportion(4, 4) }))
  expect everything.lower < 1.0 and everything.estimate == 1.0 and everything.upper == 1.0
}

// The limits in the next two tests come from mpmath, by searching for each hypothesis's likeliest
// fit, and solving for where its statistic is critical.
test "stratified proportions match a high-precision reference" {
  strata = [
    StratumPair { first: Proportion(3, 40), second: Proportion(0, 25), weight: 5.0 },
    StratumPair { first: Proportion(7, 12), second: Proportion(4, 30), weight: 3.0 },
    StratumPair { first: Proportion(0, 9), second: Proportion(2, 5), weight: 2.0 },
  ]
  expect has_limits(standardized(first_side(strata)), 0.12389784920096, 0.304403895213775)
  expect has_limits(standardized_difference(strata), -0.0426201816531859, 0.214511636971786)
  expect has_limits(standardized_ratio(strata), 0.771114939961944, 4.58631326959262)
}

test "stratified rates match a high-precision reference" {
  strata = [
    StratumPair { first: Rate(4, 1200.0), second: Rate(1, 150.0), weight: 5.0 },
    StratumPair { first: Rate(9, 300.0), second: Rate(6, 800.0), weight: 3.0 },
    StratumPair { first: Rate(0, 45.0), second: Rate(3, 400.0), weight: 2.0 },
  ]
  expect has_limits(standardized(first_side(strata)), 0.00611425576193407, 0.0277398169808628)
  expect has_limits(standardized_difference(strata), -0.0123572605250076, 0.0206564836475294)
  expect has_limits(standardized_ratio(strata), 0.436346125782278, 3.91620945612181)
}

test "one stratum compares as if there were none" {
  (first, second) = (Proportion(3, 40), Proportion(0, 25))
  strata = [StratumPair { first, second, weight: 17.0 }]
  expect standardized_difference(strata, 0.9) == difference(first, second, 0.9)
  expect standardized_ratio(strata, 0.9) == ratio(first, second, 0.9)
}

test "weighting both groups alike undoes Simpson's paradox" {
  strata = [
    StratumPair { first: Proportion(90, 100), second: Proportion(720, 900) },
    StratumPair { first: Proportion(270, 900), second: Proportion(20, 100) },
  ]
  expect difference(Proportion(360, 1000), Proportion(740, 1000)).upper < 0.0
  expect standardized_difference(strata).lower > 0.0 and standardized_ratio(strata).lower > 1.0
}

test "a thousand strata of one trial say more than one trial does" {
  pairs = List.filled(1000, StratumPair { first: Proportion(1, 1), second: Proportion(0, 1) })
  (total, apart, times) = standardize(pairs, 0.95)
  expect total.lower > 0.99 and apart.lower > 0.99 and times.lower > 100.0
}

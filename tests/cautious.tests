// Cautious intervals for known cases.

import intervals {
  Interval, Proportion, Rate, Stratum, StratumPair, difference, ratio, single, standardized,
}
import ./helpers {
  age_bands, compare_cautiously, compare_strata_cautiously, first_side, has_limits, highest_level,
  rounds_to, runs,
}

const infinity = F64.infinity()

test "a single sample gets its exact interval, whatever the threshold" {
  found = single(Proportion(150, 400), exact_below: each(0, 100), cautious: true)
  expect runs(found, 0.3273862, 0.4244782, digits: 7, around: 0.375)
  expect found.method == :clopper_pearson
  expect found == single(Proportion(150, 400), exact_below: 151)
  expect single(Rate(150, 2.0), 0.9, cautious: true) == single(Rate(150, 2.0), 0.9, 151)
}

test "strata of rates get Fay and Feuer's limits, which a stratum that weighs 0 doesn't change" {
  ignored = List.filled(each(0, 1), Stratum { sample: Rate(0, 0.001), weight: 0.0 })
  bands = first_side(age_bands())
  found = standardized(bands + ignored, cautious: true)
  expect runs(found, 0.8004163, 9.025112, digits: 7, around: 3.28) and found.method == :fay_feuer
  empty = bands.map(band => Stratum { ..band, sample: Rate(0, band.sample.exposure) })
  nothing = standardized(empty + ignored, cautious: true)
  expect runs(nothing, 0.0, 3.688879, digits: 7, around: 0.0) and nothing.method == :fay_feuer
}

test "strata whose events count alike get the exact limits of their sum, in any unit" {
  (events, unit) = (each(1, 7, 1_000_000_000), each(1e-280, 1.0, 1e279))
  level = each(0.01, 0.95, highest_level)
  strata = [
    Stratum { sample: Rate(events, 3.0 * unit), weight: 3.0 },
    Stratum { sample: Rate(0, unit) },
  ]
  found = standardized(strata, level, cautious: true)
  exact = single(Rate(events, 4.0 * unit), level, cautious: true)
  expect (found.lower / exact.lower).is_near(1.0, 1e-7)
    and (found.upper / exact.upper).is_near(1.0, 1e-7)
}

test "a stratum without events leaves the lower limit alone, however much an event there would count" {
  strata = [Stratum { sample: Rate(1, 1e280) }, Stratum { sample: Rate(0, 1e-280) }]
  found = standardized(strata, cautious: true)
  expect runs(found, 1.265890e-282, 1.844440e280, digits: 7, around: 5e-281)
}

test "a total of one rate is that rate's exact interval" {
  strata = [
    Stratum { sample: Rate(3, 0.1), weight: 0.0 },
    Stratum { sample: Rate(150, 7.0), weight: 3.0 },
  ]
  expect standardized(strata, cautious: true) == single(Rate(150, 7.0), cautious: true)
}

test "1 in 10 against 0 in 50 shows an effect only without cautious" {
  (first, second) = (Proportion(1, 10), Proportion(0, 50))
  (apart, times) = compare_cautiously(first, second)
  expect runs(apart, -0.03662084, 0.4450161, digits: 7, around: 0.1)
  expect apart.method == :melded_exact
  expect runs(times, 0.1303854, infinity, digits: 7, around: infinity)
  expect times.method == :melded_exact
  expect rounds_to(difference(first, second), 0.0177, 0.4071, 4)
}

test "two proportions are compared at another level" {
  (apart, times) = compare_cautiously(Proportion(7, 12), Proportion(2, 15), 0.9)
  expect runs(apart, 0.07372517, 0.7278806, digits: 7, around: 0.45)
  expect runs(times, 1.245352, 25.79350, digits: 7, around: 4.375)
}

test "proportions are compared when every trial had an event" {
  apart = difference(Proportion(5, 5), Proportion(0, 5), cautious: true)
  expect runs(apart, 0.2027059, 1.0, digits: 7, around: 1.0) and apart.upper == 1.0
  times = ratio(Proportion(5, 5), Proportion(5, 5), cautious: true)
  expect runs(times, 0.4781762, 2.091279, digits: 7, around: 1.0)
}

test "two rates with lopsided exposures are compared" {
  (apart, times) = compare_cautiously(Rate(2, 1.0), Rate(30, 200.0))

  // mpmath gives 0.085999714995, a hair under the point from which the ticket's figure rounds up.
  expect apart.lower.is_near(0.085999714995, 1e-12) and apart.lower.is_near(0.08599972, 0.51e-8)
  expect runs(apart, 0.08599971, 7.074958, digits: 7, around: 1.85)
  expect apart.method == :melded_exact
  expect runs(times, 1.543975, 52.54739, digits: 7, around: 13.33333)
  expect times.method == :melded_exact
}

test "two rates without events are compared" {
  (apart, times) = compare_cautiously(Rate(0, 2.0), Rate(0, 8.0))
  expect runs(apart, -0.4611099, 1.844440, digits: 7, around: 0.0)
  expect runs(times, 0.0, infinity, digits: 7, around: 1.0)
}

test "strata of rates are compared by melded gamma" {
  ignored = StratumPair { first: Rate(0, 0.001), second: Rate(9, 0.001), weight: 0.0 }
  (apart, times) = compare_strata_cautiously(age_bands() + List.filled(each(0, 1), ignored))
  expect runs(apart, -0.1746578, 8.083700, digits: 7, around: 2.334167)
  expect apart.method == :melded_gamma
  expect runs(times, 0.8230163, 9.977982, digits: 7, around: 3.467841)
  expect times.method == :melded_gamma
}

test "a comparison of one stratum of rates is that of its two samples" {
  pair = StratumPair { first: Rate(2, 1.0), second: Rate(30, 200.0), weight: 3.0 }
  expect compare_strata_cautiously([StratumPair { ..pair, weight: 0.0 }, pair])
    == compare_cautiously(pair.first, pair.second)
}

// Says whether a difference's limits, and then a ratio's, are as near to these as README.md
// promises.
fn is_precise(found: (Interval, Interval), limits: [F64; 4]) -> Bool {
  (apart, times) = found
  error = 1e-6 * (limits[1] - limits[0])
  apart.lower.is_near(limits[0], error)
    and apart.upper.is_near(limits[1], error)
    and (times.lower / limits[2]).is_near(1.0, 1e-6)
    and (times.upper / limits[3]).is_near(1.0, 1e-6)
}

// These come from continued fractions and tanh-sinh quadrature, in 128-bit floats.
test "the largest samples and the farthest levels match high-precision references" {
  (billion, most) = (1_000_000_000, Int.max_value())
  all = Proportion(billion, billion)
  expect is_precise(compare_cautiously(all, Proportion(1, most), 0.01), [
    0.9999999992968025, 1.0, 5.44358193e18, 1.35003141e19,
  ])
  expect is_precise(compare_cautiously(Proportion(billion, billion + 3), all, 0.01), [
    -3.695944645e-9, -1.785525218e-9, 0.999999996, 0.999999998,
  ])
  expect is_precise(
    compare_cautiously(Proportion(billion, 3 * billion), Proportion(1, 2), 0.999999),
    [-0.66667961, 0.333346277, 0.333316545, 1333333.17],
  )
  expect is_precise(
    compare_cautiously(Proportion(1, most), Proportion(3, 1000 * billion), highest_level),
    [-4.726991835e-11, -6.71e-18, 1.50463277e-24, 0.0451165159],
  )
  expect is_precise(compare_cautiously(Proportion(7, 12), Proportion(2, 15), 1e-20), [
    0.3558797656, 0.4982032734, 3.04542692, 5.55493743,
  ])
  expect is_precise(compare_cautiously(Rate(billion, 1e-280), Rate(billion, 3e-280), 0.01), [
    6.66666248262173e288, 6.666670851601403e288, 2.99999832, 3.00000168,
  ])
  expect is_precise(compare_cautiously(Rate(1, 1e271), Rate(billion, 1e280), 0.999999), [
    -1.00005563e-271, 1.642221501e-270, 5.00000125e-7, 17.4222152,
  ])
  expect is_precise(compare_cautiously(Rate(2, 1.0), Rate(30, 200.0), highest_level), [
    -0.43764367, 44.21720659, 6.69081892e-8, 641.723755,
  ])
  expect is_precise(compare_cautiously(Rate(billion, 1e9), Rate(1, 1.0), 1e-20), [
    -0.6783469902, 0.3068528199, 0.595824347, 1.44269504,
  ])
}

test "a cautious ratio that no F64 can hold still lies between its limits" {
  (fast, slow) = (Rate(5, 1e-280), Rate(5, 1e280))
  expect has_limits(ratio(fast, slow, cautious: true), F64.max_value(), infinity)
  expect has_limits(ratio(slow, fast, cautious: true), 0.0, 0.0.nextafter(1.0))
}

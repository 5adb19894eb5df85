// How many digits the answers keep. A narrow interval is only right if its estimate is good to the
// last few.

import intervals { Interval, Problem, Proportion, Rate, Sample, Stratum, StratumPair }
import ./helpers { compare_cautiously, highest_level, standardize }

test "a total of many nearly perfect strata contains their weighted mean" {
  trials = 10_000_000_000
  strata = List.filled_by(10_000, at => Stratum {
    sample: Proportion(if at < 3 { trials - 1 } else { trials }, trials),
  })

  found = intervals.standardized(strata)
  expect found.contains(1.0 - 3e-14) and is_within_rounding(found.estimate, 1.0 - 3e-14)
}

test "fifty failures against none are a difference, even if I count the successes" {
  trials = 10.pow(18)
  found = intervals.difference(Proportion(trials - 50, trials), Proportion(trials, trials))
  expect found.contains(-5e-17) and not found.contains(0.0)
}

type Copies = Int where 1 <= it <= 300

// Strata that are alike, each of which has `size` trials or units of exposure on both sides.
data Batch { first: u32, second: u32, weight: u8, copies: Copies }
type Batches = List<Batch> where it.size <= 3 and it.any(batch => batch.weight > 0)

const size = 5_000_000_000

fn to_pairs<S: Sample>(
  batches: [Batch],
  sample: fn(Int) -> S fails Problem,
) -> List<StratumPair<S>> {
  var pairs = List<StratumPair<S>>()
  for Batch { first, second, weight, copies } in batches {
    pairs.grow_by(copies, StratumPair {
      first: sample(first),
      second: sample(second),
      weight: F64(weight),
    })
  }

  pairs
}

fn weighted_sum(batches: [Batch], count: pure fn(Batch) -> Int) -> Int {
  batches.sum(batch => count(batch) * batch.copies * batch.weight)
}

// This allows for sixteen roundings, a number that mustn't grow with the strata.
fn is_within_rounding(found: F64, exact: F64) -> Bool {
  found.is_near(exact, 8.0 * F64.epsilon() * exact.abs())
}

test "standardized estimates match integer arithmetic, however many strata there are" (
  batches: Batches,
  is_binomial: Bool,
) {
  (total, apart, times) = if is_binomial {
    standardize(to_pairs(batches, events => Proportion(events, size)), 0.95)
  } else {
    standardize(to_pairs(batches, events => Rate(events, F64(size))), 0.95)
  }

  first = weighted_sum(batches, batch => batch.first)
  second = weighted_sum(batches, batch => batch.second)
  whole = weighted_sum(batches, _ => size)
  expect is_within_rounding(total.estimate, F64(first) / F64(whole))
  rounding = 8.0 * F64.epsilon() * F64(first + second) / F64(whole)
  expect apart.estimate.is_near(F64(first - second) / F64(whole), rounding)
  if second > 0 {
    expect is_within_rounding(times.estimate, F64(first) / F64(second))
  }
}

// Says whether a difference's limits, and then a ratio's, are as near to these as README.md
// promises.
fn is_precise(found: (Interval, Interval), limits: [F64; 4]) -> Bool {
  (apart, times) = found
  error = 1e-6 * (limits[1] - limits[0])
  apart.lower.is_near(limits[0], error)
    and apart.upper.is_near(limits[1], error)
    and (times.lower / limits[2]).is_near(1.0, 1e-6)
    and (times.upper / limits[3]).is_near(1.0, 1e-6)
}

// These come from continued fractions and tanh-sinh quadrature, in 128-bit floats.
test "the largest samples and the farthest levels match high-precision references" {
  (billion, most) = (1_000_000_000, Int.max_value())
  all = Proportion(billion, billion)
  expect is_precise(compare_cautiously(all, Proportion(1, most), 0.01), [
    0.9999999992968025, 1.0, 5.44358193e18, 1.35003141e19,
  ])
  expect is_precise(compare_cautiously(Proportion(billion, billion + 3), all, 0.01), [
    -3.695944645e-9, -1.785525218e-9, 0.999999996, 0.999999998,
  ])
  expect is_precise(
    compare_cautiously(Proportion(billion, 3 * billion), Proportion(1, 2), 0.999999),
    [-0.66667961, 0.333346277, 0.333316545, 1333333.17],
  )
  expect is_precise(
    compare_cautiously(Proportion(1, most), Proportion(3, 1000 * billion), highest_level),
    [-4.726991835e-11, -6.71e-18, 1.50463277e-24, 0.0451165159],
  )
  expect is_precise(compare_cautiously(Proportion(7, 12), Proportion(2, 15), 1e-20), [
    0.3558797656, 0.4982032734, 3.04542692, 5.55493743,
  ])
  expect is_precise(compare_cautiously(Rate(billion, 1e-280), Rate(billion, 3e-280), 0.01), [
    6.66666248262173e288, 6.666670851601403e288, 2.99999832, 3.00000168,
  ])
  expect is_precise(compare_cautiously(Rate(1, 1e271), Rate(billion, 1e280), 0.999999), [
    -1.00005563e-271, 1.642221501e-270, 5.00000125e-7, 17.4222152,
  ])
  expect is_precise(compare_cautiously(Rate(2, 1.0), Rate(30, 200.0), highest_level), [
    -0.43764367, 44.21720659, 6.69081892e-8, 641.723755,
  ])
  expect is_precise(compare_cautiously(Rate(billion, 1e9), Rate(1, 1.0), 1e-20), [
    -0.6783469902, 0.3068528199, 0.595824347, 1.44269504,
  ])
}

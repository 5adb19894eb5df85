// A narrow interval is only right if its estimate is good to the last few digits.

import intervals { Problem, Proportion, Rate, Sample, Stratum, StratumPair }
import ./helpers { standardize }

test "a total of many nearly perfect strata contains their weighted mean" {
  trials = 10_000_000_000
  strata = List.filled_by(10_000, at => Stratum {
    sample: Proportion(if at < 3 { trials - 1 } else { trials }, trials),
  })

  found = intervals.standardized(strata)
  expect found.contains(1.0 - 3e-14) and is_within_rounding(found.estimate, 1.0 - 3e-14)
}

test "fifty failures against none are a difference, even if I count the successes" {
  trials = 10.pow(18)
  found = intervals.difference(Proportion(trials - 50, trials), Proportion(trials, trials))
  expect found.contains(-5e-17) and not found.contains(0.0)
}

type Copies = Int where 1 <= it <= 300

// Strata that are alike, each of which has `size` trials or units of exposure on both sides.
data Batch { first: u32, second: u32, weight: u8, copies: Copies }
type Batches = List<Batch> where it.size <= 3 and it.any(batch => batch.weight > 0)

const size = 5_000_000_000

fn to_pairs<S: Sample>(
  batches: [Batch],
  sample: fn(Int) -> S fails Problem,
) -> List<StratumPair<S>> {
  var pairs = List<StratumPair<S>>()
  for Batch { first, second, weight, copies } in batches {
    pairs.grow_by(copies, StratumPair {
      first: sample(first),
      second: sample(second),
      weight: F64(weight),
    })
  }

  pairs
}

fn weighted_sum(batches: [Batch], count: pure fn(Batch) -> Int) -> Int {
  batches.sum(batch => count(batch) * batch.copies * batch.weight)
}

// This allows for sixteen roundings, a number that mustn't grow with the strata.
fn is_within_rounding(found: F64, exact: F64) -> Bool {
  found.is_near(exact, 8.0 * F64.epsilon() * exact.abs())
}

test "standardized estimates match integer arithmetic, however many strata there are" (
  batches: Batches,
  is_binomial: Bool,
) {
  (total, apart, times) = if is_binomial {
    standardize(to_pairs(batches, events => Proportion(events, size)), 0.95)
  } else {
    standardize(to_pairs(batches, events => Rate(events, F64(size))), 0.95)
  }

  first = weighted_sum(batches, batch => batch.first)
  second = weighted_sum(batches, batch => batch.second)
  whole = weighted_sum(batches, _ => size)
  expect is_within_rounding(total.estimate, F64(first) / F64(whole))
  rounding = 8.0 * F64.epsilon() * F64(first + second) / F64(whole)
  expect apart.estimate.is_near(F64(first - second) / F64(whole), rounding)
  if second > 0 {
    expect is_within_rounding(times.estimate, F64(first) / F64(second))
  }
}

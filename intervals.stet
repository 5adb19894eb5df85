// Confidence intervals for counted outcomes, which stay sensible with zero counts, tiny samples and
// unequal exposure.
//
// A sample is a `Proportion(events, trials)` or a `Rate(events, exposure)`. `level` is a fraction
// between 0 and 1.
//
// An interval is two-sided, unless you pass `sides: :upper_bound` or `sides: :lower_bound`. That
// limit then gets all of the allowed error, and the other is the end of the range. Choose the side
// before you see the data. At a level of 0.5 or less, a bound from `single` is always exact, and
// the other calls refuse one unless they're cautious.
//
// Any call takes `cautious: true`, which changes only the limits and the method. One or two samples
// then get exact limits. Several strata of rates get gamma ones, which aren't exact, and can be the
// narrower. So if you have several strata and fear a false alarm, work out both intervals, and take
// the farther limit on each side. A cautious call refuses several strata of proportions, and a
// comparison of two samples if either has over a billion events.

pub module

import ./core/cautious { cautious_total }
import ./core/exact
import ./core/group { Group }
import ./core/interval
import ./core/level { Level }
import ./core/melded
import ./core/problem
import ./core/proportion
import ./core/rate
import ./core/sample
import ./core/score

// Either kind of sample. A function that's generic in `S: Sample` can make any of the calls below.
pub trait Sample = sample.Sample

pub type Proportion = proportion.Proportion
pub type Rate = rate.Rate
pub type Interval = interval.Interval
pub type Method = interval.Method
pub type Sides = level.Sides
pub type Problem = problem.Problem

// A subgroup's sample. Its weight can be in any unit, such as its size in a standard population.
pub data Stratum<S: Sample> { sample: S, weight: F64 = 1.0 }

// A subgroup's samples from two populations. They share one weight, so both are weighted alike.
pub data StratumPair<S: Sample> { first: S, second: S, weight: F64 = 1.0 }

pub const default_exact_below = 100

// Returns the interval for one proportion or rate.
//
// The method is exact if there are fewer than `exact_below` events, or fewer than that many trials
// without one. Otherwise it's a score method. Pass 0 to have no threshold. A `cautious`
// interval, or a bound at a level of 0.5 or less, is exact whatever the threshold.
pub fn single<S: Sample>(
  sample: S,
  level: F64 = 0.95,
  exact_below: Int = default_exact_below,
  cautious: Bool = false,
  sides: Sides = :two_sided,
) -> Interval fails Problem {
  asked = Level(level, sides)
  if cautious or sample.rarest_count() < exact_below or not asked.has_score_test() {
    exact.single(sample, asked)
  } else {
    score.total(Group.whole(sample), asked)
  }
}

// Returns the interval for `first` minus `second`, which are independent samples.
pub fn difference<S: Sample>(
  first: S,
  second: S,
  level: F64 = 0.95,
  cautious: Bool = false,
  sides: Sides = :two_sided,
) -> Interval fails Problem {
  if cautious {
    return melded.difference(Group.whole(first), Group.whole(second), Level(level, sides))
  }

  score.difference(Group.whole(first), Group.whole(second), Level(level, sides))
}

// Returns the interval for `first` divided by `second`, which are independent samples.
//
// If `second` has no events, the upper limit is infinite, and so is the estimate if `first` has
// some. If neither has any, the interval runs from 0 to infinity, and its estimate is 1.
pub fn ratio<S: Sample>(
  first: S,
  second: S,
  level: F64 = 0.95,
  cautious: Bool = false,
  sides: Sides = :two_sided,
) -> Interval fails Problem {
  if cautious {
    return melded.ratio(Group.whole(first), Group.whole(second), Level(level, sides))
  }

  score.ratio(Group.whole(first), Group.whole(second), Level(level, sides))
}

// Returns the interval for a directly standardized proportion or rate, which is the weighted mean
// over the strata.
pub fn standardized<S: Sample>(
  strata: [Stratum<S>],
  level: F64 = 0.95,
  cautious: Bool = false,
  sides: Sides = :two_sided,
) -> Interval fails Problem {
  weights = strata.map(stratum => stratum.weight)
  population = Group.weighted(strata.map(stratum => stratum.sample), weights)
  if cautious { return cautious_total(population, Level(level, sides)) }
  score.total(population, Level(level, sides))
}

// Returns the interval for the first population's standardized total minus the second's. The
// difference needn't be the same in every stratum.
pub fn standardized_difference<S: Sample>(
  strata: [StratumPair<S>],
  level: F64 = 0.95,
  cautious: Bool = false,
  sides: Sides = :two_sided,
) -> Interval fails Problem {
  (first, second) = to_groups(strata)
  if cautious { return melded.difference(first, second, Level(level, sides)) }
  score.difference(first, second, Level(level, sides))
}

// Returns the interval for the first population's standardized total divided by the second's. The
// ratio needn't be the same in every stratum. A total without events is treated as in `ratio`.
pub fn standardized_ratio<S: Sample>(
  strata: [StratumPair<S>],
  level: F64 = 0.95,
  cautious: Bool = false,
  sides: Sides = :two_sided,
) -> Interval fails Problem {
  (first, second) = to_groups(strata)
  if cautious { return melded.ratio(first, second, Level(level, sides)) }
  score.ratio(first, second, Level(level, sides))
}

fn to_groups<S: Sample>(strata: [StratumPair<S>]) -> (Group<S>, Group<S>) {
  claim if succeeds and strata.all(stratum => stratum.first.estimate() == 0.0) {
    result.0.total.estimate == 0.0
  }

  claim if succeeds and strata.all(stratum => stratum.second.estimate() == 0.0) {
    result.1.total.estimate == 0.0
  }

  claim if succeeds {
    result.0.parts.size == result.1.parts.size == strata.count(stratum => stratum.weight > 0.0)
  }

  claim if succeeds and result.0.parts.size == 1 {
    every stratum in strata {
      stratum.weight == 0.0
        or (identical(result.0.parts[0].sample, stratum.first)
          and identical(result.1.parts[0].sample, stratum.second))
    }
  }

  weights = strata.map(stratum => stratum.weight)
  first = Group.weighted(strata.map(stratum => stratum.first), weights)
  second = Group.weighted(strata.map(stratum => stratum.second), weights)
  (first, second)
}

// The package's rules, stated of the calls that its users make. This file is only here for its
// proofs. It defines its terms first. Each call then claims when it's refused, and after that, what
// its answer promises.

import ./core/group { are_weights, is_countable }
import ./core/tails
import ./intervals { Interval, Method, Proportion, Rate, Sample, Sides, Stratum, StratumPair }

const infinity = F64.infinity()

// When a call is refused

spec fn is_low_bound(level: F64, sides: Sides) -> Bool { sides != :two_sided and level <= 0.5 }

// This is for every call but `single`, which answers a low bound by the exact method.
spec fn accepts_level(level: F64, cautious: Bool, sides: Sides) -> Bool {
  0.0 < level < 1.0 and (cautious or not is_low_bound(level, sides))
}

spec fn are_comparable<S: Sample>(first: S, second: S) -> Bool {
  first.event_count() <= 1_000_000_000 and second.event_count() <= 1_000_000_000
}

spec fn accepts_two<S: Sample>(
  first: S,
  second: S,
  level: F64,
  cautious: Bool,
  sides: Sides,
) -> Bool {
  accepts_level(level, cautious, sides) and (not cautious or are_comparable(first, second))
}

spec fn weights_of<S: Sample>(strata: [Stratum<S>]) -> List<F64> {
  strata.map(stratum => stratum.weight)
}

spec fn pair_weights_of<S: Sample>(strata: [StratumPair<S>]) -> List<F64> {
  strata.map(stratum => stratum.weight)
}

// A stratum that weighs 0 doesn't count.
spec fn has_one_stratum(weights: [F64]) -> Bool { weights.count(weight => weight > 0.0) == 1 }

spec fn accepts_strata<S: Sample>(
  strata: [Stratum<S>],
  level: F64,
  cautious: Bool,
  sides: Sides,
) -> Bool {
  weights = weights_of(strata)
  has_cautious_method = has_one_stratum(weights) or S.is_rate
  are_weights(weights)
    and accepts_level(level, cautious, sides)
    and (not cautious or has_cautious_method)
}

spec fn accepts_pairs<S: Sample>(
  strata: [StratumPair<S>],
  level: F64,
  cautious: Bool,
  sides: Sides,
) -> Bool {
  weights = pair_weights_of(strata)
  has_cautious_method = if has_one_stratum(weights) {
    strata.all(stratum => stratum.weight == 0.0 or are_comparable(stratum.first, stratum.second))
  } else {
    S.is_rate
  }

  are_weights(weights)
    and accepts_level(level, cautious, sides)
    and (not cautious or has_cautious_method)
}

// Strata that are otherwise accepted may be refused if a weight is near underflow.
spec fn all_countable<S: Sample>(strata: [Stratum<S>]) -> Bool {
  weights = weights_of(strata)
  every stratum in strata { is_countable(stratum.weight, stratum.sample.size(), weights) }
}

spec fn all_pairs_countable<S: Sample>(strata: [StratumPair<S>]) -> Bool {
  weights = pair_weights_of(strata)
  every stratum in strata {
    is_countable(stratum.weight, stratum.first.size(), weights)
      and is_countable(stratum.weight, stratum.second.size(), weights)
  }
}

// The standardized calls only have to accept countable strata, so this says how little that asks.
pub proof fn real_strata_are_countable(weight: F64, size: F64, weights: [F64]) {
  require 0.0 < size <= 1e280

  spec fraction = weight / (weights.max() else 0.0)

  claim if weight == 0.0 or fraction >= 1e-10 or (fraction >= 1e-100 and size <= 1e100) {
    is_countable(weight, size, weights)
  }

  quotient_is_at_least(fraction / 1e16, 1e-10 / 1e16, size, 1e280)
  quotient_is_at_least(fraction, 1e-100, 1e16, 1e16)
  quotient_is_at_least(fraction / 1e16, 1e-100 / 1e16, size, 1e100)
}

proof fn quotient_is_at_least(top: F64, least_top: F64, bottom: F64, most_bottom: F64) {
  spec is_in_range = 0.0 <= least_top <= top and 0.0 < bottom <= most_bottom <= F64.max_value()

  claim if is_in_range {
    top / bottom >= least_top / bottom >= least_top / most_bottom
  }
}

// What an answer promises

spec fn proportion_of(sample: Proportion) -> F64 { F64(sample.events) / F64(sample.trials) }

spec fn complement_of(sample: Proportion) -> F64 {
  F64(sample.trials - sample.events) / F64(sample.trials)
}

// This is first - second, in a form that treats both outcomes alike, and so keeps as many digits
// next to 1 as next to 0.
spec fn difference_of(first: Proportion, second: Proportion) -> F64 {
  proportion_of(first) * complement_of(second) - proportion_of(second) * complement_of(first)
}

spec fn rate_of(sample: Rate) -> F64 { F64(sample.events) / sample.exposure }

// At each limit short of the range's end, the count's tail is less than the level allows one side.
spec fn has_small_tails<S: Sample>(interval: Interval, sample: S, level: F64) -> Bool {
  allowed = if interval.sides == :two_sided { (1.0 - level) / 2.0 } else { 1.0 - level }
  (interval.lower == 0.0 or sample.tail(interval.lower, :below) < allowed)
    and (interval.upper == S.most() or sample.tail(interval.upper, :above) < allowed)
}

// The interval is of the kind that was asked for, and a bound's other limit is the range's end.
spec fn has_sides(interval: Interval, sides: Sides, least: F64, most: F64) -> Bool {
  interval.sides == sides
    and (sides != :upper_bound or interval.lower == least)
    and (sides != :lower_bound or interval.upper == most)
}

spec fn method_for_two(cautious: Bool) -> Method {
  if cautious { :melded_exact } else { :miettinen_nurminen }
}

spec fn method_to_compare<S: Sample>(strata: [StratumPair<S>], cautious: Bool) -> Method {
  if has_one_stratum(pair_weights_of(strata)) { return method_for_two(cautious) }
  if cautious { :melded_gamma } else { :stratified_score }
}

// The claims share these members with the code, so this says what they have to mean.
pub proof fn sizes_and_ranges(proportion: Proportion, rate: Rate) {
  claim proportion.size() == F64(proportion.trials) and rate.size() == rate.exposure
  claim proportion.event_count() == proportion.events and rate.event_count() == rate.events
  claim Proportion.most() == 1.0 and Rate.most() == infinity
  claim Rate.is_rate and not Proportion.is_rate
}

pub proof fn contains_its_estimate(interval: Interval) {
  claim interval.contains(interval.estimate)
}

// One sample

pub fn one_proportion(
  sample: Proportion,
  level: F64,
  exact_below: Int,
  cautious: Bool,
  sides: Sides,
) -> Interval {
  claim succeeds == (0.0 < level < 1.0)

  claim if succeeds { result.level == level }
  claim if succeeds { result.estimate == F64(sample.events) / F64(sample.trials) }
  claim if succeeds {
    0.0 <= result.lower <= result.estimate <= result.upper <= 1.0
  }

  claim if succeeds and sample.events == 0 { result.lower == 0.0 and result.upper > 0.0 }
  claim if succeeds and sample.events == sample.trials {
    result.lower < 1.0 and result.upper == 1.0
  }

  claim if succeeds {
    is_small = sample.events < exact_below or sample.trials - sample.events < exact_below
    is_exact = cautious or is_small or is_low_bound(level, sides)
    result.method == if is_exact { :clopper_pearson } else { :wilson }
  }

  claim if succeeds and result.method == :clopper_pearson { has_small_tails(result, sample, level) }
  claim if succeeds { has_sides(result, sides, 0.0, 1.0) }
  claim never panics except [tails.continued_fraction]

  prove F64(sample.trials) / F64(sample.trials) == 1.0
  intervals.single(sample, level, exact_below, cautious, sides)
}

pub fn one_rate(
  sample: Rate,
  level: F64,
  exact_below: Int,
  cautious: Bool,
  sides: Sides,
) -> Interval {
  claim succeeds == (0.0 < level < 1.0)

  claim if succeeds { result.level == level }
  claim if succeeds { result.estimate == F64(sample.events) / sample.exposure }
  claim if succeeds { 0.0 <= result.lower <= result.estimate <= result.upper }
  claim if succeeds and sample.events == 0 { result.lower == 0.0 and result.upper > 0.0 }
  claim if succeeds {
    is_exact = cautious or sample.events < exact_below or is_low_bound(level, sides)
    result.method == if is_exact { :garwood } else { :poisson_score }
  }

  claim if succeeds and result.method == :garwood { has_small_tails(result, sample, level) }
  claim if succeeds { has_sides(result, sides, 0.0, infinity) }
  claim never panics except [tails.continued_fraction]

  intervals.single(sample, level, exact_below, cautious, sides)
}

// Two samples

pub fn proportion_difference(
  first: Proportion,
  second: Proportion,
  level: F64,
  cautious: Bool,
  sides: Sides,
) -> Interval {
  claim succeeds == accepts_two(first, second, level, cautious, sides)

  claim if succeeds {
    result.level == level and result.method == method_for_two(cautious)
  }

  claim if succeeds { result.estimate == difference_of(first, second) }

  claim if succeeds {
    -1.0 <= result.lower <= result.estimate <= result.upper <= 1.0
  }

  claim if succeeds { has_sides(result, sides, -1.0, 1.0) }
  claim never panics

  intervals.difference(first, second, level, cautious, sides)
}

pub fn rate_difference(
  first: Rate,
  second: Rate,
  level: F64,
  cautious: Bool,
  sides: Sides,
) -> Interval {
  claim succeeds == accepts_two(first, second, level, cautious, sides)

  claim if succeeds {
    result.level == level and result.method == method_for_two(cautious)
  }

  claim if succeeds { result.estimate == rate_of(first) - rate_of(second) }
  claim if succeeds { result.lower < result.upper }
  claim if succeeds { has_sides(result, sides, -infinity, infinity) }
  claim never panics

  intervals.difference(first, second, level, cautious, sides)
}

pub fn proportion_ratio(
  first: Proportion,
  second: Proportion,
  level: F64,
  cautious: Bool,
  sides: Sides,
) -> Interval {
  claim succeeds == accepts_two(first, second, level, cautious, sides)

  claim if succeeds {
    result.level == level and result.method == method_for_two(cautious)
  }

  claim if succeeds and second.events > 0 {
    result.estimate == proportion_of(first) / proportion_of(second)
  }

  claim if succeeds and second.events == 0 {
    result.upper == infinity and result.estimate == if first.events == 0 { 1.0 } else { infinity }
  }

  claim if succeeds { 0.0 <= result.lower <= result.estimate <= result.upper }
  claim if succeeds and first.events == 0 { result.lower == 0.0 }
  claim if succeeds { has_sides(result, sides, 0.0, infinity) }
  claim never panics

  intervals.ratio(first, second, level, cautious, sides)
}

pub fn rate_ratio(first: Rate, second: Rate, level: F64, cautious: Bool, sides: Sides) -> Interval {
  claim succeeds == accepts_two(first, second, level, cautious, sides)

  claim if succeeds {
    result.level == level and result.method == method_for_two(cautious)
  }

  claim if succeeds and second.events > 0 { result.estimate == rate_of(first) / rate_of(second) }
  claim if succeeds and second.events == 0 {
    result.upper == infinity and result.estimate == if first.events == 0 { 1.0 } else { infinity }
  }

  claim if succeeds { 0.0 <= result.lower <= result.estimate <= result.upper }
  claim if succeeds and first.events == 0 { result.lower == 0.0 }
  claim if succeeds { has_sides(result, sides, 0.0, infinity) }
  claim never panics

  intervals.ratio(first, second, level, cautious, sides)
}

// Standardized totals

pub fn standardized_proportion(
  strata: [Stratum<Proportion>],
  level: F64,
  cautious: Bool,
  sides: Sides,
) -> Interval {
  spec weights = weights_of(strata)

  claim if not accepts_strata(strata, level, cautious, sides) { fails }
  claim if accepts_strata(strata, level, cautious, sides) and all_countable(strata) { succeeds }

  claim if succeeds { result.level == level }
  claim if succeeds and not cautious {
    result.method == if has_one_stratum(weights) { :wilson } else { :stratified_score }
  }

  claim if succeeds and cautious { result.method == :clopper_pearson }

  claim if succeeds {
    0.0 <= result.lower <= result.estimate <= result.upper <= 1.0
  }

  claim if succeeds and strata.all(stratum => stratum.sample.events == 0) { result.lower == 0.0 }
  claim if succeeds { has_sides(result, sides, 0.0, 1.0) }
  claim never panics except [tails.continued_fraction]

  intervals.standardized(strata, level, cautious, sides)
}

pub fn standardized_rate(
  strata: [Stratum<Rate>],
  level: F64,
  cautious: Bool,
  sides: Sides,
) -> Interval {
  spec weights = weights_of(strata)

  claim if not accepts_strata(strata, level, cautious, sides) { fails }
  claim if accepts_strata(strata, level, cautious, sides) and all_countable(strata) { succeeds }

  claim if succeeds { result.level == level }
  claim if succeeds and not cautious {
    result.method == if has_one_stratum(weights) { :poisson_score } else { :stratified_score }
  }

  claim if succeeds and cautious {
    result.method == if has_one_stratum(weights) { :garwood } else { :fay_feuer }
  }

  claim if succeeds { 0.0 <= result.lower <= result.estimate <= result.upper }
  claim if succeeds and strata.all(stratum => stratum.sample.events == 0) { result.lower == 0.0 }
  claim if succeeds { has_sides(result, sides, 0.0, infinity) }
  claim never panics except [tails.continued_fraction]

  intervals.standardized(strata, level, cautious, sides)
}

// The two above may panic in the exact method's continued fraction, but only if they're cautious.
pub fn totals_without_cautious(
  proportions: [Stratum<Proportion>],
  rates: [Stratum<Rate>],
  level: F64,
  sides: Sides,
) {
  claim never panics

  _ = intervals.standardized(proportions, level, sides: sides) catch _ {}
  _ = intervals.standardized(rates, level, sides: sides) catch _ {}
}

// Standardized comparisons

pub fn standardized_proportion_difference(
  strata: [StratumPair<Proportion>],
  level: F64,
  cautious: Bool,
  sides: Sides,
) -> Interval {
  claim if not accepts_pairs(strata, level, cautious, sides) { fails }
  claim if accepts_pairs(strata, level, cautious, sides) and all_pairs_countable(strata) {
    succeeds
  }

  claim if succeeds {
    result.level == level and result.method == method_to_compare(strata, cautious)
  }

  claim if succeeds {
    -1.0 <= result.lower <= result.estimate <= result.upper <= 1.0
  }

  claim if succeeds { has_sides(result, sides, -1.0, 1.0) }
  claim never panics

  intervals.standardized_difference(strata, level, cautious, sides)
}

pub fn standardized_rate_difference(
  strata: [StratumPair<Rate>],
  level: F64,
  cautious: Bool,
  sides: Sides,
) -> Interval {
  claim if not accepts_pairs(strata, level, cautious, sides) { fails }
  claim if accepts_pairs(strata, level, cautious, sides) and all_pairs_countable(strata) {
    succeeds
  }

  claim if succeeds {
    result.level == level and result.method == method_to_compare(strata, cautious)
  }

  claim if succeeds { result.lower < result.upper }
  claim if succeeds and not cautious { result.lower < result.estimate < result.upper }
  claim if succeeds { has_sides(result, sides, -infinity, infinity) }
  claim never panics

  intervals.standardized_difference(strata, level, cautious, sides)
}

pub fn standardized_proportion_ratio(
  strata: [StratumPair<Proportion>],
  level: F64,
  cautious: Bool,
  sides: Sides,
) -> Interval {
  claim if not accepts_pairs(strata, level, cautious, sides) { fails }
  claim if accepts_pairs(strata, level, cautious, sides) and all_pairs_countable(strata) {
    succeeds
  }

  claim if succeeds {
    result.level == level and result.method == method_to_compare(strata, cautious)
  }

  claim if succeeds and strata.all(stratum => stratum.second.events == 0) {
    result.upper == infinity
  }

  claim if succeeds { 0.0 <= result.lower <= result.estimate <= result.upper }
  claim if succeeds and strata.all(stratum => stratum.first.events == 0) { result.lower == 0.0 }
  claim if succeeds { has_sides(result, sides, 0.0, infinity) }
  claim never panics

  intervals.standardized_ratio(strata, level, cautious, sides)
}

pub fn standardized_rate_ratio(
  strata: [StratumPair<Rate>],
  level: F64,
  cautious: Bool,
  sides: Sides,
) -> Interval {
  claim if not accepts_pairs(strata, level, cautious, sides) { fails }
  claim if accepts_pairs(strata, level, cautious, sides) and all_pairs_countable(strata) {
    succeeds
  }

  claim if succeeds {
    result.level == level and result.method == method_to_compare(strata, cautious)
  }

  claim if succeeds and strata.all(stratum => stratum.second.events == 0) {
    result.upper == infinity
  }

  claim if succeeds { 0.0 <= result.lower <= result.estimate <= result.upper }
  claim if succeeds and strata.all(stratum => stratum.first.events == 0) { result.lower == 0.0 }
  claim if succeeds { has_sides(result, sides, 0.0, infinity) }
  claim never panics

  intervals.standardized_ratio(strata, level, cautious, sides)
}

// A cautious difference and ratio of the same data

// A difference and a ratio show an effect in the same direction, or neither shows one.
spec fn show_same_effect(difference: Interval, ratio: Interval) -> Bool {
  (difference.lower > 0.0) == (ratio.lower > 1.0)
    and (difference.upper < 0.0) == (ratio.upper < 1.0)
}

pub fn cautious_proportions(
  first: Proportion,
  second: Proportion,
  level: F64,
  sides: Sides,
) -> (Interval, Interval) {
  claim if succeeds { show_same_effect(result.0, result.1) }

  (
    intervals.difference(first, second, level, cautious: true, sides: sides),
    intervals.ratio(first, second, level, cautious: true, sides: sides),
  )
}

pub fn cautious_rates(first: Rate, second: Rate, level: F64, sides: Sides) -> (Interval, Interval) {
  claim if succeeds { show_same_effect(result.0, result.1) }

  (
    intervals.difference(first, second, level, cautious: true, sides: sides),
    intervals.ratio(first, second, level, cautious: true, sides: sides),
  )
}

pub fn cautious_strata_of_proportions(
  strata: [StratumPair<Proportion>],
  level: F64,
  sides: Sides,
) -> (Interval, Interval) {
  claim if succeeds { show_same_effect(result.0, result.1) }

  (
    intervals.standardized_difference(strata, level, cautious: true, sides: sides),
    intervals.standardized_ratio(strata, level, cautious: true, sides: sides),
  )
}

pub fn cautious_strata_of_rates(
  strata: [StratumPair<Rate>],
  level: F64,
  sides: Sides,
) -> (Interval, Interval) {
  claim if succeeds { show_same_effect(result.0, result.1) }

  (
    intervals.standardized_difference(strata, level, cautious: true, sides: sides),
    intervals.standardized_ratio(strata, level, cautious: true, sides: sides),
  )
}

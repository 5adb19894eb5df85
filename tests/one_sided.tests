// Upper and lower bounds for known cases.

import intervals { Proportion, Rate, difference, ratio, single, standardized }
import math { tau }
import ./helpers {
  age_bands, agree, compare_cautiously, compare_strata_cautiously, first_side, highest_level, runs,
}

const infinity = F64.infinity()

test "it takes 59 trials without a failure to be 95% sure that under 5% fail" {
  enough = single(Proportion(0, 59), sides: :upper_bound)
  too_few = single(Proportion(0, 58), sides: :upper_bound)
  expect runs(enough, 0.0, 0.0495076) and not enough.contains(0.05)
  expect runs(too_few, 0.0, 0.0503393) and too_few.contains(0.05)
  expect [enough, too_few].all(found => found.level == 0.95 and found.method == :clopper_pearson)
}

test "an interval is two-sided if no side is chosen" {
  found = single(Proportion(0, 59))
  expect runs(found, 0.0, 0.0606089) and found.sides == :two_sided
}

test "a proportion's bound runs to the end of its range, and says which it is" {
  at_most = single(Proportion(3, 40), sides: :upper_bound)
  at_least = single(Proportion(3, 40), sides: :lower_bound)
  expect runs(at_most, 0.0, 0.182587) and at_most.sides == :upper_bound
  expect runs(at_least, 0.0207536, 1.0) and at_least.sides == :lower_bound
}

test "the threshold chooses a bound's method, at other levels too" {
  large = single(Proportion(150, 400), 0.99, sides: :lower_bound)
  expect runs(large, 0.320709, 1.0) and large.method == :wilson
  small = single(Rate(4, 12.5), 0.9, sides: :lower_bound)
  expect runs(small, 0.139582, infinity) and small.method == :garwood
}

test "a total of rates has an upper bound, cautious or not" {
  found = standardized(first_side(age_bands()), sides: :upper_bound)
  expect runs(found, 0.0, 7.79394) and found.method == :stratified_score
  cautious = standardized(first_side(age_bands()), cautious: true, sides: :upper_bound)
  expect runs(cautious, 0.0, 8.02994) and cautious.method == :fay_feuer
}

test "two proportions have bounds, even if one has no events" {
  (three, zero) = (Proportion(3, 40), Proportion(0, 25))
  apart = difference(zero, three, sides: :upper_bound)
  at_least = ratio(three, zero, sides: :lower_bound)
  at_most = ratio(three, zero, sides: :upper_bound)
  expect runs(apart, -1.0, 0.0269353)
  expect runs(at_least, 0.722266, infinity) and runs(at_most, 0.0, infinity)
  expect [apart, at_least, at_most].all(found => found.method == :miettinen_nurminen)
}

test "two rates have upper bounds" {
  (first, second) = (Rate(2, 1.0), Rate(30, 200.0))
  expect runs(difference(first, second, sides: :upper_bound), -infinity, 5.89382)
  expect runs(ratio(first, second, sides: :upper_bound), 0.0, 41.6363)
}

test "two proportions have cautious lower bounds" {
  (apart, times) = compare_cautiously(Proportion(7, 12), Proportion(2, 15), sides: :lower_bound)
  expect runs(apart, 0.0737252, 1.0) and apart.method == :melded_exact
  expect runs(times, 1.24535, infinity) and times.method == :melded_exact
}

test "strata of rates have cautious lower bounds" {
  (apart, times) = compare_strata_cautiously(age_bands(), sides: :lower_bound)
  expect runs(apart, 0.0541694, infinity) and apart.method == :melded_gamma
  expect runs(times, 1.05525, infinity) and times.method == :melded_gamma
}

test "a cautious bound's open side isn't cut short by an effect in that direction" {
  (many, few) = (Proportion(11, 12), Proportion(1, 15))
  (higher, lower) = (
    compare_cautiously(many, few, sides: :upper_bound),
    compare_cautiously(few, many, sides: :lower_bound),
  )
  expect higher.0.lower == -1.0 and higher.1.lower == 0.0
  expect lower.0.upper == 1.0 and lower.1.upper == infinity
}

test "a bound that would pass its estimate stops there, and is never mirrored" {
  level = each(1e-300, 0.05, 0.3)
  (sample, exact_below) = (Proportion(150, 400), each(0, 1000))
  expect single(sample, level, exact_below, sides: :upper_bound).upper == 0.375.nextafter(1.0)
  expect single(sample, level, exact_below, sides: :lower_bound).lower == 0.375.nextafter(0.0)
}

test "a single sample's bound at a half is exact, whatever the threshold" {
  exact_below = each(0, 100)
  nothing = single(Proportion(0, 10), 0.5, exact_below, sides: :upper_bound)
  large = single(Proportion(150, 400), 0.5, exact_below, sides: :upper_bound)
  expect runs(nothing, 0.0, 0.0669670) and nothing.method == :clopper_pearson
  expect runs(large, 0.0, 0.376353) and large.method == :clopper_pearson
}

test "exact, cautious and two-sided calls are answered at a half or under" {
  exact = single(Proportion(3, 40), 0.3, sides: :upper_bound)
  expect exact.upper == 0.075.nextafter(1.0) and exact.contains(0.075)
  cautious = ratio(Proportion(1, 1000), Proportion(0, 10), 0.5, cautious: true, sides: :lower_bound)
  expect runs(cautious, 0.0105072, infinity) and cautious.method == :melded_exact
  expect runs(difference(Proportion(0, 25), Proportion(3, 40), 0.5), -0.108415, -0.0512916)
}

test "a score bound takes over from the exact one as the level passes a half" {
  at_half = single(Rate(3, 1.0), 0.5, exact_below: 0, sides: :upper_bound)
  expect runs(at_half, 0.0, 3.67206) and at_half.method == :garwood

  // Next to 0, the normal quantile is the extra area times the square root of 2 pi.
  extra = F64.epsilon()
  found = single(Rate(0, 1.0), 0.5 + extra, exact_below: 0, sides: :upper_bound)
  expect agree(found.upper, tau * extra * extra)
}

test "exact bounds for no events match their closed forms, on both sides of a half" {
  level = each(0.01, 0.3, 0.5, 0.95, highest_level)
  mean = -(-level).log1p()
  expect agree(single(Rate(0, 4.0), level, sides: :upper_bound).upper, mean / 4.0)
  expect agree(single(Proportion(0, 25), level, sides: :upper_bound).upper, -(-mean / 25.0).expm1())
  expect agree(single(Proportion(25, 25), level, sides: :lower_bound).lower, (-mean / 25.0).exp())
}

test "an exact bound for no events errs wide when 1 - level loses the level's digits" {
  (level, trials) = (each(1e-9, 1e-12, 1e-15, 1e-20, 1e-300), each(1, 10, Int.max_value()))
  mean = single(Proportion(0, trials), level, sides: :upper_bound).upper * F64(trials)
  expect level <= mean <= level + F64.epsilon()
}

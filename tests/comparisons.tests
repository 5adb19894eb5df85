// Known answers from `difference` and `ratio`.

import intervals { Proportion, Rate, difference, ratio }
import ./helpers {
  agree, compare_cautiously, critical_values, has_limits, infinity, is_critical, rounds_to, runs,
  tested_limits,
}
import ./model { Count, statistic }

test "differences match Newcombe's (Statistics in Medicine 17, 1998, p. 873)" {
  expect rounds_to(difference(Proportion(56, 70), Proportion(48, 80)), 0.0528, 0.3382, 4)
  expect rounds_to(difference(Proportion(9, 10), Proportion(3, 10)), 0.17, 0.8406, 4)
  expect rounds_to(difference(Proportion(5, 56), Proportion(0, 29)), -0.0326, 0.1933, 4)
  expect rounds_to(difference(Proportion(0, 10), Proportion(0, 20)), -0.1658, 0.2844, 4)
  expect rounds_to(difference(Proportion(10, 10), Proportion(0, 20)), 0.7156, 1.0, 4)
}

test "a plain score test starts to reject at the limits for two proportions" (
  x: u8,
  not_x: u8,
  y: u8,
  not_y: u8,
) {
  (level, critical) = each(critical_values)
  (m, n) = (max(Int(x) + not_x, 1), max(Int(y) + not_y, 1))
  a = Count { events: F64(x), size: F64(m), is_binomial: true }
  b = Count { events: F64(y), size: F64(n), is_binomial: true }
  for limit in tested_limits(difference(Proportion(x, m), Proportion(y, n), level), -1.0, 1.0) {
    expect is_critical(statistic(a, b, limit, 1.0), critical)
  }

  if x == 0 and y == 0 { return }
  for limit in tested_limits(ratio(Proportion(x, m), Proportion(y, n), level), 0.0, infinity) {
    expect is_critical(statistic(a, b, 0.0, limit), critical)
  }
}

test "a narrow difference between two samples of all events matches its closed form" {
  (level, critical) = critical_values[0]
  upper = difference(Proportion(1, 1), Proportion(149, 149), level).upper
  corrected = critical * 150.0 / 149.0
  expect agree(upper, corrected / (149.0 + corrected))
  one = Count { events: 1.0, size: 1.0, is_binomial: true }
  many = Count { events: 149.0, size: 149.0, is_binomial: true }
  expect is_critical(statistic(one, many, upper, 1.0), critical)
}

test "a plain score test starts to reject at the limits for two rates" (x: u8, y: u8) {
  (level, critical) = each(critical_values)
  (s, t) = (2.5, each(0.01, 2.5, 4000.0))
  a = Count { events: F64(x), size: s, is_binomial: false }
  b = Count { events: F64(y), size: t, is_binomial: false }
  for limit in tested_limits(difference(Rate(x, s), Rate(y, t), level), -infinity, infinity) {
    expect is_critical(statistic(a, b, limit, 1.0), critical)
  }

  if x == 0 and y == 0 { return }
  for limit in tested_limits(ratio(Rate(x, s), Rate(y, t), level), 0.0, infinity) {
    expect is_critical(statistic(a, b, 0.0, limit), critical)
  }
}

test "a comparison's estimate allows for unequal exposure" {
  (a, b) = (Rate(6, 2.0), Rate(6, 8.0))
  expect difference(a, b).estimate == 2.25 and ratio(a, b).estimate == 4.0
  expect each(difference(a, b), ratio(a, b)).method == :miettinen_nurminen
}

test "zero counts take a ratio to 0, to infinity or to both" {
  (three, zero) = (Proportion(3, 40), Proportion(0, 25))
  small = ratio(zero, three)
  expect small.lower == 0.0 and small.estimate == 0.0 and 1.0 < small.upper < infinity
  large = ratio(three, zero)
  expect 0.0 < large.lower < 1.0 and large.estimate == infinity and large.upper == infinity
  unknown = each(ratio(zero, zero), ratio(Rate(0, 1.0), Rate(0, 9.0)))
  expect unknown.lower == 0.0 and unknown.estimate == 1.0 and unknown.upper == infinity
}

test "1 in 10 against 0 in 50 shows an effect only without cautious" {
  (first, second) = (Proportion(1, 10), Proportion(0, 50))
  (apart, times) = compare_cautiously(first, second)
  expect runs(apart, -0.03662084, 0.4450161, digits: 7, around: 0.1)
  expect apart.method == :melded_exact
  expect runs(times, 0.1303854, infinity, digits: 7, around: infinity)
  expect times.method == :melded_exact
  expect rounds_to(difference(first, second), 0.0177, 0.4071, 4)
}

test "two proportions are compared cautiously at another level" {
  (apart, times) = compare_cautiously(Proportion(7, 12), Proportion(2, 15), 0.9)
  expect runs(apart, 0.07372517, 0.7278806, digits: 7, around: 0.45)
  expect runs(times, 1.245352, 25.79350, digits: 7, around: 4.375)
}

test "proportions are compared cautiously when every trial had an event" {
  apart = difference(Proportion(5, 5), Proportion(0, 5), cautious: true)
  expect runs(apart, 0.2027059, 1.0, digits: 7, around: 1.0) and apart.upper == 1.0
  times = ratio(Proportion(5, 5), Proportion(5, 5), cautious: true)
  expect runs(times, 0.4781762, 2.091279, digits: 7, around: 1.0)
}

test "two rates with lopsided exposures are compared cautiously" {
  (apart, times) = compare_cautiously(Rate(2, 1.0), Rate(30, 200.0))

  // mpmath gives 0.085999714995, which is a hair short of rounding up to 0.08599972.
  expect apart.lower.is_near(0.085999714995, 1e-12) and apart.lower.is_near(0.08599972, 0.51e-8)
  expect runs(apart, 0.08599971, 7.074958, digits: 7, around: 1.85)
  expect apart.method == :melded_exact
  expect runs(times, 1.543975, 52.54739, digits: 7, around: 13.33333)
  expect times.method == :melded_exact
}

test "two rates without events are compared cautiously" {
  (apart, times) = compare_cautiously(Rate(0, 2.0), Rate(0, 8.0))
  expect runs(apart, -0.4611099, 1.844440, digits: 7, around: 0.0)
  expect runs(times, 0.0, infinity, digits: 7, around: 1.0)
}

test "a cautious ratio that no F64 can hold still lies between its limits" {
  (fast, slow) = (Rate(5, 1e-280), Rate(5, 1e280))
  expect has_limits(ratio(fast, slow, cautious: true), F64.max_value(), infinity)
  expect has_limits(ratio(slow, fast, cautious: true), 0.0, 0.0.nextafter(1.0))
}

test "two proportions have bounds, even if one has no events" {
  (three, zero) = (Proportion(3, 40), Proportion(0, 25))
  apart = difference(zero, three, sides: :upper_bound)
  at_least = ratio(three, zero, sides: :lower_bound)
  at_most = ratio(three, zero, sides: :upper_bound)
  expect runs(apart, -1.0, 0.0269353)
  expect runs(at_least, 0.722266, infinity) and runs(at_most, 0.0, infinity)
  expect [apart, at_least, at_most].all(found => found.method == :miettinen_nurminen)
}

test "two rates have upper bounds" {
  (first, second) = (Rate(2, 1.0), Rate(30, 200.0))
  expect runs(difference(first, second, sides: :upper_bound), -infinity, 5.89382)
  expect runs(ratio(first, second, sides: :upper_bound), 0.0, 41.6363)
}

test "two proportions have cautious lower bounds" {
  (apart, times) = compare_cautiously(Proportion(7, 12), Proportion(2, 15), sides: :lower_bound)
  expect runs(apart, 0.0737252, 1.0) and apart.method == :melded_exact
  expect runs(times, 1.24535, infinity) and times.method == :melded_exact
}

test "a cautious bound's open side isn't cut short by an effect in that direction" {
  (many, few) = (Proportion(11, 12), Proportion(1, 15))
  (higher, lower) = (
    compare_cautiously(many, few, sides: :upper_bound),
    compare_cautiously(few, many, sides: :lower_bound),
  )
  expect higher.0.lower == -1.0 and higher.1.lower == 0.0
  expect lower.0.upper == 1.0 and lower.1.upper == infinity
}

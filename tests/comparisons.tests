import intervals { Interval, Proportion, Rate, difference, ratio }
import ./helpers { agree, critical_values, is_critical, rounds_to, tested_limits }
import ./model { Count, statistic }

const infinity = F64.infinity()

test "differences match Newcombe's (Statistics in Medicine 17, 1998, p. 873)" {
  expect rounds_to(difference(Proportion(56, 70), Proportion(48, 80)), 0.0528, 0.3382, 4)
  expect rounds_to(difference(Proportion(9, 10), Proportion(3, 10)), 0.17, 0.8406, 4)
  expect rounds_to(difference(Proportion(5, 56), Proportion(0, 29)), -0.0326, 0.1933, 4)
  expect rounds_to(difference(Proportion(0, 10), Proportion(0, 20)), -0.1658, 0.2844, 4)
  expect rounds_to(difference(Proportion(10, 10), Proportion(0, 20)), 0.7156, 1.0, 4)
}

test "a plain score test starts to reject at the limits for two proportions" (
  x: u8,
  not_x: u8,
  y: u8,
  not_y: u8,
) {
  (level, critical) = each(critical_values)
  (m, n) = (max(Int(x) + not_x, 1), max(Int(y) + not_y, 1))
  a = Count { events: F64(x), size: F64(m), is_binomial: true }
  b = Count { events: F64(y), size: F64(n), is_binomial: true }
  for limit in tested_limits(difference(Proportion(x, m), Proportion(y, n), level), -1.0, 1.0) {
    expect is_critical(statistic(a, b, limit, 1.0), critical)
  }

  if x == 0 and y == 0 { return }
  for limit in tested_limits(ratio(Proportion(x, m), Proportion(y, n), level), 0.0, infinity) {
    expect is_critical(statistic(a, b, 0.0, limit), critical)
  }
}

test "a narrow difference between two samples of all events matches its closed form" {
  (level, critical) = critical_values[0]
  upper = difference(Proportion(1, 1), Proportion(149, 149), level).upper
  corrected = critical * 150.0 / 149.0
  expect agree(upper, corrected / (149.0 + corrected))
  one = Count { events: 1.0, size: 1.0, is_binomial: true }
  many = Count { events: 149.0, size: 149.0, is_binomial: true }
  expect is_critical(statistic(one, many, upper, 1.0), critical)
}

test "a plain score test starts to reject at the limits for two rates" (x: u8, y: u8) {
  (level, critical) = each(critical_values)
  (s, t) = (2.5, each(0.01, 2.5, 4000.0))
  a = Count { events: F64(x), size: s, is_binomial: false }
  b = Count { events: F64(y), size: t, is_binomial: false }
  for limit in tested_limits(difference(Rate(x, s), Rate(y, t), level), -infinity, infinity) {
    expect is_critical(statistic(a, b, limit, 1.0), critical)
  }

  if x == 0 and y == 0 { return }
  for limit in tested_limits(ratio(Rate(x, s), Rate(y, t), level), 0.0, infinity) {
    expect is_critical(statistic(a, b, 0.0, limit), critical)
  }
}

test "a comparison's estimate allows for unequal exposure" {
  (a, b) = (Rate(6, 2.0), Rate(6, 8.0))
  expect difference(a, b).estimate == 2.25 and ratio(a, b).estimate == 4.0
  expect each(difference(a, b), ratio(a, b)).method == :miettinen_nurminen
}

test "zero counts take a ratio to 0, to infinity or to both" {
  (three, zero) = (Proportion(3, 40), Proportion(0, 25))
  small = ratio(zero, three)
  expect small.lower == 0.0 and small.estimate == 0.0 and 1.0 < small.upper < infinity
  large = ratio(three, zero)
  expect 0.0 < large.lower < 1.0 and large.estimate == infinity and large.upper == infinity
  unknown = each(ratio(zero, zero), ratio(Rate(0, 1.0), Rate(0, 9.0)))
  expect unknown.lower == 0.0 and unknown.estimate == 1.0 and unknown.upper == infinity
}

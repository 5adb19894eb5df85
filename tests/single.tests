// Known answers from `single`.

import intervals { Proportion, Rate, single }
import math { tau }
import ./helpers { agree, critical_values, has_limits, highest_level, infinity, rounds_to, runs }

test "Wilson limits match Newcombe's (Statistics in Medicine 17, 1998, p. 857)" {
  expect rounds_to(single(Proportion(81, 263), exact_below: 0), 0.2553, 0.3662, 4)
  expect rounds_to(single(Proportion(15, 148), exact_below: 0), 0.0624, 0.1605, 4)
  expect rounds_to(single(Proportion(0, 20), exact_below: 0), 0.0, 0.1611, 4)
  expect rounds_to(single(Proportion(1, 29), exact_below: 0), 0.0061, 0.1718, 4)
}

test "Wilson limits match their closed form" (events: u32, others: u32) {
  if events == 0 and others == 0 { return }
  (level, critical) = each(critical_values)
  z = critical.sqrt()
  x = F64(events)
  n = x + F64(others)
  sum = x + z * z / 2.0 + z * (x * (n - x) / n + z * z / 4.0).sqrt()
  found = single(Proportion(events, Int(events) + others), level, exact_below: 0)
  expect found.method == :wilson and found.estimate == x / n
  expect has_limits(found, x * x / (n * sum), sum / (n + z * z))
}

test "Poisson score limits match their closed form" (events: u32) {
  (level, critical) = each(critical_values)
  z = critical.sqrt()
  x = F64(events)
  exposure = each(1e-200, 12.5, 1e200)
  sum = x + z * z / 2.0 + z * (x + z * z / 4.0).sqrt()
  found = single(Rate(events, exposure), level, exact_below: 0)
  expect found.method == :poisson_score and found.estimate == x / exposure
  expect has_limits(found, x * x / sum / exposure, sum / exposure)
}

test "exact limits for no event and for one match their closed forms" {
  (level, _) = each(critical_values)
  tail = (1.0 - level) / 2.0
  expect agree(single(Rate(0, 4.0), level).upper, -tail.ln() / 4.0)
  expect agree(single(Rate(1, 4.0), level).lower, -(-tail).log1p() / 4.0)
  expect agree(single(Proportion(0, 25), level).upper, -(tail.ln() / 25.0).expm1())
  expect agree(single(Proportion(1, 25), level).lower, -((-tail).log1p() / 25.0).expm1())
}

// The limits in the next two tests come from adding up each tail's terms to 50 digits, in mpmath.
test "Clopper-Pearson limits match a high-precision reference" {
  expect has_limits(single(Proportion(3, 40)), 0.0157421798510415, 0.203864748732899)
  expect has_limits(single(Proportion(0, 25)), 0.0, 0.137185171530713)
  expect has_limits(single(Proportion(1, 1)), 0.025, 1.0)
  expect has_limits(single(Proportion(38, 40), 0.99), 0.788232166574101, 0.997383097786724)
  expect has_limits(single(Proportion(1, 7), 0.999999999), 7.14285694237396e-11, 0.979570517068546)
  expect has_limits(single(Proportion(2, 10.pow(18))), 2.42209278543965e-19, 7.22468766772396e-18)
  large = single(Proportion(4000, 10_000), exact_below: 10_000)
  expect has_limits(large, 0.390378465583086, 0.409679811109876)
}

test "Garwood limits match a high-precision reference" {
  expect has_limits(single(Rate(0, 1.0)), 0.0, 3.68887945411394)
  expect has_limits(single(Rate(1, 1.0)), 0.0253178079842899, 5.5716433909389)
  expect has_limits(single(Rate(10, 2.5)), 1.91815547845297, 7.35614241680711)
  expect has_limits(single(Rate(99, 1e5), 0.5), 0.000921197064504643, 0.00106551092526976)
  expect has_limits(single(Rate(1, 1.0), 0.999999999), 4.99999985984034e-10, 24.6614010021668)
  expect has_limits(single(Rate(5000, 1.0), exact_below: 10_000), 4862.3591886949, 5140.548948535)
}

test "the method switches at the threshold" {
  expect single(Rate(99, 7.0)).method == :garwood
  expect single(Rate(100, 7.0)).method == :poisson_score
  expect single(Rate(4, 7.0), exact_below: 5).method == :garwood
  expect single(Rate(5, 7.0), exact_below: 5).method == :poisson_score
  expect single(Proportion(each(99, 901), 1000)).method == :clopper_pearson
  expect single(Proportion(each(100, 900), 1000)).method == :wilson
}

test "a negative threshold is none, and one of 1 is exact just for no events or all" {
  nothing = single(Proportion(0, 25), exact_below: -1)
  expect runs(nothing, 0.0, 0.133192) and nothing.method == :wilson
  expect single(Proportion(each(0, 25), 25), exact_below: 1).method == :clopper_pearson
  one = single(Proportion(1, 25), exact_below: 1)
  expect runs(one, 0.00709623, 0.195441) and one.method == :wilson
}

test "exact and score limits meet at the largest counts" {
  most = Int.max_value()
  rate = Rate(most - 1, 1.0)
  expect has_limits(single(rate, exact_below: most), single(rate).lower, single(rate).upper)
  third = Proportion(most / 3, most)
  expect has_limits(single(third, exact_below: most), single(third).lower, single(third).upper)
}

test "an interval has the level that was asked for, and contains its limits" {
  found = single(Proportion(3, 40), level: 0.9)
  expect found.level == 0.9
  expect found.contains(found.lower) and found.contains(found.upper)
  expect not found.contains(each(0.0, 0.5, F64.nan()))
}

test "a tiny level gets its own score limit, and not that of a larger one" {
  // The reference is mpmath's 2 * erfinv(1e-20)^2.
  expect agree(single(Rate(0, 1.0), level: 1e-20, exact_below: 0).upper, 1.57079632679490e-40)
}

test "a cautious single sample gets its exact interval, whatever the threshold" {
  found = single(Proportion(150, 400), exact_below: each(0, 100), cautious: true)
  expect runs(found, 0.3273862, 0.4244782, digits: 7, around: 0.375)
  expect found.method == :clopper_pearson
  expect found == single(Proportion(150, 400), exact_below: 151)
  expect single(Rate(150, 2.0), 0.9, cautious: true) == single(Rate(150, 2.0), 0.9, 151)
}

test "it takes 59 trials without a failure to be 95% sure that under 5% fail" {
  enough = single(Proportion(0, 59), sides: :upper_bound)
  too_few = single(Proportion(0, 58), sides: :upper_bound)
  expect runs(enough, 0.0, 0.0495076) and not enough.contains(0.05)
  expect runs(too_few, 0.0, 0.0503393) and too_few.contains(0.05)
  expect [enough, too_few].all(found => found.level == 0.95 and found.method == :clopper_pearson)
}

test "an interval is two-sided if no side is chosen" {
  found = single(Proportion(0, 59))
  expect runs(found, 0.0, 0.0606089) and found.sides == :two_sided
}

test "a proportion's bound runs to the end of its range, and says which it is" {
  at_most = single(Proportion(3, 40), sides: :upper_bound)
  at_least = single(Proportion(3, 40), sides: :lower_bound)
  expect runs(at_most, 0.0, 0.182587) and at_most.sides == :upper_bound
  expect runs(at_least, 0.0207536, 1.0) and at_least.sides == :lower_bound
}

test "the threshold chooses a bound's method, at other levels too" {
  large = single(Proportion(150, 400), 0.99, sides: :lower_bound)
  expect runs(large, 0.320709, 1.0) and large.method == :wilson
  small = single(Rate(4, 12.5), 0.9, sides: :lower_bound)
  expect runs(small, 0.139582, infinity) and small.method == :garwood
}

test "a bound that would pass its estimate stops there, and is never mirrored" {
  level = each(1e-300, 0.05, 0.3)
  (sample, exact_below) = (Proportion(150, 400), each(0, 1000))
  expect single(sample, level, exact_below, sides: :upper_bound).upper == 0.375.nextafter(1.0)
  expect single(sample, level, exact_below, sides: :lower_bound).lower == 0.375.nextafter(0.0)
}

test "a single sample's bound at a half is exact, whatever the threshold" {
  exact_below = each(0, 100)
  nothing = single(Proportion(0, 10), 0.5, exact_below, sides: :upper_bound)
  large = single(Proportion(150, 400), 0.5, exact_below, sides: :upper_bound)
  expect runs(nothing, 0.0, 0.0669670) and nothing.method == :clopper_pearson
  expect runs(large, 0.0, 0.376353) and large.method == :clopper_pearson
}

test "a score bound takes over from the exact one as the level passes a half" {
  at_half = single(Rate(3, 1.0), 0.5, exact_below: 0, sides: :upper_bound)
  expect runs(at_half, 0.0, 3.67206) and at_half.method == :garwood

  // Next to 0, the normal quantile is the extra area times the square root of 2 pi.
  extra = F64.epsilon()
  found = single(Rate(0, 1.0), 0.5 + extra, exact_below: 0, sides: :upper_bound)
  expect agree(found.upper, tau * extra * extra)
}

test "exact bounds for no events match their closed forms, on both sides of a half" {
  level = each(0.01, 0.3, 0.5, 0.95, highest_level)
  mean = -(-level).log1p()
  expect agree(single(Rate(0, 4.0), level, sides: :upper_bound).upper, mean / 4.0)
  expect agree(single(Proportion(0, 25), level, sides: :upper_bound).upper, -(-mean / 25.0).expm1())
  expect agree(single(Proportion(25, 25), level, sides: :lower_bound).lower, (-mean / 25.0).exp())
}

test "an exact bound for no events errs wide when 1 - level loses the level's digits" {
  (level, trials) = (each(1e-9, 1e-12, 1e-15, 1e-20, 1e-300), each(1, 10, Int.max_value()))
  mean = single(Proportion(0, trials), level, sides: :upper_bound).upper * F64(trials)
  expect level <= mean <= level + F64.epsilon()
}

// Cautious intervals for known cases.

import intervals { Interval, Proportion, Rate, single }

// Says whether the estimate and the limits round to these, which have seven digits.
fn is_about(found: Interval, estimate: F64, lower: F64, upper: F64) -> Bool {
  [(found.estimate, estimate), (found.lower, lower), (found.upper, upper)].all(
    ((number, given)) => {
      if given == 0.0 or given == F64.infinity() { return number == given }
      number.is_near(given, 0.5e-6 * 10.0.pow(given.abs().log10().floor()))
    }
  )
}

test "a single sample gets its exact interval, whatever the threshold" {
  found = single(Proportion(150, 400), exact_below: each(0, 100), cautious: true)
  expect is_about(found, 0.375, 0.3273862, 0.4244782) and found.method == :clopper_pearson
  expect found == single(Proportion(150, 400), exact_below: 151)
  expect single(Rate(150, 2.0), 0.9, cautious: true) == single(Rate(150, 2.0), 0.9, 151)
}

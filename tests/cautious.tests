// Cautious intervals for known cases.

import intervals { Interval, Proportion, Rate, Stratum, single, standardized }
import ./helpers { highest_level }

// Says whether the estimate and the limits round to these, which have seven digits.
fn is_about(found: Interval, estimate: F64, lower: F64, upper: F64) -> Bool {
  [(found.estimate, estimate), (found.lower, lower), (found.upper, upper)].all(
    ((number, given)) => {
      if given == 0.0 or given == F64.infinity() { return number == given }
      number.is_near(given, 0.5e-6 * 10.0.pow(given.abs().log10().floor()))
    }
  )
}

test "a single sample gets its exact interval, whatever the threshold" {
  found = single(Proportion(150, 400), exact_below: each(0, 100), cautious: true)
  expect is_about(found, 0.375, 0.3273862, 0.4244782) and found.method == :clopper_pearson
  expect found == single(Proportion(150, 400), exact_below: 151)
  expect single(Rate(150, 2.0), 0.9, cautious: true) == single(Rate(150, 2.0), 0.9, 151)
}

fn age_bands(events: [Int; 3], exposures: [F64; 3] = [5.0, 2.5, 0.15]) -> List<Stratum<Rate>> {
  weights = [50.0, 35.0, 15.0]
  List.filled_by(3, at => Stratum { sample: Rate(events[at], exposures[at]), weight: weights[at] })
}

test "strata of rates get Fay and Feuer's limits, which a stratum that weighs 0 doesn't change" {
  ignored = List.filled(each(0, 1), Stratum { sample: Rate(0, 0.001), weight: 0.0 })
  found = standardized(age_bands([0, 2, 3]) + ignored, cautious: true)
  expect is_about(found, 3.28, 0.8004163, 9.025112) and found.method == :fay_feuer
  nothing = standardized(age_bands([0, 0, 0]) + ignored, cautious: true)
  expect is_about(nothing, 0.0, 0.0, 3.688879) and nothing.method == :fay_feuer
}

test "strata whose events count alike get the exact limits of their sum, in any unit" {
  (events, unit) = (each(1, 7, 1_000_000_000), each(1e-280, 1.0, 1e279))
  level = each(0.01, 0.95, highest_level)
  strata = [
    Stratum { sample: Rate(events, 3.0 * unit), weight: 3.0 },
    Stratum { sample: Rate(0, unit) },
  ]
  found = standardized(strata, level, cautious: true)
  exact = single(Rate(events, 4.0 * unit), level, cautious: true)
  expect (found.lower / exact.lower).is_near(1.0, 1e-7)
    and (found.upper / exact.upper).is_near(1.0, 1e-7)
}

test "a stratum without events leaves the lower limit alone, however much an event there would count" {
  strata = [Stratum { sample: Rate(1, 1e280) }, Stratum { sample: Rate(0, 1e-280) }]
  expect is_about(standardized(strata, cautious: true), 5e-281, 1.265890e-282, 1.844440e280)
}

test "a total of proportions is refused, unless only one stratum has any weight" {
  (large, small) = (Stratum { sample: Proportion(150, 400) }, Stratum { sample: Proportion(3, 40) })
  expect standardized([large, small], cautious: true) fails :cautious_strata_of_proportions
  expect standardized([large, Stratum { ..small, weight: 0.0 }], cautious: true)
    == single(large.sample, cautious: true)
}

test "a total of one rate is that rate's exact interval" {
  strata = [
    Stratum { sample: Rate(3, 0.1), weight: 0.0 },
    Stratum { sample: Rate(150, 7.0), weight: 3.0 },
  ]
  expect standardized(strata, cautious: true) == single(Rate(150, 7.0), cautious: true)
}

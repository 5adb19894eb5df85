// A narrow interval is only right if its estimate is good to the last few digits.

import intervals { Proportion, Stratum }

test "a total of many nearly perfect strata contains their weighted mean" {
  trials = 10_000_000_000
  strata = List.filled_by(10_000, at => Stratum {
    sample: Proportion(if at < 3 { trials - 1 } else { trials }, trials),
  })

  expect intervals.standardized(strata).contains(1.0 - 3e-14)
}

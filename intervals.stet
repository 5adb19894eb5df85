// Confidence intervals for counted outcomes, which stay sensible with zero counts, tiny samples and
// unequal exposure.
//
// A sample is a `Proportion(events, trials)` or a `Rate(events, exposure)`. Every interval is
// two-sided, and `level` is a fraction between 0 and 1.

pub module

import ./core/interval
import ./core/level { Level }
import ./core/problem
import ./core/proportion
import ./core/rate
import ./core/sample { Sample }
import ./core/score

pub type Proportion = proportion.Proportion
pub type Rate = rate.Rate
pub type Interval = interval.Interval
pub type Method = interval.Method
pub type Problem = problem.Problem

// Returns the interval for one proportion or rate.
pub fn single<S: Sample>(sample: S, level: F64 = 0.95) -> Interval fails Problem {
  score.single(sample, Level(level))
}

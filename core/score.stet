// Intervals that invert a score test.
//
// A score test fits the likeliest values that agree with a hypothesis, and rejects it if their
// chi-squared statistic is over the critical value. Say that the hypothesis is a distance `gap`
// from the estimate. The fit pulls on the estimate with a Lagrange multiplier that's just strong
// enough to close the gap, and the statistic works out as that multiplier times the gap.
//
// So there's no need to find the fit. We pull with the strongest multiplier that the test allows,
// `critical / gap`, and reject the hypothesis if the estimate doesn't move far enough to meet it.

import ./interval { Interval, invert }
import ./level { Level }
import ./sample { Sample, quantity }

pub fn single<S: Sample>(counted: S, level: Level) -> Interval {
  critical = level.critical_value()
  invert(quantity(counted), level, S.score_method, (value, side) => {
    gap = (value - counted.estimate()).abs()
    counted.shift(side, gap * counted.size() / critical) < gap
  })
}

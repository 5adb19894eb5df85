// Intervals that invert exact tail probabilities, and so cover at least as often as they promise.

import ./interval { Interval, invert }
import ./level { Level }
import ./sample { Sample, quantity }

pub fn single<S: Sample>(counted: S, level: Level) -> Interval {
  invert(quantity(counted), level, S.exact_method, (value, side) => {
    counted.tail(value, side) < level.tail()
  })
}

// Intervals that invert exact tail probabilities, and so cover at least as often as they promise.

import ./interval { Interval, invert }
import ./level { Level }
import ./sample { Sample }

pub fn single<S: Sample>(sample: S, level: Level) -> Interval {
  // Both kinds of sample meet this, but the trait lets one name any method. `invert` needs to know
  // that it isn't a score method, since this may be a bound at a level of 0.5 or less.
  require S.exact_method.is_exact

  claim result.is_around(sample.quantity()) and result.method == S.exact_method
  claim result.is_at(level, sample.quantity())
  claim result.lower == 0.0 or sample.tail(result.lower, :below) < level.tail()
  claim result.upper == S.most() or sample.tail(result.upper, :above) < level.tail()

  invert(sample.quantity(), level, S.exact_method, (value, direction) => {
    sample.tail(value, direction) < level.tail()
  })
}

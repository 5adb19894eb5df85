// The distributions that bound a group's true total, from which cautious limits are taken.

import math
import ./distribution { Distribution, constant }
import ./exact
import ./group { Group }
import ./interval { Interval, invert }
import ./level { Level }
import ./problem { Problem }
import ./sample { Sample }

pub data Bounds { lower: Distribution, upper: Distribution }

// Returns the cautious interval for a group's total.
pub fn total<S: Sample>(group: Group<S>, level: Level) -> Interval fails Problem {
  claim succeeds == (group.parts.size == 1 or S.is_rate)
  claim if succeeds {
    result.is_around(group.total) and result.is_at(level, group.total)
  }

  claim if succeeds {
    result.method == if group.parts.size == 1 { S.exact_method } else { :fay_feuer }
  }

  check_exist(group)
  if group.parts is [only] { return exact.single(only.sample, level) }
  Bounds { lower, upper } = Bounds(group)
  invert(group.total, level, :fay_feuer, (value, direction) => match direction {
    :below => lower.chance_below(constant(value)) < level.tail()
    :above => constant(value).chance_below(upper) < level.tail()
  })
}

pub fn check_exist<S: Sample>(group: Group<S>) fails Problem {
  if group.parts.size != 1 and not S.is_rate { fail :cautious_strata_of_proportions }
}

pub fn Bounds.new<S: Sample>(group: Group<S>) -> Bounds {
  require group.parts.size == 1 or S.is_rate

  if group.parts is [only] {
    return Bounds { lower: only.sample.bound(:below), upper: only.sample.bound(:above) }
  }

  // These are Fay and Feuer's (Statistics in Medicine 16, 1997, p. 791). The upper one allows for
  // one more event, in the stratum where that would count the most.
  largest = group.parts.map(part => part.one_event()).max() else panic("a group has a part")
  Bounds { lower: fit_gamma(group, 0.0), upper: fit_gamma(group, largest) }
}

// The gamma distribution that has the total's mean and variance, after an event that's worth
// `extra`.
fn fit_gamma<S: Sample>(group: Group<S>, extra: F64) -> Distribution {
  mean = group.total.estimate + extra

  // Each is divided by the mean first, since its square could overflow or underflow.
  counted = group.parts.filter(part => part.sample.event_count() > 0)
  relative_variance = (extra / mean).powi(2) + math.sum_of(counted, part => {
    (part.one_event() / mean).powi(2) * F64(part.sample.event_count())
  })

  distribution.gamma(1.0 / relative_variance, mean)
}

// The cautious total, and the two distributions from which every cautious limit is taken.
// melded.stet uses those to compare two totals.

import math
import ./distribution { Distribution, constant }
import ./exact
import ./group { Group }
import ./interval { Interval, invert }
import ./level { Level }
import ./problem { Problem }
import ./sample { Sample }

// README.md's L and U. A group's lower limit is a quantile of one, and its upper limit of the
// other.
pub data LimitDistributions { lower: Distribution, upper: Distribution }

// Returns the exact interval for one sample, or Fay and Feuer's for several strata of rates.
pub fn cautious_total<S: Sample>(group: Group<S>, level: Level) -> Interval fails Problem {
  claim succeeds == (group.parts.size == 1 or S.is_rate)
  claim if succeeds {
    result.is_around(group.total) and result.is_at(level, group.total)
  }

  claim if succeeds {
    result.method == if group.parts.size == 1 { S.exact_method } else { :fay_feuer }
  }

  refuse_strata_of_proportions(group)
  if group.parts is [only] { return exact.single(only.sample, level) }
  LimitDistributions { lower, upper } = LimitDistributions(group)
  invert(group.total, level, :fay_feuer, (value, direction) => match direction {
    :below => lower.chance_below(constant(value)) < level.tail()
    :above => constant(value).chance_below(upper) < level.tail()
  })
}

// Several strata only have limit distributions if they're rates.
pub fn refuse_strata_of_proportions<S: Sample>(group: Group<S>) fails Problem {
  if group.parts.size != 1 and not S.is_rate { fail :cautious_strata_of_proportions }
}

pub fn LimitDistributions.new<S: Sample>(group: Group<S>) -> LimitDistributions {
  require group.parts.size == 1 or S.is_rate

  if group.parts is [only] {
    return LimitDistributions {
      lower: only.sample.limit_distribution(:below),
      upper: only.sample.limit_distribution(:above),
    }
  }

  // These are Fay and Feuer's (Statistics in Medicine 16, 1997, p. 791). The upper one allows for
  // one more event, in the stratum where that would count the most.
  largest = group.parts.map(part => part.one_event()).max() else panic("a group has a part")
  LimitDistributions { lower: fit_gamma(group, 0.0), upper: fit_gamma(group, largest) }
}

// The gamma distribution that has the total's mean and variance, after an event that's worth
// `extra`.
fn fit_gamma<S: Sample>(group: Group<S>, extra: F64) -> Distribution {
  mean = group.total.estimate + extra

  // Each is divided by the mean first, since its square could overflow or underflow.
  counted = group.parts.filter(part => part.sample.event_count() > 0)
  relative_variance = (extra / mean).powi(2) + math.sum_of(counted, part => {
    (part.one_event() / mean).powi(2) * F64(part.sample.event_count())
  })

  distribution.gamma(1.0 / relative_variance, mean)
}

// The samples of one population, and how much each counts toward its standardized total.

import math
import ./interval { Quantity }
import ./problem { Problem }
import ./sample { Sample }

pub type Share = F64 where 0.0 < it <= 1.0

pub data Part<S: Sample> { sample: S, share: Share }

// The shares add up to 1, and `total` is the mean of the samples, weighted by their shares.
pub type Group<S: Sample> { pub readonly parts: List<Part<S>>, pub readonly total: Quantity }
  claim @total.least == 0.0 and @total.most == S.most()
  claim 0.0 <= @total.estimate <= @total.most and @total.estimate.is_finite()

// A population without strata.
pub fn Group.whole(sample: S) -> Group<S> {
  Group { parts: [Part { sample, share: 1.0 }], total: sample.quantity() }
}

// Only the weights' sizes relative to each other matter. A stratum that weighs 0 is left out.
pub fn Group.weighted(samples: [S], weights: [F64]) -> Group<S> fails Problem {
  require samples.size == weights.size

  claim if succeeds { result.parts.size == weights.count(weight => weight > 0.0) }
  claim if succeeds and samples.all(sample => sample.estimate() == 0.0) {
    result.total.estimate == 0.0
  }

  var parts = List<Part<S>>()
  for at, share in to_shares(weights) {
    invariant parts.size == weights[..at].count(weight => weight > 0.0)
    invariant if samples.all(each => each.estimate() == 0.0) {
      parts.all(part => part.sample.estimate() == 0.0)
    }

    if weights[at] == 0.0 { continue }

    // If one event's worth underflowed, the stratum's events would silently drop out of a ratio.
    sample = samples[at]
    if min(share, share / sample.size()) < F64.smallest_normal() { fail :weight_underflows(at) }
    parts.push(Part { sample, share })
  }

  Group { total: weighted_mean(parts), parts }
}

fn to_shares(weights: [F64]) -> List<F64> fails Problem {
  if weights.find_where(weight => not (0.0 <= weight <= F64.max_value())) is some(at) {
    fail :bad_weight(at)
  }

  largest = weights.max() else fail :no_strata
  if largest == 0.0 { fail :no_strata }

  // Each is divided by the largest first, since their plain sum could overflow.
  sum = math.sum_of(weights, weight => weight / largest)
  weights.map(weight => weight / largest / sum)
}

fn weighted_mean<S: Sample>(parts: [Part<S>]) -> Quantity {
  require parts.size > 0

  claim result.least == 0.0 and result.most == S.most()
  claim 0.0 <= result.estimate <= result.most and result.estimate.is_finite()
  claim if parts.all(part => part.sample.estimate() == 0.0) { result.estimate == 0.0 }

  first = parts[0].sample.quantity()
  var mean = 0.0, lowest = first.estimate, highest = first.estimate
  for part in parts {
    invariant mean >= 0.0 and 0.0 <= lowest <= highest <= first.most and highest.is_finite()
    invariant if parts.all(each => each.sample.estimate() == 0.0) { highest == 0.0 }

    estimate = part.sample.estimate()
    mean += part.share * estimate
    lowest = min(lowest, estimate)
    highest = max(highest, estimate)
  }

  // Rounded shares don't add up to exactly 1, so a mean of ones could come out just over or
  // under 1.
  Quantity { ..first, estimate: mean.clamp(lowest, highest) }
}

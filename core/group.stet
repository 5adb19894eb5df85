// The samples of one population, and how much each counts toward its standardized total.

import math
import ./interval { Quantity }
import ./pool { Pool }
import ./problem { Problem }
import ./sample { Sample }

pub type Share = F64 where 0.0 < it <= 1.0

pub data Part<S: Sample> { sample: S, share: Share }

// What one event in this part adds to the total.
pub fn Part.one_event(self) -> F64 { @share / @sample.size() }

// The shares add up to 1, and `total` is the mean of the samples, weighted by their shares.
pub type Group<S: Sample> {
  pub readonly parts: List<Part<S>>,
  pub readonly total: Quantity,
  pub readonly pool: Pool,
}
  claim @parts.size > 0
  claim @total.least == 0.0 and @total.most == S.most()
  claim 0.0 <= @total.estimate <= @total.most and @total.estimate.is_finite()
  claim if @parts.size == 1 { @total.estimate == @parts[0].sample.estimate() }

// None is negative or infinite, and they aren't all 0.
pub spec fn are_weights(weights: [F64]) -> Bool {
  weights.all(weight => weight >= 0.0 and weight.is_finite())
    and weights.any(weight => weight > 0.0)
}

// Next to the largest weight, a stratum of this weight and size is 16 digits clear of underflow.
pub spec fn is_countable(weight: F64, size: F64, weights: [F64]) -> Bool {
  least_share = weight / (weights.max() else 0.0) / 1e16
  weight == 0.0 or (least_share >= 1e-307 and least_share / size >= 1e-307)
}

// A population without strata.
pub fn Group.whole(sample: S) -> Group<S> {
  parts: List<Part<S>> = [Part { sample, share: 1.0 }]
  Group { total: sample.quantity(), pool: Pool(parts), parts }
}

// Only the weights' sizes relative to each other matter. A stratum that weighs 0 is left out.
pub fn Group.weighted(samples: [S], weights: [F64]) -> Group<S> fails Problem {
  require samples.size == weights.size

  claim if succeeds { are_weights(weights) }
  claim if are_weights(weights)
      and every at, weight in weights { is_countable(weight, samples[at].size(), weights) } {
    succeeds
  }

  claim if succeeds { result.parts.size == weights.count(weight => weight > 0.0) }
  claim if succeeds and result.parts.size == 1 {
    every at, weight in weights {
      weight == 0.0 or identical(result.parts[0].sample, samples[at])
    }
  }

  claim if succeeds and samples.all(sample => sample.estimate() == 0.0) {
    result.total.estimate == 0.0
  }

  var parts = List<Part<S>>()
  for at, share in to_shares(weights) {
    invariant parts.size == weights[..at].count(weight => weight > 0.0)
    invariant every done in 0..at {
      weights[done] == 0.0
        or parts.size > 1
        or (parts.size == 1 and identical(parts[0].sample, samples[done]))
    }

    invariant if samples.all(each => each.estimate() == 0.0) {
      parts.all(part => part.sample.estimate() == 0.0)
    }

    if weights[at] == 0.0 { continue }

    // If one event's worth underflowed, the stratum's events would silently drop out of a ratio.
    sample = samples[at]
    spec least_share = weights[at] / (weights.max() else 0.0) / 1e16
    prove share >= least_share
    prove share / sample.size() >= least_share / sample.size()
    if min(share, share / sample.size()) < F64.smallest_normal() { fail :weight_underflows(at) }
    parts.push(Part { sample, share })
  }

  estimate = weighted_mean(parts, parts.map(part => part.sample.estimate()))
  Group { total: Quantity { least: 0.0, estimate, most: S.most() }, pool: Pool(parts), parts }
}

// This group's total minus that of another, whose strata have the same shares. It goes stratum by
// stratum, since the totals' rounding could be more than their difference.
pub fn Group.minus(self, other: Group<S>) -> Quantity {
  require @parts.size == other.parts.size

  claim result.least == -S.most() and result.most == S.most()
  claim result.least <= result.estimate <= result.most and result.estimate.is_finite()
  claim if @parts.size == 1 {
    result.estimate == @parts[0].sample.minus(other.parts[0].sample)
  }

  differences = List.filled_by(@parts.size, at => @parts[at].sample.minus(other.parts[at].sample))
  Quantity { least: -S.most(), estimate: weighted_mean(@parts, differences), most: S.most() }
}

fn to_shares(weights: [F64]) -> List<F64> fails Problem {
  claim succeeds == are_weights(weights)
  claim if succeeds {
    result.size == weights.size and result.all(share => 0.0 <= share <= 1.0)
  }

  claim if succeeds {
    every at, weight in weights { result[at] >= weight / (weights.max() else 0.0) / 1e16 }
  }

  if weights.find_where(weight => not (0.0 <= weight <= F64.max_value())) is some(at) {
    fail :bad_weight(at)
  }

  largest = weights.max() else fail :no_strata
  if largest == 0.0 { fail :no_strata }

  // Each is divided by the largest first, since their plain sum could overflow.
  fractions = weights.map(weight => weight / largest)
  prove largest / largest == 1.0
  sum = add_up(fractions)
  prove every fraction in fractions { fraction / sum >= fraction / 1e16 }
  fractions.map(fraction => fraction / sum)
}

// This isn't `math.sum`, whose result has no proved range.
fn add_up(fractions: [F64]) -> F64 {
  proved require fractions.all(fraction => 0.0 <= fraction <= 1.0)

  claim fractions.all(fraction => fraction <= result)
  claim result <= 1e16  // Adding 1 to this leaves it as it is.

  var sum = 0.0
  for at, fraction in fractions {
    invariant 0.0 <= sum <= 1e16

    // Rounding never takes a sum below one of its terms, so no share comes out over 1.
    invariant fractions[..at].all(each => each <= sum)

    prove sum + fraction <= 1e16 + fraction
    prove 1e16 + fraction <= 1e16 + 1.0
    sum += fraction
  }

  sum
}

// The mean of one value for each part, weighted by the parts' shares.
fn weighted_mean<S: Sample>(parts: [Part<S>], values: [F64]) -> F64 {
  require values.size == parts.size > 0
  proved require values.all(value => value.is_finite())

  claim values.any(value => value <= result) and values.any(value => result <= value)

  // Next to 1, a plain sum's error can be more than the interval's width. Rounded shares don't add
  // up to exactly 1, either.
  shares = parts.map(part => F64(part.share))
  mean = math.exact_dot(shares, values) / math.exact_sum(shares)

  // The last roundings mustn't move a mean of equal values. It can't be NaN, but `clamp` would need
  // a proof of that, and the library's sums claim nothing.
  lowest = values.min() else panic("there's a value")
  highest = values.max() else panic("there's a value")
  min(mean.max_ignoring_nan(lowest), highest)
}

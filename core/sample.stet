// What the tests need to know about a count, whether it's out of trials or over an exposure.

import ./direction { Direction }
import ./distribution { Distribution }
import ./interval { Method, Quantity }

pub trait Sample: Plain {
  const exact_method: Method
  const score_method: Method
  const is_rate: Bool

  event_count(self) -> Int uses nothing

  // The count that decides whether a score test's normal approximation can be trusted.
  rarest_count(self) -> Int uses nothing

  // The most that the true value could be.
  most() -> F64 uses nothing

  // The number of trials, or the exposure.
  size(self) -> F64 uses nothing
    claim result > 0.0 and result.is_finite()

  // The events for each unit of size.
  estimate(self) -> F64 uses nothing
    claim 0.0 <= result <= Self.most() and result.is_finite()

  // This sample's estimate minus the other's, with an error that's small beside their uncertainty.
  minus(self, other: Self) -> F64 uses nothing
    claim -Self.most() <= result <= Self.most() and result.is_finite()

  // The fraction by which the variance at the estimate falls short of the true one, on average.
  variance_bias(self) -> F64 uses nothing

  // Says whether the sample is too small to show any variance, whatever its count.
  is_one_trial(self) -> Bool uses nothing

  // The chance, if `value` were the truth, of a count at least as far out as this one. `direction`
  // is where `value` lies from the estimate.
  tail(self, value: F64, direction: Direction) -> F64 uses nothing

  // The distribution whose quantiles are the exact limits in `direction` from the estimate.
  limit_distribution(self, direction: Direction) -> Distribution uses nothing

  // How far the likeliest value moves from the estimate in `direction`, if each unit that it moves
  // adds `size / stiffness` to its log-likelihood. score.stet says how that makes a test.
  shift(self, direction: Direction, stiffness: F64) -> F64 uses nothing
}

pub fn Sample.quantity(self) -> Quantity {
  Quantity { least: 0.0, estimate: @estimate(), most: Self.most() }
}

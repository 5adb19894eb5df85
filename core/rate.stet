// A Poisson count.

import ./direction { Direction }
import ./distribution { Distribution }
import ./problem { Problem }
import ./sample { Sample }
import ./tails

// Much beyond these, a rate or one of its limits could overflow or underflow an F64.
pub const min_exposure = 1e-280
pub const max_exposure = 1e280

// A number of independent events over an exposure, such as hours, miles or person-years.
pub type Rate { pub readonly events: Int, pub readonly exposure: F64 }
  where events >= 0 and min_exposure <= exposure <= max_exposure

pub fn Rate.new(events: Int, exposure: F64) -> Rate fails Problem {
  claim succeeds == (events >= 0 and 1e-280 <= exposure <= 1e280)
  claim if succeeds { result.events == events and result.exposure == exposure }

  if events < 0 { fail :negative_events(events) }
  if not (min_exposure <= exposure <= max_exposure) { fail :bad_exposure(exposure) }
  Rate { events, exposure }
}

pub Rate is Sample {
  exact_method = :garwood
  score_method = :poisson_score
  is_rate = true

  fn event_count(self) -> Int { @events }

  fn rarest_count(self) -> Int { @events }

  fn most() -> F64 { F64.infinity() }

  fn size(self) -> F64 { @exposure }

  fn estimate(self) -> F64 {
    claim (result == 0.0) == (@events == 0)

    // One event's worth doesn't underflow.
    prove if @events > 0 { F64(@events) / @exposure >= 1.0 / @exposure }
    prove 1.0 / @exposure >= 1.0 / max_exposure

    // No count is over 1e19, so the quotient is finite.
    prove F64(@events) / @exposure <= 1e19 / @exposure
    prove 1e19 / @exposure <= 1e19 / min_exposure
    F64(@events) / @exposure
  }

  fn minus(self, other: Rate) -> F64 { @estimate() - other.estimate() }

  fn variance_bias(self) -> F64 { 0.0 }

  fn is_one_trial(self) -> Bool { false }

  fn tail(self, value: F64, direction: Direction) -> F64 {
    match direction {
      :below => tails.poisson_at_least(@events, value * @exposure)
      :above => tails.poisson_at_most(@events, value * @exposure)
    }
  }

  fn limit_distribution(self, direction: Direction) -> Distribution {
    shape = match direction {
      :below => F64(@events)
      :above => F64(@events) + 1.0
    }

    distribution.gamma(shape, shape / @exposure)
  }

  fn shift(self, direction: Direction, stiffness: F64) -> F64 {
    match direction {
      :below => @estimate() / (stiffness + 1.0)
      :above if stiffness > 1.0 => @estimate() / (stiffness - 1.0)
      // The pull outweighs the likelihood at any rate, even if there were no events.
      :above => F64.infinity()
    }
  }
}

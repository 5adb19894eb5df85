// A binomial count.

import ./direction { Direction }
import ./distribution { Distribution }
import ./problem { Problem }
import ./sample { Sample }
import ./tails

// A number of events in a number of independent trials.
pub type Proportion { pub readonly events: Int, pub readonly trials: Int }
  where 0 <= events <= trials and trials >= 1

pub fn Proportion.new(events: Int, trials: Int) -> Proportion fails Problem {
  claim succeeds == (0 <= events <= trials and trials >= 1)
  claim if succeeds { result.events == events and result.trials == trials }

  if events < 0 { fail :negative_events(events) }
  if trials < 1 { fail :bad_trials(trials) }
  if events > trials { fail :more_events_than_trials(events, trials) }
  Proportion { events, trials }
}

pub Proportion is Sample {
  exact_method = :clopper_pearson
  score_method = :wilson
  is_rate = false

  fn event_count(self) -> Int { @events }

  // Which outcome is called the event shouldn't change the method.
  fn rarest_count(self) -> Int { min(@events, @trials - @events) }

  fn most() -> F64 { 1.0 }

  fn size(self) -> F64 { F64(@trials) }

  fn estimate(self) -> F64 {
    claim (result == 0.0) == (@events == 0)

    F64(@events) / F64(@trials)
  }

  // Two estimates next to 1 could round to the same F64. But a - b is a * (1 - b) - b * (1 - a),
  // and the complements keep those digits.
  fn minus(self, other: Proportion) -> F64 {
    @estimate() * other.complement().estimate() - other.estimate() * @complement().estimate()
  }

  fn variance_bias(self) -> F64 { 1.0 / F64(@trials) }

  fn is_one_trial(self) -> Bool { @trials == 1 }

  fn tail(self, value: F64, direction: Direction) -> F64 {
    match direction {
      :below => tails.binomial_at_least(@events, @trials, value, 1.0 - value)
      :above => tails.binomial_at_least(@trials - @events, @trials, 1.0 - value, value)
    }
  }

  fn limit_distribution(self, direction: Direction) -> Distribution {
    (with_event, without_event) = (F64(@events), F64(@trials - @events))
    match direction {
      :below => distribution.beta(with_event, without_event + 1.0)
      :above => distribution.beta(with_event + 1.0, without_event)
    }
  }

  fn shift(self, direction: Direction, stiffness: F64) -> F64 {
    // `p` is the fraction that shrinks, and `q` the one that grows.
    (p, q) = match direction {
      :below => (@estimate(), @complement().estimate())
      :above => (@complement().estimate(), @estimate())
    }

    p * shrinkage(p, q, stiffness)
  }
}

// The fraction of `p` that a shift moves over to `q`, where the two add up to 1.
pub fn shrinkage(p: F64, q: F64, stiffness: F64) -> F64 {
  // This is d / p, for the larger root of d * stiffness = (p - d) * (q + d). Each form of it avoids
  // subtracting two numbers that are nearly equal.
  slope = stiffness + (q - p)
  root = slope.hypot(2.0 * (p * q).sqrt())
  if slope > 0.0 { 2.0 * q / (root + slope) } else { (root - slope) / (2.0 * p) }
}

// The trials that had no event.
fn Proportion.complement(self) -> Proportion {
  Proportion { events: @trials - @events, trials: @trials }
}

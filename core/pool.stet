// The strata of a group that have one trial each.
//
// One trial's estimate is 0 or 1, so it shows no variance at all. As with a survey's "collapsed
// strata", these get theirs from how they differ from each other. If their true values differ too,
// that errs on the wide side.

import math
import ./direction { Direction }
import ./group { Part }
import ./proportion { shrinkage }
import ./sample { Sample }

// The first two fields are the fractions of the pool that had each outcome. A trial counts by the
// square of its share, as it does in the total's variance.
pub type Pool {
  with_event: F64,
  without_event: F64,
  pub readonly relative_variance: F64,
  pub readonly variance_bias: F64,
}

pub fn Pool.new<S: Sample>(parts: [Part<S>]) -> Pool {
  trials = parts.filter(part => part.sample.is_one_trial())

  // The shares are scaled first, since all their squares could underflow.
  share = math.sum_of(trials, trial => trial.share)
  squares = math.sum_of(trials, trial => (trial.share / share).powi(2))
  var with_event = 0.0, without_event = 0.0, variance_bias = 0.0
  for trial in trials {
    fraction = (trial.share / share).powi(2) / squares
    if trial.sample.estimate() > 0.0 { with_event += fraction } else { without_event += fraction }
    variance_bias += fraction * fraction
  }

  Pool { with_event, without_event, relative_variance: squares * share * share, variance_bias }
}

// This is `Sample.shift` for one of the pool's trials. The outcome that shrinks loses the same
// fraction here as it would in a sample like the pool.
pub fn Pool.shift<S: Sample>(self, trial: S, direction: Direction, stiffness: F64) -> F64 {
  had_event = trial.estimate() > 0.0
  match direction {
    :below if had_event => shrinkage(@with_event, @without_event, stiffness)
    :above if not had_event => shrinkage(@without_event, @with_event, stiffness)
    else => 0.0
  }
}

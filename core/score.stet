// Intervals that invert a score test.
//
// A score test fits the likeliest values that agree with a hypothesis, and rejects it if their
// chi-squared statistic is over the critical value. Say that the hypothesis is a distance `gap`
// from the estimate. The fit pulls on the estimate with a Lagrange multiplier that's just strong
// enough to close the gap, and the statistic works out as that multiplier times the gap.
//
// So there's no need to find the fit. We pull with the strongest multiplier that the test allows,
// `critical / gap`, and reject the hypothesis if the estimate doesn't move far enough to meet it.

import math
import ./direction { Direction }
import ./group { Group, Part }
import ./interval { Interval, Method, invert }
import ./level { Level }
import ./sample { Sample }
import ./problem { Problem }

pub fn total<S: Sample>(group: Group<S>, level: Level) -> Interval fails Problem {
  claim succeeds == level.has_score_test()
  claim if succeeds {
    result.is_around(group.total) and result.is_at(level, group.total)
  }

  claim if succeeds {
    result.method == if group.parts.size == 1 { S.score_method } else { :stratified_score }
  }

  refuse_low_bound(level)
  score_test = ScoreTest(level, group.parts)
  method = if group.parts.size == 1 { S.score_method } else { :stratified_score }
  invert(group.total, level, method, (value, direction) => {
    score_test.reach(group, direction, (value - group.total.estimate).abs()) < 1.0
  })
}

pub fn difference<S: Sample>(first: Group<S>, second: Group<S>, level: Level) -> Interval
    fails Problem {
  require first.parts.size == second.parts.size

  claim succeeds == level.has_score_test()
  claim if succeeds { result.is_around(first.minus(second)) }
  claim if succeeds {
    result.is_at(level, first.minus(second)) and result.method == comparison_method(first)
  }

  refuse_low_bound(level)
  score_test = ScoreTest(level, first.parts + second.parts)
  quantity = first.minus(second)
  invert(quantity, level, comparison_method(first), (value, direction) => {
    gap = (value - quantity.estimate).abs()
    first_reach = score_test.reach(first, direction, gap)
    first_reach + score_test.reach(second, direction.opposite(), gap) < 1.0
  })
}

pub fn ratio<S: Sample>(first: Group<S>, second: Group<S>, level: Level) -> Interval fails Problem {
  claim succeeds == level.has_score_test()
  claim if succeeds {
    result.is_at(level, first.total.over(second.total))
      and result.method == comparison_method(first)
  }

  claim if succeeds { result.lower >= 0.0 }
  claim if succeeds and first.total.estimate == 0.0 { result.lower == 0.0 }
  claim if succeeds and second.total.estimate == 0.0 {
    result.upper == F64.infinity()
      and result.estimate == if first.total.estimate == 0.0 { 1.0 } else { F64.infinity() }
  } else if succeeds {
    result.estimate == first.total.estimate / second.total.estimate
  }

  refuse_low_bound(level)
  score_test = ScoreTest(level, first.parts + second.parts)
  invert(first.total.over(second.total), level, comparison_method(first), (value, direction) => {
    // Each gap is how far that total would have to move, if the other stayed where it is.
    first_gap = (second.total.estimate * value - first.total.estimate).abs()
    second_gap = (first.total.estimate / value - second.total.estimate).abs()
    if first_gap == 0.0 or second_gap == 0.0 { return false }
    first_reach = score_test.reach(first, direction, first_gap)
    first_reach + score_test.reach(second, direction.opposite(), second_gap) < 1.0
  })
}

// `intervals.single` never meets this refusal, since it turns to the exact method first.
fn refuse_low_bound(level: Level) fails Problem {
  if not level.has_score_test() { fail :low_score_bound(level.confidence) }
}

fn comparison_method<S: Sample>(group: Group<S>) -> Method {
  if group.parts.size == 1 { :miettinen_nurminen } else { :stratified_score }
}

// `relative_variance` is that of all the samples in the test.
type ScoreTest { critical: F64, relative_variance: F64 }

fn ScoreTest.new<S: Sample>(level: Level, parts: [Part<S>]) -> ScoreTest {
  proved require level.has_score_test()

  ScoreTest {
    critical: level.critical_value(),
    relative_variance: math.sum_of(parts, relative_variance),
  }
}

// The fraction of `gap` that the group's total moves in `direction`, under the strongest pull.
fn ScoreTest.reach<S: Sample>(self, group: Group<S>, direction: Direction, gap: F64) -> F64 {
  pool = group.pool
  pool_factor = @small_sample_factor(pool.relative_variance, pool.variance_bias)
  moved = math.sum_of(group.parts, part => {
    stiffness = gap / part.one_event() / @critical
    if part.sample.is_one_trial() {
      part.share * pool.shift(part.sample, direction, stiffness / pool_factor)
    } else {
      factor = @small_sample_factor(relative_variance(part), part.sample.variance_bias())
      part.share * part.sample.shift(direction, stiffness / factor)
    }
  })

  moved / gap
}

// Makes up for the variance that a sample loses by being fitted to its own count. Its leverage is
// its part of the test's variance, which is how far the hypothesis, and not its count, decides its
// fit. Each sample needs its own factor, since the small ones may be the only ones that vary.
//
// This is 1 for rates and for one proportion, and Miettinen and Nurminen's N / (N - 1) for each of
// two. For a stratum of n trials among many, it nears n / (n - 1).
fn ScoreTest.small_sample_factor(self, sample_variance: F64, variance_bias: F64) -> F64 {
  leverage = sample_variance / @relative_variance
  lost = (1.0 - leverage) * variance_bias

  // Only a pool of about one trial loses over half. Without this limit, its count would be ignored.
  1.0 / (1.0 - min(lost, 0.5))
}

fn relative_variance<S: Sample>(part: Part<S>) -> F64 {
  part.share / part.sample.size() * part.share
}

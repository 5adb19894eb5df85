// Intervals that invert a score test.
//
// A score test fits the likeliest values that agree with a hypothesis, and rejects it if their
// chi-squared statistic is over the critical value. Say that the hypothesis is a distance `gap`
// from the estimate. The fit pulls on the estimate with a Lagrange multiplier that's just strong
// enough to close the gap, and the statistic works out as that multiplier times the gap.
//
// So there's no need to find the fit. We pull with the strongest multiplier that the test allows,
// `critical / gap`, and reject the hypothesis if the estimate doesn't move far enough to meet it.

import math
import ./group { Group, Part }
import ./interval { Interval, Method, Side, invert }
import ./level { Level }
import ./sample { Sample }

pub fn total<S: Sample>(group: Group<S>, level: Level) -> Interval {
  claim result.is_around(group.total) and result.level == level.confidence
  claim result.method == if group.parts.size == 1 { S.score_method } else { :stratified_score }

  critical = level.critical_value() * small_sample_factor(group.parts)
  method = if group.parts.size == 1 { S.score_method } else { :stratified_score }
  invert(group.total, level, method, (value, side) => {
    reach(group, side, (value - group.total.estimate).abs(), critical) < 1.0
  })
}

pub fn difference<S: Sample>(first: Group<S>, second: Group<S>, level: Level) -> Interval {
  claim result.is_around(first.total.minus(second.total))
  claim result.level == level.confidence and result.method == comparison_method(first)

  critical = level.critical_value() * small_sample_factor(first.parts + second.parts)
  quantity = first.total.minus(second.total)
  invert(quantity, level, comparison_method(first), (value, side) => {
    gap = (value - quantity.estimate).abs()
    reach(first, side, gap, critical) + reach(second, side.opposite(), gap, critical) < 1.0
  })
}

pub fn ratio<S: Sample>(first: Group<S>, second: Group<S>, level: Level) -> Interval {
  claim result.level == level.confidence and result.method == comparison_method(first)
  claim result.lower >= 0.0
  claim if first.total.estimate == 0.0 { result.lower == 0.0 }
  claim if second.total.estimate == 0.0 {
    result.upper == F64.infinity()
      and result.estimate == if first.total.estimate == 0.0 { 1.0 } else { F64.infinity() }
  } else {
    result.estimate == first.total.estimate / second.total.estimate
  }

  critical = level.critical_value() * small_sample_factor(first.parts + second.parts)
  invert(first.total.over(second.total), level, comparison_method(first), (value, side) => {
    // Each gap is how far that total would have to move, if the other stayed where it is.
    first_gap = (second.total.estimate * value - first.total.estimate).abs()
    second_gap = (first.total.estimate / value - second.total.estimate).abs()
    if first_gap == 0.0 or second_gap == 0.0 { return false }
    first_reach = reach(first, side, first_gap, critical)
    first_reach + reach(second, side.opposite(), second_gap, critical) < 1.0
  })
}

fn comparison_method<S: Sample>(group: Group<S>) -> Method {
  if group.parts.size == 1 { :miettinen_nurminen } else { :stratified_score }
}

// The fraction of `gap` that the group's total moves toward `side`, under the strongest pull.
fn reach<S: Sample>(group: Group<S>, side: Side, gap: F64, critical: F64) -> F64 {
  moved = math.sum_of(group.parts, part => {
    one_event = part.share / part.sample.size()
    part.share * part.sample.shift(side, gap / one_event / critical)
  })

  moved / gap
}

// Makes up for the variance that's lost by fitting each sample to its own count. A sample's
// leverage is its part of the variance, which is how far the hypothesis, and not its count, decides
// its fit.
//
// This is 1 for rates and for one proportion, and Miettinen and Nurminen's N / (N - 1) for two. For
// many strata of n trials it nears n / (n - 1), without which their intervals would be too narrow.
fn small_sample_factor<S: Sample>(parts: [Part<S>]) -> F64 {
  variance = math.sum_of(parts, relative_variance)
  lost = math.sum_of(parts, part => {
    leverage = relative_variance(part) / variance
    leverage * (1.0 - leverage) * part.sample.variance_bias()
  })

  1.0 / (1.0 - lost)
}

fn relative_variance<S: Sample>(part: Part<S>) -> F64 {
  part.share / part.sample.size() * part.share
}

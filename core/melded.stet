// Cautious comparisons, which set one side's lower distribution against the other's upper one. They
// are the melded intervals of Fay, Proschan and Brittain (Biometrics 71, 2015, p. 146).

import ./cautious { LimitDistributions, refuse_strata_of_proportions }
import ./direction { Direction }
import ./distribution { Change, unchanged }
import ./group { Group }
import ./interval { Interval, Method, Quantity, invert }
import ./level { Level }
import ./problem { Problem }
import ./sample { Sample }

// With many more, an interval can be too narrow for an F64 to hold a millionth of its width.
pub const max_events = 1_000_000_000

// Where the first total is shown to lie, next to the second.
type Effect = lower | unclear | higher

spec fn shown_effect(found: Interval, no_effect: F64) -> Effect {
  if found.lower > no_effect { return :higher }
  if found.upper < no_effect { :lower } else { :unclear }
}

// The value that means no effect, and the F64s on each side of it.
data NoEffect { just_below: F64, value: F64, just_above: F64 }

const difference_of_zero = NoEffect.at(0.0)
const ratio_of_one = NoEffect.at(1.0)

fn NoEffect.at(value: F64) -> NoEffect {
  NoEffect {
    just_below: value.nextafter(value - 1.0),
    value,
    just_above: value.nextafter(value + 1.0),
  }
}

pub fn difference<S: Sample>(first: Group<S>, second: Group<S>, level: Level) -> Interval
    fails Problem {
  require first.parts.size == second.parts.size

  claim if succeeds {
    result.is_at(level, first.minus(second)) and result.method == comparison_method(first)
  }

  claim if succeeds {
    shown_effect(result, 0.0) == Comparison(first, second, level).effect
  }

  claim if succeeds { result.estimate == first.minus(second).estimate }
  claim if succeeds { -S.most() <= result.lower and result.upper <= S.most() }

  // Both kinds of sample meet this condition. But the claim is proved for any `Sample`, and one
  // whose range ended at 0 would leave no room between the limits.
  claim if succeeds and S.most() >= 1.0 { result.lower < result.upper }

  check_comparable(first, second)
  comparison = Comparison(first, second, level)
  comparison.interval(first.minus(second), difference_of_zero, (value, direction) => {
    comparison.test.rejects(:plus(value), direction)
  })
}

pub fn ratio<S: Sample>(first: Group<S>, second: Group<S>, level: Level) -> Interval fails Problem {
  require first.parts.size == second.parts.size

  claim if succeeds {
    result.is_at(level, first.total.over(second.total))
      and result.method == comparison_method(first)
  }

  claim if succeeds {
    shown_effect(result, 1.0) == Comparison(first, second, level).effect
  }

  claim if succeeds {
    result.estimate == first.total.over(second.total).estimate and result.lower >= 0.0
  }

  claim if succeeds and first.total.estimate == 0.0 { result.lower == 0.0 }
  claim if succeeds and second.total.estimate == 0.0 { result.upper == F64.infinity() }

  check_comparable(first, second)
  comparison = Comparison(first, second, level)
  comparison.interval(first.total.over(second.total), ratio_of_one, (value, direction) => {
    // A side without events could be any number of times smaller, even so many that it underflows.
    smaller = if direction == :below { first } else { second }
    smaller.total.estimate > 0.0 and comparison.test.rejects(:times(value), direction)
  })
}

fn check_comparable<S: Sample>(first: Group<S>, second: Group<S>) fails Problem {
  refuse_strata_of_proportions(first)
  if first.parts is [one] and second.parts is [other] {
    events = max(one.sample.event_count(), other.sample.event_count())
    if events > max_events { fail :too_many_events(events) }
  }
}

fn comparison_method<S: Sample>(group: Group<S>) -> Method {
  if group.parts.size == 1 { :melded_exact } else { :melded_gamma }
}

type MeldedTest { first: LimitDistributions, second: LimitDistributions, level: Level }

// Says whether the data rule out that making `change` to the second total gives the first.
// `direction` is where the change lies from the estimate.
fn MeldedTest.rejects(self, change: Change, direction: Direction) -> Bool {
  // A bound shows no effect on its open side, so that it still runs to the end of the range there.
  if not @level.has_limit(direction) { return false }
  chance = match direction {
    :below => @first.lower.chance_below(@second.upper, change)
    :above => @second.lower.chance_below(@first.upper, change.inverse())
  }

  chance < @level.tail()
}

// All that a difference and a ratio have in common. They take `effect` from here, and don't each
// find it by a search, so rounding can't make them disagree.
type Comparison { test: MeldedTest, method: Method, effect: Effect }

fn Comparison.new<S: Sample>(first: Group<S>, second: Group<S>, level: Level) -> Comparison {
  require first.parts.size == second.parts.size

  test = MeldedTest { first: LimitDistributions(first), second: LimitDistributions(second), level }

  // An interval contains its estimate, so there's no effect if either estimate has rounded to none.
  gap = first.minus(second).estimate
  factor = first.total.over(second.total).estimate
  effect: Effect = if gap > 0.0 and factor > 1.0 and test.rejects(unchanged, :below) {
    :higher
  } else if gap < 0.0 and factor < 1.0 and test.rejects(unchanged, :above) {
    :lower
  } else {
    :unclear
  }

  Comparison { test, method: comparison_method(first), effect }
}

// Inverts a test, keeping each limit on the side of `no_effect` that the effect calls for.
fn Comparison.interval(
  self,
  quantity: Quantity,
  no_effect: NoEffect,
  rejects: pure fn(F64, Direction) -> Bool,
) -> Interval {
  range = match @effect {
    :lower => Quantity { ..quantity, most: no_effect.just_below }
    :unclear => quantity
    :higher => Quantity { ..quantity, least: no_effect.just_above }
  }

  invert(range, @test.level, @method, (value, direction) => {
    may_be_limit = match direction {
      :below => value <= no_effect.value or @effect == :higher
      :above => value >= no_effect.value or @effect == :lower
    }

    may_be_limit and rejects(value, direction)
  })
}

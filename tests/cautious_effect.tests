// Whether a cautious comparison shows an effect.

import intervals { Interval, Proportion, Rate, Sample, StratumPair }
import ./helpers { compare_cautiously, compare_strata_cautiously, highest_level }

// Returns 1 if the interval is all above `no_effect`, -1 if it's all below, and otherwise 0.
fn direction(found: Interval, no_effect: F64) -> Int {
  Int(found.lower > no_effect) - Int(found.upper < no_effect)
}

// The direction that a difference and a ratio show, on which they have to agree.
fn effect(found: (Interval, Interval)) -> Int {
  expect direction(found.0, 0.0) == direction(found.1, 1.0)
  direction(found.0, 0.0)
}

fn choose(n: Int, k: Int) -> F64 {
  var ways = 1.0
  for taken in 0..k { ways = ways * F64(n - taken) / F64(taken + 1) }
  ways
}

// The chance that the first sample would get at least this many of the events, if there were no
// effect.
fn fisher(first: Proportion, second: Proportion) -> F64 {
  events = first.events + second.events
  var ways = 0.0
  for k in first.events..=events {
    ways += choose(first.trials, k) * choose(second.trials, events - k)
  }

  ways / choose(first.trials + second.trials, events)
}

fn conditional_binomial(first: Rate, second: Rate) -> F64 {
  (events, exposure) = (first.events + second.events, first.exposure + second.exposure)
  (p, q) = (first.exposure / exposure, second.exposure / exposure)
  var chance = 0.0
  for k in first.events..=events { chance += choose(events, k) * p.powi(k) * q.powi(events - k) }
  chance
}

// Expects an effect just when `chance` is under the level's tail, at tails on each side of it.
fn expect_turns_at(chance: F64, shows_effect: fn(F64) -> Bool fails intervals.Problem) {
  for level in [
    0.001,
    highest_level,
    1.0 - 2.0 * chance * (1.0 - 1e-10),
    1.0 - 2.0 * chance * (1.0 + 1e-10),
  ] {
    tail = (1.0 - level) / 2.0
    if 0.0 < level < 1.0 and not (chance / tail).is_near(1.0, 0.5e-10) {
      expect shows_effect(level) == (chance < tail)
    }
  }
}

type Few = Int where 0 <= it <= 12

test "two proportions show an effect just when Fisher's test does" (
  x: Few,
  y: Few,
  a: Few,
  b: Few,
) {
  (first, second) = (Proportion(x, max(x + a * a, 1)), Proportion(y, max(y + b * b, 1)))
  expect_turns_at(
    min(fisher(first, second), fisher(second, first)),
    level => effect(compare_cautiously(first, second, level)) != 0,
  )
}

test "two rates show an effect just when the conditional binomial test does" (
  x: Few,
  y: Few,
  size: Few,
) {
  (first, second) = (Rate(x, 3.0.powi(size - 6)), Rate(y, 1.0))
  chance = min(conditional_binomial(first, second), conditional_binomial(second, first))
  expect_turns_at(chance, level => effect(compare_cautiously(first, second, level)) != 0)
}

// Expects the first sample's lower bound, and the second's upper one, to show an effect just when
// `chance` is under 1 - level.
fn expect_bounds_turn_at<S: Sample>(chance: F64, first: S, second: S) {
  is_higher = intervals.ratio(first, second).estimate > 1.0
    and intervals.difference(first, second).estimate > 0.0
  level = 1.0 - chance * each(1.0 - 1e-10, 1.0 + 1e-10)
  tail = 1.0 - level
  if 0.0 < level < 1.0 and not (chance / tail).is_near(1.0, 0.5e-10) {
    shown = Int(is_higher and chance < tail)
    expect effect(compare_cautiously(first, second, level, :lower_bound)) == shown
    expect effect(compare_cautiously(second, first, level, :upper_bound)) == -shown
  }
}

test "bounds for two proportions give Fisher's test all of the error" (
  x: Few,
  y: Few,
  a: Few,
  b: Few,
) {
  (first, second) = (Proportion(x, max(x + a * a, 1)), Proportion(y, max(y + b * b, 1)))
  expect_bounds_turn_at(fisher(first, second), first, second)
}

test "bounds for two rates give the conditional binomial test all of the error" (
  x: Few,
  y: Few,
  size: Few,
) {
  (first, second) = (Rate(x, 3.0.powi(size - 6)), Rate(y, 1.0))
  expect_bounds_turn_at(conditional_binomial(first, second), first, second)
}

// Closes in on the two adjacent levels between which an effect stops being shown.
fn expect_agree_at_tie(compare_at: fn(F64) -> (Interval, Interval) fails intervals.Problem) {
  var shown = 0.01, unclear = 0.999999
  expect effect(compare_at(shown)) != 0 and effect(compare_at(unclear)) == 0
  while shown.nextafter(1.0) < unclear {
    level = (shown + unclear) / 2.0
    if effect(compare_at(level)) == 0 { unclear = level } else { shown = level }
  }
}

test "a difference and a ratio of proportions agree right up to a tie" {
  (first, second) = each(
    (Proportion(3, 3), Proportion(0, 3)),
    (Proportion(2, 15), Proportion(7, 12)),
    (Proportion(999_999_995, 1_000_000_000), Proportion(999_999_999, 1_000_000_000)),
  )
  expect_agree_at_tie(level => compare_cautiously(first, second, level))
}

test "a difference and a ratio of rates agree right up to a tie, with or without strata" {
  pairs = [
    StratumPair { first: Rate(2, 1.0), second: Rate(30, 200.0) },
    StratumPair { first: Rate(1, 3.0), second: Rate(0, 7.0) },
  ]
  size = each(1, 2)
  expect_agree_at_tie(level => compare_strata_cautiously(pairs[..size], level))
}

// How often an interval covers the truth, whatever method gave it.

import intervals { Interval, Proportion, Rate, Sides, Stratum, StratumPair }
import random
import ../study/chances { binomial_chance, poisson_chance }
import ../study/draw { draw_proportion, draw_rate }
import ./helpers { compare_cautiously, first_side }

const allowed_misses: List<(Sides, F64, F64)> = [
  (:two_sided, 0.5, 0.25),
  (:two_sided, 0.95, 0.025),
  (:two_sided, 0.999, 0.0005),
  (:upper_bound, 0.3, 0.7),
  (:upper_bound, 0.95, 0.05),
  (:upper_bound, 0.999, 0.001),
  (:lower_bound, 0.3, 0.7),
  (:lower_bound, 0.95, 0.05),
  (:lower_bound, 0.999, 0.001),
]

test "an exact proportion misses on each side no more often than its level allows" {
  (sides, level, allowed) = each(allowed_misses)
  trials = each(1, 2, 7, 25, 40)
  outcomes = List.filled_by(
    trials + 1,
    events => intervals.single(Proportion(events, trials), level, sides: sides),
  )
  for step in 0..=200 {
    truth = F64(step) / 200.0
    var too_high = 0.0, too_low = 0.0
    for events, found in outcomes {
      if found.lower > truth { too_high += binomial_chance(events, trials, truth) }
      if found.upper < truth { too_low += binomial_chance(events, trials, truth) }
    }

    expect too_high <= allowed and too_low <= allowed
  }
}

test "an exact rate misses on each side no more often than its level allows" {
  (sides, level, allowed) = each(allowed_misses)
  outcomes = List.filled_by(100, events => intervals.single(Rate(events, 4.0), level, sides: sides))
  for step in 0..=200 {
    truth = F64(step) / 20.0
    var too_high = 0.0, too_low = 0.0
    for events, found in outcomes {
      if found.lower > truth { too_high += poisson_chance(events, 4.0 * truth) }
      if found.upper < truth { too_low += poisson_chance(events, 4.0 * truth) }
    }

    expect too_high <= allowed and too_low <= allowed
  }
}

test "comparing 40 trials with 25 covers about 95% of the time, over every outcome" {
  truths = [(0.075, 0.01), (0.05, 0.05), (0.3, 0.1), (0.5, 0.5), (0.6, 0.95)]
  var by_difference = [0.0; 5], by_ratio = [0.0; 5]
  for x in 0..=40 {
    for y in 0..=25 {
      difference = intervals.difference(Proportion(x, 40), Proportion(y, 25))
      ratio = intervals.ratio(Proportion(x, 40), Proportion(y, 25))
      for at, (p, q) in truths {
        chance = binomial_chance(x, 40, p) * binomial_chance(y, 25, q)
        if difference.contains(p - q) { by_difference[at] += chance }
        if ratio.contains(p / q) { by_ratio[at] += chance }
      }
    }
  }

  expect by_difference.all(covered => covered > 0.93) and by_ratio.all(covered => covered > 0.93)
}

test "many tiny strata still cover about 95% of the time" {
  trials = each(1, 2, 5)
  var rng = random.new(1), by_total = 0, by_difference = 0
  for _ in 0..500 {
    strata = List.filled_by(12, at => StratumPair {
      first: draw_proportion(edit rng, trials, if at % 2 == 0 { 0.3 } else { 0.5 }),
      second: draw_proportion(edit rng, trials, 0.25),
    })

    if intervals.standardized(first_side(strata)).contains(0.4) { by_total += 1 }
    if intervals.standardized_difference(strata).contains(0.15) { by_difference += 1 }
  }

  expect by_total >= 460 and by_difference >= 460  // That's 95%, less three standard errors.
}

test "sparse rates with lopsided exposures still cover about 95% of the time" {
  var rng = random.new(1), by_total = 0, by_ratio = 0
  for _ in 0..500 {
    strata = [
      StratumPair { first: draw_rate(edit rng, 0.5, 3.0), second: draw_rate(edit rng, 20.0, 0.5) },
      StratumPair { first: draw_rate(edit rng, 30.0, 1.0), second: draw_rate(edit rng, 1.0, 1.5) },
    ]
    if intervals.standardized(first_side(strata)).contains(2.0) { by_total += 1 }
    if intervals.standardized_ratio(strata).contains(2.0) { by_ratio += 1 }
  }

  expect by_total >= 460 and by_ratio >= 460
}

test "one-trial strata beside a large one cover about 95% of the time, over every outcome" {
  large = Stratum { sample: Proportion(0, 900), weight: 900.0 }
  var covered = 0.0
  for events in 0..=100 {
    tiny = List.filled_by(100, at => Stratum { sample: Proportion(Int(at < events), 1) })
    if intervals.standardized(tiny + [large]).contains(0.05) {
      covered += binomial_chance(events, 100, 0.5)
    }
  }

  expect covered > 0.93
}

// How often a difference and a ratio are each too high, and too low.
data Misses { chances: [F64; 4] = [0.0; 4] }

fn Misses.record(edit self, found: (Interval, Interval), first: F64, second: F64, chance: F64) {
  (apart, times) = found
  (gap, factor) = (first - second, first / second)
  for at, is_miss in [
    apart.lower > gap,
    apart.upper < gap,
    times.lower > factor,
    times.upper < factor,
  ] {
    if is_miss { @chances[at] += chance }
  }
}

test "a melded exact comparison of proportions misses on each side no more often than its level allows" {
  (sides, level, allowed) = each(allowed_misses)
  (n, m) = each((1, 1), (5, 5), (2, 16))
  outcomes = List.filled_by(n + 1, x => {
    List.filled_by(m + 1, y => compare_cautiously(Proportion(x, n), Proportion(y, m), level, sides))
  })

  truths = List.filled_by(41, step => F64(step) / 40.0)
  for p in truths {
    for q in truths {
      var misses = Misses {}
      for x, row in outcomes {
        for y, found in row {
          misses.record(found, p, q, binomial_chance(x, n, p) * binomial_chance(y, m, q))
        }
      }

      expect misses.chances.all(chance => chance <= allowed)
    }
  }
}

test "a melded exact comparison of rates misses on each side no more often than its level allows" {
  (sides, level, allowed) = each(allowed_misses)
  outcomes = List.filled_by(
    12,
    x => List.filled_by(12, y => compare_cautiously(Rate(x, 1.0), Rate(y, 8.0), level, sides)),
  )
  means = List.filled_by(41, step => F64(step) / 16.0)
  for a in means {
    for b in means {
      // Twelve events or more have a chance of under 2e-5 a side, and count as misses.
      var misses = Misses { chances: [4e-5; 4] }
      for x, row in outcomes {
        for y, found in row {
          misses.record(found, a, b / 8.0, poisson_chance(x, a) * poisson_chance(y, b))
        }
      }

      expect misses.chances.all(chance => chance <= allowed)
    }
  }
}

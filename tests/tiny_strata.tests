// Tiny strata, judged against the truth that they were drawn from and against published methods.
// Nothing here restates how the package corrects for them.

import intervals { Interval, Proportion, Stratum, StratumPair }
import math { sum_of }
import random { Rng }
import ../study/draw { draw_proportion }
import ./helpers { agree, critical_values, has_limits, standardize }

const runs = 200

// A stratum whose two sides have the same size and the same true proportion.
data Source { trials: Int, truth: F64, weight: F64 }

// Tiny strata that vary a lot, beside strata of any size and weight that hardly vary at all.
fn draw_design(edit rng: Rng, tiny_trials: Int, quiet_trials: Int) -> List<Source> {
  tiny = List.filled_by(30, _ => Source {
    trials: tiny_trials,
    truth: 0.4 + 0.2 * rng.float(),
    weight: F64(tiny_trials) * (1.0 + rng.float()),
  })

  quiet = Source {
    trials: quiet_trials,
    truth: if rng.below(2) == 0 { 0.0001 } else { 0.9999 },
    weight: F64(quiet_trials) * rng.float(),
  }

  tiny + List.filled(if quiet_trials == 1 { 20 } else { 1 }, quiet)
}

fn coverage(outcomes: [Interval], truth: F64) -> F64 {
  F64(outcomes.count(found => found.contains(truth))) / F64(outcomes.size)
}

test "tiny strata beside any others cover about 95% of the time, and aren't needlessly wide" {
  var rng = random.new(each(1, 2, 3))
  design = draw_design(edit rng, each(1, 2, 3), each(1, 3000))
  outcomes = List.filled_by(runs, _ => {
    pairs = design.map(source => StratumPair {
      first: draw_proportion(edit rng, source.trials, source.truth),
      second: draw_proportion(edit rng, source.trials, source.truth),
      weight: source.weight,
    })

    standardize(pairs, 0.95)
  })

  whole = sum_of(design, source => source.weight)
  mean = sum_of(design, source => source.weight / whole * source.truth)
  least = 0.9  // That's 95%, less three standard errors.
  expect coverage(outcomes.map(((total, _, _)) => total), mean) >= least
  expect coverage(outcomes.map(((_, apart, _)) => apart), 0.0) >= least
  expect coverage(outcomes.map(((_, _, times)) => times), 1.0) >= least

  variance = sum_of(design, source => {
    (source.weight / whole).powi(2) * source.truth * (1.0 - source.truth) / F64(source.trials)
  })

  ideal_width = 2.0 * 1.96 * variance.sqrt()
  mean_width = sum_of(outcomes, ((total, _, _)) => total.upper - total.lower) / F64(runs)
  expect 0.9 < mean_width / ideal_width < 1.2
}

test "a one-trial stratum counts, even if the square of its share underflows" {
  share = each(1e-100, 1e-200)
  found = intervals.standardized([
    Stratum { sample: Proportion(0, 25) },
    Stratum { sample: Proportion(1, 1), weight: share },
  ])
  expect 0.025 < found.lower / share < 0.21  // One trial's exact and Wilson limits.
  expect agree(found.upper, intervals.single(Proportion(0, 25), exact_below: 0).upper)
}

type Outcomes = List<(Bool, Bool)> where 1 <= it.size <= 300

test "equal strata of one trial give the Wilson and Miettinen-Nurminen limits of their sum" (
  outcomes: Outcomes,
) {
  (level, _) = each(critical_values)
  pairs = outcomes.map(((x, y)) => StratumPair {
    first: Proportion(Int(x), 1),
    second: Proportion(Int(y), 1),
  })

  first = Proportion(pairs.sum(pair => pair.first.events), pairs.size)
  second = Proportion(pairs.sum(pair => pair.second.events), pairs.size)
  (total, apart, times) = standardize(pairs, level)
  alone = intervals.single(first, level, exact_below: 0)
  expect has_limits(total, alone.lower, alone.upper)
  ratio = intervals.ratio(first, second, level)
  expect has_limits(times, ratio.lower, ratio.upper)

  // A difference's limit can be next to 0, where digits are no measure.
  difference = intervals.difference(first, second, level)
  expect apart.lower.is_near(difference.lower, 1e-13)
    and apart.upper.is_near(difference.upper, 1e-13)
}

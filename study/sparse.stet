// Adds up the outcomes of sparse and lopsided designs, and prints README.md's table of how often a
// 95% interval covers the truth, with and without `cautious`.

import intervals { Interval, Problem, Proportion, Rate, Sample, Stratum, StratumPair }
import math { sum_of }
import ./chances { binomial_chance, poisson_chance }

// Rarer outcomes are left out, and count as misses.
const least_chance = 1e-7

// A sample for each stratum, and the chance of getting just those.
data Outcome<S: Sample> { samples: List<S>, chance: F64 }

fn proportions(trials: Int, truth: F64) -> List<Outcome<Proportion>> {
  List.filled_by(trials + 1, events => Outcome {
    samples: [Proportion(events, trials)],
    chance: binomial_chance(events, trials, truth),
  })
}

fn rates(exposures: [F64], truth: F64) -> List<Outcome<Rate>> {
  var outcomes: List<Outcome<Rate>> = [Outcome { samples: [], chance: 1.0 }]
  for exposure in exposures {
    outcomes = outcomes.flat_map(outcome => List.filled_by(100, events => Outcome {
      samples: outcome.samples + [Rate(events, exposure)],
      chance: outcome.chance * poisson_chance(events, truth * exposure),
    }))

    outcomes.retain(outcome => outcome.chance >= least_chance)
  }

  outcomes
}

// One outcome's intervals.
data Answers { score: Interval, cautious: Interval, chance: F64 }

fn Answers.new(chance: F64, find: fn(Bool) -> Interval fails Problem) -> Answers {
  Answers { score: find(false), cautious: find(true), chance }
}

fn percent(all: [Answers], counts: fn(Answers) -> Bool) -> Text {
  "{(100.0 * sum_of(all.filter(counts), answers => answers.chance)).to_fixed(1)}%"
}

fn print_row(design: Str, quantity: Str, all: [Answers], truth: F64) {
  cells = [
    percent(all, answers => answers.score.contains(truth)),
    percent(all, answers => answers.cautious.contains(truth)),
    percent(all, answers => answers.score.lower > truth),
    percent(all, answers => answers.cautious.lower > truth),
  ]
  Console.print("| {design} | {quantity} | {cells.join(" | ")} |")
}

fn study_total(exposures: [F64], truth: F64) {
  all = rates(exposures, truth).map(outcome => {
    strata = outcome.samples.map(sample => Stratum { sample })
    Answers(outcome.chance, cautious => intervals.standardized(strata, 0.95, cautious))
  })

  print_row("exposure {listed(exposures)} | {truth}", "total", all, truth)
}

fn study_comparison<S: Sample>(
  design: Str,
  firsts: [Outcome<S>],
  seconds: [Outcome<S>],
  truths: (F64, F64),
) {
  var differences = List<Answers>(), ratios = List<Answers>()
  for first in firsts {
    for second in seconds {
      chance = first.chance * second.chance
      if chance < least_chance { continue }
      pairs = List.filled_by(first.samples.size, at => StratumPair {
        first: first.samples[at],
        second: second.samples[at],
      })

      differences.push(
        Answers(chance, cautious => intervals.standardized_difference(pairs, 0.95, cautious))
      )
      ratios.push(Answers(chance, cautious => intervals.standardized_ratio(pairs, 0.95, cautious)))
    }
  }

  (a, b) = truths
  print_row("{design} | {a}, {b}", "difference", differences, a - b)
  print_row("{design} | {a}, {b}", "ratio", ratios, a / b)
}

fn compare_proportions(first: Int, second: Int, a: F64, b: F64) {
  study_comparison(
    "{first} trials against {second}",
    proportions(first, a),
    proportions(second, b),
    (a, b),
  )
}

fn compare_rates(first: [F64], second: [F64], a: F64, b: F64) {
  study_comparison(
    "exposure {listed(first)} against {listed(second)}",
    rates(first, a),
    rates(second, b),
    (a, b),
  )
}

fn listed(exposures: [F64]) -> Text { exposures.map(exposure => "{exposure}").join(" + ") }

fn main() {
  Console.print("| Design | Truth | Interval | Covers | If cautious | Too high | If cautious |")
  Console.print("|-|-|-|-|-|-|-|")
  study_total([1.0, 1.0], 0.0875)
  study_total([5.0, 2.5, 0.15], 1.0)
  study_total([10.0, 20.0], 1.0)
  compare_proportions(10, 50, 0.02, 0.005)
  compare_proportions(12, 15, 0.5, 0.2)
  compare_rates([1.0], [200.0], 0.15, 0.15)
  compare_rates([1.0, 2.0], [20.0, 10.0], 0.05, 0.02)
}

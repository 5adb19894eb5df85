// Simulates sparse strata, and prints README.md's table of how often a 95% interval covers the
// truth.

import intervals { Sample, Stratum, StratumPair }
import random { Rng }
import ./draw { draw_proportion, draw_rate }

const runs = 2000

// Strata of two kinds take turns, and weigh the same. `sizes` has each kind's trials or exposure on
// the first side, and the second side has them the other way around.
data Design { strata: Int, sizes: [Int; 2], mean: F64 }

// The truth in each kind of stratum, as a multiple of the design's mean.
const first_factors = [0.5, 1.5]
const second_factor = 0.75

type Kind = proportions | rates

// How many runs covered the truth.
data Hits { total: Int = 0, difference: Int = 0, ratio: Int = 0 }

fn Hits.record<S: Sample>(edit self, pairs: [StratumPair<S>], first: F64, second: F64) {
  firsts = pairs.map(pair => Stratum { sample: pair.first })
  if intervals.standardized(firsts).contains(first) { @total += 1 }
  if intervals.standardized_difference(pairs).contains(first - second) { @difference += 1 }
  if intervals.standardized_ratio(pairs).contains(first / second) { @ratio += 1 }
}

fn Design.run<S: Sample>(self, draw: fn(Int, F64) -> S fails intervals.Problem) -> Hits {
  second = @mean * second_factor
  var hits = Hits {}
  for _ in 0..runs {
    pairs = List.filled_by(@strata, at => StratumPair {
      first: draw(@sizes[at % 2], @mean * first_factors[at % 2]),
      second: draw(@sizes[1 - at % 2], second),
    })

    hits.record(pairs, @mean, second)
  }

  hits
}

fn run_designs(edit rng: Rng, kind: Kind, mean: F64) -> List<Hits> {
  var results = List<Hits>()
  for strata in [2, 10, 50] {
    for sizes in [[5, 5], [1, 9], [9, 1]] {
      design = Design { strata, sizes, mean }
      results.push(match kind {
        :proportions => design.run((size, truth) => draw_proportion(edit rng, size, truth))
        :rates => design.run((size, truth) => draw_rate(edit rng, F64(size), truth))
      })
    }
  }

  results
}

fn span(counts: [Int]) -> Text {
  percents = counts.sorted().map(count => (100.0 * F64(count) / F64(runs)).to_fixed(0))
  "{percents[0]}% to {percents[percents.size - 1]}%"
}

fn main() {
  var rng = random.new(1)
  Console.print("| Samples | True mean | Total | Difference | Ratio |")
  Console.print("|-|-|-|-|-|")
  for kind in Kind.all {
    for mean in [0.02, 0.1, 0.4] {
      results = run_designs(edit rng, kind, mean)
      total = span(results.map(hits => hits.total))
      difference = span(results.map(hits => hits.difference))
      ratio = span(results.map(hits => hits.ratio))
      Console.print("| {kind.name} | {mean} | {total} | {difference} | {ratio} |")
    }
  }
}

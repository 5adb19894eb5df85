// README.md's advice. Each test works out the figures, and looks for them in README.md's text.
// The scripts in test/ check its examples and its tables.

import intervals {
  Interval, Problem, Proportion, Rate, Sample, Sides, Stratum, StratumPair, single, standardized,
  standardized_difference, standardized_ratio,
}
import ../study/chances { poisson_chance }
import ./helpers { runs }

const readme: [u8] = embed "../README.md"

// Says whether README.md has this passage, wherever its lines break.
fn readme_says(passage: Str) -> Bool {
  readme.utf8_lossy().words().list().join(" ").contains(passage)
}

fn percent(chance: F64) -> Text { "{(100.0 * chance).to_fixed(1)}%" }

fn width(found: Interval) -> F64 { found.upper - found.lower }

test "README.md shows a cautious interval that's narrower, and alone shows an effect" {
  pairs = [
    StratumPair { first: Rate(10_000, 10_000.0), second: Rate(10_000, 10_000.0), weight: 9.0 },
    StratumPair { first: Rate(0, 1.0), second: Rate(3500, 1000.0), weight: 1.0 },
  ]
  plain = standardized_difference(pairs)
  cautious = standardized_difference(pairs, cautious: true)
  expect plain.lower.round_to(6) == -0.377546 and plain.upper.round_to(7) == 0.0341459
  expect cautious.lower.round_to(6) == -0.377627 and cautious.upper.round_to(7) == -0.0428154
  expect readme_says("{plain.to_fixed(4)} {cautious.to_fixed(4)}")
  expect (width(plain) / (width(plain) - width(cautious))).round() == 5.0
  expect readme_says("a fifth narrower") and readme_says("take the farther limit on each side")
}

test "README.md says how often that case's cautious 99.9% upper bound is too low" {
  truth = 0.9 * 1.0 + 0.1 * 4.6
  var too_low = 0.0

  // The other outcomes have a chance of under 1e-6 in all.
  for few in 0..=20 {
    for many in 9500..=10_500 {
      strata = [
        Stratum { sample: Rate(many, 10_000.0), weight: 9.0 },
        Stratum { sample: Rate(few, 1.0), weight: 1.0 },
      ]
      found = standardized(strata, 0.999, cautious: true, sides: :upper_bound)
      if found.upper >= truth { break }  // More events in the large stratum only raise the bound.
      too_low += poisson_chance(many, 10_000.0) * poisson_chance(few, 4.6)
    }
  }

  expect percent(too_low) == "1.0%"
  expect readme_says("cautious 99.9% upper bound is below the truth {percent(too_low)} of the time")
}

test "README.md shows an extra event that lowers a cautious lower limit" {
  (events, lower, upper) = each((0, 1.18351, 5.71443), (1, 0.705380, 8.26577))
  pairs = [
    StratumPair { first: Rate(1000, 10_000.0), second: Rate(700, 10_000.0), weight: 10.0 },
    StratumPair { first: Rate(events, 1.0), second: Rate(700, 10_000.0), weight: 1.0 },
  ]
  found = standardized_ratio(pairs, cautious: true)
  expect runs(found, lower, upper) and found.method == :melded_gamma
  expect readme_says("runs from {found.lower.to_fixed(2)} to {found.upper.to_fixed(2)}")
  expect readme_says("An extra event can lower a cautious lower limit")
}

test "README.md says how many trials a bound and an interval need to pass the 5% test" {
  (sides, trials) = each((Sides.upper_bound, 59), (Sides.two_sided, 72))
  expect single(Proportion(0, trials), sides: sides).upper < 0.05
  expect single(Proportion(0, trials - 1), sides: sides).upper > 0.05
  expect readme_says("takes 59 trials without a failure, where a two-sided interval needs 72")
}

test "README.md shows strata that pass the 5% test too early, and the remedy" {
  early = standardized([Stratum { sample: Proportion(0, 27) }; 2], sides: :upper_bound)
  as_rates = [Stratum { sample: Rate(0, 27.0) }; 2]
  remedy = standardized(as_rates, cautious: true, sides: :upper_bound)
  expect early.upper.round_to(7) == 0.0485687 and remedy.upper.round_to(7) == 0.0554765
  expect readme_says("{early.to_fixed(4)} {remedy.to_fixed(4)}")
  expect readme_says("holds for exact bounds only")
}

// The chance that two equal strata, each with an exposure of 1 and this true rate, come out in a
// way that `counts`.
fn sparse_chance(truth: F64, counts: fn([Stratum<Rate>]) -> Bool fails Problem) -> F64 {
  var chance = 0.0
  for x in 0..10 {
    for y in 0..10 {
      strata = [x, y].map(events => Stratum { sample: Rate(events, 1.0) })
      if counts(strata) {
        chance += poisson_chance(x, truth) * poisson_chance(y, truth)
      }
    }
  }

  chance
}

test "README.md says that a standardized rate covers only 84% of the time for 0.175 events" {
  truth = 0.175 / 2.0
  expect sparse_chance(truth, strata => standardized(strata).contains(truth)).round_to(2) == 0.84
  expect readme_says("0.175 events are expected in all, a standardized rate covers only 84%")
}

test "README.md says how often a sparse 95% score bound is wrong" {
  truth = 0.11
  too_high = [false, true].map(cautious => {
    sparse_chance(truth, strata => standardized(strata, 0.95, cautious, :lower_bound).lower > truth)
  })

  expect too_high.map(percent) == ["19.7%", "2.1%"]
  expect readme_says("above the truth 19.7% of the time, or 2.1% if cautious")
}

test "README.md shows a 60% score bound that's a fourteenth of the cautious one" {
  strata = [Stratum { sample: Rate(0, 1.0) }; 3]
  plain = standardized(strata, 0.6, sides: :upper_bound)
  cautious = standardized(strata, 0.6, cautious: true, sides: :upper_bound)
  expect plain.upper.round_to(7) == 0.0213949 and plain.method == :stratified_score
  expect cautious.upper.round_to(6) == 0.305430
  expect readme_says("{plain.upper.to_fixed(6)}, or {cautious.upper.to_fixed(6)} if cautious")
  expect (cautious.upper / plain.upper).round() == 14.0 and readme_says("a fourteenth")
}

fn worst_case<S: Sample>(sample: S) -> F64 { intervals.single(sample).upper }

test "README.md's helper takes either kind of sample" {
  expect worst_case(Proportion(0, 25)).round_to(3) == 0.137
  expect worst_case(Rate(0, 2.0)).round_to(3) == 1.844
  expect readme_says(
    `fn worst_case<S: Sample>(sample: S) -> F64 { intervals.single(sample).upper }`
  )
}

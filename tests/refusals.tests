// What's refused, which refusal comes first, and how each is worded.

import intervals {
  Interval, Problem, Proportion, Rate, Sides, Stratum, StratumPair, difference, ratio, single,
  standardized, standardized_difference, standardized_ratio,
}
import ./helpers {
  agree, compare_cautiously, compare_strata_cautiously, first_side, infinity, pairs_weighing, runs,
  weighing,
}

test "impossible input is refused with a reason" {
  expect Proportion(-1, 5) fails :negative_events(-1)
  expect Proportion(0, 0) fails :bad_trials(0)
  expect Proportion(6, 5) fails :more_events_than_trials(6, 5)
  expect Rate(-1, 5.0) fails :negative_events(-1)
  expect single(Rate(1, 5.0), level: 95.0) fails :bad_level(_)
  expect Rate(0, each(0.0, -1.0, 1e-300, 1e300, F64.infinity(), F64.nan())) fails :bad_exposure(_)
}

test "impossible weights are refused with a reason" {
  expect standardized(weighing([])) fails :no_strata
  expect standardized(weighing([0.0, 0.0])) fails :no_strata
  expect standardized(weighing([1e300, 1e-300])) fails :weight_underflows(1)
  expect standardized(weighing([1.0, each(-1.0, F64.infinity(), F64.nan())])) fails :bad_weight(1)
}

test "a comparison refuses the same weights" {
  expect standardized_difference(pairs_weighing([])) fails :no_strata
  expect standardized_ratio(pairs_weighing([0.0, 0.0])) fails :no_strata
  expect standardized_difference(pairs_weighing([0.0, 1.0, -1.0])) fails :bad_weight(2)
  expect standardized_ratio(pairs_weighing([1e300, 1e-300])) fails :weight_underflows(1)
}

// A stratum with this share of the weight, beside one that has all the rest.
fn sliver(share: F64, exposure: F64) -> List<Stratum<Rate>> {
  [Stratum { sample: Rate(0, 1e280) }, Stratum { sample: Rate(5, exposure), weight: share }]
}

test "a share counts until it underflows, alone or divided by its size" {
  exposure = each(0.25, 1.0, 1024.0)
  least = F64.smallest_normal() * max(exposure, 1.0)
  expect agree(standardized(sliver(least, exposure)).estimate, least * 5.0 / exposure)
  expect standardized(sliver(0.999 * least, exposure)) fails :weight_underflows(1)
}

test "a total of proportions is refused, unless only one stratum has any weight" {
  (large, small) = (Stratum { sample: Proportion(150, 400) }, Stratum { sample: Proportion(3, 40) })
  expect standardized([large, small], cautious: true) fails :cautious_strata_of_proportions
  expect standardized([large, Stratum { ..small, weight: 0.0 }], cautious: true)
    == single(large.sample, cautious: true)
}

test "a comparison of proportions is refused, unless only one stratum has any weight" {
  pair = StratumPair { first: Proportion(7, 12), second: Proportion(2, 15), weight: 3.0 }
  expect standardized_difference([pair, pair], cautious: true) fails :cautious_strata_of_proportions
  expect standardized_ratio([pair, pair], cautious: true) fails :cautious_strata_of_proportions
  expect compare_strata_cautiously([StratumPair { ..pair, weight: 0.0 }, pair])
    == compare_cautiously(pair.first, pair.second)
}

test "two samples may have a billion events each, and strata any number" {
  (most, more) = (Rate(1_000_000_000, 1.0), Rate(1_000_000_001, 1.0))
  expect compare_cautiously(most, most).0.contains(0.0)
  (first, second) = each((most, more), (more, most))
  expect difference(first, second, cautious: true) fails :too_many_events(1_000_000_001)
  expect ratio(first, second, cautious: true) fails :too_many_events(1_000_000_001)
  pair = StratumPair { first, second }
  expect compare_strata_cautiously([pair]) fails :too_many_events(1_000_000_001)
  expect compare_strata_cautiously([pair; 2]).0.contains(0.0)
}

fn reason(call: fn() -> Interval fails Problem) -> Text {
  found = call() catch problem { return "{problem}" }
  "it wasn't refused, and gave {found}"
}

test "if both samples have too many events, the reason names the larger count" {
  (first, second) = (Rate(2_000_000_000, 1.0), Rate(3_000_000_000, 1.0))
  expect reason(() => difference(first, second, cautious: true)).contains("3000000000")
}

test "strata of proportions only have too many events if just one has any weight" {
  pair = StratumPair { first: Proportion(2_000_000_000, 3_000_000_000), second: Proportion(1, 5) }
  expect standardized_difference([pair; 2], cautious: true) fails :cautious_strata_of_proportions
  alone = [pair, StratumPair { ..pair, weight: 0.0 }]
  expect standardized_difference(alone, cautious: true) fails :too_many_events(2_000_000_000)
}

test "a bound refuses what an interval does" {
  sides = each(Sides.upper_bound, Sides.lower_bound)
  (small, huge) = (Proportion(3, 40), Rate(1_000_000_001, 1.0))
  expect single(small, each(0.0, 1.0, F64.nan()), sides: sides) fails :bad_level(_)
  expect compare_cautiously(huge, huge, 0.95, sides) fails :too_many_events(_)
  strata = [Stratum { sample: small }; 2]
  expect standardized(strata, cautious: true, sides: sides) fails :cautious_strata_of_proportions
}

test "a score bound at a half or under is refused, and the reason suggests cautious" {
  level = each(0.5, 0.3)
  (rare, unseen) = (Proportion(1, 1000), Proportion(0, 10))
  empty = [Stratum { sample: Proportion(0, 5) }; 2]
  alone = [Stratum { sample: Proportion(150, 400) }]
  expect reason(() => standardized(empty, level, sides: :upper_bound)).contains("cautious")
  expect reason(() => ratio(rare, unseen, level, sides: :lower_bound)).contains("cautious")
  expect reason(() => standardized(alone, level, sides: :upper_bound)).contains("cautious")
}

test "exact, cautious and two-sided calls are answered at a half or under" {
  exact = single(Proportion(3, 40), 0.3, sides: :upper_bound)
  expect exact.upper == 0.075.nextafter(1.0) and exact.contains(0.075)
  cautious = ratio(Proportion(1, 1000), Proportion(0, 10), 0.5, cautious: true, sides: :lower_bound)
  expect runs(cautious, 0.0105072, infinity) and cautious.method == :melded_exact
  expect runs(difference(Proportion(0, 25), Proportion(3, 40), 0.5), -0.108415, -0.0512916)
}

test "several strata have a cautious bound at a half only if they're given as rates" {
  as_trials = [Stratum { sample: Proportion(0, 5) }; 2]
  as_rates = [Stratum { sample: Rate(0, 5.0) }; 2]
  (cautious, sides) = (true, Sides.upper_bound)
  expect standardized(as_trials, 0.5, cautious, sides) fails :cautious_strata_of_proportions
  found = standardized(as_rates, 0.5, cautious, sides)
  expect runs(found, 0.0, 0.0693147) and found.method == :fay_feuer
}

test "a bad weight is reported before a bad level" {
  (pairs, cautious) = (pairs_weighing([1.0, -1.0]), each(false, true))
  expect standardized(first_side(pairs), 1.0, cautious) fails :bad_weight(1)
  expect standardized_difference(pairs, 1.0, cautious) fails :bad_weight(1)
  expect standardized_ratio(pairs, 1.0, cautious) fails :bad_weight(1)
}

test "impossible input is reported before a cautious call's own refusals" {
  sample = Proportion(2_000_000_000, 3_000_000_000)
  expect difference(sample, sample, 1.0, cautious: true) fails :bad_level(_)
  expect standardized([Stratum { sample }; 2], 0.0, cautious: true) fails :bad_level(_)
  expect standardized([Stratum { sample, weight: -1.0 }; 2], cautious: true) fails :bad_weight(0)
  expect standardized([Stratum { sample, weight: 0.0 }; 2], cautious: true) fails :no_strata
}

test "impossible input is reported before a bound's low level" {
  empty = Stratum { sample: Proportion(0, 5) }
  negative = [empty, Stratum { ..empty, weight: -1.0 }]
  expect standardized(negative, each(0.5, 0.3), sides: :upper_bound) fails :bad_weight(1)
  expect standardized([empty; 2], each(0.0, -0.5), sides: :upper_bound) fails :bad_level(_)
}

fn message(problem: Problem) -> Text { "{problem}" }

test message {
  :bad_level(95.0)                => "a confidence level must be between 0 and 1, as 0.95 is, not 95"
  :negative_events(-1)            => "a count of events can't be negative, as -1 is"
  :bad_trials(0)                  => "there must be at least one trial, not 0"
  :more_events_than_trials(40, 3) => "3 trials can't have 40 events"
  :bad_exposure(0.0)              => "an exposure must be from 1e-280 to 1e+280, not 0"
  :no_strata                      => "at least one stratum must have a weight above 0"
  :bad_weight(2)                  => "the weight of the stratum at index 2 is negative or isn't finite"
  :weight_underflows(2)           => "the stratum at index 2 weighs too little for an F64 to count its events"
  :cautious_strata_of_proportions => "several strata of proportions have no cautious interval, so if the outcome is rare, give each stratum's trials as the exposure of a Rate"
  :too_many_events(2_000_000_000) => "a cautious comparison of two samples takes up to 1000000000 events a side, not 2000000000"
  :low_score_bound(0.3)           => "a score bound needs a level above 0.5, not 0.3, so ask for cautious or a higher level"
}

// Makes any of the package's calls on generated input, out to the ends of what's allowed.

import intervals { Interval, Proportion, Rate, Sample, Sides, StratumPair }
import ./helpers { first_side, infinity }

pub type Count = Int where it >= 0
pub type Exponent = Int where -100 <= it <= 100

pub data Cell { a: Count, b: Count, exponent: Exponent }
pub data Row { first: Cell, second: Cell, exponent: Exponent }
pub type Rows = List<Row> where 1 <= it.size <= 4

fn Cell.proportion(self) -> Proportion { Proportion(min(@a, @b), max(max(@a, @b), 1)) }
fn Cell.rate(self) -> Rate { Rate(@a, 10.0.powi(@exponent)) }

pub fn Row.proportions(self) -> StratumPair<Proportion> {
  StratumPair {
    first: @first.proportion(),
    second: @second.proportion(),
    weight: 2.0.powi(@exponent),
  }
}

fn Row.rates(self) -> StratumPair<Rate> {
  StratumPair { first: @first.rate(), second: @second.rate(), weight: 2.0.powi(@exponent) }
}

// Two samples can be compared cautiously with up to a billion events each.
pub fn Cell.comparable(self) -> Cell { Cell { ..self, a: min(@a, 1_000_000_000) } }

pub type Measure = total | difference | ratio

// One of the six calls, for either kind of sample.
pub data Call { measure: Measure, has_strata: Bool, is_rate: Bool, cautious: Bool }

// Every call for these measures, with and without strata, and for both kinds of sample.
pub fn calls_for(measures: [Measure], cautious: Bool = false) -> List<Call> {
  var calls = List<Call>()
  for measure in measures {
    for has_strata in [false, true] {
      for is_rate in [false, true] { calls.push(Call { measure, has_strata, is_rate, cautious }) }
    }
  }

  calls
}

pub fn Call.is_single(self) -> Bool { @measure == :total and not @has_strata }

pub fn Call.make(
  self,
  rows: [Row],
  level: F64,
  sides: Sides = :two_sided,
  exact_below: Int = intervals.default_exact_below,
) -> Interval {
  // A cautious call would refuse several strata of proportions, or two samples with more events.
  var kept: List<Row> = copy rows
  if @cautious and not (@has_strata and @is_rate and rows.size > 1) {
    kept = [
      Row { ..rows[0], first: rows[0].first.comparable(), second: rows[0].second.comparable() },
    ]
  }

  if @is_rate {
    return @make_for(kept.map(row => row.rates()), level, sides, exact_below)
  }

  @make_for(kept.map(row => row.proportions()), level, sides, exact_below)
}

fn Call.make_for<S: Sample>(
  self,
  pairs: [StratumPair<S>],
  level: F64,
  sides: Sides,
  exact_below: Int,
) -> Interval {
  StratumPair { first, second, .. } = pairs[0]
  match @measure {
    :total if @has_strata => intervals.standardized(first_side(pairs), level, @cautious, sides)
    :difference if @has_strata => intervals.standardized_difference(pairs, level, @cautious, sides)
    :ratio if @has_strata => intervals.standardized_ratio(pairs, level, @cautious, sides)
    :total => intervals.single(first, level, exact_below, @cautious, sides)
    :difference => intervals.difference(first, second, level, @cautious, sides)
    :ratio => intervals.ratio(first, second, level, @cautious, sides)
  }
}

pub fn Call.range(self) -> (F64, F64) {
  top = if @is_rate or @measure == :ratio { infinity } else { 1.0 }
  (if @measure == :difference { -top } else { 0.0 }, top)
}

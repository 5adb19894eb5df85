// Rules that hold for any input, tried on sizes out to the ends of what's allowed.

import big
import intervals { Interval, Proportion, Rate, Sample, Sides, Stratum, StratumPair }
import ./helpers {
  compare_cautiously, compare_strata_cautiously, first_side, has_limits, highest_level,
}

const most = Int.max_value()

type Count = Int where it >= 0
type Exponent = Int where -100 <= it <= 100

data Cell { a: Count, b: Count, exponent: Exponent }
data Row { first: Cell, second: Cell, exponent: Exponent }
type Rows = List<Row> where 1 <= it.size <= 4

fn Cell.proportion(self) -> Proportion { Proportion(min(@a, @b), max(max(@a, @b), 1)) }
fn Cell.rate(self) -> Rate { Rate(@a, 10.0.powi(@exponent)) }

fn Row.proportions(self) -> StratumPair<Proportion> {
  StratumPair {
    first: @first.proportion(),
    second: @second.proportion(),
    weight: 2.0.powi(@exponent),
  }
}

fn Row.rates(self) -> StratumPair<Rate> {
  StratumPair { first: @first.rate(), second: @second.rate(), weight: 2.0.powi(@exponent) }
}

fn swapped(rows: [Row]) -> List<Row> {
  rows.map(row => Row { ..row, first: row.second, second: row.first })
}

fn totals(rows: [Row], level: F64) -> List<Interval> {
  [
    intervals.single(rows[0].first.proportion(), level, exact_below: most),
    intervals.single(rows[0].first.rate(), level, exact_below: most),
    intervals.standardized(rows.map(row => Stratum { sample: row.first.proportion() }), level),
    intervals.standardized(rows.map(row => Stratum { sample: row.first.rate() }), level),
  ]
}

fn differences(rows: [Row], level: F64) -> List<Interval> {
  [
    intervals.standardized_difference(rows.map(row => row.proportions()), level),
    intervals.standardized_difference(rows.map(row => row.rates()), level),
  ]
}

fn ratios(rows: [Row], level: F64) -> List<Interval> {
  [
    intervals.standardized_ratio(rows.map(row => row.proportions()), level),
    intervals.standardized_ratio(rows.map(row => row.rates()), level),
  ]
}

fn every_interval(rows: [Row], level: F64) -> List<Interval> {
  totals(rows, level) + differences(rows, level) + ratios(rows, level)
}

test "an interval contains its estimate, and never shrinks to a point" (rows: Rows) {
  for found in every_interval(rows, each(0.5, highest_level)) {
    expect found.contains(found.estimate) and found.lower < found.upper
  }
}

test "every interval has the level that was asked for" (rows: Rows) {
  level = each(0.5, highest_level)
  expect every_interval(rows, level).all(found => found.level == level)
}

test "no events give a lower limit of 0, and not of -0" {
  nothing = Cell { a: 0, b: 25, exponent: 0 }
  rows = [Row { first: nothing, second: Cell { ..nothing, a: each(0, 3) }, exponent: 0 }; 2]
  expect (totals(rows, 0.95) + ratios(rows, 0.95)).all(found => found.lower.bits() == 0)
}

test "any event at all lifts a total's lower limit off 0" (rows: Rows) {
  var seen: List<Row> = copy rows
  edit cell = seen[0].first
  cell = Cell { ..cell, a: max(cell.a, 1), b: max(cell.b, 1) }
  expect totals(seen, each(0.5, highest_level)).all(found => found.lower > 0.0)
}

test "only a ratio's limit can be infinite" (rows: Rows) {
  for found in totals(rows, highest_level) + differences(rows, highest_level) {
    expect found.lower.is_finite() and found.upper.is_finite()
  }
}

test "a higher level never gives a narrower interval" (rows: Rows) {
  wide = every_interval(rows, 0.99)
  for at, narrow in every_interval(rows, 0.9) {
    expect wide[at].contains(narrow.lower) and wide[at].contains(narrow.upper)
  }
}

test "swapping the groups negates a difference and inverts a ratio" (rows: Rows) {
  negated = differences(swapped(rows), 0.95)
  for at, found in differences(rows, 0.95) {
    expect has_limits(negated[at], -found.upper, -found.lower)
  }

  inverted = ratios(swapped(rows), 0.95)
  for at, found in ratios(rows, 0.95) {
    expect has_limits(inverted[at], 1.0 / found.upper, 1.0 / found.lower)
  }
}

fn other_outcome(sample: Proportion) -> Proportion {
  Proportion(sample.trials - sample.events, sample.trials)
}

test "counting the other outcome negates a difference, however narrow its interval" (rows: Rows) {
  pairs = rows.map(row => row.proportions())
  found = intervals.standardized_difference(pairs)
  negated = intervals.standardized_difference(pairs.map(pair => StratumPair {
    ..pair,
    first: other_outcome(pair.first),
    second: other_outcome(pair.second),
  }))

  expect negated.estimate == -found.estimate and has_limits(negated, -found.upper, -found.lower)
  StratumPair { first, second, .. } = pairs[0]
  alone = intervals.difference(other_outcome(first), other_outcome(second))
  expect has_limits(intervals.difference(first, second), -alone.upper, -alone.lower)
}

test "the unit of exposure only scales the limits, out to the smallest and the largest" {
  (x, y) = (each(0, 1, most), each(0, 3))
  (unit, level) = (each(1e-280, 1e280), each(0.01, highest_level))
  alone = intervals.single(Rate(x, 1.0), level)
  expect has_limits(intervals.single(Rate(x, unit), level), alone.lower / unit, alone.upper / unit)
  apart = intervals.difference(Rate(x, 1.0), Rate(y, 1.0), level)
  scaled = intervals.difference(Rate(x, unit), Rate(y, unit), level)
  expect has_limits(scaled, apart.lower / unit, apart.upper / unit)
  times = intervals.ratio(Rate(x, 1.0), Rate(y, 1.0), level)
  expect has_limits(intervals.ratio(Rate(x, unit), Rate(y, unit), level), times.lower, times.upper)
}

test "a ratio that no F64 can hold still lies between its limits" {
  (fast, slow) = (Rate(5, 1e-280), Rate(5, 1e280))
  expect has_limits(intervals.ratio(fast, slow), F64.max_value(), F64.infinity())
  expect has_limits(intervals.ratio(slow, fast), 0.0, 0.0.nextafter(1.0))
}

// Two samples can be compared cautiously with up to a billion events each.
fn Cell.comparable(self) -> Cell { Cell { ..self, a: min(@a, 1_000_000_000) } }

// Returns cautious differences and ratios: of two proportions, of two rates, and of strata.
fn cautious_comparisons(rows: [Row], level: F64) -> List<(Interval, Interval)> {
  (first, second) = (rows[0].first.comparable(), rows[0].second.comparable())
  [
    compare_cautiously(first.proportion(), second.proportion(), level),
    compare_cautiously(first.rate(), second.rate(), level),
    compare_strata_cautiously((rows + [rows[0]]).map(row => row.rates()), level),
  ]
}

test "a cautious comparison's limits move out with the level, but never run away" (rows: Rows) {
  wide = cautious_comparisons(rows, highest_level)
  for at, (apart, times) in cautious_comparisons(rows, 1e-300) {
    (wide_apart, wide_times) = wide[at]
    expect wide_apart.lower <= apart.lower < apart.upper <= wide_apart.upper
    expect wide_times.lower <= times.lower < times.upper <= wide_times.upper
    expect wide_apart.lower.is_finite() and wide_apart.upper.is_finite()
    expect (wide_times.lower > 0.0) == (times.lower > 0.0)
    expect wide_times.upper.is_finite() == times.upper.is_finite()
  }
}

test "swapping the groups negates a cautious difference and inverts a cautious ratio" (rows: Rows) {
  opposite = cautious_comparisons(swapped(rows), 0.95)
  for at, (apart, times) in cautious_comparisons(rows, 0.95) {
    expect has_limits(opposite[at].0, -apart.upper, -apart.lower)
    expect has_limits(opposite[at].1, 1.0 / times.upper, 1.0 / times.lower)
  }
}

type Measure = total | difference | ratio

// One of the six calls, for either kind of sample.
data Call { measure: Measure, has_strata: Bool, is_rate: Bool, cautious: Bool }

fn Call.is_single(self) -> Bool { @measure == :total and not @has_strata }

fn Call.make(self, rows: [Row], level: F64, sides: Sides) -> Interval {
  // A cautious call would refuse several strata of proportions, or two samples with more events.
  var kept: List<Row> = copy rows
  if @cautious and not (@has_strata and @is_rate and rows.size > 1) {
    kept = [
      Row { ..rows[0], first: rows[0].first.comparable(), second: rows[0].second.comparable() },
    ]
  }

  if @is_rate { return @make_for(kept.map(row => row.rates()), level, sides) }
  @make_for(kept.map(row => row.proportions()), level, sides)
}

fn Call.make_for<S: Sample>(self, pairs: [StratumPair<S>], level: F64, sides: Sides) -> Interval {
  StratumPair { first, second, .. } = pairs[0]
  match @measure {
    :total if @has_strata => intervals.standardized(first_side(pairs), level, @cautious, sides)
    :difference if @has_strata => intervals.standardized_difference(pairs, level, @cautious, sides)
    :ratio if @has_strata => intervals.standardized_ratio(pairs, level, @cautious, sides)
    :total => intervals.single(first, level, cautious: @cautious, sides: sides)
    :difference => intervals.difference(first, second, level, @cautious, sides)
    :ratio => intervals.ratio(first, second, level, @cautious, sides)
  }
}

fn Call.range(self) -> (F64, F64) {
  top = if @is_rate or @measure == :ratio { F64.infinity() } else { 1.0 }
  (if @measure == :difference { -top } else { 0.0 }, top)
}

test "a bound runs from the end of the range to a limit of the interval with twice its error" (
  call: Call,
  rows: Rows,
) {
  level = each(0.505, 0.95, highest_level)
  both = call.make(rows, 2.0 * level - 1.0, :two_sided)
  (at_most, at_least) = (call.make(rows, level, :upper_bound), call.make(rows, level, :lower_bound))
  expect (at_least.lower, at_most.upper) == (both.lower, both.upper)
  expect (at_most.lower, at_least.upper) == call.range()
  expect at_most.sides == :upper_bound and at_least.sides == :lower_bound
  for found in [at_most, at_least] {
    expect found.estimate == both.estimate and found.method == both.method and found.level == level
  }
}

// An exact bound at a half or under takes seconds for the largest counts, so they have their own
// test, and a drawn single sample has up to a billion events.
fn Call.quick_rows(self, rows: [Row]) -> List<Row> {
  rows.map(row => if @is_single() { Row { ..row, first: row.first.comparable() } } else { row })
}

test "the largest single samples get an exact bound at a half" {
  set_time_limit(120s)
  call = Call { measure: :total, has_strata: false, is_rate: each(false, true), cautious: false }
  cell = Cell { a: if call.is_rate { most } else { most / 2 }, b: most, exponent: 0 }
  found = call.make([Row { first: cell, second: cell, exponent: 0 }], 0.5, :upper_bound)
  expect found.method.is_exact and has_limits(found, 0.0, found.estimate)
}

test "a bound at a half or under is the cautious one for a single sample, and otherwise refused" (
  call: Call,
  drawn_rows: Rows,
) {
  rows = call.quick_rows(drawn_rows)
  (level, sides) = (each(0.5, 0.3, 0.01, 1e-300), each(Sides.upper_bound, Sides.lower_bound))
  (plain, cautious) = (Call { ..call, cautious: false }, Call { ..call, cautious: true })
  if call.is_single() {
    expect plain.make(rows, level, sides) == cautious.make(rows, level, sides)
  } else {
    expect plain.make(rows, level, sides) fails :low_score_bound(_)
  }
}

test "a bound closes in on its estimate as the level falls, but never passes it" (
  drawn: Call,
  drawn_rows: Rows,
) {
  // The other calls are refused at these levels, unless they're cautious.
  call = Call { ..drawn, cautious: drawn.cautious or not drawn.is_single() }
  rows = call.quick_rows(drawn_rows)
  sides = each(Sides.upper_bound, Sides.lower_bound)
  var wide = call.make(rows, 0.6, sides)
  for level in [0.5, 0.3, 0.01, 1e-300] {
    narrow = call.make(rows, level, sides)
    expect wide.lower <= narrow.lower <= narrow.estimate <= narrow.upper <= wide.upper
    expect narrow.lower < narrow.upper
    wide = narrow
  }
}

// A printed number, read back after adding `steps` to its last digit.
fn read_back(number: Str, places: Int, steps: Int = 0) -> F64 {
  if number.to_inf_or_nan() is some(infinite) { return infinite }
  units = big.Integer.parse_decimal(number.replace(".", "")) else panic("it's a number")
  "{units.add_int(steps)}e-{places}".to_float() else panic("it fits in an F64")
}

// Expects the nearest text that reads back as `limit` or beyond it, in the direction of `outward`.
fn expect_rounded_out(number: Str, limit: F64, places: Int, outward: Int) {
  (printed, sign) = (read_back(number, places), F64(outward))
  expect sign * printed >= sign * limit
  expect printed == limit or sign * read_back(number, places, -outward) < sign * limit
  expect number.starts_with("-") == (printed < 0.0)
  expect not limit.is_finite() or (number.cut('.').1 else "").size == places
  if printed == limit { expect number == limit.to_fixed(places) }
}

test "printed limits are the closest that enclose the real ones and the printed estimate" (
  call: Call,
  rows: Rows,
  sides: Sides,
) {
  found = call.make(rows, 0.95, sides)
  for places in 0..=100 {
    text = found.to_fixed(places)
    words = text.cut(',').0.words().list()
    estimate = read_back(words[0], places)
    expect estimate == read_back(found.estimate.to_fixed(places), places)
    expect words[0].starts_with("-") == (estimate < 0.0)
    if sides != :upper_bound {
      lower = words[if sides == :two_sided { 3 } else { 4 }]
      expect_rounded_out(lower, found.lower, places, -1)
      expect read_back(lower, places) <= estimate
    }

    if sides != :lower_bound {
      upper = words[words.size - 1]
      expect_rounded_out(upper, found.upper, places, 1)
      expect estimate <= read_back(upper, places)
    }
  }
}

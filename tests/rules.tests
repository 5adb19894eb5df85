// Rules that hold for any input, tried on sizes out to the ends of what's allowed.

import intervals { Interval, Proportion, Rate, Sides, StratumPair }
import ./calls { Call, Cell, Measure, Row, Rows, calls_for }
import ./helpers { has_limits, highest_level }

const most = Int.max_value()

// What each call that isn't cautious gives for these measures. A single sample gets the exact
// method, since the score one is that of a total with one stratum.
fn answers(measures: [Measure], rows: [Row], level: F64) -> List<Interval> {
  calls_for(measures).map(call => call.make(rows, level, exact_below: most))
}

// Runs the test twice, since drawn weights are seldom equal.
fn each_weighting(rows: [Row]) -> List<Row> {
  are_equal = each(false, true)
  rows.map(row => if are_equal { Row { ..row, exponent: 0 } } else { row })
}

test "an interval contains its estimate, and never shrinks to a point" (drawn: Rows) {
  rows = each_weighting(drawn)
  for found in answers(Measure.all, rows, each(0.5, highest_level)) {
    expect found.contains(found.estimate) and found.lower < found.upper
  }
}

test "every interval has the level that was asked for" (drawn: Rows) {
  rows = each_weighting(drawn)
  level = each(0.5, highest_level)
  expect answers(Measure.all, rows, level).all(found => found.level == level)
}

test "no events give a lower limit of 0, and not of -0" {
  nothing = Cell { a: 0, b: 25, exponent: 0 }
  rows = [Row { first: nothing, second: Cell { ..nothing, a: each(0, 3) }, exponent: 0 }; 2]
  expect answers([:total, :ratio], rows, 0.95).all(found => found.lower.bits() == 0)
}

test "any event at all lifts a total's lower limit off 0" (drawn: Rows) {
  var seen = each_weighting(drawn)
  edit cell = seen[0].first
  cell = Cell { ..cell, a: max(cell.a, 1), b: max(cell.b, 1) }
  expect answers([:total], seen, each(0.5, highest_level)).all(found => found.lower > 0.0)
}

test "only a ratio's limit can be infinite" (drawn: Rows) {
  rows = each_weighting(drawn)
  for found in answers([:total, :difference], rows, highest_level) {
    expect found.lower.is_finite() and found.upper.is_finite()
  }
}

test "a higher level never gives a narrower interval" (drawn: Rows) {
  rows = each_weighting(drawn)
  wide = answers(Measure.all, rows, 0.99)
  for at, narrow in answers(Measure.all, rows, 0.9) {
    expect wide[at].contains(narrow.lower) and wide[at].contains(narrow.upper)
  }
}

// A cautious comparison of rates only gets the gamma method if it has several strata.
fn at_least_two(rows: [Row]) -> List<Row> { rows + [rows[0]] }

test "a cautious comparison's limits move out with the level, but never run away" (drawn: Rows) {
  rows = at_least_two(drawn)
  for call in calls_for([:difference, :ratio], cautious: true) {
    (narrow, wide) = (call.make(rows, 1e-300), call.make(rows, highest_level))
    expect wide.lower <= narrow.lower < narrow.upper <= wide.upper
    if call.measure == :difference {
      expect wide.lower.is_finite() and wide.upper.is_finite()
    } else {
      expect (wide.lower > 0.0) == (narrow.lower > 0.0)
      expect wide.upper.is_finite() == narrow.upper.is_finite()
    }
  }
}

fn swapped(rows: [Row]) -> List<Row> {
  rows.map(row => Row { ..row, first: row.second, second: row.first })
}

test "swapping the groups negates a difference and inverts a ratio, cautious or not" (drawn: Rows) {
  cautious = each(false, true)
  rows: List<Row> = if cautious { at_least_two(drawn) } else { drawn }
  for call in calls_for([:difference, :ratio], cautious) {
    (found, opposite) = (call.make(rows, 0.95), call.make(swapped(rows), 0.95))
    if call.measure == :difference {
      expect has_limits(opposite, -found.upper, -found.lower)
    } else {
      expect has_limits(opposite, 1.0 / found.upper, 1.0 / found.lower)
    }
  }
}

fn other_outcome(sample: Proportion) -> Proportion {
  Proportion(sample.trials - sample.events, sample.trials)
}

test "counting the other outcome negates a difference, however narrow its interval" (rows: Rows) {
  pairs = rows.map(row => row.proportions())
  found = intervals.standardized_difference(pairs)
  negated = intervals.standardized_difference(pairs.map(pair => StratumPair {
    ..pair,
    first: other_outcome(pair.first),
    second: other_outcome(pair.second),
  }))

  expect negated.estimate == -found.estimate and has_limits(negated, -found.upper, -found.lower)
  StratumPair { first, second, .. } = pairs[0]
  alone = intervals.difference(other_outcome(first), other_outcome(second))
  expect has_limits(intervals.difference(first, second), -alone.upper, -alone.lower)
}

test "the unit of exposure only scales the limits, out to the smallest and the largest" {
  (x, y) = (each(0, 1, most), each(0, 3))
  (unit, level) = (each(1e-280, 1e280), each(0.01, highest_level))
  alone = intervals.single(Rate(x, 1.0), level)
  expect has_limits(intervals.single(Rate(x, unit), level), alone.lower / unit, alone.upper / unit)
  apart = intervals.difference(Rate(x, 1.0), Rate(y, 1.0), level)
  scaled = intervals.difference(Rate(x, unit), Rate(y, unit), level)
  expect has_limits(scaled, apart.lower / unit, apart.upper / unit)
  times = intervals.ratio(Rate(x, 1.0), Rate(y, 1.0), level)
  expect has_limits(intervals.ratio(Rate(x, unit), Rate(y, unit), level), times.lower, times.upper)
}

test "a ratio that no F64 can hold still lies between its limits" {
  (fast, slow) = (Rate(5, 1e-280), Rate(5, 1e280))
  expect has_limits(intervals.ratio(fast, slow), F64.max_value(), F64.infinity())
  expect has_limits(intervals.ratio(slow, fast), 0.0, 0.0.nextafter(1.0))
}

test "a bound runs from the end of the range to a limit of the interval with twice its error" (
  call: Call,
  rows: Rows,
) {
  level = each(0.505, 0.95, highest_level)
  both = call.make(rows, 2.0 * level - 1.0, :two_sided)
  (at_most, at_least) = (call.make(rows, level, :upper_bound), call.make(rows, level, :lower_bound))
  expect (at_least.lower, at_most.upper) == (both.lower, both.upper)
  expect (at_most.lower, at_least.upper) == call.range()
  expect at_most.sides == :upper_bound and at_least.sides == :lower_bound
  for found in [at_most, at_least] {
    expect found.estimate == both.estimate and found.method == both.method and found.level == level
  }
}

// An exact bound at a half or under takes seconds for the largest counts, so they have their own
// test, and a drawn single sample has up to a billion events.
fn quick_rows(call: Call, rows: [Row]) -> List<Row> {
  rows.map(row => if call.is_single() { Row { ..row, first: row.first.comparable() } } else { row })
}

test "the largest single samples get an exact bound at a half" {
  set_time_limit(120s)
  call = Call { measure: :total, has_strata: false, is_rate: each(false, true), cautious: false }
  cell = Cell { a: if call.is_rate { most } else { most / 2 }, b: most, exponent: 0 }
  found = call.make([Row { first: cell, second: cell, exponent: 0 }], 0.5, :upper_bound)
  expect found.method.is_exact and has_limits(found, 0.0, found.estimate)
}

test "a bound at a half or under is the cautious one for a single sample, and otherwise refused" (
  call: Call,
  drawn_rows: Rows,
) {
  rows = quick_rows(call, drawn_rows)
  (level, sides) = (each(0.5, 0.3, 0.01, 1e-300), each(Sides.upper_bound, Sides.lower_bound))
  (plain, cautious) = (Call { ..call, cautious: false }, Call { ..call, cautious: true })
  if call.is_single() {
    expect plain.make(rows, level, sides) == cautious.make(rows, level, sides)
  } else {
    expect plain.make(rows, level, sides) fails :low_score_bound(_)
  }
}

test "a bound closes in on its estimate as the level falls, but never passes it" (
  drawn: Call,
  drawn_rows: Rows,
) {
  // The other calls are refused at these levels, unless they're cautious.
  call = Call { ..drawn, cautious: drawn.cautious or not drawn.is_single() }
  rows = quick_rows(call, drawn_rows)
  sides = each(Sides.upper_bound, Sides.lower_bound)
  var wide = call.make(rows, 0.6, sides)
  for level in [0.5, 0.3, 0.01, 1e-300] {
    narrow = call.make(rows, level, sides)
    expect wide.lower <= narrow.lower <= narrow.estimate <= narrow.upper <= wide.upper
    expect narrow.lower < narrow.upper
    wide = narrow
  }
}

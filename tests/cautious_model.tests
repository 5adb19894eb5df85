// Cautious limits against a slow, plain reading of their definition, which shares no code with the
// package. It adds up series for the tails, and integrates on an even grid.

import intervals { Interval, Proportion, Rate, Sides, Stratum, StratumPair }
import math { sum_of }
import ../study/chances { binomial_chance }
import ./helpers { compare_cautiously, compare_strata_cautiously, first_side, infinity }

// A gamma has a shape and a scale.
type Law = constant(F64) | beta(Int, Int) | gamma(F64, F64)

fn Law.density(self, x: F64) -> F64 {
  match self {
    :constant(_) => panic("a constant has no density")
    :beta(a, b) => F64(a + b - 1) * binomial_chance(a - 1, a + b - 2, x)
    :gamma(shape, scale) => (shape * (x / scale).ln() - x / scale - shape.ln_gamma()).exp() / x
  }
}

// Next to nothing lies above this.
fn Law.top(self) -> F64 {
  match self {
    :constant(value) => value
    :beta(_, _) => 1.0
    :gamma(shape, scale) => (3.0 * shape + 40.0) * scale
  }
}

fn Law.below(self, x: F64) -> F64 {
  if x <= 0.0 { return 0.0 }
  if x >= @top() { return 1.0 }
  var sum = 0.0
  match self {
    :constant(_) => {}
    :beta(a, b) => for k in a..a + b { sum += binomial_chance(k, a + b - 1, x) }
    :gamma(shape, scale) => {
      var term = @density(x) * x / shape, divisor = shape
      while term > sum * 1e-17 {
        sum += term
        divisor += 1.0
        term *= x / scale / divisor
      }
    }
  }

  sum
}

// The chance that x < offset + slope * y.
fn chance(x: Law, y: Law, offset: F64, slope: F64) -> F64 {
  if y is :constant(value) { return x.below(offset + slope * value) }
  low = max(0.0, -offset / slope)
  high = min(y.top(), (x.top() - offset) / slope)
  var sum = 1.0 - y.below(high)
  if low >= high { return sum }

  // The grid is even in the log odds of the way from `low` to `high`.
  for step in -320..=320 {
    way = 1.0 / (1.0 + (F64(step) / 8.0).exp())
    value = low + way * (high - low)
    sum += y.density(value) * x.below(offset + slope * value) * (high - low) * way * (1.0 - way)
      / 8.0
  }

  sum
}

data Laws { lower: Law, upper: Law }

fn proportion_laws(sample: Proportion) -> Laws {
  (x, n) = (sample.events, sample.trials)
  Laws {
    lower: if x == 0 { :constant(0.0) } else { :beta(x, n - x + 1) },
    upper: if x == n { :constant(1.0) } else { :beta(x + 1, n - x) },
  }
}

fn rate_laws(strata: [Stratum<Rate>]) -> Laws {
  weight = sum_of(strata, each => each.weight)
  terms = strata.map(each => (each.weight / weight / each.sample.exposure, F64(each.sample.events)))
  m = terms.map(((c, _)) => c).max() else panic("there's a stratum")
  y = sum_of(terms, ((c, events)) => c * events)
  v = sum_of(terms, ((c, events)) => c * c * events)
  Laws {
    lower: if y == 0.0 { :constant(0.0) } else { :gamma(y * y / v, v / y) },
    upper: :gamma((y + m) * (y + m) / (v + m * m), (v + m * m) / (y + m)),
  }
}

// Says whether the true limits are within a tenth of the promised millionth, of `unit` or else of
// their size. Each function gives the chance below a value. rules.tests checks a bound's open side.
fn has_quantiles(
  found: Interval,
  unit: F64?,
  lower: pure fn(F64) -> F64,
  upper: pure fn(F64) -> F64,
) -> Bool {
  Interval { estimate, level, sides, .. } = found
  tail = if sides == :two_sided { (1.0 - level) / 2.0 } else { 1.0 - level }
  has_lower = found.lower == estimate or is_quantile(found.lower, unit, tail, lower)
  has_upper = found.upper == estimate or is_quantile(found.upper, unit, 1.0 - tail, upper)

  // A bound whose quantile is past the estimate stops next to that.
  match sides {
    :two_sided => has_lower and has_upper
    :lower_bound =>
      has_lower or (lower(estimate) < tail and found.lower == estimate.nextafter(-infinity))
    :upper_bound =>
      has_upper or (upper(estimate) > level and found.upper == estimate.nextafter(infinity))
  }
}

// A difference is judged by its width. A bound has none to speak of, so it takes its distance from
// the estimate.
fn error_unit(found: Interval) -> F64 {
  match found.sides {
    :two_sided => found.upper - found.lower
    :lower_bound => found.estimate - found.lower
    :upper_bound => found.upper - found.estimate
  }
}

fn is_quantile(limit: F64, unit: F64?, fraction: F64, below: pure fn(F64) -> F64) -> Bool {
  error = 1e-7 * (unit else limit)
  below(limit - error) <= fraction <= below(limit + error)
}

fn expect_melded(found: (Interval, Interval), first: Laws, second: Laws) {
  (apart, times) = found
  expect has_quantiles(
    apart,
    error_unit(apart),
    value => chance(first.lower, second.upper, value, 1.0),
    value => chance(first.upper, second.lower, value, 1.0),
  )

  if first.lower is :constant(_) and second.lower is :constant(_) {
    expect times.lower == 0.0 and times.upper == infinity
    return
  }

  expect has_quantiles(
    times,
    none,
    value => chance(first.lower, second.upper, 0.0, value),
    value => 1.0 - chance(second.lower, first.upper, 0.0, 1.0 / value),
  )
}

const levels = [0.01, 0.5, 0.95, 0.999999]

type LevelIndex = Int where 0 <= it < 4
type Few = Int where 0 <= it <= 8
data Cell { events: Few, size: Few }
data Row { first: Cell, second: Cell, weight: Few }
type Rows = List<Row> where 1 <= it.size <= 3

fn Cell.proportion(self) -> Proportion { Proportion(@events, max(@events + @size, 1)) }
fn Cell.rate(self) -> Rate { Rate(@events, 3.0.powi(@size - 4)) }

test "two proportions get the limits that the definition gives" (a: Cell, b: Cell, at: LevelIndex) {
  (first, second) = (a.proportion(), b.proportion())
  found = compare_cautiously(first, second, levels[at], each(Sides.all))
  expect_melded(found, proportion_laws(first), proportion_laws(second))
}

test "rates get the limits that the definition gives, with or without strata" (
  rows: Rows,
  at: LevelIndex,
) {
  pairs = rows.map(row => StratumPair {
    first: row.first.rate(),
    second: row.second.rate(),
    weight: F64(row.weight + 1),
  })

  firsts = first_side(pairs)
  first = rate_laws(firsts)
  second = rate_laws(pairs.map(pair => Stratum { sample: pair.second, weight: pair.weight }))
  sides = each(Sides.all)
  expect_melded(compare_strata_cautiously(pairs, levels[at], sides), first, second)
  total = intervals.standardized(firsts, levels[at], cautious: true, sides: sides)
  expect has_quantiles(
    total,
    none,
    value => first.lower.below(value),
    value => first.upper.below(value),
  )
}

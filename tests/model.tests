// Slow, plain score tests, which share no code with the package. Each searches for the likeliest
// values that agree with a hypothesis, and adds up each count's squared error over its variance.

import math { sum_of }

// `size` is a number of trials if `is_binomial`, and otherwise an exposure.
pub data Count { events: F64, size: F64, is_binomial: Bool }

// The derivative of the log-likelihood.
fn Count.score(self, value: F64) -> F64 {
  gain = if @events == 0.0 { 0.0 } else { @events / value.abs() }
  if not @is_binomial { return gain - @size }
  if @events == @size { gain } else { gain - (@size - @events) / (1.0 - value).abs() }
}

fn Count.chi_squared(self, value: F64) -> F64 {
  error = @events / @size - value
  if error == 0.0 { return 0.0 }
  variance = if @is_binomial { value * (1.0 - value) / @size } else { value / @size }
  error * error / variance
}

// The chi-squared statistic for the hypothesis that a = offset + slope * b, with a positive slope.
pub fn statistic(a: Count, b: Count, offset: F64, slope: F64) -> F64 {
  var low = max(0.0, -offset / slope)
  var high = if a.is_binomial { min(1.0, (1.0 - offset) / slope) } else { 1e12 }
  for _ in 0..150 {
    middle = (low + high) / 2.0
    is_rising = slope * a.score(offset + slope * middle) + b.score(middle) > 0.0
    if is_rising { low = middle } else { high = middle }
  }

  chi_squared = a.chi_squared(offset + slope * low) + b.chi_squared(low)
  n = a.size + b.size
  if a.is_binomial { chi_squared * (n - 1.0) / n } else { chi_squared }
}

// One count in a weighted sum. Its coefficient can be negative, but not 0. If it has one trial,
// `unlike` is the fraction of its side's one-trial counts that came out the other way.
pub data Term { count: Count, coefficient: F64, factor: F64 = 1.0, unlike: F64 = 0.0 }

// The variance that the test gives this count at `value`, as a multiple of the plain one.
fn Term.inflation(self, value: F64) -> F64 {
  if @unlike == 0.0 { return @factor }
  error = (@count.events - value).abs()
  @factor * (1.0 + @unlike * (1.0 - error) / error)
}

// The chi-squared statistic for the hypothesis that the terms' true values add up to `target`.
pub fn sum_statistic(terms: [Term], target: F64) -> F64 {
  var low = -1e15, high = 1e15
  for _ in 0..120 {
    middle = (low + high) / 2.0
    if fit(terms, middle).sum > target { low = middle } else { high = middle }
  }

  // A rate without events leaps from 0 at one multiplier, so the fit can lie between these two.
  (over, under) = (fit(terms, low), fit(terms, high))
  (over.chi_squared * (target - under.sum) + under.chi_squared * (over.sum - target))
    / (over.sum - under.sum)
}

data Fit { sum: F64, chi_squared: F64 }

// At the likeliest values for a given sum, each count's score is one multiple of its coefficient.
fn fit(terms: [Term], multiplier: F64) -> Fit {
  var sum = 0.0, chi_squared = 0.0
  for term in terms {
    value = term.value_with_score(multiplier * term.coefficient)
    sum += term.coefficient * value
    chi_squared += term.count.chi_squared(value) / term.inflation(value)
  }

  Fit { sum, chi_squared }
}

fn Term.value_with_score(self, score: F64) -> F64 {
  var low = 0.0, high = if @count.is_binomial { 1.0 } else { 1e12 }
  for _ in 0..120 {
    middle = (low + high) / 2.0
    if @count.score(middle) / @inflation(middle) > score { low = middle } else { high = middle }
  }

  low
}

fn Term.variance(self) -> F64 { @coefficient.powi(2) / @count.size }

fn variance_of(terms: [Term]) -> F64 { sum_of(terms, term => term.variance()) }

// Returns one side's terms with the package's corrections for small samples, in a test of `all`.
// Those have no other source, so this can only restate them, and tiny_strata.tests judges them.
pub fn corrected(side: [Term], all: [Term]) -> List<Term> {
  if not side[0].count.is_binomial { return copy side }
  whole = variance_of(all)
  pool = side.filter(term => term.count.size == 1.0)
  pooled = variance_of(pool)
  pool_size = 1.0 / sum_of(pool, term => (term.variance() / pooled).powi(2))
  side.map(term => {
    n = term.count.size
    if n > 1.0 {
      return Term { ..term, factor: n / (n - 1.0 + term.variance() / whole) }
    }

    factor = min(pool_size / (pool_size - 1.0 + pooled / whole), 2.0)
    unlike = variance_of(pool.filter(other => other.count.events != term.count.events)) / pooled
    Term { ..term, factor, unlike }
  })
}

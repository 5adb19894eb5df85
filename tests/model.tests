// Slow, plain score tests, which share no code with the package. Each searches for the likeliest
// values that agree with a hypothesis, and adds up each count's squared error over its variance.

import math { sum_of }

// `size` is a number of trials if `is_binomial`, and otherwise an exposure.
pub data Count { events: F64, size: F64, is_binomial: Bool }

// The derivative of the log-likelihood.
fn Count.score(self, value: F64) -> F64 {
  gain = if @events == 0.0 { 0.0 } else { @events / value.abs() }
  if not @is_binomial { return gain - @size }
  if @events == @size { gain } else { gain - (@size - @events) / (1.0 - value).abs() }
}

fn Count.chi_squared(self, value: F64) -> F64 {
  error = @events / @size - value
  if error == 0.0 { return 0.0 }
  variance = if @is_binomial { value * (1.0 - value) / @size } else { value / @size }
  error * error / variance
}

// The chi-squared statistic for the hypothesis that a = offset + slope * b, with a positive slope.
pub fn statistic(a: Count, b: Count, offset: F64, slope: F64) -> F64 {
  var low = max(0.0, -offset / slope)
  var high = if a.is_binomial { min(1.0, (1.0 - offset) / slope) } else { 1e12 }
  for _ in 0..150 {
    middle = (low + high) / 2.0
    is_rising = slope * a.score(offset + slope * middle) + b.score(middle) > 0.0
    if is_rising { low = middle } else { high = middle }
  }

  chi_squared = a.chi_squared(offset + slope * low) + b.chi_squared(low)
  n = a.size + b.size
  if a.is_binomial { chi_squared * (n - 1.0) / n } else { chi_squared }
}

// One count in a weighted sum. Its coefficient can be negative, but not 0.
pub data Term { count: Count, coefficient: F64 }

// The chi-squared statistic for the hypothesis that the terms' true values add up to `target`.
pub fn sum_statistic(terms: [Term], target: F64) -> F64 {
  var low = -1e15, high = 1e15
  for _ in 0..120 {
    middle = (low + high) / 2.0
    if fit(terms, middle).sum > target { low = middle } else { high = middle }
  }

  // A rate without events leaps from 0 at one multiplier, so the fit can lie between these two.
  (over, under) = (fit(terms, low), fit(terms, high))
  (over.chi_squared * (target - under.sum) + under.chi_squared * (over.sum - target))
    / (over.sum - under.sum)
}

data Fit { sum: F64, chi_squared: F64 }

// At the likeliest values for a given sum, each count's score is one multiple of its coefficient.
fn fit(terms: [Term], multiplier: F64) -> Fit {
  var sum = 0.0, chi_squared = 0.0
  for Term { count, coefficient } in terms {
    value = count.value_with_score(multiplier * coefficient)
    sum += coefficient * value
    chi_squared += count.chi_squared(value)
  }

  Fit { sum, chi_squared }
}

fn Count.value_with_score(self, score: F64) -> F64 {
  var low = 0.0, high = if @is_binomial { 1.0 } else { 1e12 }
  for _ in 0..120 {
    middle = (low + high) / 2.0
    if @score(middle) > score { low = middle } else { high = middle }
  }

  low
}

// The package's small-sample factor has no other source, so this can only restate it.
pub fn small_sample_factor(terms: [Term]) -> F64 {
  if not terms[0].count.is_binomial { return 1.0 }
  whole = sum_of(terms, term => term.coefficient.powi(2) / term.count.size)
  lost = sum_of(terms, term => {
    leverage = term.coefficient.powi(2) / term.count.size / whole
    leverage * (1.0 - leverage) / term.count.size
  })

  1.0 / (1.0 - lost)
}

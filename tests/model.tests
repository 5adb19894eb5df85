// A slow, plain score test for two samples, which shares nothing with the package. It searches for
// the likeliest pair of values on a line, and divides the squared error by its variance there.

// `size` is a number of trials if `is_binomial`, and otherwise an exposure.
pub data Count { events: F64, size: F64, is_binomial: Bool }

// The derivative of the log-likelihood.
fn Count.score(self, value: F64) -> F64 {
  gain = if @events == 0.0 { 0.0 } else { @events / value.abs() }
  if not @is_binomial { return gain - @size }
  if @events == @size { gain } else { gain - (@size - @events) / (1.0 - value).abs() }
}

fn Count.variance(self, value: F64) -> F64 {
  if @is_binomial { value * (1.0 - value) / @size } else { value / @size }
}

// The chi-squared statistic for the hypothesis that a = offset + slope * b, with a positive slope.
pub fn statistic(a: Count, b: Count, offset: F64, slope: F64) -> F64 {
  var low = max(0.0, -offset / slope)
  var high = if a.is_binomial { min(1.0, (1.0 - offset) / slope) } else { 1e12 }
  for _ in 0..150 {
    middle = (low + high) / 2.0
    is_rising = slope * a.score(offset + slope * middle) + b.score(middle) > 0.0
    if is_rising { low = middle } else { high = middle }
  }

  error = a.events / a.size - offset - slope * b.events / b.size
  variance = a.variance(offset + slope * low) + slope * slope * b.variance(low)
  n = a.size + b.size
  error * error / if a.is_binomial { variance * n / (n - 1.0) } else { variance }
}

// Exact tail probabilities of the Poisson and binomial distributions, for counts of any size.
//
// Each function gives the tail that lies on the far side of the count from the mean. That's the
// only one that a confidence limit needs, and the one whose continued fraction converges quickly.

import math { tau }

// The slowest fraction, for the largest Int at its own mean, takes about 30 million terms.
const max_terms = 1_000_000_000

// From here on, the terms of Stirling's series that we use are accurate to the last digit.
const stirling_from = 40.0

// The chance of `count` or more Poisson events, for a mean from 0 to `count`.
pub fn poisson_at_least(count: Int, mean: F64) -> F64 {
  if count == 0 { return 1.0 }
  k = F64(count)
  distance = (k - mean).abs()
  gamma_kernel(k, mean) / continued_fraction(distance, m => (m * mean, distance + m))
}

// The chance of `count` or fewer Poisson events, for a mean from `count` to infinity.
pub fn poisson_at_most(count: Int, mean: F64) -> F64 {
  k = F64(count)
  if count == 0 { return (-mean).exp() }
  kernel = gamma_kernel(k + 1.0, mean)
  if kernel == 0.0 { return 0.0 }
  distance = (mean - k).abs()
  kernel / continued_fraction(distance, m => (m * (k + 1.0 - m), distance + 2.0 * m))
}

// The chance of `count` or more events in `trials`, for a chance `p` from 0 to `count / trials`.
// The caller passes `q = 1 - p` too, since working that out here would lose a tiny one's digits.
//
// The fraction is that of DiDonato and Morris (ACM TOMS 18, 1992, p. 360) for the incomplete beta.
pub fn binomial_at_least(count: Int, trials: Int, p: F64, q: F64) -> F64 {
  require 0 <= count <= trials

  if count == 0 or q == 0.0 { return 1.0 }
  a = F64(count)

  // The fraction's rounding could hide how near this is to 1, which a bound at a low level needs.
  if count == trials and a * q < 0.25 { return (a * (-q).log1p()).exp() }
  b = F64(trials - count) + 1.0
  sum = a + b
  kernel = gamma_kernel(a, sum * p) * gamma_kernel(b, sum * q) / gamma_kernel(sum, sum)
  distance = (a * q - (b - 1.0) * p).abs() + q
  kernel / continued_fraction(a * distance / (a + 1.0), m => {
    odd = a + 2.0 * m - 1.0
    part = m * (b - m) * p / odd
    numerator = part * p * (a + m - 1.0) * (sum + m - 1.0) / odd
    (numerator, m + part + (a + m) * (distance + m * (1.0 + q)) / (odd + 2.0))
  })
}

// Returns x^shape * e^-x / gamma(shape), for a shape of at least 1. It's arranged as in Loader's
// "Fast and accurate computation of binomial probabilities", so that no huge logarithms cancel.
fn gamma_kernel(shape: F64, x: F64) -> F64 {
  if x == F64.infinity() { return 0.0 }
  excess = (x - shape) / shape
  log_ratio = if excess > -0.5 { excess.log1p() } else { (x / shape).ln() }
  (shape / tau).sqrt() * (shape * (log_ratio - excess) - stirling_error(shape)).exp()
}

// What Stirling's formula leaves out of the logarithm of gamma(x).
fn stirling_error(x: F64) -> F64 {
  if x < stirling_from {
    return x.ln_gamma() - ((x - 0.5) * x.ln() - x + tau.ln() / 2.0)
  }

  r = 1.0 / (x * x)
  (1.0 / 12.0 - r * (1.0 / 360.0 - r * (1.0 / 1260.0 - r / 1680.0))) / x
}

// Returns first + a1 / (b1 + a2 / (b2 + …)), where `term(m)` is (am, bm). This is Steed's method,
// whose corrections shrink all the way to zero, so rounding can't keep it from stopping.
fn continued_fraction(first: F64, term: pure fn(F64) -> (F64, F64)) -> F64 {
  (a1, b1) = term(1.0)
  var ratio = 1.0 / b1, correction = a1 / b1, total = first + correction
  for m in 2..=max_terms {
    if correction.abs() <= total * F64.epsilon() { return total }
    (a, b) = term(F64(m))
    next_ratio = 1.0 / (b + a * ratio)
    correction *= -a * ratio * next_ratio
    total += correction
    ratio = next_ratio
  }

  panic("a tail's continued fraction converges")
}

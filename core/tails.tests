type SmallCount = Int where 0 <= it <= 150
type Percent = Int where 1 <= it <= 100

fn has_11_digits(found: F64, sum: F64) -> Bool { found.is_near(sum, 1e-11 * sum + 1e-300) }

fn ln_factorial(n: Int) -> F64 { F64(n + 1).ln_gamma() }

fn poisson_sum(from: Int, to: Int, mean: F64) -> F64 {
  var total = 0.0
  for k in from..=to { total += (F64(k) * mean.ln() - mean - ln_factorial(k)).exp() }
  total
}

fn binomial_sum(from: Int, trials: Int, p: F64) -> F64 {
  var total = 0.0
  for k in from..=trials {
    ln_ways = ln_factorial(trials) - ln_factorial(k) - ln_factorial(trials - k)
    total += (ln_ways + F64(k) * p.ln()).exp() * (1.0 - p).powi(trials - k)
  }

  total
}

test "Poisson tails match the sums of their terms" (count: SmallCount, percent: Percent) {
  fraction = F64(percent) / 100.0
  low = max(F64(count), 0.001) * fraction
  high = max(F64(count), 0.001) / fraction
  expect has_11_digits(poisson_at_least(count, low), poisson_sum(count, count + 200, low))
  expect has_11_digits(poisson_at_most(count, high), poisson_sum(0, count, high))
}

test "a binomial tail matches the sum of its terms" (
  extra: SmallCount,
  others: SmallCount,
  percent: Percent,
) {
  count = extra + 1
  trials = count + others
  p = F64(count * percent) / F64(trials * 100)
  expect has_11_digits(binomial_at_least(count, trials, p, 1.0 - p), binomial_sum(count, trials, p))
}

test "tails are 0 or 1 at the ends of their ranges" {
  expect binomial_at_least(1, 1, 1.0, 0.0) == 1.0
  expect poisson_at_least(3, 0.0) == 0.0
  expect poisson_at_most(each(0, 3), each(F64.max_value(), F64.infinity())) == 0.0
  expect binomial_at_least(3, 5, 0.0, 1.0) == 0.0
}

test "a huge count's tail at its own mean is a half, plus a known part of one term" {
  count = 1_000_000_000_000
  term = 1.0 / (tau * F64(count)).sqrt()

  // Rounding the mean to an F64 can move a tail by about this much, so it's as good as tails get.
  tolerance = 2.0 * term * F64(count) * F64.epsilon()
  expect poisson_at_least(count, F64(count)).is_near(0.5 + term / 3.0, tolerance)
  expect poisson_at_most(count, F64(count)).is_near(0.5 + term * 2.0 / 3.0, tolerance)
  expect binomial_at_least(count, 2 * count, 0.5, 0.5).is_near(0.5 + term / 2.0.sqrt(), tolerance)
}

test "the slowest fractions converge, for the largest counts at their own means" {
  most = Int.max_value()
  expect poisson_at_least(most, F64(most)).is_near(0.5, 1e-6)
  expect poisson_at_most(most, F64(most)).is_near(0.5, 1e-6)
  expect binomial_at_least(most / 2, most, 0.5, 0.5).is_near(0.5, 1e-6)
}

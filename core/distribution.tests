import ./tails

type Count = Int where 1 <= it <= 1_000_000
type Percent = Int where 0 <= it <= 100

fn has_9_digits(found: F64, expected: F64) -> Bool {
  found.is_near(expected, 1e-9 * expected + 1e-24)
}

// A factor that takes a count up to eight standard deviations from its mean.
fn stretch(count: Count, percent: Percent) -> F64 {
  (0.08 * F64(percent) / F64(count).sqrt()).exp()
}

test "a gamma distribution has the Poisson tails" (count: Count, percent: Percent) {
  k = F64(count)
  (low, high) = (k / stretch(count, percent), k * stretch(count, percent))
  expect has_9_digits(gamma(k, k).chance_below(constant(low)), tails.poisson_at_least(count, low))
  above = constant(high).chance_below(gamma(k + 1.0, k + 1.0))
  expect has_9_digits(above, tails.poisson_at_most(count, high))
}

test "a beta distribution has the binomial tails" (count: Count, b: Count, percent: Percent) {
  trials = count + b - 1
  p = F64(count) / (F64(count) + F64(b) * stretch(min(count, b), percent))
  found = beta(F64(count), F64(b)).chance_below(constant(p))
  expect has_9_digits(found, tails.binomial_at_least(count, trials, p, 1.0 - p))
}

test "a gamma of any shape is below an exponential as often as its Laplace transform says" {
  (shape, mean) = (each(1.0, 1.01, 1.5, 2.5, 1e3, 1e9), each(1e-9, 0.1, 1.0, 30.0))
  (first, second) = (gamma(shape, mean), gamma(1.0, 1.0))
  expected = (-shape * (mean / shape).log1p()).exp()
  expect has_9_digits(first.chance_below(second), expected)
  expect has_9_digits(first.chance_below(second, :plus(-2.0)), expected * (-2.0).exp())
  expect has_9_digits(first.chance_below(gamma(1.0, 1e-200), :times(1e200)), expected)
}

test "two uniform distributions give the areas of triangles, in spite of their corners" {
  uniform = beta(1.0, 1.0)
  size = each(1e-4, 0.3, 0.999)
  expect has_9_digits(uniform.chance_below(uniform, :plus(size - 1.0)), size * size / 2.0)
  expect has_9_digits(uniform.chance_below(uniform, :plus(1.0 - size)), 1.0 - size * size / 2.0)
  expect has_9_digits(uniform.chance_below(uniform, :times(size)), size / 2.0)
  expect has_9_digits(uniform.chance_below(uniform, :times(1.0 / size)), 1.0 - size / 2.0)
}

test "betas next to 1 keep their digits" {
  expect has_9_digits(beta(3e18, 1.0).chance_below(beta(1e18, 1.0)), 0.25)
}

test "a shape of 0 makes a constant" {
  uniform = beta(1.0, 1.0)
  expect has_9_digits(
    each(beta(0.0, 5.0), gamma(0.0, 0.0)).chance_below(uniform, :plus(-0.25)),
    0.75,
  )
  expect has_9_digits(uniform.chance_below(beta(5.0, 0.0), :times(0.25)), 0.25)
}

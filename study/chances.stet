// The chance of each count, given the truth.

pub fn binomial_chance(events: Int, trials: Int, p: F64) -> F64 {
  ways = F64(trials + 1).gamma() / F64(events + 1).gamma() / F64(trials - events + 1).gamma()
  ways * p.powi(events) * (1.0 - p).powi(trials - events)
}

pub fn poisson_chance(events: Int, mean: F64) -> F64 {
  if events == 0 { return (-mean).exp() }
  (F64(events) * mean.ln() - mean - F64(events + 1).ln_gamma()).exp()
}

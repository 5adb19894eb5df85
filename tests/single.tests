import intervals { Proportion, Rate, single }
import ./helpers { agree, rounds_to }

const z = 1.959963984540054

test "Wilson limits match Newcombe's (Statistics in Medicine 17, 1998, p. 857)" {
  expect rounds_to(single(Proportion(81, 263)), 0.2553, 0.3662, 4)
  expect rounds_to(single(Proportion(15, 148)), 0.0624, 0.1605, 4)
  expect rounds_to(single(Proportion(0, 20)), 0.0, 0.1611, 4)
  expect rounds_to(single(Proportion(1, 29)), 0.0061, 0.1718, 4)
}

test "Wilson limits match their closed form" (events: u32, others: u32) {
  if events == 0 and others == 0 { return }
  x = F64(events)
  n = x + F64(others)
  sum = x + z * z / 2.0 + z * (x * (n - x) / n + z * z / 4.0).sqrt()
  found = single(Proportion(events, Int(events) + others))
  expect found.method == :wilson and found.estimate == x / n
  expect agree(found.lower, x * x / (n * sum)) and agree(found.upper, sum / (n + z * z))
}

test "Poisson score limits match their closed form" (events: u32) {
  x = F64(events)
  exposure = each(1e-200, 12.5, 1e200)
  sum = x + z * z / 2.0 + z * (x + z * z / 4.0).sqrt()
  found = single(Rate(events, exposure))
  expect found.method == :poisson_score and found.estimate == x / exposure
  expect agree(found.lower, x * x / sum / exposure) and agree(found.upper, sum / exposure)
}

test "an interval has the level that was asked for, and contains its limits" {
  found = single(Proportion(3, 40), level: 0.9)
  expect found.level == 0.9
  expect found.contains(found.lower) and found.contains(found.upper)
  expect not found.contains(each(0.0, 0.5, F64.nan()))
}

test "impossible input is refused with a reason" {
  expect Proportion(-1, 5) fails :negative_events(-1)
  expect Proportion(0, 0) fails :bad_trials(0)
  expect Proportion(6, 5) fails :more_events_than_trials(6, 5)
  expect Rate(-1, 5.0) fails :negative_events(-1)
  expect single(Rate(1, 5.0), level: 95.0) fails :bad_level(_)
  expect Rate(0, each(0.0, -1.0, 1e-300, F64.infinity(), F64.nan())) fails :bad_exposure(_)
}

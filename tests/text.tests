// How an interval and its method print.

import big
import intervals { Method, Proportion, Rate, Sides, difference, ratio, single }
import ./calls { Call, Rows }

test "an interval prints with its level and its method" {
  expect single(Proportion(3, 40)).to_fixed(3)
    == "0.075 (95% CI 0.015 to 0.204, Clopper-Pearson exact)"
  unknown = ratio(Rate(0, 1.0), Rate(0, 2.0), level: 0.57)
  expect "{unknown}" == "1 (57% CI 0 to Infinity, Miettinen-Nurminen score)"
}

test "a bound prints just its own limit, rounded or not" {
  at_most = single(Proportion(3, 40), sides: :upper_bound)
  at_least = single(Proportion(3, 40), sides: :lower_bound)
  expect at_most.to_fixed(3) == "0.075 (95% upper bound 0.183, Clopper-Pearson exact)"
  expect at_least.to_fixed(3) == "0.075 (95% lower bound 0.020, Clopper-Pearson exact)"
  expect "{at_most}" == "0.075 (95% upper bound {at_most.upper}, Clopper-Pearson exact)"
  expect "{at_least}" == "0.075 (95% lower bound {at_least.lower}, Clopper-Pearson exact)"
}

test "a level keeps its decimals, and an estimate that's halfway rounds away from zero" {
  expect single(Proportion(1, 8), 0.999).to_fixed(2)
    == "0.13 (99.9% CI 0.00 to 0.74, Clopper-Pearson exact)"
  expect difference(Proportion(0, 8), Proportion(1, 8), 0.999).to_fixed(2)
    == "-0.13 (99.9% CI -0.69 to 0.52, Miettinen-Nurminen score)"
}

test "an upper bound that's negative is still rounded up" {
  expect difference(Rate(2, 8.0), Rate(30, 10.0), 0.975, sides: :upper_bound).to_fixed(2)
    == "-2.75 (97.5% upper bound -1.71, Miettinen-Nurminen score)"
}

test "a rounded bound passes a 5% test only if the bound does" {
  too_few = single(Proportion(0, 53), sides: :upper_bound)
  enough = single(Proportion(0, 59), sides: :upper_bound)
  expect too_few.to_fixed(2) == "0.00 (95% upper bound 0.06, Clopper-Pearson exact)"
  expect enough.to_fixed(2) == "0.00 (95% upper bound 0.05, Clopper-Pearson exact)"
}

test "rounding never shrinks an interval to a point" {
  expect single(Proportion(0, 10_000)).to_fixed(3)
    == "0.000 (95% CI 0.000 to 0.001, Clopper-Pearson exact)"
  expect single(Proportion(3, 40)).to_fixed(0) == "0 (95% CI 0 to 1, Clopper-Pearson exact)"
}

test "a limit of 1 or infinity doesn't move" {
  expect single(Proportion(25, 25)).to_fixed(3)
    == "1.000 (95% CI 0.862 to 1.000, Clopper-Pearson exact)"
  expect ratio(Proportion(3, 40), Proportion(0, 25)).to_fixed(3)
    == "Infinity (95% CI 0.513 to Infinity, Miettinen-Nurminen score)"
}

test "a number that rounds to zero has no minus sign" {
  expect difference(Proportion(0, 100_000), Proportion(9, 100_000)).to_fixed(3)
    == "0.000 (95% CI -0.001 to 0.000, Miettinen-Nurminen score)"
}

// A printed number, read back after adding `steps` to its last digit.
fn read_back(number: Str, places: Int, steps: Int = 0) -> F64 {
  if number.to_inf_or_nan() is some(infinite) { return infinite }
  units = big.Integer.parse_decimal(number.replace(".", "")) else panic("it's a number")
  "{units.add_int(steps)}e-{places}".to_float() else panic("it fits in an F64")
}

// Expects the nearest text that reads back as `limit` or beyond it, in the direction of `outward`.
fn expect_rounded_out(number: Str, limit: F64, places: Int, outward: Int) {
  (printed, sign) = (read_back(number, places), F64(outward))
  expect sign * printed >= sign * limit
  expect printed == limit or sign * read_back(number, places, -outward) < sign * limit
  expect number.starts_with("-") == (printed < 0.0)
  expect not limit.is_finite() or (number.cut('.').1 else "").size == places
  if printed == limit { expect number == limit.to_fixed(places) }
}

test "printed limits are the closest that enclose the real ones and the printed estimate" (
  call: Call,
  rows: Rows,
  sides: Sides,
) {
  found = call.make(rows, 0.95, sides)
  for places in 0..=100 {
    text = found.to_fixed(places)
    words = text.cut(',').0.words().list()
    estimate = read_back(words[0], places)
    expect estimate == read_back(found.estimate.to_fixed(places), places)
    expect words[0].starts_with("-") == (estimate < 0.0)
    if sides != :upper_bound {
      lower = words[if sides == :two_sided { 3 } else { 4 }]
      expect_rounded_out(lower, found.lower, places, -1)
      expect read_back(lower, places) <= estimate
    }

    if sides != :lower_bound {
      upper = words[words.size - 1]
      expect_rounded_out(upper, found.upper, places, 1)
      expect estimate <= read_back(upper, places)
    }
  }
}

fn columns(method: Method) -> (Text, Bool) { (method.title, method.is_exact) }

test columns {
  :clopper_pearson    => ("Clopper-Pearson exact", true)
  :garwood            => ("Garwood exact", true)
  :wilson             => ("Wilson score", false)
  :poisson_score      => ("Poisson score", false)
  :miettinen_nurminen => ("Miettinen-Nurminen score", false)
  :stratified_score   => ("stratified score", false)
  :fay_feuer          => ("Fay-Feuer gamma", false)
  :melded_exact       => ("melded exact", true)
  :melded_gamma       => ("melded gamma", false)
}

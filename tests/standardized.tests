import intervals { Proportion, Rate, Stratum, single, standardized }
import ./helpers { agree, has_limits }

fn weighing(weights: [F64]) -> List<Stratum<Rate>> {
  List.filled_by(weights.size, at => Stratum { sample: Rate(at + 2, 10.0), weight: weights[at] })
}

test "the estimate is the weighted mean, whatever the strata's own sizes" {
  found = standardized([
    Stratum { sample: Proportion(1, 10), weight: 3.0 },
    Stratum { sample: Proportion(500, 1000) },
  ])
  expect agree(found.estimate, 0.2) and found.method == :stratified_score
}

test "only the weights' relative sizes matter" {
  unit = each(1e-300, 7.0, 5e307)
  plain = standardized(weighing([1.0, 3.0]))
  expect has_limits(standardized(weighing([unit, 3.0 * unit])), plain.lower, plain.upper)
}

test "a stratum that weighs nothing is left out" {
  expect standardized(weighing([0.0, 4.0])) == single(Rate(3, 10.0), exact_below: 0)
}

test "rates that are weighted by their exposures give the pooled interval" (a: u8, b: u8, c: u8) {
  strata = [Rate(a, 0.5), Rate(b, 30.0), Rate(c, 900.0)].map(sample => Stratum {
    sample,
    weight: sample.exposure,
  })

  pooled = single(Rate(Int(a) + b + c, 930.5), exact_below: 0)
  expect has_limits(standardized(strata), pooled.lower, pooled.upper)
}

test "rounding doesn't move a total off 0 or 1" {
  count = each(1..30)
  nothing = standardized(List.filled(count, Stratum { sample: Proportion(0, 4) }))
  expect nothing.lower == 0.0 and nothing.estimate == 0.0 and nothing.upper > 0.0
  everything = standardized(List.filled(count, Stratum { sample: Proportion(4, 4) }))
  expect everything.lower < 1.0 and everything.estimate == 1.0 and everything.upper == 1.0
}

test "impossible weights are refused with a reason" {
  expect standardized(weighing([])) fails :no_strata
  expect standardized(weighing([0.0, 0.0])) fails :no_strata
  expect standardized(weighing([1e300, 1e-300])) fails :weight_underflows(1)
  expect standardized(weighing([1.0, each(-1.0, F64.infinity(), F64.nan())])) fails :bad_weight(1)
}

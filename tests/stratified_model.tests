// Compares the standardized calls with a plain score test, on generated strata.

import intervals { Proportion, Rate, StratumPair }
import math { sum_of }
import ./helpers { agree, critical_values, infinity, is_critical, standardize, tested_limits }
import ./model { Count, Term, corrected, sum_statistic }

data Cell { events: u8, others: u8 }
data Row { first: Cell, second: Cell, weight: u8 }
type Rows = List<Row> where it.size <= 5 and it.any(row => row.weight > 0)

fn Cell.trials(self) -> Int { max(Int(@events) + @others, 1) }
fn Cell.exposure(self) -> F64 { (F64(@others) + 0.5).powi(2) }
fn Cell.proportion(self) -> Proportion { Proportion(@events, @trials()) }
fn Cell.rate(self) -> Rate { Rate(@events, @exposure()) }

fn Row.proportions(self) -> StratumPair<Proportion> {
  StratumPair { first: @first.proportion(), second: @second.proportion(), weight: F64(@weight) }
}

fn Row.rates(self) -> StratumPair<Rate> {
  StratumPair { first: @first.rate(), second: @second.rate(), weight: F64(@weight) }
}

// One side of the rows as the model sees it: a sum whose coefficients add up to 1.
fn to_terms(rows: [Row], is_binomial: Bool, side: pure fn(Row) -> Cell) -> List<Term> {
  whole = sum_of(rows, row => F64(row.weight))
  rows.filter(row => row.weight > 0).map(row => {
    cell = side(row)
    size = if is_binomial { F64(cell.trials()) } else { cell.exposure() }
    count = Count { events: F64(cell.events), size, is_binomial }
    Term { count, coefficient: F64(row.weight) / whole }
  })
}

fn estimate(terms: [Term]) -> F64 {
  sum_of(terms, term => term.coefficient * term.count.events / term.count.size)
}

fn times(terms: [Term], factor: F64) -> List<Term> {
  terms.map(term => Term { ..term, coefficient: term.coefficient * factor })
}

fn expect_model_agrees(rows: [Row], is_binomial: Bool, level: F64, critical: F64) {
  (total, difference, ratio) = if is_binomial {
    standardize(rows.map(row => row.proportions()), level)
  } else {
    standardize(rows.map(row => row.rates()), level)
  }

  first = to_terms(rows, is_binomial, row => row.first)
  second = to_terms(rows, is_binomial, row => row.second)
  (a, b) = (estimate(first), estimate(second))
  most = if is_binomial { 1.0 } else { infinity }

  expect agree(total.estimate, a)
  for limit in tested_limits(total, 0.0, most) {
    expect is_critical(sum_statistic(corrected(first, first), limit), critical)
  }

  (left, right) = (corrected(first, first + second), corrected(second, first + second))
  expect difference.estimate.is_near(a - b, 1e-12 * (a + b))
  for limit in tested_limits(difference, -most, most) {
    expect is_critical(sum_statistic(left + times(right, -1.0), limit), critical)
  }

  if a == 0.0 and b == 0.0 {
    expect ratio.lower == 0.0 and ratio.estimate == 1.0 and ratio.upper == infinity
    return
  }

  expect agree(ratio.estimate, a / b)
  for limit in tested_limits(ratio, 0.0, infinity) {
    expect is_critical(sum_statistic(left + times(right, -limit), 0.0), critical)
  }
}

test "a plain score test starts to reject at the standardized limits" (
  rows: Rows,
  is_binomial: Bool,
) {
  (level, critical) = each(critical_values)
  expect_model_agrees(rows, is_binomial, level, critical)
}

test "a plain score test agrees on hundreds of sparse strata" {
  rows = List.filled_by(200, at => Row {
    first: Cell { events: u8(at % 3), others: u8(at % 5) },
    second: Cell { events: u8(at % 2), others: u8(at % 11) },
    weight: u8(at % 7),
  })

  expect_model_agrees(rows, each(true, false), 0.9, 2.7055434540954149)
}

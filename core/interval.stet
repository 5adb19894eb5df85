// The answer that every calculation gives, and the one way to make it.

import ./direction { Direction }
import ./level { Level, Sides }
import ./rounding
import ./search { first_rejected }

// An exact method covers the truth at least as often as its level says. A score method does so
// about as often, unless the counts are sparse. A gamma method usually covers at least as often,
// but can fall short. A score interval is usually the narrowest, but not always.
pub table Method     | is_exact: Bool | title: Str {
  clopper_pearson    | true           | "Clopper-Pearson exact"
  garwood            | true           | "Garwood exact"
  wilson             | false          | "Wilson score"
  poisson_score      | false          | "Poisson score"
  miettinen_nurminen | false          | "Miettinen-Nurminen score"
  stratified_score   | false          | "stratified score"
  fay_feuer          | false          | "Fay-Feuer gamma"
  melded_exact       | true           | "melded exact"
  melded_gamma       | false          | "melded gamma"
}

spec fn Method.is_exact_or_gamma(self) -> Bool { @is_exact or self is :fay_feuer | :melded_gamma }

pub type Interval {
  pub readonly estimate: F64,
  pub readonly lower: F64,
  pub readonly upper: F64,
  pub readonly level: F64,
  pub readonly method: Method,
  pub readonly sides: Sides,
}
  // An interval always contains its estimate, which also rules out NaN.
  claim @lower <= @estimate <= @upper

  // A bound at a level of a half or less comes from an exact or a gamma method. A score test would
  // reject everything beyond the estimate, however small the sample.
  claim if @sides != :two_sided and @level <= 0.5 { @method.is_exact_or_gamma() }

pub Interval is Equal

// Says whether `value` lies between the limits, or on one of them.
pub fn Interval.contains(self, value: F64) -> Bool { @lower <= value <= @upper }

// Describes the interval with its numbers rounded to `places` decimal places, as in
// "0.075 (95% CI 0.015 to 0.204, Clopper-Pearson exact)". A bound gives just its own limit, as in
// "0.075 (95% upper bound 0.183, Clopper-Pearson exact)".
//
// The estimate is rounded to the nearest, a lower limit down and an upper limit up, so the printed
// limits enclose the real ones.
pub fn Interval.to_fixed(self, places: Int) -> Text {
  require 0 <= places <= 100

  @describe(rounding.nearest(@estimate, places), (limit, direction) => {
    rounding.outward(limit, direction, places)
  })
}

Interval is Shown {
  fn text(self) -> Text { @describe("{@estimate}", (limit, _) => "{limit}") }
}

fn Interval.describe(self, estimate: Str, show: pure fn(F64, Direction) -> Text) -> Text {
  // This moves the decimal point, since multiplying would print 0.57 as 56.99999999999999%.
  (digits, exponent) = @level.decimal_digits() else panic("a level is finite")
  percent = F64.from_decimal(digits, exponent + 2)
  limits = match @sides {
    :two_sided => "CI {show(@lower, :below)} to {show(@upper, :above)}"
    :upper_bound => "upper bound {show(@upper, :above)}"
    :lower_bound => "lower bound {show(@lower, :below)}"
  }

  "{estimate} ({percent}% {limits}, {@method.title})"
}

// An estimate, and the least and the most that the true value could be.
pub data Quantity { least: F64, estimate: F64, most: F64 }

// The ratio of two quantities that can't be negative. Equal estimates have a ratio of 1, even at 0.
pub fn Quantity.over(self, other: Quantity) -> Quantity {
  claim result.least == 0.0 and result.most == F64.infinity()
  claim if 0.0 <= @estimate and 0.0 < other.estimate and other.estimate.is_finite() {
    result.estimate == @estimate / other.estimate
  }

  claim if 0.0 <= @estimate and other.estimate == 0.0 {
    result.estimate == if @estimate == 0.0 { 1.0 } else { F64.infinity() }
  }

  // The claims that an estimate isn't negative still allow -0, and dividing by that would give
  // minus infinity. `abs` changes nothing else.
  estimate = if @estimate == other.estimate { 1.0 } else { (@estimate / other.estimate).abs() }
  Quantity { least: 0.0, estimate, most: F64.infinity() }
}

// The interval has the quantity's estimate and stays in its range, and has some width on each side
// where that range leaves room.
internal spec fn Interval.is_around(self, quantity: Quantity) -> Bool {
  @estimate == quantity.estimate
    and quantity.least <= @lower <= @estimate <= @upper <= quantity.most
    and (@lower < @estimate or @estimate == quantity.least)
    and (@estimate < @upper or @estimate == quantity.most)
}

// The interval has the level and its sides, and runs to the end of the range where it has no limit.
internal spec fn Interval.is_at(self, level: Level, quantity: Quantity) -> Bool {
  @level == level.confidence
    and @sides == level.sides
    and (level.has_limit(:below) or @lower == quantity.least)
    and (level.has_limit(:above) or @upper == quantity.most)
}

// Returns the interval of the values around the estimate that a test doesn't reject.
pub fn invert(
  quantity: Quantity,
  level: Level,
  method: Method,
  rejects: pure fn(F64, Direction) -> Bool,
) -> Interval {
  proved require quantity.least <= quantity.estimate <= quantity.most
  proved require level.has_score_test() or method.is_exact_or_gamma()

  claim result.is_around(quantity) and result.method == method
  claim result.is_at(level, quantity)
  claim identical(result.lower, quantity.least) or rejects(result.lower, :below)
  claim identical(result.upper, quantity.most) or rejects(result.upper, :above)

  Quantity { least, estimate, most } = quantity
  var lower = least, upper = most
  if level.has_limit(:below) {
    lower = first_rejected(estimate, least, value => rejects(value, :below))
  }

  if level.has_limit(:above) {
    upper = first_rejected(estimate, most, value => rejects(value, :above))
  }

  Interval { estimate, lower, upper, level: level.confidence, method, sides: level.sides }
}

import intervals { Interval, Rate, Sample, Sides, Stratum, StratumPair }

pub const infinity = F64.infinity()
pub const highest_level = 1.0 - F64.epsilon() / 2.0

// Levels, each with its critical value of chi-squared, which is mpmath's 2 * erfinv(level)^2.
pub const critical_values = [
  (0.01, 0.00015708785790970198),
  (0.5, 0.45493642311957275),
  (0.9, 2.7055434540954149),
  (0.95, 3.8414588206941245),
  (0.999999, 23.928126976879469),
  (highest_level, 68.763252211668412),
]

// Says whether the limits round to the ones that a source gives to so many decimal places.
pub fn rounds_to(found: Interval, lower: F64, upper: F64, places: Int) -> Bool {
  found.lower.round_to(places) == lower and found.upper.round_to(places) == upper
}

// Says whether the limits round to these, which have so many significant digits. If `around` is
// given, the estimate has to round to that.
pub fn runs(found: Interval, lower: F64, upper: F64, digits: Int = 6, around: F64? = none) -> Bool {
  if around is some(estimate) and not is_figure(found.estimate, estimate, digits) { return false }
  is_figure(found.lower, lower, digits) and is_figure(found.upper, upper, digits)
}

// A figure that can be the end of a range has to be exact.
fn is_figure(number: F64, figure: F64, digits: Int) -> Bool {
  if [0.0, 1.0, infinity].has(figure.abs()) { return number == figure }
  last_place = 10.0.pow(figure.abs().log10().floor() - F64(digits - 1))
  number.is_near(figure, last_place / 2.0)
}

// Says whether two numbers agree to about twelve digits.
pub fn agree(a: F64, b: F64) -> Bool { a == b or (a / b).is_near(1.0, 1e-12) }

pub fn has_limits(found: Interval, lower: F64, upper: F64) -> Bool {
  agree(found.lower, lower) and agree(found.upper, upper)
}

// The tolerance allows for a model's own search.
pub fn is_critical(chi_squared: F64, critical: F64) -> Bool {
  (chi_squared / critical).is_near(1.0, 1e-8)
}

// The limits that a test decides. The others equal the estimate, at an end of its range.
pub fn tested_limits(found: Interval, least: F64, most: F64) -> List<F64> {
  var limits = List<F64>()
  if found.estimate > least { limits.push(found.lower) }
  if found.estimate < most { limits.push(found.upper) }
  limits
}

pub fn first_side<S: Sample>(pairs: [StratumPair<S>]) -> List<Stratum<S>> {
  pairs.map(pair => Stratum { sample: pair.first, weight: pair.weight })
}

pub fn age_bands() -> List<StratumPair<Rate>> {
  [
    StratumPair { first: Rate(0, 5.0), second: Rate(3, 40.0), weight: 50.0 },
    StratumPair { first: Rate(2, 2.5), second: Rate(20, 30.0), weight: 35.0 },
    StratumPair { first: Rate(3, 0.15), second: Rate(45, 10.0), weight: 15.0 },
  ]
}

pub fn weighing(weights: [F64]) -> List<Stratum<Rate>> {
  List.filled_by(weights.size, at => Stratum { sample: Rate(at + 2, 10.0), weight: weights[at] })
}

pub fn pairs_weighing(weights: [F64]) -> List<StratumPair<Rate>> {
  weighing(weights).map(stratum => StratumPair {
    first: stratum.sample,
    second: Rate(1, 4.0),
    weight: stratum.weight,
  })
}

// Returns the first side's standardized total, and the two sides' difference and ratio.
pub fn standardize<S: Sample>(
  pairs: [StratumPair<S>],
  level: F64,
) -> (Interval, Interval, Interval) {
  (
    intervals.standardized(first_side(pairs), level),
    intervals.standardized_difference(pairs, level),
    intervals.standardized_ratio(pairs, level),
  )
}

// Returns the cautious difference and ratio of two samples.
pub fn compare_cautiously<S: Sample>(
  first: S,
  second: S,
  level: F64 = 0.95,
  sides: Sides = :two_sided,
) -> (Interval, Interval) {
  (
    intervals.difference(first, second, level, cautious: true, sides: sides),
    intervals.ratio(first, second, level, cautious: true, sides: sides),
  )
}

// Returns the cautious difference and ratio of two standardized totals.
pub fn compare_strata_cautiously<S: Sample>(
  pairs: [StratumPair<S>],
  level: F64 = 0.95,
  sides: Sides = :two_sided,
) -> (Interval, Interval) {
  (
    intervals.standardized_difference(pairs, level, cautious: true, sides: sides),
    intervals.standardized_ratio(pairs, level, cautious: true, sides: sides),
  )
}

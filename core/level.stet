// A confidence level, and what it asks of a test.

import ./direction { Direction }
import ./problem { Problem }
import ./search { first_rejected }

// Which limits are asked for. A bound's other limit is the end of the range.
pub type Sides = two_sided | upper_bound | lower_bound

pub type Level { pub readonly confidence: F64, pub readonly sides: Sides }
  where 0.0 < confidence < 1.0

pub fn Level.new(confidence: F64, sides: Sides = :two_sided) -> Level {
  if not (0.0 < confidence < 1.0) { fail Problem.bad_level(confidence) }
  Level { confidence, sides }
}

// Says whether values in this direction from the estimate may be rejected at all.
pub fn Level.has_limit(self, direction: Direction) -> Bool {
  match @sides {
    :two_sided => true
    :upper_bound => direction == :above
    :lower_bound => direction == :below
  }
}

// The chance of missing the truth that's allowed on each side that has a limit.
pub fn Level.tail(self) -> F64 {
  if @sides == :two_sided { (1.0 - @confidence) / 2.0 } else { 1.0 - @confidence }
}

// A bound at a half or less has no score test, since its normal quantile isn't above 0. The test
// would reject everything beyond the estimate, and so claim certainty from any sample.
pub fn Level.has_score_test(self) -> Bool { @sides == :two_sided or @confidence > 0.5 }

// The square of the normal quantile that leaves `tail` above it. A score test rejects when its
// chi-squared statistic is larger than this.
pub fn Level.critical_value(self) -> F64 {
  proved require @has_score_test()

  inside = if @sides == :two_sided { @confidence } else { 2.0 * @confidence - 1.0 }
  first_rejected(0.0, F64.infinity(), square => {
    // This compares the smaller of the two areas, since the larger one has lost its digits.
    edge = (square / 2.0).sqrt()
    if inside < 0.5 { edge.erf() > inside } else { edge.erfc() / 2.0 < @tail() }
  })
}

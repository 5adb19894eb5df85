// A confidence level, and what it asks of a test.

import ./problem { Problem }
import ./search { first_rejected }

pub type Level { pub readonly confidence: F64 } where 0.0 < confidence < 1.0

pub fn Level.new(confidence: F64) -> Level {
  if not (0.0 < confidence < 1.0) { fail Problem.bad_level(confidence) }
  Level { confidence }
}

// The chance of missing the truth that's allowed on each side.
pub fn Level.tail(self) -> F64 { (1.0 - @confidence) / 2.0 }

// The square of the normal quantile that leaves `tail` above it. A score test rejects when its
// chi-squared statistic is larger than this.
pub fn Level.critical_value(self) -> F64 {
  first_rejected(0.0, F64.infinity(), square => {
    // This compares the smaller of the two areas, since the larger one has lost its digits.
    edge = (square / 2.0).sqrt()
    if @confidence < 0.5 { edge.erf() > @confidence } else { edge.erfc() / 2.0 < @tail() }
  })
}

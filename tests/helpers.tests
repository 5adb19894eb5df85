import intervals { Interval }

// Says whether the limits round to the ones that a source gives to so many decimal places.
pub fn rounds_to(found: Interval, lower: F64, upper: F64, places: Int) -> Bool {
  found.lower.round_to(places) == lower and found.upper.round_to(places) == upper
}

// Says whether two numbers agree to about twelve digits.
pub fn agree(a: F64, b: F64) -> Bool { a == b or (a / b).is_near(1.0, 1e-12) }

pub fn has_limits(found: Interval, lower: F64, upper: F64) -> Bool {
  agree(found.lower, lower) and agree(found.upper, upper)
}

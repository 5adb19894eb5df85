// The densities of the gamma and beta distributions, for shapes of at least 1.
//
// A curve is drawn over *positions*, which are the logarithm of a gamma's value or of a beta's
// odds, measured from the mean. There it's one smooth hump, with its peak at 0 and no ends.

// A value, and the room between it and 1, which keeps the digits that a proportion loses next to 1.
pub data Point { value: F64, room: F64 }

pub fn Point.new(value: F64) -> Point { Point { value, room: 1.0 - value } }

pub data Gamma { shape: F64, mean: F64 }

pub type Curve = gamma(Gamma) | beta(F64, F64)

pub fn Curve.point_at(self, position: F64) -> Point {
  match self {
    :gamma(gamma) => Point(gamma.mean * position.exp())
    :beta(a, b) => {
      grown = a * position.exp()
      Point { value: grown / (grown + b), room: b / (grown + b) }
    }
  }
}

// This is infinite for a point that's outside the distribution's range.
pub fn Curve.position_of(self, point: Point) -> F64 {
  if point.value <= 0.0 { return -F64.infinity() }
  match self {
    :gamma(gamma) => (point.value / gamma.mean).ln()
    :beta(_, _) if point.room <= 0.0 => F64.infinity()
    :beta(a, b) => (point.value * b / (point.room * a)).ln()
  }
}

// The density at a position, as a fraction of that at the peak.
pub fn Curve.height(self, position: F64) -> F64 {
  match self {
    :gamma(gamma) => (gamma.shape * (position - position.expm1())).exp()
    :beta(a, b) if a <= b => beta_height(a, b, position)
    // This is the mirror image, in which the terms that cancel are smaller.
    :beta(a, b) => beta_height(b, a, -position)
  }
}

fn beta_height(a: F64, b: F64, position: F64) -> F64 {
  (a * position - (a + b) * (a / (a + b) * position.expm1()).log1p()).exp()
}

// Gamma and beta distributions, and the chance that one falls below another.
//
// The chances come from integrating each curve in pieces. Unlike the continued fractions in
// tails.stet, that takes the same time for any count, and a comparison needs thousands of them.

import ./curve { Curve, Gamma, Point }
import ./quadrature { integrate }
import ./search { first_rejected }

// A curve is cut where it's as low as a normal one is at each whole standard deviation, out to this
// many. Under 1e-26 of it is left out, and no level has a tail under 5e-17.
const deviations = 11

// Even the widest curve, with a shape of 1, has fallen that low by this position.
const farthest = 64.0

pub type Distribution = constant(Point) | spread(Spread)

// A curve that's been cut into pieces. `start` and `end` are the first and last cuts' positions.
pub type Spread { curve: Curve, cuts: List<Cut>, start: F64, end: F64, area: F64 }

type Cut { position: F64, area_below: F64 }

pub fn constant(value: F64) -> Distribution { :constant(Point(value)) }

pub fn gamma(shape: F64, mean: F64) -> Distribution {
  if mean == 0.0 { constant(0.0) } else { :spread(Spread(:gamma(Gamma { shape, mean }))) }
}

pub fn beta(a: F64, b: F64) -> Distribution {
  if a == 0.0 { return constant(0.0) }
  if b == 0.0 { return constant(1.0) }
  :spread(Spread(:beta(a, b)))
}

fn Spread.new(curve: Curve) -> Spread {
  start = cut_position(curve, -deviations)
  var cuts = List<Cut>(), end = start, area = 0.0
  for deviation in -deviations..=deviations {
    position = cut_position(curve, deviation)
    area += area_under(curve, end, position)
    cuts.push(Cut { position, area_below: area })
    end = position
  }

  Spread { curve, cuts, start, end, area }
}

fn cut_position(curve: Curve, deviation: Int) -> F64 {
  height = (-F64(deviation).powi(2) / 2.0).exp()
  first_rejected(0.0, farthest * F64(deviation.sign()), position => curve.height(position) < height)
}

fn area_under(curve: Curve, start: F64, end: F64) -> F64 {
  integrate(start, end, position => curve.height(position))
}

fn Distribution.chance_below_point(self, point: Point) -> F64 {
  match self {
    :constant(only) => if only.value < point.value { 1.0 } else { 0.0 }
    :spread(spread) => {
      position = spread.curve.position_of(point)
      if position >= spread.end { return 1.0 }
      cut = spread.cuts.last_where(each => each.position <= position) else return 0.0
      (cut.area_below + area_under(spread.curve, cut.position, position)) / spread.area
    }
  }
}

// The points between which `chance_below_point` is smooth.
fn Distribution.cut_points(self) -> List<Point> {
  match self {
    :constant(only) => [only]
    :spread(spread) => spread.cuts.map(cut => spread.curve.point_at(cut.position))
  }
}

// What's done to a value before it's compared. A factor has to be above 0.
pub type Change = plus(F64) | times(F64) | over(F64)

pub const unchanged = Change.plus(0.0)

fn Change.apply(self, point: Point) -> Point {
  Point { value, room } = point
  match self {
    :plus(amount) => Point { value: value + amount, room: room - amount }
    :times(factor) => Point { value: value * factor, room: room - value * (factor - 1.0) }
    :over(factor) => Point { value: value / factor, room: room + value * (factor - 1.0) / factor }
  }
}

pub fn Change.inverse(self) -> Change {
  match self {
    :plus(amount) => :plus(-amount)
    :times(factor) => :over(factor)
    :over(factor) => :times(factor)
  }
}

// The chance that a draw from this distribution is below an independent draw from the other, once
// `change` has been made to that.
pub fn Distribution.chance_below(self, other: Distribution, change: Change = unchanged) -> F64 {
  match other {
    :constant(only) => @chance_below_point(change.apply(only))
    :spread(spread) => {
      corners = @cut_points().map(point => change.inverse().apply(point))
      spread.mean_of(corners, point => @chance_below_point(change.apply(point)))
    }
  }
}

// The mean of a function that's smooth between `corners`. The curve
// is cut at those too, since the function may change far more quickly than the curve does.
fn Spread.mean_of(self, corners: [Point], value_at: pure fn(Point) -> F64) -> F64 {
  extra =
    corners.map(point => @curve.position_of(point)).filter(position => @start < position < @end)
  var total = 0.0, reached = @start
  for next in (@cuts.map(cut => cut.position) + extra).sorted() {
    total += integrate(reached, next, position => {
      @curve.height(position) * value_at(@curve.point_at(position))
    })

    reached = next
  }

  total / @area
}

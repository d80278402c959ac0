// Measures speed and flow in fractions of a campaign's largest. That's how a rig misses its places
// and how a hill bends. The plane goes by the ranges instead, in which even close sweeps are far
// apart, and one sweep's wobble looks like scattered points.
import ./campaign { Reading }
import ./plane { Point }

// Any places that its methods take have to be in the same campaign's plane.
pub type Scale { speed: Axis, flow: Axis }

// The largest value in size, and the length of the range as a fraction of that.
type Axis { largest: F64, range: F64 }

pub fn Scale.of(readings: [Reading]) -> Scale {
  Scale {
    speed: Axis.of(readings.map(reading => reading.speed)),
    flow: Axis.of(readings.map(reading => reading.flow)),
  }
}

fn Axis.of(values: [F64]) -> Axis {
  (low, high) = (values.min() else 0.0, values.max() else 0.0)
  largest = max(low.abs(), high.abs())
  Axis { largest, range: fraction_between(low, high, largest) }
}

// Dividing first keeps the difference from overflowing.
fn fraction_between(from: F64, to: F64, largest: F64) -> F64 {
  if largest > 0.0 { to / largest - from / largest } else { 0.0 }
}

pub fn Scale.longer_range(self) -> F64 { max(@speed.range, @flow.range) }

// The same length as a fraction of the range of speed, and of the range of flow.
pub fn Scale.in_ranges(self, fraction: F64) -> (F64, F64) {
  (fraction / @speed.range, fraction / @flow.range)
}

pub fn Scale.are_within(self, fraction: F64, first: Reading, other: Reading) -> Bool {
  other.speed.is_near(first.speed, fraction * @speed.largest)
    and other.flow.is_near(first.flow, fraction * @flow.largest)
}

pub fn Scale.step_between_readings(self, from: Reading, to: Reading) -> (F64, F64) {
  (
    fraction_between(from.speed, to.speed, @speed.largest),
    fraction_between(from.flow, to.flow, @flow.largest),
  )
}

pub fn Scale.step_between_places(self, from: Point, to: Point) -> (F64, F64) {
  (x, y) = plane.step(from, to)
  (x * @speed.range, y * @flow.range)
}

// Shrinks the shorter range, so that the places are to scale. The longer one keeps its length.
pub fn Scale.redraw(self, places: [Point]) -> List<Point> {
  longer = @longer_range()
  if longer == 0.0 { return copy places }
  places.map(place => Point {
    x: plane.shrunk(place.x, @speed.range / longer),
    y: plane.shrunk(place.y, @flow.range / longer),
  })
}

// The plane of speed and flow. Its coordinates are whole numbers, so that whether a point is inside
// a triangle or a circle has an exact answer.

// The number of steps across the first campaign's range of speed, and of flow.
pub const extent = 1_000_000_000

// Readings this close to each other are repeats of one operating point.
const repeat_radius = extent / 200

// The cosine of an angle that's nearly straight, about 135°.
const straight_cosine = -0.7

pub type Coordinate = Int where 0 <= it <= extent
pub data Point { x: Coordinate, y: Coordinate }

pub data Range { low: F64, high: F64 }
pub data Axes { speed: Range, flow: Range }

pub spec fn Range.has(self, value: F64) -> Bool { @low <= value <= @high }

// Like `has`, for a result that isn't proved to be a number.
pub spec fn Range.admits(self, value: F64) -> Bool { value.is_nan() or @has(value) }

pub fn Range.of(values: [F64]) -> Range {
  require not values.is_empty()

  claim result.low.is_nan()
    or (values.has(result.low) and every value in values { result.low <= value })
  claim result.high.is_nan()
    or (values.has(result.high) and every value in values { value <= result.high })

  var range = Range { low: values[0], high: values[0] }
  for value in values {
    range = Range { low: min(range.low, value), high: max(range.high, value) }
  }

  range
}

// Returns none for a point beyond either range.
pub fn Axes.place(self, speed: F64, flow: F64) -> Point? {
  claim if result is not none {
    @speed.low <= speed <= @speed.high and @flow.low <= flow <= @flow.high
  }

  Point { x: try @speed.place(speed), y: try @flow.place(flow) }
}

fn Range.place(self, value: F64) -> Coordinate? {
  if not (@low <= value <= @high) { return none }

  // Halving keeps the differences from overflowing.
  length = @high / 2.0 - @low / 2.0
  fraction = if length > 0.0 { (value / 2.0 - @low / 2.0) / length } else { 0.0 }
  (fraction * F64(extent)).round().to_int(0, extent) else panic("the fraction is from 0 to 1")
}

// Twice the triangle's area: positive if a, b and c run counterclockwise, and 0 if they're in line.
pub fn turn(a: Point, b: Point, c: Point) -> Int {
  (b.x - a.x) * (c.y - a.y) - (b.y - a.y) * (c.x - a.x)
}

pub fn squared_distance(a: Point, b: Point) -> Int {
  (a.x - b.x) * (a.x - b.x) + (a.y - b.y) * (a.y - b.y)
}

// The distance as a fraction of the first campaign's range.
pub fn distance(a: Point, b: Point) -> F64 { F64(squared_distance(a, b)).sqrt() / F64(extent) }

// The way from a to b in speed and in flow, as fractions of the first campaign's ranges.
pub fn step(a: Point, b: Point) -> (F64, F64) {
  (F64(b.x - a.x) / F64(extent), F64(b.y - a.y) / F64(extent))
}

// Whether b is more or less on the way from a to c. It isn't if it's at either of them.
pub fn is_nearly_straight(a: Point, b: Point, c: Point) -> Bool {
  (to_a, to_c) = (step(b, a), step(b, c))
  to_a.0 * to_c.0 + to_a.1 * to_c.1 < straight_cosine * distance(b, a) * distance(b, c)
}

// Whether p is strictly inside the circle through a, b and c, which run counterclockwise.
pub fn is_in_circle(a: Point, b: Point, c: Point, p: Point) -> Bool {
  from_a = i128(squared_distance(a, p)) * i128(turn(p, b, c))
  from_b = i128(squared_distance(b, p)) * i128(turn(p, c, a))
  from_c = i128(squared_distance(c, p)) * i128(turn(p, a, b))
  from_a + from_b + from_c > 0
}

// Gathers the indexes of the points into operating points. Each point joins the first group whose
// first point is within `repeat_radius`, or else starts a group.
pub fn group_repeats(points: [Point]) -> List<List<Size>> {
  claim result.is_empty() == points.is_empty()

  var groups = List<List<Size>>(), groups_by_cell = Map<(Int, Int), List<Size>>()
  for index, point in points {
    (column, row) = (point.x / repeat_radius, point.y / repeat_radius)
    var nearby = List<Size>()
    for x in column - 1..=column + 1 {
      for y in row - 1..=row + 1 { nearby.extend(groups_by_cell.get((x, y)) else continue) }
    }

    nearby.retain(
      group => squared_distance(points[groups[group][0]], point) <= repeat_radius * repeat_radius
    )
    if nearby.min() is some(group) {
      groups[group].push(index)
    } else {
      groups_by_cell.get_or_insert((column, row), []).push(groups.size)
      groups.push([index])
    }
  }

  groups
}

// The plane of speed and flow. Its coordinates are whole numbers, so that whether a point is inside
// a triangle or a circle has an exact answer. Each campaign that's meshed has its own plane,
// which spans its ranges of speed and flow. A reading's point in that plane is its place.

// The number of steps across the campaign's range of speed, and of flow.
pub const extent = 1_000_000_000

// Readings are of one operating point if their places are this close, which is 0.5% of the range.
const operating_point_radius = extent / 200

// The cosine of an angle that's nearly straight, about 135°.
const straight_cosine = -0.7

pub type Coordinate = Int where 0 <= it <= extent
pub data Point { x: Coordinate, y: Coordinate }

pub data Range { low: F64, high: F64 }
pub data Axes { speed: Range, flow: Range }

pub spec fn Range.has(self, value: F64) -> Bool { @low <= value <= @high }

// Like `has`, for a result that isn't proved to be a number.
pub spec fn Range.admits(self, value: F64) -> Bool { value.is_nan() or @has(value) }

pub fn Range.of(values: [F64]) -> Range {
  require not values.is_empty()

  claim result.spans(values)

  var range = Range { low: values[0], high: values[0] }
  for value in values {
    range = Range { low: min(range.low, value), high: max(range.high, value) }
  }

  range
}

// The ends are the least and the greatest of the values.
pub spec fn Range.spans(self, values: [F64]) -> Bool {
  (@low.is_nan() or (values.has(@low) and every value in values { @low <= value }))
    and (@high.is_nan() or (values.has(@high) and every value in values { value <= @high }))
}

// Returns none for a point beyond either range.
pub fn Axes.place(self, speed: F64, flow: F64) -> Point? {
  claim (result is not none) == (@speed.has(speed) and @flow.has(flow))
  claim if result is some(point) {
    @speed.rounds(speed, point.x) and @flow.rounds(flow, point.y)
  }

  Point { x: try @speed.place(speed), y: try @flow.place(flow) }
}

// The coordinate is the value's share of the range, to the nearest billionth.
pub spec fn Range.rounds(self, value: F64, coordinate: Coordinate) -> Bool {
  length = @high - @low
  not (length > 0.0 and length.is_finite())
    or (F64(coordinate) - (value - @low) / length * 1e9).abs() <= 0.501
}

fn Range.place(self, value: F64) -> Coordinate? {
  claim (result is not none) == @has(value)
  claim if result is some(coordinate) { @rounds(value, coordinate) }

  if not (@low <= value <= @high) { return none }
  (@share(value) * F64(extent)).round().to_int(0, extent) else panic("the share is from 0 to 1")
}

fn Range.share(self, value: F64) -> F64 {
  length = @high - @low
  if length == 0.0 { return 0.0 }
  if length.is_finite() { return (value - @low) / length }

  // Halving keeps the differences from overflowing.
  (value / 2.0 - @low / 2.0) / (@high / 2.0 - @low / 2.0)
}

pub fn shrunk(coordinate: Coordinate, fraction: F64) -> Coordinate {
  (F64(coordinate) * fraction).round().to_int(0, extent) else panic("the fraction is from 0 to 1")
}

// The mean of the points, rounded down.
pub fn center(points: [Point]) -> Point {
  require not points.is_empty()

  claim is_center(result, points)

  Point {
    x: points.sum(point => Int(point.x)) / points.size,
    y: points.sum(point => Int(point.y)) / points.size,
  }
}

pub spec fn is_center(middle: Point, points: [Point]) -> Bool {
  0 <= points.sum(point => Int(point.x)) - points.size * middle.x < points.size
    and 0 <= points.sum(point => Int(point.y)) - points.size * middle.y < points.size
}

// Twice the triangle's area: positive if a, b and c run counterclockwise, and 0 if they're in line.
pub fn turn(a: Point, b: Point, c: Point) -> Int {
  (b.x - a.x) * (c.y - a.y) - (b.y - a.y) * (c.x - a.x)
}

pub fn squared_distance(a: Point, b: Point) -> Int {
  (a.x - b.x) * (a.x - b.x) + (a.y - b.y) * (a.y - b.y)
}

// The distance as a fraction of the campaign's range.
pub fn distance(a: Point, b: Point) -> F64 { F64(squared_distance(a, b)).sqrt() / F64(extent) }

// The way from a to b in speed and in flow, as fractions of the campaign's ranges.
pub fn step(a: Point, b: Point) -> (F64, F64) {
  (F64(b.x - a.x) / F64(extent), F64(b.y - a.y) / F64(extent))
}

pub fn squared_length(step: (F64, F64)) -> F64 { step.0 * step.0 + step.1 * step.1 }

// Whether b is more or less on the way from a to c. It isn't if it's at either of them.
pub fn is_nearly_straight(a: Point, b: Point, c: Point) -> Bool {
  (to_a, to_c) = (step(b, a), step(b, c))
  to_a.0 * to_c.0 + to_a.1 * to_c.1 < straight_cosine * distance(b, a) * distance(b, c)
}

// Whether p is strictly inside the circle through a, b and c, which run counterclockwise.
pub fn is_in_circle(a: Point, b: Point, c: Point, p: Point) -> Bool {
  from_a = i128(squared_distance(a, p)) * i128(turn(p, b, c))
  from_b = i128(squared_distance(b, p)) * i128(turn(p, c, a))
  from_c = i128(squared_distance(c, p)) * i128(turn(p, a, b))
  from_a + from_b + from_c > 0
}

// For each operating point, the indexes of its readings' places. An operating point is one node of
// the mesh, and has one say in the offset and in a region.
pub fn operating_points(places: [Point]) -> List<List<Size>> {
  group_nearby(places, operating_point_radius)
}

// Each point's index joins the first group whose first point is within `radius`, or else starts a
// group.
pub fn group_nearby(points: [Point], radius: Coordinate) -> List<List<Size>> {
  require radius > 0

  claim result.is_empty() == points.is_empty() and result.size <= points.size
  claim result.sum(group => group.size) == points.size
  claim every group in result { are_nearby(group, points, radius) }

  var groups = List<List<Size>>(), groups_by_cell = Map<(Int, Int), List<Size>>()
  for index, point in points {
    invariant groups.sum(group => group.size) == index and groups.size <= index
    invariant every group in groups {
      are_nearby(group, points, radius) and every member in group { member < index }
    }

    (column, row) = (point.x / radius, point.y / radius)
    var nearby = List<Size>()
    for x in column - 1..=column + 1 {
      for y in row - 1..=row + 1 { nearby.extend(groups_by_cell.get((x, y)) else continue) }
    }

    nearby.retain(group => squared_distance(points[groups[group][0]], point) <= radius * radius)
    if nearby.min() is some(group) {
      groups[group].push(index)
    } else {
      groups_by_cell.get_or_insert((column, row), []).push(groups.size)
      groups.push([index])
    }
  }

  groups
}

// These are indexes of different points, all within `radius` of the first.
pub spec fn are_nearby(group: [Size], points: [Point], radius: Int) -> Bool {
  group.size > 0
    and (every index in group { index < points.size })
    and (every i in 1..group.size { group[i - 1] < group[i] })
    and every index in group {
      squared_distance(points[group[0]], points[index]) <= radius * radius
    }
}

// The straight line of a sweep, and which points are on it.
import ./plane { Point }

// A sweep's points are off its line by at most this fraction of what the furthest point is.
const straightness = 0.15

// A point that's within this fraction of a sweep's length from an end can't show how it bends.
const end_fraction = 0.15

pub data Line { start: Point, end: Point }

// Runs between the two ends of some points.
pub fn Line.along(points: [Point]) -> Line {
  start = furthest_from(points[0], points)
  Line { start, end: furthest_from(start, points) }
}

fn furthest_from(origin: Point, points: [Point]) -> Point {
  points.max_by(point => plane.squared_distance(origin, point)) else panic("there are points")
}

// How far the point is to the left of the line, in a unit of the line's own.
fn Line.leftness(self, point: Point) -> F64 { F64(plane.turn(@start, @end, point)) }

pub fn Line.furthest(self, points: [Point]) -> Point {
  points.max_by(point => @leftness(point).abs()) else panic("there are points")
}

pub fn Line.points_on(self, points: [Point]) -> Set<Point> {
  limit = straightness * @leftness(@furthest(points)).abs()
  Set.of(points.filter(point => @leftness(point).abs() <= limit))
}

// Whether any of the points is well away from both ends.
pub fn Line.has_middle(self, points: Set<Point>) -> Bool {
  limit = (1.0 - end_fraction) * plane.distance(@start, @end)
  points.any(point => max(plane.distance(point, @start), plane.distance(point, @end)) < limit)
}

// A thin first campaign says nothing about the hill between its points, so a later point is only
// compared if it's at one of them.
//
// The factors were chosen by simulation, and thin.tests checks them from both sides.
import ./campaign { Reading }
import ./curvature { Curvature }
import ./mesh { Mesh }
import ./plane { Axes, Coordinate, Point }
import ./surface { Node }

// It takes this many points to show how a hill curves.
const fewest_nodes = 6

// A step of up to this fraction of a sweep's length is only a repeat, and may go in any direction.
const repeat_fraction = 0.01

// A sweep's points are off its line by at most this fraction of what the furthest point is.
const straightness = 0.15

// A point that's within this fraction of a sweep's length from an end can't show how it bends.
const end_fraction = 0.15

// The words go on from "the before campaign" or "the after campaign".
pub table Thinness | words: Str {
  few_points       | "has fewer than six operating points"
  one_curve        | "has all its points along one curve"
}

// How many readings there are, if those with the same `reference` count once.
pub spec fn count_by_label(readings: [Reading]) -> Int {
  last = readings.last() else return 0
  others = readings[..readings.size - 1]
  is_repeat = last.reference is not none
    and any other in others { other.reference == last.reference }
  count_by_label(others) + if is_repeat { 0 } else { 1 }
}

// `curvatures` has an item for each node.
pub fn judge(nodes: [Node], region: Mesh, curvatures: [Curvature?], axes: Axes) -> Thinness? {
  claim (result == :few_points) == (nodes.size < 6)

  if nodes.size < fewest_nodes { return :few_points }
  if region.triangles.is_empty() { return none }  // Nothing is compared anyway.

  // A stray point is in no triangle, and would make all the others look like one line.
  corners = region.triangles.flat_map(triangle => triangle.corners().map(corner => corner.node))
  joined = Set.of(corners).keys()
  points = joined.map(node => nodes[node].at)

  // Together, points only fail to show a curvature if they're along one curve or two lines.
  hides_curvature = joined.any(node => curvatures[node] is none)
    and curvature.fit(joined.map(node => nodes[node].seen_from(points[0]))) is none
  is_one_curve =
    are_in_single_file(points, axes) or (hides_curvature and not are_two_sweeps(points))
  if is_one_curve { :one_curve } else { none }
}

// A sweep's wobble can be all of its range across, and then looks like scattered points. So this
// goes by fractions of the largest speed and flow.
fn are_in_single_file(points: [Point], axes: Axes) -> Bool {
  (speed, flow) = (axes.speed.relative_length(), axes.flow.relative_length())
  to_scale = points.map(point => Point {
    x: shrunk(point.x, speed / max(speed, flow)),
    y: shrunk(point.y, flow / max(speed, flow)),
  })

  line = Line.along(to_scale)
  shortest_step = repeat_fraction * plane.distance(line.start, line.end)
  var path: List<Point> = [line.start]
  for point in to_scale.sorted_by(other => plane.squared_distance(line.start, other)) {
    if plane.distance(path[path.size - 1], point) > shortest_step { path.push(point) }
  }

  for i in 2..path.size {
    if not plane.is_nearly_straight(path[i - 2], path[i - 1], path[i]) { return false }
  }

  true
}

fn shrunk(coordinate: Coordinate, fraction: F64) -> Coordinate {
  (F64(coordinate) * fraction).round().to_int(0, plane.extent)
    else panic("the fraction is from 0 to 1")
}

// Of three outermost points, two would have to be the ends of the same sweep.
fn are_two_sweeps(points: [Point]) -> Bool {
  longest = Line.along(points)
  (a, b, c) = (longest.start, longest.end, longest.furthest(points))
  [(a, b), (b, c), (c, a)].any(((start, end)) => is_one_of_two_sweeps(Line { start, end }, points))
}

fn is_one_of_two_sweeps(first: Line, points: [Point]) -> Bool {
  on_first = first.points_on(points)
  others = points.filter(point => not on_first.has(point))
  if others.is_empty() { return false }

  second = Line.along(others)
  on_second = second.points_on(points)
  others.all(point => on_second.has(point))
    and first.has_middle(on_first)
    and second.has_middle(on_second)
}

type Line { start: Point, end: Point }

// Runs between the two ends of some points.
fn Line.along(points: [Point]) -> Line {
  start = furthest_from(points[0], points)
  Line { start, end: furthest_from(start, points) }
}

fn furthest_from(origin: Point, points: [Point]) -> Point {
  points.max_by(point => plane.squared_distance(origin, point)) else panic("there are points")
}

// How far the point is to the left of the line, in a unit of the line's own.
fn Line.offset(self, point: Point) -> F64 { F64(plane.turn(@start, @end, point)) }

fn Line.furthest(self, points: [Point]) -> Point {
  points.max_by(point => @offset(point).abs()) else panic("there are points")
}

fn Line.points_on(self, points: [Point]) -> Set<Point> {
  limit = straightness * @offset(@furthest(points)).abs()
  Set.of(points.filter(point => @offset(point).abs() <= limit))
}

fn Line.has_middle(self, points: Set<Point>) -> Bool {
  limit = (1.0 - end_fraction) * plane.distance(@start, @end)
  points.any(point => max(plane.distance(point, @start), plane.distance(point, @end)) < limit)
}

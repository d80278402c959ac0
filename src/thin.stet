// A thin first campaign says nothing about the hill between its points, so a later point is only
// compared if it's at one of them.
//
// The factors were chosen by simulation, and thin.tests checks them from both sides.
import ./campaign { Reading }
import ./curvature { Curvature }
import ./delaunay
import ./line { Line }
import ./mesh { Mesh }
import ./plane { Axes, Point }
import ./scale { Scale }
import ./surface { Node }

// It takes this many points to show how a hill curves.
const fewest_points = 6

// Readings are of one set point if they're within this fraction of the largest speed and
// flow. That allows for a rig that misses each by about 0.3%.
const set_point_radius = 0.018

// They also have to be within this fraction of the longer range, or a small grid would be one
// point.
const set_point_range_cap = 0.1

// A step of up to this fraction of a sweep's length stays at one set point, and may go in any
// direction.
const negligible_step = 0.01

// The words go on from "the before campaign" or "the after campaign". They say "operating points"
// for set points too, since a user needn't tell the two apart.
pub table Thinness | words: Str {
  few_points       | "has fewer than six operating points"
  one_curve        | "has all its points along one curve"
}

// How many readings there are, if those with the same `reference` count once.
pub spec fn count_by_label(readings: [Reading]) -> Int {
  last = readings.last() else return 0
  others = readings[..readings.size - 1]
  is_repeat = last.reference is not none
    and any other in others { other.reference == last.reference }
  count_by_label(others) + if is_repeat { 0 } else { 1 }
}

// The places that the rig was set to, to scale. One set point can be several operating points,
// since those go by the ranges, and a range can be nothing but wobble.
pub fn set_points(readings: [Reading], axes: Axes, scale: Scale) -> List<Point> {
  claim result.size <= count_by_label(readings)

  points = scale.redraw(one_for_each_label(readings, axes)).sorted_by(point => (point.x, point.y))
  radius =
    plane.shrunk(plane.extent, min(set_point_radius / scale.longer_range(), set_point_range_cap))
  plane.group_nearby(points, radius).map(group => plane.center(group.map(i => points[i])))
}

fn one_for_each_label(readings: [Reading], axes: Axes) -> List<Point> {
  claim result.size == count_by_label(readings)

  var unlabeled = List<Point>(), by_label = Map<Text, List<Point>>()
  for index, reading in readings {
    invariant unlabeled.size + by_label.size == count_by_label(readings[..index])
    invariant every label: Text {
      by_label.has(label) == any other in readings[..index] { other.reference == label }
    }

    place = axes.place(reading.speed, reading.flow) else panic("the axes span every reading")
    if reading.reference is some(label) {
      by_label.get_or_insert(label, []).push(place)
    } else {
      unlabeled.push(place)
    }
  }

  unlabeled + by_label.values().map(places => plane.center(places))
}

// A few set points that are exactly in line have no area, though their readings make enough
// nodes to seem a full campaign. Any two are in line, so those keep their triangles, in which a
// change can be found at their own readings.
pub fn has_only_wobble_for_area(nodes: [Node], set_points: [Point]) -> Bool {
  2 < set_points.size < fewest_points <= nodes.size and delaunay.triangulate(set_points).is_empty()
}

// `curvatures` has an item for each node.
pub fn judge(
  nodes: [Node],
  set_points: [Point],
  region: Mesh,
  curvatures: [Curvature?],
  scale: Scale,
) -> Thinness? {
  claim (result == :few_points) == (nodes.size < 6 or set_points.size < 6)

  if min(nodes.size, set_points.size) < fewest_points { return :few_points }
  if region.triangles.is_empty() { return none }  // Nothing is compared anyway.

  // A stray point is in no triangle, and would make all the others look like one line.
  joined = region.joined_nodes()
  points = joined.map(node => nodes[node].at)

  // Together, points only fail to show a curvature if they're along one curve or two lines.
  hides_curvature = joined.any(node => curvatures[node] is none)
    and curvature.fit(joined.map(node => nodes[node].seen_from(points[0]))) is none
  is_one_curve = are_in_single_file(scale.redraw(points))
    or (joined.size == nodes.size and are_in_single_file(set_points))
    or (hides_curvature and not are_two_sweeps(points))
  if is_one_curve { :one_curve } else { none }
}

// The points have to be to scale.
fn are_in_single_file(points: [Point]) -> Bool {
  Line { start, end } = Line.along(points)
  shortest_step = negligible_step * plane.distance(start, end)
  var path: List<Point> = [start]
  for point in points.sorted_by(other => plane.squared_distance(start, other)) {
    if plane.distance(path[path.size - 1], point) > shortest_step { path.push(point) }
  }

  for i in 2..path.size {
    if not plane.is_nearly_straight(path[i - 2], path[i - 1], path[i]) { return false }
  }

  true
}

// Of three outermost points, two would have to be the ends of the same sweep.
fn are_two_sweeps(points: [Point]) -> Bool {
  longest = Line.along(points)
  (a, b, c) = (longest.start, longest.end, longest.furthest(points))
  [(a, b), (b, c), (c, a)].any(((start, end)) => is_one_of_two_sweeps(Line { start, end }, points))
}

fn is_one_of_two_sweeps(first: Line, points: [Point]) -> Bool {
  on_first = first.points_on(points)
  others = points.filter(point => not on_first.has(point))
  if others.is_empty() { return false }

  second = Line.along(others)
  on_second = second.points_on(points)
  others.all(point => on_second.has(point))
    and first.has_middle(on_first)
    and second.has_middle(on_second)
}

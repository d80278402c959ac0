// What a campaign's layout can show of the hill. From least to most, a campaign:
//
// - has no area, if its points are exactly in line. Nothing is compared (`measured_region`).
// - is thin, if it's a handful of points or one curve. It says nothing about the hill between them,
//   so a point is only compared if it's at one of them (`judge_thinness`).
// - is sparse, if it's two sweeps, or where a triangle reaches right across it. Points are
//   compared, with a caution and the wider ± of sparse.stet (`Survey.shows_curvature_in`).
// - or else shows the hill's curvature.
//
// The factors were chosen by simulation, and thin.tests and sparse.tests check them from both
// sides.
import ./campaign { Reading }
import ./curvature { Curvature, Quadratic, Sample }
import ./delaunay
import ./line { Line }
import ./mesh { Mesh, Triangle }
import ./plane { Axes, Point }
import ./scale { Scale }
import ./surface { Node }

// It takes this many points to show how a hill curves.
const fewest_points = 6

// Readings are of one set point if they're within this fraction of the largest speed and flow.
// That allows for a rig that misses each by about 0.3%.
const set_point_radius = 0.018

// They also have to be within this fraction of the longer range, or a small grid would be one
// point.
const set_point_range_cap = 0.1

// A step of up to this fraction of a sweep's length stays at one set point, and may go in any
// direction.
const negligible_step = 0.01

// A rig's points are taken to be off their sweep by up to this fraction of the largest speed and
// flow, in root mean square. That allows for one that misses each by about 0.3%.
const widest_wobble = 0.005

// A node is beyond a side if it's ahead of its end by this fraction of its length.
const least_lead = 0.1

// It may be this many times as far aside as ahead. A flaring sweep's own nodes are further aside.
const widest_slant = 2.0

// The words go on from "the before campaign" or "the after campaign". They say "operating points"
// for set points too, since a user needn't tell the two apart.
pub table Thinness | words: Str {
  few_points       | "has fewer than six operating points"
  one_curve        | "has all its points along one curve"
}

// How many readings there are, if those with the same `reference` count once.
pub spec fn count_by_label(readings: [Reading]) -> Int {
  last = readings.last() else return 0
  others = readings[..readings.size - 1]
  is_repeat = last.reference is not none
    and any other in others { other.reference == last.reference }
  count_by_label(others) + if is_repeat { 0 } else { 1 }
}

// The places that the rig was set to, to scale. One set point can be several operating points,
// since those go by the ranges, and a range can be nothing but wobble.
pub fn set_points(readings: [Reading], axes: Axes, scale: Scale) -> List<Point> {
  claim result.size <= count_by_label(readings)

  points = scale.redraw(one_for_each_label(readings, axes)).sorted_by(point => (point.x, point.y))
  radius =
    plane.shrunk(plane.extent, min(set_point_radius / scale.longer_range(), set_point_range_cap))
  plane.group_nearby(points, radius).map(group => plane.center(group.map(i => points[i])))
}

fn one_for_each_label(readings: [Reading], axes: Axes) -> List<Point> {
  claim result.size == count_by_label(readings)

  var unlabeled = List<Point>(), by_label = Map<Text, List<Point>>()
  for index, reading in readings {
    invariant unlabeled.size + by_label.size == count_by_label(readings[..index])
    invariant every label: Text {
      by_label.has(label) == any other in readings[..index] { other.reference == label }
    }

    place = axes.place(reading.speed, reading.flow) else panic("the axes span every reading")
    if reading.reference is some(label) {
      by_label.get_or_insert(label, []).push(place)
    } else {
      unlabeled.push(place)
    }
  }

  unlabeled + by_label.values().map(places => plane.center(places))
}

pub fn measured_region(nodes: [Node], set_points: [Point], max_gap: F64?) -> Mesh {
  claim result.joins(nodes.map(node => node.at))
  claim if max_gap is some(given) { identical(result.max_gap, given) }

  if has_only_wobble_for_area(nodes, set_points) { return mesh.empty(max_gap) }
  mesh.build(nodes.map(node => node.at), max_gap)
}

// A few set points that are exactly in line have no area, though their readings make enough
// nodes to seem a full campaign. Any two are in line, so those keep their triangles, in which a
// change can be found at their own readings.
fn has_only_wobble_for_area(nodes: [Node], set_points: [Point]) -> Bool {
  2 < set_points.size < fewest_points <= nodes.size and delaunay.triangulate(set_points).is_empty()
}

// `curvatures` has an item for each node.
pub fn judge_thinness(
  nodes: [Node],
  set_points: [Point],
  region: Mesh,
  curvatures: [Curvature?],
  scale: Scale,
) -> Thinness? {
  claim (result == :few_points) == (nodes.size < 6 or set_points.size < 6)

  if min(nodes.size, set_points.size) < fewest_points { return :few_points }
  if region.triangles.is_empty() { return none }  // Nothing is compared anyway.

  // A stray point is in no triangle, and would make all the others look like one line.
  joined = region.joined_nodes()
  points = joined.map(node => nodes[node].at)

  // Together, points only fail to show a curvature if they're along one curve or two lines.
  hides_curvature = joined.any(node => curvatures[node] is none)
    and curvature.fit(joined.map(node => nodes[node].seen_from(points[0]))) is none
  is_one_curve = are_in_single_file(scale.redraw(points))
    or (joined.size == nodes.size and are_in_single_file(set_points))
    or (hides_curvature and not are_on_two_lines(points))
  if is_one_curve { :one_curve } else { none }
}

// The points have to be to scale.
fn are_in_single_file(points: [Point]) -> Bool {
  Line { start, end } = Line.along(points)
  shortest_step = negligible_step * plane.distance(start, end)
  var path: List<Point> = [start]
  for point in points.sorted_by(other => plane.squared_distance(start, other)) {
    if plane.distance(path[path.size - 1], point) > shortest_step { path.push(point) }
  }

  for i in 2..path.size {
    if not plane.is_nearly_straight(path[i - 2], path[i - 1], path[i]) { return false }
  }

  true
}

// There are two rules for two sweeps, which answer different questions. This one is for points that
// show no curvature, and tells two sweeps, which are compared between, from a circle or another
// curve, which is thin. So it has to find both lines, each with a point away from its ends.
fn are_on_two_lines(points: [Point]) -> Bool {
  // Of three outermost points, two would have to be the ends of the same sweep.
  longest = Line.along(points)
  (a, b, c) = (longest.start, longest.end, longest.furthest(points))
  [(a, b), (b, c), (c, a)].any(((start, end)) => is_one_of_two_sweeps(Line { start, end }, points))
}

fn is_one_of_two_sweeps(first: Line, points: [Point]) -> Bool {
  on_first = first.points_on(points)
  others = points.filter(point => not on_first.has(point))
  if others.is_empty() { return false }

  second = Line.along(others)
  on_second = second.points_on(points)
  others.all(point => on_second.has(point))
    and first.has_middle(on_first)
    and second.has_middle(on_second)
}

// The other rule decides whether a curvature can be trusted. It finds no lines, and also holds for
// sweeps whose wobble passes for a curvature, which `are_on_two_lines` is never asked about.
fn could_be_two_sweeps(samples: [Sample], whole: Quadratic, scale: Scale) -> Bool {
  not whole.is_determined_despite(samples, scale.in_ranges(widest_wobble))
}

// What a campaign shows as a whole. If it's two sweeps, the curvature only holds along them.
pub data Survey { curvature: Curvature, is_two_sweeps: Bool }

pub fn survey(nodes: [Node], region: Mesh, scale: Scale) -> Survey {
  middle = plane.center(nodes.map(node => node.at))
  samples = region.joined_nodes().map(node => nodes[node].seen_from(middle))
  whole = curvature.fit_quadratic(samples)
  Survey { curvature: whole.curvature, is_two_sweeps: could_be_two_sweeps(samples, whole, scale) }
}

pub fn Survey.shows_curvature_in(self, triangle: Triangle, nodes: [Node]) -> Bool {
  not @is_two_sweeps and not reaches_across(triangle, nodes)
}

// Whether the triangle is between just two sweeps, whatever was measured elsewhere: one of its
// sides has no node beyond either end. A sliver's long side only runs along the rim.
fn reaches_across(triangle: Triangle, nodes: [Node]) -> Bool {
  not triangle.is_sliver() and triangle.sides().any(((a, b, _)) => {
    not nodes.any(node => is_beyond(a.at, b.at, node.at) or is_beyond(b.at, a.at, node.at))
  })
}

fn is_beyond(start: Point, end: Point, point: Point) -> Bool {
  (side, onward) = (plane.step(start, end), plane.step(end, point))
  ahead = onward.0 * side.0 + onward.1 * side.1
  aside = (onward.0 * side.1 - onward.1 * side.0).abs()
  ahead > least_lead * plane.squared_length(side) and aside < widest_slant * ahead
}

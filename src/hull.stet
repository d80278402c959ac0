// The proof that nothing is compared by extrapolation, in terms that don't mention the mesh.
import ./campaign { Reading }
import ./mesh { Location }
import ./plane { Point }
import ./surface { Surface }

// A direction in the plane of speed and flow.
pub data Heading { x: Int, y: Int }

// How far out the point is in this direction.
spec fn Heading.reach(self, point: Point) -> Int { @x * point.x + @y * point.y }

// The most that one step of the grid along each axis adds. A node's place is rounded by less.
spec fn Heading.one_step(self) -> Int { @x.abs() + @y.abs() }

// In no direction is a point that's compared further out than all of the first campaign's readings.
pub proof fn never_extrapolates(
  before: Surface,
  readings: [Reading],
  speed: F64,
  flow: F64,
  heading: Heading,
  limit: Int,
) {
  require before.is_built_from(readings)
  require every reading in readings {
    before.axes.place(reading.speed, reading.flow) is some(place) and heading.reach(place) <= limit
  }

  claim if before.covers(speed, flow) and before.axes.place(speed, flow) is some(point) {
    heading.reach(point) <= limit + heading.one_step()
  }

  prove every i, node in before.nodes { heading.reach(node.at) <= limit + heading.one_step() } by {
    center_is_within(node.at, before.groups[i].map(index => before.places[index]), heading, limit)
  }

  if before.axes.place(speed, flow) is some(point) and before.mesh.locate(point) is some(location) {
    blend_is_within(point, location, heading, limit + heading.one_step())
  }
}

proof fn center_is_within(middle: Point, points: [Point], heading: Heading, limit: Int) {
  require plane.is_center(middle, points), every point in points { heading.reach(point) <= limit }

  claim heading.reach(middle) <= limit + heading.one_step()

  sum_is_within(points, heading, limit)
  (x, y) = (points.sum(point => Int(point.x)), points.sum(point => Int(point.y)))
  prove heading.x * (points.size * middle.x - x) <= heading.x.abs() * points.size
  prove heading.y * (points.size * middle.y - y) <= heading.y.abs() * points.size
}

proof fn sum_is_within(points: [Point], heading: Heading, limit: Int) {
  require every point in points { heading.reach(point) <= limit }

  claim heading.x * points.sum(point => Int(point.x))
      + heading.y * points.sum(point => Int(point.y))
    <= points.size * limit

  if points.size > 0 { sum_is_within(points[..points.size - 1], heading, limit) }
}

proof fn blend_is_within(point: Point, location: Location, heading: Heading, limit: Int) {
  require location.is_at(point), heading.reach(location.triangle.a.at) <= limit
  require heading.reach(location.triangle.b.at) <= limit,
    heading.reach(location.triangle.c.at) <= limit

  claim heading.reach(point) <= limit

  (triangle, total) = (location.triangle, location.a + location.b + location.c)
  prove total * heading.reach(point)
    == location.a * heading.reach(triangle.a.at)
      + location.b * heading.reach(triangle.b.at)
      + location.c * heading.reach(triangle.c.at)
}

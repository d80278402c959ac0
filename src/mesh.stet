// The measured region: the Delaunay triangles of a campaign's operating points, without those that
// span a gap where nothing was measured.
import sorted
import ./delaunay
import ./plane { Point }

// By default, a triangle spans a gap if it's this many times as long as the upper quartile. The
// median would drop the coarser rim of a campaign that's dense around the best point.
pub const gap_factor = 2.0

pub data Corner { node: Size, at: Point }
pub data Triangle { a: Corner, b: Corner, c: Corner }

pub data Mesh {
  triangles: List<Triangle>,
  max_gap: F64,   // the longest side allowed, as a fraction of the campaign's range
  left_out: Int,  // how many triangles were longer
}

// A point as a weighted mean of a triangle's corners.
pub data Location { triangle: Triangle, a: Int, b: Int, c: Int }

pub fn build(points: [Point], max_gap: F64? = none) -> Mesh {
  claim every triangle in result.triangles { triangle.longest_side() <= result.max_gap }
  claim if max_gap is some(given) { identical(result.max_gap, given) }
  claim result.joins(points)

  all = delaunay.triangulate(points).map(((a, b, c)) => Triangle {
    a: Corner { node: a, at: points[a] },
    b: Corner { node: b, at: points[b] },
    c: Corner { node: c, at: points[c] },
  })

  limit = max_gap else usual_gap(all)
  triangles = all.filter(triangle => triangle.longest_side() <= limit)
  Mesh { triangles, max_gap: limit, left_out: all.size - triangles.size }
}

pub fn empty(max_gap: F64?) -> Mesh {
  Mesh { triangles: [], max_gap: max_gap else 0.0, left_out: 0 }
}

pub spec fn Mesh.joins(self, points: [Point]) -> Bool {
  every triangle in @triangles {
    triangle.a.is_one_of(points) and triangle.b.is_one_of(points) and triangle.c.is_one_of(points)
  }
}

spec fn Corner.is_one_of(self, points: [Point]) -> Bool {
  @node < points.size and points[@node] == @at
}

pub fn usual_gap(triangles: [Triangle]) -> F64 {
  lengths = triangles.map(triangle => triangle.longest_side())
  if sorted.quantiles(lengths, [0.75]) is some(quartile) { gap_factor * quartile[0] } else { 0.0 }
}

pub fn Triangle.longest_side(self) -> F64 {
  max(plane.distance(@a.at, @b.at), max(plane.distance(@b.at, @c.at), plane.distance(@c.at, @a.at)))
}

pub fn Triangle.corners(self) -> [Corner; 3] { [@a, @b, @c] }

// The two ends of each side, and then the corner that faces it.
pub fn Triangle.sides(self) -> [(Corner, Corner, Corner); 3] {
  [(@a, @b, @c), (@b, @c, @a), (@c, @a, @b)]
}

// The two ends of the longest side, and then the corner that faces it.
pub fn Triangle.long_side_first(self) -> (Corner, Corner, Corner) {
  @sides().max_by(((start, end, _)) => plane.squared_distance(start.at, end.at))
    else panic("there are three")
}

// Slivers line the rim wherever the outermost sweep isn't exactly straight.
pub fn Triangle.is_sliver(self) -> Bool {
  (start, end, facing) = @long_side_first()
  plane.is_nearly_straight(start.at, facing.at, end.at)
}

// The nodes that are in some triangle.
pub fn Mesh.joined_nodes(self) -> List<Size> {
  Set.of(@triangles.flat_map(triangle => triangle.corners().map(corner => corner.node))).keys()
}

// For each node, the corners of the triangles that it's in, itself included.
pub fn Mesh.neighbors(self, node_count: Size) -> List<Set<Size>> {
  var neighbors = List.filled(node_count, Set<Size>())
  for triangle in @triangles {
    nodes = [triangle.a.node, triangle.b.node, triangle.c.node]
    for node in nodes { neighbors[node].extend(nodes) }
  }

  neighbors
}

// The same, without those at the far end of a sliver's long side.
pub fn Mesh.close_neighbors(self, node_count: Size) -> List<Set<Size>> {
  var neighbors = @neighbors(node_count)
  for triangle in @triangles {
    if not triangle.is_sliver() { continue }
    (start, end, _) = triangle.long_side_first()
    neighbors[start.node].swap_remove(end.node)
    neighbors[end.node].swap_remove(start.node)
  }

  neighbors
}

// Finds a triangle that has the point inside it or on its edge.
pub fn Mesh.locate(self, point: Point) -> Location? {
  claim if result is some(location) { @triangles.has(location.triangle) and location.is_at(point) }
  claim (result is none) == every triangle in @triangles { not triangle.covers(point) }

  for triangle in @triangles {
    a = plane.turn(point, triangle.b.at, triangle.c.at)
    if a < 0 { continue }
    b = plane.turn(triangle.a.at, point, triangle.c.at)
    c = plane.turn(triangle.a.at, triangle.b.at, point)
    if b >= 0 and c >= 0 and a + b + c > 0 { return Location { triangle, a, b, c } }
  }

  none
}

// The weights lead to exactly this point, and none is negative, as one would be in extrapolation.
pub spec fn Location.is_at(self, point: Point) -> Bool {
  @a >= 0
    and @b >= 0
    and @c >= 0
    and @a + @b + @c > 0
    and @a * @triangle.a.at.x + @b * @triangle.b.at.x + @c * @triangle.c.at.x
      == (@a + @b + @c) * point.x
    and @a * @triangle.a.at.y + @b * @triangle.b.at.y + @c * @triangle.c.at.y
      == (@a + @b + @c) * point.y
}

// The triangle has an area, and the point is on the inner side of each of its edges.
pub spec fn Triangle.covers(self, point: Point) -> Bool {
  leftness(@a.at, @b.at, @c.at) > 0
    and leftness(@a.at, @b.at, point) >= 0
    and leftness(@b.at, @c.at, point) >= 0
    and leftness(@c.at, @a.at, point) >= 0
}

spec fn leftness(start: Point, end: Point, point: Point) -> Int {
  start.x * end.y
    - end.x * start.y
    + end.x * point.y
    - point.x * end.y
    + point.x * start.y
    - start.x * point.y
}

// Each corner's node, and its share of the point. The shares add up to 1.
pub fn Location.shares(self) -> [(Size, F64); 3] {
  total = F64(@a + @b + @c)
  [
    (@triangle.a.node, F64(@a) / total),
    (@triangle.b.node, F64(@b) / total),
    (@triangle.c.node, F64(@c) / total),
  ]
}

// Joins points into Delaunay triangles, by sweeping from left to right and flipping edges.
import ./plane { Point }

// Indexes of the points, counterclockwise.
pub type Corners = (Size, Size, Size)

// For each directed edge, the third corner of the triangle on its left.
type Triangulation { apexes: Map<(Size, Size), Size> }

// The triangles fill the points' convex hull, so there are none if all the points are in line. Of
// points that coincide, only the first is used.
pub fn triangulate(points: [Point]) -> List<Corners> {
  var order: List<Size> = List.filled_by(points.size, index => index)
  order.sort_by(index => (points[index].x, points[index].y))
  order.dedup_by(index => points[index])

  // These are the bottom and the top of the hull so far. Each new point is to the right of it, and
  // is joined to each edge that it can see.
  var bottom = List<Size>(), top = List<Size>(), triangulation = Triangulation { apexes: Map() }
  for next in order {
    while bottom[..] is [.., a, b] and plane.turn(points[a], points[b], points[next]) < 0 {
      triangulation.attach(points, b, a, next)
      _ = bottom.pop()
    }

    while top[..] is [.., a, b] and plane.turn(points[a], points[b], points[next]) > 0 {
      triangulation.attach(points, a, b, next)
      _ = top.pop()
    }

    bottom.push(next)
    top.push(next)
  }

  var triangles = List<Corners>()
  for (a, b), c in triangulation.apexes {
    if a < b and a < c { triangles.push((a, b, c)) }
  }

  triangles.sorted()
}

// Joins `apex` to the left of an edge. If it's inside the circle of the triangle across that edge,
// the edge is flipped: that triangle goes, and `apex` is joined to its other two edges instead.
fn Triangulation.attach(edit self, points: [Point], start: Size, end: Size, apex: Size) {
  var edges: List<(Size, Size)> = [(start, end)]
  while edges.pop() is some((a, b)) {
    if @apexes.get((b, a)) is some(across)
        and plane.is_in_circle(points[a], points[b], points[apex], points[across]) {
      @remove(b, a, across)
      edges.push((a, across))
      edges.push((across, b))
    } else {
      @add(a, b, apex)
    }
  }
}

fn Triangulation.add(edit self, a: Size, b: Size, c: Size) {
  @apexes[(a, b)] = c
  @apexes[(b, c)] = a
  @apexes[(c, a)] = b
}

fn Triangulation.remove(edit self, a: Size, b: Size, c: Size) {
  for edge in [(a, b), (b, c), (c, a)] { _ = @apexes.swap_remove(edge) }
}

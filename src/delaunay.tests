import random

// A small lattice gives many points that coincide, are in line or share a circle.
type Cell = Int where 0 <= it <= 5

fn on_lattice(cells: [(Cell, Cell)]) -> List<Point> {
  cells.map(((x, y)) => Point { x: x * (plane.extent / 5), y: y * (plane.extent / 5) })
}

// Checks the definition: each circle is empty, no two triangles are on the same side of an edge,
// an edge with only one triangle is on the hull, and each place is a corner.
fn expect_delaunay(points: [Point]) {
  triangles = triangulate(points)
  var edges = Set<(Size, Size)>()
  for (a, b, c) in triangles {
    expect plane.turn(points[a], points[b], points[c]) > 0
    expect not points.any(p => plane.is_in_circle(points[a], points[b], points[c], p))
    edges.extend([(a, b), (b, c), (c, a)])
  }

  expect edges.size == 3 * triangles.size
  for (a, b) in edges {
    expect edges.has((b, a)) or points.all(p => plane.turn(points[a], points[b], p) >= 0)
  }

  has_area = points.any(a => points.any(b => plane.turn(points[0], a, b) != 0))
  corners = Set.of(edges.keys().map(edge => points[edge.0]))
  expect corners == if has_area { Set.of(points) } else { Set<Point>() }
}

test "a flat diamond is split along its short diagonal" {
  expect triangulate(on_lattice([(0, 1), (2, 0), (5, 1), (2, 2)])) == [(0, 1, 3), (1, 2, 3)]
}

test "points in line give no triangles" {
  expect triangulate(on_lattice([(0, 0), (2, 2), (1, 1), (2, 2)])).is_empty()
  expect triangulate([]).is_empty()
}

test "points on a lattice" (cells: List<(Cell, Cell)>) { expect_delaunay(on_lattice(cells)) }

test "points anywhere" (points: List<Point>) { expect_delaunay(points) }

test "a few hundred scattered points" {
  var rng = random.new(each(1..4))
  expect_delaunay(List.filled_by(300, _ => Point {
    x: rng.below(plane.extent),
    y: rng.below(plane.extent),
  }))
}

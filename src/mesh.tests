const step = plane.extent / 20

fn at(x: Int, y: Int) -> Point { Point { x: x * step, y: y * step } }

// A square of 21 by 21 points, without its top right quarter.
fn l_shape() -> List<Point> {
  var points = List<Point>()
  for x in 0..=20 {
    for y in 0..=20 {
      if x <= 10 or y <= 10 { points.push(at(x, y)) }
    }
  }

  points
}

test "a point's shares are its weights in the triangle" {
  location = build([at(0, 0), at(8, 0), at(0, 8)]).locate(at(2, 1)) else panic("it's inside")
  expect location.shares() == [(0, 0.625), (1, 0.25), (2, 0.125)]
}

test "edges and corners are inside, and one step beyond them is outside" {
  mesh = build([at(0, 0), at(8, 0), at(0, 8)])
  expect mesh.locate(each(at(0, 0), at(8, 0), at(0, 3), at(4, 4))) is not none
  expect mesh.locate(Point { x: 4 * step, y: 4 * step + 1 }) is none
  expect mesh.locate(at(9, 0)) is none
}

test "a hollow in the campaign is outside, though it's inside the convex hull" {
  mesh = build(l_shape())
  expect mesh.locate(at(14, 14)) is none
  expect mesh.left_out > 0
  expect l_shape().all(point => mesh.locate(point) is not none)
}

test "the gap that's allowed can be chosen" {
  expect build(l_shape(), max_gap: 1.0).locate(at(14, 14)) is not none
  expect build(l_shape(), max_gap: 0.06).triangles.is_empty()
}

test "a campaign that's dense in the middle keeps its coarser rim" {
  coarse = List.filled_by(36, i => at(4 * (i % 6), 4 * (i / 6)))
  dense = List.filled_by(49, i => at(7 + i % 7, 7 + i / 7))
  expect build(coarse + dense).left_out == 0
}

test "one stray point far away doesn't stretch the region" {
  square = List.filled_by(49, i => at(i % 7, i / 7))
  expect build(square + [at(20, 3)]).locate(at(10, 3)) is none
}

test "the ends of a sliver are neighbors, but not close ones" {
  points = [
    Point { x: 0, y: 0 },
    Point { x: 50, y: 1 },
    Point { x: 100, y: 0 },
    Point { x: 50, y: 100 },
  ]
  region = build(points)
  expect region.neighbors(4)[0] == Set.of([0, 1, 2, 3])
  expect region.close_neighbors(4)[0] == Set.of([0, 1, 3])
  expect region.close_neighbors(4)[2] == Set.of([1, 2, 3])
}

test "by default, a side may be twice as long as the usual longest side, and no more" {
  // The cells' diagonals are √2, so sides of √5 are kept, and those of √10 aren't.
  square = List.filled_by(49, i => at(i % 7, i / 7))
  expect build(square + [at(8, 3)]).locate(at(7, 3)) is not none
  expect build(square + [at(9, 3)]).locate(at(7, 3)) is none
}

fn at(x: Coordinate, y: Coordinate) -> Point { Point { x, y } }

test "a point is placed by its share of each range" {
  axes = Axes { speed: Range.of([0.5, 0.25, 0.75]), flow: Range.of([-1.7e308, 1.7e308]) }
  expect axes.place(0.25, 1.7e308) == at(0, extent)
  expect axes.place(0.375, 0.0) == at(extent / 4, extent / 2)
  expect axes.place(each(0.25.nextafter(0.0), 0.75.nextafter(1.0)), 0.0) is none
}

test "a range of one value holds just that value" {
  axes = Axes { speed: Range.of([2.0]), flow: Range.of([3.0]) }
  expect axes.place(2.0, 3.0) == at(0, 0)
  expect axes.place(2.0, 3.1) is none
}

test "the tests of a turn and a circle are exact at full size" {
  (a, b, c) = (at(0, 0), at(extent, 0), at(extent, extent))
  expect turn(a, at(extent - 1, extent - 2), at(extent, extent - 1)) == 1
  expect not is_in_circle(a, b, c, at(0, extent))
  expect is_in_circle(a, b, c, at(1, extent))
}

test "repeats are grouped, even across the edge of a cell" {
  r = operating_point_radius
  expect operating_points([
    at(r - 1, 0),
    at(9 * r, 0),
    at(r + 1, 1),
    at(2 * r - 1, 0),
    at(2 * r, 0),
  ]) == [[0, 2, 3], [1], [4]]
}

test "each point is in one group, and near its first point" (cells: List<(u8, u8)>) {
  points = cells.map(((x, y)) => at(Int(x) * 1_000_000, Int(y) * 1_000_000))
  groups = operating_points(points)
  expect groups.flat_map(group => group).sorted() == List.filled_by(points.size, i => i)
  for i, group in groups {
    expect group.all(member => distance(points[member], points[group[0]]) <= 0.005)
    expect groups[..i].all(other => distance(points[other[0]], points[group[0]]) > 0.005)
  }
}

test "the narrowest range still has two ends" {
  axes = Axes { speed: Range.of([0.0, 5e-324]), flow: Range.of([0.0, 3.0]) }
  expect axes.place(5e-324, 2.0) == at(extent, 666_666_667)
}

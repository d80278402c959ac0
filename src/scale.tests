import ./rig { reading }

test "readings, places and redrawn places agree on the way across a campaign" {
  (low, high) = (reading(80.0, -200.0, 90.0), reading(100.0, -100.0, 90.0))
  (start, end) = (Point { x: 0, y: 0 }, Point { x: plane.extent, y: plane.extent })
  scale = Scale.of([low, high])
  for (x, y) in [scale.step_between_readings(low, high), scale.step_between_places(start, end)] {
    expect x.is_near(0.2, 1e-12) and y == 0.5
  }

  expect scale.redraw([start, end]) == [start, Point { x: 400_000_000, y: plane.extent }]
}

test "a campaign that's all at zero has no length" {
  origin = reading(0.0, 0.0, 90.0)
  scale = Scale.of([origin])
  expect scale.step_between_readings(origin, origin) == (0.0, 0.0) and scale.longer_range() == 0.0
}

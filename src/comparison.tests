import ./rig { grid, hill, reading }

test "each source of uncertainty is in the combined one" {
  before = grid(5, 0.0, hill).map(old_reading => Reading { ..old_reading, drift_uncertainty: 0.03 })
  later = Reading {
    ..reading(0.375, 0.5, hill(0.375, 0.5) + 1.0),
    uncertainty: 0.2,
    drift_uncertainty: 0.04,
  }

  found = compare(surface.build(before), later, 0.3).comparison else panic("it's inside")
  expect found.difference.is_near(1.0, 1e-6)

  squares = 0.1 * 0.1 + 0.2 * 0.2 + 0.03 * 0.03 + 0.04 * 0.04 + 0.46875 * 0.46875 + 0.3 * 0.3
  expect found.change().uncertainty.is_near(squares.sqrt(), 1e-6)
}

test "each of the four verdicts" {
  before = surface.build(grid(5, 0.0, (_, _) => 90.0))
  expect compare(before, reading(0.3, 0.3, 90.15), 0.0).verdict() == :better
  expect compare(before, reading(0.3, 0.3, 89.85), 0.0).verdict() == :worse
  expect compare(before, reading(0.3, 0.3, 90.14), 0.0).verdict() == :indistinguishable
  expect compare(before, reading(0.3, 0.3, 90.15), 0.1).verdict() == :indistinguishable
  expect compare(before, reading(0.3, 1.01, 99.0), 0.0).verdict() == :not_comparable
}

test "an unchanged hill isn't better between coarse points, even if it's no quadratic" {
  before = surface.build(grid(each(5, 7, 10, 15), 0.0, bell))
  expect grid(23, 0.01, bell)
    .all(later => compare(before, later, 0.0).verdict() == :indistinguishable)
}

fn bell(speed: F64, flow: F64) -> F64 {
  93.0 * ((hill(speed, flow) - 93.0) / 60.0).exp() + 4.0 * flow.powi(3)
}

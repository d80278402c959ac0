import ./rig { grid, hill, reading }

fn estimate_at(readings: [Reading], speed: F64, flow: F64) -> Estimate {
  build(readings).estimate(speed, flow) else panic("the point is inside")
}

test "a plane is interpolated exactly" {
  found = estimate_at(grid(5, 0.0, (speed, flow) => 80.0 + 4.0 * speed - 2.0 * flow), 0.3, 0.45)
  expect found.efficiency.is_near(80.3, 1e-6)
  expect found.uncertainty.is_near(0.1, 1e-9) and found.interpolation_uncertainty < 1e-6
}

test "the surface follows a rounded hill between coarse points" (x: u8, y: u8) {
  (speed, flow) = (F64(x) / 255.0, F64(y) / 255.0)
  found = estimate_at(grid(5, 0.0, hill), speed, flow)
  expect found.knows_curvature and found.efficiency.is_near(hill(speed, flow), 1e-6)
}

test "the correction for curvature counts as uncertainty, and is zero at a node" {
  // Midway between nodes that are 0.25 apart in speed, the hill is 30 * 0.125² above the edge.
  expect estimate_at(grid(5, 0.0, hill), 0.375, 0.5).interpolation_uncertainty
    .is_near(0.46875, 1e-6)
  expect estimate_at(grid(5, 0.0, hill), 0.25, 0.5).interpolation_uncertainty == 0.0
}

test "with too few points for a curvature, the slope is the uncertainty" {
  readings = grid(3, 0.0, (speed, _) => 90.0 + 4.0 * speed).filter(point => point.flow != 0.5)
  found = estimate_at(readings, 0.25, 0.0)
  expect found.efficiency == 91.0 and found.interpolation_uncertainty == 1.0
  expect not found.knows_curvature
}

test "repeats become one node, which is less certain if they disagree" {
  surface = build(grid(3, 0.0, (_, _) => 90.0) + [reading(0.502, 0.5, 91.0)])
  expect surface.nodes.size == 9
  expect surface.nodes[4].at == Point { x: 501_000_000, y: 500_000_000 }
  expect surface.nodes[4].efficiency == 90.5 and surface.nodes[4].uncertainty == 1.0
}

test "nothing is estimated outside, however near" {
  surface = build(grid(5, 0.0, hill))
  expect surface.estimate(each(-1e-300, 1.0.nextafter(2.0), 1e308), 0.5) is none
  expect build([reading(0.0, 0.0, 90.0), reading(1.0, 1.0, 90.0)]).estimate(0.5, 0.5) is none
}

test "a sliver that reaches across a dip is as uncertain as the dip is deep" {
  // The rim's ends stick out a little, so one edge joins them.
  readings = grid(21, 0.0, (_, flow) => 90.0 - 2.0 * (-((flow - 0.5) / 0.05).powi(2)).exp())
    .map(point => Reading { ..point, speed: point.speed - 0.001 * (point.flow - 0.5).powi(2) })
  found = build(readings, max_gap: 2.0).estimate(-0.000_249, 0.5) else panic("the point is inside")
  expect found.efficiency > 89.0
  expect found.efficiency.is_near(88.0, found.interpolation_uncertainty)
}

test "two sweeps show a crest between equal readings" {
  readings = grid(4, 0.0, (_, flow) => 90.0 - 18.0 * (flow - 0.5).powi(2))
    .filter(point => point.speed == 0.0 or point.speed == 1.0)

  // Halfway across, a bend that's four times as sharp would add 18.
  (speed, across) = each((0.0, 0.0), (0.5, 18.0))
  found = estimate_at(readings, speed, 0.5)
  expect not found.knows_curvature and found.efficiency.is_near(89.5, 1e-6)
  expect 0.5 < found.interpolation_uncertainty - across <= 1.0
}

type Heights = List<u8> where it.size == 25

test "on any hill, interpolation's uncertainty fades out toward each node" (heights: Heights) {
  readings = grid(
    5,
    0.0,
    (speed, flow) => 70.0 + F64(heights[(4.0 * speed + 20.0 * flow).to_int_clamped()]) / 10.0,
  )
  surface = build(readings)
  for earlier in readings {
    (speed, flow) =
      (earlier.speed + (0.4 - earlier.speed) * 1e-7, earlier.flow + (0.4 - earlier.flow) * 1e-7)
    found = surface.estimate(speed, flow) else panic("the point is inside")
    expect surface.nodes.all(node => node.at != found.at)
    expect found.efficiency.is_near(earlier.efficiency, 1e-3)
      and found.interpolation_uncertainty < 1e-3
  }
}

test "between nodes, their uncertainties are blended, and don't average out" {
  readings = [
    Reading { ..reading(0.0, 0.0, 90.0), uncertainty: 0.1, drift_uncertainty: 0.04 },
    Reading { ..reading(1.0, 0.0, 90.0), uncertainty: 0.2, drift_uncertainty: 0.0 },
    Reading { ..reading(0.0, 1.0, 90.0), uncertainty: 0.3, drift_uncertainty: 0.1 },
    Reading { ..reading(0.0, 1.0, 90.0), uncertainty: 0.5, drift_uncertainty: 0.3 },
    reading(2.0, 0.0, 90.0),
    reading(1.5, 1.0, 90.0),
    reading(3.0, 1.0, 90.0),
  ]
  found = estimate_at(readings, 0.25, 0.25)
  expect found.uncertainty.is_near(0.2, 1e-9) and found.drift_uncertainty.is_near(0.07, 1e-9)
}

test "a slight wobble in two sweeps doesn't show the curvature between them" {
  var readings =
    grid(4, 0.0, (_, _) => 90.0).filter(point => point.speed == 0.0 or point.speed == 1.0)
  readings[2] = Reading { ..readings[2], speed: 0.0005, efficiency: 90.05 }
  found = estimate_at(readings, 0.5, 0.5)
  expect 90.0 <= found.efficiency <= 90.05
  expect not found.knows_curvature
}

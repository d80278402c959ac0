import ./campaign { Reading }
import ./rig { grid, hill }

test "each part of a duty point's uncertainty comes from both campaigns" {
  earlier = grid(5, 0.0, hill).map(reading => Reading { ..reading, drift_uncertainty: 0.03 })
  later = grid(3, 0.0, (speed, flow) => hill(speed, flow) + 2.0)
    .map(reading => Reading { ..reading, uncertainty: 0.24, drift_uncertainty: 0.04 })
  point = DutyPoint { name: "p", speed: 0.375, flow: 0.5, weight: 1.0 }
  found = compare([point], surface.build(earlier), surface.build(later), 0.3)[0].contrast
    else panic("both cover it")

  expect found.before.is_near(hill(0.375, 0.5), 1e-6) and found.difference.is_near(2.0, 1e-6)
  expect found.budget.measurement.is_near(0.26, 1e-9) and found.budget.drift.is_near(0.05, 1e-9)

  // The hill is above each mesh's edge by 30 times the distances to the two ends.
  expect found.budget.interpolation.is_near(30.0 * 0.125 * 0.125.hypot(0.375), 1e-6)
  expect found.budget.calibration == 0.3 and found.verdict() == :better
}

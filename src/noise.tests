import ./plane { Point }

fn with_shares(shares: [(Size, F64); 3]) -> Estimate {
  Estimate {
    at: Point { x: 0, y: 0 },
    shares,
    efficiency: 90.0,
    uncertainty: 0.1,
    drift_uncertainty: 0.0,
    interpolation_uncertainty: 0.0,
    knows_curvature: true,
  }
}

test "errors at the same node add in full" {
  expect sum_by_node([(4, 1.0), (2, 0.5), (4, 2.0)]) == [3.0, 0.5]
}

test "the two rules for the main node differ only at a tie, or nearly one" {
  (share, for_later_point, for_duty_point) =
    each((0.4, 2, 2), (0.5, 5, 2), (0.500_000_1, 5, 2), (0.6, 5, 5))
  found = with_shares([(0, 0.0), (5, share), (2, 1.0 - share)])
  expect main_node(found) == for_later_point and earliest_main_node(found) == for_duty_point
}

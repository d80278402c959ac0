// Made-up turbines in a laboratory's own units, whose best point is at speed 100 and flow 200.

// This one falls faster toward part load, so no quadratic fits it.
pub fn skewed_hill(n: F64, q: F64) -> F64 {
  93.0 - 0.004 * (n - 100.0).powi(2) - 160.0 * (200.0 / q - 1.0).powi(2)
}

// `count` evenly spaced values.
pub fn steps(first: F64, last: F64, count: Int) -> List<F64> {
  List.filled_by(count, i => first + (last - first) * F64(i) / F64(count - 1))
}

pub const speeds: List<F64> = steps(80.0, 120.0, 9)
pub const flows: List<F64> = steps(160.0, 240.0, 9)

// A sweep of the flows at each speed.
pub fn grid(at_speeds: [F64], at_flows: [F64]) -> List<(F64, F64)> {
  at_speeds.flat_map(n => at_flows.map(q => (n, q)))
}

// The side that a U leaves open.
pub type Opening = high_flow | low_flow | high_speed | low_speed

// The three sweeps along the other sides of a grid.
pub fn Opening.sweeps(self, at_speeds: [F64], at_flows: [F64]) -> List<(F64, F64)> {
  grid(at_speeds, at_flows).filter(((n, q)) => {
    (self != :low_speed and at_speeds.first() == n)
      or (self != :high_speed and at_speeds.last() == n)
      or (self != :low_flow and at_flows.first() == q)
      or (self != :high_flow and at_flows.last() == q)
  })
}

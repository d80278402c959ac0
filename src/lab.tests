// Made-up turbines in a laboratory's own units, whose best point is at speed 100 and flow 200.
import random { Rng }
import ./analysis { Analysis }
import ./campaign { Campaign, Reading }
import ./drift { Corrected }
import ./duty { DutyPoint }
import ./rig { reading }
import ./trials

pub fn round_hill(n: F64, q: F64) -> F64 {
  93.0 - 0.004 * (n - 100.0).powi(2) - 0.001 * (q - 200.0).powi(2)
}

pub fn steep_hill(n: F64, q: F64) -> F64 {
  93.0 - 0.002 * (n - 100.0).powi(2) - 0.004 * (q - 200.0).powi(2)
}

pub fn low_hill(n: F64, q: F64) -> F64 {
  93.0 - 0.001 * (n - 100.0).powi(2) - 0.0005 * (q - 200.0).powi(2)
}

pub fn dipped_hill(n: F64, q: F64) -> F64 {
  round_hill(n, q) - 1.5 * (-((q - 185.0) / 14.0).powi(2)).exp()
}

// This one falls faster toward part load, so no quadratic fits it.
pub fn skewed_hill(n: F64, q: F64) -> F64 {
  93.0 - 0.004 * (n - 100.0).powi(2) - 160.0 * (200.0 / q - 1.0).powi(2)
}

pub fn slope(n: F64, q: F64) -> F64 { 86.8 + 0.02 * n + 0.01 * q }

// `count` evenly spaced values.
pub fn steps(first: F64, last: F64, count: Int) -> List<F64> {
  List.filled_by(count, i => first + (last - first) * F64(i) / F64(count - 1))
}

pub const speeds: List<F64> = steps(80.0, 120.0, 9)
pub const flows: List<F64> = steps(160.0, 240.0, 9)

// What varies from one row to the next. It matters where a report names a reading by its line.
pub type Swept = flow | speed

// Each of the flows at each of the speeds.
pub fn grid(at_speeds: [F64], at_flows: [F64], swept: Swept = :flow) -> List<(F64, F64)> {
  match swept {
    :flow => at_speeds.flat_map(n => at_flows.map(q => (n, q)))
    :speed => at_flows.flat_map(q => at_speeds.map(n => (n, q)))
  }
}

pub const coarse_speeds: List<F64> = steps(80.0, 120.0, 5)
pub const coarse_flows: List<F64> = steps(160.0, 240.0, 5)
pub const coarse_grid: List<(F64, F64)> = grid(coarse_speeds, coarse_flows, swept: :speed)

// The side that a U leaves open.
pub type Opening = high_flow | low_flow | high_speed | low_speed

// The three sweeps along the other sides of a grid.
pub fn Opening.sweeps(self, at_speeds: [F64], at_flows: [F64]) -> List<(F64, F64)> {
  grid(at_speeds, at_flows).filter(((n, q)) => {
    (self != :low_speed and at_speeds.first() == n)
      or (self != :high_speed and at_speeds.last() == n)
      or (self != :low_flow and at_flows.first() == q)
      or (self != :high_flow and at_flows.last() == q)
  })
}

// A campaign that aims at `places`, and misses each speed and flow by about the fraction `wobble`.
pub data Plan {
  hill: fn(F64, F64) -> F64,
  places: List<(F64, F64)>,
  wobble: F64 = 0.0,
  has_labels: Bool = false,
}

// The rows are in a drawn order, and the noise is just what the uncertainty says.
pub fn Plan.measure(self, edit rng: Rng, gain: F64 = 0.0) -> Corrected {
  var readings = @places.map(((speed, flow)) => {
    (n, q) = (speed * (1.0 + @wobble * rng.normal()), flow * (1.0 + @wobble * rng.normal()))
    Reading {
      ..reading(n, q, @hill(n, q) + gain + 0.04 * rng.normal()),
      uncertainty: 0.08,
      reference: if @has_labels { "{speed} {flow}" } else { none },
    }
  })

  rng.shuffle(edit readings)
  drift.correct(Campaign { readings })
}

// Runs the plan as the first campaign, with a later one at the `probes`.
pub fn Plan.runs_as_first(self, probes: [(F64, F64)], gain: F64 = 0.0) -> List<Analysis> {
  later = Plan { hill: @hill, places: probes }
  trials.run((edit rng) => analysis.analyze(@measure(edit rng), later.measure(edit rng, gain)))
}

// Runs the plan as the later campaign of an unchanged turbine, with a duty at the `probes`. A plan
// needn't cover them.
pub fn Plan.expect_no_change_on_duty(self, probes: [(F64, F64)]) {
  first = Plan { hill: @hill, places: grid(speeds, flows) }
  duty_points = probes.map(((speed, flow)) => DutyPoint { name: "", speed, flow, weight: 1.0 })
  duties = trials.run((edit rng) => {
    analysis.analyze(first.measure(edit rng), @measure(edit rng), duty_points: duty_points).duty
      else panic("there's a duty")
  })

  at_points = duties.flat_map(found => found.outcomes.filter_map(outcome => outcome.contrast))
  trials.expect_few_false_contrasts(at_points)
  trials.expect_few_false_contrasts(duties.filter_map(found => found.average))
}

pub fn is_called_sparse(result: Analysis) -> Bool {
  result.findings.any(finding => finding.outcome.comparison?.expected.knows_curvature == false)
}

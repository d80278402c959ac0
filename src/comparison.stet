// Compares each later reading with the first campaign's surface.
import ./campaign { Reading }
import ./surface { Estimate, Surface }
import ./verdict { Change, Verdict }

// A later reading, and what it was compared with, if it's in the measured region.
pub data Outcome { reading: Reading, comparison: Comparison? }

pub data Comparison { expected: Estimate, difference: F64, budget: Budget }

// The sources of a difference's uncertainty, each for both campaigns together.
pub data Budget { measurement: F64, drift: F64, interpolation: F64, calibration: F64 }

pub fn Budget.combined(self) -> F64 {
  verdict.combine([@measurement, @drift, @interpolation, @calibration])
}

// Calibration moves every point alike, so it has no bearing on how the points differ from each
// other.
pub fn Budget.without_calibration(self) -> F64 { Budget { ..self, calibration: 0.0 }.combined() }

pub fn Comparison.change(self) -> Change {
  Change { difference: @difference, uncertainty: @budget.combined() }
}

pub fn Outcome.verdict(self) -> Verdict { verdict.judge(@comparison.map(found => found.change())) }

// A point is compared exactly if it's in the measured region, and is only better or worse by more
// than its combined uncertainty.
pub spec fn Outcome.is_sound(self, before: Surface) -> Bool {
  is_inside = before.covers(@reading.speed, @reading.flow)
  found = @comparison else return not is_inside and @verdict() == :not_comparable
  gain = @reading.efficiency - found.expected.efficiency
  is_inside and match @verdict() {
    :better => gain > found.budget.combined()
    :worse => -gain > found.budget.combined()
    :indistinguishable => true
    :not_comparable => false
  }
}

// `calibration` is the uncertainty that all of the differences share.
pub fn compare(before: Surface, reading: Reading, calibration: F64) -> Outcome {
  claim identical(result.reading, reading)
  claim result.is_sound(before)

  expected = before.estimate(reading.speed, reading.flow)
    else return Outcome { reading, comparison: none }
  budget = Budget {
    measurement: verdict.combine([expected.uncertainty, reading.uncertainty]),
    drift: verdict.combine([expected.drift_uncertainty, reading.drift_uncertainty]),
    interpolation: expected.interpolation_uncertainty,
    calibration,
  }

  Outcome {
    reading,
    comparison: Comparison {
      expected,
      difference: reading.efficiency - expected.efficiency,
      budget,
    },
  }
}

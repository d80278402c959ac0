// Compares each later reading with the first campaign's surface.
import ./campaign { Reading }
import ./surface { Estimate, Surface }
import ./verdict { Change, Verdict, allows_for }

// A later reading, and what it was compared with, if it's in the measured region.
pub data Outcome { reading: Reading, comparison: Comparison? }

pub data Comparison { expected: Estimate, difference: F64, budget: Budget }

// The sources of a difference's uncertainty, each for both campaigns together.
pub data Budget { measurement: F64, drift: F64, interpolation: F64, calibration: F64 }

pub fn Budget.combined(self) -> F64 {
  claim identical(result, verdict.combine([@measurement, @drift, @interpolation, @calibration]))
  claim allows_for(result, 0.0)
  claim allows_for(result, @measurement) and allows_for(result, @drift)
  claim allows_for(result, @interpolation) and allows_for(result, @calibration)

  verdict.combine([@measurement, @drift, @interpolation, @calibration])
}

// Calibration moves every point alike, so it has no bearing on how the points differ from each
// other.
pub fn Budget.without_calibration(self) -> F64 {
  claim allows_for(result, 0.0) and allows_for(result, @interpolation)
  claim allows_for(result, @measurement) and allows_for(result, @drift)

  Budget { ..self, calibration: 0.0 }.combined()
}

pub fn Comparison.change(self) -> Change {
  Change { difference: @difference, uncertainty: @budget.combined() }
}

pub fn Outcome.verdict(self) -> Verdict { verdict.judge(@comparison.map(found => found.change())) }

// A point is compared exactly if it's in the measured region. It's better or worse exactly if its
// gain or loss clears its combined uncertainty by the last digit that's printed.
pub spec fn Outcome.is_sound(self, before: Surface) -> Bool {
  is_inside = before.covers(@reading.speed, @reading.flow)
  found = @comparison else return not is_inside and @verdict() == :not_comparable
  gain = @reading.efficiency - found.expected.efficiency
  uncertainty = found.budget.combined()
  is_inside and identical(found.difference, gain) and match @verdict() {
    :better => gain > uncertainty and gain > uncertainty + 0.001
    :worse => -gain > uncertainty and -gain > uncertainty + 0.001
    :indistinguishable => not (gain.abs() > uncertainty + 0.001)
    :not_comparable => false
  }
}

// No single source of uncertainty, in either campaign, could explain a point that's called changed.
pub spec fn Outcome.respects_each_source(self, calibration: F64) -> Bool {
  found = @comparison else return true
  size = (@reading.efficiency - found.expected.efficiency).abs()
  if @verdict() is :better | :worse {
    size > @reading.uncertainty
      and size > @reading.drift_uncertainty
      and size > found.expected.uncertainty
      and size > found.expected.drift_uncertainty
      and size > found.expected.interpolation_uncertainty
      and size > calibration
  } else {
    true
  }
}

// The point is compared with the surface at its own speed and flow. Its budget has both campaigns'
// uncertainties and nothing else, so interpolation adds none at an earlier point.
pub spec fn Outcome.is_budgeted(self, before: Surface, calibration: F64) -> Bool {
  Comparison { expected, budget, .. } = @comparison else return true
  identical(before.estimate(@reading.speed, @reading.flow), some(expected))
    and before.is_exact_at_nodes(expected)
    and identical(budget.measurement, verdict.combine([expected.uncertainty, @reading.uncertainty]))
    and identical(budget.drift, verdict.combine([
      expected.drift_uncertainty,
      @reading.drift_uncertainty,
    ]))
    and identical(budget.interpolation, expected.interpolation_uncertainty)
    and identical(budget.calibration, calibration)
}

// `calibration` is the uncertainty that all of the differences share.
pub fn compare(before: Surface, reading: Reading, calibration: F64) -> Outcome {
  claim identical(result.reading, reading)
  claim result.is_sound(before)
  claim result.is_budgeted(before, calibration)
  claim result.respects_each_source(calibration)

  expected = before.estimate(reading.speed, reading.flow)
    else return Outcome { reading, comparison: none }
  budget = Budget {
    measurement: verdict.combine([expected.uncertainty, reading.uncertainty]),
    drift: verdict.combine([expected.drift_uncertainty, reading.drift_uncertainty]),
    interpolation: expected.interpolation_uncertainty,
    calibration,
  }

  Outcome {
    reading,
    comparison: Comparison {
      expected,
      difference: reading.efficiency - expected.efficiency,
      budget,
    },
  }
}

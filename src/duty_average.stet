// The weighted average efficiency over the plant's duty.
import ./comparison { Budget }
import ./duty_comparison { Contrast, DutyOutcome }
import ./noise
import ./surface { Estimate }
import ./verdict

// Returns none unless both campaigns cover every point that has any weight.
pub fn estimate(outcomes: [DutyOutcome], calibration: F64) -> Contrast? {
  claim (result is not none) == every outcome in outcomes {
    if outcome.point.weight > 0.0 { outcome.contrast is not none }
  }

  claim if result is some(found) { identical(found.budget.calibration, calibration) }

  // This goes by the weight, since a tiny one's share can round to zero.
  weighted = outcomes.filter(outcome => outcome.point.weight > 0.0)
  if weighted.any(outcome => outcome.contrast is none) { return none }

  Contrast {
    before: mean(weighted, found => found.before),
    after: mean(weighted, found => found.after),
    difference: mean(weighted, found => found.difference),
    budget: Budget {
      measurement: verdict.combine(
        errors_in(weighted, outcome => outcome.before)
          + errors_in(weighted, outcome => outcome.after)
      ),
      drift: mean(weighted, found => found.budget.drift),
      interpolation: mean(weighted, found => found.budget.interpolation),
      calibration,  // Every point has the same, so this is their mean.
    },
  }
}

fn mean(outcomes: [DutyOutcome], value: fn(Contrast) -> F64) -> F64 {
  outcomes.sum(outcome => outcome.share * value(outcome.contrast else panic("both cover it")))
}

// One campaign's independent errors of measurement.
fn errors_in(outcomes: [DutyOutcome], campaign: fn(DutyOutcome) -> Estimate?) -> List<F64> {
  noise.sum_by_node(outcomes.map(outcome => {
    found = campaign(outcome) else panic("both cover it")
    (noise.earliest_main_node(found), outcome.share * found.uncertainty)
  }))
}

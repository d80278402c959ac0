// The weighted average efficiency over the plant's duty.
import ./comparison { Budget }
import ./duty_comparison { Contrast, DutyOutcome }
import ./surface { Estimate }
import ./verdict

// Shares in an interpolation that are this close are a tie. Rounding the places to a billionth
// would otherwise settle it for a point that's midway between two nodes.
const tie_margin = 1e-6

// Returns none unless both campaigns cover every point that has any weight.
pub fn estimate(outcomes: [DutyOutcome], calibration: F64) -> Contrast? {
  claim (result is not none) == every outcome in outcomes {
    if outcome.point.weight > 0.0 { outcome.contrast is not none }
  }

  claim if result is some(found) { identical(found.budget.calibration, calibration) }

  // This goes by the weight, since a tiny one's share can round to zero.
  weighted = outcomes.filter(outcome => outcome.point.weight > 0.0)
  if weighted.any(outcome => outcome.contrast is none) { return none }

  Contrast {
    before: mean(weighted, found => found.before),
    after: mean(weighted, found => found.after),
    difference: mean(weighted, found => found.difference),
    budget: Budget {
      measurement: verdict.combine(
        noise_by_node(weighted, outcome => outcome.before)
          + noise_by_node(weighted, outcome => outcome.after)
      ),
      drift: mean(weighted, found => found.budget.drift),
      interpolation: mean(weighted, found => found.budget.interpolation),
      calibration,  // Every point has the same, so this is their mean.
    },
  }
}

fn mean(outcomes: [DutyOutcome], value: fn(Contrast) -> F64) -> F64 {
  outcomes.sum(outcome => outcome.share * value(outcome.contrast else panic("both cover it")))
}

// One campaign's independent errors of measurement. Duty points that lean mainly on the same node
// share its error, so theirs add in full.
fn noise_by_node(outcomes: [DutyOutcome], campaign: fn(DutyOutcome) -> Estimate?) -> List<F64> {
  var by_node = Map<Size, F64>()
  for outcome in outcomes {
    found = campaign(outcome) else panic("both cover it")
    by_node.get_or_insert(first_main_node(found), 0.0) += outcome.share * found.uncertainty
  }

  by_node.values()
}

// Of the nodes that have the largest share, the first in the file. That's how they're numbered.
fn first_main_node(found: Estimate) -> Size {
  largest = found.shares.map(((_, share)) => share).max() else panic("there are three")
  tied = found.shares.filter(((_, share)) => share >= largest - tie_margin)
  tied.map(((node, _)) => node).min() else panic("one has the largest")
}

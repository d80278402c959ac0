// Compares the two campaigns' surfaces at each duty point.
import ./comparison { Budget }
import ./duty { DutyPoint }
import ./surface { Estimate, Surface }
import ./verdict { Change, Verdict }

// A campaign has an estimate if it covers the point, and there's a contrast if both do.
pub data DutyOutcome {
  point: DutyPoint,
  share: F64,  // of the whole duty's weight
  before: Estimate?,
  after: Estimate?,
  contrast: Contrast?,
}

// Both campaigns' efficiencies, at one duty point or on average.
pub data Contrast { before: F64, after: F64, difference: F64, budget: Budget }

pub fn Contrast.change(self) -> Change {
  Change { difference: @difference, uncertainty: @budget.combined() }
}

pub fn Contrast.verdict(self) -> Verdict { verdict.judge(@change()) }

// `calibration` is the uncertainty that all of the differences share.
pub fn compare(
  points: [DutyPoint],
  earlier: Surface,
  later: Surface,
  calibration: F64,
) -> List<DutyOutcome> {
  shares = duty.shares(points)
  List.filled_by(points.size, i => {
    point = points[i]
    before = earlier.estimate(point.speed, point.flow)
    after = later.estimate(point.speed, point.flow)
    DutyOutcome {
      point,
      share: shares[i],
      before,
      after,
      contrast: contrast(before, after, calibration),
    }
  })
}

fn contrast(earlier: Estimate?, later: Estimate?, calibration: F64) -> Contrast? {
  (before, after) = (try earlier, try later)
  Contrast {
    before: before.efficiency,
    after: after.efficiency,
    difference: after.efficiency - before.efficiency,
    budget: Budget {
      measurement: verdict.combine([before.uncertainty, after.uncertainty]),
      drift: verdict.combine([before.drift_uncertainty, after.drift_uncertainty]),
      interpolation: verdict.combine([
        before.interpolation_uncertainty,
        after.interpolation_uncertainty,
      ]),
      calibration,
    },
  }
}

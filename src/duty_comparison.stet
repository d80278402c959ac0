// Compares the two campaigns' surfaces at each duty point.
import ./comparison { Budget }
import ./duty { DutyPoint }
import ./surface { Estimate, Surface }
import ./verdict { Change, Verdict }

// A campaign has an estimate if it covers the point, and there's a contrast if both do.
pub data DutyOutcome {
  point: DutyPoint,
  share: F64,  // of the whole duty's weight
  before: Estimate?,
  after: Estimate?,
  contrast: Contrast?,
}

// Both campaigns' efficiencies, at one duty point or on average.
pub data Contrast { before: F64, after: F64, difference: F64, budget: Budget }

pub fn Contrast.change(self) -> Change {
  Change { difference: @difference, uncertainty: @budget.combined() }
}

pub fn Contrast.verdict(self) -> Verdict {
  claim result != :not_comparable
  claim (result == :better) == (@difference > @budget.combined() + 0.001)
  claim (result == :worse) == (-@difference > @budget.combined() + 0.001)
  claim if result is :better | :worse {
    every part in [@budget.measurement, @budget.drift, @budget.interpolation, @budget.calibration] {
      @difference.abs() > part
    }
  }

  verdict.judge(@change())
}

// Each campaign gives what it would for a later point, and they're compared just if both cover it.
pub spec fn DutyOutcome.is_sound(self, earlier: Surface, later: Surface) -> Bool {
  (speed, flow) = (@point.speed, @point.flow)
  identical(@before, earlier.estimate(speed, flow))
    and identical(@after, later.estimate(speed, flow))
    and (@contrast is not none) == (earlier.covers(speed, flow) and later.covers(speed, flow))
}

// No single source of uncertainty, in either campaign, could explain a point that's called changed.
pub spec fn DutyOutcome.respects_each_source(self, calibration: F64) -> Bool {
  found = @contrast else return true
  (some(before), some(after)) = (@before, @after) else return false
  size = found.difference.abs()
  identical(found.difference, after.efficiency - before.efficiency)
    and if found.verdict() is :better | :worse {
      exceeds_each_part(size, before) and exceeds_each_part(size, after) and size > calibration
    }
}

spec fn exceeds_each_part(size: F64, found: Estimate) -> Bool {
  size > found.uncertainty
    and size > found.drift_uncertainty
    and size > found.interpolation_uncertainty
}

// `calibration` is the uncertainty that all of the differences share.
pub fn compare(
  points: [DutyPoint],
  earlier: Surface,
  later: Surface,
  calibration: F64,
) -> List<DutyOutcome> {
  claim result.size == points.size
  claim every i, point in points { identical(result[i].point, point) }
  claim every outcome in result { outcome.is_sound(earlier, later) }
  claim every outcome in result { outcome.respects_each_source(calibration) }

  shares = duty.shares(points)
  List.filled_by(points.size, i => {
    point = points[i]
    before = earlier.estimate(point.speed, point.flow)
    after = later.estimate(point.speed, point.flow)
    DutyOutcome {
      point,
      share: shares[i],
      before,
      after,
      contrast: contrast(before, after, calibration),
    }
  })
}

fn contrast(earlier: Estimate?, later: Estimate?, calibration: F64) -> Contrast? {
  (before, after) = (try earlier, try later)
  Contrast {
    before: before.efficiency,
    after: after.efficiency,
    difference: after.efficiency - before.efficiency,
    budget: Budget {
      measurement: verdict.combine([before.uncertainty, after.uncertainty]),
      drift: verdict.combine([before.drift_uncertainty, after.drift_uncertainty]),
      interpolation: verdict.combine([
        before.interpolation_uncertainty,
        after.interpolation_uncertainty,
      ]),
      calibration,
    },
  }
}

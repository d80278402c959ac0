// The comparison where the plant runs: at each duty point, and on average.
import ./duty { DutyPoint }
import ./duty_average
import ./duty_comparison { Contrast, DutyOutcome }
import ./surface { Surface }

// Only the duty needs the later campaign as a surface.
pub data DutyAnalysis { later: Surface, outcomes: List<DutyOutcome>, average: Contrast? }

// There's an average just if both campaigns cover every point that has any weight.
pub spec fn DutyAnalysis.is_sound(self, points: [DutyPoint], earlier: Surface) -> Bool {
  @outcomes.size == points.size
    and (every i, point in points { identical(@outcomes[i].point, point) })
    and (every outcome in @outcomes { outcome.is_sound(earlier, @later) })
    and (@average is not none) == every point in points {
      if point.weight > 0.0 {
        earlier.covers(point.speed, point.flow) and @later.covers(point.speed, point.flow)
      }
    }
}

// However many points the duty has, a calibration error alone can't make their average a change.
pub spec fn DutyAnalysis.respects(self, calibration: F64) -> Bool {
  (every outcome in @outcomes { outcome.respects_each_source(calibration) })
    and if @average is some(found) and found.verdict() is :better | :worse {
      found.difference.abs() > calibration
    }
}

pub fn analyze(
  points: [DutyPoint],
  earlier: Surface,
  take later: Surface,
  calibration: F64,
) -> DutyAnalysis {
  claim identical(result.later, later)
  claim result.is_sound(points, earlier) and result.respects(calibration)

  outcomes = duty_comparison.compare(points, earlier, later, calibration)
  DutyAnalysis { later, average: duty_average.estimate(outcomes, calibration), outcomes }
}

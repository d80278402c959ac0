// The whole comparison of two campaigns, from corrected readings to findings.
import ./advice { Reason }
import ./comparison { Outcome }
import ./drift { Corrected }
import ./duty { DutyPoint }
import ./duty_analysis { DutyAnalysis }
import ./offset { Offset }
import ./plane { Range }
import ./regions { Region }
import ./surface { Surface }
import ./verdict { Change, Tally, Verdict }

// All that's known about one later reading. `region` counts from 1.
pub data Finding {
  outcome: Outcome,
  local: Change?,
  region: Int?,
  remeasure: Reason?,
  is_skipped: Bool = false,
}

pub data Analysis {
  surface: Surface,
  findings: List<Finding>,
  tally: Tally,
  offset: Offset?,
  regions: List<Region>,
  duty: DutyAnalysis?,
}

pub spec fn Analysis.is_tallied(self) -> Bool {
  every kind: Verdict { @tally.of(kind) == count_verdicts(@findings, kind) }
}

pub spec fn count_verdicts(findings: [Finding], kind: Verdict) -> Int {
  findings.count(finding => finding.outcome.verdict() == kind)
}

pub fn analyze(
  before: Corrected,
  after: Corrected,
  max_gap: F64? = none,
  duty_points: List<DutyPoint>? = none,
) -> Analysis {
  require not before.readings.is_empty()

  // Each later reading has one finding, and is counted once, under that finding's verdict.
  claim result.findings.size == after.readings.size
  claim every i, reading in after.readings {
    identical(result.findings[i].outcome.reading, reading)
  }

  claim result.tally.better
      + result.tally.worse
      + result.tally.indistinguishable
      + result.tally.not_comparable
    == after.readings.size
  claim result.is_tallied()

  claim result.surface.is_built_from(before.readings)
  claim every finding in result.findings { finding.outcome.is_sound(result.surface) }
  claim every finding in result.findings {
    finding.outcome.is_budgeted(result.surface, verdict.combine([
      before.calibration,
      after.calibration,
    ]))
  }

  claim every finding in result.findings {
    finding.outcome.respects_each_source(before.calibration)
      and finding.outcome.respects_each_source(after.calibration)
  }

  // Nothing is guessed between a handful of earlier points, however often they were read.
  claim if result.surface.is_a_handful(before.readings) {
    every finding in result.findings {
      if finding.outcome.comparison is some(found) {
        result.surface.was_measured_at(found.expected.at)
      }
    }
  }

  // However many points share an offset, a calibration error alone can't make it a change.
  claim if result.offset is some(found) and found.verdict() is some(:better | :worse) {
    found.difference.abs() > before.calibration and found.difference.abs() > after.calibration
  }

  claim regions.have_their_readings(result.regions, result.findings)
  claim every region in result.regions {
    result.offset is some(found) and region.stands_out_from(found)
  }

  // A uniform offset, however large, is found and makes no region.
  claim every band: Range {
    if every finding in result.findings { regions.keeps_to(band, finding.outcome) } {
      result.regions.is_empty()
        and if result.offset is some(found) { band.admits(found.difference) }
    }
  }

  claim (result.duty is none) == (duty_points is none)
  claim if result.duty is some(found) and duty_points is some(points) {
    found.later.is_built_from(after.readings)
      and (if found.later.is_a_handful(after.readings) { found.later.thinness == :few_points })
      and found.is_sound(points, result.surface)
      and found.respects(before.calibration)
      and found.respects(after.calibration)
  }

  earlier = surface.build(before.readings, max_gap)
  calibration = verdict.combine([before.calibration, after.calibration])
  outcomes = after.readings.map(reading => comparison.compare(earlier, reading, calibration))
  overall = offset.estimate(outcomes.filter_map(outcome => outcome.comparison))

  // Every point has both campaigns' calibration, and so the offset does.
  prove if overall is some(found) { verdict.allows_for(found.budget.calibration, calibration) }

  (findings, described) = assess_all(outcomes, overall, earlier)
  prove every band: Range {
    if every finding in findings { regions.keeps_to(band, finding.outcome) } {
      described.is_empty() and if overall is some(found) { band.admits(found.difference) }
    }
  } by {
    if overall is some(found) {
      regions.uniform_makes_no_region(band, found, findings, described)
    }
  }

  Analysis {
    findings,
    tally: verdict.tally(findings.map(finding => finding.outcome.verdict())),
    offset: overall,
    regions: described,
    duty: duty_points.map(points => {
      duty_analysis.analyze(points, earlier, surface.build(after.readings, max_gap), calibration)
    }),
    surface: earlier,
  }
}

fn assess_all(
  outcomes: [Outcome],
  overall: Offset?,
  earlier: Surface,
) -> (List<Finding>, List<Region>) {
  claim result.0.size == outcomes.size
  claim every i, outcome in outcomes { identical(result.0[i].outcome, outcome) }
  claim regions.have_their_readings(result.1, result.0)
  claim every region in result.1 { overall is some(found) and region.stands_out_from(found) }

  found_clusters = if overall is some(found) { regions.find_clusters(outcomes, found) } else { [] }
  numbers = regions.number(found_clusters, outcomes.size)
  findings = List.filled_by(outcomes.size, i => assess(outcomes[i], overall, numbers[i]))

  (findings, regions.describe_all(found_clusters, findings, earlier))
}

fn assess(outcome: Outcome, overall: Offset?, region: Int?) -> Finding {
  claim identical(result.outcome, outcome) and result.region == region

  local = outcome.comparison.map(found => {
    (overall else panic("a compared point gives an offset")).local_change(found)
  })

  is_unconfirmed = local?.direction() is not none and region is none
  remeasure = advice.reason_to_remeasure(outcome.comparison, is_unconfirmed)
  Finding { outcome, local, region, remeasure }
}

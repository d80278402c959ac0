// The whole comparison of two campaigns, from corrected readings to findings.
import ./comparison { Comparison, Outcome }
import ./drift { Corrected }
import ./offset { Offset }
import ./regions
import ./surface { Surface }
import ./verdict { Change, Direction, Tally }

// A verdict is borderline if the difference is within this fraction of its uncertainty's edge.
const borderline_margin = 0.15

// Why a point is worth measuring again, most pressing first.
pub table Reason | words: Str {
  unconfirmed    | "stands out, but its neighbors don't confirm it"
  coarse_mesh    | "interpolation hides the answer: move nearer an earlier point"
  borderline     | "on the edge of its uncertainty"
  outside        | "outside the measured region: move inside it"
}

// All that's known about one later reading. `region` counts from 1.
pub data Finding { outcome: Outcome, local: Change?, region: Int?, remeasure: Reason? }

pub data Region {
  direction: Direction,
  findings: List<Finding>,
  // A point of the first campaign that the whole region leans on, so that one bad reading there
  // could explain it.
  leans_on: Text?,
}

pub data Analysis {
  surface: Surface,
  findings: List<Finding>,
  tally: Tally,
  offset: Offset?,
  regions: List<Region>,
}

pub fn analyze(before: Corrected, after: Corrected, max_gap: F64? = none) -> Analysis {
  require not before.readings.is_empty()

  // Each later reading has one finding, and is counted once, under that finding's verdict.
  claim result.findings.size == after.readings.size
  claim every i, reading in after.readings {
    identical(result.findings[i].outcome.reading, reading)
  }

  claim result.tally.better
      + result.tally.worse
      + result.tally.indistinguishable
      + result.tally.not_comparable
    == after.readings.size
  claim every kind: verdict.Verdict {
    result.tally.of(kind) == result.findings.count(finding => finding.outcome.verdict() == kind)
  }

  claim every finding in result.findings { finding.outcome.is_sound(result.surface) }
  claim every finding in result.findings {
    finding.outcome.respects_each_source(before.calibration)
      and finding.outcome.respects_each_source(after.calibration)
  }

  // However many points share an offset, a calibration error alone can't make it a change.
  claim if result.offset is some(found) and found.verdict() is some(:better | :worse) {
    found.difference.abs() > before.calibration and found.difference.abs() > after.calibration
  }

  earlier = surface.build(before.readings, max_gap)
  calibration = verdict.combine([before.calibration, after.calibration])
  outcomes = after.readings.map(reading => comparison.compare(earlier, reading, calibration))
  overall = offset.estimate(outcomes.filter_map(outcome => outcome.comparison))
  found_regions = if overall is some(found) { find_regions(outcomes, found) } else { [] }

  var region_numbers = Map<Size, Int>()
  for index, region in found_regions {
    for member in region.members { region_numbers[member] = index + 1 }
  }

  findings = List.filled_by(outcomes.size, i => assess(outcomes[i], overall, region_numbers.get(i)))
  Analysis {
    findings,
    tally: verdict.tally(findings.map(finding => finding.outcome.verdict())),
    offset: overall,
    regions: found_regions.map(region => describe(region, findings, earlier)),
    surface: earlier,
  }
}

// The regions' members are indexes of `outcomes`.
fn find_regions(outcomes: [Outcome], overall: Offset) -> List<regions.Region> {
  var indexes = List<Size>(), comparisons = List<Comparison>()
  for index, outcome in outcomes {
    comparisons.push(outcome.comparison else continue)
    indexes.push(index)
  }

  regions.find(comparisons, overall).map(region => regions.Region {
    ..region,
    members: region.members.map(member => indexes[member]),
  })
}

fn assess(outcome: Outcome, overall: Offset?, region: Int?) -> Finding {
  found = outcome.comparison
    else return Finding { outcome, local: none, region, remeasure: :outside }
  local = (overall else panic("a compared point gives an offset")).local_change(found)
  is_unconfirmed = local.direction() is not none and region is none
  Finding {
    outcome,
    local,
    region,
    remeasure: if is_unconfirmed { :unconfirmed } else { doubt_about(found) },
  }
}

fn doubt_about(found: Comparison) -> Reason? {
  change = found.change()
  at_a_node = Comparison {
    ..found,
    budget: comparison.Budget { ..found.budget, interpolation: 0.0 },
  }.change()

  if change.direction() is none
      and at_a_node.difference.abs() > (1.0 + borderline_margin) * at_a_node.uncertainty {
    return :coarse_mesh
  }

  is_borderline =
    change.difference.abs().is_near(change.uncertainty, borderline_margin * change.uncertainty)
  if is_borderline { :borderline } else { none }
}

fn describe(region: regions.Region, all: [Finding], earlier: Surface) -> Region {
  findings = region.members.map(member => all[member])
  node_sets = findings.filter_map(finding => finding.outcome.comparison).map(found => {
    found.expected.shares.filter(share => share.1 > 0.0).map(share => share.0)
  })

  // Of several nodes that all of its points use, name the one that they use most.
  shared = node_sets[0].filter(node => node_sets.all(nodes => nodes.has(node)))
  main = shared.max_by(
    node => findings.count(finding => finding.outcome.comparison?.expected.main_node() == node)
  )
  Region {
    direction: region.direction,
    findings,
    leans_on: main.map(node => earlier.nodes[node].name),
  }
}

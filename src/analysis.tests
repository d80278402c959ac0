import ./campaign { Reading }
import ./rig { analyzed, grid, hill, reading }

fn level(efficiency: F64) -> List<Reading> { grid(5, 0.0, (_, _) => efficiency) }

test "a region keeps its own readings when others are outside" {
  after =
    [reading(2.0, 2.0, 90.0)] + grid(5, 0.0, (speed, _) => if speed == 1.0 { 91.0 } else { 90.0 })
  analysis = analyzed(level(90.0), after)
  expect analysis.tally == Tally { better: 5, indistinguishable: 20, not_comparable: 1 }
  expect analysis.regions.size == 1 and analysis.regions[0].leans_on is none
  expect analysis.regions[0].findings.map(finding => finding.outcome.reading.speed) == [1.0; 5]
  expect analysis.findings.all(
    finding => (finding.region == 1) == (finding.outcome.reading.speed == 1.0)
  )
}

test "a region that only escaped a uniform loss is above the offset, but isn't better" {
  analysis =
    analyzed(level(90.0), grid(5, 0.0, (speed, _) => if speed == 1.0 { 90.0 } else { 89.0 }))
  expect analysis.regions[0].direction == :above
  expect analysis.tally == Tally { worse: 20, indistinguishable: 5 }
}

test "both campaigns' calibration counts against a verdict" {
  expect analyzed(level(90.0), level(90.3), calibration: 0.18).tally == Tally { better: 25 }
  expect analyzed(level(90.0), level(90.3), calibration: 0.2).tally
    == Tally { indistinguishable: 25 }
}

test "each reason to measure again" {
  extra = [
    reading(0.25, 0.25, hill(0.25, 0.25) + 1.0),
    reading(0.375, 0.5, hill(0.375, 0.5) + 0.3),
    reading(0.75, 0.75, hill(0.75, 0.75) + 0.135),
    reading(1.1, 0.5, 80.0),
    reading(0.5, 0.5, hill(0.5, 0.5) + 0.05),
  ]
  findings = analyzed(grid(5, 0.0, hill), extra + grid(5, 0.0, hill)).findings
  for i, reason in Reason.all { expect findings[i].remeasure == reason }
  expect findings[4..].all(finding => finding.remeasure is none)
}

test "a region that one bad earlier reading could explain names it" {
  before = grid(7, 0.0, (_, _) => 90.0).map(old_reading => {
    if old_reading.line == 26 {
      Reading { ..old_reading, id: "bad", efficiency: 88.0 }
    } else {
      old_reading
    }
  })

  analysis = analyzed(before, grid(20, 0.0, (_, _) => 90.0))
  expect analysis.regions.map(region => region.leans_on else "") == ["bad"]
}

test "a first campaign without an area compares nothing" {
  analysis = analyzed([reading(0.0, 0.0, 90.0), reading(1.0, 1.0, 90.0)], level(95.0))
  expect analysis.tally == Tally { not_comparable: 25 } and analysis.offset is none
}

// The reference is read first and in the middle, and the times are uneven.
fn drifting(points: [Reading], total: F64) -> List<Reading> {
  reference = Reading { ..points[7], reference: "R" }
  readings = [reference] + points[..10] + [reference] + points[10..]
  List.filled_by(readings.size, i => {
    progress = (F64(i) / F64(readings.size - 1)).powi(2)
    Reading {
      ..readings[i],
      time: 500.0 + 90.0 * progress,
      efficiency: readings[i].efficiency + total * progress,
    }
  })
}

test "steady drift of any size, in either campaign, leaves no difference" (first: i8, second: i8) {
  analysis = analyzed(
    drifting(grid(5, 0.0, hill), F64(first) / 20.0),
    drifting(grid(4, 0.1, hill), F64(second) / 20.0),
  )
  expect analysis.tally == Tally { indistinguishable: 18 } and analysis.regions.is_empty()
  for finding in analysis.findings {
    expect finding.outcome.comparison is some(found) and found.difference.is_near(0.0, 1e-6)
  }
}

fn quadratic(terms: [i8; 5], x: F64, y: F64) -> F64 {
  powers = [x, y, x * x, x * y, y * y]
  30.0 + List.filled_by(5, i => F64(terms[i]) / 10.0 * powers[i]).sum()
}

test "on any quadratic hill, a uniform change is the offset and no region" (
  terms: [i8; 5],
  tenths: i8,
) {
  gain = F64(tenths) / 10.0
  analysis = analyzed(
    grid(5, 0.0, (speed, flow) => quadratic(terms, speed, flow)),
    grid(6, 0.07, (speed, flow) => quadratic(terms, speed, flow) + gain),
  )
  found = analysis.offset else panic("the points are inside")
  expect found.difference.is_near(gain, 1e-6) and found.agreeing == 36
  expect analysis.regions.is_empty()
}

// README.md gives this limit.
test "a change that no point can show is averaged into the offset" {
  analysis =
    analyzed(level(90.0), grid(5, 0.0, (speed, _) => if speed < 0.3 { 90.1 } else { 90.0 }))
  expect analysis.tally == Tally { indistinguishable: 25 }
  expect analysis.offset is some(found)
    and found.difference.is_near(0.04, 1e-9)
    and found.verdict() == :better
}

// The hill over speeds from 0.145 to 0.215 and flows from 0.1 to 0.2, as in the example.
fn rescaled(point: Reading) -> Reading {
  Reading { ..point, speed: 0.145 + 0.07 * point.speed, flow: 0.1 + 0.1 * point.flow }
}

test "a reference that's repeated a little way down the hill doesn't make the turbine better" {
  first = Reading { ..reading(0.5, 0.22, hill(0.5, 0.22)), time: -1.0, reference: "R" }
  last = Reading { ..reading(0.5, 0.2, hill(0.5, 0.2)), time: 49.0, reference: "R" }
  analysis =
    analyzed(grid(7, 0.0, hill).map(rescaled), (grid(7, 0.0, hill) + [first, last]).map(rescaled))
  expect analysis.tally == Tally { indistinguishable: 51 }
  expect analysis.offset?.verdict() == :indistinguishable
}

test "an unchanged turbine isn't better between two distant sweeps" {
  sweeps = grid(11, 0.0, hill).filter(point => point.speed == 0.0 or point.speed == 1.0)
  analysis = analyzed(sweeps.map(rescaled), grid(5, 0.1, hill).map(rescaled))
  expect analysis.tally == Tally { indistinguishable: 25 } and analysis.regions.is_empty()
}

test "repeats don't turn the noise of one earlier reading into a region" {
  var before = level(90.0)
  before[12].efficiency = 89.9
  analysis = analyzed(before, level(90.0) + List.filled(3, reading(0.5, 0.5, 90.06)))
  expect analysis.regions.is_empty()
  expect analysis.findings[25..].all(finding => finding.remeasure == :unconfirmed)
}

test "among 900 points, three neighbors make a region only if they stand well out" {
  (gain, count) = each((0.16, 0), (0.3, 1))
  later = grid(30, 0.0, (speed, flow) => if speed + flow < 0.05 { 90.0 + gain } else { 90.0 })
  expect analyzed(grid(30, 0.0, (_, _) => 90.0), later).regions.size == count
}

// README.md gives this limit.
test "where most points are vague, the precise ones only make a region if the offset is no change" {
  (overall, count) = each((0.0, 1), (0.5, 0))
  exact = grid(3, 0.0, (speed, flow) => hill(speed, flow) + overall + speed.floor())
  vague = grid(4, 0.3, (speed, flow) => hill(speed, flow) + overall)
  analysis = analyzed(grid(3, 0.0, hill), exact + vague)
  expect analysis.offset is some(found)
    and found.difference.is_near(overall, 1e-6)
    and found.verdict() == :indistinguishable
  expect analysis.regions.size == count
  expect analysis.tally.better == if overall == 0.0 { 3 } else { 9 }
}

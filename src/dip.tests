// A Francis turbine with a dip at part load, measured without noise or drift.
import ./analysis { Analysis }
import ./campaign { Campaign, Reading }
import ./drift { Corrected }
import ./report
import ./rig { reading }
import ./verdict { Tally }

fn smooth(n: F64, q: F64) -> F64 { 93.0 - 0.1 * (n - 3.0).powi(2) - 0.15 * (q - 7.0).powi(2) }
fn dipped(n: F64, q: F64) -> F64 { smooth(n, q) - 2.0 * (-(q - 4.0).powi(2)).exp() }

// The whole speeds 1 to 5 and flows 1 to 11, and places between those.
const earlier: List<(F64, F64)> = List.filled_by(55, i => (F64(i % 5) + 1.0, F64(i / 5) + 1.0))
const later: List<(F64, F64)> = List.filled_by(40, i => (F64(i % 4) + 1.25, F64(i / 4) + 1.5))

fn measure(places: [(F64, F64)], efficiency: fn(F64, F64) -> F64) -> Corrected {
  readings = places.map(((n, q)) => Reading {
    ..reading(n, q, efficiency(n, q).round_to(3)),
    uncertainty: 0.08,
  })

  drift.correct(Campaign { readings })
}

fn changed_to(efficiency: fn(F64, F64) -> F64) -> Analysis {
  analysis.analyze(measure(earlier, dipped), measure(later, efficiency))
}

fn has_only_offset(result: Analysis, truth: F64) -> Bool {
  found = result.offset else return false
  result.regions.is_empty() and found.difference.is_near(truth, found.change().uncertainty)
}

test "an unchanged turbine is indistinguishable beside its dip" {
  result = changed_to(dipped)
  expect result.tally == Tally { indistinguishable: 40 }
  expect has_only_offset(result, 0.0)
}

test "an unchanged turbine is indistinguishable beside a dip along speed" {
  result = analysis.analyze(
    measure(earlier.map(((n, q)) => (q, n)), (q, n) => dipped(n, q)),
    measure(later.map(((n, q)) => (q, n)), (q, n) => dipped(n, q)),
  )
  expect result.tally == Tally { indistinguishable: 40 }
  expect has_only_offset(result, 0.0)
}

test "a large uniform gain is found even in the dip" {
  result = changed_to((n, q) => dipped(n, q) + 1.0)
  expect result.tally == Tally { better: 40 }
  expect has_only_offset(result, 1.0)
}

test "removing the dip makes one region, where the dip was" {
  result = changed_to(smooth)
  expect result.regions.size == 1 and result.tally.worse == 0
  expect result.regions[0].direction == :above
  for finding in result.findings {
    flow = finding.outcome.reading.flow
    if 3.5 <= flow <= 4.5 {
      expect finding.region == 1 and finding.outcome.verdict() == :better
    }

    if flow < 2.5 or flow > 5.5 { expect finding.region is none }
  }
}

test "a gain away from the dip is the only region" {
  result = changed_to((n, q) => dipped(n, q) + if q > 9.0 { 0.5 } else { 0.0 })
  expect result.tally == Tally { better: 8, indistinguishable: 32 }
  expect result.regions.size == 1
  for finding in result.findings {
    has_gained = finding.outcome.reading.flow > 9.0
    expect (finding.region == 1) == has_gained
    expect (finding.outcome.verdict() == :better) == has_gained
  }
}

// README.md gives this limit.
test "a gain within the ± that the dip gives the offset is better, but makes no region" {
  result = changed_to((n, q) => dipped(n, q) + if q > 9.0 { 0.25 } else { 0.0 })
  expect result.tally == Tally { better: 8, indistinguishable: 32 } and result.regions.is_empty()
  expect result.offset is some(found) and found.change().uncertainty.is_near(0.251, 0.001)

  larger = changed_to((n, q) => dipped(n, q) + if q > 9.0 { 0.3 } else { 0.0 })
  expect larger.regions.map(region => region.findings.size) == [8]
}

test "without the dip, a small local gain makes a region" {
  result = analysis.analyze(
    measure(earlier, smooth),
    measure(later, (n, q) => smooth(n, q) + if q > 9.0 { 0.15 } else { 0.0 }),
  )
  expect result.regions.size == 1
  expect result.findings.all(found => (found.region == 1) == (found.outcome.reading.flow > 9.0))
}

test "without the dip, a small gain is found everywhere" {
  result = analysis.analyze(measure(earlier, smooth), measure(later, (n, q) => smooth(n, q) + 0.3))
  expect result.tally == Tally { better: 40 } and result.regions.is_empty()
  expect result.offset is some(found) and found.difference.is_near(0.3, 0.01)
}

fn report_on(before: Corrected, after: Corrected) -> Text {
  report.write(before, after, analysis.analyze(before, after), skipped_before: [])
}

// The report when all `count` points have gained 0.2, and interpolation adds no uncertainty.
fn small_gain_report(count: Int, uncertainty: Str) -> Text {
  """
    Before: 55 readings
    After: {count} readings
    Measured region: 80 triangles within speed 1.0000 to 5.0000 and flow 1.0000 to 11.000

    Differences are after minus before, in percentage points, with ± at 95%.

    Overall offset: +0.200 ± {uncertainty}, better
      Shared by {count} of {count} operating points
      Uncertainty: measurement {uncertainty}, drift 0.000, interpolation 0.000, calibration 0.000

    Later points: {count}
      better             {count}
      worse               0
      indistinguishable   0
      not comparable      0

    Regions of local change: none

    Worth measuring again: none

    Caution: the before campaign repeats no reference point, so its drift is unknown.
    Caution: the before campaign has no calibration uncertainty, so ± may be too small.
    Caution: the after campaign repeats no reference point, so its drift is unknown.
    Caution: the after campaign has no calibration uncertainty, so ± may be too small.

    """
}

test "the dip hides no small gain at the earlier points themselves" {
  expect report_on(measure(earlier, dipped), measure(earlier, (n, q) => dipped(n, q) + 0.2))
    == small_gain_report(55, "0.015")
}

fn tilted(n: F64, q: F64) -> F64 { 88.0 + 0.2 * n + 0.3 * q }

test "a plane adds no uncertainty between the earlier points" {
  expect report_on(measure(earlier, tilted), measure(later, (n, q) => tilted(n, q) + 0.2))
    == small_gain_report(40, "0.018")
}

test "an unchanged turbine is indistinguishable in the middle of a slanted dip" {
  slant = each(-2.0, -1.5, -1.0, -0.5, 0.5, 1.0, 1.5, 2.0)
  result = analysis.analyze(
    measure(earlier, (n, q) => dipped(n, q - slant * (n - 3.0))),
    measure(later.map(((n, q)) => (n + 0.25, q)), (n, q) => dipped(n, q - slant * (n - 3.0))),
  )
  expect result.tally == Tally { indistinguishable: 40 }
  expect has_only_offset(result, 0.0)
}

test "one odd earlier reading hides no small gain over four cells away" {
  before = measure(earlier, (n, q) => smooth(n, q) - if (n, q) == (3.0, 4.0) { 2.0 } else { 0.0 })
  result = analysis.analyze(
    before,
    measure(later.filter(((_, q)) => q > 8.0), (n, q) => smooth(n, q) + 0.3),
  )
  expect result.tally == Tally { better: 12 }
}

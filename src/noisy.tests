// Noisy, drifting campaigns on a made-up turbine, where the truth is known.
import random { Rng }
import ./analysis { Analysis }
import ./campaign { Campaign, Reading }
import ./drift
import ./duty { DutyPoint }
import ./rig { grid, hill, reading }
import ./trials

// Where a campaign's points are.
type Pattern = sweeps | coarse | scattered | dense_middle | repeated | two_sweeps | mistyped_speed

fn places(pattern: Pattern, edit rng: Rng) -> List<(F64, F64)> {
  match pattern {
    :sweeps => sweeps(8, 14)
    :coarse => sweeps(4, 5)
    :scattered => List.filled_by(100, _ => (rng.float(), rng.float()))
    :dense_middle =>
      sweeps(6, 6) + List.filled_by(60, _ => (0.4 + 0.2 * rng.float(), 0.4 + 0.2 * rng.float()))
    :repeated => sweeps(6, 7).flat_map(place => List.filled(5, place))
    :two_sweeps => sweeps(2, 14).map(((speed, flow)) => (speed, 0.4 + 0.3 * flow))
    :mistyped_speed => sweeps(8, 14)
  }
}

fn sweeps(openings: Int, speeds: Int) -> List<(F64, F64)> {
  List.filled_by(openings * speeds, i => {
    speed = F64(i % speeds) / F64(speeds - 1)
    (speed, F64(i / speeds) / F64(openings - 1) * (1.0 - 0.15 * speed))
  })
}

// The hill isn't a quadratic, so the surface can't follow it exactly.
fn turbine(speed: F64, flow: F64) -> F64 {
  hill(speed, flow) + 0.8 * (4.0 * flow + 2.0 * speed).sin()
}

// Every tenth reading is of the reference point. The noise is just what the uncertainty of 0.1
// says.
fn measure(
  pattern: Pattern,
  total_drift: F64,
  edit rng: Rng,
  gain: fn(F64, F64) -> F64,
) -> drift.Corrected {
  var targets = List<((F64, F64), Text?)>()
  for index, place in places(pattern, edit rng) {
    if index % 9 == 0 { targets.push(((0.52, 0.57), "R")) }
    targets.push((place, none))
  }

  var readings = List<Reading>()
  for index, (place, reference) in targets {
    (speed, flow) = (place.0 + 0.002 * rng.normal(), place.1 + 0.002 * rng.normal())
    time = F64(index) / F64(targets.size - 1)
    efficiency = turbine(speed, flow) + gain(speed, flow) + total_drift * time + 0.05 * rng.normal()
    readings.push(Reading { ..reading(speed, flow, efficiency), time, reference })
  }

  if pattern == :mistyped_speed { readings[5].speed = 10.0 }
  drift.correct(Campaign { readings })
}

fn drifting_runs(before: Pattern, after: Pattern, gain: fn(F64, F64) -> F64) -> List<Analysis> {
  trials.run((edit rng) => {
    first = measure(before, 0.5, edit rng, (_, _) => 0.0)
    analysis.analyze(first, measure(after, -0.4, edit rng, gain))
  })
}

test "an unchanged turbine is seldom called better or worse" {
  set_time_limit(120s)
  results = drifting_runs(each(Pattern.all), :scattered, (_, _) => 0.0)
  trials.expect_few_false_verdicts(results, compared_per_run: 11)
  trials.expect_offset(results, 0.0)
}

test "a uniform gain is found, and is seldom taken for a region" {
  set_time_limit(120s)
  results =
    drifting_runs(each(Pattern.all), each(Pattern.scattered, Pattern.repeated), (_, _) => 0.7)
  trials.expect_offset(results, 0.7)
  trials.expect_few_false_regions(results)
}

test "a local loss is found where it is, and stays out of the offset" {
  set_time_limit(120s)
  results = drifting_runs(
    :sweeps,
    each(Pattern.scattered, Pattern.sweeps, Pattern.repeated),
    (speed, flow) => {
      if speed > 0.55 and flow < 0.4 { -0.5 } else { 0.3 }
    },
  )

  trials.expect_offset(results, 0.3)
  for result in results {
    region = result.regions[0]
    inside = region.findings.count(
      found => found.outcome.reading.speed > 0.55 and found.outcome.reading.flow < 0.4
    )
    expect region.direction == :below and 10 * inside >= 8 * region.findings.size
  }
}

// How much of the offset's weight a few readings have.
type Weighting = even | graded | few_precise | crowded

// A level turbine, whose noise is just what each reading's uncertainty says.
fn noisy(points: [Reading], weighting: Weighting, edit rng: Rng) -> drift.Corrected {
  readings = points.map(point => {
    uncertainty = match weighting {
      :even | :crowded => 0.1
      :graded => 0.05 / (point.flow + 0.1)
      :few_precise => if point.flow > 0.85 { 0.05 } else { 0.5 }
    }

    Reading { ..point, efficiency: 90.0 + uncertainty / 2.0 * rng.normal(), uncertainty }
  })

  drift.correct(Campaign { readings })
}

test "the offset's ± is twice its real scatter, however its weight is spread" {
  set_time_limit(120s)
  weighting = each(Weighting.all)
  level = grid(9, 0.0, (_, _) => 90.0)
  later = if weighting == :crowded { level + grid(8, 0.47, (_, _) => 90.0) } else { level }
  offsets = trials.run((edit rng) => {
    first = noisy(level, weighting, edit rng)
    analysis.analyze(first, noisy(later, weighting, edit rng)).offset
      else panic("the points are inside")
  })

  squares = offsets.sum(found => (2.0 * found.difference / found.budget.measurement).powi(2))

  // This is 1 for an exact ±, give or take 0.1 by chance. It's less where points share a node.
  expect 0.5 < (squares / F64(offsets.size)).sqrt() < 1.15
}

fn expect_few_regions(earlier: [Reading], later: [Reading]) {
  has_region = trials.run((edit rng) => {
    first = noisy(earlier, :even, edit rng)
    not analysis.analyze(first, noisy(later, :even, edit rng)).regions.is_empty()
  })

  trials.expect_seldom(has_region, found => found)
}

test "noise seldom makes a region, however many later readings share each earlier one" {
  set_time_limit(120s)
  level = grid(10, 0.0, (_, _) => 90.0)
  (count, step) = (each(1, 3, 6), each(0.0, 0.006))
  later = level.flat_map(point => List.filled_by(count, i => {
    Reading { ..point, speed: (point.speed - step * F64(i)).abs() }
  }))

  expect_few_regions(level, later)
}

test "noise seldom makes a region, however many points there are" {
  set_time_limit(480s)
  level = grid(each(15, 22, 30, 55), 0.0, (_, _) => 90.0)
  expect_few_regions(level, level)
}

type Cell = Int where 0 <= it <= 12

// A point is outside the convex hull if a line through two earlier points has it alone on one side.
fn is_beyond(before: [(Cell, Cell)], point: (Cell, Cell)) -> Bool {
  before.any(a => before.any(b => side(a, b, point) < 0 and before.all(c => side(a, b, c) >= 0)))
}

fn side(a: (Cell, Cell), b: (Cell, Cell), c: (Cell, Cell)) -> Int {
  (b.0 - a.0) * (c.1 - a.1) - (b.1 - a.1) * (c.0 - a.0)
}

fn at_cells(cells: [(Cell, Cell)]) -> drift.Corrected {
  drift.correct(Campaign { readings: cells.map(((x, y)) => reading(F64(x), F64(y), 90.0)) })
}

test "no point beyond the earlier ones is compared" (
  first: (Cell, Cell),
  others: List<(Cell, Cell)>,
) {
  before = others + [first]
  after: List<(Cell, Cell)> = List.filled_by(13 * 13, i => (i % 13, i / 13))
  result = analysis.analyze(at_cells(before), at_cells(after), max_gap: 2.0)
  for index, point in after {
    if is_beyond(before, point) {
      expect result.findings[index].outcome.verdict() == :not_comparable
    }
  }
}

fn duty_at(readings: [Reading]) -> List<DutyPoint> {
  readings.map(point => DutyPoint { name: "", speed: point.speed, flow: point.flow, weight: 1.0 })
}

type Cells = List<(Cell, Cell)> where it.size > 0

test "a campaign gives a duty point what it would give a later point, were it the first" (
  first: Cells,
  second: Cells,
  seed: u16,
) {
  var rng = random.new(seed)
  before = noisy(at_cells(first).readings, :graded, edit rng)
  after = noisy(at_cells(second).readings, :graded, edit rng)
  probes = at_cells(List.filled_by(13 * 13, i => (i % 13, i / 13)))
  max_gap: F64? = each(none, some(0.5))
  found = analysis.analyze(before, after, max_gap, duty_at(probes.readings)).duty
    else panic("there's a duty")
  expect found.outcomes.map(outcome => outcome.before)
    == analysis.analyze(before, probes, max_gap).findings
      .map(finding => finding.outcome.comparison?.expected)
  expect found.outcomes.map(outcome => outcome.after)
    == analysis.analyze(after, probes, max_gap).findings
      .map(finding => finding.outcome.comparison?.expected)
}

test "an unchanged turbine is seldom better or worse at a duty point, or on average" {
  set_time_limit(120s)
  pattern = each(Pattern.all)
  results = trials.run((edit rng) => {
    first = measure(:sweeps, 0.5, edit rng, (_, _) => 0.0)
    second = measure(pattern, -0.4, edit rng, (_, _) => 0.0)
    analysis.analyze(first, second, duty_points: duty_at(grid(4, 0.42, hill))).duty
      else panic("there's a duty")
  })

  at_points = results.flat_map(found => found.outcomes.filter_map(outcome => outcome.contrast))
  for contrasts in [at_points, results.filter_map(found => found.average)] {
    expect 2 * contrasts.size > results.size
    trials.expect_few_false_contrasts(contrasts)
  }
}

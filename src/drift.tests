import random { Rng }
import ./rig { grid, hill, reading }
import ./trials

fn at(time: F64, efficiency: F64, reference: Text? = none, speed: F64 = 1.0) -> Reading {
  Reading { line: 2, speed, flow: 1.0, efficiency, uncertainty: 0.1, time, reference }
}

fn corrected(readings: List<Reading>) -> Corrected { correct(Campaign { readings }) }

test "steady drift is taken out, back to the start, whatever the order of the rows" {
  result = corrected([at(30.0, 90.4, "A"), at(20.0, 85.2), at(10.0, 90.0, "A"), at(50.0, 80.8)])
  drift = result.drift else panic("A was repeated")
  expect drift.total.is_near(0.8, 1e-9) and drift.reading_count == 2
  for i, expected in [90.0, 85.0, 90.0, 80.0] {
    expect result.readings[i].efficiency.is_near(expected, 1e-9)
  }

  // Two readings of ±0.1 that are half a campaign apart give a slope of ±0.2√2.
  expect result.readings[2].drift_uncertainty == 0.0
  expect result.readings[3].drift_uncertainty.is_near(0.28284, 1e-5)
}

test "reference points at different levels share one slope" {
  result = corrected([
    at(0.0, 90.0, "A"),
    at(1.0, 90.1, "A"),
    at(2.0, 70.0, "once"),
    at(3.0, 80.3, "B", speed: 2.0),
    at(4.0, 80.4, "B", speed: 2.0),
  ])
  expect result.drift is some(drift) and drift.total.is_near(0.4, 1e-9) and drift.reading_count == 4
}

test "repeats that scatter raise every reading's uncertainty" {
  result = corrected([at(0.0, 90.0, "A"), at(1.0, 90.6, "A"), at(1.5, 85.0), at(2.0, 90.0, "A")])
  expect result.drift is some(drift) and drift.total.is_near(0.0, 1e-9)
  expect result.readings.all(reading => reading.uncertainty.is_near(2.0 * 0.24.sqrt(), 1e-9))
}

test "without repeats at different times, nothing is corrected" {
  result =
    corrected([at(5.0, 90.0, "A"), each(at(6.0, 91.0), at(6.0, 91.0, "B"), at(5.0, 91.0, "A"))])
  expect result.drift is none
  expect result.readings.map(reading => reading.efficiency) == [90.0, 91.0]
}

test "extreme times don't overflow" {
  result = corrected([at(-1.7e308, 90.0, "A"), at(1.7e308, 91.0, "A")])
  expect result.drift is some(drift) and drift.total == 1.0
}

test "a label on two different operating points is refused" {
  expect corrected([at(0.0, 90.0, "no"), at(1.0, 80.0, "no", speed: 1.03)]) fails Problem { .. }
  expect corrected([at(0.0, 90.0, "A"), at(1.0, 90.0, "A", speed: 1.01)]).drift is not none
}

test "a label on two different flows is refused" {
  expect corrected([
    at(0.0, 90.0, "no"),
    Reading { ..at(1.0, 80.0, "no"), flow: 1.03 },
  ]) fails Problem { .. }
}

test "each reference point's own level takes a degree of freedom from the scatter" {
  // One rises as the other falls, so all four miss the line by 0.1, with one degree of freedom.
  result = corrected([
    at(0.0, 90.0, "A"),
    at(1.0, 90.2, "A"),
    at(0.0, 80.2, "B", speed: 2.0),
    at(1.0, 80.0, "B", speed: 2.0),
  ])
  expect result.drift is some(drift) and drift.scatter.is_near(0.4, 1e-9)
}

// A noisy campaign that drifts by 0.5. Its reference is one of the points, and each repeat wanders
// from the last. Speeds and flows are stored from 1 to 2, so the tolerance is up to 0.04.
fn wandering_drift(points: [Reading], repeats: Int, wander: F64, edit rng: Rng) -> Drift {
  var readings =
    List.filled_by(points.size, i => { Reading { ..points[i], time: F64(i) / F64(points.size) } })

  var repeat = Reading { ..points[rng.below(points.size)], reference: "R" }
  (across, along) = (2.0 * rng.float() - 1.0, 2.0 * rng.float() - 1.0)
  for i in 0..repeats {
    readings.push(Reading { ..repeat, time: F64(i) / F64(repeats - 1) })
    repeat.speed += wander * across * rng.float() / F64(repeats - 1)
    repeat.flow += wander * along * rng.float() / F64(repeats - 1)
  }

  corrected(readings.map(point => Reading {
    ..point,
    speed: 1.0 + point.speed,
    flow: 1.0 + point.flow,
    efficiency: hill(point.speed, point.flow) + 0.5 * point.time + 0.05 * rng.normal(),
  })).drift else panic("the reference was repeated")
}

fn wandering_drifts(points: [Reading], repeats: Int, wander: F64) -> List<Drift> {
  trials.run((edit rng) => wandering_drift(points, repeats, wander, edit rng))
}

fn one_sweep() -> List<Reading> { List.filled_by(15, i => reading(0.5, F64(i) / 14.0, 0.0)) }

test "the true drift is within the ±, wherever the reference is and however it wanders" {
  drifts =
    wandering_drifts(each(grid(7, 0.0, hill), one_sweep()), each(2, 3, 11), each(0.01, 0.028))
  trials.expect_seldom(drifts, found => not found.total.is_near(0.5, found.uncertainty))
}

test "a reference that's repeated closely hardly widens the drift's ±" {
  drifts = wandering_drifts(each(grid(7, 0.0, hill), one_sweep()), 2, 0.0005)
  expect drifts.all(found => 0.141 < found.uncertainty < 0.15)
}

// A reading's time in whole minutes, its reference if it has one, and its efficiency in hundredths.
type Minute = Int where 0 <= it <= 5
type Label = a | b | no_reference
type Log = List<(Minute, Label, u8)> where 1 <= it.size <= 12

// Twice the pooled standard deviation, from the differences within each pair of repeats.
fn pooled_scatter(groups: [List<Reading>]) -> F64 {
  freedom = groups.sum(group => max(group.size - 1, 0))
  squares = groups.sum(group => group.sum(first => group.sum(second => {
    (first.efficiency - second.efficiency).powi(2) / F64(2 * group.size)
  })))

  if freedom > 0 { 2.0 * (squares / F64(freedom)).sqrt() } else { 0.0 }
}

test "only repeats that span a tenth of the campaign correct anything, in any unit of time" (
  log: Log,
) {
  (length, delay) = each((20, 0), (30, 7), (50, 45), (51, 20), (1000, 3))
  (unit, start) = each((1.0, 0.0), (0.1, 0.0), (1.0 / 1440.0, 46_000.0), (60.0, 1.8e9))
  readings = log.map(
    ((minute, label, hundredths)) => at(
      start + unit * F64(delay + minute),
      90.0 + F64(hundredths) / 100.0,
      if label == :no_reference { none } else { label.name },
    )
  ) + [at(start + unit * F64(length), 80.0), Reading { ..at(start, 80.0), uncertainty: 1.0 }]

  result = corrected(readings)
  spans_a_tenth = log.any(first => log.any(second => {
    first.1 == second.1 and first.1 != :no_reference and 10 * (second.0 - first.0) >= length
  }))

  expect (result.drift is not none) == spans_a_tenth
  if spans_a_tenth { return }

  scatter = pooled_scatter(["a", "b"].map(label => readings.filter(one => one.reference == label)))
  for i, measured in readings {
    found = result.readings[i]
    expect found.efficiency == measured.efficiency and found.drift_uncertainty == 0.0
    expect found.uncertainty.is_near(max(measured.uncertainty, scatter), 1e-9)
  }
}

test "once one reference spans a tenth of the campaign, close repeats of another count too" {
  result = corrected([
    at(20.0, 90.0, "A"),
    at(30.0, 90.0, "A"),
    at(0.0, 80.0, "B", speed: 2.0),
    at(5.0, 80.1, "B", speed: 2.0),
    at(100.0, 85.0),
  ])
  expect result.drift is some(drift) and drift.reading_count == 4 and drift.total.is_near(0.4, 1e-9)
}

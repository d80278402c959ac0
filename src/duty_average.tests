import random
import ./campaign { Reading }
import ./duty { DutyPoint }
import ./rig { grid, hill }

fn averaged(before: [Reading], after: [Reading], rows: [(F64, F64, F64)]) -> Contrast? {
  points = rows.map(((speed, flow, weight)) => DutyPoint { name: "", speed, flow, weight })
  estimate(duty_comparison.compare(points, surface.build(before), surface.build(after), 0.2), 0.2)
}

fn noise(before: [Reading], after: [Reading], rows: [(F64, F64, F64)]) -> F64 {
  averaged(before, after, rows)?.budget.measurement else panic("both cover the duty")
}

test "a point that either campaign misses leaves no average, unless its weight is zero" {
  (wide, narrow) = (grid(5, 0.0, hill), grid(5, 0.1, hill))
  (before, after) = each((wide, narrow), (narrow, wide), (narrow, narrow))
  inside = (0.5, 0.5, 1e308)
  expect averaged(before, after, [inside, (0.05, 0.5, each(1e308, 1.0, 5e-324))]) is none
  expect averaged(before, after, [inside, (0.05, 0.5, 0.0)]) is some(found)
    and averaged(before, after, [inside]) == found
}

test "measurement averages out between each campaign's own operating points, and not within one" {
  rows = [(0.3, 0.5, 3.0), (0.5, 0.5, 1.0)]
  (coarse, fine) = (grid(3, 0.0, hill), grid(5, 0.0, hill))
  noisy = fine.map(reading => Reading { ..reading, uncertainty: 0.4 })
  expect noise(coarse, coarse, rows).is_near((0.1 * 0.1 + 0.1 * 0.1).sqrt(), 1e-9)

  expected = (0.1 * 0.1 + 0.3 * 0.3 + 0.1 * 0.1).sqrt()
  expect noise(coarse, noisy, rows).is_near(expected, 1e-9)
  expect noise(noisy, coarse, rows).is_near(expected, 1e-9)
}

test "a point midway between two operating points goes with the first in the file" (seed: u16) {
  // Thirds and sixths of the range aren't whole billionths.
  size = each(4, 5, 7)
  in_order = grid(size, 0.0, hill)
  var shuffled = copy in_order, rng = random.new(seed)
  rng.shuffle(edit shuffled)

  left = size * rng.below(size) + rng.below(size - 1)
  (a, b) = (in_order[left], in_order[left + 1])
  rows = [(a.speed, a.flow, 1.0), ((a.speed + b.speed) / 2.0, a.flow, 1.0)]
  is_one_group = shuffled.first_where(reading => reading == a or reading == b)?.line == a.line
  expect noise(shuffled, shuffled, rows).is_near(if is_one_group { 0.02.sqrt() } else { 0.1 }, 1e-9)
}

test "calibration and drift don't average out over many points" {
  before =
    grid(20, 0.0, hill).map(reading => Reading { ..reading, drift_uncertainty: 0.1 * reading.flow })
  after = grid(20, 0.0, (speed, flow) => hill(speed, flow) + 0.2)
  found = averaged(before, after, after.map(reading => (reading.speed, reading.flow, 1.0)))
    else panic("both cover the duty")
  expect found.budget.measurement.is_near(0.02.sqrt() / 20.0, 1e-9)
  expect found.budget.calibration == 0.2 and found.budget.drift.is_near(0.05, 1e-9)
  expect found.verdict() == :indistinguishable
}

// In 24ths of the range, so that many fall on an edge, or midway between nodes.
type Place = Int where 3 <= it <= 21
type Weight = Int where 1 <= it <= 1000
type DrawnDuty = List<(Place, Place, Weight)> where 1 <= it.size <= 30

test "scaling, reordering and splitting the rows leave the average as it was" (
  drawn: DrawnDuty,
  seed: u16,
) {
  var rng = random.new(seed)
  [before, after] = [grid(7, 0.0, hill), grid(4, 0.125, hill)].map(
    readings => readings.map(reading => Reading {
      ..reading,
      efficiency: reading.efficiency + rng.float(),
      uncertainty: 0.05 + rng.float(),
      drift_uncertainty: rng.float(),
    })
  ) else panic("there are two")

  rows = drawn.map(((x, y, weight)) => (F64(x) / 24.0, F64(y) / 24.0, F64(weight)))
  unit = each(1.0, 1e-300, 1e305)
  var changed = rows.flat_map(((speed, flow, weight)) => {
    part = rng.float()
    [part, 1.0 - part].map(fraction => (speed, flow, fraction * weight * unit))
  })

  rng.shuffle(edit changed)
  expected = averaged(before, after, rows) else panic("both cover the duty")
  found = averaged(before, after, changed) else panic("both cover the duty")
  expect found.before.is_near(expected.before, 1e-9) and found.after.is_near(expected.after, 1e-9)
  expect found.difference.is_near(expected.after - expected.before, 1e-9)
  expect found.budget.combined().is_near(expected.budget.combined(), 1e-9)
}

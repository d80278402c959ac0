import random
import ./campaign { Reading }
import ./lab
import ./rig { grid, reading }
import ./surface
import ./trials

fn offset_of(later: [Reading], calibration: F64 = 0.0) -> Offset {
  before = surface.build(grid(5, 0.0, (_, _) => 90.0))
  comparisons = later.filter_map(point => comparison.compare(before, point, calibration).comparison)
  estimate(comparisons) else panic("some points are inside")
}

test "a uniform shift is the offset, whose uncertainty shrinks with the number of points" {
  found = offset_of(grid(5, 0.0, (_, _) => 90.4))
  expect found.difference.is_near(0.4, 1e-9) and found.is_uniform() and found.agreeing == 25
  expect found.change().uncertainty.is_near(0.02.sqrt() / 5.0, 1e-9)
}

test "more later points don't make a sparse first campaign more certain" {
  // Each node is the main one for four points.
  around_nodes = grid(5, 0.0, (_, _) => 90.4)
    .flat_map(point => [0.0, 0.01, 0.02, 0.03].map(step => {
      Reading { ..point, speed: (point.speed - step).abs() }
    }))

  found = offset_of(around_nodes)
  expect found.agreeing == 100 and found.change().uncertainty.is_near(0.02.sqrt() / 5.0, 1e-9)

  // Here the nodes on the rim have less weight, so the rest average out less.
  expect offset_of(grid(30, 0.0, (_, _) => 90.4)).change().uncertainty.is_near(0.030_200_155, 1e-9)
}

test "calibration doesn't average out, and has no part in a local change" {
  found = offset_of(grid(5, 0.0, (_, _) => 90.2), calibration: 0.3)
  expect found.change().uncertainty > 0.3 and found.change().direction() is none

  point =
    comparison.compare(surface.build(grid(5, 0.0, (_, _) => 90.0)), reading(0.5, 0.5, 90.4), 0.3)
  local = found.local_change(point.comparison else panic("it's inside"))
  expect local.difference.is_near(0.2, 1e-9) and local.uncertainty.is_near(0.0208.sqrt(), 1e-9)
}

test "a local change over two fifths of the points doesn't move the offset" {
  found = offset_of(grid(5, 0.0, (speed, _) => if speed < 0.3 { 93.0 } else { 90.4 }))
  expect found.difference.is_near(0.4, 1e-9) and found.is_uniform() and found.agreeing == 15
}

test "many repeats of one point count once" {
  found = offset_of(grid(3, 0.0, (_, _) => 90.0) + List.filled(20, reading(0.2, 0.2, 91.0)))
  expect found.difference.is_near(0.0, 1e-9) and found.operating_points == 10
}

test "a tilt, an even split or two points make no uniform offset" {
  expect not offset_of(grid(5, 0.0, (speed, _) => 89.0 + 2.0 * speed)).is_uniform()
  expect not offset_of(grid(4, 0.0, (speed, _) => if speed < 0.5 { 91.0 } else { 90.0 }))
    .is_uniform()
  expect not offset_of([reading(0.2, 0.2, 91.0), reading(0.7, 0.7, 91.0)]).is_uniform()
  expect estimate([]) is none
}

test "a clear change over two fifths of noisy points doesn't pull the offset its way" {
  set_time_limit(120s)
  change = each(-1.0, 0.4, 3.0)
  pulls = trials.run((edit rng) => {
    noisy = grid(10, 0.0, (speed, _) => {
      90.0 + 0.07 * rng.normal() + if speed < 0.4 { change } else { 0.0 }
    })

    offset_of(noisy).difference - offset_of(noisy.filter(point => point.speed > 0.4)).difference
  })

  // Sixty such points give an offset of about ± 0.018.
  expect (pulls.sum() / F64(pulls.size)).abs() < 0.002
  trials.expect_seldom(pulls, pull => pull.abs() > 0.009)
}

test "the offset's verdict allows for calibration, and needs points that share it" {
  expect offset_of(grid(5, 0.0, (_, _) => 90.31), calibration: 0.3).verdict() == :better
  expect offset_of(grid(5, 0.0, (_, _) => 89.69), calibration: 0.3).verdict() == :worse
  expect offset_of(grid(5, 0.0, (_, _) => 90.3), calibration: 0.3).verdict() == :indistinguishable
  expect offset_of([reading(0.2, 0.2, 91.0), reading(0.7, 0.7, 91.0)]).verdict() is none
}

test "a less certain point has less weight in the offset" {
  // With the earlier readings' 0.1, its ± is twice the others', so it has a quarter of the weight.
  vague = Reading { ..reading(1.0, 1.0, 90.18), uncertainty: 0.07.sqrt() }
  found = offset_of([reading(0.0, 0.0, 90.0), reading(0.5, 0.5, 90.0), vague])
  expect found.agreeing == 3 and found.difference.is_near(0.18 / 9.0, 2e-4)
}

test "one odd repeat doesn't speak for its operating point" {
  odd = each(0..3)
  repeats = List.filled_by(3, i => reading(0.2, 0.2, if i == odd { 91.0 } else { 90.0 }))
  expect offset_of(repeats + grid(3, 0.0, (_, _) => 90.0)).agreeing == 10
}

test "points that have almost no weight don't make the offset more certain" {
  precise = [reading(0.0, 0.0, 90.06), reading(0.25, 0.0, 90.06), reading(0.5, 0.0, 90.06)]
  vague = grid(5, 0.0, (_, _) => 90.0)[3..].map(point => Reading { ..point, uncertainty: 5.0 })
  expect offset_of(precise).verdict() == :indistinguishable
  expect offset_of(precise + vague).verdict() == :indistinguishable
}

test "a clear change at a minority of exact points isn't the offset, however vague the rest are" {
  set_time_limit(120s)
  earlier = lab.grid(lab.speeds, lab.steps(160.0, 240.0, each(3, 4)))
  before = surface.build(earlier.map(((n, q)) => reading(n, q, lab.skewed_hill(n, q))))
  (truth, sign) = (each(0.0, 3.0, -3.0), each(1.0, -1.0))
  for seed in 0..300 {
    var rng = random.new(seed), exact = copy earlier
    rng.shuffle(edit exact)
    exact.truncate(2 + rng.below(10))
    low_flow = if rng.below(2) == 0 { 162.0 } else { 202.0 }
    places = exact + List.filled_by(3 + rng.below(20), _ => {
      (80.0 + 40.0 * rng.float(), low_flow + 36.0 * rng.float())
    })

    changed = 1 + rng.below(min(exact.size, (places.size - 1) / 2))
    change = sign * (0.5 + 1.5 * rng.float())
    outcomes = List.filled_by(places.size, i => {
      (n, q) = places[i]
      efficiency = lab.skewed_hill(n, q) + truth + if i < changed { change } else { 0.0 }
      comparison.compare(before, reading(n, q, efficiency), 0.0)
    })

    found =
      estimate(outcomes.filter_map(outcome => outcome.comparison)) else panic("all are inside")
    expect not found.is_uniform() or found.difference.is_near(truth, found.change().uncertainty)
  }
}

test "a clear change at a few precise readings gives many noisy ones no more verdicts than chance" {
  set_time_limit(120s)
  change = each(-0.5, 1.0)
  var together = 0, by_chance = 0
  for seed in 0..1000 {
    var rng = random.new(seed)
    precise = grid(5, 0.0, (_, _) => 90.0 + change).filter(point => point.speed < 0.3)
    noisy = grid(5, 0.0, (_, _) => 90.0 + 0.75 * rng.normal())
      .filter(point => point.speed > 0.3)
      .map(point => Reading { ..point, uncertainty: 1.5 })
    if offset_of(precise + noisy).verdict() is some(:better | :worse) { together += 1 }
    if offset_of(noisy).verdict() is some(:better | :worse) { by_chance += 1 }
  }

  // Chance is about 50 of the 1,000 runs, and they needn't be just the same ones.
  expect together <= by_chance + 10
}

test "readings that are spread evenly about a change give the offset of one reading each" (
  tenths: i8,
  spreads: List<u8>,
) {
  change = F64(tenths) / 10.0
  once = grid(3, 0.0, (_, _) => 90.0 + change)
  var errors = spreads.flat_map(spread => [F64(spread) / 1000.0, -F64(spread) / 1000.0])
  if errors.is_empty() or each(false, true) { errors.push(0.0) }

  found = offset_of(errors.flat_map(error => {
    once.map(point => Reading { ..point, efficiency: point.efficiency + error })
  }))

  expect found.difference.is_near(change, 1e-9)
  expect found == Offset { ..offset_of(once), difference: found.difference }
}

test "an operating point gives the mean of its middle two readings, with the ± of the smaller change" {
  sign = each(1.0, -1.0)
  repeats = [(3.0, 0.1), (0.3, 0.2), (0.1, 0.3), (0.5, 0.4)].map(((size, uncertainty)) => {
    Reading { ..reading(0.5, 0.5, 90.0 + sign * size), uncertainty }
  })

  expect offset_of(repeats).difference.is_near(sign * 0.4, 1e-9)
  expect offset_of(repeats).budget == offset_of(repeats[1..2]).budget
}

test "a later point that's a hair nearer another node doesn't share the first one's noise" {
  // For a duty point, this would be a tie, and go to the first node.
  found = offset_of([reading(0.0, 0.0, 90.0), reading(0.125_000_01, 0.0, 90.0)])
  expect found.budget.measurement.is_near(0.1, 1e-9)
}

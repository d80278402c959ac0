import random
import ./campaign { Reading }
import ./rig { grid, reading }
import ./surface

fn regions_of(later: [Reading]) -> List<Cluster> {
  before = surface.build(grid(5, 0.0, (_, _) => 90.0))
  comparisons = later.filter_map(point => comparison.compare(before, point, 0.0).comparison)
  find(comparisons, offset.estimate(comparisons) else panic("some points are inside"))
}

// Each character is a point: + is one percentage point above the offset of 0.5, and - one below.
fn drawn(rows: [Str]) -> List<Reading> {
  grid(rows.size, 0.0, (speed, flow) => {
    scale = F64(rows.size - 1)
    mark = rows[(flow * scale).round().to_int_clamped()][(speed * scale).round().to_int_clamped()]
    match mark {
      '+' => 91.5
      '-' => 89.5
      else => 90.5
    }
  })
}

test "a uniform offset is no region" { expect regions_of(grid(6, 0.0, (_, _) => 92.0)).is_empty() }

test "neighbors on the same side form a region, but one or two points don't" {
  expect regions_of(drawn(["++-...", "+.--..", "...-..", "......", "+...--", "......"])) == [
    Cluster { direction: :below, members: [2, 8, 9, 15] },
    Cluster { direction: :above, members: [0, 1, 6] },
  ]
}

test "a sweep has regions, whether it's exactly straight or not" {
  var rng = random.new(each(0..20))
  wobble = each(0.0, 0.002)
  sweep = List.filled_by(15, i => {
    reading(
      0.5 + wobble * rng.float(),
      F64(i) / 14.0,
      if i is 0 | 2 | 4 | 9..=11 { 91.0 } else { 90.0 },
    )
  })

  expect regions_of(sweep) == [Cluster { direction: :above, members: [9, 10, 11] }]
}

test "repeats confirm a point that stands out, unless most of them disagree" {
  level = grid(3, 0.0, (_, _) => 90.0)
  high = List.filled(3, reading(0.2, 0.2, 91.0))
  expect regions_of(level + high + [reading(0.2, 0.2, 90.0)])
    == [Cluster { direction: :above, members: [9, 10, 11] }]
  expect regions_of(level + high + List.filled(3, reading(0.2, 0.2, 90.0))).is_empty()
}

test "points that stand out far apart aren't joined across a gap" {
  patch = grid(5, 0.0, (speed, flow) => if speed == 1.0 and flow < 0.3 { 91.0 } else { 90.0 })
    .map(point => Reading { ..point, speed: point.speed / 5.0, flow: point.flow / 5.0 })
  expect regions_of(patch + [reading(0.9, 0.0, 91.0)]).is_empty()
}

test "points aren't joined through one that's on the other side" {
  expect regions_of(drawn(["++-++.", "......", "......", "......", "......", "......"])).is_empty()
}

test "a sweep's neighbors go by place, and not by the order of its rows" {
  sweep = [0, 5, 1, 6, 2, 7, 3, 4].map(
    step => reading(0.5, F64(step) / 7.0, if step >= 5 { 91.0 } else { 90.0 })
  )
  expect regions_of(sweep) == [Cluster { direction: :above, members: [1, 3, 5] }]
}

// `size` by `size` unchanged points in the corner where speed and flow are lowest.
fn close_look(size: Int, width: F64) -> List<Reading> {
  grid(size, 0.0, (_, _) => 90.5)
    .map(point => Reading { ..point, speed: point.speed * width, flow: point.flow * width })
}

test "a close look at one place doesn't hide a region elsewhere" {
  coarse = drawn([".....", ".....", "...++", "...++", "...++"])
  expect regions_of(coarse + close_look(12, 0.15))
    == [Cluster { direction: :above, members: [13, 14, 18, 19, 23, 24] }]
}

test "a region is found whole, however closely either it or another place is measured" (seed: Int) {
  var rng = random.new(seed)
  (speeds, flows) = (5 + rng.below(12), 5 + rng.below(12))
  sweeps = List.filled_by(speeds * flows, i => {
    (speed, flow) = (F64(i % speeds) / F64(speeds - 1), F64(i / speeds) / F64(flows - 1))
    efficiency = if speed > 0.7 and flow > 0.7 { 89.5 } else { 90.5 }
    reading(0.99 * speed + 0.002 * rng.float(), 0.99 * flow + 0.002 * rng.float(), efficiency)
  })

  found = regions_of(sweeps + close_look(2 + rng.below(30), 0.1 + 0.3 * rng.float()))
  expect found.size == 1 and found[0].direction == :below
  for i, point in sweeps { expect found[0].members.has(i) == (point.efficiency == 89.5) }
}

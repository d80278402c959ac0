// Noisy campaigns on turbines with a dip or a hump, whose place, size and direction are drawn.
import math { pi }
import random { Rng }
import ./analysis { Analysis }
import ./campaign { Campaign, Reading }
import ./drift { Corrected }
import ./rig { reading }
import ./trials

// Where the first campaign's points are. `wobble` is how far the rig misses each place by.
table Grid     | speeds: Int | flows: Int | wobble: F64 {
  square       | 10          | 10         | 0.0
  oblong       | 5           | 11         | 0.0
  coarse       | 6           | 6          | 0.0
  uneven       | 10          | 10         | 0.02
  five_sweeps  | 5           | 11         | 0.002
  three_sweeps | 3           | 11         | 0.002
  two_sweeps   | 2           | 11         | 0.002
  two_lines    | 2           | 7          | 0.0
}

fn Grid.places(self, edit rng: Rng) -> List<(F64, F64)> {
  List.filled_by(
    @speeds * @flows,
    i => (
      F64(i % @speeds) / F64(@speeds - 1) + @wobble * rng.normal(),
      F64(i / @speeds) / F64(@flows - 1) + @wobble * rng.normal(),
    ),
  )
}

// Later places at the grid's own speeds, but at any flow.
fn Grid.along_sweeps(self, edit rng: Rng) -> List<(F64, F64)> {
  (@places(edit rng) + @places(edit rng)).map(((speed, _)) => (speed, rng.float()))
}

// The middle of each cell of the grid.
fn Grid.midway(self) -> List<(F64, F64)> {
  (columns, rows) = (@speeds - 1, @flows - 1)
  List.filled_by(
    columns * rows,
    i => ((F64(i % columns) + 0.5) / F64(columns), (F64(i / columns) + 0.5) / F64(rows)),
  )
}

fn anywhere(edit rng: Rng) -> List<(F64, F64)> {
  List.filled_by(100, _ => (rng.float(), rng.float()))
}

type Course = along_speed | along_flow | slanted

// A rounded hill with one straight bend, which is crossed by going in the direction `across`.
type Turbine { steepness: F64, center: (F64, F64), across: (F64, F64), width: F64, height: F64 }

// The bend is wide enough for the grid to show it at three successive points.
fn draw_turbine(grid: Grid, course: Course, edit rng: Rng) -> Turbine {
  angle = match course {
    :along_speed => 0.0
    :along_flow => pi / 2.0
    :slanted => pi * rng.float()
  }

  spacing = max(angle.cos().abs() / F64(grid.speeds - 1), angle.sin() / F64(grid.flows - 1))
  room = 1.0 - 2.0 * spacing
  Turbine {
    steepness: rng.float(),
    center: (spacing + room * rng.float(), spacing + room * rng.float()),
    across: (angle.cos(), angle.sin()),
    width: spacing * (0.9 + 0.6 * rng.float()),
    height: (0.3 + 3.7 * rng.float()) * if rng.below(2) == 0 { 1.0 } else { -1.0 },
  }
}

fn Turbine.widths_from_bend(self, speed: F64, flow: F64) -> F64 {
  ((speed - @center.0) * @across.0 + (flow - @center.1) * @across.1).abs() / @width
}

fn Turbine.efficiency(self, speed: F64, flow: F64) -> F64 {
  hill = 93.0 - @steepness * (1.6 * (speed - 0.5).powi(2) + 15.0 * (flow - 0.6).powi(2))
  hill + @height * (-@widths_from_bend(speed, flow).powi(2)).exp()
}

// The noise is just what the uncertainty says.
fn Turbine.measure(self, places: [(F64, F64)], edit rng: Rng, gain: F64 = 0.0) -> Corrected {
  readings = places.map(((speed, flow)) => {
    efficiency = @efficiency(speed, flow) + gain + 0.04 * rng.normal()
    Reading { ..reading(speed, flow, efficiency), uncertainty: 0.08 }
  })

  drift.correct(Campaign { readings })
}

fn Turbine.compare(
  self,
  before: [(F64, F64)],
  after: [(F64, F64)],
  edit rng: Rng,
  gain: F64 = 0.0,
) -> Analysis {
  analysis.analyze(@measure(before, edit rng), @measure(after, edit rng, gain))
}

test "a bend that the first campaign shows is seldom taken for a change" {
  set_time_limit(120s)
  grid = each(Grid.square, Grid.oblong, Grid.coarse, Grid.uneven, Grid.five_sweeps)
  course = each(Course.all)
  results = trials.run((edit rng) => {
    turbine = draw_turbine(grid, course, edit rng)
    turbine.compare(grid.places(edit rng), anywhere(edit rng), edit rng)
  })

  trials.expect_no_change(results, compared_per_run: 11)
}

test "a part-load dip is seldom taken for a change midway between the earlier points" {
  set_time_limit(120s)
  turbine = Turbine {
    steepness: each(0.0, 1.0),
    center: (0.0, 0.3),
    across: (0.0, 1.0),
    width: 0.15,
    height: -2.0,
  }

  midway = Grid.square.midway()
  results =
    trials.run((edit rng) => turbine.compare(Grid.square.places(edit rng), midway, edit rng))
  trials.expect_no_change(results, compared_per_run: 11)
}

test "a bend along the cells' diagonals is seldom taken for a change in their middles" {
  set_time_limit(120s)
  grid = each(Grid.square, Grid.oblong, Grid.coarse, Grid.uneven, Grid.five_sweeps)
  flows_per_speed = each(-1.5, -1.0, -0.5, 0.5, 1.0, 1.5)
  across = (flows_per_speed * F64(grid.speeds - 1), F64(grid.flows - 1))
  results = trials.run((edit rng) => {
    turbine = Turbine { ..draw_turbine(grid, :slanted, edit rng), across, width: 1.0 }
    turbine.compare(grid.places(edit rng), grid.midway(), edit rng)
  })

  trials.expect_no_change(results, compared_per_run: 11)
}

test "a bend is seldom taken for a change where the outermost points lie on a parabola" {
  set_time_limit(120s)
  results = trials.run((edit rng) => {
    turbine = Turbine { ..draw_turbine(:oblong, :along_flow, edit rng), center: (0.0, 0.15) }
    turbine.compare(Grid.oblong.places(edit rng), anywhere(edit rng), edit rng)
  })

  trials.expect_no_change(results, compared_per_run: 11)
}

test "a bend is seldom taken for a change among scattered earlier points" {
  set_time_limit(120s)
  results = trials.run((edit rng) => {
    // A hundred scattered points leave holes as wide as the coarse grid's cells.
    turbine = draw_turbine(:coarse, :slanted, edit rng)
    turbine.compare(anywhere(edit rng), anywhere(edit rng), edit rng)
  })

  trials.expect_no_change(results, compared_per_run: 11)
}

test "a bend is seldom taken for a change when the same sweeps are run again" {
  set_time_limit(120s)
  grid = each(Grid.five_sweeps, Grid.three_sweeps, Grid.two_sweeps, Grid.two_lines)
  results = trials.run((edit rng) => {
    turbine = draw_turbine(grid, :along_flow, edit rng)
    turbine.compare(grid.places(edit rng), grid.along_sweeps(edit rng), edit rng)
  })

  trials.expect_no_change(results, compared_per_run: 11)
}

test "a bend is seldom taken for a change near the end of two wobbly sweeps" {
  set_time_limit(120s)
  results = trials.run((edit rng) => {
    turbine = Turbine {
      ..draw_turbine(:two_sweeps, :along_flow, edit rng),
      center: (0.0, 0.15),
      width: 0.1,
    }

    later = anywhere(edit rng).map(((speed, flow)) => (speed.round(), 0.5 * flow))
    turbine.compare(Grid.two_sweeps.places(edit rng), later, edit rng)
  })

  trials.expect_no_change(results, compared_per_run: 11)
}

test "a rounded crest is seldom taken for a change along two sweeps" {
  set_time_limit(120s)
  grid = each(Grid.two_sweeps, Grid.two_lines)
  results = trials.run((edit rng) => {
    turbine = Turbine { ..draw_turbine(grid, :along_flow, edit rng), steepness: 3.0, height: 0.0 }
    crest = List.filled_by(30, _ => (F64(rng.below(2)), 0.4 + 0.4 * rng.float()))
    turbine.compare(grid.places(edit rng), crest, edit rng)
  })

  trials.expect_no_change(results, compared_per_run: 11)
}

test "a small gain is still found away from a bend" {
  set_time_limit(120s)
  grid = each(Grid.square, Grid.oblong, Grid.uneven, Grid.five_sweeps)
  results = trials.run((edit rng) => {
    turbine = draw_turbine(grid, :along_flow, edit rng)
    away = anywhere(edit rng).filter(((speed, flow)) => turbine.widths_from_bend(speed, flow) > 4.0)
    turbine.compare(grid.places(edit rng), away, edit rng, gain: 0.3)
  })

  trials.expect_gain(results, compared_per_run: 2)
}

test "a small gain is still found at the earlier points, even in a bend" {
  set_time_limit(120s)
  grid = each(Grid.all)
  results = trials.run((edit rng) => {
    turbine = draw_turbine(grid, :along_flow, edit rng)
    places = grid.places(edit rng)
    in_bend = places.filter(((speed, flow)) => turbine.widths_from_bend(speed, flow) < 2.0)
    turbine.compare(places, in_bend, edit rng, gain: 0.25)
  })

  trials.expect_gain(results, compared_per_run: 2)
}

// The later campaign has gained only above this flow.
const high_flow = 0.72

fn Turbine.compare_with_local_gain(
  self,
  before: [(F64, F64)],
  after: [(F64, F64)],
  edit rng: Rng,
  gain: F64,
) -> Analysis {
  var later = @measure(after, edit rng)
  for edit point in later.readings {
    if point.flow > high_flow { point.efficiency += gain }
  }

  analysis.analyze(@measure(before, edit rng), later)
}

// Regions above the offset have four fifths of the compared points that gained, and few others.
fn shows_local_gain(result: Analysis) -> Bool {
  gained = result.findings.count(
    found => found.local is not none and found.outcome.reading.flow > high_flow
  )
  above =
    result.regions.filter(region => region.direction == :above).flat_map(region => region.findings)
  right = above.count(found => found.outcome.reading.flow > high_flow)
  right > 0 and 5 * right >= 4 * max(gained, above.size)
}

test "a small local gain makes a region on a smooth hill" {
  set_time_limit(120s)
  grid = each(Grid.square, Grid.oblong, Grid.uneven, Grid.five_sweeps)
  results = trials.run((edit rng) => {
    turbine = Turbine { ..draw_turbine(grid, :along_flow, edit rng), height: 0.0 }
    turbine.compare_with_local_gain(grid.places(edit rng), anywhere(edit rng), edit rng, 0.3)
  })

  trials.expect_seldom(results, result => not shows_local_gain(result))
}

test "a small local gain makes a region at the earlier points, even in a bend" {
  set_time_limit(120s)
  grid = each(Grid.all)
  results = trials.run((edit rng) => {
    turbine = Turbine { ..draw_turbine(grid, :along_flow, edit rng), center: (0.0, 0.8) }
    places = grid.places(edit rng)
    turbine.compare_with_local_gain(places, places, edit rng, 0.3)
  })

  trials.expect_seldom(results, result => not shows_local_gain(result))
}

test "a larger local gain makes a region away from a part-load dip" {
  set_time_limit(120s)
  grid = each(Grid.square, Grid.oblong, Grid.uneven, Grid.five_sweeps)
  results = trials.run((edit rng) => {
    turbine = Turbine {
      ..draw_turbine(grid, :along_flow, edit rng),
      center: (0.0, 0.3),
      height: -2.0,
    }

    turbine.compare_with_local_gain(grid.places(edit rng), anywhere(edit rng), edit rng, 0.5)
  })

  trials.expect_seldom(results, result => not shows_local_gain(result))
}

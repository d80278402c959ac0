// First campaigns that say little about the hill between their points.
import math { pi }
import random { Rng }
import ./analysis { Analysis }
import ./campaign { Reading }
import ./lab
import ./rig { analyzed, reading }
import ./trials

type Cell = Int where 0 <= it <= 6
type Handful = List<(Cell, Cell)> where 1 <= it.size <= 5

fn at_cells(cells: [(Cell, Cell)], efficiency: F64) -> List<Reading> {
  cells.map(((x, y)) => reading(F64(x), F64(y), efficiency))
}

test "fewer than six points, however often repeated, show a gain at themselves and nowhere else" (
  cells: Handful,
) {
  later: List<(Cell, Cell)> = List.filled_by(7 * 7, i => (i % 7, i / 7))
  result = analyzed(at_cells(cells + cells, 90.0), at_cells(later, 90.3))
  for i, cell in later {
    is_corner = cells.has(cell)
      and result.surface.mesh.triangles.any(
        triangle => triangle.corners()
          .any(corner => result.surface.axes.place(F64(cell.0), F64(cell.1)) == corner.at)
      )
    expect result.findings[i].outcome.verdict() == if is_corner { :better } else { :not_comparable }
  }
}

test "a gain is found at each repeat of an earlier point, though their node is between them" {
  cells: List<(Cell, Cell)> = [(0, 0), (6, 0), (0, 6), (6, 6), (3, 3)]
  before = at_cells(cells, 90.0) + [reading(3.02, 3.0, 90.0)]
  after = before.map(point => Reading { ..point, efficiency: 90.3 })
  expect analyzed(before, after).tally.better == 6
}

test "six points are enough to compare between" {
  before = at_cells([(0, 0), (3, 0), (6, 0), (0, 6), each((3, 6), (3, 3)), (6, 6)], 90.0)
  expect analyzed(before, at_cells([(2, 2)], 90.3)).tally.better == 1
}

// Between a thin campaign's points, comparing nothing is the right answer.
const may_be_none = 0

// How a sweep bends.
type Shape = straight | arch | half_arch | half_circle | wave | ring

// The way along and across a sweep, at a `progress` from -1 to 1.
fn Shape.at(self, progress: F64) -> (F64, F64) {
  match self {
    :straight => (progress, 0.0)
    :arch => (progress, progress.powi(2))
    :half_arch => (progress, (progress + 1.0).powi(2) / 2.0)
    :half_circle => ((progress * pi / 2.0).sin(), (progress * pi / 2.0).cos())
    :wave => (progress, (progress * pi).sin() / 2.0)
    :ring => ((progress * 2.7).sin(), (progress * 2.7).cos())
  }
}

// Sweeps side by side. The lengths are fractions of the best point's speed and flow, and `wobble`
// is how far the rig misses each place by.
type Sweeps { shape: Shape, depth: F64, wobble: F64, count: Int = 1, gap: F64 = 0.0 }

// The sweeps run along speed, along flow or at a slant.
fn Sweeps.places(self, points_in_sweep: Int, edit rng: Rng) -> List<(F64, F64)> {
  angle = if rng.below(2) == 0 { F64(rng.below(4)) * pi / 2.0 } else { 2.0 * pi * rng.float() }
  List.filled_by(@count * points_in_sweep, i => {
    (along, across) = @shape.at(2.0 * F64(i % points_in_sweep) / F64(points_in_sweep - 1) - 1.0)
    x = 0.3 * along + @wobble * rng.normal()
    y = @depth * across + @gap * F64(i / points_in_sweep) + @wobble * rng.normal()
    (1.0 + x * angle.cos() - y * angle.sin(), 1.0 + x * angle.sin() + y * angle.cos())
  })
}

// Each of these is somewhere between three of the places.
fn among(places: [(F64, F64)], edit rng: Rng) -> List<(F64, F64)> {
  var shuffled = copy places
  List.filled_by(30, _ => {
    rng.shuffle(edit shuffled)
    picks = shuffled[..3].map(place => (place, 0.01 + rng.float()))
    total = picks.sum(((_, weight)) => weight)
    (
      picks.sum(((place, weight)) => place.0 * weight) / total,
      picks.sum(((place, weight)) => place.1 * weight) / total,
    )
  })
}

// The hill's top is drawn, and the noise is just what the uncertainty of 0.1 says.
fn compare_on_hill(
  before: [(F64, F64)],
  after: [(F64, F64)],
  gain: F64,
  edit rng: Rng,
) -> Analysis {
  top = (0.9 + 0.2 * rng.float(), 0.95 + 0.1 * rng.float())
  var readings = (before + after).map(((speed, flow)) => {
    efficiency = 93.0 - 20.0 * (speed - top.0).powi(2) - 160.0 * (flow - top.1).powi(2)
    reading(speed, flow, efficiency + 0.05 * rng.normal())
  })

  later = readings.split_off(before.size)
  analyzed(readings, later.map(point => Reading { ..point, efficiency: point.efficiency + gain }))
}

test "an unchanged turbine is seldom called changed beside one sweep, however it bends or wobbles" {
  set_time_limit(120s)
  sweeps = Sweeps {
    shape: each(Shape.all),
    depth: each(0.02, 0.15),
    wobble: each(0.0, 0.0005, 0.002, 0.005),
  }

  results = trials.run((edit rng) => {
    before = sweeps.places(6 + rng.below(25), edit rng)
    compare_on_hill(before, among(before, edit rng), 0.0, edit rng)
  })

  trials.expect_no_change(results, compared_per_run: may_be_none)
}

test "one wobbly sweep with a repeated point doesn't pass for scattered points, and hide a dip" {
  set_time_limit(120s)
  (depth, wobble, count) = (each(0.0, 0.02), each(0.0002, 0.001), each(9, 13, 21))
  results = trials.run((edit rng) => {
    speeds = List.filled_by(count, i => 0.7 + 0.6 * F64(i) / F64(count - 1))
    before = (speeds + [speeds[4]; 2]).map(speed => {
      (speed, 1.0 + depth * ((speed - 1.0) / 0.3).powi(2) + wobble * rng.normal())
    })

    (middle, width) = (0.8 + 0.4 * rng.float(), 0.7 / F64(count - 1))
    readings = (before + among(before, edit rng)).map(((speed, flow)) => {
      dip = 2.0 * (-((speed - middle) / width).powi(2)).exp()
      reading(speed, flow, 93.0 - 20.0 * (speed - 1.0).powi(2) - dip + 0.05 * rng.normal())
    })

    analyzed(readings[..before.size], readings[before.size..])
  })

  // At most a run or two compare anything, which is too few for a rate among the compared points.
  expect trials.count_compared(results) <= 2 * 30
  trials.expect_few_false_regions(results)
}

type Scatter = anywhere | repeated_corners | one_off_a_line

fn Scatter.place(self, index: Int, edit rng: Rng) -> (F64, F64) {
  (x, y) = match self {
    :anywhere => (rng.float(), rng.float())
    :repeated_corners => (F64(index % 2), F64(index / 2 % 2))
    :one_off_a_line => (rng.float(), if index == 0 { 1.0 } else { 0.0 })
  }

  (0.8 + 0.4 * x + 0.004 * rng.normal(), 0.9 + 0.2 * y + 0.002 * rng.normal())
}

test "an unchanged turbine is seldom called changed among a handful of points" {
  set_time_limit(120s)
  (scatter, count) = (each(Scatter.all), each(3..=9))
  results = trials.run((edit rng) => {
    before = List.filled_by(count, i => scatter.place(i, edit rng))
    compare_on_hill(before, among(before, edit rng), 0.0, edit rng)
  })

  trials.expect_no_change(results, compared_per_run: may_be_none)
}

test "a gain is found at the points of one sweep" {
  set_time_limit(120s)
  sweeps = Sweeps {
    shape: each(Shape.arch, Shape.half_circle, Shape.wave),
    depth: 0.02,
    wobble: each(0.0, 0.002),
  }

  results = trials.run((edit rng) => {
    before = sweeps.places(13, edit rng)
    compare_on_hill(before, before, 0.3, edit rng)
  })

  trials.expect_gain(results, compared_per_run: 12)
}

test "a gain is found between the points of three or more sweeps, however they bend or wobble" {
  set_time_limit(120s)
  sweeps = Sweeps {
    shape: each(Shape.straight, Shape.arch, Shape.half_arch),
    depth: 0.02,
    wobble: each(0.0, 0.0005),
    count: each(3, 5),
    gap: 0.03,
  }

  results = trials.run((edit rng) => {
    before = sweeps.places(13, edit rng)
    compare_on_hill(before, among(before, edit rng), 2.0, edit rng)
  })

  trials.expect_gain(results, compared_per_run: 25)
}

test "points between two sweeps are still compared, however they bend or wobble" {
  set_time_limit(120s)
  sweeps = Sweeps {
    shape: :arch,
    depth: each(0.0, 0.005, 0.05),
    wobble: each(0.0, 0.002),
    count: 2,
    gap: each(0.03, 0.2),
  }

  results = trials.run((edit rng) => {
    before = sweeps.places(3 + rng.below(30), edit rng)
    compare_on_hill(before, among(before, edit rng), 0.0, edit rng)
  })

  expect results.all(result => result.surface.thinness is none)

  // Some of the 30 later points are in long triangles on the rim, which are left out as gaps.
  trials.expect_compared(results, compared_per_run: 20)
}

test "points between two sweeps are still compared, if they lean apart or cross" {
  level: List<(Cell, Cell)> = List.filled_by(7, x => (x, 2))
  other: List<(Cell, Cell)> = each([(0, 4), (3, 5), (6, 6)], [(2, 0), (2, 1), (2, 4), (2, 6)])
  result = analyzed(at_cells(level + other, 90.0), at_cells([(3, 3)], 90.3))
  expect result.tally.better == 1
}

test "a stray point far from a full campaign doesn't make it one curve or two sweeps" {
  before =
    rig.grid(9, 0.0, (_, _) => 90.0) + [reading(each(5.0, 20.0, 40.0), each(0.5, 20.0), 90.0)]
  result = analyzed(before, [reading(0.4, 0.4, 90.3)])
  expect result.tally.better == 1 and not lab.is_called_sparse(result)
}

const few_places: List<List<(F64, F64)>> = [
  lab.grid([100.0], [160.0, 240.0]),
  lab.grid([100.0], [160.0, 200.0, 240.0]),
  lab.grid([80.0, 120.0], [160.0, 240.0]),
  lab.grid([100.0], [160.0, 200.0, 240.0]) + lab.grid([80.0, 120.0], [200.0]),
]

test "repeats that miss their places don't make a handful of points or one sweep a full campaign" {
  set_time_limit(120s)
  (places, times) = (each(few_places + [lab.grid([100.0], lab.flows)]), each(2, 4))
  plan = lab.Plan {
    hill: lab.dipped_hill,
    places: places.flat_map(place => List.filled(times, place)),
    wobble: 0.003,
    has_labels: each(false, true),
  }

  probes = lab.grid([100.0], lab.steps(165.0, 235.0, 15))
  results = plan.runs_as_first(probes)
  trials.expect_no_change(results, compared_per_run: may_be_none)
  trials.expect_seldom(results, result => result.surface.thinness is none)
  plan.expect_no_change_on_duty(probes)
}

test "a gain is still found at each of a handful of points' repeats" {
  for seed in 0..20 {
    var rng = random.new(seed)
    places = few_places[seed % few_places.size].flat_map(place => List.filled(3, place))
    before = lab.Plan { hill: lab.dipped_hill, places, wobble: 0.003 }.measure(edit rng).readings
    result =
      analyzed(before, before.map(point => Reading { ..point, efficiency: point.efficiency + 0.5 }))

    // Readings that are close enough to share a node are only beside it, and may be off the mesh.
    expect result.tally.better > 0
    for finding in result.findings {
      place = result.surface.axes.place(finding.outcome.reading.speed, finding.outcome.reading.flow)
      if result.surface.nodes.any(node => place == node.at) {
        expect finding.outcome.verdict() == :better
      }
    }
  }
}

test "a label joins repeats that are too far apart to be joined without one" {
  has_labels = each(false, true)
  before = lab.grid([99.05, 100.95], [160.0, 200.0, 240.0]).map(((n, q)) => {
    Reading { ..reading(n, q, 90.0), reference: if has_labels { "R{q}" } else { none } }
  })

  expect (analyzed(before, before).surface.thinness == :few_points) == has_labels
}

test "a small grid or three close sweeps aren't taken for repeats" {
  places = each(
    lab.grid(lab.steps(99.5, 100.5, 5), lab.steps(199.0, 201.0, 5)),
    lab.grid([100.0, 99.0, 101.0], lab.flows),
    lab.grid([100.0, 99.0, 101.0], [160.0, 200.0, 240.0]),
  )
  result = analyzed(places.map(((n, q)) => reading(n, q, 90.0)), [reading(100.1, 200.2, 90.3)])
  expect result.tally.better == 1 and not lab.is_called_sparse(result)
}

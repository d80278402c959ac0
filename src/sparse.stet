// The uncertainty of interpolating between two sweeps, which can't show how the hill bends from one
// to the other. All there is to go by is how it bends along them.
import sorted
import ./curvature { Curvature }
import ./mesh { Corner, Location, Mesh, Triangle }
import ./plane { Point }
import ./scale { Scale }
import ./surface { Node }

// The hill is taken to bend at most this many times as sharply across the sweeps as along them.
const sharpness = 4.0

// A rig's points are taken to be off their sweep by up to this fraction of the largest speed and
// flow, in root mean square. That allows for one that misses each by about 0.3%.
const widest_wobble = 0.005

// A node is beyond a side if it's ahead of its end by this fraction of its length.
const least_lead = 0.1

// It may be this many times as far aside as ahead. A flaring sweep's own nodes are further aside.
const widest_slant = 2.0

pub type Sweeps { scale: Scale, are_only_two: Bool, bend: F64 }

pub fn measure(nodes: [Node], region: Mesh, scale: Scale) -> Sweeps {
  middle = plane.center(nodes.map(node => node.at))
  samples = region.joined_nodes().map(node => nodes[node].seen_from(middle))
  whole = curvature.fit_quadratic(samples)
  are_only_two = not whole.is_determined_despite(samples, scale.in_ranges(widest_wobble))

  // Without a third sweep, the fit means nothing across the two, so it's only read along them.
  bends = region.triangles.map(triangle => {
    along = bend_on(along_sweep_first(triangle), whole.curvature, scale)
    if are_only_two { return along }
    max(along, bend_on(triangle.long_side_first(), whole.curvature, scale))
  })

  // This is the sharper sweep's bend, even if a few of the sides aren't along either.
  bend = if sorted.quantiles(bends, [0.9]) is some(high) { high[0] } else { 0.0 }
  Sweeps { scale, are_only_two, bend }
}

fn bend_on(side: (Corner, Corner, Corner), hill: Curvature, scale: Scale) -> F64 {
  (start, end, _) = side
  (x, y) = plane.step(start.at, end.at)
  hill.rise(x, y).abs() / squared_length(scale.step_between_places(start.at, end.at))
}

pub fn Sweeps.show_curvature_in(self, triangle: Triangle, nodes: [Node]) -> Bool {
  not @are_only_two and not reaches_across(triangle, nodes)
}

// Whether the triangle is between just two sweeps, whatever was measured elsewhere: one of its
// sides has no node beyond either end. A sliver's long side only runs along the rim.
fn reaches_across(triangle: Triangle, nodes: [Node]) -> Bool {
  not triangle.is_sliver() and triangle.sides().any(((a, b, _)) => {
    not nodes.any(node => is_beyond(a.at, b.at, node.at) or is_beyond(b.at, a.at, node.at))
  })
}

fn is_beyond(start: Point, end: Point, point: Point) -> Bool {
  (side, onward) = (plane.step(start, end), plane.step(end, point))
  ahead = onward.0 * side.0 + onward.1 * side.1
  aside = (onward.0 * side.1 - onward.1 * side.0).abs()
  ahead > least_lead * squared_length(side) and aside < widest_slant * ahead
}

// This is zero on either sweep, and largest halfway between them.
pub fn Sweeps.uncertainty(self, location: Location) -> F64 {
  (start, end, across) = along_sweep_first(location.triangle)
  (along, away) =
    (@scale.step_between_places(start.at, end.at), @scale.step_between_places(start.at, across.at))
  squared_gap = (along.0 * away.1 - along.1 * away.0).powi(2) / squared_length(along)
  share = location.shares().sum(((node, weight)) => if node == across.node { weight } else { 0.0 })

  // A triangle that leans past its shortest side also spans some of the bend along the sweeps.
  lead = (along.0 * away.0 + along.1 * away.1) / squared_length(along)
  squared_lean = max(lead * (lead - 1.0), 0.0) * squared_length(along)
  @bend * (sharpness * squared_gap + squared_lean) * share * (1.0 - share)
}

// The ends of the shortest side, which runs along a sweep, and then the corner on the other sweep.
fn along_sweep_first(triangle: Triangle) -> (Corner, Corner, Corner) {
  triangle.sides().min_by(((start, end, _)) => plane.squared_distance(start.at, end.at))
    else panic("there are three")
}

fn squared_length(step: (F64, F64)) -> F64 { step.0 * step.0 + step.1 * step.1 }

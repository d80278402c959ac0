// The uncertainty of interpolating where the hill isn't a quadratic. A curvature that's fitted
// across a dip averages its bends away, and can be nearly zero just where the hill bends most. What
// gives the dip away is how far the fit misses the readings.
//
// The factors were chosen by simulation. bends.tests and dip.tests fail if ± is too narrow at a
// bend, or too wide there or elsewhere.
import ./curvature { Quadratic }
import ./mesh { Location, Mesh }
import ./plane { Point }
import ./surface { Node }

// The error between nodes is taken to be at most this fraction of what a fit misses them by.
const error_per_misfit = 0.8

// A node is at least this fraction as rough as its neighbors. On the rim, or beside a hole, its own
// fit has few readings on one side, and can pass through a dip's flank by chance.
const neighbor_fraction = 0.5

// How fast the error grows on leaving a node: to its full size in about a fifth of an edge.
const growth = 6.0

// The fits leave out a term with less independence than this. Only the wobble of two sweeps would
// determine it, and it could explain a dip away.
const wobble_independence = 1e-3

// Each list has an item for each node.
pub type Roughness {
  neighbors: List<Set<Size>>,
  fits: List<Quadratic>,
  errors: List<F64>,  // how far the hill may be from a quadratic in the triangles around the node
}

pub fn measure(nodes: [Node], region: Mesh) -> Roughness {
  // A sliver's long side would carry a dip's roughness far along the rim.
  neighbors = region.close_neighbors(nodes.size)
  fits = List.filled_by(nodes.size, center => {
    var nearby = Set<Size>()
    for node in neighbors[center] { nearby.add_all(neighbors[node]) }
    samples = nearby.map(node => nodes[node].seen_from(nodes[center].at))
    curvature.fit_quadratic(samples, wobble_independence)
  })

  misfits = List.filled_by(nodes.size, center => largest(neighbors[center].map(node => {
    beyond_noise(fits[center].miss(nodes[node].seen_from(nodes[center].at)), nodes[node])
  })))

  errors = List.filled_by(nodes.size, center => {
    around = largest(neighbors[center].map(node => misfits[node]))
    error_per_misfit * max(misfits[center], neighbor_fraction * around)
  })

  Roughness { neighbors, fits, errors }
}

// The uncertainty of the `efficiency` that was interpolated at a point. It's zero at a node.
pub fn Roughness.uncertainty(
  self,
  nodes: [Node],
  location: Location,
  point: Point,
  efficiency: F64,
) -> F64 {
  from_long_side = if location.triangle.is_sliver() {
    @in_sliver(nodes, point, efficiency)
  } else {
    @across_diagonal(nodes, location)
  }

  from_corners(location.shares(), corner => @errors[corner]) + from_long_side
}

// The uncertainty that the bend of each corner's own sweep gives, where no curvature can be
// trusted.
pub fn Roughness.along_sweeps(self, nodes: [Node], shares: [(Size, F64)]) -> F64 {
  from_corners(shares, corner => {
    var bend = 0.0
    for start in @neighbors[corner] {
      for end in @neighbors[corner] {
        height = above_chord(nodes[start], nodes[corner], nodes[end]) else continue
        bend = max(bend, beyond_noise(height, nodes[corner]))
      }
    }

    // A parabola is a quarter as high over one edge as over two. That's doubled to make it a bound.
    bend / 2.0
  })
}

// How far `middle` is above the straight line from `start` to `end`, if it lies between them.
fn above_chord(start: Node, middle: Node, end: Node) -> F64? {
  if not plane.is_nearly_straight(start.at, middle.at, end.at) { return none }
  (before, after) = (plane.distance(start.at, middle.at), plane.distance(middle.at, end.at))
  middle.efficiency - (after * start.efficiency + before * end.efficiency) / (before + after)
}

// The largest of the corners' errors, faded so that nothing is left at any corner.
fn from_corners(shares: [(Size, F64)], error: fn(Size) -> F64) -> F64 {
  largest(shares.map(((corner, share)) => error(corner) * min(1.0, growth * share * (1.0 - share))))
}

// A slanted dip can pass between the ends of a cell's diagonal. Then the nodes on either side of
// the diagonal are lower than its ends, by more than the fit explains.
fn Roughness.across_diagonal(self, nodes: [Node], location: Location) -> F64 {
  (start, end, facing) = location.triangle.long_side_first()
  ends = [start.node, end.node]
  var beside = @neighbors[start.node].intersection(@neighbors[end.node])
  beside.retain(node => not ends.has(node))
  beside.add(facing.node)

  fit = @fits[start.node]
  end_misses = ends.map(node => fit.miss(nodes[node].seen_from(start.at)))
  side_misses = beside.map(node => fit.miss(nodes[node].seen_from(start.at)))
  depth = end_misses.sum() / 2.0 - side_misses.sum() / F64(side_misses.size)

  // This is 1 in the middle of the diagonal, and 0 on the other two sides.
  var nearness = 4.0
  for (node, share) in location.shares() {
    if ends.has(node) { nearness *= share }
  }

  nearness * beyond_noise(depth, nodes[facing.node])
}

// A sliver can reach right across a dip that none of its corners is near, so the `efficiency` that
// was interpolated in it is checked against the nearest node, and the shape of the hill there.
fn Roughness.in_sliver(self, nodes: [Node], point: Point, efficiency: F64) -> F64 {
  nearest = nodes.find_min_by(node => plane.squared_distance(node.at, point))
    else panic("a sliver has corners")
  (x, y) = plane.step(nodes[nearest].at, point)
  rise = @fits[nearest].at(x, y) - @fits[nearest].level

  // The disagreement is the likely error, and not a bound on it, so it's doubled.
  2.0 * beyond_noise(nodes[nearest].efficiency + rise - efficiency, nodes[nearest])
}

// Noise is in the budget already, and would otherwise make the whole hill rough.
fn beyond_noise(miss: F64, node: Node) -> F64 {
  if miss.abs() <= node.uncertainty { return 0.0 }
  (miss.powi(2) - node.uncertainty.powi(2)).sqrt()
}

// A node that's in no triangle has no neighbors, and so no roughness.
fn largest(errors: [F64]) -> F64 { errors.max() else 0.0 }

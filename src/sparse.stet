// The uncertainty of interpolating between two sweeps, which can't show how the hill bends from one
// to the other. All there is to go by is how it bends along them.
import sorted
import ./curvature
import ./mesh { Corner, Location, Mesh, Triangle }
import ./plane { Axes, Point }
import ./surface { Node }

// The hill is taken to bend at most this many times as sharply across the sweeps as along them.
const sharpness = 4.0

pub type Sweeps { axes: Axes, bend: F64 }

pub fn measure(nodes: [Node], region: Mesh, axes: Axes) -> Sweeps {
  middle = plane.center(nodes.map(node => node.at))
  samples = nodes.map(node => node.seen_from(middle))

  // This fit means nothing across the sweeps, so it's only read along them.
  whole = curvature.fit_quadratic(samples).curvature
  bends = region.triangles.map(triangle => {
    (start, end, _) = along_sweep_first(triangle)
    (x, y) = plane.step(start.at, end.at)
    whole.rise(x, y).abs() / squared_length(change(axes, start.at, end.at))
  })

  // This is the sharper sweep's bend, even if a few of the sides aren't along either.
  Sweeps { axes, bend: if sorted.quantiles(bends, [0.9]) is some(high) { high[0] } else { 0.0 } }
}

// This is zero on either sweep, and largest halfway between them.
pub fn Sweeps.uncertainty(self, location: Location) -> F64 {
  (start, end, across) = along_sweep_first(location.triangle)
  (along, away) = (change(@axes, start.at, end.at), change(@axes, start.at, across.at))
  squared_gap = (along.0 * away.1 - along.1 * away.0).powi(2) / squared_length(along)
  share = location.shares().sum(((node, weight)) => if node == across.node { weight } else { 0.0 })
  sharpness * @bend * squared_gap * share * (1.0 - share)
}

// The ends of the shortest side, which runs along a sweep, and then the corner on the other sweep.
fn along_sweep_first(triangle: Triangle) -> (Corner, Corner, Corner) {
  triangle.sides().min_by(((start, end, _)) => plane.squared_distance(start.at, end.at))
    else panic("there are three")
}

// In fractions of the largest speed and flow. By their ranges, even close sweeps are far apart.
fn change(axes: Axes, from: Point, to: Point) -> (F64, F64) {
  (x, y) = plane.step(from, to)
  (x * axes.speed.relative_length(), y * axes.flow.relative_length())
}

fn squared_length(step: (F64, F64)) -> F64 { step.0 * step.0 + step.1 * step.1 }

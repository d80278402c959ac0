// The uncertainty of interpolating where layout.stet finds a campaign sparse: between two sweeps,
// or in a triangle that reaches right across it, as inside a U. Nothing there shows how the hill
// bends from one sweep to the other, so all there is to go by is how it bends along them.
import sorted
import ./curvature { Curvature }
import ./layout { Survey }
import ./mesh { Corner, Location, Mesh, Triangle }
import ./plane { squared_length }
import ./scale { Scale }

// The hill is taken to bend at most this many times as sharply across the sweeps as along them.
const sharpness = 4.0

pub type Sweeps { scale: Scale, bend: F64 }

pub fn measure(region: Mesh, survey: Survey, scale: Scale) -> Sweeps {
  // Without a third sweep, the fit means nothing across the two, so it's only read along them.
  bends = region.triangles.map(triangle => {
    along = bend_on(along_sweep_first(triangle), survey.curvature, scale)
    if survey.is_two_sweeps { return along }
    max(along, bend_on(triangle.long_side_first(), survey.curvature, scale))
  })

  // This is the sharper sweep's bend, even if a few of the sides aren't along either.
  bend = if sorted.quantiles(bends, [0.9]) is some(high) { high[0] } else { 0.0 }
  Sweeps { scale, bend }
}

fn bend_on(side: (Corner, Corner, Corner), hill: Curvature, scale: Scale) -> F64 {
  (start, end, _) = side
  (x, y) = plane.step(start.at, end.at)
  hill.rise(x, y).abs() / squared_length(scale.step_between_places(start.at, end.at))
}

// This is zero on either sweep, and largest halfway between them.
pub fn Sweeps.uncertainty(self, location: Location) -> F64 {
  (start, end, across) = along_sweep_first(location.triangle)
  (along, away) =
    (@scale.step_between_places(start.at, end.at), @scale.step_between_places(start.at, across.at))
  squared_gap = (along.0 * away.1 - along.1 * away.0).powi(2) / squared_length(along)
  share = location.shares().sum(((node, weight)) => if node == across.node { weight } else { 0.0 })

  // A triangle that leans past its shortest side also spans some of the bend along the sweeps.
  lead = (along.0 * away.0 + along.1 * away.1) / squared_length(along)
  squared_lean = max(lead * (lead - 1.0), 0.0) * squared_length(along)
  @bend * (sharpness * squared_gap + squared_lean) * share * (1.0 - share)
}

// The ends of the shortest side, which runs along a sweep, and then the corner on the other sweep.
fn along_sweep_first(triangle: Triangle) -> (Corner, Corner, Corner) {
  triangle.sides().min_by(((start, end, _)) => plane.squared_distance(start.at, end.at))
    else panic("there are three")
}

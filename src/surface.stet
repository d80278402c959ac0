// The first campaign's efficiency, as a surface over its measured region. For duty points, the
// later campaign gets one too, just as if it were the first.
import ./campaign { Reading }
import ./curvature { Curvature, Sample }
import ./layout { Survey, Thinness }
import ./mesh { Location, Mesh }
import ./plane { Axes, Point, Range }
import ./roughness { Roughness }
import ./scale { Scale }
import ./sparse { Sweeps }

// A node's curvature comes from the nodes within two edges of it, or if need be within this many.
const max_rings = 4

// An operating point of the first campaign, with its readings averaged.
pub data Node { name: Text, at: Point, efficiency: F64, uncertainty: F64, drift_uncertainty: F64 }

pub fn Node.seen_from(self, origin: Point) -> Sample {
  (x, y) = plane.step(origin, @at)
  Sample { x, y, efficiency: @efficiency }
}

pub type Surface {
  pub readonly axes: Axes,
  pub readonly nodes: List<Node>,
  pub readonly mesh: Mesh,
  pub readonly thinness: Thinness?,
  nodes_by_place: Map<Point, Size>,
  reading_places: Set<Point>,
  curvatures: List<Curvature?>,  // one for each node
  roughness: Roughness,
  survey: Survey,
  sweeps: Sweeps,
  pub readonly places: ProofOnly<List<Point>>,       // one for each reading
  pub readonly groups: ProofOnly<List<List<Size>>>,  // for each node, the indexes of its readings
}
  claim is_index_of(@nodes_by_place, @nodes)
  claim every point: Point { @reading_places.has(point) == @places.has(point) }

// What the first campaign would have measured at a point.
pub data Estimate {
  at: Point,
  shares: [(Size, F64); 3],  // the nodes that it comes from, and the weight of each
  efficiency: F64,
  uncertainty: F64,
  drift_uncertainty: F64,
  interpolation_uncertainty: F64,
  knows_curvature: Bool,
}

pub fn build(readings: [Reading], max_gap: F64? = none) -> Surface {
  require not readings.is_empty()

  claim result.is_built_from(readings)
  claim if result.is_a_handful(readings) { result.thinness == :few_points }
  claim if layout.set_points(readings, result.axes, Scale.of(readings)) returns points {
    (result.thinness == :few_points) == (result.nodes.size < 6 or points.size < 6)
  }

  claim if max_gap is some(given) { identical(result.mesh.max_gap, given) }

  axes = axes_of(readings)
  places = readings.map(
    reading => axes.place(reading.speed, reading.flow) else panic("the axes span every reading")
  )
  groups = plane.operating_points(places)
  nodes = groups.map(group => average(group.map(i => readings[i]), group.map(i => places[i])))
  scale = Scale.of(readings)
  set_points = layout.set_points(readings, axes, scale)
  region = layout.measured_region(nodes, set_points, max_gap)
  survey = layout.survey(nodes, region, scale)
  neighbors = region.neighbors(nodes.size)
  curvatures = List.filled_by(nodes.size, node => curvature_at(node, nodes, neighbors))
  Surface {
    axes,
    nodes,
    mesh: region,
    thinness: layout.judge_thinness(nodes, set_points, region, curvatures, scale),
    nodes_by_place: index_by_place(nodes),
    reading_places: Set.of(places),
    curvatures,
    roughness: roughness.measure(nodes, region),
    sweeps: sparse.measure(region, survey, scale),
    survey,
    places: proof_only(places),
    groups: proof_only(groups),
  }
}

// The axes are the readings' ranges, each node is at the center of some nearby readings,
// and the mesh joins those nodes.
pub spec fn Surface.is_built_from(self, readings: [Reading]) -> Bool {
  are_ranges_of(@axes, readings)
    and @places.size == readings.size
    and (every i, reading in readings { @axes.place(reading.speed, reading.flow) == @places[i] })
    and @groups.size == @nodes.size
    and (every i, group in @groups {
      plane.are_nearby(group, @places, 5_000_000)  // That's 0.5% of the range.
        and plane.is_center(@nodes[i].at, group.map(index => @places[index]))
    })
    and @mesh.joins(@nodes.map(node => node.at))
}

// There are fewer than six nodes, or fewer than six readings once each `reference` counts as one.
pub spec fn Surface.is_a_handful(self, readings: [Reading]) -> Bool {
  @nodes.size < 6 or layout.count_by_label(readings) < 6
}

fn axes_of(readings: [Reading]) -> Axes {
  claim are_ranges_of(result, readings)

  Axes {
    speed: Range.of(readings.map(reading => reading.speed)),
    flow: Range.of(readings.map(reading => reading.flow)),
  }
}

spec fn are_ranges_of(axes: Axes, readings: [Reading]) -> Bool {
  axes.speed.spans(readings.map(reading => reading.speed))
    and axes.flow.spans(readings.map(reading => reading.flow))
}

// Readings that are taken in a row share their errors, so averaging doesn't shrink the uncertainty.
// It grows if they disagree.
fn average(readings: [Reading], places: [Point]) -> Node {
  claim plane.is_center(result.at, places)

  count = F64(readings.size)
  efficiency = readings.sum(reading => reading.efficiency) / count
  variance = readings.sum(reading => (reading.efficiency - efficiency).powi(2)) / count
  Node {
    name: readings[0].name(),
    at: plane.center(places),
    efficiency,
    uncertainty: max(readings.sum(reading => reading.uncertainty) / count, 2.0 * variance.sqrt()),
    drift_uncertainty: readings.sum(reading => reading.drift_uncertainty) / count,
  }
}

fn index_by_place(nodes: [Node]) -> Map<Point, Size> {
  claim is_index_of(result, nodes)

  var by_place = Map<Point, Size>()
  for index, node in nodes {
    if not by_place.has(node.at) { by_place[node.at] = index }
  }

  by_place
}

spec fn is_index_of(by_place: Map<Point, Size>, nodes: [Node]) -> Bool {
  (every node in nodes { by_place.has(node.at) })
    and every place, index in by_place { index < nodes.size and nodes[index].at == place }
}

fn curvature_at(center: Size, nodes: [Node], neighbors: [Set<Size>]) -> Curvature? {
  var nearby = copy neighbors[center]
  for _ in 2..=max_rings {
    for node in nearby.keys() { nearby.add_all(neighbors[node]) }
    samples = nearby.map(node => nodes[node].seen_from(nodes[center].at))
    if curvature.fit(samples) is some(found) { return found }
  }

  none
}

// The point is exactly at an earlier reading, or at a node.
pub spec fn Surface.was_measured_at(self, point: Point) -> Bool {
  @places.has(point) or any node in @nodes { node.at == point }
}

// The point is within the first campaign's ranges, and in a triangle of its mesh. If that campaign
// is thin, the point is also one of its own.
pub spec fn Surface.covers(self, speed: F64, flow: F64) -> Bool {
  @axes.place(speed, flow) is some(point)
    and (@thinness is none or @was_measured_at(point))
    and any triangle in @mesh.triangles { triangle.covers(point) }
}

pub fn Surface.estimate(self, speed: F64, flow: F64) -> Estimate? {
  claim (result is not none) == @covers(speed, flow)
  claim if result is some(found) {
    @axes.place(speed, flow) == found.at
      and @mesh.locate(found.at) is some(location)
      and identical(found.shares, location.shares())
  }

  claim if result is some(found) { @is_exact_at_nodes(found) }

  point = try @axes.place(speed, flow)
  if @thinness is not none and not (@reading_places.has(point) or @nodes_by_place.has(point)) {
    return none
  }

  between = @interpolate(try @mesh.locate(point), point)

  // However rough the hill is around a node, nothing has to be guessed at the node itself.
  index = @nodes_by_place.get(point) else return between
  node = @nodes[index]
  Estimate {
    ..between,
    efficiency: node.efficiency,
    uncertainty: node.uncertainty,
    drift_uncertainty: node.drift_uncertainty,
    interpolation_uncertainty: 0.0,
  }
}

// At an earlier operating point, the estimate is just what was measured there.
pub spec fn Surface.is_exact_at_nodes(self, found: Estimate) -> Bool {
  (every node in @nodes { node.at != found.at }) or any node in @nodes {
    node.at == found.at
      and identical(found.efficiency, node.efficiency)
      and identical(found.uncertainty, node.uncertainty)
      and identical(found.drift_uncertainty, node.drift_uncertainty)
      and found.interpolation_uncertainty == 0.0
  }
}

fn Surface.interpolate(self, location: Location, point: Point) -> Estimate {
  claim result.at == point and identical(result.shares, location.shares())

  shares = location.shares()
  flat = @blend(shares, node => node.efficiency)

  // Each corner's curvature gives a height of the hill above the flat triangle. Their mean is
  // added, and the largest counts in full as uncertainty.
  bulges = shares.filter_map(
    ((corner, _)) => @curvatures[corner].map(bend => -@blend(shares, node => {
      (x, y) = plane.step(point, node.at)
      bend.rise(x, y)
    }))
  )

  efficiency = if bulges.is_empty() { flat } else { flat + bulges.sum() / F64(bulges.size) }

  // A curvature that the sweeps here can't show may be far off, even in its sign. Then the hill's
  // whole bend is uncertain, on top of the correction.
  knows_curvature = not bulges.is_empty() and @survey.shows_curvature_in(location.triangle, @nodes)
  from_curvature = (bulges.map(bulge => bulge.abs()).max() else 0.0)
    + if knows_curvature { 0.0 } else { @unknown_bend(location, flat) }

  Estimate {
    at: point,
    shares,
    efficiency,
    uncertainty: @blend(shares, node => node.uncertainty),
    drift_uncertainty: @blend(shares, node => node.drift_uncertainty),
    // Both errors come from the hill's shape, so they aren't independent, and add in full.
    interpolation_uncertainty: from_curvature
      + @roughness.uncertainty(@nodes, location, point, efficiency),
    knows_curvature,
  }
}

// What the hill's bend could add where no curvature was fitted, or where the layout is too sparse
// to trust the one that was. The slope across the triangle stands in for it. At a crest there's no
// slope, but a single sweep can show the bend.
fn Surface.unknown_bend(self, location: Location, flat: F64) -> F64 {
  shares = location.shares()
  max(
    @blend(shares, node => (node.efficiency - flat).abs()),
    @roughness.along_sweeps(@nodes, shares) + @sweeps.uncertainty(location),
  )
}

fn Surface.blend(self, shares: [(Size, F64)], value: fn(Node) -> F64) -> F64 {
  shares.sum(((node, share)) => share * value(@nodes[node]))
}

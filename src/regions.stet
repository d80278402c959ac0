// Regions of local change: neighboring later points that stand out from the offset on the same
// side.
import graph
import ./comparison { Comparison }
import ./mesh
import ./offset { Offset }
import ./plane { Point }
import ./verdict { Direction }

// At 95%, single readings stand out by chance, and now and then two neighbors do.
const fewest_readings = 3

// `members` are indexes of the comparisons, in order.
pub data Region { direction: Direction, members: List<Size> }

// Returns the largest region first.
pub fn find(comparisons: [Comparison], overall: Offset) -> List<Region> {
  directions = comparisons.map(found => overall.local_change(found).direction())
  sites = plane.group_repeats(comparisons.map(found => found.expected.at))
  site_directions = sites.map(repeats => majority(repeats.map(index => directions[index])))

  var linked = graph.UnionFind.new()
  for (a, b) in neighbors(sites.map(repeats => comparisons[repeats[0]].expected.at)) {
    if site_directions[a] == site_directions[b] { _ = linked.union(a, b) }
  }

  var by_root = Map<Size, Region>()
  for site, repeats in sites {
    direction = site_directions[site] else continue
    edit region = by_root.get_or_insert(linked.find(site), Region { direction, members: [] })
    region.members.append(repeats.filter(index => directions[index] == direction))
  }

  var regions = by_root.values().filter(region => region.members.size >= fewest_readings)
  for edit region in regions { region.members.sort() }
  regions.sorted_by(region => -region.members.size)
}

fn majority(directions: [Direction?]) -> Direction? {
  Direction.all.first_where(side => 2 * directions.count(found => found == side) > directions.size)
}

// Two points are neighbors if an edge of their own mesh joins them, with neither a gap nor another
// point between them. A point is between them if its triangle has an obtuse angle facing the edge.
fn neighbors(points: [Point]) -> List<(Size, Size)> {
  triangles = mesh.build(points, max_gap: F64.infinity()).triangles
  if triangles.is_empty() { return along_a_line(points) }

  var is_direct = Map<(Size, Size), Bool>()
  for triangle in triangles {
    for (a, b, facing) in [
      (triangle.a, triangle.b, triangle.c),
      (triangle.b, triangle.c, triangle.a),
      (triangle.c, triangle.a, triangle.b),
    ] {
      edit direct = is_direct.get_or_insert((min(a.node, b.node), max(a.node, b.node)), true)
      detour = plane.squared_distance(a.at, facing.at) + plane.squared_distance(facing.at, b.at)
      if detour < plane.squared_distance(a.at, b.at) { direct = false }
    }
  }

  max_gap = mesh.usual_gap(triangles)
  is_direct.filter_map((edge, direct) => {
    if direct and plane.distance(points[edge.0], points[edge.1]) <= max_gap { edge } else { none }
  })
}

fn along_a_line(points: [Point]) -> List<(Size, Size)> {
  var order: List<Size> = List.filled_by(points.size, index => index)
  order.sort_by(index => (points[index].x, points[index].y))
  var pairs = List<(Size, Size)>()
  for i in 1..order.size { pairs.push((order[i - 1], order[i])) }
  pairs
}

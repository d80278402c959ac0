// Finds clusters: neighboring later points that stand out from the offset on the same side. Each
// one is reported as a region of local change.
import graph
import ./comparison { Comparison }
import ./mesh { Triangle }
import ./noise
import ./offset { Offset }
import ./plane { Point }
import ./verdict { Direction }

// At 95%, single readings stand out by chance, and now and then two neighbors do.
const fewest_readings = 3

// More operating points give chance more tries. Beyond this many, and at each tenfold after that, a
// cluster has to rest on one more node of the first campaign.
const small_campaign = 150

// `members` are indexes into the list that was searched, in order.
pub data Cluster { direction: Direction, members: List<Size> }

// Returns the largest cluster first.
pub fn find(comparisons: [Comparison], overall: Offset) -> List<Cluster> {
  claim every cluster in result { cluster.members.size >= 3 and is_rising(cluster.members) }
  claim every cluster in result {
    every member in cluster.members {
      member < comparisons.size
        and overall.local_change(comparisons[member]).direction() == cluster.direction
    }
  }

  claim are_apart(result)

  directions = comparisons.map(found => overall.local_change(found).direction())
  operating_points = plane.operating_points(comparisons.map(found => found.expected.at))
  point_directions = operating_points.map(group => majority(group.map(index => directions[index])))

  var linked = graph.UnionFind.new()
  for (a, b) in neighbors(operating_points.map(group => comparisons[group[0]].expected.at)) {
    if point_directions[a] == point_directions[b] { _ = linked.union(a, b) }
  }

  // A reading belongs with its operating point's root, unless it disagrees with most of that
  // point's readings.
  var roots: List<Size?> = List.filled(comparisons.size, none)
  for point, group in operating_points {
    for index in group {
      if directions[index] == point_directions[point] { roots[index] = linked.find(point) }
    }
  }

  largest_first(
    confirmed(gather(roots, directions), comparisons, overall, fewest_nodes(operating_points.size))
  )
}

// Puts the readings that stand out together, if they have the same root and direction.
fn gather(roots: [Size?], directions: [Direction?]) -> List<Cluster> {
  claim every cluster in result { cluster.is_one_sided(directions) }
  claim are_apart(result)

  var by_root = Map<(Size, Direction), Cluster>()
  for index in 0..directions.size {
    invariant every key, cluster in by_root {
      cluster.direction == key.1 and cluster.is_one_sided(directions)
    }

    invariant every _, cluster in by_root {
      every member in cluster.members { member < index }
    }

    invariant are_apart(by_root.values())

    root = roots[index] else continue
    direction = directions[index] else continue
    by_root.get_or_insert((root, direction), Cluster { direction, members: [] }).members.push(index)
  }

  by_root.values()
}

fn fewest_nodes(operating_points: Size) -> Int {
  var count = fewest_readings, limit = small_campaign
  while operating_points > limit {
    count += 1
    limit *= 10
  }

  count
}

fn confirmed(
  clusters: [Cluster],
  comparisons: [Comparison],
  overall: Offset,
  enough_nodes: Int,
) -> List<Cluster> {
  claim every cluster in result { clusters.has(cluster) }
  claim if are_apart(clusters) { are_apart(result) }

  clusters.filter(
    cluster => is_beyond_chance(
      cluster.members.map(member => comparisons[member]),
      overall,
      enough_nodes,
    )
  )
}

// Readings that lean on the same earlier node share its noise, and stand out by chance together. So
// with few nodes, one reading also has to be beyond twice its measurement's uncertainty.
fn is_beyond_chance(points: [Comparison], overall: Offset, enough_nodes: Int) -> Bool {
  node_count = Set.of(points.map(point => noise.main_node(point.expected))).size
  node_count >= enough_nodes
    or points.any(
      point => overall.local_change(point).difference.abs() > 2.0 * point.budget.measurement
    )
}

// Leaves out those that are too small.
fn largest_first(clusters: [Cluster]) -> List<Cluster> {
  claim every cluster in result { cluster.members.size >= 3 and clusters.has(cluster) }
  claim if are_apart(clusters) { are_apart(result) }

  clusters
    .filter(cluster => cluster.members.size >= fewest_readings)
    .sorted_by(cluster => -cluster.members.size)
}

spec fn Cluster.is_one_sided(self, directions: [Direction?]) -> Bool {
  is_rising(@members) and every member in @members {
    member < directions.size and directions[member] == @direction
  }
}

pub spec fn is_rising(members: [Size]) -> Bool {
  every j in 0..members.size {
    every i in 0..j { members[i] < members[j] }
  }
}

// No reading is in two of the clusters.
pub spec fn are_apart(clusters: [Cluster]) -> Bool {
  every j in 0..clusters.size {
    every i in 0..j { share_nothing(clusters[i].members, clusters[j].members) }
  }
}

pub spec fn share_nothing(members: [Size], others: [Size]) -> Bool {
  every member in members {
    every other in others { member != other }
  }
}

fn majority(directions: [Direction?]) -> Direction? {
  Direction.all.first_where(side => 2 * directions.count(found => found == side) > directions.size)
}

// Two points are neighbors if an edge of their own mesh joins them, with neither a gap nor another
// point between them. A point is between them if its triangle has an obtuse angle facing the edge.
fn neighbors(points: [Point]) -> List<(Size, Size)> {
  triangles = mesh.build(points, max_gap: F64.infinity()).triangles
  if triangles.is_empty() { return along_a_line(points) }

  var is_direct = Map<(Size, Size), Bool>()
  for triangle in triangles {
    for (a, b, facing) in triangle.sides() {
      edit direct = is_direct.get_or_insert((min(a.node, b.node), max(a.node, b.node)), true)
      detour = plane.squared_distance(a.at, facing.at) + plane.squared_distance(facing.at, b.at)
      if detour < plane.squared_distance(a.at, b.at) { direct = false }
    }
  }

  // A dense patch sets the usual gap, but a longer step is no gap if it's usual for both its ends.
  usual_gap = mesh.usual_gap(triangles)
  spacings = local_spacings(triangles, points.size)
  is_direct.filter_map((edge, direct) => {
    max_gap = max(usual_gap, mesh.gap_factor * min(spacings[edge.0], spacings[edge.1]))
    if direct and plane.distance(points[edge.0], points[edge.1]) <= max_gap { edge } else { none }
  })
}

// For each point, the longest side of its smallest triangle. A sliver only shows the spacing along
// a sweep, so it counts last.
fn local_spacings(triangles: [Triangle], count: Size) -> List<F64> {
  var smallest = List.filled(count, (true, F64.infinity()))
  for triangle in triangles {
    size = (triangle.is_sliver(), triangle.longest_side())
    for corner in triangle.corners() {
      if size < smallest[corner.node] { smallest[corner.node] = size }
    }
  }

  smallest.map(((_, length)) => length)
}

fn along_a_line(points: [Point]) -> List<(Size, Size)> {
  var order: List<Size> = List.filled_by(points.size, index => index)
  order.sort_by(index => (points[index].x, points[index].y))
  var pairs = List<(Size, Size)>()
  for i in 1..order.size { pairs.push((order[i - 1], order[i])) }
  pairs
}

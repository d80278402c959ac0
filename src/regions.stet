// Regions of local change: each cluster, with a number and its readings' findings.
part proofs/regions

import ./analysis { Finding }
import ./clusters { Cluster }
import ./comparison { Comparison, Outcome }
import ./noise
import ./offset { Offset }
import ./plane { Range }
import ./surface { Surface }
import ./verdict { Direction }

pub data Region {
  direction: Direction,
  findings: List<Finding>,
  // A point of the first campaign that the whole region leans on, so that one bad reading there
  // could explain it.
  leans_on: Text?,
}

// The clusters' members are indexes of `outcomes`.
pub fn find_clusters(outcomes: [Outcome], overall: Offset) -> List<Cluster> {
  claim every cluster in result {
    cluster.members.size >= 3 and clusters.is_rising(cluster.members)
  }

  claim every cluster in result {
    every member in cluster.members {
      member < outcomes.size and stands_out(outcomes[member], overall, cluster.direction)
    }
  }

  claim clusters.are_apart(result)

  var indexes = List<Size>(), comparisons = List<Comparison>()
  for index, outcome in outcomes {
    invariant indexes.size == comparisons.size and clusters.is_rising(indexes)
    invariant every i, at in indexes {
      at < index and identical(outcomes[at].comparison, some(comparisons[i]))
    }

    comparisons.push(outcome.comparison else continue)
    indexes.push(index)
  }

  clusters.find(comparisons, overall)
    .map(cluster => Cluster { ..cluster, members: cluster.members.map(member => indexes[member]) })
}

// For each of `count` readings, the number of the region that it's in.
pub fn number(found: [Cluster], count: Size) -> List<Int?> {
  proved require clusters.are_apart(found)

  claim result.size == count
  claim every index, cluster in found {
    every i in 0..count { (result[i] == index + 1) == cluster.members.has(i) }
  }

  var numbers: List<Int?> = List.filled(count, none)
  for index, cluster in found {
    for done, member in cluster.members {
      invariant numbers.size == count and are_numbered(numbers, found, index, done)

      numbers[member] = index + 1
    }
  }

  numbers
}

pub fn describe_all(found: [Cluster], findings: [Finding], earlier: Surface) -> List<Region> {
  proved require every index, cluster in found {
    clusters.is_rising(cluster.members)
      and every i, finding in findings { (finding.region == index + 1) == cluster.members.has(i) }
  }

  claim result.size == found.size and have_their_readings(result, findings)
  claim every index, region in result { region.is_made_of(found[index], findings) }

  described = found.map(cluster => describe(cluster, findings, earlier))
  prove every index, region in described {
    identical(region.findings, findings.filter(finding => finding.region == index + 1))
  } by {
    picking_is_filtering(region.findings, found[index].members, findings, index + 1)
  }

  described
}

fn describe(cluster: Cluster, all: [Finding], earlier: Surface) -> Region {
  claim result.is_made_of(cluster, all)

  findings = cluster.members.map(member => all[member])
  estimates = findings.filter_map(finding => finding.outcome.comparison?.expected)
  node_sets = estimates.map(found => {
    found.shares.filter(share => share.1 > 0.0).map(share => share.0)
  })

  // Of several nodes that all of its points use, name the one that they use most.
  shared = node_sets[0].filter(node => node_sets.all(nodes => nodes.has(node)))
  main = shared.max_by(node => estimates.count(found => noise.main_node(found) == node))
  Region {
    direction: cluster.direction,
    findings,
    leans_on: main.map(node => earlier.nodes[node].name),
  }
}

// There are three or more readings, each beyond its uncertainty on the same side of the offset.
pub spec fn Region.stands_out_from(self, overall: Offset) -> Bool {
  @findings.size >= 3
    and every finding in @findings { stands_out(finding.outcome, overall, @direction) }
}

pub spec fn stands_out(outcome: Outcome, overall: Offset, side: Direction) -> Bool {
  found = outcome.comparison else return false
  above = found.difference - overall.difference
  distance = if side == :above { above } else { -above }
  distance > found.budget.without_calibration() and distance > overall.budget.without_calibration()
}

// A region is just the readings that have its number, so none is in two, or in one twice.
pub spec fn have_their_readings(described: [Region], findings: [Finding]) -> Bool {
  every index, region in described {
    identical(region.findings, findings.filter(finding => finding.region == index + 1))
  }
}

pub spec fn keeps_to(band: Range, outcome: Outcome) -> Bool {
  found = outcome.comparison else return true
  offset.is_clearly_in(band, found)
}

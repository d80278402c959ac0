// The terms and lemmas that only the proofs about regions use.
part of regions

// Just the first `whole` regions have their numbers, and `done` members of the next.
spec fn are_numbered(numbers: [Int?], found: [Cluster], whole: Int, done: Int) -> Bool {
  every index, cluster in found {
    every i, number in numbers {
      (number == index + 1) == any at, member in cluster.members {
        member == i and (index < whole or (index == whole and at < done))
      }
    }
  }
}

pub spec fn Region.is_made_of(self, cluster: Cluster, all: [Finding]) -> Bool {
  @direction == cluster.direction and are_picked(@findings, cluster.members, all)
}

spec fn are_picked(picked: [Finding], members: [Size], all: [Finding]) -> Bool {
  picked.size == members.size
    and every i, member in members { member < all.size and identical(picked[i], all[member]) }
}

proof fn picking_is_filtering(picked: [Finding], members: [Size], all: [Finding], number: Int) {
  require are_picked(picked, members, all), clusters.is_rising(members)
  require every i, finding in all { (finding.region == number) == members.has(i) }
  decreases all.size

  claim identical(picked, all.filter(finding => finding.region == number))

  if all.last() is some(last) {
    rest = all[..all.size - 1]
    if last.region == number {
      kept = members.size - 1
      prove members[kept] == rest.size  // The members rise, so it's the last of them.
      picking_is_filtering(picked[..kept], members[..kept], rest, number)
    } else {
      picking_is_filtering(picked, members, rest, number)
    }
  }
}

pub proof fn uniform_makes_no_region(
  band: Range,
  overall: Offset,
  findings: [Finding],
  described: [Region],
) {
  require band.admits(overall.difference),
    every finding in findings { keeps_to(band, finding.outcome) }
  require have_their_readings(described, findings),
    every region in described { region.stands_out_from(overall) }

  claim described.is_empty()

  if described.first() is some(region) {
    prove keeps_to(band, region.findings[0].outcome)
    stays_with_offset(band, overall, region.findings[0].outcome, region.direction)
  }
}

proof fn stays_with_offset(band: Range, overall: Offset, outcome: Outcome, side: Direction) {
  require band.admits(overall.difference), keeps_to(band, outcome)

  claim not stands_out(outcome, overall, side)

  if outcome.comparison is some(found) {
    nearer_than_ends(band, overall.difference, found.difference, found.budget.without_calibration())
  }
}

proof fn nearer_than_ends(band: Range, inside: F64, value: F64, limit: F64) {
  require band.admits(inside), (value - band.low).abs() <= limit, (value - band.high).abs() <= limit

  claim not (value - inside > limit) and not (-(value - inside) > limit)
}

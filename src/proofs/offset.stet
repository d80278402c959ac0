// The terms and lemmas that only the proofs about the offset's steps use.
part of offset

// The point has the ± of one of the readings, and a difference that's between two of theirs.
spec fn stands_for(point: Comparison, readings: [Comparison]) -> Bool {
  (any reading in readings { identical(reading.budget, point.budget) })
    and (point.difference.is_nan()
      or ((any reading in readings { reading.difference <= point.difference })
        and (any reading in readings { reading.difference >= point.difference })))
}

spec fn is_among(point: Comparison, points: [Comparison]) -> Bool {
  any other in points { identical(other, point) }
}

// Like `is_clear_majority`, but only one of the points has to be in the band.
spec fn is_clear_band(band: Range, points: [Comparison]) -> Bool {
  (any point in points { band.has(point.difference) })
    and every point in points { is_clearly_in_or_out(band, point) }
}

proof fn all_are_most(band: Range, points: [Comparison]) {
  require points.size > 0, every point in points { band.has(point.difference) }

  claim has_most(band, points)
}

// If a middle point were outside the band, so would be the whole half on that side of it.
proof fn majority_has_middle(band: Range, in_order: [Comparison], middle: Int) {
  require has_most(band, in_order), in_order.size - 2 <= 2 * middle <= in_order.size
  require every j in 0..in_order.size {
    every i in 0..j { in_order[i].difference <= in_order[j].difference }
  }

  claim band.has(in_order[middle].difference)

  if in_order[middle].difference < band.low {
    prove in_order[..middle + 1].count(point => band.has(point.difference)) == 0
  } else if in_order[middle].difference > band.high {
    prove in_order[middle..].count(point => band.has(point.difference)) == 0
  }
}

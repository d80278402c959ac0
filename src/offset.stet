// The overall offset: the difference that most operating points share.
part proofs/offset

import ./comparison { Budget, Comparison }
import ./noise
import ./plane { Range }
import ./verdict { Change, Verdict, allows_for }

// An offset that fewer operating points share can't be told from a local change.
const fewest_agreeing = 3

// In trials, the median has settled after this many rounds.
const recenterings = 3

// Leaving out the points that stand out from a noisy median makes the mean this much noisier.
const trimming_factor = 1.15

// A change is clear at a point if it's this many times its ±. Points whose ± is that much wider
// can't show whether they share it.
const clear_factor = 2.5

pub data Offset {
  difference: F64,
  budget: Budget,
  operating_points: Int,  // how many were compared
  agreeing: Int,          // how many of those share the offset
}

pub fn Offset.change(self) -> Change {
  Change { difference: @difference, uncertainty: @budget.combined() }
}

pub fn Offset.is_uniform(self) -> Bool {
  @agreeing >= fewest_agreeing and 2 * @agreeing > @operating_points
}

// Returns none if too few operating points share the offset.
pub fn Offset.verdict(self) -> Verdict? {
  claim (result is not none) == (@agreeing >= 3 and @agreeing > @operating_points - @agreeing)
  claim if result is some(kind) {
    kind != :not_comparable
      and (kind == :better) == (@difference > @budget.combined() + 0.001)
      and (kind == :worse) == (-@difference > @budget.combined() + 0.001)
  }

  claim if result is some(:better | :worse) {
    every part in [@budget.measurement, @budget.drift, @budget.interpolation, @budget.calibration] {
      @difference.abs() > part
    }
  }

  if @is_uniform() { verdict.judge(@change()) } else { none }
}

pub fn Offset.local_change(self, point: Comparison) -> Change {
  claim identical(result.difference, point.difference - @difference)
  claim allows_for(result.uncertainty, point.budget.without_calibration())
  claim allows_for(result.uncertainty, @budget.without_calibration())

  @taken_from(point.difference, point.budget)
}

// What's left of a difference once the offset is taken out.
pub fn Offset.taken_from(self, difference: F64, budget: Budget) -> Change {
  Change {
    difference: difference - @difference,
    uncertainty: verdict.combine([budget.without_calibration(), @budget.without_calibration()]),
  }
}

// Returns none if nothing was compared. The steps are:
//
// 1. Merge each operating point's readings into one point.
// 2. Find the points that agree with the median, which a local change can't drag away.
// 3. Take their weighted mean.
// 4. If that's a change, do steps 2 and 3 again without any precise minority, since a few points
//    mustn't show a change on behalf of all the others. They still count as agreeing.
pub fn estimate(comparisons: [Comparison]) -> Offset? {
  claim (result is none) == comparisons.is_empty()

  // The offset is among the differences, and their calibration doesn't average out.
  claim if result is some(found) {
    every band: Range {
      if every point in comparisons { band.has(point.difference) } { band.admits(found.difference) }
    }
  }

  claim if result is some(found) {
    every least: F64 {
      if every point in comparisons { allows_for(point.budget.calibration, least) } {
        allows_for(found.budget.calibration, least)
      }
    }
  }

  // A clear change at a minority of the operating points has no part in the offset.
  claim if result is some(found) and one_for_each_operating_point(comparisons) returns merged {
    found.operating_points == merged.size and every band: Range {
      if is_clear_majority(band, merged) {
        band.admits(found.difference)
          and found.agreeing == merged.count(point => band.has(point.difference))
      }
    }
  }

  points = one_for_each_operating_point(comparisons)
  if points.is_empty() { return none }

  agreeing = consensus(points, points)
  is_trimmed = agreeing.size < points.size
  of_all = mean_of(agreeing, is_trimmed)
  mean = if of_all.difference.abs() <= of_all.budget.without_calibration() {
    of_all
  } else {
    mean_of(without_precise_minority(points, agreeing), is_trimmed)
  }

  Offset {
    difference: mean.difference,
    budget: mean.budget,
    operating_points: points.size,
    agreeing: agreeing.size,
  }
}

// An operating point has one say, however often it was read.
fn one_for_each_operating_point(comparisons: [Comparison]) -> List<Comparison> {
  claim result.is_empty() == comparisons.is_empty()
  claim every point in result { stands_for(point, comparisons) }
  claim if plane.operating_points(comparisons.map(found => found.expected.at)) returns groups {
    result.size == groups.size and every i, group in groups {
      stands_for(result[i], group.map(index => comparisons[index]))
    }
  }

  plane.operating_points(comparisons.map(found => found.expected.at))
    .map(group => as_one_point(group.map(index => comparisons[index])))
}

// Picking the same one of two middle readings at every point would shift the offset.
fn as_one_point(readings: [Comparison]) -> Comparison {
  claim stands_for(result, readings)

  (low, high) = middles(readings)
  mean = (low.difference + high.difference) / 2.0
  Comparison {
    ..smaller_change(low, high),
    difference: kept_among(mean, [low.difference, high.difference]),
  }
}

// The points that agree with their own median. A local change pushes the median of all the points
// toward the edge of the unchanged ones' noise, so it's taken again without those that stand out.
fn consensus(points: [Comparison], first_voters: [Comparison]) -> List<Comparison> {
  claim every point in result { is_among(point, points) }
  claim every band: Range {
    if is_clear_band(band, points) and has_most(band, first_voters) {
      identical(result, points.filter(point => band.has(point.difference)))
    }
  }

  var agreeing = near_median(points, first_voters)
  for _ in 0..recenterings { agreeing = near_median(points, agreeing) }
  agreeing
}

fn near_median(points: [Comparison], voters: [Comparison]) -> List<Comparison> {
  claim every point in result { is_among(point, points) }
  claim every band: Range {
    if is_clear_band(band, points) and has_most(band, voters) {
      identical(result, points.filter(point => band.has(point.difference)))
        and has_most(band, result)
    }
  }

  // This isn't their mean, which no point might agree with.
  (low, high) = middles(voters)
  middle = smaller_change(low, high).difference
  points.filter(point => agrees_with(point, middle))
}

fn agrees_with(point: Comparison, middle: F64) -> Bool {
  claim every band: Range {
    if band.has(middle) and is_clearly_in_or_out(band, point) {
      result == band.has(point.difference)
    }
  }

  Change {
    difference: point.difference - middle,
    uncertainty: point.budget.without_calibration(),
  }.direction() is none
}

// The lower and the upper median, which are the same for an odd count.
fn middles(comparisons: [Comparison]) -> (Comparison, Comparison) {
  claim is_among(result.0, comparisons) and is_among(result.1, comparisons)
  claim every band: Range {
    if has_most(band, comparisons) {
      band.has(result.0.difference) and band.has(result.1.difference)
    }
  }

  in_order = comparisons.sorted_by(found => found.difference)
  prove every band: Range {
    if has_most(band, comparisons) {
      band.has(in_order[(in_order.size - 1) / 2].difference)
        and band.has(in_order[in_order.size / 2].difference)
    }
  } by {
    majority_has_middle(band, in_order, (in_order.size - 1) / 2)
    majority_has_middle(band, in_order, in_order.size / 2)  // An even count has two middles.
  }

  (in_order[(in_order.size - 1) / 2], in_order[in_order.size / 2])
}

fn smaller_change(low: Comparison, high: Comparison) -> Comparison {
  if low.difference.abs() <= high.difference.abs() { low } else { high }
}

data Mean { difference: F64, budget: Budget }

// A mean is trimmed if some operating point was left out for standing out from the median.
fn mean_of(points: [Comparison], is_trimmed: Bool) -> Mean {
  claim every band: Range {
    if every point in points { band.admits(point.difference) } { band.admits(result.difference) }
  }

  claim every least: F64 {
    if every point in points { allows_for(point.budget.calibration, least) } {
      allows_for(result.budget.calibration, least)
    }
  }

  trimming = if is_trimmed { trimming_factor } else { 1.0 }
  Mean {
    difference: weighted_mean(points, point => point.difference),
    budget: Budget {
      measurement: trimming * noise_of_mean(points),
      drift: weighted_mean(points, point => point.budget.drift),
      interpolation: weighted_mean(points, point => point.budget.interpolation),
      calibration: weighted_mean(points, point => point.budget.calibration),
    },
  }
}

fn weighted_mean(points: [Comparison], value: fn(Comparison) -> F64) -> F64 {
  mean = points.sum(point => weight(point) * value(point)) / points.sum(point => weight(point))
  kept_among(mean, points.map(value))
}

// Of the budget's parts, only measurement averages out.
fn noise_of_mean(points: [Comparison]) -> F64 {
  errors =
    points.map(point => (noise.main_node(point.expected), weight(point) * point.budget.measurement))
  verdict.combine(noise.sum_by_node(errors)) / points.sum(point => weight(point))
}

// The resolution keeps the weight finite, however small an uncertainty the formulas give.
fn weight(point: Comparison) -> F64 {
  (point.budget.without_calibration() + verdict.resolution).powi(-2)
}

// Rounding can take a mean just beyond all of its values, as when they're the same.
fn kept_among(mean: F64, values: [F64]) -> F64 {
  claim result.is_nan()
    or ((any value in values { value <= result }) and (any value in values { value >= result }))

  range = Range.of(values)
  min(max(mean, range.low), range.high)
}

// Points with a wide ± agree with almost anything, and have almost no weight. So if it takes them
// to make a majority, the far more precise ones are left out, since they might be all that changed.
fn without_precise_minority(points: [Comparison], agreeing: [Comparison]) -> List<Comparison> {
  claim every point in result { is_among(point, points) or is_among(point, agreeing) }
  claim every band: Range {
    if is_clear_majority(band, points)
        and identical(agreeing, points.filter(point => band.has(point.difference))) {
      every point in result { band.has(point.difference) }
    }
  }

  by_precision = agreeing.sorted_by(own_uncertainty)
  decisive = by_precision.get(points.size / 2) else return copy agreeing  // There's no majority.
  others = points.filter(point => not is_far_more_precise(point, decisive))
  voters = agreeing.filter(point => not is_far_more_precise(point, decisive))
  prove is_among(decisive, voters)
  prove every band: Range {
    if is_clear_majority(band, points)
        and identical(agreeing, points.filter(point => band.has(point.difference))) {
      is_among(decisive, others) and is_clear_band(band, others) and has_most(band, voters)
    }
  } by {
    all_are_most(band, voters)
  }

  // The precise points also drew the median their way.
  consensus(others, voters)
}

fn is_far_more_precise(point: Comparison, other: Comparison) -> Bool {
  claim if identical(point, other) { not result }

  clear_factor * own_uncertainty(point) < own_uncertainty(other)
}

// Drift and calibration are left out, since each is one error that all the points share.
fn own_uncertainty(point: Comparison) -> F64 {
  verdict.combine([point.budget.measurement, point.budget.interpolation])
}

// The rest of this file defines the terms of `estimate`'s claims.

// Most of the points are clearly in the band, and each other is beyond it by over its uncertainty.
spec fn is_clear_majority(band: Range, points: [Comparison]) -> Bool {
  has_most(band, points) and every point in points { is_clearly_in_or_out(band, point) }
}

spec fn is_clearly_in_or_out(band: Range, point: Comparison) -> Bool {
  threshold = point.budget.without_calibration() + 0.001
  is_clearly_in(band, point)
    or (not band.has(point.difference)
      and (point.difference - band.high > threshold or -(point.difference - band.low) > threshold))
}

// The point's difference is in the band, and within its uncertainty of both ends.
pub spec fn is_clearly_in(band: Range, point: Comparison) -> Bool {
  band.has(point.difference)
    and (point.difference - band.low).abs() <= point.budget.without_calibration()
    and (point.difference - band.high).abs() <= point.budget.without_calibration()
}

spec fn has_most(band: Range, points: [Comparison]) -> Bool {
  2 * points.count(point => band.has(point.difference)) > points.size
    and every point in points { not point.difference.is_nan() }
}

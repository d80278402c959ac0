// The overall offset: the difference that most operating points share.
import ./comparison { Budget, Comparison }
import ./plane
import ./verdict { Change }

// An offset that fewer operating points share can't be told from a local change.
const fewest_agreeing = 3

// In trials, the median has settled after this many rounds.
const recenterings = 3

pub data Offset {
  difference: F64,
  budget: Budget,
  operating_points: Int,  // how many were compared
  agreeing: Int,          // how many of those the offset was taken from
}

pub fn Offset.change(self) -> Change {
  Change { difference: @difference, uncertainty: @budget.combined() }
}

pub fn Offset.is_uniform(self) -> Bool {
  @agreeing >= fewest_agreeing and 2 * @agreeing > @operating_points
}

// What's left of a point's difference once the offset is taken out.
pub fn Offset.local_change(self, point: Comparison) -> Change {
  Change {
    difference: point.difference - @difference,
    uncertainty: verdict.combine([
      point.budget.without_calibration(),
      @budget.without_calibration(),
    ]),
  }
}

// Starts from the median, which a local change can't drag away, and then averages the operating
// points that agree with it. Returns none if nothing was compared.
pub fn estimate(comparisons: [Comparison]) -> Offset? {
  // A point that was repeated, as a reference is, still has one say.
  points = plane.group_repeats(comparisons.map(found => found.expected.at))
    .map(repeats => median(repeats.map(index => comparisons[index])))
  if points.is_empty() { return none }

  agreeing = consensus(points)

  // Only the errors of measurement average out, and only between points that don't lean on the same
  // node of the first campaign.
  independent = Set.of(agreeing.map(point => point.expected.main_node())).size
  Offset {
    difference: weighted_mean(agreeing, point => point.difference),
    budget: Budget {
      measurement: weighted_mean(agreeing, point => point.budget.measurement)
        / F64(independent).sqrt(),
      drift: weighted_mean(agreeing, point => point.budget.drift),
      interpolation: weighted_mean(agreeing, point => point.budget.interpolation),
      calibration: weighted_mean(agreeing, point => point.budget.calibration),
    },
    operating_points: points.size,
    agreeing: agreeing.size,
  }
}

// The points that agree with their own median. A local change pushes the median of all the points
// toward the edge of the unchanged ones' noise, so it's taken again without those that stand out.
fn consensus(points: [Comparison]) -> List<Comparison> {
  var agreeing = near_median(points, points)
  for _ in 0..recenterings { agreeing = near_median(points, agreeing) }
  agreeing
}

fn near_median(points: [Comparison], voters: [Comparison]) -> List<Comparison> {
  middle = median(voters).difference
  points.filter(point => agrees_with(point, middle))
}

fn agrees_with(point: Comparison, middle: F64) -> Bool {
  Change {
    difference: point.difference - middle,
    uncertainty: point.budget.without_calibration(),
  }.direction() is none
}

// Of two in the middle, this picks the one that claims the smaller change.
fn median(comparisons: [Comparison]) -> Comparison {
  in_order = comparisons.sorted_by(found => found.difference)
  (low, high) = (in_order[(in_order.size - 1) / 2], in_order[in_order.size / 2])
  if low.difference.abs() <= high.difference.abs() { low } else { high }
}

fn weighted_mean(points: [Comparison], value: fn(Comparison) -> F64) -> F64 {
  points.sum(point => weight(point) * value(point)) / points.sum(point => weight(point))
}

// The resolution keeps the weight finite, however small an uncertainty the formulas give.
fn weight(point: Comparison) -> F64 {
  (point.budget.without_calibration() + verdict.resolution).powi(-2)
}

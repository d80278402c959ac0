// Errors of measurement average out, but only between points that lean mainly on different nodes.
//
// Two rules pick a point's main node, and they break ties differently. They have to stay apart:
// points midway between nodes are common, so using either rule for both would change the ± that's
// printed.
import ./surface { Estimate }

// Shares in an interpolation that are this close are a tie. Rounding the places to a billionth
// would otherwise settle it for a point that's midway between two nodes.
const tie_margin = 1e-6

// Takes each point's main node and its error. Points with the same node share its error, so theirs
// add in full, and the sums are independent.
pub fn sum_by_node(errors: [(Size, F64)]) -> List<F64> {
  var by_node = Map<Size, F64>()
  for (node, error) in errors { by_node.get_or_insert(node, 0.0) += error }
  by_node.values()
}

// The rule for a later point, in the offset and in regions. Only equal shares tie, and then it's
// the triangle's first such corner.
pub fn main_node(found: Estimate) -> Size {
  (found.shares.max_by(share => share.1) else panic("there are three")).0
}

// The rule for a duty point. Nearly equal shares tie too, and then it's the first node in the file,
// which is how they're numbered.
pub fn earliest_main_node(found: Estimate) -> Size {
  largest = found.shares.map(((_, share)) => share).max() else panic("there are three")
  tied = found.shares.filter(((_, share)) => share >= largest - tie_margin)
  tied.map(((node, _)) => node).min() else panic("one has the largest")
}

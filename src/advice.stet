// Which later points are worth measuring again, and why.
import ./comparison { Budget, Comparison }

// A verdict is borderline if the difference is within this fraction of its uncertainty's edge.
const borderline_margin = 0.15

// Why a point is worth measuring again, most pressing first.
pub table Reason | words: Str {
  unconfirmed    | "stands out, but its neighbors don't confirm it"
  coarse_mesh    | "interpolation hides the answer: move nearer an earlier point"
  borderline     | "on the edge of its uncertainty"
  outside        | "outside the measured region: move inside it"
}

// `found` is none for a point that couldn't be compared. A point is unconfirmed if it stands out
// from the offset, but is in no region.
pub fn reason_to_remeasure(found: Comparison?, is_unconfirmed: Bool) -> Reason? {
  compared = found else return :outside
  if is_unconfirmed { :unconfirmed } else { doubt_about(compared) }
}

fn doubt_about(found: Comparison) -> Reason? {
  change = found.change()
  at_a_node = Comparison { ..found, budget: Budget { ..found.budget, interpolation: 0.0 } }.change()

  if change.direction() is none
      and at_a_node.difference.abs() > (1.0 + borderline_margin) * at_a_node.uncertainty {
    return :coarse_mesh
  }

  is_borderline =
    change.difference.abs().is_near(change.uncertainty, borderline_margin * change.uncertainty)
  if is_borderline { :borderline } else { none }
}

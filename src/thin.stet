// A thin first campaign says nothing about the hill between its points, so a later point is only
// compared if it's at one of them.
import ./surface { Node }

// It takes this many points to show how a hill curves.
const fewest_nodes = 6

// The words go on from "the before campaign".
pub table Thinness | words: Str {
  few_points       | "has fewer than six operating points"
}

pub fn judge(nodes: [Node]) -> Thinness? {
  claim (result == :few_points) == (nodes.size < 6)

  if nodes.size < fewest_nodes { :few_points } else { none }
}

// First campaigns that say little about the hill between their points.
import ./analysis { Analysis }
import ./campaign { Campaign, Reading }
import ./drift
import ./rig { reading }

fn analyzed(before: List<Reading>, after: List<Reading>) -> Analysis {
  analysis.analyze(
    drift.correct(Campaign { readings: before }),
    drift.correct(Campaign { readings: after }),
  )
}

type Cell = Int where 0 <= it <= 6
type Handful = List<(Cell, Cell)> where 1 <= it.size <= 5

fn at_cells(cells: [(Cell, Cell)], efficiency: F64) -> List<Reading> {
  cells.map(((x, y)) => reading(F64(x), F64(y), efficiency))
}

test "fewer than six points, however often repeated, show a gain at themselves and nowhere else" (
  cells: Handful,
) {
  later: List<(Cell, Cell)> = List.filled_by(7 * 7, i => (i % 7, i / 7))
  result = analyzed(at_cells(cells + cells, 90.0), at_cells(later, 90.3))
  for i, cell in later {
    is_corner = cells.has(cell)
      and result.surface.mesh.triangles.any(
        triangle => triangle.corners()
          .any(corner => result.surface.axes.place(F64(cell.0), F64(cell.1)) == corner.at)
      )
    expect result.findings[i].outcome.verdict() == if is_corner { :better } else { :not_comparable }
  }
}

test "a gain is found at each repeat of an earlier point, though their node is between them" {
  cells: List<(Cell, Cell)> = [(0, 0), (6, 0), (0, 6), (6, 6), (3, 3)]
  before = at_cells(cells, 90.0) + [reading(3.02, 3.0, 90.0)]
  after = before.map(point => Reading { ..point, efficiency: 90.3 })
  expect analyzed(before, after).tally.better == 6
}

test "six points are enough to compare between" {
  before = at_cells([(0, 0), (3, 0), (6, 0), (0, 6), each((3, 6), (3, 3)), (6, 6)], 90.0)
  expect analyzed(before, at_cells([(2, 2)], 90.3)).tally.better == 1
}

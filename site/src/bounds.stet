// The rectangle round some cells, for laying lids out away from the tray.
import ./grid { Cell, Turn }
import ./packing { Pose, placed }
import ./shape { Shape }

pub data Bounds { corner: Cell, rows: Int, columns: Int }

pub fn Bounds.of(shape: Shape, pose: Pose) -> Bounds {
  cells = placed(shape, pose)
  var low = cells[0], high = cells[0]
  for cell in cells {
    low = Cell { row: min(low.row, cell.row), column: min(low.column, cell.column) }
    high = Cell { row: max(high.row, cell.row), column: max(high.column, cell.column) }
  }

  Bounds { corner: low, rows: high.row - low.row + 1, columns: high.column - low.column + 1 }
}

// The pose that lays a shape on its long side, with the top left of its bounds at `corner`.
pub fn laid_down(shape: Shape, corner: Cell) -> Pose {
  as_cut = Bounds.of(shape, Pose.as_cut(shape))
  turn: Turn = if as_cut.rows > as_cut.columns { :right } else { :upright }
  at_corner = Bounds.of(shape, Pose { turn, at: corner })
  Pose { turn, at: corner.plus(corner.minus(at_corner.corner)) }
}

// The cell just beyond the bottom right corner.
fn Bounds.end(self) -> Cell { @corner.plus(Cell { row: @rows, column: @columns }) }

// The smallest bounds that hold both.
pub fn Bounds.joined(self, other: Bounds) -> Bounds {
  corner = Cell {
    row: min(@corner.row, other.corner.row),
    column: min(@corner.column, other.corner.column),
  }

  rows = max(@end().row, other.end().row) - corner.row
  Bounds { corner, rows, columns: max(@end().column, other.end().column) - corner.column }
}

// The shortest step that takes these bounds inside larger ones.
pub fn Bounds.step_into(self, outer: Bounds) -> Cell {
  (least, most) = (outer.corner.minus(@corner), outer.end().minus(@end()))
  Cell { row: max(least.row, min(most.row, 0)), column: max(least.column, min(most.column, 0)) }
}
